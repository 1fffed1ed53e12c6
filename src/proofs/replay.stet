part of replay

proof fn chosen_follows(clocks: Clocks) {
  spec left = clocks.day.chosen().left

  claim left.driving == rulebook.left_to_drive(clocks.rules, clocks.past, clocks.pairs().last())
  claim left.workday == rulebook.left_in_workday(clocks.rules, clocks.past, clocks.pairs().last())

  prove clocks.day.chosen().follows(clocks.rules, clocks.past)
  unfold clocks.day.chosen().follows(clocks.rules, clocks.past)
}

proof fn runs_out_by_the_rulebook(clocks: Clocks, limit: Limit, minutes: Size) {
  claim clocks.is_used_up_by(limit, minutes)
    == rulebook.is_used_up(clocks.rules, clocks.past.then(:driving, minutes), clocks.pairs(), limit)

  week.fills_by_the_rulebook(clocks.rules, clocks.week, clocks.past, minutes)
  chosen_follows(clocks)
}

proof fn all_run_out_by_the_rulebook(clocks: Clocks) {
  claim every limit: Limit {
    every minutes: Size {
      clocks.is_used_up_by(limit, minutes) == rulebook.is_used_up(
        clocks.rules,
        clocks.past.then(:driving, minutes),
        clocks.pairs(),
        limit,
      )
    }
  } by {
    runs_out_by_the_rulebook(clocks, limit, minutes)
  }
}

spec fn Clocks.pairs(self) -> [Pair] { @day.chosen().pairs.items() }

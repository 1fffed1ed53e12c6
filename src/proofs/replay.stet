part of replay

proof fn runs_out_by_the_rulebook(clocks: Clocks, limit: Limit, minutes: Size) {
  claim clocks.is_used_up_by(limit, minutes)
    == rulebook.is_used_up(clocks.rules, clocks.past.then(:driving, minutes), clocks.pairs(), limit)

  week.fills_by_the_rulebook(clocks.rules, clocks.week, clocks.past, minutes)
  prove clocks.day.chosen().follows(clocks.rules, clocks.past)
  unfold clocks.day.chosen().follows(clocks.rules, clocks.past)
}

proof fn all_run_out_by_the_rulebook(clocks: Clocks) {
  claim every limit: Limit {
    every minutes: Size {
      clocks.is_used_up_by(limit, minutes) == rulebook.is_used_up(
        clocks.rules,
        clocks.past.then(:driving, minutes),
        clocks.pairs(),
        limit,
      )
    }
  } by {
    runs_out_by_the_rulebook(clocks, limit, minutes)
  }
}

spec fn Clocks.pairs(self) -> [Pair] { @day.chosen().pairs.items() }

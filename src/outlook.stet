// What only the planner needs to know about a driver.
part of replay

internal fn Replay.is_resting(self) -> Bool { @resting is not none }

// Returns how many ways of pairing the rests are still open.
internal fn Replay.open_pairings(self) -> Size { @clocks.day.ways.size }

// All that's left of a driver's past that can affect their minutes. A new rule has to add its own
// state here, or plans that differ in it will be taken for the same.
internal data Outlook {
  now: Int,
  rest: (Int, Int, Int),  // Its minutes, and its longest and latest sleep.
  room: List<Int>,
  ways: List<Prospect>,
  breaks: (Int, Int)?,
}

// Two drivers with the same outlook will always have the same minutes left, if they do the same
// things from here on and those come to no more than this much work.
internal fn Replay.outlook(self, work: Size) -> Outlook {
  (rules, so_far) = (@rules(), @rest_so_far())
  var week = copy @clocks.week
  week.finish_rest(so_far.minutes)

  // A reset leaves nothing of the workday before it, and is a break too.
  is_reset = so_far.is_reset(rules)
  full_rest = rules.week.restart_minutes else rules.reset_minutes
  longest_drive =
    min(rules.driving_minutes, rules.breaks?.after_driving_minutes else policy.max_minutes)
  Outlook {
    now: @now(),
    rest: (min(so_far.minutes, full_rest), so_far.longest_sleep, so_far.latest_sleep),
    room: week.room_up_to(work + longest_drive),
    ways: if is_reset { [] } else { @clocks.day.prospects() },
    breaks: if is_reset {
      none
    } else {
      @clocks.breaks.map(clock => (clock.driving_left, clock.break_left))
    },
  }
}

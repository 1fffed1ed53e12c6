// Proves what a replay shows of minutes that were allowed, and of one minute more.
part of replay

spec fn past_of(origin: Int, spells: [Spell]) -> Timeline {
  claim result.has_gap() == any spell in spells { spell.status == :unlogged }

  last = spells.last() else return :begins(origin)
  past_of(origin, spells[..spells.size - 1]).then(last.status, last.minutes)
}

pub proof fn cleared_is_not_blamed(driver: Replay, minute: Int) {
  require driver.has_cleared(minute), driver.violations() returns _

  claim every limit: Limit { not blames(driver.violations(), limit, minute) }
}

pub proof fn one_more_minute_is_blamed(driver: Replay, minutes: Size) {
  spec later = driver.after(:driving, minutes)
  spec named = driver.binding_limit()

  require driver.after(:driving, minutes) returns _, later.violations() returns _
  require driver.pairs() returns _, later.pairs() returns _, driver.binding_limit() returns _
  require driver.minutes_left() returns _

  claim if minutes == driver.minutes_left() + 1
      and not blames(later.violations(), named, later.past.end() - 1) {
    driver.rules().split?.prefer == :fewest_violations
      and named is :workday | :driving
      and later.pairs() != driver.pairs()
  }

  // Driving ends any rest, so the pairs after it are the clocks' own.
  prove if minutes > 0 { later.resting is none }
  prove if minutes > 0 {
    later.whole_pairs() == later.clocks.pairs() and later.now() == later.past.end()
  }

  if minutes > 0 and later.pairs() == driver.pairs() {
    prove every taken: Rest { later.past.has_rest(taken) == driver.past.has_rest(taken) }
    same_listing(
      driver.past,
      driver.whole_pairs(),
      later.whole_pairs(),
      driver.pairs(),
      driver.start,
    )
  }
}

pub proof fn one_more_minute_is_not_free(driver: Replay, minutes: Size) {
  spec later = driver.after(:driving, minutes)

  require driver.after(:driving, minutes) returns _, driver.binding_limit() returns _
  require driver.violations() returns _, later.violations() returns _
  require driver.minutes_left() returns _, minutes == driver.minutes_left() + 1

  claim violation.blames_more(later.violations(), driver.violations())

  clocks.one_more_minute_is_new(driver.clocks_now(), later.clocks, driver.binding_limit())
}

// Leaving out the rest from before the log never makes two pairings look alike.
proof fn same_listing(past: Timeline, one: [Pair], other: [Pair], listed: [Pair], start: Int) {
  require every pair in one { past.has_rest(pair.first) }
  require every pair in other { past.has_rest(pair.first) }
  require rest.are_listed(one, listed, start), rest.are_listed(other, listed, start)

  claim one == other

  prove every at in 0..one.size { one[at] == other[at] } by {
    timeline.rests_end_apart(past, one[at].first, other[at].first)
  }
}

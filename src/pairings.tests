import ./duty_log { Status }
import ./policy { SplitRule, WeekRule }
import ./replay { Replay }
import ./samples { left, over, replayed, us, us_split }
import ./violation { Limit }

const no_breaks = Policy { ..us, breaks: none }

fn preferring(prefer: Preference, rules: Policy = no_breaks) -> Policy {
  Policy { ..rules, split: SplitRule { ..us_split, prefer } }
}

// Returns the hours at which the rests of each pair began.
fn paired_hours(driver: Replay) -> List<(Int, Int)> {
  driver.pairs().map(pair => (pair.first.start / 60, pair.second.start / 60))
}

test "after a pair, the limits count from the end of its first rest, without its second" {
  log: List<(Status, Duration)> = [(:driving, 5h), (:sleeper, 7h), (:driving, 6h), (:off_duty, 3h)]
  driver = replayed(no_breaks, log)
  expect paired_hours(driver) == [(5, 18)]
  expect driver.allowances().map(each => each.minutes / 60) == [59, 8, 5]
  expect replayed(Policy { ..no_breaks, split: none }, log).minutes_left() == 0
}

test "half a split earns nothing until the other half is taken" {
  var driver = replayed(no_breaks, [(:driving, 5h), (:sleeper, 7h)])
  expect left(driver) == (2h, :workday)
  driver.add(:driving, 360)
  driver.add(:off_duty, 179)
  expect driver.violations() == [over(:workday, 14h, 18h)]
  driver.add(:off_duty, 1)
  expect driver.violations() == []
}

test "a gap can't be the other half" {
  expect replayed(us, [(:driving, 5h), (:sleeper, 8h), (:driving, 1h), (:unlogged, 3h)]).pairs()
    == []
}

test "one rest can end a pair and begin the next" {
  var driver = replayed(no_breaks, [])
  for _ in 0..2 {
    driver.add(:driving, 300)
    driver.add(:sleeper, 480)
    driver.add(:driving, 360)
    driver.add(:off_duty, 120)
  }

  expect paired_hours(driver) == [(5, 19), (19, 26), (26, 40)]
  expect driver.violations() == [] and left(driver) == (5h, :driving)
}

test "a night in the berth begins a pair, and leaves no less than one that's a minute short" {
  rules = preferring(each(Preference.all), us)
  shift: List<(Status, Duration)> = [(:on_duty, 5h), (:driving, 3h), (:off_duty, 3h)]
  whole = replayed(rules, [(:driving, 4h), (:sleeper, 10h)] + shift)
  expect paired_hours(whole) == [(4, 22)] and left(whole) == (360m, :workday)
  short = replayed(rules, [(:driving, 4h), (:sleeper, 599m), (:unlogged, 1m)] + shift)
  expect left(short) == (359m, :workday)
}

test "a gap that cuts a reset off duty short can leave more minutes" {
  shift: List<(Status, Duration)> = [(:on_duty, 2h), (:driving, 5h), (:sleeper, 7h)]
  expect replayed(us, [(:driving, 4h), (:off_duty, 10h)] + shift).minutes_left() == 0
  expect replayed(us, [(:driving, 4h), (:off_duty, 599m), (:unlogged, 1m)] + shift).minutes_left()
    == 359
}

test "a reset that begins a pair is still a reset, before and after its partner" {
  var driver = replayed(no_breaks, [(:driving, 11h), (:sleeper, 10h)])
  expect driver.pairs() == [] and left(driver) == (11h, :driving)
  driver.add(:driving, 660)
  driver.add(:off_duty, 120)
  expect paired_hours(driver) == [(11, 32)] and driver.violations() == []
  expect driver.allowances().map(each => each.minutes / 60) == [48, 3, 0]

  // The partner becomes a reset itself.
  driver.add(:off_duty, 480)
  expect driver.pairs() == [] and left(driver) == (11h, :driving)
}

test "a reset with too little of the berth begins no pair, though a shorter rest would" {
  shift: List<(Status, Duration)> = [(:on_duty, 2h), (:driving, 5h), (:sleeper, 7h)]
  expect left(replayed(us, [(:driving, 4h), (:off_duty, 600m)] + shift)) == (0h, :workday)
  expect left(replayed(us, [(:driving, 4h), (:off_duty, 599m)] + shift)) == (6h, :driving)
}

test "a rest at the top of the log pairs by its logged time in the berth, and is listed as logged" {
  driver = replayed(us, [(:off_duty, 1h), (:sleeper, 7h), (:on_duty, 8h), (:off_duty, 3h)])
  expect driver.pairs().map(pair => pair.first)
    == [Rest { start: 0, minutes: 480, longest_sleep: 420, latest_sleep: 420 }]
  expect left(driver) == (6h, :workday)
}

test "a rest at the top of the log is a reset however short, and no berth comes before it" {
  expect replayed(us, [(:on_duty, 8h), (:off_duty, 3h)]).pairs() == []
  expect replayed(us, [(:sleeper, 419m), (:on_duty, 8h), (:sleeper, 8h)]).pairs() == []
  expect replayed(us, [(:sleeper, 8h), (:on_duty, 8h), (:off_duty, 10h)]).pairs() == []
}

test "of two partners for a sleep, the later leaves more time" {
  log: List<(Status, Duration)> = [
    (:driving, 2h),
    (:off_duty, 2h),
    (:driving, 3h),
    (:off_duty, 2h),
    (:driving, 1h),
    (:sleeper, 8h),
  ]
  soonest = replayed(preferring(:earliest), log)
  expect paired_hours(soonest) == [(2, 10)] and left(soonest) == (7h, :driving)
  best = replayed(preferring(each(:fewest_violations, :most_time_left)), log)
  expect paired_hours(best) == [(7, 10)] and left(best) == (10h, :driving)
}

test "the preference decides between a clean record and more time" {
  log: List<(Status, Duration)> = [
    (:on_duty, 6h),
    (:off_duty, 5h),
    (:driving, 3h),
    (:off_duty, 2h),
    (:driving, 2h),
    (:sleeper, 8h),
  ]
  clean = replayed(preferring(:fewest_violations), log)
  expect paired_hours(clean) == [(6, 18)]
  expect left(clean) == (6h, :driving) and clean.violations() == []
  longest = replayed(preferring(:most_time_left), log)
  expect paired_hours(longest) == [(14, 18)]
  expect left(longest) == (9h, :driving) and longest.violations() == [over(:workday, 16h, 18h)]
}

test "when the time left is the same, `most_time_left` takes the cleaner record" {
  driver = replayed(preferring(:most_time_left), [
    (:on_duty, 2h),
    (:sleeper, 7h),
    (:on_duty, 2h),
    (:sleeper, 3h),
    (:on_duty, 2h),
    (:off_duty, 8h),
    (:driving, 1h),
    (:sleeper, 5h),
    (:on_duty, 1h),
    (:sleeper, 2h),
    (:driving, 3h),
    (:sleeper, 8h),
  ])

  // Pairing (2, 11) and (31, 36) is earlier and also leaves 8 hours, but the last drive is then
  // over.
  expect paired_hours(driver) == [(2, 16), (25, 36)]
  expect left(driver) == (8h, :workday) and driver.violations() == []
}

test "one minute too many can tip `fewest_violations` to a pairing that was over earlier" {
  var driver = replayed(preferring(:fewest_violations), [
    (:on_duty, 6h),
    (:off_duty, 5h),
    (:driving, 3h),
    (:off_duty, 2h),
    (:driving, 1m),
    (:sleeper, 8h),
  ])
  expect paired_hours(driver) == [(6, 16)]
  expect left(driver) == (479m, :driving) and driver.violations() == []

  // Both pairings are now a minute over, and the other one has more time left.
  driver.add(:driving, 480)
  expect paired_hours(driver) == [(14, 16)]
  expect left(driver) == (179m, :driving) and driver.violations() == [over(:workday, 16h, 16h + 1m)]
}

test "a later rest can't take away a pair that the driver has relied on" {
  var driver = replayed(preferring(each(Preference.all)), [
    (:driving, 9h),
    (:off_duty, 2h),
    (:driving, 1h),
    (:sleeper, 7h),
    (:driving, 1h),
    (:off_duty, 3h),
  ])
  expect paired_hours(driver) == [(12, 20)] and left(driver) == (10h, :driving)
  driver.add(:driving, 120)

  // This could pair with the very first rest, which would be earlier, but undo the pair between.
  driver.add(:sleeper, 480)
  expect paired_hours(driver) == [(12, 20), (20, 25)] and driver.violations() == []
}

test "driving past a break that's due doesn't hold the driver to a pair" {
  var driver = replayed(preferring(:most_time_left, us), [
    (:driving, 2h),
    (:sleeper, 7h),
    (:driving, 1h),
    (:off_duty, 3h),
  ])
  expect paired_hours(driver) == [(2, 10)] and left(driver) == (8h, :break_due)

  // The new pair puts the ninth hour over both daily limits, but nobody had said that it was legal.
  driver.add(:driving, 540)
  driver.add(:off_duty, 300)
  expect paired_hours(driver) == [(2, 22)] and left(driver) == (1h, :workday)
  expect driver.violations()
    == [Limit.workday, :driving, :break_due].map(limit => over(limit, 21h, 22h))
}

test "driving past the week's limit doesn't hold the driver to a pair" {
  driver = replayed(us, [
    (:on_duty, 62h),
    (:off_duty, 10h),
    (:driving, 7h),
    (:off_duty, 2h),
    (:on_duty, 10h),
    (:sleeper, 8h),
    (:driving, 3h),
    (:off_duty, 2h),
    (:driving, 1h),
    (:sleeper, 7h),
    (:driving, 6h),
    (:off_duty, 2h),
  ])

  // Pairing (91, 102) allows the drive at hour 104, but is then 3 hours over.
  expect paired_hours(driver) == [(79, 91), (91, 105)]
  expect driver.violations().filter(each => each.limit != :week) == [over(:workday, 104h, 105h)]
}

test "a minute stays legal if the week's hours came back for it in the middle of a drive" {
  ten_hours_a_day = Policy { ..no_breaks, week: WeekRule { duty_minutes: 600, days: 1 } }
  driver = replayed(preferring(:most_time_left, ten_hours_a_day), [
    (:off_duty, 3h),
    (:driving, 2h),
    (:sleeper, 7h),
    (:driving, 1h),
    (:off_duty, 3h),
    (:driving, 9h),
    (:off_duty, 5h),
  ])

  // Pairing (5, 25) would leave an hour, but would blame the hour after midnight.
  expect paired_hours(driver) == [(5, 13)] and left(driver) == (0h, :workday)
  expect driver.violations() == [over(:week, 23h, 24h)]
}

// Proves that the second replay tells the two kinds of violation apart, and that legal driving
// changes neither list.
part of replay

spec fn includes(drives: [Drive], minute: Int) -> Bool {
  any drive in drives { drive.includes(minute) }
}

spec fn has_overrun(spells: [Spell], minute: Int) -> Bool {
  last = spells.last() else return false
  (last.status == :driving and includes(last.overruns, minute))
    or has_overrun(spells[..spells.size - 1], minute)
}

spec fn Replay.is_after_legal_drive(self, before: Replay, minutes: Size) -> Bool {
  if minutes == 0 { return identical(self, before) }
  @origin == before.origin
    and @spells.items()
      == before.spells.items() + [Spell { status: :driving, minutes, overruns: [] }]
}

// A minute that's over a limit was an overrun, so the berth's replay judges it by the rulebook.
proof fn berth_tells_apart(driver: Replay, asleep: Replay) {
  require asleep.rules() == driver.rules(), asleep.past.is_recut(driver.past.in_berth())
  require every minute: Int {
    if has_overrun(driver.spells.items(), minute) { asleep.past.is_driving_at(minute) }
  }

  require driver.violations() returns _

  claim if asleep.violations() returns _ {
    rulebook.is_pairing(driver.rules(), driver.past.in_berth(), asleep.whole_pairs())
  } by {
    rulebook.recut_keeps_pairs(
      driver.rules(),
      asleep.past,
      driver.past.in_berth(),
      asleep.whole_pairs(),
    )
  }

  claim every limit: Limit {
    every minute: Int {
      if asleep.violations() returns found and blames(driver.violations(), limit, minute) {
        splits = rulebook.splits_at(minute, asleep.whole_pairs(), none)
        blames(found, limit, minute)
          == rulebook.drove_over(driver.rules(), driver.past.in_berth(), splits, limit, minute)
      }
    }
  } by {
    rulebook.only_driving_is_over(
      driver.rules(),
      driver.past,
      rulebook.splits_at(minute, driver.whole_pairs(), none),
      limit,
      minute,
    )
    prove not driver.clocks_now().has_cleared(minute)
    splits = rulebook.splits_at(minute, asleep.whole_pairs(), none)
    rulebook.recut_keeps_violations(
      driver.rules(),
      asleep.past,
      driver.past.in_berth(),
      splits,
      limit,
      minute,
    )
  }
}

proof fn berth_excuses_legal_drive(before: Replay, later: Replay, minutes: Size) {
  spec count = before.spells.items().size

  require minutes > 0, later.is_after_legal_drive(before, minutes)
  require later.rules() == before.rules(), later.start == before.start
  require before.in_berth() returns _, later.in_berth() returns _
  require before.in_berth().violations() returns _, later.in_berth().violations() returns _

  claim later.in_berth().violations() == before.in_berth().violations()

  prove Replay.in_berth.given(before).passes() == count
  prove Replay.in_berth.given(later).passes() == count + 1
  prove every i in 0..count + 1 {
    identical(
      Replay.in_berth.given(later).after(i).driver,
      Replay.in_berth.given(before).after(i).driver,
    )
  }

  prove identical(before.in_berth(), Replay.in_berth.given(later).after(count).driver)
  prove identical(later.in_berth(), Replay.in_berth.given(later).after(count + 1).driver)
}

pub proof fn legal_drive_moves_nothing(driver: Replay, minutes: Size) {
  spec later = driver.after(:driving, minutes)

  require driver.after(:driving, minutes) returns _, driver.minutes_left() returns _
  require 0 < minutes <= driver.minutes_left()
  require driver.divided_violations() returns _, later.divided_violations() returns _

  claim later.divided_violations() == driver.divided_violations()

  prove later.violations() == driver.violations() and later.past.has_gap() == driver.past.has_gap()
  if driver.past.has_gap() and not driver.violations().is_empty() {
    berth_excuses_legal_drive(driver, later, minutes)
  }
}

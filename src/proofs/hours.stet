part of hours

proof fn one_more_entry(first: Replay, entries: [Entry], last: Entry, longer: [Entry]) {
  require longer == entries + [last]
  require replayed(first, entries) returns _, replayed(first, longer) returns _

  claim identical(
    replayed(first, longer),
    replayed(first, entries).after(last.status, last.minutes()),
  )

  prove replayed.given(first, entries).passes() == entries.size
  prove replayed.given(first, longer).passes() == longer.size
  prove every i in 0..entries.size + 1 {
    identical(
      replayed.given(first, longer).after(i).driver,
      replayed.given(first, entries).after(i).driver,
    )
  }

  prove identical(
    replayed(first, entries),
    replayed.given(first, entries).after(entries.size).driver,
  )
  prove identical(
    replayed(first, longer),
    replayed.given(first, longer).after(entries.size + 1).driver,
  )
}

proof fn legal_for_a_replay(driver: Replay, minutes: Size) {
  claim if driver.after(:driving, minutes) returns later
      and driver.minutes_left() returns left
      and driver.violations() returns before
      and later.violations() returns after
      and minutes <= left {
    after == before
  }
}

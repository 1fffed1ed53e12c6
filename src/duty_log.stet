// A driver's log, in which every minute has exactly one status.

pub const minutes_per_day = 1440

// A time, in minutes since the start of 1970 in UTC. It runs from the start of year 1 to the start
// of 9998, so that a forecast from it still has a four-digit year in any zone.
pub type Minute = Int where -1_035_593_280 <= it <= 4_222_320_480

pub table Status | is_rest: Bool {
  driving        | false
  on_duty        | false
  off_duty       | true
  sleeper        | true
  unlogged       | false
}

// An entry covers the minutes from `start` up to, but not including, `end`.
pub data Entry { start: Minute, end: Minute, status: Status } where start < end

pub fn Entry.minutes(self) -> Int { @end - @start }

pub type LogError = empty | overlap(first: Entry, second: Entry) | ends_later(end: Minute)

pub type DutyLog { pub readonly entries: List<Entry> }
  // Each entry starts where the one before it ends, so no minute has two statuses, or none.
  claim @entries.size > 0 and is_unbroken(@entries)

spec fn is_unbroken(entries: [Entry]) -> Bool {
  every i in 1..entries.size { entries[i - 1].end == entries[i].start }
}

spec fn never_overlap(entries: [Entry]) -> Bool {
  every i, one in entries {
    every j, other in entries { i == j or one.end <= other.start or other.end <= one.start }
  }
}

// Puts the entries in order, and fills each gap between them with an `unlogged` one.
pub fn DutyLog.of(given: [Entry]) -> DutyLog fails LogError {
  // A log is refused only if it's empty, or has a minute twice.
  claim succeeds == (given.size > 0 and never_overlap(given))

  // No entry is lost or changed, and no status is made up for a gap.
  claim if succeeds {
    every entry in given { result.entries.has(entry) }
  }

  claim if succeeds {
    every entry in result.entries { entry.status == :unlogged or given.has(entry) }
  }

  if given.is_empty() { fail LogError.empty }

  in_order = given.sorted_by(entry => entry.start)
  var entries = List<Entry>()
  for at, entry in in_order {
    invariant entries.last() == in_order[..at].last() and never_overlap(in_order[..at])

    if entries.last() is some(previous) {
      if entry.start < previous.end { fail LogError.overlap(previous, entry) }
      if entry.start > previous.end { entries.push(gap(previous.end, entry.start)) }
    }

    entries.push(entry)
  }

  DutyLog { entries }
}

fn gap(start: Minute, end: Minute) -> Entry {
  require start < end

  Entry { start, end, status: :unlogged }
}

pub fn DutyLog.start(self) -> Minute { @entries[0].start }
pub fn DutyLog.end(self) -> Minute { @entries[@entries.size - 1].end }
pub fn DutyLog.gaps(self) -> List<Entry> { @entries.filter(entry => entry.status == :unlogged) }

// Brings the log up to `now`. The time since its last entry is a gap like any other.
pub fn DutyLog.extend_to(edit self, now: Minute) fails LogError {
  spec end = (old self).end()

  claim fails == (now < end)
  claim if now <= end { @entries == old @entries }
  claim if now > end {
    @entries == old @entries + [Entry { start: end, end: now, status: :unlogged }]
  }

  if now < @end() { fail LogError.ends_later(@end()) }
  if now > @end() { @entries.push(gap(@end(), now)) }
}

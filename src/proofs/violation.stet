// Counts the minutes that are over a daily limit, to show that a higher count blames a new one.
part of violation

pub spec fn blames_the_day(violations: [Violation], minute: Int) -> Bool {
  blames(violations, :workday, minute) or blames(violations, :driving, minute)
}

// How many minutes before `until` are over either daily limit.
pub spec fn count_over(violations: [Violation], until: Int) -> Int {
  decreases max(until - Int.min_value(), 0)

  claim if violations.is_empty() { result == 0 }

  if until <= Int.min_value() { return 0 }
  count_over(violations, until - 1) + if blames_the_day(violations, until - 1) { 1 } else { 0 }
}

pub proof fn new_stretch_is_counted(
  before: [Violation],
  after: [Violation],
  start: Int,
  end: Int,
  until: Int,
) {
  require Int.min_value() <= start <= end, until <= Int.max_value()
  require every minute: Int {
    if minute >= start { not blames_the_day(before, minute) }
  }

  require every minute: Int {
    blames_the_day(after, minute) == (blames_the_day(before, minute) or start <= minute < end)
  }

  decreases max(until - Int.min_value(), 0)

  claim count_over(after, until) == count_over(before, until) + max(min(until, end) - start, 0)

  if until > Int.min_value() { new_stretch_is_counted(before, after, start, end, until - 1) }
}

pub proof fn higher_count_has_a_new_minute(before: [Violation], after: [Violation], until: Int) {
  require until <= Int.max_value()

  decreases max(until - Int.min_value(), 0)

  claim if count_over(after, until) > count_over(before, until) {
    any minute: Int {
      blames_the_day(after, minute) and not blames_the_day(before, minute)
    }
  }

  if until > Int.min_value() { higher_count_has_a_new_minute(before, after, until - 1) }
}

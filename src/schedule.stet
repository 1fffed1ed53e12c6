// Time that's planned for a driver, none of which is driven over a limit.
import ./duty_log { Status }
import ./history { History }
import ./replay { Replay }

// Steps are numbered from 1.
pub type Purpose = step(number: Int) | waiting | rest

pub data Stretch { start: Int, end: Int, status: Status, purpose: Purpose } where start < end

// `first` is the driver before all of the stretches, and `driver` is after them.
pub type Schedule {
  pub readonly first: ProofOnly<Replay>,
  pub readonly stretches: History<Stretch>,
  pub readonly driver: Replay,
}
  claim run_between(@stretches.items(), @first.past.end(), @driver.past.end())
  claim after_legal(@first, @stretches.items()) is some(last) and identical(last, @driver)
  claim @driver.rules() == @first.rules()

pub fn Schedule.new(take driver: Replay) -> Schedule {
  Schedule { first: proof_only(driver), stretches: History.new(), driver }
}

pub fn Schedule.add(edit self, status: Status, minutes: Size, purpose: Purpose) {
  spec began = (old @driver).past.end()

  require minutes > 0
  proved require status != :driving
    or (@driver.minutes_left() returns _ and minutes <= @driver.minutes_left())

  claim identical(@first, old @first) and @driver.past.end() == began + minutes
  claim @stretches.items()
    == (old @stretches).items() + [Stretch { start: began, end: began + minutes, status, purpose }]

  start = @driver.now()
  @stretches.add(Stretch { start, end: start + minutes, status, purpose })
  @driver.add(status, minutes)
}

// The driver waits off duty.
pub fn Schedule.wait_until(edit self, time: Int?) {
  if time is some(end) and end > @driver.now() { @add(:off_duty, end - @driver.now(), :waiting) }
}

// Whether the stretches follow on from each other, from `start` up to `end`.
pub spec fn run_between(stretches: [Stretch], start: Int, end: Int) -> Bool {
  claim if result {
    start <= end and every each in stretches { start <= each.start and each.end <= end }
  }

  last = stretches.last() else return start == end
  last.end == end and run_between(stretches[..stretches.size - 1], start, last.start)
}

// Returns the driver after the stretches, unless one of them drives more than the minutes left.
pub spec fn after_legal(first: Replay, stretches: [Stretch]) -> Replay? {
  last = stretches.last() else return first
  before = try after_legal(first, stretches[..stretches.size - 1])
  minutes = try Size.of(last.end - last.start)
  is_legal = last.status != :driving
    or (before.minutes_left() returns _ and minutes <= before.minutes_left())
  if is_legal and last.start == before.past.end() and before.after(last.status, minutes) returns _ {
    before.after(last.status, minutes)
  } else {
    none
  }
}

pub proof fn legal_driving_is_cleared(first: Replay, stretches: [Stretch], at: Int, minute: Int) {
  require 0 <= at < stretches.size, stretches[at].status == :driving
  require stretches[at].start <= minute < stretches[at].end

  claim if after_legal(first, stretches) is some(driver) { driver.has_cleared(minute) }

  if at < stretches.size - 1 {
    legal_driving_is_cleared(first, stretches[..stretches.size - 1], at, minute)
  }
}

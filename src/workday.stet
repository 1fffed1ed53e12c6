// The two daily limits, on driving and on how long after coming on duty one may still drive, as
// they stand under one way of pairing the rests.
import ./duty_log { Status }
import ./history { History }
import ./policy { Balance, Policy }
import ./rest { Pair, Rest }
import ./rulebook { Splits }
import ./timeline { Activity, Timeline }
import ./violation { Drive, Limit, Violation, blames }

part proofs/workday

pub type Workday {
  pub readonly left: TimeLeft,
  pub readonly first_half: FirstHalf?,
  pub readonly pairs: History<Pair>,
  pub readonly violations: History<Violation>,
  pub readonly minutes_over: Int,  // A minute that was over both limits counts once.
}

pub data TimeLeft { driving: Balance, workday: Balance }

// A rest that has been left out of the workday, on condition that a later one is paired with it.
// The limits will then count from its end, which gives `left`.
pub data FirstHalf { taken: Rest, left: TimeLeft }

pub fn TimeLeft.least(self) -> Int { min(@driving, @workday) }

// Whether this much driving uses up one of the two daily limits.
pub spec fn TimeLeft.is_used_up_by(self, limit: Limit, driving: Int) -> Bool {
  (limit == :driving and driving >= @driving) or (limit == :workday and driving >= @workday)
}

fn TimeLeft.full(rules: Policy) -> TimeLeft {
  TimeLeft { driving: rules.driving_minutes, workday: rules.workday_minutes }
}

spec fn TimeLeft.is_after_spending(self, before: TimeLeft, minutes: Int, is_driving: Bool) -> Bool {
  @workday == before.workday - minutes
    and @driving == before.driving - if is_driving { minutes } else { 0 }
}

fn TimeLeft.spend(edit self, minutes: Size, is_driving: Bool) {
  @workday -= minutes
  if is_driving { @driving -= minutes }
}

pub fn Workday.new(rules: Policy) -> Workday {
  Workday {
    left: TimeLeft.full(rules),
    first_half: none,
    pairs: History.new(),
    violations: History.new(),
    minutes_over: 0,
  }
}

// Whether this is `before`, with just those minutes of the drive recorded that are over a limit.
pub spec fn Workday.is_after_judging(self, before: Workday, drive: Drive) -> Bool {
  @left == before.left
    and @first_half == before.first_half
    and identical(@pairs, before.pairs)
    and @minutes_over == before.minutes_over + max(drive.minutes - max(@left.least(), 0), 0)
    and every limit: Limit {
      every minute: Int {
        blames(@violations.items(), limit, minute)
          == (blames(before.violations.items(), limit, minute)
            or (drive.includes(minute) and @left.is_used_up_by(limit, minute - drive.start)))
      }
    }
}

// Records what's over the limits in a drive that's about to be spent.
pub fn Workday.judge(edit self, drive: Drive) {
  claim @is_after_judging(old self, drive)
  claim if drive.minutes <= max(@left.least(), 0) { identical(self, old self) }

  drive.record_excess(:driving, @left.driving, edit @violations)
  drive.record_excess(:workday, @left.workday, edit @violations)
  @minutes_over += drive.excess(@left.least())
}

// Whether this is `before` with the time taken off its limits, and nothing added to its record.
pub spec fn Workday.is_after_spending(
  self,
  before: Workday,
  minutes: Int,
  is_driving: Bool,
) -> Bool {
  @left.is_after_spending(before.left, minutes, is_driving)
    and @first_half?.taken == before.first_half?.taken
    and (if @first_half is some(half) and before.first_half is some(earlier) {
      half.left.is_after_spending(earlier.left, minutes, is_driving)
    })
    and @minutes_over == before.minutes_over
    and identical(@pairs, before.pairs)
    and identical(@violations, before.violations)
}

pub fn Workday.spend(edit self, minutes: Size, is_driving: Bool) {
  @left.spend(minutes, is_driving)
  if edit @first_half is some(half) { half.left.spend(minutes, is_driving) }
}

// Whether this is one of the ways to count a rest that followed `before`. Only a reset, or the end
// of a pair, gives any time back.
pub spec fn Workday.is_after_rest(self, before: Workday, rules: Policy, taken: Rest) -> Bool {
  is_reset = taken.minutes >= rules.reset_minutes
  if not is_reset and @is_after_spending(before, taken.minutes, is_driving: false) { return true }

  full = TimeLeft { driving: rules.driving_minutes, workday: rules.workday_minutes }
  has_right_pairs = if before.first_half is some(half) {
    @pairs.items().last() is some(pair)
      and @pairs.items() == before.pairs.items() + [pair]
      and pair.first == half.taken
      and pair.second == taken
      and rest.may_pair(rules, half.taken, taken)
  } else {
    identical(@pairs, before.pairs)
  }

  has_right_pairs
    and identical(@violations, before.violations)
    and @minutes_over == before.minutes_over
    and (if @first_half is some(half) { half == FirstHalf { taken, left: full } })
    and if is_reset {
      @left == full
    } else if @first_half is not none {
      @left == (before.first_half?.left else before.left)
    } else {
      @left == before.first_half?.left
    }
}

// Returns each way to count a finished rest, with the one that pairs soonest first. There may be
// none, if this workday counted on a pair that can no longer be made.
pub fn Workday.after_rest(self, rules: Policy, taken: Rest) -> List<Workday> {
  claim every way in result { way.is_after_rest(self, rules, taken) }

  // Pairs can't cross, so a rest has to end the pair that's under way before it begins another.
  var settled = if @first_half is some(half) {
    @ending_pair(rules, half, taken)
  } else {
    some(self)
  }

  is_reset = taken.is_reset(rules)
  var ways = List<Workday>()
  if edit settled is some(day) {
    if is_reset { day.left = TimeLeft.full(rules) }
    if rest.can_begin_pair(rules, taken) {
      ways.push(Workday { ..day, first_half: FirstHalf { taken, left: TimeLeft.full(rules) } })
    }

    if is_reset or @first_half is not none { ways.push(day) }
  }

  if is_reset { return ways }

  // The workday keeps running through a rest that's in no pair.
  var unpaired = copy self
  unpaired.spend(taken.minutes, is_driving: false)
  if not unpaired.is_too_late_to_pair() { ways.push(unpaired) }
  ways
}

fn Workday.ending_pair(self, rules: Policy, half: FirstHalf, second: Rest) -> Workday? {
  pair = try Pair.of(rules, half.taken, second)
  var day = Workday { ..self, left: half.left, first_half: none }
  day.pairs.add(pair)
  day
}

fn Workday.is_too_late_to_pair(self) -> Bool { @first_half is some(half) and half.left.workday < 0 }

// The two daily limits, on driving and on how long after coming on duty one may still drive, as
// they stand under one way of pairing the rests.
import ./history { History }
import ./policy { Balance, Policy }
import ./rest { Pair, Rest }
import ./violation { Drive, Limit, Violation, blames }

pub type Workday {
  pub readonly left: TimeLeft,
  pub readonly first_half: FirstHalf?,
  pub readonly pairs: History<Pair>,
  pub readonly violations: History<Violation>,
  pub readonly minutes_over: Int,  // A minute that was over both limits counts once.
}

pub data TimeLeft { driving: Balance, workday: Balance }

// A rest that has been left out of the workday, on condition that a later one is paired with it.
// The limits will then count from its end, which gives `left`.
pub data FirstHalf { taken: Rest, left: TimeLeft }

pub fn TimeLeft.least(self) -> Int { min(@driving, @workday) }

// Whether this much driving uses up one of the two daily limits.
pub spec fn TimeLeft.is_used_up_by(self, limit: Limit, driving: Int) -> Bool {
  (limit == :driving and driving >= @driving) or (limit == :workday and driving >= @workday)
}

fn TimeLeft.full(rules: Policy) -> TimeLeft {
  TimeLeft { driving: rules.driving_minutes, workday: rules.workday_minutes }
}

fn TimeLeft.spend(edit self, minutes: Size, is_driving: Bool) {
  @workday -= minutes
  if is_driving { @driving -= minutes }
}

pub fn Workday.new(rules: Policy) -> Workday {
  Workday {
    left: TimeLeft.full(rules),
    first_half: none,
    pairs: History.new(),
    violations: History.new(),
    minutes_over: 0,
  }
}

// Whether this is `before`, with just those minutes of the drive recorded that are over a limit.
pub spec fn Workday.is_after_judging(self, before: Workday, drive: Drive) -> Bool {
  @left == before.left
    and @first_half == before.first_half
    and identical(@pairs, before.pairs)
    and @minutes_over == before.minutes_over + max(drive.minutes - max(@left.least(), 0), 0)
    and every limit: Limit {
      every minute: Int {
        blames(@violations.items(), limit, minute)
          == (blames(before.violations.items(), limit, minute)
            or (drive.includes(minute) and @left.is_used_up_by(limit, minute - drive.start)))
      }
    }
}

// Records what's over the limits in a drive that's about to be spent.
pub fn Workday.judge(edit self, drive: Drive) {
  claim @is_after_judging(old self, drive)
  claim if drive.minutes <= max(@left.least(), 0) { identical(self, old self) }

  drive.record_excess(:driving, @left.driving, edit @violations)
  drive.record_excess(:workday, @left.workday, edit @violations)
  @minutes_over += drive.excess(@left.least())
}

// Whether this is `before` with the time taken off both limits, and nothing added to its record.
pub spec fn Workday.is_after_driving(self, before: Workday, minutes: Int) -> Bool {
  @left.driving == before.left.driving - minutes
    and @left.workday == before.left.workday - minutes
    and (@first_half is none) == (before.first_half is none)
    and @minutes_over == before.minutes_over
    and identical(@pairs, before.pairs)
    and identical(@violations, before.violations)
}

pub fn Workday.spend(edit self, minutes: Size, is_driving: Bool) {
  @left.spend(minutes, is_driving)
  if edit @first_half is some(half) { half.left.spend(minutes, is_driving) }
}

// Returns each way to count a finished rest, with the one that pairs soonest first. There may be
// none, if this workday counted on a pair that can no longer be made.
pub fn Workday.after_rest(self, rules: Policy, taken: Rest) -> List<Workday> {
  // Pairs can't cross, so a rest has to end the pair that's under way before it begins another.
  settled = if @first_half is some(half) { @ending_pair(rules, half, taken) } else { some(self) }
  var ways = List<Workday>()
  if taken.minutes >= rules.reset_minutes {
    if settled is some(day) { ways.push(Workday { ..day, left: TimeLeft.full(rules) }) }
    return ways
  }

  if settled is some(day) {
    if rest.can_begin_pair(rules, taken) {
      ways.push(Workday { ..day, first_half: FirstHalf { taken, left: TimeLeft.full(rules) } })
    }

    if @first_half is not none { ways.push(day) }
  }

  // The workday keeps running through a rest that's in no pair.
  var unpaired = copy self
  unpaired.spend(taken.minutes, is_driving: false)
  if not unpaired.is_too_late_to_pair() { ways.push(unpaired) }
  ways
}

fn Workday.ending_pair(self, rules: Policy, half: FirstHalf, second: Rest) -> Workday? {
  pair = try Pair.of(rules, half.taken, second)
  var day = Workday { ..self, left: half.left, first_half: none }
  day.pairs.add(pair)
  day
}

fn Workday.is_too_late_to_pair(self) -> Bool { @first_half is some(half) and half.left.workday < 0 }

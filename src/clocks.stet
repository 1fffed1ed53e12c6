// Keeps all of a policy's limits at once, as work and whole rests are counted against them.
import ./break_clock { BreakClock }
import ./duty_log { Status }
import ./history { History }
import ./pairings { Pairings }
import ./policy { Policy }
import ./rest { Pair, Rest }
import ./rulebook { Splits }
import ./timeline { Timeline }
import ./violation { Drive, Limit, Violation, blames }
import ./week { Week }
import ./workday { Workday }

part proofs/clocks

// A rest reaches the clocks only once it's over, since what it's worth depends on its whole length.
pub type Clocks {
  pub readonly rules: Policy,
  pub readonly now: Int,
  pub readonly day: Pairings,
  pub readonly week: Week,
  pub readonly breaks: BreakClock?,
  other_violations: History<Violation>,  // Each pairing has its own, of the two daily limits.
  pub readonly past: ProofOnly<Timeline>,
}
  claim @day.prefer == (@rules.split?.prefer else :earliest)
  claim @now == @past.end()
  // Each clock shows what the rulebook counts from the driver's whole past.
  claim every way in @day.ways { way.follows(@rules, @past) }
  claim @week.follows(@rules, @past)
  claim (@breaks is none) == (@rules.breaks is none)
  claim if @breaks is some(clock) and @rules.breaks is some(rule) { clock.follows(rule, @past) }
  claim is_right_record(@other_violations.items(), @rules, @past)

// How long one limit, taken alone, lets the driver drive without stopping.
pub data Allowance { limit: Limit, minutes: Size }

pub fn Clocks.new(rules: Policy, now: Int) -> Clocks {
  Clocks {
    rules,
    now,
    day: Pairings.new(rules),
    week: Week.new(rules.week, rules.utc_offset_minutes, now),
    breaks: rules.breaks.map(rule => BreakClock.new(rule)),
    other_violations: History.new(),
    past: proof_only(:begins(now)),
  }
}

pub fn Clocks.work(edit self, status: Status, minutes: Size) {
  spec allowed = (old self).tightest()

  proved require not status.is_rest

  claim @rules == old @rules and @past == (old @past).then(status, minutes)
  claim if 0 < minutes <= allowed.minutes and status == :driving {
    identical(@other_violations, old @other_violations)
      and identical(@day.chosen().violations, (old @day).chosen().violations)
  }

  claim if status == :driving and minutes == allowed.minutes + 1 {
    @blames(allowed.limit, @now - 1) or @has_tipped_from(old self, allowed.limit)
  }

  // The minutes that were allowed are cleared, and those that were cleared stay so.
  claim every minute: Int {
    is_allowed = status == :driving and 0 <= minute - old @now < min(minutes, allowed.minutes)
    if is_allowed { @has_cleared(minute) }
  }

  claim every minute: Int {
    if (old self).has_cleared(minute) { @has_cleared(minute) }
  }

  // A drive can go over a limit and then become legal again. Up to the last minute that was relied
  // on, every minute that fits the week is cleared.
  claim if status == :driving and (old self).minutes_relied_on(minutes) returns relied_on {
    every minute: Int {
      if (old self).fits_week_within(relied_on, minute) { @has_cleared(minute) }
    }
  }

  claim @week.is_after(old @week, minutes, is_work: true)
  claim if status == :unlogged { @is_after_gap(old self, minutes) }
  claim if status == :unlogged { identical(@other_violations, old @other_violations) }

  if status == :driving {
    drive = Drive { start: @now, minutes }
    @day.judge(drive, @minutes_relied_on(minutes))
    @week.judge(drive, edit @other_violations)
    if @breaks is some(clock) { clock.judge(drive, edit @other_violations) }
  }

  // A gap may have been spent driving.
  is_driving = status is :driving | :unlogged
  spec judged = @day.ways
  @day.spend(minutes, is_driving)
  @week.spend(minutes)
  if edit @breaks is some(clock) { clock.spend(minutes, is_driving) }
  @now += minutes

  @past = proof_only(@past.then(status, minutes))
  proof {
    ways_follow_work(old self, status, minutes, judged, @day.ways)
    week.work_is_counted(@rules, old @week, @week, old @past, status, minutes)
    record_follows_work(old self, status, minutes, @other_violations.items())
    chosen_follows(old self)
    chosen_follows(self)
  }
}

// Returns how far into this much driving the last minute ends that a report, made just before that
// minute, would have allowed.
pub fn Clocks.minutes_relied_on(self, minutes: Size) -> Size {
  spec today = max(@day.chosen().left.least(), 0)

  claim min(minutes, @tightest().minutes) <= result <= minutes
  claim if minutes == today + 1 { result <= today }

  // A minute that was over the week or the break limit is no reason to give up a pairing.
  claim if result > 0 {
    not @is_used_up_by(:week, result - 1) and not @is_used_up_by(:break_due, result - 1)
  }

  until_break = min(minutes, @breaks?.driving_left else minutes)
  var longest = 0

  // Once a way is chosen it stays so until it runs out, so each has only one minute to be tried.
  for at, way in @day.ways {
    invariant if @day.ways[..at].any(seen => identical(seen, @day.chosen())) {
      longest >= min(minutes, @tightest().minutes)
    }

    fits = min(until_break, way.left.least())
    if way.first_half is not none or fits <= longest { continue }

    end = @week.end_of_last_allowed(fits)
    if end > longest and @day.allows_more_after(Drive { start: @now, minutes: end - 1 }) {
      longest = end
    }
  }

  longest
}

pub fn Clocks.finish_rest(edit self, taken: Rest, past: ProofOnly<Timeline>) {
  proved require past.before_rest() == @past and past.ends_with(taken)

  claim @rules == old @rules and @past == past
  claim every minute: Int {
    if (old self).has_cleared(minute) { @has_cleared(minute) }
  }

  @day.finish_rest(@rules, taken)
  @week.finish_rest(taken.minutes)
  if edit @breaks is some(clock) { clock.rest(taken.minutes) }
  @now += taken.minutes

  @past = past
  proof {
    ways_follow_rest(old self, past, taken, @day.ways)
    week.rest_is_counted(@rules, old @week, @week, past)
  }
}

pub fn Clocks.allowances(self) -> List<Allowance> {
  claim every each in result {
    rulebook.allows_just(@rules, @past, @pairs(), each.limit, each.minutes)
  }

  proof all_run_out_by_the_rulebook(self)
  today = @day.chosen().left
  var all: List<Allowance> = [
    Allowance { limit: :week, minutes: @week.driving_left() },
    Allowance { limit: :workday, minutes: max(today.workday, 0) },
    Allowance { limit: :driving, minutes: max(today.driving, 0) },
  ]

  if @breaks is some(clock) {
    all.push(Allowance { limit: :break_due, minutes: max(clock.driving_left, 0) })
  }

  all
}

pub fn Clocks.tightest(self) -> Allowance {
  claim if result.minutes > 0 {
    result.minutes <= @day.chosen().left.least()
      and result.minutes <= @week.driving_left()
      and if @breaks is some(clock) { result.minutes <= clock.driving_left }
  }

  claim @is_used_up_by(result.limit, result.minutes)
  claim every limit: Limit {
    rulebook.allows(@rules, @past, @pairs(), limit, result.minutes)
  }

  claim rulebook.allows_just(@rules, @past, @pairs(), result.limit, result.minutes)

  @allowances().min_by(each => each.minutes) else panic("every policy limits driving")
}

pub fn Clocks.violations(self) -> List<Violation> {
  claim every limit: Limit {
    every minute: Int { blames(result, limit, minute) == @blames(limit, minute) }
  }

  claim rulebook.finds_just(@rules, @past, @pairs(), result)

  proof blames_by_the_rulebook(self)
  violation.joined(@day.chosen().violations.oldest_first() + @other_violations.oldest_first())
}

pub spec fn Clocks.has_cleared(self, minute: Int) -> Bool {
  opaque
  minute < @now and every limit: Limit {
    not blames(@other_violations.items(), limit, minute)
      and every way in @day.ways { not blames(way.violations.items(), limit, minute) }
  }
}

pub spec fn Clocks.blames(self, limit: Limit, minute: Int) -> Bool {
  blames(@day.chosen().violations.items(), limit, minute)
    or blames(@other_violations.items(), limit, minute)
}

// Whether this much driving from now leaves nothing under the limit.
spec fn Clocks.is_used_up_by(self, limit: Limit, driving: Int) -> Bool {
  match limit {
    :week => @week.is_full_after(driving)
    :workday | :driving => @day.chosen().left.is_used_up_by(limit, driving)
    :break_due => @breaks is some(clock) and driving >= clock.driving_left
  }
}

// Whether this is `before` with the whole gap taken off every limit.
pub spec fn Clocks.is_after_gap(self, before: Clocks, minutes: Int) -> Bool {
  @day.chosen().is_after_spending(before.day.chosen(), minutes, is_driving: true)
    and @week.is_after(before.week, minutes, is_work: true)
    and if before.breaks is some(earlier) {
      @breaks is some(clock) and clock.driving_left == earlier.driving_left - minutes
    }
}

// Whether the minute that was just driven over a daily limit has made `fewest_violations` choose
// another pairing, which allows it but was over for one more minute in the past.
pub spec fn Clocks.has_tipped_from(self, before: Clocks, limit: Limit) -> Bool {
  @rules.split?.prefer == :fewest_violations
    and limit is :workday | :driving
    and @pairs() != before.pairs()
    and @day.chosen().left.least() >= 0
    and @day.chosen().minutes_over == before.day.chosen().minutes_over + 1
}

// Runs a driver's time through all of a policy's limits at once.
import ./break_clock { BreakClock }
import ./duty_log { Minute, Status }
import ./history { History }
import ./pairings { Pairings, Prospect }
import ./policy { Policy }
import ./rest { Pair, Rest }
import ./rulebook { Splits }
import ./timeline { Timeline }
import ./violation { Divided, Drive, Limit, Violation, blames }
import ./week { HoursBack, Week }
import ./workday { Workday }

part berth, outlook, proofs/replay, proofs/berth, proofs/rounding

// What a rest is worth depends on its whole length, so one that's under way is kept apart, and
// `clocks` stays at its start until it ends. `past` is all that has been added, for claims to read.
pub type Replay {
  pub readonly start: Minute,  // When the log begins.
  origin: Int,                 // When `spells` begin, since the first is what came before the log.
  spells: History<Spell>,
  clocks: Clocks,
  resting: Rest?,
  pub readonly past: ProofOnly<Timeline>,
}
  claim @past == past_of(@origin, @spells.items())
  claim @clocks.past == @past.before_rest()
  claim every minute: Int {
    if @past.is_driving_at(minute) {
      has_overrun(@spells.items(), minute) or @clocks.has_cleared(minute)
    }
  }
  claim if @resting is some(taken) { @past.ends_with(taken) } else { @clocks.past == @past }

// Time in one status, as it was added. A drive's `overruns` are the parts of it that a report, made
// at the time, wouldn't have allowed.
data Spell { status: Status, minutes: Size, overruns: List<Drive> } where minutes > 0

type Clocks {
  rules: Policy,
  now: Int,
  day: Pairings,
  week: Week,
  breaks: BreakClock?,
  other_violations: History<Violation>,  // Each pairing has its own, of the two daily limits.
  past: ProofOnly<Timeline>,
}
  claim @day.prefer == (@rules.split?.prefer else :earliest)
  claim @now == @past.end()
  // Each clock shows what the rulebook counts from the driver's whole past.
  claim every way in @day.ways { way.follows(@rules, @past) }
  claim @week.follows(@rules, @past)
  claim (@breaks is none) == (@rules.breaks is none)
  claim if @breaks is some(clock) and @rules.breaks is some(rule) { clock.follows(rule, @past) }
  claim is_right_record(@other_violations.items(), @rules, @past)

// Starts with a driver who has just had a full reset, and has no hours on the week.
pub fn Replay.rested(rules: Policy, start: Minute) -> Replay {
  claim result.rules() == rules
  claim result.past == timeline.up_to(start, :off_duty, rules.reset_minutes)

  // The reset is still under way, so that more rest at the top of the log doesn't start a workday.
  Replay.new(rules, start - rules.reset_minutes, start).after(:off_duty, rules.reset_minutes)
}

// Starts after a gap that reaches as far back as any rule can look.
pub fn Replay.with_unknown_past(rules: Policy, start: Minute) -> Replay {
  claim result.rules() == rules
  claim result.past == timeline.up_to(start, :unlogged, policy.max_minutes)

  Replay.new(rules, start - policy.max_minutes, start).after(:unlogged, policy.max_minutes)
}

fn Replay.new(rules: Policy, origin: Int, start: Minute) -> Replay {
  Replay {
    start,
    origin,
    spells: History.new(),
    clocks: Clocks.new(rules, origin),
    resting: none,
    past: proof_only(:begins(origin)),
  }
}

// Adds the driver's next minutes.
pub fn Replay.add(edit self, status: Status, minutes: Size) {
  spec allowed = (old self).minutes_left()
  spec named = (old self).binding_limit()

  // Driving the minutes left, or fewer, adds no violation and changes none.
  claim if status == :driving and minutes <= allowed { @violations() == (old self).violations() }

  // Nor does it overrun, so the replay that tells violations apart can excuse it.
  claim if status == :driving and minutes <= allowed { @is_after_legal_drive(old self, minutes) }

  // Nor can those minutes become a violation, whatever follows.
  claim every minute: Int {
    is_allowed = status == :driving and 0 <= minute - (old @past).end() < min(minutes, allowed)
    if is_allowed { @has_cleared(minute) }
  }

  claim every minute: Int {
    if (old self).has_cleared(minute) { @has_cleared(minute) }
  }

  // One more is a violation of the limit that was named, unless it changes which rests are paired.
  claim if status == :driving and minutes == allowed + 1 and @violations() returns found {
    blames(found, named, @now() - 1) or @clocks.has_tipped_from((old self).clocks_now(), named)
  }

  // A gap is never a break, a reset, a restart or half of a pair.
  claim if status == :unlogged and minutes > 0 {
    @resting is none and @clocks.is_after_gap((old self).clocks_now(), minutes)
  }

  claim if status == :unlogged { @violations() == (old self).violations() }

  // This ties `past`, which the other claims count from, to what was really added.
  claim @rules() == (old self).rules() and @start == old @start
  claim @past == if minutes > 0 { (old @past).then(status, minutes) } else { old @past }

  if minutes == 0 { return }

  var spell = Spell { status, minutes, overruns: [] }
  if status.is_rest {
    var longer = @rest_so_far()
    longer.extend(minutes, is_in_berth: status == :sleeper)
    @resting = longer
  } else {
    @clocks = @clocks_now()
    @resting = none
    if status == :driving { spell.overruns = @clocks.overruns(minutes) }
    @clocks.work(status, minutes)
  }

  @spells.add(spell)
  @past = proof_only(@past.then(status, minutes))
}

// Whether the minute has passed, and is no violation under any pairing that could still be chosen.
pub spec fn Replay.has_cleared(self, minute: Int) -> Bool { @clocks.has_cleared(minute) }

// Returns the replay as it would be after these minutes.
pub fn Replay.after(self, status: Status, minutes: Size) -> Replay {
  var later = copy self
  later.add(status, minutes)
  later
}

pub fn Replay.rules(self) -> Policy { @clocks.rules }
pub fn Replay.now(self) -> Int { @rest_so_far().end() }

// Returns how long the driver may drive from now without stopping.
pub fn Replay.minutes_left(self) -> Size { @clocks_now().tightest().minutes }

pub fn Replay.binding_limit(self) -> Limit { @clocks_now().tightest().limit }
pub fn Replay.allowances(self) -> List<Allowance> { @clocks_now().allowances() }

// Returns every minute that was driven over a limit, whether or not that depends on unlogged time.
pub fn Replay.violations(self) -> List<Violation> { @clocks_now().violations() }

pub fn Replay.hours_back(self) -> List<HoursBack> {
  claim rulebook.gives_back_just(@rules(), @past, result) by {
    week.hours_come_back_by_the_rulebook(@rules(), @clocks_now().week, @past, result)
  }

  @clocks_now().week.hours_back(@now())
}

// A rest at the top of the log is listed by its logged start and length.
pub fn Replay.pairs(self) -> List<Pair> {
  claim rulebook.is_pairing(@rules(), @past, @whole_pairs())
  claim rest.are_listed(@whole_pairs(), result, @start)

  @clocks_now().day.chosen().pairs.oldest_first().map(pair => pair.as_logged(@start))
}

// Here a rest at the top of the log includes the reset that the driver started rested from.
pub spec fn Replay.whole_pairs(self) -> [Pair] { @clocks_now().pairs() }

// Returns, in order, the lengths of further rest at which a limit can give time back. A new rule
// has to add its own here, or the forecast will miss them.
pub fn Replay.rests_worth_trying(self) -> List<Size> {
  (rules, so_far, clocks) = (@rules(), @rest_so_far(), @clocks_now())
  var lengths = clocks.week.waits_worth_trying()
  lengths.append(@minutes_to_full_rests())
  if clocks.breaks is some(clock) { lengths.push(clock.break_left) }
  if rules.split is some(rule) {
    for first in @clocks.day.first_halves() {
      lengths.extend(rest.minutes_to_pair(rule, first, so_far))
    }
  }

  lengths.sort()
  lengths.dedup()
  lengths.filter(minutes => minutes > 0).map(minutes => Size(minutes))
}

// Returns how much more rest completes a reset, and any restart. It's 0 or less if one is complete.
internal fn Replay.minutes_to_full_rests(self) -> List<Int> {
  (rules, so_far) = (@rules(), @rest_so_far())
  var lengths: List<Int> = [rules.reset_minutes - so_far.minutes]
  if rules.week.restart_minutes is some(restart) { lengths.push(restart - so_far.minutes) }
  lengths
}

// How long one limit, taken alone, lets the driver drive without stopping.
pub data Allowance { limit: Limit, minutes: Size }

fn Replay.rest_so_far(self) -> Rest { @resting else Rest { start: @clocks.now } }

// Returns the clocks as they'd be if the driver went back to work now.
fn Replay.clocks_now(self) -> Clocks {
  claim result.rules == @clocks.rules and result.past == @past
  claim every minute: Int {
    if @has_cleared(minute) { result.has_cleared(minute) }
  }

  var clocks = @clocks
  if @resting is some(taken) { clocks.finish_rest(taken, @past) }
  clocks
}

fn Clocks.new(rules: Policy, now: Int) -> Clocks {
  Clocks {
    rules,
    now,
    day: Pairings.new(rules),
    week: Week.new(rules.week, rules.utc_offset_minutes, now),
    breaks: rules.breaks.map(rule => BreakClock.new(rule)),
    other_violations: History.new(),
    past: proof_only(:begins(now)),
  }
}

// Whether this is `before` with the whole gap taken off every limit.
spec fn Clocks.is_after_gap(self, before: Clocks, minutes: Int) -> Bool {
  @day.chosen().is_after_spending(before.day.chosen(), minutes, is_driving: true)
    and @week.is_after(before.week, minutes, is_work: true)
    and if before.breaks is some(earlier) {
      @breaks is some(clock) and clock.driving_left == earlier.driving_left - minutes
    }
}

// Whether the minute that was just driven over a daily limit has made `fewest_violations` choose
// another pairing, which allows it but was over for one more minute in the past.
spec fn Clocks.has_tipped_from(self, before: Clocks, limit: Limit) -> Bool {
  @rules.split?.prefer == :fewest_violations
    and limit is :workday | :driving
    and @pairs() != before.pairs()
    and @day.chosen().left.least() >= 0
    and @day.chosen().minutes_over == before.day.chosen().minutes_over + 1
}

spec fn Clocks.blames(self, limit: Limit, minute: Int) -> Bool {
  blames(@day.chosen().violations.items(), limit, minute)
    or blames(@other_violations.items(), limit, minute)
}

spec fn Clocks.has_cleared(self, minute: Int) -> Bool {
  opaque
  minute < @now and every limit: Limit {
    not blames(@other_violations.items(), limit, minute)
      and every way in @day.ways { not blames(way.violations.items(), limit, minute) }
  }
}

// Whether this much driving from now leaves nothing under the limit.
spec fn Clocks.is_used_up_by(self, limit: Limit, driving: Int) -> Bool {
  match limit {
    :week => @week.is_full_after(driving)
    :workday | :driving => @day.chosen().left.is_used_up_by(limit, driving)
    :break_due => @breaks is some(clock) and driving >= clock.driving_left
  }
}

fn Clocks.work(edit self, status: Status, minutes: Size) {
  spec allowed = (old self).tightest()

  proved require not status.is_rest

  claim @rules == old @rules and @past == (old @past).then(status, minutes)
  claim if 0 < minutes <= allowed.minutes and status == :driving {
    identical(@other_violations, old @other_violations)
      and identical(@day.chosen().violations, (old @day).chosen().violations)
  }

  claim if status == :driving and minutes == allowed.minutes + 1 {
    @blames(allowed.limit, @now - 1) or @has_tipped_from(old self, allowed.limit)
  }

  // The minutes that were allowed are cleared, and those that were cleared stay so.
  claim every minute: Int {
    is_allowed = status == :driving and 0 <= minute - old @now < min(minutes, allowed.minutes)
    if is_allowed { @has_cleared(minute) }
  }

  claim every minute: Int {
    if (old self).has_cleared(minute) { @has_cleared(minute) }
  }

  // A drive can go over a limit and then become legal again. Up to the last minute that was relied
  // on, every minute that fits the week is cleared.
  claim if status == :driving and (old self).minutes_relied_on(minutes) returns relied_on {
    every minute: Int {
      if (old self).fits_week_within(relied_on, minute) { @has_cleared(minute) }
    }
  }

  claim @week.is_after(old @week, minutes, is_work: true)
  claim if status == :unlogged { @is_after_gap(old self, minutes) }
  claim if status == :unlogged { identical(@other_violations, old @other_violations) }

  if status == :driving {
    drive = Drive { start: @now, minutes }
    @day.judge(drive, @minutes_relied_on(minutes))
    @week.judge(drive, edit @other_violations)
    if @breaks is some(clock) { clock.judge(drive, edit @other_violations) }
  }

  // A gap may have been spent driving.
  is_driving = status is :driving | :unlogged
  spec judged = @day.ways
  @day.spend(minutes, is_driving)
  @week.spend(minutes)
  if edit @breaks is some(clock) { clock.spend(minutes, is_driving) }
  @now += minutes

  @past = proof_only(@past.then(status, minutes))
  proof {
    ways_follow_work(old self, status, minutes, judged, @day.ways)
    week.work_is_counted(@rules, old @week, @week, old @past, status, minutes)
    record_follows_work(old self, status, minutes, @other_violations.items())
    chosen_follows(old self)
    chosen_follows(self)
  }
}

// Returns how far into this much driving the last minute ends that a report, made just before that
// minute, would have allowed.
fn Clocks.minutes_relied_on(self, minutes: Size) -> Size {
  spec today = max(@day.chosen().left.least(), 0)

  claim min(minutes, @tightest().minutes) <= result <= minutes
  claim if minutes == today + 1 { result <= today }

  // A minute that was over the week or the break limit is no reason to give up a pairing.
  claim if result > 0 {
    not @is_used_up_by(:week, result - 1) and not @is_used_up_by(:break_due, result - 1)
  }

  until_break = min(minutes, @breaks?.driving_left else minutes)
  var longest = 0

  // Once a way is chosen it stays so until it runs out, so each has only one minute to be tried.
  for at, way in @day.ways {
    invariant if @day.ways[..at].any(seen => identical(seen, @day.chosen())) {
      longest >= min(minutes, @tightest().minutes)
    }

    fits = min(until_break, way.left.least())
    if way.first_half is not none or fits <= longest { continue }

    end = @week.end_of_last_allowed(fits)
    if end > longest and @day.allows_more_after(Drive { start: @now, minutes: end - 1 }) {
      longest = end
    }
  }

  longest
}

fn Clocks.finish_rest(edit self, taken: Rest, past: ProofOnly<Timeline>) {
  proved require past.before_rest() == @past and past.ends_with(taken)

  claim @rules == old @rules and @past == past
  claim every minute: Int {
    if (old self).has_cleared(minute) { @has_cleared(minute) }
  }

  @day.finish_rest(@rules, taken)
  @week.finish_rest(taken.minutes)
  if edit @breaks is some(clock) { clock.rest(taken.minutes) }
  @now += taken.minutes

  @past = past
  proof {
    ways_follow_rest(old self, past, taken, @day.ways)
    week.rest_is_counted(@rules, old @week, @week, past)
  }
}

fn Clocks.allowances(self) -> List<Allowance> {
  claim every each in result {
    rulebook.allows_just(@rules, @past, @pairs(), each.limit, each.minutes)
  }

  proof all_run_out_by_the_rulebook(self)
  today = @day.chosen().left
  var all: List<Allowance> = [
    Allowance { limit: :week, minutes: @week.driving_left() },
    Allowance { limit: :workday, minutes: max(today.workday, 0) },
    Allowance { limit: :driving, minutes: max(today.driving, 0) },
  ]

  if @breaks is some(clock) {
    all.push(Allowance { limit: :break_due, minutes: max(clock.driving_left, 0) })
  }

  all
}

fn Clocks.tightest(self) -> Allowance {
  claim if result.minutes > 0 {
    result.minutes <= @day.chosen().left.least()
      and result.minutes <= @week.driving_left()
      and if @breaks is some(clock) { result.minutes <= clock.driving_left }
  }

  claim @is_used_up_by(result.limit, result.minutes)
  claim every limit: Limit {
    rulebook.allows(@rules, @past, @pairs(), limit, result.minutes)
  }

  claim rulebook.allows_just(@rules, @past, @pairs(), result.limit, result.minutes)

  @allowances().min_by(each => each.minutes) else panic("every policy limits driving")
}

fn Clocks.violations(self) -> List<Violation> {
  claim every limit: Limit {
    every minute: Int { blames(result, limit, minute) == @blames(limit, minute) }
  }

  claim rulebook.finds_just(@rules, @past, @pairs(), result)

  proof blames_by_the_rulebook(self)
  violation.joined(@day.chosen().violations.oldest_first() + @other_violations.oldest_first())
}

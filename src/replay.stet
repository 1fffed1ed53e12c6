// Runs a driver's time through all of a policy's limits, and says where that leaves them.
//
// clocks.stet keeps the limits. Of this module's parts, berth.stet sorts violations into the two
// lists, and outlook.stet has what only the planner needs.
import ./clocks { Allowance, Clocks }
import ./duty_log { Minute, Status }
import ./history { History }
import ./pairings { Prospect }
import ./policy { Policy }
import ./rest { Pair, Rest }
import ./rulebook
import ./timeline { Timeline }
import ./violation { Divided, Drive, Limit, Violation, blames }
import ./week { HoursBack }

part berth, outlook, proofs/replay, proofs/berth, proofs/rounding

// What a rest is worth depends on its whole length, so one that's under way is kept apart, and
// `clocks` stays at its start until it ends. `past` is all that has been added, for claims to read.
pub type Replay {
  pub readonly start: Minute,  // When the log begins.
  origin: Int,                 // When `spells` begin, since the first is what came before the log.
  spells: History<Spell>,
  clocks: Clocks,
  resting: Rest?,
  pub readonly past: ProofOnly<Timeline>,
}
  claim @past == past_of(@origin, @spells.items())
  claim @clocks.past == @past.before_rest()
  claim every minute: Int {
    if @past.is_driving_at(minute) {
      has_overrun(@spells.items(), minute) or @clocks.has_cleared(minute)
    }
  }
  claim if @resting is some(taken) { @past.ends_with(taken) } else { @clocks.past == @past }

// Time in one status, as it was added. A drive's `overruns` are the parts of it that a report, made
// at the time, wouldn't have allowed.
data Spell { status: Status, minutes: Size, overruns: List<Drive> } where minutes > 0

// Starts with a driver who has just had a full reset, and has no hours on the week.
pub fn Replay.rested(rules: Policy, start: Minute) -> Replay {
  claim result.rules() == rules
  claim result.past == timeline.up_to(start, :off_duty, rules.reset_minutes)

  // The reset is still under way, so that more rest at the top of the log doesn't start a workday.
  Replay.new(rules, start - rules.reset_minutes, start).after(:off_duty, rules.reset_minutes)
}

// Starts after a gap that reaches as far back as any rule can look.
pub fn Replay.with_unknown_past(rules: Policy, start: Minute) -> Replay {
  claim result.rules() == rules
  claim result.past == timeline.up_to(start, :unlogged, policy.max_minutes)

  Replay.new(rules, start - policy.max_minutes, start).after(:unlogged, policy.max_minutes)
}

fn Replay.new(rules: Policy, origin: Int, start: Minute) -> Replay {
  Replay {
    start,
    origin,
    spells: History.new(),
    clocks: Clocks.new(rules, origin),
    resting: none,
    past: proof_only(:begins(origin)),
  }
}

// Adds the driver's next minutes.
pub fn Replay.add(edit self, status: Status, minutes: Size) {
  spec allowed = (old self).minutes_left()
  spec named = (old self).binding_limit()

  // Driving the minutes left, or fewer, adds no violation and changes none.
  claim if status == :driving and minutes <= allowed { @violations() == (old self).violations() }

  // Nor does it overrun, so the replay that tells violations apart can excuse it.
  claim if status == :driving and minutes <= allowed { @is_after_legal_drive(old self, minutes) }

  // Nor can those minutes become a violation, whatever follows.
  claim every minute: Int {
    is_allowed = status == :driving and 0 <= minute - (old @past).end() < min(minutes, allowed)
    if is_allowed { @has_cleared(minute) }
  }

  claim every minute: Int {
    if (old self).has_cleared(minute) { @has_cleared(minute) }
  }

  // One more is a violation of the limit that was named, unless it changes which rests are paired.
  claim if status == :driving and minutes == allowed + 1 and @violations() returns found {
    blames(found, named, @now() - 1) or @clocks.has_tipped_from((old self).clocks_now(), named)
  }

  // A gap is never a break, a reset, a restart or half of a pair.
  claim if status == :unlogged and minutes > 0 {
    @resting is none and @clocks.is_after_gap((old self).clocks_now(), minutes)
  }

  claim if status == :unlogged { @violations() == (old self).violations() }

  // This ties `past`, which the other claims count from, to what was really added.
  claim @rules() == (old self).rules() and @start == old @start
  claim @past == if minutes > 0 { (old @past).then(status, minutes) } else { old @past }

  if minutes == 0 { return }

  var spell = Spell { status, minutes, overruns: [] }
  if status.is_rest {
    var longer = @rest_so_far()
    longer.extend(minutes, is_in_berth: status == :sleeper)
    @resting = longer
  } else {
    @clocks = @clocks_now()
    @resting = none
    if status == :driving { spell.overruns = overruns_of(@clocks, minutes) }
    @clocks.work(status, minutes)
  }

  @spells.add(spell)
  @past = proof_only(@past.then(status, minutes))
}

// Whether the minute has passed, and is no violation under any pairing that could still be chosen.
pub spec fn Replay.has_cleared(self, minute: Int) -> Bool { @clocks.has_cleared(minute) }

// Returns the replay as it would be after these minutes.
pub fn Replay.after(self, status: Status, minutes: Size) -> Replay {
  var later = copy self
  later.add(status, minutes)
  later
}

pub fn Replay.rules(self) -> Policy { @clocks.rules }
pub fn Replay.now(self) -> Int { @rest_so_far().end() }

// Returns how long the driver may drive from now without stopping.
pub fn Replay.minutes_left(self) -> Size { @clocks_now().tightest().minutes }

pub fn Replay.binding_limit(self) -> Limit { @clocks_now().tightest().limit }
pub fn Replay.allowances(self) -> List<Allowance> { @clocks_now().allowances() }

// Returns every minute that was driven over a limit, whether or not that depends on unlogged time.
pub fn Replay.violations(self) -> List<Violation> { @clocks_now().violations() }

pub fn Replay.hours_back(self) -> List<HoursBack> {
  claim rulebook.gives_back_just(@rules(), @past, result) by {
    week.hours_come_back_by_the_rulebook(@rules(), @clocks_now().week, @past, result)
  }

  @clocks_now().week.hours_back(@now())
}

// A rest at the top of the log is listed by its logged start and length.
pub fn Replay.pairs(self) -> List<Pair> {
  claim rulebook.is_pairing(@rules(), @past, @whole_pairs())
  claim rest.are_listed(@whole_pairs(), result, @start)

  @clocks_now().day.chosen().pairs.oldest_first().map(pair => pair.as_logged(@start))
}

// Here a rest at the top of the log includes the reset that the driver started rested from.
pub spec fn Replay.whole_pairs(self) -> [Pair] { @clocks_now().pairs() }

// Returns, in order, the lengths of further rest at which a limit can give time back. A new rule
// has to add its own here, or the forecast will miss them.
pub fn Replay.rests_worth_trying(self) -> List<Size> {
  (rules, so_far, clocks) = (@rules(), @rest_so_far(), @clocks_now())
  var lengths = clocks.week.waits_worth_trying()
  lengths.append(@minutes_to_full_rests())
  if clocks.breaks is some(clock) { lengths.push(clock.break_left) }
  if rules.split is some(rule) {
    for first in @clocks.day.first_halves() {
      lengths.extend(rest.minutes_to_pair(rule, first, so_far))
    }
  }

  lengths.sort()
  lengths.dedup()
  lengths.filter(minutes => minutes > 0).map(minutes => Size(minutes))
}

// Returns how much more rest completes a reset, and any restart. It's 0 or less if one is complete.
internal fn Replay.minutes_to_full_rests(self) -> List<Int> {
  (rules, so_far) = (@rules(), @rest_so_far())
  var lengths: List<Int> = [rules.reset_minutes - so_far.minutes]
  if rules.week.restart_minutes is some(restart) { lengths.push(restart - so_far.minutes) }
  lengths
}

fn Replay.rest_so_far(self) -> Rest { @resting else Rest { start: @clocks.now } }

// Returns the clocks as they'd be if the driver went back to work now.
fn Replay.clocks_now(self) -> Clocks {
  claim result.rules == @clocks.rules and result.past == @past
  claim every minute: Int {
    if @has_cleared(minute) { result.has_cleared(minute) }
  }

  var clocks = @clocks
  if @resting is some(taken) { clocks.finish_rest(taken, @past) }
  clocks
}

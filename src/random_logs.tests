// Random policies and logs, small enough that limits, ties and rival pairings come up often.
import random
import ./duty_log { Status }
import ./load { Step }
import ./policy { BreakRule, Policy, Preference, SplitRule, WeekRule }
import ./replay { Replay }

// Every length is a whole number of ticks. Short ticks try single minutes, and long ones whole
// weeks.
pub data Scene {
  tick: Int,
  rules: Policy,
  starts_rested: Bool,
  log: List<(Status, Int)>,  // Each status and its minutes, from minute 0.
}

pub fn scene(seed: Int) -> Scene {
  var rng = random.new(u64(seed))
  tick = [1, 60, 180][rng.below(3)]
  rules = random_policy(edit rng, tick)
  var log = List<(Status, Int)>()
  for _ in 0..rng.below(9) {
    for _ in 0..between(edit rng, if log.is_empty() { 0 } else { 1 }, 2) {
      status = [Status.driving, :driving, :driving, :on_duty, :on_duty, :unlogged][rng.below(6)]
      log.push((status, tick * between(edit rng, 1, 3)))
    }

    for _ in 0..[0, 1, 1, 1, 2, 3][rng.below(6)] {
      log.push(([Status.off_duty, :sleeper][rng.below(2)], tick * between(edit rng, 1, 5)))
    }
  }

  Scene { tick, rules, starts_rested: rng.below(5) > 0, log }
}

// A log of short rests that can mostly be paired with each other, under only the daily limits. Few
// of `scene`'s logs have rival pairings that are close enough to test the choice among them.
pub fn contested_scene(seed: Int) -> Scene {
  var rng = random.new(u64(seed))
  random_contest(edit rng, 1)
}

// The same kind of log, in which the week or a break often runs out before the daily limits do.
// A day is four ticks, so hours come back to the week in the middle of many drives.
pub fn overworked_scene(seed: Int) -> Scene {
  var rng = random.new(u64(seed))
  tick = 360
  var given = random_contest(edit rng, tick)
  days = between(edit rng, 1, 3)
  given.rules.week = WeekRule { duty_minutes: tick * between(edit rng, days, days * 4 - 1), days }
  if rng.below(2) == 0 {
    given.rules.breaks = BreakRule {
      after_driving_minutes: tick * between(edit rng, 1, 4),
      minutes: tick * between(edit rng, 1, 2),
    }
  }

  given
}

// The same kind of log, in which the longest rests are resets, and the first may open the log.
pub fn overnight_scene(seed: Int) -> Scene {
  var rng = random.new(u64(seed))
  var given = random_contest(edit rng, 1)
  given.rules.reset_minutes = between(edit rng, 3, 4)
  if rng.below(2) == 0 { given.log.insert(0, (:sleeper, between(edit rng, 1, 3))) }
  given
}

// The same kind of log with holes in it, which would make other rests and pairs if they were sleep.
pub fn patchy_scene(seed: Int) -> Scene {
  var rng = random.new(u64(seed))
  tick = 60
  var given = random_contest(edit rng, tick)
  given.rules.reset_minutes = tick * between(edit rng, 3, 8)
  given.rules.week.duty_minutes = tick * 20
  given.starts_rested = rng.below(3) > 0
  for _ in 0..between(edit rng, 1, 2) {
    given.log.insert(rng.below(given.log.size + 1), (:unlogged, tick * between(edit rng, 1, 2)))
  }

  given
}

fn random_contest(edit rng: random.Rng, tick: Int) -> Scene {
  rules = Policy {
    driving_minutes: tick * between(edit rng, 3, 8),
    workday_minutes: tick * between(edit rng, 5, 12),
    reset_minutes: tick * 20,
    utc_offset_minutes: 0,
    week: WeekRule { duty_minutes: 1000, days: 1 },
    split: SplitRule {
      sleeper_minutes: tick * 2,
      other_minutes: tick,
      total_minutes: tick * 3,
      prefer: Preference.all[rng.below(3)],
    },
  }

  var log = List<(Status, Int)>()
  for _ in 0..between(edit rng, 3, 5) {
    for _ in 0..between(edit rng, 1, 2) {
      log.push(([Status.driving, :on_duty][rng.below(2)], tick * between(edit rng, 1, 3)))
    }

    log.push(([Status.off_duty, :sleeper][rng.below(2)], tick * between(edit rng, 1, 3)))
  }

  if rng.below(2) == 0 {
    log.push(([Status.driving, :on_duty][rng.below(2)], tick * between(edit rng, 1, 8)))
  }

  Scene { tick, rules, starts_rested: true, log }
}

// A load to follow the scene's log, with up to five steps. The number of plans grows exponentially
// with the driving, which is kept to `stints` times the policy's smallest limit.
pub fn Scene.load(self, seed: Int, stints: Int) -> List<Step> {
  var rng = random.new(~u64(seed)), steps = List<Step>()
  var about_now = @log.sum(spell => spell.1), driving_left = stints * @rules.smallest_limit()
  for _ in 0..between(edit rng, 1, 5) {
    status = [Status.driving, :driving, :driving, :on_duty, :off_duty, :sleeper][rng.below(6)]
    var step = Step { status, minutes: @tick * between(edit rng, 1, 9) }
    if status == :driving {
      if driving_left == 0 { break }
      step.minutes = min(step.minutes, driving_left)
      driving_left -= step.minutes
    }

    if rng.below(3) == 0 {
      about_now += @tick * between(edit rng, -2, 20)
      step.not_before = about_now
    }

    about_now += step.minutes * 2
    if rng.below(2) == 0 { step.due = about_now + @tick * between(edit rng, -6, 6) }
    steps.push(step)
  }

  steps
}

// The same scene with its rests rounded, to a length that's seldom a whole number of long ticks.
pub fn Scene.rounded(self, seed: Int) -> Scene {
  var rng = random.new(u64(seed) << 32), given = self
  given.rules.rest_rounding_minutes = between(edit rng, 2, if @tick == 1 { 7 } else { 60 })
  given
}

pub fn Scene.replay(self) -> Replay {
  var driver = if @starts_rested {
    Replay.rested(@rules, 0)
  } else {
    Replay.with_unknown_past(@rules, 0)
  }

  for (status, minutes) in @log { driver.add(status, minutes) }
  driver
}

fn between(edit rng: random.Rng, low: Int, high: Int) -> Int { low + rng.below(high - low + 1) }

fn random_policy(edit rng: random.Rng, tick: Int) -> Policy {
  reset = between(edit rng, 5, 10)
  days = between(edit rng, 1, 4)
  sleep = between(edit rng, 2, 4)
  week = WeekRule {
    duty_minutes: tick * between(edit rng, 1, min(40, days * 1440 / tick - 1)),
    days,
    day_start_minutes: tick * rng.below(8),
    restart_minutes: if rng.below(3) > 0 { tick * between(edit rng, reset, 14) } else { none },
  }

  breaks = BreakRule {
    after_driving_minutes: tick * between(edit rng, 2, 8),
    minutes: tick * between(edit rng, 1, 4),
    other_work_counts: rng.below(2) == 0,
  }

  split = SplitRule {
    sleeper_minutes: tick * sleep,
    other_minutes: tick * between(edit rng, 1, 2),
    total_minutes: tick * between(edit rng, sleep, sleep + 3),
    prefer: Preference.all[rng.below(3)],
  }

  Policy {
    driving_minutes: tick * between(edit rng, 3, 11),
    workday_minutes: tick * between(edit rng, 5, 16),
    reset_minutes: tick * reset,
    utc_offset_minutes: tick * between(edit rng, -7, 7),
    week,
    breaks: if rng.below(3) > 0 { breaks } else { none },
    split: if rng.below(8) > 0 { split } else { none },
  }
}

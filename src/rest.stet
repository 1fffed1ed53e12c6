// A rest is an unbroken run of time off duty or in the sleeper berth, in any mix.
import ./policy { Policy, SplitRule }

pub data Rest {
  start: Int,
  minutes: Size = 0,
  longest_sleep: Size = 0,  // The longest unbroken stretch in the berth.
  latest_sleep: Size = 0,   // The stretch in the berth that the rest ends with, if any.
} where latest_sleep <= longest_sleep <= minutes

pub fn Rest.end(self) -> Int { @start + @minutes }
pub fn Rest.is_reset(self, rules: Policy) -> Bool { @minutes >= rules.reset_minutes }

pub fn Rest.extend(edit self, minutes: Size, is_in_berth: Bool) {
  @minutes += minutes
  @latest_sleep = if is_in_berth { @latest_sleep + minutes } else { 0 }
  @longest_sleep = max(@longest_sleep, @latest_sleep)
}

// Returns the part of the rest from `start` on. All of its time in the berth has to be in that
// part.
fn Rest.since(self, start: Int) -> Rest {
  if @start >= start { self } else { Rest { ..self, start, minutes: @end() - start } }
}

// Two rests that are both left out of the workday.
pub type Pair { pub readonly first: Rest, pub readonly second: Rest }

// Returns the pair as a log that begins at `start` shows it, without any rest from before then.
internal fn Pair.as_logged(self, start: Int) -> Pair {
  claim result.is_logged_part_of(self, start)

  Pair { first: @first.since(start), second: @second }
}

pub spec fn Pair.is_logged_part_of(self, whole: Pair, start: Int) -> Bool {
  @first.start == max(whole.first.start, start)
    and @first.start + @first.minutes == whole.first.start + whole.first.minutes
    and @first.longest_sleep == whole.first.longest_sleep
    and @first.latest_sleep == whole.first.latest_sleep
    and @second == whole.second
}

// Whether `listed` is these pairs, as a log that begins at `start` shows them.
pub spec fn are_listed(pairs: [Pair], listed: [Pair], start: Int) -> Bool {
  listed.size == pairs.size
    and every at, pair in pairs { listed[at].is_logged_part_of(pair, start) }
}

// The policy's rule for a pair. It's kept apart from the code below, which is proved against it.
pub spec fn may_pair(rules: Policy, first: Rest, second: Rest) -> Bool {
  split = rules.split else return false
  between = second.start - (first.start + first.minutes)
  0 <= between <= rules.workday_minutes
    and if first.minutes >= rules.reset_minutes {
      second.minutes < rules.reset_minutes and is_enough(split, first.longest_sleep, second.minutes)
    } else {
      is_enough(split, first.longest_sleep, second.minutes)
        or is_enough(split, second.longest_sleep, first.minutes)
    }
}

spec fn is_enough(split: SplitRule, unbroken_sleep: Int, other_rest: Int) -> Bool {
  unbroken_sleep >= split.sleeper_minutes
    and other_rest >= split.other_minutes
    and unbroken_sleep + other_rest >= split.total_minutes
}

// Every Pair starts here. It returns none if the policy doesn't allow this one.
pub fn Pair.of(rules: Policy, first: Rest, second: Rest) -> Pair? {
  claim (result is not none) == may_pair(rules, first, second)
  claim if result is some(pair) { pair.first == first and pair.second == second }

  // No minute of rest is counted twice, so a rest is never paired with itself.
  claim if result is not none { first.start < first.start + first.minutes <= second.start }

  // Rests are never paired against the policy, or when they're too little rest.
  claim if result is not none {
    rules.split is some(split)
      and max(first.longest_sleep, second.longest_sleep) >= split.sleeper_minutes
      and min(first.minutes, second.minutes) >= split.other_minutes
      and first.minutes + second.minutes >= split.total_minutes
  }

  // Two resets are never a pair.
  claim if result is not none { min(first.minutes, second.minutes) < rules.reset_minutes }

  rule = try rules.split
  is_near = 0 <= second.start - first.end() <= rules.workday_minutes
  adds_up = if first.is_reset(rules) {
    completes(rule, first, second) and not second.is_reset(rules)
  } else {
    completes(rule, first, second) or completes(rule, second, first)
  }

  if is_near and adds_up { Pair { first, second } } else { none }
}

// A reset can begin a pair only as the half in the berth.
pub fn can_begin_pair(rules: Policy, first: Rest) -> Bool {
  rule = rules.split else return false
  if first.is_reset(rules) {
    first.longest_sleep >= rule.sleeper_minutes
  } else {
    first.minutes >= rule.other_minutes
  }
}

// Returns how much longer `second` has to go on to pair with `first`: once as the rest in the
// berth, and once as the other. Whether `first` can play the opposite part is left to `Pair.of`.
pub fn minutes_to_pair(rule: SplitRule, first: Rest, second: Rest) -> [Int; 2] {
  [
    max(rule.sleeper_minutes, rule.total_minutes - first.minutes) - second.latest_sleep,
    max(rule.other_minutes, rule.total_minutes - first.longest_sleep) - second.minutes,
  ]
}

fn completes(rule: SplitRule, in_berth: Rest, other: Rest) -> Bool {
  in_berth.longest_sleep >= rule.sleeper_minutes
    and other.minutes >= rule.other_minutes
    and in_berth.longest_sleep + other.minutes >= rule.total_minutes
}

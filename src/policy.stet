// The limits that a company sets for its drivers.
import json { Json }
import time
import ./duty_log { minutes_per_day }

// No rule spans more than a year, which keeps every time that's forecast inside the calendar.
pub const max_days = 366
pub const max_minutes = max_days * minutes_per_day

pub type Length = Int where 1 <= it <= max_minutes
pub type Days = Int where 1 <= it <= max_days
pub type MinuteOfDay = Int where 0 <= it < minutes_per_day
pub type Rounding = Int where 1 <= it <= 60

// The minutes that are left of a limit, which go below 0 once it's overdrawn.
pub type Balance = Int where it <= max_minutes

pub data Policy {
  driving_minutes: Length,          // The most driving in a workday.
  workday_minutes: Length,          // Driving has to end this long after coming on duty.
  reset_minutes: Length,            // An unbroken rest this long starts a new workday.
  utc_offset_minutes: time.Offset,  // How far the home terminal's clock is ahead of UTC.
  week: WeekRule,
  breaks: BreakRule? = none,
  split: SplitRule? = none,
  rest_rounding_minutes: Rounding = 1,  // Rests are suggested and planned in multiples of this.
}
  where (week.restart_minutes else reset_minutes) >= reset_minutes,
    "a restart can't be shorter than a reset",
    (breaks?.minutes else reset_minutes) <= reset_minutes, "a break can't be longer than a reset"

pub Policy is Json

pub data WeekRule {
  duty_minutes: Length,                // Driving has to end after this much work in the week.
  days: Days,                          // The week is today and the days just before it.
  day_start_minutes: MinuteOfDay = 0,  // When a day begins, after midnight at the home terminal.
  restart_minutes: Length? = none,     // An unbroken rest this long empties the week.
} where duty_minutes < days * minutes_per_day, "duty_minutes must be less than the whole week"

pub data BreakRule {
  after_driving_minutes: Length,  // The most driving between two breaks.
  minutes: Length,
  other_work_counts: Bool = false,  // Whether time on duty but not driving counts toward a break.
}

pub data SplitRule {
  sleeper_minutes: Length,  // One rest of a pair needs this long in the berth, unbroken.
  other_minutes: Length,    // The other needs this long, in the berth or off duty.
  total_minutes: Length,    // Those two times have to add up to this.
  prefer: Preference,
} where other_minutes <= sleeper_minutes, "other_minutes can't be more than sleeper_minutes"

// How to choose among the ways to pair a log's rests. Ties go to the earliest pairing.
pub type Preference =
  | fewest_violations  // The fewest minutes driven in violation, and then the most time left.
  | most_time_left     // The most time left, and then the fewest minutes driven in violation.
  | earliest           // The first rest that can be paired takes its first partner, and so on.

// An unknown name is refused, since a misspelled rule would otherwise go unenforced.
pub fn Policy.from_json(source: [u8]) -> Policy fails json.Error {
  json.decode_strict<Policy>(source)
}

// A fully rested driver may drive at least this long without stopping.
pub fn Policy.smallest_limit(self) -> Length {
  smallest = min(min(@driving_minutes, @workday_minutes), @week.duty_minutes)
  if @breaks is some(rule) { min(smallest, rule.after_driving_minutes) } else { smallest }
}

// Whether the two policies differ in nothing but how they round rests.
pub spec fn Policy.is_like(self, other: Policy) -> Bool {
  Policy { ..self, rest_rounding_minutes: other.rest_rounding_minutes } == other
}

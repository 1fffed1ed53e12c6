// The two daily limits: on driving, and on how long after coming on duty one may still drive.
import ./history { History }
import ./policy { Policy }
import ./rest { Rest }
import ./violation { Drive, Violation }

// The minutes left go below 0 once a limit is overdrawn.
pub type Workday {
  pub readonly driving_left: Int,
  pub readonly workday_left: Int,
  pub readonly violations: History<Violation>,
}

pub fn Workday.new(rules: Policy) -> Workday {
  Workday {
    driving_left: rules.driving_minutes,
    workday_left: rules.workday_minutes,
    violations: History.new(),
  }
}

// Records what's over the limits in a drive that's about to be spent.
pub fn Workday.judge(edit self, drive: Drive) {
  drive.record_excess(:driving, @driving_left, edit @violations)
  drive.record_excess(:workday, @workday_left, edit @violations)
}

pub fn Workday.spend(edit self, minutes: Size, is_driving: Bool) {
  @workday_left -= minutes
  if is_driving { @driving_left -= minutes }
}

// The workday keeps running through any rest that's shorter than a reset.
pub fn Workday.finish_rest(edit self, rules: Policy, taken: Rest) {
  if taken.minutes >= rules.reset_minutes {
    @driving_left = rules.driving_minutes
    @workday_left = rules.workday_minutes
  } else {
    @workday_left -= taken.minutes
  }
}

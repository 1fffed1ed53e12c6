// The limit on driving between breaks.
import ./history { History }
import ./policy { Balance, BreakRule }
import ./violation { Drive, Violation }

pub type BreakClock {
  rule: BreakRule,
  pub readonly driving_left: Balance,
  pub readonly break_left: Size,  // How much longer the driver has to stop, to have had a break.
}

pub fn BreakClock.new(rule: BreakRule) -> BreakClock {
  BreakClock { rule, driving_left: rule.after_driving_minutes, break_left: 0 }
}

// Records what's over the limit in a drive that's about to be spent.
pub fn BreakClock.judge(self, drive: Drive, edit violations: History<Violation>) {
  drive.record_excess(:break_due, @driving_left, edit violations)
}

pub fn BreakClock.spend(edit self, minutes: Size, is_driving: Bool) {
  if is_driving { @driving_left -= minutes }
  if is_driving or not @rule.other_work_counts {
    @break_left = @rule.minutes
  } else {
    @rest(minutes)
  }
}

pub fn BreakClock.rest(edit self, minutes: Size) {
  if minutes >= @break_left { self = BreakClock.new(@rule) } else { @break_left -= minutes }
}

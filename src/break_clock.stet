// The limit on driving between breaks.
import ./duty_log { Status }
import ./history { History }
import ./policy { Balance, BreakRule }
import ./rulebook
import ./timeline { Timeline }
import ./violation { Drive, Violation }

part proofs/break_clock

pub type BreakClock {
  rule: BreakRule,
  pub readonly driving_left: Balance,
  pub readonly break_left: Size,  // How much longer the driver has to stop, to have had a break.
}

pub fn BreakClock.new(rule: BreakRule) -> BreakClock {
  BreakClock { rule, driving_left: rule.after_driving_minutes, break_left: 0 }
}

// Records what's over the limit in a drive that's about to be spent.
pub fn BreakClock.judge(self, drive: Drive, edit violations: History<Violation>) {
  drive.record_excess(:break_due, @driving_left, edit violations)
}

pub fn BreakClock.spend(edit self, minutes: Size, is_driving: Bool) {
  claim every status: Status {
    every past: Timeline {
      if (old self).follows(@rule, past) and timeline.is_work(status, is_driving) {
        @follows(@rule, past.then(status, minutes))
      }
    }
  }

  if is_driving { @driving_left -= minutes }
  if is_driving or not @rule.other_work_counts {
    @break_left = @rule.minutes
  } else {
    @rest(minutes)
  }
}

pub fn BreakClock.rest(edit self, minutes: Size) {
  claim every past: Timeline {
    if (old self).follows(@rule, past.before_rest()) and past.current_run(:rest) == minutes {
      @follows(@rule, past)
    }
  } by {
    stop = rulebook.break_activity(@rule)
    timeline.short_rest_renews_nothing(past, stop, @rule.minutes)
    timeline.rest_adds_no_work(past, :driving, past.end_of_last(stop, @rule.minutes))
  }

  if minutes >= @break_left { self = BreakClock.new(@rule) } else { @break_left -= minutes }
}

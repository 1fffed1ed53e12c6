// What a driver has to do for a load, as steps that are done in order.
import ./duty_log { Minute, Status }
import ./policy { Length }

pub data Step {
  status: Status,
  minutes: Length,
  not_before: Minute? = none,  // The driver waits off duty until then.
  due: Minute? = none,
} where status != :unlogged

// Returns how late the step is, if it ends then.
pub fn Step.minutes_late(self, end: Int) -> Size { max(end - (@due else end), 0) }

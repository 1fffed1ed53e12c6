// Which rests would give a driver more time, and how much.
import ./duty_log { Status }
import ./replay { Replay }
import ./violation { Limit }

// After `minutes` more in `status`, the driver would have `minutes_left`, under `binding_limit`.
pub data RestOption { status: Status, minutes: Size, minutes_left: Size, binding_limit: Limit }

// Lists each rest that leaves more time than any shorter one would, shortest first, up to the one
// off duty that leaves the driver as well off as a fresh one. The berth is listed only where it
// beats time off duty, which is compared only with itself, for a driver who can't use the berth.
//
// A rest is rounded before it's tried, since the extra minutes can change what it gives. Lengths
// that round to the same one are listed once, as the second try does no better than the first.
pub fn rest_options(driver: Replay) -> List<RestOption> {
  // Every rest that's suggested helps.
  claim every option in result {
    option.status.is_rest and option.minutes_left > driver.minutes_left()
  }

  claim every option in result { option.minutes % driver.rules().rest_rounding_minutes == 0 }

  // It gives what it promises.
  claim every option in result {
    try_rest(driver, option.status, option.minutes) returns _
      and option == try_rest(driver, option.status, option.minutes)
  }

  now = driver.minutes_left()
  enough = driver.rules().smallest_limit()
  rounding = driver.rules().rest_rounding_minutes
  var options = List<RestOption>(), best_off_duty = now, best = now
  for exact in driver.rests_worth_trying() {
    invariant now <= best_off_duty <= best

    if best_off_duty >= enough { break }

    minutes = exact.round_up(rounding)
    off_duty = try_rest(driver, :off_duty, minutes)
    if off_duty.minutes_left > best_off_duty {
      options.push(off_duty)
      best_off_duty = off_duty.minutes_left
      best = max(best, best_off_duty)
    }

    sleeper = try_rest(driver, :sleeper, minutes)
    if best < enough and sleeper.minutes_left > best {
      options.push(sleeper)
      best = sleeper.minutes_left
    }
  }

  options
}

// Returns the rest that leaves the most time, and the shortest of those that tie.
pub fn most_helpful(options: [RestOption]) -> RestOption? {
  claim (result is none) == options.is_empty()
  claim if result is some(best) {
    options.has(best) and every other in options {
      other.minutes_left < best.minutes_left
        or (other.minutes_left == best.minutes_left and other.minutes >= best.minutes)
    }
  }

  options.min_by(option => (-option.minutes_left, option.minutes))
}

fn try_rest(driver: Replay, status: Status, minutes: Size) -> RestOption {
  rested = driver.after(status, minutes)
  RestOption {
    status,
    minutes,
    minutes_left: rested.minutes_left(),
    binding_limit: rested.binding_limit(),
  }
}

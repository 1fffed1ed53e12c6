// The best plan for a load, and whether it will be on time.
import ./draft { Draft }
import ./duty_log { Minute }
import ./effort
import ./load { Step }
import ./replay { Replay }
import ./schedule { Stretch }
import ./search

pub data Plan {
  is_on_time: Bool,
  done: Minute,        // The end of the last step.
  minutes_left: Size,  // How long the driver may then drive without stopping.
  due_times: List<DueTime>,
  stretches: List<Stretch>,
}

// Steps are numbered from 1. `to_spare` is below 0 if the step is late.
pub data DueTime { step: Int, end: Int, to_spare: Int }

pub table PlanError | message: Str {
  no_steps          | "it has no steps"
  ends_too_late     | "its plan would end after the year 9997"
  too_many_plans    | "it has too many plans to weigh"
}

pub PlanError is Shown {
  fn text(self) -> Text { @message }
}

pub fn best(driver: Replay, steps: [Step]) -> Plan fails PlanError {
  // No stretch drives more than the minutes left, and they leave the driver with what's promised.
  claim if succeeds {
    schedule.after_legal(driver, result.stretches) is some(last)
      and last.minutes_left() returns _
      and last.minutes_left() == result.minutes_left
  }

  claim if succeeds {
    schedule.run_between(result.stretches, driver.past.end(), result.done)
  }

  claim if succeeds { draft.carry_out(result.stretches, steps) }
  claim if succeeds {
    result.is_on_time == not any each in result.stretches { draft.is_late(each, steps) }
  }

  claim if succeeds {
    draft.rests_are_round(result.stretches, driver.rules().rest_rounding_minutes)
  }

  if steps.is_empty() { fail :no_steps }

  // No search is needed if the steps alone take too long, and their late minutes could overflow.
  if Minute.of(driver.now() + steps.sum(step => Int(step.minutes))) is none { fail :ends_too_late }

  whole = search.finish(Draft.new(driver, steps), effort.limit) else fail :too_many_plans
  stretches = whole.planned.stretches.oldest_first()
  Plan {
    is_on_time: whole.minutes_late == 0,
    done: Minute.of(whole.driver().now()) else fail :ends_too_late,
    minutes_left: whole.driver().minutes_left(),
    due_times: due_times(steps, stretches),
    stretches,
  }
}

fn due_times(steps: [Step], stretches: [Stretch]) -> List<DueTime> {
  var all = List<DueTime>()
  for stretch in stretches {
    :step(number) = stretch.purpose else continue
    due = steps[number - 1].due else continue
    if all.last()?.step == number { _ = all.pop() }
    all.push(DueTime { step: number, end: stretch.end, to_spare: due - stretch.end })
  }

  all
}

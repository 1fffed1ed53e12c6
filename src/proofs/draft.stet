// What a plan has to be, in terms of its stretches and the load's steps alone.
part of draft

// Whether the stretches have every step in full and in order, none too early, and no other work.
pub spec fn carry_out(stretches: [Stretch], steps: [Step]) -> Bool {
  are_in_order(stretches)
    and (every each in stretches { belongs(each, steps) })
    and every at, step in steps { minutes_in_step(stretches, at + 1) == step.minutes }
}

pub spec fn minutes_in_step(stretches: [Stretch], number: Int) -> Int {
  stretches.sum(each => if each.purpose is :step(its) and its == number {
    each.end - each.start
  } else {
    0
  })
}

pub spec fn are_in_order(stretches: [Stretch]) -> Bool {
  every at, later in stretches {
    every earlier in 0..at {
      if stretches[earlier].purpose is :step(first) and later.purpose is :step(second) {
        first <= second
      }
    }
  }
}

// Whether it's a wait, a rest, or some of one of the steps that doesn't start too early.
pub spec fn belongs(stretch: Stretch, steps: [Step]) -> Bool {
  match stretch.purpose {
    :step(number) => steps.get(number - 1) is some(step)
      and stretch.status == step.status
      and stretch.start >= (step.not_before else stretch.start)
    :waiting => stretch.status == :off_duty
    :rest => stretch.status is :off_duty | :sleeper
  }
}

// Whether it's some of one of the steps, and goes on after that's due.
pub spec fn is_late(stretch: Stretch, steps: [Step]) -> Bool {
  stretch.purpose is :step(number) and steps.get(number - 1)?.due is some(due) and stretch.end > due
}

pub spec fn rests_are_round(stretches: [Stretch], rounding: Rounding) -> Bool {
  every each in stretches {
    if each.purpose is :rest { (each.end - each.start) % rounding == 0 }
  }
}

// Whether the two drafts are of the same load, for the same driver.
pub spec fn Draft.has_same_job(self, other: Draft) -> Bool {
  @steps == other.steps and identical(@planned.first, other.planned.first)
}

pub spec fn is_round(choice: Pause?, driver: Replay) -> Bool {
  if choice is some(pause) { pause.minutes % driver.rules().rest_rounding_minutes == 0 }
}

// Whether the stretches have the first `count` steps in full, this much of the next, and no more.
spec fn have_done(stretches: [Stretch], steps: [Step], count: Int, minutes: Int) -> Bool {
  (every each in stretches {
    belongs(each, steps) and if each.purpose is :step(number) { number <= count + 1 }
  })
    and every at, step in steps {
      minutes_in_step(stretches, at + 1)
        == if at < count { Int(step.minutes) } else if at == count { minutes } else { 0 }
    }
}

spec fn any_is_late(stretches: [Stretch], steps: [Step], count: Int) -> Bool {
  any each in stretches {
    is_late(each, steps) and each.purpose is :step(number) and number <= count
  }
}

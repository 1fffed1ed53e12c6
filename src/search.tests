// Compares the search with a slow model, which writes out every plan that the rules allow.
import ./duty_log { Status }
import ./forecast
import ./load { Step }
import ./plan
import ./random_logs { Scene, contested_scene, overnight_scene, overworked_scene, scene }
import ./replay { Replay }
import ./samples { replayed, us }
import ./schedule { Purpose, Stretch }

// `resting` is how long the driver has been resting. `rests` has the minutes of the rest that was
// added at each place, or 0, and whether it was in the berth.
data Trial {
  driver: Replay,
  resting: Int,
  late: Int = 0,
  rests: List<(Int, Bool)> = [],
  stretches: List<Stretch> = [],
}

fn Trial.of(given: Scene) -> Trial {
  var resting = if given.starts_rested { Int(given.rules.reset_minutes) } else { 0 }
  for (status, minutes) in given.log {
    resting = if status.is_rest { resting + minutes } else { 0 }
  }

  Trial { driver: given.replay(), resting }
}

fn Trial.then(self, status: Status, minutes: Int, purpose: Purpose) -> Trial {
  start = @driver.now()
  Trial {
    ..self,
    driver: @driver.after(status, minutes),
    resting: if status.is_rest { @resting + minutes } else { 0 },
    stretches: @stretches + [Stretch { start, end: start + minutes, status, purpose }],
  }
}

fn Trial.with_each_rest(self) -> List<Trial> {
  rules = @driver.rules()
  var rests = forecast.rest_options(@driver).map(option => (option.status, Int(option.minutes)))
  for full in [rules.reset_minutes, rules.week.restart_minutes else rules.reset_minutes] {
    if full <= @resting { continue }

    var minutes = full - @resting
    while minutes % rules.rest_rounding_minutes != 0 { minutes += 1 }
    rests.push_unique((:off_duty, minutes))
  }

  rests.map(((status, minutes)) => {
    Trial { ..@then(status, minutes, :rest), rests: @rests + [(minutes, status == :sleeper)] }
  })
}

// Returns every way to do the last `minutes` of the step.
fn Trial.doing(self, step: Step, number: Int, minutes: Int) -> List<Trial> {
  if minutes == 0 {
    return [Trial { ..self, late: @late + max(@driver.now() - (step.due else @driver.now()), 0) }]
  }

  is_driving = step.status == :driving
  var starts = [Trial { ..self, rests: @rests + [(0, false)] }]
    + if (is_driving and @driver.minutes_left() == 0)
        or (@resting > 0 and not step.status.is_rest) {
          @with_each_rest()
        } else {
          []
        }

  starts.flat_map(start => {
    part = if is_driving { min(minutes, start.driver.minutes_left()) } else { minutes }
    if part == 0 { return List<Trial>() }
    start.then(step.status, part, :step(number)).doing(step, number, minutes - part)
  })
}

fn Trial.waiting_for(self, step: Step) -> Trial {
  wait = (step.not_before else @driver.now()) - @driver.now()
  if wait > 0 { @then(:off_duty, wait, :waiting) } else { self }
}

fn expect_the_best_of_all_plans(given: Scene, steps: [Step]) {
  var trials: List<Trial> = [Trial.of(given)]
  for at, step in steps {
    trials = trials.flat_map(trial => trial.waiting_for(step).doing(step, at + 1, step.minutes))
  }

  best = trials.min_by(each => (each.late, each.driver.now(), each.rests)) else panic("no plan")
  found = plan.best(given.replay(), steps)
  expect found.stretches == best.stretches and found.is_on_time == (best.late == 0)
  expect found.done == best.driver.now() and found.minutes_left == best.driver.minutes_left()
}

test "the plan is the best of all that the model lists" {
  set_time_limit(120s)
  seed = each(0..5000)
  given = scene(seed)
  expect_the_best_of_all_plans(given, given.load(seed, stints: 6))
}

test "the plan is the model's best among rival pairings, resets that pair, and weeks that run out" {
  set_time_limit(120s)
  seed = each(0..2000)
  given = each(contested_scene(seed), overnight_scene(seed), overworked_scene(seed))
  expect_the_best_of_all_plans(given, given.load(seed, stints: 6))
}

test "the plan is the model's best when rests are rounded" {
  set_time_limit(120s)
  seed = each(0..1000)
  given = each(scene(seed), contested_scene(seed), overnight_scene(seed), overworked_scene(seed))
  expect_the_best_of_all_plans(given.rounded(seed), given.load(seed, stints: 6))
}

fn stretches(draft: Draft) -> List<Stretch> { draft.planned.stretches.oldest_first() }

test "the search gives up at either limit, and doesn't guess" {
  draft = Draft.new(replayed(us, []), [Step { status: :driving, minutes: 20 * 60 }])
  expect finish(draft, Effort { ..effort.limit, work: 10_000 }) is none
  expect finish(draft, Effort { ..effort.limit, bytes: 5_000 }) is none
  expect finish(draft, Effort { work: 1_000_000, bytes: 500_000 }) is some(found)
    and stretches(found) == finish(draft, effort.limit).map(stretches)
}

// The counts decide which loads are refused, so they mustn't move unless that's meant.
test "a load is planned with just the work and the memory that it's counted to take" {
  draft = Draft.new(replayed(us, [(:driving, 3h), (:off_duty, 3h), (:driving, 2h)]), [
    Step { status: :driving, minutes: 20 * 60 },
    Step { status: :on_duty, minutes: 60, not_before: 50 * 60 },
    Step { status: :driving, minutes: 10 * 60, due: 60 * 60 },
  ])
  enough = Effort { work: 69_692, bytes: 27_536 }
  expect finish(draft, enough) is not none
  expect finish(draft, Effort { ..enough, work: enough.work - 1 }) is none
  expect finish(draft, Effort { ..enough, bytes: enough.bytes - 1 }) is none
}

test "steps that leave no choice don't count toward the limit" {
  steps = List.filled(10_000, Step { status: :on_duty, minutes: 1 })
  draft = Draft.new(replayed(us, [(:on_duty, 1h)]), steps)
  expect finish(draft, limit: Effort {}).map(stretches) == stretches(draft)
}

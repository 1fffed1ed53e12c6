// A plan for a load, which is built a stretch at a time. Which rests to add is up to the caller.
import ./duty_log { Status }
import ./forecast
import ./load { Step }
import ./policy { Rounding }
import ./replay { Replay }
import ./schedule { Schedule, Stretch }

part proofs/draft

// A rest that a plan adds.
pub data Pause { status: Status, minutes: Size } where status.is_rest and minutes > 0

// Unless it's finished, a draft stands at a place where a rest may be added.
pub type Draft {
  pub readonly steps: Frozen<List<Step>>,
  pub readonly planned: Schedule,
  pub readonly steps_done: Size,
  pub readonly minutes_done: Size,  // Of the step that's under way.
  pub readonly minutes_late: Int,   // Summed over the steps that are done.
}
  claim @steps_done <= @steps.size and @minutes_late >= 0
  claim are_in_order(@planned.stretches.items())
  claim have_done(@planned.stretches.items(), @steps, @steps_done, @minutes_done)
  claim (@minutes_late > 0) == any_is_late(@planned.stretches.items(), @steps, @steps_done)
  claim rests_are_round(@planned.stretches.items(), @planned.first.rules().rest_rounding_minutes)
  claim if @steps.get(@steps_done)?.not_before is some(start) {
    start <= @planned.driver.past.end()
  }

pub fn Draft.new(take driver: Replay, steps: [Step]) -> Draft {
  claim result.steps == steps and identical(result.planned.first, old driver)

  var planned = Schedule.new(driver)
  planned.wait_until(steps.first()?.not_before)
  var draft = Draft {
    steps: Frozen.of(copy steps),
    planned,
    steps_done: 0,
    minutes_done: 0,
    minutes_late: 0,
  }

  draft.go_to_next_place()
  draft
}

pub fn Draft.driver(self) -> read Replay { @planned.driver }
pub fn Draft.is_finished(self) -> Bool { @steps_done == @steps.size }

pub fn Draft.steps_left(self) -> [Step] { @steps[@steps_done..] }

// Returns the rests that may be added here, shortest first, in the order that settles a tie. None
// is for no rest.
pub fn Draft.choices(self) -> List<Pause?> {
  claim every choice in result { is_round(choice, @driver()) }

  status = @steps[@steps_done].status
  var choices: List<Pause?> = if @needs_rest() { [] } else { [none] }
  for pause in pauses(@driver()) {
    if status != :driving or @driver().after(pause.status, pause.minutes).minutes_left() > 0 {
      choices.push(pause)
    }
  }

  choices
}

fn Draft.needs_rest(self) -> Bool {
  @steps[@steps_done].status == :driving and @driver().minutes_left() == 0
}

fn Draft.may_rest(self) -> Bool {
  @needs_rest() or (@driver().is_resting() and not @steps[@steps_done].status.is_rest)
}

// Returns the rests that a report would suggest, and those that complete a reset or a restart.
fn pauses(driver: Replay) -> List<Pause> {
  claim every pause in result { is_round(pause, driver) }

  var all = forecast.rest_options(driver)
    .map(each => { Pause { status: each.status, minutes: each.minutes } })

  for exact in driver.minutes_to_full_rests() {
    minutes = exact.round_up(driver.rules().rest_rounding_minutes)
    if minutes > 0 { all.push_unique(Pause { status: :off_duty, minutes }) }
  }

  all.sorted_by(pause => (pause.minutes, pause.status == :sleeper))
}

// Takes one of the choices, and goes on to the next place where there's one to make.
pub fn Draft.advance(edit self, choice: Pause?) {
  proved require is_round(choice, @driver())

  claim @steps == old @steps and identical(@planned.first, old @planned.first)

  if choice is some(pause) { @planned.add(pause.status, pause.minutes, :rest) }
  @do_step()
  @go_to_next_place()
}

fn Draft.go_to_next_place(edit self) {
  while not @is_finished() and not @may_rest() { @do_step() }
}

// Does as much of the step as can be done without a stop.
fn Draft.do_step(edit self) {
  step = @steps[@steps_done]
  to_do = step.minutes - @minutes_done
  minutes = if step.status == :driving { min(to_do, @driver().minutes_left()) } else { to_do }
  @planned.add(step.status, minutes, :step(@steps_done + 1))
  prove are_in_order(@planned.stretches.items())
  if minutes < to_do {
    @minutes_done += minutes
    return
  }

  @minutes_late += step.minutes_late(@planned.driver.now())
  @steps_done += 1
  @minutes_done = 0
  @planned.wait_until(@steps.get(@steps_done)?.not_before)
}

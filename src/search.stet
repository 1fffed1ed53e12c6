// Finds which rests make the best plan for a load.
import ./draft { Draft, Pause }

data Outcome { minutes_late: Int, done: Int, choices: List<Pause?> }

// Returns the choice to make at each place, to finish the draft.
pub fn best_choices(draft: Draft) -> List<Pause?> { best_outcome(draft).choices }

fn best_outcome(draft: Draft) -> Outcome {
  if draft.is_finished() {
    return Outcome { minutes_late: draft.minutes_late, done: draft.driver.now(), choices: [] }
  }

  outcomes = draft.choices().map(choice => {
    var next = copy draft
    next.advance(choice)
    var outcome = best_outcome(next)
    outcome.choices.insert(0, choice)
    outcome
  })

  outcomes.min_by(each => (each.minutes_late, each.done)) else panic("some rest always helps")
}

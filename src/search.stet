// Finds which rests make the best plan for a load.
//
// The number of plans grows exponentially with the driving. So the draft that's taken further is
// always the one that could end best, and of drafts with the same future, only the first. Having
// more time left doesn't make a draft better, since it also changes where the driver has to stop.
import ./draft { Draft, Pause, is_round }
import ./effort { Effort }
import ./load { Step }
import ./replay { Outlook }

// The late minutes, and then when the load is done.
type Score = (Int, Int)

// A draft that isn't finished, and its choices.
type Fork { draft: Draft, choices: List<Pause?> }
  claim every choice in @choices { is_round(choice, @draft.driver()) }

// The next of a fork's choices to try. Those after it are no shorter, so they can't come first.
// `path` has the position of each choice that led to the fork, and then of this one.
data Candidate { best_case: Score, path: List<u16>, fork: Frozen<Fork> }

fn Candidate.new(take fork: Frozen<Fork>, path: [u16], at: Int) -> Candidate {
  Candidate { best_case: best_case(fork.draft, fork.choices[at]), path: path + [u16(at)], fork }
}

// Returns the position of the choice to make at each place, to finish the draft. Returns none if
// that takes more than `limit` to settle.
pub fn best_path(start: Draft, limit: Effort) -> List<u16>? {
  var spent = Effort {}, open = Heap<Candidate>(), seen = Set<(Size, Size, Outlook)>()
  var draft = start, path = List<u16>(), new_steps = 0
  while not draft.is_finished() {
    if seen.put(future_of(draft)) {
      fork = Frozen.of(Fork { draft: copy draft, choices: draft.choices() })
      spent.open_fork(draft, fork.choices.size, path.size, new_steps)
      open.push(Candidate(fork, path, 0), comes_first)
    }

    if spent.exceeds(limit) { return none }

    first = open.pop(comes_first) else panic("some rest always lets the driver go on")
    (fork, depth) = (first.fork, first.path.size - 1)
    at = Int(first.path[depth])
    if at + 1 < fork.choices.size {
      open.push(Candidate(fork, first.path[..depth], at + 1), comes_first)
    } else {
      spent.close_fork(fork.draft, depth)
    }

    (draft, path) = (copy fork.draft, first.path)
    draft.advance(fork.choices[at])
    new_steps = draft.steps_done - fork.draft.steps_done
    spent.make_choice(draft, depth, new_steps)
  }

  path
}

fn comes_first(one: Candidate, other: Candidate) -> Bool {
  if one.best_case == other.best_case { return one.path < other.path }
  one.best_case < other.best_case
}

// Returns how the draft would end if the driver never had to rest after this choice.
fn best_case(draft: Draft, choice: Pause?) -> Score {
  var late = draft.minutes_late
  var now = draft.driver().now() + (choice?.minutes else 0) - draft.minutes_done
  for step in draft.steps_left() {
    now = max(now, step.not_before else now) + step.minutes
    late += step.minutes_late(now)
  }

  (late, now)
}

// Returns all that the best way to finish the draft depends on.
fn future_of(draft: Draft) -> (Size, Size, Outlook) {
  // No rest helps after the last drive, so it doesn't matter what the limits do then.
  steps = draft.steps_left()
  last_drive = steps.find_last_where(step => step.status == :driving) else -1
  work =
    steps[..last_drive + 1].sum(step => if step.status.is_rest { 0 } else { Int(step.minutes) })
  outlook = draft.driver().outlook(work - draft.minutes_done)
  (draft.steps_done, draft.minutes_done, outlook)
}

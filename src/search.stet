// Finds which rests make the best plan for a load.
//
// The number of plans grows exponentially with the driving. So the draft that's taken further is
// always the one that could end best, and of drafts with the same future, only the first. Having
// more time left doesn't make a draft better, since it also changes where the driver has to stop.
import ./draft { Draft }
import ./replay { Outlook }

// The late minutes, and then when the load is done.
type Score = (Int, Int)

// `path` has the position of each choice that led to the draft.
data Candidate { best_case: Score, path: List<u16>, draft: Draft }

// Returns the position of the choice to make at each place, to finish the draft.
pub fn best_path(start: Draft) -> List<u16> {
  var open = Heap<Candidate>(), seen = Set<(Size, Size, Outlook)>()
  open.push(Candidate { best_case: best_case(start), path: [], draft: start }, comes_first)
  loop {
    first = open.pop(comes_first) else panic("some rest always lets the driver go on")
    if first.draft.is_finished() { return first.path }

    key = future_of(first.draft)
    if seen.has(key) { continue }
    seen.add(key)
    for at, choice in first.draft.choices() {
      var draft = copy first.draft
      draft.advance(choice)
      path = first.path + [u16(at)]
      open.push(Candidate { best_case: best_case(draft), path, draft }, comes_first)
    }
  }
}

fn comes_first(one: Candidate, other: Candidate) -> Bool {
  if one.best_case == other.best_case { return one.path < other.path }
  one.best_case < other.best_case
}

// Returns how the draft would end if the driver never had to rest.
fn best_case(draft: Draft) -> Score {
  var late = Int(draft.minutes_late), now = draft.driver.now() - draft.minutes_done
  for step in draft.steps_left() {
    now = max(now, step.not_before else now) + step.minutes
    late += step.minutes_late(now)
  }

  (late, now)
}

// Returns all that the best way to finish the draft depends on.
fn future_of(draft: Draft) -> (Size, Size, Outlook) {
  // No rest helps after the last drive, so it doesn't matter what the limits do then.
  steps = draft.steps_left()
  last_drive = steps.find_last_where(step => step.status == :driving) else -1
  work =
    steps[..last_drive + 1].filter(step => not step.status.is_rest).sum(step => Int(step.minutes))
  outlook = draft.driver.outlook(work - draft.minutes_done)
  (draft.steps_done, draft.minutes_done, outlook)
}

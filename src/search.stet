// Finds which rests make the best plan for a load.
//
// The number of plans grows exponentially with the driving. So the draft that's taken further is
// always the one that could end best, and of drafts with the same future, only the first. Having
// more time left doesn't make a draft better, since it also changes where the driver has to stop.
import ./draft { Draft }
import ./load { Step }
import ./replay { Outlook }

// The late minutes, and then when the load is done.
type Score = (Int, Int)

// `path` has the position of each choice that led to the draft.
data Candidate { best_case: Score, path: List<u16>, draft: Frozen<Draft> }

fn Candidate.new(take path: List<u16>, take draft: Draft) -> Candidate {
  Candidate { best_case: best_case(draft), path, draft: Frozen.of(draft) }
}

// Ten steps with 60 hours of driving have to be planned under the US limits, and the hardest such
// load that we could find takes 1.3 million drafts. A longer load's drafts each take more memory.
pub fn max_drafts(steps: [Step]) -> Size {
  driving = steps.filter(step => step.status == :driving).sum(step => Int(step.minutes))
  if driving <= 60 * 60 { 5_000_000 } else { 2_000_000 }
}

// Returns the position of the choice to make at each place, to finish the draft. Returns none if
// that takes more than `limit` drafts to settle.
pub fn best_path(start: Draft, limit: Size) -> List<u16>? {
  var weighed = 0, open = Heap<Candidate>(), seen = Set<(Size, Size, Outlook)>()
  open.push(Candidate([], start), comes_first)
  loop {
    first = open.pop(comes_first) else panic("some rest always lets the driver go on")
    if first.draft.is_finished() { return first.path }

    key = future_of(first.draft)
    if seen.has(key) { continue }
    seen.add(key)
    choices = first.draft.choices()
    weighed += choices.size + extra_weight(first)
    if weighed > limit { return none }

    for at, choice in choices {
      var draft: Draft = first.draft
      draft.advance(choice)
      open.push(Candidate(first.path + [u16(at)], draft), comes_first)
    }
  }
}

// A long week, many open pairings or a long load makes a draft slower to take further, so it counts
// as this many more.
fn extra_weight(candidate: Candidate) -> Int {
  driver = candidate.draft.driver()
  (days, ways) = (driver.rules().week.days, driver.open_pairings())
  tries = driver.rests_worth_trying().size + candidate.draft.steps_left().size
  (tries * (days + ways * ways) + candidate.path.size) / 1000
}

fn comes_first(one: Candidate, other: Candidate) -> Bool {
  if one.best_case == other.best_case { return one.path < other.path }
  one.best_case < other.best_case
}

// Returns how the draft would end if the driver never had to rest.
fn best_case(draft: Draft) -> Score {
  var late = draft.minutes_late, now = draft.driver().now() - draft.minutes_done
  for step in draft.steps_left() {
    now = max(now, step.not_before else now) + step.minutes
    late += step.minutes_late(now)
  }

  (late, now)
}

// Returns all that the best way to finish the draft depends on.
fn future_of(draft: Draft) -> (Size, Size, Outlook) {
  // No rest helps after the last drive, so it doesn't matter what the limits do then.
  steps = draft.steps_left()
  last_drive = steps.find_last_where(step => step.status == :driving) else -1
  work =
    steps[..last_drive + 1].filter(step => not step.status.is_rest).sum(step => Int(step.minutes))
  outlook = draft.driver().outlook(work - draft.minutes_done)
  (draft.steps_done, draft.minutes_done, outlook)
}

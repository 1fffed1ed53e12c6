// Finds which rests make the best plan for a load.
//
// The number of plans grows exponentially with the driving. So the draft that's taken further is
// always the one that could end best, and of drafts with the same future, only the first. Having
// more time left doesn't make a draft better, since it also changes where the driver has to stop.
import ./draft { Draft, Pause, is_round }
import ./effort { Effort }
import ./load { Step }
import ./replay { Outlook }

// The late minutes, and then when the load is done.
type Score = (Int, Int)

// A draft, and how the search came to it. `path` has the position of each choice that was made, and
// the last of those finished `new_steps` steps.
data Branch { draft: Draft, path: List<u16> = [], new_steps: Int = 0 }

// A draft that isn't finished, and its choices.
type Fork { draft: Draft, choices: List<Pause?> }
  claim every choice in @choices { is_round(choice, @draft.driver()) }

// The next of a fork's choices to try. Those after it are no shorter, so they can't come first.
// `path` has the position of each choice that led to the fork, and then of this one.
data Candidate { best_case: Score, path: List<u16>, fork: Frozen<Fork> }

// `open` has a candidate for each fork with choices left, and `seen` has the future of every fork.
type Search {
  open: Heap<Candidate> = Heap(),
  seen: Set<(Size, Size, Outlook)> = Set(),
  spent: Effort = Effort {},
}

// Finishes the draft in the best way. Returns none if that takes more than `limit` to settle.
pub fn finish(start: Draft, limit: Effort) -> Draft? {
  claim if result is some(whole) { whole.is_finished() and whole.has_same_job(start) }

  var search = Search {}, branch = Branch { draft: start }
  while not branch.draft.is_finished() {
    invariant branch.draft.has_same_job(start)
    invariant every each in search.open.items() { each.fork.draft.has_same_job(start) }

    search.add_fork(branch)
    if search.spent.exceeds(limit) { return none }
    branch = search.follow(search.take_first())
  }

  branch.draft
}

// Queues the branch's choices, unless an earlier branch had the same future.
fn Search.add_fork(edit self, branch: Branch) {
  if not @seen.put(future_of(branch.draft)) { return }

  fork = Frozen.of(Fork { draft: branch.draft, choices: branch.draft.choices() })
  @spent.open_fork(
    fork.draft,
    fork.choices.size,
    depth: branch.path.size,
    new_steps: branch.new_steps,
  )
  @open.push(Candidate(fork, branch.path, 0), comes_first)
}

// Removes the candidate that could end best, and queues its fork's next choice in its place.
fn Search.take_first(edit self) -> Candidate {
  first = @open.pop(comes_first) else panic("some rest always lets the driver go on")
  if first.next() is some(next) {
    @open.push(next, comes_first)
  } else {
    @spent.close_fork(first.fork.draft, first.depth())
  }

  first
}

// Makes the candidate's choice, in a copy of its fork's draft.
fn Search.follow(edit self, take candidate: Candidate) -> Branch {
  var draft = copy candidate.fork.draft
  draft.advance(candidate.fork.choices[candidate.position()])
  new_steps = draft.steps_done - candidate.fork.draft.steps_done
  @spent.make_choice(draft, candidate.depth(), new_steps)
  Branch { draft, path: candidate.path, new_steps }
}

fn Candidate.new(take fork: Frozen<Fork>, path: [u16], at: Int) -> Candidate {
  Candidate { best_case: best_case(fork.draft, fork.choices[at]), path: path + [u16(at)], fork }
}

// How many choices led to its fork, and where it is among that fork's own.
fn Candidate.depth(self) -> Size { @path.size - 1 }
fn Candidate.position(self) -> Int { Int(@path[@depth()]) }

fn Candidate.next(self) -> Candidate? {
  at = @position() + 1
  if at < @fork.choices.size { Candidate(@fork, @path[..@depth()], at) } else { none }
}

fn comes_first(one: Candidate, other: Candidate) -> Bool {
  if one.best_case == other.best_case { return one.path < other.path }
  one.best_case < other.best_case
}

// Returns how the draft would end if the driver never had to rest after this choice.
fn best_case(draft: Draft, choice: Pause?) -> Score {
  var late = draft.minutes_late
  var now = draft.driver().now() + (choice?.minutes else 0) - draft.minutes_done
  for step in draft.steps_left() {
    now = max(now, step.not_before else now) + step.minutes
    late += step.minutes_late(now)
  }

  (late, now)
}

// Returns all that the best way to finish the draft depends on.
fn future_of(draft: Draft) -> (Size, Size, Outlook) {
  // No rest helps after the last drive, so it doesn't matter what the limits do then.
  steps = draft.steps_left()
  last_drive = steps.find_last_where(step => step.status == :driving) else -1
  work =
    steps[..last_drive + 1].sum(step => if step.status.is_rest { 0 } else { Int(step.minutes) })
  outlook = draft.driver().outlook(work - draft.minutes_done)
  (draft.steps_done, draft.minutes_done, outlook)
}

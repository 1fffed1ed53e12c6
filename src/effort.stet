// Estimates the time and memory that the search for a plan has taken.
//
// It counts what the search does, and asks no clock, so a load gets the same answer on any machine.
// The weights were measured. After a change to what a draft holds or does, run slow/limits.sh.
import ./draft { Draft }

// A unit of `work` is a thousandth of what a simple choice takes, or about 2 nanoseconds.
pub data Effort { work: Int = 0, bytes: Int = 0 }

// Under the US limits, 2,000 steps have to end within 30 seconds and 2 GB, with room for a slower
// machine. Ten steps with 60 hours of driving have to be planned, and the hardest such load that we
// could find takes about a third of this work.
pub const limit = Effort { work: 5_000_000_000, bytes: 1_600_000_000 }

pub fn Effort.exceeds(self, other: Effort) -> Bool { @work > other.work or @bytes > other.bytes }

// Counts a draft whose choices have been listed. It's `depth` choices into the load, and has done
// `new_steps` since the last. Its outlook is kept for good, and later drafts share its stretches.
pub fn Effort.open_fork(edit self, draft: Draft, choices: Size, depth: Size, new_steps: Int) {
  @work += choices * 1000 + draft.driver().rests_worth_trying().size * stretch_work(draft)
  @bytes += 400 + limits_bytes(draft) + new_steps * 200 + fork_bytes(draft, depth)
}

// The rest of the draft is freed once its last choice is made.
pub fn Effort.close_fork(edit self, draft: Draft, depth: Size) {
  @bytes -= fork_bytes(draft, depth)
}

// Counts the choice that led to this draft. Ranking it reads its path, and all the steps to come.
pub fn Effort.make_choice(edit self, draft: Draft, depth: Size, new_steps: Int) {
  @work += depth * 5 + (new_steps + draft.steps_left().size) * 2 + new_steps * stretch_work(draft)
}

// What it takes to run one step or rest through the driver's week and open pairings.
fn stretch_work(draft: Draft) -> Int {
  ways = draft.driver().open_pairings()
  draft.driver().rules().week.days + ways * (60 + ways)
}

fn fork_bytes(draft: Draft, depth: Size) -> Int { 500 + limits_bytes(draft) + depth * 4 }

// The size of one copy of the driver's week and open pairings.
fn limits_bytes(draft: Draft) -> Int {
  draft.driver().rules().week.days * 8 + draft.driver().open_pairings() * 120
}

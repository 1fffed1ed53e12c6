// Estimates the time and memory that the search for a plan has taken.
//
// It counts what the search does, and asks no clock, so a load gets the same answer on any machine.
// The weights were measured. After a change to what a draft holds or does, run slow/limits.sh.
import ./draft { Draft }

// A unit of `work` is a thousandth of what a simple choice takes, or about 2 nanoseconds.
pub data Effort { work: Int = 0, bytes: Int = 0 }

// Under the US limits, 2,000 steps have to end within 30 seconds and 2 GB, with room for a slower
// machine. Ten steps with 60 hours of driving have to be planned, and the hardest such load that we
// could find takes about a third of this work.
pub const limit = Effort { work: 5_000_000_000, bytes: 1_600_000_000 }

// The work that each thing takes.
const work_per_choice = 1000      // Listing a choice, queueing it and making it.
const work_per_path_position = 5  // Copying and comparing one position in a choice's path.
const work_per_step_read = 2      // Reading one step, to see how well a draft could end.
const work_per_week_day = 1       // Taking a step or a rest through one day of the week.
const work_per_pairing = 60       // Taking a step or a rest through one open pairing.
const work_per_rivalry = 1        // Comparing that pairing with one other.

// The bytes that each thing holds.
const bytes_per_outlook = 400      // An outlook that's been seen, without its week and pairings.
const bytes_per_fork = 500         // A fork and its choices, without its week and pairings.
const bytes_per_step_done = 200    // A step's place in a draft's stretches, and in its replay.
const bytes_per_path_position = 4  // One position in the path of a fork's next choice.
const bytes_per_week_day = 8       // One day in a copy of the week.
const bytes_per_pairing = 120      // One pairing in a copy of those that are open.

pub fn Effort.exceeds(self, other: Effort) -> Bool { @work > other.work or @bytes > other.bytes }

// Counts a draft whose choices have been listed. It's `depth` choices into the load, and has done
// `new_steps` since the last. Its outlook is kept for good, and later drafts share its stretches.
pub fn Effort.open_fork(edit self, draft: Draft, choices: Size, depth: Size, new_steps: Int) {
  rests_tried = draft.driver().rests_worth_trying().size
  @work += choices * work_per_choice + rests_tried * stretch_work(draft)

  kept = bytes_per_outlook + limits_bytes(draft) + new_steps * bytes_per_step_done
  @bytes += kept + fork_bytes(draft, depth)
}

// The rest of the draft is freed once its last choice is made.
pub fn Effort.close_fork(edit self, draft: Draft, depth: Size) {
  @bytes -= fork_bytes(draft, depth)
}

// Counts the choice that led to this draft. Ranking it reads its path, and all the steps to come.
pub fn Effort.make_choice(edit self, draft: Draft, depth: Size, new_steps: Int) {
  steps_read = new_steps + draft.steps_left().size
  ranking = depth * work_per_path_position + steps_read * work_per_step_read
  @work += ranking + new_steps * stretch_work(draft)
}

// What it takes to run one step or rest through the driver's week and open pairings.
fn stretch_work(draft: Draft) -> Int {
  (days, ways) = (draft.driver().rules().week.days, draft.driver().open_pairings())
  days * work_per_week_day + ways * (work_per_pairing + ways * work_per_rivalry)
}

fn fork_bytes(draft: Draft, depth: Size) -> Int {
  bytes_per_fork + limits_bytes(draft) + depth * bytes_per_path_position
}

// The size of one copy of the driver's week and open pairings.
fn limits_bytes(draft: Draft) -> Int {
  (days, ways) = (draft.driver().rules().week.days, draft.driver().open_pairings())
  days * bytes_per_week_day + ways * bytes_per_pairing
}

// The limits, and the stretches of driving that broke them.
import ./history { History }

// When two limits run out together, the one listed first binds, since it takes more rest to renew.
pub type Limit = week | workday | driving | break_due

// The driver drove from `start` up to `end` with nothing left under `limit`.
pub data Violation { limit: Limit, start: Int, end: Int }

// A stretch of driving.
pub data Drive { start: Int, minutes: Size }

// Returns how much of the drive is over a limit that had `left` minutes to go, or was already
// overdrawn if that's negative.
pub fn Drive.excess(self, left: Int) -> Size { max(@minutes - max(left, 0), 0) }

pub fn Drive.record_excess(self, limit: Limit, left: Int, edit violations: History<Violation>) {
  end = @start + @minutes
  if @excess(left) > 0 {
    violations.add(Violation { limit, start: end - @excess(left), end })
  }
}

// Joins the violations of a limit that run into each other, and orders all by when they began.
pub fn joined(pieces: [Violation]) -> List<Violation> {
  var whole = List<Violation>()
  for piece in pieces.sorted_by(each => (Int(each.limit), each.start)) {
    if edit whole.last() is some(last) and last.limit == piece.limit and last.end == piece.start {
      last.end = piece.end
    } else {
      whole.push(piece)
    }
  }

  whole.sorted_by(each => each.start)
}

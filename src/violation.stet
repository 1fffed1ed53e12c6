// The limits, and the stretches of driving that broke them.
import ./history { History }

// When two limits run out together, the one listed first binds, since it takes more rest to renew.
pub type Limit = week | workday | driving | break_due

// The driver drove from `start` up to `end` with nothing left under `limit`.
pub data Violation { limit: Limit, start: Int, end: Int } where start < end

pub spec fn Violation.covers(self, limit: Limit, minute: Int) -> Bool {
  @limit == limit and @start <= minute < @end
}

// Whether the violations say that this minute was driven over this limit.
pub spec fn blames(violations: [Violation], limit: Limit, minute: Int) -> Bool {
  any each in violations { each.covers(limit, minute) }
}

// A stretch of driving.
pub data Drive { start: Int, minutes: Size }

pub spec fn Drive.includes(self, minute: Int) -> Bool { @start <= minute < @start + @minutes }

// Returns how much of the drive is over a limit that had `left` minutes to go, or was already
// overdrawn if that's negative.
pub fn Drive.excess(self, left: Int) -> Size { max(@minutes - max(left, 0), 0) }

pub fn Drive.record_excess(self, limit: Limit, left: Int, edit violations: History<Violation>) {
  claim every other: Limit {
    every minute: Int {
      blames(violations.items(), other, minute)
        == (blames((old violations).items(), other, minute)
          or (other == limit and @includes(minute) and minute - @start >= left))
    }
  }

  end = @start + @minutes
  if @excess(left) > 0 {
    violations.add(Violation { limit, start: end - @excess(left), end })
  }
}

// Joins the violations of a limit that run into each other, and orders all by when they began.
pub fn joined(pieces: [Violation]) -> List<Violation> {
  // No minute is lost, and none is made up.
  claim every limit: Limit {
    every minute: Int {
      blames(result, limit, minute) == blames(pieces, limit, minute)
    }
  }

  in_order = pieces.sorted_by(each => (Int(each.limit), each.start))
  var whole = List<Violation>()
  for at, piece in in_order {
    invariant every limit: Limit {
      every minute: Int {
        blames(whole, limit, minute) == blames(in_order[..at], limit, minute)
      }
    }

    if edit whole.last() is some(last) and last.limit == piece.limit and last.end == piece.start {
      last.end = piece.end
    } else {
      whole.push(piece)
    }
  }

  whole.sorted_by(each => each.start)
}

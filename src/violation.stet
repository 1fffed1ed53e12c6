// The limits, and the stretches of driving that broke them.
import ./history { History }

part proofs/violation

// When two limits run out together, the one listed first binds, since it takes more rest to renew.
pub type Limit = week | workday | driving | break_due

// The driver drove from `start` up to `end` with nothing left under `limit`.
pub data Violation { limit: Limit, start: Int, end: Int } where start < end

pub spec fn Violation.covers(self, limit: Limit, minute: Int) -> Bool {
  @limit == limit and @start <= minute < @end
}

// Whether the violations say that this minute was driven over this limit.
pub spec fn blames(violations: [Violation], limit: Limit, minute: Int) -> Bool {
  any each in violations { each.covers(limit, minute) }
}

// Whether `after` has a minute over a limit that `before` doesn't have over that limit.
pub spec fn blames_more(after: [Violation], before: [Violation]) -> Bool {
  any limit: Limit {
    any minute: Int {
      blames(after, limit, minute) and not blames(before, limit, minute)
    }
  }
}

// A stretch of driving.
pub data Drive { start: Int, minutes: Size }

pub spec fn Drive.includes(self, minute: Int) -> Bool { @start <= minute < @start + @minutes }

// Returns how much of the drive is over a limit that had `left` minutes to go, or was already
// overdrawn if that's negative.
pub fn Drive.excess(self, left: Int) -> Size { max(@minutes - max(left, 0), 0) }

pub fn Drive.record_excess(self, limit: Limit, left: Int, edit violations: History<Violation>) {
  claim every other: Limit {
    every minute: Int {
      blames(violations.items(), other, minute)
        == (blames((old violations).items(), other, minute)
          or (other == limit and @includes(minute) and minute - @start >= left))
    }
  }

  end = @start + @minutes
  if @excess(left) > 0 {
    violations.add(Violation { limit, start: end - @excess(left), end })
  }
}

// Joins the violations of a limit that run into each other, and orders all by when they began.
pub fn joined(pieces: [Violation]) -> List<Violation> {
  // No minute is lost, and none is made up.
  claim every limit: Limit {
    every minute: Int {
      blames(result, limit, minute) == blames(pieces, limit, minute)
    }
  }

  in_order = pieces.sorted_by(each => (Int(each.limit), each.start))
  var whole = List<Violation>()
  for at, piece in in_order {
    invariant every limit: Limit {
      every minute: Int {
        blames(whole, limit, minute) == blames(in_order[..at], limit, minute)
      }
    }

    if edit whole.last() is some(last) and last.limit == piece.limit and last.end == piece.start {
      last.end = piece.end
    } else {
      whole.push(piece)
    }
  }

  whole.sorted_by(each => each.start)
}

// The minutes that were over a limit, in two lists. The firm ones would be over that same limit
// even had all unlogged time been spent in the berth, and the others are only possible violations.
pub data Divided { firm: List<Violation>, possible: List<Violation> }

// `in_berth` is what would be over each limit had all unlogged time been spent in the berth.
pub fn divide(all: [Violation], in_berth: [Violation]) -> Divided {
  claim every limit: Limit {
    every minute: Int {
      (is_over, stays_over) = (blames(all, limit, minute), blames(in_berth, limit, minute))
      blames(result.firm, limit, minute) == (is_over and stays_over)
        and blames(result.possible, limit, minute) == (is_over and not stays_over)
    }
  }

  possible = without(all, in_berth)
  Divided { firm: without(all, possible), possible }
}

// Returns the minutes of `given` that `cuts` doesn't have under the same limit.
fn without(given: [Violation], cuts: [Violation]) -> List<Violation> {
  claim every limit: Limit {
    every minute: Int {
      blames(result, limit, minute) == is_uncut(given, cuts, limit, minute)
    }
  }

  var pieces = List<Violation>()
  for at, each in Limit.all {
    invariant every limit: Limit {
      every minute: Int {
        blames(pieces, limit, minute) == (Int(limit) < at and is_uncut(given, cuts, limit, minute))
      }
    }

    pieces.append(uncut(each, only(each, given), only(each, cuts)))
  }

  joined(pieces)
}

spec fn is_uncut(given: [Violation], cuts: [Violation], limit: Limit, minute: Int) -> Bool {
  blames(given, limit, minute) and not blames(cuts, limit, minute)
}

// Returns the violations of one limit, in order.
fn only(wanted: Limit, violations: [Violation]) -> List<Violation> {
  claim are_in_order(wanted, result)
  claim every limit: Limit {
    every minute: Int {
      blames(result, limit, minute) == (limit == wanted and blames(violations, limit, minute))
    }
  }

  violations.filter(each => each.limit == wanted).sorted_by(each => each.start)
}

spec fn are_in_order(limit: Limit, violations: [Violation]) -> Bool {
  every at, each in violations {
    each.limit == limit and every earlier in 0..at { violations[earlier].start <= each.start }
  }
}

// Goes through both lists side by side, since a long log can have very many in each.
fn uncut(limit: Limit, given: [Violation], cuts: [Violation]) -> List<Violation> {
  proved require are_in_order(limit, given), are_in_order(limit, cuts)

  claim every other: Limit {
    every minute: Int {
      blames(result, other, minute) == is_uncut(given, cuts, other, minute)
    }
  }

  var pieces = List<Violation>(), next = 0, done = Int.min_value()
  for at, each in given {
    done = max(done, each.start)
    while cuts.get(next) is some(cut) and cut.start < each.end {
      invariant each.start <= done and every i in 0..at { given[i].end <= done }
      invariant 0 <= next <= cuts.size and every i in 0..next { cuts[i].end <= done }

      // All that comes before `done` is settled.
      invariant is_cut_until(done, pieces, given, cuts)

      if done < cut.start {
        pieces.push(Violation { limit, start: done, end: cut.start })
      }

      done = max(done, cut.end)
      next += 1
    }

    if done < each.end { pieces.push(Violation { limit, start: done, end: each.end }) }
    done = max(done, each.end)
  }

  pieces
}

spec fn is_cut_until(
  done: Int,
  pieces: [Violation],
  given: [Violation],
  cuts: [Violation],
) -> Bool {
  every limit: Limit {
    every minute: Int {
      blames(pieces, limit, minute) == (minute < done and is_uncut(given, cuts, limit, minute))
    }
  }
}

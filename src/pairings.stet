// Chooses among the ways to pair a log's rests.
//
// The number of ways grows exponentially with the rests, and a later rest can change which is best.
// So they're all replayed side by side, and each is dropped as soon as it can never be chosen.
import ./policy { Policy, Preference }
import ./rest { Rest }
import ./violation { Drive }
import ./workday { FirstHalf, TimeLeft, Workday }

// `ways` is in order of how soon they pair, which is what settles a tie.
pub type Pairings { pub readonly prefer: Preference, pub readonly ways: List<Workday>, best: Size }
  claim is_best(@prefer, @ways, @best)

pub fn Pairings.new(rules: Policy) -> Pairings {
  // With no split rule there's only ever one way, so any preference will do.
  Pairings { prefer: rules.split?.prefer else :earliest, ways: [Workday.new(rules)], best: 0 }
}

// Returns the way that the policy prefers, of those that don't count on a rest that's yet to come.
pub fn Pairings.chosen(self) -> read Workday { @ways[@best] }

// Returns the rests that the next one might be paired with, some of them more than once.
pub fn Pairings.first_halves(self) -> List<Rest> { @ways.filter_map(way => way.first_half?.taken) }

// What the preference and the limits will read of a way. `extra_over` is how many more minutes it
// has in violation than the chosen way.
pub data Prospect { left: TimeLeft, first_half: FirstHalf?, extra_over: Int }

pub fn Pairings.prospects(self) -> List<Prospect> {
  @ways.map(way => Prospect {
    left: way.left,
    first_half: way.first_half,
    extra_over: way.minutes_over - @chosen().minutes_over,
  })
}

// Whether the way that would be chosen after this drive allows one more minute. The
// choice can change partway, as violations pile up.
pub fn Pairings.allows_more_after(self, drive: Drive) -> Bool {
  claim if drive.minutes <= max(@chosen().left.least(), 0) {
    result == (drive.minutes < @chosen().left.least())
  }

  if drive.minutes < @chosen().left.least() { return true }

  var ahead = copy self
  ahead.judge_each(drive)
  ahead.chosen().left.least() > drive.minutes
}

// Records what's over the limits in a drive that's about to be spent. `relied_on` is how far into
// it the last minute ends that the driver could have been told was legal.
pub fn Pairings.judge(edit self, drive: Drive, relied_on: Size) {
  spec allowed = max((old self).chosen().left.least(), 0)

  proved require relied_on <= drive.minutes

  // A drive that fits the chosen way adds nothing to it, and doesn't change the choice.
  claim if drive.minutes <= (old self).chosen().left.least() {
    identical(@chosen(), (old self).chosen())
  }

  // One minute more adds a minute of violation. Only a way that allows it can take over.
  claim if drive.minutes == allowed + 1 and relied_on <= allowed {
    @is_one_minute_over((old self).chosen(), drive)
  }

  claim every way in @ways {
    any before in old @ways { way.is_after_judging(before, drive) }
  }

  // No way is kept that could later blame the driver for the minutes that they relied on.
  claim if relied_on > 0 {
    every way in @ways { way.left.least() >= relied_on }
  }

  @commit_to(relied_on)
  @judge_each(drive)
}

spec fn Pairings.is_one_minute_over(self, before: Workday, drive: Drive) -> Bool {
  @chosen().minutes_over == before.minutes_over + 1
    and (@chosen().left == before.left
      or (@prefer == :fewest_violations and @chosen().left.least() >= drive.minutes))
}

pub fn Pairings.spend(edit self, minutes: Size, is_driving: Bool) {
  // Driving doesn't change the choice.
  claim if is_driving {
    @chosen().is_after_spending((old self).chosen(), minutes, is_driving)
  }

  claim @ways.size == old @ways.size
  claim every at, way in @ways { way.is_after_spending((old @ways)[at], minutes, is_driving) }

  for at in 0..@ways.size {
    invariant every i in 0..at {
      @ways[i].is_after_spending((old @ways)[i], minutes, is_driving)
    }

    @ways[at].spend(minutes, is_driving)
  }

  @best = find_best(@prefer, @ways)
}

pub fn Pairings.finish_rest(edit self, rules: Policy, taken: Rest) {
  claim every way in @ways {
    any before in old @ways { way.is_after_rest(before, rules, taken) }
  }

  @ways = contenders(@prefer, @ways.flat_map(way => way.after_rest(rules, taken)))
  @best = find_best(@prefer, @ways)
}

// Drops each way in which these next minutes of driving would be a violation. Otherwise a later
// rest could make one of those the choice, and blame the driver for doing as they were told.
fn Pairings.commit_to(edit self, minutes: Int) {
  claim if minutes == 0 or minutes <= (old self).chosen().left.least() {
    identical(@chosen(), (old self).chosen())
  }

  claim if minutes != 0 {
    every way in @ways { way.left.least() >= minutes }
  }

  if minutes == 0 { return }

  @ways.retain(way => way.left.least() >= minutes)
  @best = find_best(@prefer, @ways)
}

fn Pairings.judge_each(edit self, drive: Drive) {
  claim if drive.minutes <= max((old self).chosen().left.least(), 0) {
    identical(@chosen(), (old self).chosen())
  }

  claim if drive.minutes == max((old self).chosen().left.least(), 0) + 1 {
    @is_one_minute_over((old self).chosen(), drive)
  }

  claim @ways.size == old @ways.size
    and every at, way in @ways { way.is_after_judging((old @ways)[at], drive) }

  for at in 0..@ways.size { @ways[at].judge(drive) }

  @best = find_best(@prefer, @ways)
}

// Whether `best` is the earliest of the preferred ways, leaving out any that's waiting for a rest.
spec fn is_best(prefer: Preference, ways: [Workday], best: Int) -> Bool {
  0 <= best < ways.size and ways[best].first_half is none and every at, way in ways {
    way.first_half is not none
      or if at < best {
        score(prefer, ways[best]) > score(prefer, way)
      } else {
        score(prefer, ways[best]) >= score(prefer, way)
      }
  }
}

// The preferences as README.md gives them. `is_preferred` is proved against this.
spec fn score(prefer: Preference, way: Workday) -> (Int, Int) {
  time_left = min(way.left.driving, way.left.workday)
  match prefer {
    :fewest_violations => (-way.minutes_over, time_left)
    :most_time_left => (time_left, -way.minutes_over)
    :earliest => (0, 0)
  }
}

fn find_best(prefer: Preference, ways: [Workday]) -> Size {
  claim is_best(prefer, ways, result)

  var best: Size? = none
  for at, way in ways {
    invariant if best is some(found) { is_best(prefer, ways[..at], found) }

    if way.first_half is not none { continue }
    if best is some(earlier) and not is_preferred(prefer, way, ways[earlier]) { continue }
    best = at
  }

  best else panic("a way that's waiting for no rest is only ever dropped for another")
}

// Time left isn't cut off at 0 here. Driving then takes the same from every way, so using up the
// chosen way's minutes can't tip the choice to one in which they were a violation.
fn is_preferred(prefer: Preference, way: Workday, other: Workday) -> Bool {
  (left, other_left) = (way.left.least(), other.left.least())
  (over, other_over) = (way.minutes_over, other.minutes_over)
  match prefer {
    :fewest_violations => over < other_over or (over == other_over and left > other_left)
    :most_time_left => left > other_left or (left == other_left and over < other_over)
    :earliest => false
  }
}

// Returns the ways that could still be chosen, in the same order.
fn contenders(prefer: Preference, take ways: List<Workday>) -> List<Workday> {
  claim every way in result {
    any given in old ways { identical(way, given) }
  }

  var kept = List<Workday>()
  for way in take ways {
    if kept.any(earlier => stays_ahead(prefer, earlier, way, wins_ties: true)) { continue }
    kept.retain(earlier => not stays_ahead(prefer, way, earlier, wins_ties: false))
    kept.push(way)
  }

  kept
}

// Whether `way` will be chosen over `other`, whatever the driver does next.
fn stays_ahead(prefer: Preference, way: Workday, other: Workday, wins_ties: Bool) -> Bool {
  if way.first_half != other.first_half { return false }
  if prefer == :earliest { return wins_ties }

  way.left.driving >= other.left.driving
    and way.left.workday >= other.left.workday
    and (way.minutes_over < other.minutes_over
      or (way.minutes_over == other.minutes_over and wins_ties))
}

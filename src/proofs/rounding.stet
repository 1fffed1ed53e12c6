// Proves that the rounding of rests has no effect on the clocks. Two replays that differ in nothing
// else are followed side by side, through each function that's given the policy.
part of replay

// This leaves out `spells`, which are only read to tell the two kinds of violation apart.
pub spec fn Replay.is_like(self, other: Replay) -> Bool {
  @start == other.start
    and @clocks.is_like(other.clocks)
    and @resting == other.resting
    and @past == other.past
}

proof fn clocks_now_are_alike(one: Replay, other: Replay) {
  require one.is_like(other), one.clocks_now() returns _, other.clocks_now() returns _

  claim one.clocks_now().is_like(other.clocks_now())

  if one.resting is some(taken) {
    prove every way in one.clocks.day.ways {
      identical(way.after_rest(one.rules(), taken), way.after_rest(other.rules(), taken))
    }

    prove identical(
      one.clocks.day.ways.flat_map(way => way.after_rest(one.rules(), taken)),
      one.clocks.day.ways.flat_map(way => way.after_rest(other.rules(), taken)),
    )
  }
}

pub proof fn go_on_alike(one: Replay, other: Replay, status: Status, minutes: Size) {
  require one.is_like(other)
  require one.after(status, minutes) returns _, other.after(status, minutes) returns _

  claim one.after(status, minutes).is_like(other.after(status, minutes))

  if minutes > 0 and not status.is_rest { clocks_now_are_alike(one, other) }
}

pub proof fn answer_alike(one: Replay, other: Replay) {
  require one.is_like(other)
  require one.minutes_left() returns _, other.minutes_left() returns _
  require one.violations() returns _, other.violations() returns _
  require one.pairs() returns _, other.pairs() returns _

  claim one.minutes_left() == other.minutes_left()
  claim one.violations() == other.violations()
  claim one.pairs() == other.pairs()

  clocks_now_are_alike(one, other)
}

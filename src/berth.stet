// Sorts violations into the two lists, by a second replay that has all unlogged time in the berth.
//
// That replay picks its own pairs, so driving that was legal in the real log can be over a limit in
// it. Each drive records its overruns as it's added, and only those can be violations there.
part of replay

// Tells the two kinds of violation apart, which may take a second replay of all that's been added.
pub fn Replay.divided_violations(self) -> Divided {
  claim rulebook.lists_once(@rules(), @past, @whole_pairs(), result.firm, result.possible)
  claim if not @past.has_gap() { result.firm == @violations() and result.possible.is_empty() }
  claim if @past.has_gap() and result.firm.size + result.possible.size > 0 {
    rulebook.tells_apart(@rules(), @past, @pairs_in_berth(), result.firm, result.possible)
  }

  all = @violations()
  if all.is_empty() or not @spells.oldest_first().any(spell => spell.status == :unlogged) {
    return Divided { firm: all, possible: [] }
  }

  in_berth = @in_berth()
  proof berth_tells_apart(self, in_berth)
  violation.divide(all, in_berth.violations())
}

// The pairs that would be chosen had all unlogged time been spent in the berth.
pub spec fn Replay.pairs_in_berth(self) -> [Pair] { @in_berth().whole_pairs() }

// Returns the replay as it would be had all unlogged time been spent in the berth. Its minutes left
// are no driver's, so it's only for telling violations apart.
fn Replay.in_berth(self) -> Replay {
  claim result.rules() == @rules() and result.past.is_recut(@past.in_berth())
  claim every minute: Int {
    if has_overrun(@spells.items(), minute) { result.past.is_driving_at(minute) }
  }

  var driver = Replay.new(@rules(), @origin, @start)
  for at, spell in @spells.oldest_first() {
    invariant driver.past.is_recut(past_of(@origin, @spells.items()[..at]).in_berth())
    invariant every minute: Int {
      if has_overrun(@spells.items()[..at], minute) { driver.past.is_driving_at(minute) }
    }

    match spell.status {
      :unlogged => driver.add(:sleeper, spell.minutes)
      :driving => {
        spec cut = driver.past
        driver.repeat_drive(spell)
        proof timeline.driving_on_is_recut(
          driver.past,
          cut,
          past_of(@origin, @spells.items()[..at]).in_berth(),
          spell.minutes,
        )
      }
      else => driver.add(spell.status, spell.minutes)
    }
  }

  driver
}

// Adds a drive from another replay, where all but its overruns were legal.
fn Replay.repeat_drive(edit self, spell: Spell) {
  claim @rules() == (old self).rules()
  claim if spell.overruns.is_empty() { @violations() == (old self).violations() }
  claim @past.end() == (old @past).end() + spell.minutes and @past.drives_on_from(old @past)
  claim every minute: Int {
    if includes(spell.overruns, minute) { @past.is_driving_at(minute) }
  }

  end = @now() + spell.minutes
  for at, overrun in spell.overruns {
    invariant @past.drives_on_from(old @past)
    invariant every minute: Int {
      if includes(spell.overruns[..at], minute) { @past.is_driving_at(minute) }
    }

    @add_excused(overrun.start - @now())
    @add(:driving, overrun.minutes)
  }

  @add_excused(end - @now())
}

// Adds driving that mustn't count as a violation, or it could tip the choice and move an earlier
// minute to the other list. What fits is legal driving here too, so it drops any pairing that it's
// over. The remainder goes in as a gap would, since that uses up every limit but is never judged.
fn Replay.add_excused(edit self, minutes: Size) {
  claim @rules() == (old self).rules() and @violations() == (old self).violations()
  claim @past.end() == (old @past).end() + minutes and @past.drives_on_from(old @past)

  if minutes == 0 { return }

  fits = min(minutes, @minutes_left())
  @add(:driving, fits)
  @add(:unlogged, minutes - fits)
}

// Returns, in order, the parts of this much driving that a report just before them wouldn't allow.
fn overruns_of(before: Clocks, minutes: Size) -> List<Drive> {
  claim if minutes <= before.tightest().minutes { result.is_empty() }
  claim if minutes > before.tightest().minutes {
    every minute: Int {
      if 0 <= minute - before.now < minutes and not includes(result, minute) {
        before.fits_week_within(before.minutes_relied_on(minutes), minute)
      }
    }
  }

  var overruns = List<Drive>(), done = before.tightest().minutes
  if done >= minutes { return overruns }

  // The drive can become legal again, as the week's hours come back or the choice of pairs tips.
  relied_on = before.minutes_relied_on(minutes)
  while done < relied_on {
    invariant every minute: Int {
      if 0 <= minute - before.now < done {
        includes(overruns, minute) or before.fits_week_within(relied_on, minute)
      }
    }

    resumes = relied_on.partition_point(at => before.minutes_relied_on(at + 1) <= done)
    overruns.push(Drive { start: before.now + done, minutes: resumes - done })
    var ahead = copy before
    ahead.work(:driving, resumes)
    done = min(resumes + ahead.tightest().minutes, relied_on)
    prove every minute: Int {
      if resumes <= minute - before.now < done { before.fits_week_within(relied_on, minute) }
    } by {
      week.fills_as_it_would_have(before.week, ahead.week, resumes, minute - before.now)
    }
  }

  if done < minutes {
    overruns.push(Drive { start: before.now + done, minutes: minutes - done })
  }

  overruns
}

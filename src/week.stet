// The limit on work in the rolling week. A day's hours come back when it drops out of the week.
import time
import ./duty_log { Status, minutes_per_day }
import ./history { History }
import ./policy { Policy, WeekRule }
import ./rulebook
import ./timeline { Activity, Timeline }
import ./violation { Drive, Limit, Violation, blames }

part proofs/week

type RestOfDay = Int where 1 <= it <= minutes_per_day

// `room[0]` is how much more work fits in the week that ends today, `room[1]` in the one that ends
// tomorrow, and so on for each week that today is part of. An overdrawn week's room is negative.
pub type Week { rule: WeekRule, room: List<Int>, until_tomorrow: RestOfDay }
  claim @room.size == @rule.days
  claim every room in @room { room <= @rule.duty_minutes }
  claim every day in 1..@room.size { @room[day - 1] <= @room[day] }

// At the time `at`, a day with `minutes` of work drops out of the week. If the driver has done no
// more work by then, the week has `room` for that many minutes.
pub data HoursBack { at: Int, minutes: Int, room: Size }

pub fn Week.new(rule: WeekRule, utc_offset: time.Offset, now: Int) -> Week {
  into_day = (now + utc_offset - rule.day_start_minutes).floor_mod(minutes_per_day)
  Week { rule, room: full_room(rule), until_tomorrow: minutes_per_day - into_day }
}

fn full_room(rule: WeekRule) -> List<Int> { List.filled(rule.days, Int(rule.duty_minutes)) }

// The day that it will be after this many minutes. Today is day 0.
spec fn Week.day_after(self, minutes: Int) -> Int {
  (minutes + minutes_per_day - @until_tomorrow) / minutes_per_day
}

// The room in the week that ends on `day`, after this much work from now.
spec fn Week.room_on(self, day: Int, work: Int) -> Int {
  until_it_begins = @until_tomorrow + (day - @rule.days) * minutes_per_day
  (@room.get(day) else @rule.duty_minutes) - max(work - max(until_it_begins, 0), 0)
}

// Whether a driver who works this long from now finds the week full, whichever week it is by then.
pub spec fn Week.is_full_after(self, work: Int) -> Bool { @room_on(@day_after(work), work) <= 0 }

spec fn Week.is_later_by(self, before: Week, minutes: Int) -> Bool {
  @rule == before.rule
    and minutes + @until_tomorrow
      == before.until_tomorrow + before.day_after(minutes) * minutes_per_day
}

// Whether this is `before`, that many minutes later and with no restart.
pub spec fn Week.is_after(self, before: Week, minutes: Int, is_work: Bool) -> Bool {
  @is_later_by(before, minutes) and every day, room in @room {
    room == before.room_on(before.day_after(minutes) + day, if is_work { minutes } else { 0 })
  }
}

// Returns how long the driver may drive without stopping, counting hours that come back on the way.
pub fn Week.driving_left(self) -> Size {
  claim every minutes in 0..result { not @is_full_after(minutes) }
  claim @is_full_after(result)

  for day, room in @room {
    if room < @until_end_of(day) { return max(room, 0) }
  }

  // No week that includes today can be filled, so the first to fill is the one from tomorrow.
  @until_tomorrow + @rule.duty_minutes
}

// Returns how far into this much driving the last minute ends that the week allows, or else 0.
// Hours may come back on the way, so minutes before that one can still be over the limit.
pub fn Week.end_of_last_allowed(self, minutes: Size) -> Size {
  claim result <= minutes and (result == 0 or not @is_full_after(result - 1))
  claim every later in result..minutes { @is_full_after(later) }

  var ahead = copy self, done = 0, end = 0
  while done < minutes {
    invariant 0 <= end <= done <= minutes and ahead.is_after(self, done, is_work: true)

    // So far, the minute before `end` is allowed.
    invariant end == 0 or not @is_full_after(end - 1)

    // None after it is.
    invariant every later in end..done { @is_full_after(later) }

    today = min(minutes - done, ahead.until_tomorrow)
    if ahead.room[0] > 0 { end = done + min(today, ahead.room[0]) }
    ahead.pass(today, is_work: true)
    done += today
  }

  end
}

pub fn Week.hours_back(self, now: Int) -> List<HoursBack> {
  claim @lists(now, @rule.days, result)

  var all = List<HoursBack>()
  for day, before in @room {
    // The days before this one are listed.
    invariant @lists(now, day, all)

    after = if day + 1 < @room.size { @room[day + 1] } else { @rule.duty_minutes }
    if after > before {
      all.push(HoursBack {
        at: now + @until_end_of(day),
        minutes: after - before,
        room: max(after, 0),
      })
    }
  }

  all
}

// Returns the room in each week that today is part of, or `most` if it has more.
pub fn Week.room_up_to(self, most: Int) -> List<Int> { @room.map(room => room.clamp(0, most)) }

// Returns, for each day, the wait after which that day's room would last until its end.
pub fn Week.waits_worth_trying(self) -> List<Int> {
  List.filled_by(@room.size, day => @until_end_of(day) - max(@room[day], 0))
}

// Records what's over the limit in a drive that's about to be spent.
pub fn Week.judge(self, drive: Drive, edit violations: History<Violation>) {
  spec fits = every minutes in 0..drive.minutes { not @is_full_after(minutes) }

  claim if fits { identical(violations, old violations) }
  claim every limit: Limit {
    every minute: Int {
      blames(violations.items(), limit, minute)
        == (blames((old violations).items(), limit, minute)
          or (limit == :week and drive.includes(minute) and @is_full_after(minute - drive.start)))
    }
  }

  var ahead = copy self, done = 0
  while done < drive.minutes {
    invariant 0 <= done <= drive.minutes and ahead.is_after(self, done, is_work: true)
    invariant every limit: Limit {
      every minute: Int {
        into = minute - drive.start
        blames(violations.items(), limit, minute)
          == (blames((old violations).items(), limit, minute)
            or (limit == :week and 0 <= into < done and @is_full_after(into)))
      }
    }

    minutes = min(drive.minutes - done, ahead.until_tomorrow)
    in_one_day = Drive { start: drive.start + done, minutes }
    in_one_day.record_excess(:week, ahead.room[0], edit violations)
    ahead.pass(minutes, is_work: true)
    done += minutes
  }
}

pub fn Week.spend(edit self, minutes: Size) {
  claim @is_after(old self, minutes, is_work: true)

  @pass(minutes, is_work: true)
}

// A rest empties the week if it's as long as a restart. Otherwise the days just go by.
pub spec fn Week.is_after_rest(self, before: Week, minutes: Int) -> Bool {
  if before.rule.restart_minutes is some(restart) and minutes >= restart {
    @is_later_by(before, minutes) and every room in @room { room == @rule.duty_minutes }
  } else {
    @is_after(before, minutes, is_work: false)
  }
}

// `minutes` is the whole length of an unbroken rest.
pub fn Week.finish_rest(edit self, minutes: Size) {
  claim @is_after_rest(old self, minutes)

  @pass(minutes, is_work: false)
  if @rule.restart_minutes is some(restart) and minutes >= restart { @room = full_room(@rule) }
}

// Today is day 0.
fn Week.until_end_of(self, day: Int) -> Int { @until_tomorrow + day * minutes_per_day }

fn Week.pass(edit self, minutes: Size, is_work: Bool) {
  claim @is_after(old self, minutes, is_work)

  // It doesn't go a day at a time, since a plan tries long rests often, and may wait for centuries.
  days = (minutes + minutes_per_day - @until_tomorrow) / minutes_per_day
  @until_tomorrow += days * minutes_per_day - minutes
  if is_work {
    for edit room in @room { room -= minutes }
  }

  @room.remove_range(0, min(days, @room.size))
  for day in @room.size..@rule.days {
    since_it_began = (@rule.days - day) * minutes_per_day - @until_tomorrow
    @room.push(@rule.duty_minutes - if is_work { since_it_began } else { 0 })
  }
}

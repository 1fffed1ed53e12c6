// A driver's whole past, for claims to count from. It isn't built into the program, and shares
// nothing with the replay's clocks, which are proved against it.
import ./duty_log { Entry, Status }
import ./rest { Rest }

pub spec type Timeline = begins(at: Int) | goes_on(before: Timeline, status: Status, minutes: Size)

// What a rule counts or waits for.
pub spec type Activity = driving | work | not_driving | rest | sleep

// A gap may have been spent driving, so it's never rest of any kind.
pub spec fn Activity.includes(self, status: Status) -> Bool {
  match self {
    :driving => status is :driving | :unlogged
    :work => status is :driving | :unlogged | :on_duty
    :not_driving => status is :sleeper | :off_duty | :on_duty
    :rest => status is :sleeper | :off_duty
    :sleep => status is :sleeper
  }
}

// Whether the status is work, and of the kind that `is_driving` says.
pub spec fn is_work(status: Status, is_driving: Bool) -> Bool {
  Activity.work.includes(status) and Activity.driving.includes(status) == is_driving
}

// A past that was spent in one status.
pub spec fn up_to(end: Int, status: Status, minutes: Size) -> Timeline {
  Timeline.begins(end - minutes).then(status, minutes)
}

pub spec fn Timeline.then(self, status: Status, minutes: Size) -> Timeline {
  :goes_on(self, status, minutes)
}

pub spec fn Timeline.then_all(self, entries: [Entry]) -> Timeline {
  last = entries.last() else return self
  @then_all(entries[..entries.size - 1]).then(last.status, last.end - last.start)
}

// Whether any of it is unlogged.
pub spec fn Timeline.has_gap(self) -> Bool {
  :goes_on(before, status, _) = self else return false
  status == :unlogged or before.has_gap()
}

// The same past, had all of its unlogged time been spent in the berth.
pub spec fn Timeline.in_berth(self) -> Timeline {
  :goes_on(before, status, minutes) = self else return self
  before.in_berth().then(if status == :unlogged { :sleeper } else { status }, minutes)
}

pub spec fn Timeline.start(self) -> Int {
  claim result <= @end()

  match self {
    :begins(at) => at
    :goes_on(before, _, _) => before.start()
  }
}

pub spec fn Timeline.end(self) -> Int {
  match self {
    :begins(at) => at
    :goes_on(before, _, minutes) => before.end() + minutes
  }
}

// The minutes of an activity from the time `since` on.
pub spec fn Timeline.total(self, activity: Activity, since: Int) -> Int {
  claim 0 <= result <= max(@end() - since, 0)

  :goes_on(before, status, minutes) = self else return 0
  latest = if activity.includes(status) { min(minutes, max(@end() - since, 0)) } else { 0 }
  before.total(activity, since) + latest
}

// How long the activity has been going on, unbroken, at the end.
pub spec fn Timeline.current_run(self, activity: Activity) -> Int {
  claim result >= 0

  :goes_on(before, status, minutes) = self else return 0
  if activity.includes(status) { before.current_run(activity) + minutes } else { 0 }
}

// The end of the last unbroken run of the activity that was at least this long, or else the start.
pub spec fn Timeline.end_of_last(self, activity: Activity, length: Int) -> Int {
  claim result <= @end()

  :goes_on(before, _, _) = self else return @start()
  if @current_run(activity) >= length { @end() } else { before.end_of_last(activity, length) }
}

// The longest unbroken stretch in the berth, within the rest that's under way at the end.
spec fn Timeline.longest_sleep(self) -> Int {
  claim result <= @current_run(:rest)

  :goes_on(before, status, _) = self else return 0
  if Activity.rest.includes(status) { max(before.longest_sleep(), @current_run(:sleep)) } else { 0 }
}

// Whether `taken` is the whole of the rest that's under way at the end.
pub spec fn Timeline.ends_with(self, taken: Rest) -> Bool {
  0 < taken.minutes
    and taken.minutes == @current_run(:rest)
    and taken.start + taken.minutes == @end()
    and taken.longest_sleep == @longest_sleep()
    and taken.latest_sleep == @current_run(:sleep)
}

// Whether `taken` is the whole of one of the rests, the last of which may still be under way.
pub spec fn Timeline.has_rest(self, taken: Rest) -> Bool {
  claim if result { taken.start < taken.start + taken.minutes <= @end() }

  @ends_with(taken) or @has_work_after(taken)
}

spec fn Timeline.has_work_after(self, taken: Rest) -> Bool {
  claim if result { taken.start < taken.start + taken.minutes <= @end() }

  :goes_on(before, status, _) = self else return false
  (Activity.work.includes(status) and before.ends_with(taken)) or before.has_work_after(taken)
}

// Leaves out the rest that's under way at the end, if there is one.
pub spec fn Timeline.before_rest(self) -> Timeline {
  claim result.start() == @start() and result.end() == @end() - @current_run(:rest)
  claim result.current_run(:rest) == 0
  claim result.current_run(:not_driving) == @current_run(:not_driving) - @current_run(:rest)

  :goes_on(before, status, _) = self else return self
  if Activity.rest.includes(status) { before.before_rest() } else { self }
}

pub proof fn rest_adds_no_work(timeline: Timeline, activity: Activity, since: Int) {
  require activity is :driving | :work

  claim timeline.total(activity, since) == timeline.before_rest().total(activity, since)
}

pub proof fn short_rest_renews_nothing(timeline: Timeline, activity: Activity, length: Int) {
  require activity is :rest | :not_driving

  claim if timeline.current_run(activity) < length {
    timeline.end_of_last(activity, length) == timeline.before_rest().end_of_last(activity, length)
  }
}

pub proof fn rest_ends_no_other(timeline: Timeline, taken: Rest) {
  claim timeline.has_work_after(taken) == timeline.before_rest().has_work_after(taken)
}

pub proof fn rests_end_apart(timeline: Timeline, one: Rest, other: Rest) {
  claim if timeline.has_rest(one) and timeline.has_rest(other) and one != other {
    one.start + one.minutes != other.start + other.minutes
  }

  rest_ends_no_other(timeline, one)
  rest_ends_no_other(timeline, other)
  if timeline is :goes_on(before, _, _) { rests_end_apart(before, one, other) }
}

pub spec fn Timeline.is_driving_at(self, minute: Int) -> Bool {
  claim if result { minute < @end() }

  :goes_on(before, status, _) = self else return false
  if minute < before.end() { return before.is_driving_at(minute) }
  status == :driving and minute < @end()
}

pub spec fn Timeline.then_driving(self, minutes: Size) -> Timeline {
  if minutes > 0 { @then(:driving, minutes) } else { self }
}

// Whether this is `whole`, but for drives that are cut into pieces, some of which may be gaps. No
// limit can tell the two apart.
pub spec fn Timeline.is_recut(self, whole: Timeline) -> Bool {
  claim if result { @start() == whole.start() and @end() == whole.end() }

  :goes_on(before, status, minutes) = self else return self == whole
  :goes_on(earlier, whole_status, whole_minutes) = whole else return false
  fits = if whole_status == :driving {
    Activity.driving.includes(status) and minutes <= whole_minutes
  } else {
    status == whole_status and minutes == whole_minutes
  }

  fits and before.is_recut(earlier.then_driving(whole_minutes - minutes))
}

// Whether this is `before`, and then only driving and gaps.
pub spec fn Timeline.drives_on_from(self, before: Timeline) -> Bool {
  claim if result { before.end() <= @end() }

  if self == before { return true }
  :goes_on(earlier, status, minutes) = self else return false
  Activity.driving.includes(status) and minutes > 0 and earlier.drives_on_from(before)
}

pub proof fn driving_on_is_transitive(last: Timeline, middle: Timeline, first: Timeline) {
  about last.drives_on_from(middle), middle.drives_on_from(first)

  claim if last.drives_on_from(middle) and middle.drives_on_from(first) {
    last.drives_on_from(first)
  }
}

pub proof fn driving_on_keeps_the_past(later: Timeline, before: Timeline, minute: Int) {
  about later.drives_on_from(before), before.is_driving_at(minute)

  claim if later.drives_on_from(before) and before.is_driving_at(minute) {
    later.is_driving_at(minute)
  }
}

pub proof fn driving_on_is_recut(later: Timeline, cut: Timeline, whole: Timeline, minutes: Size) {
  require later.drives_on_from(cut), cut.is_recut(whole), later.end() == cut.end() + minutes

  claim later.is_recut(whole.then_driving(minutes))

  if later != cut and later is :goes_on(before, _, last) {
    driving_on_is_recut(before, cut, whole, minutes - last)
  }
}

// Returns what's left of a past, once the last piece of a recut one is taken off it.
pub spec fn Timeline.without_last(self, minutes: Size) -> Timeline {
  :goes_on(before, _, all) = self else return self
  before.then_driving(max(all - minutes, 0))
}

pub proof fn recut_keeps_runs(cut: Timeline, whole: Timeline, activity: Activity) {
  require cut.is_recut(whole)

  claim cut.current_run(activity) == whole.current_run(activity)

  if cut is :goes_on(before, _, minutes) {
    recut_keeps_runs(before, whole.without_last(minutes), activity)
  }
}

pub proof fn recut_keeps_totals(cut: Timeline, whole: Timeline, activity: Activity, since: Int) {
  require cut.is_recut(whole)

  claim cut.total(activity, since) == whole.total(activity, since)

  if cut is :goes_on(before, _, minutes) {
    recut_keeps_totals(before, whole.without_last(minutes), activity, since)
  }
}

pub proof fn recut_keeps_stops(cut: Timeline, whole: Timeline, activity: Activity, length: Int) {
  require cut.is_recut(whole)

  claim cut.end_of_last(activity, length) == whole.end_of_last(activity, length)

  recut_keeps_runs(cut, whole, activity)
  if cut is :goes_on(before, _, minutes) {
    recut_keeps_stops(before, whole.without_last(minutes), activity, length)
  }
}

pub proof fn recut_keeps_rests(cut: Timeline, whole: Timeline, taken: Rest) {
  require cut.is_recut(whole)

  claim cut.longest_sleep() == whole.longest_sleep()
  claim cut.ends_with(taken) == whole.ends_with(taken)
  claim cut.has_work_after(taken) == whole.has_work_after(taken)

  recut_keeps_runs(cut, whole, :rest)
  if cut is :goes_on(before, _, minutes) {
    recut_keeps_rests(before, whole.without_last(minutes), taken)
  }
}

pub proof fn berth_keeps_driving(timeline: Timeline, minute: Int) {
  claim timeline.in_berth().end() == timeline.end()
  claim timeline.in_berth().is_driving_at(minute) == timeline.is_driving_at(minute)
}

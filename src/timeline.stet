// A driver's whole past, for claims to count from. It isn't built into the program, and shares
// nothing with the replay's clocks, which are proved against it.
import ./duty_log { Entry, Status }
import ./rest { Rest }

pub spec type Timeline = begins(at: Int) | goes_on(before: Timeline, status: Status, minutes: Size)

// What a rule counts or waits for.
pub spec type Activity = driving | work | not_driving | rest | sleep

// A gap may have been spent driving, so it's never rest of any kind.
pub spec fn Activity.includes(self, status: Status) -> Bool {
  match self {
    :driving => status is :driving | :unlogged
    :work => status is :driving | :unlogged | :on_duty
    :not_driving => status is :sleeper | :off_duty | :on_duty
    :rest => status is :sleeper | :off_duty
    :sleep => status is :sleeper
  }
}

// Whether the status is work, and of the kind that `is_driving` says.
pub spec fn is_work(status: Status, is_driving: Bool) -> Bool {
  Activity.work.includes(status) and Activity.driving.includes(status) == is_driving
}

// A past that was spent in one status.
pub spec fn up_to(end: Int, status: Status, minutes: Size) -> Timeline {
  Timeline.begins(end - minutes).then(status, minutes)
}

pub spec fn Timeline.then(self, status: Status, minutes: Size) -> Timeline {
  :goes_on(self, status, minutes)
}

pub spec fn Timeline.then_all(self, entries: [Entry]) -> Timeline {
  last = entries.last() else return self
  @then_all(entries[..entries.size - 1]).then(last.status, last.end - last.start)
}

// Whether any of it is unlogged.
pub spec fn Timeline.has_gap(self) -> Bool {
  :goes_on(before, status, _) = self else return false
  status == :unlogged or before.has_gap()
}

// The same past, had all of its unlogged time been spent in the berth.
pub spec fn Timeline.in_berth(self) -> Timeline {
  :goes_on(before, status, minutes) = self else return self
  before.in_berth().then(if status == :unlogged { :sleeper } else { status }, minutes)
}

pub spec fn Timeline.start(self) -> Int {
  claim result <= @end()

  match self {
    :begins(at) => at
    :goes_on(before, _, _) => before.start()
  }
}

pub spec fn Timeline.end(self) -> Int {
  match self {
    :begins(at) => at
    :goes_on(before, _, minutes) => before.end() + minutes
  }
}

// The minutes of an activity from the time `since` on.
pub spec fn Timeline.total(self, activity: Activity, since: Int) -> Int {
  claim 0 <= result <= max(@end() - since, 0)

  :goes_on(before, status, minutes) = self else return 0
  latest = if activity.includes(status) { min(minutes, max(@end() - since, 0)) } else { 0 }
  before.total(activity, since) + latest
}

// How long the activity has been going on, unbroken, at the end.
pub spec fn Timeline.current_run(self, activity: Activity) -> Int {
  claim result >= 0

  :goes_on(before, status, minutes) = self else return 0
  if activity.includes(status) { before.current_run(activity) + minutes } else { 0 }
}

// The end of the last unbroken run of the activity that was at least this long, or else the start.
pub spec fn Timeline.end_of_last(self, activity: Activity, length: Int) -> Int {
  claim result <= @end()

  :goes_on(before, _, _) = self else return @start()
  if @current_run(activity) >= length { @end() } else { before.end_of_last(activity, length) }
}

// The longest unbroken stretch in the berth, within the rest that's under way at the end.
spec fn Timeline.longest_sleep(self) -> Int {
  claim result <= @current_run(:rest)

  :goes_on(before, status, _) = self else return 0
  if Activity.rest.includes(status) { max(before.longest_sleep(), @current_run(:sleep)) } else { 0 }
}

// Whether `taken` is the whole of the rest that's under way at the end.
pub spec fn Timeline.ends_with(self, taken: Rest) -> Bool {
  0 < taken.minutes
    and taken.minutes == @current_run(:rest)
    and taken.start + taken.minutes == @end()
    and taken.longest_sleep == @longest_sleep()
    and taken.latest_sleep == @current_run(:sleep)
}

// Whether `taken` is the whole of one of the rests, the last of which may still be under way.
pub spec fn Timeline.has_rest(self, taken: Rest) -> Bool {
  claim if result { taken.start < taken.start + taken.minutes <= @end() }

  @ends_with(taken) or @has_work_after(taken)
}

spec fn Timeline.has_work_after(self, taken: Rest) -> Bool {
  claim if result { taken.start < taken.start + taken.minutes <= @end() }

  :goes_on(before, status, _) = self else return false
  (Activity.work.includes(status) and before.ends_with(taken)) or before.has_work_after(taken)
}

// Leaves out the rest that's under way at the end, if there is one.
pub spec fn Timeline.before_rest(self) -> Timeline {
  claim result.start() == @start() and result.end() == @end() - @current_run(:rest)
  claim result.current_run(:rest) == 0
  claim result.current_run(:not_driving) == @current_run(:not_driving) - @current_run(:rest)

  :goes_on(before, status, _) = self else return self
  if Activity.rest.includes(status) { before.before_rest() } else { self }
}

pub proof fn rest_adds_no_work(timeline: Timeline, activity: Activity, since: Int) {
  require activity is :driving | :work

  claim timeline.total(activity, since) == timeline.before_rest().total(activity, since)
}

pub proof fn short_rest_renews_nothing(timeline: Timeline, activity: Activity, length: Int) {
  require activity is :rest | :not_driving

  claim if timeline.current_run(activity) < length {
    timeline.end_of_last(activity, length) == timeline.before_rest().end_of_last(activity, length)
  }
}

pub proof fn rest_ends_no_other(timeline: Timeline, taken: Rest) {
  claim timeline.has_work_after(taken) == timeline.before_rest().has_work_after(taken)
}

pub proof fn rests_end_apart(timeline: Timeline, one: Rest, other: Rest) {
  claim if timeline.has_rest(one) and timeline.has_rest(other) and one != other {
    one.start + one.minutes != other.start + other.minutes
  }

  rest_ends_no_other(timeline, one)
  rest_ends_no_other(timeline, other)
  if timeline is :goes_on(before, _, _) { rests_end_apart(before, one, other) }
}

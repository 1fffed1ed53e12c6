// Words a report and a plan for a dispatcher, with times on the home terminal's clock.
import time
import zone
import /hours { DueTime, Plan, Report, Stretch }
import ./forecast { RestOption }
import ./violation { Limit, Violation }

table label(limit: Limit) -> Str {
  :week      => "week"
  :workday   => "workday"
  :driving   => "driving"
  :break_due => "break"
}

pub data WallClock { utc_offset: time.Offset }

pub fn WallClock.at(self, minute: Int) -> Text { @format("%Y-%m-%d %H:%M", minute) }

pub fn WallClock.span(self, start: Int, end: Int) -> Text {
  "{@at(start)} to {@at(end)} ({length(end - start)})"
}

fn WallClock.format(self, pattern: Str, minute: Int) -> Text {
  offset = zone.Offset { seconds: @utc_offset * 60, name: "" }
  offset.format(pattern, Moment.from_seconds(minute * 60))
}

pub fn render(report: Report, clock: WallClock) -> Text {
  best = report.best_rest.map(describe_rest) else "none needed"
  summary = """
    As of {clock.at(report.now)} (all times are UTC{clock.format("%:z", report.now)})
    May drive: {describe_time_left(report.minutes_left)}
    Binds first: {label(report.binding_limit)}
    Best rest: {best}

    """

  allowances = report.allowances.map(each => "{label(each.limit)}: {length(each.minutes)}")
  hours_back = report.hours_back.map(each => {
    "{clock.at(each.at)}: {length(each.minutes)}, making {length(each.room)}"
  })

  violations = report.violations.map(each => describe_violation(each, clock))
  possible = report.possible_violations.map(each => describe_violation(each, clock))

  pairs = report.pairs.map(pair => {
    [pair.first, pair.second]
      .map(half => "{length(half.minutes)} from {clock.at(half.start)}")
      .join(", with ")
  })

  var gaps = report.gaps.map(gap => clock.span(gap.start, gap.end))
  if report.past == :unknown { gaps.insert(0, "all time before the log") }

  [
    summary,
    section("Left under each limit", allowances),
    section("Rests that would help, counted from now", report.rest_options.map(describe_rest)),
    section("Hours that come back to the week", hours_back),
    section("Violations", violations),
    section("Possible violations, which depend on unlogged time", possible),
    section("Paired rests", pairs),
    section("Gaps, counted as driving", gaps),
  ].join("\n")
}

pub fn render_plan(plan: Plan, clock: WallClock) -> Text {
  var summary = """
    Load: {if plan.is_on_time { "on time" } else { "late" }}
    Done: {clock.at(plan.done)}
    May then drive: {describe_time_left(plan.minutes_left)}

    """
  if not plan.is_on_time and plan.stretches.any(each => each.purpose == :rest) {
    summary.add("Note: resting at other times, or waiting in the berth, may do better\n")
  }

  [
    summary,
    section("Due times", plan.due_times.map(each => describe_due_time(each, clock))),
    section("Plan", plan.stretches.map(each => describe_stretch(each, clock))),
  ].join("\n")
}

fn section(title: Str, lines: [Text]) -> Text {
  if lines.is_empty() { "{title}: none\n" } else { "{title}:\n  {lines.join("\n  ")}\n" }
}

fn describe_violation(found: Violation, clock: WallClock) -> Text {
  "{clock.span(found.start, found.end)}: over the {label(found.limit)} limit"
}

fn describe_rest(option: RestOption) -> Text {
  place = if option.status == :sleeper { "in the sleeper berth" } else { "off duty" }
  gain = "{length(option.minutes_left)} of driving ({label(option.binding_limit)} limit)"
  "{length(option.minutes)} {place}, for {gain}"
}

fn describe_due_time(due: DueTime, clock: WallClock) -> Text {
  verdict = if due.to_spare < 0 { "late" } else { "to spare" }
  "step {due.step}: ends {clock.at(due.end)}, {length(due.to_spare.abs())} {verdict}"
}

fn describe_stretch(stretch: Stretch, clock: WallClock) -> Text {
  purpose: Text = match stretch.purpose {
    :step(number) => "step {number}"
    :waiting => "waiting"
    :rest => "rest"
  }

  "{clock.span(stretch.start, stretch.end)}: {stretch.status.name}, {purpose}"
}

fn describe_time_left(minutes: Int) -> Text {
  "{minutes.with_noun("minute", "minutes")} ({length(minutes)})"
}

fn length(minutes: Int) -> Text { "{minutes / 60}h{(minutes % 60).zero_pad(2)}m" }

// Compares the replay with a slow model, which shares none of its logic. The model holds a status
// for every tick, recounts the past at each one, and tries every way to pair the rests.
import ./policy { BreakRule }
import ./random_logs {
  Scene, contested_scene, overnight_scene, overworked_scene, patchy_scene, scene,
}
import ./samples { replayed, us }

// `origin` is the minute at which the first tick starts. The ticks that are `excused` add nothing
// to a pairing's minutes in violation.
data Model { rules: Policy, tick: Int, origin: Int, ticks: List<Status>, excused: List<Int> = [] }

// A rest, as a range of ticks.
data Run { from: Int, to: Int }

type Pairing = List<(Run, Run)>

fn Model.of(given: Scene) -> Model {
  var ticks = if given.starts_rested {
    List.filled(given.rules.reset_minutes / given.tick, Status.off_duty)
  } else {
    List.filled(5 * 1440 / given.tick, Status.unlogged)
  }

  origin = -ticks.size * given.tick
  for (status, minutes) in given.log { ticks.grow_by(minutes / given.tick, status) }
  Model { rules: given.rules, tick: given.tick, origin, ticks }
}

fn Model.minute(self, at: Int) -> Int { @origin + at * @tick }
fn Model.length(self, run: Run) -> Int { (run.to - run.from) * @tick }
fn Model.is_reset(self, run: Run) -> Bool { @length(run) >= @rules.reset_minutes }

fn Model.runs(self, from: Int, to: Int, statuses: [Status]) -> List<Run> {
  var runs = List<Run>()
  for at in from..to {
    if not statuses.has(@ticks[at]) { continue }
    if edit runs.last() is some(run) and run.to == at {
      run.to += 1
    } else {
      runs.push(Run { from: at, to: at + 1 })
    }
  }

  runs
}

fn Model.rests_before(self, at: Int) -> List<Run> { @runs(0, at, [:off_duty, :sleeper]) }

// Returns where the last of the runs that's long enough ends.
fn Model.end_of_last(self, runs: [Run], minutes: Int) -> Int {
  runs.last_where(run => @length(run) >= minutes)?.to else 0
}

fn Model.may_pair(self, first: Run, second: Run) -> Bool {
  split = @rules.split else return false
  if (second.from - first.to) * @tick > @rules.workday_minutes { return false }

  // A reset comes first only as the half in the berth, and never with another reset.
  if @is_reset(first) and @is_reset(second) { return false }
  var parts: List<(Run, Run)> = [(first, second)]
  if not @is_reset(first) { parts.push((second, first)) }

  parts.any(((long, short)) => {
    @runs(long.from, long.to, [:sleeper]).any(sleep => {
      @length(sleep) >= split.sleeper_minutes
        and @length(short) >= split.other_minutes
        and @length(sleep) + @length(short) >= split.total_minutes
    })
  })
}

// Lists every pairing of these rests, earliest first. A pair can't reach across a reset.
fn Model.pairings(self, rests: [Run]) -> List<Pairing> {
  var all = List<Pairing>()
  for i in 0..rests.size {
    for j in i + 1..rests.size {
      if rests[i + 1..j].any(run => @is_reset(run)) { continue }
      if not @may_pair(rests[i], rests[j]) { continue }
      for later in @pairings(rests[j..]) { all.push([(rests[i], rests[j])] + later) }
    }
  }

  all.push([])
  all
}

fn Model.minutes_in(self, from: Int, to: Int, statuses: [Status]) -> Int {
  @ticks[from..to].count(status => statuses.has(status)) * @tick
}

// Returns the minutes left under a limit as tick `at` begins, or none if the policy lacks it.
fn Model.left(self, pairing: Pairing, limit: Limit, at: Int) -> Int? {
  match limit {
    :week => @week_left(at)
    :workday => @workday_left(pairing, at)
    :driving => @driving_left(pairing, at)
    :break_due => @left_until_break(try @rules.breaks, at)
  }
}

fn Model.day_began(self, pairing: Pairing, at: Int) -> Int {
  after_pair = pairing.last_where(pair => pair.1.to <= at).map(pair => pair.0.to) else 0
  max(after_pair, @end_of_last(@rests_before(at), @rules.reset_minutes))
}

fn Model.driving_left(self, pairing: Pairing, at: Int) -> Int {
  @rules.driving_minutes - @minutes_in(@day_began(pairing, at), at, [:driving, :unlogged])
}

fn Model.workday_left(self, pairing: Pairing, at: Int) -> Int {
  var left = Int(@rules.workday_minutes)
  for past in @day_began(pairing, at)..at {
    if not pairing.any(((a, b)) => a.from <= past < a.to or b.from <= past < b.to) { left -= @tick }
  }

  left
}

fn Model.week_left(self, at: Int) -> Int {
  rule = @rules.week
  var from = rule.restart_minutes.map(minutes => @end_of_last(@rests_before(at), minutes)) else 0
  while @day_number(from) <= @day_number(at) - rule.days { from += 1 }
  rule.duty_minutes - @minutes_in(from, at, [:driving, :on_duty, :unlogged])
}

fn Model.day_number(self, at: Int) -> Int {
  (@minute(at) + @rules.utc_offset_minutes - @rules.week.day_start_minutes).floor_div(1440)
}

fn Model.left_until_break(self, rule: BreakRule, at: Int) -> Int {
  var stopped: List<Status> = [:off_duty, :sleeper]
  if rule.other_work_counts { stopped.push(:on_duty) }
  from = @end_of_last(@runs(0, at, stopped), rule.minutes)
  rule.after_driving_minutes - @minutes_in(from, at, [:driving, :unlogged])
}

fn Model.is_used_up(self, pairing: Pairing, limit: Limit, at: Int) -> Bool {
  @left(pairing, limit, at) is some(left) and left <= 0
}

fn Model.violates(self, pairing: Pairing, limit: Limit, at: Int) -> Bool {
  @ticks.get(at) == :driving and @is_used_up(pairing, limit, at)
}

fn Model.breaks_daily_limit(self, pairing: Pairing, at: Int) -> Bool {
  @violates(pairing, :driving, at) or @violates(pairing, :workday, at)
}

// A lower score is better.
fn Model.score(self, pairing: Pairing) -> (Int, Int) {
  var over = 0
  for at in 0..@ticks.size {
    if @breaks_daily_limit(pairing, at) and not @excused.has(at) { over += 1 }
  }

  left = min(@driving_left(pairing, @ticks.size), @workday_left(pairing, @ticks.size))
  match @rules.split?.prefer else :earliest {
    :fewest_violations => (over, -left)
    :most_time_left => (-left, over)
    :earliest => (0, 0)
  }
}

// Returns the preferred pairing, of those under which none of the `allowed` ticks is a violation.
fn Model.preferred(self, allowed: [Int]) -> Pairing {
  fair = @pairings(@rests_before(@ticks.size))
    .filter(pairing => { not allowed.any(at => @breaks_daily_limit(pairing, at)) })
  fair.min_by(pairing => @score(pairing)) else panic("the last choice is still fair")
}

fn Model.chosen(self) -> Pairing { @preferred(@allowed()) }

// A tick of driving is allowed if it broke no limit, under the pairing that was chosen as it began.
fn Model.allowed(self) -> List<Int> {
  var allowed = List<Int>()
  for at, status in @ticks {
    if status != :driving { continue }
    so_far = Model { ..self, ticks: @ticks[..at] }
    pairing = so_far.preferred(allowed)
    if not Limit.all.any(limit => @violates(pairing, limit, at)) { allowed.push(at) }
  }

  allowed
}

fn Model.violations(self, pairing: Pairing) -> List<Violation> {
  @stretches((limit, at) => @violates(pairing, limit, at))
}

// A tick is firm if it's over the same limit in the log that has the berth for every unlogged tick.
// The driving that was allowed in the real log is excused in that one.
fn Model.divided_violations(self, pairing: Pairing) -> Divided {
  asleep = Model {
    ..self,
    ticks: @ticks.map(status => if status == :unlogged { Status.sleeper } else { status }),
    excused: @allowed(),
  }

  its_pairing = asleep.chosen()
  Divided {
    firm: @stretches((limit, at) => {
      @violates(pairing, limit, at) and asleep.violates(its_pairing, limit, at)
    }),
    possible: @stretches((limit, at) => {
      @violates(pairing, limit, at) and not asleep.violates(its_pairing, limit, at)
    }),
  }
}

fn Model.stretches(self, is_listed: fn(Limit, Int) -> Bool) -> List<Violation> {
  var found = List<Violation>()
  for at in 0..@ticks.size {
    for limit in Limit.all {
      if not is_listed(limit, at) or is_listed(limit, at - 1) { continue }
      var to = at
      while is_listed(limit, to) { to += 1 }
      found.push(Violation { limit, start: @minute(at), end: @minute(to) })
    }
  }

  found
}

// Drives a tick at a time until the limit is used up.
fn Model.allowance(self, pairing: Pairing, limit: Limit) -> Allowance? {
  _ = try @left(pairing, limit, @ticks.size)
  var ahead = copy self
  while not ahead.is_used_up(pairing, limit, ahead.ticks.size) { ahead.ticks.push(:driving) }
  Allowance { limit, minutes: (ahead.ticks.size - @ticks.size) * @tick }
}

fn expect_to_match_the_model(given: Scene) {
  (driver, model) = (given.replay(), Model.of(given))
  pairing = model.chosen()

  expect driver.now() == model.minute(model.ticks.size)
  expect driver.pairs().map(pair => (pair.first.start, pair.second.end()))
    == pairing.map(((first, second)) => (max(model.minute(first.from), 0), model.minute(second.to)))
  expect driver.violations() == model.violations(pairing)
  expect driver.allowances() == Limit.all.filter_map(limit => model.allowance(pairing, limit))
}

test "the pairs, the violations and the minutes left all match the model" {
  expect_to_match_the_model(scene(each(0..10_000)))
}

test "the choice among many rival pairings matches the model" {
  expect_to_match_the_model(contested_scene(each(0..5000)))
}

test "the chosen pairing matches the model when the week or a break stops the driver first" {
  expect_to_match_the_model(overworked_scene(each(0..5000)))
}

test "the chosen pairing matches the model when resets are among the rivals" {
  expect_to_match_the_model(overnight_scene(each(0..5000)))
}

test "the two kinds of violation match the model" {
  seed = each(0..2000)
  given = if each(true, false) { scene(seed) } else { patchy_scene(seed) }
  model = Model.of(given)
  expect given.replay().divided_violations() == model.divided_violations(model.chosen())
}

test "a drive's overruns are the ticks of it that the model didn't allow" {
  var resumed = 0
  for seed in 0..1000 {
    for given in [contested_scene(seed), overworked_scene(seed)] {
      model = Model.of(given)
      (spells, allowed) = (given.replay().spells.oldest_first(), model.allowed())
      overruns = spells.flat_map(spell => spell.overruns)
      for at, status in model.ticks {
        expect overruns.any(each => 0 <= model.minute(at) - each.start < each.minutes)
          == (status == :driving and not allowed.has(at))
      }

      resumed += spells.count(spell => spell.overruns.size > 1)
    }
  }

  expect resumed > 0
}

fn minutes_in_violation(driver: Replay) -> Int {
  var minutes = Set<Int>()
  for found in driver.violations() {
    for minute in found.start..found.end { minutes.add(minute) }
  }

  minutes.size
}

test "one minute too many adds one minute in violation, even where it changes the pairs" {
  var tipped = 0
  for seed in 0..5000 {
    driver = contested_scene(seed).replay()
    later = driver.after(:driving, driver.minutes_left() + 1)
    expect minutes_in_violation(later) == minutes_in_violation(driver) + 1
    if later.pairs() != driver.pairs() { tipped += 1 }
  }

  expect tipped > 0
}

fn minutes_listed(driver: Replay) -> Set<(Limit, Int)> {
  lists = driver.divided_violations()
  var listed = Set<(Limit, Int)>()
  for found in lists.firm + lists.possible {
    for minute in found.start..found.end { listed.add((found.limit, minute)) }
  }

  listed
}

test "the minutes left add nothing to either list, and one more is never free" {
  seed = each(0..1000)
  driver = each(contested_scene(seed), overnight_scene(seed), patchy_scene(seed)).replay()
  before = minutes_listed(driver)
  expect minutes_listed(driver.after(:driving, driver.minutes_left())) == before
  expect not before.has_all(minutes_listed(driver.after(:driving, driver.minutes_left() + 1)))
}

test "the minutes left leave both lists just as they were, wherever the log stops" {
  set_time_limit(120s)
  given = patchy_scene(each(0..10_000))
  var driver = Scene { ..given, log: [] }.replay()
  for (status, minutes) in given.log {
    driver.add(status, minutes)
    later = driver.after(:driving, driver.minutes_left())
    expect later.divided_violations() == driver.divided_violations()
  }
}

test "driving the minutes left is no violation, and one more breaks the binding limit" {
  given = scene(each(0..10_000))
  var driver = given.replay()
  (before, limit) = (driver.violations(), driver.binding_limit())
  driver.add(:driving, driver.minutes_left())
  expect driver.violations() == before and driver.minutes_left() == 0
  driver.add(:driving, 1)
  expect driver.violations().any(each => each.limit == limit and each.end == driver.now())
}

test "minutes that were reported as left never become a violation, whatever follows" {
  given = scene(each(0..10_000))
  var driver = Scene { ..given, log: [] }.replay(), allowed = List<(Int, Int)>()
  for (status, minutes) in given.log {
    if status == :driving and driver.minutes_left() > 0 {
      allowed.push((driver.now(), driver.now() + min(minutes, driver.minutes_left())))
    }

    driver.add(status, minutes)
    for found in driver.violations() {
      expect allowed.all(((start, end)) => end <= found.start or found.end <= start)
    }
  }
}

test "a pairing that becomes the choice partway through a drive is relied on" {
  // This leaves one way with 6 hours and a clean record, and one with 9 hours that's 2 hours over.
  driver = replayed(Policy { ..us, breaks: none }, [
    (:on_duty, 6h),
    (:off_duty, 5h),
    (:driving, 3h),
    (:off_duty, 2h),
    (:driving, 2h),
    (:sleeper, 8h),
  ])

  // After 8 hours both are 2 hours over, so a report would offer the second way's last hour.
  (driven, relied_on) = each((300, 300), (480, 360), (481, 481), (720, 540))
  expect driver.clocks_now().minutes_relied_on(driven) == relied_on
}

// Returns the same scene, with an entry for each tick.
fn cut_into_ticks(given: Scene) -> Scene {
  log = given.log.flat_map(
    ((status, minutes)) => List.filled(minutes / given.tick, (status, given.tick))
  )
  Scene { ..given, log }
}

test "how a status is cut into entries doesn't change the pairs, violations or minutes left" {
  given = scene(each(0..30_000))
  (whole, cut) = (given.replay(), cut_into_ticks(given).replay())
  expect whole.pairs() == cut.pairs() and whole.violations() == cut.violations()
  expect whole.allowances() == cut.allowances()
}

test "how a status is cut into entries doesn't change which list a minute is in" {
  seed = each(0..3000)
  given = if each(true, false) { scene(seed) } else { patchy_scene(seed) }
  expect given.replay().divided_violations() == cut_into_ticks(given).replay().divided_violations()
}

// Returns the driver after each way to spend this many spells of `minutes`.
fn futures(driver: Replay, spells: Int, minutes: Int) -> List<Replay> {
  if spells == 0 { return [driver] }
  [Status.driving, :on_duty, :off_duty, :sleeper].flat_map(status => {
    futures(driver.after(status, minutes), spells - 1, minutes)
  })
}

test "drivers with the same outlook have the same minutes left, whatever they do next" {
  set_time_limit(120s)
  seed = each(0..100)
  given = each(scene(seed), overnight_scene(seed), overworked_scene(seed))
  var known = Map<Outlook, List<Size>>()
  for driver in futures(given.replay(), 4, given.tick) {
    ahead = [driver] + futures(driver, 1, given.tick) + futures(driver, 2, 2 * given.tick)
    left = ahead.map(later => later.minutes_left())
    expect known.get_or_insert(driver.outlook(work: 4 * given.tick), left) == left
  }
}

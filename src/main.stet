// hours-left POLICY LOG [--now TIME] [--starts-rested] [--load FILE]
import cli
import io
import system
import /hours
import ./duty_log { DutyLog, LogError }
import ./load { Step }
import ./load_csv
import ./log_csv
import ./policy { Policy }
import ./report_text { WallClock }
import ./time_text

// Says how long a driver may drive, and which rest would help most.
data Options {
  policy_file: cli.File,     // the company's limits, in JSON
  log_file: cli.FileOrDash,  // the driver's log, in CSV, or - for standard input
  now: Text?,                // report as of this time, and not the end of the log
  starts_rested: Bool,       // the driver had full hours when the log began
  load: cli.FileOrDash?,     // also plan this load, whose steps are in CSV
}

Options is cli.Cli {
  policy_file as "POLICY", log_file as "LOG", now as "--now TIME", load as "--load FILE"
}

data BadInput { message: Text }

fn read_policy(file: cli.File) -> Policy {
  source = io.read(file.path()) catch e { fail BadInput { message: "{e}" } }
  Policy.from_json(source) catch e { fail BadInput { message: "policy: {e}" } }
}

fn read_log(options: Options, clock: WallClock) -> DutyLog {
  entries = read_csv("log", options.log_file, log_csv.parse) catch io.Error(e) {
    fail BadInput { message: "{e}" }
  }

  var log = DutyLog.of(entries) catch e { fail refusal(e, clock) }
  if options.now is some(written) {
    now = time_text.parse(written) catch e { fail BadInput { message: "--now: {e.message}" } }
    log.extend_to(now) catch e { fail refusal(e, clock) }
  }

  log
}

fn read_load(file: cli.FileOrDash) -> List<Step> {
  read_csv("load", file, load_csv.parse) catch io.Error(e) {
    fail BadInput { message: "load: {e}" }
  }
}

// `name` begins the message for a fault in the file. The caller words one that can't be read.
fn read_csv<T: Owned, E: Shown>(
  name: Str,
  file: cli.FileOrDash,
  parse: fn(Str) -> List<T> fails E,
) -> List<T> {
  source = io.reader_or_stdin(file.path()).read_all()
  text = source.utf8() else fail BadInput { message: "{name}: it isn't UTF-8" }
  parse(text) catch e { fail BadInput { message: "{name}: {e}" } }
}

fn refusal(error: LogError, clock: WallClock) -> BadInput {
  message = match error {
    :empty => "log: it has no entries"
    :overlap(first, second) => {
      both =
        [first, second].map(entry => "{entry.status.name} {clock.span(entry.start, entry.end)}")
      "log: {both.join(" overlaps ")}"
    }
    :ends_later(end) => "--now: the log goes on until {clock.at(end)}"
  }

  BadInput { message }
}

fn run(options: Options) -> Text {
  rules = read_policy(options.policy_file)
  clock = WallClock { utc_offset: rules.utc_offset_minutes }
  past: hours.Past = if options.starts_rested { :rested } else { :unknown }
  log = read_log(options, clock)
  report = report_text.render(hours.report(rules, log, past), clock)
  file = options.load else return report
  steps = read_load(file)
  plan = hours.plan(rules, log, steps, past) catch e { fail BadInput { message: "load: {e}" } }
  "{report}\n{report_text.render_plan(plan, clock)}"
}

fn main() -> u8 {
  options = cli.read<Options>("hours-left", reject_repeats: true) catch e { return cli.report(e) }
  output = run(options) catch e {
    return io.report(2, "hours-left: {system.unquoted_line(e.message)}")
  }

  io.write_stdout(output) catch e { return io.report(3, "hours-left: output was lost: {e}") }

  0
}

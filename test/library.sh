#!/bin/sh
# Adds the library to a new project, as a dispatcher's program would, and uses it from there.
set -eu

project=$(cd "$(dirname "$0")/.." && pwd)

stet new . tool empty
stet add "$project" acme/hours

# The example in README.md.
sed -n '/^```stet$/,/^```$/p' "$project/README.md" | grep -v '^```' > src/main.stet
test "$(stet run src/main.stet)" = '420 driving'

# A policy from JSON, a log that's refused, and a plan that's tried a step at a time.
cp "$project/examples/policy.json" src/
cat > src/main.stet << 'END'
import acme/hours { DutyLog, Policy, Replay }

const limits: [u8] = embed "policy.json"

fn main() {
  _ = DutyLog.of([]) catch e { Console.print("{e}") }

  var plan = Replay.rested(Policy.from_json(limits), 0)
  plan.add(:driving, 480)
  Console.print("{plan.minutes_left()} {plan.after(:off_duty, 30).minutes_left()}")
}
END
stet run src/main.stet > out
printf 'empty\n0 180\n' | diff - out

# The two kinds of violation, from a report and from a plan.
cat > src/main.stet << 'END'
import acme/hours { Divided, DutyLog, Entry, Policy, Replay }

const limits: [u8] = embed "policy.json"

fn main() {
  rules = Policy.from_json(limits)
  log = DutyLog.of([
    Entry { start: 0, end: 600, status: :off_duty },
    Entry { start: 600, end: 1140, status: :driving },
  ])
  report = hours.report(rules, log)
  for each in report.violations + report.possible_violations {
    Console.print("{each.limit.name} {each.start} {each.end}")
  }

  plan = Replay.with_unknown_past(rules, 0).after(:off_duty, 600).after(:driving, 540)
  same = Divided { firm: report.violations, possible: report.possible_violations }
  Console.print("{plan.divided_violations() == same}")
}
END
stet run src/main.stet > out
printf 'break_due 1080 1140\nweek 600 1140\ntrue\n' | diff - out

# A load's plan, and a load that's refused.
cat > src/main.stet << 'END'
import acme/hours { DutyLog, Entry, Policy, Step }

const limits: [u8] = embed "policy.json"

fn main() {
  rules = Policy.from_json(limits)
  log = DutyLog.of([Entry { start: 0, end: 60, status: :on_duty }])
  plan = hours.plan(rules, log, [Step { status: :driving, minutes: 540, due: 600 }], past: :rested)
  Console.print("{plan.is_on_time} {plan.done} {plan.minutes_left} {plan.due_times[0].to_spare}")
  for each in plan.stretches { Console.print("{each.status.name} {each.purpose == :rest}") }

  _ = hours.plan(rules, log, []) catch e { Console.print("{e}") }
}
END
stet run src/main.stet > out
printf 'false 630 120 -30\ndriving false\noff_duty true\ndriving false\nit has no steps\n' | diff - out

# Rests in round lengths.
cat > src/main.stet << 'END'
import acme/hours { DutyLog, Entry, Policy, Rounding }

const limits: [u8] = embed "policy.json"

fn main() {
  rounding: Rounding = 45
  rules = Policy { ..Policy.from_json(limits), rest_rounding_minutes: rounding }
  log = DutyLog.of([Entry { start: 0, end: 480, status: :driving }])
  for each in hours.report(rules, log, past: :rested).rest_options {
    Console.print("{each.minutes} {each.minutes_left}")
  }
}
END
stet run src/main.stet > out
printf '45 180\n630 480\n' | diff - out

#!/bin/sh
# Adds the library to a new project, as a dispatcher's program would, and uses it from there.
set -eu

project=$(cd "$(dirname "$0")/.." && pwd)

stet new . tool empty
stet add "$project" acme/hours

# The example in README.md.
sed -n '/^```stet$/,/^```$/p' "$project/README.md" | grep -v '^```' > src/main.stet
test "$(stet run src/main.stet)" = '420 driving'

# A policy from JSON, a log that's refused, and a plan that's tried a step at a time.
cp "$project/examples/policy.json" src/
cat > src/main.stet << 'END'
import acme/hours { DutyLog, Policy, Replay }

const limits: [u8] = embed "policy.json"

fn main() {
  _ = DutyLog.of([]) catch e { Console.print("{e}") }

  var plan = Replay.rested(Policy.from_json(limits), 0)
  plan.add(:driving, 480)
  Console.print("{plan.minutes_left()} {plan.after(:off_duty, 30).minutes_left()}")
}
END
stet run src/main.stet > out
printf 'empty\n0 180\n' | diff - out

import ./samples { us }

fn resting(start: Int, minutes: Size, sleep: Size = 0) -> Rest {
  Rest { start, minutes, longest_sleep: sleep }
}

fn pairs(first: Rest, second: Rest) -> Bool { Pair.of(us, first, second) is not none }

test "leaving the berth breaks the sleep, but not the rest" {
  var taken = Rest { start: 0 }
  taken.extend(300, is_in_berth: true)
  taken.extend(1, is_in_berth: false)
  taken.extend(200, is_in_berth: true)
  expect taken == Rest { start: 0, minutes: 501, longest_sleep: 300, latest_sleep: 200 }
}

test "7 and 3 or 8 and 2 hours make a pair, in either order" {
  (sleep, other) = each((420, 180), (480, 120))
  expect pairs(resting(0, sleep, sleep), resting(900, other))
  expect pairs(resting(0, other), resting(900, sleep, sleep))
}

test "a minute short of any of the three lengths is no pair" {
  expect not pairs(resting(0, 500, sleep: 419), resting(900, 300))
  expect not pairs(resting(0, 500, sleep: 500), resting(900, 119))
  expect not pairs(resting(0, 500, sleep: 420), resting(900, 179))
}

test "the second rest has to start within a workday of the first" {
  expect pairs(resting(0, 480, 480), resting(480 + 840, 120))
  expect not pairs(resting(0, 480, 480), resting(480 + 841, 120))
}

test "a rest can't be paired with itself, or with one that began before it ended" {
  sleep = resting(0, 480, 480)
  expect not pairs(sleep, each(sleep, resting(479, 120), resting(-200, 120)))
}

test "a reset can end a pair as either half" {
  expect pairs(resting(0, 120), resting(900, 600, 600))
  expect pairs(resting(0, 420, 420), resting(900, 600))
}

test "a reset can begin a pair, but only as the half in the berth" {
  expect pairs(resting(0, 600, 600), resting(900, 120))
  expect pairs(resting(0, 600, 420), resting(900, 180))
  expect not pairs(resting(0, 600, 600), resting(900, 119))
  expect not pairs(resting(0, 600, 420), resting(900, 179))
  expect not pairs(resting(0, 600, 419), resting(900, 480, 480))
  expect pairs(resting(0, 599, 419), resting(900, 480, 480))
}

test "two resets are never a pair" {
  expect pairs(resting(0, 600, 600), resting(900, 599, 599))
  expect not pairs(resting(0, 600, 600), resting(900, 600, each(0, 600)))
}

expect Pair.of(Policy { ..us, split: none }, resting(0, 480, 480), resting(900, 120)) is none

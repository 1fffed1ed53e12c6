import ./samples { us }

const example: [u8] = embed "../examples/policy.json"

// Returns why the example is refused, once `from` has been replaced by `to`.
fn refusal(from: Str, to: Str) -> Text {
  _ = Policy.from_json(example.replace(from, to)) catch e { return "{e}" }
  "accepted"
}

expect Policy.from_json(example) == Policy { ..us, utc_offset_minutes: -360 }

test "a policy that's incomplete or contradicts itself is refused" {
  expect refusal("660", "0").contains("must be 1 to 527040")
  expect refusal("2040", "599").contains("a restart can't be shorter than a reset")
  expect refusal(`"minutes": 30`, `"minutes": 601`).contains("a break can't be longer")
  expect refusal("4200", "11520").contains("less than the whole week")
  expect refusal("120", "421").contains("more than sleeper_minutes")
  expect refusal("breaks", "brakes") == "line 7: the name at column 3 isn't allowed here"
  expect refusal("fewest_violations", "whatever").contains("prefer")
}

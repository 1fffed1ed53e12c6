import ./plan
import ./random_logs { scene }

test "just the plans that are late and have an added rest say that another may do better" {
  seed = each(0..2000)
  given = scene(seed)
  found = plan.best(given.replay(), given.load(seed, stints: 6))
  text = render_plan(found, WallClock { utc_offset: 0 })
  if text.starts_with("Load: late\n") and text.contains(", rest\n") {
    expect text.lines()[2].starts_with("May then drive: ")
    expect text.lines()[3] == "Note: resting at other times, or waiting in the berth, may do better"
  } else {
    expect not text.contains("Note")
  }
}

{
  "driving_minutes": 660,
  "workday_minutes": 840,
  "reset_minutes": 600,
  "utc_offset_minutes": -360,
  "week": { "duty_minutes": 4200, "days": 8, "restart_minutes": 2040 },
  "breaks": { "after_driving_minutes": 480, "minutes": 30, "other_work_counts": true },
  "split": {
    "sleeper_minutes": 420,
    "other_minutes": 120,
    "total_minutes": 600,
    "prefer": "fewest_violations"
  }
}

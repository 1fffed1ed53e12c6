part of break_clock

// Whether the clock shows what the rulebook counts from this past.
pub spec fn BreakClock.follows(self, rule: BreakRule, past: Timeline) -> Bool {
  @rule == rule
    and @driving_left == rulebook.left_until_break(rule, past)
    and if @driving_left < rule.after_driving_minutes {
      @break_left == rule.minutes - past.current_run(rulebook.break_activity(rule))
    }
}

part of rulebook

pub proof fn rest_is_no_violation(
  rules: Policy,
  past: Timeline,
  splits: Splits,
  limit: Limit,
  minute: Int,
) {
  claim drove_over(rules, past, splits, limit, minute)
    == drove_over(rules, past.before_rest(), splits, limit, minute)
}

pub proof fn pairs_affect_only_the_day(
  rules: Policy,
  past: Timeline,
  splits: Splits,
  limit: Limit,
  minute: Int,
) {
  claim if limit is :week | :break_due {
    drove_over(rules, past, splits, limit, minute)
      == drove_over(rules, past, Splits { last_pair: none }, limit, minute)
  }
}

part of rulebook

pub proof fn rest_is_no_violation(
  rules: Policy,
  past: Timeline,
  splits: Splits,
  limit: Limit,
  minute: Int,
) {
  claim drove_over(rules, past, splits, limit, minute)
    == drove_over(rules, past.before_rest(), splits, limit, minute)
}

pub proof fn pairs_affect_only_the_day(
  rules: Policy,
  past: Timeline,
  splits: Splits,
  limit: Limit,
  minute: Int,
) {
  claim if limit is :week | :break_due {
    drove_over(rules, past, splits, limit, minute)
      == drove_over(rules, past, Splits { last_pair: none }, limit, minute)
  }
}

pub proof fn only_driving_is_over(
  rules: Policy,
  past: Timeline,
  splits: Splits,
  limit: Limit,
  minute: Int,
) {
  claim if drove_over(rules, past, splits, limit, minute) { past.is_driving_at(minute) }
}

pub proof fn recut_keeps_pairs(rules: Policy, cut: Timeline, whole: Timeline, pairs: [Pair]) {
  require cut.is_recut(whole), is_pairing(rules, cut, pairs)

  claim is_pairing(rules, whole, pairs)

  prove every taken: Rest { cut.has_rest(taken) == whole.has_rest(taken) } by {
    timeline.recut_keeps_rests(cut, whole, taken)
  }
}

proof fn recut_keeps_limits(
  rules: Policy,
  cut: Timeline,
  whole: Timeline,
  splits: Splits,
  limit: Limit,
) {
  require cut.is_recut(whole)

  claim is_used_up(rules, cut, splits, limit) == is_used_up(rules, whole, splits, limit)

  prove every activity: Activity {
    every since: Int { cut.total(activity, since) == whole.total(activity, since) }
  } by {
    timeline.recut_keeps_totals(cut, whole, activity, since)
  }

  prove every activity: Activity {
    every length: Int {
      cut.end_of_last(activity, length) == whole.end_of_last(activity, length)
    }
  } by {
    timeline.recut_keeps_stops(cut, whole, activity, length)
  }
}

// A minute that's still driving in the recut past is over just the same limits.
pub proof fn recut_keeps_violations(
  rules: Policy,
  cut: Timeline,
  whole: Timeline,
  splits: Splits,
  limit: Limit,
  minute: Int,
) {
  require cut.is_recut(whole), cut.is_driving_at(minute)

  claim drove_over(rules, cut, splits, limit, minute)
    == drove_over(rules, whole, splits, limit, minute)

  if cut is :goes_on(before, _, minutes) and whole is :goes_on(earlier, _, _) {
    if minute < before.end() {
      recut_keeps_violations(rules, before, whole.without_last(minutes), splits, limit, minute)
    } else {
      recut_keeps_limits(
        rules,
        before.then(:driving, minute - before.end()),
        earlier.then(:driving, minute - earlier.end()),
        splits,
        limit,
      )
    }
  }
}

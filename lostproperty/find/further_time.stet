// The further time that a finder gets for having been kept waiting.
part of find

// Makes sure that the finder has a whole period after a hold that ends on this day.
fn with_full_finder_period(object: Object, hold_ended_on: Date) -> Object {
  claim if succeeds {
    result.deadlines.finder == entries.extended(object, hold_ended_on)
  }

  claim if succeeds
      and object.rule.finder_period is not none
      and object.deadlines.finder is not none {
    promises.has_day_after(result, hold_ended_on)
  }

  period = object.rule.finder_period else return object
  promised = object.deadlines.finder else return object
  last_day = period.last_day_after(max(hold_ended_on, object.deadlines.owner))
    else fail Refusal.past_end_of_calendar
  Object { ..object, deadlines: Deadlines { ..object.deadlines, finder: max(promised, last_day) } }
}

// Returns the last day on which a claim or a match would have kept a finder with these deadlines
// waiting.
fn Find.end_of_last_check(self, deadlines: Deadlines) -> Date? {
  claim result == entries.checked_until(self, deadlines)

  last_day = try deadlines.finder
  had_time_left = @claims.any(lodged => lodged.lodged_on <= last_day)
    or @matches.any(pair => pair.claim_on <= last_day)
  if not had_time_left { return none }

  decided_on = last_decision(@claims)
  dismissed_on = last_dismissal(@matches) else return decided_on
  max(decided_on else dismissed_on, dismissed_on)
}

fn last_decision(claims: [OwnerClaim]) -> Date? {
  claim result == entries.last_decided_on(claims)

  claims.filter_map(lodged => lodged.decided_on()).max()
}

fn last_dismissal(matches: [Match]) -> Date? {
  claim result == entries.last_dismissed_on(matches)

  matches.filter_map(pair => pair.dismissed_on()).max()
}

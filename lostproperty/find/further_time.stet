// The further time that a finder gets for having been kept waiting.
part of find

// A time in which claims or matches kept a finder waiting. If there were several, it runs from the
// earliest claim's date until the last of them ended.
data Hold { began_on: Date, ended_on: Date }

// A finder gets a whole period after a hold, unless their time was over before it began.
fn after_hold(object: Object, hold: Hold) -> Object {
  had_time_left = object.deadlines.finder is some(last_day) and hold.began_on <= last_day
  if object.outcome is not none or not had_time_left { return object }

  with_full_finder_period(object, hold.ended_on)
}

// An object whose deadlines have only now been set gets the time that it would have had for the
// find's earlier claims and matches.
fn Find.after_past_holds(self, object: Object) -> Object {
  proved require object.outcome is none

  spec checked_on = entries.checked_until(self, object.deadlines)

  claim if succeeds {
    finder = if checked_on is some(day) {
      entries.extended(object, day)
    } else {
      object.deadlines.finder
    }

    result == Object { ..object, deadlines: Deadlines { ..object.deadlines, finder } }
  }

  claim if succeeds { promises.keeps_time(object, result) }
  claim if checked_on is some(day) and object.rule.finder_period is some(period) {
    later = entries.with_period_after(object.deadlines, period, max(day, object.deadlines.owner))
    if succeeds { later == result.deadlines } else { later is none }
  } else {
    succeeds and result == object
  }

  claim if fails {
    fails Refusal.past_end_of_calendar
      and object.deadlines.finder is not none
      and checked_on is some(day)
      and entries.has_no_room_after(object, day)
  }

  hold = @past_hold() else return object
  after_hold(object, hold)
}

// Takes all of the find's claims and matches as one hold. Returns none if none of them has ended.
fn Find.past_hold(self) -> Hold? {
  decided_on = last_decision(@claims)
  dismissed_on = last_dismissal(@matches)
  ended_on = max(try (decided_on else dismissed_on), try (dismissed_on else decided_on))
  days = @claims.map(lodged => lodged.lodged_on) + @matches.map(pair => pair.claim_on)
  Hold { began_on: try days.min(), ended_on }
}

fn last_decision(claims: [OwnerClaim]) -> Date? {
  claim result == entries.last_decided_on(claims)

  claims.filter_map(lodged => lodged.decided_on()).max()
}

fn last_dismissal(matches: [Match]) -> Date? {
  claim result == entries.last_dismissed_on(matches)

  matches.filter_map(pair => pair.dismissed_on()).max()
}

// Makes sure that the finder has a whole period after this day, and after the owner's last.
fn with_full_finder_period(object: Object, day: Date) -> Object {
  claim if succeeds { result.deadlines.finder == entries.extended(object, day) }

  claim if succeeds
      and object.rule.finder_period is not none
      and object.deadlines.finder is not none {
    promises.has_day_after(result, day)
  }

  period = object.rule.finder_period else return object
  promised = object.deadlines.finder else return object
  last_day =
    period.last_day_after(max(day, object.deadlines.owner)) else fail Refusal.past_end_of_calendar
  Object { ..object, deadlines: Deadlines { ..object.deadlines, finder: max(promised, last_day) } }
}

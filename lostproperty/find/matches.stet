// Recording which reports match a find, and ending those matches.
part of find

// Records a new report's matches. That isn't an entry in the find, so it needn't keep date order.
internal fn Find.match_report(edit self, report: LossReport) {
  proved require every pair in @matches { pair.report != report.id }

  @matches.append(matches_of_report(report, @intake, @objects))
}

// The claim has the match's date, but the check is an entry on its own day.
internal fn Find.confirm_match(edit self, report: LossReport, tag: Tag, on: Date) -> ClaimId {
  proved require every pair in @matches {
    pair.report != report.id or pair.claim_on == max(report.on, @intake.on)
  }

  proved require report.on <= on

  claim if succeeds { entries.confirms(old self, self, result, report, tag, on) }

  claim_on = @open_match(report.id, tag).claim_on
  @check_date(on)

  id = @lodge_claim(tag, report.reporter.name, claim_on)
  for edit pair in @matches {
    if pair.is_open_for_report(report.id, :only(tag)) { pair.status = :confirmed(on) }
  }

  @last_entry_on = on
  id
}

internal fn Find.rule_out(edit self, report: ReportId, scope: Scope, on: Date) {
  claim if succeeds { entries.rules_out(old self, self, report, scope, on) }

  @check_date(on)

  ended = @matches.filter(pair => pair.is_open_for_report(report, scope))
  @objects = with_time_for_matches(@objects, ended, on)
  for edit pair in @matches {
    if pair.is_open_for_report(report, scope) { pair.status = :ruled_out(on) }
  }

  @last_entry_on = on
}

// A find that the report doesn't match gets no entry.
internal fn Find.close_report(edit self, report: ReportId, on: Date) {
  claim if succeeds { entries.closes(old self, self, report, on) }
  claim if entries.may_close(old self, report, on) {
    succeeds or fails Refusal.past_end_of_calendar
  } else {
    fails
  }

  claim if fails Refusal.past_end_of_calendar { entries.is_too_late_to_end_matches(old self, on) }

  pair = @matches.first_where(pair => pair.is_open_for_report(report, :whole_find)) else return
  if on < @last_entry_on { fail Refusal.match_has_later_entry(pair.tag, @last_entry_on) }

  @rule_out(report, :whole_find, on)
}

internal fn Find.open_match(self, report: ReportId, tag: Tag) -> Match {
  @matches.first_where(pair => pair.is_open_for_report(report, :only(tag)))
    else fail Refusal.not_a_match(report, tag)
}

// Ends the matches that an entry undoes by leaving the find with these objects. Returns the objects
// with the finder's further time.
fn lapse_matches(edit matches: List<Match>, objects: [Object], on: Date) -> List<Object> {
  claim if fails { matches == old matches }
  claim if fails {
    fails Refusal.past_end_of_calendar and any pair in old matches {
      pair.status is :open
        and any object in objects { entries.has_no_room_after(object, max(on, pair.claim_on)) }
    }
  }

  claim if succeeds { entries.lapses(old matches, matches, result, on) }
  claim if succeeds {
    entries.makes_up_for_matches(objects, result, entries.lapsing(old matches, result), on)
  }

  claim if succeeds {
    every at, pair in old matches {
      matches[at] == pair or promises.leaves_a_day(objects, result, pair.claim_on, on)
    }
  }

  extended = with_time_for_matches(objects, matches.filter(pair => pair.lapses(objects)), on)
  for edit pair in matches {
    if pair.lapses(objects) { pair.status = :lapsed(on) }
  }

  extended
}

// Gives the finder further time, as if these matches' claims were dismissed on this day. They were
// still waiting on each claim's date, so an entry that's backdated can't end their wait before
// that.
fn with_time_for_matches(objects: [Object], ended: [Match], on: Date) -> List<Object> {
  claim if succeeds { entries.makes_up_for_matches(objects, result, ended, on) }
  claim if succeeds {
    every pair in ended { promises.leaves_a_day(objects, result, pair.claim_on, on) }
  }

  claim if fails {
    fails Refusal.past_end_of_calendar and any pair in ended {
      any object in objects { entries.has_no_room_after(object, max(on, pair.claim_on)) }
    }
  }

  days = ended.map(pair => pair.claim_on)
  (some(first_day), some(latest_day)) = (days.min(), days.max()) else return objects
  hold = Hold { began_on: first_day, ended_on: max(on, latest_day) }
  objects.map(object => after_hold(object, hold))
}

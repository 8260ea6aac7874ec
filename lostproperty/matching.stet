// A match is a report and an object that could be what was lost. It's recorded when the later of
// the two is logged, or the object is corrected, so that no question has to compare every report
// with every object.
import time { Date }
import ./entries
import ./find { Intake }
import ./loss_report { LossReport }
import ./object { Object }
import ./promises
import ./tag { ReportId, Tag }

pub type MatchStatus =
  | open
  | confirmed(on: Date)
  | ruled_out(on: Date)
  | lapsed(on: Date)  // A return, a handover to the police or a correction ended it unchecked.

pub data Match {
  report: ReportId,
  tag: Tag,
  claim_on: Date,  // This is the date that the reporter's claim would have.
  status: MatchStatus,
}

// Which of a report's matches in one find an entry is about.
internal type Scope = only(Tag) | whole_find

// Lists a new object's matches, in order of report.
internal fn matches_of_object(
  reports: [LossReport],
  intake: Intake,
  object: Object,
) -> List<Match> {
  proved require promises.are_numbered(reports)

  claim promises.are_distinct(result)
  claim every report in reports {
    if promises.could_match(report, intake, object) {
      promises.is_recorded(result, report.id, object.tag)
    }
  }

  claim every pair in result {
    reports.get(pair.report.number - 1) is some(report) and is_new(pair, report, intake, object)
  }

  var matches = List<Match>()
  for done, report in reports {
    invariant every pair in matches { pair.report.number <= done }

    if new_match(report, intake, object) is some(pair) { matches.push(pair) }
  }

  matches
}

// Lists a new report's matches among the objects of one find.
internal fn matches_of_report(
  report: LossReport,
  intake: Intake,
  objects: [Object],
) -> List<Match> {
  proved require every at, object in objects { object.tag.position == at }

  claim promises.are_distinct(result)
  claim every object in objects {
    if promises.could_match(report, intake, object) {
      promises.is_recorded(result, report.id, object.tag)
    }
  }

  claim every pair in result {
    objects.get(pair.tag.position) is some(object) and is_new(pair, report, intake, object)
  }

  var matches = List<Match>()
  for done, object in objects {
    invariant every pair in matches { pair.tag.position < done }

    if new_match(report, intake, object) is some(pair) { matches.push(pair) }
  }

  matches
}

// Ends a corrected object's open matches, and adds those of its new category, in order of report. A
// pair that staff have checked is left out.
internal fn rematch(
  edit matches: List<Match>,
  reports: [LossReport],
  intake: Intake,
  object: Object,
  on: Date,
) {
  proved require promises.are_numbered(reports)

  claim entries.ends_matches_of(old matches, matches, object.tag, on)
  claim if promises.are_distinct(old matches) { promises.are_distinct(matches) }
  claim every report in reports {
    if promises.could_match(report, intake, object) {
      promises.is_recorded(matches, report.id, object.tag)
    }
  }

  claim every at in old matches.size..matches.size {
    pair = matches[at]
    reports.get(pair.report.number - 1) is some(report) and is_new(pair, report, intake, object)
  }

  for edit pair in matches {
    if pair.is_open_for_object(object.tag) { pair.status = :lapsed(on) }
  }

  // Picking these out first saves reading all of a large find's matches for each candidate.
  checked = matches.filter(pair => pair.counts_for(object.tag))
  candidates = matches_of_object(reports, intake, object)
  matches.append(candidates.filter(pair => not is_recorded(checked, pair.report, object.tag)))
}

// Whether a pair of a report and an object is among these matches, and so can't be added again.
internal fn is_recorded(matches: [Match], report: ReportId, tag: Tag) -> Bool {
  claim result == promises.is_recorded(matches, report, tag)

  matches.any(pair => pair.report == report and pair.counts_for(tag))
}

// An object's match counts while it's open and once it's been checked, but not if it lapsed.
fn Match.counts_for(self, tag: Tag) -> Bool { @tag == tag and @status is not :lapsed(_) }

// Whether this is the open match that a report and an object should get.
internal spec fn is_new(pair: Match, report: LossReport, intake: Intake, object: Object) -> Bool {
  claim_on = max(report.on, intake.on)
  promises.could_match(report, intake, object)
    and pair == Match { report: report.id, tag: object.tag, claim_on, status: :open }
}

internal fn new_match(report: LossReport, intake: Intake, object: Object) -> Match? {
  claim (result is not none) == promises.could_match(report, intake, object)

  if report.closed_on is not none { return none }
  claim_on = max(report.on, intake.on)
  if not report.loss.fits(intake, object) or not object.is_claimable_on(claim_on) { return none }
  Match { report: report.id, tag: object.tag, claim_on, status: :open }
}

internal fn Match.is_open_for_report(self, report: ReportId, scope: Scope) -> Bool {
  @status is :open and @report == report and match scope {
    :only(tag) => @tag == tag
    :whole_find => true
  }
}

internal fn Match.is_open_for_object(self, tag: Tag) -> Bool { @status is :open and @tag == tag }

// Whether an entry ends this match by leaving its find with these objects.
internal fn Match.lapses(self, objects: [Object]) -> Bool {
  @status is :open
    and objects.get(@tag.position) is some(object)
    and not object.is_claimable_on(@claim_on)
}

// Returns the day on which this match's claim counts as dismissed. A backdated entry may have ended
// the match, but no claim is dismissed before it's made.
internal fn Match.dismissed_on(self) -> Date? {
  match @status {
    :open | :confirmed(_) => none
    :ruled_out(on) | :lapsed(on) => max(on, @claim_on)
  }
}

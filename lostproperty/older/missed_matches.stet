// Matches a version 2 register's finds afresh.
part of find

import ../matching { is_new, is_recorded, new_match }
import ./report_index { ReportIndex }

// Records the matches that an earlier version missed, by its stricter test of the words.
internal fn Find.add_missed_matches(edit self, reports: [LossReport], index: ReportIndex) {
  proved require promises.are_numbered(reports) and index.size() == reports.size

  claim @objects == old @objects and @last_entry_on == old @last_entry_on
  claim every at in old @matches.size..@matches.size {
    promises.is_of_open_report(@matches[at], reports, @intake)
  }

  claim if promises.has_no_false_match(old self, reports) {
    promises.has_no_false_match(self, reports)
  }

  for object in @objects {
    if object.outcome is not none { continue }
    for at in index.candidates(object.label, @intake.on) {
      if missed_match(@matches, reports[at], @intake, object) is some(pair) { @matches.push(pair) }
    }
  }
}

// Returns the match of a report with an object, unless these matches already record it.
fn missed_match(matches: [Match], report: LossReport, intake: Intake, object: Object) -> Match? {
  claim if result is some(pair) {
    is_new(pair, report, intake, object)
      and not promises.is_recorded(matches, report.id, object.tag)
  }

  if is_recorded(matches, report.id, object.tag) { return none }

  new_match(report, intake, object)
}

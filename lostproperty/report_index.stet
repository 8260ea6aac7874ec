// Finds the few open reports that could match an object. An older register is matched afresh as
// it's read, and comparing 2,000 reports with 50,000 objects in full would take about a minute.
import time { Date }
import ./loss_report { LossReport, days_to_turn_up }
import ./object { Label }
import ./rules { Name }
import ./words { Description, Sketch, Words }

// Each open report is listed under its category, for every day on which its object could be found.
internal type ReportIndex { words: List<Words>, by_day: Map<(Name, Int), List<Listing>> }
  claim every _, listings in @by_day {
    every listing in listings { listing.report < @words.size }
  }

data Listing { report: Size, sketch: Sketch }

internal fn ReportIndex.new(reports: [LossReport]) -> ReportIndex {
  claim result.size() == reports.size

  words = reports.map(report => Words(report.loss.words))
  var by_day = Map<(Name, Int), List<Listing>>()
  for at, report in reports {
    if report.closed_on is not none { continue }
    listing = Listing { report: at, sketch: words[at].sketch() }
    for days in 0..=days_to_turn_up {
      day = report.loss.on.day_number() + days
      by_day.get_or_insert((report.loss.category, day), []).push(listing)
    }
  }

  ReportIndex { words, by_day }
}

internal spec fn ReportIndex.size(self) -> Int { @words.size }

// Lists the positions of the open reports whose category, days and words fit an object, in order.
internal fn ReportIndex.candidates(self, label: Label, found_on: Date) -> List<Size> {
  claim every at in result { at < @size() }

  listings = @by_day.get((label.category, found_on.day_number())) else return []
  description = Description(label.description)
  sketch = description.sketch()

  var fitting = List<Size>()
  for listing in listings {
    if sketch.covers(listing.sketch) and @words[listing.report].are_in(description) {
      fitting.push(listing.report)
    }
  }

  fitting
}

// Finds the few open reports that could match an object. An older register is matched afresh as
// it's read, and comparing 2,000 reports with 50,000 objects in full would take about a minute.
import time { Date }
import ../loss_report { LossReport, days_to_turn_up }
import ../object { Label }
import ../rules { Name }
import ../words { Description, Words }

// Each open report is listed under its category, for every day on which its object could be found.
pub type ReportIndex { words: List<Words>, by_day: Map<(Name, Int), List<Listing>> }
  claim every _, listings in @by_day {
    every listing in listings { listing.report < @words.size }
  }

data Listing { report: Size, sketch: Sketch }

pub fn ReportIndex.new(reports: [LossReport]) -> ReportIndex {
  claim result.size() == reports.size

  words = reports.map(report => Words(report.loss.words))
  var by_day = Map<(Name, Int), List<Listing>>()
  for at, report in reports {
    if report.closed_on is not none { continue }
    listing = Listing { report: at, sketch: Sketch.of_words(words[at]) }
    for days in 0..=days_to_turn_up {
      day = report.loss.on.day_number() + days
      by_day.get_or_insert((report.loss.category, day), []).push(listing)
    }
  }

  ReportIndex { words, by_day }
}

pub spec fn ReportIndex.size(self) -> Int { @words.size }

// Lists the positions of the open reports whose category, days and words fit an object, in order.
pub fn ReportIndex.candidates(self, label: Label, found_on: Date) -> List<Size> {
  claim every at in result { at < @size() }

  listings = @by_day.get((label.category, found_on.day_number())) else return []
  description = Description(label.description)
  sketch = Sketch.of_description(description)

  var fitting = List<Size>()
  for listing in listings {
    if sketch.covers(listing.sketch) and @words[listing.report].are_in(description) {
      fitting.push(listing.report)
    }
  }

  fitting
}

// Has a bit for each pair of adjacent bytes in some plain text. Words can't be in a description
// whose sketch doesn't cover theirs, and that's much quicker to test.
type Sketch { bits: [u64; 4] = [0; 4] }

fn Sketch.of_words(words: Words) -> Sketch {
  var sketch = Sketch {}
  for word in words.plain { sketch.add(word) }
  sketch
}

fn Sketch.of_description(description: Description) -> Sketch {
  var sketch = Sketch {}
  sketch.add(description.plain)
  sketch
}

// Each pair is hashed to one byte, so a sketch has 256 bits. A typical description, of a few dozen
// bytes, leaves most of them clear. The multiplier tells "ab" from "ba", and is odd so that no bit
// of the first byte is lost. Another choice would change only the speed, since a sketch isn't saved
// and whatever it lets through is then compared in full.
fn Sketch.add(edit self, text: [u8]) {
  for at in 1..text.size {
    bit = Int(text[at - 1] *% 31 +% text[at])
    @bits[bit / 64] |= u64(1) << (bit % 64)
  }
}

fn Sketch.covers(self, other: Sketch) -> Bool {
  var missing: u64 = 0
  for at in 0..4 { missing |= other.bits[at] & ~@bits[at] }
  missing == 0
}

// What a passenger says they've lost, and which objects could be that.
import time { Date }
import ./find { Intake }
import ./object { Object }
import ./promises
import ./rules { Name }
import ./tag { ReportId }
import ./words { has_words }

internal const days_to_turn_up = 14

pub data Loss { category: Name, on: Date, station: Name? = none, words: Text = "" }

pub data Reporter { name: Name, contact: Name }

pub data LossReport {
  id: ReportId,
  loss: Loss,
  reporter: Reporter,
  on: Date,
  closed_on: Date? = none,
}

// Whether an object that came in with this intake is still held, and could be what was lost.
internal fn Loss.fits(self, intake: Intake, object: Object) -> Bool {
  claim result == promises.fits(self, intake, object)

  object.outcome is none
    and object.label.category == @category
    and 0 <= intake.on.day_number() - @on.day_number() <= days_to_turn_up
    and (@station is none or @station == intake.station)
    and has_words(object.label.description, @words)
}

// What a passenger says they've lost, and which objects could be that.
import time { Date }
import ./find { Intake }
import ./object { Object }
import ./promises
import ./rules { Name }
import ./tag { ReportId }

const days_to_turn_up = 14

pub data Loss { category: Name, on: Date, station: Name? = none, words: Text = "" }

pub data Reporter { name: Name, contact: Name }

pub data LossReport {
  id: ReportId,
  loss: Loss,
  reporter: Reporter,
  on: Date,
  closed_on: Date? = none,
}

// Whether an object that came in with this intake is still held, and could be what was lost.
internal fn Loss.fits(self, intake: Intake, object: Object) -> Bool {
  claim result == promises.fits(self, intake, object)

  object.outcome is none
    and object.label.category == @category
    and 0 <= intake.on.day_number() - @on.day_number() <= days_to_turn_up
    and (@station is none or @station == intake.station)
    and has_words(object.label.description, @words)
}

// Whether each of the words occurs somewhere in a description. It may be inside a longer one, since
// Japanese is written without spaces.
internal fn has_words(description: Str, words: Str) -> Bool {
  searched = description.lower_ascii()
  wanted = words.lower_ascii().replace("\u{3000}", " ")  // That's the full-width space.
  wanted.split(' ').all(word => searched.contains(word))
}

test has_words {
  "Blue folding umbrella", "UMBRELLA blue"    => true
  "Blue folding umbrella", "old"              => true
  "Blue folding umbrella", "blue golf"        => false
  "Blue folding umbrella", "blue\tfolding"    => false
  "Blue folding umbrella", ""                 => true
  "Blue folding umbrella", " \u{3000} "       => true
  "青い折りたたみ傘", " 傘\u{3000}青  たたみ" => true
  "青い折りたたみ傘", "青傘"                  => false
  "Étui", "étui"                              => false
  "ＪＲ pass", "ｊｒ"                         => false
}

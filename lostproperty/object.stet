// The record of one object.
import time { Date }
import ./rules { Deadlines, Name, Rule }
import ./tag { Tag }

pub type Place = station(Name) | central | police

pub Place is Shown {
  fn text(self) -> Text {
    match self {
      :station(name) => name
      :central => "central"
      :police => "police"
    }
  }
}

pub Place is FromText {
  misfit = "must be a station, central or police"

  fn read(text: Str) -> Place? {
    match text {
      "central" => :central
      "police" => :police
      else => :station(try Name.of(text))
    }
  }
}

pub data Arrival { on: Date, place: Place }
pub type Trail = List<Arrival> where it.size > 0

// What staff say an object is.
pub data Label { category: Name, description: Name }

pub data Object {
  tag: Tag,
  label: Label,
  rule: Rule,  // This is a copy, so that new rules can't shorten a right that has begun.
  deadlines: Deadlines,
  trail: Trail,
}

// Returns the last place that the object was brought to.
pub fn Object.place(self) -> Place { @trail[@trail.size - 1].place }

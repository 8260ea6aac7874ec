// The record of one object.
import json { Json }
import time { Date }
import ./promises
import ./rules { Deadlines, Name, Rule }
import ./tag { Tag }

pub type Place = station(Name) | central | police

pub Place is Shown {
  fn text(self) -> Text {
    match self {
      :station(name) => name
      :central => "central"
      :police => "police"
    }
  }
}

pub Place is FromText {
  misfit = "must be a station, central or police"

  fn read(text: Str) -> Place? {
    match text {
      "central" => :central
      "police" => :police
      else => :station(try Name.of(text))
    }
  }
}

pub data Arrival { on: Date, place: Place }
pub type Trail = List<Arrival> where it.size > 0

pub table Ending | verb: Str {
  returned       | "returned to its owner"
  released       | "released to its finder"
  disposed       | "disposed of"
}

// `to` is the owner, the finder or the disposal route.
pub data Outcome { ending: Ending, to: Name, on: Date }

pub Outcome is Json

pub Outcome is Shown {
  fn text(self) -> Text { "{@ending.verb} ({@to}) on {@on}" }
}

pub type Location = loose(Place) | packed(place: Place, bag: Tag) | gone(Outcome)

// What staff say an object is.
pub data Label { category: Name, description: Name }

pub data Correction { on: Date, earlier_category: Name }

pub data Object {
  tag: Tag,
  label: Label,
  rule: Rule,  // This is a copy, so that new rules can't shorten a right that has begun.
  deadlines: Deadlines,
  trail: Trail,
  is_waived: Bool = false,
  outcome: Outcome? = none,
  corrections: List<Correction> = [],  // The oldest are first.

  // The position in the trail from which visits to the police count. Earlier ones were over before
  // a correction gave the object a rule that sends it there.
  visits_from: Size = 0,

  // The positions in the find of everything that this was found inside, outermost first.
  // Unpacking doesn't change them.
  found_in: List<Size> = [],

  // The position of the outermost bag that this is still packed in, or else its own.
  carrier: Size,
}

pub fn Object.location(self) -> Location {
  spec is_loose = @carrier == @tag.position

  claim match result {
    :gone(outcome) => @outcome == outcome
    :loose(place) => @outcome is none and is_loose and place == @place()
    :packed(place, outer) => @outcome is none
      and not is_loose
      and place == @place()
      and outer == Tag { find: @tag.find, position: @carrier }
  }

  if @outcome is some(outcome) { return :gone(outcome) }
  bag = @packed_in() else return :loose(@place())
  :packed(place: @place(), bag)
}

// Returns the last place that the object was brought to, even if it has since gone.
pub fn Object.place(self) -> Place {
  claim @trail.last()?.place == result

  @trail[@trail.size - 1].place
}

// Returns the bag that this travels in, or none if it's tracked separately.
pub fn Object.packed_in(self) -> Tag? {
  if @carrier == @tag.position { none } else { Tag { ..@tag, position: @carrier } }
}

// Whether this is the find's object at `position`, or was found somewhere inside that.
internal fn Object.is_part_of(self, position: Size) -> Bool {
  @tag.position == position or @found_in.has(position)
}

// Whether the object's rule sends it to the police, and it has made no visit that counts.
internal fn Object.is_owed_to_police(self) -> Bool {
  claim result == promises.skips_police(self)

  if @deadlines.police is none { return false }
  last_visit = @trail.find_last_where(arrival => arrival.place is :police) else return true
  last_visit < @visits_from
}

// Returns the last day on which an owner may claim the object. There's none while the police are
// owed it, since nobody else has a right to it before they've had it.
pub fn Object.last_day_to_claim(self) -> Date? {
  claim result == if promises.skips_police(self) { none } else { @deadlines.owner }

  if @is_owed_to_police() { none } else { @deadlines.owner }
}

// Whether a claim of this date is in time. Lodging a claim, what a claim covers and what a report
// matches all go by this.
internal fn Object.is_claim_in_time(self, day: Date) -> Bool {
  claim result == if @last_day_to_claim() is some(last_day) { day <= last_day }

  day <= @deadlines.owner or @is_owed_to_police()
}

// A new claim also needs the object to be held, though an earlier one still covers what has gone.
internal fn Object.is_claimable_on(self, day: Date) -> Bool {
  @outcome is none and @is_claim_in_time(day)
}

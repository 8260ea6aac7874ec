// A find is an object that was handed in, together with everything that was inside it. Only this
// module can change one, and a method that fails has changed nothing.
import json { Json }
import time { Date }
import ./object { Arrival, Label, Object, Place }
import ./refusal { Refusal }
import ./rules { Name, Rule }
import ./tag { Serial, Tag }

// How an object came in. There's no finder if staff found it, or if the finder gave no name.
pub data Intake { on: Date, station: Name, finder: Name? = none }

pub type Find {
  pub readonly number: Serial,
  pub readonly intake: Intake,
  pub readonly objects: List<Object>,
  pub readonly last_entry_on: Date,
}

pub Find is Json

internal fn Find.new(number: Serial, intake: Intake, label: Label, rule: Rule) -> Find {
  deadlines = rule.deadlines(intake.on) else fail Refusal.past_end_of_calendar
  arrival = Arrival { on: intake.on, place: :station(intake.station) }
  object = Object { tag: Tag { find: number }, label, rule, deadlines, trail: [arrival] }
  Find { number, intake, objects: [object], last_entry_on: intake.on }
}

internal fn Find.transfer(edit self, tag: Tag, to: Place, on: Date) {
  @check_date(on)
  if @object(tag).place() == to { fail Refusal.already_there(tag, to) }

  @objects[tag.position].trail.push(Arrival { on, place: to })
  @last_entry_on = on
}

internal fn Find.object(self, tag: Tag) -> read Object {
  @objects.get(tag.position) else fail Refusal.unknown_tag(tag)
}

// Entries go in date order, so that none can be backdated to a time when other facts held.
fn Find.check_date(self, on: Date) {
  if on < @last_entry_on { fail Refusal.before_last_entry(@last_entry_on) }
}

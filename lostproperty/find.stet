// A find is an object that was handed in, together with everything that was inside it. Only this
// module can change one, and a method that fails has changed nothing.
import json { Json }
import time { Date }
import ./object { Arrival, Label, Object, Place }
import ./refusal { Refusal }
import ./rules { Name, Rule }
import ./tag { Serial, Tag }

// How an object came in. There's no finder if staff found it, or if the finder gave no name.
pub data Intake { on: Date, station: Name, finder: Name? = none }

pub type Find {
  pub readonly number: Serial,
  pub readonly intake: Intake,
  pub readonly objects: List<Object>,
  pub readonly last_entry_on: Date,
}

pub Find is Json

internal fn Find.new(number: Serial, intake: Intake, label: Label, rule: Rule) -> Find {
  deadlines = rule.deadlines(intake.on) else fail Refusal.past_end_of_calendar
  arrival = Arrival { on: intake.on, place: :station(intake.station) }
  object = Object {
    tag: Tag { find: number },
    label,
    rule,
    deadlines,
    trail: [arrival],
    carrier: 0,
  }

  Find { number, intake, objects: [object], last_entry_on: intake.on }
}

// An object stays in its bag only if the two have the same rule. Its periods run from the day of
// the find, however much later it's noticed.
internal fn Find.log_content(edit self, bag_tag: Tag, label: Label, rule: Rule, on: Date) -> Tag {
  @check_date(on)
  bag = @object(bag_tag)
  deadlines = rule.deadlines(@intake.on) else fail Refusal.past_end_of_calendar
  tag = Tag { find: @number, position: @objects.size }
  stays_packed = rule == bag.rule

  @objects.push(Object {
    tag,
    label,
    rule,
    deadlines,
    trail: if stays_packed { bag.trail } else { [Arrival { on, place: bag.place() }] },
    found_in: bag.found_in + [bag_tag.position],
    carrier: if stays_packed { bag.carrier } else { tag.position },
  })

  @last_entry_on = on
  tag
}

internal fn Find.unpack(edit self, tag: Tag, on: Date) {
  @check_date(on)
  bag = @object(tag).packed_in() else fail Refusal.not_packed(tag)

  for edit object in @objects {
    if object.carrier == bag.position and object.is_part_of(tag.position) {
      object.carrier = tag.position
    }
  }

  @last_entry_on = on
}

internal fn Find.transfer(edit self, tag: Tag, to: Place, on: Date) {
  @check_date(on)
  if @loose(tag).place() == to { fail Refusal.already_there(tag, to) }

  for edit object in @objects {
    if object.carrier == tag.position { object.trail.push(Arrival { on, place: to }) }
  }

  @last_entry_on = on
}

internal fn Find.object(self, tag: Tag) -> read Object {
  @objects.get(tag.position) else fail Refusal.unknown_tag(tag)
}

// Returns an object that can go somewhere by itself.
fn Find.loose(self, tag: Tag) -> read Object {
  object = @object(tag)
  if object.packed_in() is some(bag) { fail Refusal.packed(object: tag, bag: bag) }
  object
}

// Entries go in date order, so that none can be backdated to a time when other facts held.
fn Find.check_date(self, on: Date) {
  if on < @last_entry_on { fail Refusal.before_last_entry(@last_entry_on) }
}

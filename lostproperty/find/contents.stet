// Logging what's inside an object, and taking it out.
part of find

// An object stays in its bag only if the two have the same rule. Its periods run from the day of
// the find, however much later it's noticed, but its finder doesn't lose by earlier holds.
internal fn Find.log_content(
  edit self,
  bag_tag: Tag,
  label: Label,
  rule: Rule,
  reports: [LossReport],
  on: Date,
) -> Tag {
  proved require promises.are_numbered(reports)

  claim if promises.has_every_match(old self, reports) { promises.has_every_match(self, reports) }
  claim if promises.has_no_false_match(old self, reports) {
    promises.has_no_false_match(self, reports)
  }

  claim if succeeds {
    entries.logs_content(old self, self, bag_tag, label, rule, on)
  }

  claim every at in old @matches.size..@matches.size {
    promises.is_of_open_report(@matches[at], reports, @intake)
  }

  @check_date(on)
  bag = @held(bag_tag)
  deadlines = rule.deadlines(@intake.on) else fail Refusal.past_end_of_calendar
  tag = Tag { find: @number, position: @objects.size }
  stays_packed = rule == bag.rule

  var content = Object {
    tag,
    label,
    rule,
    deadlines: if stays_packed { bag.deadlines } else { deadlines },
    trail: if stays_packed { bag.trail } else { [Arrival { on, place: bag.place() }] },
    visits_from: if stays_packed { bag.visits_from } else { 0 },
    is_waived: bag.is_waived,
    found_in: bag.found_in + [bag_tag.position],
    carrier: if stays_packed { bag.carrier } else { tag.position },
  }

  // What stays packed has its bag's time already. At the police, a period from today outlasts the
  // holds that have ended by today. Unlike a correction, this doesn't wait for the date of a later
  // report whose match a backdated entry ended.
  if not stays_packed {
    if counts_as_reaching_police(:not_needed, police_visit(content)) {
      content = after_reaching_police(content, on)
    } else {
      content = @after_past_holds(content)
    }
  }

  @matches.append(matches_of_object(reports, @intake, content))
  @objects.push(content)
  @last_entry_on = on
  tag
}

internal fn Find.unpack(edit self, tag: Tag, on: Date) {
  @check_date(on)
  bag = @held(tag).packed_in() else fail Refusal.not_packed(tag)

  // Anything else that's packed comes out just if what it's directly in does.
  prove every at, object in @objects {
    if object.carrier != at and at != tag.position and object.found_in.last() is some(outer) {
      object.is_part_of(tag.position) == @objects[outer].is_part_of(tag.position)
    }
  }

  // Nothing that was logged earlier can be inside it.
  for edit object in @objects[tag.position..] {
    if object.carrier == bag.position and object.is_part_of(tag.position) {
      object.carrier = tag.position
    }
  }

  prove every at, object in @objects {
    was = old @objects[at]
    comes_out = was.carrier == bag.position and was.is_part_of(tag.position)
    object == Object { ..was, carrier: if comes_out { tag.position } else { was.carrier } }
  }

  @last_entry_on = on
}

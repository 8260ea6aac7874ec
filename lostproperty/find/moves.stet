// Moving an object between the stations, central storage and the police.
part of find

internal fn Find.transfer(edit self, tag: Tag, to: Place, on: Date) {
  claim if entries.may_move(old self, tag, to, on) {
    succeeds or fails Refusal.past_end_of_calendar
  } else {
    fails
  }

  claim if fails Refusal.past_end_of_calendar {
    entries.is_too_late_to_extend(old self, on) or entries.is_too_late_to_end_matches(old self, on)
  }

  claim if succeeds { entries.transfers(old self, self, tag, to, on) }
  claim if succeeds { entries.lapses(old @matches, @matches, @objects, on) }
  claim if succeeds { entries.makes_up_for_police(old self, self, tag, to, on) }
  claim promises.waits_for_police(old self, self)

  // A move begins no match.
  claim every report: LossReport {
    every at, object in @objects {
      if promises.could_match(report, @intake, object) {
        promises.could_match(report, @intake, old @objects[at])
      }
    }
  }

  @check_date(on)
  if @loose(tag).place() == to { fail Refusal.already_there(tag, to) }

  // This works on a copy, so that a failure can't leave a bag apart from its contents.
  objects = @objects.map(object => transferred(object, tag, to, on))
  @objects = lapse_matches(edit @matches, objects, on)
  @last_entry_on = on
}

// Returns an object as it is once the one with this tag has moved.
fn transferred(object: Object, tag: Tag, to: Place, on: Date) -> Object {
  proved require object.visits_from < object.trail.size

  claim if succeeds {
    longer = object.trail + [Arrival { on, place: to }]
    result.trail == if object.carrier == tag.position { longer } else { object.trail }
      and result
        == Object { ..entries.with_time_for_police(object, tag, to, on), trail: result.trail }
  }

  claim if succeeds and promises.skips_police(object) and not promises.skips_police(result) {
    promises.has_time_from(result, on)
  }

  claim if fails {
    fails Refusal.past_end_of_calendar and entries.has_no_room_after(object, on)
  }

  if object.carrier != tag.position { return object }

  var moved = object
  moved.trail.push(Arrival { on, place: to })
  if counts_as_reaching_police(police_visit(object), police_visit(moved)) {
    return after_reaching_police(moved, on)
  }

  moved
}

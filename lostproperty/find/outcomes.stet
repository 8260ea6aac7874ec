// Returning an object to its owner, releasing it to its finder or disposing of it.
part of find

// Gives an object, and all that's packed in it, their final outcome. Nothing else sets one.
internal fn Find.end(edit self, tag: Tag, ending: Ending, on: Date) {
  claim if entries.may_end(old self, tag, ending, on) {
    succeeds or fails Refusal.past_end_of_calendar
  } else {
    fails
  }

  claim if fails Refusal.past_end_of_calendar { entries.is_too_late_to_end_matches(old self, on) }
  claim if succeeds {
    entries.ends(old self, self, tag, ending, on) and @last_entry_on == on
  }

  claim if succeeds { entries.lapses(old @matches, @matches, @objects, on) }

  @check_date(on)
  object = @loose(tag)
  standing = @standing(object, on)
  to = standing.recipient(ending) else fail Refusal.not_allowed(tag, ending, standing)
  outcome = Outcome { ending, to, on }
  if @obstacle(tag, outcome) is some(content) {
    fail Refusal.content_differs(content.tag, @standing(content, on))
  }

  var objects = copy @objects
  for edit leaving in objects {
    if leaving.carrier == tag.position { leaving.outcome = outcome }
  }

  @objects = lapse_matches(edit @matches, objects, on)
  @last_entry_on = on

  // Without this step, the rules on rights and personal information need a long search.
  prove every at, was in old @objects {
    @objects[at].outcome == if was.carrier == tag.position { outcome } else { was.outcome }
  }
}

// Returns something that's packed in a bag, and may not share its outcome.
internal fn Find.obstacle(self, bag: Tag, outcome: Outcome) -> read Object? {
  spec is_disposable = outcome.ending is :disposed
    and @objects.get(bag.position) is some(outer)
    and promises.is_true_standing(self, outer, outcome.on, :disposable(outcome.to))

  claim if is_disposable {
    (result is none) == promises.is_rightful_for_bag(self, bag.position, outcome)
  }

  claim (result is none) == entries.stand_alike(self, bag, outcome.ending, outcome.to, outcome.on)
  claim if result is none {
    every object in @objects {
      if object.carrier == bag.position {
        promises.is_rightful(self, object, outcome) and not promises.is_claimed_apart(self, object)
      }
    }
  }

  @objects.first_where(object => {
    if object.carrier != bag.position { return false }
    @standing(object, outcome.on).recipient(outcome.ending) != outcome.to or @has_own_owner(object)
  })
}

// Whether an object is held for a claim that its bag isn't. The claimants' names can't tell, since
// many people share one.
fn Find.has_own_owner(self, object: Object) -> Bool {
  proved require object.carrier < @objects.size

  claim result == promises.is_claimed_apart(self, object)

  bag = @objects[object.carrier]
  @claims.any(lodged => lodged.holds(object) and not lodged.holds(bag))
}

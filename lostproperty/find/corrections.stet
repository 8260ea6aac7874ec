// Giving an object another category, and the rule and the deadlines that come with it.
part of find

// Gives an object another category, which has this rule. Returns the tags of what that unpacks.
internal fn Find.correct(
  edit self,
  tag: Tag,
  category: Name,
  rule: Rule,
  reports: [LossReport],
  on: Date,
) -> List<Tag> {
  proved require promises.are_numbered(reports)
  proved require tag.find == @number

  claim if promises.has_every_match(old self, reports) { promises.has_every_match(self, reports) }
  claim if promises.has_no_false_match(old self, reports) {
    promises.has_no_false_match(self, reports)
  }

  claim if entries.may_correct(old self, tag, category, rule, on) {
    succeeds or fails Refusal.past_end_of_calendar
  } else {
    fails
  }

  claim if fails Refusal.past_end_of_calendar {
    entries.is_too_late_to_correct(old self, tag, rule, on)
  }

  claim if succeeds { entries.corrects(old self, self, tag, category, rule, on) }
  claim if succeeds { entries.repacks(old @objects, @objects, tag.position, rule) }
  claim if succeeds {
    result == entries.coming_out(old @objects, tag.position, rule)
  }

  claim if succeeds { entries.ends_matches_of(old @matches, @matches, tag, on) }
  claim if succeeds { @last_entry_on == on }
  claim promises.keeps_cover(old self, self) and promises.waits_for_police(old self, self)
  claim promises.owes_police(old self, self)
  claim every at in old @matches.size..@matches.size {
    promises.is_of_open_report(@matches[at], reports, @intake)
  }

  @check_date(on)
  object = @held(tag)
  if category == object.label.category { fail Refusal.same_category(tag, category) }
  if object.rule.personal_information and not rule.personal_information {
    fail Refusal.loses_protection(tag, category)
  }

  var corrected = @under_rule(object, rule, on)
  corrected.label.category = category
  corrected.corrections.push(Correction { on, earlier_category: object.label.category })

  change = RuleChange { position: tag.position, rule }
  taken_out = change.taken_out(@objects)
  objects = @repacked(corrected, change)

  ended = @matches.filter(pair => pair.is_open_for_object(tag))
  @objects = with_time_for_matches(objects, ended, on)
  rematch(edit @matches, reports, @intake, corrected, on)
  @last_entry_on = on
  taken_out
}

// Returns the objects with the corrected one in its place, and packed as they are after that.
fn Find.repacked(self, corrected: Object, change: RuleChange) -> List<Object> {
  proved require @objects.get(change.position) is some(was)
    and was.outcome is none
    and corrected == Object {
      ..was,
      label: corrected.label,
      rule: corrected.rule,
      deadlines: corrected.deadlines,
      corrections: corrected.corrections,
      visits_from: corrected.visits_from,
    }
    and if promises.has_same_periods(change.rule, was.rule) {
      promises.travels_alike(corrected, was)
    }

  claim result.size == @objects.size and every at, object in result {
    source = if at == change.position { corrected } else { @objects[at] }
    object == Object { ..source, carrier: object.carrier } and object.carrier <= at
  }

  claim every at, object in @objects { object.outcome is none or result[at] == object }
  claim entries.repacks(@objects, result, change.position, change.rule)
  claim every object in result {
    bag = result[object.carrier]
    bag.carrier == object.carrier
      and bag.outcome == object.outcome
      and promises.travels_alike(object, bag)
  }

  claim every object in result { promises.is_nested(object, result) }

  carriers = change.carriers(self)
  @objects.map(object => {
    at = object.tag.position
    source = if at == change.position { corrected } else { object }
    Object { ..source, carrier: carriers[at] }
  })
}

// Returns an object with another rule, whose periods run from the day of the find. Neither its
// owner nor its finder loses any time that they had.
fn Find.under_rule(self, object: Object, rule: Rule, on: Date) -> Object {
  proved require object.outcome is none

  spec expected = entries.under_rule(self, object, rule, on)

  claim if succeeds {
    expected == result
  } else {
    fails Refusal.past_end_of_calendar and expected is none
  }

  claim if succeeds {
    result == Object {
      ..object,
      rule: result.rule,
      deadlines: result.deadlines,
      visits_from: result.visits_from,
    }
      and result.rule == Rule { ..rule, finder_period: result.rule.finder_period }
      and promises.keeps_time(object, result)
      and if promises.has_same_periods(rule, object.rule) { promises.travels_alike(result, object) }
  }

  claim if succeeds {
    is_newly_sent = object.deadlines.police is none and result.deadlines.police is not none
    result.visits_from == if is_newly_sent { object.trail.size - 1 } else { object.visits_from }
      and if (promises.skips_police(object) or is_newly_sent)
          and not promises.skips_police(result) {
            promises.has_time_from(result, on)
          }
  }

  var changed = Object { ..object, rule }
  if rule.finder_period is none and not rule.personal_information {
    changed.rule.finder_period = object.rule.finder_period
  }

  if changed.rule.has_periods_of(object.rule) { return changed }

  plain = rule.deadlines(@intake.on) else fail Refusal.past_end_of_calendar
  changed.deadlines = Deadlines {
    ..plain,
    owner: max(plain.owner, object.deadlines.owner),
    finder: object.deadlines.finder else plain.finder,
  }

  // On an earlier visit, the police didn't know what it was. Only where it is now counts.
  is_newly_sent = object.deadlines.police is none and plain.police is not none
  if is_newly_sent { changed.visits_from = object.trail.size - 1 }

  spec kept = changed.deadlines
  reaches_police = counts_as_reaching_police(police_visit(object), police_visit(changed))
  if reaches_police {
    changed = after_reaching_police(changed, on)
  } else {
    changed = with_full_finder_period(changed, changed.deadlines.owner)
  }

  // Without these steps, the claim on the result needs a long search.
  spec is_like_handover = (promises.skips_police(object) and plain.police is none)
    or (is_newly_sent and promises.place_of(object) is :police)
  spec owner = if is_like_handover { max(kept.owner, on) } else { kept.owner }
  prove reaches_police == is_like_handover
  prove if changed.rule.finder_period is some(period) {
    entries.with_period_after(Deadlines { ..kept, owner }, period, owner) == changed.deadlines
  } else {
    changed.deadlines == Deadlines { ..kept, owner }
  }

  @after_past_holds(changed)
}

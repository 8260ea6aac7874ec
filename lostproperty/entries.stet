// The terms in which each kind of entry is claimed: when it's allowed, and what it records. As in
// promises.stet, `was` and `now` are a find before and after, and no unproved helper is shared with
// the code.
import time { Date }
import ./find { Find, Intake }
import ./loss_report { Loss, LossReport }
import ./matching { Match, MatchStatus, Scope }
import ./object { Arrival, Correction, Ending, Label, Object, Outcome, Place }
import ./owner_claim { ClaimStatus, OwnerClaim }
import ./period { Period }
import ./promises
import ./rules { Deadlines, Name, Rule, Rules }
import ./tag { ClaimId, ReportId, Tag }

spec fn is_held(find: Find, tag: Tag) -> Bool {
  tag.position < find.objects.size and find.objects[tag.position].outcome is none
}

spec fn is_loose(find: Find, tag: Tag) -> Bool {
  is_held(find, tag) and find.objects[tag.position].carrier == tag.position
}

spec fn is_within(object: Object, tag: Tag) -> Bool {
  object.tag.position == tag.position or object.found_in.has(tag.position)
}

// A new find is one loose object at its station, with the deadlines that its rule sets.
internal spec fn is_new_find(find: Find, label: Label, intake: Intake, rule: Rule) -> Bool {
  [object] = find.objects else return false
  find.intake == intake
    and find.last_entry_on == intake.on
    and find.claims.size == 0
    and rule.sets(object.deadlines, intake.on)
    and object == Object {
      tag: Tag { find: find.number },
      label,
      rule,
      deadlines: object.deadlines,
      trail: [Arrival { on: intake.on, place: :station(intake.station) }],
      carrier: 0,
    }
}

internal spec fn may_log_content(find: Find, bag: Tag, on: Date) -> Bool {
  find.last_entry_on <= on and is_held(find, bag)
}

// The rule for contents of a find that was logged under `first`, or none if they're to be refused.
internal spec fn rule_of_content(first: Rules, today: Rules, category: Name) -> Rule? {
  current = try today.categories.get(category)
  as_protected(first.categories.get(category) else current, current)
}

// One object is added where its bag is, and it stays packed exactly if the two have the same rule.
internal spec fn logs_content(
  was: Find,
  now: Find,
  bag_tag: Tag,
  label: Label,
  rule: Rule,
  on: Date,
) -> Bool {
  position = was.objects.size
  bag = was.objects.get(bag_tag.position) else return false
  content = now.objects.get(position) else return false

  now.objects == was.objects + [content]
    and content.label == label
    and content.rule == rule
    and content.is_waived == bag.is_waived
    and content.found_in == bag.found_in + [bag_tag.position]
    and if rule == bag.rule {
      content.carrier == bag.carrier and content.deadlines == bag.deadlines
    } else {
      content.carrier == position
        and content.trail == [Arrival { on, place: promises.place_of(bag) }]
        and has_own_deadlines(was, content, on)
    }
}

// What's taken out has the deadlines that its rule sets, but its finder's is after every hold. If
// it counts as handed over to the police, its owner's is no earlier than that.
spec fn has_own_deadlines(find: Find, content: Object, on: Date) -> Bool {
  plain = content.rule.deadlines(find.intake.on) else return false
  place = promises.place_of(content)
  owner = if plain.police is not none and place is :police {
    max(plain.owner, on)
  } else {
    plain.owner
  }

  day = held_until(find, plain, place, on)
    else return content.deadlines == Deadlines { ..plain, owner }
  content.deadlines
    == Deadlines { ..plain, owner, finder: extended(Object { ..content, deadlines: plain }, day) }
}

// Whether one of a new content's periods would end after the calendar does.
internal spec fn is_too_late_to_log(find: Find, bag_tag: Tag, rule: Rule, on: Date) -> Bool {
  plain = rule.deadlines(find.intake.on) else return true
  find.objects.get(bag_tag.position) is some(bag)
    and held_until(find, plain, promises.place_of(bag), on) is some(day)
    and rule.finder_period is some(period)
    and period.outlasts_calendar(max(day, plain.owner))
}

// The day that the last hold ended, for content that's noticed at this place.
internal spec fn held_until(find: Find, plain: Deadlines, place: Place, on: Date) -> Date? {
  opaque
  if plain.police is not none and place is :police { return on }
  checked_until(find, plain)
}

// The day that the last claim or match ended, unless the finder's time was over before them all.
internal spec fn checked_until(find: Find, deadlines: Deadlines) -> Date? {
  opaque
  last_day = try deadlines.finder
  was_over = every lodged in find.claims { last_day < lodged.lodged_on }
    and every pair in find.matches { last_day < pair.claim_on }
  if was_over { return none }

  by_claims = last_decided_on(find.claims)
  by_matches = last_dismissed_on(find.matches)
  if (by_claims, by_matches) is (some(first), some(second)) { return max(first, second) }
  by_claims else by_matches
}

internal spec fn last_decided_on(claims: [OwnerClaim]) -> Date? {
  opaque
  decided = claims.filter(lodged => lodged.status is not :pending)
  decided.map(lodged => promises.last_changed_on(lodged)).max()
}

// A match that ended unconfirmed counts as a claim that was dismissed then, or on its own date.
internal spec fn last_dismissed_on(matches: [Match]) -> Date? {
  opaque
  days = matches.filter_map(pair => {
    if pair.status is :ruled_out(on) | :lapsed(on) { max(pair.claim_on, on) } else { none }
  })

  days.max()
}

internal spec fn may_unpack(find: Find, tag: Tag, on: Date) -> Bool {
  find.last_entry_on <= on and is_held(find, tag) and not is_loose(find, tag)
}

// The object becomes the bag of whatever was found in it and is still packed with it.
internal spec fn unpacks(was: Find, now: Find, tag: Tag) -> Bool {
  taken = was.objects.get(tag.position) else return false
  now.objects.size == was.objects.size and every at, object in was.objects {
    comes_out = is_within(object, tag) and object.carrier == taken.carrier
    now.objects[at] == if comes_out { Object { ..object, carrier: tag.position } } else { object }
  }
}

internal spec fn may_correct(find: Find, tag: Tag, category: Name, rule: Rule, on: Date) -> Bool {
  object = find.objects.get(tag.position) else return false
  find.last_entry_on <= on
    and object.outcome is none
    and object.label.category != category
    and (rule.personal_information or not object.rule.personal_information)
}

// The object gets its category, its rule and a record of the change. All else stays as it is, apart
// from packing, and the finder's time for the matches that this ends.
internal spec fn corrects(
  was: Find,
  now: Find,
  tag: Tag,
  category: Name,
  rule: Rule,
  on: Date,
) -> Bool {
  ended = was.matches.filter(pair => pair.status is :open and pair.tag == tag)
  now.objects.size == was.objects.size and every at, object in was.objects {
    later = now.objects[at]
    if at == tag.position {
      correction = Correction { on, earlier_category: object.label.category }
      label = Label { ..object.label, category }
      later.corrections == object.corrections + [correction]
        and under_rule(was, object, rule, on) is some(changed)
        and later == after_matches(
          Object { ..changed, label, corrections: later.corrections, carrier: later.carrier },
          ended,
          on,
        )
    } else {
      later == after_matches(Object { ..object, carrier: later.carrier }, ended, on)
    }
  }
}

// An object with the rule and the deadlines that a correction gives it, or none if the calendar has
// no room for those.
internal spec fn under_rule(find: Find, object: Object, given: Rule, on: Date) -> Object? {
  opaque
  kept_period = if given.personal_information { none } else { object.rule.finder_period }
  rule = Rule { ..given, finder_period: given.finder_period else kept_period }
  if promises.has_same_periods(rule, object.rule) { return Object { ..object, rule } }

  plain = try given.deadlines(find.intake.on)
  promised = max(object.deadlines.owner, plain.owner)
  is_newly_sent = object.deadlines.police is none and plain.police is not none
  is_like_handover = (promises.skips_police(object) and plain.police is none)
    or (is_newly_sent and promises.place_of(object) is :police)
  owner = if is_like_handover { max(promised, on) } else { promised }
  kept = Deadlines { ..plain, owner, finder: object.deadlines.finder else plain.finder }
  visits_from = if is_newly_sent { object.trail.size - 1 } else { object.visits_from }
  changed = Object { ..object, rule, deadlines: kept, visits_from }
  period = rule.finder_period else return changed

  unheld = try with_period_after(kept, period, owner)
  day = checked_until(find, unheld) else return Object { ..changed, deadlines: unheld }
  Object { ..changed, deadlines: try with_period_after(unheld, period, max(day, owner)) }
}

internal spec fn with_period_after(deadlines: Deadlines, period: Period, day: Date) -> Deadlines? {
  promised = deadlines.finder else return deadlines
  Deadlines { ..deadlines, finder: max(promised, try period.last_day_after(day)) }
}

// Whether the calendar has no room for the new periods, or maybe for the finder's after a match.
internal spec fn is_too_late_to_correct(find: Find, tag: Tag, rule: Rule, on: Date) -> Bool {
  object = find.objects.get(tag.position) else return false
  changed = under_rule(find, object, rule, on) else return true
  is_too_late_to_end_matches(find, on) or any pair in find.matches {
    pair.status is :open and has_no_room_after(changed, max(on, pair.claim_on))
  }
}

// Just what has to come out is unpacked. The rest travels with what it's directly in.
internal spec fn repacks(was: [Object], now: [Object], corrected: Size, rule: Rule) -> Bool {
  every at, object in was {
    now.get(at) is some(later) and match stays_in(was, object, corrected, rule) {
      some(outer) => now.get(outer)?.carrier == later.carrier
      none => later.carrier == at
    }
  }
}

internal spec fn coming_out(objects: [Object], corrected: Size, rule: Rule) -> [Tag] {
  opaque
  objects
    .filter(object => must_come_out(objects, object, corrected, rule))
    .map(object => object.tag)
}

internal spec fn must_come_out(
  objects: [Object],
  object: Object,
  corrected: Size,
  rule: Rule,
) -> Bool {
  outer = object.found_in.last() else return false
  object.carrier != object.tag.position
    and if object.tag.position == corrected {
      objects.get(outer)?.rule != rule
    } else {
      outer == corrected and object.rule != rule
    }
}

// The position of what an object is directly packed in after a correction, or none if it's loose.
internal spec fn stays_in(objects: [Object], object: Object, corrected: Size, rule: Rule) -> Size? {
  opaque
  is_out = object.carrier == object.tag.position or must_come_out(objects, object, corrected, rule)
  if is_out { none } else { object.found_in.last() }
}

// The object's open matches lapse on that day, and no others. Any new ones are its own, and open.
internal spec fn ends_matches_of(was: [Match], now: [Match], tag: Tag, on: Date) -> Bool {
  was.size <= now.size and every at, later in now {
    if was.get(at) is some(pair) {
      is_ended = pair.status is :open and pair.tag == tag
      later == if is_ended { Match { ..pair, status: :lapsed(on) } } else { pair }
    } else {
      later.status is :open and later.tag == tag
    }
  }
}

internal spec fn may_transfer(find: Find, rules: Rules, tag: Tag, to: Place, on: Date) -> Bool {
  may_move(find, tag, to, on) and if to is :station(name) { rules.stations.has(name) }
}

internal spec fn may_move(find: Find, tag: Tag, to: Place, on: Date) -> Bool {
  find.last_entry_on <= on
    and is_loose(find, tag)
    and promises.place_of(find.objects[tag.position]) != to
}

// The object and what's packed in it each get one more arrival. All else stays as it is, apart
// from the deadlines that `makes_up_for_police` gives.
internal spec fn transfers(was: Find, now: Find, tag: Tag, to: Place, on: Date) -> Bool {
  now.objects.size == was.objects.size and every at, object in was.objects {
    moved = now.objects[at]
    longer = object.trail + [Arrival { on, place: to }]
    moved.trail == if object.carrier == tag.position { longer } else { object.trail }
      and moved == Object { ..object, trail: moved.trail, deadlines: moved.deadlines }
  }
}

internal spec fn may_waive(find: Find, tag: Tag, on: Date) -> Bool {
  find.last_entry_on <= on and is_held(find, tag) and find.intake.finder is not none
}

// A waiver reaches all that was found in the object and is still held, and nothing else.
internal spec fn waives(was: Find, now: Find, tag: Tag) -> Bool {
  now.objects.size == was.objects.size and every at, object in was.objects {
    is_reached = is_within(object, tag) and object.outcome is none
    now.objects[at] == if is_reached { Object { ..object, is_waived: true } } else { object }
  }
}

internal spec fn may_lodge(find: Find, tag: Tag, on: Date) -> Bool {
  object = find.objects.get(tag.position) else return false
  object.outcome is none
    and find.intake.on <= on
    and (on <= object.deadlines.owner or promises.skips_police(object))
}

// A pending claim is added under the next number, and no object changes.
internal spec fn lodges(
  was: Find,
  now: Find,
  id: ClaimId,
  tag: Tag,
  claimant: Name,
  on: Date,
) -> Bool {
  id.find == was.number
    and id.number == was.claims.size + 1
    and now.claims
      == was.claims + [OwnerClaim { id, tag, claimant, lodged_on: on, status: :pending }]
    and now.objects == was.objects
}

// Only a pending claim can be upheld, and only if no other claim on its object is.
internal spec fn may_uphold(find: Find, id: ClaimId, on: Date) -> Bool {
  find.last_entry_on <= on
    and find.claims.get(id.number - 1) is some(lodged)
    and lodged.status is :pending
    and every other in find.claims { other.tag != lodged.tag or other.status is not :upheld(_) }
}

internal spec fn may_dismiss(find: Find, id: ClaimId, on: Date) -> Bool {
  find.last_entry_on <= on
    and find.claims.get(id.number - 1) is some(lodged)
    and lodged.status is not :dismissed(_)
}

// The named claim gets this status, and keeps any day on which it was upheld. Nothing else about
// any claim changes.
internal spec fn decides(was: Find, now: Find, id: ClaimId, status: ClaimStatus) -> Bool {
  now.claims.size == was.claims.size and every at, lodged in was.claims {
    was_upheld_on = promises.verified_on(lodged) else lodged.was_upheld_on
    decided = OwnerClaim { ..lodged, status, was_upheld_on }
    now.claims[at] == if at == id.number - 1 { decided } else { lodged }
  }
}

// An owner and a finder are given more time for just what first reaches the police, if its rule
// sends it there. The finder is then given time for any matches that this ends.
internal spec fn makes_up_for_police(was: Find, now: Find, tag: Tag, to: Place, on: Date) -> Bool {
  every at, object in was.objects {
    moved = with_time_for_police(object, tag, to, on)
    now.objects.get(at) is some(later)
      and later == after_matches(
        Object { ..moved, trail: later.trail },
        lapsing(was.matches, now.objects),
        on,
      )
  }
}

internal spec fn with_time_for_police(object: Object, tag: Tag, to: Place, on: Date) -> Object {
  owner = owner_deadline_after_transfer(object, tag, to, on)
  finder = finder_deadline_after_transfer(object, tag, to, on)
  Object { ..object, deadlines: Deadlines { ..object.deadlines, owner, finder } }
}

spec fn is_handed_over(object: Object, tag: Tag, to: Place) -> Bool {
  object.carrier == tag.position and to is :police and promises.skips_police(object)
}

spec fn owner_deadline_after_transfer(object: Object, tag: Tag, to: Place, on: Date) -> Date {
  last_day = object.deadlines.owner
  if is_handed_over(object, tag, to) { max(last_day, on) } else { last_day }
}

spec fn finder_deadline_after_transfer(object: Object, tag: Tag, to: Place, on: Date) -> Date? {
  if is_handed_over(object, tag, to) { extended(object, on) } else { object.deadlines.finder }
}

// A finder is given more time for just what the claim held, unless their time was over before it.
// Nothing else about any object changes.
internal spec fn makes_up_for_claim(was: Find, now: Find, id: ClaimId, on: Date) -> Bool {
  lodged = was.claims.get(id.number - 1) else return false
  now.objects.size == was.objects.size and every at, object in was.objects {
    later = now.objects[at]
    was_waiting = object.outcome is none
      and (lodged.status is :pending or promises.is_upheld_for(lodged, object))
      and object.deadlines.finder is some(last_day)
      and lodged.lodged_on <= last_day
    later == Object { ..object, deadlines: later.deadlines }
      and later.deadlines.finder
        == if was_waiting { extended(object, on) } else { object.deadlines.finder }
  }
}

// The finder's last day, once they have a whole period after both this day and the owner's last.
internal spec fn extended(object: Object, day: Date) -> Date? {
  opaque
  period = object.rule.finder_period else return object.deadlines.finder
  max(try object.deadlines.finder, try period.last_day_after(max(day, object.deadlines.owner)))
}

// Whether the calendar has no room for a whole finder's period after this day.
internal spec fn is_too_late_to_extend(find: Find, day: Date) -> Bool {
  any object in find.objects { has_no_room_after(object, day) }
}

internal spec fn has_no_room_after(object: Object, day: Date) -> Bool {
  object.rule.finder_period is some(period)
    and period.outlasts_calendar(max(day, object.deadlines.owner))
}

// The object and all that's packed in it have to stand alike, under the same claims, in a way that
// allows this ending. `Find.standing` and `Standing.recipient` have their own claims.
internal spec fn may_end(find: Find, tag: Tag, ending: Ending, on: Date) -> Bool {
  find.last_entry_on <= on
    and is_loose(find, tag)
    and find.standing(find.objects[tag.position], on).recipient(ending) is some(to)
    and stand_alike(find, tag, ending, to, on)
}

internal spec fn stand_alike(find: Find, bag: Tag, ending: Ending, to: Name, on: Date) -> Bool {
  opaque
  every object in find.objects {
    if object.carrier == bag.position {
      find.standing(object, on).recipient(ending) == to
        and not promises.is_claimed_apart(find, object)
    }
  }
}

// The object and what's packed in it end as staff said, on that day. Nothing else does, but the
// finder is given time for any matches that this ends.
internal spec fn ends(was: Find, now: Find, tag: Tag, ending: Ending, on: Date) -> Bool {
  now.objects.size == was.objects.size and every at, object in was.objects {
    if object.carrier == tag.position {
      now.objects[at].outcome is some(outcome)
        and now.objects[at] == Object { ..object, outcome: Outcome { ending, to: outcome.to, on } }
    } else {
      now.objects[at] == after_matches(object, lapsing(was.matches, now.objects), on)
    }
  }
}

// The open matches whose claims would be refused, once an entry has left these objects.
internal spec fn lapsing(matches: [Match], objects: [Object]) -> [Match] {
  matches.filter(pair => is_undone(pair, objects))
}

spec fn is_undone(pair: Match, objects: [Object]) -> Bool {
  pair.status is :open
    and objects.get(pair.tag.position) is some(object)
    and not promises.is_claimable(object, pair.claim_on)
}

// Just those matches lapse, on the day of the entry.
internal spec fn lapses(was: [Match], now: [Match], objects: [Object], on: Date) -> Bool {
  now.size == was.size and every at, pair in was {
    now[at] == if is_undone(pair, objects) { Match { ..pair, status: :lapsed(on) } } else { pair }
  }
}

internal spec fn makes_up_for_matches(
  was: [Object],
  now: [Object],
  ended: [Match],
  on: Date,
) -> Bool {
  now.size == was.size and every at, object in was { now[at] == after_matches(object, ended, on) }
}

spec fn after_matches(object: Object, ended: [Match], on: Date) -> Object {
  finder = finder_deadline_after_matches(object, ended, on)
  Object { ..object, deadlines: Deadlines { ..object.deadlines, finder } }
}

// A finder has a whole period after an entry that ends these matches, and after their claims'
// dates, unless their time was over before all of those.
spec fn finder_deadline_after_matches(object: Object, ended: [Match], on: Date) -> Date? {
  opaque

  claim promises.is_no_earlier(result, object.deadlines.finder)
  claim if object.outcome is not none { result == object.deadlines.finder }

  last_day = try object.deadlines.finder
  latest_claim = ended.map(pair => pair.claim_on).max() else return last_day
  was_waiting = object.outcome is none and any pair in ended { pair.claim_on <= last_day }
  if not was_waiting { return last_day }
  extended(object, max(on, latest_claim)) else last_day  // If it's none, the entry is refused.
}

// Whether the calendar may have no room for that period.
internal spec fn is_too_late_to_end_matches(find: Find, on: Date) -> Bool {
  any pair in find.matches {
    pair.status is :open and is_too_late_to_extend(find, max(on, pair.claim_on))
  }
}

internal spec fn may_look_for(loss: Loss, rules: Rules, on: Date) -> Bool {
  rules.categories.has(loss.category)
    and loss.on <= on
    and if loss.station is some(name) { rules.stations.has(name) }
}

internal spec fn may_act_on(reports: [LossReport], id: ReportId, on: Date) -> Bool {
  reports.get(id.number - 1) is some(report) and report.closed_on is none and report.on <= on
}

internal spec fn may_check(find: Find, id: ReportId, tag: Tag, on: Date) -> Bool {
  find.last_entry_on <= on and promises.is_open_match(find, id, tag)
}

// The reporter's claim is added with the later of the two dates, and just that match is confirmed.
internal spec fn confirms(
  was: Find,
  now: Find,
  id: ClaimId,
  report: LossReport,
  tag: Tag,
  on: Date,
) -> Bool {
  lodges(was, now, id, tag, report.reporter.name, max(report.on, was.intake.on))
    and checks(was, now, report.id, :only(tag), :confirmed(on))
}

// Just the report's open matches in this scope are ruled out, and the finder is given time for
// them.
internal spec fn rules_out(was: Find, now: Find, id: ReportId, scope: Scope, on: Date) -> Bool {
  ended = was.matches.filter(pair => is_named(pair, id, scope))
  checks(was, now, id, scope, :ruled_out(on))
    and makes_up_for_matches(was.objects, now.objects, ended, on)
    and now.number == was.number
    and now.intake == was.intake
    and now.claims == was.claims
    and now.last_entry_on == on
}

spec fn checks(was: Find, now: Find, id: ReportId, scope: Scope, status: MatchStatus) -> Bool {
  now.matches.size == was.matches.size and every at, pair in was.matches {
    now.matches[at] == if is_named(pair, id, scope) { Match { ..pair, status } } else { pair }
  }
}

spec fn is_named(pair: Match, id: ReportId, scope: Scope) -> Bool {
  pair.status is :open and pair.report == id and if scope is :only(named) { pair.tag == named }
}

internal spec fn may_close(find: Find, id: ReportId, on: Date) -> Bool {
  find.last_entry_on <= on or every pair in find.matches { not is_named(pair, id, :whole_find) }
}

// Closing a report is an entry in just the finds that it matches.
internal spec fn closes(was: Find, now: Find, id: ReportId, on: Date) -> Bool {
  is_matched = any pair in was.matches { is_named(pair, id, :whole_find) }
  if is_matched { rules_out(was, now, id, :whole_find, on) } else { now == was }
}

// New rules change only the mark and the route of what's held in a category that they call
// personal.
internal spec fn adopts(was: Find, now: Find, rules: Rules) -> Bool {
  now.last_entry_on == was.last_entry_on
    and now.objects.size == was.objects.size
    and every at, object in was.objects {
      rule = as_protected(object.rule, rules.categories.get(object.label.category))
      now.objects[at] == if object.outcome is none { Object { ..object, rule } } else { object }
    }
}

spec fn as_protected(earlier: Rule, current: Rule?) -> Rule {
  if current is some(rule) and rule.personal_information {
    promises.made_personal(earlier, rule.disposal_route)
  } else {
    earlier
  }
}

// A search of all stations that would list an object under the earlier rules still would.
internal spec fn stays_in_reach(was: Find, now: Find, earlier: Rules, rules: Rules) -> Bool {
  every loss: Loss, day: Date {
    if loss.station is none and may_look_for(loss, earlier, day) {
      every at, object in was.objects {
        if promises.fits(loss, was.intake, object) {
          may_look_for(loss, rules, day)
            and now.objects.get(at) is some(later)
            and promises.fits(loss, now.intake, later)
        }
      }
    }
  }
}

internal spec fn is_stranded(object: Object, rules: Rules) -> Bool {
  object.outcome is none
    and promises.place_of(object) is :station(name)
    and not rules.stations.has(name)
}

internal spec fn drops_used_category(
  finds: [Find],
  reports: [LossReport],
  today: Rules,
  rules: Rules,
) -> Bool {
  hides_object = any find in finds {
    any object in find.objects {
      object.outcome is none and is_dropped(object.label.category, today, rules)
    }
  }

  hides_object or any report in reports {
    report.closed_on is none and is_dropped(report.loss.category, today, rules)
  }
}

spec fn is_dropped(category: Name, today: Rules, rules: Rules) -> Bool {
  today.categories.has(category) and not rules.categories.has(category)
}

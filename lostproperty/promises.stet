// The terms in which the library's rules are claimed. `was` and `now` are a find before and after
// an entry. These read the records directly, and share only `has_words` with the code that they
// judge.
import time { Date, epoch_day }
import ./duty { Duty, Task }
import ./find { Find, Intake }
import ./loss_report { Loss, LossReport }
import ./matching { Match }
import ./object { Ending, Object, Outcome, Place }
import ./owner_claim { OwnerClaim }
import ./rules { Name, Rule, Rules }
import ./standing { Standing }
import ./tag { ReportId, Tag }
import ./words { has_words }

// **One location and at most one final outcome**

// No object is dropped, turns into another, or loses any of its trail or of its owner's or its
// finder's time. One that has an outcome never changes.
internal spec fn keeps_records(was: Find, now: Find) -> Bool {
  was.objects.size <= now.objects.size
    and now.intake == was.intake
    and was.claims.size <= now.claims.size
    and every at, object in now.objects {
      if at < was.objects.size {
        is_same_object(was.objects[at], object)
      } else {
        object.outcome is none
      }
    }
}

spec fn is_same_object(was: Object, now: Object) -> Bool {
  if was.outcome is not none { return now == was }

  now.tag == was.tag
    and now.label.description == was.label.description
    and now.found_in == was.found_in
    and keeps_time(was, now)
    and was.trail.size <= now.trail.size
    and now.trail[..was.trail.size] == was.trail
    and (now.is_waived or not was.is_waived)
}

internal spec fn place_of(object: Object) -> Place { object.trail[object.trail.size - 1].place }

// What's packed travels with what it's directly in, and is inside all that this is.
internal spec fn is_nested(object: Object, objects: [Object]) -> Bool {
  opaque
  if object.carrier == object.tag.position { return true }
  position = object.found_in.last() else return false
  objects.get(position) is some(outer)
    and object.carrier == outer.carrier
    and object.found_in[..object.found_in.size - 1] == outer.found_in
}

// Whether an object has been where its bag has, and is due wherever that is.
internal spec fn travels_alike(object: Object, bag: Object) -> Bool {
  object.trail == bag.trail
    and object.visits_from == bag.visits_from
    and has_same_periods(object.rule, bag.rule)
    and object.deadlines.central == bag.deadlines.central
    and object.deadlines.police == bag.deadlines.police
    and object.deadlines.owner == bag.deadlines.owner
}

// Whether two rules differ in nothing but the personal mark and the route.
internal spec fn has_same_periods(rule: Rule, other: Rule) -> Bool {
  opaque
  made_personal(rule, other.disposal_route) == made_personal(other, other.disposal_route)
}

// **Owners' claims**

// Nothing in the find gets an outcome while a claim is pending, or one that's dated before a claim
// was decided.
internal spec fn waits_for_claims(was: Find, now: Find) -> Bool {
  every at, object in was.objects {
    at < now.objects.size
      and if now.objects[at].outcome != object.outcome {
        now.objects[at].outcome is some(outcome)
          and every lodged in was.claims { is_decided_by(lodged, outcome.on) }
      }
  }
}

spec fn is_decided_by(lodged: OwnerClaim, day: Date) -> Bool {
  lodged.status is not :pending and last_changed_on(lodged) <= day
}

internal spec fn last_changed_on(lodged: OwnerClaim) -> Date {
  match lodged.status {
    :pending => lodged.lodged_on
    :upheld(on) | :dismissed(on) => on
  }
}

spec fn has_pending_claim(find: Find) -> Bool {
  any lodged in find.claims { lodged.status is :pending }
}

// A claim goes on covering what it did, even if it was only in time because the police were owed
// it.
internal spec fn keeps_cover(was: Find, now: Find) -> Bool {
  every at, object in was.objects {
    every lodged in was.claims {
      if is_for(lodged, object) { now.objects.get(at) is some(later) and is_for(lodged, later) }
    }
  }
}

// Whether a new claim of this date wouldn't be too late, and the object is still there to claim.
internal spec fn is_claimable(object: Object, on: Date) -> Bool {
  object.outcome is none and (on <= object.deadlines.owner or skips_police(object))
}

// Whether a claim covers an object, whatever was decided, and even if the object has gone.
internal spec fn is_for(lodged: OwnerClaim, object: Object) -> Bool {
  claimed = lodged.tag.position
  (lodged.lodged_on <= object.deadlines.owner or skips_police(object))
    and (claimed == object.tag.position or object.found_in.has(claimed))
}

// Whether it covers the object and is upheld now.
internal spec fn is_upheld_for(lodged: OwnerClaim, object: Object) -> Bool {
  lodged.status is :upheld(_) and is_for(lodged, object)
}

// Of the upheld claims that cover an object, the innermost names its owner. What's inside a bag has
// a later position than the bag.
spec fn is_owner(find: Find, object: Object, name: Name) -> Bool {
  any lodged in find.claims {
    is_upheld_for(lodged, object) and lodged.claimant == name and every other in find.claims {
      if is_upheld_for(other, object) { other.tag.position <= lodged.tag.position }
    }
  }
}

// Whether an upheld claim covers an object, but not the bag that it would leave in. Names don't
// come into it, since two claimants may share one.
internal spec fn is_claimed_apart(find: Find, object: Object) -> Bool {
  find.objects.get(object.carrier) is some(bag) and any lodged in find.claims {
    is_upheld_for(lodged, object) and not is_upheld_for(lodged, bag)
  }
}

// **Personal information**

// What's marked as personal information stays so, and isn't released.
internal spec fn keeps_from_finder(was: Find, now: Find) -> Bool {
  every at, object in was.objects {
    if object.rule.personal_information {
      now.objects.get(at) is some(later)
        and later.rule.personal_information
        and later.outcome?.ending != Ending.released
    }
  }
}

// Each new disposal in a category that these rules mark personal is by their route for it.
internal spec fn respects_personal_routes(was: Find, now: Find, rules: Rules) -> Bool {
  every at, object in was.objects {
    if object.outcome is none
        and now.objects.get(at)?.outcome is some(outcome)
        and rules.categories.get(object.label.category) is some(rule) {
      if rule.personal_information and outcome.ending is :disposed {
        outcome.to == rule.disposal_route
      }
    }
  }
}

// All that's held in a category that these rules call personal has the mark and their route.
internal spec fn protects_personal(find: Find, rules: Rules) -> Bool {
  every object in find.objects {
    if object.outcome is none and rules.categories.get(object.label.category) is some(rule) {
      if rule.personal_information {
        object.rule.personal_information and object.rule.disposal_route == rule.disposal_route
      }
    }
  }
}

internal spec fn made_personal(rule: Rule, route: Name) -> Rule {
  Rule { ..rule, personal_information: true, disposal_route: route }
}

// **Who has a right to an object**

// Each new outcome is one that the object's owner and finder can't complain of.
internal spec fn respects_rights(was: Find, now: Find) -> Bool {
  every at, object in was.objects {
    if object.outcome is none
        and at < now.objects.size
        and now.objects[at].outcome is some(outcome) {
      is_rightful(was, object, outcome) and not is_claimed_apart(was, object)
    }
  }
}

// Whether one object may have this outcome. It leaves pending claims to `waits_for_claims`.
internal spec fn is_rightful(find: Find, object: Object, outcome: Outcome) -> Bool {
  owner_has_right = outcome.on <= object.deadlines.owner
    or any lodged in find.claims { is_upheld_for(lodged, object) }
  finder_has_right = find.intake.finder is not none
    and not object.rule.personal_information
    and not object.is_waived
    and object.deadlines.finder is some(last_day)
    and outcome.on <= last_day
  is_unclaimed = not owner_has_right and not skips_police(object) and not has_open_match(find)

  match outcome.ending {
    :returned => is_owner(find, object, outcome.to)
    :released => is_unclaimed and finder_has_right and find.intake.finder == outcome.to
    :disposed => is_unclaimed and not finder_has_right and outcome.to == object.rule.disposal_route
  }
}

// Whether the object at this position and all that's packed in it may, with no claim pending.
internal spec fn is_rightful_for_bag(find: Find, bag: Size, outcome: Outcome) -> Bool {
  not has_pending_claim(find) and every object in find.objects {
    if object.carrier == bag { is_rightful(find, object, outcome) }
  }
}

// Whether one object may be released to its finder on this day, with no claim pending.
internal spec fn is_finders_on(find: Find, object: Object, on: Date) -> Bool {
  object.outcome is none
    and not has_pending_claim(find)
    and find.intake.finder is some(to)
    and is_rightful(find, object, Outcome { ending: :released, to, on })
}

// What staff are told about an object is so. No two of these cases can hold at once.
internal spec fn is_true_standing(
  find: Find,
  object: Object,
  on: Date,
  standing: Standing,
) -> Bool {
  is_free = object.outcome is none and not has_pending_claim(find)
  is_unclaimed = is_free and every lodged in find.claims { not is_upheld_for(lodged, object) }
  is_unasked = is_unclaimed and not has_open_match(find)

  match standing {
    :ended(outcome) => object.outcome == outcome
    :claim_pending(id) => object.outcome is none
      and any lodged in find.claims { lodged.id == id and lodged.status is :pending }
    :match_pending(id) => is_unclaimed
      and any pair in find.matches { pair.status is :open and pair.report == id }
      and every pair in find.matches { pair.status is not :open or id.number <= pair.report.number }
    :awaiting_owner(until) => is_unasked and until == object.deadlines.owner and on <= until
    :awaiting_police => is_unasked and object.deadlines.owner < on and skips_police(object)
    :owner_may_collect(owner) => is_free and is_owner(find, object, owner)
    :finder_may_collect(to, until) => is_free
      and object.deadlines.finder == until
      and is_rightful(find, object, Outcome { ending: :released, to, on })
    :disposable(to) => is_free and is_rightful(find, object, Outcome { ending: :disposed, to, on })
  }
}

// **The time that an owner and a finder have**

// Neither deadline is earlier after an entry than before it, and a finder's period is lost only to
// personal information. This says nothing of whether any time is left.
internal spec fn keeps_time(was: Object, now: Object) -> Bool {
  was.deadlines.owner <= now.deadlines.owner
    and (was.deadlines.finder is none or is_no_earlier(now.deadlines.finder, was.deadlines.finder))
    and if was.rule.finder_period is not none {
      now.rule.finder_period is not none or now.rule.personal_information
    }
}

// The same for one deadline, except that if there was none, there's still none.
internal spec fn is_no_earlier(deadline: Date?, promised: Date?) -> Bool {
  first = promised else return deadline is none
  deadline is some(last_day) and first <= last_day
}

// The finder has at least one day that's after both this day and the owner's last. Unlike
// `keeps_time`, this looks at an object only as it is now.
internal spec fn has_day_after(object: Object, day: Date) -> Bool {
  object.deadlines.finder is some(last_day) and max(day, object.deadlines.owner) < last_day
}

// This adds the owner, who still has this day. The finder `has_day_after` it, if they have a
// period.
internal spec fn has_time_from(object: Object, day: Date) -> Bool {
  has_finder_period = object.rule.finder_period is not none and object.deadlines.finder is not none
  day <= object.deadlines.owner and if has_finder_period { has_day_after(object, day) }
}

// In a whole find, for all that's still held, a finder whose time wasn't over as
// the wait began `has_day_after` it. Only a correction to a personal category can leave them with
// no period at all.
internal spec fn leaves_a_day(
  was: [Object],
  now: [Object],
  began_on: Date,
  ended_on: Date,
) -> Bool {
  every at, object in was {
    had_time_left = object.rule.finder_period is not none
      and object.deadlines.finder is some(last_day)
      and began_on <= last_day
    if had_time_left and now.get(at) is some(later) and later.outcome is none {
      has_day_after(later, max(began_on, ended_on))
        or (later.rule.personal_information and later.rule.finder_period is none)
    }
  }
}

// **The police**

// Whether an object is meant for the police, and the part of its trail that counts doesn't show
// them.
internal spec fn skips_police(object: Object) -> Bool {
  object.deadlines.police is not none and every at, arrival in object.trail {
    at < object.visits_from or arrival.place is not :police
  }
}

// If an object's rule sends it to the police, and they hadn't had it under such a rule, then it's
// still owed to them unless they hold it now.
internal spec fn owes_police(was: Find, now: Find) -> Bool {
  every at, object in was.objects {
    was_unseen = object.deadlines.police is none or skips_police(object)
    if was_unseen and now.objects.get(at) is some(later) and later.deadlines.police is not none {
      skips_police(later) or place_of(later) is :police
    }
  }
}

// Whenever an entry settles what the police are owed, even as it makes that debt, the owner has the
// day of the entry and the finder has time after it. That goes for new contents, unless they're
// packed.
internal spec fn waits_for_police(was: Find, now: Find) -> Bool {
  every at, object in now.objects {
    was_owed = if at < was.objects.size {
      earlier = was.objects[at]
      skips_police(earlier)
        or (earlier.deadlines.police is none and object.deadlines.police is not none)
    } else {
      object.deadlines.police is not none and object.carrier == at
    }

    if was_owed and not skips_police(object) { has_time_from(object, now.last_entry_on) }
  }
}

// **Waiting for a match to be checked**

// Nothing in the find is released or disposed of while a match is open, or on a day before one
// ended.
internal spec fn waits_for_checks(was: Find, now: Find) -> Bool {
  every at, object in was.objects {
    if object.outcome is none and now.objects.get(at)?.outcome is some(outcome) {
      outcome.ending is :returned or every pair in was.matches { is_ended_by(pair, outcome.on) }
    }
  }
}

// A match either becomes a pending claim of its date, or leaves the finder a day to collect on.
internal spec fn spares_finder(was: Find, now: Find) -> Bool {
  every at, pair in was.matches {
    if pair.status is :open and now.matches.get(at) is some(later) {
      match later.status {
        :open => true
        :confirmed(_) => now.claims.last() is some(lodged)
          and lodged.status is :pending
          and lodged.lodged_on == pair.claim_on
        :ruled_out(_) | :lapsed(_) =>
          leaves_a_day(was.objects, now.objects, pair.claim_on, now.last_entry_on)
      }
    }
  }
}

// A match keeps its record. It can only end, and only once.
internal spec fn keeps_matches(was: Find, now: Find) -> Bool {
  was.matches.size <= now.matches.size and every at, pair in was.matches {
    later = now.matches[at]
    later == if pair.status is :open { Match { ..pair, status: later.status } } else { pair }
  }
}

internal spec fn is_ended_by(pair: Match, day: Date) -> Bool {
  match pair.status {
    :open => false
    :confirmed(on) | :ruled_out(on) | :lapsed(on) => on <= day
  }
}

// Whether any report matches anything in the find.
internal spec fn has_open_match(find: Find) -> Bool {
  any pair in find.matches { pair.status is :open }
}

// Whether this report matches this object.
internal spec fn is_open_match(find: Find, id: ReportId, tag: Tag) -> Bool {
  any pair in find.matches {
    pair.status is :open and pair.report == id and pair.tag == tag
  }
}

// **Which matches are the true ones**

// Whether a search for this loss lists an object, however late it is to claim it.
internal spec fn fits(loss: Loss, intake: Intake, object: Object) -> Bool {
  object.outcome is none
    and object.label.category == loss.category
    and epoch_day(loss.on) <= epoch_day(intake.on) <= epoch_day(loss.on) + 14
    and (loss.station else intake.station) == intake.station
    and is_described(object.label.description, loss.words)
}

// The test of the words is the code's own, and is only tested.
spec fn is_described(description: Str, words: Str) -> Bool {
  opaque
  has_words(description, words)
}

// Whether a report matches an object, unless staff have checked that pair.
internal spec fn could_match(report: LossReport, intake: Intake, object: Object) -> Bool {
  report.closed_on is none
    and fits(report.loss, intake, object)
    and is_claimable(object, max(report.on, intake.on))
}

// Each pair that could match is recorded, as open or as checked.
internal spec fn has_every_match(find: Find, reports: [LossReport]) -> Bool {
  every report in reports {
    every object in find.objects {
      if could_match(report, find.intake, object) {
        is_recorded(find.matches, report.id, object.tag)
      }
    }
  }
}

// Whether a pair is open or was checked. One that lapsed doesn't count.
internal spec fn is_recorded(matches: [Match], id: ReportId, tag: Tag) -> Bool {
  any pair in matches {
    pair.report == id and pair.tag == tag and pair.status is not :lapsed(_)
  }
}

// Each open match is one that could match.
internal spec fn has_no_false_match(find: Find, reports: [LossReport]) -> Bool {
  every pair in find.matches {
    if pair.status is :open {
      reports.get(pair.report.number - 1) is some(report)
        and find.objects.get(pair.tag.position) is some(object)
        and could_match(report, find.intake, object)
    }
  }
}

// A pair is only recorded again after it has lapsed.
internal spec fn are_distinct(matches: [Match]) -> Bool {
  every at, pair in matches {
    every earlier in 0..at {
      matches[earlier].report != pair.report
        or matches[earlier].tag != pair.tag
        or matches[earlier].status is :lapsed(_)
    }
  }
}

internal spec fn is_of_open_report(pair: Match, reports: [LossReport], intake: Intake) -> Bool {
  reports.get(pair.report.number - 1) is some(report)
    and report.closed_on is none
    and pair.claim_on == max(report.on, intake.on)
}

internal spec fn are_numbered(reports: [LossReport]) -> Bool {
  every at, report in reports { report.id.number == at + 1 }
}

// **The past**

// No arrival, outcome or decision is dated before an entry that was already there.
internal spec fn keeps_date_order(was: Find, now: Find) -> Bool {
  was.last_entry_on <= now.last_entry_on
    and every at, object in was.objects {
      now.objects.get(at) is some(later) and adds_nothing_before(object, later, was.last_entry_on)
    }
    and every at, lodged in was.claims {
      now.claims.get(at) is some(later)
        and (later == lodged or was.last_entry_on <= last_changed_on(later))
    }
}

spec fn adds_nothing_before(was: Object, now: Object, day: Date) -> Bool {
  every at in was.trail.size..now.trail.size { day <= now.trail[at].on }
    and every at in was.corrections.size..now.corrections.size { day <= now.corrections[at].on }
    and if was.outcome is none and now.outcome is some(outcome) { day <= outcome.on }
}

// Nothing in an object's record is dated after this day.
internal spec fn is_logged_by(object: Object, day: Date) -> Bool {
  every arrival in object.trail { arrival.on <= day }
    and every correction in object.corrections { correction.on <= day }
    and if object.outcome is some(outcome) { outcome.on <= day }
}

// A claim that was upheld always shows that, with its day.
internal spec fn keeps_verifications(was: Find, now: Find) -> Bool {
  every at, lodged in was.claims {
    if verified_on(lodged) is some(day) {
      now.claims.get(at) is some(later) and verified_on(later) == day
    }
  }
}

internal spec fn verified_on(lodged: OwnerClaim) -> Date? {
  match lodged.status {
    :pending => none
    :upheld(on) => on
    :dismissed(_) => lodged.was_upheld_on
  }
}

// Each object keeps all of its corrections as they were.
internal spec fn keeps_corrections(was: Find, now: Find) -> Bool {
  every at, object in was.objects {
    now.objects.get(at) is some(later) and every index, correction in object.corrections {
      later.corrections.get(index) == correction
    }
  }
}

// Each object keeps its category and its periods, and only a late handover to the police moves its
// owner's deadline.
internal spec fn keeps_categories(was: Find, now: Find) -> Bool {
  every at, object in was.objects {
    now.objects.get(at) is some(later) and is_uncorrected(object, later)
  }
}

spec fn is_uncorrected(was: Object, now: Object) -> Bool {
  is_handed_over = skips_police(was) and not skips_police(now)
  owner_deadline = was.deadlines.owner

  now.label == was.label
    and now.corrections == was.corrections
    and now.visits_from == was.visits_from
    and now.deadlines.owner
      == if is_handed_over { max(owner_deadline, arrived_on(now)) } else { owner_deadline }
    and now.deadlines.central == was.deadlines.central
    and now.deadlines.police == was.deadlines.police
    and is_no_earlier(now.deadlines.finder, was.deadlines.finder)
    and (now.rule == was.rule or now.rule == made_personal(was.rule, now.rule.disposal_route))
}

spec fn arrived_on(object: Object) -> Date { object.trail[object.trail.size - 1].on }

// **The day's list**

// Whether an object should have left where it is by today, with no owner coming for it.
internal spec fn must_leave(find: Find, object: Object, today: Date) -> Bool {
  object.outcome is none
    and object.carrier == object.tag.position
    and (is_due_at_police(object, today) or is_due_at_central(object, today))
    and every lodged in find.claims { not is_upheld_for(lodged, object) }
}

// Whether the railway holds a loose object to which nobody has a right any more.
internal spec fn is_left_on_shelf(find: Find, object: Object, today: Date) -> Bool {
  object.carrier == object.tag.position
    and place_of(object) is not :police
    and is_true_standing(find, object, today, :disposable(object.rule.disposal_route))
}

internal spec fn is_due_at_police(object: Object, today: Date) -> Bool {
  object.deadlines.police is some(due_on) and due_on <= today and skips_police(object)
}

spec fn is_due_at_central(object: Object, today: Date) -> Bool {
  object.deadlines.central is some(due_on) and due_on <= today and place_of(object) is :station(_)
}

// The one line that an object should have in the day's list, if any, apart from its checks.
internal spec fn duty_of(find: Find, object: Object, today: Date) -> Duty? {
  Duty { tag: object.tag, place: place_of(object), task: try task_of(find, object, today) }
}

internal spec fn task_of(find: Find, object: Object, today: Date) -> Task? {
  is_staffs_to_move = object.outcome is none
    and object.carrier == object.tag.position
    and place_of(object) is not :police
  owner_is_coming = not has_pending_claim(find)
    and any lodged in find.claims { is_upheld_for(lodged, object) }
  disposal = Outcome { ending: :disposed, to: object.rule.disposal_route, on: today }

  if not is_staffs_to_move or owner_is_coming {
    none
  } else if is_due_at_police(object, today) {
    :forward(to: :police, due_on: try object.deadlines.police)
  } else if is_rightful_for_bag(find, object.tag.position, disposal) {
    :dispose(route: disposal.to)
  } else if not has_pending_claim(find) and is_rightful(find, object, disposal) {
    :unpack
  } else if is_due_at_central(object, today) {
    :forward(to: :central, due_on: try object.deadlines.central)
  } else {
    none
  }
}

// Whether a line of the day's list is the check of an open match, at its object's place.
internal spec fn is_check(find: Find, listed: Duty) -> Bool {
  listed.task is :check(id)
    and is_open_match(find, id, listed.tag)
    and find.objects.get(listed.tag.position) is some(object)
    and listed.place == place_of(object)
}

internal spec fn precedes(first: Tag, second: Tag) -> Bool {
  first.find < second.find or (first.find == second.find and first.position < second.position)
}

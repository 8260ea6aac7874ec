// Follows found objects through a railway's stations, its central storage and the police.
//
// Make a `Register` from the railway's `Rules`, and log in it what staff do. The library reads no
// clock and no files, so each call takes its date.

pub module

// The claims are about calls that return, so without this a crash would satisfy them all.
must not panic

import json { Json }
import time { Date }
import ./duty
import ./entries
import ./find as finds
import ./loss_report
import ./matching
import ./object as objects
import ./owner_claim
import ./period
import ./promises
import ./refusal
import ./rules as railway
import ./standing as standings
import ./tag as tags

part older/registers  // This has the saved format, and how earlier versions of it are read.

pub type Serial = tags.Serial

pub type Trail = objects.Trail

pub type Period = period.Period
pub type Name = railway.Name
pub type Rule = railway.Rule
pub type Rules = railway.Rules
pub type Deadlines = railway.Deadlines
pub type Tag = tags.Tag
pub type Place = objects.Place
pub type Arrival = objects.Arrival
pub type Label = objects.Label
pub type Correction = objects.Correction
pub type Object = objects.Object
pub type Location = objects.Location
pub type Ending = objects.Ending
pub type Outcome = objects.Outcome
pub type Standing = standings.Standing
pub type FinderRight = standings.FinderRight
pub type ClaimId = tags.ClaimId
pub type ClaimStatus = owner_claim.ClaimStatus
pub type OwnerClaim = owner_claim.OwnerClaim
pub type Loss = loss_report.Loss
pub type Reporter = loss_report.Reporter
pub type ReportId = tags.ReportId
pub type LossReport = loss_report.LossReport
pub type Match = matching.Match
pub type MatchStatus = matching.MatchStatus
pub type Duty = duty.Duty
pub type Task = duty.Task
pub type Intake = finds.Intake
pub type Find = finds.Find
pub type Refusal = refusal.Refusal

// Rules that have been replaced, and how many finds the register had by then.
data PastRules { rules: Rules, find_count: Size }

pub type Register {
  pub readonly rules: Rules,
  pub readonly finds: List<Find>,
  pub readonly reports: List<LossReport> = [],
  past_rules: List<PastRules> = [],  // The oldest are first.
}
  claim every at, find in @finds { find.number == at + 1 }
  claim every at, report in @reports { report.id.number == at + 1 }
  claim every past in @past_rules { past.find_count <= @finds.size }

  // Each match has its claim's date, and is only open while its report is.
  claim every find in @finds {
    every pair in find.matches {
      @reports.get(pair.report.number - 1) is some(report)
        and pair.claim_on == max(report.on, find.intake.on)
        and if pair.status is :open { report.closed_on is none }
    }
  }

  // Whatever is held in a personal information category is marked so, and has the category's route,
  // even after the rules change.
  claim every find in @finds { promises.protects_personal(find, @rules) }

  // What every entry keeps to follows, under a heading for each rule or subject. SPEC.md's three
  // promises come first. promises.stet defines the terms, in the same order.

  // **Every object has one location and at most one final outcome.**

  // No find is dropped. `Find` claims that each object has one record, and is where its bag is.
  claim every method { old @finds.size <= @finds.size }

  // No object is dropped or loses its trail or anyone's time, and an outcome is final.
  claim every method {
    every at, was in old @finds { promises.keeps_records(was, @finds[at]) }
  }

  // **Nothing is disposed of with an owner's claim pending.**

  // Nor is anything handed over, and neither can be backdated to before the decision.
  claim every method {
    every at, was in old @finds { promises.waits_for_claims(was, @finds[at]) }
  }

  // A claim stays pending until staff decide it.
  claim every method except [lodge_claim, confirm_match, uphold_claim, dismiss_claim] {
    every at, was in old @finds { @finds[at].claims == was.claims }
  }

  // A claim goes on covering what it did.
  claim every method {
    every at, was in old @finds { promises.keeps_cover(was, @finds[at]) }
  }

  // **Personal information is never released to a finder.**

  // What has the mark keeps it, and isn't released. `correct` marks what it makes personal.
  claim every method {
    every at, was in old @finds { promises.keeps_from_finder(was, @finds[at]) }
  }

  // It's disposed of only by today's route for it, even inside a bag.
  claim every method {
    every at, was in old @finds { promises.respects_personal_routes(was, @finds[at], @rules) }
  }

  // **Nothing leaves while someone else has a right to it.**

  // Each outcome respects the owner, the finder and what the police are owed.
  claim every method {
    every at, was in old @finds { promises.respects_rights(was, @finds[at]) }
  }

  // **The police get what they're owed, and nobody loses time by that.**

  // What's corrected to a rule with the police is owed to them until they've held it since.
  claim every method {
    every at, was in old @finds { promises.owes_police(was, @finds[at]) }
  }

  // Neither an owner's time nor a finder's is over on the day that an object reaches the police.
  claim every method {
    every at, was in old @finds { promises.waits_for_police(was, @finds[at]) }
  }

  // **Nothing is released or disposed of while a report matches anything in its find.**

  // Nor can that be backdated to before the match ended.
  claim every method {
    every at, was in old @finds { promises.waits_for_checks(was, @finds[at]) }
  }

  // A finder never loses their chance to collect by waiting for a check.
  claim every method {
    every at, was in old @finds { promises.spares_finder(was, @finds[at]) }
  }

  // A match keeps its record, and ends only once.
  claim every method {
    every at, was in old @finds { promises.keeps_matches(was, @finds[at]) }
  }

  // No other entry ends a match.
  claim every method except [confirm_match, rule_out, close_report, transfer, end, correct] {
    every at, was in old @finds {
      every index, pair in was.matches { @finds[at].matches.get(index) == pair }
    }
  }

  // No other entry adds a report or changes one.
  claim every method except [log_report, close_report] { @reports == old @reports }

  // **The recorded matches are the true ones.**

  // None is missing. A register starts that way, with no reports. These three are claimed of each
  // entry, since a claim on the type would compare every report with every object as it's read.
  claim every method {
    if every was in old @finds { promises.has_every_match(was, old @reports) } {
      every find in @finds { promises.has_every_match(find, @reports) }
    }
  }

  // None is false.
  claim every method {
    if every was in old @finds { promises.has_no_false_match(was, old @reports) } {
      every find in @finds { promises.has_no_false_match(find, @reports) }
    }
  }

  // None is there twice.
  claim every method {
    if every was in old @finds { promises.are_distinct(was.matches) } {
      every find in @finds { promises.are_distinct(find.matches) }
    }
  }

  // **The past isn't rewritten.**

  // A find's entries go in date order, except that a claim may be logged late.
  claim every method {
    every at, was in old @finds { promises.keeps_date_order(was, @finds[at]) }
  }

  // A claim that was upheld always shows that.
  claim every method {
    every at, was in old @finds { promises.keeps_verifications(was, @finds[at]) }
  }

  // No correction is ever erased from an object's record.
  claim every method {
    every at, was in old @finds { promises.keeps_corrections(was, @finds[at]) }
  }

  // Only a correction changes an object's category or its periods.
  claim every method except [correct] {
    every at, was in old @finds { promises.keeps_categories(was, @finds[at]) }
  }

  // The rules change only when new ones are adopted.
  claim every method except [adopt_rules] { identical(@rules, old @rules) }

  // A find stays under the rules that it was logged under, whatever is adopted later.
  claim every method {
    every at in 0..old @finds.size { identical(@rules_of_find(at), (old self).rules_of_find(at)) }
  }

  // A refused entry changes nothing.
  claim every method {
    if fails { identical(self, old self) }
  }

pub fn Register.new(take rules: Rules) -> Register { Register { rules, finds: [] } }

// Uses new rules for the finds that are logged from now on. What's already held keeps its periods.
// If they mark its category as personal, it's kept from finders and takes their route.
pub fn Register.adopt_rules(edit self, take rules: Rules) fails Refusal {
  spec strands = any find in old @finds {
    any object in find.objects { entries.is_stranded(object, old rules) }
  }

  // They're refused just if they leave out a station or a category that's still in use.
  claim fails
    == (strands or entries.drops_used_category(old @finds, @reports, old @rules, old rules))

  claim if succeeds {
    identical(@rules, old rules)
      and @finds.size == old @finds.size
      and every at, was in old @finds { entries.adopts(was, @finds[at], @rules) }
  }

  // **Adopting rules never puts a held object out of reach of a search.**
  claim every at, was in old @finds { entries.stays_in_reach(was, @finds[at], old @rules, @rules) }

  // What an open report asks for can still be logged, so it can still be matched.
  claim every report in @reports {
    if report.closed_on is none and (old @rules).categories.has(report.loss.category) {
      @rules.categories.has(report.loss.category)
    }
  }

  for find in @finds {
    for object in find.objects {
      if object.location() is :loose(:station(name)) and not rules.stations.has(name) {
        fail :station_in_use(name)
      }
    }
  }

  prove every find in @finds {
    every object in find.objects { not entries.is_stranded(object, rules) }
  }

  if @dropped_category(rules) is some(name) { fail :category_in_use(name) }

  for at, edit find in @finds {
    invariant every done in 0..at { promises.protects_personal(@finds[done], rules) }

    find.protect_personal(rules)
  }

  @past_rules.push(PastRules { rules: @rules, find_count: @finds.size })
  @rules = rules
}

// Returns one of today's categories that new rules lack, though something held or an open report
// has it. One that an earlier version dropped doesn't count, or no rules could be adopted without
// it.
fn Register.dropped_category(self, rules: Rules) -> Name? {
  claim (result is not none) == entries.drops_used_category(@finds, @reports, @rules, rules)

  for find in @finds {
    for object in find.objects {
      name = object.label.category
      if object.outcome is none and @rules.loses(name, rules) { return name }
    }
  }

  for report in @reports {
    name = report.loss.category
    if report.closed_on is none and @rules.loses(name, rules) { return name }
  }

  none
}

// Records an object that was handed in at a station, and returns its tag.
pub fn Register.log_find(edit self, label: Label, intake: Intake) -> Tag fails Refusal {
  spec rule = (old @rules).categories.get(label.category)
  spec is_allowed = rule is not none and (old @rules).stations.has(intake.station)

  claim if is_allowed { succeeds or fails :past_end_of_calendar } else { fails }
  claim if fails :past_end_of_calendar {
    rule is some(given) and given.outlasts_calendar(intake.on)
  }

  claim if succeeds {
    result == Tag { find: @finds.size }
      and @finds[..@finds.size - 1] == old @finds
      and rule is some(given)
      and entries.is_new_find(@finds[@finds.size - 1], label, intake, given)
  }

  claim if succeeds { identical(@rules_of_find(@finds.size - 1), @rules) }

  @check_place(:station(intake.station))
  number = @finds.size + 1
  @finds.push(Find.new(number, intake, label, @rule_for(label.category), @reports))
  Tag { find: number }
}

// Records an object that's inside another, and returns its tag. It gets the rule that its category
// had when the find was logged, or else today's, and is protected if it's personal today. If that
// differs from the bag's rule, it's tracked separately from now on, and staff have to take it out.
// Its `packed_in` says which.
pub fn Register.log_content(edit self, bag: Tag, label: Label, on: Date) -> Tag fails Refusal {
  spec at = bag.find - 1
  spec first_rules = (old self).rules_of_find(at)
  spec known = entries.rule_of_content(first_rules, old @rules, label.category)
  spec is_allowed =
    known is not none and at < old @finds.size and entries.may_log_content(old @finds[at], bag, on)

  claim if succeeds { changes_only(old self, self, at, on) }
  claim if is_allowed { succeeds or fails :past_end_of_calendar } else { fails }
  claim if fails :past_end_of_calendar {
    known is some(given) and entries.is_too_late_to_log(old @finds[at], bag, given, on)
  }

  claim if succeeds {
    result == Tag { find: bag.find, position: old @finds[at].objects.size }
      and known is some(given)
      and entries.logs_content(old @finds[at], @finds[at], bag, label, given, on)
  }

  rule = @rule_in_find(bag, label.category)
  @finds[@index_of(bag)].log_content(bag, label, rule, @reports, on)
}

// Takes an object out of its bag. What's packed in the object itself stays there.
pub fn Register.unpack(edit self, tag: Tag, on: Date) fails Refusal {
  spec at = tag.find - 1

  claim if succeeds { changes_only(old self, self, at, on) }
  claim succeeds == (at < @finds.size and entries.may_unpack(old @finds[at], tag, on))
  claim if succeeds { entries.unpacks(old @finds[at], @finds[at], tag) }

  @finds[@index_of(tag)].unpack(tag, on)
}

// Gives a held object another category, and the rule that new contents of that category would get.
// Its owner and its finder keep their deadlines if those are later than the new rule's. Its open
// matches end, and it's matched under its new category.
//
// It's unpacked if that rule differs from that of what it's directly in, and so is anything with
// another rule that's directly in it. Returns the tags of what staff have to take out, in order.
pub fn Register.correct(edit self, tag: Tag, category: Name, on: Date) -> List<Tag> fails Refusal {
  spec at = tag.find - 1
  spec known = entries.rule_of_content((old self).rules_of_find(at), old @rules, category)
  spec is_allowed = known is some(given)
    and at < old @finds.size
    and entries.may_correct(old @finds[at], tag, category, given, on)

  claim if succeeds { changes_only(old self, self, at, on) }
  claim if is_allowed { succeeds or fails :past_end_of_calendar } else { fails }
  claim if fails :past_end_of_calendar {
    known is some(given) and entries.is_too_late_to_correct(old @finds[at], tag, given, on)
  }

  claim if succeeds {
    known is some(given)
      and entries.corrects(old @finds[at], @finds[at], tag, category, given, on)
      and entries.repacks(old @finds[at].objects, @finds[at].objects, tag.position, given)
      and result == entries.coming_out(old @finds[at].objects, tag.position, given)
  }

  claim if succeeds {
    entries.ends_matches_of(old @finds[at].matches, @finds[at].matches, tag, on)
  }

  claim if succeeds and @rules.categories.get(category) is some(current) {
    @finds[at].objects[tag.position].rule.personal_information or not current.personal_information
  }

  rule = @rule_in_find(tag, category)
  @finds[@index_of(tag)].correct(tag, category, rule, @reports, on)
}

// Records that an object has gone to another place, with all that's packed in it.
pub fn Register.transfer(edit self, tag: Tag, to: Place, on: Date) fails Refusal {
  spec at = tag.find - 1
  spec is_allowed =
    at < old @finds.size and entries.may_transfer(old @finds[at], old @rules, tag, to, on)

  claim if succeeds { changes_only(old self, self, at, on) }
  claim if is_allowed { succeeds or fails :past_end_of_calendar } else { fails }
  claim if fails :past_end_of_calendar {
    entries.is_too_late_to_extend(old @finds[at], on)
      or entries.is_too_late_to_end_matches(old @finds[at], on)
  }

  claim if succeeds { entries.transfers(old @finds[at], @finds[at], tag, to, on) }
  claim if succeeds {
    entries.lapses(old @finds[at].matches, @finds[at].matches, @finds[at].objects, on)
  }

  claim if succeeds {
    entries.makes_up_for_police(old @finds[at], @finds[at], tag, to, on)
  }

  @check_place(to)
  @finds[@index_of(tag)].transfer(tag, to, on)
}

// Records that the finder gives up their right to an object, and to all that was found in it.
pub fn Register.waive(edit self, tag: Tag, on: Date) fails Refusal {
  spec at = tag.find - 1

  claim if succeeds { changes_only(old self, self, at, on) }
  claim succeeds == (at < @finds.size and entries.may_waive(old @finds[at], tag, on))
  claim if succeeds { entries.waives(old @finds[at], @finds[at], tag) }

  @finds[@index_of(tag)].waive(tag, on)
}

// Records that someone says they own an object, and what was found in it. Until that's decided,
// nothing from the same find can be handed over or disposed of.
pub fn Register.lodge_claim(edit self, tag: Tag, claimant: Name, on: Date) -> ClaimId
    fails Refusal {
  spec at = tag.find - 1

  claim if succeeds { changes_only(old self, self, at, on) }
  claim succeeds == (at < @finds.size and entries.may_lodge(old @finds[at], tag, on))
  claim if succeeds {
    entries.lodges(old @finds[at], @finds[at], result, tag, claimant, on)
  }

  // No claim is refused as too late while its object is still owed to the police.
  claim if (old @finds).get(at) is some(find) and find.objects.get(tag.position) is some(object) {
    if object.outcome is none and promises.skips_police(object) and find.intake.on <= on {
      succeeds
    }
  }

  @finds[@index_of(tag)].lodge_claim(tag, claimant, on)
}

// Records that the claimant is the owner. They may then collect, however long they take.
pub fn Register.uphold_claim(edit self, id: ClaimId, on: Date) fails Refusal {
  spec at = id.find - 1
  spec is_allowed = at < old @finds.size and entries.may_uphold(old @finds[at], id, on)

  claim if succeeds { changes_only(old self, self, at, on) }
  claim if is_allowed { succeeds or fails :past_end_of_calendar } else { fails }
  claim if fails :past_end_of_calendar { entries.is_too_late_to_extend(old @finds[at], on) }
  claim if succeeds { entries.decides(old @finds[at], @finds[at], id, :upheld(on)) }
  claim if succeeds {
    entries.makes_up_for_claim(old @finds[at], @finds[at], id, on)
  }

  @finds[@index_of_claim(id)].uphold_claim(id, on)
}

// Closes a claim that was false or withdrawn, or one that was upheld and whose owner never came.
pub fn Register.dismiss_claim(edit self, id: ClaimId, on: Date) fails Refusal {
  spec at = id.find - 1
  spec is_allowed = at < old @finds.size and entries.may_dismiss(old @finds[at], id, on)

  claim if succeeds { changes_only(old self, self, at, on) }
  claim if is_allowed { succeeds or fails :past_end_of_calendar } else { fails }
  claim if fails :past_end_of_calendar { entries.is_too_late_to_extend(old @finds[at], on) }
  claim if succeeds {
    entries.decides(old @finds[at], @finds[at], id, :dismissed(on))
  }

  claim if succeeds {
    entries.makes_up_for_claim(old @finds[at], @finds[at], id, on)
  }

  @finds[@index_of_claim(id)].dismiss_claim(id, on)
}

// Returns an object to its owner, releases it to its finder or disposes of it, with all that's
// packed in it. The standing of each of them has to allow that.
pub fn Register.end(edit self, tag: Tag, ending: Ending, on: Date) fails Refusal {
  spec at = tag.find - 1
  spec is_allowed = at < old @finds.size and entries.may_end(old @finds[at], tag, ending, on)

  claim if succeeds { changes_only(old self, self, at, on) }
  claim if is_allowed { succeeds or fails :past_end_of_calendar } else { fails }
  claim if fails :past_end_of_calendar { entries.is_too_late_to_end_matches(old @finds[at], on) }
  claim if succeeds { entries.ends(old @finds[at], @finds[at], tag, ending, on) }
  claim if succeeds {
    entries.lapses(old @finds[at].matches, @finds[at].matches, @finds[at].objects, on)
  }

  @finds[@index_of(tag)].end(tag, ending, on)
}

// Records that a passenger has lost something. It matches what's held now, and what's logged later.
pub fn Register.log_report(edit self, loss: Loss, reporter: Reporter, on: Date) -> ReportId
    fails Refusal {
  claim succeeds == entries.may_look_for(loss, @rules, on)
  claim if succeeds {
    @reports == old @reports + [LossReport { id: result, loss, reporter, on }]
  }

  claim @finds.size == old @finds.size and every at, was in old @finds {
    @finds[at].objects == was.objects and @finds[at].last_entry_on == was.last_entry_on
  }

  @check_loss(loss, on)
  id = ReportId { number: @reports.size + 1 }
  report = LossReport { id, loss, reporter, on }
  for edit find in @finds { find.match_report(report) }
  @reports.push(report)
  id
}

// Turns a match into a pending claim in the reporter's name. However late that is, the claim has
// the report's date, or the find's if that's later.
pub fn Register.confirm_match(edit self, id: ReportId, tag: Tag, on: Date) -> ClaimId
    fails Refusal {
  spec at = tag.find - 1
  spec is_allowed = entries.may_act_on(old @reports, id, on)
    and at < old @finds.size
    and entries.may_check(old @finds[at], id, tag, on)

  claim if succeeds { changes_only(old self, self, at, on) }
  claim succeeds == is_allowed
  claim if succeeds {
    entries.confirms(old @finds[at], @finds[at], result, @reports[id.number - 1], tag, on)
  }

  // **A match can always be confirmed today,** which is no earlier than anything that's logged.
  claim every find in old @finds {
    every pair in find.matches {
      is_today = max(find.last_entry_on, pair.claim_on) <= on
      if pair.status is :open and pair.report == id and pair.tag == tag and is_today { succeeds }
    }
  }

  report = @open_report(id, on)
  @finds[@index_of(tag)].confirm_match(report, tag, on)
}

// Records that a matching object isn't the reporter's. The finder gets further time, as for a
// claim that's dismissed.
pub fn Register.rule_out(edit self, id: ReportId, tag: Tag, on: Date) fails Refusal {
  spec at = tag.find - 1
  spec is_allowed = entries.may_act_on(old @reports, id, on)
    and at < old @finds.size
    and entries.may_check(old @finds[at], id, tag, on)

  claim if succeeds { changes_only(old self, self, at, on) }
  claim if is_allowed { succeeds or fails :past_end_of_calendar } else { fails }
  claim if fails :past_end_of_calendar { entries.is_too_late_to_end_matches(old @finds[at], on) }
  claim if succeeds {
    entries.rules_out(old @finds[at], @finds[at], id, :only(tag), on)
  }

  _ = @open_report(id, on)
  _ = @find_of(tag).open_match(id, tag)
  @finds[@index_of(tag)].rule_out(id, :only(tag), on)
}

// Rules out all of a report's remaining matches, and ends it for good.
pub fn Register.close_report(edit self, id: ReportId, on: Date) fails Refusal {
  spec is_allowed = entries.may_act_on(old @reports, id, on)
    and every find in old @finds { entries.may_close(find, id, on) }

  claim if is_allowed { succeeds or fails :past_end_of_calendar } else { fails }
  claim if fails :past_end_of_calendar {
    any find in old @finds { entries.is_too_late_to_end_matches(find, on) }
  }

  claim if succeeds {
    @finds.size == old @finds.size
      and every at, was in old @finds { entries.closes(was, @finds[at], id, on) }
  }

  claim if succeeds {
    @reports.size == old @reports.size and every at, was in old @reports {
      @reports[at] == if was.id == id { LossReport { ..was, closed_on: on } } else { was }
    }
  }

  _ = @open_report(id, on)

  // This works on a copy, so that one find's refusal leaves the others as they were.
  var checked = @finds
  for at, edit find in checked {
    invariant every done in 0..at { entries.closes(@finds[done], checked[done], id, on) }

    find.close_report(id, on)
  }

  // Only finders' deadlines move. Without this step, the claims on matches need a long search.
  prove every at, was in @finds {
    now = checked[at]
    now.intake == was.intake
      and now.objects.size == was.objects.size
      and every position, object in now.objects {
        every report in @reports {
          promises.could_match(report, now.intake, object)
            == promises.could_match(report, was.intake, was.objects[position])
        }
      }
  }

  @finds = checked
  @reports[id.number - 1].closed_on = on
}

// Says who may collect an object, if nothing more is logged before `today`.
pub fn Register.standing(self, tag: Tag, today: Date) -> Standing fails Refusal {
  claim succeeds == (tag.find <= @finds.size and tag.position < @finds[tag.find - 1].objects.size)
  claim if succeeds {
    find = @finds[tag.find - 1]
    promises.is_true_standing(find, find.objects[tag.position], today, result)
  }

  @find_of(tag).standing(@object(tag), today)
}

// Lists what has to be forwarded, unpacked or disposed of today, including what's overdue, in
// order of tag. After those comes a check for each of the `open_matches`.
pub fn Register.duties(self, today: Date) -> List<Duty> {
  // **Nothing that has to be forwarded is left off the list.**
  claim every find in @finds {
    every object in find.objects {
      if promises.must_leave(find, object, today) {
        any listed in result { listed.tag == object.tag }
      }
    }
  }

  // Nothing loose that's past everyone's time is forgotten on a shelf, whatever is packed in it.
  claim every find in @finds {
    every object in find.objects {
      if promises.is_left_on_shelf(find, object, today) {
        any listed in result {
          listed.tag == object.tag and listed.task is :dispose(_) | :unpack
        }
      }
    }
  }

  // What's due at the police is sent there from where it is, even if it's inside a bag.
  claim every find in @finds {
    every object in find.objects {
      bag = find.objects[object.carrier]
      is_unclaimed = every lodged in find.claims { not promises.is_upheld_for(lodged, bag) }
      if object.outcome is none and is_unclaimed and promises.is_due_at_police(object, today) {
        any listed in result {
          listed.tag == bag.tag
            and listed.place == promises.place_of(object)
            and listed.task is :forward(:police, _)
        }
      }
    }
  }

  // Each object is listed with the right task, for the place where it is.
  claim every find in @finds { lists_all(result, find, today) }

  // Each open match is listed for checking, at the place where its object is.
  claim every find in @finds { lists_checks(result, find) }

  // Nothing else is listed.
  claim every listed in result { is_due(self, listed, today) or is_due_check(self, listed) }

  // Checks come last. Before them, no object is listed twice.
  claim every at in 1..result.size {
    if result[at].task is not :check(_) {
      result[at - 1].task is not :check(_) and promises.precedes(result[at - 1].tag, result[at].tag)
    }
  }

  @moves(today) + @checks()
}

// Lists each object's one task, if it has any.
fn Register.moves(self, today: Date) -> List<Duty> {
  claim every find in @finds { lists_all(result, find, today) }
  claim every listed in result { is_due(self, listed, today) }
  claim every listed in result { listed.task is not :check(_) }
  claim every at in 1..result.size { promises.precedes(result[at - 1].tag, result[at].tag) }

  var duties = List<Duty>()
  for done, find in @finds {
    invariant every listed in duties { listed.tag.find <= done }
    invariant every listed in duties { is_due(self, listed, today) }
    invariant every earlier in 0..done { lists_all(duties, @finds[earlier], today) }

    for position, object in find.objects {
      invariant every listed in duties {
        promises.precedes(listed.tag, Tag { find: find.number, position })
      }

      invariant every listed in duties { is_due(self, listed, today) }
      invariant every earlier in 0..done { lists_all(duties, @finds[earlier], today) }
      invariant every earlier in 0..position {
        if promises.duty_of(find, find.objects[earlier], today) is some(due) { duties.has(due) }
      }

      task = duty.task_for(find, object, today) else continue
      duties.push(Duty { tag: object.tag, place: object.place(), task })
    }
  }

  duties
}

fn Register.checks(self) -> List<Duty> {
  claim every find in @finds { lists_checks(result, find) }
  claim every listed in result { is_due_check(self, listed) }

  @open_matches().map(pair => {
    place = @finds[pair.tag.find - 1].objects[pair.tag.position].place()
    Duty { tag: pair.tag, place, task: :check(pair.report) }
  })
}

// Whether the list has the task of each of a find's objects, apart from their checks.
spec fn lists_all(duties: [Duty], find: Find, today: Date) -> Bool {
  every object in find.objects {
    if promises.duty_of(find, object, today) is some(due) { duties.has(due) }
  }
}

// Whether it has a check for each of a find's open matches.
spec fn lists_checks(duties: [Duty], find: Find) -> Bool {
  every pair in find.matches {
    if pair.status is :open and find.objects.get(pair.tag.position) is some(object) {
      duties.has(Duty {
        tag: pair.tag,
        place: promises.place_of(object),
        task: :check(pair.report),
      })
    }
  }
}

// Whether a line of the list is its object's task for the day.
spec fn is_due(register: Register, listed: Duty, today: Date) -> Bool {
  register.finds.get(listed.tag.find - 1) is some(find)
    and find.objects.get(listed.tag.position) is some(object)
    and promises.duty_of(find, object, today) == listed
}

// Whether it's the check of an open match.
spec fn is_due_check(register: Register, listed: Duty) -> Bool {
  register.finds.get(listed.tag.find - 1) is some(find) and promises.is_check(find, listed)
}

// Lists the held objects that fit a loss, in order of tag, even if it's too late to claim them.
pub fn Register.search(self, loss: Loss, today: Date) -> List<Tag> fails Refusal {
  claim succeeds == entries.may_look_for(loss, @rules, today)
  claim if succeeds {
    every find in @finds {
      every object in find.objects {
        if promises.fits(loss, find.intake, object) { result.has(object.tag) }
      }
    }
  }

  claim if succeeds {
    every tag in result {
      @finds.get(tag.find - 1) is some(find)
        and find.objects.get(tag.position) is some(object)
        and promises.fits(loss, find.intake, object)
    }
  }

  @check_loss(loss, today)

  var fitting = List<Tag>()
  for find in @finds {
    for object in find.objects {
      if loss.fits(find.intake, object) { fitting.push(object.tag) }
    }
  }

  fitting
}

// Lists the matches that staff have yet to check, by tag and then by report.
pub fn Register.open_matches(self) -> List<Match> {
  claim every pair in result {
    pair.status is :open and @finds.get(pair.tag.find - 1) is some(find) and find.matches.has(pair)
  }

  claim every find in @finds {
    every pair in find.matches { pair.status is not :open or result.has(pair) }
  }

  var open = @finds.flat_map(find => find.matches.filter(pair => pair.status is :open))
  open.sort_by(pair => (pair.tag.find, pair.tag.position, pair.report.number))
  open
}

pub fn Register.object(self, tag: Tag) -> read Object fails Refusal { @find_of(tag).object(tag) }

// Returns the find that an object belongs to.
pub fn Register.find_of(self, tag: Tag) -> read Find fails Refusal { @finds[@index_of(tag)] }

// Fails for a station that isn't in the rules.
pub fn Register.check_place(self, place: Place) fails Refusal {
  if place is :station(name) and not @rules.stations.has(name) { fail :unknown_station(name) }
}

fn Register.check_loss(self, loss: Loss, today: Date) {
  _ = @rule_for(loss.category)
  if loss.station is some(name) { @check_place(:station(name)) }
  if today < loss.on { fail Refusal.future_loss(today) }
}

fn Register.rule_for(self, category: Str) -> Rule {
  @rules.categories.get(category) else fail Refusal.unknown_category(category)
}

// Returns the rule that a category has in the find of the object with this tag.
fn Register.rule_in_find(self, tag: Tag, category: Str) -> Rule {
  current = @rule_for(category)
  rule = @rules_of_find(@index_of(tag)).categories.get(category) else current
  @rules.protect(category, rule)
}

// Returns the rules that were in force when the find at this index was logged.
fn Register.rules_of_find(self, index: Size) -> read Rules {
  past = @past_rules.first_where(past => index < past.find_count) else return @rules
  past.rules
}

fn Register.index_of(self, tag: Tag) -> Size {
  index = tag.find - 1
  find = @finds.get(index) else fail Refusal.unknown_tag(tag)
  if tag.position >= find.objects.size { fail Refusal.unknown_tag(tag) }
  index
}

fn Register.index_of_claim(self, id: ClaimId) -> Size {
  if id.find > @finds.size { fail Refusal.unknown_claim(id) }
  id.find - 1
}

// Returns a report that staff may act on with this date.
fn Register.open_report(self, id: ReportId, on: Date) -> read LossReport {
  report = @reports.get(id.number - 1) else fail Refusal.unknown_report(id)
  if report.closed_on is some(day) { fail Refusal.already_closed(id, day) }
  if on < report.on { fail Refusal.before_report(id, report.on) }
  report
}

// Only the find at this index changes, and its last entry is now on this day, unless it was later.
spec fn changes_only(was: Register, now: Register, index: Int, on: Date) -> Bool {
  now.finds.size == was.finds.size and every at, find in was.finds {
    if at == index {
      now.finds[at].last_entry_on == max(find.last_entry_on, on)
    } else {
      identical(now.finds[at], find)
    }
  }
}

// A find is an object that was handed in, together with everything that was inside it. Only this
// module can change one, and a method that fails has changed nothing. This file has the record and
// its rules, and the parts in find/ have the entries and the answers.
import json { Json }
import time { Date }
import ./loss_report { LossReport }
import ./matching { Match, Scope, matches_of_object, matches_of_report, rematch }
import ./object { Arrival, Correction, Ending, Label, Object, Outcome, Place }
import ./owner_claim { ClaimStatus, OwnerClaim }
import ./packing { RuleChange }
import ./promises
import ./refusal { Refusal }
import ./rules { Deadlines, Name, Rule, Rules }
import ./standing { FinderRight, Standing }
import ./tag { ClaimId, ReportId, Serial, Tag }
import ./entries

part find/contents
part find/corrections
part find/moves
part find/claims
part find/matches
part find/outcomes
part find/rights
part find/police
part find/further_time
part older/missed_matches

// How an object came in. There's no finder if staff found it, or if the finder gave no name.
pub data Intake { on: Date, station: Name, finder: Name? = none }

pub type Find {
  pub readonly number: Serial,
  pub readonly intake: Intake,
  pub readonly objects: List<Object>,
  pub readonly claims: List<OwnerClaim> = [],
  pub readonly matches: List<Match> = [],  // Those that have ended are kept too.
  pub readonly last_entry_on: Date,
}
  // Each object has one record, under its own tag.
  claim every at, object in @objects {
    object.tag.find == @number and object.tag.position == at and object.carrier <= at
  }

  // What's inside an object was logged after it.
  claim every object in @objects {
    every outer in object.found_in { outer < object.tag.position }
  }

  claim every object in @objects { promises.is_nested(object, @objects) }

  // Wherever an object is now counts, so a handover always settles what the police are owed.
  claim every object in @objects { object.visits_from < object.trail.size }

  // **One location.** What's packed is where its bag is, and leaves when that does.
  claim every object in @objects {
    bag = @objects[object.carrier]
    bag.carrier == object.carrier
      and bag.place() == object.place()
      and bag.outcome == object.outcome
  }

  // The day's list names only the bag, so what's packed has to be due wherever that is.
  claim every object in @objects { promises.travels_alike(object, @objects[object.carrier]) }

  // **Personal information** never goes to a finder.
  claim every object in @objects {
    if object.rule.personal_information { object.outcome?.ending != Ending.released }
  }

  // Nothing is dated after the last entry, so an entry that follows that one follows them all.
  claim @intake.on <= @last_entry_on
  claim every pair in @matches {
    pair.status is :open or promises.is_ended_by(pair, @last_entry_on)
  }
  claim every object in @objects { promises.is_logged_by(object, @last_entry_on) }
  claim every lodged in @claims {
    lodged.lodged_on <= promises.last_changed_on(lodged) <= @last_entry_on
  }

  // Each match is for one of these objects. While it's open, its claim would be accepted.
  claim every pair in @matches {
    pair.tag.find == @number
      and @objects.get(pair.tag.position) is some(object)
      and @intake.on <= pair.claim_on
      and if pair.status is :open { promises.is_claimable(object, pair.claim_on) }
  }

  // The proofs of `Register`'s rules rest on these. They're explained there, in the same order.
  claim every method { promises.keeps_records(old self, self) }
  claim every method { promises.waits_for_claims(old self, self) }
  claim every method except [lodge_claim, confirm_match, uphold_claim, dismiss_claim, decide] {
    @claims == old @claims
  }

  claim every method { promises.keeps_from_finder(old self, self) }
  claim every method { promises.respects_rights(old self, self) }
  claim every method { promises.waits_for_checks(old self, self) }
  claim every method { promises.spares_finder(old self, self) }
  claim every method { promises.keeps_matches(old self, self) }
  claim every method {
    if promises.are_distinct(old @matches) { promises.are_distinct(@matches) }
  }

  claim every method { promises.keeps_date_order(old self, self) }
  claim every method { promises.keeps_corrections(old self, self) }
  claim every method except [correct] { promises.keeps_categories(old self, self) }
  claim every method {
    if fails { identical(self, old self) }
  }

pub Find is Json

internal fn Find.new(
  number: Serial,
  intake: Intake,
  label: Label,
  rule: Rule,
  reports: [LossReport],
) -> Find {
  proved require promises.are_numbered(reports)

  deadlines = rule.deadlines(intake.on) else fail Refusal.past_end_of_calendar
  arrival = Arrival { on: intake.on, place: :station(intake.station) }
  object = Object {
    tag: Tag { find: number },
    label,
    rule,
    deadlines,
    trail: [arrival],
    carrier: 0,
  }

  matches = matches_of_object(reports, intake, object)
  Find { number, intake, objects: [object], matches, last_entry_on: intake.on }
}

internal fn Find.object(self, tag: Tag) -> read Object {
  @objects.get(tag.position) else fail Refusal.unknown_tag(tag)
}

// Returns an object that has no outcome yet.
fn Find.held(self, tag: Tag) -> read Object {
  object = @object(tag)
  if object.outcome is some(outcome) { fail Refusal.already_ended(tag, outcome) }
  object
}

// Returns an object that can go somewhere by itself.
fn Find.loose(self, tag: Tag) -> read Object {
  object = @held(tag)
  if object.packed_in() is some(bag) { fail Refusal.packed(object: tag, bag: bag) }
  object
}

// Entries go in date order, so that none can be backdated to a time when other facts held.
fn Find.check_date(self, on: Date) {
  if on < @last_entry_on { fail Refusal.before_last_entry(@last_entry_on) }
}

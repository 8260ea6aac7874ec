// A find is an object that was handed in, together with everything that was inside it. Only this
// module can change one, and a method that fails has changed nothing.
import json { Json }
import time { Date }
import ./loss_report { LossReport }
import ./matching { Match, Scope, matches_of_object, matches_of_report, missed_match, rematch }
import ./object { Arrival, Correction, Ending, Label, Object, Outcome, Place }
import ./owner_claim { ClaimStatus, OwnerClaim }
import ./packing { RuleChange }
import ./promises { keeps_date_order, keeps_records, respects_rights, waits_for_claims }
import ./refusal { Refusal }
import ./report_index { ReportIndex }
import ./rules { Deadlines, Name, Rule, Rules }
import ./standing { FinderRight, Standing }
import ./tag { ClaimId, ReportId, Serial, Tag }
import ./entries

// How an object came in. There's no finder if staff found it, or if the finder gave no name.
pub data Intake { on: Date, station: Name, finder: Name? = none }

pub type Find {
  pub readonly number: Serial,
  pub readonly intake: Intake,
  pub readonly objects: List<Object>,
  pub readonly claims: List<OwnerClaim> = [],
  pub readonly matches: List<Match> = [],  // Those that have ended are kept too.
  pub readonly last_entry_on: Date,
}
  // Each object has one record, under its own tag.
  claim every at, object in @objects {
    object.tag.find == @number and object.tag.position == at and object.carrier <= at
  }

  // What's inside an object was logged after it.
  claim every object in @objects {
    every outer in object.found_in { outer < object.tag.position }
  }

  claim every object in @objects { promises.is_nested(object, @objects) }

  // Wherever an object is now counts, so a handover always settles what the police are owed.
  claim every object in @objects { object.visits_from < object.trail.size }

  // **One location.** What's packed is where its bag is, and leaves when that does.
  claim every object in @objects {
    bag = @objects[object.carrier]
    bag.carrier == object.carrier
      and bag.place() == object.place()
      and bag.outcome == object.outcome
  }

  // The day's list names only the bag, so what's packed has to be due wherever that is.
  claim every object in @objects { promises.travels_alike(object, @objects[object.carrier]) }

  // **Personal information** never goes to a finder.
  claim every object in @objects {
    if object.rule.personal_information { object.outcome?.ending != Ending.released }
  }

  // Nothing is dated after the last entry, so an entry that follows that one follows them all.
  claim @intake.on <= @last_entry_on
  claim every pair in @matches {
    pair.status is :open or promises.is_ended_by(pair, @last_entry_on)
  }
  claim every object in @objects { promises.is_logged_by(object, @last_entry_on) }
  claim every lodged in @claims {
    lodged.lodged_on <= promises.last_changed_on(lodged) <= @last_entry_on
  }

  // Each match is for one of these objects. While it's open, its claim would be accepted.
  claim every pair in @matches {
    pair.tag.find == @number
      and @objects.get(pair.tag.position) is some(object)
      and @intake.on <= pair.claim_on
      and if pair.status is :open { promises.is_claimable(object, pair.claim_on) }
  }

  claim every method { keeps_records(old self, self) }
  claim every method except [correct] { promises.keeps_categories(old self, self) }
  claim every method { promises.keeps_corrections(old self, self) }
  claim every method { promises.keeps_from_finder(old self, self) }
  claim every method { keeps_date_order(old self, self) }
  claim every method { waits_for_claims(old self, self) }
  claim every method { respects_rights(old self, self) }
  claim every method { promises.keeps_matches(old self, self) }
  claim every method { promises.waits_for_checks(old self, self) }
  claim every method { promises.spares_finder(old self, self) }
  claim every method {
    if promises.are_distinct(old @matches) { promises.are_distinct(@matches) }
  }

  claim every method {
    if fails { identical(self, old self) }
  }

  // A claim stays pending until staff decide it.
  claim every method except [lodge_claim, confirm_match, uphold_claim, dismiss_claim, decide] {
    @claims == old @claims
  }

pub Find is Json

internal fn Find.new(
  number: Serial,
  intake: Intake,
  label: Label,
  rule: Rule,
  reports: [LossReport],
) -> Find {
  proved require promises.are_numbered(reports)

  deadlines = rule.deadlines(intake.on) else fail Refusal.past_end_of_calendar
  arrival = Arrival { on: intake.on, place: :station(intake.station) }
  object = Object {
    tag: Tag { find: number },
    label,
    rule,
    deadlines,
    trail: [arrival],
    carrier: 0,
  }

  matches = matches_of_object(reports, intake, object)
  Find { number, intake, objects: [object], matches, last_entry_on: intake.on }
}

// An object stays in its bag only if the two have the same rule. Its periods run from the day of
// the find, however much later it's noticed, but its finder doesn't lose by earlier holds.
internal fn Find.log_content(
  edit self,
  bag_tag: Tag,
  label: Label,
  rule: Rule,
  reports: [LossReport],
  on: Date,
) -> Tag {
  proved require promises.are_numbered(reports)

  claim if promises.has_every_match(old self, reports) { promises.has_every_match(self, reports) }
  claim if promises.has_no_false_match(old self, reports) {
    promises.has_no_false_match(self, reports)
  }

  claim if succeeds {
    entries.logs_content(old self, self, bag_tag, label, rule, on)
  }

  claim every at in old @matches.size..@matches.size {
    promises.is_of_open_report(@matches[at], reports, @intake)
  }

  @check_date(on)
  bag = @held(bag_tag)
  deadlines = rule.deadlines(@intake.on) else fail Refusal.past_end_of_calendar
  tag = Tag { find: @number, position: @objects.size }
  stays_packed = rule == bag.rule

  var content = Object {
    tag,
    label,
    rule,
    deadlines: if stays_packed { bag.deadlines } else { deadlines },
    trail: if stays_packed { bag.trail } else { [Arrival { on, place: bag.place() }] },
    visits_from: if stays_packed { bag.visits_from } else { 0 },
    is_waived: bag.is_waived,
    found_in: bag.found_in + [bag_tag.position],
    carrier: if stays_packed { bag.carrier } else { tag.position },
  }

  if not stays_packed and @end_of_last_hold(content, on) is some(day) {
    content = with_full_finder_period(content, day)
  }

  // What's taken out at the police counts as being handed over today.
  if not stays_packed and deadlines.police is not none and bag.place() is :police {
    content.deadlines.owner = max(deadlines.owner, on)
  }

  @matches.append(matches_of_object(reports, @intake, content))
  @objects.push(content)
  @last_entry_on = on
  tag
}

// Returns the last day on which the police, a claim or a match would have kept the finder waiting,
// for content that has only now been noticed and taken out.
fn Find.end_of_last_hold(self, content: Object, on: Date) -> Date? {
  claim result == entries.held_until(self, content.deadlines, promises.place_of(content), on)

  if content.deadlines.police is not none and content.place() is :police { return on }

  @end_of_last_check(content.deadlines)
}

// Returns the last day on which a claim or a match would have kept a finder with these deadlines
// waiting.
fn Find.end_of_last_check(self, deadlines: Deadlines) -> Date? {
  claim result == entries.checked_until(self, deadlines)

  last_day = try deadlines.finder
  had_time_left = @claims.any(lodged => lodged.lodged_on <= last_day)
    or @matches.any(pair => pair.claim_on <= last_day)
  if not had_time_left { return none }

  decided_on = last_decision(@claims)
  dismissed_on = last_dismissal(@matches) else return decided_on
  max(decided_on else dismissed_on, dismissed_on)
}

fn last_decision(claims: [OwnerClaim]) -> Date? {
  claim result == entries.last_decided_on(claims)

  claims.filter_map(lodged => lodged.decided_on()).max()
}

fn last_dismissal(matches: [Match]) -> Date? {
  claim result == entries.last_dismissed_on(matches)

  matches.filter_map(pair => pair.dismissed_on()).max()
}

internal fn Find.unpack(edit self, tag: Tag, on: Date) {
  @check_date(on)
  bag = @held(tag).packed_in() else fail Refusal.not_packed(tag)

  // Anything else that's packed comes out just if what it's directly in does.
  prove every at, object in @objects {
    if object.carrier != at and at != tag.position and object.found_in.last() is some(outer) {
      object.is_part_of(tag.position) == @objects[outer].is_part_of(tag.position)
    }
  }

  // Nothing that was logged earlier can be inside it.
  for edit object in @objects[tag.position..] {
    if object.carrier == bag.position and object.is_part_of(tag.position) {
      object.carrier = tag.position
    }
  }

  prove every at, object in @objects {
    was = old @objects[at]
    comes_out = was.carrier == bag.position and was.is_part_of(tag.position)
    object == Object { ..was, carrier: if comes_out { tag.position } else { was.carrier } }
  }

  @last_entry_on = on
}

// Gives an object another category, which has this rule. Returns the tags of what that unpacks.
internal fn Find.correct(
  edit self,
  tag: Tag,
  category: Name,
  rule: Rule,
  reports: [LossReport],
  on: Date,
) -> List<Tag> {
  proved require promises.are_numbered(reports)
  proved require tag.find == @number

  claim if promises.has_every_match(old self, reports) { promises.has_every_match(self, reports) }
  claim if promises.has_no_false_match(old self, reports) {
    promises.has_no_false_match(self, reports)
  }

  claim if entries.may_correct(old self, tag, category, rule, on) {
    succeeds or fails Refusal.past_end_of_calendar
  } else {
    fails
  }

  claim if fails Refusal.past_end_of_calendar {
    entries.is_too_late_to_correct(old self, tag, rule, on)
  }

  claim if succeeds { entries.corrects(old self, self, tag, category, rule, on) }
  claim if succeeds { entries.repacks(old @objects, @objects, tag.position, rule) }
  claim if succeeds {
    result == entries.coming_out(old @objects, tag.position, rule)
  }

  claim if succeeds { entries.ends_matches_of(old @matches, @matches, tag, on) }
  claim if succeeds { @last_entry_on == on }
  claim promises.keeps_cover(old self, self) and promises.waits_for_police(old self, self)
  claim promises.owes_police(old self, self)
  claim every at in old @matches.size..@matches.size {
    promises.is_of_open_report(@matches[at], reports, @intake)
  }

  @check_date(on)
  object = @held(tag)
  if category == object.label.category { fail Refusal.same_category(tag, category) }
  if object.rule.personal_information and not rule.personal_information {
    fail Refusal.loses_protection(tag, category)
  }

  var corrected = @under_rule(object, rule, on)
  corrected.label.category = category
  corrected.corrections.push(Correction { on, earlier_category: object.label.category })

  change = RuleChange { position: tag.position, rule }
  taken_out = change.taken_out(@objects)
  objects = @repacked(corrected, change)

  ended = @matches.filter(pair => pair.is_open_for_object(tag))
  @objects = with_time_for_matches(objects, ended, on)
  rematch(edit @matches, reports, @intake, corrected, on)
  @last_entry_on = on
  taken_out
}

// Returns the objects with the corrected one in its place, and packed as they are after that.
fn Find.repacked(self, corrected: Object, change: RuleChange) -> List<Object> {
  proved require @objects.get(change.position) is some(was)
    and was.outcome is none
    and corrected == Object {
      ..was,
      label: corrected.label,
      rule: corrected.rule,
      deadlines: corrected.deadlines,
      corrections: corrected.corrections,
      visits_from: corrected.visits_from,
    }
    and if promises.has_same_periods(change.rule, was.rule) {
      promises.travels_alike(corrected, was)
    }

  claim result.size == @objects.size and every at, object in result {
    source = if at == change.position { corrected } else { @objects[at] }
    object == Object { ..source, carrier: object.carrier } and object.carrier <= at
  }

  claim every at, object in @objects { object.outcome is none or result[at] == object }
  claim entries.repacks(@objects, result, change.position, change.rule)
  claim every object in result {
    bag = result[object.carrier]
    bag.carrier == object.carrier
      and bag.outcome == object.outcome
      and promises.travels_alike(object, bag)
  }

  claim every object in result { promises.is_nested(object, result) }

  carriers = change.carriers(self)
  @objects.map(object => {
    at = object.tag.position
    source = if at == change.position { corrected } else { object }
    Object { ..source, carrier: carriers[at] }
  })
}

// Returns an object with another rule, whose periods run from the day of the find. Neither its
// owner nor its finder loses any time that they had.
fn Find.under_rule(self, object: Object, rule: Rule, on: Date) -> Object {
  spec expected = entries.under_rule(self, object, rule, on)

  claim if succeeds {
    expected == result
  } else {
    fails Refusal.past_end_of_calendar and expected is none
  }

  claim if succeeds {
    result == Object {
      ..object,
      rule: result.rule,
      deadlines: result.deadlines,
      visits_from: result.visits_from,
    }
      and result.rule == Rule { ..rule, finder_period: result.rule.finder_period }
      and promises.keeps_time(object, result)
      and if promises.has_same_periods(rule, object.rule) { promises.travels_alike(result, object) }
  }

  claim if succeeds {
    is_newly_sent = object.deadlines.police is none and result.deadlines.police is not none
    result.visits_from == if is_newly_sent { object.trail.size - 1 } else { object.visits_from }
      and if (promises.skips_police(object) or is_newly_sent)
          and not promises.skips_police(result) {
            promises.has_time_from(result, on)
          }
  }

  var changed = Object { ..object, rule }
  if rule.finder_period is none and not rule.personal_information {
    changed.rule.finder_period = object.rule.finder_period
  }

  if changed.rule.has_periods_of(object.rule) { return changed }

  plain = rule.deadlines(@intake.on) else fail Refusal.past_end_of_calendar
  changed.deadlines = Deadlines {
    ..plain,
    owner: max(plain.owner, object.deadlines.owner),
    finder: object.deadlines.finder else plain.finder,
  }

  // On an earlier visit, the police didn't know what it was. Only where it is now counts.
  is_newly_sent = object.deadlines.police is none and plain.police is not none
  if is_newly_sent { changed.visits_from = object.trail.size - 1 }

  // This counts as a handover if it ends the need for the police, or makes one that they meet by
  // holding the object.
  if (object.is_owed_to_police() or is_newly_sent) and not changed.is_owed_to_police() {
    changed.deadlines.owner = max(changed.deadlines.owner, on)
  }

  changed = with_full_finder_period(changed, changed.deadlines.owner)
  checked_on = @end_of_last_check(changed.deadlines) else return changed
  with_full_finder_period(changed, checked_on)
}

internal fn Find.transfer(edit self, tag: Tag, to: Place, on: Date) {
  claim if entries.may_move(old self, tag, to, on) {
    succeeds or fails Refusal.past_end_of_calendar
  } else {
    fails
  }

  claim if fails Refusal.past_end_of_calendar {
    entries.is_too_late_to_extend(old self, on) or entries.is_too_late_to_end_matches(old self, on)
  }

  claim if succeeds { entries.transfers(old self, self, tag, to, on) }
  claim if succeeds { entries.lapses(old @matches, @matches, @objects, on) }
  claim if succeeds { entries.makes_up_for_police(old self, self, tag, to, on) }
  claim promises.waits_for_police(old self, self)

  // A move begins no match.
  claim every report: LossReport {
    every at, object in @objects {
      if promises.could_match(report, @intake, object) {
        promises.could_match(report, @intake, old @objects[at])
      }
    }
  }

  @check_date(on)
  if @loose(tag).place() == to { fail Refusal.already_there(tag, to) }

  // This works on a copy, so that a failure can't leave a bag apart from its contents.
  objects = @objects.map(object => transferred(object, tag, to, on))
  @objects = lapse_matches(edit @matches, objects, on)
  @last_entry_on = on
}

// Returns an object as it is once the one with this tag has moved.
fn transferred(object: Object, tag: Tag, to: Place, on: Date) -> Object {
  claim if succeeds {
    longer = object.trail + [Arrival { on, place: to }]
    result.trail == if object.carrier == tag.position { longer } else { object.trail }
      and result
        == Object { ..entries.with_time_for_police(object, tag, to, on), trail: result.trail }
  }

  claim if succeeds and promises.skips_police(object) and not promises.skips_police(result) {
    promises.has_time_from(result, on)
  }

  claim if fails {
    fails Refusal.past_end_of_calendar and entries.has_no_room_after(object, on)
  }

  if object.carrier != tag.position { return object }

  var moved = object
  if to is :police and object.is_owed_to_police() {
    moved = with_full_finder_period(object, on)
    moved.deadlines.owner = max(object.deadlines.owner, on)
  }

  moved.trail.push(Arrival { on, place: to })
  moved
}

internal fn Find.waive(edit self, tag: Tag, on: Date) {
  @check_date(on)
  _ = @held(tag)
  if @intake.finder is none { fail Refusal.no_finder(tag) }

  for edit object in @objects {
    if object.outcome is none and object.is_part_of(tag.position) { object.is_waived = true }
  }

  @last_entry_on = on
}

// Protects the held objects whose category is one of personal information under new rules.
internal fn Find.protect_personal(edit self, rules: Rules) {
  claim promises.protects_personal(self, rules)
  claim entries.adopts(old self, self, rules)

  for edit object in @objects {
    if object.outcome is none {
      object.rule = rules.protect(object.label.category, object.rule)
    }
  }
}

// A claim may be dated before the last entry, so that an owner who asked in time doesn't lose by
// its being logged late.
internal fn Find.lodge_claim(edit self, tag: Tag, claimant: Name, on: Date) -> ClaimId {
  claim if succeeds {
    @claims
      == old @claims + [OwnerClaim { id: result, tag, claimant, lodged_on: on, status: :pending }]
  }

  last_day = @held(tag).last_day_to_claim()
  if on < @intake.on or (last_day is some(day) and day < on) {
    fail Refusal.outside_owner_period(tag, first_day: @intake.on, last_day)
  }

  id = ClaimId { find: @number, number: @claims.size + 1 }
  @claims.push(OwnerClaim { id, tag, claimant, lodged_on: on, status: :pending })
  @last_entry_on = max(@last_entry_on, on)
  id
}

internal fn Find.uphold_claim(edit self, id: ClaimId, on: Date) {
  lodged = @lodged(id)
  if lodged.status is not :pending { fail Refusal.already_decided(id) }
  rival = @claims.first_where(other => other.tag == lodged.tag and other.status is :upheld(_))
  if rival is some(upheld) { fail Refusal.rival_upheld(upheld.id) }

  @decide(id, :upheld(on), on)
}

internal fn Find.dismiss_claim(edit self, id: ClaimId, on: Date) {
  if @lodged(id).status is :dismissed(_) { fail Refusal.already_decided(id) }

  @decide(id, :dismissed(on), on)
}

// Changes a claim's status, and makes up for the time that it kept the finder waiting.
fn Find.decide(edit self, id: ClaimId, status: ClaimStatus, on: Date) {
  proved require status == :upheld(on) or status == :dismissed(on)

  claim every at, other in old @claims { at == id.number - 1 or @claims.get(at) == other }
  claim if succeeds { entries.makes_up_for_claim(old self, self, id, on) }

  @check_date(on)
  lodged = @lodged(id)

  @objects = @objects.map(object => {
    had_time_left = object.deadlines.finder is some(last_day) and lodged.lodged_on <= last_day
    was_kept_waiting = object.outcome is none and lodged.holds(object) and had_time_left
    if was_kept_waiting { with_full_finder_period(object, on) } else { object }
  })

  edit decided = @claims[id.number - 1]
  if decided.status is :upheld(day) { decided.was_upheld_on = day }
  decided.status = status
  @last_entry_on = on
}

// Makes sure that the finder has a whole period after a hold that ends on this day.
fn with_full_finder_period(object: Object, hold_ended_on: Date) -> Object {
  claim if succeeds {
    result.deadlines.finder == entries.extended(object, hold_ended_on)
  }

  claim if succeeds
      and object.rule.finder_period is not none
      and object.deadlines.finder is not none {
    promises.has_day_after(result, hold_ended_on)
  }

  period = object.rule.finder_period else return object
  promised = object.deadlines.finder else return object
  last_day = period.last_day_after(max(hold_ended_on, object.deadlines.owner))
    else fail Refusal.past_end_of_calendar
  Object { ..object, deadlines: Deadlines { ..object.deadlines, finder: max(promised, last_day) } }
}

// Records a new report's matches. That isn't an entry in the find, so it needn't keep date order.
internal fn Find.match_report(edit self, report: LossReport) {
  proved require every pair in @matches { pair.report != report.id }

  @matches.append(matches_of_report(report, @intake, @objects))
}

// Records the matches that an earlier version missed, by its stricter test of the words.
internal fn Find.add_missed_matches(edit self, reports: [LossReport], index: ReportIndex) {
  proved require promises.are_numbered(reports) and index.size() == reports.size

  claim @objects == old @objects and @last_entry_on == old @last_entry_on
  claim every at in old @matches.size..@matches.size {
    promises.is_of_open_report(@matches[at], reports, @intake)
  }

  claim if promises.has_no_false_match(old self, reports) {
    promises.has_no_false_match(self, reports)
  }

  for object in @objects {
    if object.outcome is not none { continue }
    for at in index.candidates(object.label, @intake.on) {
      if missed_match(@matches, reports[at], @intake, object) is some(pair) { @matches.push(pair) }
    }
  }
}

// The claim has the match's date, but the check is an entry on its own day.
internal fn Find.confirm_match(edit self, report: LossReport, tag: Tag, on: Date) -> ClaimId {
  proved require every pair in @matches {
    pair.report != report.id or pair.claim_on == max(report.on, @intake.on)
  }

  proved require report.on <= on

  claim if succeeds { entries.confirms(old self, self, result, report, tag, on) }

  claim_on = @open_match(report.id, tag).claim_on
  @check_date(on)

  id = @lodge_claim(tag, report.reporter.name, claim_on)
  for edit pair in @matches {
    if pair.is_open_for_report(report.id, :only(tag)) { pair.status = :confirmed(on) }
  }

  @last_entry_on = on
  id
}

internal fn Find.rule_out(edit self, report: ReportId, scope: Scope, on: Date) {
  claim if succeeds { entries.rules_out(old self, self, report, scope, on) }

  @check_date(on)

  ended = @matches.filter(pair => pair.is_open_for_report(report, scope))
  @objects = with_time_for_matches(@objects, ended, on)
  for edit pair in @matches {
    if pair.is_open_for_report(report, scope) { pair.status = :ruled_out(on) }
  }

  @last_entry_on = on
}

// A find that the report doesn't match gets no entry.
internal fn Find.close_report(edit self, report: ReportId, on: Date) {
  claim if succeeds { entries.closes(old self, self, report, on) }
  claim if entries.may_close(old self, report, on) {
    succeeds or fails Refusal.past_end_of_calendar
  } else {
    fails
  }

  claim if fails Refusal.past_end_of_calendar { entries.is_too_late_to_end_matches(old self, on) }

  pair = @matches.first_where(pair => pair.is_open_for_report(report, :whole_find)) else return
  if on < @last_entry_on { fail Refusal.match_has_later_entry(pair.tag, @last_entry_on) }

  @rule_out(report, :whole_find, on)
}

// Ends the matches that an entry undoes by leaving the find with these objects. Returns the objects
// with the finder's further time.
fn lapse_matches(edit matches: List<Match>, objects: [Object], on: Date) -> List<Object> {
  claim if fails { matches == old matches }
  claim if fails {
    fails Refusal.past_end_of_calendar and any pair in old matches {
      pair.status is :open
        and any object in objects { entries.has_no_room_after(object, max(on, pair.claim_on)) }
    }
  }

  claim if succeeds { entries.lapses(old matches, matches, result, on) }
  claim if succeeds {
    entries.makes_up_for_matches(objects, result, entries.lapsing(old matches, result), on)
  }

  claim if succeeds {
    every at, pair in old matches {
      matches[at] == pair or promises.leaves_a_day(objects, result, pair.claim_on, on)
    }
  }

  extended = with_time_for_matches(objects, matches.filter(pair => pair.lapses(objects)), on)
  for edit pair in matches {
    if pair.lapses(objects) { pair.status = :lapsed(on) }
  }

  extended
}

// Gives the finder further time, as if these matches' claims were dismissed on this day. They were
// still waiting on each claim's date, so an entry that's backdated can't end their wait before
// that.
fn with_time_for_matches(objects: [Object], ended: [Match], on: Date) -> List<Object> {
  claim if succeeds { entries.makes_up_for_matches(objects, result, ended, on) }
  claim if succeeds {
    every pair in ended { promises.leaves_a_day(objects, result, pair.claim_on, on) }
  }

  claim if fails {
    fails Refusal.past_end_of_calendar and any pair in ended {
      any object in objects { entries.has_no_room_after(object, max(on, pair.claim_on)) }
    }
  }

  days = ended.map(pair => pair.claim_on)
  (some(first_day), some(latest_day)) = (days.min(), days.max()) else return objects
  objects.map(object => {
    had_time_left = object.deadlines.finder is some(last_day) and first_day <= last_day
    was_kept_waiting = object.outcome is none and had_time_left
    if was_kept_waiting { with_full_finder_period(object, max(on, latest_day)) } else { object }
  })
}

// Gives an object, and all that's packed in it, their final outcome. Nothing else sets one.
internal fn Find.end(edit self, tag: Tag, ending: Ending, on: Date) {
  claim if entries.may_end(old self, tag, ending, on) {
    succeeds or fails Refusal.past_end_of_calendar
  } else {
    fails
  }

  claim if fails Refusal.past_end_of_calendar { entries.is_too_late_to_end_matches(old self, on) }
  claim if succeeds {
    entries.ends(old self, self, tag, ending, on) and @last_entry_on == on
  }

  claim if succeeds { entries.lapses(old @matches, @matches, @objects, on) }

  @check_date(on)
  object = @loose(tag)
  standing = @standing(object, on)
  to = standing.recipient(ending) else fail Refusal.not_allowed(tag, ending, standing)
  outcome = Outcome { ending, to, on }
  if @obstacle(tag, outcome) is some(content) {
    fail Refusal.content_differs(content.tag, @standing(content, on))
  }

  var objects = copy @objects
  for edit leaving in objects {
    if leaving.carrier == tag.position { leaving.outcome = outcome }
  }

  @objects = lapse_matches(edit @matches, objects, on)
  @last_entry_on = on

  // Without this step, the rules on rights and personal information need a long search.
  prove every at, was in old @objects {
    @objects[at].outcome == if was.carrier == tag.position { outcome } else { was.outcome }
  }
}

// Returns something that's packed in a bag, and may not share its outcome.
internal fn Find.obstacle(self, bag: Tag, outcome: Outcome) -> read Object? {
  spec is_disposable = outcome.ending is :disposed
    and @objects.get(bag.position) is some(outer)
    and promises.is_true_standing(self, outer, outcome.on, :disposable(outcome.to))

  claim if is_disposable {
    (result is none) == promises.is_rightful_for_bag(self, bag.position, outcome)
  }

  claim (result is none) == entries.stand_alike(self, bag, outcome.ending, outcome.to, outcome.on)
  claim if result is none {
    every object in @objects {
      if object.carrier == bag.position {
        promises.is_rightful(self, object, outcome) and not promises.is_claimed_apart(self, object)
      }
    }
  }

  @objects.first_where(object => {
    if object.carrier != bag.position { return false }
    @standing(object, outcome.on).recipient(outcome.ending) != outcome.to or @has_own_owner(object)
  })
}

// Whether an object is held for a claim that its bag isn't. The claimants' names can't tell, since
// many people share one.
fn Find.has_own_owner(self, object: Object) -> Bool {
  proved require object.carrier < @objects.size

  claim result == promises.is_claimed_apart(self, object)

  bag = @objects[object.carrier]
  @claims.any(lodged => lodged.holds(object) and not lodged.holds(bag))
}

// Says who has the right to one of this find's objects, if nothing more is logged before `today`.
pub fn Find.standing(self, object: Object, today: Date) -> Standing {
  claim promises.is_true_standing(self, object, today, result)

  if object.outcome is some(outcome) { return :ended(outcome) }
  if @claims.first_where(lodged => lodged.status is :pending) is some(pending) {
    return :claim_pending(pending.id)
  }

  if @verified_owner(object) is some(owner) { return :owner_may_collect(owner) }
  if @lowest_matching_report() is some(id) { return :match_pending(id) }
  if today <= object.deadlines.owner { return :awaiting_owner(until: object.deadlines.owner) }
  if object.is_owed_to_police() { return :awaiting_police }
  if @finder_right(object) is some(:runs(finder, _, until)) and today <= until {
    return :finder_may_collect(finder, until)
  }

  :disposable(route: object.rule.disposal_route)
}

// The innermost upheld claim wins, so that a library gets back its book from a pupil's bag.
fn Find.verified_owner(self, object: Object) -> Name? {
  upheld = @claims.filter(lodged => lodged.status is :upheld(_) and lodged.covers(object))
  upheld.max_by(lodged => lodged.tag.position)?.claimant
}

// A list asks this for each object of a bag, so it doesn't copy the matches.
fn Find.lowest_matching_report(self) -> ReportId? {
  claim if result is some(id) {
    any pair in @matches { pair.status is :open and pair.report == id }
  }

  claim every pair in @matches {
    if pair.status is :open { result is some(id) and id.number <= pair.report.number }
  }

  var lowest: ReportId? = none
  for pair in @matches {
    if pair.status is not :open { continue }
    if pair.report.number <= (lowest else pair.report).number { lowest = pair.report }
  }

  lowest
}

// Whether a pending or upheld claim keeps the owner's right to an object open past its deadline.
pub fn Find.is_claimed(self, object: Object) -> Bool {
  claim result == any lodged in @claims {
    lodged.status is not :dismissed(_) and promises.is_for(lodged, object)
  }

  @claims.any(lodged => lodged.holds(object) and lodged.covers(object))
}

// Says when the finder may collect an object if nothing more is logged, or returns none if they
// never may.
pub fn Find.finder_right(self, object: Object) -> FinderRight? {
  // The days that staff are given are just those on which a release would be rightful.
  claim every day: Date {
    (result is some(:runs(_, after, until)) and after < day <= until)
      == promises.is_finders_on(self, object, day)
  }

  if object.outcome is not none { return none }
  if object.rule.personal_information or object.is_waived { return none }
  finder = try @intake.finder
  until = try object.deadlines.finder
  after = object.deadlines.owner

  if @claims.any(lodged => lodged.holds(object)) { return :held_by_claim }
  if @lowest_matching_report() is not none { return :held_by_report }
  if object.is_owed_to_police() { return :awaiting_police(after) }
  :runs(finder, after, until)
}

internal fn Find.object(self, tag: Tag) -> read Object {
  @objects.get(tag.position) else fail Refusal.unknown_tag(tag)
}

// Returns an object that has no outcome yet.
fn Find.held(self, tag: Tag) -> read Object {
  object = @object(tag)
  if object.outcome is some(outcome) { fail Refusal.already_ended(tag, outcome) }
  object
}

// Returns an object that can go somewhere by itself.
fn Find.loose(self, tag: Tag) -> read Object {
  object = @held(tag)
  if object.packed_in() is some(bag) { fail Refusal.packed(object: tag, bag: bag) }
  object
}

fn Find.lodged(self, id: ClaimId) -> read OwnerClaim {
  @claims.get(id.number - 1) else fail Refusal.unknown_claim(id)
}

internal fn Find.open_match(self, report: ReportId, tag: Tag) -> Match {
  @matches.first_where(pair => pair.is_open_for_report(report, :only(tag)))
    else fail Refusal.not_a_match(report, tag)
}

// Entries go in date order, so that none can be backdated to a time when other facts held.
fn Find.check_date(self, on: Date) {
  if on < @last_entry_on { fail Refusal.before_last_entry(@last_entry_on) }
}

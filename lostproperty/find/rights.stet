// Who may collect an object, and when. A waiver and new rules can each end a finder's right.
part of find

// Says who has the right to one of this find's objects, if nothing more is logged before `today`.
pub fn Find.standing(self, object: Object, today: Date) -> Standing {
  claim promises.is_true_standing(self, object, today, result)

  if object.outcome is some(outcome) { return :ended(outcome) }
  if @claims.first_where(lodged => lodged.status is :pending) is some(pending) {
    return :claim_pending(pending.id)
  }

  if @verified_owner(object) is some(owner) { return :owner_may_collect(owner) }
  if @lowest_matching_report() is some(id) { return :match_pending(id) }
  if today <= object.deadlines.owner { return :awaiting_owner(until: object.deadlines.owner) }
  if object.is_owed_to_police() { return :awaiting_police }
  if @finder_right(object) is some(:runs(finder, _, until)) and today <= until {
    return :finder_may_collect(finder, until)
  }

  :disposable(route: object.rule.disposal_route)
}

// The innermost upheld claim wins, so that a library gets back its book from a pupil's bag.
fn Find.verified_owner(self, object: Object) -> Name? {
  upheld = @claims.filter(lodged => lodged.status is :upheld(_) and lodged.covers(object))
  upheld.max_by(lodged => lodged.tag.position)?.claimant
}

// A list asks this for each object of a bag, so it doesn't copy the matches.
fn Find.lowest_matching_report(self) -> ReportId? {
  claim if result is some(id) {
    any pair in @matches { pair.status is :open and pair.report == id }
  }

  claim every pair in @matches {
    if pair.status is :open { result is some(id) and id.number <= pair.report.number }
  }

  var lowest: ReportId? = none
  for pair in @matches {
    if pair.status is not :open { continue }
    if pair.report.number <= (lowest else pair.report).number { lowest = pair.report }
  }

  lowest
}

// Whether a pending or upheld claim keeps the owner's right to an object open past its deadline.
pub fn Find.is_claimed(self, object: Object) -> Bool {
  claim result == any lodged in @claims {
    lodged.status is not :dismissed(_) and promises.is_for(lodged, object)
  }

  @claims.any(lodged => lodged.holds(object) and lodged.covers(object))
}

// Says when the finder may collect an object if nothing more is logged, or returns none if they
// never may.
pub fn Find.finder_right(self, object: Object) -> FinderRight? {
  // The days that staff are given are just those on which a release would be rightful.
  claim every day: Date {
    (result is some(:runs(_, after, until)) and after < day <= until)
      == promises.is_finders_on(self, object, day)
  }

  if object.outcome is not none { return none }
  if object.rule.personal_information or object.is_waived { return none }
  finder = try @intake.finder
  until = try object.deadlines.finder
  after = object.deadlines.owner

  if @claims.any(lodged => lodged.holds(object)) { return :held_by_claim }
  if @lowest_matching_report() is not none { return :held_by_report }
  if object.is_owed_to_police() { return :awaiting_police(after) }
  :runs(finder, after, until)
}

internal fn Find.waive(edit self, tag: Tag, on: Date) {
  @check_date(on)
  _ = @held(tag)
  if @intake.finder is none { fail Refusal.no_finder(tag) }

  for edit object in @objects {
    if object.outcome is none and object.is_part_of(tag.position) { object.is_waived = true }
  }

  @last_entry_on = on
}

// Protects the held objects whose category is one of personal information under new rules.
internal fn Find.protect_personal(edit self, rules: Rules) {
  claim promises.protects_personal(self, rules)
  claim entries.adopts(old self, self, rules)

  for edit object in @objects {
    if object.outcome is none {
      object.rule = rules.protect(object.label.category, object.rule)
    }
  }
}

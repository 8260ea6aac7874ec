// Logging owners' claims, and deciding them.
part of find

// A claim may be dated before the last entry, so that an owner who asked in time doesn't lose by
// its being logged late.
internal fn Find.lodge_claim(edit self, tag: Tag, claimant: Name, on: Date) -> ClaimId {
  claim if succeeds {
    @claims
      == old @claims + [OwnerClaim { id: result, tag, claimant, lodged_on: on, status: :pending }]
  }

  object = @held(tag)
  if on < @intake.on or not object.is_claim_in_time(on) {
    last_day = object.last_day_to_claim()
    fail Refusal.outside_owner_period(tag, first_day: @intake.on, last_day)
  }

  id = ClaimId { find: @number, number: @claims.size + 1 }
  @claims.push(OwnerClaim { id, tag, claimant, lodged_on: on, status: :pending })
  @last_entry_on = max(@last_entry_on, on)
  id
}

internal fn Find.uphold_claim(edit self, id: ClaimId, on: Date) {
  lodged = @lodged(id)
  if lodged.status is not :pending { fail Refusal.already_decided(id) }
  rival = @claims.first_where(other => other.tag == lodged.tag and other.status is :upheld(_))
  if rival is some(upheld) { fail Refusal.rival_upheld(upheld.id) }

  @decide(id, :upheld(on), on)
}

internal fn Find.dismiss_claim(edit self, id: ClaimId, on: Date) {
  if @lodged(id).status is :dismissed(_) { fail Refusal.already_decided(id) }

  @decide(id, :dismissed(on), on)
}

// Changes a claim's status, and makes up for the time that it kept the finder waiting.
fn Find.decide(edit self, id: ClaimId, status: ClaimStatus, on: Date) {
  proved require status == :upheld(on) or status == :dismissed(on)

  claim every at, other in old @claims { at == id.number - 1 or @claims.get(at) == other }
  claim if succeeds { entries.makes_up_for_claim(old self, self, id, on) }

  @check_date(on)
  lodged = @lodged(id)

  hold = Hold { began_on: lodged.lodged_on, ended_on: on }
  @objects =
    @objects.map(object => if lodged.holds(object) { after_hold(object, hold) } else { object })

  edit decided = @claims[id.number - 1]
  if decided.status is :upheld(day) { decided.was_upheld_on = day }
  decided.status = status
  @last_entry_on = on
}

fn Find.lodged(self, id: ClaimId) -> read OwnerClaim {
  @claims.get(id.number - 1) else fail Refusal.unknown_claim(id)
}

// Someone's claim to be the owner of an object.
import time { Date }
import ./object { Object }
import ./rules { Name }
import ./tag { ClaimId, Tag }

pub type ClaimStatus = pending | upheld(on: Date) | dismissed(on: Date)

pub data OwnerClaim {
  id: ClaimId,
  tag: Tag,
  claimant: Name,
  lodged_on: Date,
  status: ClaimStatus,
  was_upheld_on: Date? = none,  // This is set if the claim was upheld, and later dismissed.
}

// A claim on a bag is also one on all that was found in it, and could still be claimed that day.
internal fn OwnerClaim.covers(self, object: Object) -> Bool {
  object.is_part_of(@tag.position) and object.is_claim_in_time(@lodged_on)
}

// Whether this claim keeps an object of the same find from its finder and from disposal. Things
// that were found together probably have one owner, so a pending claim holds them all.
internal fn OwnerClaim.holds(self, object: Object) -> Bool {
  match @status {
    :pending => true
    :upheld(_) => @covers(object)
    :dismissed(_) => false
  }
}

internal fn OwnerClaim.decided_on(self) -> Date? {
  match @status {
    :pending => none
    :upheld(on) | :dismissed(on) => on
  }
}

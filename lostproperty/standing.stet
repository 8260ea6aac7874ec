// Who has the right to an object on a given day.
import time { Date }
import ./object { Ending, Outcome }
import ./rules { Name }
import ./tag { ClaimId, ReportId }

pub type Standing =
  | awaiting_owner(until: Date)
  | claim_pending(ClaimId)
  | owner_may_collect(owner: Name)
  | match_pending(ReportId)
  | awaiting_police  // The owner's time is over, but the police have yet to see the object.
  | finder_may_collect(finder: Name, until: Date)
  | disposable(route: Name)
  | ended(Outcome)

pub Standing is Shown {
  fn text(self) -> Text {
    match self {
      :awaiting_owner(until) => "its owner may claim it until {until}"
      :claim_pending(id) => "it's on hold while claim {id} is checked"
      :owner_may_collect(owner) => "its owner ({owner}) may collect it"
      :match_pending(id) => "it's on hold while report {id} is checked"
      :awaiting_police => "it has to go to the police first"
      :finder_may_collect(finder, until) => "its finder ({finder}) may collect it until {until}"
      :disposable(route) => "it's due for disposal ({route})"
      :ended(outcome) => "it was {outcome}"
    }
  }
}

// Returns who or what would get the object, or none if it may not end that way now.
pub fn Standing.recipient(self, ending: Ending) -> Name? {
  claim (result is not none) == match ending {
    :returned => self is :owner_may_collect(_)
    :released => self is :finder_may_collect(_, _)
    :disposed => self is :disposable(_)
  }

  match self {
    :owner_may_collect(owner) if ending is :returned => owner
    :finder_may_collect(finder, _) if ending is :released => finder
    :disposable(route) if ending is :disposed => route
    else => none
  }
}

// When a finder may collect an object. A right that's on hold has no last day yet, since the end of
// the hold may move that.
pub type FinderRight =
  | runs(finder: Name, after: Date, until: Date)  // This includes `until`, but not `after`.
  | held_by_claim
  | held_by_report
  | awaiting_police(after: Date)

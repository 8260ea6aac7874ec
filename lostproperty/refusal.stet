// The reasons for which the register refuses an entry.
import time { Date }
import ./object { Ending, Outcome, Place }
import ./standing { Standing }
import ./tag { ClaimId, ReportId, Tag }

pub type Refusal =
  | unknown_station(Text)
  | station_in_use(Text)
  | unknown_category(Text)
  | category_in_use(Text)
  | unknown_tag(Tag)
  | before_last_entry(Date)
  | past_end_of_calendar
  | already_there(Tag, Place)
  | packed(object: Tag, bag: Tag)
  | not_packed(Tag)
  | already_ended(Tag, Outcome)
  | no_finder(Tag)
  | not_allowed(Tag, Ending, Standing)
  | content_differs(Tag, Standing)
  | unknown_claim(ClaimId)
  | outside_owner_period(tag: Tag, first_day: Date, last_day: Date?)
  | already_decided(ClaimId)
  | rival_upheld(ClaimId)
  | future_loss(today: Date)
  | unknown_report(ReportId)
  | before_report(ReportId, Date)
  | not_a_match(ReportId, Tag)
  | already_closed(ReportId, Date)
  | match_has_later_entry(Tag, Date)
  | same_category(Tag, Text)
  | loses_protection(Tag, Text)

pub Refusal is Shown {
  fn text(self) -> Text {
    match self {
      :unknown_station(name) => "the rules have no station called {name}"
      :station_in_use(name) => "the rules leave out {name}, which still holds objects"
      :unknown_category(name) => "the rules have no category called {name}"
      :category_in_use(name) =>
        "the rules leave out the category {name}, which a held object or an open report has"
      :unknown_tag(tag) => "no object has the tag {tag}"
      :before_last_entry(date) => "this find already has an entry dated {date}, which is later"
      :past_end_of_calendar => "a holding period would end after the year 9999"
      :already_there(tag, place) => "{tag} is already at {place}"
      :packed(object, bag) => "{object} is packed in {bag}, so unpack it first"
      :not_packed(tag) => "{tag} isn't packed in anything"
      :already_ended(tag, outcome) => "{tag} was {outcome}"
      :no_finder(tag) => "{tag} has no finder"
      :not_allowed(tag, ending, standing) => "{tag} can't be {ending.verb}: {standing}"
      :content_differs(tag, standing) => "unpack {tag} first: {standing}"
      :unknown_claim(id) => "there's no claim {id}"
      :outside_owner_period(tag, first, none) => "{tag} can only be claimed from {first}"
      :outside_owner_period(tag, first, some(last)) =>
        "{tag} can only be claimed from {first} to {last}"
      :already_decided(id) => "claim {id} has already been decided"
      :rival_upheld(id) => "claim {id} on the same object was upheld, so dismiss that first"
      :future_loss(today) => "the loss can't be dated after {today}"
      :unknown_report(id) => "there's no report {id}"
      :before_report(id, date) => "report {id} is dated {date}, which is later"
      :not_a_match(id, tag) => "report {id} doesn't match {tag}"
      :already_closed(id, date) => "report {id} was closed on {date}"
      :match_has_later_entry(tag, date) =>
        "{tag} can't be ruled out: its find already has an entry dated {date}, which is later"
      :same_category(tag, name) => "{tag} already has the category {name}"
      :loses_protection(tag, name) =>
        "{tag} is marked as personal information, and the category {name} isn't"
    }
  }
}

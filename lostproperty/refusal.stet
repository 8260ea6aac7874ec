// The reasons for which the register refuses an entry.
import time { Date }
import ./object { Place }
import ./tag { Tag }

pub type Refusal =
  | unknown_station(Text)
  | unknown_category(Text)
  | unknown_tag(Tag)
  | before_last_entry(Date)
  | past_end_of_calendar
  | already_there(Tag, Place)
  | packed(object: Tag, bag: Tag)
  | not_packed(Tag)

pub Refusal is Shown {
  fn text(self) -> Text {
    match self {
      :unknown_station(name) => "the rules have no station called {name}"
      :unknown_category(name) => "the rules have no category called {name}"
      :unknown_tag(tag) => "no object has the tag {tag}"
      :before_last_entry(date) => "this find already has an entry dated {date}, which is later"
      :past_end_of_calendar => "a holding period would end after the year 9999"
      :already_there(tag, place) => "{tag} is already at {place}"
      :packed(object, bag) => "{object} is packed in {bag}, so unpack it first"
      :not_packed(tag) => "{tag} isn't packed in anything"
    }
  }
}

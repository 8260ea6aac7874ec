// What the railway supplies: its stations, and the rule for each category of object.
import json { Json }
import time { Date }
import unicode
import ./period { Period }

pub type Name = Text where not unicode.trim(it).is_empty(), "can't be blank"

type FinderPeriod = Period
  where it != :days(0) and it != :months(0), "can't be zero. Leave it out if finders have no right"

// The finder's period follows the owner's. The others all run from the day of the find.
pub data Rule {
  personal_information: Bool,
  to_central_within: Period? = none,
  to_police_within: Period? = none,
  owner_period: Period,
  finder_period: FinderPeriod? = none,
  disposal_route: Name,
}

pub data Rules { stations: List<Name>, categories: Map<Name, Rule> }
  where not stations.has("central") and not stations.has("police"),
    "a station can't be called central or police"

pub Rules is Json

// An unknown name fails, since a misspelled "to_police_within" would keep wallets from the police.
pub fn Rules.from_json(source: [u8]) -> Rules fails json.Error { json.decode_strict<Rules>(source) }

// Gives an earlier rule for a category its mark and its route, if these rules call it personal.
internal fn Rules.protect(self, category: Str, earlier: Rule) -> Rule {
  rule = @categories.get(category) else return earlier
  if not rule.personal_information { return earlier }
  Rule { ..earlier, personal_information: true, disposal_route: rule.disposal_route }
}

// Whether these rules have a category that later ones lack.
internal fn Rules.loses(self, category: Str, later: Rules) -> Bool {
  @categories.has(category) and not later.categories.has(category)
}

internal fn Rule.has_periods_of(self, other: Rule) -> Bool {
  @to_central_within == other.to_central_within
    and @to_police_within == other.to_police_within
    and @owner_period == other.owner_period
    and @finder_period == other.finder_period
}

// The last day of each of a rule's periods, for one object.
pub data Deadlines { central: Date?, police: Date?, owner: Date, finder: Date? }

// Returns none if a period would end after the year 9999.
pub fn Rule.deadlines(self, found_on: Date) -> Deadlines? {
  claim if result is some(days) { @sets(days, found_on) }
  claim if result is none { @outlasts_calendar(found_on) }

  owner = try @owner_period.last_day_after(found_on)
  var deadlines = Deadlines { central: none, police: none, owner, finder: none }
  if @to_central_within is some(period) { deadlines.central = try period.last_day_after(found_on) }
  if @to_police_within is some(period) { deadlines.police = try period.last_day_after(found_on) }
  if @finder_period is some(period) { deadlines.finder = try period.last_day_after(owner) }
  deadlines
}

// Whether these are the deadlines of an object that was found on this day, before any extension.
internal spec fn Rule.sets(self, deadlines: Deadlines, found_on: Date) -> Bool {
  is_end_of(@to_central_within, found_on, deadlines.central)
    and is_end_of(@to_police_within, found_on, deadlines.police)
    and @owner_period.ends_on(found_on, deadlines.owner)
    and is_end_of(@finder_period, deadlines.owner, deadlines.finder)
}

// There's a deadline exactly if there's a period.
spec fn is_end_of(period: Period?, event: Date, deadline: Date?) -> Bool {
  given = period else return deadline is none
  deadline is some(last_day) and given.ends_on(event, last_day)
}

internal spec fn Rule.outlasts_calendar(self, found_on: Date) -> Bool {
  owner = @owner_period.last_day_after(found_on) else return true
  (@to_central_within is some(central) and central.outlasts_calendar(found_on))
    or (@to_police_within is some(police) and police.outlasts_calendar(found_on))
    or (@finder_period is some(finder) and finder.outlasts_calendar(owner))
}

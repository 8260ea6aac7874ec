import ./helpers { day, rule_of, sample_rules }

const one_category =
  `{"stations": ["Meguro"], "categories": {"hat": {"personal_information": false, `
    + `"owner_period": "3 months", "finder_period": "7 days", "disposal_route": "sale"}}}`

test "rules are read from JSON" {
  expect Rules.from_json(one_category).categories.get("hat") == Rule {
    personal_information: false,
    owner_period: :months(3),
    finder_period: :days(7),
    disposal_route: "sale",
  }
}

test "a mistake in the rules is never passed over" {
  (right, wrong) = each(
    (`"personal_information": false, `, ""),
    ("finder_period", "finders_period"),
    ("7 days", "0 days"),
    ("3 months", "3"),
    ("sale", "\u{3000}"),
    ("Meguro", "police"),
    ("Meguro", "central"),
  )
  expect Rules.from_json(one_category.replace(right, wrong)) fails json.Error { .. }
}

test "the finder's period follows the owner's" {
  expect rule_of(sample_rules(), "wallet").deadlines(day(0))
    == Deadlines { central: day(2), police: day(4), owner: day(10), finder: day(15) }
  expect rule_of(sample_rules(), "food").deadlines(day(0))
    == Deadlines { central: none, police: none, owner: day(1), finder: none }
}

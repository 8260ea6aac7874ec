// What the library's tests share.
import json
import time { Date }
import ./lostproperty { Intake, Label, Loss, Register, ReportId, Reporter, Rule, Rules, Tag }

pub const suzuki = Reporter { name: "Suzuki", contact: "090-1234" }
pub const end_of_calendar = Date { year: 9999, month: 12, day: 31 }

// Returns the date that's `number` days after the one on which the tests' objects are found.
pub fn day(number: Int) -> Date {
  Date { year: 2026, month: 4, day: 1 }.plus_days(number) else panic("tests stay in the calendar")
}

pub fn sample_rules() -> Rules {
  ordinary = Rule {
    personal_information: false,
    to_central_within: :days(2),
    owner_period: :days(10),
    finder_period: :days(5),
    disposal_route: "sale",
  }

  Rules {
    stations: ["Shibuya", "Meguro"],
    categories: Map.of_pairs([
      ("bag", ordinary),
      ("book", ordinary),
      ("wallet", Rule { ..ordinary, to_police_within: :days(4) }),
      // This keeps the finder's period, which personal information has to override.
      ("diary", Rule { ..ordinary, personal_information: true, disposal_route: "shredding" }),
      (
        "food",
        Rule { personal_information: false, owner_period: :days(1), disposal_route: "waste" },
      ),
    ]),
  }
}

// Returns a category's rule, to read or to change. A mistyped name fails the test.
pub fn rule_of(rules: Rules, category: Str) -> edit Rule {
  rules.categories.get(category) else panic("the rules have no such category")
}

pub fn drop_category(edit rules: Rules, category: Str) {
  expect rules.categories.swap_remove(category) is not none
}

pub fn label(category: Str) -> Label { Label { category, description: "a {category}" } }

pub fn empty_register() -> Register { Register.new(sample_rules()) }

// Logs an object that Sato handed in at Shibuya on day 0.
pub fn hand_in(edit register: Register, category: Str) -> Tag {
  register.log_find(label(category), Intake { on: day(0), station: "Shibuya", finder: "Sato" })
}

pub fn put_in(edit register: Register, bag: Tag, category: Str) -> Tag {
  register.log_content(bag, label(category), day(0))
}

// Logs Suzuki's report of a loss on day 0.
pub fn ring(edit register: Register, category: Str, on: Int) -> ReportId {
  register.log_report(Loss { category, on: day(0) }, suzuki, day(on))
}

pub fn matching_reports(register: Register) -> List<ReportId> {
  register.open_matches().map(pair => pair.report)
}

// Saves a register so that it's read as an older one, whose reports are matched afresh.
pub fn as_version_2(register: Register) -> Text {
  saved = json.encode(register)
  expect saved.contains(`"stet_version":3`)
  saved.replace(`"stet_version":3`, `"stet_version":2`)
}

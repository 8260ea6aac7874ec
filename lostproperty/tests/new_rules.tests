import ../helpers {
  day, drop_category, empty_register, hand_in, label, put_in, rule_of, sample_rules,
}
import ../lostproperty { Register, Rule, Tag }

test "a shorter period doesn't cut a right that has begun" {
  var register = empty_register(), rules = sample_rules()
  earlier = hand_in(edit register, "bag")
  rule_of(edit rules, "bag").owner_period = :days(1)
  register.adopt_rules(rules)
  later = hand_in(edit register, "bag")

  expect register.standing(earlier, day(0)) == :awaiting_owner(until: day(10))
  expect register.standing(later, day(0)) == :awaiting_owner(until: day(1))
}

test "a category that becomes personal protects what's already packed" {
  var register = empty_register(), rules = sample_rules()
  bag = hand_in(edit register, "bag")
  book = put_in(edit register, bag, "book")
  rule_of(edit rules, "book").personal_information = true
  register.adopt_rules(rules)

  expect register.end(bag, :released, day(11)) fails :content_differs(_, _)
  register.unpack(book, day(11))
  register.end(bag, :released, day(11))
  expect register.end(book, :released, day(11)) fails :not_allowed(_, _, _)
}

test "a station can't close until it's empty" {
  var register = empty_register(), rules = sample_rules()
  bag = hand_in(edit register, "bag")
  rules.stations = ["Meguro"]

  expect register.adopt_rules(rules) fails :station_in_use("Shibuya")
  register.transfer(bag, :central, day(1))
  register.adopt_rules(rules)
}

test "a category can't be dropped while something packed has it, even at the police" {
  var register = empty_register(), rules = sample_rules()
  bag = hand_in(edit register, "bag")
  _ = put_in(edit register, bag, "book")
  register.transfer(bag, each(:central, :police), day(1))
  drop_category(edit rules, "book")

  expect register.adopt_rules(rules) fails :category_in_use("book")
  register.end(bag, :released, day(11))
  register.adopt_rules(rules)
}

type Days = Int where 1 <= it <= 20

// What one edition of the rules says about books, unless it leaves them out.
type BookRule = missing | like_bags | own(Terms)

data Terms { central: Days?, police: Days?, owner: Days, finder: Days?, is_personal: Bool }

fn BookRule.rule(self, edition: Size) -> Rule? {
  match self {
    :missing => none
    :like_bags => rule_of(sample_rules(), "bag")
    :own(terms) => Rule {
      personal_information: terms.is_personal,
      to_central_within: terms.central.map(days => :days(days)),
      to_police_within: terms.police.map(days => :days(days)),
      owner_period: :days(terms.owner),
      finder_period: terms.finder.map(days => :days(days)),
      disposal_route: "route {edition}",
    }
  }
}

fn correct_books(edit register: Register, on: Int) {
  for object in register.finds.flat_map(find => find.objects) {
    if object.label.category == "book" { _ = register.correct(object.tag, "diary", day(on)) }
  }
}

// A bag is found under each edition, and a book is then noticed in every bag so far. Before an
// edition that lacks books, those that are held are corrected to diaries.
test "contents have the periods that their find was logged under" (editions: List<BookRule>) {
  var register = empty_register()
  for latest, edition in editions.first_items(8) {
    var rules = sample_rules()
    drop_category(edit rules, "book")
    if edition.rule(latest) is some(rule) {
      rules.categories["book"] = rule
    } else {
      correct_books(edit register, latest)
    }

    register.adopt_rules(rules)
    _ = hand_in(edit register, "bag")

    for at in 0..=latest {
      bag = Tag { find: at + 1 }
      current = edition.rule(latest) else {
        expect put_in(edit register, bag, "book") fails :unknown_category("book")
        continue
      }

      var expected = editions[at].rule(at) else copy current
      if current.personal_information {
        expected.personal_information = true
        expected.disposal_route = current.disposal_route
      }

      book = register.object(register.log_content(bag, label("book"), day(latest)))
      expect book.rule == expected
      expect book.deadlines == expected.deadlines(day(0))
      expect (book.packed_in() == bag) == (expected == register.object(bag).rule)
    }
  }
}

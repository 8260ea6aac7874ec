import ../helpers {
  day, drop_category, empty_register, end_of_calendar, hand_in, label, matching_reports, put_in,
  ring, rule_of, sample_rules,
}
import ../lostproperty { Correction, Deadlines, Place, Register, Rule }

// Its rules also have a coat, which an owner has 20 days to claim and a finder 2, and an id-card.
fn wider_register() -> Register {
  var rules = sample_rules()
  bag = rule_of(rules, "bag")
  rules.categories["coat"] = Rule { ..bag, owner_period: :days(20), finder_period: :days(2) }
  rules.categories["id-card"] = Rule { ..bag, personal_information: true, finder_period: none }
  Register.new(rules)
}

test "each correction is recorded, and the rest of the record stays" {
  var register = empty_register()
  tag = hand_in(edit register, "bag")
  register.transfer(tag, :central, day(1))
  register.waive(tag, day(1))
  var expected = copy register.object(tag)

  _ = register.correct(tag, "book", day(2))
  _ = register.correct(tag, "bag", day(3))
  expected.corrections = [
    Correction { on: day(2), earlier_category: "bag" },
    Correction { on: day(3), earlier_category: "book" },
  ]
  expect register.object(tag) == expected
}

test "new periods run from the find, but bring neither right's deadline forward" {
  (from, to, owner, finder) =
    each(("food", "bag", 10, 15), ("bag", "coat", 20, 22), ("coat", "bag", 20, 25))
  var register = wider_register()
  tag = hand_in(edit register, from)

  _ = register.correct(tag, to, day(each(0, 99)))
  expect register.object(tag).deadlines
    == Deadlines { central: day(2), police: none, owner: day(owner), finder: day(finder) }
}

test "a finder keeps their right in a category that gives none, even through a check" {
  var register = empty_register()
  tag = hand_in(edit register, "bag")
  _ = register.correct(tag, "food", day(1))
  expect register.standing(tag, day(10)) == :awaiting_owner(day(10))
  expect register.standing(tag, day(11)) == :finder_may_collect("Sato", day(15))
  expect register.duties(day(15)).is_empty()

  register.dismiss_claim(register.lodge_claim(tag, "Suzuki", day(10)), day(30))
  expect register.standing(tag, day(31)) == :finder_may_collect("Sato", day(35))
}

test "a finder doesn't lose a new period to a claim that was checked before the correction" {
  var register = empty_register()
  tag = hand_in(edit register, "food")
  register.dismiss_claim(register.lodge_claim(tag, "Suzuki", day(1)), day(30))

  _ = register.correct(tag, "bag", day(31))
  expect register.standing(tag, day(31)) == :finder_may_collect("Sato", day(35))
}

test "a correction that ends a late wait for the police counts as the handover" {
  var register = empty_register()
  unclaimed = hand_in(edit register, "wallet")
  claimed = hand_in(edit register, "wallet")
  register.uphold_claim(register.lodge_claim(claimed, "Suzuki", day(20)), day(20))

  for tag in [unclaimed, claimed] { _ = register.correct(tag, "bag", day(30)) }
  expect register.standing(unclaimed, day(30)) == :awaiting_owner(day(30))
  expect register.standing(unclaimed, day(31)) == :finder_may_collect("Sato", day(35))
  expect register.standing(claimed, day(99)) == :owner_may_collect("Suzuki")
}

test "what's packed in a corrected object later is owed to the police with it" {
  var register = empty_register()
  purse = hand_in(edit register, "bag")
  for place in [Place.police, :central] { register.transfer(purse, place, day(0)) }
  _ = register.correct(purse, "wallet", day(0))
  inner = put_in(edit register, purse, "wallet")
  expect register.object(inner).packed_in() == purse

  register.unpack(inner, day(0))
  expect register.standing(each(purse, inner), day(11)) == :awaiting_police
}

test "a wallet that's corrected at the police leaves everyone the time of one that's logged rightly" {
  (mistaken, on) = (each("bag", "food"), day(each(0..20)))
  var register = empty_register()
  bag = hand_in(edit register, "bag")
  register.transfer(bag, :police, day(0))
  logged = register.log_content(bag, label("wallet"), on)
  corrected = register.log_content(bag, label(mistaken), on)

  _ = register.correct(corrected, "wallet", on)
  expect register.object(corrected).deadlines == register.object(logged).deadlines
}

test "what's corrected to a personal category stays personal, whatever is adopted later" {
  var register = wider_register(), rules = register.rules
  tag = hand_in(edit register, "book")
  for category in ["diary", "id-card"] {
    _ = register.correct(tag, category, day(1))
    expect register.end(tag, :released, day(11)) fails :not_allowed(_, _, :disposable(_))
  }

  for _, edit rule in rules.categories { rule.personal_information = false }
  register.adopt_rules(rules)
  expect register.correct(tag, "book", day(1)) fails :loses_protection(_, _)
  _ = register.correct(tag, "diary", day(1))  // It was personal when the find was logged.
  expect register.standing(tag, day(11)) == :disposable("shredding")
}

test "a correction takes today's protection, and needs a category that today's rules have" {
  var register = empty_register(), rules = wider_register().rules
  tag = hand_in(edit register, "bag")
  drop_category(edit rules, "wallet")
  edit book = rule_of(edit rules, "book")
  book.personal_information = true
  book.disposal_route = "pulping"

  register.adopt_rules(rules)
  expect register.correct(tag, "wallet", day(1)) fails :unknown_category(_)
  _ = register.correct(tag, "coat", day(1))
  expect register.standing(tag, day(21)) == :finder_may_collect("Sato", day(22))
  _ = register.correct(tag, "book", day(1))
  expect register.standing(tag, day(21)) == :disposable("pulping")
}

test "a correction changes nothing if the calendar has no room for its periods" {
  var register = empty_register()
  tag = hand_in(edit register, "wallet")
  before = register

  expect register.correct(tag, "bag", end_of_calendar) fails :past_end_of_calendar
  expect register == before
}

test "a correction unpacks the object and what's directly in it, each with its own contents" {
  var register = empty_register()
  suitcase = hand_in(edit register, "bag")
  pouch = put_in(edit register, suitcase, "bag")
  sleeve = put_in(edit register, pouch, "bag")
  book = put_in(edit register, sleeve, "book")
  atlas = put_in(edit register, suitcase, "book")
  purse = put_in(edit register, pouch, "wallet")

  expect register.correct(pouch, "wallet", day(1)) == [pouch, sleeve]
  expect register.correct(pouch, "bag", day(1)).is_empty()
  expect register.object(each(pouch, sleeve, purse)).packed_in() is none
  expect register.object(book).packed_in() == sleeve
  expect register.object(atlas).packed_in() == suitcase
}

test "packing goes by what an object is directly in, and not by the outermost bag" {
  var register = empty_register(), rules = sample_rules()
  bag = hand_in(edit register, "bag")
  album = put_in(edit register, bag, "book")
  sleeve = put_in(edit register, album, "bag")
  booklet = put_in(edit register, sleeve, "book")
  rules.categories["book"] = rule_of(rules, "diary")
  register.adopt_rules(rules)

  expect register.correct(sleeve, "diary", day(1)).is_empty()
  expect register.end(bag, :released, day(11)) fails :content_differs(_, _)
  expect register.correct(album, "diary", day(1)) == [album]
  expect register.object(each(sleeve, booklet)).packed_in() == album
}

test "what's corrected back matches again, unless staff checked the pair or closed the report" {
  var register = empty_register()
  tag = hand_in(edit register, "bag")
  unchecked = ring(edit register, "bag", 1)
  closed = ring(edit register, "bag", 1)
  register.rule_out(ring(edit register, "bag", 1), tag, day(1))
  _ = register.confirm_match(ring(edit register, "bag", 1), tag, day(1))

  _ = register.correct(tag, "book", day(2))
  expect matching_reports(register).is_empty()
  register.close_report(closed, day(2))
  _ = register.correct(tag, "bag", day(30))
  expect matching_reports(register) == [unchecked]
  _ = register.confirm_match(unchecked, tag, day(30))
}

test "a correction that ends a match gives the finder time for the whole find" {
  var register = empty_register()
  bag = hand_in(edit register, "bag")
  book = put_in(edit register, bag, "book")
  (corrected_on, last_day) = each((2, 15), (30, 35))
  _ = ring(edit register, "book", 10)

  _ = register.correct(book, each("bag", "food"), day(corrected_on))
  expect register.standing(each(bag, book), day(last_day))
    == :finder_may_collect("Sato", day(last_day))
}

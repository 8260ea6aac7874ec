import ../helpers { day, empty_register, hand_in, put_in, sample_rules }

test "a shorter period doesn't cut a right that has begun" {
  var register = empty_register(), rules = sample_rules()
  earlier = hand_in(edit register, "bag")
  if edit rules.categories.get("bag") is some(rule) { rule.owner_period = :days(1) }
  register.adopt_rules(rules)
  later = hand_in(edit register, "bag")

  expect register.standing(earlier, day(0)) == :awaiting_owner(until: day(10))
  expect register.standing(later, day(0)) == :awaiting_owner(until: day(1))
}

test "a category that becomes personal protects what's already packed" {
  var register = empty_register(), rules = sample_rules()
  bag = hand_in(edit register, "bag")
  book = put_in(edit register, bag, "book")
  if edit rules.categories.get("book") is some(rule) { rule.personal_information = true }
  register.adopt_rules(rules)

  expect register.end(bag, :released, day(11)) fails :content_differs(_, _)
  register.unpack(book, day(11))
  register.end(bag, :released, day(11))
  expect register.end(book, :released, day(11)) fails :not_allowed(_, _, _)
}

test "a station can't close until it's empty" {
  var register = empty_register(), rules = sample_rules()
  bag = hand_in(edit register, "bag")
  rules.stations = ["Meguro"]

  expect register.adopt_rules(rules) fails :station_in_use("Shibuya")
  register.transfer(bag, :central, day(1))
  register.adopt_rules(rules)
}

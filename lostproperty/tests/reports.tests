import ../helpers {
  day, empty_register, end_of_calendar, hand_in, label, matching_reports, put_in, ring,
}
import ../lostproperty { Duty, Loss }

test "a search covers what's found from the day of the loss to 14 days after" {
  var register = empty_register()
  bag = hand_in(edit register, "bag")

  expect register.search(Loss { category: "bag", on: day(each(-14, 0)) }, day(1)) == [bag]
  expect register.search(Loss { category: "bag", on: day(each(-15, 1)) }, day(1)).is_empty()
}

test "a search finds what's packed or past its deadline, until it has gone" {
  var register = empty_register()
  bag = hand_in(edit register, "bag")
  book = put_in(edit register, bag, "book")
  register.transfer(bag, :station("Meguro"), day(1))
  loss = Loss { category: "book", on: day(0), station: "Shibuya" }

  expect register.search(loss, day(16)) == [book]
  expect register.search(Loss { ..loss, station: "Meguro" }, day(16)).is_empty()
  register.end(bag, :disposed, day(16))
  expect register.search(loss, day(16)).is_empty()
}

test "a report only matches while a claim of its date would be in time" {
  var register = empty_register()
  _ = hand_in(edit register, "bag")
  wallet = hand_in(edit register, "wallet")
  in_time = ring(edit register, "bag", 10)
  _ = ring(edit register, "bag", 11)
  on_handover = ring(edit register, "wallet", 20)
  after_handover = ring(edit register, "wallet", 21)
  expect matching_reports(register) == [in_time, on_handover, after_handover]

  register.transfer(wallet, :police, day(20))
  expect matching_reports(register) == [in_time, on_handover]
}

test "a return ends the matches of what's packed in the bag" {
  var register = empty_register()
  bag = hand_in(edit register, "bag")
  _ = put_in(edit register, bag, "book")
  _ = put_in(edit register, bag, "wallet")
  _ = ring(edit register, "book", 1)
  for_wallet = ring(edit register, "wallet", 1)
  register.uphold_claim(register.lodge_claim(bag, "Tanaka", day(2)), day(2))

  register.end(bag, :returned, day(2))
  expect matching_reports(register) == [for_wallet]
}

test "a find is held for its lowest matching report, unless a claim decides" {
  var register = empty_register()
  bag = hand_in(edit register, "bag")
  for_wallet = ring(edit register, "wallet", 1)
  _ = ring(edit register, "bag", 1)
  wallet = put_in(edit register, bag, "wallet")
  expect register.standing(bag, day(each(1, 11, 99))) == :match_pending(for_wallet)

  id = register.lodge_claim(wallet, "Tanaka", day(2))
  expect register.standing(bag, day(2)) == :claim_pending(id)
  register.uphold_claim(id, day(2))
  expect register.standing(wallet, day(2)) == :owner_may_collect("Tanaka")
  expect register.standing(bag, day(2)) == :match_pending(for_wallet)
}

test "checks come after the other tasks, by tag and then by report" {
  var register = empty_register()
  bag = hand_in(edit register, "bag")
  book = put_in(edit register, bag, "book")
  food = hand_in(edit register, "food")
  register.transfer(bag, :police, day(0))
  first = ring(edit register, "book", 1)
  second = ring(edit register, "bag", 1)
  third = ring(edit register, "book", 1)

  expect register.duties(day(99)) == [
    Duty { tag: food, place: :station("Shibuya"), task: :dispose("waste") },
    Duty { tag: bag, place: :police, task: :check(second) },
    Duty { tag: book, place: :police, task: :check(first) },
    Duty { tag: book, place: :police, task: :check(third) },
  ]
}

test "a return that ends a match gives the finder time for the rest of the find" {
  var register = empty_register()
  bag = hand_in(edit register, "bag")
  wallet = put_in(edit register, bag, "wallet")
  register.uphold_claim(register.lodge_claim(wallet, "Tanaka", day(1)), day(1))
  (reported_on, returned_on, last_day) = each(
    (2, 30, 35),
    (15, 30, 35),
    (16, 30, 15),  // The finder's time was over before the report.
    (14, 2, 19),   // The return is backdated to before the report.
  )
  _ = ring(edit register, "wallet", reported_on)

  register.end(wallet, :returned, day(returned_on))
  expect register.object(bag).deadlines.finder == day(last_day)
}

test "a backdated handover that ends a match gives the finder time from the report" {
  var register = empty_register()
  bag = hand_in(edit register, "bag")
  wallet = put_in(edit register, bag, "wallet")
  _ = ring(edit register, "wallet", 15)

  register.transfer(wallet, :police, day(4))
  expect register.standing(each(bag, wallet), day(16)) == :finder_may_collect("Sato", day(20))
}

test "a finder doesn't lose what's noticed after a match was ruled out" {
  var register = empty_register()
  wallet = hand_in(edit register, "wallet")
  register.rule_out(ring(edit register, "wallet", 1), wallet, day(30))

  book = register.log_content(wallet, label("book"), day(31))
  expect register.standing(book, day(31)) == :finder_may_collect("Sato", day(35))
}

test "an entry changes nothing if the calendar has no room for the finder's further time" {
  var register = empty_register()
  bag = hand_in(edit register, "bag")
  wallet = put_in(edit register, bag, "wallet")
  id = ring(edit register, "wallet", 1)
  register.uphold_claim(register.lodge_claim(wallet, "Tanaka", day(1)), day(1))
  before = register

  expect register.end(wallet, :returned, end_of_calendar) fails :past_end_of_calendar
  expect register.rule_out(id, wallet, end_of_calendar) fails :past_end_of_calendar
  expect register.close_report(id, end_of_calendar) fails :past_end_of_calendar
  expect register == before
}

import ../helpers { day, empty_register, hand_in, put_in }
import ../lostproperty { Loss, Register, ReportId, Reporter }

// Logs Suzuki's report of a loss on day 0.
fn ring(edit register: Register, category: Str, on: Int) -> ReportId {
  suzuki = Reporter { name: "Suzuki", contact: "090-1234" }
  register.log_report(Loss { category, on: day(0) }, suzuki, day(on))
}

fn matching_reports(register: Register) -> List<ReportId> {
  register.open_matches().map(pair => pair.report)
}

test "a search covers what's found from the day of the loss to 14 days after" {
  var register = empty_register()
  bag = hand_in(edit register, "bag")

  expect register.search(Loss { category: "bag", on: day(each(-14, 0)) }, day(1)) == [bag]
  expect register.search(Loss { category: "bag", on: day(each(-15, 1)) }, day(1)).is_empty()
}

test "a search finds what's packed or past its deadline, until it has gone" {
  var register = empty_register()
  bag = hand_in(edit register, "bag")
  book = put_in(edit register, bag, "book")
  register.transfer(bag, :station("Meguro"), day(1))
  loss = Loss { category: "book", on: day(0), station: "Shibuya" }

  expect register.search(loss, day(16)) == [book]
  expect register.search(Loss { ..loss, station: "Meguro" }, day(16)).is_empty()
  register.end(bag, :disposed, day(16))
  expect register.search(loss, day(16)).is_empty()
}

test "a report only matches while a claim of its date would be in time" {
  var register = empty_register()
  _ = hand_in(edit register, "bag")
  wallet = hand_in(edit register, "wallet")
  in_time = ring(edit register, "bag", 10)
  _ = ring(edit register, "bag", 11)
  on_handover = ring(edit register, "wallet", 20)
  after_handover = ring(edit register, "wallet", 21)
  expect matching_reports(register) == [in_time, on_handover, after_handover]

  register.transfer(wallet, :police, day(20))
  expect matching_reports(register) == [in_time, on_handover]
}

test "a return ends the matches of what's packed in the bag" {
  var register = empty_register()
  bag = hand_in(edit register, "bag")
  _ = put_in(edit register, bag, "book")
  _ = put_in(edit register, bag, "wallet")
  _ = ring(edit register, "book", 1)
  for_wallet = ring(edit register, "wallet", 1)
  register.uphold_claim(register.lodge_claim(bag, "Tanaka", day(2)), day(2))

  register.end(bag, :returned, day(2))
  expect matching_reports(register) == [for_wallet]
}

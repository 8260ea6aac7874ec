import ../helpers { day, empty_register, end_of_calendar, hand_in, label }
import ../lostproperty { Intake, Tag }

test "an object is followed from its station to the police" {
  var register = empty_register()
  bag = hand_in(edit register, "bag")
  wallet = hand_in(edit register, "wallet")
  register.transfer(wallet, :central, day(1))
  register.transfer(wallet, :police, day(1))

  expect "{bag} {wallet}" == "1 2"
  expect register.object(bag).place() == :station("Shibuya")
  expect register.object(wallet).trail.map(arrival => "{arrival.on} {arrival.place}")
    == ["2026-04-01 Shibuya", "2026-04-02 central", "2026-04-02 police"]
}

test "a find needs a known station and category, and a date with room for its periods" {
  var register = empty_register()
  expect hand_in(edit register, "tuba") fails :unknown_category("tuba")
  expect register.log_find(label("bag"), Intake {
    on: day(0),
    station: "police",
  }) fails :unknown_station("police")

  expect register.log_find(label("bag"), Intake {
    on: end_of_calendar,
    station: "Meguro",
  }) fails :past_end_of_calendar

  expect register.finds.is_empty()
}

test "a transfer that makes no sense is refused" {
  var register = empty_register()
  bag = hand_in(edit register, "bag")
  register.transfer(bag, :central, day(2))

  expect register.transfer(bag, :central, day(2)) fails :already_there(_, :central)
  expect register.transfer(bag, :station("Megro"), day(2)) fails :unknown_station("Megro")
  expect register.transfer(bag, :police, day(1)) fails :before_last_entry(_)
  expect register.transfer(
    each(Tag { find: 2 }, Tag { find: 1, position: 1 }),
    :police,
    day(2),
  ) fails :unknown_tag(_)
  expect register.object(bag).trail.size == 2
}

import ../helpers { day, empty_register, hand_in, put_in }
import ../lostproperty { Loss }

test "a search covers what's found from the day of the loss to 14 days after" {
  var register = empty_register()
  bag = hand_in(edit register, "bag")

  expect register.search(Loss { category: "bag", on: day(each(-14, 0)) }, day(1)) == [bag]
  expect register.search(Loss { category: "bag", on: day(each(-15, 1)) }, day(1)).is_empty()
}

test "a search finds what's packed or past its deadline, until it has gone" {
  var register = empty_register()
  bag = hand_in(edit register, "bag")
  book = put_in(edit register, bag, "book")
  register.transfer(bag, :station("Meguro"), day(1))
  loss = Loss { category: "book", on: day(0), station: "Shibuya" }

  expect register.search(loss, day(16)) == [book]
  expect register.search(Loss { ..loss, station: "Meguro" }, day(16)).is_empty()
  register.end(bag, :disposed, day(16))
  expect register.search(loss, day(16)).is_empty()
}

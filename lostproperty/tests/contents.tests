import ../helpers { day, empty_register, hand_in, label, put_in }
import ../lostproperty { Register, Tag }

fn places(register: Register, tags: [Tag]) -> Text {
  tags.map(tag => "{register.object(tag).place()}").join(" ")
}

test "only contents with the bag's rule travel with it" {
  var register = empty_register()
  bag = hand_in(edit register, "bag")
  book = put_in(edit register, bag, "book")
  wallet = put_in(edit register, bag, "wallet")
  register.transfer(bag, :central, day(1))

  expect register.object(book).packed_in() == bag
  expect register.object(wallet).packed_in() is none
  expect places(register, [bag, book, wallet]) == "central central Shibuya"
  expect register.transfer(book, :police, day(1)) fails :packed(_, _)
  expect register.unpack(each(bag, wallet), day(1)) fails :not_packed(_)
}

test "an unpacked pouch starts where its bag is, and keeps its own contents" {
  var register = empty_register()
  bag = hand_in(edit register, "bag")
  pouch = put_in(edit register, bag, "bag")
  atlas = put_in(edit register, bag, "book")
  comic = put_in(edit register, pouch, "book")
  register.transfer(bag, :central, day(1))

  register.unpack(pouch, day(1))
  expect places(register, [bag, atlas, pouch, comic]) == "central central central central"
  register.transfer(bag, :police, day(2))
  register.transfer(pouch, :station("Meguro"), day(2))
  expect places(register, [bag, atlas, pouch, comic]) == "police police Meguro Meguro"
}

test "what's noticed later is where its bag is, with periods that run from the find" {
  var register = empty_register()
  bag = hand_in(edit register, "bag")
  register.transfer(bag, :central, day(2))
  wallet = register.log_content(bag, label("wallet"), day(3))

  expect register.object(wallet).place() == :central
  expect register.object(wallet).deadlines.police == day(4)
}

test "what's noticed after a claim has the finder's whole period too" {
  var register = empty_register()
  bag = hand_in(edit register, each("bag", "wallet"))  // The book stays packed only in the first.
  id = register.lodge_claim(bag, "Suzuki", day(1))
  register.dismiss_claim(id, day(40))
  book = register.log_content(bag, label("book"), day(41))

  expect register.standing(book, day(41)) == :finder_may_collect(finder: "Sato", until: day(45))
  expect register.duties(day(45)).all(duty => duty.task is :forward(_, _))
}

test "what's noticed at the police has the finder's whole period from its arrival" {
  var register = empty_register()
  (category, last_day) = each(("wallet", 25), ("bag", 26))
  outer = hand_in(edit register, category)
  register.transfer(outer, :police, day(20))
  wallet = register.log_content(outer, label("wallet"), day(21))

  expect register.standing(wallet, day(22))
    == :finder_may_collect(finder: "Sato", until: day(last_day))
}

test "what's noticed at the police after its owner's deadline may be claimed on that day" {
  var register = empty_register()
  bag = hand_in(edit register, "bag")
  register.transfer(bag, :police, day(20))
  wallet = register.log_content(bag, label("wallet"), day(21))
  diary = register.log_content(bag, label("diary"), day(21))

  expect register.standing(wallet, day(21)) == :awaiting_owner(until: day(21))
  expect register.object(each(bag, diary)).deadlines.owner == day(10)  // They were never owed.
}

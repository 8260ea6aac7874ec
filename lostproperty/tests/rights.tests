import ../helpers { day, empty_register, hand_in, label, put_in }
import ../lostproperty { Ending, Intake, Outcome }

test "the right passes from the owner to the finder, and then ends" {
  var register = empty_register()
  bag = hand_in(edit register, "bag")

  expect register.standing(bag, day(each(0, 10))) == :awaiting_owner(until: day(10))
  expect register.standing(bag, day(each(11, 15)))
    == :finder_may_collect(finder: "Sato", until: day(15))
  expect register.standing(bag, day(each(16, 1_000_000))) == :disposable(route: "sale")
}

test "nothing leaves a day early or late" {
  var register = empty_register()
  bag = hand_in(edit register, "bag")

  expect register.end(bag, :released, day(each(10, 16))) fails :not_allowed(_, _, _)
  expect register.end(bag, :disposed, day(each(10, 15))) fails :not_allowed(_, _, _)
}

test "what staff found has no finder" {
  var register = empty_register()
  bag = register.log_find(label("bag"), Intake { on: day(0), station: "Meguro" })

  expect register.standing(bag, day(11)) is :disposable(_)
  expect register.waive(bag, day(0)) fails :no_finder(_)
}

test "a waiver covers all that was in the bag, and leaves the owner's time alone" {
  var register = empty_register()
  bag = hand_in(edit register, "bag")
  unpacked = put_in(edit register, bag, "book")
  register.unpack(unpacked, day(0))
  register.waive(bag, day(0))
  noticed_later = put_in(edit register, bag, "book")

  for tag in [bag, unpacked, noticed_later] {
    expect register.standing(tag, day(10)) is :awaiting_owner(_)
    expect register.standing(tag, day(11)) is :disposable(_)
  }
}

test "a finder gets the bag and its book, but not the diary" {
  var register = empty_register()
  bag = hand_in(edit register, "bag")
  book = put_in(edit register, bag, "book")
  diary = put_in(edit register, bag, "diary")
  register.end(bag, :released, day(11))

  expect register.object(book).location()
    == :gone(Outcome { ending: :released, to: "Sato", on: day(11) })
  expect register.object(diary).location() == :loose(:station("Shibuya"))
  expect register.end(diary, :released, day(11)) fails :not_allowed(_, _, :disposable("shredding"))
}

test "what has to go to the police can't skip them" {
  var register = empty_register()
  wallet = hand_in(edit register, "wallet")

  expect register.end(wallet, :released, day(11)) fails :not_allowed(_, _, :awaiting_police)
  expect register.end(wallet, :disposed, day(99)) fails :not_allowed(_, _, :awaiting_police)
  register.transfer(wallet, :police, day(4))
  register.transfer(wallet, :central, day(16))
  register.end(wallet, :disposed, day(16))
}

test "nothing happens to an object after its outcome" {
  var register = empty_register()
  bag = hand_in(edit register, "bag")
  book = put_in(edit register, bag, "book")
  register.end(bag, :disposed, day(16))

  tag = each(bag, book)
  expect register.end(tag, each(Ending.all), day(16)) fails :already_ended(_, _)
  expect register.transfer(tag, :central, day(16)) fails :already_ended(_, _)
  expect register.unpack(tag, day(16)) fails :already_ended(_, _)
  expect register.waive(tag, day(16)) fails :already_ended(_, _)
  expect register.log_content(tag, label("book"), day(16)) fails :already_ended(_, _)
}

test "a finder doesn't lose by a late handover to the police" {
  var register = empty_register()
  wallet = hand_in(edit register, "wallet")
  register.transfer(wallet, :police, day(20))

  expect register.standing(wallet, day(20)) == :awaiting_owner(until: day(20))
  expect register.standing(wallet, day(21)) == :finder_may_collect(finder: "Sato", until: day(25))
}

import ../helpers { day, empty_register, hand_in, put_in }
import ../lostproperty { ClaimId, Ending, Outcome }

test "a pending claim holds everything that was found together, for as long as it takes" {
  var register = empty_register()
  bag = hand_in(edit register, "bag")
  diary = put_in(edit register, bag, "diary")
  other_bag = hand_in(edit register, "bag")
  _ = register.lodge_claim(each(bag, diary), "Suzuki", day(10))

  expect register.end(each(bag, diary), each(Ending.all), day(each(11, 1000))) fails :not_allowed(
    _,
    _,
    :claim_pending(_),
  )
  register.transfer(diary, :central, day(11))
  register.end(other_bag, :disposed, day(16))
}

test "an upheld claim covers the bag's contents, except what was already out of time" {
  var register = empty_register()
  bag = hand_in(edit register, "bag")
  book = put_in(edit register, bag, "book")
  diary = put_in(edit register, bag, "diary")
  lunch = put_in(edit register, bag, "food")
  id = register.lodge_claim(bag, "Suzuki", day(10))
  register.uphold_claim(id, day(30))
  register.end(bag, :returned, day(99))

  expect register.object(book).outcome == Outcome { ending: :returned, to: "Suzuki", on: day(99) }
  expect register.standing(diary, day(99)) == :owner_may_collect(owner: "Suzuki")
  expect register.standing(lunch, day(99)) is :disposable(_)
}

test "a claim counts if it was made in the owner's period, even if it's logged late" {
  var register = empty_register()
  bag = hand_in(edit register, "bag")
  register.transfer(bag, :central, day(12))

  expect register.lodge_claim(bag, "Suzuki", day(each(-1, 11))) fails :outside_owner_period(_, _, _)
  id = register.lodge_claim(bag, "Suzuki", day(10))
  expect register.standing(bag, day(12)) == :claim_pending(id)
}

test "an object can't have two owners" {
  var register = empty_register()
  bag = hand_in(edit register, "bag")
  first = register.lodge_claim(bag, "Suzuki", day(1))
  second = register.lodge_claim(bag, "Tanaka", day(1))
  register.uphold_claim(first, day(1))

  expect register.uphold_claim(second, day(1)) fails :rival_upheld(_)
  register.dismiss_claim(first, day(2))
  register.uphold_claim(second, day(2))
  expect register.standing(bag, day(2)) == :owner_may_collect(owner: "Tanaka")
  expect register.uphold_claim(each(first, second), day(2)) fails :already_decided(_)
  expect register.dismiss_claim(first, day(2)) fails :already_decided(_)
  expect register.dismiss_claim(
    ClaimId { find: each(1, 2), number: 3 },
    day(2),
  ) fails :unknown_claim(_)
}

test "a library's book doesn't leave in a pupil's bag" {
  var register = empty_register()
  bag = hand_in(edit register, "bag")
  book = put_in(edit register, bag, "book")
  ids = [
    register.lodge_claim(book, "City Library", day(1)),
    register.lodge_claim(bag, "Suzuki", day(1)),
  ]
  for id in ids { register.uphold_claim(id, day(1)) }

  expect register.end(bag, :returned, day(1)) fails :content_differs(
    _,
    :owner_may_collect("City Library"),
  )
  register.unpack(book, day(1))
  register.end(bag, :returned, day(1))
  expect register.object(book).outcome is none
}

test "one Suzuki's book doesn't leave in another Suzuki's bag" {
  var register = empty_register()
  bag = hand_in(edit register, "bag")
  book = put_in(edit register, bag, "book")
  for tag in [bag, book] {
    id = register.lodge_claim(tag, "Suzuki", day(1))
    register.uphold_claim(id, day(1))
  }

  expect register.end(bag, :returned, day(1)) fails :content_differs(_, _)
  register.unpack(book, day(1))
  for tag in [bag, book] { register.end(tag, :returned, day(1)) }
}

test "a finder has a whole period after a claim is dismissed" {
  var register = empty_register()
  bag = hand_in(edit register, "bag")
  id = register.lodge_claim(bag, "Suzuki", day(1))
  if each(false, true) { register.uphold_claim(id, day(1)) }
  (dismissed_on, last_day) = each((2, 15), (12, 17), (40, 45))
  register.dismiss_claim(id, day(dismissed_on))

  expect register.standing(bag, day(last_day)) is :finder_may_collect(_, _)
  expect register.standing(bag, day(last_day + 1)) is :disposable(_)
}

test "a disposal can't be backdated to when a claim was pending" {
  var register = empty_register()
  diary = hand_in(edit register, "diary")
  id = register.lodge_claim(diary, "Suzuki", day(1))
  register.dismiss_claim(id, day(20))

  expect register.end(diary, :disposed, day(19)) fails :before_last_entry(_)
  register.end(diary, :disposed, day(20))
}

test "a late claim covers the contents that the police are owed, even after the handover" {
  var register = empty_register()
  outer = hand_in(edit register, "wallet")
  inner = put_in(edit register, outer, "wallet")
  book = put_in(edit register, outer, "book")
  register.unpack(inner, day(0))
  id = register.lodge_claim(outer, "Suzuki", day(20))
  register.uphold_claim(id, day(20))
  if each(false, true) { register.transfer(inner, :police, day(21)) }

  expect register.standing(inner, day(99)) == :owner_may_collect(owner: "Suzuki")
  expect register.standing(book, day(20)) is :disposable(_)
}

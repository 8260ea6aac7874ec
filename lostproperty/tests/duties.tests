import ../helpers { day, empty_register, hand_in, put_in }
import ../lostproperty { Duty, Register, Task }

fn tasks_on(register: Register, number: Int) -> List<Task> {
  register.duties(day(number)).map(duty => duty.task)
}

test "a bag is listed once, from its day until it has gone" {
  var register = empty_register()
  bag = hand_in(edit register, "bag")
  _ = put_in(edit register, bag, "book")

  expect tasks_on(register, 1).is_empty()
  expect register.duties(day(each(2, 15)))
    == [Duty { tag: bag, place: :station("Shibuya"), task: :forward(to: :central, due_on: day(2)) }]
  register.transfer(bag, :central, day(3))
  expect tasks_on(register, 15).is_empty()
  expect tasks_on(register, 16) == [:dispose(route: "sale")]
  register.end(bag, :disposed, day(16))
  expect tasks_on(register, 16).is_empty()
}

test "a wallet that's late goes straight to the police, and only once" {
  var register = empty_register()
  wallet = hand_in(edit register, "wallet")

  expect tasks_on(register, each(4, 99)) == [:forward(to: :police, due_on: day(4))]
  register.transfer(wallet, :police, day(4))
  expect tasks_on(register, each(4, 99)).is_empty()
  register.transfer(wallet, :central, day(5))
  expect tasks_on(register, 5).is_empty()
}

test "a pending claim doesn't stop forwarding, but an upheld one does" {
  var register = empty_register()
  wallet = hand_in(edit register, "wallet")
  id = register.lodge_claim(wallet, "Suzuki", day(1))

  expect tasks_on(register, 4) == [:forward(to: :police, due_on: day(4))]
  register.uphold_claim(id, day(4))
  expect tasks_on(register, 4).is_empty()
}

test "a bag is listed for unpacking, and not disposal, while an owner's book is in it" {
  var register = empty_register()
  bag = hand_in(edit register, "bag")
  book = put_in(edit register, bag, "book")
  id = register.lodge_claim(book, "Suzuki", day(1))
  register.uphold_claim(id, day(1))

  expect tasks_on(register, 15) == [:forward(to: :central, due_on: day(2))]
  expect tasks_on(register, 16) == [:unpack]
  register.transfer(bag, :central, day(16))
  expect tasks_on(register, 16) == [:unpack]
  register.unpack(book, day(16))
  expect register.duties(day(16)) == [Duty { tag: bag, place: :central, task: :dispose("sale") }]
}

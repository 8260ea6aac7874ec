// Follows a school bag that nobody claims. Its finder gets the bag, but never the pass inside it.
import lostproperty { Intake, Label, Register, Rules }
import time { Date }

const example_rules: [u8] = embed "../example-rules.json"

fn main() {
  april_1 = Date { year: 2026, month: 4, day: 1 }
  july_2 = Date { year: 2026, month: 7, day: 2 }
  var register = Register.new(Rules.from_json(example_rules))

  intake = Intake { on: april_1, station: "Shibuya", finder: "Sato" }
  bag = register.log_find(Label { category: "bag", description: "school bag" }, intake)
  pass = register.log_content(bag, Label { category: "id-card", description: "pass" }, april_1)
  register.transfer(bag, :central, april_1)
  register.transfer(pass, :police, april_1)

  for tag in [bag, pass] {
    Console.print("{tag} is at {register.object(tag).place()}: {register.standing(tag, july_2)}")
    register.end(tag, :released, july_2) catch refusal { Console.print("Refused: {refusal}") }
  }
}

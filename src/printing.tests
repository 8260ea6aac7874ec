import lostproperty { Intake, Label, Rules }
import random

const example_rules: [u8] = embed "../example-rules.json"
const day = Date { year: 2026, month: 4, day: 1 }
const callers = 4

fn reporter(id: ReportId) -> Reporter { Reporter { name: "caller {id}", contact: "phone {id}" } }

// There are two finds, each a bag with a book packed in it and a wallet that was taken out.
fn register_with_reports(edit rng: random.Rng) -> Register {
  var register = Register.new(Rules.from_json(example_rules))
  for _ in 0..2 {
    intake = Intake { on: day, station: "Shibuya" }
    bag = register.log_find(Label { category: "bag", description: "red" }, intake)
    for category in ["book", "wallet"] {
      _ = register.log_content(bag, Label { category, description: "red" }, day)
    }
  }

  for number in 1..=callers {
    loss = Loss { category: ["bag", "book", "wallet"][rng.below(3)], on: day }
    _ = register.log_report(loss, reporter(ReportId { number }), day)
  }

  register
}

test "a record gives the contacts of just those confirmed in its find, while any of it is held" (
  seed: u64,
) {
  var rng = random.new(seed), confirmed = Set<(ReportId, Int)>()
  var register = register_with_reports(edit rng)
  for _ in 0..60 {
    id = ReportId { number: 1 + rng.below(callers) }
    tag = Tag { find: 1 + rng.below(2), position: rng.below(3) }
    claim_id = ClaimId { find: tag.find, number: 1 + rng.below(3) }
    {
      match rng.below(16) {
        0..=4 => {
          _ = register.confirm_match(id, tag, day)
          confirmed.add((id, tag.find))
        }
        5 => register.rule_out(id, tag, day)
        6 => register.close_report(id, day)
        7 => register.dismiss_claim(claim_id, day)
        8..=11 => register.uphold_claim(claim_id, day)
        else => register.end(tag, :returned, day)
      }
    } catch _ {}

    shown = record(register, tag, day)
    is_held = register.find_of(tag).objects.any(object => object.outcome is none)
    for logged in register.reports {
      caller = reporter(logged.id)
      is_given = is_held and confirmed.has((logged.id, tag.find))
      expect shown.count(caller.contact) == if is_given { 1 } else { 0 }
      expect shown.contains("{caller.name} ({caller.contact})") == is_given
    }
  }
}

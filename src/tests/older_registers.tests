// Registers that earlier builds saved still open, and mean what they did.
import json
import lostproperty { Register }
import server/scenarios { run_command, write_file }
import ../helpers {
  hand_in, output, refused, rights, ring, tags, with_empty_register, with_register,
  write_renamed_rules,
}

// Each of these is named for its version of the format, and for what its build still lacked.

// The very first build saved this one. It gave a finder no further time for contents logged late.
const v1_before_time_for_contents: [u8] =
  embed "../../test/registers/v1-before-time-for-contents.json"

// Its finds are from 2026-04-01. Books then became personal, with an owner's period of 14 days.
const v1_before_personal_routes: [u8] = embed "../../test/registers/v1-before-personal-routes.json"

const v2_before_reports: [u8] = embed "../../test/registers/v2-before-reports.json"

// Its packed book has become personal.
const v2_before_corrections: [u8] = embed "../../test/registers/v2-before-corrections.json"

// Its umbrella is "JR ビニール傘 青", and has no match with Suzuki's report of "ＪＲ".
const v2_before_widths: [u8] = embed "../../test/registers/v2-before-widths.json"

// Books 1 and 2 went to the police on 2026-04-02, and became wallets: 1 after it came back, and 2
// there on 2026-10-01. The rules then renamed the category of umbrella 3.
const v2_before_second_visits: [u8] = embed "../../test/registers/v2-before-second-visits.json"

// A find's claims are checked as it's read, so a new one could lock staff out of their register.
test "a register that the first version saved reads as it did" with scenarios {
  with_register(() => {
    write_file("lost-property.json", v1_before_time_for_contents)
    expect output("list --on 2026-12-03") == """
      1    bag      school bag  at central        its finder (Sato) may collect it until 2027-02-01
      1.3  id-card  pass        at police         it's due for disposal (shredding)
      1.4  book     comic       at central, in 1  it's due for disposal (donation)
      """
  })
}

test "a handover in an older register keeps its saved deadline" with scenarios {
  with_empty_register(() => {
    // The police got wallet 4 on 2026-07-20.
    write_file("lost-property.json", v1_before_personal_routes)
    _ = output("transfer 4 central")
    _ = output("transfer 4 police")
    expect run_command("claim 4 Suzuki --on 2026-07-15")
      == refused("4 can only be claimed from 2026-04-01 to 2026-07-01")
  })
}

test "what an older register holds takes the personal route too" with scenarios {
  with_empty_register(() => {
    write_file("lost-property.json", v1_before_personal_routes)
    if each(true, false) {
      rules = json.decode_saved<Register>(v1_before_personal_routes).rules
      write_file("same.json", json.encode(rules))
      _ = output("adopt same.json")
    }

    expect run_command("dispose 1")
      == refused("unpack 1.1 first: it's due for disposal (shredding)")
    expect output("dispose 2").ends_with("it was disposed of (shredding) on 2027-04-01")
    expect output("show 3").contains("it was disposed of (donation) on 2026-07-02")
  })
}

test "an older register's finds count as logged under the rules that it has" with scenarios {
  with_empty_register(() => {
    write_file("lost-property.json", v1_before_personal_routes)
    expect output("adopt rules.json") == ""
    expect output("inside 1 book atlas --on 2026-04-02").contains("Take it out")
    expect output("show 1.2 --on 2026-04-02").contains("its owner may claim it until 2026-04-15")
  })
}

test "an older register opens with no reports, and what it holds can match one" with scenarios {
  with_empty_register(() => {
    write_file(
      "lost-property.json",
      each(v1_before_time_for_contents, v1_before_personal_routes, v2_before_reports),
    )
    expect output("reports") == "No report is open."
    expect ring("bag", "Suzuki", "2026-04-02").starts_with("Logged as report r1.\n1  bag")
  })
}

test "a report in full-width letters holds its umbrella, even in an older register" with scenarios {
  is_older = each(false, true)
  with_empty_register(() => {
    if is_older {
      write_file("lost-property.json", v2_before_widths)
    } else {
      hand_in("umbrella 'JR ビニール傘 青'")
      expect ring("umbrella", "Suzuki", "2026-04-02", words: "ＪＲ")
        .starts_with("Logged as report r1.\n1  umbrella")
    }

    expect output("reports").ends_with("ＪＲ  matches 1")
    expect run_command("dispose 1 --on 2026-04-16")
      == refused("1 can't be disposed of: it's on hold while report r1 is checked")
    expect output("confirm r1 1 --on 2026-04-16") == "Logged as claim 1-c1."
    expect output("show 1").ends_with("2026-04-02 by Suzuki for 1, pending")
  })
}

test "an older register opens with no corrections" {
  register = json.decode_saved<Register>(
    each(
      v1_before_time_for_contents, v1_before_personal_routes, v2_before_reports,
      v2_before_corrections,
    )
  )
  expect not register.finds.is_empty()
  expect register.finds.all(find => find.objects.all(object => object.corrections.is_empty()))
}

test "corrections in an older register keep the effect that they had" with scenarios {
  with_empty_register(() => {
    write_file("lost-property.json", v2_before_second_visits)
    _ = output("transfer 3 central --on 2026-04-03")
    expect output("due --on 2026-04-10") == "Nothing is due."
    expect rights(each("1", "2")) == """
      owner's right   from 2026-04-01 until 2026-07-01
      finder's right  after 2026-07-01 until 2026-09-01
      """
  })
}

test "a category that an older register has already dropped stops no rules, and can come back"
    with scenarios {
  with_empty_register(() => {
    write_file("lost-property.json", v2_before_second_visits)
    write_renamed_rules()
    for file in ["renamed.json", "rules.json"] { expect output("adopt {file}") == "" }
    expect tags(output("search umbrella --lost 2026-04-01")) == ["3"]
  })
}

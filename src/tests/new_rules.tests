// What adopting new rules changes, and when it's refused.
import lostproperty { Rules }
import server/scenarios { read_file, run_command, write_file }
import ../helpers {
  adopt, example_rules, hand_in, output, refused, ring, rule_of, with_empty_register, with_register,
  write_renamed_rules,
}

fn shorten_books(edit rules: Rules) {
  edit book = rule_of(edit rules, "book")
  book.owner_period = :days(14)
  book.finder_period = :days(7)
}

fn make_books_personal(edit rules: Rules) {
  edit book = rule_of(edit rules, "book")
  book.personal_information = true
  book.disposal_route = "shredding"
}

const umbrella_in_use =
  "the rules leave out the category umbrella, which a held object or an open report has"

test "the railway can change its rules" with scenarios {
  with_register(() => {
    write_file("bad.json", example_rules.replace("14 days", "2 weeks"))
    result = run_command("adopt bad.json")
    expect result.exit_code == 2 and result.stderr.contains("must be a period")

    write_file("new.json", example_rules.replace("Meguro", "Ebisu"))
    expect output("adopt new.json") == ""
    expect output("found bag red --at Ebisu") == "Logged as 2."
  })
}

test "what was found at a station that's been dropped is found by searching everywhere"
    with scenarios {
  with_empty_register(() => {
    _ = output("found umbrella blue --at Meguro --on 2026-04-01")
    _ = output("transfer 1 central --on 2026-04-02")
    adopt((edit rules) => rules.stations.retain(station => station != "Meguro"))

    search = "search umbrella --lost 2026-04-01 --on 2026-04-02"
    expect run_command("{search} --at Meguro") == refused("the rules have no station called Meguro")
    expect output(search)
      == "1  umbrella  blue  found 2026-04-01 at Meguro  at central  "
        + "its owner may claim it until 2026-04-15"
  })
}

test "a category is renamed only once what's held has been corrected" with scenarios {
  with_empty_register(() => {
    hand_in("umbrella blue")
    write_renamed_rules()
    saved = read_file("lost-property.json")
    expect run_command("adopt renamed.json") == refused(umbrella_in_use)
    expect read_file("lost-property.json") == saved

    adopt((edit rules) => { rules.categories["傘"] = rule_of(rules, "umbrella") })

    _ = output("correct 1 傘 --on 2026-04-02")
    expect output("adopt renamed.json") == ""
    expect ring("傘", "Suzuki", "2026-04-02").starts_with("Logged as report r1.\n1  傘")
  })
}

test "a report that's logged again under a category's new name keeps its date" with scenarios {
  with_empty_register(() => {
    hand_in("umbrella blue")
    _ = ring("umbrella", "Suzuki", "2026-04-02")
    adopt((edit rules) => { rules.categories["傘"] = rule_of(rules, "umbrella") })

    expect ring("傘", "Suzuki", "2026-04-02") == "Logged as report r2.\nNothing matches."
    expect output("correct 1 傘 --on 2026-04-20").ends_with("\nIt matches report r2.")

    write_renamed_rules()
    expect run_command("adopt renamed.json") == refused(umbrella_in_use)
    _ = output("close r1 --on 2026-04-20")
    expect output("adopt renamed.json") == ""

    expect output("confirm r2 1 --on 2026-04-20") == "Logged as claim 1-c1."
    expect output("show 1").ends_with("""
      report r1       lapsed unchecked on 2026-04-20
      report r2       confirmed on 2026-04-20
      claim 1-c1      2026-04-02 by Suzuki for 1, pending
      """)
  })
}

test "a category can't be dropped while an open report names it" with scenarios {
  with_empty_register(() => {
    hand_in("umbrella blue")
    _ = output("dispose 1 --on 2026-04-16")
    expect ring("umbrella", "Suzuki", "2026-04-16") == "Logged as report r1.\nNothing matches."

    write_renamed_rules()
    expect run_command("adopt renamed.json") == refused(umbrella_in_use)
    _ = output("close r1 --on 2026-04-16")
    expect output("adopt renamed.json") == ""
  })
}

test "an address book is shredded once books are personal" with scenarios {
  with_empty_register(() => {
    hand_in("book addresses")
    adopt(make_books_personal)
    expect output("due --on 2026-07-02") == "1  book  addresses  at Shibuya  dispose (shredding)"
    expect output("dispose 1 --on 2026-07-02").ends_with("disposed of (shredding) on 2026-07-02")
  })
}

test "a bag is listed for unpacking once its book has another route" with scenarios {
  with_empty_register(() => {
    hand_in("bag red")
    _ = output("inside 1 book diary --on 2026-04-01")
    hand_in("book atlas")
    for tag in ["1", "2"] { _ = output("transfer {tag} central --on 2026-04-04") }
    adopt(make_books_personal)

    expect output("due --on 2026-07-01") == "Nothing is due."
    expect output("due --on 2026-07-02") == """
      1  bag   red    at central  unpack before disposal
      2  book  atlas  at central  dispose (shredding)
      """
    expect run_command("dispose 1 --on 2026-07-02")
      == refused("unpack 1.1 first: it's due for disposal (shredding)")

    _ = output("unpack 1.1 --on 2026-07-02")
    expect output("due --on 2026-07-02") == """
      1    bag   red    at central  dispose (donation)
      1.1  book  diary  at central  dispose (shredding)
      2    book  atlas  at central  dispose (shredding)
      """
  })
}

test "a new route reaches what was already personal, and nothing else" with scenarios {
  with_empty_register(() => {
    hand_in("id-card pass")
    hand_in("book atlas")
    _ = output("transfer 1 police --on 2026-04-08")
    _ = output("transfer 1 central --on 2026-04-09")
    adopt((edit rules) => {
      for category in ["id-card", "book"] {
        rule_of(edit rules, category).disposal_route = "incineration"
      }
    })

    expect output("due --on 2026-07-02") == """
      1  id-card  pass   at central  dispose (incineration)
      2  book     atlas  at Shibuya  dispose (donation)
      """
  })
}

test "a book that's noticed after its periods were shortened has those of its find" with scenarios {
  with_empty_register(() => {
    hand_in("bag red --finder Sato")
    adopt(shorten_books)
    expect output("inside 1 book atlas --on 2026-05-02") == "Logged as 1.1. Leave it packed."
    _ = output("found book comic --at Shibuya --on 2026-05-02")
    expect output("list --on 2026-05-02") == """
      1    bag   red    at Shibuya        its owner may claim it until 2026-07-01
      1.1  book  atlas  at Shibuya, in 1  its owner may claim it until 2026-07-01
      2    book  comic  at Shibuya        its owner may claim it until 2026-05-16
      """

    _ = output("claim 1 Suzuki --on 2026-05-02")
    _ = output("uphold 1-c1 --on 2026-05-02")
    expect output("return 1 --on 2026-05-02").count("returned to its owner (Suzuki)") == 2
  })
}

test "contents take today's protection, and today's rule for a new category" with scenarios {
  with_empty_register(() => {
    hand_in("bag red --finder Sato")
    adopt((edit rules) => {
      make_books_personal(edit rules)
      shorten_books(edit rules)
      rules.categories["toy"] = rule_of(rules, "umbrella")
    })

    expect output("inside 1 book atlas --on 2026-04-10").contains("Take it out")
    expect output("inside 1 toy robot --on 2026-04-10").contains("Take it out")
    expect output("list --on 2026-04-10") == """
      1    bag   red    at Shibuya  its owner may claim it until 2026-07-01
      1.1  book  atlas  at Shibuya  its owner may claim it until 2026-07-01
      1.2  toy   robot  at Shibuya  its owner may claim it until 2026-04-15
      """
    expect output("list --on 2026-07-02") == """
      1    bag   red    at Shibuya  its finder (Sato) may collect it until 2026-09-01
      1.1  book  atlas  at Shibuya  it's due for disposal (shredding)
      1.2  toy   robot  at Shibuya  it's due for disposal (sale)
      """
  })
}

// Passengers' loss reports, and how staff check what they match.
import server/scenarios { run_command }
import ../helpers { adopt, hand_in, output, refused, rights, ring, tags, with_empty_register }

test "a report matches objects whichever was logged first, and under any later rules"
    with scenarios {
  with_empty_register(() => {
    expect output("reports") == "No report is open."
    hand_in("book atlas")
    expect ring("book", "Suzuki", "2026-04-02")
      .starts_with("Logged as report r1.\n1  book  atlas  found 2026-04-01 at Shibuya  at Shibuya")
    expect output(
      "report book Tanaka 03-5678 --lost 2026-03-30 --at Meguro --words Comic --on 2026-04-01"
    ) == "Logged as report r2.\nNothing matches."
    expect output("found book comic --at Meguro --on 2026-04-03")
      == "Logged as 2.\nIt matches report r1.\nIt matches report r2."
    expect output("inside 2 book map --on 2026-04-03")
      == "Logged as 2.1. Leave it packed.\nIt matches report r1."
    _ = output("inside 1 book comic --on 2026-04-03")
    _ = ring("bag", "Ito", "2026-04-03")

    _ = output("transfer 2 central --on 2026-04-03")
    adopt((edit rules) => { rules.stations = ["Shibuya"] })

    expect output("reports") == """
      r1  2026-04-02 by Suzuki (090-1234)  book  lost 2026-04-01                   matches 1, 1.1, 2, 2.1
      r2  2026-04-01 by Tanaka (03-5678)   book  lost 2026-03-30 at Meguro  Comic  matches 2
      r3  2026-04-03 by Ito (090-1234)     bag   lost 2026-04-01                   no matches
      """
  })
}

test "an id-card that's noticed late stops its bag's disposal if it was reported" with scenarios {
  with_empty_register(() => {
    hand_in("bag red")
    _ = output("transfer 1 central --on 2026-04-04")
    expect ring("id-card", "Suzuki", "2026-04-05") == "Logged as report r1.\nNothing matches."
    expect output("due --on 2026-07-02") == "1  bag  red  at central  dispose (donation)"

    expect output("inside 1 id-card pass --on 2026-07-02") == """
      Logged as 1.1. Take it out: its rules differ, so it's tracked separately.
      It matches report r1.
      """
    expect run_command("dispose 1 --on 2026-07-02")
      == refused("1 can't be disposed of: it's on hold while report r1 is checked")
    expect output("due --on 2026-07-02") == """
      1.1  id-card  pass  at central  forward to police (was due on 2026-04-08)
      1.1  id-card  pass  at central  check against report r1
      """
  })
}

test "a record gives the finder no dates while a report matches" with scenarios {
  category = each("bag", "wallet")
  with_empty_register(() => {
    hand_in("{category} red --finder Sato")
    _ = ring(category, "Suzuki", "2026-04-02")
    expect rights("1").ends_with("finder's right  none while a report is checked")
  })
}

test "an owner who rang in time gets their umbrella, however late staff check" with scenarios {
  with_empty_register(() => {
    expect ring("umbrella", "Suzuki", "2026-04-01", words: "blue")
      == "Logged as report r1.\nNothing matches."
    expect output("found umbrella 'blue umbrella' --at Shibuya --on 2026-04-02")
      == "Logged as 1.\nIt matches report r1."
    expect output("due --on 2026-04-20") == """
      1  umbrella  blue umbrella  at Shibuya  forward to central (was due on 2026-04-04)
      1  umbrella  blue umbrella  at Shibuya  check against report r1
      """
    expect run_command("dispose 1 --on 2026-04-20")
      == refused("1 can't be disposed of: it's on hold while report r1 is checked")
    expect run_command("claim 1 Suzuki --on 2026-04-20")
      == refused("1 can only be claimed from 2026-04-02 to 2026-04-16")

    expect output("confirm r1 1 --on 2026-04-20") == "Logged as claim 1-c1."
    expect output("show 1").ends_with("""
      report r1       confirmed on 2026-04-20
      claim 1-c1      2026-04-02 by Suzuki for 1, pending
      """)
    expect run_command("dismiss 1-c1 --on 2026-04-19")
      == refused("this find already has an entry dated 2026-04-20, which is later")
    _ = output("uphold 1-c1 --on 2026-04-20")
    _ = output("return 1 --on 2026-04-20")
    expect tags(output("reports")) == ["r1"]
    expect output("close r1") == "Closed report r1."
    expect output("reports") == "No report is open."
  })
}

test "a verified owner can be rung until their whole find has gone" with scenarios {
  with_empty_register(() => {
    hand_in("bag red")
    _ = output("inside 1 id-card pass --on 2026-04-01")
    for reporter in ["Suzuki 090-1111-1111", "Tanaka 080-2222-2222"] {
      _ = output("report bag {reporter} --lost 2026-04-01 --on 2026-04-02")
    }

    for entry in ["confirm r1 1", "close r1", "close r2", "uphold 1-c1"] {
      _ = output("{entry} --on 2026-04-02")
    }

    show = each("show 1", "show 1.1")
    for leaving in ["1", "1.1"] {
      record = output(show)
      expect record.contains("Suzuki (090-1111-1111)") and not record.contains("080-2222-2222")
      _ = output("return {leaving} --on 2026-04-03")
    }

    expect not output(show).contains("090-1111-1111") and not output(show).contains("080-2222-2222")
  })
}

test "a record gives a dismissed reporter's number until the object has gone" with scenarios {
  with_empty_register(() => {
    hand_in("umbrella blue")
    _ = output("report umbrella Suzuki 090-1111-1111 --lost 2026-04-01 --on 2026-04-02")
    _ = output("confirm r1 1 --on 2026-04-02")
    _ = output("dismiss 1-c1 --on 2026-04-03")

    listed = "r1  2026-04-02 by Suzuki (090-1111-1111)  umbrella  lost 2026-04-01    no matches"
    expect output("show 1").contains("Suzuki (090-1111-1111)")
    expect output("reports") == listed

    _ = output("dispose 1 --on 2026-04-16")
    expect not output("show 1").contains("090-1111-1111")
    expect output("reports") == listed
  })
}

test "a finder has a whole period after a match is ruled out" with scenarios {
  with_empty_register(() => {
    hand_in("umbrella red --finder Sato")
    row = "1  umbrella  red  found 2026-04-01 at Shibuya  at Shibuya  "
      + "it's on hold while report r1 is checked"
    expect ring("umbrella", "Suzuki", "2026-04-15") == "Logged as report r1.\n{row}"
    expect ring("umbrella", "Tanaka", "2026-04-16") == "Logged as report r2.\nNothing matches."
    expect output("search umbrella --lost 2026-04-01 --on 2026-04-16") == row
    expect output("show 1").ends_with("report r1       matches, and has yet to be checked")
    expect run_command("release 1 --on 2026-04-16")
      == refused("1 can't be released to its finder: it's on hold while report r1 is checked")

    expect output("rule-out r1 1 --on 2026-04-25")
      == "1  umbrella  red  at Shibuya  its finder (Sato) may collect it until 2026-05-02"
    expect output("show 1").ends_with("report r1       ruled out on 2026-04-25")
    expect run_command("release 1 --on 2026-04-24")
      == refused("this find already has an entry dated 2026-04-25, which is later")
    expect run_command("confirm r1 1 --on 2026-04-25") == refused("report r1 doesn't match 1")
    _ = output("release 1 --on 2026-04-25")
  })
}

test "a wallet goes to the police and to its owner while another report matches" with scenarios {
  with_empty_register(() => {
    hand_in("wallet brown")
    for name in ["Suzuki", "Tanaka"] { _ = ring("wallet", name, "2026-04-02") }
    expect output("due --on 2026-04-08") == """
      1  wallet  brown  at Shibuya  forward to police
      1  wallet  brown  at Shibuya  check against report r1
      1  wallet  brown  at Shibuya  check against report r2
      """
    _ = output("transfer 1 police --on 2026-04-08")
    expect output("due --on 2026-04-08") == """
      1  wallet  brown  at police  check against report r1
      1  wallet  brown  at police  check against report r2
      """

    _ = output("confirm r2 1 --on 2026-04-08")
    _ = output("uphold 1-c1 --on 2026-04-08")
    expect output("return 1 --on 2026-04-08").ends_with("to its owner (Tanaka) on 2026-04-08")
    expect output("due --on 2026-04-08") == "Nothing is due."
    expect output("show 1").contains("report r1    lapsed unchecked on 2026-04-08")
  })
}

test "a late report matches a wallet that's still owed to the police" with scenarios {
  with_empty_register(() => {
    hand_in("wallet brown")
    call = "Suzuki 090-1234 --on 2026-07-10"
    expect run_command("report hat {call} --lost 2026-04-01")
      == refused("the rules have no category called hat")
    expect run_command("report wallet {call} --lost 2026-04-01 --at Ueno")
      == refused("the rules have no station called Ueno")
    expect run_command("report wallet {call} --lost 2026-07-11")
      == refused("the loss can't be dated after 2026-07-10")
    expect ring("wallet", "Suzuki", "2026-07-10").starts_with("Logged as report r1.\n1  wallet")

    _ = output("transfer 1 police --on 2026-07-12")
    expect output("confirm r1 1 --on 2026-08-01") == "Logged as claim 1-c1."
    expect output("show 1").ends_with("2026-07-10 by Suzuki for 1, pending")
  })
}

test "a check needs a match, and can't come before its report or its find's last entry"
    with scenarios {
  check = each("confirm", "rule-out")
  with_empty_register(() => {
    hand_in("bag red")
    hand_in("book atlas")
    _ = ring("bag", "Suzuki", "2026-04-03")
    expect run_command("{check} r2 1") == refused("there's no report r2")
    expect run_command("{check} r1 2") == refused("report r1 doesn't match 2")
    expect run_command("{check} r1 3") == refused("no object has the tag 3")
    expect run_command("{check} r1 1 --on 2026-04-02")
      == refused("report r1 is dated 2026-04-03, which is later")

    _ = output("transfer 1 central --on 2026-04-05")
    expect run_command("{check} r1 1 --on 2026-04-04")
      == refused("this find already has an entry dated 2026-04-05, which is later")
    _ = output("{check} r1 1 --on 2026-04-05")
    expect run_command("{check} r1 1") == refused("report r1 doesn't match 1")
  })
}

test "a packed book's match holds the food that was found with it, until it's closed"
    with scenarios {
  with_empty_register(() => {
    hand_in("bag red")
    for content in ["book atlas", "food lunch"] { _ = output("inside 1 {content} --on 2026-04-01") }
    _ = output("transfer 1 central --on 2026-04-02")
    _ = ring("book", "Suzuki", "2026-04-02")

    expect output("due --on 2026-04-03") == "1.1  book  atlas  at central  check against report r1"
    expect output("due --at Shibuya --on 2026-04-03") == "Nothing is due."
    expect run_command("dispose 1.2 --on 2026-04-03")
      == refused("1.2 can't be disposed of: it's on hold while report r1 is checked")
    _ = output("close r1 --on 2026-04-03")
    expect output("due --on 2026-04-03") == "1.2  food  lunch  at Shibuya  dispose (waste)"
  })
}

test "a report is closed whole or not at all, and for good" with scenarios {
  with_empty_register(() => {
    for color in ["red", "blue"] { hand_in("umbrella {color} --finder Sato") }
    _ = ring("umbrella", "Suzuki", "2026-04-02")
    _ = output("transfer 2 central --on 2026-04-20")

    expect run_command("close r2") == refused("there's no report r2")
    expect run_command("close r1 --on 2026-04-01")
      == refused("report r1 is dated 2026-04-02, which is later")
    expect run_command("close r1 --on 2026-04-18") == refused(
      "2 can't be ruled out: its find already has an entry dated 2026-04-20, which is later"
    )
    expect output("reports").ends_with("matches 1, 2")

    expect output("close r1 --on 2026-04-20") == "Closed report r1."
    expect output("list --on 2026-04-20").count("(Sato) may collect it until 2026-04-27") == 2
    for command in ["close r1", "confirm r1 1", "rule-out r1 1"] {
      expect run_command(command) == refused("report r1 was closed on 2026-04-20")
    }

    expect output("found umbrella green --at Shibuya --on 2026-04-03") == "Logged as 3."
  })
}

// Giving an object another category. police.tests has what that means for the police.
import server/scenarios { read_file, run_command }
import ../helpers { adopt, hand_in, output, refused, ring, rule_of, tags, with_empty_register }

test "an umbrella that's corrected to a bag is its owner's to claim again" with scenarios {
  with_empty_register(() => {
    hand_in("umbrella 'long case' --finder Sato")
    expect output("list --on 2026-04-20").ends_with("(Sato) may collect it until 2026-04-22")

    expect output("correct 1 bag --on 2026-04-20")
      == "1  bag  long case  at Shibuya  its owner may claim it until 2026-07-01"
    expect run_command("release 1 --on 2026-04-20")
      == refused("1 can't be released to its finder: its owner may claim it until 2026-07-01")
    expect output("due --on 2026-04-20")
      == "1  bag  long case  at Shibuya  forward to central (was due on 2026-04-04)"
    expect output("show 1 --on 2026-04-20").ends_with("""
      finder's right  after 2026-07-01 until 2026-09-01
      arrived         2026-04-01 at Shibuya
      corrected       2026-04-20 from umbrella
      """)
    expect output("claim 1 Suzuki --on 2026-04-20") == "Logged as claim 1-c1."
  })
}

test "a student pass that was logged as a book goes to the police, and not to its finder"
    with scenarios {
  with_empty_register(() => {
    hand_in("bag red --finder Sato")
    for book in ["'student pass'", "atlas"] { _ = output("inside 1 book {book} --on 2026-04-01") }
    _ = output("transfer 1 central --on 2026-04-03")

    expect output("correct 1.1 id-card --on 2026-04-10") == """
      1    bag      red           at central        its owner may claim it until 2026-07-01
      1.1  id-card  student pass  at central        its owner may claim it until 2026-07-01
      1.2  book     atlas         at central, in 1  its owner may claim it until 2026-07-01
      Take out 1.1.
      """
    expect output("due --on 2026-04-10")
      == "1.1  id-card  student pass  at central  forward to police (was due on 2026-04-08)"
    _ = output("transfer 1.1 police --on 2026-04-10")

    expect output("release 1 --on 2026-07-02") == """
      1    bag      red           gone       it was released to its finder (Sato) on 2026-07-02
      1.1  id-card  student pass  at police  it's due for disposal (shredding)
      1.2  book     atlas         gone       it was released to its finder (Sato) on 2026-07-02
      """
    expect run_command("release 1.1 --on 2026-07-02")
      == refused("1.1 can't be released to its finder: it's due for disposal (shredding)")
    expect output("dispose 1.1 --on 2026-07-02").contains("disposed of (shredding) on 2026-07-02")
    expect output("show 1.1").ends_with("corrected    2026-04-10 from book")
  })
}

test "a corrected bag gives up just what's directly in it" with scenarios {
  with_empty_register(() => {
    hand_in("bag red")
    _ = output("inside 1 bag pouch --on 2026-04-01")
    _ = output("inside 1.1 book case --on 2026-04-01")

    expect output("correct 1.2 bag --on 2026-04-02") == """
      1    bag  red    at Shibuya        its owner may claim it until 2026-07-01
      1.1  bag  pouch  at Shibuya, in 1  its owner may claim it until 2026-07-01
      1.2  bag  case   at Shibuya, in 1  its owner may claim it until 2026-07-01
      """
    expect output("correct 1 wallet --on 2026-04-02") == """
      1    wallet  red    at Shibuya          its owner may claim it until 2026-07-01
      1.1  bag     pouch  at Shibuya          its owner may claim it until 2026-07-01
      1.2  bag     case   at Shibuya, in 1.1  its owner may claim it until 2026-07-01
      Take out 1.1.
      """
    expect output("due --on 2026-04-08") == """
      1    wallet  red    at Shibuya  forward to police
      1.1  bag     pouch  at Shibuya  forward to central (was due on 2026-04-04)
      """
  })
}

test "searches and reports go by the corrected category" with scenarios {
  with_empty_register(() => {
    hand_in("umbrella long")
    _ = ring("umbrella", "Suzuki", "2026-04-02")
    _ = ring("bag", "Tanaka", "2026-04-02")

    expect output("correct 1 bag --on 2026-04-03") == """
      1  bag  long  at Shibuya  it's on hold while report r2 is checked
      It matches report r2.
      """
    expect output("due --on 2026-04-03") == "1  bag  long  at Shibuya  check against report r2"
    expect output("search umbrella --lost 2026-04-01") == "Nothing matches."
    expect tags(output("search bag --lost 2026-04-01")) == ["1"]
    expect run_command("confirm r1 1 --on 2026-04-03") == refused("report r1 doesn't match 1")
    expect output("confirm r2 1 --on 2026-04-03") == "Logged as claim 1-c1."
    expect output("show 1").ends_with("""
      report r1       lapsed unchecked on 2026-04-03
      report r2       confirmed on 2026-04-03
      claim 1-c1      2026-04-02 by Tanaka for 1, pending
      """)
  })
}

test "a correction names what to take out, and then the object's own reports" with scenarios {
  with_empty_register(() => {
    hand_in("bag red")
    for book in ["atlas", "comic"] { _ = output("inside 1 book {book} --on 2026-04-01") }
    for lost in ["wallet", "book", "bag", "wallet"] { _ = ring(lost, "Suzuki", "2026-04-02") }

    expect output("correct 1 wallet").ends_with("""
      is checked
      Take out 1.1.
      Take out 1.2.
      It matches report r1.
      It matches report r4.
      """)
  })
}

test "a refused correction changes nothing, and an accepted one is an entry" with scenarios {
  with_empty_register(() => {
    for found in ["umbrella blue", "id-card pass", "food lunch"] { hand_in(found) }
    _ = output("transfer 1 central --on 2026-04-03")
    _ = output("dispose 3 --on 2026-04-03")
    saved = read_file("lost-property.json")

    for (arguments, message) in [
      ("1 hat", "the rules have no category called hat"),
      ("1 umbrella", "1 already has the category umbrella"),
      ("2 wallet", "2 is marked as personal information, and the category wallet isn't"),
      ("3 book", "3 was disposed of (waste) on 2026-04-03"),
      ("4 book", "no object has the tag 4"),
    ] {
      expect run_command("correct {arguments} --on 2026-04-03") == refused(message)
    }

    expect run_command("correct 1 bag --on 2026-04-02")
      == refused("this find already has an entry dated 2026-04-03, which is later")
    expect read_file("lost-property.json") == saved

    _ = output("correct 1 bag --on 2026-04-05")
    expect run_command("transfer 1 Meguro --on 2026-04-04")
      == refused("this find already has an entry dated 2026-04-05, which is later")
  })
}

test "a corrected object keeps its claim, and goes to its owner without the police" with scenarios {
  with_empty_register(() => {
    hand_in("book brown")
    _ = output("transfer 1 police --on 2026-04-02")
    _ = output("transfer 1 central --on 2026-04-05")
    _ = output("claim 1 Suzuki --on 2026-04-06")

    expect output("correct 1 wallet --on 2026-04-10")
      == "1  wallet  brown  at central  it's on hold while claim 1-c1 is checked"
    expect output("due --on 2026-04-10")
      == "1  wallet  brown  at central  forward to police (was due on 2026-04-08)"
    _ = output("uphold 1-c1 --on 2026-04-10")
    expect output("return 1 --on 2026-04-10").ends_with("to its owner (Suzuki) on 2026-04-10")
  })
}

test "a corrected object keeps its waiver, and has the periods of its find's rules" with scenarios {
  with_empty_register(() => {
    hand_in("umbrella long --finder Sato")
    _ = output("waive 1 --on 2026-04-01")
    adopt((edit rules) => { rule_of(edit rules, "bag").owner_period = :months(6) })

    expect output("correct 1 bag --on 2026-04-03").ends_with("may claim it until 2026-07-01")
    expect output("due --on 2026-07-02") == "1  bag  long  at Shibuya  dispose (donation)"
  })
}

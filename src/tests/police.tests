// What has to go to the police, and the time that everyone has once it's there.
import server/scenarios { run_command }
import ../helpers {
  hand_in, output, refused, rights, ring, tags, with_empty_register, with_register,
}

test "a record doesn't end the finder's right while the police are owed the object" with scenarios {
  with_register(() => {
    _ = output("found wallet brown --at Meguro --finder Sato --on 2026-04-01")
    expect rights("2").ends_with("after 2026-07-01, once it has been to the police")
    _ = output("transfer 2 police")
    expect rights("2").ends_with("after 2027-04-01 until 2027-06-01")
  })
}

test "an owner may claim a wallet that never went to the police" with scenarios {
  with_empty_register(() => {
    hand_in("wallet brown --finder Sato")
    expect output("list --on 2026-07-02").ends_with("it has to go to the police first")
    expect output("claim 1 Suzuki --on 2026-07-10") == "Logged as claim 1-c1."
    _ = output("uphold 1-c1 --on 2026-07-10")
    expect output("return 1 --on 2026-07-10")
      .ends_with("it was returned to its owner (Suzuki) on 2026-07-10")
  })
}

test "a late handover to the police is the owner's last day" with scenarios {
  with_empty_register(() => {
    hand_in("wallet brown --finder Sato")
    expect rights("1").starts_with(
      "owner's right   from 2026-04-01, open until the handover to the police, "
        + "and at least until 2026-07-01\n"
    )

    _ = output("transfer 1 police --on 2026-07-20")
    expect rights("1") == """
      owner's right   from 2026-04-01 until 2026-07-20
      finder's right  after 2026-07-20 until 2026-09-20
      """
    expect run_command("release 1 --on 2026-07-20")
      == refused("1 can't be released to its finder: its owner may claim it until 2026-07-20")
    expect output("list --on 2026-07-21")
      .ends_with("its finder (Sato) may collect it until 2026-09-20")
    expect run_command("claim 1 Suzuki --on 2026-07-21")
      == refused("1 can only be claimed from 2026-04-01 to 2026-07-20")
    expect output("claim 1 Suzuki --on 2026-07-15") == "Logged as claim 1-c1."
  })
}

test "a wallet that's owed to the police may be claimed when its bag may not" with scenarios {
  with_empty_register(() => {
    hand_in("bag red")
    _ = output("transfer 1 central --on 2026-04-04")
    _ = output("inside 1 wallet brown --on 2026-07-02")
    expect run_command("claim 1 Suzuki --on 2026-07-03")
      == refused("1 can only be claimed from 2026-04-01 to 2026-07-01")
    expect run_command("claim 1.1 Suzuki --on 2026-03-31")
      == refused("1.1 can only be claimed from 2026-04-01")
    expect output("claim 1.1 Suzuki --on 2026-07-03") == "Logged as claim 1-c1."
  })
}

test "a move, a correction and late contents all reach the police alike" with scenarios {
  with_empty_register(() => {
    hand_in("bag red --finder Sato")
    for content in ["wallet brown", "book purse"] {
      _ = output("inside 1 {content} --on 2026-04-01")
    }

    _ = output("transfer 1 police --on 2026-04-02")
    for entry in ["transfer 1.1 police", "correct 1.2 wallet", "inside 1 wallet black"] {
      _ = output("{entry} --on 2026-10-31")
    }

    expect output("list --on 2026-10-31") == """
      1    bag     red    at police  it's due for disposal (donation)
      1.1  wallet  brown  at police  its owner may claim it until 2026-10-31
      1.2  wallet  purse  at police  its owner may claim it until 2026-10-31
      1.3  wallet  black  at police  its owner may claim it until 2026-10-31
      """
    expect output("list --on 2026-11-01") == """
      1    bag     red    at police  it's due for disposal (donation)
      1.1  wallet  brown  at police  its finder (Sato) may collect it until 2026-12-31
      1.2  wallet  purse  at police  its finder (Sato) may collect it until 2026-12-31
      1.3  wallet  black  at police  its finder (Sato) may collect it until 2026-12-31
      """
  })
}

test "a later report's lapsed match counts for a correction at the police, but not for new contents"
    with scenarios {
  with_empty_register(() => {
    hand_in("wallet brown --finder Sato")
    _ = ring("wallet", "Suzuki", "2026-08-20")
    _ = output("transfer 1 police --on 2026-04-02")
    for entry in ["inside 1 book purse", "inside 1.1 wallet black", "correct 1.1 wallet"] {
      _ = output("{entry} --on 2026-04-03")
    }

    expect rights("1.1").ends_with("after 2026-07-01 until 2026-10-20")
    expect rights("1.2").ends_with("after 2026-07-01 until 2026-09-01")
  })
}

test "a pass that's corrected after its bag came back from the police goes to them" with scenarios {
  with_empty_register(() => {
    hand_in("bag red --finder Sato")
    _ = output("transfer 1 police --on 2026-04-02")
    _ = output("transfer 1 central --on 2026-04-05")
    _ = output("inside 1 book pass --on 2026-04-10")
    _ = output("correct 1.1 id-card --on 2026-04-10")

    expect output("due --on 2026-04-10")
      == "1.1  id-card  pass  at central  forward to police (was due on 2026-04-08)"
    expect output("show 1.1").count("arrived") == 3
    expect run_command("dispose 1.1 --on 2026-07-02")
      == refused("1.1 can't be disposed of: it has to go to the police first")
    expect output("transfer 1.1 police --on 2026-07-10")
      .ends_with("at police   its owner may claim it until 2026-07-10")
    expect output("dispose 1.1 --on 2026-07-11").ends_with("disposed of (shredding) on 2026-07-11")
  })
}

test "a visit to the police counts only if the earlier rule called for one too" with scenarios {
  with_empty_register(() => {
    for found in ["book purse", "wallet pass"] { hand_in(found) }
    for tag in ["1", "2"] {
      _ = output("transfer {tag} police --on 2026-04-02")
      _ = output("transfer {tag} central --on 2026-04-05")
    }

    _ = output("correct 1 wallet --on 2026-04-10")
    _ = output("correct 2 id-card --on 2026-04-10")
    expect output("due --on 2026-04-10")
      == "1  wallet  purse  at central  forward to police (was due on 2026-04-08)"
    for place in ["police", "central"] { _ = output("transfer 1 {place} --on 2026-04-11") }
    expect output("due --on 2026-04-11") == "Nothing is due."

    for category in ["book", "wallet"] { _ = output("correct 1 {category} --on 2026-04-11") }
    expect tags(output("due --on 2026-04-11")) == ["1"]
  })
}

test "a wallet that's corrected at the police reaches them that day" with scenarios {
  with_empty_register(() => {
    hand_in("bag red --finder Sato")
    _ = output("transfer 1 police --on 2026-04-02")
    _ = output("inside 1 book purse --on 2026-10-01")

    row = "1.1  wallet  purse  at police  its owner may claim it until 2026-10-01"
    expect output("correct 1.1 wallet --on 2026-10-01").lines().has(row)
    expect run_command("dispose 1.1 --on 2026-10-01")
      == refused("1.1 can't be disposed of: its owner may claim it until 2026-10-01")
    expect output("due --on 2026-10-01") == "Nothing is due."
    expect output("list --on 2026-10-02").ends_with("(Sato) may collect it until 2026-12-01")
    expect output("claim 1.1 Suzuki --on 2026-10-01") == "Logged as claim 1-c1."
  })
}

test "a book that's corrected to a wallet and back needn't go to the police" with scenarios {
  with_empty_register(() => {
    hand_in("book atlas --finder Sato")
    _ = output("correct 1 wallet --on 2026-04-02")
    expect output("due --on 2026-04-08") == "1  wallet  atlas  at Shibuya  forward to police"

    _ = output("correct 1 book --on 2026-04-08")
    expect output("due --on 2026-04-08")
      == "1  book  atlas  at Shibuya  forward to central (was due on 2026-04-04)"
    expect output("release 1 --on 2026-07-02")
      == "1  book  atlas  gone  it was released to its finder (Sato) on 2026-07-02"
  })
}

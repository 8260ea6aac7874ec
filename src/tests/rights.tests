// Who may claim or collect an object, and what its record says of that.
import server/scenarios { run_command }
import ../helpers {
  hand_in, output, refused, rights, ring, wait_until, with_empty_register, with_register,
}

test "a finder collects a bag, without the book that they waived" with scenarios {
  with_register(() => {
    _ = output("inside 1 book atlas")
    _ = output("waive 1.1")
    expect run_command("release 1")
      == refused("1 can't be released to its finder: its owner may claim it until 2027-07-01")

    wait_until("2027-07-02T09:00:00+09:00")
    expect output("show 1") == """
      tag             1
      category        bag
      description     school bag
      location        at Shibuya
      standing        its finder (Sato) may collect it until 2027-09-01
      finder          Sato
      owner's right   from 2027-04-01 until 2027-07-01
      finder's right  after 2027-07-01 until 2027-09-01
      arrived         2027-04-01 at Shibuya
      """
    expect run_command("release 1") == refused("unpack 1.1 first: it's due for disposal (donation)")
    _ = output("unpack 1.1")
    _ = output("release 1")
    expect output("dispose 1.1") == """
      1    bag   school bag  gone  it was released to its finder (Sato) on 2027-07-02
      1.1  book  atlas       gone  it was disposed of (donation) on 2027-07-02
      """
    expect output("list") == "Nothing is held."
  })
}

test "a bag goes back to the claimant who was upheld" with scenarios {
  with_register(() => {
    expect output("claim 1 Suzuki") == "Logged as claim 1-c1."
    expect output("claim 1 Tanaka") == "Logged as claim 1-c2."
    _ = output("uphold 1-c2")
    expect run_command("return 1")
      == refused("1 can't be returned to its owner: it's on hold while claim 1-c1 is checked")
    expect output("dismiss 1-c1").ends_with("its owner (Tanaka) may collect it")
    expect output("return 1").ends_with("it was returned to its owner (Tanaka) on 2027-04-01")
    expect output("show 1")
      .ends_with("claim 1-c2   2027-04-01 by Tanaka for 1, upheld on 2027-04-01")
  })
}

test "a dismissal leaves the record of who was verified" with scenarios {
  with_register(() => {
    _ = output("inside 1 id-card pass")
    _ = output("claim 1 Suzuki")
    _ = output("uphold 1-c1")
    _ = output("return 1")
    wait_until("2027-10-01T10:00:00+09:00")
    _ = output("dismiss 1-c1")  // Suzuki never came for the pass.
    expect output("show 1").ends_with("for 1, upheld on 2027-04-01, dismissed on 2027-10-01")
  })
}

test "a record doesn't end the owner's right or begin the finder's while a claim stands"
    with scenarios {
  with_register(() => {
    _ = output("claim 1 Suzuki")
    if each(false, true) { _ = output("uphold 1-c1") }
    wait_until("2027-08-01T09:00:00+09:00")
    expect rights("1") == """
      owner's right   from 2027-04-01 until 2027-07-01, and for as long as their claim stands
      finder's right  none while a claim stands
      """

    _ = output("dismiss 1-c1")
    expect rights("1") == """
      owner's right   from 2027-04-01 until 2027-07-01
      finder's right  after 2027-07-01 until 2027-10-01
      """
  })
}

test "late contents give the finder time from the last hold, whether a claim or a match"
    with scenarios {
  (first, second) = each(("dismiss 1-c1", "rule-out r1 1"), ("rule-out r1 1", "dismiss 1-c1"))
  with_empty_register(() => {
    hand_in("bag red --finder Sato")
    _ = output("claim 1 Tanaka --on 2026-04-10")
    _ = ring("bag", "Suzuki", "2026-04-12")
    _ = output("{first} --on 2026-04-20")
    _ = output("{second} --on 2026-04-25")

    _ = output("inside 1 umbrella folding --on 2026-04-26")
    expect output("list --on 2026-04-26").ends_with(
      "1.1  umbrella  folding  at Shibuya  its finder (Sato) may collect it until 2026-05-02"
    )
  })
}

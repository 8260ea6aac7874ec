// Where objects and their contents are, and what's on the day's list.
import server/scenarios { run_command }
import ../helpers { hand_in, output, refused, with_empty_register, with_register }

test "finds and transfers are kept from one run to the next" with scenarios {
  with_register(() => {
    expect output("found umbrella ビニール傘 --at 自由が丘 --on 2027-03-30") == "Logged as 2."
    expect output("transfer 1 central")
      == "1  bag  school bag  at central  its owner may claim it until 2027-07-01"
    expect output("list") == """
      1  bag       school bag  at central   its owner may claim it until 2027-07-01
      2  umbrella  ビニール傘  at 自由が丘  its owner may claim it until 2027-04-13
      """
    expect output("list --at Shibuya") == "Nothing is held."
    expect output("show 2").contains("2027-03-30 at 自由が丘")
    expect run_command("list --at Sibuya") == refused("the rules have no station called Sibuya")
    expect run_command("show 3") == refused("no object has the tag 3")
  })
}

test "staff are told what to take out of a bag" with scenarios {
  with_register(() => {
    expect output("inside 1 book atlas") == "Logged as 1.1. Leave it packed."
    expect output("inside 1 food lunch")
      == "Logged as 1.2. Take it out: its rules differ, so it's tracked separately."
    expect run_command("transfer 1.1 central") == refused("1.1 is packed in 1, so unpack it first")
    expect output("transfer 1 central") == """
      1    bag   school bag  at central        its owner may claim it until 2027-07-01
      1.1  book  atlas       at central, in 1  its owner may claim it until 2027-07-01
      1.2  food  lunch       at Shibuya        its owner may claim it until 2027-04-02
      """
    expect not output("unpack 1.1").contains("in 1")
  })
}

test "each place has its list for the day, and can look ahead" with scenarios {
  with_register(() => {
    _ = output("inside 1 food lunch")
    _ = output("found wallet brown --at Meguro")
    expect output("due") == "Nothing is due."
    expect output("due --on 2027-04-04") == """
      1    bag     school bag  at Shibuya  forward to central
      1.1  food    lunch       at Shibuya  dispose (waste)
      2    wallet  brown       at Meguro   forward to central (was due on 2027-04-02)
      """
    expect output("due --at Meguro --on 2027-04-08")
      == "2  wallet  brown  at Meguro  forward to police"
  })
}

test "a bag that holds an owner's book is listed for unpacking, unless the police have it"
    with scenarios {
  with_empty_register(() => {
    hand_in("bag red")
    _ = output("inside 1 book atlas --on 2026-04-01")
    _ = output("claim 1.1 Suzuki --on 2026-04-02")
    _ = output("uphold 1-c1 --on 2026-04-02")
    expect output("due --on 2026-07-01")
      == "1  bag  red  at Shibuya  forward to central (was due on 2026-04-04)"
    expect output("due --on 2026-07-02") == "1  bag  red  at Shibuya  unpack before disposal"

    _ = output("transfer 1 central --on 2026-07-02")
    expect output("due") == "1  bag  red  at central  unpack before disposal"
    _ = output("transfer 1 police --on 2026-07-02")
    expect output("due --on 2026-07-02") == "Nothing is due."
  })
}

// These tests run the real main on a simulated machine.
import server/scenarios {
  CommandResult, check_all_or_nothing, check_concurrent, read_file, run_command, start_command,
  write_file,
}
import tasks

const example_rules: [u8] = embed "../example-rules.json"

// Each of these is named for its version of the format, and for what its build still lacked.

// The very first build saved this one. It gave a finder no further time for contents logged late.
const v1_before_time_for_contents: [u8] = embed "../test/registers/v1-before-time-for-contents.json"

// Its finds are from 2026-04-01. Books then became personal, with an owner's period of 14 days.
const v1_before_personal_routes: [u8] = embed "../test/registers/v1-before-personal-routes.json"

const v2_before_reports: [u8] = embed "../test/registers/v2-before-reports.json"

// Its packed book has become personal.
const v2_before_corrections: [u8] = embed "../test/registers/v2-before-corrections.json"

// Its umbrella is "JR ビニール傘 青", and has no match with Suzuki's report of "ＪＲ".
const v2_before_widths: [u8] = embed "../test/registers/v2-before-widths.json"

// Books 1 and 2 went to the police on 2026-04-02, and became wallets: 1 after it came back, and 2
// there on 2026-10-01. The rules then renamed the category of umbrella 3.
const v2_before_second_visits: [u8] = embed "../test/registers/v2-before-second-visits.json"

// Runs a test on April 1, 2027, with a register that has the example rules and no finds.
fn with_empty_register(scene: fn()) {
  scenarios.run(main, autostart: false, files: [("rules.json", example_rules)], () => {
    wait_until("2027-04-01T10:00:00+09:00")
    expect output("init rules.json") == ""
    scene()
  })
}

// The same, but find 1 is a school bag.
fn with_register(scene: fn()) {
  with_empty_register(() => {
    expect output("found bag 'school bag' --at Shibuya --finder Sato") == "Logged as 1."
    scene()
  })
}

fn wait_until(timestamp: Str) {
  moment = time.parse(timestamp) else panic("that's a timestamp")
  expect moment > Clock.now()
  _ = tasks.sleep(moment - Clock.now())
}

// Runs a command that has to succeed, and returns what it printed, without the last newline.
fn output(arguments: Str) -> Text {
  result = run_command(arguments)
  expect result == CommandResult { stdout: result.stdout }
  result.stdout.trim_suffix("\n")
}

fn refused(message: Str) -> CommandResult {
  CommandResult { exit_code: 1, stderr: "lost: {message}\n" }
}

test "finds and transfers are kept from one run to the next" with scenarios {
  with_register(() => {
    expect output("found umbrella ビニール傘 --at 自由が丘 --on 2027-03-30") == "Logged as 2."
    expect output("transfer 1 central")
      == "1  bag  school bag  at central  its owner may claim it until 2027-07-01"
    expect output("list") == """
      1  bag       school bag  at central   its owner may claim it until 2027-07-01
      2  umbrella  ビニール傘  at 自由が丘  its owner may claim it until 2027-04-13
      """
    expect output("list --at Shibuya") == "Nothing is held."
    expect output("show 2").contains("2027-03-30 at 自由が丘")
    expect run_command("list --at Sibuya") == refused("the rules have no station called Sibuya")
    expect run_command("show 3") == refused("no object has the tag 3")
  })
}

test "staff are told what to take out of a bag" with scenarios {
  with_register(() => {
    expect output("inside 1 book atlas") == "Logged as 1.1. Leave it packed."
    expect output("inside 1 food lunch")
      == "Logged as 1.2. Take it out: its rules differ, so it's tracked separately."
    expect run_command("transfer 1.1 central") == refused("1.1 is packed in 1, so unpack it first")
    expect output("transfer 1 central") == """
      1    bag   school bag  at central        its owner may claim it until 2027-07-01
      1.1  book  atlas       at central, in 1  its owner may claim it until 2027-07-01
      1.2  food  lunch       at Shibuya        its owner may claim it until 2027-04-02
      """
    expect not output("unpack 1.1").contains("in 1")
  })
}

test "a finder collects a bag, without the book that they waived" with scenarios {
  with_register(() => {
    _ = output("inside 1 book atlas")
    _ = output("waive 1.1")
    expect run_command("release 1")
      == refused("1 can't be released to its finder: its owner may claim it until 2027-07-01")

    wait_until("2027-07-02T09:00:00+09:00")
    expect output("show 1") == """
      tag             1
      category        bag
      description     school bag
      location        at Shibuya
      standing        its finder (Sato) may collect it until 2027-09-01
      finder          Sato
      owner's right   from 2027-04-01 until 2027-07-01
      finder's right  after 2027-07-01 until 2027-09-01
      arrived         2027-04-01 at Shibuya
      """
    expect run_command("release 1") == refused("unpack 1.1 first: it's due for disposal (donation)")
    _ = output("unpack 1.1")
    _ = output("release 1")
    expect output("dispose 1.1") == """
      1    bag   school bag  gone  it was released to its finder (Sato) on 2027-07-02
      1.1  book  atlas       gone  it was disposed of (donation) on 2027-07-02
      """
    expect output("list") == "Nothing is held."
  })
}

test "a bag goes back to the claimant who was upheld" with scenarios {
  with_register(() => {
    expect output("claim 1 Suzuki") == "Logged as claim 1-c1."
    expect output("claim 1 Tanaka") == "Logged as claim 1-c2."
    _ = output("uphold 1-c2")
    expect run_command("return 1")
      == refused("1 can't be returned to its owner: it's on hold while claim 1-c1 is checked")
    expect output("dismiss 1-c1").ends_with("its owner (Tanaka) may collect it")
    expect output("return 1").ends_with("it was returned to its owner (Tanaka) on 2027-04-01")
    expect output("show 1")
      .ends_with("claim 1-c2   2027-04-01 by Tanaka for 1, upheld on 2027-04-01")
  })
}

test "a dismissal leaves the record of who was verified" with scenarios {
  with_register(() => {
    _ = output("inside 1 id-card pass")
    _ = output("claim 1 Suzuki")
    _ = output("uphold 1-c1")
    _ = output("return 1")
    wait_until("2027-10-01T10:00:00+09:00")
    _ = output("dismiss 1-c1")  // Suzuki never came for the pass.
    expect output("show 1").ends_with("for 1, upheld on 2027-04-01, dismissed on 2027-10-01")
  })
}

// Returns the lines of an object's record that say when the rights to it begin and end.
fn rights(tag: Str) -> Text {
  output("show {tag}").lines().filter(line => line.contains("'s right")).join("\n")
}

test "a record doesn't end the owner's right or begin the finder's while a claim stands"
    with scenarios {
  with_register(() => {
    _ = output("claim 1 Suzuki")
    if each(false, true) { _ = output("uphold 1-c1") }
    wait_until("2027-08-01T09:00:00+09:00")
    expect rights("1") == """
      owner's right   from 2027-04-01 until 2027-07-01, and for as long as their claim stands
      finder's right  none while a claim stands
      """

    _ = output("dismiss 1-c1")
    expect rights("1") == """
      owner's right   from 2027-04-01 until 2027-07-01
      finder's right  after 2027-07-01 until 2027-10-01
      """
  })
}

test "a record doesn't end the finder's right while the police are owed the object" with scenarios {
  with_register(() => {
    _ = output("found wallet brown --at Meguro --finder Sato --on 2026-04-01")
    expect rights("2").ends_with("after 2026-07-01, once it has been to the police")
    _ = output("transfer 2 police")
    expect rights("2").ends_with("after 2027-04-01 until 2027-06-01")
  })
}

test "an owner may claim a wallet that never went to the police" with scenarios {
  with_empty_register(() => {
    hand_in("wallet brown --finder Sato")
    expect output("list --on 2026-07-02").ends_with("it has to go to the police first")
    expect output("claim 1 Suzuki --on 2026-07-10") == "Logged as claim 1-c1."
    _ = output("uphold 1-c1 --on 2026-07-10")
    expect output("return 1 --on 2026-07-10")
      .ends_with("it was returned to its owner (Suzuki) on 2026-07-10")
  })
}

test "a late handover to the police is the owner's last day" with scenarios {
  with_empty_register(() => {
    hand_in("wallet brown --finder Sato")
    expect rights("1").starts_with(
      "owner's right   from 2026-04-01, open until the handover to the police, "
        + "and at least until 2026-07-01\n"
    )

    _ = output("transfer 1 police --on 2026-07-20")
    expect rights("1") == """
      owner's right   from 2026-04-01 until 2026-07-20
      finder's right  after 2026-07-20 until 2026-09-20
      """
    expect run_command("release 1 --on 2026-07-20")
      == refused("1 can't be released to its finder: its owner may claim it until 2026-07-20")
    expect output("list --on 2026-07-21")
      .ends_with("its finder (Sato) may collect it until 2026-09-20")
    expect run_command("claim 1 Suzuki --on 2026-07-21")
      == refused("1 can only be claimed from 2026-04-01 to 2026-07-20")
    expect output("claim 1 Suzuki --on 2026-07-15") == "Logged as claim 1-c1."
  })
}

test "a wallet that's owed to the police may be claimed when its bag may not" with scenarios {
  with_empty_register(() => {
    hand_in("bag red")
    _ = output("transfer 1 central --on 2026-04-04")
    _ = output("inside 1 wallet brown --on 2026-07-02")
    expect run_command("claim 1 Suzuki --on 2026-07-03")
      == refused("1 can only be claimed from 2026-04-01 to 2026-07-01")
    expect run_command("claim 1.1 Suzuki --on 2026-03-31")
      == refused("1.1 can only be claimed from 2026-04-01")
    expect output("claim 1.1 Suzuki --on 2026-07-03") == "Logged as claim 1-c1."
  })
}

test "a handover in an older register keeps its saved deadline" with scenarios {
  with_empty_register(() => {
    // The police got wallet 4 on 2026-07-20.
    write_file("lost-property.json", v1_before_personal_routes)
    _ = output("transfer 4 central")
    _ = output("transfer 4 police")
    expect run_command("claim 4 Suzuki --on 2026-07-15")
      == refused("4 can only be claimed from 2026-04-01 to 2026-07-01")
  })
}

test "each place has its list for the day, and can look ahead" with scenarios {
  with_register(() => {
    _ = output("inside 1 food lunch")
    _ = output("found wallet brown --at Meguro")
    expect output("due") == "Nothing is due."
    expect output("due --on 2027-04-04") == """
      1    bag     school bag  at Shibuya  forward to central
      1.1  food    lunch       at Shibuya  dispose (waste)
      2    wallet  brown       at Meguro   forward to central (was due on 2027-04-02)
      """
    expect output("due --at Meguro --on 2027-04-08")
      == "2  wallet  brown  at Meguro  forward to police"
  })
}

test "a bag that holds an owner's book is listed for unpacking, unless the police have it"
    with scenarios {
  with_empty_register(() => {
    hand_in("bag red")
    _ = output("inside 1 book atlas --on 2026-04-01")
    _ = output("claim 1.1 Suzuki --on 2026-04-02")
    _ = output("uphold 1-c1 --on 2026-04-02")
    expect output("due --on 2026-07-01")
      == "1  bag  red  at Shibuya  forward to central (was due on 2026-04-04)"
    expect output("due --on 2026-07-02") == "1  bag  red  at Shibuya  unpack before disposal"

    _ = output("transfer 1 central --on 2026-07-02")
    expect output("due") == "1  bag  red  at central  unpack before disposal"
    _ = output("transfer 1 police --on 2026-07-02")
    expect output("due --on 2026-07-02") == "Nothing is due."
  })
}

test "the railway can change its rules" with scenarios {
  with_register(() => {
    write_file("bad.json", example_rules.replace("14 days", "2 weeks"))
    result = run_command("adopt bad.json")
    expect result.exit_code == 2 and result.stderr.contains("must be a period")

    write_file("new.json", example_rules.replace("Meguro", "Ebisu"))
    expect output("adopt new.json") == ""
    expect output("found bag red --at Ebisu") == "Logged as 2."
  })
}

// Logs a find at Shibuya on 2026-04-01.
fn hand_in(arguments: Str) { _ = output("found {arguments} --at Shibuya --on 2026-04-01") }

// Adopts the example rules, with some changes.
fn adopt(change: fn(edit Rules)) {
  var rules = Rules.from_json(example_rules)
  change(edit rules)
  write_file("new.json", json.encode(rules))
  expect output("adopt new.json") == ""
}

fn make_books_personal(edit rules: Rules) {
  edit book = rules.categories.get("book") else panic("the example rules have books")
  book.personal_information = true
  book.disposal_route = "shredding"
}

fn shorten_books(edit rules: Rules) {
  edit book = rules.categories.get("book") else panic("the example rules have books")
  book.owner_period = :days(14)
  book.finder_period = :days(7)
}

const umbrella_in_use =
  "the rules leave out the category umbrella, which a held object or an open report has"

fn write_renamed_rules() {
  write_file("renamed.json", example_rules.replace("umbrella", "傘"))
}

test "a category is renamed only once what's held has been corrected" with scenarios {
  with_empty_register(() => {
    hand_in("umbrella blue")
    write_renamed_rules()
    saved = read_file("lost-property.json")
    expect run_command("adopt renamed.json") == refused(umbrella_in_use)
    expect read_file("lost-property.json") == saved

    adopt((edit rules) => {
      rules.categories["傘"] = rules.categories.get("umbrella") else panic("it's in the example")
    })

    _ = output("correct 1 傘 --on 2026-04-02")
    expect output("adopt renamed.json") == ""
    expect ring("傘", "Suzuki", "2026-04-02").starts_with("Logged as report r1.\n1  傘")
  })
}

test "a category can't be dropped while an open report names it" with scenarios {
  with_empty_register(() => {
    hand_in("umbrella blue")
    _ = output("dispose 1 --on 2026-04-16")
    expect ring("umbrella", "Suzuki", "2026-04-16") == "Logged as report r1.\nNothing matches."

    write_renamed_rules()
    expect run_command("adopt renamed.json") == refused(umbrella_in_use)
    _ = output("close r1 --on 2026-04-16")
    expect output("adopt renamed.json") == ""
  })
}

test "a category that an older register has already dropped stops no rules, and can come back"
    with scenarios {
  with_empty_register(() => {
    write_file("lost-property.json", v2_before_second_visits)
    write_renamed_rules()
    for file in ["renamed.json", "rules.json"] { expect output("adopt {file}") == "" }
    expect tags(output("search umbrella --lost 2026-04-01")) == ["3"]
  })
}

test "an address book is shredded once books are personal" with scenarios {
  with_empty_register(() => {
    hand_in("book addresses")
    adopt(make_books_personal)
    expect output("due --on 2026-07-02") == "1  book  addresses  at Shibuya  dispose (shredding)"
    expect output("dispose 1 --on 2026-07-02").ends_with("disposed of (shredding) on 2026-07-02")
  })
}

test "a bag is listed for unpacking once its book has another route" with scenarios {
  with_empty_register(() => {
    hand_in("bag red")
    _ = output("inside 1 book diary --on 2026-04-01")
    hand_in("book atlas")
    for tag in ["1", "2"] { _ = output("transfer {tag} central --on 2026-04-04") }
    adopt(make_books_personal)

    expect output("due --on 2026-07-01") == "Nothing is due."
    expect output("due --on 2026-07-02") == """
      1  bag   red    at central  unpack before disposal
      2  book  atlas  at central  dispose (shredding)
      """
    expect run_command("dispose 1 --on 2026-07-02")
      == refused("unpack 1.1 first: it's due for disposal (shredding)")

    _ = output("unpack 1.1 --on 2026-07-02")
    expect output("due --on 2026-07-02") == """
      1    bag   red    at central  dispose (donation)
      1.1  book  diary  at central  dispose (shredding)
      2    book  atlas  at central  dispose (shredding)
      """
  })
}

test "a new route reaches what was already personal, and nothing else" with scenarios {
  with_empty_register(() => {
    hand_in("id-card pass")
    hand_in("book atlas")
    _ = output("transfer 1 police --on 2026-04-08")
    _ = output("transfer 1 central --on 2026-04-09")
    adopt((edit rules) => {
      for category in ["id-card", "book"] {
        if edit rules.categories.get(category) is some(rule) {
          rule.disposal_route = "incineration"
        }
      }
    })

    expect output("due --on 2026-07-02") == """
      1  id-card  pass   at central  dispose (incineration)
      2  book     atlas  at Shibuya  dispose (donation)
      """
  })
}

test "what an older register holds takes the personal route too" with scenarios {
  with_empty_register(() => {
    write_file("lost-property.json", v1_before_personal_routes)
    if each(true, false) {
      write_file("same.json", json.encode(decode(v1_before_personal_routes).rules))
      _ = output("adopt same.json")
    }

    expect run_command("dispose 1")
      == refused("unpack 1.1 first: it's due for disposal (shredding)")
    expect output("dispose 2").ends_with("it was disposed of (shredding) on 2027-04-01")
    expect output("show 3").contains("it was disposed of (donation) on 2026-07-02")
  })
}

test "a book that's noticed after its periods were shortened has those of its find" with scenarios {
  with_empty_register(() => {
    hand_in("bag red --finder Sato")
    adopt(shorten_books)
    expect output("inside 1 book atlas --on 2026-05-02") == "Logged as 1.1. Leave it packed."
    _ = output("found book comic --at Shibuya --on 2026-05-02")
    expect output("list --on 2026-05-02") == """
      1    bag   red    at Shibuya        its owner may claim it until 2026-07-01
      1.1  book  atlas  at Shibuya, in 1  its owner may claim it until 2026-07-01
      2    book  comic  at Shibuya        its owner may claim it until 2026-05-16
      """

    _ = output("claim 1 Suzuki --on 2026-05-02")
    _ = output("uphold 1-c1 --on 2026-05-02")
    expect output("return 1 --on 2026-05-02").count("returned to its owner (Suzuki)") == 2
  })
}

test "contents take today's protection, and today's rule for a new category" with scenarios {
  with_empty_register(() => {
    hand_in("bag red --finder Sato")
    adopt((edit rules) => {
      make_books_personal(edit rules)
      shorten_books(edit rules)
      rules.categories["toy"] = rules.categories.get("umbrella") else panic("it's in the example")
    })

    expect output("inside 1 book atlas --on 2026-04-10").contains("Take it out")
    expect output("inside 1 toy robot --on 2026-04-10").contains("Take it out")
    expect output("list --on 2026-04-10") == """
      1    bag   red    at Shibuya  its owner may claim it until 2026-07-01
      1.1  book  atlas  at Shibuya  its owner may claim it until 2026-07-01
      1.2  toy   robot  at Shibuya  its owner may claim it until 2026-04-15
      """
    expect output("list --on 2026-07-02") == """
      1    bag   red    at Shibuya  its finder (Sato) may collect it until 2026-09-01
      1.1  book  atlas  at Shibuya  it's due for disposal (shredding)
      1.2  toy   robot  at Shibuya  it's due for disposal (sale)
      """
  })
}

test "an older register's finds count as logged under the rules that it has" with scenarios {
  with_empty_register(() => {
    write_file("lost-property.json", v1_before_personal_routes)
    expect output("adopt rules.json") == ""
    expect output("inside 1 book atlas --on 2026-04-02").contains("Take it out")
    expect output("show 1.2 --on 2026-04-02").contains("its owner may claim it until 2026-04-15")
  })
}

test "a search goes by the category, the days, the station and the words" with scenarios {
  with_empty_register(() => {
    hand_in("umbrella 'Blue folding umbrella'")
    _ = output("found umbrella 'blue golf umbrella' --at Meguro --on 2026-04-15")
    _ = output("found umbrella 'blue umbrella' --at Shibuya --on 2026-04-16")
    _ = output("found umbrella 青い折りたたみ傘 --at Shibuya --on 2026-04-02")
    _ = output("transfer 1 central --on 2026-04-03")
    saved = read_file("lost-property.json")

    search = "search umbrella --on 2026-04-17"
    expect tags(output("{search} --lost 2026-04-01 --words blue")) == ["1", "2"]
    expect output("{search} --lost 2026-04-01 --words blue --at Shibuya")
      == "1  umbrella  Blue folding umbrella  found 2026-04-01 at Shibuya  at central  "
        + "it's due for disposal (sale)"
    expect tags(output("{search} --lost 2026-04-01 --words '傘\u{3000}青'")) == ["4"]
    expect output("{search} --lost 2026-04-17") == "Nothing matches."
    expect read_file("lost-property.json") == saved
  })
}

test "a search finds words of either width, and prints descriptions as typed" with scenarios {
  with_empty_register(() => {
    descriptions: List<Text> = ["JR ビニール傘 青", "ＪＲ ﾋﾞﾆｰﾙ傘 ２４本骨", "びにーる傘"]
    for description in descriptions { hand_in("umbrella '{description}'") }

    search = "search umbrella --lost 2026-04-01 --on 2026-04-02 --words"
    for words in ["ＪＲ", "jr", "ｊｒ", "ﾋﾞﾆｰﾙ", "ビニール"] {
      listed = output("{search} {words}")
      expect tags(listed) == ["1", "2"]
      expect listed.contains(descriptions[0]) and listed.contains(descriptions[1])
    }

    for words in ["青、傘", "青､傘", "青,傘", "青，傘"] {
      expect tags(output("{search} {words}")) == ["1"]
    }

    expect tags(output("{search} 24")) == ["2"]
    expect output("{search} ヒニール") == "Nothing matches."
    expect tags(output("{search} 、")) == ["1", "2", "3"]
  })
}

// Returns the first column of a list.
fn tags(listed: Str) -> List<Text> { listed.lines().map(line => copy line.cut(' ').0) }

test "a search needs a known category and station, and a loss that has happened" with scenarios {
  with_empty_register(() => {
    expect run_command("search hat --lost 2026-04-01")
      == refused("the rules have no category called hat")
    expect run_command("search bag --lost 2026-04-01 --at central")
      == refused("the rules have no station called central")
    expect run_command("search bag --lost 2026-07-11 --on 2026-07-10")
      == refused("the loss can't be dated after 2026-07-10")
  })
}

// Logs a report of a loss on 2026-04-01, and returns what's printed.
fn ring(category: Str, name: Str, on: Str) -> Text {
  output("report {category} {name} 090-1234 --lost 2026-04-01 --on {on}")
}

test "a report matches objects whichever was logged first, and under any later rules"
    with scenarios {
  with_empty_register(() => {
    expect output("reports") == "No report is open."
    hand_in("book atlas")
    expect ring("book", "Suzuki", "2026-04-02")
      .starts_with("Logged as report r1.\n1  book  atlas  found 2026-04-01 at Shibuya  at Shibuya")
    expect output(
      "report book Tanaka 03-5678 --lost 2026-03-30 --at Meguro --words Comic --on 2026-04-01"
    ) == "Logged as report r2.\nNothing matches."
    expect output("found book comic --at Meguro --on 2026-04-03")
      == "Logged as 2.\nIt matches report r1.\nIt matches report r2."
    expect output("inside 2 book map --on 2026-04-03")
      == "Logged as 2.1. Leave it packed.\nIt matches report r1."
    _ = output("inside 1 book comic --on 2026-04-03")
    _ = ring("bag", "Ito", "2026-04-03")

    _ = output("transfer 2 central --on 2026-04-03")
    adopt((edit rules) => { rules.stations = ["Shibuya"] })

    expect output("reports") == """
      r1  2026-04-02 by Suzuki (090-1234)  book  lost 2026-04-01                   matches 1, 1.1, 2, 2.1
      r2  2026-04-01 by Tanaka (03-5678)   book  lost 2026-03-30 at Meguro  Comic  matches 2
      r3  2026-04-03 by Ito (090-1234)     bag   lost 2026-04-01                   no matches
      """
  })
}

test "a report in full-width letters holds its umbrella, even in an older register" with scenarios {
  is_older = each(false, true)
  with_empty_register(() => {
    if is_older {
      write_file("lost-property.json", v2_before_widths)
    } else {
      hand_in("umbrella 'JR ビニール傘 青'")
      expect ring("umbrella --words ＪＲ", "Suzuki", "2026-04-02")
        .starts_with("Logged as report r1.\n1  umbrella")
    }

    expect output("reports").ends_with("ＪＲ  matches 1")
    expect run_command("dispose 1 --on 2026-04-16")
      == refused("1 can't be disposed of: it's on hold while report r1 is checked")
    expect output("confirm r1 1 --on 2026-04-16") == "Logged as claim 1-c1."
    expect output("show 1").ends_with("2026-04-02 by Suzuki for 1, pending")
  })
}

test "an id-card that's noticed late stops its bag's disposal if it was reported" with scenarios {
  with_empty_register(() => {
    hand_in("bag red")
    _ = output("transfer 1 central --on 2026-04-04")
    expect ring("id-card", "Suzuki", "2026-04-05") == "Logged as report r1.\nNothing matches."
    expect output("due --on 2026-07-02") == "1  bag  red  at central  dispose (donation)"

    expect output("inside 1 id-card pass --on 2026-07-02") == """
      Logged as 1.1. Take it out: its rules differ, so it's tracked separately.
      It matches report r1.
      """
    expect run_command("dispose 1 --on 2026-07-02")
      == refused("1 can't be disposed of: it's on hold while report r1 is checked")
    expect output("due --on 2026-07-02") == """
      1.1  id-card  pass  at central  forward to police (was due on 2026-04-08)
      1.1  id-card  pass  at central  check against report r1
      """
  })
}

test "a record gives the finder no dates while a report matches" with scenarios {
  category = each("bag", "wallet")
  with_empty_register(() => {
    hand_in("{category} red --finder Sato")
    _ = ring(category, "Suzuki", "2026-04-02")
    expect rights("1").ends_with("finder's right  none while a report is checked")
  })
}

test "an owner who rang in time gets their umbrella, however late staff check" with scenarios {
  with_empty_register(() => {
    expect ring("umbrella --words blue", "Suzuki", "2026-04-01")
      == "Logged as report r1.\nNothing matches."
    expect output("found umbrella 'blue umbrella' --at Shibuya --on 2026-04-02")
      == "Logged as 1.\nIt matches report r1."
    expect output("due --on 2026-04-20") == """
      1  umbrella  blue umbrella  at Shibuya  forward to central (was due on 2026-04-04)
      1  umbrella  blue umbrella  at Shibuya  check against report r1
      """
    expect run_command("dispose 1 --on 2026-04-20")
      == refused("1 can't be disposed of: it's on hold while report r1 is checked")
    expect run_command("claim 1 Suzuki --on 2026-04-20")
      == refused("1 can only be claimed from 2026-04-02 to 2026-04-16")

    expect output("confirm r1 1 --on 2026-04-20") == "Logged as claim 1-c1."
    expect output("show 1").ends_with("""
      report r1       confirmed on 2026-04-20
      claim 1-c1      2026-04-02 by Suzuki for 1, pending
      """)
    expect run_command("dismiss 1-c1 --on 2026-04-19")
      == refused("this find already has an entry dated 2026-04-20, which is later")
    _ = output("uphold 1-c1 --on 2026-04-20")
    _ = output("return 1 --on 2026-04-20")
    expect tags(output("reports")) == ["r1"]
    expect output("close r1") == "Closed report r1."
    expect output("reports") == "No report is open."
  })
}

test "a verified owner can be rung until their whole find has gone" with scenarios {
  with_empty_register(() => {
    hand_in("bag red")
    _ = output("inside 1 id-card pass --on 2026-04-01")
    for reporter in ["Suzuki 090-1111-1111", "Tanaka 080-2222-2222"] {
      _ = output("report bag {reporter} --lost 2026-04-01 --on 2026-04-02")
    }

    for entry in ["confirm r1 1", "close r1", "close r2", "uphold 1-c1"] {
      _ = output("{entry} --on 2026-04-02")
    }

    show = each("show 1", "show 1.1")
    for leaving in ["1", "1.1"] {
      record = output(show)
      expect record.contains("Suzuki (090-1111-1111)") and not record.contains("080-2222-2222")
      _ = output("return {leaving} --on 2026-04-03")
    }

    expect not output(show).contains("090-1111-1111") and not output(show).contains("080-2222-2222")
  })
}

test "a finder has a whole period after a match is ruled out" with scenarios {
  with_empty_register(() => {
    hand_in("umbrella red --finder Sato")
    row = "1  umbrella  red  found 2026-04-01 at Shibuya  at Shibuya  "
      + "it's on hold while report r1 is checked"
    expect ring("umbrella", "Suzuki", "2026-04-15") == "Logged as report r1.\n{row}"
    expect ring("umbrella", "Tanaka", "2026-04-16") == "Logged as report r2.\nNothing matches."
    expect output("search umbrella --lost 2026-04-01 --on 2026-04-16") == row
    expect output("show 1").ends_with("report r1       matches, and has yet to be checked")
    expect run_command("release 1 --on 2026-04-16")
      == refused("1 can't be released to its finder: it's on hold while report r1 is checked")

    expect output("rule-out r1 1 --on 2026-04-25")
      == "1  umbrella  red  at Shibuya  its finder (Sato) may collect it until 2026-05-02"
    expect output("show 1").ends_with("report r1       ruled out on 2026-04-25")
    expect run_command("release 1 --on 2026-04-24")
      == refused("this find already has an entry dated 2026-04-25, which is later")
    expect run_command("confirm r1 1 --on 2026-04-25") == refused("report r1 doesn't match 1")
    _ = output("release 1 --on 2026-04-25")
  })
}

test "a wallet goes to the police and to its owner while another report matches" with scenarios {
  with_empty_register(() => {
    hand_in("wallet brown")
    for name in ["Suzuki", "Tanaka"] { _ = ring("wallet", name, "2026-04-02") }
    expect output("due --on 2026-04-08") == """
      1  wallet  brown  at Shibuya  forward to police
      1  wallet  brown  at Shibuya  check against report r1
      1  wallet  brown  at Shibuya  check against report r2
      """
    _ = output("transfer 1 police --on 2026-04-08")
    expect output("due --on 2026-04-08") == """
      1  wallet  brown  at police  check against report r1
      1  wallet  brown  at police  check against report r2
      """

    _ = output("confirm r2 1 --on 2026-04-08")
    _ = output("uphold 1-c1 --on 2026-04-08")
    expect output("return 1 --on 2026-04-08").ends_with("to its owner (Tanaka) on 2026-04-08")
    expect output("due --on 2026-04-08") == "Nothing is due."
    expect output("show 1").contains("report r1    lapsed unchecked on 2026-04-08")
  })
}

test "a late report matches a wallet that's still owed to the police" with scenarios {
  with_empty_register(() => {
    hand_in("wallet brown")
    call = "Suzuki 090-1234 --on 2026-07-10"
    expect run_command("report hat {call} --lost 2026-04-01")
      == refused("the rules have no category called hat")
    expect run_command("report wallet {call} --lost 2026-04-01 --at Ueno")
      == refused("the rules have no station called Ueno")
    expect run_command("report wallet {call} --lost 2026-07-11")
      == refused("the loss can't be dated after 2026-07-10")
    expect ring("wallet", "Suzuki", "2026-07-10").starts_with("Logged as report r1.\n1  wallet")

    _ = output("transfer 1 police --on 2026-07-12")
    expect output("confirm r1 1 --on 2026-08-01") == "Logged as claim 1-c1."
    expect output("show 1").ends_with("2026-07-10 by Suzuki for 1, pending")
  })
}

test "a check needs a match, and can't come before its report or its find's last entry"
    with scenarios {
  check = each("confirm", "rule-out")
  with_empty_register(() => {
    hand_in("bag red")
    hand_in("book atlas")
    _ = ring("bag", "Suzuki", "2026-04-03")
    expect run_command("{check} r2 1") == refused("there's no report r2")
    expect run_command("{check} r1 2") == refused("report r1 doesn't match 2")
    expect run_command("{check} r1 3") == refused("no object has the tag 3")
    expect run_command("{check} r1 1 --on 2026-04-02")
      == refused("report r1 is dated 2026-04-03, which is later")

    _ = output("transfer 1 central --on 2026-04-05")
    expect run_command("{check} r1 1 --on 2026-04-04")
      == refused("this find already has an entry dated 2026-04-05, which is later")
    _ = output("{check} r1 1 --on 2026-04-05")
    expect run_command("{check} r1 1") == refused("report r1 doesn't match 1")
  })
}

test "a packed book's match holds the food that was found with it, until it's closed"
    with scenarios {
  with_empty_register(() => {
    hand_in("bag red")
    for content in ["book atlas", "food lunch"] { _ = output("inside 1 {content} --on 2026-04-01") }
    _ = output("transfer 1 central --on 2026-04-02")
    _ = ring("book", "Suzuki", "2026-04-02")

    expect output("due --on 2026-04-03") == "1.1  book  atlas  at central  check against report r1"
    expect output("due --at Shibuya --on 2026-04-03") == "Nothing is due."
    expect run_command("dispose 1.2 --on 2026-04-03")
      == refused("1.2 can't be disposed of: it's on hold while report r1 is checked")
    _ = output("close r1 --on 2026-04-03")
    expect output("due --on 2026-04-03") == "1.2  food  lunch  at Shibuya  dispose (waste)"
  })
}

test "a report is closed whole or not at all, and for good" with scenarios {
  with_empty_register(() => {
    for color in ["red", "blue"] { hand_in("umbrella {color} --finder Sato") }
    _ = ring("umbrella", "Suzuki", "2026-04-02")
    _ = output("transfer 2 central --on 2026-04-20")

    expect run_command("close r2") == refused("there's no report r2")
    expect run_command("close r1 --on 2026-04-01")
      == refused("report r1 is dated 2026-04-02, which is later")
    expect run_command("close r1 --on 2026-04-18") == refused(
      "2 can't be ruled out: its find already has an entry dated 2026-04-20, which is later"
    )
    expect output("reports").ends_with("matches 1, 2")

    expect output("close r1 --on 2026-04-20") == "Closed report r1."
    expect output("list --on 2026-04-20").count("(Sato) may collect it until 2026-04-27") == 2
    for command in ["close r1", "confirm r1 1", "rule-out r1 1"] {
      expect run_command(command) == refused("report r1 was closed on 2026-04-20")
    }

    expect output("found umbrella green --at Shibuya --on 2026-04-03") == "Logged as 3."
  })
}

test "an older register opens with no reports, and what it holds can match one" with scenarios {
  with_empty_register(() => {
    write_file(
      "lost-property.json",
      each(v1_before_time_for_contents, v1_before_personal_routes, v2_before_reports),
    )
    expect output("reports") == "No report is open."
    expect ring("bag", "Suzuki", "2026-04-02").starts_with("Logged as report r1.\n1  bag")
  })
}

test "an umbrella that's corrected to a bag is its owner's to claim again" with scenarios {
  with_empty_register(() => {
    hand_in("umbrella 'long case' --finder Sato")
    expect output("list --on 2026-04-20").ends_with("(Sato) may collect it until 2026-04-22")

    expect output("correct 1 bag --on 2026-04-20")
      == "1  bag  long case  at Shibuya  its owner may claim it until 2026-07-01"
    expect run_command("release 1 --on 2026-04-20")
      == refused("1 can't be released to its finder: its owner may claim it until 2026-07-01")
    expect output("due --on 2026-04-20")
      == "1  bag  long case  at Shibuya  forward to central (was due on 2026-04-04)"
    expect output("show 1 --on 2026-04-20").ends_with("""
      finder's right  after 2026-07-01 until 2026-09-01
      arrived         2026-04-01 at Shibuya
      corrected       2026-04-20 from umbrella
      """)
    expect output("claim 1 Suzuki --on 2026-04-20") == "Logged as claim 1-c1."
  })
}

test "a student pass that was logged as a book goes to the police, and not to its finder"
    with scenarios {
  with_empty_register(() => {
    hand_in("bag red --finder Sato")
    for book in ["'student pass'", "atlas"] { _ = output("inside 1 book {book} --on 2026-04-01") }
    _ = output("transfer 1 central --on 2026-04-03")

    expect output("correct 1.1 id-card --on 2026-04-10") == """
      1    bag      red           at central        its owner may claim it until 2026-07-01
      1.1  id-card  student pass  at central        its owner may claim it until 2026-07-01
      1.2  book     atlas         at central, in 1  its owner may claim it until 2026-07-01
      Take out 1.1.
      """
    expect output("due --on 2026-04-10")
      == "1.1  id-card  student pass  at central  forward to police (was due on 2026-04-08)"
    _ = output("transfer 1.1 police --on 2026-04-10")

    expect output("release 1 --on 2026-07-02") == """
      1    bag      red           gone       it was released to its finder (Sato) on 2026-07-02
      1.1  id-card  student pass  at police  it's due for disposal (shredding)
      1.2  book     atlas         gone       it was released to its finder (Sato) on 2026-07-02
      """
    expect run_command("release 1.1 --on 2026-07-02")
      == refused("1.1 can't be released to its finder: it's due for disposal (shredding)")
    expect output("dispose 1.1 --on 2026-07-02").contains("disposed of (shredding) on 2026-07-02")
    expect output("show 1.1").ends_with("corrected    2026-04-10 from book")
  })
}

test "a corrected bag gives up just what's directly in it" with scenarios {
  with_empty_register(() => {
    hand_in("bag red")
    _ = output("inside 1 bag pouch --on 2026-04-01")
    _ = output("inside 1.1 book case --on 2026-04-01")

    expect output("correct 1.2 bag --on 2026-04-02") == """
      1    bag  red    at Shibuya        its owner may claim it until 2026-07-01
      1.1  bag  pouch  at Shibuya, in 1  its owner may claim it until 2026-07-01
      1.2  bag  case   at Shibuya, in 1  its owner may claim it until 2026-07-01
      """
    expect output("correct 1 wallet --on 2026-04-02") == """
      1    wallet  red    at Shibuya          its owner may claim it until 2026-07-01
      1.1  bag     pouch  at Shibuya          its owner may claim it until 2026-07-01
      1.2  bag     case   at Shibuya, in 1.1  its owner may claim it until 2026-07-01
      Take out 1.1.
      """
    expect output("due --on 2026-04-08") == """
      1    wallet  red    at Shibuya  forward to police
      1.1  bag     pouch  at Shibuya  forward to central (was due on 2026-04-04)
      """
  })
}

test "searches and reports go by the corrected category" with scenarios {
  with_empty_register(() => {
    hand_in("umbrella long")
    _ = ring("umbrella", "Suzuki", "2026-04-02")
    _ = ring("bag", "Tanaka", "2026-04-02")

    expect output("correct 1 bag --on 2026-04-03") == """
      1  bag  long  at Shibuya  it's on hold while report r2 is checked
      It matches report r2.
      """
    expect output("due --on 2026-04-03") == "1  bag  long  at Shibuya  check against report r2"
    expect output("search umbrella --lost 2026-04-01") == "Nothing matches."
    expect tags(output("search bag --lost 2026-04-01")) == ["1"]
    expect run_command("confirm r1 1 --on 2026-04-03") == refused("report r1 doesn't match 1")
    expect output("confirm r2 1 --on 2026-04-03") == "Logged as claim 1-c1."
    expect output("show 1").ends_with("""
      report r1       lapsed unchecked on 2026-04-03
      report r2       confirmed on 2026-04-03
      claim 1-c1      2026-04-02 by Tanaka for 1, pending
      """)
  })
}

test "a correction names what to take out, and then the object's own reports" with scenarios {
  with_empty_register(() => {
    hand_in("bag red")
    for book in ["atlas", "comic"] { _ = output("inside 1 book {book} --on 2026-04-01") }
    for lost in ["wallet", "book", "bag", "wallet"] { _ = ring(lost, "Suzuki", "2026-04-02") }

    expect output("correct 1 wallet").ends_with("""
      is checked
      Take out 1.1.
      Take out 1.2.
      It matches report r1.
      It matches report r4.
      """)
  })
}

test "a refused correction changes nothing, and an accepted one is an entry" with scenarios {
  with_empty_register(() => {
    for found in ["umbrella blue", "id-card pass", "food lunch"] { hand_in(found) }
    _ = output("transfer 1 central --on 2026-04-03")
    _ = output("dispose 3 --on 2026-04-03")
    saved = read_file("lost-property.json")

    for (arguments, message) in [
      ("1 hat", "the rules have no category called hat"),
      ("1 umbrella", "1 already has the category umbrella"),
      ("2 wallet", "2 is marked as personal information, and the category wallet isn't"),
      ("3 book", "3 was disposed of (waste) on 2026-04-03"),
      ("4 book", "no object has the tag 4"),
    ] {
      expect run_command("correct {arguments} --on 2026-04-03") == refused(message)
    }

    expect run_command("correct 1 bag --on 2026-04-02")
      == refused("this find already has an entry dated 2026-04-03, which is later")
    expect read_file("lost-property.json") == saved

    _ = output("correct 1 bag --on 2026-04-05")
    expect run_command("transfer 1 Meguro --on 2026-04-04")
      == refused("this find already has an entry dated 2026-04-05, which is later")
  })
}

test "a corrected object keeps its claim, and goes to its owner without the police" with scenarios {
  with_empty_register(() => {
    hand_in("book brown")
    _ = output("transfer 1 police --on 2026-04-02")
    _ = output("transfer 1 central --on 2026-04-05")
    _ = output("claim 1 Suzuki --on 2026-04-06")

    expect output("correct 1 wallet --on 2026-04-10")
      == "1  wallet  brown  at central  it's on hold while claim 1-c1 is checked"
    expect output("due --on 2026-04-10")
      == "1  wallet  brown  at central  forward to police (was due on 2026-04-08)"
    _ = output("uphold 1-c1 --on 2026-04-10")
    expect output("return 1 --on 2026-04-10").ends_with("to its owner (Suzuki) on 2026-04-10")
  })
}

test "a pass that's corrected after its bag came back from the police goes to them" with scenarios {
  with_empty_register(() => {
    hand_in("bag red --finder Sato")
    _ = output("transfer 1 police --on 2026-04-02")
    _ = output("transfer 1 central --on 2026-04-05")
    _ = output("inside 1 book pass --on 2026-04-10")
    _ = output("correct 1.1 id-card --on 2026-04-10")

    expect output("due --on 2026-04-10")
      == "1.1  id-card  pass  at central  forward to police (was due on 2026-04-08)"
    expect output("show 1.1").count("arrived") == 3
    expect run_command("dispose 1.1 --on 2026-07-02")
      == refused("1.1 can't be disposed of: it has to go to the police first")
    expect output("transfer 1.1 police --on 2026-07-10")
      .ends_with("at police   its owner may claim it until 2026-07-10")
    expect output("dispose 1.1 --on 2026-07-11").ends_with("disposed of (shredding) on 2026-07-11")
  })
}

test "a visit to the police counts only if the earlier rule called for one too" with scenarios {
  with_empty_register(() => {
    for found in ["book purse", "wallet pass"] { hand_in(found) }
    for tag in ["1", "2"] {
      _ = output("transfer {tag} police --on 2026-04-02")
      _ = output("transfer {tag} central --on 2026-04-05")
    }

    _ = output("correct 1 wallet --on 2026-04-10")
    _ = output("correct 2 id-card --on 2026-04-10")
    expect output("due --on 2026-04-10")
      == "1  wallet  purse  at central  forward to police (was due on 2026-04-08)"
    for place in ["police", "central"] { _ = output("transfer 1 {place} --on 2026-04-11") }
    expect output("due --on 2026-04-11") == "Nothing is due."

    for category in ["book", "wallet"] { _ = output("correct 1 {category} --on 2026-04-11") }
    expect tags(output("due --on 2026-04-11")) == ["1"]
  })
}

test "a wallet that's corrected at the police reaches them that day" with scenarios {
  with_empty_register(() => {
    hand_in("bag red --finder Sato")
    _ = output("transfer 1 police --on 2026-04-02")
    _ = output("inside 1 book purse --on 2026-10-01")

    row = "1.1  wallet  purse  at police  its owner may claim it until 2026-10-01"
    expect output("correct 1.1 wallet --on 2026-10-01").lines().has(row)
    expect run_command("dispose 1.1 --on 2026-10-01")
      == refused("1.1 can't be disposed of: its owner may claim it until 2026-10-01")
    expect output("due --on 2026-10-01") == "Nothing is due."
    expect output("list --on 2026-10-02").ends_with("(Sato) may collect it until 2026-12-01")
    expect output("claim 1.1 Suzuki --on 2026-10-01") == "Logged as claim 1-c1."
  })
}

test "corrections in an older register keep the effect that they had" with scenarios {
  with_empty_register(() => {
    write_file("lost-property.json", v2_before_second_visits)
    _ = output("transfer 3 central --on 2026-04-03")
    expect output("due --on 2026-04-10") == "Nothing is due."
    expect rights(each("1", "2")) == """
      owner's right   from 2026-04-01 until 2026-07-01
      finder's right  after 2026-07-01 until 2026-09-01
      """
  })
}

test "a corrected object keeps its waiver, and has the periods of its find's rules" with scenarios {
  with_empty_register(() => {
    hand_in("umbrella long --finder Sato")
    _ = output("waive 1 --on 2026-04-01")
    adopt((edit rules) => {
      edit bag = rules.categories.get("bag") else panic("the example rules have bags")
      bag.owner_period = :months(6)
    })

    expect output("correct 1 bag --on 2026-04-03").ends_with("may claim it until 2026-07-01")
    expect output("due --on 2026-07-02") == "1  bag  long  at Shibuya  dispose (donation)"
  })
}

test "an older register opens with no corrections" {
  register = decode(
    each(
      v1_before_time_for_contents, v1_before_personal_routes, v2_before_reports,
      v2_before_corrections,
    )
  )
  expect not register.finds.is_empty()
  expect register.finds.all(find => find.objects.all(object => object.corrections.is_empty()))
}

test "an entry can't be dated after today in Japan" with scenarios {
  with_register(() => {
    wait_until("2027-04-01T23:59:00+09:00")
    expect run_command("transfer 1 central --on 2027-04-02")
      == refused("an entry can't be dated after today")
    wait_until("2027-04-02T00:00:00+09:00")
    _ = output("transfer 1 central --on 2027-04-02")
  })
}

test "no entry takes words that aren't UTF-8" with scenarios {
  entry = each(
    "found bag WORDS --at Meguro",
    "found bag red --at Meguro --finder WORDS",
    "inside 1 book WORDS",
    "claim 1 WORDS",
    "report bag WORDS 090-1234 --lost 2027-04-01",
    "report bag Suzuki WORDS --lost 2027-04-01",
    "report bag Suzuki 090-1234 --lost 2027-04-01 --words WORDS",
  )
  stray_byte = u8(each(0x80..=0xff))
  words = system.decode_file_name(concat(["佐藤", [stray_byte]]))
  with_register(() => {
    saved = read_file("lost-property.json")
    result = run_command(entry.replace("WORDS", words))
    expect result.exit_code == 2 and result.stderr.contains("UTF-8")
    expect read_file("lost-property.json") == saved
  })
}

test "a register is never started afresh by mistake" with scenarios {
  with_register(() => {
    expect run_command("init rules.json").exit_code == 2
    expect run_command("--register other found bag red --at Meguro")
      == CommandResult { exit_code: 2, stderr: "lost: \"other\": no such file or folder\n" }

    write_file("lost-property.json", "damaged")
    result = run_command("found bag red --at Meguro")
    expect result.exit_code == 2 and result.stderr.starts_with("lost: the register can't be read")
    expect read_file("lost-property.json") == "damaged"
  })
}

// A find's claims are checked as it's read, so a new one could lock staff out of their register.
test "a register that the first version saved reads as it did" with scenarios {
  with_register(() => {
    write_file("lost-property.json", v1_before_time_for_contents)
    expect output("list --on 2026-12-03") == """
      1    bag      school bag  at central        its finder (Sato) may collect it until 2027-02-01
      1.3  id-card  pass        at police         it's due for disposal (shredding)
      1.4  book     comic       at central, in 1  it's due for disposal (donation)
      """
  })
}

test "a file that puts a packed book away from its bag is refused" with scenarios {
  with_register(() => {
    _ = output("inside 1 book atlas")
    _ = output("unpack 1.1")
    _ = output("transfer 1.1 central")
    saved = read_file("lost-property.json") else panic("it was just saved")
    write_file("lost-property.json", saved.replace(`"carrier":1`, `"carrier":0`))

    result = run_command("list")
    expect result.exit_code == 2 and result.stderr.starts_with("lost: the register can't be read")
  })
}

test "a file whose last entry was moved back is refused" with scenarios {
  with_register(() => {
    _ = output("claim 1 Suzuki")
    wait_until("2027-10-01T10:00:00+09:00")
    _ = output("dismiss 1-c1")
    expect run_command("dispose 1 --on 2027-09-30")
      == refused("this find already has an entry dated 2027-10-01, which is later")

    saved = read_file("lost-property.json") else panic("it was just saved")
    tampered = saved.replace(`"last_entry_on":"2027-10-01"`, `"last_entry_on":"2027-04-01"`)
    write_file("lost-property.json", tampered)

    result = run_command("dispose 1 --on 2027-09-30")
    expect result.exit_code == 2 and result.stderr.starts_with("lost: the register can't be read")
  })
}

test "two commands at once act as if one ran after the other" with scenarios {
  first = each("found bag red --at Meguro", "transfer 1 central")
  second = each("found book blue --at Shibuya", "transfer 1 police", "list")
  with_register(() => check_concurrent(first, second))
}

test "clerks who act on a report at once act as if one came after the other" with scenarios {
  first = each("close r1", "report bag Tanaka 03-5678 --lost 2027-04-01")
  second = each("confirm r1 1", "found bag red --at Meguro")
  with_register(() => {
    _ = output("report bag Suzuki 090-1234 --lost 2027-04-01")
    check_concurrent(first, second)
  })
}

test "a correction and another clerk's entry act as if one came after the other" with scenarios {
  other =
    each("correct 1 wallet", "correct 1 id-card", "report id-card Abe 03-56 --lost 2027-04-01")
  with_register(() => check_concurrent("correct 1 id-card", other))
}

test "whatever fails, an entry is saved whole or not at all" with scenarios {
  with_register(() => check_all_or_nothing("transfer 1 central", reads: ["show 1"]))
}

test "a reader that goes away ends the command with 141" with scenarios {
  with_register(() => {
    process = start_command("list")
    process.close_output()
    expect process.wait_for_exit(1m) == 141
  })
}

test "a move, a correction and late contents all reach the police alike" with scenarios {
  with_empty_register(() => {
    hand_in("bag red --finder Sato")
    for content in ["wallet brown", "book purse"] {
      _ = output("inside 1 {content} --on 2026-04-01")
    }

    _ = output("transfer 1 police --on 2026-04-02")
    for entry in ["transfer 1.1 police", "correct 1.2 wallet", "inside 1 wallet black"] {
      _ = output("{entry} --on 2026-10-31")
    }

    expect output("list --on 2026-10-31") == """
      1    bag     red    at police  it's due for disposal (donation)
      1.1  wallet  brown  at police  its owner may claim it until 2026-10-31
      1.2  wallet  purse  at police  its owner may claim it until 2026-10-31
      1.3  wallet  black  at police  its owner may claim it until 2026-10-31
      """
    expect output("list --on 2026-11-01") == """
      1    bag     red    at police  it's due for disposal (donation)
      1.1  wallet  brown  at police  its finder (Sato) may collect it until 2026-12-31
      1.2  wallet  purse  at police  its finder (Sato) may collect it until 2026-12-31
      1.3  wallet  black  at police  its finder (Sato) may collect it until 2026-12-31
      """
  })
}

test "late contents give the finder time from the last hold, whether a claim or a match"
    with scenarios {
  (first, second) = each(("dismiss 1-c1", "rule-out r1 1"), ("rule-out r1 1", "dismiss 1-c1"))
  with_empty_register(() => {
    hand_in("bag red --finder Sato")
    _ = output("claim 1 Tanaka --on 2026-04-10")
    _ = ring("bag", "Suzuki", "2026-04-12")
    _ = output("{first} --on 2026-04-20")
    _ = output("{second} --on 2026-04-25")

    _ = output("inside 1 umbrella folding --on 2026-04-26")
    expect output("list --on 2026-04-26").ends_with(
      "1.1  umbrella  folding  at Shibuya  its finder (Sato) may collect it until 2026-05-02"
    )
  })
}

test "a book that's corrected to a wallet and back needn't go to the police" with scenarios {
  with_empty_register(() => {
    hand_in("book atlas --finder Sato")
    _ = output("correct 1 wallet --on 2026-04-02")
    expect output("due --on 2026-04-08") == "1  wallet  atlas  at Shibuya  forward to police"

    _ = output("correct 1 book --on 2026-04-08")
    expect output("due --on 2026-04-08")
      == "1  book  atlas  at Shibuya  forward to central (was due on 2026-04-04)"
    expect output("release 1 --on 2026-07-02")
      == "1  book  atlas  gone  it was released to its finder (Sato) on 2026-07-02"
  })
}

test "a report that's logged again under a category's new name keeps its date" with scenarios {
  with_empty_register(() => {
    hand_in("umbrella blue")
    _ = ring("umbrella", "Suzuki", "2026-04-02")
    adopt((edit rules) => {
      rules.categories["傘"] = rules.categories.get("umbrella") else panic("it's in the example")
    })

    expect ring("傘", "Suzuki", "2026-04-02") == "Logged as report r2.\nNothing matches."
    expect output("correct 1 傘 --on 2026-04-20").ends_with("\nIt matches report r2.")

    write_renamed_rules()
    expect run_command("adopt renamed.json") == refused(umbrella_in_use)
    _ = output("close r1 --on 2026-04-20")
    expect output("adopt renamed.json") == ""

    expect output("confirm r2 1 --on 2026-04-20") == "Logged as claim 1-c1."
    expect output("show 1").ends_with("""
      report r1       lapsed unchecked on 2026-04-20
      report r2       confirmed on 2026-04-20
      claim 1-c1      2026-04-02 by Suzuki for 1, pending
      """)
  })
}

test "what was found at a station that's been dropped is found by searching everywhere"
    with scenarios {
  with_empty_register(() => {
    _ = output("found umbrella blue --at Meguro --on 2026-04-01")
    _ = output("transfer 1 central --on 2026-04-02")
    adopt((edit rules) => rules.stations.retain(station => station != "Meguro"))

    search = "search umbrella --lost 2026-04-01 --on 2026-04-02"
    expect run_command("{search} --at Meguro") == refused("the rules have no station called Meguro")
    expect output(search)
      == "1  umbrella  blue  found 2026-04-01 at Meguro  at central  "
        + "its owner may claim it until 2026-04-15"
  })
}

test "a record gives a dismissed reporter's number until the object has gone" with scenarios {
  with_empty_register(() => {
    hand_in("umbrella blue")
    _ = output("report umbrella Suzuki 090-1111-1111 --lost 2026-04-01 --on 2026-04-02")
    _ = output("confirm r1 1 --on 2026-04-02")
    _ = output("dismiss 1-c1 --on 2026-04-03")

    listed = "r1  2026-04-02 by Suzuki (090-1111-1111)  umbrella  lost 2026-04-01    no matches"
    expect output("show 1").contains("Suzuki (090-1111-1111)")
    expect output("reports") == listed

    _ = output("dispose 1 --on 2026-04-16")
    expect not output("show 1").contains("090-1111-1111")
    expect output("reports") == listed
  })
}

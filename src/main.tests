// The command itself: its date, its arguments, its file, and clerks who act at once. The tests of
// what it does are in tests/, by subject.
import server/scenarios {
  CommandResult, check_all_or_nothing, check_concurrent, read_file, run_command, start_command,
  write_file,
}
import ./helpers { output, refused, wait_until, with_register }

test "an entry can't be dated after today in Japan" with scenarios {
  with_register(() => {
    wait_until("2027-04-01T23:59:00+09:00")
    expect run_command("transfer 1 central --on 2027-04-02")
      == refused("an entry can't be dated after today")
    wait_until("2027-04-02T00:00:00+09:00")
    _ = output("transfer 1 central --on 2027-04-02")
  })
}

test "no entry takes words that aren't UTF-8" with scenarios {
  entry = each(
    "found bag WORDS --at Meguro",
    "found bag red --at Meguro --finder WORDS",
    "inside 1 book WORDS",
    "claim 1 WORDS",
    "report bag WORDS 090-1234 --lost 2027-04-01",
    "report bag Suzuki WORDS --lost 2027-04-01",
    "report bag Suzuki 090-1234 --lost 2027-04-01 --words WORDS",
  )
  stray_byte = u8(each(0x80..=0xff))
  words = system.decode_file_name(concat(["佐藤", [stray_byte]]))
  with_register(() => {
    saved = read_file("lost-property.json")
    result = run_command(entry.replace("WORDS", words))
    expect result.exit_code == 2 and result.stderr.contains("UTF-8")
    expect read_file("lost-property.json") == saved
  })
}

test "a register is never started afresh by mistake" with scenarios {
  with_register(() => {
    expect run_command("init rules.json").exit_code == 2
    expect run_command("--register other found bag red --at Meguro")
      == CommandResult { exit_code: 2, stderr: "lost: \"other\": no such file or folder\n" }

    write_file("lost-property.json", "damaged")
    result = run_command("found bag red --at Meguro")
    expect result.exit_code == 2 and result.stderr.starts_with("lost: the register can't be read")
    expect read_file("lost-property.json") == "damaged"
  })
}

test "a file that puts a packed book away from its bag is refused" with scenarios {
  with_register(() => {
    _ = output("inside 1 book atlas")
    _ = output("unpack 1.1")
    _ = output("transfer 1.1 central")
    saved = read_file("lost-property.json") else panic("it was just saved")
    write_file("lost-property.json", saved.replace(`"carrier":1`, `"carrier":0`))

    result = run_command("list")
    expect result.exit_code == 2 and result.stderr.starts_with("lost: the register can't be read")
  })
}

test "a file whose last entry was moved back is refused" with scenarios {
  with_register(() => {
    _ = output("claim 1 Suzuki")
    wait_until("2027-10-01T10:00:00+09:00")
    _ = output("dismiss 1-c1")
    expect run_command("dispose 1 --on 2027-09-30")
      == refused("this find already has an entry dated 2027-10-01, which is later")

    saved = read_file("lost-property.json") else panic("it was just saved")
    tampered = saved.replace(`"last_entry_on":"2027-10-01"`, `"last_entry_on":"2027-04-01"`)
    write_file("lost-property.json", tampered)

    result = run_command("dispose 1 --on 2027-09-30")
    expect result.exit_code == 2 and result.stderr.starts_with("lost: the register can't be read")
  })
}

test "two commands at once act as if one ran after the other" with scenarios {
  first = each("found bag red --at Meguro", "transfer 1 central")
  second = each("found book blue --at Shibuya", "transfer 1 police", "list")
  with_register(() => check_concurrent(first, second))
}

test "clerks who act on a report at once act as if one came after the other" with scenarios {
  first = each("close r1", "report bag Tanaka 03-5678 --lost 2027-04-01")
  second = each("confirm r1 1", "found bag red --at Meguro")
  with_register(() => {
    _ = output("report bag Suzuki 090-1234 --lost 2027-04-01")
    check_concurrent(first, second)
  })
}

test "a correction and another clerk's entry act as if one came after the other" with scenarios {
  other =
    each("correct 1 wallet", "correct 1 id-card", "report id-card Abe 03-56 --lost 2027-04-01")
  with_register(() => check_concurrent("correct 1 id-card", other))
}

test "whatever fails, an entry is saved whole or not at all" with scenarios {
  with_register(() => check_all_or_nothing("transfer 1 central", reads: ["show 1"]))
}

test "a reader that goes away ends the command with 141" with scenarios {
  with_register(() => {
    process = start_command("list")
    process.close_output()
    expect process.wait_for_exit(1m) == 141
  })
}

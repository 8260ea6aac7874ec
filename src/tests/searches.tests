// Looking for what a passenger has lost, without logging anything.
import server/scenarios { read_file, run_command }
import ../helpers { hand_in, output, refused, tags, with_empty_register }

test "a search goes by the category, the days, the station and the words" with scenarios {
  with_empty_register(() => {
    hand_in("umbrella 'Blue folding umbrella'")
    _ = output("found umbrella 'blue golf umbrella' --at Meguro --on 2026-04-15")
    _ = output("found umbrella 'blue umbrella' --at Shibuya --on 2026-04-16")
    _ = output("found umbrella 青い折りたたみ傘 --at Shibuya --on 2026-04-02")
    _ = output("transfer 1 central --on 2026-04-03")
    saved = read_file("lost-property.json")

    search = "search umbrella --on 2026-04-17"
    expect tags(output("{search} --lost 2026-04-01 --words blue")) == ["1", "2"]
    expect output("{search} --lost 2026-04-01 --words blue --at Shibuya")
      == "1  umbrella  Blue folding umbrella  found 2026-04-01 at Shibuya  at central  "
        + "it's due for disposal (sale)"
    expect tags(output("{search} --lost 2026-04-01 --words '傘\u{3000}青'")) == ["4"]
    expect output("{search} --lost 2026-04-17") == "Nothing matches."
    expect read_file("lost-property.json") == saved
  })
}

test "a search finds words of either width, and prints descriptions as typed" with scenarios {
  with_empty_register(() => {
    descriptions: List<Text> = ["JR ビニール傘 青", "ＪＲ ﾋﾞﾆｰﾙ傘 ２４本骨", "びにーる傘"]
    for description in descriptions { hand_in("umbrella '{description}'") }

    search = "search umbrella --lost 2026-04-01 --on 2026-04-02 --words"
    for words in ["ＪＲ", "jr", "ｊｒ", "ﾋﾞﾆｰﾙ", "ビニール"] {
      listed = output("{search} {words}")
      expect tags(listed) == ["1", "2"]
      expect listed.contains(descriptions[0]) and listed.contains(descriptions[1])
    }

    for words in ["青、傘", "青､傘", "青,傘", "青，傘"] {
      expect tags(output("{search} {words}")) == ["1"]
    }

    expect tags(output("{search} 24")) == ["2"]
    expect output("{search} ヒニール") == "Nothing matches."
    expect tags(output("{search} 、")) == ["1", "2", "3"]
  })
}

test "a search needs a known category and station, and a loss that has happened" with scenarios {
  with_empty_register(() => {
    expect run_command("search hat --lost 2026-04-01")
      == refused("the rules have no category called hat")
    expect run_command("search bag --lost 2026-04-01 --at central")
      == refused("the rules have no station called central")
    expect run_command("search bag --lost 2026-07-11 --on 2026-07-10")
      == refused("the loss can't be dated after 2026-07-10")
  })
}

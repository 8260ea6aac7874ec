// What the command's tests share. They run the real main on a simulated machine.
import json
import lostproperty { Rule, Rules }
import tasks
import time
import server/scenarios { CommandResult, run_command, write_file }
import ./main

pub const example_rules: [u8] = embed "../example-rules.json"

// Runs a test on April 1, 2027, with a register that has the example rules and no finds.
pub fn with_empty_register(scene: fn()) {
  scenarios.run(main.main, autostart: false, files: [("rules.json", example_rules)], () => {
    wait_until("2027-04-01T10:00:00+09:00")
    expect output("init rules.json") == ""
    scene()
  })
}

// The same, but find 1 is a school bag.
pub fn with_register(scene: fn()) {
  with_empty_register(() => {
    expect output("found bag 'school bag' --at Shibuya --finder Sato") == "Logged as 1."
    scene()
  })
}

pub fn wait_until(timestamp: Str) {
  moment = time.parse(timestamp) else panic("that's a timestamp")
  expect moment > Clock.now()
  _ = tasks.sleep(moment - Clock.now())
}

// Runs a command that has to succeed, and returns what it printed, without the last newline.
pub fn output(arguments: Str) -> Text {
  result = run_command(arguments)
  expect result == CommandResult { stdout: result.stdout }
  result.stdout.trim_suffix("\n")
}

pub fn refused(message: Str) -> CommandResult {
  CommandResult { exit_code: 1, stderr: "lost: {message}\n" }
}

// Logs a find at Shibuya on 2026-04-01.
pub fn hand_in(arguments: Str) { _ = output("found {arguments} --at Shibuya --on 2026-04-01") }

// Logs a report of a loss on 2026-04-01, and returns what's printed.
pub fn ring(category: Str, name: Str, on: Str, words: Str? = none) -> Text {
  option = words.map(typed => " --words {typed}") else ""
  output("report {category} {name} 090-1234 --lost 2026-04-01 --on {on}{option}")
}

// Adopts the example rules, with some changes.
pub fn adopt(change: fn(edit Rules)) {
  var rules = Rules.from_json(example_rules)
  change(edit rules)
  write_file("new.json", json.encode(rules))
  expect output("adopt new.json") == ""
}

// Returns a category's rule, to read or to change. A mistyped name fails the test.
pub fn rule_of(rules: Rules, category: Str) -> edit Rule {
  rules.categories.get(category) else panic("the rules have no such category")
}

// Writes renamed.json, which has the example rules with 傘 in place of umbrella.
pub fn write_renamed_rules() {
  write_file("renamed.json", example_rules.replace("umbrella", "傘"))
}

// Returns the lines of an object's record that say when the rights to it begin and end.
pub fn rights(tag: Str) -> Text {
  output("show {tag}").lines().filter(line => line.contains("'s right")).join("\n")
}

// Returns the first column of a list.
pub fn tags(listed: Str) -> List<Text> { listed.lines().map(line => copy line.cut(' ').0) }

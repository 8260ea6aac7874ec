# Station Lost Property

This program keeps the lost property register of a Japanese railway. Staff log what's handed in, what's inside it, where it goes and who asks for it. The program says where everything is, who may collect it and what must be forwarded or disposed of today, and it refuses an entry that would take away someone's right.

It's a library written in Stet, with a small command called `lost` that drives it. [NOTES.md](NOTES.md) has the rules that must always hold, and the details that this page leaves out.

## Running the command

Build the command from the top of this project, and put it on your PATH.

```sh
stet build -o tmp/lost
export PATH="$PWD/tmp:$PATH"
```

Then, in the same folder, start a register and follow a school bag from the station to its owner.

```console
$ lost init example-rules.json
$ lost found bag "school bag" --at Shibuya --finder Sato --on 2026-04-01
Logged as 1.
$ lost inside 1 book atlas --on 2026-04-01
Logged as 1.1. Leave it packed.
$ lost inside 1 id-card "student pass" --on 2026-04-01
Logged as 1.2. Take it out: its rules differ, so it's tracked separately.
$ lost due --on 2026-04-08
1    bag      school bag    at Shibuya  forward to central (was due on 2026-04-04)
1.2  id-card  student pass  at Shibuya  forward to police
$ lost transfer 1 central --on 2026-04-08
1    bag      school bag    at central        its owner may claim it until 2026-07-01
1.1  book     atlas         at central, in 1  its owner may claim it until 2026-07-01
1.2  id-card  student pass  at Shibuya        its owner may claim it until 2026-07-01
$ lost claim 1 Suzuki --on 2026-04-08
Logged as claim 1-c1.
$ lost dispose 1 --on 2026-04-08
lost: 1 can't be disposed of: it's on hold while claim 1-c1 is checked
$ lost uphold 1-c1 --on 2026-04-08
1    bag      school bag    at central        its owner (Suzuki) may collect it
1.1  book     atlas         at central, in 1  its owner (Suzuki) may collect it
1.2  id-card  student pass  at Shibuya        its owner (Suzuki) may collect it
$ lost return 1 --on 2026-04-09
1    bag      school bag    gone        it was returned to its owner (Suzuki) on 2026-04-09
1.1  book     atlas         gone        it was returned to its owner (Suzuki) on 2026-04-09
1.2  id-card  student pass  at Shibuya  its owner (Suzuki) may collect it
```

The register is kept in lost-property.json, or in the file that `--register` names, and several clerks can use it at once. `init` never overwrites one, so delete that file to run the example again. Without `--on`, the day is today in Japan, and no entry can be dated later than that.

### When a passenger rings

`search` looks for what a passenger has lost, and logs nothing. `report` takes the same options and notes the call. Whatever a report matches, then or later, is on hold until staff `confirm` or `rule-out` the match, or `close` the report.

```console
$ lost report umbrella Tanaka 090-1234-5678 --lost 2026-04-09 --words blue --on 2026-04-09
Logged as report r1.
Nothing matches.
$ lost found umbrella "Blue umbrella" --at Meguro --on 2026-04-10
Logged as 2.
It matches report r1.
$ lost reports
r1  2026-04-09 by Tanaka (090-1234-5678)  umbrella  lost 2026-04-09  blue  matches 2
$ lost dispose 2 --on 2026-04-30
lost: 2 can't be disposed of: it's on hold while report r1 is checked
$ lost confirm r1 2 --on 2026-04-30
Logged as claim 2-c1.
```

Words are separated by spaces, `、` or `,`, and it makes no difference whether they're typed full-width or half-width. After a `confirm`, `show` gives the reporter's contact for as long as anything in that find is held.

### When a category was wrong

`correct` gives a held object another category, and `show` lists its corrections.

```console
$ lost found bag satchel --at Shibuya --on 2026-05-01
Logged as 3.
$ lost inside 3 book "student pass" --on 2026-05-01
Logged as 3.1. Leave it packed.
$ lost correct 3.1 id-card --on 2026-05-02
3    bag      satchel       at Shibuya  its owner may claim it until 2026-08-01
3.1  id-card  student pass  at Shibuya  its owner may claim it until 2026-08-01
Take out 3.1.
```

### Other commands and exit codes

`lost --help` lists the rest, which are `list`, `unpack`, `dismiss`, `waive`, `release` (to a finder) and `adopt` (new rules).

The exit code is 1 for a refusal, and 2 for a bad command line or file. It's 3 if the command was carried out but its output was lost, or 141 if that output was to a closed pipe. Names, descriptions, contacts and search words have to be in UTF-8.

## The railway's rules

A JSON file lists the stations and gives each category a rule. The periods in [example-rules.json](example-rules.json) are only an illustration. Each period is written like `"14 days"` or `"3 months"`.

| Field | Meaning |
|-|-|
| `personal_information` | If true, a finder never gets it |
| `to_central_within` | When it's due at central storage, counted from the find. Optional |
| `to_police_within` | When it's due at the police, counted from the find. Optional |
| `owner_period` | How long its owner may claim it, counted from the find |
| `finder_period` | How long its finder may collect it after that. If it's left out, they never may, unless the object was corrected from a category that has one |
| `disposal_route` | Where it goes when nobody has a right to it |

### Renaming a category

Two categories never match each other, even if they have the same rule, so `adopt` refuses rules that drop a category while anything held has it or an open report names it. To rename one:
1. Adopt rules that have both names, with the same rule.
2. Log each open report of the old name again under the new one. Give `--on` its first date, so that it's still in time.
3. `correct` each held object to the new name, packed or not. Until that's done, search under both names.
4. `close` the old reports, and adopt rules that have only the new name.

## Using the library in another project

Copy the folder lostproperty/ to the top of your Stet project, and add this line to your package.stet. The library reads no files and no clock, so it needs no grants.

```text
folder lostproperty restricted
```

Your code can then import it by name. This program expects a copy of example-rules.json beside package.stet, and prints `1: its owner may claim it until 2026-04-15`.

```stet
// src/main.stet
import lostproperty { Intake, Label, Register, Rules }
import time { Date }

const rules: [u8] = embed "../example-rules.json"

fn main() {
  today = Date { year: 2026, month: 4, day: 1 }
  var register = Register.new(Rules.from_json(rules))
  label = Label { category: "umbrella", description: "blue" }
  tag = register.log_find(label, Intake { on: today, station: "Shibuya" })
  Console.print("{tag}: {register.standing(tag, today)}")
}
```

Each entry takes its date, and fails with a `Refusal` if it isn't allowed. You can save a register with `json.encode`, and read it back with `json.decode_saved`. [lostproperty.stet](lostproperty/lostproperty.stet) has the calls, and [demo/main.stet](demo/main.stet) is a longer example.

## What's proved

Stet proves that the library keeps the three promises of [SPEC.md](SPEC.md), whatever staff log.

1. **Every recorded object has one location and at most one final outcome,** even after its bag is unpacked.
2. **Nothing is disposed of with an owner's claim pending.** Nor is it handed to anyone, and that goes for everything that was found with it.
3. **An object in a personal information category is never released to a finder,** even if it's inside a bag, or became personal while it was held.

A railway can also rely on these, which are proved too.

- An object is returned only to someone whose claim was upheld.
- Nothing is released or disposed of while its owner has time to claim it, while the police are owed it, or while a report matches anything in its find. Nothing is disposed of while its finder may collect it.
- No entry moves an owner's or a finder's deadline to an earlier day.
- What today's rules call personal information is disposed of only by their route for it.
- The day's list has every loose object that's due to be forwarded, with the place where it is, unless an upheld claim covers it.
- No entry misses a match between a report and an object, or makes a false one. Whether a description has the report's words is only tested.
- An entry is accepted exactly when the rules allow it, unless a period would end after the year 9999. A refused entry changes nothing, and no call of the library panics.

The exact terms, and many smaller rules, are in the claims under `Register` and on each of its calls in [lostproperty.stet](lostproperty/lostproperty.stet).

The proofs are about what staff have logged. A claim that's logged late can't undo an outcome that came first, and an upheld claimant is taken for the owner, even if that's the finder. The proofs also take Stet's calendar and other standard code as right, and don't cover running out of memory.

A saved register is checked as it's read, and refused if it's inconsistent, as when a packed book is away from its bag. Its deadlines, its past rules and which objects fit each report are among the things that are taken on trust.

## What's only tested

- Reading the rules, tags and periods from text is only tested, and so is saving a register and reading it back.
- So is reading a register that an earlier build saved, including the matches that its reports gain.
- So are the comparison of words in either width, the order of a search's rows and of the checks, that none of those is listed twice, and the reason that's given for a refusal.
- Nearly all of the command is only tested, including its output, whose contacts `show` gives, today's date, clerks who act at once, and crashes while it saves. It's proved to refuse a day after the one that it takes for today before it changes a register, and that the filter behind `due --at` keeps just that place's duties.

Random histories are also compared with a plain model of the rules, in case a claim misstates one.

## Limits

- Only a category can be corrected, and no entry can be undone. A find that's logged with last year's date may be due for disposal at once.
- **A correction never shortens anyone's time, so food that was logged as a bag is kept for months,** and its finder may then collect it. Correcting an object back doesn't restore shorter deadlines either, or pack it again.
- A correction ends the object's matches without a warning, so a mistaken one can let it go unchecked. One that ends the need for the police counts as the handover, so backdating it can make an owner too late.
- A personal mark can't be removed, even if it was a mistake. Adopting rules that mark a category personal takes the finders' rights to all that's held in it, for good and without a warning.
- A handover that's logged on the wrong tag counts, so that object is no longer listed for the police. Nor do new rules send what's already held to them.
- A verified owner who never comes keeps what they claimed off the day's list, even for the police, until staff dismiss the claim.
- An upheld claim doesn't cover the bag that its object was in, or contents that were past their own deadline. Those can still go to the finder.
- Once new rules have dropped a station, a search for what was found there has to leave out `--at`.
- Clerks who reach the register by two hard links get two registers, without a warning. A symbolic link works.
- The register isn't told of the police's public notice, from which the law counts. The railway's periods have to allow for that delay.
- Contents that are logged late and stay packed count their bag's visit to the police, though they hadn't been noticed then.
- The register's file is trusted. Whoever can write it can change a deadline unnoticed.
- A closed report stays in the file, with its reporter's contact. Only `show` prints that, for a find in which the report was confirmed, until the whole find has gone.
- Each command reads the whole file, which takes 0.1 to 0.2 s for 50,000 objects and 2,000 open reports.
- Registers that earlier builds saved still open, with the deadlines and the visits to the police that they had. Their open reports are matched afresh each time that they're read, which can take half a second more at that size, until an entry saves them. An earlier build then refuses them.

## Working on it

`stet test --scripts` runs the tests, and `stet prove --thorough` proves the claims, which takes several minutes.

| Where | What's there |
|-|-|
| lostproperty/lostproperty.stet | `Register` has the library's calls, and its claims are in order of their rules. |
| lostproperty/find.stet and find/ | A `Find` is an object with all that was inside it, and each kind of entry has a file. |
| lostproperty/promises.stet and entries.stet | These define the claims' terms. Like the model in tests/, they repeat the code on purpose, so that one slip can't change both. |
| lostproperty/older/ | This reads the registers that earlier builds saved. |
| src/ | This is the command. As in the library, most of its tests are in tests/, by subject. |
| test/ | These scripts try the built command, and registers/ has files that earlier builds saved. |

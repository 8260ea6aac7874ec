# Station Lost Property

A library that follows found objects and their contents through a railway's stations, its central storage and the police. It says where everything is, who may collect it and what must be forwarded today. A small command, `lost`, drives it. [NOTES.md](NOTES.md) has the detailed rules.

## The command

Build it with `stet build -o tmp/lost`, and put tmp/ on your PATH.

```console
$ lost init example-rules.json
$ lost found bag "school bag" --at Shibuya --finder Sato --on 2026-04-01
Logged as 1.
$ lost inside 1 book atlas --on 2026-04-01
Logged as 1.1. Leave it packed.
$ lost inside 1 id-card "student pass" --on 2026-04-01
Logged as 1.2. Take it out: its rules differ, so it's tracked separately.
$ lost due --on 2026-04-08
1    bag      school bag    at Shibuya  forward to central (was due on 2026-04-04)
1.2  id-card  student pass  at Shibuya  forward to police
$ lost transfer 1 central --on 2026-04-08
1    bag      school bag    at central        its owner may claim it until 2026-07-01
1.1  book     atlas         at central, in 1  its owner may claim it until 2026-07-01
1.2  id-card  student pass  at Shibuya        its owner may claim it until 2026-07-01
$ lost claim 1 Suzuki --on 2026-04-08
Logged as claim 1-c1.
$ lost dispose 1 --on 2026-04-08
lost: 1 can't be disposed of: it's on hold while claim 1-c1 is checked
$ lost uphold 1-c1 --on 2026-04-08
1    bag      school bag    at central        its owner (Suzuki) may collect it
1.1  book     atlas         at central, in 1  its owner (Suzuki) may collect it
1.2  id-card  student pass  at Shibuya        its owner (Suzuki) may collect it
$ lost return 1 --on 2026-04-09
1    bag      school bag    gone        it was returned to its owner (Suzuki) on 2026-04-09
1.1  book     atlas         gone        it was returned to its owner (Suzuki) on 2026-04-09
1.2  id-card  student pass  at Shibuya  its owner (Suzuki) may collect it
```

`lost --help` lists the rest: `list`, `show`, `unpack`, `dismiss`, `waive`, `release` (to a finder) and `adopt` (new rules). Without `--on`, the day is today in Japan. The register is kept in lost-property.json, or the file that `--register` names, and several clerks can use it at once. Each command reads the whole file, which takes about 0.1 s for 50,000 objects.

The exit code is 1 for a refusal, 2 for a bad command line or file, and 3 if the command was carried out but its output was lost.

## The railway's rules

A JSON file lists the stations and gives each category a rule. The periods in [example-rules.json](example-rules.json) are only an illustration. Write a period as `"14 days"` or `"3 months"`.

| Field | Meaning |
|-|-|
| `personal_information` | If true, a finder never gets it |
| `to_central_within` | When it's due at central storage, counted from the find. Optional |
| `to_police_within` | When it's due at the police, counted from the find. Optional |
| `owner_period` | How long its owner may claim it, counted from the find |
| `finder_period` | How long its finder may collect it after that. If it's left out, they never may |
| `disposal_route` | Where it goes when nobody has a right to it |

## The library

The library is the package in lostproperty/, and uses no files or clock. Make a `Register` from the `Rules`, log entries in it, and ask it for an `object`'s `location`, its `standing` or the day's `duties`. A register can be saved as JSON. [lostproperty.stet](lostproperty/lostproperty.stet) has the calls, and [demo/main.stet](demo/main.stet) is a short program to start from.

## What's proved

For every entry that the library accepts:
- Each object keeps its one record and tag. What's packed is in the same place as its bag, and has the same outcome.
- An object's record never changes once it has an outcome.
- While a claim is pending, nothing from the same find is disposed of or handed over. Only upholding or dismissing changes a claim.
- An object in a personal information category is never released to a finder, even inside a bag, or if the category became personal while it was held.
- An object is returned only to a claimant whose claim on it was upheld.
- It's released or disposed of only after its owner's recorded deadline, with no upheld claim on it, and after any handover to the police that its record calls for.
- It's released only to its finder, by their recorded deadline and without a waiver. It isn't disposed of while they have that right, and then only by its route.

A refused entry changes nothing. The library's list for a day has every loose object whose recorded forwarding date has come, unless a verified owner is coming for it.

## What's only tested

- Working out the deadlines from the railway's periods, and extending the finder's.
- Which contents are tracked separately, and which of them a transfer, an unpacking, a claim or a waiver reaches.
- That fair entries are accepted, which of two upheld claims wins, and which task the day's list gives. Random histories are compared with a plain model for these, and for the line above.
- The command: its output, its date, clerks who act at once, and crashes while it saves.

A saved register is checked as it's read, and refused if it breaks the rules on tags, locations or personal information.

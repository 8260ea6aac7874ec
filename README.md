# Station Lost Property

A library that follows found objects and their contents through a railway's stations, its central storage and the police. It says where everything is, who may collect it and what must be forwarded today, and matches passengers' loss reports to what's found. A small command, `lost`, drives it. [NOTES.md](NOTES.md) has the detailed rules.

## The command

Build it with `stet build -o tmp/lost`, and put tmp/ on your PATH.

```console
$ lost init example-rules.json
$ lost found bag "school bag" --at Shibuya --finder Sato --on 2026-04-01
Logged as 1.
$ lost inside 1 book atlas --on 2026-04-01
Logged as 1.1. Leave it packed.
$ lost inside 1 id-card "student pass" --on 2026-04-01
Logged as 1.2. Take it out: its rules differ, so it's tracked separately.
$ lost due --on 2026-04-08
1    bag      school bag    at Shibuya  forward to central (was due on 2026-04-04)
1.2  id-card  student pass  at Shibuya  forward to police
$ lost transfer 1 central --on 2026-04-08
1    bag      school bag    at central        its owner may claim it until 2026-07-01
1.1  book     atlas         at central, in 1  its owner may claim it until 2026-07-01
1.2  id-card  student pass  at Shibuya        its owner may claim it until 2026-07-01
$ lost claim 1 Suzuki --on 2026-04-08
Logged as claim 1-c1.
$ lost dispose 1 --on 2026-04-08
lost: 1 can't be disposed of: it's on hold while claim 1-c1 is checked
$ lost uphold 1-c1 --on 2026-04-08
1    bag      school bag    at central        its owner (Suzuki) may collect it
1.1  book     atlas         at central, in 1  its owner (Suzuki) may collect it
1.2  id-card  student pass  at Shibuya        its owner (Suzuki) may collect it
$ lost return 1 --on 2026-04-09
1    bag      school bag    gone        it was returned to its owner (Suzuki) on 2026-04-09
1.1  book     atlas         gone        it was returned to its owner (Suzuki) on 2026-04-09
1.2  id-card  student pass  at Shibuya  its owner (Suzuki) may collect it
```

When a passenger rings, `search` looks for what they lost and logs nothing. `report` takes the same options and notes the call. What it matches, then or later, is on hold until staff `confirm` or `rule-out` the match, or `close` the report. Spaces, `、` and `,` separate words, and it makes no difference whether they're typed full-width or half-width. After a `confirm`, `show` gives the reporter's contact for as long as anything in that find is held.

```console
$ lost report umbrella Tanaka 090-1234-5678 --lost 2026-04-09 --words blue --on 2026-04-09
Logged as report r1.
Nothing matches.
$ lost found umbrella "Blue umbrella" --at Meguro --on 2026-04-10
Logged as 2.
It matches report r1.
$ lost reports
r1  2026-04-09 by Tanaka (090-1234-5678)  umbrella  lost 2026-04-09  blue  matches 2
$ lost dispose 2 --on 2026-04-30
lost: 2 can't be disposed of: it's on hold while report r1 is checked
$ lost confirm r1 2 --on 2026-04-30
Logged as claim 2-c1.
```

`correct` gives a held object another category, and `show` lists its corrections. The new periods run from the find, but a correction never brings an owner's or a finder's deadline forward, and only a personal category takes away a finder's right. What's corrected from a rule without the police to one with them has to go there, even if it has been before. If they hold it then, it counts as reaching them that day.

```console
$ lost found bag satchel --at Shibuya --on 2026-05-01
Logged as 3.
$ lost inside 3 book "student pass" --on 2026-05-01
Logged as 3.1. Leave it packed.
$ lost correct 3.1 id-card --on 2026-05-02
3    bag      satchel       at Shibuya  its owner may claim it until 2026-08-01
3.1  id-card  student pass  at Shibuya  its owner may claim it until 2026-08-01
Take out 3.1.
```

`lost --help` lists the rest: `list`, `show`, `unpack`, `dismiss`, `waive`, `release` (to a finder) and `adopt` (new rules). Without `--on`, the day is today in Japan. The register is kept in lost-property.json, or the file that `--register` names, and several clerks can use it at once. Each command reads the whole file, which takes 0.1 to 0.2 s for 50,000 objects and 2,000 open reports.

The exit code is 1 for a refusal, 2 for a bad command line or file, and 3 if the command was carried out but its output was lost, or 141 if that was to a closed pipe. Names, descriptions, contacts and search words have to be in UTF-8.

## The railway's rules

A JSON file lists the stations and gives each category a rule. The periods in [example-rules.json](example-rules.json) are only an illustration. Write a period as `"14 days"` or `"3 months"`.

| Field | Meaning |
|-|-|
| `personal_information` | If true, a finder never gets it |
| `to_central_within` | When it's due at central storage, counted from the find. Optional |
| `to_police_within` | When it's due at the police, counted from the find. Optional |
| `owner_period` | How long its owner may claim it, counted from the find |
| `finder_period` | How long its finder may collect it after that. If it's left out, they never may, unless the object was corrected from a category that has one |
| `disposal_route` | Where it goes when nobody has a right to it |

Two categories never match each other, even if they have the same rule, so `adopt` refuses rules that drop a category while anything held has it or an open report names it. To rename one:
1. Adopt rules that have both names, with the same rule.
2. Log each open report of the old name again under the new one. Give `--on` its first date, so that it's still in time.
3. `correct` each held object to the new name, packed or not. Until that's done, search under both names.
4. `close` the old reports, and adopt rules that have only the new name.

## The library

The library is the package in lostproperty/, and uses no files or clock. Make a `Register` from the `Rules`, log entries in it, and ask it for an `object`'s `location`, its `standing`, the `open_matches` or the day's `duties`. A register can be saved as JSON. [lostproperty.stet](lostproperty/lostproperty.stet) has the calls, and [demo/main.stet](demo/main.stet) is a short program to start from.

## Limits

- Only a category can be corrected, and no entry can be undone. A find that's logged with last year's date may be due for disposal at once.
- **A correction never shortens anyone's time, so food that was logged as a bag is kept for months,** and its finder may then collect it. Correcting an object back doesn't restore shorter deadlines either, or pack it again.
- A correction ends the object's matches without a warning, so a mistaken one can let it go unchecked. One that ends the need for the police counts as the handover, so backdating it can make an owner too late.
- A personal mark can't be removed, even if it was a mistake. Adopting rules that mark a category personal takes the finders' rights to all that's held in it, for good and without a warning.
- A handover that's logged on the wrong tag counts, so that object is no longer listed for the police. Nor do new rules send what's already held to them.
- A verified owner who never comes keeps what they claimed off the day's list, even for the police, until staff dismiss the claim.
- An upheld claim doesn't cover the bag that its object was in, or contents that were past their own deadline. Those can still go to the finder.
- Once new rules have dropped a station, a search for what was found there has to leave out `--at`.
- Clerks who reach the register by two hard links get two registers, without a warning. A symbolic link works.
- The register isn't told of the police's public notice, from which the law counts. The railway's periods have to allow for that delay.
- The register's file is trusted. Whoever can write it can change a deadline unnoticed.
- A closed report stays in the file, with its reporter's contact. Only `show` prints that, for a find in which the report was confirmed, until the whole find has gone.
- Older registers still open, with no corrections, and with no reports if they're from before those. Their open reports are matched afresh each time that they're read, which can take half a second more at the size above, until an entry saves them. An earlier build then refuses them.

## What's proved

The claims are on the library's own calls. [promises.stet](lostproperty/promises.stet) and [entries.stet](lostproperty/entries.stet) define their terms.

For every entry:
- Each object keeps its one record and tag. What's packed has the same place, trail, forwarding dates and outcome as its bag.
- An object's trail only grows, and its record never changes once it has an outcome.
- Neither its owner's deadline nor its finder's ever moves earlier. An owner may claim past theirs while the police are owed the object, but a handover or a correction can end that, even if it's backdated.
- Only a correction changes an object's category or periods. Otherwise its owner's deadline moves only if the police get it late, and then to that day.
- No correction is ever erased or altered.
- While a claim is pending, nothing from the same find is disposed of or handed over. Nor can that be dated before the decision on any claim that's been logged.
- A claim that was upheld keeps the day of that, even once it's dismissed.
- A claim that's been logged never stops covering an object because the object has reached the police or been corrected.
- Only a claim can be dated before the find's last entry. A report isn't an entry in a find.
- No match is missed or false, whether the report or the object came first. A pair is only recorded again after it has ended unchecked.
- Nothing is released or disposed of while a report matches anything in its find. Nor can that be dated before a check, or another entry that ended a match.
- Only a check, a closing, a transfer, a return or a correction ends a match. A pair that was confirmed or ruled out never matches again.
- When a match ends, either it becomes a pending claim, or the finder's deadline leaves them time to collect afterwards. That doesn't hold if they had no right to begin with, their time ran out before the match, or the object has since become personal information.
- An object in a personal information category is never released to a finder, even inside a bag, or if the category became personal while it was held, or it was corrected to that category. It never loses the mark.
- What's in a category that today's rules mark personal is disposed of only by today's route for it, even inside a bag.
- An object is returned only on an upheld claim, for it or for a bag that it was found in. If there are several, the innermost wins. It never leaves in a bag that this claim doesn't cover, even if the two claimants share a name.
- It's released or disposed of only after its owner's deadline, with no upheld claim on it, and after it has been to the police if its rule calls for that.
- What's corrected from a rule without the police to one with them isn't released or disposed of until they've held it since, unless another correction ends that need.
- Whenever an object reaches the police who were owed it, or a correction counts as that, its owner has that day. If it has a finder's period, that ends later.
- It's released only to its finder, by their deadline and without a waiver. It isn't disposed of while they have that right, and then only by its route.
- A refused entry changes nothing.

For each kind of entry:
- It's accepted exactly when the rules allow it, unless a period would end after the year 9999. An entry about one find changes no other, and a report changes only by being closed.
- A new find gets its category's rule. Contents get the one that their category had when their find was logged, whatever has been adopted since, or today's if it had none. If it's personal today, they get that mark and today's route.
- A new object's deadlines are counted as NOTES.md says. Contents stay packed exactly if their rule is their bag's.
- A correction records its day and the earlier category, and gives the rule and the deadlines that NOTES.md says. It unpacks just what it should, and lists that by tag. It ends just that object's matches, and changes nothing else about any object but the finder's time for those.
- A transfer, an unpacking, a waiver and an outcome each reach just the contents that they should.
- No claim is refused as too late while its object is still owed to the police.
- Upholding a claim upholds that claim, and dismissing it dismisses it. Nothing else changes a claim.
- A match can be confirmed on any day that's no earlier than its report and its find's last entry. That logs a pending claim in the reporter's name, with the report's date or the find's if that's later.
- A check reaches just its own match, and a closing just its report's.
- A decision on a claim, the end of a match, or the handover that the police are owed, gives the finder the further time that NOTES.md says, also for contents that are logged later.
- New rules change nothing about what's held, except that what's in a category that they call personal gets that mark and their route.
- After new rules, a search without a station still lists every held object that it did, and no open report has lost its category.

For the answers:
- An object's location and standing agree with its record, and with the rights above.
- The dates that the library gives for a finder's right are exactly the days on which they have it, if nothing more is logged. An owner's right is reported as kept open by a claim exactly if a pending or upheld one covers the object, and as having no last day exactly if the police are owed it.
- The day's list has each loose object that's due once, with the right task, due date and place. After those it has a check for each match, packed or not, at its object's place, and nothing else.
- What's due at the police is on that list, by itself or as the bag that it's packed in. It may be left off if an upheld claim covers the loose object or that bag.
- A loose object that's due for disposal is on that list, unless the police hold it. It's listed for unpacking if something packed in it can't go the same way.
- A search lists just the held objects that fit, and is refused just when a report would be.

No call of the library panics.

For the command:
- It never changes a register for a day that's after the one that it takes for today. Working out today, and giving the entry the day that was checked, are only tested.
- The filter behind `lost due --at` keeps all of that place's duties, and no others. Printing them is only tested.

## Where the proofs stop

- They're about what staff have logged. A claim that's logged late can't undo an outcome that came first, so the record may then show that outcome after the claim's date.
- They take an upheld claimant for the owner, even if that's the finder.
- Contents that are logged late and stay packed count their bag's visit to the police, though they hadn't been noticed then. What was corrected in an older register still counts its earlier visits.
- A deadline is proved right when it's set. One that's read from a file is trusted, and so are the rules that a find was logged under and the matches that it has.
- They take Stet's calendar and other standard code as right, and don't cover running out of memory.

## What's only tested

- Reading the rules, tags and periods from text, and saving a register and reading it back.
- Reading an older register. What it holds in a personal category is proved to get today's route, but that the rest is kept, that its finds count as logged under its saved rules, and that its reports gain the right matches, are only tested.
- Whether a description has a search's or a report's words, in either width. What's proved about matches and searches relies on that.
- The order of a search's rows, of the checks and of a new or corrected object's reports, and that none is listed twice.
- Which reason is given for a refusal, or for a finder's having no dates.
- The rest of the command: which call each word makes, its output, whose contacts `show` gives, its date, clerks who act at once, and crashes while it saves.

Random histories are also compared with a plain model of NOTES.md, in case a claim misstates a rule.

## What's checked at run time

A saved register is checked as it's read. It's refused if it breaks the rules on objects' tags, packed contents or personal information, or has an intake, an arrival, an outcome, a claim, a check or a correction that's dated after its find's last entry, if its past rules count more finds than it has, or if an object's visits to the police count from beyond its trail. It's also refused if a match lacks its object or its report, has the wrong date, or is open when its report is closed or its claim would be refused. The rest is trusted, including its deadlines, its past rules, what a loose object was found in, which objects fit each report, and which object each claim is for.

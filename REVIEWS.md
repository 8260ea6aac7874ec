# Reviews

## 2027-01-08, at 6d125a9

No bug found.

### What I tried
All of it went through the built command.
- About 2,200 random histories, with corrections, backdated entries and changing rules. Two thirds began in one or two of five earlier builds. Every register opened, no refusal changed the file, and `correct` printed the right `Take out` and `It matches` lines. The last build's registers gave the same `list`, `due`, `reports` and `show` as in that build.
- By hand: corrections that are late, backdated or reversed, at the police, in nested bags, and during a match.
- Clerks at once, also through a symbolic link. A register that's cut short, empty, doubled or missing. Rules with a repeated key, Shift JIS or a huge period. Control characters, Japanese text, odd dates and a full output disk.
- With 50,000 objects and a million open matches, each of eight commands took under 2 s. One bag of 50,000 objects that all match a report takes 11 s to print, which no real bag will meet.

### For the owner to decide
Each of these is as NOTES.md or README.md says, but could hurt someone. The rules are example-rules.json, and each find is at Shibuya on 2026-04-01.

1. **A correction keeps the owner's and the finder's longer periods, against the ticket.** Sato finds a bento, which is logged as `bag`. After `correct 1 food` that day, the ticket gives it food's rule: waste after 04-02, and never the finder's. Instead `dispose` is refused until 09-02, and `release` gives it to Sato on 07-02. The same happens if food is corrected to `bag` by mistake and straight back, so one slip keeps it for five months. This is the first open question in NOTES.md.
2. **A student pass that's first logged as a book can still miss the police.** A bag goes to the police on 04-02, and to central on 04-05. On 04-10 a pass is noticed in it, logged as `book` and corrected to `id-card`. It's never listed for the police, since it has the bag's trail. Logged as `id-card` in the first place, it's listed as overdue.
3. **A wallet that's corrected at the police can be sold at once.** Sato's bag has been there since 04-02. On 10-01 a purse in it is logged as `book` and corrected to `wallet`. That day its owner's claim is refused, and its sale is accepted. Logged as `wallet` in the first place, its owner has that day, and Sato has until 12-01.
4. **A backdated correction ends an owner's open right.** A wallet that never went to the police can still be claimed on 10-01. After `correct 1 book --on 2026-04-02`, a claim on 10-01 is refused, and a report of a book that day doesn't match. Dated 10-01, the correction makes that report match. The ticket settles this for handovers, but not for corrections.
5. **A mistaken correction ends a hold without a word.** An umbrella matches a report of 04-02. On 04-20, `correct 1 food` prints only that it's due for disposal, and `dispose` is accepted. Nobody has checked the report, and only `show` says that its match lapsed.
6. **A mistaken correction to a personal category is final,** as the ticket asks. After `correct 1 id-card` on Sato's bag, `correct 1 bag` is refused, so Sato loses it.
7. **A verified owner who never comes keeps an id-card off the list for good.** Uphold a claim on the bag that it was found in, and on 12-01 `due` still prints `Nothing is due.`, though the police were owed it on 04-08.

README.md doesn't mention one smaller thing. Clerks who reach the register by two hard links get two registers without warning, and both give out the same next tag. A symbolic link works.

## 2027-01-08, at 8245537

No bug found. This review looked where the one above didn't.

### What I tried
- About 5,700 random histories through the built command, to see that its answers agree with what it then accepts. Every task in `due` could be done. `list` and `show` foretold each claim, return, release and disposal. `reports`, `due` and `due --at` agreed, and `search` agreed with a plain filter. Following the lists then emptied every register, and nothing personal went to a finder.
- The library, from a caller with 50,000 finds and 2,000 reports in memory. The register saved and read back the same. Closing a report was the slowest entry, at 11 ms.
- Four clerks at once, with 195 of their 400 entries killed by a signal. No entry that had printed its tag was lost, and no stray file was left. Also a backup restored during an entry, a limit on file size, closed output, kept permissions, and a pipe, a folder or a dangling link as the register.
- Twenty odd rules files, and one with a byte-order mark. Arguments that look like options, rare kanji, other time zones, and five earlier builds given this build's registers.

### For the owner to decide
These are also as NOTES.md or README.md says, but could hurt someone. The rules and finds are as above, and the numbers go on from there.

8. **Renaming a category hides what's held from those who ring.** Adopt rules that call `umbrella` `傘`. A report of an `umbrella` is now refused, and one of a `傘` doesn't match the umbrella on the shelf. A report from before doesn't match a `傘` that's found afterwards. On 04-17 both can be sold, though both owners rang in time. `adopt` gives no warning.
9. **Words that look the same don't match.** An umbrella is described as `JR ビニール傘 青`. The words `ＪＲ`, `ﾋﾞﾆｰﾙ` and `青、傘` each give `Nothing matches.`, and a Japanese keyboard gives all three. After a report on 04-02 with `ＪＲ`, it can be sold on 04-16.
10. **One slip in a rules file takes finders' rights for good.** Adopt rules that mark `bag` as personal, with the route `shredding`, and then the right ones at once. Neither prints anything. On 07-02 Sato is refused the bag, and it's listed for shredding. `correct` can't mend it, and it reaches every bag that's held.
11. **A handover that's logged on the wrong tag keeps a wallet from the police.** After `transfer 1 police` and `transfer 1 central` on 04-01, `due` prints `Nothing is due.` on 04-08. Sato gets the wallet on 07-02.
12. **A verified owner can lose the rest of their find.** Suzuki's claim on a bag is logged and upheld on 04-16, and that day the umbrella from it can go to the finder. Or Suzuki's report of a wallet is confirmed and upheld, and on 07-02 the bag that it was in goes to the finder.
13. **Closing a report hides the contact of an owner who has yet to be rung.** After `confirm r1 1`, `close r1` and `uphold 1-c1`, no command prints Suzuki's number. The object waits for them with no time limit.
14. **New rules don't send what's held to the police.** Adopt rules that give `book` the id-card's rule. A diary that's already held is never listed for the police, and can be shredded on 07-02. One that's logged afterwards with the same date is listed on 04-08.
15. **Last year's date, an easy slip in January, can't be undone.** On 2027-01-08, a bag that's logged with `--on 2026-01-08` prints only `Logged as 1.` It misses its owner's report of a loss on 2027-01-07, and can be donated that day.

README.md says that an earlier build refuses a register that this one has saved. The build before corrections still opens one that has no finds, and loses nothing by it.

# Reviews

## 2027-01-08, at 6d125a9

No bug found.

### What I tried
All of it went through the built command.
- About 2,200 random histories, with corrections, backdated entries and changing rules. Two thirds began in one or two of five earlier builds. Every register opened, no refusal changed the file, and `correct` printed the right `Take out` and `It matches` lines. The last build's registers gave the same `list`, `due`, `reports` and `show` as in that build.
- By hand: corrections that are late, backdated or reversed, at the police, in nested bags, and during a match.
- Clerks at once, also through a symbolic link. A register that's cut short, empty, doubled or missing. Rules with a repeated key, Shift JIS or a huge period. Control characters, Japanese text, odd dates and a full output disk.
- With 50,000 objects and a million open matches, each of eight commands took under 2 s. One bag of 50,000 objects that all match a report takes 11 s to print, which no real bag will meet.

### For the owner to decide
Each of these is as NOTES.md or README.md says, but could hurt someone. The rules are example-rules.json, and each find is at Shibuya on 2026-04-01.

1. **A correction keeps the owner's and the finder's longer periods, against the ticket.** Sato finds a bento, which is logged as `bag`. After `correct 1 food` that day, the ticket gives it food's rule: waste after 04-02, and never the finder's. Instead `dispose` is refused until 09-02, and `release` gives it to Sato on 07-02. The same happens if food is corrected to `bag` by mistake and straight back, so one slip keeps it for five months. This is the first open question in NOTES.md.
2. **A student pass that's first logged as a book can still miss the police.** A bag goes to the police on 04-02, and to central on 04-05. On 04-10 a pass is noticed in it, logged as `book` and corrected to `id-card`. It's never listed for the police, since it has the bag's trail. Logged as `id-card` in the first place, it's listed as overdue.
3. **A wallet that's corrected at the police can be sold at once.** Sato's bag has been there since 04-02. On 10-01 a purse in it is logged as `book` and corrected to `wallet`. That day its owner's claim is refused, and its sale is accepted. Logged as `wallet` in the first place, its owner has that day, and Sato has until 12-01.
4. **A backdated correction ends an owner's open right.** A wallet that never went to the police can still be claimed on 10-01. After `correct 1 book --on 2026-04-02`, a claim on 10-01 is refused, and a report of a book that day doesn't match. Dated 10-01, the correction makes that report match. The ticket settles this for handovers, but not for corrections.
5. **A mistaken correction ends a hold without a word.** An umbrella matches a report of 04-02. On 04-20, `correct 1 food` prints only that it's due for disposal, and `dispose` is accepted. Nobody has checked the report, and only `show` says that its match lapsed.
6. **A mistaken correction to a personal category is final,** as the ticket asks. After `correct 1 id-card` on Sato's bag, `correct 1 bag` is refused, so Sato loses it.
7. **A verified owner who never comes keeps an id-card off the list for good.** Uphold a claim on the bag that it was found in, and on 12-01 `due` still prints `Nothing is due.`, though the police were owed it on 04-08.

README.md doesn't mention one smaller thing. Clerks who reach the register by two hard links get two registers without warning, and both give out the same next tag. A symbolic link works.

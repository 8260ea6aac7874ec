# Notes

## Open questions
None.

## Rules that must always hold
1. Every recorded object is in exactly one place, even after its bag is unpacked. What's packed is where its bag is.
2. An object has at most one final outcome, and nothing happens to it afterwards.
3. Nothing is disposed of, or handed to anyone, while an owner's claim on it is pending. Nor can that be backdated to before a claim was decided.
4. An object in a personal information category is never released to a finder, alone or inside a bag.
5. Nothing is disposed of or given to a finder while its owner still has time, and nothing is disposed of while its finder may collect it.
6. Whatever must be forwarded is on the day's list, however late it is, with the place where it is and the one where it's due.
7. No entry brings an owner's or a finder's deadline forward, removes any of an object's trail, or erases that a claim was upheld.
8. Whatever is held in a category that today's rules mark personal is disposed of only by today's route for it, even inside a bag.
9. Adopting rules never changes the periods of a find's contents in a category that existed when the find was logged, however late they're logged.
10. No claim is refused as too late while its object is still owed to the police.
11. Nothing is released or disposed of while a report matches anything in its find, nor can that be backdated to before the check.
12. A match can always be confirmed today, even after the owner's deadline.
13. A finder never loses their chance to collect by waiting for a check.
14. Once corrected to a personal category, an object never goes to its finder, even inside a bag.
15. No correction is ever erased from an object's record.
16. Whether words are typed full-width or half-width never makes a search or a report miss an object.
17. An object that's corrected from a rule without the police to one with them is never released or disposed of until they've held it since. A later correction that ends that need counts as the handover.
18. Adopting rules never puts a held object out of reach of a search.

## Other rules
Periods
- The day of the find isn't counted, and a period includes its last day. Holidays make no difference.
- Months end on the same day of the month, or on the month's last day if it's too short or the period began on the 1st. Three months after February 28, 2027 end on May 31.
- The owner's period runs from the find, and not from the police's notice.
- The finder's period begins on the day after the owner's ends. What staff found has no finder.

Bags
- An object stays packed only if every part of its rule is the same as its bag's. Nothing can be packed again.
- A packed object moves and ends with its bag. If it may not end the same way, the bag waits until it's unpacked. A bag that would be listed for disposal, but for something packed in it, is listed as `unpack before disposal`.
- Contents may be logged late. Their periods still run from the find, but the finder doesn't lose by earlier holds. What stays packed has its bag's deadlines. For what's taken out, the finder has a whole period from the find's latest decision on a claim, unless their time was over before all of its claims. A match that ended unconfirmed counts as a dismissed claim. Contents that the first version logged keep the shorter deadline that it saved.
- What's taken out as it's logged, from a bag that the police hold, counts as arriving there on that day, for its owner's deadline as well as its finder's.
- A waiver covers all that was found in the object, packed or not, and can't be taken back.

Claims
- A claim that's dated after the owner's deadline is refused, even if the object is still on the shelf. But one that's still owed to the police may be claimed however late. That doesn't extend the time to claim the bag that it was found in.
- A pending claim on any object pauses everything that was found with it, even food.
- Staff check a finder's claim to be the owner like anyone's. Names aren't compared, so a finder whose claim is upheld gets personal information as its owner.
- A claim that's logged late holds what's left. Staff aren't warned if something that it covers has gone.
- A claim covers all that was found in the object, except what was past its owner's deadline on the claim's date and isn't owed to the police.
- An object can have several pending claims, but only one upheld. If a bag and something from it have different upheld claims, each goes to its own claimant, so it has to be unpacked even if their names are the same.
- An upheld claim has no time limit. Staff dismiss it if the owner never comes, or leaves something behind. The record keeps the day that it was upheld, except in dismissals that earlier versions saved.
- When a claim stops holding an object, the finder has at least a whole period from that day, unless their time was over before the claim.

Loss reports
- A held object fits a loss if it has that category, its find is dated from the day of the loss to 14 days after and was at the loss's station, if there's one, and each word occurs somewhere in its description. Where it is now, and whether it's packed, make no difference.
- In words and descriptions alike, `！` to `～` count as their ordinary forms, and half-width katakana and punctuation as their full-width forms. Only A to Z ignore case. Hiragana and katakana differ, and so do other look-alikes such as ① and 1. Text is kept and printed as it was typed.
- A katakana with a separate voicing mark counts as the voiced letter, so `ﾋﾞ` and `ヒ゛` are `ビ`. But a word may end before such a mark in a description: `ｶｰﾄ` and `カート` both fit `ｶｰﾄﾞ`, and neither fits `カード`.
- Only spaces, `、` and `,` separate words, in either width. Words that are blank, or just those, fit every description.
- A search or a report is refused for a category or a station that today's rules lack, or a loss that's after its own day. New rules change no report, even if they drop its station.
- An open report matches each object that fits, whichever was logged first, if a claim would be in time and staff haven't checked that pair. That claim's date is the report's, or the find's if that's later.
- An older register's open reports gain the matches that they missed for their words, as it's read. Nothing is done about what has gone.
- A match pauses release and disposal for its whole find, but not forwarding or a return to a verified owner. What's held is on hold for the find's lowest matching report, unless a pending claim or a verified owner decides its standing. Its finder has no dates meanwhile.
- Confirming a match logs that claim, pending, in the reporter's name. Ruling it out gives the finder time as if that claim were pending and dismissed that day. Either is an entry in the find on the day of the check, and the pair never matches again.
- A handover to the police is accepted even if it's backdated to before a report, and makes that report too late. The match ends unchecked, and `show` records that.
- A return, a handover or a correction that ends a match gives the finder time in the same way. If it's backdated to before the claim's date of a match that it ends, that time runs from the latest such date.
- Closing a report rules out all its matches, or is refused whole. Nothing else closes one, and it can't be opened again. No check or closing can be dated before its report.
- While anything in a find is held, `show` on any of its tags gives the name and contact of each report that was confirmed in that find, open or closed, even if its claim was dismissed. Once the whole find has gone, it gives none.

Forwarding
- The police are a location, and not an outcome. Rights go on running there, and staff log the outcome that the police report, or the object's return to the railway.
- An object whose rule sends it to the police can't be released or disposed of until it has been there. The finder has at least a whole period from its arrival.
- If it first reaches the police after its owner's deadline, that day becomes the deadline, so the finder's right, or disposal, begins the next day. Only that and a correction move an owner's deadline. Handovers in an older register keep their saved deadlines.
- An object has one task at a time: the police come first, then disposal or the unpacking that has to come before it, then central storage. Checks are extra: every match is listed after all other tasks, by tag and then by report, at its object's place.
- Nothing but a check is listed for what the police hold, or what a verified owner is coming for. A pending claim doesn't stop forwarding, and while there's one in the find, no owner counts as coming. What has a verified owner still travels in a bag that's listed.
- What goes back to a station after its day for central storage is listed for central storage again. The police are owed an object only once, unless it's corrected.
- Staff may log a transfer between any two places, whether or not it's due.

Corrections
- A held object, packed or not, gets the rule that new contents of its new category would get in its find. It keeps its tag, description, place, trail, waiver and claims, and records the day and its earlier category.
- A correction is refused for a category that today's rules lack, for the one that the object has, and if the object would lose its mark as personal information. A pending claim or a match doesn't stop it.
- A correction never shortens anyone's time. If the new rule has the same periods, no deadline moves. Otherwise they're counted from the find, but the owner and the finder each keep their deadline if it's later. The finder has a whole new period after the owner's deadline, and after earlier claims and matches as for contents that are logged late.
- If the new rule has no finder's period and isn't personal, the object keeps the finder's period that it had, as part of its rule.
- If the police were owed the object and no longer are, the correction counts as a handover on that day, for both deadlines, even if it's backdated.
- If the new rule sends the object to the police and its earlier rule didn't, its earlier visits don't count, even if it's being corrected back. They stay in its trail, and it's owed to the police like any other, counted from the find. So is what's later logged in it and stays packed. If both rules send it there, a visit that counted still does.
- If the police hold the object during such a correction, it counts as reaching them that day, for both deadlines.
- Corrections in an older register keep the effect that they had.
- A packed object is unpacked if its new category's rule differs from that of what it's directly in. So is anything packed directly in it whose rule differs from that one. Each keeps what else is packed in it.
- The object's open matches end unchecked, and it's matched under its new category. A pair that ended unchecked can match again if the object is corrected back.

Dates and new rules
- A find's entries go in date order, except that a claim may be logged late with its true date.
- The command refuses an entry that's dated after today in Japan. A question about another day uses all that has been logged so far, so it doesn't show the past as it was.
- New rules apply to finds that are logged afterwards. But whenever they're adopted, all that's held in a category that they mark personal is protected and takes their route, packed or not, even if it was already personal. Its deadlines stay, and it never loses that protection. Other categories keep their routes, and what has gone keeps its record.
- What an older register holds in a personal category takes that route as the register is read, so rule 8 doesn't wait for the rules to be adopted again.
- Contents get the rule that their category had when their find was logged, whether today's periods are shorter or longer. If those rules lacked the category, they get today's. If it's personal today, they're also protected and take today's route. The resulting rule decides whether they stay packed.
- A category that today's rules lack is refused, even for contents. Finds in an older register count as logged under the rules that it was saved with.
- New rules can't leave out a station that still holds something.
- Nor can they drop one of today's categories while anything held has it, packed or not, or an open report names it. The refusal names such a category. One that an older register has already lost doesn't stop new rules, and adopting it again brings its objects back in reach.

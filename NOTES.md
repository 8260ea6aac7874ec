# Notes

## Rules that must always hold
1. Every recorded object is in exactly one place, even after its bag is unpacked. What's packed is where its bag is.
2. An object has at most one final outcome, and nothing happens to it afterwards.
3. Nothing is disposed of, or handed to anyone, while an owner's claim on it is pending. Nor can that be backdated to before a claim was decided.
4. An object in a personal information category, or one that was ever corrected to such a category, is never released to a finder. While today's rules mark its category personal, it's disposed of only by today's route for it. Both hold inside a bag too.
5. Nothing is disposed of or given to a finder while its owner still has time, and nothing is disposed of while its finder may collect it.
6. Whatever must be forwarded is on the day's list, however late it is, with the place where it is and the one where it's due.
7. No entry brings an owner's or a finder's deadline forward, or erases any of an object's trail, a correction, or that a claim was upheld.
8. No claim is refused as too late while its object is still owed to the police.
9. An object that's corrected from a rule without the police to one with them is never released or disposed of until they've held it since. A later correction that ends that need counts as the handover.
10. Nothing is released or disposed of while a report matches anything in its find, nor can that be backdated to before the check.
11. Nobody loses by waiting for a check. A match can always be confirmed today, even after the owner's deadline, and a finder never loses their chance to collect.
12. Whether words are typed full-width or half-width never makes a search or a report miss an object.
13. Adopting rules never puts a held object out of reach of a search. Nor does it change the periods of a find's contents in a category that existed when the find was logged, however late they're logged.

## Other rules
Periods and dates
- The day of the find isn't counted, and a period includes its last day. Holidays make no difference.
- Months end on the same day of the month, or on the month's last day if it's too short or the period began on the 1st. Three months after February 28, 2027 end on May 31.
- A find's entries go in date order, except that a claim may be logged late with its true date. A report isn't an entry in a find.
- A question about another day uses all that has been logged so far, so it doesn't show the past as it was.

Finders
- What staff found has no finder. A waiver covers all that was found in the object, packed or not.
- After a hold, the finder has at least a whole period for all that it held, unless their time was over before it began. A claim's hold runs from its date to each decision on it. A match that ends unconfirmed counts as a claim that's dismissed that day, or on its own date if that's later. Matches that end together are one hold.
- Contents that are taken out as they're logged, and an object that's corrected to other periods, get that time for all of the find's earlier holds, taken as one. But contents that reach the police as they're logged get only the time for that, even if a backdated entry ended a match with a later date.

Bags
- An object stays packed only if every part of its rule is the same as its bag's, and it then has its bag's deadlines. Nothing can be packed again.
- A packed object moves and ends with its bag. If it may not end the same way, the bag waits until it's unpacked, and is listed as `unpack before disposal` where it would have been listed for disposal.
- Contents may be logged late, and their periods still run from the find. They get the rule that their category had when the find was logged, or today's if it had none. If it's personal today, they're also protected and take today's route.

Claims
- A claim that's dated after the owner's deadline is refused, even if the object is still on the shelf, unless the police are owed that object itself.
- A claim also covers whatever was found in the object and could be claimed on its date.
- A pending claim on any object pauses everything that was found with it, even food. One that's logged late holds what's left, and staff aren't warned if something that it covers has gone.
- Names aren't compared, so a finder whose claim is upheld gets personal information as its owner.
- An object can have several pending claims, but only one upheld. If a bag and something from it have different upheld claims, each goes to its own claimant, so it has to be unpacked even if their names are the same.
- An upheld claim has no time limit. Staff dismiss it if the owner never comes, or leaves something behind.

Loss reports
- A held object fits a loss if it has that category, its find is dated from the day of the loss to 14 days after and was at the loss's station, if there's one, and each word occurs somewhere in its description. Where it is now, and whether it's packed, make no difference.
- In words and descriptions alike, `！` to `～` count as their ordinary forms, and half-width katakana and punctuation as their full-width forms. Only A to Z ignore case. Hiragana and katakana differ, and so do other look-alikes such as ① and 1. Text is kept and printed as it was typed.
- A katakana with a separate voicing mark counts as the voiced letter, so `ﾋﾞ` and `ヒ゛` are `ビ`. But a word may end before such a mark in a description: `ｶｰﾄ` and `カート` both fit `ｶｰﾄﾞ`, and neither fits `カード`.
- Words that are blank, or only separators, fit every description.
- A search or a report is refused for a loss that's after its own day.
- An open report matches each object that fits, if a claim would be in time and staff haven't checked that pair. That claim's date is the report's, or the find's if that's later.
- A match doesn't stop forwarding or a return to a verified owner. What's held is on hold for the find's lowest matching report, unless a pending claim or a verified owner decides its standing. Its finder has no dates meanwhile.
- Confirming a match logs that claim, pending, in the reporter's name. Confirming it or ruling it out is an entry in the find on the day of the check, and the pair never matches again.
- A match ends unchecked, as `show` records, if its object is returned or corrected, or a handover to the police is backdated so that the report is too late. Such a pair can match again after a correction.
- Closing a report rules out all its matches, or is refused whole. Nothing else closes one, and it can't be opened again. No check or closing can be dated before its report.
- `show` gives a confirmed reporter's contact on any of the find's tags, even if their claim was dismissed.

Forwarding and the police
- Staff may log a transfer between any two places, whether or not it's due.
- The police are a location, and not an outcome. Rights go on running there, and staff log the outcome that the police report, or the object's return to the railway.
- An object whose rule sends it to the police is owed to them until it has been there, and can't be released or disposed of before that.
- It reaches the police on the day that it's handed over while they're owed it, or that a correction ends that need. It also does if they hold it when it's taken out as it's logged, or when it's corrected from a rule without them. Its owner then has at least that day, and its finder a whole period after the owner's last. Only that and a correction move an owner's deadline.
- An object has one task at a time: the police come first, then disposal or the unpacking that has to come before it, then central storage. Checks are extra: every match is listed after all other tasks, by tag and then by report, at its object's place.
- Nothing but a check is listed for what the police hold, or what a verified owner is coming for. A pending claim doesn't stop forwarding, and while there's one in the find, no owner counts as coming. What has a verified owner still travels in a bag that's listed.
- What goes back to a station after its day for central storage is listed for central storage again.

Corrections
- A held object, packed or not, gets the rule that new contents of its new category would get in its find, and is matched under that category. Any waiver or claim goes with it. If the rule has no finder's period and isn't personal, the object keeps the one that it had, as part of its rule.
- A correction is refused for the category that the object has, and if the object would lose its mark as personal information. A pending claim or a match doesn't stop it.
- If the new rule has the same periods, no deadline moves. Otherwise they're counted from the find, but the owner and the finder each keep their deadline if it's later, and the finder has a whole new period after the owner's.
- If the new rule sends the object to the police and its earlier rule didn't, its earlier visits don't count, even if it's being corrected back. It's owed to them like any other, counted from the find, and so is what's later logged in it and stays packed. If both rules send it there, a visit that counted still does.
- A packed object is unpacked if its new category's rule differs from that of what it's directly in. So is anything packed directly in it whose rule differs from that one. Each keeps what else is packed in it.

New rules
- New rules apply to finds that are logged afterwards. But all that's held in a category that they mark personal is protected and takes their route, packed or not, even if it was already personal.
- A category or a station that today's rules lack is refused, even for contents, a correction, a search or a report. An open report goes on matching if its station is dropped.
- New rules can't leave out a station that still holds something.

Older registers
- Their finds count as logged under the rules that they were saved with. What they hold in a personal category takes its route as they're read.
- A category that one has already lost doesn't stop new rules, and adopting it again brings its objects back in reach.

# Notes

## Open questions about the spec
- **Is police handover a final outcome?** Here it's a location. Rights go on running there, and staff log the outcome that the police report, or the object's return to the railway.
- **Does a claim on a bag pause what was taken out of it?** Here a pending claim on any object pauses everything that was found with it, since one person probably lost it all.
- **May an owner claim after the holding period?** Here the claim is refused, even if the object is still on the shelf, since the right has passed to the finder or the railway.

## Rules that must always hold
1. Every recorded object is in exactly one place, even after its bag is unpacked. What's packed is where its bag is.
2. An object has at most one final outcome, and nothing happens to it afterwards.
3. Nothing is disposed of, or handed to anyone, while an owner's claim on it is pending.
4. An object in a personal information category is never released to a finder, alone or inside a bag.
5. Nothing is disposed of or given to a finder while its owner still has time, and nothing is disposed of while its finder may collect it.
6. Whatever must be forwarded is on the day's list, and stays there until it has gone.

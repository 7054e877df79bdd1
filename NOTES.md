# Notes

## Open questions about the spec
- **What are the thresholds and rates?** The spec gives none. They default to 1% from ₹25,000, 2% from ₹50,000 and 3.5% from ₹1,00,000, and can be set for each run.
- **Does a higher rate cover the whole month, or only the part above its threshold?** The whole month, since the spec says that the rate rises with total purchases. So a small return that falls below a threshold can reverse more credit than the goods were worth.
- **How is a fraction of a paisa rounded?** Down, once, on the month's total.
- **Which month does a return belong to?** The month of the order that it returns, however late it comes. A month is never closed.
- **Can a device be wiped, or the slabs change?** Neither is provided for. A replacement device needs a new number, and all devices need the same slabs for good. REVIEWS.md says what happens otherwise, and lists the other choices that are open.

## Rules that must always hold
1. Once devices agree, a shop's net credit for a month is exactly the rebate due on its merged purchases, in whole paise.
2. A note that has been issued is never altered or removed, even by a crash.
3. When two devices correct the same error, only one correction takes effect.
4. When orders and returns stop, corrections stop.
5. Every order and return counts once, however often it's entered or delivered.
6. A shop never owes money because of its rebate, never gets more than it spent, and never gets less for buying more.

## Other rules that a user would notice
- A threshold is reached at exactly its amount.
- Once a shop earns a rebate, any slip that changes it by a paisa or more gets a note, even if no threshold was crossed.
- Of two overlapping notes, the one with the earlier date stands, then the one that covers more slips, and then the one from the lower-numbered device.
- A fallen note is offset in full, and a new note makes up any difference. So a device that comes back with an early note can cause a run of later ones to be offset.
- A slip is known by its device and number, within one shop's month. The same slip again is ignored, and a different one with that number is refused.
- A note counts as issued once it's saved. One that a crash catches before then was never shared.
- A device may see a return before its order. Nothing is due while the purchases that it knows of are below zero.
- A higher slab needs a higher rate, and rates run from 0% to 100% with at most two decimals.
- A device crashes at most once a day. The crash comes due at a random point and cuts the next save. If no save follows that day, the device restarts from its disk as the day ends.
- The faults stop after the last day of trade. The devices reconcile on the next day, and any notes from that bear its date.
- A seed gives the same orders and returns whatever the faults and slabs are.
- A shop with no slips in a month has no statement for it.

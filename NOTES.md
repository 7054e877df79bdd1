# Notes

## Open questions about the spec
- **Is a diary's date of 9999-12-31 a bad one?** It's refused as one, since the devices would have no next day to reconcile on.
- **Do a diary's slip numbers ever start again,** as invoice numbers do in a new financial year? Not in one diary. A number that comes back a year later is refused, or if its shop and amount are the same too, it counts as the old slip entered again.

## Rules that must always hold
1. Once devices agree, a shop's net credit for a month is exactly the rebate due on its merged purchases, in whole paise.
2. A note that has been issued is never altered or removed, even by a crash.
3. When two devices correct the same error, only one correction takes effect.
4. When orders and returns stop, corrections stop.
5. Every order and return counts once, in one shop's month, whoever enters it and however often it's entered or delivered.
6. A shop never owes money because of its rebate, never gets more than it spent, and never gets less for buying more.
7. An order's returns never come to more than the order.
8. Meetings and faults never change a shop's net credit.

## Other rules that a user would notice
- The default slabs are 1% from ₹25,000, 2% from ₹50,000 and 3.5% from ₹1,00,000.
- One rate covers the whole month. So a small return that falls below a threshold can reverse more credit than the goods were worth.
- A fraction of a paisa is rounded down, once, on the month's total.
- A return belongs to the month of its order, however late it comes. A month is never closed.
- Devices are honest, share one scheme, and are never wiped.
- A threshold is reached at exactly its amount.
- Once a shop earns a rebate, any slip that changes it by a paisa or more gets a note, even if no threshold was crossed.
- Of two overlapping notes, the one with the earlier date stands, then the one that covers more slips, and then the one from the lower-numbered device. In a diary, that's the person who was mentioned first.
- A fallen note is offset in full, and a new note makes up any difference. So a device that comes back with an early note can cause a run of later ones to be offset.
- A device knows a slip by the device that first took it and its number, within one shop's month. The same slip again is ignored, and a different one with that number is refused.
- A note counts as issued once it's saved. One that a crash catches before then was never shared.
- A device may see a return before its order. Nothing is due while the purchases that it knows of are below zero.
- A higher slab needs a higher rate, and rates run from 0% to 100% with at most two decimals.
- A device crashes at most once a day. The crash comes due at a random point and cuts the next save. If no save follows that day, the device restarts from its disk as the day ends.
- The faults stop after the last day of trade. The devices reconcile on the next day, and any notes from that bear its date.
- A seed gives the same orders and returns whatever the faults and slabs are.
- A shop with no slips in a month has no statement for it.

### In a diary
- Rows happen in order, each saved before the next, and their dates never go back.
- A slip is known by its number, across all people, shops and months. A row with an earlier row's number, event, subject and amount is that slip again, and keeps its first date and month. Any other use of the number is refused.
- Whoever enters a slip again has it on their device from then on, and issues any note that it calls for, dated that day.
- A return names an order on an earlier row. Anyone may take it, even if their device hasn't heard of the order.
- At a meeting the person hears everything that the other has, and then the other hears it. So it's the person who issues any note. Nobody can meet themselves.
- Devices have no other contact until the day after the last row, whatever that row's event is.
- A meeting mentions its person and then its subject. Both have devices, even with `--simulate`, where the meeting moves nothing but its date still counts as a day of trade.
- Cells are trimmed of any white space, such as tabs and no-break spaces, inside their quotes too. After that, names, numbers, events and the header match exactly.
- A row of empty cells is skipped, however many it has, even above the header. A file with no header is refused.
- Dates are written as 2026-04-02. Rupees are digits, and may go on with a point and one or two more. They're above zero and at most 100 crore. So `.5`, `5.`, `+5`, `1e3` and `1.500` are refused.
- A row with a stray or unclosed quote, or that isn't UTF-8, is a bad row. A bad row's line is the one where it starts, counting blank lines and the line breaks inside quotes.
- A control character in a name, such as a line break, is printed as �.
- Statements are sorted by shop name, by character code, and then by month. A day's slips are in the diary's order.
- A month's total counts each shop that has a statement for it, even if all its goods came back.
- The Slips line counts each repeated row as entered again, and with `--simulate` adds the repeats that the faults caused.
- A diary can't go with `--devices`, `--shops`, `--start` or `--days`, or without `--simulate` with `--seed` or a fault option, even at their default values.

# Notes

## Open questions about the spec
None.

## Rules that must always hold
1. Once devices agree, a shop's net credit for a month is exactly the rebate due on its merged purchases, in whole paise.
2. A note that has been issued is never altered or removed, even by a crash.
3. When two devices correct the same error, only one correction takes effect.
4. When orders and returns stop, corrections stop.
5. Every order and return counts once, in one shop's month, whoever enters it and however often it's entered or delivered. Holding back its note never loses it, even in a crash.
6. A shop never owes money because of its rebate, never gets more than it spent, and never gets less for buying more.
7. An order's returns never come to more than the order.
8. Meetings, faults and the closes of months never change a shop's final net credit.
9. No note is held back without `--min-note`, and one that's held back uses up no note number.
10. Without `--simulate`, and with the same options, adding rows of later months to a diary never alters, renumbers, offsets or removes a note that was printed.
11. Each line of an accepted diary is the header, empty, or exactly one row.

## Other rules that a user would notice
- The default slabs are 1% from ₹25,000, 2% from ₹50,000 and 3.5% from ₹1,00,000.
- One rate covers the whole month. So a small return that falls below a threshold can reverse more credit than the goods were worth.
- A fraction of a paisa is rounded down, once, on the month's total.
- A return belongs to the month of its order, however late it comes, even after that month's close.
- Devices are honest, share one scheme and one `--min-note`, and are never wiped.
- A threshold is reached at exactly its amount.
- Once a shop earns a rebate, any slip that changes it by a paisa or more gets a note, even if no threshold was crossed, unless `--min-note` holds that back.
- Of two overlapping notes, the one with the earlier date stands, then the one that covers more slips, and then the one from the lower-numbered device. In a diary, that's the person who was mentioned first.
- A fallen note is offset in full, and a new note makes up any difference. So a device that comes back with an early note can cause a run of later ones to be offset.
- A device knows a slip by the device that first took it and its number, within one shop's month. The same slip again is ignored, and a different one with that number is refused.
- A note counts as issued once it's saved. One that a crash catches before then was never shared.
- A device may see a return before its order. Nothing is due while the purchases that it knows of are below zero.
- A higher slab needs a higher rate, and rates run from 0% to 100% with at most two decimals. A threshold may be zero, or above a diary's 100 crore.
- A device crashes at most once a day. The crash comes due at a random point and cuts the next save. If no save follows that day, the device restarts from its disk as the day ends.
- The faults stop after the last day of trade. The devices reconcile on the next day, and any notes from that bear its date.
- A seed gives the same orders and returns whatever the faults and slabs are.
- A shop with no slips in a month has no statement for it.
- An option that's given twice is refused even if its value is the same, and so is `--simulate`. `--help` prints the help however often it's given.

### With `--min-note`
- A credit note or a reversal for less than the amount, ignoring its sign, is held back. One for exactly the amount is issued.
- Each shop's month waits by itself. Whenever a device hears or enters something new for it, it works out the whole difference again from the notes that stand. The next note covers all the waiting slips.
- An offset is never held back, however small. The note that makes up the difference after one can be.
- At each close, the devices first reconcile with notes held back as on any other day. Then the first device issues what's still held back, however small, and they reconcile again, which adds to the count of messages. In a diary, that device is the first-mentioned person's.
- Until a close, a shop's credit can be out either way by less than the amount, even if all its goods came back.
- A close's notes are numbered in the order in which that device first heard of each shop's month. Waiting slips that come to no difference get no note.
- The amount is written like a diary's rupees, but isn't trimmed.

### In a diary
- Rows happen in order, each saved before the next, and their dates never go back. A meeting or a repeat counts as the row above for the limit of 366 days, and an empty line doesn't. 9999-12-31 is a bad date, since it leaves no day to reconcile on.
- A slip is known by its number, across all people, shops, months and years. A row with an earlier row's number, event, subject and amount is that slip again, and keeps its first date and month. Any other use of the number is refused.
- Whoever enters a slip again has it on their device from then on, and issues any note that it calls for, dated that day.
- A return names an order on an earlier row. Anyone may take it, even if their device hasn't heard of the order.
- At a meeting the person hears everything that the other has, and then the other hears it. So it's the person who issues any note. Nobody can meet themselves.
- Devices have no other contact until a close, on the day after a month's last row, whatever that row's event is. It comes before any row of that day, and a month with no rows has none.
- A meeting mentions its person and then its subject. Both have devices, even with `--simulate`, where the meeting moves nothing but its date still counts as a day of trade.
- Unseen characters and white space are dealt with as README.md says, before quotes and commas are read. White space is Unicode's, so U+0085, U+2028 and U+2029 are spaces and not line breaks.
- Cells are then trimmed, inside their quotes too. After that, names, numbers, events and the header match exactly.
- A row of empty cells is skipped, however many it has, even above the header. A file with no header is refused.
- Dates are written as 2026-04-02. Rupees are digits, and may go on with a point and one or two more. They're above zero and at most 100 crore. So `.5`, `5.`, `+5`, `1e3` and `1.500` are refused.
- A row that has a stray or unclosed quote, has a CR or an LF anywhere inside quotes, or isn't UTF-8, is a bad row. That goes for the header and a row of empty cells too. A bad row's line is the one where it starts, counting blank lines.
- A control character in a name, such as an escape, is printed as �.
- Statements are sorted by shop name, by character code, and then by month. A day's slips are in the diary's order.
- A month's total counts each shop that has a statement for it, even if all its goods came back.
- The Slips line counts each repeated row as entered again, and with `--simulate` adds the repeats that the faults caused.
- A diary can't go with `--devices`, `--shops`, `--start` or `--days`, or without `--simulate` with `--seed` or a fault option, even at their default values.

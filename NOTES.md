# Notes

## Open questions about the spec
None.

## Rules that must always hold
1. Once devices agree, a shop's net credit for a month is exactly the rebate due on its merged purchases, in whole paise.
2. A note that has been issued is never altered or removed, even by a crash.
3. When two devices correct the same error, only one correction takes effect.
4. When orders and returns stop, corrections stop.
5. Every order and return counts once, in one shop's month, whoever enters it and however often it's entered or delivered. Holding back its note never loses it, even in a crash.
6. A shop never owes money because of its rebate, never gets more than it spent, and never gets less for buying more.
7. An order's returns never come to more than the order.
8. Meetings, faults and the closes of months never change a shop's final net credit.
9. No note is held back without `--min-note`, and one that's held back uses up no note number.
10. Without `--simulate`, and with the same options, adding rows of later months to a diary never alters, renumbers, offsets or removes a note that was printed.
11. Each line of an accepted diary is the header, empty, or exactly one row.

## Other rules that a user would notice
- A small return that falls below a threshold can reverse more credit than the goods were worth.
- Once a shop earns a rebate, any slip that changes it by a paisa or more gets a note, even if no threshold was crossed, unless `--min-note` holds that back.
- A device that comes back with an early note can cause a run of later ones to be offset.
- A device knows a slip by the device that first took it and its number, within one shop's month.
- A note counts as issued once it's saved. One that a crash catches before then was never shared.
- A device may see a return before its order. Nothing is due while the purchases that it knows of are below zero.
- A shop with no slips in a month has no statement for it.

### Options
- An amount is digits, and may go on with a point and one or two more. So `.5`, `5.`, `+5`, `1e3`, `1,000` and `1.500` are refused. That goes for a diary's rupees, `--min-note` and each half of a slab, though only a diary's are trimmed.
- A diary's rupees and `--min-note` are above zero and at most 100 crore. A threshold may be zero, or above 100 crore.
- A higher slab needs a higher rate, and rates run from 0% to 100%.
- An option that's given twice is refused even if its value is the same, and so is `--simulate`. `--help` prints the help however often it's given.
- A diary can't go with `--devices`, `--shops`, `--start` or `--days`, or without `--simulate` with `--seed` or a fault option, even at their default values.

### On the simulated network
- A device crashes at most once a day. The crash comes due at a random point and cuts the next save. If no save follows that day, the device restarts from its disk as the day ends.
- The faults stop after the last day of trade. The devices close on the next day, and any notes from that bear its date.
- A seed gives the same orders and returns whatever the faults and slabs are.

### With `--min-note`
- It works with made-up trade, a diary and `--simulate`, and goes by a note's amount without its sign.
- Each shop's month waits by itself. Whenever a device hears or enters something new for it, it works out the whole difference again from the notes that stand.
- An offset is never held back, however small. The note that makes up the difference after one can be.
- Until a close, a shop's credit can be out either way, even if all its goods came back.
- Held-back notes are issued only once the devices agree. Sharing them then adds to the count of messages.
- Those notes are numbered in the order in which the first device first heard of each shop's month. Waiting slips that come to no difference get no note.

### In a diary
- Rows happen in order, and each is saved before the next.
- The limit of 366 days holds with `--simulate` too. A meeting or a repeat counts as the row above for it, and an empty line doesn't.
- Dates are written as 2026-04-02. The only one with no next day is 9999-12-31.
- A row is a slip entered again only if it has that slip's number, event, subject and amount. Whoever enters it has it on their device from then on, and issues any note that it calls for, dated that day.
- Anyone may take a return, even if their device hasn't heard of the order.
- At a meeting the person hears everything that the other has, and then the other hears it. So it's the person who issues any note.
- A meeting mentions its person and then its subject. Both have devices even with `--simulate`, where the meeting moves nothing but its date still counts as a day of trade.
- A month's last row can have any event. Its close comes before any row of the next day, and a month with no rows has none.
- U+00AD, U+200B, U+200E, U+200F, U+2060 and U+FEFF are ignored anywhere, before quotes and commas are read. The joiners U+200C and U+200D are kept, since Indian scripts use them.
- Then any run of white space, other than CR and LF, is one plain space. White space is Unicode's, so U+0085, U+2028 and U+2029 are spaces and not line breaks.
- Cells are then trimmed, inside their quotes too. Names and numbers are printed that way. Numbers, events and the header have to match exactly, as names do.
- A row of empty cells is skipped, however many it has, even above the header. A file with no header is refused.
- A row that has a stray or unclosed quote, has a CR or an LF anywhere inside quotes, or isn't UTF-8, is a bad row. That goes for the header and a row of empty cells too. A bad row's line is the one where it starts, counting blank lines.
- A control character in a name, such as an escape, is printed as �.
- Statements are sorted by shop name, by character code, and then by month. A day's slips are in the diary's order.
- The statements end with a total for each month. It counts each shop that has a statement for that month, even if all its goods came back.
- The Slips line counts each repeated row as entered again, and with `--simulate` adds the repeats that the faults caused.

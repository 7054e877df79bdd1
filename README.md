# rebates

Several salespeople sell to the same shop, whose monthly rebate rate rises with its purchases. Their
devices work offline, and each issues credit notes and reversals by itself. When they meet, notes
that overlap are offset, so the shop gets its rebate exactly once. This program has the rules that
each device follows, and a command that runs them on made-up trade or on a diary of real trade.

    stet build                                       # writes tmp/main
    tmp/main                                         # 4 devices, 3 shops, 30 days
    tmp/main --seed 7 --days 61 --offline 60 --crashes 40 --repeats 50
    tmp/main --slab 10000:0.5 --slab 75000:2.25      # your own thresholds and rates
    tmp/main --diary diary.csv                       # real trade and meetings
    tmp/main --diary diary.csv --simulate --loss 50  # the same trade on the simulated network
    tmp/main --diary diary.csv --min-note 100        # hold back notes for less than ₹100
    tmp/main --help

Only `--slab` may be given more than once. Each half of a slab is digits, and may go on with a point
and one or two more, so `25.000`, `1e3` and `.5` are refused.

It prints a statement for each shop and month. In this part of the default run, devices D1 and D2
both corrected the same error, and one of their notes was offset:

    2026-05-01  Credit note D1-N3               723.91  D3-N11 + D2-S7 = 57,248.57
    2026-05-01  Credit note D2-N5               723.91  D3-N11 + D2-S7 = 57,248.57
                  offset of D2-N5              -723.91
                Net                57,248.57  1,144.97
                Due at 2%                     1,144.97

The last column is a note's evidence: the note that it follows, the order and return slips that it
adds, and the purchases that they come to. The exit code is 1 if the devices fail to reconcile, 2
for a bad option or diary, and 3 if the statements can't be written. A closed pipe ends it with 141.

## A diary
A diary is a CSV file in UTF-8, as a spreadsheet saves it:

    date,person,event,subject,number,rupees
    2026-04-02,Asha,order,Gupta Stores,INV-1,30000
    2026-04-05,Ravi,return,INV-1,R-1,6000.50
    2026-04-06,Asha,meet,Ravi,,

An order's subject is its shop, a return's is the number of its order, and a meeting's is the other
person. Each person has a device. Devices are in touch only at meetings, and when they *close*, on
the day after each month's last row. They all reconcile then, even those of people who aren't
mentioned yet, and issue what's held back. Trade then goes on, note numbers carry on, and a late
return still belongs to its order's month.

**Keep one growing diary,** and not one for each month, which would start its note numbers again and
know nothing of earlier slips. **Book only a run whose last month is complete.** With the same
options, rows of later months never change a note that was printed, but more rows of the same month
can.

With `--simulate`, the simulated network takes the place of the meetings, under `--seed` and the
fault options. The devices then close only at the end, as in made-up trade, so don't book its notes.

The statements use the diary's names, and end with a total for each month. If a row is bad, no
statement is printed, and the message gives the row's line. A row has to be on one line, so no cell
can hold a line break, and a ditto mark (") is refused. A row can be dated at most 366 days after
the row above, with or without `--simulate`. That catches most mistyped years, but not next year's
typed for this one's in the last row. NOTES.md has the other rules for rows.

Anywhere in a diary, U+00AD, U+200B, U+200E, U+200F, U+2060 and U+FEFF are ignored, since nobody can
see them. Then any run of white space, other than CR and LF, is one plain space. Names and numbers
are matched and printed that way. All else has to match exactly, including case, and the joiners
U+200C and U+200D that Indian scripts use. So two names that look alike can still be two shops.

A number names one slip in the whole diary. If your invoice numbers start again each financial year,
put the year in the number, as in `2026-27/INV-1`. Otherwise a number that comes back is refused, or
if its shop and amount match too, it's taken for the old slip entered again.

## Petty notes
With `--min-note RUPEES`, a device holds back any credit note or reversal for less than that amount.
Its slips wait, and count in the purchases, until the difference for that shop's month reaches the
amount. Then one note covers them all. The option works with made-up trade, a diary and `--simulate`.
Write it as in a diary: above zero and at most 100 crore, with up to two decimals and no commas.

A shop still ends with exactly its rebate. At each close, once the devices have reconciled, the first
device issues whatever is still held back, however small. So each close can add one note for less
than the amount to a statement.

## How it works
- When a shop's credit differs from the rebate due on the slips that a device has, the device issues
  a note for the difference, unless that's less than `--min-note`.
- Two notes that follow the same note overlap. Every device picks the same one to stand. The other
  falls, with any notes that follow it, and never stands again (src/chain.stet).
- Each fallen note gets an offset, which is the same document whoever writes it, so it can't be
  doubled (src/account.stet).
- Each note in a chain has to cover a slip that the earlier ones don't, and a device follows any
  one note only once. So a finite number of slips allows only a finite number of notes.
- Devices save before they share, and read each other's journals from where they left off
  (src/device.stet). They trust each other not to lie, and their disks to keep what was saved.
- A diary's rows are all checked before any device sees one. That's where a repeated row is matched
  to its slip and a return to its order, since a device may not have heard of either
  (src/diary.stet).

## What's proved
These hold provided that the call returns and doesn't panic. The numbers are the rules in NOTES.md.
An *account* is one shop's month, a *document* is a slip, a note or an offset, and a device's
*journal* is the documents that it has saved.

**Of one device,** for any documents in any order:
- The rebate is the best rate reached, on the whole month, rounded down to a paisa. It's never
  negative, never more than the purchases, and never less for buying more (6).
- After every step, an account's notes and offsets add up to the rebate due on its slips. With
  `--min-note` they can be out by less than that amount, and are exact once the held-back note is
  issued (1).
- Adding documents to the accounts never causes a note for less than `--min-note`. The device's
  count of notes moves only when it gains a note (9). It's only tested that nothing else issues a
  petty note between closes, and that the next note takes the next number.
- Each slip of an account is either covered by one standing note or waiting, and the device's next
  note covers all that are waiting (5).
- Of an account's notes that aren't offset, no two follow the same note or cover the same slip. The
  one that stands is the earliest, then the one with more slips, then the lower-numbered device's.
  Two devices that have the same notes let the same ones stand, and offset the rest
  (3, src/agreement.stet).
- A document in an account is never altered or removed as others are added. The saved journal only
  grows, even in a crash, and a device answers its peers only from that journal (2).
- The journal, with what's still to be saved, has each document of the accounts once, and no others.
  After a crash, the accounts hold the whole journal, and nothing else but the corrections that the
  restart issued (2, 5). A slip that wasn't saved yet is lost, and has to be entered again. That
  the simulation does so is checked on every run.
- An order or a return can always be entered, unless a different one in that shop's month has its
  number (5).
- Documents that a device already holds are accepted again, and cause no new ones (4, 5).

**Of any number of devices,** in whatever order they take slips, hear from each other, issue
held-back notes, save and crash, and whatever their clocks say (src/fleet.stet):
- A device holds only slips that were entered. It holds another device's note only once that device
  has saved it, and within a shop's month, no two devices hold different notes with one number (2).
- A device never skips a record of a peer's journal. When all have saved and none has anything left
  to read, they all hold the same documents (1, 5).
- With D devices and S slips for a shop's month, a device never holds more than D + D² + … + D^S
  notes for it, each with at most one offset (4). That shows that corrections stop, but not how
  soon.

**Of a diary,** for any rows, once their cells have been read:
- A number names one slip. Every row that enters it gives the same document, with its first date,
  for the same shop's month, whoever the person is (5).
- A slip has its row's amount. An order is in its own shop and month, and a return is in its
  order's (5).
- An order's returns never come to more than the order (7).
- A row is refused exactly when its date goes back, is more than 366 days after the row above or has
  no next day, its number was used for something else, it returns more than is left of an earlier
  order or names none, or its person meets themselves.

**Of the command:**
- Every device uses the slabs and the minimum note that were read from the options.
- Statements are printed only after the closing check has found that all the devices hold the same
  documents. Once the options and any diary are accepted, the exit code is 0 if printing succeeded,
  3 if it failed, and 1 if the run didn't get that far.
- The closing check passes only if each shop's month has the purchases of the run's trade, and the
  rebate due on them as its net credit. For a diary, that trade is each of its slips, once. So no
  meeting, fault or month's close can change the credit of a run that passes (8). That's checked
  on every run, and that every run passes is only tested.
- A simulated day counts a slip as entered again only when it really enters one more. Adding a
  diary's repeated rows to that count, and printing it, are only tested.

## Where the proofs stop
- The proofs about many devices are of a Fleet, which calls the real devices and delivers any stretch
  of a saved journal. The command's simulation makes the same calls, but isn't proved to be a Fleet.
- Nothing covers a device that lies, or a disk that loses what was saved. Devices are taken to be
  honest, to share one scheme and never to be wiped.
- It isn't proved that devices do come to agree, since one could refuse another's new documents.
  That they accept them is only tested. They do refuse them if their slabs differ.
- A device trusts its caller to choose the right account for a slip, and to keep returns within
  their orders. A diary is proved to do both. For made-up trade, they're only tested.
- The claims share a few small functions with the code, which say what a document's number is and
  what it adds to the totals, such as that a return subtracts its price. Those are only tested.

## What's checked as it runs
- A restart panics if its own journal is refused, so it never carries on with a part of it. That
  this doesn't happen is only tested. The same goes for issuing a note whose number is already in
  its account.
- Before a run prints, it checks that the devices agree and that their purchases match the trade,
  whether that's made up or a diary's, and that each shop's credit is exactly the rebate due.

## What's only tested
- That devices reconcile in a few rounds, on the documents that a plain model expects. The tests try
  generated schedules with crashes and generated slabs. They also try every order of merges for some
  small cases: three devices with up to two slips each and clocks that differ, and two that take four
  slips between their merges, with clocks that jump both ways.
- The rest of the simulation: that an offline device neither asks, answers nor hears, that a crash
  can cut a save anywhere, that the network loses, delays and repeats messages, and that each fault
  strikes as often as its option says.
- That a note for less than `--min-note` is issued only at a close, and then at most once for each
  account.
- When a diary's months close, and that later months change no note that was printed (10). Generated
  diaries are grown a month at a time, and each run's notes are compared with the last one's.
- That a device numbers its notes 1, 2, 3 and so on across all its shops, with no gap or repeat (9).
- That a run without `--min-note` holds nothing back (9). That's tried on examples.
- Reading a diary's CSV, unseen characters, dates and amounts, that each line is one row or none
  (11), and the line that's given for a bad row.
- Which device a diary's row goes to and on which day, how people rank, and who hears what at a
  meeting. Generated diaries are compared with a plain model's purchases and credit, with their
  meetings, without them, and under faults.
- Reading the options, the default slabs, the monthly totals, and the printed statements, whose rows
  the tests add up again.

## Size
A diary of 10,000 slips and 1,000 meetings, among 10 people and 1,000 shops, takes about a second,
or two to three with `--simulate`. Twenty times the slips, among 10,000 shops, take about 30 seconds
and 2.4 GB, and over 100 seconds and 5 GB with `--simulate`. Each person is a device, so the times
below apply to people too. That month of 10,000 slips is no slower with `--min-note`, even if they
all wait for one shop.

Every run settles the whole diary, so time and memory grow with it. Two years of 10,000 slips a month
take about 12 seconds and 3.4 GB. Each close looks at every account so far, but that only shows over
centuries: 10,000 months of one slip each take about 3 seconds, and 30,000 take about 30. With
`--simulate`, a year with no trade after 10,000 slips adds about 6 seconds.

A month of 1,000 shops takes about a second on 10 devices. On 40 it takes about 30 seconds and
1.6 GB, since each device reads every record again from each peer. A year of 500 shops on 10 devices
takes about 20 seconds and 1 GB, since every device keeps every record and replays them all after a
crash. The sizes have no limit, and a run that's refused the memory that it needs exits with 102.

# rebates

This program works out the monthly rebates that a distributor owes its shops, and makes sure that
each is given only once. A *rebate* is a share of what a shop bought in a month, and its rate rises
with the purchases.

Several salespeople sell to the same shop, and each has a *device* that works offline. A device
records each order or return as a *slip*. When that changes the rebate, the device issues a *note*
for the difference, which is a *credit note* if the rebate went up and a *reversal* if it went down.
Two devices that are out of touch can both correct the same credit, and then their notes *overlap*.
Once the devices hear from each other, one note *stands*, and the other is canceled by an *offset*
for the same amount. Slips, notes and offsets are all *documents*.

The program runs these devices on real or made-up trade, and prints a statement for each shop and
month.

## What's proved, in short
- **It's proved** that a device's notes and offsets add up to the rebate due on the slips that it
  knows of, unless you ask it to hold small notes back. It's also proved that a saved note is never
  altered, that only one of two overlapping notes takes effect, and that notes stop when slips do.
- **It's checked on every run,** before anything is printed, that all the devices hold the same
  documents and that each shop has exactly its rebate.
- **It's only tested** that the devices always do come to agree, that your file and options are read
  correctly, that the statements are printed correctly, and that adding a month's trade leaves the
  earlier notes alone.

[The full answer](#whats-proved-and-whats-only-tested) is further down.

## An example
The main job is to settle a *diary*, which is a CSV file of orders, returns and meetings. Run this
in the project's folder:

```sh
stet build
cat > tmp/diary.csv <<'END'
date,person,event,subject,number,rupees
2026-04-02,Asha,order,Gupta Stores,INV-1,30000
2026-04-03,Ravi,order,Gupta Stores,INV-2,26000
2026-04-06,Asha,meet,Ravi,,
2026-04-09,Ravi,return,INV-1,R-1,1000
END
tmp/main --diary tmp/diary.csv
```

The last command prints this:

```text
Gupta Stores, 2026-04, in rupees
Date        Document             Purchases    Credit  Evidence
2026-04-02  Order INV-1          30,000.00
2026-04-02  Credit note Asha-N1               300.00  INV-1 = 30,000.00
2026-04-03  Order INV-2          26,000.00
2026-04-03  Credit note Ravi-N1               260.00  INV-2 = 26,000.00
              offset of Ravi-N1              -260.00
2026-04-06  Credit note Asha-N2               820.00  Asha-N1 + INV-2 = 56,000.00
2026-04-09  Return R-1           -1,000.00            against INV-1
2026-04-09  Reversal Ravi-N2                  -20.00  Asha-N2 + R-1 = 55,000.00
            Net                  55,000.00  1,100.00
            Due at 2%                       1,100.00

Total for 2026-04: 1 shop, purchases 55,000.00, credit 1,100.00
Slips: 3 taken, 0 entered again
Every device holds these same documents, and the purchases match the shops' real trade.
```

By default, a shop earns 1% once its month's purchases reach ₹25,000, 2% at ₹50,000 and 3.5% at
₹1,00,000. One rate covers the whole month, and the rebate is rounded down to a paisa.

Asha and Ravi each know of one order, so each credits 1% of it. When they meet, their notes turn out
to overlap. Asha's stands, and Ravi's is offset. The two orders together earn 2%, or ₹1,120, so
Asha's device issues the missing ₹820. The return then takes ₹20 back.

The last column is a note's *evidence*: the note that it *follows*, if any, the slips that it
*covers*, and the purchases that they all come to. Two notes overlap if they follow the same note,
or if both follow none. The one with the earlier date stands, then the one that covers more slips,
and then the one from the lower-numbered device. In a diary, that's the person who was mentioned
first. The other is offset in full, and so is any note that follows it.

## Keeping a diary
Save the diary in UTF-8, with the example's header. An order's subject is its shop, a return's is
the number of its order, and a meeting's is the other person. A return belongs to its order's month,
however late it comes.

Devices are in touch only at meetings, and when they *close*, on the day after each month's last
row. At a close they all exchange documents until they agree, even the devices of people who aren't
mentioned yet. Trade then goes on, and note numbers carry on.

**Keep one growing diary,** and not one for each month, which would start its note numbers again and
know nothing of earlier slips. **Book only a run whose last month is complete.** With the same
options, rows of later months never change a note that was printed, but more rows of the same month
can.

A number names one slip in the whole diary. If your invoice numbers start again each financial year,
put the year in the number, as in `2026-27/INV-1`. Otherwise a number that comes back is refused, or
if its shop and amount match too, it's taken for the old slip entered again.

If a row is bad, no statement is printed, and the message gives the row's line. Each row has to be
on one line, so a ditto mark (") is refused. A row can be dated at most 366 days after the row
above. NOTES.md has the finer rules.

## Options
`tmp/main --help` lists them all. Only `--slab` may be given more than once.

- `--slab 10000:0.5 --slab 75000:2.25` replaces the default rates. Each *slab* is a threshold in
  rupees and the percentage that's earned from there on.
- `--min-note 100` holds back any *petty* note, which here is one for less than ₹100. Its slips
  wait, and count in the purchases, until the difference reaches that amount, and then one note
  covers them all. At each close, the first device issues whatever is still held back, however
  small, so a shop still ends with exactly its rebate.
- With no `--diary`, the program makes up trade, and runs it on a simulated network with *faults*:
  devices go offline and crash, and messages are lost, late or repeated. Try
  `tmp/main --seed 7 --days 61 --offline 60 --crashes 40`. The devices close only at the end.
- `--simulate` runs a diary on that network, in place of its meetings. The devices then close only
  at the end too, so don't book its notes.

The exit code is 1 if the devices fail to agree on the right credit, 2 for a bad option or diary,
and 3 if the statements can't be written. It's 102 if the run is refused the memory that it needs,
and 141 if its output is a pipe that closes.

## Limits
- An offset has no date of its own. It's printed below its note, so a statement doesn't show how
  long a correction was doubled, or on which day to book the offset.
- Any name in a `meet` row becomes a person with a device, even a shop's. The credit stays right,
  but hundreds of those make a run slow: 300 took a month of 10,000 slips over a minute.
- A file that's cut short in its last amount is settled as it stands, so `30000` that's cut to `300`
  counts as ₹300, with no warning.
- The limit of 366 days catches most mistyped years, but not next year's typed for this one's in the
  last row.
- Extra spaces and some invisible characters are ignored, but all else in a name has to match
  exactly, including case. So two names that look alike can still be two shops.
- Devices are taken to be honest, to share the same slabs and `--min-note`, and never to be wiped or
  to lose what they've saved.

Every run settles the whole diary, and nothing limits its size. These times are for 10 people,
unless a row says otherwise.

| Trade | A run takes about |
|-|-|
| A month of 10,000 slips and 1,000 meetings | 1 second, or 2 to 3 with `--simulate` |
| A month of 200,000 slips for 10,000 shops | 30 seconds and 2.4 GB, or over 100 seconds and 5 GB with `--simulate` |
| Two years of 10,000 slips a month | 12 seconds and 3.4 GB |
| 30,000 months of one slip each | 8 seconds |
| A made-up month for 1,000 shops | 1 second, or 30 seconds and 1.6 GB with 40 people |
| A made-up year for 500 shops | 20 seconds and 1 GB |

## Finding your way in the code
An *account* is one shop's month. A device's *journal* is the list of the documents that it has
saved, and the other devices read that from where they left off.

| In src/ | What's there |
|-|-|
| scheme, chain, account, books, device | These are a device's rules, from the rebate up to saving and sharing. An offset is the same document whoever writes it, so it can't be doubled. |
| agreement, fleet, lineage, restraint | These prove rules about many devices. Each standing note covers a new slip, and a device follows a note only once, which is why notes stop. |
| diary_file, diary | These read a diary and check all its rows before any device sees one. |
| plan, simulation, trade, network, outcome | These set up a run, carry it out and check how it ended. |
| main, statement | These read the options and print. The tests of the whole command are in command/. |

`stet prove` checks the proofs, and `stet test --scripts` runs the tests.

## What's proved and what's only tested
A proof covers every input, provided that the call returns and doesn't *panic*, which is to stop
with an internal error. A test tries only some inputs. The numbers in brackets are the rules in
NOTES.md.

### One device
These are proved, for any documents in any order:
- The rebate is the best rate reached, on the whole month, rounded down. It's never negative, never
  more than the purchases, and never less for buying more (6).
- After every step, an account's notes and offsets add up to the rebate due on its slips. Only with
  `--min-note` can they be out, by less than that amount, until the held-back note is issued (1, 9).
- Adding documents never causes a petty note, and the device's count of notes moves only when it
  gains a note (9).
- Each slip is either covered by one standing note or waiting, and the next note covers all that are
  waiting (5).
- Of an account's notes that aren't offset, no two follow the same note or cover the same slip. Two
  devices that have the same notes let the same ones stand, ranked as above, and offset the
  rest (3).
- A document is never altered or removed as others are added. The journal only grows, even in a
  crash, and a device shares only what's in it (2).
- The journal, with what's still to be saved, has each of the device's documents once. After a
  crash, the device holds its whole journal, and nothing else but the notes and offsets that the
  restart issued (2, 5). A slip that wasn't saved yet is lost, and has to be entered again.
- A slip can always be entered, unless a different one in that account has its number. A document
  that comes again is accepted, and causes no new ones (4, 5).

It's only tested that a device numbers its notes 1, 2, 3 and so on, with no gap or repeat (9). A
device panics if its own journal is refused at a restart, or if a new note's number is already in
its account, and it's only tested that neither happens. The proofs share a few small functions with
the code, such as the one that says that a return subtracts its price, and those are only tested.

### Many devices
These are proved, in whatever order the devices take slips, hear from each other, issue held-back
notes, save and crash, and whatever their clocks say:
- A device holds only slips that were entered, and holds another's note only once that device has
  saved it. No two devices hold different notes with one number in an account (2).
- A device never skips part of another's journal. When all have saved and none has anything left to
  read, they all hold the same documents (1, 5).
- With D devices and S slips, an account never holds more than D + D² + … + D^S notes, each with at
  most one offset (4). That shows that notes stop, but not how soon.

It's only tested that devices accept each other's documents, and so do come to agree in a few
rounds. They refuse them if their slabs differ. The tests compare them with a plain model, on
generated schedules with crashes and on every order of merges for some small cases. The proofs are
about src/fleet.stet, which calls the real devices in any order. The command makes the same calls,
but isn't proved to keep to that file's rules.

### A diary
These are proved, for any rows whose cells have been read:
- Every row that enters a number gives the same slip, with its first date and its row's amount. An
  order is in its own shop and month, and a return is in its order's (5).
- An order's returns never come to more than the order (7).
- A row is refused exactly when its date goes back, is more than 366 days after the row above or has
  no next day, its number was used for something else, it returns more than is left of an earlier
  order or names none, or its person meets themselves.

These are only tested:
- The CSV is read correctly, each line is one row or none (11), and a bad row gets the right line.
- Each row goes to the right device on the right day, and the right people hear at a meeting.
- Each month closes on the right day, and later months change no note that was printed (10).

### The command
These are proved:
- Every device uses the slabs and the `--min-note` that were read from the options.
- Statements are printed only after the *closing check* has passed. It passes only if all the
  devices hold the same documents, and each account has the purchases of the run's trade and exactly
  the rebate due on them. For a diary, that trade is each of its slips, once. So on every run it's
  checked that no meeting, fault or close has changed a shop's credit (8).
- Once the options and any diary are accepted, the exit code is 0 if printing succeeded, 3 if it
  failed, and 1 if the run didn't get that far.
- A simulated day counts a slip as entered again only when it really enters one more.

These are only tested:
- Every run passes the closing check.
- A petty note is issued only at a close, and then at most once for each account.
- Made-up trade puts each slip in the right account, and keeps returns within their orders (5, 7). A
  device checks neither.
- Each fault does what it should, as often as its option says.
- The options and default slabs are read correctly, and the statements, totals and counts are
  printed correctly.

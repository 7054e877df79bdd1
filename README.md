# rebates

Several salespeople sell to the same shop, whose monthly rebate rate rises with its purchases. Their
devices work offline, and each issues credit notes and reversals by itself. When they meet, notes
that overlap are offset, so the shop gets its rebate exactly once. This program has the rules that
each device follows, and a command that runs them on a simulated network.

    stet build                                       # writes tmp/main
    tmp/main                                         # 4 devices, 3 shops, 30 days
    tmp/main --seed 7 --days 61 --offline 60 --crashes 40 --repeats 50
    tmp/main --slab 10000:0.5 --slab 75000:2.25      # your own thresholds and rates
    tmp/main --help

It prints a statement for each shop and month. In this part of the default run, devices D1 and D2
both corrected the same error, and one of their notes was offset:

    2026-05-01  Credit note D1-N3               723.91  D3-N11 + D2-S7 = 57,248.57
    2026-05-01  Credit note D2-N5               723.91  D3-N11 + D2-S7 = 57,248.57
                  offset of D2-N5              -723.91
                Net                57,248.57  1,144.97
                Due at 2%                     1,144.97

The last column is a note's evidence: the note that it follows, the order and return slips that it
adds, and the purchases that they come to. The exit code is 1 if the devices fail to reconcile, 2
for a bad option and 3 if the output can't be written.

## How it works
- When a shop's credit differs from the rebate due on the slips that a device has, the device issues
  a note for the difference.
- Two notes that follow the same note overlap. Every device picks the same one to stand. The other
  falls, with any notes that follow it, and never stands again (src/chain.stet).
- Each fallen note gets an offset, which is the same document whoever writes it, so it can't be
  doubled (src/account.stet).
- Each note in a chain has to cover a slip that the earlier ones don't, and a device follows any
  one note only once. So a finite number of slips allows only a finite number of notes.
- Devices save before they share, and read each other's journals from where they left off
  (src/device.stet). They trust each other not to lie, and their disks to keep what was saved.

## What's proved
These hold for any documents in any order, provided that the call returns and doesn't panic.
- The rebate is the best rate reached, on the whole month, rounded down to a paisa. It's never
  negative, never more than the purchases, and never less for buying more.
- After every step, in each of a device's accounts, the notes and offsets add up to exactly the
  rebate due on the slips in that account.
- Of an account's notes that aren't offset, no two follow the same note or cover the same slip.
- A document in an account is never altered or removed as others are added. A device's saved
  journal only grows, even in a crash, and a device answers its peers only from that journal.
- Documents that a device already holds are accepted again, and cause no new ones.

## What's only tested
- That devices come to hold the same documents, never refuse each other's, and all stop correcting.
  The tests try generated schedules with crashes, and every order of merges for three devices with
  a slip each.
- That the journal holds just what the accounts do, so that a restart loses nothing that was saved.
- What each kind of document adds to the totals above, such as that a return subtracts its price.
- The simulation, the options and the printed statements, whose rows the tests add up again.

Each run also checks, before it prints, that the devices agree and that their purchases match the
simulated trade.

A month of 1,000 shops on 10 devices takes about a second. A year of 500 shops takes about 20
seconds and 1 GB, since every device keeps every record and replays them all after a crash. The
sizes have no limit, and a run that doesn't fit in memory exits with 102.

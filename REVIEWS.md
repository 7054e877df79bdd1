# Reviews

## 2027-01-07: independent review

**Tried.** A separate checker reworked every printed row, note, offset and rebate for 67,000 random
command lines, with thresholds on a shop's exact total and a paisa to either side. Real devices ran
3,000 random schedules with partial batches, crashes and random clocks. Also tried: odd and extreme
options, full and closed output, large runs, each gap that README.md names, and edits that the
claims permit. No credit was wrong, and no device refused an honest peer or its own journal.

**One bug, now fixed.** `--devices 1 --shops 100 --days 400 --crashes 100` should give 400 crashes,
since the device has slips to save every day. It gave 101. Offline devices fell as far short.

**For the owner to decide,** worst first. The command can't cause the first four, but real devices
could. (The ticket for diaries has since settled 1, 2 and 4: devices are honest, share one scheme
and are never wiped. A diary's own checks rule out 3.)

1. **A wiped device that comes back under its old number.** D1 sells, D2 reads that, and D1 is
   wiped. If D2 asks now, D1 panics. If D1 first sells ₹60,000 to another shop, D2 skips that order
   and its ₹1,200 note, and both think that they're up to date. Today a replacement has to take a
   new number. Otherwise, journals need an identity, so that a peer can tell a new one.
2. **Devices with different slabs.** If D1 pays 1.5% and D2 pays 1%, a ₹30,000 order earns ₹450 on
   one and ₹300 on the other. D2 refuses D1's note every time, and so never gets anything later from
   D1, even for other shops. Today a scheme can never change. Otherwise, each month needs its own.
3. **Whoever enters a slip chooses its shop and month.** One April order of ₹30,000, entered under
   April and again under May, earns ₹300 twice. A return with no order behind it is accepted too.
   Otherwise, a slip would name its shop, and a return its order.
4. **A device that lies.** An order of ₹10,00,000 that D2 made up in D3's name earned ₹35,000.
   Stopping that takes signed documents.
5. **Corrections stop, but many devices make many.** With 4 devices a third of the notes are offset,
   with 10 about half, and with 100 it's 92% (`--devices 100 --shops 100`: 9,061 notes for 948
   slips). The worst random schedule gave 236 notes for 20 slips on 10 devices. Issuing notes only
   at a threshold and at the month's end would mean fewer, but the credit would lag in between.
6. **Many devices are slow,** since each reads every record again from each peer. A month of 1,000
   shops takes 1 second on 10 devices, and 30 seconds and 1.6 GB on 40. `--devices 1000` was stopped
   after 100 seconds. The spec says "several". Dozens would need another way to ask for news.
7. **That devices accept each other's documents is still only tested.** A slip there would stop the
   command with exit code 1, and not print a wrong statement. Proving it takes new claims about the
   order of every journal.

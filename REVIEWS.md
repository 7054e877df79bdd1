# Reviews

## 2027-01-07: independent review

**Tried.** A separate checker reworked every printed row, note, offset and rebate for 67,000 random
command lines, with thresholds on a shop's exact total and a paisa to either side. Real devices ran
3,000 random schedules with partial batches, crashes and random clocks. Also tried: odd and extreme
options, full and closed output, large runs, each gap that README.md names, and edits that the
claims permit. No credit was wrong, and no device refused an honest peer or its own journal.

**One bug, now fixed.** `--devices 1 --shops 100 --days 400 --crashes 100` should give 400 crashes,
since the device has slips to save every day. It gave 101. Offline devices fell as far short.

**For the owner to decide,** worst first. The command can't cause the first four, but real devices
could. (The ticket for diaries has since settled 1, 2 and 4: devices are honest, share one scheme
and are never wiped. A diary's own checks rule out 3.)

1. **A wiped device that comes back under its old number.** D1 sells, D2 reads that, and D1 is
   wiped. If D2 asks now, D1 panics. If D1 first sells ₹60,000 to another shop, D2 skips that order
   and its ₹1,200 note, and both think that they're up to date. Today a replacement has to take a
   new number. Otherwise, journals need an identity, so that a peer can tell a new one.
2. **Devices with different slabs.** If D1 pays 1.5% and D2 pays 1%, a ₹30,000 order earns ₹450 on
   one and ₹300 on the other. D2 refuses D1's note every time, and so never gets anything later from
   D1, even for other shops. Today a scheme can never change. Otherwise, each month needs its own.
3. **Whoever enters a slip chooses its shop and month.** One April order of ₹30,000, entered under
   April and again under May, earns ₹300 twice. A return with no order behind it is accepted too.
   Otherwise, a slip would name its shop, and a return its order.
4. **A device that lies.** An order of ₹10,00,000 that D2 made up in D3's name earned ₹35,000.
   Stopping that takes signed documents.
5. **Corrections stop, but many devices make many.** With 4 devices a third of the notes are offset,
   with 10 about half, and with 100 it's 92% (`--devices 100 --shops 100`: 9,061 notes for 948
   slips). The worst random schedule gave 236 notes for 20 slips on 10 devices. Issuing notes only
   at a threshold and at the month's end would mean fewer, but the credit would lag in between.
6. **Many devices are slow,** since each reads every record again from each peer. A month of 1,000
   shops takes 1 second on 10 devices, and 30 seconds and 1.6 GB on 40. `--devices 1000` was stopped
   after 100 seconds. The spec says "several". Dozens would need another way to ask for news.
7. **That devices accept each other's documents is still only tested.** A slip there would stop the
   command with exit code 1, and not print a wrong statement. Proving it takes new claims about the
   order of every journal.

## 2027-01-07: review of diaries and `--min-note`

**Tried.** A separate model gave the same notes as the program for 60,000 random diaries, with ties,
repeats, late returns, and amounts on a threshold or the minimum. Each also ran with `--simulate`,
beside a made-up run, and every printed row, offset and note number was checked. Without
`--min-note`, 600 runs printed what the old program did. Also tried: odd CSV, names, dates, amounts
and options, links and pipes, lost output, diaries of up to 120,000 slips, and edits that the claims
permit. No credit was wrong, no slip was lost, and nothing panicked.

**Two small bugs,** worst first. (Both have since been fixed.)

1. **One mistyped year makes `--simulate` take minutes.** This month of 10,000 orders has 2062 for
   2026 in its last row:

       awk 'BEGIN { print "date,person,event,subject,number,rupees"; for (n = 1; n <= 10000; n++)
         printf "%d-04-%02d,P%d,order,Shop %d,I%d,20000\n",
           n < 10000 ? 2026 : 2062, 1 + n / 334, n % 10, n % 997, n }' > typo.csv

   `--diary typo.csv --simulate` should take seconds, as README.md says of a diary of that size,
   since the extra years have no trade. It took 177 seconds, with no word of why. It takes about one
   with the year put right, or with `--crashes 0`.
2. **A no-break space beside a quoted cell gets the diary refused.** Put U+00A0 just before or after
   `"Das, Sons"` in `2026-04-02,Asha,order,"Das, Sons",I1,30000`. That should earn ₹300, as it does
   with a space or a tab, since NOTES.md says that cells are trimmed of no-break spaces too. It exited
   with 2, saying "an unquoted cell contains a quote" or "there's text after a cell's closing quote".

**For the owner to decide,** worst first. Items 5 to 7 of the earlier review are still open. (The
ticket for booked notes has since settled these, except for next year's `I1` in 3, and the file
that's cut short in 4.)

1. **Adding rows to a diary can change notes that were already printed.** Asha sells Gupta ₹30,000
   on 2 April, and Ravi ₹500 on 30 April. Asha-N2 is then ₹5 for Gupta, dated 1 May. Add Asha's
   ₹60,000 order for Das on 10 May and run it again: Asha-N2 is now ₹1,200 for Das, and Gupta's ₹5 is
   Asha-N3, dated 11 May. Accounts that booked the first run could book it twice. Today only one run
   of a diary is safe to book. Otherwise, a diary needs a row that records each closing day.
2. **The closing day issues petty notes** (the open question in NOTES.md). In a month of 3,000 small
   orders for 200 shops, `--min-note 100` cut the notes below ₹100 from 1,272 to 116, and not to none.
   In a year's diary, April's last ₹5 waits until the next April. Dropping those notes would follow
   the ticket, but leave the credit inexact, against the spec.
3. **Names and numbers that only look alike are different, with no warning.** Two orders of ₹20,000
   for `Gupta Stores`, one with a no-break space in the middle, give two statements with the same
   heading and no rebate. A repeated `I1` with a zero-width space after it counts twice. The other way
   round, next year's `I1` for the same shop and amount is dropped as a repeat, as README.md says.
   Otherwise, the program could warn of each.
4. **Some mistakes in what's given pass in silence.** `--diary a.csv --diary b.csv` settles b.csv
   alone. A file that's cut short in its last amount is settled on ₹300 for ₹30,000.
   `--slab 25.000:1` is a threshold of ₹25, though a diary refuses that spelling. The first and last
   could be refused. The second could only by requiring a final line break.

## 2027-01-07: second look, at how diaries are kept and run

**Tried.** 3,000 random diaries, over year ends and with names in several scripts, each ran again in
ways whose effect is known: with every row doubled, pasted after itself, with each meeting repeated
the other way round, with one shop alone, with `--min-note 0.01`, and under faults. No answer changed
that shouldn't have. Each statement had the right credit and place, listed every note below its
evidence, and never had a balance below zero once the offsets were counted. With the default faults,
the last note came at most 20 days after the last row of trade.

A dozen shapes of a 10,000-slip diary took 15 seconds at most, such as all for one shop, all on one
day, a year long, with 25 people, or under extreme faults. Also tried: odd file names, a file
replaced during a run, pipes that stall for two minutes or don't block, a limit on the output's
size, signals, and the program's own output as a diary. Files with bare CRs, UTF-16, semicolons or
a tail of zeros, and two diaries joined together, were all refused with a line number.

**No new bug.** The code hasn't changed since the last review, so its two bugs are still open.

**For the owner to decide,** worst first. The last review's items are still open too. (The ticket for
booked notes has since settled 1 and 2.)

1. **A diary for each month isn't safe, though README.md's examples use `april.csv`.** Say that
   April's has `2026-04-30,Asha,order,Gupta,I1,30000`. If Asha enters that slip again on 1 May, in
   May's diary, it earns a second ₹300 with no warning. If she takes a return against it instead,
   May's diary is refused, since it "names no earlier order". Each diary also starts again at
   Asha-N1. The last review found that one growing diary renumbers its notes, so neither way lets the
   accounts settle month by month. Otherwise, a run would have to carry on from the one before.
2. **Two ditto marks swallow the rows between them.** Typed by hand, these rows settle as one order
   of ₹30,000, with exit code 0. I2 is lost, and so are Das's order and its ₹1,200:

       2026-04-03,Asha,order,",I2,30000
       2026-04-03,Ravi,order,Das,I3,60000
       2026-04-04,Asha,order,",I4,30000

   That's valid CSV, since all that's between the quotes is one shop's name, and NOTES.md allows a
   line break in a name. The only signs are a garbled heading and the count of slips. Refusing line
   breaks in cells would catch it.
3. **An offset has no date, so a statement hides how long a correction was doubled.** Asha sells
   Gupta ₹30,000 and meets Ravi. On 4 and 5 April they each take a return of ₹6,000, and each
   reverses the ₹300. The notes issued so far then have Gupta owing ₹300, until the two meet again.
   The statement is the same whether that's on 5 April or on 30 April, so the accounts have no day to
   book the offset on. Rule 6 holds of each device, but not of all their notes before they agree.
   Otherwise, the statement could give the day on which each overlap was first found.
4. **Any name in a `meet` row becomes a person, with no warning.** Someone who logs a call on a shop
   as `2026-04-02,Asha,meet,Gupta Stores,,` gives that shop a device. The credit stays right, but with
   300 such shops a diary of 10,000 orders took 84 seconds and 2.7 GB, and not 0.2 seconds. That's the
   first review's item 6, reached with only 10 salespeople. Otherwise, the program could warn of a
   person who has a shop's name, or print how many people it found.

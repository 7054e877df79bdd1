// These tests run the real main on a simulated machine.
import system { FakeLog, FakeStdout }
import server/scenarios { CommandResult, run_command, start_command, write_file }
import ./diary { Row }
import ./model { first_uses, rebate_due, standard_slabs, statements_for }
import ./network { Traffic }
import ./outcome { Mishaps }
import ./samples { Jotting, Minimum, Rung, good_rows, header, rising_slabs, two_decimals }
import ./scheme { Rate }

fn with_tool(scene: fn()) { scenarios.run(main, autostart: false, scene) }

fn paise(word: Str) -> Int {
  word.replace(",", "").replace(".", "").to_int() else panic("{word} isn't an amount")
}

data PrintedStatement {
  title: Text = "",
  purchases: Int = 0,
  credit: Int = 0,
  note_rows: List<(Text, Text)> = [],  // The row of each note or offset, after the note's name.
}

// Reads the statements of shops whose names begin with "Shop", and expects their rows to add up.
fn read_statements(output: Str) -> List<PrintedStatement> {
  var statements = List<PrintedStatement>(), current = PrintedStatement {}
  for line in output.lines() {
    words = line.words().list()
    match words {
      ["Shop", ..] => current = PrintedStatement { title: line }
      [_, "Order" | "Return", _, amount, ..] => current.purchases += paise(amount)
      [_, "Credit", "note", name, amount, ..]
          | [_, "Reversal", name, amount, ..]
          | ["offset", "of", name, amount] => {
        current.credit += paise(amount)
        current.note_rows.push((name, words.join(" ")))
      }
      ["Net", purchases, credit] => {
        expect paise(purchases) == current.purchases and paise(credit) == current.credit
        statements.push(current)
      }
      ["Due", "at", _, amount] => expect paise(amount) == current.credit
      else => {}
    }
  }

  statements
}

// Each statement's title, purchases and net credit, found by adding up its printed rows.
fn add_up(output: Str) -> List<(Text, Int, Int)> {
  read_statements(output).map(printed => (printed.title, printed.purchases, printed.credit))
}

test "the printed rows add up to the rebate due, which no fault changes" (seed: u16)
    with scenarios {
  with_tool(() => {
    run = "--seed {seed} --start 2026-12-10"
    calm = run_command("{run} --offline 0 --crashes 0 --repeats 0 --loss 0 --delays 0")
    rough = run_command("{run} --offline 60 --crashes 60 --repeats 60 --loss 30 --delays 60")
    expect calm.exit_code == 0 and rough.exit_code == 0

    totals = add_up(rough.stdout)
    expect not totals.is_empty() and totals == add_up(calm.stdout)
    for (_, purchases, credit) in totals { expect credit == rebate_due(standard_slabs, purchases) }
  })
}

test "slabs replace the standard scheme, and can come in any order" with scenarios {
  with_tool(() => {
    totals = add_up(run_command("--slab 50000:10 --slab 0:0.25").stdout)
    expect totals.map(((_, purchases, credit)) => (purchases, credit))
      == [(43_151_89, 107_87), (57_248_57, 5_724_85), (78_398_79, 7_839_87)]
  })
}

test "any slabs give the rebate that they promise, through crashes too" (
  seed: u16,
  first: (Rung, Rate),
  others: List<(Rung, Rate)>,
) with scenarios {
  slabs = rising_slabs([first] + others).reversed()
  options = slabs.map(slab => "--slab {slab.from / 100}:{two_decimals(slab.rate)}")
  with_tool(() => {
    result = run_command("--seed {seed} --crashes 60 {options.join(" ")}")
    totals = add_up(result.stdout)
    expect result.exit_code == 0 and not totals.is_empty()
    for (_, purchases, credit) in totals { expect credit == rebate_due(slabs, purchases) }
  })
}

test "every option reaches the simulation, and the summary reports that run" with scenarios {
  outcome = simulation.run(Plan {
    seed: 9,
    devices: 5,
    source: :made_up(2),
    scheme: Scheme.standard(),
    start: time.Date { year: 2027, month: 1, day: 20 },
    closing: time.Date { year: 2027, month: 2, day: 9 },
    faults: Faults { loss: 15, delays: 25, repeats: 35 },
    offline: 45,
    crashes: 55,
  })

  Traffic { sent, lost, delayed, repeated } = outcome.traffic
  Mishaps { offline_days, crashes, crashes_in_saves, slips_entered_again } = outcome.mishaps

  with_tool(() => {
    trade = "--seed 9 --devices 5 --shops 2 --start 2027-01-20 --days 20"
    result = run_command("{trade} --loss 15 --delays 25 --repeats 35 --offline 45 --crashes 55")
    expect result.stdout.lines().last_items(4) == [
      "Slips: {outcome.visits.size} taken, {slips_entered_again} entered again",
      "Messages: {sent} sent, {lost} lost, {delayed} late, {repeated} repeated",
      "Devices: {offline_days} days offline, {crashes} crashes, {crashes_in_saves} of them during a save",
      "Every device holds these same documents, and the purchases match the shops' real trade.",
    ]
    expect add_up(result.stdout).map(((title, _, _)) => title) == [
      "Shop 1, 2027-01, in rupees",
      "Shop 1, 2027-02, in rupees",
      "Shop 2, 2027-01, in rupees",
      "Shop 2, 2027-02, in rupees",
    ]
  })
}

test "with --crashes 100, a busy device crashes every day, even if it has nobody to merge with"
    with scenarios {
  devices = each("--devices 1 --days 20", "--devices 2 --days 10 --offline 100")
  with_tool(() => {
    result = run_command("{devices} --shops 100 --crashes 100")
    expect result.exit_code == 0 and result.stdout.contains(" offline, 20 crashes")
  })
}

test "a seed repeats its run" with scenarios {
  with_tool(() => {
    expect run_command("--seed 7") == run_command("--seed 7")
    expect run_command("--seed 7") != run_command("--seed 8")
  })
}

test "an option that's out of range is refused" with scenarios {
  options = each(
    "--devices 0",
    "--shops 0",
    "--days 0",
    "--loss 101",
    "--slab 100",
    "--slab 100:2 --slab 200:1",
    "--slab 100:1 --slab 100:2",
    "--offline -1",
    "--start 2026-02-30",
    "--start 9999-12-31",
    "--days 9223372036854775807",
  )
  with_tool(() => {
    result = run_command(options)
    expect result.exit_code == 2 and result.stdout == "" and result.stderr.starts_with("rebates: ")
  })
}

test "a reader that goes away ends the tool with 141" with scenarios {
  with_tool(() => {
    process = start_command("")
    process.close_output()
    expect process.wait_for_exit(1m) == 141
  })
}

fn default_outcome() -> Outcome { simulation.run(plan_from(Options { slabs: [] })) }

test "a plan takes more devices than a list could hold, so that the run ends for lack of memory" {
  expect plan_from(Options { slabs: [], devices: 92337203685477580 }).devices == 92337203685477580
}

test "a run that didn't reconcile prints no statement, and exits with 1"
    with Stdout = FakeStdout.new(), Log = FakeLog.new() {
  var outcome = default_outcome()
  _ = outcome.visits.pop()
  expect conclude(outcome, :made_up(3)) == 1 and Stdout.out.is_empty()
  expect Log.lines == ["rebates: the purchases aren't what the shops really bought"]
}

test "output that can't be written exits with 3"
    with Stdout = FakeStdout { lost: true }, Log = FakeLog.new() {
  expect conclude(default_outcome(), :made_up(3)) == 3
  expect Log.lines is [line] and line.starts_with("rebates: the output is incomplete: ")
}

fn settle(file: Str, options: Str = "") -> CommandResult {
  write_file("diary.csv", file)
  run_command("--diary diary.csv {options}")
}

fn expect_printed(result: CommandResult, output: Str) {
  expect result == CommandResult { exit_code: 0, stdout: output }
}

fn expect_refused(result: CommandResult, reason: Str) {
  expect result.exit_code == 2 and result.stdout == "" and result.stderr.contains(reason)
}

test "a diary's meetings and repeated slips decide who issues each note" with scenarios {
  rows = """
    2026-04-02,Ravi,order,Gupta Stores,INV-1,30000
    2026-04-03,Asha,order,Gupta Stores,INV-2,20000
    2026-04-03,Meena,meet,Ravi,,
    2026-04-04,Asha,meet,Ravi,,
    2026-04-06,Meena,order,Gupta Stores,INV-2,20000.00
    2026-04-09,Asha,return,INV-1,R-1,0.01
    """
  output = """
    Gupta Stores, 2026-04, in rupees
    Date        Document              Purchases   Credit  Evidence
    2026-04-02  Order INV-1           30,000.00
    2026-04-02  Credit note Ravi-N1               300.00  INV-1 = 30,000.00
    2026-04-03  Order INV-2           20,000.00
    2026-04-04  Credit note Asha-N1               700.00  Ravi-N1 + INV-2 = 50,000.00
    2026-04-06  Credit note Meena-N1              700.00  Ravi-N1 + INV-2 = 50,000.00
                  offset of Meena-N1             -700.00
    2026-04-09  Return R-1                -0.01           against INV-1
    2026-04-09  Reversal Asha-N2                 -500.01  Asha-N1 + R-1 = 49,999.99
                Net                   49,999.99   499.99
                Due at 1%                         499.99

    Total for 2026-04: 1 shop, purchases 49,999.99, credit 499.99
    Slips: 3 taken, 1 entered again
    Every device holds these same documents, and the purchases match the shops' real trade.

    """
  with_tool(() => expect_printed(settle("{header}\n{rows}\n"), output))
}

test "late returns and repeats count in the order's month, and each month has a total"
    with scenarios {
  rows = """
    2026-04-29,Asha,order,Verma Kirana,INV-7,60000
    2026-04-30,Asha,order,Das Traders,INV-8,24999.99
    2026-05-02,Ravi,return,INV-7,R-1,15000.50
    2026-05-02,Ravi,order,Verma Kirana,INV-9,100000
    2026-05-03,Asha,order,Verma Kirana,INV-7,60000
    2026-05-03,Ravi,return,INV-7,R-1,15000.5
    """
  output = """
    Das Traders, 2026-04, in rupees
    Date        Document     Purchases  Credit  Evidence
    2026-04-30  Order INV-8  24,999.99
                Net          24,999.99    0.00
                Due at 0%                 0.00

    Verma Kirana, 2026-04, in rupees
    Date        Document              Purchases    Credit  Evidence
    2026-04-29  Order INV-7           60,000.00
    2026-04-29  Credit note Asha-N1              1,200.00  INV-7 = 60,000.00
    2026-05-02  Return R-1           -15,000.50            against INV-7
    2026-05-02  Reversal Ravi-N1                  -750.01  Asha-N1 + R-1 = 44,999.50
                Net                   44,999.50    449.99
                Due at 1%                          449.99

    Verma Kirana, 2026-05, in rupees
    Date        Document               Purchases    Credit  Evidence
    2026-05-02  Order INV-9          1,00,000.00
    2026-05-02  Credit note Ravi-N2               3,500.00  INV-9 = 1,00,000.00
                Net                  1,00,000.00  3,500.00
                Due at 3.5%                       3,500.00

    Total for 2026-04: 2 shops, purchases 69,999.49, credit 449.99
    Total for 2026-05: 1 shop, purchases 1,00,000.00, credit 3,500.00
    Slips: 4 taken, 2 entered again
    Every device holds these same documents, and the purchases match the shops' real trade.

    """
  with_tool(() => expect_printed(settle("{header}\n{rows}\n"), output))
}

test "a diary can be as a spreadsheet saves it, and follows --slab" with scenarios {
  rows = """
    2026-06-01,Imran K,meet,Bala,,
    2026-06-01, Bala ,order,"Das, Sons",B/17,10000
    ,,,,,
    2026-06-01,Imran K,order,"Das, Sons",K/4, 12000.5

    2026-06-02,Bala,return,B/17,B/18,4000
    2026-06-02,Bala,return,B/17,B/19,6000
    """
  output = """
    Das, Sons, 2026-06, in rupees
    Date        Document                Purchases  Credit  Evidence
    2026-06-01  Order B/17              10,000.00
    2026-06-01  Order K/4               12,000.50
    2026-06-01  Credit note Imran K-N1              60.00  K/4 = 12,000.50
    2026-06-01  Credit note Bala-N1                 50.00  B/17 = 10,000.00
                  offset of Bala-N1                -50.00
    2026-06-02  Return B/18             -4,000.00          against B/17
    2026-06-02  Return B/19             -6,000.00          against B/17
    2026-06-02  Reversal Bala-N2                   -50.00  Bala-N1 + B/18 = 6,000.00
                  offset of Bala-N2                 50.00
                Net                     12,000.50   60.00
                Due at 0.5%                         60.00

    Total for 2026-06: 1 shop, purchases 12,000.50, credit 60.00
    Slips: 4 taken, 0 entered again
    Every device holds these same documents, and the purchases match the shops' real trade.

    """
  file = "\u{feff}{header}\n{rows}\n".replace("\n", "\r\n")
  with_tool(() => expect_printed(settle(file, "--slab 10000:0.5 --slab 20000:2.25"), output))
}

test "a diary may have no rows" with scenarios {
  output = """
    Slips: 0 taken, 0 entered again
    Every device holds these same documents, and the purchases match the shops' real trade.

    """
  with_tool(() => expect_printed(settle("{header}\n"), output))
}

test "shops are sorted by character code, and their months and the totals by date" with scenarios {
  rows = """
    2026-12-01,Asha,order,das,1,1
    2026-12-01,Asha,order,Shop 9,2,2
    2027-01-01,Asha,order,Émile,3,4
    2027-01-01,Asha,order,Shop 9,4,8
    2027-01-01,Asha,order,Shop 10,5,16
    """
  with_tool(() => {
    lines = settle("{header}\n{rows}").stdout.lines()
    expect lines.filter(line => line.ends_with("in rupees") or line.starts_with("Total")) == [
      "Shop 10, 2027-01, in rupees",
      "Shop 9, 2026-12, in rupees",
      "Shop 9, 2027-01, in rupees",
      "das, 2026-12, in rupees",
      "Émile, 2027-01, in rupees",
      "Total for 2026-12: 2 shops, purchases 3.00, credit 0.00",
      "Total for 2027-01: 3 shops, purchases 28.00, credit 0.00",
    ]
  })
}

test "a diary with a bad row is refused at the first one" with scenarios {
  returns = """
    2026-04-02,Asha,order,Gupta Stores,INV-1,30000
    2026-04-03,Asha,return,INV-1,R-1,20000
    2026-04-03,Ravi,return,INV-1,R-1,20000

    2026-04-04,Ravi,return,INV-1,R-2,10000.01

    """
  numbers = """
    2026-04-02,Asha,order,Gupta Stores,INV-1,30000
    2026-04-03,Ravi,order,Das Traders,INV-1,30000
    2026-04-01,Ravi,meet,Ravi,,

    """
  with_tool(() => {
    expect_refused(settle("{header}\n{returns}"), "line 6 of the diary: it brings the order's")
    expect_refused(settle("{header}\n{numbers}"), "line 3 of the diary: its number was used")
    expect_refused(run_command("--diary missing.csv"), "the diary can't be read")
  })
}

test "a diary refuses the options that it would ignore, even at their defaults" with scenarios {
  file = "{header}\n2026-04-02,Asha,order,Gupta Stores,INV-1,30000\n"
  with_tool(() => {
    for option in ["--devices 4", "--shops 3", "--start 2026-04-01", "--days 30"] {
      expect_refused(settle(file, option), "--diary can't go with --devices")
      expect_refused(settle(file, "--simulate {option}"), "--diary can't go with --devices")
    }

    for option in [
      "--seed 1", "--offline 30", "--crashes 10", "--repeats 15", "--loss 0", "--delays 20",
    ] {
      expect_refused(settle(file, option), "--seed or a fault option")
      expect settle(file, "--simulate {option}").exit_code == 0
    }

    expect_refused(run_command("--simulate"), "--simulate needs --diary")
  })
}

test "an option that's left out has the default that the help gives" with scenarios {
  trade = "--seed 1 --devices 4 --shops 3 --start 2026-04-01 --days 30"
  faults = "--offline 30 --crashes 10 --repeats 15 --loss 10 --delays 20"
  with_tool(() => { expect run_command("") == run_command("{trade} {faults}") })
}

test "a simulated diary runs from its first date to its last" with scenarios {
  rows = """
    2026-04-01,Asha,order,Gupta Stores,INV-1,25000
    2026-04-03,Asha,order,Gupta Stores,INV-1,25000
    2026-04-05,Asha,return,INV-1,R-1,25000
    """
  output = """
    Gupta Stores, 2026-04, in rupees
    Date        Document              Purchases   Credit  Evidence
    2026-04-01  Order INV-1           25,000.00
    2026-04-01  Credit note Asha-N1               250.00  INV-1 = 25,000.00
    2026-04-05  Return R-1           -25,000.00           against INV-1
    2026-04-05  Reversal Asha-N2                 -250.00  Asha-N1 + R-1 = 0.00
                Net                        0.00     0.00
                Due at 0%                           0.00

    Total for 2026-04: 1 shop, purchases 0.00, credit 0.00
    Slips: 2 taken, 1 entered again
    Messages: 0 sent, 0 lost, 0 late, 0 repeated
    Devices: 5 days offline, 0 crashes, 0 of them during a save
    Every device holds these same documents, and the purchases match the shops' real trade.

    """
  with_tool(
    () => expect_printed(
      settle("{header}\n{rows}\n", "--simulate --offline 100 --crashes 0 --repeats 0"),
      output,
    )
  )
}

test "a simulated diary's meetings are checked, and count for its people and dates" with scenarios {
  options = "--simulate --offline 100 --crashes 100"
  with_tool(() => {
    meetings = "2026-04-01,Asha,meet,Ravi,,\n2026-04-10,Asha,meet,Meena,,"
    expect settle("{header}\n{meetings}", options).stdout.contains("30 days offline, 30 crashes")
    expect settle(header, options).stdout.contains("0 days offline, 0 crashes")
    expect_refused(settle("{header}\n2026-04-01,Asha,meet,Asha,,", options), "line 2")
  })
}

test "the seed and each fault option reach a simulated diary" with scenarios {
  file = "{header}\n2026-04-01,Asha,order,Das,A,30000\n2026-05-30,Ravi,order,Das,A,30000"
  option =
    each("--seed 2", "--offline 70", "--crashes 70", "--repeats 70", "--loss 70", "--delays 70")
  with_tool(() => {
    changed = settle(file, "--simulate {option}")
    expect changed.exit_code == 0 and changed != settle(file, "--simulate")
  })
}

fn file_of(rows: [Row]) -> Text {
  var file = "{header}\n"
  for row in rows {
    rest = match row.event {
      :slip(slip) => {
        event = if slip.kind is :order { "order" } else { "return" }
        "{event},{slip.subject},{slip.number},{two_decimals(slip.price)}"
      }
      :meet(other) => "meet,{other},,"
    }

    file.add("{row.date},{row.person},{rest}\n")
  }

  file
}

// A meeting stays only if the rows around it would otherwise be more than 366 days apart.
fn without_meetings(rows: [Row]) -> List<Row> {
  var kept = List<Row>()
  for at, row in rows {
    is_bridge = kept.last() is some(above)
      and rows.get(at + 1) is some(below)
      and time.days_between(above.date, below.date) > 366
    if row.event is :slip(_) or is_bridge { kept.push(row) }
  }

  kept
}

test "each slip of a diary counts once, and no meeting or fault changes a shop's credit" (
  pages: [List<Jotting>; 6],
  seed: u16,
  chances: [Percent; 5],
  minimum: Minimum,
) with scenarios {
  rows = good_rows(pages)
  slip_rows = rows.filter(row => row.event is :slip(_))
  taken = first_uses(rows).size
  [offline, crashes, repeats, loss, delays] = chances
  faults =
    "--offline {offline} --crashes {crashes} --repeats {repeats} --loss {loss} --delays {delays}"
  with_tool(() => {
    met = settle(file_of(rows))
    expect met.stdout.contains("Slips: {taken} taken, {slip_rows.size - taken} entered again")

    unmet = settle(file_of(without_meetings(rows)))
    rough = settle(file_of(rows), "--simulate --seed {seed} {faults}")
    min_note = "--min-note {two_decimals(minimum.price)}"
    held = settle(file_of(rows), min_note)
    held_rough = settle(file_of(rows), "--simulate --seed {seed} {faults} {min_note}")
    for result in [met, unmet, rough, held, held_rough] {
      expect result.exit_code == 0 and add_up(result.stdout) == statements_for(rows, standard_slabs)
    }
  })
}

test "a petty note waits, and one for exactly --min-note covers all the waiting slips"
    with scenarios {
  rows = """
    2026-04-01,Asha,order,Gupta Stores,INV-1,30000
    2026-04-03,Asha,order,Gupta Stores,INV-2,4000
    2026-04-05,Asha,order,Gupta Stores,INV-3,5999.99
    2026-04-07,Asha,order,Gupta Stores,INV-4,0.01
    """
  output = """
    Gupta Stores, 2026-04, in rupees
    Date        Document             Purchases  Credit  Evidence
    2026-04-01  Order INV-1          30,000.00
    2026-04-01  Credit note Asha-N1             300.00  INV-1 = 30,000.00
    2026-04-03  Order INV-2           4,000.00
    2026-04-05  Order INV-3           5,999.99
    2026-04-07  Order INV-4               0.01
    2026-04-07  Credit note Asha-N2             100.00  Asha-N1 + INV-2 + INV-3 + INV-4 = 40,000.00
                Net                  40,000.00  400.00
                Due at 1%                       400.00

    Total for 2026-04: 1 shop, purchases 40,000.00, credit 400.00
    Slips: 4 taken, 0 entered again
    Every device holds these same documents, and the purchases match the shops' real trade.

    """
  with_tool(() => expect_printed(settle("{header}\n{rows}\n", "--min-note 100"), output))
}

test "a petty reversal waits too, and a slip that changes nothing needs no note" with scenarios {
  rows = """
    2026-04-01,Asha,order,Verma Kirana,INV-1,56000
    2026-04-02,Asha,return,INV-1,R-1,2000
    2026-04-03,Asha,return,INV-1,R-2,3000
    2026-04-04,Asha,return,INV-1,R-3,1000
    2026-04-05,Asha,return,INV-1,R-4,1
    2026-04-06,Asha,order,Verma Kirana,INV-2,700
    2026-04-07,Asha,return,INV-2,R-5,700
    2026-04-08,Asha,order,Verma Kirana,INV-3,0.50
    """
  output = """
    Verma Kirana, 2026-04, in rupees
    Date        Document             Purchases    Credit  Evidence
    2026-04-01  Order INV-1          56,000.00
    2026-04-01  Credit note Asha-N1             1,120.00  INV-1 = 56,000.00
    2026-04-02  Return R-1           -2,000.00            against INV-1
    2026-04-03  Return R-2           -3,000.00            against INV-1
    2026-04-03  Reversal Asha-N2                 -100.00  Asha-N1 + R-1 + R-2 = 51,000.00
    2026-04-04  Return R-3           -1,000.00            against INV-1
    2026-04-05  Return R-4               -1.00            against INV-1
    2026-04-05  Reversal Asha-N3                 -520.01  Asha-N2 + R-3 + R-4 = 49,999.00
    2026-04-06  Order INV-2             700.00
    2026-04-06  Credit note Asha-N4               513.99  Asha-N3 + INV-2 = 50,699.00
    2026-04-07  Return R-5             -700.00            against INV-2
    2026-04-07  Reversal Asha-N5                 -513.99  Asha-N4 + R-5 = 49,999.00
    2026-04-08  Order INV-3               0.50
                Net                  49,999.50    499.99
                Due at 1%                         499.99

    Total for 2026-04: 1 shop, purchases 49,999.50, credit 499.99
    Slips: 8 taken, 0 entered again
    Every device holds these same documents, and the purchases match the shops' real trade.

    """
  with_tool(() => expect_printed(settle("{header}\n{rows}\n", "--min-note 100"), output))
}

test "each shop waits by itself, and its waiting slips are shared at meetings" with scenarios {
  rows = """
    2026-04-01,Asha,order,Gupta Stores,INV-1,25000
    2026-04-01,Asha,order,Das Traders,INV-2,26000
    2026-04-02,Ravi,meet,Asha,,
    2026-04-03,Asha,order,Gupta Stores,INV-3,6000
    2026-04-03,Asha,order,Das Traders,INV-4,6000
    2026-04-04,Ravi,order,Gupta Stores,INV-5,5000
    2026-04-05,Ravi,meet,Asha,,
    2026-04-06,Ravi,order,Das Traders,INV-6,4000
    2026-04-07,Asha,meet,Ravi,,
    """
  output = """
    Das Traders, 2026-04, in rupees
    Date        Document             Purchases  Credit  Evidence
    2026-04-01  Order INV-2          26,000.00
    2026-04-01  Credit note Asha-N2             260.00  INV-2 = 26,000.00
    2026-04-03  Order INV-4           6,000.00
    2026-04-06  Order INV-6           4,000.00
    2026-04-06  Credit note Ravi-N2             100.00  Asha-N2 + INV-4 + INV-6 = 36,000.00
                Net                  36,000.00  360.00
                Due at 1%                       360.00

    Gupta Stores, 2026-04, in rupees
    Date        Document             Purchases  Credit  Evidence
    2026-04-01  Order INV-1          25,000.00
    2026-04-01  Credit note Asha-N1             250.00  INV-1 = 25,000.00
    2026-04-03  Order INV-3           6,000.00
    2026-04-04  Order INV-5           5,000.00
    2026-04-05  Credit note Ravi-N1             110.00  Asha-N1 + INV-5 + INV-3 = 36,000.00
                Net                  36,000.00  360.00
                Due at 1%                       360.00

    Total for 2026-04: 2 shops, purchases 72,000.00, credit 720.00
    Slips: 6 taken, 0 entered again
    Every device holds these same documents, and the purchases match the shops' real trade.

    """
  with_tool(() => expect_printed(settle("{header}\n{rows}\n", "--min-note 100"), output))
}

test "the note that makes up the difference after an offset can be held back" with scenarios {
  rows = """
    2026-06-01,Asha,order,Gupta Stores,INV-1,12000
    2026-06-02,Asha,order,Gupta Stores,INV-2,18000
    2026-06-03,Ravi,order,Gupta Stores,INV-1,12000
    2026-06-03,Ravi,order,Gupta Stores,INV-3,4000
    2026-06-04,Ravi,meet,Asha,,
    2026-06-05,Ravi,order,Gupta Stores,INV-4,11100
    2026-06-06,Asha,meet,Ravi,,
    """
  output = """
    Gupta Stores, 2026-06, in rupees
    Date        Document             Purchases  Credit  Evidence
    2026-06-01  Order INV-1          12,000.00
    2026-06-02  Order INV-2          18,000.00
    2026-06-02  Credit note Asha-N1             150.00  INV-1 + INV-2 = 30,000.00
    2026-06-03  Order INV-3           4,000.00
    2026-06-03  Credit note Ravi-N1              80.00  INV-1 + INV-3 = 16,000.00
                  offset of Ravi-N1             -80.00
    2026-06-05  Order INV-4          11,100.00
    2026-06-05  Credit note Ravi-N2              75.50  Asha-N1 + INV-3 + INV-4 = 45,100.00
                Net                  45,100.00  225.50
                Due at 0.5%                     225.50

    Total for 2026-06: 1 shop, purchases 45,100.00, credit 225.50
    Slips: 4 taken, 1 entered again
    Every device holds these same documents, and the purchases match the shops' real trade.

    """
  with_tool(
    () => expect_printed(settle("{header}\n{rows}\n", "--slab 10000:0.5 --min-note 75.5"), output)
  )
}

test "made-up trade follows --min-note" with scenarios {
  output = """
    Shop 1, 2026-04, in rupees
    Date        Document           Purchases  Credit  Evidence
    2026-04-01  Order D1-S1        17,961.38
    2026-04-07  Order D1-S2        17,947.32
    2026-04-07  Credit note D1-N1             359.08  D1-S1 + D1-S2 = 35,908.70
    2026-04-08  Order D1-S3         6,090.81
    2026-04-14  Order D1-S4         2,768.41
    2026-04-20  Order D1-S5         4,694.58
    2026-04-20  Credit note D1-N2             135.54  D1-N1 + D1-S3 + D1-S4 + D1-S5 = 49,462.50
                Net                49,462.50  494.62
                Due at 1%                     494.62

    Slips: 5 taken, 0 entered again
    Messages: 0 sent, 0 lost, 0 late, 0 repeated
    Devices: 0 days offline, 0 crashes, 0 of them during a save
    Every device holds these same documents, and the purchases match the shops' real trade.

    """
  options = "--seed 2 --devices 1 --shops 1 --days 20 --crashes 0 --offline 0 --repeats 0"
  with_tool(() => expect_printed(run_command("{options} --min-note 100"), output))
}

test "a note that's still waiting is issued on the closing day" with scenarios {
  rows = """
    2026-04-01,Asha,order,Gupta Stores,INV-1,30000
    2026-04-03,Ravi,order,Gupta Stores,INV-2,4000
    """
  output = """
    Gupta Stores, 2026-04, in rupees
    Date        Document             Purchases  Credit  Evidence
    2026-04-01  Order INV-1          30,000.00
    2026-04-01  Credit note Asha-N1             300.00  INV-1 = 30,000.00
    2026-04-03  Order INV-2           4,000.00
    2026-04-04  Credit note Asha-N2              40.00  Asha-N1 + INV-2 = 34,000.00
                Net                  34,000.00  340.00
                Due at 1%                       340.00

    Total for 2026-04: 1 shop, purchases 34,000.00, credit 340.00
    Slips: 2 taken, 0 entered again
    Every device holds these same documents, and the purchases match the shops' real trade.

    """
  with_tool(() => expect_printed(settle("{header}\n{rows}\n", "--min-note 100"), output))
}

test "a simulated diary follows --min-note" with scenarios {
  file = "{header}\n2026-04-01,Asha,order,Das,A,30000"
  with_tool(() => {
    expect settle(file, "--simulate --min-note 300").stdout.contains("2026-04-01  Credit note")
    expect settle(file, "--simulate --min-note 300.01").stdout.contains("2026-04-02  Credit note")
  })
}

test "a close with no petty note to issue sends no extra messages" with scenarios {
  with_tool(() => {
    result = run_command("")
    expect result.stdout.contains("Messages: 493 sent, 23 lost, 52 late, 41 repeated")
    expect run_command("--min-note 0.01") == result
  })
}

test "--min-note is written like a diary's rupees" with scenarios {
  with_tool(() => {
    for amount in ["0.01", "75.5", "1000000000.00"] {
      expect run_command("--min-note {amount}").exit_code == 0
    }

    for amount in [
      "", "0", "0.00", "-5", "+5", ".5", "5.", "1e3", "1,000", "1.500", "99.999", "1000000000.01",
    ] {
      expect_refused(run_command("--min-note {amount}"), "--min-note")
      expect_refused(settle("{header}\n", "--min-note {amount}"), "--min-note")
    }

    expect run_command("--help").stdout.contains("--min-note RUPEES")
  })
}

test "a minimum note reads back as it's written" (least: MinNote) {
  expect MinNote.read("{least}") == least
}

test "April's last note keeps its number and date when May's rows are added" with scenarios {
  rows = """
    2026-04-02,Asha,order,Gupta,I1,30000
    2026-04-30,Ravi,order,Gupta,I2,500
    2026-05-10,Asha,order,Das,I3,60000
    """
  output = """
    Das, 2026-05, in rupees
    Date        Document             Purchases    Credit  Evidence
    2026-05-10  Order I3             60,000.00
    2026-05-10  Credit note Asha-N3             1,200.00  I3 = 60,000.00
                Net                  60,000.00  1,200.00
                Due at 2%                       1,200.00

    Gupta, 2026-04, in rupees
    Date        Document             Purchases  Credit  Evidence
    2026-04-02  Order I1             30,000.00
    2026-04-02  Credit note Asha-N1             300.00  I1 = 30,000.00
    2026-04-30  Order I2                500.00
    2026-05-01  Credit note Asha-N2               5.00  Asha-N1 + I2 = 30,500.00
                Net                  30,500.00  305.00
                Due at 1%                       305.00

    Total for 2026-04: 1 shop, purchases 30,500.00, credit 305.00
    Total for 2026-05: 1 shop, purchases 60,000.00, credit 1,200.00
    Slips: 3 taken, 0 entered again
    Every device holds these same documents, and the purchases match the shops' real trade.

    """
  with_tool(() => expect_printed(settle("{header}\n{rows}\n"), output))
}

test "each month's close issues what's held back, and reaches people who aren't mentioned yet"
    with scenarios {
  rows = """
    2026-04-02,Asha,order,Gupta,I1,30000
    2026-04-03,Ravi,order,Gupta,I2,26000
    2026-04-27,Asha,order,Das,I3,25000
    2026-04-28,Asha,order,Das,I4,1000
    2026-05-01,Meena,return,I2,R1,7000
    2026-05-02,Ravi,order,Das,I3,25000
    2026-05-31,Ravi,return,I4,R2,400
    2026-06-01,Ravi,order,Das,I5,50000
    """
  output = """
    Das, 2026-04, in rupees
    Date        Document             Purchases  Credit  Evidence
    2026-04-27  Order I3             25,000.00
    2026-04-27  Credit note Asha-N2             250.00  I3 = 25,000.00
    2026-04-28  Order I4              1,000.00
    2026-04-29  Credit note Asha-N4              10.00  Asha-N2 + I4 = 26,000.00
    2026-05-31  Return R2              -400.00          against I4
    2026-06-01  Reversal Asha-N5                 -4.00  Asha-N4 + R2 = 25,600.00
                Net                  25,600.00  256.00
                Due at 1%                       256.00

    Das, 2026-06, in rupees
    Date        Document             Purchases    Credit  Evidence
    2026-06-01  Order I5             50,000.00
    2026-06-01  Credit note Ravi-N2             1,000.00  I5 = 50,000.00
                Net                  50,000.00  1,000.00
                Due at 2%                       1,000.00

    Gupta, 2026-04, in rupees
    Date        Document             Purchases   Credit  Evidence
    2026-04-02  Order I1             30,000.00
    2026-04-02  Credit note Asha-N1              300.00  I1 = 30,000.00
    2026-04-03  Order I2             26,000.00
    2026-04-03  Credit note Ravi-N1              260.00  I2 = 26,000.00
                  offset of Ravi-N1             -260.00
    2026-04-29  Credit note Asha-N3              820.00  Asha-N1 + I2 = 56,000.00
    2026-05-01  Return R1            -7,000.00           against I2
    2026-05-01  Reversal Meena-N1               -630.00  Asha-N3 + R1 = 49,000.00
                Net                  49,000.00   490.00
                Due at 1%                        490.00

    Total for 2026-04: 2 shops, purchases 74,600.00, credit 746.00
    Total for 2026-06: 1 shop, purchases 50,000.00, credit 1,000.00
    Slips: 7 taken, 1 entered again
    Every device holds these same documents, and the purchases match the shops' real trade.

    """
  with_tool(() => expect_printed(settle("{header}\n{rows}\n", "--min-note 100"), output))
}

// What's printed of each note, by its name: its statement's title, its row, and any offset's row.
fn printed_notes(result: CommandResult) -> Map<Text, List<Text>> {
  expect result.exit_code == 0

  var notes = Map<Text, List<Text>>()
  for printed in read_statements(result.stdout) {
    for (name, row) in printed.note_rows { notes.get_or_insert(name, [printed.title]).push(row) }
  }

  notes
}

test "rows of later months never alter, renumber, offset or remove a note that was printed" (
  pages: [List<Jotting>; 6],
  minimum: Minimum,
) with scenarios {
  rows = good_rows(pages)
  options = "--min-note {two_decimals(minimum.price)}"
  with_tool(() => {
    var diary = List<Row>(), booked = Map<Text, List<Text>>()
    for _, month in rows.group_by(row => row.date.year_month()) {
      diary.extend(month)
      notes = printed_notes(settle(file_of(diary), options))
      for name, printed in booked { expect notes.get(name) == printed }
      booked = notes
    }
  })
}

test "ditto marks don't swallow the rows between them" with scenarios {
  rows = """
    2026-04-02,Asha,order,Gupta,I1,30000
    2026-04-03,Asha,order,",I2,30000
    2026-04-03,Ravi,order,Das,I3,60000
    2026-04-04,Asha,order,",I4,30000
    """
  with_tool(() => expect_refused(settle("{header}\n{rows}\n"), "line 3 of the diary"))
}

test "characters that nobody can see don't split a shop or double a slip" with scenarios {
  rows = """
    2026-04-02,Asha,order,Gupta Stores,I1,20000
    \u{200e}2026-04-03,Asha\u{2060},order,Gupta\u{a0}Stores,I2,20000
    2026-04-04,Ravi,order,Gupta \u{200b}\tStores,I1\u{200b},20000
    2026-04-05,Ravi,order,\u{a0}"Das,  Sons"\u{a0},I3,30000
    2026-04-06,Ravi,order,gupta stores,I4,20000
    """
  output = """
    Das, Sons, 2026-04, in rupees
    Date        Document             Purchases  Credit  Evidence
    2026-04-05  Order I3             30,000.00
    2026-04-05  Credit note Ravi-N1             300.00  I3 = 30,000.00
                Net                  30,000.00  300.00
                Due at 1%                       300.00

    Gupta Stores, 2026-04, in rupees
    Date        Document             Purchases  Credit  Evidence
    2026-04-02  Order I1             20,000.00
    2026-04-03  Order I2             20,000.00
    2026-04-03  Credit note Asha-N1             400.00  I1 + I2 = 40,000.00
                Net                  40,000.00  400.00
                Due at 1%                       400.00

    gupta stores, 2026-04, in rupees
    Date        Document   Purchases  Credit  Evidence
    2026-04-06  Order I4   20,000.00
                Net        20,000.00    0.00
                Due at 0%               0.00

    Total for 2026-04: 3 shops, purchases 90,000.00, credit 700.00
    Slips: 4 taken, 1 entered again
    Every device holds these same documents, and the purchases match the shops' real trade.

    """
  with_tool(() => expect_printed(settle("{header}\n{rows}\n"), output))
}

test "a row can come 366 days after the row above, but no later" with scenarios {
  rows = """
    2026-04-30,Asha,order,Gupta,I1,30000
    2027-05-01,Asha,return,I1,R1,100
    2028-05-02,Ravi,order,Gupta,I2,20000
    """
  options = each("", "--simulate")
  with_tool(() => expect_refused(settle("{header}\n{rows}\n", options), "line 4 of the diary"))
}

test "a meeting counts as the row above for the limit of 366 days" with scenarios {
  first = "{header}\n2026-04-26,Asha,order,Gupta,I1,50000"
  last = "2027-05-11,Asha,order,Das,I2,0.01"
  with_tool(() => {
    expect settle("{first}\n2027-04-21,Asha,meet,Ravi,,\n{last}").exit_code == 0
    expect_refused(settle("{first}\n{last}"), "line 3 of the diary: its date is more than 366 days")
  })
}

test "a second diary is refused, and isn't settled in place of the first" with scenarios {
  with_tool(() => {
    write_file("a.csv", "{header}\n2026-04-02,Asha,order,Gupta,I1,30000\n")
    write_file("b.csv", "{header}\n2026-05-10,Asha,order,Das,I3,60000\n")
    expect_refused(run_command("--diary a.csv --diary b.csv"), "--diary")
  })
}

test "any option but --slab is refused by name if it's given twice, even with the same value"
    with scenarios {
  with_tool(() => {
    for option in [
      "--seed 1", "--devices 4", "--shops 3", "--start 2026-04-01", "--days 30", "--min-note 100",
      "--offline 30", "--crashes 10", "--repeats 15", "--loss 10", "--delays 20",
    ] {
      twice = "{option} --slab 0:1 {option.replace(" ", "=")}"
      expect_refused(run_command(twice), "{option.cut(' ').0} was given twice")
    }

    for file in [header, "{header}\n2026-04-02,Asha,order,Gupta,I1,30000\n"] {
      expect_refused(settle(file, "--simulate --simulate"), "--simulate was given twice")
    }
  })
}

test "a slab that's spelled as no diary's amount could be is refused" with scenarios {
  slab = each("25.000:1", "1e3:1", "25000:.5")
  file = "{header}\n2026-04-02,Asha,order,Gupta,I1,30000\n"
  with_tool(() => expect_refused(settle(file, "--slab {slab}"), "--slab"))
}

test "a close's petty notes are numbered as the device first heard of each shop, even at a year's end"
    with scenarios {
  rows = """
    2026-12-20,Asha,order,Verma,I1,30000
    2026-12-21,Asha,order,Das,I2,26000
    2026-12-22,Asha,order,Das,I3,700
    2026-12-23,Asha,order,Verma,I4,900
    2026-12-31,Ravi,meet,Meena,,
    2027-02-10,Meena,return,I3,R1,300
    2027-02-11,Ravi,order,Das,I5,25000
    """
  output = """
    Das, 2026-12, in rupees
    Date        Document             Purchases  Credit  Evidence
    2026-12-21  Order I2             26,000.00
    2026-12-21  Credit note Asha-N2             260.00  I2 = 26,000.00
    2026-12-22  Order I3                700.00
    2027-01-01  Credit note Asha-N4               7.00  Asha-N2 + I3 = 26,700.00
    2027-02-10  Return R1              -300.00          against I3
    2027-02-12  Reversal Asha-N5                 -3.00  Asha-N4 + R1 = 26,400.00
                Net                  26,400.00  264.00
                Due at 1%                       264.00

    Das, 2027-02, in rupees
    Date        Document             Purchases  Credit  Evidence
    2027-02-11  Order I5             25,000.00
    2027-02-11  Credit note Ravi-N1             250.00  I5 = 25,000.00
                Net                  25,000.00  250.00
                Due at 1%                       250.00

    Verma, 2026-12, in rupees
    Date        Document             Purchases  Credit  Evidence
    2026-12-20  Order I1             30,000.00
    2026-12-20  Credit note Asha-N1             300.00  I1 = 30,000.00
    2026-12-23  Order I4                900.00
    2027-01-01  Credit note Asha-N3               9.00  Asha-N1 + I4 = 30,900.00
                Net                  30,900.00  309.00
                Due at 1%                       309.00

    Total for 2026-12: 2 shops, purchases 57,300.00, credit 573.00
    Total for 2027-02: 1 shop, purchases 25,000.00, credit 250.00
    Slips: 6 taken, 0 entered again
    Every device holds these same documents, and the purchases match the shops' real trade.

    """
  with_tool(() => expect_printed(settle("{header}\n{rows}\n", "--min-note 100"), output))
}

test "a slab can be 0% or 100%, and an order can be for 100 crore" with scenarios {
  rows = """
    2026-04-01,Asha,order,Das,I1,999.99
    2026-04-02,Asha,order,Gupta,I2,1000000000
    2026-04-03,Ravi,return,I2,R1,0.01
    """
  output = """
    Das, 2026-04, in rupees
    Date        Document   Purchases  Credit  Evidence
    2026-04-01  Order I1      999.99
                Net           999.99    0.00
                Due at 0%               0.00

    Gupta, 2026-04, in rupees
    Date        Document                     Purchases             Credit  Evidence
    2026-04-02  Order I2             1,00,00,00,000.00
    2026-04-02  Credit note Asha-N1                     1,00,00,00,000.00  I2 = 1,00,00,00,000.00
    2026-04-03  Return R1                        -0.01                     against I2
    2026-04-04  Reversal Asha-N2                                    -0.01  Asha-N1 + R1 = 99,99,99,999.99
                Net                    99,99,99,999.99    99,99,99,999.99
                Due at 100%                               99,99,99,999.99

    Total for 2026-04: 2 shops, purchases 1,00,00,00,999.98, credit 99,99,99,999.99
    Slips: 3 taken, 0 entered again
    Every device holds these same documents, and the purchases match the shops' real trade.

    """
  with_tool(
    () => expect_printed(settle("{header}\n{rows}\n", "--slab 1000:100 --slab 0:0"), output)
  )
}

test "a joiner makes another shop, though the two names look alike" with scenarios {
  rows = """
    2026-04-01,Asha,order,लक्ष्मी,I1,20000
    2026-04-02,Asha,order,लक्\u{200d}ष्मी,I2,20000
    2026-04-03,Asha,order,लक्ष्मी\u{200b},I3,5000
    """
  output = """
    लक्ष्मी, 2026-04, in rupees
    Date        Document             Purchases  Credit  Evidence
    2026-04-01  Order I1             20,000.00
    2026-04-03  Order I3              5,000.00
    2026-04-03  Credit note Asha-N1             250.00  I1 + I3 = 25,000.00
                Net                  25,000.00  250.00
                Due at 1%                       250.00

    लक्\u{200d}ष्मी, 2026-04, in rupees
    Date        Document   Purchases  Credit  Evidence
    2026-04-02  Order I2   20,000.00
                Net        20,000.00    0.00
                Due at 0%               0.00

    Total for 2026-04: 2 shops, purchases 45,000.00, credit 250.00
    Slips: 3 taken, 0 entered again
    Every device holds these same documents, and the purchases match the shops' real trade.

    """
  with_tool(() => expect_printed(settle("{header}\n{rows}\n"), output))
}

test "a simulated diary closes only after its last month, and its meetings move nothing"
    with scenarios {
  rows = """
    2026-04-29,Asha,order,Gupta,I1,30000
    2026-04-30,Ravi,order,Gupta,I2,500
    2026-05-02,Ravi,meet,Asha,,
    2026-05-03,Ravi,order,Das,I3,60000
    """
  output = """
    Das, 2026-05, in rupees
    Date        Document             Purchases    Credit  Evidence
    2026-05-03  Order I3             60,000.00
    2026-05-03  Credit note Ravi-N1             1,200.00  I3 = 60,000.00
                Net                  60,000.00  1,200.00
                Due at 2%                       1,200.00

    Gupta, 2026-04, in rupees
    Date        Document             Purchases  Credit  Evidence
    2026-04-29  Order I1             30,000.00
    2026-04-29  Credit note Asha-N1             300.00  I1 = 30,000.00
    2026-04-30  Order I2                500.00
    2026-05-04  Credit note Asha-N2               5.00  Asha-N1 + I2 = 30,500.00
                Net                  30,500.00  305.00
                Due at 1%                       305.00

    Total for 2026-04: 1 shop, purchases 30,500.00, credit 305.00
    Total for 2026-05: 1 shop, purchases 60,000.00, credit 1,200.00
    Slips: 3 taken, 0 entered again
    Messages: 16 sent, 0 lost, 0 late, 0 repeated
    Devices: 10 days offline, 0 crashes, 0 of them during a save
    Every device holds these same documents, and the purchases match the shops' real trade.

    """
  options = "--simulate --offline 100 --crashes 0 --repeats 0 --min-note 100"
  with_tool(() => expect_printed(settle("{header}\n{rows}\n", options), output))
}

test "a seed gives the same statements and counts, through every kind of fault" with scenarios {
  output = """
    Shop 1, 2026-04, in rupees
    Date        Document            Purchases   Credit  Evidence
    2026-04-20  Order D3-S1         23,346.51
    2026-04-24  Order D3-S2         12,768.56
    2026-04-24  Credit note D2-N1               361.15  D3-S1 + D3-S2 = 36,115.07
    2026-04-24  Credit note D3-N1               361.15  D3-S1 + D3-S2 = 36,115.07
                  offset of D3-N1              -361.15
    2026-04-26  Order D2-S1         16,994.91
    2026-04-26  Credit note D2-N2               701.04  D2-N1 + D2-S1 = 53,109.98
    2026-04-27  Return D3-S3       -16,854.20
    2026-04-27  Credit note D1-N1               701.04  D2-N1 + D2-S1 = 53,109.98
                  offset of D1-N1              -701.04
    2026-04-27  Reversal D3-N2                 -699.64  D2-N2 + D3-S3 = 36,255.78
    2026-04-28  Reversal D1-N2                 -699.64  D2-N2 + D3-S3 = 36,255.78
                  offset of D1-N2               699.64
                Net                 36,255.78   362.55
                Due at 1%                       362.55

    Shop 1, 2026-05, in rupees
    Date        Document       Purchases  Credit  Evidence
    2026-05-01  Order D1-S1    23,458.61
    2026-05-02  Return D2-S2  -23,291.39
    2026-05-03  Order D2-S3    19,346.93
                Net            19,514.15    0.00
                Due at 0%                   0.00

    Slips: 7 taken, 3 entered again
    Messages: 325 sent, 55 lost, 45 late, 49 repeated
    Devices: 28 days offline, 44 crashes, 8 of them during a save
    Every device holds these same documents, and the purchases match the shops' real trade.

    """
  trade = "--seed 8 --devices 3 --shops 1 --start 2026-04-10 --days 25"
  faults = "--offline 50 --crashes 40 --repeats 30 --loss 20 --delays 30"
  with_tool(() => expect_printed(run_command("{trade} {faults}"), output))
}

test "9999-12-31 is refused for having no next day, even when it's also too distant"
    with scenarios {
  rows = "2026-04-02,Asha,order,Gupta,I1,30000\n9999-12-31,Asha,order,Gupta,I2,500"
  reason = "line 3 of the diary: its date leaves no day to reconcile on"
  with_tool(() => expect_refused(settle("{header}\n{rows}\n"), reason))
}

test "a bare CR inside quotes is refused as a line break" with scenarios {
  rows = "2026-04-02,Asha,order,Gupta,I1,30000\n\n2026-04-03,Asha,order,\"Das\rSons\",I2,500"
  reason = "line 4 of the diary: a cell can't hold a line break"
  with_tool(() => expect_refused(settle("{header}\n{rows}\n"), reason))
}

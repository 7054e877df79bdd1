// What's printed for a diary, with its meetings or on the simulated network.
import time
import server/scenarios
import ../diary { Row }
import ../main { with_tool }
import ../model { first_uses, standard_slabs, statements_for }
import ../network { Percent }
import ../samples { Jotting, Minimum, good_rows, header, two_decimals }
import ./helpers { add_up, expect_printed, expect_refused, file_of, settle }

test "a diary's meetings and repeated slips decide who issues each note" with scenarios {
  rows = """
    2026-04-02,Ravi,order,Gupta Stores,INV-1,30000
    2026-04-03,Asha,order,Gupta Stores,INV-2,20000
    2026-04-03,Meena,meet,Ravi,,
    2026-04-04,Asha,meet,Ravi,,
    2026-04-06,Meena,order,Gupta Stores,INV-2,20000.00
    2026-04-09,Asha,return,INV-1,R-1,0.01
    """
  output = """
    Gupta Stores, 2026-04, in rupees
    Date        Document              Purchases   Credit  Evidence
    2026-04-02  Order INV-1           30,000.00
    2026-04-02  Credit note Ravi-N1               300.00  INV-1 = 30,000.00
    2026-04-03  Order INV-2           20,000.00
    2026-04-04  Credit note Asha-N1               700.00  Ravi-N1 + INV-2 = 50,000.00
    2026-04-06  Credit note Meena-N1              700.00  Ravi-N1 + INV-2 = 50,000.00
                  offset of Meena-N1             -700.00
    2026-04-09  Return R-1                -0.01           against INV-1
    2026-04-09  Reversal Asha-N2                 -500.01  Asha-N1 + R-1 = 49,999.99
                Net                   49,999.99   499.99
                Due at 1%                         499.99

    Total for 2026-04: 1 shop, purchases 49,999.99, credit 499.99
    Slips: 3 taken, 1 entered again
    Every device holds these same documents, and the purchases match the shops' real trade.

    """
  with_tool(() => expect_printed(settle("{header}\n{rows}\n"), output))
}

test "late returns and repeats count in the order's month, and each month has a total"
    with scenarios {
  rows = """
    2026-04-29,Asha,order,Verma Kirana,INV-7,60000
    2026-04-30,Asha,order,Das Traders,INV-8,24999.99
    2026-05-02,Ravi,return,INV-7,R-1,15000.50
    2026-05-02,Ravi,order,Verma Kirana,INV-9,100000
    2026-05-03,Asha,order,Verma Kirana,INV-7,60000
    2026-05-03,Ravi,return,INV-7,R-1,15000.5
    """
  output = """
    Das Traders, 2026-04, in rupees
    Date        Document     Purchases  Credit  Evidence
    2026-04-30  Order INV-8  24,999.99
                Net          24,999.99    0.00
                Due at 0%                 0.00

    Verma Kirana, 2026-04, in rupees
    Date        Document              Purchases    Credit  Evidence
    2026-04-29  Order INV-7           60,000.00
    2026-04-29  Credit note Asha-N1              1,200.00  INV-7 = 60,000.00
    2026-05-02  Return R-1           -15,000.50            against INV-7
    2026-05-02  Reversal Ravi-N1                  -750.01  Asha-N1 + R-1 = 44,999.50
                Net                   44,999.50    449.99
                Due at 1%                          449.99

    Verma Kirana, 2026-05, in rupees
    Date        Document               Purchases    Credit  Evidence
    2026-05-02  Order INV-9          1,00,000.00
    2026-05-02  Credit note Ravi-N2               3,500.00  INV-9 = 1,00,000.00
                Net                  1,00,000.00  3,500.00
                Due at 3.5%                       3,500.00

    Total for 2026-04: 2 shops, purchases 69,999.49, credit 449.99
    Total for 2026-05: 1 shop, purchases 1,00,000.00, credit 3,500.00
    Slips: 4 taken, 2 entered again
    Every device holds these same documents, and the purchases match the shops' real trade.

    """
  with_tool(() => expect_printed(settle("{header}\n{rows}\n"), output))
}

test "a diary may have no rows" with scenarios {
  output = """
    Slips: 0 taken, 0 entered again
    Every device holds these same documents, and the purchases match the shops' real trade.

    """
  with_tool(() => expect_printed(settle("{header}\n"), output))
}

test "shops are sorted by character code, and their months and the totals by date" with scenarios {
  rows = """
    2026-12-01,Asha,order,das,1,1
    2026-12-01,Asha,order,Shop 9,2,2
    2027-01-01,Asha,order,Émile,3,4
    2027-01-01,Asha,order,Shop 9,4,8
    2027-01-01,Asha,order,Shop 10,5,16
    """
  with_tool(() => {
    lines = settle("{header}\n{rows}").stdout.lines()
    expect lines.filter(line => line.ends_with("in rupees") or line.starts_with("Total")) == [
      "Shop 10, 2027-01, in rupees",
      "Shop 9, 2026-12, in rupees",
      "Shop 9, 2027-01, in rupees",
      "das, 2026-12, in rupees",
      "Émile, 2027-01, in rupees",
      "Total for 2026-12: 2 shops, purchases 3.00, credit 0.00",
      "Total for 2027-01: 3 shops, purchases 28.00, credit 0.00",
    ]
  })
}

test "a simulated diary runs from its first date to its last" with scenarios {
  rows = """
    2026-04-01,Asha,order,Gupta Stores,INV-1,25000
    2026-04-03,Asha,order,Gupta Stores,INV-1,25000
    2026-04-05,Asha,return,INV-1,R-1,25000
    """
  output = """
    Gupta Stores, 2026-04, in rupees
    Date        Document              Purchases   Credit  Evidence
    2026-04-01  Order INV-1           25,000.00
    2026-04-01  Credit note Asha-N1               250.00  INV-1 = 25,000.00
    2026-04-05  Return R-1           -25,000.00           against INV-1
    2026-04-05  Reversal Asha-N2                 -250.00  Asha-N1 + R-1 = 0.00
                Net                        0.00     0.00
                Due at 0%                           0.00

    Total for 2026-04: 1 shop, purchases 0.00, credit 0.00
    Slips: 2 taken, 1 entered again
    Messages: 0 sent, 0 lost, 0 late, 0 repeated
    Devices: 5 days offline, 0 crashes, 0 of them during a save
    Every device holds these same documents, and the purchases match the shops' real trade.

    """
  with_tool(
    () => expect_printed(
      settle("{header}\n{rows}\n", "--simulate --offline 100 --crashes 0 --repeats 0"),
      output,
    )
  )
}

test "a simulated diary's meetings are checked, and count for its people and dates" with scenarios {
  options = "--simulate --offline 100 --crashes 100"
  with_tool(() => {
    meetings = "2026-04-01,Asha,meet,Ravi,,\n2026-04-10,Asha,meet,Meena,,"
    expect settle("{header}\n{meetings}", options).stdout.contains("30 days offline, 30 crashes")
    expect settle(header, options).stdout.contains("0 days offline, 0 crashes")
    expect_refused(settle("{header}\n2026-04-01,Asha,meet,Asha,,", options), "line 2")
  })
}

test "the seed and each fault option reach a simulated diary" with scenarios {
  file = "{header}\n2026-04-01,Asha,order,Das,A,30000\n2026-05-30,Ravi,order,Das,A,30000"
  option =
    each("--seed 2", "--offline 70", "--crashes 70", "--repeats 70", "--loss 70", "--delays 70")
  with_tool(() => {
    changed = settle(file, "--simulate {option}")
    expect changed.exit_code == 0 and changed != settle(file, "--simulate")
  })
}

// A meeting stays only if the rows around it would otherwise be more than 366 days apart.
fn without_meetings(rows: [Row]) -> List<Row> {
  var kept = List<Row>()
  for at, row in rows {
    is_bridge = kept.last() is some(above)
      and rows.get(at + 1) is some(below)
      and time.days_between(above.date, below.date) > 366
    if row.event is :slip(_) or is_bridge { kept.push(row) }
  }

  kept
}

test "each slip of a diary counts once, and no meeting or fault changes a shop's credit" (
  pages: [List<Jotting>; 6],
  seed: u16,
  chances: [Percent; 5],
  minimum: Minimum,
) with scenarios {
  rows = good_rows(pages)
  slip_rows = rows.filter(row => row.event is :slip(_))
  taken = first_uses(rows).size
  [offline, crashes, repeats, loss, delays] = chances
  faults =
    "--offline {offline} --crashes {crashes} --repeats {repeats} --loss {loss} --delays {delays}"
  with_tool(() => {
    met = settle(file_of(rows))
    expect met.stdout.contains("Slips: {taken} taken, {slip_rows.size - taken} entered again")

    unmet = settle(file_of(without_meetings(rows)))
    rough = settle(file_of(rows), "--simulate --seed {seed} {faults}")
    min_note = "--min-note {two_decimals(minimum.price)}"
    held = settle(file_of(rows), min_note)
    held_rough = settle(file_of(rows), "--simulate --seed {seed} {faults} {min_note}")
    for result in [met, unmet, rough, held, held_rough] {
      expect result.exit_code == 0 and add_up(result.stdout) == statements_for(rows, standard_slabs)
    }
  })
}

const readme: [u8] = embed "../../README.md"

fn readme_between(start: Str, end: Str) -> Text {
  text = readme.utf8() else panic("README.md is UTF-8")
  rest = text.cut_text(start).1 else panic("README.md has its example")
  rest.cut_text(end).0
}

test "the example in README.md prints what it shows" with scenarios {
  file = readme_between("<<'END'\n", "END\n")
  with_tool(() => expect_printed(settle(file), readme_between("```text\n", "```")))
}

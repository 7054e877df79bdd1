// When the devices close, what they issue then, and that later months leave it alone.
import server/scenarios { run_command }
import ../diary { Row }
import ../main { with_tool }
import ../samples { Jotting, Minimum, good_rows, header, two_decimals }
import ./helpers { expect_printed, file_of, printed_notes, settle }

test "a note that's still waiting is issued on the closing day" with scenarios {
  rows = """
    2026-04-01,Asha,order,Gupta Stores,INV-1,30000
    2026-04-03,Ravi,order,Gupta Stores,INV-2,4000
    """
  output = """
    Gupta Stores, 2026-04, in rupees
    Date        Document             Purchases  Credit  Evidence
    2026-04-01  Order INV-1          30,000.00
    2026-04-01  Credit note Asha-N1             300.00  INV-1 = 30,000.00
    2026-04-03  Order INV-2           4,000.00
    2026-04-04  Credit note Asha-N2              40.00  Asha-N1 + INV-2 = 34,000.00
                Net                  34,000.00  340.00
                Due at 1%                       340.00

    Total for 2026-04: 1 shop, purchases 34,000.00, credit 340.00
    Slips: 2 taken, 0 entered again
    Every device holds these same documents, and the purchases match the shops' real trade.

    """
  with_tool(() => expect_printed(settle("{header}\n{rows}\n", "--min-note 100"), output))
}

test "a close with no petty note to issue sends no extra messages" with scenarios {
  with_tool(() => {
    result = run_command("")
    expect result.stdout.contains("Messages: 493 sent, 23 lost, 52 late, 41 repeated")
    expect run_command("--min-note 0.01") == result
  })
}

test "a close's petty notes are numbered as the device first heard of each shop, even at a year's end"
    with scenarios {
  rows = """
    2026-12-20,Asha,order,Verma,I1,30000
    2026-12-21,Asha,order,Das,I2,26000
    2026-12-22,Asha,order,Das,I3,700
    2026-12-23,Asha,order,Verma,I4,900
    2026-12-31,Ravi,meet,Meena,,
    2027-02-10,Meena,return,I3,R1,300
    2027-02-11,Ravi,order,Das,I5,25000
    """
  output = """
    Das, 2026-12, in rupees
    Date        Document             Purchases  Credit  Evidence
    2026-12-21  Order I2             26,000.00
    2026-12-21  Credit note Asha-N2             260.00  I2 = 26,000.00
    2026-12-22  Order I3                700.00
    2027-01-01  Credit note Asha-N4               7.00  Asha-N2 + I3 = 26,700.00
    2027-02-10  Return R1              -300.00          against I3
    2027-02-12  Reversal Asha-N5                 -3.00  Asha-N4 + R1 = 26,400.00
                Net                  26,400.00  264.00
                Due at 1%                       264.00

    Das, 2027-02, in rupees
    Date        Document             Purchases  Credit  Evidence
    2027-02-11  Order I5             25,000.00
    2027-02-11  Credit note Ravi-N1             250.00  I5 = 25,000.00
                Net                  25,000.00  250.00
                Due at 1%                       250.00

    Verma, 2026-12, in rupees
    Date        Document             Purchases  Credit  Evidence
    2026-12-20  Order I1             30,000.00
    2026-12-20  Credit note Asha-N1             300.00  I1 = 30,000.00
    2026-12-23  Order I4                900.00
    2027-01-01  Credit note Asha-N3               9.00  Asha-N1 + I4 = 30,900.00
                Net                  30,900.00  309.00
                Due at 1%                       309.00

    Total for 2026-12: 2 shops, purchases 57,300.00, credit 573.00
    Total for 2027-02: 1 shop, purchases 25,000.00, credit 250.00
    Slips: 6 taken, 0 entered again
    Every device holds these same documents, and the purchases match the shops' real trade.

    """
  with_tool(() => expect_printed(settle("{header}\n{rows}\n", "--min-note 100"), output))
}

test "each month's close issues what's held back, and reaches people who aren't mentioned yet"
    with scenarios {
  rows = """
    2026-04-02,Asha,order,Gupta,I1,30000
    2026-04-03,Ravi,order,Gupta,I2,26000
    2026-04-27,Asha,order,Das,I3,25000
    2026-04-28,Asha,order,Das,I4,1000
    2026-05-01,Meena,return,I2,R1,7000
    2026-05-02,Ravi,order,Das,I3,25000
    2026-05-31,Ravi,return,I4,R2,400
    2026-06-01,Ravi,order,Das,I5,50000
    """
  output = """
    Das, 2026-04, in rupees
    Date        Document             Purchases  Credit  Evidence
    2026-04-27  Order I3             25,000.00
    2026-04-27  Credit note Asha-N2             250.00  I3 = 25,000.00
    2026-04-28  Order I4              1,000.00
    2026-04-29  Credit note Asha-N4              10.00  Asha-N2 + I4 = 26,000.00
    2026-05-31  Return R2              -400.00          against I4
    2026-06-01  Reversal Asha-N5                 -4.00  Asha-N4 + R2 = 25,600.00
                Net                  25,600.00  256.00
                Due at 1%                       256.00

    Das, 2026-06, in rupees
    Date        Document             Purchases    Credit  Evidence
    2026-06-01  Order I5             50,000.00
    2026-06-01  Credit note Ravi-N2             1,000.00  I5 = 50,000.00
                Net                  50,000.00  1,000.00
                Due at 2%                       1,000.00

    Gupta, 2026-04, in rupees
    Date        Document             Purchases   Credit  Evidence
    2026-04-02  Order I1             30,000.00
    2026-04-02  Credit note Asha-N1              300.00  I1 = 30,000.00
    2026-04-03  Order I2             26,000.00
    2026-04-03  Credit note Ravi-N1              260.00  I2 = 26,000.00
                  offset of Ravi-N1             -260.00
    2026-04-29  Credit note Asha-N3              820.00  Asha-N1 + I2 = 56,000.00
    2026-05-01  Return R1            -7,000.00           against I2
    2026-05-01  Reversal Meena-N1               -630.00  Asha-N3 + R1 = 49,000.00
                Net                  49,000.00   490.00
                Due at 1%                        490.00

    Total for 2026-04: 2 shops, purchases 74,600.00, credit 746.00
    Total for 2026-06: 1 shop, purchases 50,000.00, credit 1,000.00
    Slips: 7 taken, 1 entered again
    Every device holds these same documents, and the purchases match the shops' real trade.

    """
  with_tool(() => expect_printed(settle("{header}\n{rows}\n", "--min-note 100"), output))
}

test "a simulated diary closes only after its last month, and its meetings move nothing"
    with scenarios {
  rows = """
    2026-04-29,Asha,order,Gupta,I1,30000
    2026-04-30,Ravi,order,Gupta,I2,500
    2026-05-02,Ravi,meet,Asha,,
    2026-05-03,Ravi,order,Das,I3,60000
    """
  output = """
    Das, 2026-05, in rupees
    Date        Document             Purchases    Credit  Evidence
    2026-05-03  Order I3             60,000.00
    2026-05-03  Credit note Ravi-N1             1,200.00  I3 = 60,000.00
                Net                  60,000.00  1,200.00
                Due at 2%                       1,200.00

    Gupta, 2026-04, in rupees
    Date        Document             Purchases  Credit  Evidence
    2026-04-29  Order I1             30,000.00
    2026-04-29  Credit note Asha-N1             300.00  I1 = 30,000.00
    2026-04-30  Order I2                500.00
    2026-05-04  Credit note Asha-N2               5.00  Asha-N1 + I2 = 30,500.00
                Net                  30,500.00  305.00
                Due at 1%                       305.00

    Total for 2026-04: 1 shop, purchases 30,500.00, credit 305.00
    Total for 2026-05: 1 shop, purchases 60,000.00, credit 1,200.00
    Slips: 3 taken, 0 entered again
    Messages: 16 sent, 0 lost, 0 late, 0 repeated
    Devices: 10 days offline, 0 crashes, 0 of them during a save
    Every device holds these same documents, and the purchases match the shops' real trade.

    """
  options = "--simulate --offline 100 --crashes 0 --repeats 0 --min-note 100"
  with_tool(() => expect_printed(settle("{header}\n{rows}\n", options), output))
}

test "April's last note keeps its number and date when May's rows are added" with scenarios {
  rows = """
    2026-04-02,Asha,order,Gupta,I1,30000
    2026-04-30,Ravi,order,Gupta,I2,500
    2026-05-10,Asha,order,Das,I3,60000
    """
  output = """
    Das, 2026-05, in rupees
    Date        Document             Purchases    Credit  Evidence
    2026-05-10  Order I3             60,000.00
    2026-05-10  Credit note Asha-N3             1,200.00  I3 = 60,000.00
                Net                  60,000.00  1,200.00
                Due at 2%                       1,200.00

    Gupta, 2026-04, in rupees
    Date        Document             Purchases  Credit  Evidence
    2026-04-02  Order I1             30,000.00
    2026-04-02  Credit note Asha-N1             300.00  I1 = 30,000.00
    2026-04-30  Order I2                500.00
    2026-05-01  Credit note Asha-N2               5.00  Asha-N1 + I2 = 30,500.00
                Net                  30,500.00  305.00
                Due at 1%                       305.00

    Total for 2026-04: 1 shop, purchases 30,500.00, credit 305.00
    Total for 2026-05: 1 shop, purchases 60,000.00, credit 1,200.00
    Slips: 3 taken, 0 entered again
    Every device holds these same documents, and the purchases match the shops' real trade.

    """
  with_tool(() => expect_printed(settle("{header}\n{rows}\n"), output))
}

test "rows of later months never alter, renumber, offset or remove a note that was printed" (
  pages: [List<Jotting>; 6],
  minimum: Minimum,
) with scenarios {
  rows = good_rows(pages)
  options = "--min-note {two_decimals(minimum.price)}"
  with_tool(() => {
    var diary = List<Row>(), booked = Map<Text, List<Text>>()
    for _, month in rows.group_by(row => row.date.year_month()) {
      diary.extend(month)
      notes = printed_notes(settle(file_of(diary), options))
      for name, printed in booked { expect notes.get(name) == printed }
      booked = notes
    }
  })
}

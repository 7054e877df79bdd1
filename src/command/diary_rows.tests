// How a diary's rows are read, and which are refused.
import server/scenarios { run_command }
import ../main { with_tool }
import ../samples { header }
import ./helpers { expect_printed, expect_refused, settle }

test "a diary can be as a spreadsheet saves it, and follows --slab" with scenarios {
  rows = """
    2026-06-01,Imran K,meet,Bala,,
    2026-06-01, Bala ,order,"Das, Sons",B/17,10000
    ,,,,,
    2026-06-01,Imran K,order,"Das, Sons",K/4, 12000.5

    2026-06-02,Bala,return,B/17,B/18,4000
    2026-06-02,Bala,return,B/17,B/19,6000
    """
  output = """
    Das, Sons, 2026-06, in rupees
    Date        Document                Purchases  Credit  Evidence
    2026-06-01  Order B/17              10,000.00
    2026-06-01  Order K/4               12,000.50
    2026-06-01  Credit note Imran K-N1              60.00  K/4 = 12,000.50
    2026-06-01  Credit note Bala-N1                 50.00  B/17 = 10,000.00
                  offset of Bala-N1                -50.00
    2026-06-02  Return B/18             -4,000.00          against B/17
    2026-06-02  Return B/19             -6,000.00          against B/17
    2026-06-02  Reversal Bala-N2                   -50.00  Bala-N1 + B/18 = 6,000.00
                  offset of Bala-N2                 50.00
                Net                     12,000.50   60.00
                Due at 0.5%                         60.00

    Total for 2026-06: 1 shop, purchases 12,000.50, credit 60.00
    Slips: 4 taken, 0 entered again
    Every device holds these same documents, and the purchases match the shops' real trade.

    """
  file = "\u{feff}{header}\n{rows}\n".replace("\n", "\r\n")
  with_tool(() => expect_printed(settle(file, "--slab 10000:0.5 --slab 20000:2.25"), output))
}

test "characters that nobody can see don't split a shop or double a slip" with scenarios {
  rows = """
    2026-04-02,Asha,order,Gupta Stores,I1,20000
    \u{200e}2026-04-03,Asha\u{2060},order,Gupta\u{a0}Stores,I2,20000
    2026-04-04,Ravi,order,Gupta \u{200b}\tStores,I1\u{200b},20000
    2026-04-05,Ravi,order,\u{a0}"Das,  Sons"\u{a0},I3,30000
    2026-04-06,Ravi,order,gupta stores,I4,20000
    """
  output = """
    Das, Sons, 2026-04, in rupees
    Date        Document             Purchases  Credit  Evidence
    2026-04-05  Order I3             30,000.00
    2026-04-05  Credit note Ravi-N1             300.00  I3 = 30,000.00
                Net                  30,000.00  300.00
                Due at 1%                       300.00

    Gupta Stores, 2026-04, in rupees
    Date        Document             Purchases  Credit  Evidence
    2026-04-02  Order I1             20,000.00
    2026-04-03  Order I2             20,000.00
    2026-04-03  Credit note Asha-N1             400.00  I1 + I2 = 40,000.00
                Net                  40,000.00  400.00
                Due at 1%                       400.00

    gupta stores, 2026-04, in rupees
    Date        Document   Purchases  Credit  Evidence
    2026-04-06  Order I4   20,000.00
                Net        20,000.00    0.00
                Due at 0%               0.00

    Total for 2026-04: 3 shops, purchases 90,000.00, credit 700.00
    Slips: 4 taken, 1 entered again
    Every device holds these same documents, and the purchases match the shops' real trade.

    """
  with_tool(() => expect_printed(settle("{header}\n{rows}\n"), output))
}

test "a joiner makes another shop, though the two names look alike" with scenarios {
  rows = """
    2026-04-01,Asha,order,लक्ष्मी,I1,20000
    2026-04-02,Asha,order,लक्\u{200d}ष्मी,I2,20000
    2026-04-03,Asha,order,लक्ष्मी\u{200b},I3,5000
    """
  output = """
    लक्ष्मी, 2026-04, in rupees
    Date        Document             Purchases  Credit  Evidence
    2026-04-01  Order I1             20,000.00
    2026-04-03  Order I3              5,000.00
    2026-04-03  Credit note Asha-N1             250.00  I1 + I3 = 25,000.00
                Net                  25,000.00  250.00
                Due at 1%                       250.00

    लक्\u{200d}ष्मी, 2026-04, in rupees
    Date        Document   Purchases  Credit  Evidence
    2026-04-02  Order I2   20,000.00
                Net        20,000.00    0.00
                Due at 0%               0.00

    Total for 2026-04: 2 shops, purchases 45,000.00, credit 250.00
    Slips: 3 taken, 0 entered again
    Every device holds these same documents, and the purchases match the shops' real trade.

    """
  with_tool(() => expect_printed(settle("{header}\n{rows}\n"), output))
}

test "a diary with a bad row is refused at the first one" with scenarios {
  returns = """
    2026-04-02,Asha,order,Gupta Stores,INV-1,30000
    2026-04-03,Asha,return,INV-1,R-1,20000
    2026-04-03,Ravi,return,INV-1,R-1,20000

    2026-04-04,Ravi,return,INV-1,R-2,10000.01

    """
  numbers = """
    2026-04-02,Asha,order,Gupta Stores,INV-1,30000
    2026-04-03,Ravi,order,Das Traders,INV-1,30000
    2026-04-01,Ravi,meet,Ravi,,

    """
  with_tool(() => {
    expect_refused(settle("{header}\n{returns}"), "line 6 of the diary: it brings the order's")
    expect_refused(settle("{header}\n{numbers}"), "line 3 of the diary: its number was used")
    expect_refused(run_command("--diary missing.csv"), "the diary can't be read")
  })
}

test "ditto marks don't swallow the rows between them" with scenarios {
  rows = """
    2026-04-02,Asha,order,Gupta,I1,30000
    2026-04-03,Asha,order,",I2,30000
    2026-04-03,Ravi,order,Das,I3,60000
    2026-04-04,Asha,order,",I4,30000
    """
  with_tool(() => expect_refused(settle("{header}\n{rows}\n"), "line 3 of the diary"))
}

test "a bare CR inside quotes is refused as a line break" with scenarios {
  rows = "2026-04-02,Asha,order,Gupta,I1,30000\n\n2026-04-03,Asha,order,\"Das\rSons\",I2,500"
  reason = "line 4 of the diary: a cell can't hold a line break"
  with_tool(() => expect_refused(settle("{header}\n{rows}\n"), reason))
}

test "a row can come 366 days after the row above, but no later" with scenarios {
  rows = """
    2026-04-30,Asha,order,Gupta,I1,30000
    2027-05-01,Asha,return,I1,R1,100
    2028-05-02,Ravi,order,Gupta,I2,20000
    """
  options = each("", "--simulate")
  with_tool(() => expect_refused(settle("{header}\n{rows}\n", options), "line 4 of the diary"))
}

test "a meeting counts as the row above for the limit of 366 days" with scenarios {
  first = "{header}\n2026-04-26,Asha,order,Gupta,I1,50000"
  last = "2027-05-11,Asha,order,Das,I2,0.01"
  with_tool(() => {
    expect settle("{first}\n2027-04-21,Asha,meet,Ravi,,\n{last}").exit_code == 0
    expect_refused(settle("{first}\n{last}"), "line 3 of the diary: its date is more than 366 days")
  })
}

test "9999-12-31 is refused for having no next day, even when it's also too distant"
    with scenarios {
  rows = "2026-04-02,Asha,order,Gupta,I1,30000\n9999-12-31,Asha,order,Gupta,I2,500"
  reason = "line 3 of the diary: its date leaves no day to reconcile on"
  with_tool(() => expect_refused(settle("{header}\n{rows}\n"), reason))
}

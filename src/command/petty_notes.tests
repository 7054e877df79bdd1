// The notes that --min-note holds back between closes.
import server/scenarios { run_command }
import ../main { with_tool }
import ../samples { header }
import ./helpers { expect_printed, settle }

test "a petty note waits, and one for exactly --min-note covers all the waiting slips"
    with scenarios {
  rows = """
    2026-04-01,Asha,order,Gupta Stores,INV-1,30000
    2026-04-03,Asha,order,Gupta Stores,INV-2,4000
    2026-04-05,Asha,order,Gupta Stores,INV-3,5999.99
    2026-04-07,Asha,order,Gupta Stores,INV-4,0.01
    """
  output = """
    Gupta Stores, 2026-04, in rupees
    Date        Document             Purchases  Credit  Evidence
    2026-04-01  Order INV-1          30,000.00
    2026-04-01  Credit note Asha-N1             300.00  INV-1 = 30,000.00
    2026-04-03  Order INV-2           4,000.00
    2026-04-05  Order INV-3           5,999.99
    2026-04-07  Order INV-4               0.01
    2026-04-07  Credit note Asha-N2             100.00  Asha-N1 + INV-2 + INV-3 + INV-4 = 40,000.00
                Net                  40,000.00  400.00
                Due at 1%                       400.00

    Total for 2026-04: 1 shop, purchases 40,000.00, credit 400.00
    Slips: 4 taken, 0 entered again
    Every device holds these same documents, and the purchases match the shops' real trade.

    """
  with_tool(() => expect_printed(settle("{header}\n{rows}\n", "--min-note 100"), output))
}

test "a petty reversal waits too, and a slip that changes nothing needs no note" with scenarios {
  rows = """
    2026-04-01,Asha,order,Verma Kirana,INV-1,56000
    2026-04-02,Asha,return,INV-1,R-1,2000
    2026-04-03,Asha,return,INV-1,R-2,3000
    2026-04-04,Asha,return,INV-1,R-3,1000
    2026-04-05,Asha,return,INV-1,R-4,1
    2026-04-06,Asha,order,Verma Kirana,INV-2,700
    2026-04-07,Asha,return,INV-2,R-5,700
    2026-04-08,Asha,order,Verma Kirana,INV-3,0.50
    """
  output = """
    Verma Kirana, 2026-04, in rupees
    Date        Document             Purchases    Credit  Evidence
    2026-04-01  Order INV-1          56,000.00
    2026-04-01  Credit note Asha-N1             1,120.00  INV-1 = 56,000.00
    2026-04-02  Return R-1           -2,000.00            against INV-1
    2026-04-03  Return R-2           -3,000.00            against INV-1
    2026-04-03  Reversal Asha-N2                 -100.00  Asha-N1 + R-1 + R-2 = 51,000.00
    2026-04-04  Return R-3           -1,000.00            against INV-1
    2026-04-05  Return R-4               -1.00            against INV-1
    2026-04-05  Reversal Asha-N3                 -520.01  Asha-N2 + R-3 + R-4 = 49,999.00
    2026-04-06  Order INV-2             700.00
    2026-04-06  Credit note Asha-N4               513.99  Asha-N3 + INV-2 = 50,699.00
    2026-04-07  Return R-5             -700.00            against INV-2
    2026-04-07  Reversal Asha-N5                 -513.99  Asha-N4 + R-5 = 49,999.00
    2026-04-08  Order INV-3               0.50
                Net                  49,999.50    499.99
                Due at 1%                         499.99

    Total for 2026-04: 1 shop, purchases 49,999.50, credit 499.99
    Slips: 8 taken, 0 entered again
    Every device holds these same documents, and the purchases match the shops' real trade.

    """
  with_tool(() => expect_printed(settle("{header}\n{rows}\n", "--min-note 100"), output))
}

test "each shop waits by itself, and its waiting slips are shared at meetings" with scenarios {
  rows = """
    2026-04-01,Asha,order,Gupta Stores,INV-1,25000
    2026-04-01,Asha,order,Das Traders,INV-2,26000
    2026-04-02,Ravi,meet,Asha,,
    2026-04-03,Asha,order,Gupta Stores,INV-3,6000
    2026-04-03,Asha,order,Das Traders,INV-4,6000
    2026-04-04,Ravi,order,Gupta Stores,INV-5,5000
    2026-04-05,Ravi,meet,Asha,,
    2026-04-06,Ravi,order,Das Traders,INV-6,4000
    2026-04-07,Asha,meet,Ravi,,
    """
  output = """
    Das Traders, 2026-04, in rupees
    Date        Document             Purchases  Credit  Evidence
    2026-04-01  Order INV-2          26,000.00
    2026-04-01  Credit note Asha-N2             260.00  INV-2 = 26,000.00
    2026-04-03  Order INV-4           6,000.00
    2026-04-06  Order INV-6           4,000.00
    2026-04-06  Credit note Ravi-N2             100.00  Asha-N2 + INV-4 + INV-6 = 36,000.00
                Net                  36,000.00  360.00
                Due at 1%                       360.00

    Gupta Stores, 2026-04, in rupees
    Date        Document             Purchases  Credit  Evidence
    2026-04-01  Order INV-1          25,000.00
    2026-04-01  Credit note Asha-N1             250.00  INV-1 = 25,000.00
    2026-04-03  Order INV-3           6,000.00
    2026-04-04  Order INV-5           5,000.00
    2026-04-05  Credit note Ravi-N1             110.00  Asha-N1 + INV-5 + INV-3 = 36,000.00
                Net                  36,000.00  360.00
                Due at 1%                       360.00

    Total for 2026-04: 2 shops, purchases 72,000.00, credit 720.00
    Slips: 6 taken, 0 entered again
    Every device holds these same documents, and the purchases match the shops' real trade.

    """
  with_tool(() => expect_printed(settle("{header}\n{rows}\n", "--min-note 100"), output))
}

test "the note that makes up the difference after an offset can be held back" with scenarios {
  rows = """
    2026-06-01,Asha,order,Gupta Stores,INV-1,12000
    2026-06-02,Asha,order,Gupta Stores,INV-2,18000
    2026-06-03,Ravi,order,Gupta Stores,INV-1,12000
    2026-06-03,Ravi,order,Gupta Stores,INV-3,4000
    2026-06-04,Ravi,meet,Asha,,
    2026-06-05,Ravi,order,Gupta Stores,INV-4,11100
    2026-06-06,Asha,meet,Ravi,,
    """
  output = """
    Gupta Stores, 2026-06, in rupees
    Date        Document             Purchases  Credit  Evidence
    2026-06-01  Order INV-1          12,000.00
    2026-06-02  Order INV-2          18,000.00
    2026-06-02  Credit note Asha-N1             150.00  INV-1 + INV-2 = 30,000.00
    2026-06-03  Order INV-3           4,000.00
    2026-06-03  Credit note Ravi-N1              80.00  INV-1 + INV-3 = 16,000.00
                  offset of Ravi-N1             -80.00
    2026-06-05  Order INV-4          11,100.00
    2026-06-05  Credit note Ravi-N2              75.50  Asha-N1 + INV-3 + INV-4 = 45,100.00
                Net                  45,100.00  225.50
                Due at 0.5%                     225.50

    Total for 2026-06: 1 shop, purchases 45,100.00, credit 225.50
    Slips: 4 taken, 1 entered again
    Every device holds these same documents, and the purchases match the shops' real trade.

    """
  with_tool(
    () => expect_printed(settle("{header}\n{rows}\n", "--slab 10000:0.5 --min-note 75.5"), output)
  )
}

test "made-up trade follows --min-note" with scenarios {
  output = """
    Shop 1, 2026-04, in rupees
    Date        Document           Purchases  Credit  Evidence
    2026-04-01  Order D1-S1        17,961.38
    2026-04-07  Order D1-S2        17,947.32
    2026-04-07  Credit note D1-N1             359.08  D1-S1 + D1-S2 = 35,908.70
    2026-04-08  Order D1-S3         6,090.81
    2026-04-14  Order D1-S4         2,768.41
    2026-04-20  Order D1-S5         4,694.58
    2026-04-20  Credit note D1-N2             135.54  D1-N1 + D1-S3 + D1-S4 + D1-S5 = 49,462.50
                Net                49,462.50  494.62
                Due at 1%                     494.62

    Slips: 5 taken, 0 entered again
    Messages: 0 sent, 0 lost, 0 late, 0 repeated
    Devices: 0 days offline, 0 crashes, 0 of them during a save
    Every device holds these same documents, and the purchases match the shops' real trade.

    """
  options = "--seed 2 --devices 1 --shops 1 --days 20 --crashes 0 --offline 0 --repeats 0"
  with_tool(() => expect_printed(run_command("{options} --min-note 100"), output))
}

test "a simulated diary follows --min-note" with scenarios {
  file = "{header}\n2026-04-01,Asha,order,Das,A,30000"
  with_tool(() => {
    expect settle(file, "--simulate --min-note 300").stdout.contains("2026-04-01  Credit note")
    expect settle(file, "--simulate --min-note 300.01").stdout.contains("2026-04-02  Credit note")
  })
}

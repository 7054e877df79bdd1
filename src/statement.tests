import ./diary { Row }
import ./documents { Slip }
import ./plan { Plan }
import ./samples { april, day, diary_of, merge, order, return_row, returned, sale, serial }
import ./scheme { Scheme }
import ./simulation

test "both devices list every document in the same order, with its evidence" {
  var first = Account.new(Scheme.standard()), second = Account.new(Scheme.standard())
  _ = first.add(:slip(order(0, 1, 60_000_00)))
  _ = first.settle(serial(0, 1), day(1))
  _ = second.add(:slip(order(1, 1, 50_000_50)))
  _ = second.settle(serial(1, 1), day(1))

  merge(edit first, second)
  _ = first.settle(serial(0, 2), day(2))
  _ = first.add(:slip(Slip { ..returned(0, 2, 20_000_00), date: day(3) }))
  _ = first.settle(serial(0, 3), day(3))
  merge(edit second, first)

  expect statement(april(0), each(first, second), :made_up(1)) == """
    Shop 1, 2026-04, in rupees
    Date        Document            Purchases     Credit  Evidence
    2026-04-01  Order D1-S1         60,000.00
    2026-04-01  Order D2-S1         50,000.50
    2026-04-01  Credit note D1-N1               1,200.00  D1-S1 = 60,000.00
    2026-04-01  Credit note D2-N1               1,000.01  D2-S1 = 50,000.50
                  offset of D2-N1              -1,000.01
    2026-04-02  Credit note D1-N2               2,650.01  D1-N1 + D2-S1 = 1,10,000.50
    2026-04-03  Return D1-S2       -20,000.00
    2026-04-03  Reversal D1-N3                 -2,050.00  D1-N2 + D1-S2 = 90,000.50
                Net                 90,000.50   1,800.01
                Due at 2%                       1,800.01

    """
}

fn first_statement(rows: [Row]) -> Text {
  plan = Plan.of_diary(diary_of(rows), Scheme.standard())
  statement(april(0), simulation.run(plan).accounts()[april(0)], plan.source)
}

test "a diary's statement uses its names, and lists a day's slips in its order" {
  rows = [
    sale(day(1), "Ravi", "Gupta Stores", "Z-9", 10_000_00),
    sale(day(1), "Asha", "Gupta Stores", "M-5", 30_000_00),
    return_row(day(1), "Ravi", "M-5", "A-1", 6_000_50),
  ]
  expect first_statement(rows) == """
    Gupta Stores, 2026-04, in rupees
    Date        Document             Purchases  Credit  Evidence
    2026-04-01  Order Z-9            10,000.00
    2026-04-01  Order M-5            30,000.00
    2026-04-01  Return A-1           -6,000.50          against M-5
    2026-04-01  Credit note Asha-N1             300.00  M-5 = 30,000.00
    2026-04-02  Credit note Ravi-N1              39.99  Asha-N1 + Z-9 + A-1 = 33,999.50
                Net                  33,999.50  339.99
                Due at 1%                       339.99

    """
}

test "a name can't add a line to a statement, or send a terminal an escape" {
  name = "a\n\u{1b}b"
  printed = first_statement([sale(day(1), name, name, name, 30_000_00)])
  expect printed.lines().size == 6 and printed.count("a\u{fffd}\u{fffd}b") == 4
}

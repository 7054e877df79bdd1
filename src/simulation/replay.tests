import ../model { standard_slabs }
import ../samples {
  Jotting, Minimum, day, diary_of, good_rows, holding_back, meeting, return_row, sale,
}

test "at a meeting the person hears first, and the other then hears the note that it caused" {
  (person, other, id) = each(("Asha", "Ravi", 0), ("Ravi", "Asha", 1))
  later = [meeting(day(2), person, other), return_row(day(3), other, "A", "R", 15_000_00)]
  expect notes_from(two_halves() + later) == [(id, 2, 300_00), (1 - id, 3, -300_00)]
}

test "a meeting passes on what was heard at an earlier one, even on the same day" {
  meetings = [meeting(day(2), "Meena", "Asha"), meeting(day(2), "Ravi", "Meena")]
  expect notes_from(two_halves() + meetings) == [(1, 2, 300_00)]
}

test "devices that don't meet have no contact until the day after the last row" {
  expect notes_from(two_halves() + [meeting(day(20), "Meena", "Asha")]) == [(0, 21, 300_00)]
}

test "any row of a later month closes the one before, even in the same month of the next year" {
  date =
    each(time.Date { year: 2026, month: 5, day: 9 }, time.Date { year: 2027, month: 4, day: 1 })
  row = each(
    meeting(date, "Ravi", "Asha"),
    sale(date, "Ravi", "Gupta", "A", 15_000_00),
    sale(date, "Meena", "Das", "C", 1),
  )
  expect notes_from(two_halves() + [row]) == [(0, 2, 300_00)]
}

test "in a diary of many months, only a close issues a petty note, and no number is skipped" (
  pages: [List<Jotting>; 6],
  minimum: Minimum,
) {
  rows = good_rows(pages)
  closes =
    rows.group_by(row => row.date.year_month()).map((_, month) => month.last()?.date.plus_days(1))
  outcome = run(Plan.of_diary(diary_of(rows), holding_back(minimum.price)))
  if not rows.is_empty() { expect_exact(outcome, standard_slabs) }

  for _, account in outcome.accounts() {
    var dates = Set<time.Date>()
    for _, document in account.documents {
      if document is :note(note) and note.amount.abs() < minimum.price {
        expect closes.has(note.date) and note.serial.device == 0 and not dates.has(note.date)
        dates.add(note.date)
      }
    }
  }
}

test "a slip that someone else enters again reaches their device on that day" {
  again = sale(day(5), "Ravi", "Gupta", "A", 15_000_00)
  expect notes_from(two_halves() + [again]) == [(1, 5, 300_00)]
}

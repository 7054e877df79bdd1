import ./model { may_follow }
import ./samples { Jotting, april, day, diary_of, meeting, return_row, sale }

const may_2 = time.Date { year: 2026, month: 5, day: 2 }

fn Diary.visits(self) -> List<Visit> {
  @steps.filter_map(step => if step.action is :visit(visit) { visit } else { none })
}

test "people rank by first mention, and a meeting mentions its person first" {
  diary = diary_of([
    meeting(day(1), "Ravi", "Meena"),
    sale(day(1), "Asha", "Gupta", "A", 100),
    meeting(day(2), "Asha", "Ravi"),
  ])
  expect diary.people.keys() == ["Ravi", "Meena", "Asha"]
  expect diary.steps[2] == Step { date: day(2), action: :meet(2, 0) }
}

test "a return counts in its order's shop and month, whoever takes it" {
  diary = diary_of([
    sale(day(1), "Asha", "Das", "A", 100),
    sale(day(2), "Asha", "Gupta", "B", 100),
    return_row(may_2, "Ravi", "B", "R", 40),
  ])
  slip = Slip {
    serial: Serial { device: 1, number: 2 },
    date: may_2,
    kind: :goods_returned,
    price: 40,
  }

  expect diary.visits()[2] == Visit { person: 1, account: april(1), slip }
}

test "a slip that's entered again keeps its first date and month, and comes back only once" {
  diary = diary_of([
    sale(day(1), "Asha", "Gupta", "A", 100),
    return_row(day(2), "Asha", "A", "R", 100),
    sale(may_2, "Ravi", "Gupta", "A", 100),
    return_row(may_2, "Ravi", "A", "R", 100),
  ])
  visits = diary.visits()
  expect visits[2..] == visits[..2].map(visit => Visit { ..visit, person: 1 })
  expect diary.entries.map(entry => entry.visit) == visits[..2] and diary.repeats() == 2
  expect diary.steps[2].date == may_2
}

test "a row that conflicts with those above is refused, and changes nothing" {
  before = diary_of([
    sale(day(1), "Asha", "Gupta", "A", 100),
    return_row(day(1), "Asha", "A", "R", 60),
    sale(day(1), "Asha", "Gupta", "A", 100),
    meeting(day(2), "Asha", "Ravi"),
  ])
  last_day = time.Date { year: 9999, month: 12, day: 31 }
  too_late = time.Date { year: 2027, month: 4, day: 4 }
  (row, expected) = each<(Row, Conflict)>(
    (sale(day(1), "Meena", "Das", "B", 100), :earlier_date),
    (sale(day(1), "Asha", "Gupta", "A", 100), :earlier_date),
    (meeting(day(1), "Asha", "Ravi"), :earlier_date),
    (meeting(last_day, "Asha", "Ravi"), :no_next_day),
    (meeting(too_late, "Asha", "Ravi"), :distant_date),
    (sale(too_late, "Meena", "Das", "B", 100), :distant_date),
    (sale(too_late, "Asha", "Gupta", "A", 100), :distant_date),
    (meeting(too_late, "Meena", "Meena"), :distant_date),
    (sale(day(1), "Asha", "gupta", "A", 100), :earlier_date),
    (sale(day(2), "Asha", "gupta", "A", 100), :reused_number),
    (sale(day(2), "Asha", "Gupta", "A", 101), :reused_number),
    (sale(day(2), "Asha", "A", "R", 60), :reused_number),
    (return_row(day(2), "Asha", "A", "A", 1), :reused_number),
    (return_row(day(2), "Asha", "B", "S", 1), :unknown_order),
    (return_row(day(2), "Asha", "R", "S", 1), :unknown_order),
    (return_row(day(2), "Asha", "S", "S", 1), :unknown_order),
    (return_row(day(2), "Meena", "A", "S", 41), :excess_return),
    (meeting(day(2), "Meena", "Meena"), :meeting_oneself),
  )

  var diary = copy before
  expect diary.add(row) fails found and found == expected
  expect diary == before
}

test "a diary takes just the rows that a plain model does" (pages: [List<Jotting>; 6]) {
  var diary = Diary.new(), rows = List<Row>()
  for jotting in pages.flat_map(page => page) {
    row = jotting.row(rows)
    if may_follow(rows, row) {
      diary.add(row)
      rows.push(row)
    } else {
      expect diary.add(row) fails _
    }
  }
}

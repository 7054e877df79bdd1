// Ways for the tests in this folder to give the command a diary, and to read what it prints.
import server/scenarios { CommandResult, run_command, write_file }
import ../diary { Row }
import ../samples { header, two_decimals }

pub fn settle(file: Str, options: Str = "") -> CommandResult {
  write_file("diary.csv", file)
  run_command("--diary diary.csv {options}")
}

pub fn expect_printed(result: CommandResult, output: Str) {
  expect result == CommandResult { exit_code: 0, stdout: output }
}

pub fn expect_refused(result: CommandResult, reason: Str) {
  expect result.exit_code == 2 and result.stdout == "" and result.stderr.contains(reason)
}

pub fn file_of(rows: [Row]) -> Text {
  var file = "{header}\n"
  for row in rows {
    rest = match row.event {
      :slip(slip) => {
        event = if slip.kind is :order { "order" } else { "return" }
        "{event},{slip.subject},{slip.number},{two_decimals(slip.price)}"
      }
      :meet(other) => "meet,{other},,"
    }

    file.add("{row.date},{row.person},{rest}\n")
  }

  file
}

fn paise(word: Str) -> Int {
  word.replace(",", "").replace(".", "").to_int() else panic("{word} isn't an amount")
}

data PrintedStatement {
  title: Text = "",
  purchases: Int = 0,
  credit: Int = 0,
  note_rows: List<(Text, Text)> = [],  // The row of each note or offset, after the note's name.
}

// Reads the statements of shops whose names begin with "Shop", and expects their rows to add up.
fn read_statements(output: Str) -> List<PrintedStatement> {
  var statements = List<PrintedStatement>(), current = PrintedStatement {}
  for line in output.lines() {
    words = line.words().list()
    match words {
      ["Shop", ..] => current = PrintedStatement { title: line }
      [_, "Order" | "Return", _, amount, ..] => current.purchases += paise(amount)
      [_, "Credit", "note", name, amount, ..]
          | [_, "Reversal", name, amount, ..]
          | ["offset", "of", name, amount] => {
        current.credit += paise(amount)
        current.note_rows.push((name, words.join(" ")))
      }
      ["Net", purchases, credit] => {
        expect paise(purchases) == current.purchases and paise(credit) == current.credit
        statements.push(current)
      }
      ["Due", "at", _, amount] => expect paise(amount) == current.credit
      else => {}
    }
  }

  statements
}

// Each statement's title, purchases and net credit, found by adding up its printed rows.
pub fn add_up(output: Str) -> List<(Text, Int, Int)> {
  read_statements(output).map(printed => (printed.title, printed.purchases, printed.credit))
}

// What's printed of each note, by its name: its statement's title, its row, and any offset's row.
pub fn printed_notes(result: CommandResult) -> Map<Text, List<Text>> {
  expect result.exit_code == 0

  var notes = Map<Text, List<Text>>()
  for printed in read_statements(result.stdout) {
    for (name, row) in printed.note_rows { notes.get_or_insert(name, [printed.title]).push(row) }
  }

  notes
}

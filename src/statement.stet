// Writes out a shop's month. Devices that hold the same documents write the same statement.
import time
import unicode
import ./account { Account }
import ./books { AccountId }
import ./documents { Note, Serial, Slip }
import ./money { rupees }
import ./scheme { percent }

pub fn statement(id: AccountId, account: Account) -> Text {
  var rows: List<List<Text>> = [["Date", "Document", "Purchases", "Credit", "Evidence"]]
  for row in document_rows(account) { rows.push(row.cells) }

  purchases = account.purchases()
  scheme = account.chain.scheme
  rows.push(["", "Net", rupees(purchases), rupees(account.net_credit())])
  rows.push(["", "Due at {percent(scheme.rate(purchases))}%", "", rupees(scheme.rebate(purchases))])

  lines = unicode.format_table(rows, [:left, :left, :right, :right])
  "Shop {id.shop + 1}, {id.month}, in rupees\n{lines}"
}

// `depth` is 0 for a slip, and for a note it's one more than that of the note that it follows.
type Row { date: time.Date, depth: Int, serial: Serial, cells: List<Text> }

fn document_rows(account: Account) -> List<Row> {
  var rows = List<Row>(), depths = Map<Serial, Int>()
  for _, document in account.documents {
    match document {
      :slip(slip) => rows.push(slip_row(slip))
      :note(note) => {
        depth = if note.follows is some(earlier) { depths[earlier] + 1 } else { 1 }
        depths[note.serial] = depth
        rows.push(note_row(note, depth))
      }
      :offset(offset) => {
        // It has no date of its own, and goes right below its note.
        some(:note(note)) = account.documents.get(:note(offset.note)) else panic("notes come first")
        cells: List<Text> = ["", "  offset of {note_name(note.serial)}", "", rupees(offset.amount)]
        rows.push(Row { date: note.date, depth: depths[note.serial], serial: note.serial, cells })
      }
    }
  }

  rows.sort_by(row => (row.date, row.depth, row.serial))
  rows
}

fn slip_row(slip: Slip) -> Row {
  title = if slip.kind is :order { "Order" } else { "Return" }
  cells: List<Text> = ["{slip.date}", "{title} {slip_name(slip.serial)}", rupees(slip.value())]
  Row { date: slip.date, depth: 0, serial: slip.serial, cells }
}

fn note_row(note: Note, depth: Int) -> Row {
  title = if note.amount < 0 { "Reversal" } else { "Credit note" }
  var evidence = List<Text>()
  if note.follows is some(earlier) { evidence.push(note_name(earlier)) }
  for slip in note.covers { evidence.push(slip_name(slip.serial)) }

  cells: List<Text> = [
    "{note.date}",
    "{title} {note_name(note.serial)}",
    "",
    rupees(note.amount),
    "{evidence.join(" + ")} = {rupees(note.purchases)}",
  ]
  Row { date: note.date, depth, serial: note.serial, cells }
}

fn slip_name(serial: Serial) -> Text { "D{serial.device + 1}-S{serial.number}" }
fn note_name(serial: Serial) -> Text { "D{serial.device + 1}-N{serial.number}" }

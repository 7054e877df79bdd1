// Writes out a shop's month. Devices that hold the same documents write the same statement.
import printf
import time
import unicode
import ./account { Account }
import ./books { AccountId, Accounts }
import ./documents { Note, Serial, Slip }
import ./money { Paise, rupees }
import ./scheme { percent }
import ./source { Source }

pub fn statement(id: AccountId, account: Account, source: Source) -> Text {
  var rows: List<List<Text>> = [["Date", "Document", "Purchases", "Credit", "Evidence"]]
  for row in document_rows(account, source) { rows.push(row.cells) }

  purchases = account.purchases()
  scheme = account.chain.scheme
  rows.push(["", "Net", rupees(purchases), rupees(account.net_credit())])
  rows.push(["", "Due at {percent(scheme.rate(purchases))}%", "", rupees(scheme.rebate(purchases))])

  lines = unicode.format_table(rows, [:left, :left, :right, :right])
  "{printf.replace_control_chars(source.shop_name(id.shop))}, {id.month}, in rupees\n{lines}"
}

// A line for each month, in order.
pub fn month_totals(accounts: Accounts) -> List<Text> {
  var totals = Map<time.YearMonth, Total>()
  for id, account in accounts {
    edit total = totals.get_or_insert(id.month, Total {})
    total.shops += 1
    total.purchases += account.purchases()
    total.credit += account.net_credit()
  }

  totals.keys().sorted().map(month => {
    Total { shops, purchases, credit } = totals[month]
    noun = if shops == 1 { "shop" } else { "shops" }
    "Total for {month}: {shops} {noun}, purchases {rupees(purchases)}, credit {rupees(credit)}"
  })
}

type Total { shops: Int = 0, purchases: Paise = 0, credit: Paise = 0 }

// `depth` is 0 for a slip, and for a note it's one more than that of the note that it follows.
type PrintedRow { date: time.Date, depth: Int, rank: (Int, Int), cells: List<Text> }

fn document_rows(account: Account, source: Source) -> List<PrintedRow> {
  var rows = List<PrintedRow>(), depths = Map<Serial, Int>()
  for _, document in account.documents {
    match document {
      :slip(slip) => rows.push(slip_row(slip, source))
      :note(note) => {
        depth = if note.follows is some(earlier) { depths[earlier] + 1 } else { 1 }
        depths[note.serial] = depth
        rows.push(note_row(note, depth, source))
      }
      :offset(offset) => {
        // It has no date of its own, and goes right below its note.
        some(:note(note)) = account.documents.get(:note(offset.note)) else panic("notes come first")
        title = "  offset of {source.note_name(note.serial)}"
        cells: List<Text> = ["", title, "", rupees(offset.amount)]
        rows.push(PrintedRow {
          date: note.date,
          depth: depths[note.serial],
          rank: rank_of(note),
          cells,
        })
      }
    }
  }

  rows.sort_by(row => (row.date, row.depth, row.rank))
  rows
}

fn slip_row(slip: Slip, source: Source) -> PrintedRow {
  title = if slip.kind is :order { "Order" } else { "Return" }
  name = source.slip_name(slip.serial)
  var cells: List<Text> = ["{slip.date}", "{title} {name}", rupees(slip.value())]
  if slip.kind is :goods_returned and source.order_name(slip.serial) is some(order) {
    cells.append(["", "against {order}"])
  }

  PrintedRow { date: slip.date, depth: 0, rank: source.slip_rank(slip.serial), cells }
}

fn note_row(note: Note, depth: Int, source: Source) -> PrintedRow {
  title = if note.amount < 0 { "Reversal" } else { "Credit note" }
  var evidence = List<Text>()
  if note.follows is some(earlier) { evidence.push(source.note_name(earlier)) }
  for slip in note.covers { evidence.push(source.slip_name(slip.serial)) }

  cells: List<Text> = [
    "{note.date}",
    "{title} {source.note_name(note.serial)}",
    "",
    rupees(note.amount),
    "{evidence.join(" + ")} = {rupees(note.purchases)}",
  ]
  PrintedRow { date: note.date, depth, rank: rank_of(note), cells }
}

fn rank_of(note: Note) -> (Int, Int) { (note.serial.device, note.serial.number) }

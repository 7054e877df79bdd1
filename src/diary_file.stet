// Reads a diary from CSV, as a spreadsheet saves it.
import csv
import system
import time
import ./diary { Conflict, Details, Diary, Event, Row }
import ./documents { Kind }
import ./money { parse_amount }

const columns: List<Text> = ["date", "person", "event", "subject", "number", "rupees"]

table Mistake   | message: LogLine {
  wrong_header  | "the header must be date,person,event,subject,number,rupees"
  line_break    | "a cell can't hold a line break, so a quote must close on the line where it opens"
  cell_count    | "a row must have six cells"
  bad_date      | "its date must be a real one, written like 2026-04-02"
  no_person     | "its person is empty"
  unknown_event | "its event must be order, return or meet"
  no_subject    | "its subject is empty"
  no_number     | "its number is empty"
  bad_amount    | "its rupees must be above zero and at most 100 crore, with up to two decimals and no commas"
  unused_cell   | "a meeting's number and rupees must be empty"
}

// `line` is where the row starts in the file, counted from 1.
pub data BadRow { line: Int, reason: LogLine }

// Fails at the first bad row.
pub fn parse_diary(file: [u8]) -> Diary {
  var diary = Diary.new(), has_header = false
  for_each_row(file, (line, cells) => {
    if has_header {
      row = parse_row(cells) catch mistake { fail BadRow { line, reason: mistake.message } }
      diary.add(row) catch conflict { fail BadRow { line, reason: conflict.message } }
    } else if cells == columns {
      has_header = true
    } else {
      fail BadRow { line, reason: Mistake.wrong_header.message }
    }
  })

  if not has_header {
    fail BadRow { line: 1, reason: Mistake.wrong_header.message }
  }

  diary
}

// Passes on the number and the trimmed cells of each line that has anything in it.
fn for_each_row(file: [u8], handle: fn(Int, [Text]) fails BadRow) {
  var reader = csv.line_reader_with(csv.Options {
    leniency: csv.Leniency { trim_around_quotes: true },
    max_row_bytes: system.no_limit,
  })

  for line in file.split_inclusive('\n') {
    cells = read_cells(edit reader, cleaned(line))
    if cells.any(cell => not cell.is_empty()) { handle(reader.line, cells) }
  }
}

// Returns the line's trimmed cells, of which a blank line has none.
fn read_cells(edit reader: csv.LineReader, line: [u8]) -> List<Text> {
  found = reader.add_line(line)
  if found is :invalid(kind) {
    fail BadRow { line: reader.line, reason: "{kind.message()}" }
  }

  // CSV allows line breaks in quotes, but then two stray quotes would hide the rows between them.
  ends_inside_quotes = reader.is_mid_row()
  has_quoted_cr = found is :row and reader.row.any(cell => cell.has('\r'))
  if ends_inside_quotes or has_quoted_cr {
    fail BadRow { line: reader.line, reason: Mistake.line_break.message }
  }

  if found is :row { reader.row.map(cell => cell.trim()) } else { [] }
}

// A line that isn't UTF-8 is left as it is, for the reader to refuse.
fn cleaned(line: [u8]) -> List<u8> {
  if line.utf8() is some(text) { as_seen(text).into_bytes() } else { copy line }
}

// Drops the characters that nobody can see, and then makes each run of white space one plain space.
// The joiners U+200C and U+200D stay, since Indian scripts use them.
fn as_seen(line: Str) -> Text {
  var seen = ""
  for char in line.chars {
    match char {
      '\u{ad}' | '\u{200b}' | '\u{200e}' | '\u{200f}' | '\u{2060}' | '\u{feff}' => {}
      '\r' | '\n' => seen.push_char(char)
      _ if char.is_space() => if not seen.ends_with(" ") { seen.push(' ') }
      else => seen.push_char(char)
    }
  }

  seen
}

fn parse_row(cells: [Text]) -> Row {
  [date_cell, person, event_cell, subject, number, rupees] = cells else fail Mistake.cell_count
  date = time.Date.parse(date_cell) else fail Mistake.bad_date
  if person.is_empty() { fail Mistake.no_person }

  event: Event = match event_cell {
    "order" => :slip(parse_details(:order, subject, number, rupees))
    "return" => :slip(parse_details(:goods_returned, subject, number, rupees))
    "meet" if number.is_empty() and rupees.is_empty() => :meet(subject)
    "meet" => fail Mistake.unused_cell
    else => fail Mistake.unknown_event
  }

  if subject.is_empty() { fail Mistake.no_subject }
  Row { date, person, event }
}

fn parse_details(kind: Kind, subject: Str, number: Str, rupees: Str) -> Details {
  if number.is_empty() { fail Mistake.no_number }
  price = parse_amount(rupees) else fail Mistake.bad_amount
  Details { kind, subject, number, price }
}

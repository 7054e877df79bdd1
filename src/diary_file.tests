import random
import ./samples { day, diary_of, header, meeting, return_row, sale }

fn refusal(file: [u8]) -> Text {
  _ = parse_diary(file) catch bad { return "{bad.line}: {bad.reason.unquoted()}" }
  "accepted"
}

test "quotes, CRLF, a byte-order mark, spaces and empty rows are all taken in stride" {
  lines = [
    `,,`,
    `"date", person ,event,subject,number,rupees`,
    ` 2026-04-01 ,Imran K, order , "Das, ""Sons""" ," B/17 ", 10000 `,
    "",
    ` ,"",,,,,, `,
    "2026-04-02,\tAsha\u{a0},return,B/17,R 1,0.5",
    `2026-04-02,Asha,meet,Imran K, ,""`,
  ]
  ending = each("\n", "\r\n")
  expect parse_diary("{each("", "\u{feff}")}{lines.join(ending)}{each("", ending)}") == diary_of([
    sale(day(1), "Imran K", `Das, "Sons"`, "B/17", 10_000_00),
    return_row(day(2), "Asha", "B/17", "R 1", 50),
    meeting(day(2), "Asha", "Imran K"),
  ])
}

test "a diary needs its header, and nothing more" {
  expect parse_diary(header) == Diary.new()

  file = each(
    "",
    "\n,,\n",
    "2026-04-01,Asha,order,Gupta,A,5\n",
    "Date,person,event,subject,number,rupees\n",
    "person,date,event,subject,number,rupees\n",
    "date,person,event,subject,number\n",
    "{header},\n",
  )
  expect refusal(file) == "1: {Mistake.wrong_header.message.unquoted()}"
}

expect refusal("\"date\n\",person,event,subject,number,rupees\n")
  == "1: {Mistake.line_break.message.unquoted()}"

test "a badly written row is refused, with its line and what's wrong" {
  (row, mistake) = each<(Str, Mistake)>(
    ("2026-04-01,Asha,meet,Ravi", :cell_count),
    ("2026-04-01,Asha,order,Gupta,A,30,000", :cell_count),
    (",Asha,order,Gupta,A,5", :bad_date),
    ("2026-02-29,Asha,order,Gupta,A,5", :bad_date),
    ("2026-4-1,Asha,order,Gupta,A,5", :bad_date),
    (header, :bad_date),
    ("2026-04-01, ,order,Gupta,A,5", :no_person),
    ("2026-04-01,Asha,Order,Gupta,A,5", :unknown_event),
    ("2026-04-01,Asha,,Gupta,A,5", :unknown_event),
    ("2026-04-01,Asha,order,,A,5", :no_subject),
    ("2026-04-01,Asha,return,,A,5", :no_subject),
    ("2026-04-01,Asha,meet,,,", :no_subject),
    ("2026-04-01,Asha,order,Gupta,,5", :no_number),
    ("2026-04-01,Asha,order,Gupta,A,", :bad_amount),
    (`2026-04-01,Asha,order,Gupta,A,"30,000"`, :bad_amount),
    ("2026-04-01,Asha,meet,Ravi,A,", :unused_cell),
    ("2026-04-01,Asha,meet,Ravi,,0", :unused_cell),
  )
  expect refusal("{header}\n{row}\n") == "2: {mistake.message.unquoted()}"
}

test "the first bad row is the one reported, by the line that it starts on" {
  above = "\r\n{header}\r\n\r\n2026-04-01,Asha,order,\"Gupta Stores\",A,5\r\n,,,,,\r\n\r\n"
  (row, reason) = each<(List<u8>, Str)>(
    (concat(["2026-04-01,Asha,order,\"Das Sons\",A,5"]), "its number was used before"),
    (concat(["2026-04-01,Asha,order,\"Das\nSons\",B,5"]), "line break"),
    (concat(["2026-04-01,Asha,order,\"Das Sons\"x,B,5"]), "quote"),
    (concat(["2026-04-01,Asha,order,\"Das\nSons\"x,B,5"]), "quote"),
    (concat(["2026-04-01,Asha,order,\"Das,B,5"]), "quote"),
    (concat(["2026-04-01,Asha,order,Caf", [0xe9], ",B,5"]), "UTF-8"),
    (concat(["2026-04-01,Asha,order,Caf", [0xc3], "\u{200b}", [0xa9], ",B,5"]), "UTF-8"),
  )
  found = refusal(concat([above, row, each("", "\nnonsense\n", "\na\"b\n")]))
  expect found.starts_with("7: ") and found.contains(reason)
}

// Ways to type a cell, whose text goes in place of the star.
table Typing | pattern: Str | is_good: Bool = false {
  bare       | `*`          | true
  quoted     | `"*"`        | true
  spaced     | ` " * " `    | true
  ditto      | `"`
  opened     | `"*`
  closed     | `*"`
  lf_before  | "\"\n*\""
  lf_after   | "\"*\n\""
  crlf_after | "\"*\r\n\""
  cr_before  | "\"\r*\""
  cr_between | "\"*\r*\""
}

type Column = Int where 0 <= it <= 5
data TypedLine { is_empty: Bool, column: Column, typing: Typing }

test "each line of an accepted diary is the header, empty, or exactly one row" (
  typed: List<TypedLine>,
) {
  var lines: List<Text> = [header], rows = List<Row>(), first_bad: Int? = none
  for at, line in typed {
    var cells: List<Text> = ["2026-04-01", "Asha", "order", "Gupta", "I{at}", "5"]
    if line.is_empty {
      cells = List.filled(6, "")
    } else {
      rows.push(sale(day(1), "Asha", "Gupta", "I{at}", 5_00))
    }

    cells[line.column] = line.typing.pattern.replace("*", cells[line.column])
    lines.push(cells.join(","))
    if not line.typing.is_good { first_bad = first_bad else lines.size }
  }

  file = lines.join(each("\n", "\r\n"))
  if first_bad is some(line) {
    expect parse_diary(file) fails bad and bad.line == line
  } else {
    expect parse_diary(file) == diary_of(rows)
  }
}

const ignored = "\u{ad}\u{200b}\u{200e}\u{200f}\u{2060}\u{feff}"

// All of Unicode's white space but CR and LF.
const spaces = "\t\u{b}\u{c} \u{85}\u{a0}\u{1680}\u{2000}\u{2001}\u{2002}\u{2003}\u{2004}\u{2005}"
  + "\u{2006}\u{2007}\u{2008}\u{2009}\u{200a}\u{2028}\u{2029}\u{202f}\u{205f}\u{3000}"

test "ignored characters anywhere, and any white space for a space, leave a diary the same" (
  seed: Int,
) {
  plain = [
    header,
    `2026-04-01, Imran K,order, "Das, ""Sons""" ,B 17,10000.50`,
    "",
    ` , `,
    `2026-04-02,Asha,return," B 17",R 1,5 `,
    `2026-04-02,Asha,meet,Imran K, ,`,
    "",
  ].join(each("\n", "\r\n"))

  var rng = random.new(seed), file = ""
  for char in plain.chars {
    for _ in 0..if char == ' ' { rng.between(1, 3) } else { 1 } {
      file.push_char(if char == ' ' { pick(edit rng, spaces) } else { char })
      while rng.chance(0.3) { file.push_char(pick(edit rng, ignored)) }
    }
  }

  expect parse_diary("{pick(edit rng, ignored)}{file}") == parse_diary(plain)
}

fn pick(edit rng: random.Rng, chars: Str) -> Char {
  chars.char_list()[rng.below(chars.char_count())]
}

test "any other character is kept in a name or a number, even a joiner" (drawn: Char) {
  char = each(drawn, 'G', '\u{200c}', '\u{200d}', '\u{2061}', '\u{180e}', '\u{fe0f}')
  if "{ignored}{spaces}\r\n\"".contains("{char}") { return }

  name = "{char}a{char}{char} b{char}"
  expect parse_diary("{header}\n2026-04-01,\"{name}\",order,\"{name}\",\"{name}\",5")
    == diary_of([sale(day(1), name, name, name, 5_00)])
}

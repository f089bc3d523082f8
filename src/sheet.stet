// Reads the rows of a CSV file that the office keeps, and collects every mistake in it.
import csv
import time { Date }
import unicode

// Something that the office has to put right. Each message says where it is.
pub data Mistakes { messages: List<Text> }

pub data BadRow { message: Text }

pub type Row { reader: read csv.Reader }

pub fn mistake(take message: Text) -> Mistakes { Mistakes { messages: [message] } }

const runs_over: Text = "a cell has a line break in it, which can hide rows, so look for a stray"
  + " quote such as a ditto mark"

// Calls `read` on each row that isn't blank. All of `columns` have to be in the header, even those
// whose cells may be empty, or a misspelled heading would silently drop a whole column.
pub fn each_row(file: Str, text: Str, columns: [Str], read: fn(Row) fails BadRow) {
  var messages = List<Text>()
  {
    var reader = csv.named_reader(text, ',')
    if has_line_break(reader.names) { fail mistake("{file} line {reader.line}: {runs_over}") }
    reader.rename_columns(name => name.trim().lower_ascii())
    for column in columns {
      if not reader.names.has(column) { fail mistake("{file} has no column called {column}") }
    }

    while reader.next() {
      if has_line_break(reader.row) {
        messages.push("{file} line {reader.line}: {runs_over}")
      } else if not reader.row.all(cell => cell.is_blank()) {
        read(Row { reader }) catch e { messages.push("{file} line {reader.line}: {e.message}") }
      }
    }
  } catch csv.ParseError(e) {
    start = first_line_of_row(text, e.line)
    reason = if start < e.line { copy runs_over } else { "{e.kind.message()}" }
    messages.push("{file} line {start}: {reason}")
  }

  if not messages.is_empty() { fail Mistakes { messages } }
}

// CSV allows one inside quotes, but such a cell may have swallowed the rows below it.
fn has_line_break(cells: [Text]) -> Bool { cells.any(cell => cell.has('\n') or cell.has('\r')) }

// After a stray quote, the text may only stop being CSV some lines further down.
fn first_line_of_row(text: Str, line_number: Int) -> Int {
  var start = 1, quotes = 0
  for at, line in text.lines().first_items(line_number) {
    if quotes % 2 == 0 { start = at + 1 }
    quotes += line.count("\"")
  }

  start
}

// A column that isn't among those given to each_row has to be looked for before it's read.
pub fn Row.has(self, column: Str) -> Bool { @reader.names.has(column) }

// Cells end up in letters and on terminals, so control characters are refused.
pub fn Row.optional(self, column: Str) -> Str? {
  cell = unicode.trim(@reader.get(column) else panic("each_row checked the columns"))
  if cell.chars.any(char => char.is_unsafe_to_print()) {
    fail BadRow { message: "{column} has a line break or another control character in it" }
  }

  if cell.is_empty() { none } else { cell }
}

pub fn Row.text(self, column: Str) -> Str {
  @optional(column) else fail BadRow { message: "{column} is empty" }
}

pub fn Row.date(self, column: Str) -> Date {
  cell = @text(column)
  Date.parse(cell)
    else fail BadRow { message: "{column} is \"{cell}\", not a date such as 2026-09-21" }
}

// The items of a cell that's a list, separated by semicolons or commas.
pub fn Row.items(self, column: Str) -> List<Text> {
  cell = @optional(column) else return []
  items(cell.replace(",", ";"), ';')
}

pub fn items(text: Str, separator: u8) -> List<Text> {
  text.split(separator).map(item => copy unicode.trim(item)).filter(item => not item.is_empty())
}

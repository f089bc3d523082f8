import random

test "a line break is refused even in a blank row, or in the heading that's asked for" {
  line_break = each("\n", "\r\n", "\r")
  (text, line) = each(("id\nU1\n\"{line_break}\"\n", 3), ("\n\"id{line_break}\"\nU1\n", 2))
  expect each_row("a.csv", text, ["id"], _ => {}) fails Mistakes {
    messages: ["a.csv line {line}: {runs_over}"],
  }
}

// What someone might type in a column that the program ignores. The last three leave a quote open.
fn typed_cell(edit rng: random.Rng, word: Str) -> Text {
  match rng.below(12) {
    0..=4 => word
    5 => ""
    6 => "\"{word}, twice\""
    7..=8 => "\"{word} \"\"quoted\"\"\""
    9 => "\""
    10 => "\"{word}"
    else => "{word}\""
  }
}

// How many cells a line has when it's read by itself, or none if it can't be.
fn width_of(line: Str) -> Int? {
  rows = csv.rows(line, ',') catch _ { return none }
  rows.first()?.size
}

test "each line is read as a row of its own, or the first that isn't one is named" (seed: u64) {
  line_end = each("\n", "\r\n")
  var rng = random.new(seed), lines = List<Text>(), ids = List<Text>()
  for row in 0..=rng.below(5) {
    if rng.below(4) == 0 { lines.push("") }
    id = if row == 0 { "id" } else { "U{row}" }
    lines.push("{id},{typed_cell(edit rng, "how")},{typed_cell(edit rng, "who")}")
    if row > 0 { ids.push(id) }
  }

  width = width_of(lines.first_where(line => not line.is_empty()) else panic("there's a heading"))
  first_broken =
    lines.find_where(line => not line.is_empty() and (width is none or width_of(line) != width))
  var ids_read = List<Text>()
  each_row("a.csv", lines.join(line_end), ["id"], row => ids_read.push(row.text("id"))) catch e {
    expect first_broken is some(at) and e.messages[0].starts_with("a.csv line {at + 1}: ")
    return
  }

  expect ids_read == ids and first_broken is none
}

import random

// What someone might type in a column that the program ignores. The last three leave a quote open.
fn typed_cell(edit rng: random.Rng, word: Str) -> Text {
  match rng.below(12) {
    0..=4 => word
    5 => ""
    6 => "\"{word}, twice\""
    7..=8 => "\"{word} \"\"quoted\"\"\""
    9 => "\""
    10 => "\"{word}"
    else => "{word}\""
  }
}

fn is_a_whole_row(line: Str) -> Bool {
  rows = csv.rows(line, ',') catch _ { return false }
  rows is [cells] and cells.size == 3
}

test "each line is read as a row of its own, or the first that isn't one is named" (seed: u64) {
  line_end = each("\n", "\r\n")
  var rng = random.new(seed), lines = List<Text>(), ids = List<Text>()
  for row in 0..=rng.below(5) {
    if rng.below(4) == 0 { lines.push("") }
    id = if row == 0 { "id" } else { "U{row}" }
    lines.push("{id},{typed_cell(edit rng, "how")},{typed_cell(edit rng, "who")}")
    if row > 0 { ids.push(id) }
  }

  first_broken = lines.find_where(line => not line.is_empty() and not is_a_whole_row(line))
  var ids_read = List<Text>()
  each_row("a.csv", lines.join(line_end), ["id"], row => ids_read.push(row.text("id"))) catch e {
    expect first_broken is some(at) and e.messages[0].starts_with("a.csv line {at + 1}: ")
    return
  }

  expect ids_read == ids and first_broken is none
}

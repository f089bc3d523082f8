// The office's folder. Each round is a folder inside it, such as round-2, which holds the record as
// it stood after that round and all of the round's papers. That folder appears whole or not at all,
// so there's never a letter without a record, and it's never changed afterward.
import file_trees
import io
import json
import system
import ./history
import ./intake { Intake }
import ./intake_files
import ./record { Record }
import ./sheet

// A file for the office to read or print.
pub data Paper { name: Text, text: Text }

// This file names the latest round. Without it, moving that round's folder away would silently
// bring back the round before, and places that have been offered would be offered again.
const marker = "latest-round.txt"

pub fn round_name(number: Int) -> Text { "round-{number}" }

fn round_number(name: Str) -> Int? {
  number = try (try name.strip_prefix("round-")).to_int()
  if number >= 1 and name == round_name(number) { number } else { none }
}

pub fn read_file(folder: Path, name: Str) -> Text {
  io.read_text("{folder}/{name}") catch io.Error { reason: :not_utf8, .. } {
    fail sheet.mistake("{name} has to be saved as UTF-8")
  }
}

pub fn read_optional_file(folder: Path, name: Str) -> Text? {
  read_file(folder, name) catch io.Error { reason: :missing, .. } { none }
}

pub fn read_intake(folder: Path) -> Intake {
  intake_files.read_intake(
    read_file(folder, "courses.csv"),
    read_file(folder, "places.csv"),
    read_file(folder, "applicants.csv"),
    read_optional_file(folder, "subjects.csv").map(text => intake_files.read_subjects(text)),
  )
}

// The marker is written after the round's folder, so a crash can leave it one behind.
fn latest_round(folder: Path) -> Int? {
  var numbers = io.list_names(folder).filter_map(name => round_number(name))
  if read_optional_file(folder, marker) is some(text) {
    numbers.push(round_number(text.trim()) else fail sheet.mistake("{marker} doesn't name a round"))
  }

  numbers.max()
}

pub fn read_record(folder: Path) -> Record {
  number = latest_round(folder) else return Record {}
  name = "{round_name(number)}/record.json"
  saved = io.read(
    "{folder}/{round_name(number)}/record.json"
  ) catch io.Error { reason: :missing, .. } {
    fail sheet.mistake("{name} is missing, and has to be put back: it holds the standing offers")
  }

  var record = json.decode_saved<Record>(saved) catch e {
    fail sheet.mistake("{name} is damaged: {e}")
  }

  if record.rounds.size != number { fail sheet.mistake("{name} is another round's record") }
  history.catch_up(edit record)
  record
}

// Saves the record's latest round.
pub fn save_round(folder: Path, record: Record, papers: [Paper]) {
  options = system.TreeOptions { max_total_bytes: system.no_limit, mode: 0o666 }
  file_trees.save_tree_with("{folder}/{round_name(record.rounds.size)}", options, (edit tree) => {
    tree.add_file("record.json", fill: add => add(json.encode(record)))
    for paper in papers { tree.add_file(paper.name, fill: add => add(paper.text)) }
  })
}

pub fn mark_latest_round(folder: Path, record: Record) {
  if record.rounds.is_empty() { return }
  io.save("{folder}/{marker}", "{round_name(record.rounds.size)}\n")
}

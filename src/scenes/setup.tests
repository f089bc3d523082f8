// Helpers for the tests that run the real main on a simulated machine, in a folder called uni. It
// starts as a copy of the example.
import server/scenarios { CommandResult, read_file, run_command, write_file }
import ../helpers { september }
import ../main

const example_courses: [u8] = embed "../../example/courses.csv"
const example_places: [u8] = embed "../../example/places.csv"
pub const example_applicants: [u8] = embed "../../example/applicants.csv"
const example_subjects: [u8] = embed "../../example/subjects.csv"
const example_replies: [u8] = embed "../../example/replies.csv"

pub const course_names: Map<Text, Text> = Map.of_pairs([
  ("MED", "Medicine"),
  ("PHM", "Pharmacy"),
  ("BCH", "Biochemistry"),
  ("LAW", "Law"),
  ("ECO", "Economics"),
  ("ART", "Art"),
])

pub fn with_office(scene: fn()) {
  files: [(Str, [u8])] = [
    ("uni/courses.csv", example_courses),
    ("uni/places.csv", example_places),
    ("uni/applicants.csv", example_applicants),
    ("uni/subjects.csv", example_subjects),
    ("uni/replies.csv", example_replies),
  ]
  scenarios.run(main.main, autostart: false, files: files, scene)
}

// An office in which each of these courses has one merit place, and no requirements.
pub fn with_courses(codes: Str, applicant_rows: Str, scene: fn()) {
  with_office(() => {
    write_courses(codes)
    write_places(codes.words().map(code => "{code},merit,1\n").join(""))
    write_applicants(applicant_rows)
    scene()
  })
}

// The codes are separated by spaces, and each course asks for the same subjects.
pub fn write_courses(codes: Str, subjects: Str = "") {
  rows = codes.words().map(code => "{code},{course_names[code]},,{subjects}\n")
  write_file("uni/courses.csv", "code,name,minimum_score,subjects\n{rows.join("")}")
}

pub fn write_places(rows: Str) {
  write_file("uni/places.csv", "course,category,places\n{rows}")
}

pub fn write_applicants(rows: Str) {
  write_file("uni/applicants.csv", "id,name,score,tie_break,categories,subjects,choices\n{rows}")
}

pub fn write_replies(rows: Str) {
  write_file("uni/replies.csv", "id,date,reply,course\n{rows}")
}

pub fn add_replies(rows: Str) {
  earlier = read_file("uni/replies.csv") else panic("the office has the file")
  write_file("uni/replies.csv", "{earlier}{rows}\n")
}

// The command line of a round on a day in September. There's a week to reply, unless it's given.
pub fn round_command(day: Int, options: Str = "", reply_by: Int? = none) -> Text {
  "round uni --date {september(day)} --reply-by {september(reply_by else day + 7)} {options}"
}

// Runs such a round, which has to succeed, and returns what it prints.
pub fn round_on(day: Int, options: Str = "", reply_by: Int? = none) -> Text {
  played = run_command(round_command(day, options, reply_by))
  expect played.exit_code == 0 and played.stderr == ""
  played.stdout
}

pub fn refused(message: Str) -> CommandResult {
  CommandResult { exit_code: 1, stderr: "offers: {message}\n" }
}

// `day` is the date of the round that's tried.
pub fn expect_every_command_refused(day: Int, message: Str) {
  expect run_command(round_command(day)) == refused(message)
  expect run_command(round_command(day, "--dry-run")) == refused(message)
  expect run_command("cutoffs uni") == refused(message)
  expect run_command("explain uni U02") == refused(message)
}

pub fn lines_of(path: Str) -> List<Text> {
  text = read_file(path) else panic("there's no {path}")
  text.lines().map(line => copy line)
}

const week_of_replies = """
  U02,2026-09-02,accept,PHM
  U03,2026-09-02,accept,BCH
  U01,2026-09-03,withdraw,
  U04,2026-09-04,keep,MED
  U05,2026-09-08,accept,BCH
  """

// Runs the first round, and records a week of replies to it.
pub fn after_a_week(scene: fn()) {
  with_office(() => {
    _ = round_on(1)
    write_replies(week_of_replies)
    scene()
  })
}

// Ada is offered LAW on 1 September, and moves up to MED on the 3rd, with a reply due by the 10th.
pub fn after_a_move_up(scene: fn()) {
  with_courses("MED LAW ECO", "A,Ada,80,,,,MED;LAW\n", () => {
    write_places("MED,merit,0\nLAW,merit,1\nECO,merit,0")
    _ = round_on(1)
    write_places("MED,merit,1\nLAW,merit,1\nECO,merit,0")
    expect round_on(3).contains("1 move up")
    scene()
  })
}

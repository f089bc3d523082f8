// These tests run the real main on a simulated machine, in a copy of the example folder.
import random
import server/scenarios { CommandResult, check_all_or_nothing, check_concurrent, run_command }
import server/scenarios { move_clock, read_file, remove_file, write_file }
import ./helpers { september }

const example_courses: [u8] = embed "../example/courses.csv"
const example_places: [u8] = embed "../example/places.csv"
const example_applicants: [u8] = embed "../example/applicants.csv"
const example_subjects: [u8] = embed "../example/subjects.csv"
const example_replies: [u8] = embed "../example/replies.csv"

const course_names: Map<Text, Text> = Map.of_pairs([
  ("MED", "Medicine"),
  ("PHM", "Pharmacy"),
  ("BCH", "Biochemistry"),
  ("LAW", "Law"),
  ("ECO", "Economics"),
  ("ART", "Art"),
])

const week_of_replies = """
  U02,2026-09-02,accept,PHM
  U03,2026-09-02,accept,BCH
  U01,2026-09-03,withdraw,
  U04,2026-09-04,keep,MED
  U05,2026-09-08,accept,BCH
  """

fn with_office(scene: fn()) {
  files: [(Str, [u8])] = [
    ("uni/courses.csv", example_courses),
    ("uni/places.csv", example_places),
    ("uni/applicants.csv", example_applicants),
    ("uni/subjects.csv", example_subjects),
    ("uni/replies.csv", example_replies),
  ]
  scenarios.run(main, autostart: false, files: files, scene)
}

// An office in which each of these courses has one merit place, and no requirements.
fn with_courses(codes: Str, applicant_rows: Str, scene: fn()) {
  with_office(() => {
    write_courses(codes)
    write_places(codes.words().map(code => "{code},merit,1\n").join(""))
    write_applicants(applicant_rows)
    scene()
  })
}

// The codes are separated by spaces, and each course asks for the same subjects.
fn write_courses(codes: Str, subjects: Str = "") {
  rows = codes.words().map(code => "{code},{course_names[code]},,{subjects}\n")
  write_file("uni/courses.csv", "code,name,minimum_score,subjects\n{rows.join("")}")
}

fn write_places(rows: Str) {
  write_file("uni/places.csv", "course,category,places\n{rows}")
}

fn write_applicants(rows: Str) {
  write_file("uni/applicants.csv", "id,name,score,tie_break,categories,subjects,choices\n{rows}")
}

fn write_replies(rows: Str) {
  write_file("uni/replies.csv", "id,date,reply,course\n{rows}")
}

fn add_replies(rows: Str) {
  earlier = read_file("uni/replies.csv") else panic("the office has the file")
  write_file("uni/replies.csv", "{earlier}{rows}\n")
}

// The command line of a round on a day in September. There's a week to reply, unless it's given.
fn round_command(day: Int, options: Str = "", reply_by: Int? = none) -> Text {
  "round uni --date {september(day)} --reply-by {september(reply_by else day + 7)} {options}"
}

// Runs such a round, which has to succeed, and returns what it prints.
fn round_on(day: Int, options: Str = "", reply_by: Int? = none) -> Text {
  played = run_command(round_command(day, options, reply_by))
  expect played.exit_code == 0 and played.stderr == ""
  played.stdout
}

// Runs the first round, and records a week of replies to it.
fn after_a_week(scene: fn()) {
  with_office(() => {
    _ = round_on(1)
    write_replies(week_of_replies)
    scene()
  })
}

fn refused(message: Str) -> CommandResult {
  CommandResult { exit_code: 1, stderr: "offers: {message}\n" }
}

// `day` is the date of the round that's tried.
fn expect_every_command_refused(day: Int, message: Str) {
  expect run_command(round_command(day)) == refused(message)
  expect run_command(round_command(day, "--dry-run")) == refused(message)
  expect run_command("cutoffs uni") == refused(message)
  expect run_command("explain uni U02") == refused(message)
}

fn lines_of(path: Str) -> List<Text> {
  text = read_file(path) else panic("there's no {path}")
  text.lines().map(line => copy line)
}

test "the second round follows the chains that a withdrawal and a missed deadline start"
    with scenarios {
  after_a_week(() => {
    expect round_on(9) == """
      Round 2, 9 September 2026: 5 replies, 1 lapsed offer, 2 new offers, 2 moves up.
      Saved in round-2.

      """
    expect lines_of("uni/round-2/offers.csv")[1..] == [
      "U02,Babatunde Adeyemi,84.25,MED,merit,accepted,",
      "U03,Chiamaka Eze,79,PHM,merit,accepted,",
      "U04,Folake Ogunleye,76.5,MED,catchment,kept,",
      "U05,Emeka Nwosu,72,BCH,merit,accepted,",
      "U07,Ibrahim Musa,64,PHM,elds,pending,2026-09-16",
      "U08,Tamuno Briggs,64,BCH,merit,pending,2026-09-16",
    ]
  })
}

test "only those with a new course get a letter, under the letterhead" with scenarios {
  after_a_week(() => {
    write_file("uni/letterhead.txt", "UNIVERSITY OF EXAMPLE\n")
    _ = round_on(9)
    lines = lines_of("uni/round-2/letters.txt")
    expect lines.count(line => line.ends_with("UNIVERSITY OF EXAMPLE")) == 4
    expect lines.filter(line => line.starts_with("Applicant"))
      == ["Applicant U02", "Applicant U03", "Applicant U07", "Applicant U08"]
  })
}

test "the cutoffs are printed, and saved with each round" with scenarios {
  after_a_week(() => {
    _ = round_on(9)
    expect run_command("cutoffs uni").stdout.lines() == [
      "As of round 2, 9 September 2026.",
      "",
      "course  category   cutoff  places  offers  accepted  waiting",
      "MED     merit       84.25       1       1         1        1",
      "MED     catchment    76.5       1       1         1        0",
      "PHM     merit          79       1       1         1        1",
      "PHM     elds           64       1       1         0        0",
      "BCH     merit          64       2       2         1        0",
    ]
    expect lines_of("uni/round-1/cutoffs.csv")[1] == "MED,merit,88.5,1,1,0,2"
    expect lines_of("uni/round-2/cutoffs.csv")[1] == "MED,merit,84.25,1,1,1,1"
  })
}

test "an applicant can ask for an explanation" with scenarios {
  after_a_week(() => {
    _ = round_on(9)
    explained = run_command("explain uni u03").stdout
    expect explained.starts_with("Chiamaka Eze, applicant U03\nAs of round 2")
    expect explained.contains("Not eligible: it needs physics")
    expect explained.contains("Round 2: moved up from Biochemistry (BCH) to Pharmacy (PHM)")
    expect run_command("explain uni U99") == refused("U99 isn't in applicants.csv")
  })
}

test "running a round again changes nothing" with scenarios {
  after_a_week(() => {
    _ = round_on(9)
    expect round_on(9) == "There are no new replies, lapses or offers, so no round was added.\n"
    expect read_file("uni/round-3/record.json") is none
  })
}

test "a dry run shows the changes that the real one then makes" with scenarios {
  after_a_week(() => {
    preview = round_on(9, "--dry-run")
    expect read_file("uni/round-2/record.json") is none
    _ = round_on(9)
    changes = read_file("uni/round-2/changes.txt") else panic("the round was saved")
    expect preview == "{changes}\nThat was a dry run, so nothing was saved.\n"
  })
}

test "the day changes at midnight in Nigeria, and a round can't be in the future" with scenarios {
  with_office(() => {
    half_past_midnight = time.parse("2026-08-31T00:30:00+01:00") else panic("that's a time")
    move_clock(half_past_midnight - Clock.now())
    expect run_command(round_command(1))
      == refused("only a dry run can be dated after today, which is 2026-08-31")
    _ = round_on(1, "--dry-run")
    expect run_command("round uni --reply-by 2026-08-30")
      == refused("--reply-by is before the round's date, 2026-08-31")
    expect run_command("round uni --reply-by 2026-08-31").stdout.starts_with("Round 1, 31 August")
  })
}

test "nothing lapses while the replies can't be read" with scenarios {
  after_a_week(() => {
    write_replies("U2,2026-09-02,accept,PHM\n")
    expect run_command(round_command(9))
      == refused("replies.csv line 2: U2 isn't in applicants.csv")
    write_file("uni/replies.csv", "")
    expect run_command(round_command(9)) == refused("replies.csv has no column called id")
    write_file("uni/replies.csv", [0xe9])
    expect run_command(round_command(9)) == refused("replies.csv has to be saved as UTF-8")
    remove_file("uni/replies.csv")
    expect run_command(round_command(9)) == CommandResult {
      exit_code: 3,
      stderr: "offers: \"uni/replies.csv\": no such file or folder\n",
    }

    expect read_file("uni/round-2/record.json") is none
  })
}

// Efe has the top score, and her row spells English like this.
fn write_efe_and_ada(english: Str) {
  write_courses("LAW", subjects: "English; Government|History")
  write_places("LAW,merit,1")
  write_file("uni/subjects.csv", "subject\nENGLISH\nGovernment\nHistory\nYoruba\nEconomics\n")
  write_applicants(
    "U01,Efe,95,,,{english}; Government,LAW\nU02,Ada,90,,,English; History; Yoruba,LAW\n"
  )
}

test "a misspelled subject stops every command until it's put right" with scenarios {
  with_office(() => {
    write_efe_and_ada("englsh")
    expect_every_command_refused(1, "applicants.csv line 2: englsh isn't a subject in subjects.csv")

    expect read_file("uni/round-1/record.json") is none
    write_efe_and_ada("english")
    expect round_on(1, "--dry-run").lines() == [
      "Round 1, 1 September 2026: 0 replies, 0 lapsed offers, 1 new offer, 0 moves up.",
      "",
      "U01: offered Law (LAW) in the merit category.",
      "",
      "That was a dry run, so nothing was saved.",
    ]
  })
}

test "subjects only go unchecked if there's no subjects.csv at all" with scenarios {
  with_office(() => {
    write_efe_and_ada("englsh")
    write_file("uni/subjects.csv", [0xe9])
    expect run_command(round_command(1)) == refused("subjects.csv has to be saved as UTF-8")
    remove_file("uni/subjects.csv")
    _ = round_on(1)
    expect lines_of("uni/round-1/offers.csv")[1..] == ["U02,Ada,90,LAW,merit,pending,2026-09-08"]
  })
}

test "an acceptance of a new offer isn't taken for a repeat of one from earlier that day"
    with scenarios {
  with_courses("MED LAW ECO", "A,Ada,80,,,,MED;LAW\n", () => {
    write_places("MED,merit,0\nLAW,merit,1\nECO,merit,0")
    _ = round_on(1)
    write_places("MED,merit,1\nLAW,merit,1\nECO,merit,0")
    expect round_on(1).contains("1 move up")

    // Ada would rather have LAW after all, so it's offered again, and she accepts again that day.
    rows = "A,2026-09-09,decline,MED\nA,2026-09-09,accept,LAW\n"
    write_replies(rows)
    expect round_on(9).contains("that offer no longer stood")
    write_replies("{each("", rows)}A,2026-09-09,accept,LAW\n")
    _ = round_on(20)
    expect lines_of("uni/round-4/offers.csv")[1..] == ["A,Ada,80,LAW,merit,accepted,"]
    expect round_on(20).starts_with("There are no new replies")
  })
}

// Ada is offered LAW on 1 September, and moves up to MED on the 3rd, with a reply due by the 10th.
fn after_a_move_up(scene: fn()) {
  with_courses("MED LAW ECO", "A,Ada,80,,,,MED;LAW\n", () => {
    write_places("MED,merit,0\nLAW,merit,1\nECO,merit,0")
    _ = round_on(1)
    write_places("MED,merit,1\nLAW,merit,1\nECO,merit,0")
    expect round_on(3).contains("1 move up")
    scene()
  })
}

test "an acceptance that's recorded late gives back the turn for the course that it had moved up to"
    with scenarios {
  after_a_move_up(() => {
    // MED lapses and LAW is offered again, which may then lapse too.
    expect round_on(11).contains("1 lapsed offer, 1 new offer")
    has_lapsed_twice = each(false, true)
    if has_lapsed_twice { expect round_on(19).contains("1 lapsed offer") }

    rows = "A,Ada,80,,,,MED;LAW\nB,Bola,70,,,,MED\n"
    write_applicants(rows)
    write_replies("A,2026-09-02,accept,LAW\n")
    _ = round_on(if has_lapsed_twice { 20 } else { 12 })
    latest = if has_lapsed_twice { 5 } else { 4 }
    expect lines_of("uni/round-{latest}/offers.csv")[1..] == ["A,Ada,80,MED,merit,accepted,"]
  })
}

// Four offers of Law lapse in round 2. Three of them had been accepted in time, which the office
// only records for round 3. By round 4 there's a place for each of the three.
fn after_late_recording(scene: fn()) {
  with_office(() => {
    rows = """
      U01,Zainab,95,,,English,MED
      U02,Ada,90,,,English,LAW
      U03,Hauwa,88,,,English,MED; LAW
      U04,Bola,85,,,English,MED; LAW
      U05,Chidi,80,,,English,LAW
      U06,Dayo,70,,,English,LAW
      U07,Efe,65,,,English,LAW
      U08,Femi,60,,,English,LAW
      U09,Gozie,55,,,English,LAW
      U10,Ife,50,,,English,LAW
      """
    write_applicants(rows)
    write_places("MED,merit,1\nLAW,merit,4\n")
    write_courses("MED LAW", subjects: "English")
    expect round_on(1).contains("0 replies, 0 lapsed offers, 5 new offers, 0 moves up.")

    add_replies("U01,2026-09-02,accept,MED")
    expect round_on(9).contains("1 reply, 4 lapsed offers, 4 new offers, 0 moves up.")

    add_replies("""
      U02,2026-09-05,accept,LAW
      U03,2026-09-06,accept,LAW
      U04,2026-09-08,keep,LAW
      U05,2026-09-09,accept,LAW
      U06,2026-09-10,accept,LAW
      U07,2026-09-10,accept,LAW
      U08,2026-09-11,decline,LAW
      U09,2026-09-12,accept,LAW
      """)
    back_in_line = "but the offer lapsed before this was recorded, so is back in line for it."
    expect round_on(17).lines() == [
      "Round 3, 17 September 2026: 8 replies, 0 lapsed offers, 1 new offer, 0 moves up.",
      "Follow up: U02 accepted Law (LAW) on 5 September 2026, {back_in_line}",
      "Follow up: U03 accepted Law (LAW) on 6 September 2026, {back_in_line}",
      "Follow up: U04 accepted Law (LAW) and asked not to be moved on 8 September 2026, {back_in_line}",
      "Follow up: U05 accepted Law (LAW) on 9 September 2026, but that was after the deadline.",
      "Saved in round-3.",
    ]

    add_replies("U01,2026-09-20,withdraw,\nU06,2026-09-21,withdraw,")
    expect round_on(25).lines() == [
      "Round 4, 25 September 2026: 2 replies, 0 lapsed offers, 2 new offers, 0 moves up.",
      "Saved in round-4.",
    ]
    scene()
  })
}

test "an acceptance that's recorded late counts without being sent again" with scenarios {
  after_late_recording(() => {
    expect lines_of("uni/round-4/offers.csv")[1..] == [
      "U02,Ada,90,LAW,merit,accepted,",
      "U03,Hauwa,88,MED,merit,accepted,",
      "U04,Bola,85,LAW,merit,kept,",
      "U07,Efe,65,LAW,merit,accepted,",
      "U09,Gozie,55,LAW,merit,accepted,",
    ]
    expect run_command("cutoffs uni").stdout.lines()[2..] == [
      "course  category  cutoff  places  offers  accepted  waiting",
      "MED     merit         88       1       1         1        0",
      "LAW     merit         55       4       4         4        1",
    ]
    expect run_command("explain uni U04").stdout == """
      Bola, applicant U04
      As of round 4, 25 September 2026.

      Your score is 85, which ranks 4 of 10. You are considered under merit.

      Choice 1: Medicine (MED)
        You asked not to be moved from the place that you hold.

      Choice 2: Law (LAW)
        You hold a place in the merit category: accepted, with a request not to be
        moved.

      What has happened so far
        Round 1: offered Law (LAW) in the merit category.
        Round 2: the offer of Law (LAW) lapsed, as it wasn't accepted by 8
        September 2026.
        Round 3: accepted Law (LAW) and asked not to be moved on 8 September 2026,
        but the offer lapsed before this was recorded, so is back in line for it.
        Round 4: offered Law (LAW) in the merit category.

      """
  })
}

const lending_places = """
  course,category,places,lend_to,lend_from
  LAW,merit,1,,
  LAW,catchment,1,,
  LAW,elds,2,catchment; merit,2026-09-09
  ECO,merit,1,,
  ECO,elds,2,Merit,2026-09-09
  ECO,catchment,1,,
  """

const lending_applicants = """
  U01,Ada,90,,,English,LAW
  U02,Bola,85,,catchment,English,LAW
  U03,Chidi,80,,,English,LAW; ECO
  U04,Dayo,75,,,English,LAW; ECO
  U05,Efe,70,,,English,ECO
  U06,Femi,65,,catchment,English,LAW
  U07,Gozie,60,,,English,ECO
  U08,Hauwa,55,,elds,English,ECO
  """

const latecomer = "\nU09,Ibrahim,50,,elds,English,LAW"

// Three elds places stay empty in round 1, and are lent in round 2.
fn after_lending(scene: fn()) {
  with_office(() => {
    write_courses("LAW ECO", subjects: "English")
    write_file("uni/places.csv", lending_places)
    write_applicants(lending_applicants)
    expect round_on(1).lines() == [
      "Round 1, 1 September 2026: 0 replies, 0 lapsed offers, 4 new offers, 0 moves up.",
      "Saved in round-1.",
    ]

    write_replies("""
        U01,2026-09-02,accept,LAW
        U02,2026-09-03,keep,LAW
        U03,2026-09-04,accept,ECO
        U08,2026-09-05,accept,ECO
        """)
    expect round_on(9).lines() == [
      "Round 2, 9 September 2026: 4 replies, 0 lapsed offers, 3 new offers, 1 move up.",
      "On loan: 3 places.",
      "Saved in round-2.",
    ]
    scene()
  })
}

test "loans are named in the cutoffs, the offers and the letters" with scenarios {
  after_lending(() => {
    printed = run_command("cutoffs uni").stdout
    expect printed.lines() == [
      "As of round 2, 9 September 2026.",
      "",
      "course  category               cutoff  places  offers  accepted  waiting",
      "LAW     merit                      90       1       1         1        4",
      "LAW     catchment                  85       1       1         1        1",
      "LAW     elds                     none       0       0         0        0",
      "LAW     catchment (from elds)      65       1       1         0        0",
      "LAW     merit (from elds)          80       1       1         1        1",
      "ECO     merit                      75       1       1         0        3",
      "ECO     elds                       55       1       1         1        0",
      "ECO     catchment                none       1       0         0        0",
      "ECO     merit (from elds)          70       1       1         0        1",
    ]
    expect lines_of("uni/round-2/cutoffs.csv")[1..].map(line => line.replace(",", " "))
      == printed.lines()[3..].map(line => line.words().list().join(" "))
    expect lines_of("uni/round-2/offers.csv").has("U03,Chidi,80,LAW,merit (from elds),accepted,")
    expect lines_of("uni/round-2/letters.txt")
      .join(" ")
      .contains("a place in Law (LAW), in the catchment (from elds) category.")
  })
}

test "a loan is explained to someone who waits for it, and to a latecomer in the lender's category"
    with scenarios {
  after_lending(() => {
    expect run_command("explain uni U04").stdout == """
      Dayo, applicant U04
      As of round 2, 9 September 2026.

      Your score is 75, which ranks 4 of 8. You are considered under merit.

      Choice 1: Law (LAW)
        Under merit, no place is free, and the cutoff is 90. You are number 3 in
        line.
        The places reserved for catchment aren't open to you.
        Under merit (from elds), no place is free, and the cutoff is 80. You are
        number 1 in line.

      Choice 2: Economics (ECO)
        You hold a place in the merit category: awaiting a reply by 16 September
        2026.

      What has happened so far
        Round 2: offered Economics (ECO) in the merit category.

      """

    write_applicants("{lending_applicants}{latecomer}")
    expect run_command("explain uni U09").stdout == """
      Ibrahim, applicant U09
      As of round 2, 9 September 2026.

      Your score is 50, which ranks 9 of 9. You are considered under merit and
      elds.

      Choice 1: Law (LAW)
        Under merit, no place is free, and the cutoff is 90. You are number 5 in
        line.
        The places reserved for catchment aren't open to you.
        Under elds, every place is on loan until its holder leaves it. You are
        number 1 in line.

      """
  })
}

test "a place that a borrower leaves goes to a latecomer in its category, or is lent again"
    with scenarios {
  after_lending(() => {
    write_applicants("{lending_applicants}{latecomer}")
    write_replies("U01,2026-09-10,withdraw,\nU05,2026-09-11,decline,ECO")
    expect round_on(12, "--dry-run").lines() == [
      "Round 3, 12 September 2026: 2 replies, 0 lapsed offers, 2 new offers, 0 moves up.",
      "On loan: 2 places.",
      "",
      "U01: withdrew on 10 September 2026.",
      "U05: declined Economics (ECO) on 11 September 2026.",
      "U02: the place in Law (LAW) is now in the merit category.",
      "U06: the place in Law (LAW) is now in the catchment category.",
      "U07: offered Economics (ECO) in the merit (from elds) category.",
      "U09: offered Law (LAW) in the elds category.",
      "",
      "That was a dry run, so nothing was saved.",
    ]
  })
}

test "clearing or postponing a row's lending stops new loans, and those made stand" with scenarios {
  after_lending(() => {
    stopped = lending_places.replace("Merit,2026-09-09", each(",", "merit,2026-09-13"))
    write_file("uni/places.csv", stopped)
    expect run_command("cutoffs uni").stdout.lines().last()
      == "ECO     merit (from elds)          70       1       1         0        0"

    write_replies("U08,2026-09-10,withdraw,")
    expect round_on(12).lines() == [
      "Round 3, 12 September 2026: 1 reply, 0 lapsed offers, 0 new offers, 0 moves up.",
      "On loan: 3 places.",
      "Saved in round-3.",
    ]
  })
}

test "a row can't be cut below what it has lent" with scenarios {
  after_lending(() => {
    write_file("uni/places.csv", lending_places.replace("LAW,elds,2", "LAW,elds,1"))
    expect run_command(round_command(12))
      == refused("places.csv has to give LAW elds at least 2 places, for its standing offers")
  })
}

test "a mistake in lending stops every command" with scenarios {
  after_lending(() => {
    write_file("uni/places.csv", lending_places.replace("catchment; merit", "catchmnt; merit"))
    expect_every_command_refused(
      9,
      "places.csv line 4: lend_to lists catchmnt, which LAW has no row for",
    )
  })
}

const silent_applicants = """
  U01,Ada,90,,,,ART; ECO
  U02,Bola,85,,,,LAW
  U03,Chidi,80,,,,LAW
  U04,Dayo,75,,,,ECO
  U05,Efe,70,,,,ART; ECO
  U06,Femi,65,,,,ECO; ART
  U07,Gozie,60,,,,ART; ECO
  U08,Hauwa,55,,,,ECO; ART
  U09,Ife,50,,elds,,ECO
  """

// U01 is dropped in round 3 for an earlier lapse, and U05 and U06 in round 5, as theirs lapse.
fn after_drops(scene: fn()) {
  with_courses("LAW ECO ART", silent_applicants, () => {
    write_file(
      "uni/places.csv",
      "course,category,places,lend_to\nLAW,merit,1,\nLAW,elds,1,merit\nECO,merit,1,\nART,merit,1,",
    )
    expect round_on(1, "--drop-silent").lines() == [
      "Round 1, 1 September 2026: 0 replies, 0 lapsed offers, 4 new offers, 0 moves up.",
      "On loan: 1 place.",
      "Saved in round-1.",
    ]

    add_replies("U02,2026-09-02,accept,LAW\nU03,2026-09-03,accept,LAW\nU04,2026-09-04,accept,ECO")
    expect round_on(9).lines() == [
      "Round 2, 9 September 2026: 3 replies, 1 lapsed offer, 1 new offer, 0 moves up.",
      "On loan: 1 place.",
      "Saved in round-2.",
    ]
    expect round_on(10, "--drop-silent", reply_by: 16).lines() == [
      "Round 3, 10 September 2026: 0 replies, 0 lapsed offers, 0 new offers, 0 moves up.",
      "On loan: 1 place.",
      "Dropped: 1 applicant.",
      "Saved in round-3.",
    ]

    add_replies("U04,2026-09-11,withdraw,")
    expect round_on(11, reply_by: 16).lines() == [
      "Round 4, 11 September 2026: 1 reply, 0 lapsed offers, 1 new offer, 0 moves up.",
      "On loan: 1 place.",
      "Saved in round-4.",
    ]
    expect round_on(17, "--drop-silent").lines() == [
      "Round 5, 17 September 2026: 0 replies, 2 lapsed offers, 2 new offers, 0 moves up.",
      "On loan: 1 place.",
      "Dropped: 2 applicants.",
      "Saved in round-5.",
    ]
    scene()
  })
}

test "the dropped are listed after the lapses, get no letter and count in no line" with scenarios {
  after_drops(() => {
    expect lines_of("uni/round-5/changes.txt")[4..] == [
      "U05: the offer of Art (ART) lapsed, as it wasn't accepted by 16 September 2026.",
      "U06: the offer of Economics (ECO) lapsed, as it wasn't accepted by 16 September 2026.",
      "U05: dropped for letting an offer lapse.",
      "U06: dropped for letting an offer lapse.",
      "U07: offered Art (ART) in the merit category.",
      "U08: offered Economics (ECO) in the merit category.",
    ]
    expect read_file("uni/round-3/letters.txt") == ""
    expect lines_of("uni/round-5/letters.txt").filter(line => line.starts_with("Applicant"))
      == ["Applicant U07", "Applicant U08"]
    expect run_command("cutoffs uni").stdout.lines() == [
      "As of round 5, 17 September 2026.",
      "",
      "course  category           cutoff  places  offers  accepted  waiting",
      "LAW     merit                  85       1       1         1        1",
      "LAW     elds                 none       0       0         0        0",
      "LAW     merit (from elds)      80       1       1         1        0",
      "ECO     merit                  55       1       1         0        1",
      "ART     merit                  60       1       1         0        0",
    ]
  })
}

test "a drop is explained, until the applicant withdraws" with scenarios {
  after_drops(() => {
    expect run_command("explain uni U05").stdout == """
      Efe, applicant U05
      As of round 5, 17 September 2026.

      Your score is 70, which ranks 5 of 9. You are considered under merit.

      Choice 1: Art (ART)
        You were dropped for letting an offer lapse.

      Choice 2: Economics (ECO)
        You were dropped for letting an offer lapse.

      What has happened so far
        Round 2: offered Art (ART) in the merit category.
        Round 5: the offer of Art (ART) lapsed, as it wasn't accepted by 16
        September 2026.
        Round 5: dropped for letting an offer lapse.

      """

    add_replies("U05,2026-09-17,accept,ART\nU05,2026-09-18,withdraw,")
    expect round_on(18).lines()[2..] == [
      "Follow up: U05 accepted Art (ART) on 17 September 2026, but that was after the deadline.",
      "Saved in round-6.",
    ]
    expect run_command("explain uni U05").stdout.count("\n  You have withdrawn.\n") == 2
  })
}

test "a timely reply that's recorded late cancels a drop in time for that round's offers"
    with scenarios {
  after_drops(() => {
    // U03, who borrows from elds, turns out to be a member, which is no reason for doubt.
    write_applicants(silent_applicants.replace("Chidi,80,,", "Chidi,80,,elds"))
    add_replies("U05,2026-09-12,decline,ART\nU06,2026-09-13,accept,ECO\nU08,2026-09-18,decline,ECO")
    found = "accepted Economics (ECO) on 13 September 2026, but the offer lapsed before this was"
      + " recorded, so is back in line for it."
    expect round_on(25, "--drop-silent --dry-run", reply_by: 30).lines() == [
      "Round 6, 25 September 2026: 3 replies, 1 lapsed offer, 2 new offers, 0 moves up.",
      "On loan: 1 place.",
      "Dropped: 1 applicant.",
      "Follow up: U06 {found}",
      "",
      "U05: declined Art (ART) on 12 September 2026.",
      "U06: {found}",
      "U08: declined Economics (ECO) on 18 September 2026.",
      "U07: the offer of Art (ART) lapsed, as it wasn't accepted by 24 September 2026.",
      "U07: dropped for letting an offer lapse.",
      "U05: offered Economics (ECO) in the merit category.",
      "U06: offered Art (ART) in the merit category.",
      "",
      "That was a dry run, so nothing was saved.",
    ]
  })
}

test "in a folder from before drops, a decline that was recorded late goes by its date"
    with scenarios {
  after_a_move_up(() => {
    write_places("MED,merit,1\nLAW,merit,0\nECO,merit,0")
    expect round_on(11).contains("1 lapsed offer, 0 new offers")
    day = each(10, 11)
    add_replies("A,{september(day)},decline,MED")
    expect round_on(12).ends_with("Saved in round-4.\n")

    saved = read_file("uni/round-4/record.json") else panic("the round was saved")
    earlier = saved.replace(`,"silence":"excused"`, "")
    expect not earlier.contains("silence")
    write_file("uni/round-4/record.json", earlier)
    expect round_on(13, "--drop-silent").lines().has("Dropped: 1 applicant.") == (day == 11)
  })
}

test "the office is told to follow up a `keep` that crossed with a move up" with scenarios {
  after_a_move_up(() => {
    write_replies("A,2026-09-02,keep,LAW\n")
    expect round_on(4).lines()[1]
      == "Follow up: A accepted Law (LAW) and asked not to be moved on 2 September 2026, but had"
        + " moved up before this was recorded, so stays in the new course."
    expect lines_of("uni/round-3/offers.csv")[1..] == ["A,Ada,80,MED,merit,kept,"]
  })
}

test "each reply that doesn't do what it asks is listed to follow up, with the reason"
    with scenarios {
  after_a_week(() => {
    _ = round_on(9)
    write_replies("""
        U06,2026-09-08,accept,PHM
        U01,2026-09-10,accept,MED
        U04,2026-09-10,accept,MED
        U05,2026-09-10,decline,BCH
        U07,2026-09-10,decline,PHM
        U07,2026-09-11,accept,PHM
        U08,2026-09-17,accept,BCH
        """)
    follow_ups = round_on(17).lines().filter_map(line => line.strip_prefix("Follow up: "))
    expect follow_ups.map(line => "{line.first_bytes(3)} {line.cut_text(", but ").1 else ""}") == [
      "U06 the offer lapsed before this was recorded, so is back in line for it.",
      "U01 had already withdrawn.",
      "U04 had already asked not to be moved, which is final.",
      "U05 an accepted place is only given up by withdrawing, so it stands.",
      "U07 that offer no longer stood.",
      "U08 that was after the deadline.",
    ]
  })
}

test "the office is told to delete a row that would accept a new offer by itself" with scenarios {
  after_a_move_up(() => {
    rows = "A,Ada,80,,,,MED;LAW\nB,Bola,70,,,,LAW\n"
    write_applicants(rows)
    reply = each("accept", "keep")
    decline = "A,2026-09-09,decline,MED\n"
    write_replies("{decline}A,2026-09-09,{reply},LAW\n")
    warning = "Check: once this round is saved, delete the row A,2026-09-09,{reply},LAW from"
      + " replies.csv, or it will also accept the new offer."
    expect round_on(9).lines().has(warning)
    expect lines_of("uni/round-3/changes.txt").has(warning)

    // Once the row is gone, Ada is free to decline the new offer, as her letter says.
    write_replies("{decline}A,2026-09-10,decline,LAW\n")
    _ = round_on(10)
    expect lines_of("uni/round-4/offers.csv")[1..] == ["B,Bola,70,LAW,merit,pending,2026-09-17"]
  })
}

test "ditto marks stop the round, and don't hide an acceptance" with scenarios {
  rows = "U1,Ada,90,,,,MED\nU2,Bola,80,,,,PHM\nU3,Chidi,70,,,,BCH\nU4,Dayo,60,,,,BCH\n"
  with_courses("MED PHM BCH", rows, () => {
    _ = round_on(1)
    write_file(
      "uni/replies.csv",
      """
        id,date,reply,course,how
        U1,2026-09-02,accept,MED,phone
        U2,2026-09-02,accept,PHM,"
        U3,2026-09-02,accept,BCH,"
        """,
    )
    expect run_command(round_command(9, "--drop-silent")) == refused(
      "replies.csv line 3: a cell has a line break in it, which can hide rows, so look for a stray"
        + " quote such as a ditto mark"
    )
    expect read_file("uni/round-2/record.json") is none
  })
}

// Bola (U2) is offered BCH on 1 September, and moves up to MED on the 3rd, due by the 10th. She
// declines that or lets it lapse. BCH is offered again on the 13th and lapses, and she's dropped.
fn after_a_second_offer(declines_medicine: Bool, scene: fn()) {
  rows = """
    U1,Ada,90,,,,MED
    U2,Bola,80,,,,MED; BCH
    U3,Chidi,70,,,,BCH
    U4,Dayo,60,,,,BCH
    U5,Efe,50,,,,BCH
    U6,Femi,40,,,,MED
    """
  with_courses("MED PHM BCH", rows, () => {
    _ = round_on(1)
    add_replies("U1,2026-09-02,withdraw,")
    _ = round_on(3)
    add_replies("U3,2026-09-04,decline,BCH")
    if declines_medicine { add_replies("U2,2026-09-04,decline,MED") }
    _ = round_on(13)
    add_replies("U6,2026-09-14,accept,MED")
    expect round_on(21, "--drop-silent").lines().has("Dropped: 1 applicant.")
    add_replies("U4,2026-09-22,decline,BCH")
    scene()
  })
}

test "an acceptance only counts for a lapsed offer that had been made by its date" with scenarios {
  back_in_line = "the offer lapsed before this was recorded, so is back in line for it"
  (declines_medicine, day, remark, offered) = each(
    (false, 11, "that was after the deadline", "U5"),
    (true, 2, "that offer no longer stood", "U5"),
    (false, 1, back_in_line, "U2"),
    (false, 13, back_in_line, "U2"),
  )
  after_a_second_offer(declines_medicine, () => {
    add_replies("U2,{september(day)},accept,BCH")
    accepted = "accepted Biochemistry (BCH) on {day} September 2026, but {remark}."
    expect round_on(23, "--drop-silent --dry-run").lines() == [
      "Round 5, 23 September 2026: 2 replies, 0 lapsed offers, 1 new offer, 0 moves up.",
      "Follow up: U2 {accepted}",
      "",
      "U2: {accepted}",
      "U4: declined Biochemistry (BCH) on 22 September 2026.",
      "{offered}: offered Biochemistry (BCH) in the merit category.",
      "",
      "That was a dry run, so nothing was saved.",
    ]
  })
}

test "a decline only cancels a drop if its offer had been made by its date" with scenarios {
  after_a_second_offer(declines_medicine: false, () => {
    day = each(11, 13)
    add_replies("U2,{september(day)},decline,BCH")
    _ = round_on(23)
    expect run_command("explain uni U2").stdout.contains("You were dropped") == (day == 11)
  })
}

test "declining a later offer in time keeps the letter's promise, and a day late doesn't"
    with scenarios {
  with_courses("MED PHM BCH", "U1,Ada,90,,,,MED; PHM; BCH\nU2,Bola,80,,,,PHM; MED; BCH\n", () => {
    _ = round_on(1)
    _ = round_on(9)
    add_replies("U1,2026-09-16,decline,PHM\nU2,2026-09-17,decline,MED")
    expect round_on(17, "--drop-silent --dry-run").lines() == [
      "Round 3, 17 September 2026: 2 replies, 0 lapsed offers, 1 new offer, 0 moves up.",
      "Dropped: 1 applicant.",
      "",
      "U1: declined Pharmacy (PHM) on 16 September 2026.",
      "U2: declined Medicine (MED) on 17 September 2026.",
      "U2: dropped for letting an offer lapse.",
      "U1: offered Biochemistry (BCH) in the merit category.",
      "",
      "That was a dry run, so nothing was saved.",
    ]
  })
}

// An earlier release saved this. U1 let MED lapse and then declined PHM in time, while U2 declined
// PHM in time and then let BCH lapse. Both were dropped.
const dropped_after_declining: [u8] = embed "../test/dropped_after_declining.json"

test "in mid-season, a drop is cancelled if a later offer had been declined in time"
    with scenarios {
  with_courses("MED PHM BCH", "U1,Ada,90,,,,MED; PHM; BCH\nU2,Bola,80,,,,PHM; BCH; MED\n", () => {
    write_file("uni/round-4/record.json", dropped_after_declining)
    add_replies("U2,2026-09-02,decline,PHM\nU1,2026-09-10,decline,PHM")
    expect round_on(13, "--drop-silent --dry-run").lines() == [
      "Round 5, 13 September 2026: 0 replies, 0 lapsed offers, 1 new offer, 0 moves up.",
      "",
      "U1: offered Biochemistry (BCH) in the merit category.",
      "",
      "That was a dry run, so nothing was saved.",
    ]
  })
}

test "a comma between alternatives stops the round" with scenarios {
  rows = "U1,Ada,90,,,English; Biology,BCH\nU2,Bola,80,,,English; Biology; Agric,BCH\n"
  with_courses("BCH", rows, () => {
    remove_file("uni/subjects.csv")
    write_courses("BCH", subjects: `"English; 1 of Biology, Agric"`)
    expect run_command(round_command(1)) == refused(
      "courses.csv line 2: \"1 of Biology\" has a count but just one subject: alternatives are"
        + " separated by |, and a comma means \"and\""
    )
  })
}

test "someone who keeps another place isn't said to be back in line" with scenarios {
  rows = "U1,Ada,90,,,,MED\nU2,Bola,80,,,,MED; PHM; BCH\nU3,Chidi,70,,,,PHM\nU4,Dayo,60,,,,PHM\n"
  with_courses("MED PHM BCH", rows, () => {
    _ = round_on(1)
    add_replies("U1,2026-09-02,accept,MED")
    _ = round_on(9)
    add_replies("U2,2026-09-10,keep,BCH\nU2,2026-09-03,accept,PHM\nU3,2026-09-12,decline,PHM")
    found =
      "accepted Pharmacy (PHM) on 3 September 2026, but the offer lapsed before this was recorded."
    expect round_on(13, "--dry-run").lines() == [
      "Round 3, 13 September 2026: 3 replies, 0 lapsed offers, 1 new offer, 0 moves up.",
      "Follow up: U2 {found}",
      "",
      "U2: {found}",
      "U2: accepted Biochemistry (BCH) and asked not to be moved on 10 September 2026.",
      "U3: declined Pharmacy (PHM) on 12 September 2026.",
      "U4: offered Pharmacy (PHM) in the merit category.",
      "",
      "That was a dry run, so nothing was saved.",
    ]

    _ = round_on(13)
    expect run_command("explain uni U2").stdout
      .words()
      .list()
      .join(" ")
      .contains("Round 3: {found}")
  })
}

test "a lost or damaged record is never taken for a fresh start" with scenarios {
  after_a_week(() => {
    write_file("uni/latest-round.txt", "round-2\n")
    expect run_command(round_command(9)) == refused(
      "round-2/record.json is missing, and has to be put back: it holds the standing offers"
    )

    remove_file("uni/latest-round.txt")
    write_file("uni/round-1/record.json", `{}`)
    expect run_command(round_command(9)) == refused("round-1/record.json is another round's record")
    write_file("uni/round-1/record.json", `{"rounds":[`)
    expect run_command(round_command(9)).stderr
      .starts_with("offers: round-1/record.json is damaged")
  })
}

test "a round with nothing to offer doesn't stop the first real one" with scenarios {
  with_office(() => {
    write_applicants("")
    expect round_on(1).starts_with("There are no new replies")
    write_file("uni/applicants.csv", example_applicants)
    expect round_on(1).ends_with("Saved in round-1.\n")
  })
}

test "a folder that's only named like a round is ignored, but a damaged marker isn't"
    with scenarios {
  after_a_week(() => {
    write_file("uni/{each("round-07", "round-+7", "round-7 copy")}/notes.txt", "")
    expect round_on(9).ends_with("Saved in round-2.\n")
    write_file("uni/latest-round.txt", each("", "round-0"))
    expect run_command(round_command(9)) == refused("latest-round.txt doesn't name a round")
  })
}

test "a wrong command line exits with 2" with scenarios {
  with_office(() => {
    expect run_command(each("", "round uni", "round uni --reply-by 2026-02-30")).exit_code == 2
  })
}

table Concurrent | arguments: Text {
  round          | round_command(9)
  other_round    | round_command(10, reply_by: 20)
  dropping_round | round_command(9, "--drop-silent")
  cutoffs        | "cutoffs uni"
}

test "two commands at once act as if one ran after the other" (
  first: Concurrent,
  second: Concurrent,
) with scenarios {
  after_a_week(() => check_concurrent(first.arguments, second.arguments))
}

test "whatever fails, a round is saved whole or not at all" with scenarios {
  after_a_week(() => check_all_or_nothing(round_command(9), reads: [
    "cutoffs uni",
    round_command(9, "--dry-run"),
  ]))
}

// The rest of this file plays whole seasons through the files, as the students see them. They know
// only their own letters and replies, and after each round offers.csv has to agree with them.

const course_codes: List<Text> = ["MED", "LAW", "ECO"]

type Student {
  id: Text,
  score: Int,
  choices: List<Text>,
  course: Text? = none,
  status: Text = "pending",
  deadline: Int = 0,  // a day in September, as are all the days here
  ever_offered: List<Text> = [],
  can_accept: List<Text> = [],   // the course, and those that the offer moved up from
  turned_down: List<Text> = [],  // declined, so never to be offered again
  has_withdrawn: Bool = false,
  letter_to_answer: Text? = none,
  rows: List<(Int, Text, Text)> = [],  // the day, the reply and the course
}

fn Student.send(edit self, day: Int, reply: Str, course: Str) {
  is_repeat = @rows.has((day, reply, course))
  @rows.push((day, reply, course))
  is_pending = @status == "pending"
  if reply == "withdraw" {
    (@course, @has_withdrawn) = (none, true)
  } else if reply == "decline" {
    if is_repeat or (@course == course and not is_pending) { return }
    if @course == course { @course = none }
    @turned_down.push(course)
  } else if @course is not none and @can_accept.has(course) and not @turned_down.has(course) {
    if is_pending and day > @deadline { return }
    if @status != "kept" {
      @status = if reply == "keep" { "kept" } else { "accepted" }
    }
  }
}

// A reply may be about any letter so far, and may come too late.
fn Student.maybe_reply(edit self, edit rng: random.Rng, day: Int) {
  course = copy rng.choice(@ever_offered) else return
  match rng.below(40) {
    0 => @send(day, "withdraw", course)
    1..=2 => @send(day, "keep", course)
    3..=8 => @send(day, "accept", course)
    9..=13 => @send(day, "decline", course)

    // The student turns down a move up, and asks for the first course back.
    14..=25 => if @can_accept is [first, .., latest] {
      (wanted, unwanted) = (copy first, copy latest)
      @send(day, "decline", unwanted)
      @send(day, if rng.below(2) == 0 { "accept" } else { "keep" }, wanted)
    }
    else => {}
  }
}

fn Student.read_letter(edit self, letter: Str, day: Int, reply_by: Int) {
  course = course_codes.first_where(
    code => letter.contains("OFFER OF ADMISSION: {course_names[code]}")
  ) else panic("a letter names its course")
  expect @choices.has(course) and not @turned_down.has(course)
  expect not @has_withdrawn and @status != "kept"
  expect letter.contains("so it replaces that offer") == (@course is not none)
  if @course is some(held) {
    expect (@choices.find(course) else 3) < (@choices.find(held) else 0)
    @deadline = max(@deadline, reply_by)
  } else {
    (@deadline, @can_accept) = (reply_by, [])
  }

  expect letter.contains("must reach us by {@deadline} September") == (@status == "pending")
  @course = course
  @can_accept.push(course)
  @ever_offered.push(course)
  @letter_to_answer = course
}

// Someone who tried to accept a course earlier on the day that it's offered does so again at once.
fn Student.repeat_acceptance(edit self, day: Int) {
  course = @letter_to_answer.take() else return
  for (sent, reply, named) in copy @rows {
    if sent == day and named == course and reply is "accept" | "keep" { @send(day, reply, named) }
  }
}

// The cells of offers.csv that follow the score, or none if the student shouldn't be in it.
fn Student.holding(self) -> Text? {
  deadline = if @status == "pending" { "{september(@deadline)}" } else { "" }
  "{try @course},merit,{@status},{deadline}"
}

// The office corrects scores, reorders choices, adds applicants and adds places.
fn edit_intake(edit students: List<Student>, edit seats: [Int; 3], edit rng: random.Rng) {
  if students.size < 4 or rng.below(4) == 0 {
    students.push(Student { id: "S{students.size}", score: 5, choices: course_codes })
  }

  for edit student in students {
    if rng.below(3) == 0 { student.score = rng.below(10) }
    if student.ever_offered.is_empty() or rng.below(10) == 0 { rng.shuffle(edit student.choices) }
  }

  if rng.below(2) == 0 { seats[rng.below(3)] += 1 }
  rows = students.map(it => "{it.id},{it.id},{it.score},,,,{it.choices.join(";")}\n")
  write_applicants(rows.join(""))

  var places = ""
  for at, code in course_codes { places.add("{code},merit,{seats[at]}\n") }
  write_places(places)
}

test "each student holds just what their letters and replies say, all season" (seed: u64)
    with scenarios {
  with_office(() => {
    var rng = random.new(seed), students = List<Student>(), seats = [0, 1, 1]
    var day = 1, rounds = 0, rows_read = Map<Text, Size>()
    replaces_replies = rng.below(2) == 0
    write_courses(course_codes.join(" "))
    for _ in 0..12 {
      previous = day
      day += rng.below(3)
      edit_intake(edit students, edit seats, edit rng)

      var replies = ""
      for edit student in students {
        student.repeat_acceptance(previous)
        for sent in [previous, day, day] { student.maybe_reply(edit rng, sent) }
        for (sent, reply, course) in student.rows[(rows_read.get(student.id) else 0)..] {
          replies.add("{student.id},{september(sent)},{reply},{course}\n")
        }

        if replaces_replies { rows_read[student.id] = student.rows.size }
        if student.status == "pending" and student.deadline < day { student.course = none }
      }

      write_replies(replies)
      reply_by = day + rng.below(5)
      printed = round_on(day, reply_by: reply_by)

      // No row is left to count again, other than those that the office was told to delete.
      rest = replies.lines().filter(row => not printed.contains("delete the row {row} "))
      write_replies(rest.join("\n"))
      expect round_on(day, "--dry-run", reply_by).starts_with("There are no new replies")

      if read_file("uni/round-{rounds + 1}/letters.txt") is some(letters) {
        rounds += 1
        for letter in letters.replace("\n", " ").split('\u{c}') {
          if letter.is_empty() { continue }
          edit student = students.first_where(it => letter.contains("Applicant {it.id} "))
            else panic("a letter names its student")
          student.read_letter(letter, day, reply_by)
        }
      }

      offers =
        lines_of("uni/round-{rounds}/offers.csv").map(row => row.split(',').map(it => copy it))
      for student in students {
        listed =
          offers.first_where(cells => cells[0] == student.id).map(cells => cells[3..].join(","))
        expect listed == student.holding()
      }
    }
  })
}

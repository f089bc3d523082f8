// These tests run the real main on a simulated machine, in a copy of the example folder.
import server/scenarios { CommandResult, check_all_or_nothing, check_concurrent, run_command }
import server/scenarios { move_clock, read_file, remove_file, write_file }

const courses: [u8] = embed "../example/courses.csv"
const places: [u8] = embed "../example/places.csv"
const applicants: [u8] = embed "../example/applicants.csv"

const plain_courses = "code,name,minimum_score,subjects\nMED,MED,,\nLAW,LAW,,\nECO,ECO,,\n"
const applicants_header = "id,name,score,tie_break,categories,subjects,choices\n"
const no_replies = "id,date,reply,course\n"

const week_of_replies = """
  id,date,reply,course
  U02,2026-09-02,accept,PHM
  U03,2026-09-02,accept,BCH
  U01,2026-09-03,withdraw,
  U04,2026-09-04,keep,MED
  U05,2026-09-08,accept,BCH
  """

const first_round = "round uni --date 2026-09-01 --reply-by 2026-09-08"
const second_round = "round uni --date 2026-09-09 --reply-by 2026-09-16"

fn with_office(scene: fn()) {
  files: [(Str, [u8])] = [
    ("uni/courses.csv", courses),
    ("uni/places.csv", places),
    ("uni/applicants.csv", applicants),
    ("uni/replies.csv", no_replies.bytes),
  ]
  scenarios.run(main, autostart: false, files: files, scene)
}

// Runs the first round, and records a week of replies to it.
fn after_a_week(scene: fn()) {
  with_office(() => {
    expect run_command(first_round).exit_code == 0
    write_file("uni/replies.csv", week_of_replies)
    scene()
  })
}

fn refused(message: Str) -> CommandResult {
  CommandResult { exit_code: 1, stderr: "offers: {message}\n" }
}

fn lines_of(path: Str) -> List<Text> {
  text = read_file(path) else panic("there's no {path}")
  text.lines().map(line => copy line)
}

const second_summary =
  "Round 2, 9 September 2026: 5 replies, 1 lapsed offer, 2 new offers, 2 moves up.\n"

test "the second round follows the chains that a withdrawal and a missed deadline start"
    with scenarios {
  after_a_week(() => {
    expect run_command(second_round)
      == CommandResult { stdout: "{second_summary}Saved in round-2.\n" }
    expect lines_of("uni/round-2/offers.csv")[1..] == [
      "U02,Babatunde Adeyemi,84.25,MED,merit,accepted,",
      "U03,Chiamaka Eze,79,PHM,merit,accepted,",
      "U04,Folake Ogunleye,76.5,MED,catchment,kept,",
      "U05,Emeka Nwosu,72,BCH,merit,accepted,",
      "U07,Ibrahim Musa,64,PHM,elds,pending,2026-09-16",
      "U08,Tamuno Briggs,64,BCH,merit,pending,2026-09-16",
    ]
  })
}

test "only those with a new course get a letter, under the letterhead" with scenarios {
  after_a_week(() => {
    write_file("uni/letterhead.txt", "UNIVERSITY OF EXAMPLE\n")
    _ = run_command(second_round)
    lines = lines_of("uni/round-2/letters.txt")
    expect lines.count(line => line.ends_with("UNIVERSITY OF EXAMPLE")) == 4
    expect lines.filter(line => line.starts_with("Applicant"))
      == ["Applicant U02", "Applicant U03", "Applicant U07", "Applicant U08"]
  })
}

test "the cutoffs are printed, and saved with each round" with scenarios {
  after_a_week(() => {
    _ = run_command(second_round)
    expect run_command("cutoffs uni").stdout.lines() == [
      "As of round 2, 9 September 2026.",
      "",
      "course  category   cutoff  places  offers  accepted  waiting",
      "MED     merit       84.25       1       1         1        1",
      "MED     catchment    76.5       1       1         1        0",
      "PHM     merit          79       1       1         1        1",
      "PHM     elds           64       1       1         0        0",
      "BCH     merit          64       2       2         1        0",
    ]
    expect lines_of("uni/round-1/cutoffs.csv")[1] == "MED,merit,88.5,1,1,0,2"
    expect lines_of("uni/round-2/cutoffs.csv")[1] == "MED,merit,84.25,1,1,1,1"
  })
}

test "an applicant can ask for an explanation" with scenarios {
  after_a_week(() => {
    _ = run_command(second_round)
    explained = run_command("explain uni u03").stdout
    expect explained.starts_with("Chiamaka Eze, applicant U03\nAs of round 2")
    expect explained.contains("Not eligible: it needs physics")
    expect explained.contains("Round 2: moved up from Biochemistry (BCH) to Pharmacy (PHM)")
    expect run_command("explain uni U99") == refused("U99 isn't in applicants.csv")
  })
}

test "running a round again changes nothing" with scenarios {
  after_a_week(() => {
    _ = run_command(second_round)
    expect run_command(second_round).stdout
      == "There are no new replies, lapses or offers, so no round was added.\n"
    expect read_file("uni/round-3/record.json") is none
  })
}

test "a dry run shows the changes that the real one then makes" with scenarios {
  after_a_week(() => {
    preview = run_command("{second_round} --dry-run")
    expect read_file("uni/round-2/record.json") is none
    _ = run_command(second_round)
    changes = read_file("uni/round-2/changes.txt") else panic("the round was saved")
    expect preview
      == CommandResult { stdout: "{changes}\nThat was a dry run, so nothing was saved.\n" }
  })
}

test "the day changes at midnight in Nigeria, and a round can't be in the future" with scenarios {
  with_office(() => {
    half_past_midnight = time.parse("2026-08-31T00:30:00+01:00") else panic("that's a time")
    move_clock(half_past_midnight - Clock.now())
    expect run_command(first_round)
      == refused("only a dry run can be dated after today, which is 2026-08-31")
    expect run_command("{first_round} --dry-run").exit_code == 0
    expect run_command("round uni --reply-by 2026-08-30")
      == refused("--reply-by is before the round's date, 2026-08-31")
    expect run_command("round uni --reply-by 2026-08-31").stdout.starts_with("Round 1, 31 August")
  })
}

test "nothing lapses while the replies can't be read" with scenarios {
  after_a_week(() => {
    write_file("uni/replies.csv", "{no_replies}U2,2026-09-02,accept,PHM\n")
    expect run_command(second_round) == refused("replies.csv line 2: U2 isn't in applicants.csv")
    write_file("uni/replies.csv", "")
    expect run_command(second_round) == refused("replies.csv has no column called id")
    write_file("uni/replies.csv", [0xe9])
    expect run_command(second_round) == refused("replies.csv has to be saved as UTF-8")
    remove_file("uni/replies.csv")
    expect run_command(second_round) == CommandResult {
      exit_code: 3,
      stderr: "offers: \"uni/replies.csv\": no such file or folder\n",
    }

    expect read_file("uni/round-2/record.json") is none
  })
}

test "an acceptance of a new offer isn't taken for a repeat of one from earlier that day"
    with scenarios {
  with_office(() => {
    write_file("uni/applicants.csv", "{applicants_header}A,Ada,80,,,,MED;LAW\n")
    write_file("uni/courses.csv", plain_courses)
    write_file("uni/places.csv", "course,category,places\nMED,merit,0\nLAW,merit,1\nECO,merit,0")
    expect run_command(first_round).exit_code == 0
    write_file("uni/places.csv", "course,category,places\nMED,merit,1\nLAW,merit,1\nECO,merit,0")
    expect run_command(first_round).stdout.contains("1 move up")

    // Ada would rather have LAW after all, so it's offered again, and she accepts again that day.
    rows = "A,2026-09-09,decline,MED\nA,2026-09-09,accept,LAW\n"
    write_file("uni/replies.csv", no_replies + rows)
    expect run_command(second_round).stdout.contains("that offer no longer stood")
    write_file("uni/replies.csv", "{no_replies}{each("", rows)}A,2026-09-09,accept,LAW\n")
    last_round = "round uni --date 2026-09-20 --reply-by 2026-09-27"
    expect run_command(last_round).exit_code == 0
    expect lines_of("uni/round-4/offers.csv")[1..] == ["A,Ada,80,LAW,merit,accepted,"]
    expect run_command(last_round).stdout.starts_with("There are no new replies")
  })
}

test "a lost or damaged record is never taken for a fresh start" with scenarios {
  after_a_week(() => {
    write_file("uni/latest-round.txt", "round-2\n")
    expect run_command(second_round) == refused(
      "round-2/record.json is missing, and has to be put back: it holds the standing offers"
    )

    remove_file("uni/latest-round.txt")
    write_file("uni/round-1/record.json", `{}`)
    expect run_command(second_round) == refused("round-1/record.json is another round's record")
    write_file("uni/round-1/record.json", `{"rounds":[`)
    expect run_command(second_round).stderr.starts_with("offers: round-1/record.json is damaged")
  })
}

test "a wrong command line exits with 2" with scenarios {
  with_office(() => {
    expect run_command(each("", "round uni", "round uni --reply-by 2026-02-30")).exit_code == 2
  })
}

table Concurrent | arguments: Str {
  round          | "round uni --date 2026-09-09 --reply-by 2026-09-16"
  other_round    | "round uni --date 2026-09-10 --reply-by 2026-09-20"
  cutoffs        | "cutoffs uni"
}

test "two commands at once act as if one ran after the other" (
  first: Concurrent,
  second: Concurrent,
) with scenarios {
  after_a_week(() => check_concurrent(first.arguments, second.arguments))
}

test "whatever fails, a round is saved whole or not at all" with scenarios {
  after_a_week(() => check_all_or_nothing(second_round, reads: [
    "cutoffs uni",
    "{second_round} --dry-run",
  ]))
}

// The commands and their options, on the example. The other tests of the real main are in scenes/,
// by subject.
import server/scenarios { move_clock, read_file, run_command, write_file }
import ./scenes/setup { after_a_week, lines_of, refused, round_command, round_on, with_office }

test "the second round follows the chains that a withdrawal and a missed deadline start"
    with scenarios {
  after_a_week(() => {
    expect round_on(9) == """
      Round 2, 9 September 2026: 5 replies, 1 lapsed offer, 2 new offers, 2 moves up.
      Saved in round-2.

      """
    expect lines_of("uni/round-2/offers.csv")[1..] == [
      "U02,Babatunde Adeyemi,84.25,MED,merit,accepted,",
      "U03,Chiamaka Eze,79,PHM,merit,accepted,",
      "U04,Folake Ogunleye,76.5,MED,catchment,kept,",
      "U05,Emeka Nwosu,72,BCH,merit,accepted,",
      "U07,Ibrahim Musa,64,PHM,elds,pending,2026-09-16",
      "U08,Tamuno Briggs,64,BCH,merit,pending,2026-09-16",
    ]
  })
}

test "only those with a new course get a letter, under the letterhead" with scenarios {
  after_a_week(() => {
    write_file("uni/letterhead.txt", "UNIVERSITY OF EXAMPLE\n")
    _ = round_on(9)
    lines = lines_of("uni/round-2/letters.txt")
    expect lines.count(line => line.ends_with("UNIVERSITY OF EXAMPLE")) == 4
    expect lines.filter(line => line.starts_with("Applicant"))
      == ["Applicant U02", "Applicant U03", "Applicant U07", "Applicant U08"]
  })
}

test "the cutoffs are printed, and saved with each round" with scenarios {
  after_a_week(() => {
    _ = round_on(9)
    expect run_command("cutoffs uni").stdout.lines() == [
      "As of round 2, 9 September 2026.",
      "",
      "course  category   cutoff  places  offers  accepted  waiting",
      "MED     merit       84.25       1       1         1        1",
      "MED     catchment    76.5       1       1         1        0",
      "PHM     merit          79       1       1         1        1",
      "PHM     elds           64       1       1         0        0",
      "BCH     merit          64       2       2         1        0",
    ]
    expect lines_of("uni/round-1/cutoffs.csv")[1] == "MED,merit,88.5,1,1,0,2"
    expect lines_of("uni/round-2/cutoffs.csv")[1] == "MED,merit,84.25,1,1,1,1"
  })
}

test "an applicant can ask for an explanation" with scenarios {
  after_a_week(() => {
    _ = round_on(9)
    explained = run_command("explain uni u03").stdout
    expect explained.starts_with("Chiamaka Eze, applicant U03\nAs of round 2")
    expect explained.contains("Not eligible: it needs physics")
    expect explained.contains("Round 2: moved up from Biochemistry (BCH) to Pharmacy (PHM)")
    expect run_command("explain uni U99") == refused("U99 isn't in applicants.csv")
  })
}

test "running a round again changes nothing" with scenarios {
  after_a_week(() => {
    _ = round_on(9)
    expect round_on(9) == "There are no new replies, lapses or offers, so no round was added.\n"
    expect read_file("uni/round-3/record.json") is none
  })
}

test "a dry run shows the changes that the real one then makes" with scenarios {
  after_a_week(() => {
    preview = round_on(9, "--dry-run")
    expect read_file("uni/round-2/record.json") is none
    _ = round_on(9)
    changes = read_file("uni/round-2/changes.txt") else panic("the round was saved")
    expect preview == "{changes}\nThat was a dry run, so nothing was saved.\n"
  })
}

test "the day changes at midnight in Nigeria, and a round can't be in the future" with scenarios {
  with_office(() => {
    half_past_midnight = time.parse("2026-08-31T00:30:00+01:00") else panic("that's a time")
    move_clock(half_past_midnight - Clock.now())
    expect run_command(round_command(1))
      == refused("only a dry run can be dated after today, which is 2026-08-31")
    _ = round_on(1, "--dry-run")
    expect run_command("round uni --reply-by 2026-08-30")
      == refused("--reply-by is before the round's date, 2026-08-31")
    expect run_command("round uni --reply-by 2026-08-31").stdout.starts_with("Round 1, 31 August")
  })
}

test "a wrong command line exits with 2" with scenarios {
  with_office(() => {
    expect run_command(each("", "round uni", "round uni --reply-by 2026-02-30")).exit_code == 2
  })
}

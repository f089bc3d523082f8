// Mistakes in the office's files, which have to stop a round before they cost anyone a place.
import server/scenarios { CommandResult, read_file, remove_file, run_command, write_file }
import ./setup { after_a_week, expect_every_command_refused, lines_of, refused, round_command }
import ./setup { round_on, with_courses, with_office, write_applicants, write_courses }
import ./setup { write_places, write_replies }

test "nothing lapses while the replies can't be read" with scenarios {
  after_a_week(() => {
    write_replies("U2,2026-09-02,accept,PHM\n")
    expect run_command(round_command(9))
      == refused("replies.csv line 2: U2 isn't in applicants.csv")
    write_file("uni/replies.csv", "")
    expect run_command(round_command(9)) == refused("replies.csv has no column called id")
    write_file("uni/replies.csv", [0xe9])
    expect run_command(round_command(9)) == refused("replies.csv has to be saved as UTF-8")
    remove_file("uni/replies.csv")
    expect run_command(round_command(9)) == CommandResult {
      exit_code: 3,
      stderr: "offers: \"uni/replies.csv\": no such file or folder\n",
    }

    expect read_file("uni/round-2/record.json") is none
  })
}

test "ditto marks stop the round, and don't hide an acceptance" with scenarios {
  rows = "U1,Ada,90,,,,MED\nU2,Bola,80,,,,PHM\nU3,Chidi,70,,,,BCH\nU4,Dayo,60,,,,BCH\n"
  with_courses("MED PHM BCH", rows, () => {
    _ = round_on(1)
    write_file(
      "uni/replies.csv",
      """
        id,date,reply,course,how
        U1,2026-09-02,accept,MED,phone
        U2,2026-09-02,accept,PHM,"
        U3,2026-09-02,accept,BCH,"
        """,
    )
    expect run_command(round_command(9, "--drop-silent")) == refused(
      "replies.csv line 3: a cell has a line break in it, which can hide rows, so look for a stray"
        + " quote such as a ditto mark"
    )
    expect read_file("uni/round-2/record.json") is none
  })
}

// Efe has the top score, and her row spells English like this.
fn write_efe_and_ada(english: Str) {
  write_courses("LAW", subjects: "English; Government|History")
  write_places("LAW,merit,1")
  write_file("uni/subjects.csv", "subject\nENGLISH\nGovernment\nHistory\nYoruba\nEconomics\n")
  write_applicants(
    "U01,Efe,95,,,{english}; Government,LAW\nU02,Ada,90,,,English; History; Yoruba,LAW\n"
  )
}

test "a misspelled subject stops every command until it's put right" with scenarios {
  with_office(() => {
    write_efe_and_ada("englsh")
    expect_every_command_refused(1, "applicants.csv line 2: englsh isn't a subject in subjects.csv")

    expect read_file("uni/round-1/record.json") is none
    write_efe_and_ada("english")
    expect round_on(1, "--dry-run").lines() == [
      "Round 1, 1 September 2026: 0 replies, 0 lapsed offers, 1 new offer, 0 moves up.",
      "",
      "U01: offered Law (LAW) in the merit category.",
      "",
      "That was a dry run, so nothing was saved.",
    ]
  })
}

test "subjects only go unchecked if there's no subjects.csv at all" with scenarios {
  with_office(() => {
    write_efe_and_ada("englsh")
    write_file("uni/subjects.csv", [0xe9])
    expect run_command(round_command(1)) == refused("subjects.csv has to be saved as UTF-8")
    remove_file("uni/subjects.csv")
    _ = round_on(1)
    expect lines_of("uni/round-1/offers.csv")[1..] == ["U02,Ada,90,LAW,merit,pending,2026-09-08"]
  })
}

test "a comma between alternatives stops the round" with scenarios {
  rows = "U1,Ada,90,,,English; Biology,BCH\nU2,Bola,80,,,English; Biology; Agric,BCH\n"
  with_courses("BCH", rows, () => {
    remove_file("uni/subjects.csv")
    write_courses("BCH", subjects: `"English; 1 of Biology, Agric"`)
    expect run_command(round_command(1)) == refused(
      "courses.csv line 2: \"1 of Biology\" has a count but just one subject: alternatives are"
        + " separated by |, and a comma means \"and\""
    )
  })
}

// Seasons in which reserved places are lent.
import server/scenarios { run_command, write_file }
import ./setup { expect_every_command_refused, lines_of, refused, round_command, round_on }
import ./setup { with_office, write_applicants, write_courses, write_replies }

const lending_places = """
  course,category,places,lend_to,lend_from
  LAW,merit,1,,
  LAW,catchment,1,,
  LAW,elds,2,catchment; merit,2026-09-09
  ECO,merit,1,,
  ECO,elds,2,Merit,2026-09-09
  ECO,catchment,1,,
  """

const lending_applicants = """
  U01,Ada,90,,,English,LAW
  U02,Bola,85,,catchment,English,LAW
  U03,Chidi,80,,,English,LAW; ECO
  U04,Dayo,75,,,English,LAW; ECO
  U05,Efe,70,,,English,ECO
  U06,Femi,65,,catchment,English,LAW
  U07,Gozie,60,,,English,ECO
  U08,Hauwa,55,,elds,English,ECO
  """

const latecomer = "\nU09,Ibrahim,50,,elds,English,LAW"

// Three elds places stay empty in round 1, and are lent in round 2.
fn after_lending(scene: fn()) {
  with_office(() => {
    write_courses("LAW ECO", subjects: "English")
    write_file("uni/places.csv", lending_places)
    write_applicants(lending_applicants)
    expect round_on(1).lines() == [
      "Round 1, 1 September 2026: 0 replies, 0 lapsed offers, 4 new offers, 0 moves up.",
      "Saved in round-1.",
    ]

    write_replies("""
        U01,2026-09-02,accept,LAW
        U02,2026-09-03,keep,LAW
        U03,2026-09-04,accept,ECO
        U08,2026-09-05,accept,ECO
        """)
    expect round_on(9).lines() == [
      "Round 2, 9 September 2026: 4 replies, 0 lapsed offers, 3 new offers, 1 move up.",
      "On loan: 3 places.",
      "Saved in round-2.",
    ]
    scene()
  })
}

test "loans are named in the cutoffs, the offers and the letters" with scenarios {
  after_lending(() => {
    printed = run_command("cutoffs uni").stdout
    expect printed.lines() == [
      "As of round 2, 9 September 2026.",
      "",
      "course  category               cutoff  places  offers  accepted  waiting",
      "LAW     merit                      90       1       1         1        4",
      "LAW     catchment                  85       1       1         1        1",
      "LAW     elds                     none       0       0         0        0",
      "LAW     catchment (from elds)      65       1       1         0        0",
      "LAW     merit (from elds)          80       1       1         1        1",
      "ECO     merit                      75       1       1         0        3",
      "ECO     elds                       55       1       1         1        0",
      "ECO     catchment                none       1       0         0        0",
      "ECO     merit (from elds)          70       1       1         0        1",
    ]
    expect lines_of("uni/round-2/cutoffs.csv")[1..].map(line => line.replace(",", " "))
      == printed.lines()[3..].map(line => line.words().list().join(" "))
    expect lines_of("uni/round-2/offers.csv").has("U03,Chidi,80,LAW,merit (from elds),accepted,")
    expect lines_of("uni/round-2/letters.txt")
      .join(" ")
      .contains("a place in Law (LAW), in the catchment (from elds) category.")
  })
}

test "a loan is explained to someone who waits for it, and to a latecomer in the lender's category"
    with scenarios {
  after_lending(() => {
    expect run_command("explain uni U04").stdout == """
      Dayo, applicant U04
      As of round 2, 9 September 2026.

      Your score is 75, which ranks 4 of 8. You are considered under merit.

      Choice 1: Law (LAW)
        Under merit, no place is free, and the cutoff is 90. You are number 3 in
        line.
        The places reserved for catchment aren't open to you.
        Under merit (from elds), no place is free, and the cutoff is 80. You are
        number 1 in line.

      Choice 2: Economics (ECO)
        You hold a place in the merit category: awaiting a reply by 16 September
        2026.

      What has happened so far
        Round 2: offered Economics (ECO) in the merit category.

      """

    write_applicants("{lending_applicants}{latecomer}")
    expect run_command("explain uni U09").stdout == """
      Ibrahim, applicant U09
      As of round 2, 9 September 2026.

      Your score is 50, which ranks 9 of 9. You are considered under merit and
      elds.

      Choice 1: Law (LAW)
        Under merit, no place is free, and the cutoff is 90. You are number 5 in
        line.
        The places reserved for catchment aren't open to you.
        Under elds, every place is on loan until its holder leaves it. You are
        number 1 in line.

      """
  })
}

test "a place that a borrower leaves goes to a latecomer in its category, or is lent again"
    with scenarios {
  after_lending(() => {
    write_applicants("{lending_applicants}{latecomer}")
    write_replies("U01,2026-09-10,withdraw,\nU05,2026-09-11,decline,ECO")
    expect round_on(12, "--dry-run").lines() == [
      "Round 3, 12 September 2026: 2 replies, 0 lapsed offers, 2 new offers, 0 moves up.",
      "On loan: 2 places.",
      "",
      "U01: withdrew on 10 September 2026.",
      "U05: declined Economics (ECO) on 11 September 2026.",
      "U02: the place in Law (LAW) is now in the merit category.",
      "U06: the place in Law (LAW) is now in the catchment category.",
      "U07: offered Economics (ECO) in the merit (from elds) category.",
      "U09: offered Law (LAW) in the elds category.",
      "",
      "That was a dry run, so nothing was saved.",
    ]
  })
}

test "clearing or postponing a row's lending stops new loans, and those made stand" with scenarios {
  after_lending(() => {
    stopped = lending_places.replace("Merit,2026-09-09", each(",", "merit,2026-09-13"))
    write_file("uni/places.csv", stopped)
    expect run_command("cutoffs uni").stdout.lines().last()
      == "ECO     merit (from elds)          70       1       1         0        0"

    write_replies("U08,2026-09-10,withdraw,")
    expect round_on(12).lines() == [
      "Round 3, 12 September 2026: 1 reply, 0 lapsed offers, 0 new offers, 0 moves up.",
      "On loan: 3 places.",
      "Saved in round-3.",
    ]
  })
}

test "a row can't be cut below what it has lent" with scenarios {
  after_lending(() => {
    write_file("uni/places.csv", lending_places.replace("LAW,elds,2", "LAW,elds,1"))
    expect run_command(round_command(12))
      == refused("places.csv has to give LAW elds at least 2 places, for its standing offers")
  })
}

test "a mistake in lending stops every command" with scenarios {
  after_lending(() => {
    write_file("uni/places.csv", lending_places.replace("catchment; merit", "catchmnt; merit"))
    expect_every_command_refused(
      9,
      "places.csv line 4: lend_to lists catchmnt, which LAW has no row for",
    )
  })
}

// Seasons with --drop-silent.
import server/scenarios { read_file, run_command, write_file }
import ./setup { add_replies, lines_of, round_on, with_courses, write_applicants, write_places }

const silent_applicants = """
  U01,Ada,90,,,,ART; ECO
  U02,Bola,85,,,,LAW
  U03,Chidi,80,,,,LAW
  U04,Dayo,75,,,,ECO
  U05,Efe,70,,,,ART; ECO
  U06,Femi,65,,,,ECO; ART
  U07,Gozie,60,,,,ART; ECO
  U08,Hauwa,55,,,,ECO; ART
  U09,Ife,50,,elds,,ECO
  """

// U01 is dropped in round 3 for an earlier lapse, and U05 and U06 in round 5, as theirs lapse.
fn after_drops(scene: fn()) {
  with_courses("LAW ECO ART", silent_applicants, () => {
    write_file(
      "uni/places.csv",
      "course,category,places,lend_to\nLAW,merit,1,\nLAW,elds,1,merit\nECO,merit,1,\nART,merit,1,",
    )
    expect round_on(1, "--drop-silent").lines() == [
      "Round 1, 1 September 2026: 0 replies, 0 lapsed offers, 4 new offers, 0 moves up.",
      "On loan: 1 place.",
      "Saved in round-1.",
    ]

    add_replies("U02,2026-09-02,accept,LAW\nU03,2026-09-03,accept,LAW\nU04,2026-09-04,accept,ECO")
    expect round_on(9).lines() == [
      "Round 2, 9 September 2026: 3 replies, 1 lapsed offer, 1 new offer, 0 moves up.",
      "On loan: 1 place.",
      "Saved in round-2.",
    ]
    expect round_on(10, "--drop-silent", reply_by: 16).lines() == [
      "Round 3, 10 September 2026: 0 replies, 0 lapsed offers, 0 new offers, 0 moves up.",
      "On loan: 1 place.",
      "Dropped: 1 applicant.",
      "Saved in round-3.",
    ]

    add_replies("U04,2026-09-11,withdraw,")
    expect round_on(11, reply_by: 16).lines() == [
      "Round 4, 11 September 2026: 1 reply, 0 lapsed offers, 1 new offer, 0 moves up.",
      "On loan: 1 place.",
      "Saved in round-4.",
    ]
    expect round_on(17, "--drop-silent").lines() == [
      "Round 5, 17 September 2026: 0 replies, 2 lapsed offers, 2 new offers, 0 moves up.",
      "On loan: 1 place.",
      "Dropped: 2 applicants.",
      "Saved in round-5.",
    ]
    scene()
  })
}

test "the dropped are listed after the lapses, get no letter and count in no line" with scenarios {
  after_drops(() => {
    expect lines_of("uni/round-5/changes.txt")[4..] == [
      "U05: the offer of Art (ART) lapsed, as it wasn't accepted by 16 September 2026.",
      "U06: the offer of Economics (ECO) lapsed, as it wasn't accepted by 16 September 2026.",
      "U05: dropped for letting an offer lapse.",
      "U06: dropped for letting an offer lapse.",
      "U07: offered Art (ART) in the merit category.",
      "U08: offered Economics (ECO) in the merit category.",
    ]
    expect read_file("uni/round-3/letters.txt") == ""
    expect lines_of("uni/round-5/letters.txt").filter(line => line.starts_with("Applicant"))
      == ["Applicant U07", "Applicant U08"]
    expect run_command("cutoffs uni").stdout.lines() == [
      "As of round 5, 17 September 2026.",
      "",
      "course  category           cutoff  places  offers  accepted  waiting",
      "LAW     merit                  85       1       1         1        1",
      "LAW     elds                 none       0       0         0        0",
      "LAW     merit (from elds)      80       1       1         1        0",
      "ECO     merit                  55       1       1         0        1",
      "ART     merit                  60       1       1         0        0",
    ]
  })
}

test "a drop is explained, until the applicant withdraws" with scenarios {
  after_drops(() => {
    expect run_command("explain uni U05").stdout == """
      Efe, applicant U05
      As of round 5, 17 September 2026.

      Your score is 70, which ranks 5 of 9. You are considered under merit.

      Choice 1: Art (ART)
        You were dropped for letting an offer lapse.

      Choice 2: Economics (ECO)
        You were dropped for letting an offer lapse.

      What has happened so far
        Round 2: offered Art (ART) in the merit category.
        Round 5: the offer of Art (ART) lapsed, as it wasn't accepted by 16
        September 2026.
        Round 5: dropped for letting an offer lapse.

      """

    add_replies("U05,2026-09-17,accept,ART\nU05,2026-09-18,withdraw,")
    expect round_on(18).lines()[2..] == [
      "Follow up: U05 accepted Art (ART) on 17 September 2026, but that was after the deadline.",
      "Saved in round-6.",
    ]
    expect run_command("explain uni U05").stdout.count("\n  You have withdrawn.\n") == 2
  })
}

test "a timely reply that's recorded late cancels a drop in time for that round's offers"
    with scenarios {
  after_drops(() => {
    // U03, who borrows from elds, turns out to be a member, which is no reason for doubt.
    write_applicants(silent_applicants.replace("Chidi,80,,", "Chidi,80,,elds"))
    add_replies("U05,2026-09-12,decline,ART\nU06,2026-09-13,accept,ECO\nU08,2026-09-18,decline,ECO")
    found = "accepted Economics (ECO) on 13 September 2026, but the offer lapsed before this was"
      + " recorded, so is back in line for it."
    expect round_on(25, "--drop-silent --dry-run", reply_by: 30).lines() == [
      "Round 6, 25 September 2026: 3 replies, 1 lapsed offer, 2 new offers, 0 moves up.",
      "On loan: 1 place.",
      "Dropped: 1 applicant.",
      "Follow up: U06 {found}",
      "",
      "U05: declined Art (ART) on 12 September 2026.",
      "U06: {found}",
      "U08: declined Economics (ECO) on 18 September 2026.",
      "U07: the offer of Art (ART) lapsed, as it wasn't accepted by 24 September 2026.",
      "U07: dropped for letting an offer lapse.",
      "U05: offered Economics (ECO) in the merit category.",
      "U06: offered Art (ART) in the merit category.",
      "",
      "That was a dry run, so nothing was saved.",
    ]
  })
}

test "declining a later offer in time keeps the letter's promise, and a day late doesn't"
    with scenarios {
  with_courses("MED PHM BCH", "U1,Ada,90,,,,MED; PHM; BCH\nU2,Bola,80,,,,PHM; MED; BCH\n", () => {
    _ = round_on(1)
    _ = round_on(9)
    add_replies("U1,2026-09-16,decline,PHM\nU2,2026-09-17,decline,MED")
    expect round_on(17, "--drop-silent --dry-run").lines() == [
      "Round 3, 17 September 2026: 2 replies, 0 lapsed offers, 1 new offer, 0 moves up.",
      "Dropped: 1 applicant.",
      "",
      "U1: declined Pharmacy (PHM) on 16 September 2026.",
      "U2: declined Medicine (MED) on 17 September 2026.",
      "U2: dropped for letting an offer lapse.",
      "U1: offered Biochemistry (BCH) in the merit category.",
      "",
      "That was a dry run, so nothing was saved.",
    ]
  })
}

// U1 lets MED lapse, and declines PHM a day late. U2 lets LAW lapse, and then an offer of ART that
// has moved up to ECO. Both are dropped in round 4.
fn after_two_drops(scene: fn()) {
  rows = "U1,Ada,90,,,,MED; PHM; BCH\nU2,Bola,80,,,,LAW; ECO; ART; BCH\nU3,Chidi,85,,,,ECO\n"
  with_courses("MED PHM BCH LAW ECO ART", rows, () => {
    write_places("MED,merit,1\nPHM,merit,1\nBCH,merit,2\nLAW,merit,1\nECO,merit,1\nART,merit,1\n")
    _ = round_on(1)
    add_replies("U3,2026-09-02,accept,ECO")
    _ = round_on(9)
    add_replies("U3,2026-09-10,withdraw,")
    _ = round_on(11)
    add_replies("U1,2026-09-17,decline,PHM")
    _ = round_on(19, "--drop-silent")
    scene()
  })
}

const two_drops: [u8] = embed "../../test/two_drops.json"

test "lapsed and declined offers are saved in the form that offices already have" with scenarios {
  after_two_drops(() => {
    expect read_file("uni/round-4/record.json") == two_drops.utf8()
  })
}

test "a decline cancels a drop just if it's in time for the course that its offer last came to"
    with scenarios {
  after_two_drops(() => {
    add_replies("U1,2026-09-12,decline,PHM\nU2,2026-09-10,decline,ART\nU2,2026-09-20,decline,LAW")
    expect round_on(20, "--drop-silent --dry-run").lines() == [
      "Round 5, 20 September 2026: 3 replies, 0 lapsed offers, 1 new offer, 0 moves up.",
      "",
      "U2: declined Art (ART) on 10 September 2026.",
      "U1: declined Pharmacy (PHM) on 12 September 2026.",
      "U2: declined Law (LAW) on 20 September 2026.",
      "U1: offered Biochemistry (BCH) in the merit category.",
      "",
      "That was a dry run, so nothing was saved.",
    ]
  })
}

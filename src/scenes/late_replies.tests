// Replies that are only recorded after their offer has lapsed.
import server/scenarios { run_command }
import ../helpers { september }
import ./setup { add_replies, after_a_move_up, lines_of, round_on, with_courses, with_office }
import ./setup { write_applicants, write_courses, write_places, write_replies }

// Four offers of Law lapse in round 2. Three of them had been accepted in time, which the office
// only records for round 3. By round 4 there's a place for each of the three.
fn after_late_recording(scene: fn()) {
  with_office(() => {
    rows = """
      U01,Zainab,95,,,English,MED
      U02,Ada,90,,,English,LAW
      U03,Hauwa,88,,,English,MED; LAW
      U04,Bola,85,,,English,MED; LAW
      U05,Chidi,80,,,English,LAW
      U06,Dayo,70,,,English,LAW
      U07,Efe,65,,,English,LAW
      U08,Femi,60,,,English,LAW
      U09,Gozie,55,,,English,LAW
      U10,Ife,50,,,English,LAW
      """
    write_applicants(rows)
    write_places("MED,merit,1\nLAW,merit,4\n")
    write_courses("MED LAW", subjects: "English")
    expect round_on(1).contains("0 replies, 0 lapsed offers, 5 new offers, 0 moves up.")

    add_replies("U01,2026-09-02,accept,MED")
    expect round_on(9).contains("1 reply, 4 lapsed offers, 4 new offers, 0 moves up.")

    add_replies("""
      U02,2026-09-05,accept,LAW
      U03,2026-09-06,accept,LAW
      U04,2026-09-08,keep,LAW
      U05,2026-09-09,accept,LAW
      U06,2026-09-10,accept,LAW
      U07,2026-09-10,accept,LAW
      U08,2026-09-11,decline,LAW
      U09,2026-09-12,accept,LAW
      """)
    back_in_line = "but the offer lapsed before this was recorded, so is back in line for it."
    expect round_on(17).lines() == [
      "Round 3, 17 September 2026: 8 replies, 0 lapsed offers, 1 new offer, 0 moves up.",
      "Follow up: U02 accepted Law (LAW) on 5 September 2026, {back_in_line}",
      "Follow up: U03 accepted Law (LAW) on 6 September 2026, {back_in_line}",
      "Follow up: U04 accepted Law (LAW) and asked not to be moved on 8 September 2026, {back_in_line}",
      "Follow up: U05 accepted Law (LAW) on 9 September 2026, but that was after the deadline.",
      "Saved in round-3.",
    ]

    add_replies("U01,2026-09-20,withdraw,\nU06,2026-09-21,withdraw,")
    expect round_on(25).lines() == [
      "Round 4, 25 September 2026: 2 replies, 0 lapsed offers, 2 new offers, 0 moves up.",
      "Saved in round-4.",
    ]
    scene()
  })
}

test "an acceptance that's recorded late counts without being sent again" with scenarios {
  after_late_recording(() => {
    expect lines_of("uni/round-4/offers.csv")[1..] == [
      "U02,Ada,90,LAW,merit,accepted,",
      "U03,Hauwa,88,MED,merit,accepted,",
      "U04,Bola,85,LAW,merit,kept,",
      "U07,Efe,65,LAW,merit,accepted,",
      "U09,Gozie,55,LAW,merit,accepted,",
    ]
    expect run_command("cutoffs uni").stdout.lines()[2..] == [
      "course  category  cutoff  places  offers  accepted  waiting",
      "MED     merit         88       1       1         1        0",
      "LAW     merit         55       4       4         4        1",
    ]
    expect run_command("explain uni U04").stdout == """
      Bola, applicant U04
      As of round 4, 25 September 2026.

      Your score is 85, which ranks 4 of 10. You are considered under merit.

      Choice 1: Medicine (MED)
        You asked not to be moved from the place that you hold.

      Choice 2: Law (LAW)
        You hold a place in the merit category: accepted, with a request not to be
        moved.

      What has happened so far
        Round 1: offered Law (LAW) in the merit category.
        Round 2: the offer of Law (LAW) lapsed, as it wasn't accepted by 8
        September 2026.
        Round 3: accepted Law (LAW) and asked not to be moved on 8 September 2026,
        but the offer lapsed before this was recorded, so is back in line for it.
        Round 4: offered Law (LAW) in the merit category.

      """
  })
}

test "an acceptance that's recorded late gives back the turn for the course that it had moved up to"
    with scenarios {
  after_a_move_up(() => {
    // MED lapses and LAW is offered again, which may then lapse too.
    expect round_on(11).contains("1 lapsed offer, 1 new offer")
    has_lapsed_twice = each(false, true)
    if has_lapsed_twice { expect round_on(19).contains("1 lapsed offer") }

    rows = "A,Ada,80,,,,MED;LAW\nB,Bola,70,,,,MED\n"
    write_applicants(rows)
    write_replies("A,2026-09-02,accept,LAW\n")
    _ = round_on(if has_lapsed_twice { 20 } else { 12 })
    latest = if has_lapsed_twice { 5 } else { 4 }
    expect lines_of("uni/round-{latest}/offers.csv")[1..] == ["A,Ada,80,MED,merit,accepted,"]
  })
}

test "someone who keeps another place isn't said to be back in line" with scenarios {
  rows = "U1,Ada,90,,,,MED\nU2,Bola,80,,,,MED; PHM; BCH\nU3,Chidi,70,,,,PHM\nU4,Dayo,60,,,,PHM\n"
  with_courses("MED PHM BCH", rows, () => {
    _ = round_on(1)
    add_replies("U1,2026-09-02,accept,MED")
    _ = round_on(9)
    add_replies("U2,2026-09-10,keep,BCH\nU2,2026-09-03,accept,PHM\nU3,2026-09-12,decline,PHM")
    found =
      "accepted Pharmacy (PHM) on 3 September 2026, but the offer lapsed before this was recorded."
    expect round_on(13, "--dry-run").lines() == [
      "Round 3, 13 September 2026: 3 replies, 0 lapsed offers, 1 new offer, 0 moves up.",
      "Follow up: U2 {found}",
      "",
      "U2: {found}",
      "U2: accepted Biochemistry (BCH) and asked not to be moved on 10 September 2026.",
      "U3: declined Pharmacy (PHM) on 12 September 2026.",
      "U4: offered Pharmacy (PHM) in the merit category.",
      "",
      "That was a dry run, so nothing was saved.",
    ]

    _ = round_on(13)
    expect run_command("explain uni U2").stdout
      .words()
      .list()
      .join(" ")
      .contains("Round 3: {found}")
  })
}

// Bola (U2) is offered BCH on 1 September, and moves up to MED on the 3rd, due by the 10th. She
// declines that or lets it lapse. BCH is offered again on the 13th and lapses, and she's dropped.
fn after_a_second_offer(declines_medicine: Bool, scene: fn()) {
  rows = """
    U1,Ada,90,,,,MED
    U2,Bola,80,,,,MED; BCH
    U3,Chidi,70,,,,BCH
    U4,Dayo,60,,,,BCH
    U5,Efe,50,,,,BCH
    U6,Femi,40,,,,MED
    """
  with_courses("MED PHM BCH", rows, () => {
    _ = round_on(1)
    add_replies("U1,2026-09-02,withdraw,")
    _ = round_on(3)
    add_replies("U3,2026-09-04,decline,BCH")
    if declines_medicine { add_replies("U2,2026-09-04,decline,MED") }
    _ = round_on(13)
    add_replies("U6,2026-09-14,accept,MED")
    expect round_on(21, "--drop-silent").lines().has("Dropped: 1 applicant.")
    add_replies("U4,2026-09-22,decline,BCH")
    scene()
  })
}

test "an acceptance only counts for a lapsed offer that had been made by its date" with scenarios {
  back_in_line = "the offer lapsed before this was recorded, so is back in line for it"
  (declines_medicine, day, remark, offered) = each(
    (false, 11, "that was after the deadline", "U5"),
    (true, 2, "that offer no longer stood", "U5"),
    (false, 1, back_in_line, "U2"),
    (false, 13, back_in_line, "U2"),
  )
  after_a_second_offer(declines_medicine, () => {
    add_replies("U2,{september(day)},accept,BCH")
    accepted = "accepted Biochemistry (BCH) on {day} September 2026, but {remark}."
    expect round_on(23, "--drop-silent --dry-run").lines() == [
      "Round 5, 23 September 2026: 2 replies, 0 lapsed offers, 1 new offer, 0 moves up.",
      "Follow up: U2 {accepted}",
      "",
      "U2: {accepted}",
      "U4: declined Biochemistry (BCH) on 22 September 2026.",
      "{offered}: offered Biochemistry (BCH) in the merit category.",
      "",
      "That was a dry run, so nothing was saved.",
    ]
  })
}

test "a decline only cancels a drop if its offer had been made by its date" with scenarios {
  after_a_second_offer(declines_medicine: false, () => {
    day = each(11, 13)
    add_replies("U2,{september(day)},decline,BCH")
    _ = round_on(23)
    expect run_command("explain uni U2").stdout.contains("You were dropped") == (day == 11)
  })
}

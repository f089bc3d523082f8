// Replies that the office has to follow up, and rows of replies.csv that could count twice.
import server/scenarios
import ./setup { add_replies, after_a_move_up, after_a_week, lines_of, round_on, with_courses }
import ./setup { write_applicants, write_places, write_replies }

test "each reply that doesn't do what it asks is listed to follow up, with the reason"
    with scenarios {
  after_a_week(() => {
    _ = round_on(9)
    write_replies("""
        U06,2026-09-08,accept,PHM
        U01,2026-09-10,accept,MED
        U04,2026-09-10,accept,MED
        U05,2026-09-10,decline,BCH
        U07,2026-09-10,decline,PHM
        U07,2026-09-11,accept,PHM
        U08,2026-09-17,accept,BCH
        """)
    follow_ups = round_on(17).lines().filter_map(line => line.strip_prefix("Follow up: "))
    expect follow_ups.map(line => "{line.first_bytes(3)} {line.cut_text(", but ").1 else ""}") == [
      "U06 the offer lapsed before this was recorded, so is back in line for it.",
      "U01 had already withdrawn.",
      "U04 had already asked not to be moved, which is final.",
      "U05 an accepted place is only given up by withdrawing, so it stands.",
      "U07 that offer no longer stood.",
      "U08 that was after the deadline.",
    ]
  })
}

test "the office is told to follow up a `keep` that crossed with a move up" with scenarios {
  after_a_move_up(() => {
    write_replies("A,2026-09-02,keep,LAW\n")
    expect round_on(4).lines()[1]
      == "Follow up: A accepted Law (LAW) and asked not to be moved on 2 September 2026, but had"
        + " moved up before this was recorded, so stays in the new course."
    expect lines_of("uni/round-3/offers.csv")[1..] == ["A,Ada,80,MED,merit,kept,"]
  })
}

test "an acceptance of a new offer isn't taken for a repeat of one from earlier that day"
    with scenarios {
  with_courses("MED LAW ECO", "A,Ada,80,,,,MED;LAW\n", () => {
    write_places("MED,merit,0\nLAW,merit,1\nECO,merit,0")
    _ = round_on(1)
    write_places("MED,merit,1\nLAW,merit,1\nECO,merit,0")
    expect round_on(1).contains("1 move up")

    // Ada would rather have LAW after all, so it's offered again, and she accepts again that day.
    rows = "A,2026-09-09,decline,MED\nA,2026-09-09,accept,LAW\n"
    write_replies(rows)
    expect round_on(9).contains("that offer no longer stood")
    write_replies("{each("", rows)}A,2026-09-09,accept,LAW\n")
    _ = round_on(20)
    expect lines_of("uni/round-4/offers.csv")[1..] == ["A,Ada,80,LAW,merit,accepted,"]
    expect round_on(20).starts_with("There are no new replies")
  })
}

test "the office is told to delete a row that would accept a new offer by itself" with scenarios {
  after_a_move_up(() => {
    rows = "A,Ada,80,,,,MED;LAW\nB,Bola,70,,,,LAW\n"
    write_applicants(rows)
    reply = each("accept", "keep")
    decline = "A,2026-09-09,decline,MED\n"
    write_replies("{decline}A,2026-09-09,{reply},LAW\n")
    warning = "Check: once this round is saved, delete the row A,2026-09-09,{reply},LAW from"
      + " replies.csv, or it will also accept the new offer."
    expect round_on(9).lines().has(warning)
    expect lines_of("uni/round-3/changes.txt").has(warning)

    // Once the row is gone, Ada is free to decline the new offer, as her letter says.
    write_replies("{decline}A,2026-09-10,decline,LAW\n")
    _ = round_on(10)
    expect lines_of("uni/round-4/offers.csv")[1..] == ["B,Bola,70,LAW,merit,pending,2026-09-17"]
  })
}

test "a row to delete is named after the replies to follow up" with scenarios {
  with_courses("MED PHM", "U1,Ada,90,,,,MED\nU2,Bola,80,,,,MED; PHM\n", () => {
    _ = round_on(1)
    add_replies("U1,2026-09-02,withdraw,")
    _ = round_on(3)
    add_replies("U2,2026-09-09,decline,MED\nU2,2026-09-09,accept,PHM")
    expect round_on(9).lines() == [
      "Round 3, 9 September 2026: 2 replies, 0 lapsed offers, 1 new offer, 0 moves up.",
      "Follow up: U2 accepted Pharmacy (PHM) on 9 September 2026, but that offer no longer stood.",
      "Check: once this round is saved, delete the row U2,2026-09-09,accept,PHM from replies.csv, or it will also accept the new offer.",
      "Saved in round-3.",
    ]
  })
}

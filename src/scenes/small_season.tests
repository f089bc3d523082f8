// One small season from before its first round, with all that each command prints.
import server/scenarios { remove_file, run_command, write_file }
import ./setup { round_on, with_office, write_applicants, write_places, write_replies }

const courses = """
  code,name,minimum_score,subjects
  MED,Medicine,70,English; 2 of Biology|Chemistry|Physics
  PHM,Pharmacy,,English
  BCH,Biochemistry,,English
  """

const applicants = """
  U1,Ada,90,,,English; Biology; Physics,MED
  U2,Bola,80,,,English; Biology; Chemistry,MED; PHM
  U3,Chidi,65,200,,English; Biology,MED; PHM; BCH
  U4,Dayo,65,250,,English,BCH
  U5,Efe,60,,,English,PHM
  """

fn before_any_round(scene: fn()) {
  with_office(() => {
    remove_file("uni/subjects.csv")
    write_file("uni/courses.csv", courses)
    write_places("MED,merit,1\nPHM,merit,1\nBCH,merit,1\nBCH,staff,1\n")
    write_applicants(applicants)
    scene()
  })
}

fn after_the_first_round(scene: fn()) {
  before_any_round(() => {
    expect round_on(1).lines() == [
      "Round 1, 1 September 2026: 0 replies, 0 lapsed offers, 3 new offers, 0 moves up.",
      "Check: no applicant is in the category staff.",
      "Saved in round-1.",
    ]
    scene()
  })
}

test "the cutoffs say who is waiting, even before the first round" with scenarios {
  before_any_round(() => {
    expect run_command("cutoffs uni").stdout.lines() == [
      "No round has been run yet.",
      "",
      "course  category  cutoff  places  offers  accepted  waiting",
      "MED     merit       none       1       0         0        2",
      "PHM     merit       none       1       0         0        3",
      "BCH     merit       none       1       0         0        2",
      "BCH     staff       none       1       0         0        0",
    ]
  })
}

test "an explanation gives each reason for having no place" with scenarios {
  after_the_first_round(() => {
    expect run_command("explain uni u3").stdout == """
      Chidi, applicant U3
      As of round 1, 1 September 2026.

      Your score is 65, which ranks 4 of 5. You are considered under merit.

      Choice 1: Medicine (MED)
        Not eligible: it needs a score of at least 70.
        Not eligible: it needs 2 of biology, chemistry, physics, and you have 1.

      Choice 2: Pharmacy (PHM)
        Under merit, no place is free, and the cutoff is 80. You are number 1 in
        line.

      Choice 3: Biochemistry (BCH)
        Under merit, no place is free, and the cutoff is 65. Equal scores are
        ranked by the tie-break score, and then by applicant id. You are number 1
        in line.
        The places reserved for staff aren't open to you.

      """
  })
}

test "replies count by their dates, and a corrected score takes no place away" with scenarios {
  after_the_first_round(() => {
    write_replies("""
      U1,2026-09-03,accept,MED
      U4,2026-09-03,decline,BCH
      U1,2026-09-02,withdraw,
      U4,2026-09-02,accept,BCH
      """)
    expect round_on(3).lines() == [
      "Round 2, 3 September 2026: 4 replies, 0 lapsed offers, 1 new offer, 1 move up.",
      "Follow up: U1 accepted Medicine (MED) on 3 September 2026, but had already withdrawn.",
      "Follow up: U4 declined Biochemistry (BCH) on 3 September 2026, but an accepted place is only given up by withdrawing, so it stands.",
      "Check: no applicant is in the category staff.",
      "Saved in round-2.",
    ]

    write_applicants(applicants.replace("Bola,80", "Bola,68"))
    write_replies("U2,2026-09-02,keep,PHM\nU2,2026-09-04,accept,MED\n")
    expect round_on(4).lines() == [
      "Round 3, 4 September 2026: 2 replies, 0 lapsed offers, 0 new offers, 0 moves up.",
      "Follow up: U2 accepted Pharmacy (PHM) and asked not to be moved on 2 September 2026, but had moved up before this was recorded, so stays in the new course.",
      "Follow up: U2 accepted Medicine (MED) on 4 September 2026, but had already asked not to be moved, which is final.",
      "Check: no applicant is in the category staff.",
      "Check: U2 keeps a place in MED, but is no longer eligible for it.",
      "Saved in round-3.",
    ]
    expect round_on(10, "--drop-silent").lines() == [
      "There are no new replies, lapses or offers, so no round was added.",
      "Check: no applicant is in the category staff.",
      "Check: U2 keeps a place in MED, but is no longer eligible for it.",
    ]
  })
}

import ./helpers { applicant, catchment, in_elds, intake_of, lending_law, local, merit }
import ./helpers { september, week_from }
import ./intake { Lending }
import ./round { Reply }
import ./standing { Answer }

fn one_place_each(take applicants: List<Applicant>) -> Intake {
  places: List<(Quota, Size)> = [
    (merit("MED"), 1),
    (catchment("MED"), 1),
    (merit("LAW"), 1),
    (merit("ART"), 0),
  ]
  intake_of(places, applicants)
}

fn rivals() -> Intake {
  one_place_each([
    applicant("A", 90, "MED LAW"),
    applicant("B", 80, "ART MED LAW"),
    applicant("C", 80, "LAW"),
    applicant("D", 70, "LAW"),
  ])
}

fn play(edit record: Record, day: Int, replies: [(Size, Answer)] = []) {
  dated = replies.map(((rank, answer)) => Reply { rank, answer, received: september(day) })
  _ = record.add_round(rivals(), dated, week_from(day))
}

fn says(record: Record, rank: Size, phrase: Str, intake: Intake = rivals()) -> Bool {
  explain(intake, record, rank).words().list().join(" ").contains(phrase)
}

test "an explanation covers every choice, and what has happened" {
  var record = Record {}
  play(edit record, 1)
  expect explain(rivals(), record, 1) == """
    Student B, applicant B
    As of round 1, 1 September 2026.

    Your score is 80, which ranks 2 of 4. You are considered under merit.

    Choice 1: ART (ART)
      It has no places to offer.

    Choice 2: MED (MED)
      Under merit, no place is free, and the cutoff is 90. You are number 1 in
      line.
      The places reserved for catchment aren't open to you.

    Choice 3: LAW (LAW)
      You hold a place in the merit category: awaiting a reply by 8 September
      2026.

    What has happened so far
      Round 1: offered LAW (LAW) in the merit category.

    """
}

test "someone who is waiting learns why, and how far back they are" {
  var record = Record {}
  expect says(record, 3, "the next round has 1 place to offer. You are number 4 in line.")
  play(edit record, 1)
  expect says(record, 0, "LAW (LAW) You hold a place that you ranked higher.")
  expect says(record, 2, "Equal scores are ranked by the tie-break score")
  expect says(record, 3, "the cutoff is 80. You are number 2 in line.")

  play(edit record, 2, [(0, :decline("MED")), (1, :keep("LAW"))])
  expect says(record, 0, "MED (MED) You declined this course.")
  expect says(record, 0, "the cutoff is 80. You now rank above someone who holds a place")
  expect says(record, 1, "MED (MED) You asked not to be moved")
}

test "a lapse and a withdrawal are explained" {
  var record = Record {}
  play(edit record, 1)
  play(edit record, 9, [(3, :withdraw)])
  expect says(record, 0, "Your offer lapsed, as it wasn't accepted by 8 September 2026.")
  expect says(record, 3, "LAW (LAW) You have withdrawn.")
}

// A and B take the merit and catchment places, and C borrows the only elds place.
fn after_a_loan() -> (Record, List<Applicant>) {
  applicants: List<Applicant> = [
    applicant("A", 90, "LAW"),
    local("B", 85, "LAW"),
    applicant("C", 80, "LAW"),
    applicant("D", 70, "LAW"),
  ]
  var record = Record {}
  _ = record.add_round(lending_law(1, Lending { to: ["merit"] }, applicants), [], week_from(1))
  (record, applicants + [in_elds("E", 60, "LAW")])
}

test "a loan is only mentioned to its holder, and to those who wait for it" {
  (record, applicants) = after_a_loan()
  (terms, is_lending) = each(
    (Lending { to: ["merit"] }, true),
    (Lending { to: ["merit"], from: september(2) }, false),
    (Lending { to: ["catchment"] }, false),
  )
  intake = lending_law(1, terms, applicants)
  expect says(record, 2, "You hold a place in the merit (from elds) category: awaiting", intake)
  expect says(record, 3, "Under merit (from elds), no place is free, and the cutoff is 80.", intake)
    == is_lending
  expect says(record, 3, "elds", intake) == is_lending
  expect not says(record, 4, "from elds", intake)
}

test "a lender's row is explained by the places that it hasn't lent" {
  (record, applicants) = after_a_loan()
  all_lent = lending_law(1, Lending { to: ["merit"] }, applicants)
  expect says(record, 4, "Under elds, every place is on loan until its holder leaves it.", all_lent)

  wider = lending_law(3, Lending { to: ["merit"] }, applicants)
  expect says(record, 4, "Under elds, the next round has 2 places to offer.", wider)
  expect says(record, 3, "The places reserved for elds aren't open to you.", wider)
}

test "every requirement that isn't met is named" {
  course = Course {
    name: "Law",
    minimum_score: 60,
    requirements: [
      Requirement { count: 1, subjects: ["english"] },
      Requirement { count: 2, subjects: ["history", "government"] },
      Requirement { count: 1, subjects: ["history", "yoruba"] },
    ],
  }

  expect unmet_requirements(
    Applicant { ..applicant("A", 59, "LAW"), subjects: ["history"] },
    course,
  )
    == [
      "Not eligible: it needs a score of at least 60.",
      "Not eligible: it needs english, which isn't among your subjects.",
      "Not eligible: it needs 2 of history, government, and you have 1.",
    ]
}

type Rank = Int where 0 <= it < 4
type Code = med | law
type Step = wait | withdraw(Rank) | accept(Rank, Code) | keep(Rank, Code) | decline(Rank, Code)

test "whatever has happened, everyone gets an explanation that names nobody else" (
  steps: List<Step>,
) {
  var record = Record {}
  for at, step in steps.first_items(6) {
    replies: List<(Size, Answer)> = match step {
      :wait => []
      :withdraw(rank) => [(rank, :withdraw)]
      :accept(rank, code) => [(rank, :accept(code.name.upper_ascii()))]
      :keep(rank, code) => [(rank, :keep(code.name.upper_ascii()))]
      :decline(rank, code) => [(rank, :decline(code.name.upper_ascii()))]
    }

    play(edit record, 1 + 4 * at, replies)
  }

  for rank in 0..4 { expect explain(rivals(), record, rank).count("Student") == 1 }
}

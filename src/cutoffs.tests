import ./helpers { applicant, catchment, elds, from_elds, in_elds, intake_of, local, merit }
import ./helpers { holding, lending_law, september }
import ./intake { Lending }

test "the cutoff is the lowest score with a standing offer in that category" {
  intake = intake_of(
    [(merit("LAW"), 2), (catchment("LAW"), 1)],
    [
      applicant("A", 90, "LAW"),
      applicant("B", 80.25, "LAW"),
      applicant("C", 70, "LAW"),
      local("D", 60, "LAW"),
    ],
  )
  found = tallies(
    intake,
    [holding(merit("LAW")), holding(merit("LAW")), Standing {}, Standing {}],
    september(1),
  )
  expect found[merit("LAW")] == Tally { places: 2, holders: [0, 1], waiting: [2, 3] }
  expect found[merit("LAW")].cutoff(intake) == 80.25
  expect found[catchment("LAW")] == Tally { places: 1, holders: [], waiting: [3] }
  expect found[catchment("LAW")].cutoff(intake) is none
}

test "an offer is still counted after its quota has been removed" {
  intake = intake_of([(merit("LAW"), 1)], [local("A", 90, "LAW")])
  expect tallies(intake, [holding(catchment("LAW"))], september(1))[catchment("LAW")]
    == Tally { places: 0, holders: [0], waiting: [] }
}

test "a loan has its own places and cutoff, and a line only while its row would make it" {
  terms = Lending { to: ["catchment", "merit"], from: september(9) }
  intake = lending_law(3, terms, [
    in_elds("A", 90, "LAW"),
    applicant("B", 80, "LAW"),
    applicant("C", 70, "LAW"),
    in_elds("D", 60, "LAW"),
  ])
  loan = from_elds(merit("LAW"))
  standings = [holding(elds("LAW")), holding(loan), Standing {}, Standing {}]
  day = each(8, 9)
  found = tallies(intake, standings, september(day))
  expect found.keys() == intake.places.keys() + [loan]
  expect found[elds("LAW")] == Tally { places: 2, lent: 1, holders: [0], waiting: [3] }
  expect found[loan] == Tally { places: 1, holders: [1], waiting: if day == 9 { [2] } else { [] } }
  expect [merit("LAW"), elds("LAW"), loan].map(it => found[it].cutoff(intake)) == [none, 90, 80]
}

test "loans follow their course's last row, in filling order" {
  from_catchment = Quota { ..merit("LAW"), lent_by: "catchment" }
  loans: List<Quota> = [from_elds(catchment("LAW")), from_elds(merit("LAW")), from_catchment]
  rows = intake_of(
    [merit("LAW"), catchment("LAW"), merit("ECO"), elds("LAW"), elds("ECO")].map(
      row => (row, Size(2))
    ),
    [local("A", 90, "LAW"), applicant("B", 80, "LAW"), applicant("C", 70, "LAW")],
  )
  (listed, first, second) =
    each(("catchment merit", 0, 1), ("catchment", 0, 1), ("merit", 1, 0), ("", 1, 0))
  lending = Map.of_pairs([(elds("LAW"), Lending { to: listed.words().map(it => copy it) })])
  intake = Intake(rows.courses, rows.places, rows.applicants, lending)
  expect tallies(intake, loans.map(loan => holding(loan)), september(1)).keys()
    == rows.places.keys()[..4] + [from_catchment, loans[first], loans[second], elds("ECO")]
}

test "a loan is still counted after its lender has been cut or removed" {
  row = each(elds("LAW"), catchment("LAW"))
  intake = intake_of([(row, 0)], [applicant("A", 90, "LAW")])
  loan = from_elds(merit("LAW"))
  expect tallies(intake, [holding(loan)], september(1)).map((quota, tally) => (quota, tally.places))
    == [(row, 0), (loan, 1)]
}

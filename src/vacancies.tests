import ./helpers { applicant, catchment, elds, from_elds, in_elds, intake_of, local, merit }
import ./helpers { holding, lending_law, september }
import ./intake { Lending }
import ./standing { Status }

const nothing = Standing {}

fn three_courses() -> Intake {
  intake_of(
    [(merit("MED"), 1), (merit("LAW"), 1), (merit("ECO"), 1)],
    [
      applicant("A", 90, "MED LAW ECO"),
      applicant("B", 80, "MED LAW ECO"),
      applicant("C", 70, "MED LAW ECO"),
      applicant("D", 60, "MED LAW ECO"),
    ],
  )
}

test "each applicant gets the best choice that those above them have left" {
  expect fill(three_courses(), [nothing, nothing, nothing, nothing], september(9))
    == [merit("MED"), merit("LAW"), merit("ECO"), none]
}

test "one withdrawal moves everyone in the chain up" {
  withdrawn = Standing { has_withdrawn: true }
  expect fill(
    three_courses(),
    [withdrawn, holding(merit("LAW")), holding(merit("ECO")), nothing],
    september(9),
  ) == [none, merit("MED"), merit("LAW"), merit("ECO")]
}

test "a vacancy passes over someone who asked to stay" {
  withdrawn = Standing { has_withdrawn: true }
  staying = holding(merit("LAW"), :kept)
  expect fill(three_courses(), [withdrawn, staying, holding(merit("ECO")), nothing], september(9))
    == [none, merit("LAW"), merit("MED"), merit("ECO")]
}

test "a better applicant doesn't displace someone who holds a place" {
  declined = Standing { declined: ["MED"] }
  expect fill(
    three_courses(),
    [declined, nothing, holding(merit("ECO")), holding(merit("LAW"))],
    september(9),
  ) == [none, merit("MED"), merit("ECO"), merit("LAW")]
}

test "someone who comes to earn a merit place gives their reserved one back" {
  intake = intake_of(
    [(merit("LAW"), 1), (catchment("LAW"), 1)],
    [local("A", 90, "LAW"), applicant("B", 80, "LAW"), local("C", 70, "LAW")],
  )
  first = each(nothing, holding(catchment("LAW"), each(Status.accepted, :kept)))
  expect fill(intake, [first, nothing, nothing], september(9))
    == [merit("LAW"), none, catchment("LAW")]
}

test "a reserved place stays empty if nobody in its category wants it" {
  intake = intake_of([(merit("LAW"), 0), (catchment("LAW"), 1)], [applicant("A", 90, "LAW")])
  expect fill(intake, [nothing], september(9)) == [none]
}

test "places can't be cut below the standing offers" {
  law = holding(merit("LAW"))
  expect fill(three_courses(), [law, law, nothing, nothing], september(9)) fails Overfull {
    row: merit("LAW"),
  }

  expect fill(
    three_courses(),
    [holding(merit("ART")), nothing, nothing, nothing],
    september(9),
  ) fails Overfull { row: merit("ART") }
}

test "a borrowed place stands without any lending, and goes back to its lender when it's left" {
  places: List<(Quota, Size)> = [(merit("LAW"), 0), (elds("LAW"), 1), (merit("MED"), 0)]
  applicants: List<Applicant> = [applicant("A", 90, "MED LAW"), in_elds("B", 80, "LAW")]
  standings = [holding(from_elds(merit("LAW"))), nothing]
  expect fill(intake_of(places, applicants), standings, september(9))
    == [from_elds(merit("LAW")), none]

  freed = each(merit("LAW"), merit("MED"))
  wider = places.map(((row, count)) => (row, if row == freed { Size(1) } else { count }))
  expect fill(intake_of(wider, applicants), standings, september(9)) == [freed, elds("LAW")]
}

const to_both = Lending { to: ["catchment", "merit"] }

test "a place goes to its own category, and then to each that it's lent to, whatever their ranks" {
  applicants: List<Applicant> = [
    applicant("A", 90, "LAW"),
    local("B", 85, "LAW"),
    applicant("C", 80, "LAW"),
    local("D", 70, "LAW"),
    in_elds("E", 60, "LAW"),
  ]
  places = each(Size(1), 2, 3, 4)
  expect fill(lending_law(places, to_both, applicants), List.filled(5, nothing), september(9)) == [
    merit("LAW"),
    catchment("LAW"),
    if places >= 3 { from_elds(merit("LAW")) } else { none },
    if places >= 2 { from_elds(catchment("LAW")) } else { none },
    elds("LAW"),
  ]
}

test "a row lends from its first day" {
  terms = Lending { to: ["merit"], from: september(9) }
  intake = lending_law(1, terms, [applicant("A", 90, "LAW"), applicant("B", 80, "LAW")])
  expect fill(intake, [nothing, nothing], september(8)) == [merit("LAW"), none]
  expect fill(intake, [nothing, nothing], september(each(9, 10)))
    == [merit("LAW"), from_elds(merit("LAW"))]
}

test "a borrower moves to an earlier loan, even after `keep`, and an ordinary holder to none" {
  intake = lending_law(2, to_both, [
    local("A", 90, "LAW"),
    local("B", 80, "LAW"),
    local("C", 70, "LAW"),
    applicant("D", 60, "LAW"),
  ])
  borrower = holding(from_elds(merit("LAW")), each(Status.accepted, :kept))
  standings = [holding(merit("LAW")), holding(catchment("LAW")), borrower, nothing]
  expect fill(intake, standings, september(9))
    == [merit("LAW"), catchment("LAW"), from_elds(catchment("LAW")), from_elds(merit("LAW"))]
}

test "a place that a borrower leaves is only lent again if no member wants it" {
  has_member = each(false, true)
  last = if has_member { in_elds("D", 70, "LAW") } else { applicant("D", 70, "LAW") }
  intake = lending_law(1, to_both, [
    applicant("A", 90, "LAW"),
    applicant("B", 80, "LAW"),
    applicant("C", 75, "LAW"),
    last,
  ])
  standings = [Standing { has_withdrawn: true }, holding(from_elds(merit("LAW"))), nothing, nothing]
  expect fill(intake, standings, september(9))[1..]
    == if has_member {
      [merit("LAW"), none, elds("LAW")]
    } else {
      [merit("LAW"), from_elds(merit("LAW")), none]
    }
}

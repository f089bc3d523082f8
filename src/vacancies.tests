import ./helpers { applicant, catchment, elds, from_elds, in_elds, intake_of, local, merit }
import ./standing { Offer, Status }

fn holding(quota: Quota, status: Status = :accepted) -> Standing {
  Standing { offer: Offer { quota, status } }
}

const nothing = Standing {}

fn three_courses() -> Intake {
  intake_of(
    [(merit("MED"), 1), (merit("LAW"), 1), (merit("ECO"), 1)],
    [
      applicant("A", 90, "MED LAW ECO"),
      applicant("B", 80, "MED LAW ECO"),
      applicant("C", 70, "MED LAW ECO"),
      applicant("D", 60, "MED LAW ECO"),
    ],
  )
}

test "each applicant gets the best choice that those above them have left" {
  expect fill(three_courses(), [nothing, nothing, nothing, nothing])
    == [merit("MED"), merit("LAW"), merit("ECO"), none]
}

test "one withdrawal moves everyone in the chain up" {
  withdrawn = Standing { has_withdrawn: true }
  expect fill(three_courses(), [withdrawn, holding(merit("LAW")), holding(merit("ECO")), nothing])
    == [none, merit("MED"), merit("LAW"), merit("ECO")]
}

test "a vacancy passes over someone who asked to stay" {
  withdrawn = Standing { has_withdrawn: true }
  staying = holding(merit("LAW"), :kept)
  expect fill(three_courses(), [withdrawn, staying, holding(merit("ECO")), nothing])
    == [none, merit("LAW"), merit("MED"), merit("ECO")]
}

test "a better applicant doesn't displace someone who holds a place" {
  declined = Standing { declined: ["MED"] }
  expect fill(three_courses(), [declined, nothing, holding(merit("ECO")), holding(merit("LAW"))])
    == [none, merit("MED"), merit("ECO"), merit("LAW")]
}

test "someone who comes to earn a merit place gives their reserved one back" {
  intake = intake_of(
    [(merit("LAW"), 1), (catchment("LAW"), 1)],
    [local("A", 90, "LAW"), applicant("B", 80, "LAW"), local("C", 70, "LAW")],
  )
  first = each(nothing, holding(catchment("LAW"), each(Status.accepted, :kept)))
  expect fill(intake, [first, nothing, nothing]) == [merit("LAW"), none, catchment("LAW")]
}

test "a reserved place stays empty if nobody in its category wants it" {
  intake = intake_of([(merit("LAW"), 0), (catchment("LAW"), 1)], [applicant("A", 90, "LAW")])
  expect fill(intake, [nothing]) == [none]
}

test "places can't be cut below the standing offers" {
  law = holding(merit("LAW"))
  expect fill(three_courses(), [law, law, nothing, nothing]) fails Overfull { row: merit("LAW") }
  expect fill(three_courses(), [holding(merit("ART")), nothing, nothing, nothing]) fails Overfull {
    row: merit("ART"),
  }
}

test "a borrowed place stands without any lending, and goes back to its lender when it's left" {
  places: List<(Quota, Size)> = [(merit("LAW"), 0), (elds("LAW"), 1), (merit("MED"), 0)]
  applicants: List<Applicant> = [applicant("A", 90, "MED LAW"), in_elds("B", 80, "LAW")]
  standings = [holding(from_elds(merit("LAW"))), nothing]
  expect fill(intake_of(places, applicants), standings) == [from_elds(merit("LAW")), none]

  freed = each(merit("LAW"), merit("MED"))
  wider = places.map(((row, count)) => (row, if row == freed { Size(1) } else { count }))
  expect fill(intake_of(wider, applicants), standings) == [freed, elds("LAW")]
}

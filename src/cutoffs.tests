import ./helpers { applicant, catchment, intake_of, local, merit }
import ./standing { Offer }

fn holding(quota: Quota) -> Standing { Standing { offer: Offer { quota, status: :accepted } } }

test "the cutoff is the lowest score with a standing offer in that category" {
  intake = intake_of(
    [(merit("LAW"), 2), (catchment("LAW"), 1)],
    [
      applicant("A", 90, "LAW"),
      applicant("B", 80.25, "LAW"),
      applicant("C", 70, "LAW"),
      local("D", 60, "LAW"),
    ],
  )
  found = tallies(intake, [holding(merit("LAW")), holding(merit("LAW")), Standing {}, Standing {}])
  expect found[merit("LAW")] == Tally { places: 2, holders: [0, 1], waiting: [2, 3] }
  expect found[merit("LAW")].cutoff(intake) == 80.25
  expect found[catchment("LAW")] == Tally { places: 1, holders: [], waiting: [3] }
  expect found[catchment("LAW")].cutoff(intake) is none
}

test "an offer is still counted after its quota has been removed" {
  intake = intake_of([(merit("LAW"), 1)], [local("A", 90, "LAW")])
  expect tallies(intake, [holding(catchment("LAW"))])[catchment("LAW")]
    == Tally { places: 0, holders: [0], waiting: [] }
}

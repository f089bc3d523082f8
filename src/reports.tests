import ./helpers { applicant, catchment, elds, from_elds, holding, in_elds, intake_of, merit }
import ./helpers { september }
import ./intake { Applicant, Course, Requirement }
import ./standing { Offer }

fn law() -> Intake {
  formula = Applicant { ..applicant("C", 60, "LAW"), name: "=1+1" }
  intake_of([(merit("LAW"), 2)], [applicant("A", 80.5, "LAW"), applicant("B", 70, "LAW"), formula])
}

const pending = Offer { quota: merit("LAW"), status: :pending(september(16)) }

fn second_round() -> Round {
  Round {
    date: september(9),
    events: [
      Event { applicant: "A", change: :replied(:accept("LAW"), september(2), :applied) },
      Event { applicant: "B", change: :replied(:keep("LAW"), september(9), :too_late) },
      Event { applicant: "B", change: :lapsed("LAW", september(8)) },
      Event { applicant: "C", change: :offered(pending) },
    ],
  }
}

test "the summary counts what happened, and lists the replies that need following up" {
  expect summary(law(), [], 2, second_round()).lines() == [
    "Round 2, 9 September 2026: 2 replies, 1 lapsed offer, 1 new offer, 0 moves up.",
    "Follow up: B accepted LAW (LAW) and asked not to be moved on 9 September 2026, but that was after the deadline.",
  ]
}

test "the summary's second line counts the places on loan, whichever round lent them" {
  borrower = Standing { offer: Offer { ..pending, quota: from_elds(merit("LAW")) } }
  (second, line) = each((Standing {}, "On loan: 1 place."), (borrower, "On loan: 2 places."))
  lines = summary(law(), [borrower, second, Standing { offer: pending }], 2, second_round())
    .lines()
    .map(it => copy it)
  expect lines[1] == line and lines[2].starts_with("Follow up: B")
}

test "the changes are listed in the order that they happened" {
  expect changes(law(), second_round().events[2..]).lines() == [
    "B: the offer of LAW (LAW) lapsed, as it wasn't accepted by 8 September 2026.",
    "C: offered LAW (LAW) in the merit category.",
  ]
}

test "the list of offers has only those that stand, and no name can run as a formula" {
  accepted = Standing { offer: Offer { ..pending, status: :accepted } }
  expect offers_csv(law(), [accepted, Standing {}, Standing { offer: pending }])
    == [
      "\u{feff}id,name,score,course,category,status,reply_by",
      "A,Student A,80.5,LAW,merit,accepted,",
      `"C","'=1+1","60","LAW","merit","pending","2026-09-16"`,
      "",
    ].join("\r\n")
}

test "what may be a misspelling is pointed out, and so is a holder who is no longer eligible" {
  expect doubts(law(), [Standing { offer: pending }, Standing {}, Standing {}]) == ""

  course = Course { name: "Law", requirements: [Requirement { count: 1, subjects: ["englsh"] }] }
  places = Map.of([merit("LAW"), catchment("LAW")], quota => (quota, Size(1)))
  intake = Intake(Map.of_pairs([("LAW", course)]), places, [applicant("A", 80, "LAW")])
  expect doubts(intake, [Standing { offer: pending }]).lines() == [
    "Check: no applicant has the subject englsh.",
    "Check: no applicant is in the category catchment.",
    "Check: A keeps a place in LAW, but is no longer eligible for it.",
  ]
}

test "a borrower is listed under the loan, and isn't doubted for being in the lender's category" {
  intake = intake_of([(elds("LAW"), 2)], [applicant("A", 80, "LAW"), in_elds("B", 70, "LAW")])
  borrower = holding(from_elds(merit("LAW")))
  expect offers_csv(intake, [borrower, Standing {}]).lines()[1]
    == "A,Student A,80,LAW,merit (from elds),accepted,"
  expect doubts(intake, [borrower, Standing {}]) == ""
  expect doubts(intake, [borrower, borrower]) == ""
}

test "a borrower is doubted if they're in neither category, or don't qualify for the course" {
  intake = Intake(
    Map.of_pairs([("LAW", Course { name: "Law", minimum_score: 65 })]),
    Map.of_pairs([(elds("LAW"), Size(3))]),
    [applicant("A", 80, "LAW"), in_elds("B", 70, "LAW"), in_elds("C", 60, "LAW")],
  )
  borrower = holding(from_elds(catchment("LAW")))
  expect doubts(intake, [borrower, borrower, borrower]).lines() == [
    "Check: A keeps a place in LAW, but is no longer eligible for it.",
    "Check: C keeps a place in LAW, but is no longer eligible for it.",
  ]
}

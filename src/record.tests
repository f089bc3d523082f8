import ./helpers { applicant, catchment, elds, from_elds, holding, intake_of, merit }
import ./helpers { september, week_from }
import ./intake { Applicant }
import ./standing { Answer }

fn law_for(take applicants: List<Applicant>) -> Intake {
  intake_of([(merit("LAW"), 1), (merit("ECO"), 0)], applicants)
}

fn ada_and_bola() -> Intake {
  law_for([applicant("ADA", 80, "LAW"), applicant("BOLA", 70, "LAW")])
}

fn after_first_round() -> Record {
  var record = Record {}
  expect record.add_round(ada_and_bola(), [], week_from(2))
  record
}

fn refusal(intake: Intake, day: Int = 3) -> Text {
  var record = after_first_round()
  _ = record.add_round(intake, [], week_from(day)) catch e { return e.messages.join("\n") }
  ""
}

test "a round in which nothing happens isn't recorded" {
  var record = after_first_round()
  expect not record.add_round(ada_and_bola(), [], week_from(3))
  expect record == after_first_round() and record.standings.keys() == ["ADA"]
}

test "an offer stays with its holder when the ranking changes" {
  var record = after_first_round()
  corrected = law_for([
    applicant("ADA", 50, "LAW"),
    applicant("BOLA", 70, "LAW"),
    applicant("LATE", 99, "LAW"),
  ])
  expect not record.add_round(corrected, [], week_from(3))
  expect record.ranked_standings(corrected).map(it => it.quota()) == [none, none, merit("LAW")]
}

test "someone who is taken off the list and put back is still remembered" {
  var record = after_first_round()
  reply = Reply { rank: 0, answer: each(Answer.withdraw, :decline("LAW")), received: september(3) }
  expect record.add_round(ada_and_bola(), [reply], week_from(3))
  expect record.add_round(law_for([applicant("BOLA", 70, "LAW")]), [], week_from(11))
  expect not record.add_round(ada_and_bola(), [], week_from(12))
  expect record.standings["ADA"].offer is none
}

test "a lapse is undone in the record too, and displaces nobody" {
  var record = after_first_round()
  expect record.add_round(ada_and_bola(), [], week_from(10))
  found = Reply { rank: 0, answer: :accept("LAW"), received: september(9) }
  expect record.add_round(ada_and_bola(), [found], week_from(11))
  ada = record.standings["ADA"]
  expect ada.offer is none and ada.lapsed == [] and record.standings["BOLA"].holds(merit("LAW"))
}

test "an edit that would take an offer away is refused" {
  expect refusal(law_for([])) == "applicants.csv has to list ADA, who holds an offer of LAW"
  expect refusal(law_for([applicant("ADA", 80, "ECO")]))
    == "applicants.csv has to list LAW among the choices of ADA, who holds an offer of it"

  places = each((merit("LAW"), Size(0)), (catchment("LAW"), Size(5)))
  expect refusal(intake_of([places], [applicant("ADA", 80, "LAW")]))
    == "places.csv has to give LAW merit at least 1 place, for its standing offers"
}

test "a row can't be cut below its own holders and its borrowers together, or removed" {
  var record = Record {}
  record.standings["ADA"] = holding(elds("LAW"))
  record.standings["BOLA"] = holding(from_elds(merit("LAW")))

  row = each(elds("LAW"), catchment("LAW"))
  cut = intake_of([(merit("LAW"), 0), (row, 1)], ada_and_bola().applicants)
  expect record.add_round(cut, [], week_from(3)) fails Mistakes {
    messages: ["places.csv has to give LAW elds at least 2 places, for its standing offers"],
  }
}

test "rounds can't go back in time" {
  expect refusal(ada_and_bola(), 1)
    == "a round can't be dated before the latest one, which was on 2026-09-02"
}

test "a record reads back as it was saved" (record: Record) {
  expect json.decode_saved<Record>(json.encode(record)) == record
}

test "a place can be cut in the round that frees it" {
  var record = after_first_round()
  smaller = intake_of([(merit("LAW"), 0)], ada_and_bola().applicants)
  expect record.add_round(
    smaller,
    [Reply { rank: 0, answer: :withdraw, received: september(3) }],
    week_from(3),
  )
  expect record.ranked_standings(smaller).all(standing => standing.offer is none)
}

test "a round that only drops is recorded, and the drop outlasts being taken off the list" {
  var record = after_first_round()
  expect record.add_round(ada_and_bola(), [], week_from(10))
  only_bola = law_for([applicant("BOLA", 70, "LAW")])
  expect not record.add_round(only_bola, [], week_from(11), drop_silent: true)
  expect record.add_round(ada_and_bola(), [], week_from(11), drop_silent: true)
  expect record.add_round(only_bola, [], week_from(18))

  back = intake_of([(merit("ECO"), 1)], [applicant("ADA", 80, "LAW ECO")])
  expect not record.add_round(back, [], week_from(19))
}

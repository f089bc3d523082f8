import random
import ./helpers { applicant, catchment, elds, from_elds, holding, intake_of, merit }
import ./helpers { september, week_from }
import ./intake { Applicant }
import ./standing { Answer, LateAcceptance }

fn law_for(take applicants: List<Applicant>) -> Intake {
  intake_of([(merit("LAW"), 1), (merit("ECO"), 0)], applicants)
}

fn ada_and_bola() -> Intake {
  law_for([applicant("ADA", 80, "LAW"), applicant("BOLA", 70, "LAW")])
}

fn after_first_round() -> Record {
  var record = Record {}
  expect record.add_round(ada_and_bola(), [], week_from(2))
  record
}

fn refusal(intake: Intake, day: Int = 3) -> Text {
  var record = after_first_round()
  _ = record.add_round(intake, [], week_from(day)) catch e { return e.messages.join("\n") }
  ""
}

test "a round in which nothing happens isn't recorded" {
  var record = after_first_round()
  expect not record.add_round(ada_and_bola(), [], week_from(3))
  expect record == after_first_round() and record.standings.keys() == ["ADA"]
}

test "an offer stays with its holder when the ranking changes" {
  var record = after_first_round()
  corrected = law_for([
    applicant("ADA", 50, "LAW"),
    applicant("BOLA", 70, "LAW"),
    applicant("LATE", 99, "LAW"),
  ])
  expect not record.add_round(corrected, [], week_from(3))
  expect record.ranked_standings(corrected).map(it => it.quota()) == [none, none, merit("LAW")]
}

test "someone who is taken off the list and put back is still remembered" {
  var record = after_first_round()
  reply = Reply { rank: 0, answer: each(Answer.withdraw, :decline("LAW")), received: september(3) }
  expect record.add_round(ada_and_bola(), [reply], week_from(3))
  expect record.add_round(law_for([applicant("BOLA", 70, "LAW")]), [], week_from(11))
  expect not record.add_round(ada_and_bola(), [], week_from(12))
  expect record.standings["ADA"].offer is none
}

test "a lapse is undone in the record too, and displaces nobody" {
  var record = after_first_round()
  expect record.add_round(ada_and_bola(), [], week_from(10))
  found = Reply { rank: 0, answer: :accept("LAW"), received: september(9) }
  expect record.add_round(ada_and_bola(), [found], week_from(11))
  ada = record.standings["ADA"]
  expect ada.offer is none and ada.lapsed == [] and record.standings["BOLA"].holds(merit("LAW"))
}

test "a lapse that an earlier release saved can be accepted late" {
  saved = `{"rounds":[{"date":"2026-09-02","events":[{"applicant":"ADA","change":{"offered":{`
    + `"quota":{"course":"LAW","category":"merit"},"status":{"pending":"2026-09-09"},`
    + `"replaced":[]}}}]},{"date":"2026-09-10","events":[`
    + `{"applicant":"ADA","change":{"lapsed":["LAW","2026-09-09"]}}]}],`
    + `"standings":{"ADA":{"declined":[],"lapsed":[`
    + `{"course":"LAW","reply_by":"2026-09-09","replaced":[]}],"has_withdrawn":false}}}`
  var record = json.decode_saved<Record>(saved)
  record.catch_up()
  found = Reply { rank: 0, answer: :accept("LAW"), received: september(9) }
  expect record.add_round(ada_and_bola(), [found], week_from(11))
  expect record.standings["ADA"].holds(merit("LAW")) and record.standings["ADA"].has_accepted()
}

// Reads a record as if it had been saved by a release that dated no offer and excused nobody.
fn as_saved_earlier(take record: Record) -> Record {
  for _, edit standing in record.standings {
    if standing.is_excused() { standing.silence = none }
    if edit standing.offer is some(offer) { offer.letters = [] }
    for edit lapse in standing.lapsed { lapse.letters = [] }
    for edit lapse in standing.reopened { lapse.letters = [] }
    standing.declined_after_lapse = []
  }

  record.catch_up()
  record
}

test "the history has all that an earlier release left out of a standing" (seed: u64) {
  var rng = random.new(seed), record = Record {}, day = 1
  codes: List<Text> = ["MED", "LAW", "ECO"]
  first_to_reply = each(0, 4, 8)
  for round in 0..12 {
    var replies = List<Reply>()
    while round >= first_to_reply and rng.below(3) == 0 {
      course = codes[rng.below(3)]
      answer =
        [Answer.accept(course), :keep(course), :decline(course), :decline(course)][rng.below(4)]
      replies.push(Reply { rank: 0, answer, received: september(max(1, day - rng.below(8))) })
    }

    held = record.standings.get("ADA")?.offer?.quota.course
    open = codes.filter(code => held == code or rng.below(3) == 0)
    intake =
      intake_of(open.map(code => (merit(code), Size(1))), [applicant("ADA", 80, "MED LAW ECO")])
    dates = Dates { today: september(day), reply_by: september(day + rng.below(3)) }
    _ = record.add_round(intake, replies, dates, drop_silent: rng.below(8) == 0)
    expect as_saved_earlier(record) == record
    day += rng.below(3)
  }
}

test "a timely reply that an earlier release recorded late excuses its sender" {
  applicants: List<Applicant> = [applicant("ADA", 80, "MED LAW")]
  no_places = intake_of([], applicants)
  var record = Record {}
  expect record.add_round(intake_of([(merit("LAW"), 1)], applicants), [], week_from(1))
  both = intake_of([(merit("MED"), 1), (merit("LAW"), 1)], applicants)
  expect record.add_round(both, [], week_from(2))
  expect record.add_round(no_places, [], week_from(10))

  course = each("MED", "LAW")
  answer = each(Answer.accept(course), :keep(course), :decline(course))
  day = each(9, 10)
  expect record.add_round(
    no_places,
    [Reply { rank: 0, answer, received: september(day) }],
    week_from(11),
  )

  var opened = as_saved_earlier(record)
  expect opened == record
  expect opened.add_round(no_places, [], week_from(12), drop_silent: true)
    == (day == 10 or answer == :decline("LAW"))
}

test "a lapse that an even earlier release undid, and then forgot, excuses its applicant too" {
  var record = after_first_round()
  expect record.add_round(ada_and_bola(), [], week_from(10))
  found = Reply { rank: 0, answer: :accept("LAW"), received: september(9) }
  expect record.add_round(ada_and_bola(), [found], week_from(11))
  reopened = copy record.standings["ADA"].reopened
  record.standings["ADA"] = Standing {}
  expect as_saved_earlier(record).standings["ADA"] == Standing { reopened, silence: :excused }
}

// ADA's offer of LAW moved up to MED, and lapsed after the 9th. A second offer of LAW was made on
// the 12th and lapsed too. The latest round has read a reply dated the 11th, which counted for
// nothing.
fn after_an_untimely(answer: Answer) -> Record {
  applicants: List<Applicant> = [applicant("ADA", 80, "MED LAW")]
  law = intake_of([(merit("LAW"), 1)], applicants)
  var record = Record {}
  expect record.add_round(law, [], week_from(1))
  expect record.add_round(
    intake_of([(merit("MED"), 1), (merit("LAW"), 1)], applicants),
    [],
    week_from(2),
  )
  expect record.add_round(law, [], week_from(12))
  expect record.add_round(law, [], week_from(20))
  expect record.add_round(law, [Reply { rank: 0, answer, received: september(11) }], week_from(21))
  record
}

test "the history excuses nobody for a reply that came between two offers" {
  record = after_an_untimely(each(Answer.accept("LAW"), :decline("LAW")))
  expect as_saved_earlier(record) == record and not record.standings["ADA"].is_excused()
}

test "an excuse that an earlier release gave for such a reply stands" {
  var record = after_an_untimely(:decline("LAW"))
  record.standings["ADA"].silence = :excused
  record.catch_up()
  expect record.standings["ADA"].is_excused()
}

test "a turn that an earlier release gave back for such a reply stands, and can't be dropped" {
  var record = after_an_untimely(:accept("LAW"))
  record.rounds[4].events[0].change = :replied(:accept("LAW"), september(11), :back_in_line)
  edit ada = record.standings["ADA"]
  ada.reopened = ada.lapsed.split_off(1)
  ada.late_acceptances = [LateAcceptance { course: "LAW", wants_to_stay: false }]

  var opened = as_saved_earlier(record)
  law = intake_of([(merit("LAW"), 1)], [applicant("ADA", 80, "MED LAW")])
  expect opened.add_round(law, [], week_from(22), drop_silent: true)
  expect opened.standings["ADA"].has_accepted()
}

test "an edit that would take an offer away is refused" {
  expect refusal(law_for([])) == "applicants.csv has to list ADA, who holds an offer of LAW"
  expect refusal(law_for([applicant("ADA", 80, "ECO")]))
    == "applicants.csv has to list LAW among the choices of ADA, who holds an offer of it"

  places = each((merit("LAW"), Size(0)), (catchment("LAW"), Size(5)))
  expect refusal(intake_of([places], [applicant("ADA", 80, "LAW")]))
    == "places.csv has to give LAW merit at least 1 place, for its standing offers"
}

test "a row can't be cut below its own holders and its borrowers together, or removed" {
  var record = Record {}
  record.standings["ADA"] = holding(elds("LAW"))
  record.standings["BOLA"] = holding(from_elds(merit("LAW")))

  row = each(elds("LAW"), catchment("LAW"))
  cut = intake_of([(merit("LAW"), 0), (row, 1)], ada_and_bola().applicants)
  expect record.add_round(cut, [], week_from(3)) fails Mistakes {
    messages: ["places.csv has to give LAW elds at least 2 places, for its standing offers"],
  }
}

test "rounds can't go back in time" {
  expect refusal(ada_and_bola(), 1)
    == "a round can't be dated before the latest one, which was on 2026-09-02"
}

test "a record reads back as it was saved" (record: Record) {
  expect json.decode_saved<Record>(json.encode(record)) == record
}

test "a place can be cut in the round that frees it" {
  var record = after_first_round()
  smaller = intake_of([(merit("LAW"), 0)], ada_and_bola().applicants)
  expect record.add_round(
    smaller,
    [Reply { rank: 0, answer: :withdraw, received: september(3) }],
    week_from(3),
  )
  expect record.ranked_standings(smaller).all(standing => standing.offer is none)
}

test "a round that only drops is recorded, and the drop outlasts being taken off the list" {
  var record = after_first_round()
  expect record.add_round(ada_and_bola(), [], week_from(10))
  only_bola = law_for([applicant("BOLA", 70, "LAW")])
  expect not record.add_round(only_bola, [], week_from(11), drop_silent: true)
  expect record.add_round(ada_and_bola(), [], week_from(11), drop_silent: true)
  expect record.add_round(only_bola, [], week_from(18))

  back = intake_of([(merit("ECO"), 1)], [applicant("ADA", 80, "LAW ECO")])
  expect not record.add_round(back, [], week_from(19))
}

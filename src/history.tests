import json
import random
import ./helpers { applicant, intake_of, merit, september, week_from }
import ./intake { Applicant, Intake }
import ./round { Dates, Reply }
import ./standing { Answer, LateAcceptance }

fn ada_and_bola() -> Intake {
  applicants: List<Applicant> = [applicant("ADA", 80, "LAW"), applicant("BOLA", 70, "LAW")]
  intake_of([(merit("LAW"), 1), (merit("ECO"), 0)], applicants)
}

test "a lapse that was saved without its letters can be accepted late" {
  saved = `{"rounds":[{"date":"2026-09-02","events":[{"applicant":"ADA","change":{"offered":{`
    + `"quota":{"course":"LAW","category":"merit"},"status":{"pending":"2026-09-09"},`
    + `"replaced":[]}}}]},{"date":"2026-09-10","events":[`
    + `{"applicant":"ADA","change":{"lapsed":["LAW","2026-09-09"]}}]}],`
    + `"standings":{"ADA":{"declined":[],"lapsed":[`
    + `{"course":"LAW","reply_by":"2026-09-09","replaced":[]}],"has_withdrawn":false}}}`
  var record = json.decode_saved<Record>(saved)
  catch_up(edit record)
  found = Reply { rank: 0, answer: :accept("LAW"), received: september(9) }
  expect record.add_round(ada_and_bola(), [found], week_from(11))
  expect record.standings["ADA"].holds(merit("LAW")) and record.standings["ADA"].has_accepted()
}

// Reads a record as if it were from before `silence`, `letters` and `declined_after_lapse`.
fn as_saved_earlier(take record: Record) -> Record {
  for _, edit standing in record.standings {
    if standing.is_excused() { standing.silence = none }
    if edit standing.offer is some(offer) { offer.letters = [] }
    for edit lapse in standing.lapsed { lapse.letters = [] }
    for edit lapse in standing.reopened { lapse.letters = [] }
    standing.declined_after_lapse = []
  }

  catch_up(edit record)
  record
}

test "the history has all that an old record leaves out of a standing" (seed: u64) {
  var rng = random.new(seed), record = Record {}, day = 1
  codes: List<Text> = ["MED", "LAW", "ECO"]
  first_to_reply = each(0, 4, 8)
  for round in 0..12 {
    var replies = List<Reply>()
    while round >= first_to_reply and rng.below(3) == 0 {
      course = codes[rng.below(3)]
      answer =
        [Answer.accept(course), :keep(course), :decline(course), :decline(course)][rng.below(4)]
      replies.push(Reply { rank: 0, answer, received: september(max(1, day - rng.below(8))) })
    }

    held = record.standings.get("ADA")?.offer?.quota.course
    open = codes.filter(code => held == code or rng.below(3) == 0)
    intake =
      intake_of(open.map(code => (merit(code), Size(1))), [applicant("ADA", 80, "MED LAW ECO")])
    dates = Dates { today: september(day), reply_by: september(day + rng.below(3)) }
    _ = record.add_round(intake, replies, dates, drop_silent: rng.below(8) == 0)
    expect as_saved_earlier(record) == record

    // A record that lacks nothing is left as it is.
    var current = copy record
    catch_up(edit current)
    expect current == record
    day += rng.below(3)
  }
}

test "a timely reply that was recorded late, before there were excuses, excuses its sender" {
  applicants: List<Applicant> = [applicant("ADA", 80, "MED LAW")]
  no_places = intake_of([], applicants)
  var record = Record {}
  expect record.add_round(intake_of([(merit("LAW"), 1)], applicants), [], week_from(1))
  both = intake_of([(merit("MED"), 1), (merit("LAW"), 1)], applicants)
  expect record.add_round(both, [], week_from(2))
  expect record.add_round(no_places, [], week_from(10))

  course = each("MED", "LAW")
  answer = each(Answer.accept(course), :keep(course), :decline(course))
  day = each(9, 10)
  expect record.add_round(
    no_places,
    [Reply { rank: 0, answer, received: september(day) }],
    week_from(11),
  )

  var opened = as_saved_earlier(record)
  expect opened == record
  expect opened.add_round(no_places, [], week_from(12), drop_silent: true)
    == (day == 10 or answer == :decline("LAW"))
}

test "a lapse that was undone before there was `reopened` is put back, and excuses too" {
  var record = Record {}
  expect record.add_round(ada_and_bola(), [], week_from(2))
  expect record.add_round(ada_and_bola(), [], week_from(10))
  found = Reply { rank: 0, answer: :accept("LAW"), received: september(9) }
  expect record.add_round(ada_and_bola(), [found], week_from(11))
  reopened = copy record.standings["ADA"].reopened
  record.standings["ADA"] = Standing {}
  expect as_saved_earlier(record).standings["ADA"] == Standing { reopened, silence: :excused }
}

// ADA's offer of LAW moved up to MED, and lapsed after the 9th. A second offer of LAW was made on
// the 12th and lapsed too. The latest round has read a reply dated the 11th, which counted for
// nothing.
fn after_an_untimely(answer: Answer) -> Record {
  applicants: List<Applicant> = [applicant("ADA", 80, "MED LAW")]
  law = intake_of([(merit("LAW"), 1)], applicants)
  var record = Record {}
  expect record.add_round(law, [], week_from(1))
  expect record.add_round(
    intake_of([(merit("MED"), 1), (merit("LAW"), 1)], applicants),
    [],
    week_from(2),
  )
  expect record.add_round(law, [], week_from(12))
  expect record.add_round(law, [], week_from(20))
  expect record.add_round(law, [Reply { rank: 0, answer, received: september(11) }], week_from(21))
  record
}

test "the history excuses nobody for a reply that came between two offers" {
  record = after_an_untimely(each(Answer.accept("LAW"), :decline("LAW")))
  expect as_saved_earlier(record) == record and not record.standings["ADA"].is_excused()
}

test "an excuse that was given for such a reply, before offers had letters, stands" {
  var record = after_an_untimely(:decline("LAW"))
  record.standings["ADA"].silence = :excused
  catch_up(edit record)
  expect record.standings["ADA"].is_excused()
}

test "a turn that was given back for such a reply stands, and can't be dropped" {
  var record = after_an_untimely(:accept("LAW"))
  record.rounds[4].events[0].change = :replied(:accept("LAW"), september(11), :back_in_line)
  edit ada = record.standings["ADA"]
  ada.reopened = ada.lapsed.split_off(1)
  ada.late_acceptances = [LateAcceptance { course: "LAW", wants_to_stay: false }]

  var opened = as_saved_earlier(record)
  law = intake_of([(merit("LAW"), 1)], [applicant("ADA", 80, "MED LAW")])
  expect opened.add_round(law, [], week_from(22), drop_silent: true)
  expect opened.standings["ADA"].has_accepted()
}

import ./helpers { applicant, elds, intake_of, letter, merit, september, week_from }
import ./intake { Applicant }

fn event(id: Str, change: Change) -> Event { Event { applicant: id, change } }

test "a missed deadline is passed down the lists in the same round" {
  intake = intake_of(
    [(merit("MED"), 1), (merit("LAW"), 1)],
    [applicant("A", 90, "MED"), applicant("B", 80, "MED LAW"), applicant("C", 70, "LAW")],
  )
  var standings = List.filled(3, Standing {})
  expect play(intake, edit standings, [], week_from(1)).map(it => it.applicant) == ["A", "B"]

  acceptance = Reply { rank: 1, answer: :accept("LAW"), received: september(2) }
  expect play(intake, edit standings, [acceptance], week_from(9)) == [
    event("B", :replied(:accept("LAW"), september(2), :applied)),
    event("A", :lapsed("MED", september(8))),
    event("B", :moved_up("LAW", Offer {
      quota: merit("MED"),
      status: :accepted,
      replaced: ["LAW"],
      letters: [letter("LAW", 1), letter("MED", 9)],
    })),
    event("C", :offered(Offer {
      quota: merit("LAW"),
      status: :pending(september(16)),
      letters: [letter("LAW", 9)],
    })),
  ]
  expect play(intake, edit standings, [], week_from(9)) == []
}

// A was offered LAW on 1 September, and then MED on the 3rd, before answering. B waits for MED.
fn after_a_move_up() -> (Intake, List<Standing>) {
  applicants: List<Applicant> = [applicant("A", 90, "ART MED LAW"), applicant("B", 80, "MED")]
  var standings = List.filled(2, Standing {})
  _ = play(intake_of([(merit("LAW"), 1)], applicants), edit standings, [], week_from(1))
  intake = intake_of([(merit("MED"), 1), (merit("LAW"), 1)], applicants)
  _ = play(intake, edit standings, [], week_from(3))
  (intake, standings)
}

fn from_a(answer: Answer, day: Int) -> Reply { Reply { rank: 0, answer, received: september(day) } }

test "accepting the earlier course in time secures the new one, however late it's read" {
  var (intake, standings) = after_a_move_up()
  replies = [from_a(:accept("LAW"), 10), from_a(:decline("MED"), 10)]
  _ = play(intake, edit standings, replies, week_from(20))
  expect standings[0].holds(merit("MED")) and standings[0].has_accepted()
}

test "a `keep` holds from the round that reads it, in the course that the student has by then" {
  var (intake, standings) = after_a_move_up()
  wider = intake_of([(merit("ART"), 1), (merit("MED"), 1)], intake.applicants)
  _ = play(wider, edit standings, [from_a(:keep(each("LAW", "MED")), 4)], week_from(5))
  expect standings[0].holds(merit("MED"))
  expect play(wider, edit standings, [], week_from(20)) == []
}

test "a decline, a withdrawal and a missed deadline each pass the place on for good" {
  var (intake, standings) = after_a_move_up()
  replies = each(List<Reply>(), [from_a(:decline("MED"), 4)], [from_a(:withdraw, 4)])
  _ = play(intake, edit standings, replies, week_from(if replies.is_empty() { 11 } else { 5 }))
  expect standings[1].holds(merit("MED"))

  wider = intake_of([(merit("MED"), 2), (merit("LAW"), 1)], intake.applicants)
  expect play(wider, edit standings, [], week_from(12)) == []
}

test "a round with an earlier deadline doesn't shorten an open offer's" {
  var (intake, standings) = after_a_move_up()
  wider = intake_of([(merit("ART"), each(Size(0), 1)), (merit("MED"), 1)], intake.applicants)
  _ = play(wider, edit standings, [], Dates { today: september(4), reply_by: september(5) })
  expect standings[0].offer?.status == :pending(september(10))
}

// A's offer of LAW, due on 8 September, lapsed on the 9th.
fn after_a_lapse() -> List<Standing> {
  [
    Standing {
      lapsed: [EndedOffer { course: "LAW", reply_by: september(8), letters: [letter("LAW", 1)] }],
    },
  ]
}

// Plays a round for A alone, with a place in each of the `open` courses, and returns the status of
// the offer that A then holds.
fn status_after(
  edit standings: List<Standing>,
  day: Int,
  open: Str,
  replies: [Reply] = [],
  choices: Str = "ART MED LAW ECO",
) -> Text {
  places = open.words().map(course => (merit(course), Size(1)))
  _ = play(
    intake_of(places, [applicant("A", 90, choices)]),
    edit standings,
    replies,
    week_from(day),
  )
  offer = standings[0].offer else return "nothing"
  match offer.status {
    :pending(_) => "{offer.quota.course} pending"
    :accepted => "{offer.quota.course} accepted"
    :kept => "{offer.quota.course} kept"
  }
}

test "a late-recorded `accept` covers its course and higher ones, and a `keep` only its own" {
  (answer, open, expected) = each(
    (Answer.accept("LAW"), "LAW", "LAW accepted"),
    (Answer.accept("LAW"), "LAW MED", "MED accepted"),
    (Answer.accept("LAW"), "ECO", "ECO pending"),
    (Answer.keep("LAW"), "LAW ECO", "LAW kept"),
    (Answer.keep("LAW"), "LAW MED", "MED pending"),
    (Answer.keep("LAW"), "ECO", "ECO pending"),
  )
  var at_once = after_a_lapse(), later = after_a_lapse()
  expect status_after(edit at_once, 10, open, [from_a(answer, 8)]) == expected
  expect status_after(edit later, 10, "", [from_a(answer, 8)]) == "nothing"
  expect status_after(edit later, 20, open) == expected
}

test "an offer that's open when a late-recorded acceptance is read still has to be answered" {
  var standings = after_a_lapse()
  expect status_after(edit standings, 9, "MED") == "MED pending"
  expect status_after(edit standings, 10, "MED LAW", [from_a(:accept("LAW"), 8)]) == "MED pending"
  expect status_after(edit standings, 17, "MED LAW") == "LAW accepted"
  expect status_after(edit standings, 18, "ART MED LAW") == "ART accepted"
}

test "a late-recorded acceptance stops counting with a decline, and while its course isn't chosen" {
  var declined = after_a_lapse(), unchosen = after_a_lapse()
  acceptance = from_a(:accept("LAW"), 5)
  expect status_after(edit declined, 10, "MED", [acceptance, from_a(:decline("LAW"), 10)])
    == "MED pending"
  expect status_after(edit unchosen, 10, "MED", [acceptance], "ART MED") == "MED pending"
  expect status_after(edit unchosen, 11, "MED") == "MED pending"
  expect status_after(edit unchosen, 12, "ART MED") == "ART accepted"
}

// A holds an open offer of MED, due on 16 September. Returns what a round says of A's acceptance of
// LAW, which is only now recorded, and comes before the `later` replies.
fn said_of_late_acceptance(intake: Intake, day: Int, later: [Reply] = []) -> Outcome {
  var standings = after_a_lapse()
  expect status_after(edit standings, 9, "MED") == "MED pending"
  events = play(intake, edit standings, [from_a(:accept("LAW"), 8)] + later, week_from(day))
  :replied(_, _, outcome) = events[0].change else panic("the replies come first")
  expect standings[0].late_acceptances.size == 1
  outcome
}

fn med_and_law(choices: Str) -> Intake {
  intake_of([(merit("MED"), 1), (merit("LAW"), each(Size(0), 1))], [applicant("A", 90, choices)])
}

test "being back in line goes by what's wanted after all of the round's replies and lapses" {
  expect said_of_late_acceptance(med_and_law("LAW MED"), 10) == :back_in_line
  expect said_of_late_acceptance(med_and_law("MED LAW"), 17) == :back_in_line
  expect said_of_late_acceptance(med_and_law(each("MED LAW", "MED")), 16) == :recorded_late

  later = from_a(each(Answer.keep("MED"), :decline("LAW"), :withdraw), 10)
  expect said_of_late_acceptance(med_and_law("LAW MED"), 10, [later]) == :recorded_late
}

test "being back in line is said of the course, even if none of its rows is open to the student" {
  reserved = intake_of([(merit("MED"), 1), (elds("LAW"), 1)], [applicant("A", 90, "LAW MED")])
  expect said_of_late_acceptance(reserved, 10) == :back_in_line
}

test "someone who no longer qualifies isn't back in line" {
  open = med_and_law("LAW MED")
  var courses = copy open.courses
  courses["LAW"].minimum_score = 95
  expect said_of_late_acceptance(Intake(courses, open.places, open.applicants), 10)
    == :recorded_late
}

test "only a missed deadline gets an applicant dropped, and then for later rounds too" {
  var (intake, standings) = after_a_move_up()
  replies = each(List<Reply>(), [from_a(:decline("MED"), each(10, 11))], [from_a(:withdraw, 4)])
  events = play(intake, edit standings, replies, week_from(11), drop_silent: true)
  expect events.has(event("A", :dropped)) == replies.is_empty()
  expect standings[0].holds(merit("LAW")) == replies.any(it => it.answer is :decline(_))
  expect play(intake, edit standings, [], week_from(12), drop_silent: each(false, true)) == []
}

test "an earlier lapse never costs an accepted place or an open offer, or a move up from it" {
  var standings = after_a_lapse()
  expect status_after(edit standings, 9, "ECO") == "ECO pending"
  intake = intake_of([(merit("ECO"), 1)], [applicant("A", 90, "MED LAW ECO")])
  replies = each(List<Reply>(), [from_a(:accept("ECO"), 10)])
  status = if replies.is_empty() { "pending" } else { "accepted" }
  events = play(intake, edit standings, replies, week_from(16), drop_silent: true)
  expect events.size == replies.size and standings[0].holds(merit("ECO"))
  expect status_after(edit standings, 16, "MED ECO") == "MED {status}"
}

test "someone who was spared for an open offer is dropped once it ends, if not declined in time" {
  var standings = after_a_lapse()
  expect status_after(edit standings, 9, "ECO") == "ECO pending"
  intake = intake_of([(merit("ECO"), 1), (merit("MED"), 1)], [applicant("A", 90, "MED LAW ECO")])
  replies = each(List<Reply>(), [from_a(:decline("ECO"), each(9, 16, 17))])
  events = play(intake, edit standings, replies, week_from(17), drop_silent: true)
  if replies.any(it => it.received <= september(16)) {
    expect standings[0].is_excused() and standings[0].holds(merit("MED"))
  } else {
    expect events.last() == event("A", :dropped) and standings[0].offer is none
  }
}

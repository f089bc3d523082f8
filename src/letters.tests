import ./helpers { applicant, catchment, intake_of, local, merit, september, week_from }
import ./intake { Quota }
import ./record { Record }
import ./round { Reply }
import ./standing { Answer }

fn three_courses(law_places: Size) -> Intake {
  places: List<(Quota, Size)> = [(merit("MED"), 0), (merit("LAW"), law_places), (merit("ECO"), 1)]
  intake_of(places, [applicant("A", 80, "MED LAW ECO")])
}

fn letters_of_round(edit record: Record, intake: Intake, replies: [Reply], day: Int) -> Text {
  expect record.add_round(intake, replies, week_from(day))
  round = record.rounds.last() else panic("a round was added")
  write_all(intake, record.ranked_standings(intake), round, "")
}

test "a first offer says how to answer, and by when" {
  var record = Record {}
  expect letters_of_round(edit record, three_courses(0), [], 1) == """
    1 September 2026

    Student A
    Applicant A

    Dear Student A,

    OFFER OF ADMISSION: ECO (ECO)

    We are pleased to offer you a place in ECO (ECO), in the merit category.

    You are still in line for MED (MED) and LAW (LAW), which you ranked higher.
    If a place reaches you, we will move you to it and write again.

    Your reply must reach us by 8 September 2026, or this offer will lapse.
    Please answer with one of these:

      accept ECO
          to take this place
      keep ECO
          to take this place, and never be moved from it
      decline ECO
          to turn this course down, and stay in line for your other choices
      withdraw
          to give up this offer and all your choices

    Yours sincerely,
    The Admissions Office

    """
}

test "a move up asks for a reply only if the first offer wasn't accepted" {
  var record = Record {}
  _ = letters_of_round(edit record, three_courses(0), [], 1)
  has_accepted = each(false, true)
  acceptance = Reply { rank: 0, answer: :accept("ECO"), received: september(2) }
  replies: List<Reply> = if has_accepted { [acceptance] } else { [] }
  letter = letters_of_round(edit record, three_courses(1), replies, 3).replace("\n", " ")
  expect letter.contains("OFFER OF ADMISSION: LAW (LAW)")
  expect letter.contains("You ranked this course above ECO (ECO), so it replaces that offer")
  expect letter.contains("still in line for MED (MED), which")
  expect letter.contains("you don't need to reply") == has_accepted
  expect letter.contains("must reach us by 10 September 2026") == not has_accepted
}

test "a place that comes already accepted or kept asks for no reply, and gives no deadline" {
  var record = Record {}
  _ = letters_of_round(edit record, three_courses(0), [], 1)
  _ = letters_of_round(edit record, three_courses(0), [], 9)
  (answer, ending) = each(
    (
      Answer.accept("ECO"),
      "You are still in line for MED (MED) and LAW (LAW), which you ranked higher. If a place"
        + " reaches you, we will move you to it and write again. Your earlier acceptance stands, so"
        + " you don't need to reply. To stay in this course for good, reply \"keep ECO\".",
    ),
    (
      Answer.keep("ECO"),
      "Your earlier acceptance stands, with your request not to be moved, so you don't need to"
        + " reply.",
    ),
  )
  found = Reply { rank: 0, answer, received: september(8) }
  letter = letters_of_round(edit record, three_courses(0), [found], 10).words().list().join(" ")
  expect letter.ends_with(
    "a place in ECO (ECO), in the merit category. {ending} If you no longer wish to join us, reply"
      + " \"withdraw\". Yours sincerely, The Admissions Office"
  )
}

test "a change of category gets no letter, but the reserved place that it frees does" {
  applicants: List<Applicant> = [local("A", 80, "LAW"), local("B", 70, "LAW")]
  var record = Record {}
  _ = letters_of_round(edit record, intake_of([(catchment("LAW"), 1)], applicants), [], 1)
  wider = intake_of([(merit("LAW"), 1), (catchment("LAW"), 1)], applicants)
  letters = letters_of_round(edit record, wider, [], 3)
  expect record.standings["A"].holds(merit("LAW"))
  expect letters.lines().filter(line => line.starts_with("Applicant")) == ["Applicant B"]
}

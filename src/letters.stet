// The letters that tell applicants of a new offer or a move up.
import time { Date }
import ./intake { Applicant, Intake }
import ./record { Round }
import ./standing { Standing }
import ./vacancies
import ./wording { paragraph }

// Returns a round's letters, best applicant first, with a page break between them. `standings` are
// those that the round left.
pub fn write_all(intake: Intake, standings: [Standing], round: Round, letterhead: Str) -> Text {
  var courses_left = Map<Text, Text?>()  // by id: none for an offer that replaces nothing
  for event in round.events {
    match event.change {
      :offered(_) => courses_left[event.applicant] = none
      :moved_up(from, _) => courses_left[event.applicant] = from
      :replied(..) | :lapsed(..) | :changed_category(_) | :dropped => {}
    }
  }

  head = if letterhead.is_blank() {
    ""
  } else {
    "{letterhead.trim_prefix("\u{feff}").trim_end()}\n\n"
  }

  var letters = List<Text>()
  for rank, applicant in intake.applicants {
    from = courses_left.get(applicant.id) else continue
    letters.push(head + write(intake, applicant, standings[rank], from, round.date))
  }

  letters.join("\u{c}")
}

fn write(
  intake: Intake,
  applicant: Applicant,
  standing: Standing,
  from: Text?,
  date: Date,
) -> Text {
  offer = standing.offer else panic("a letter is for an offer that this round made")
  course = wording.course(intake, offer.quota.course)
  category = wording.category(offer.quota)
  var parts: List<Text> = [
    "{wording.long_date(date)}\n",
    "{applicant.name}\nApplicant {applicant.id}\n",
    "Dear {applicant.name},\n",
    paragraph("OFFER OF ADMISSION: {course}"),
    paragraph("We are pleased to offer you a place in {course}, in the {category} category."),
  ]

  if from is some(code) {
    parts.push(
      paragraph(
        "You ranked this course above {wording.course(intake, code)}, so it replaces that offer,"
          + " which no longer stands."
      )
    )
  }

  higher = higher_choices(intake, applicant, standing)
  if not higher.is_empty() {
    parts.push(
      paragraph(
        "You are still in line for {higher.join(" and ")}, which you ranked higher. If a place"
          + " reaches you, we will move you to it and write again."
      )
    )
  }

  parts.push(
    if offer.status is :pending(reply_by) {
      how_to_answer(offer.quota.course, reply_by, can_move: not higher.is_empty())
    } else {
      reason = match standing.late_status_for(applicant, offer.quota.course) {
        none => "Your acceptance has moved with you"
        some(:kept) => "Your earlier acceptance stands, with your request not to be moved"
        some(_) => "Your earlier acceptance stands"
      }

      how_to_stay(offer.quota.course, reason, can_move: not higher.is_empty())
    }
  )
  parts.push("Yours sincerely,\nThe Admissions Office\n")
  parts.join("\n")
}

fn higher_choices(intake: Intake, applicant: Applicant, standing: Standing) -> List<Text> {
  var courses = List<Text>()
  for quota in vacancies.wanted_quotas(intake, applicant, standing) {
    if quota.course != standing.quota()?.course {
      courses.push_unique(wording.course(intake, quota.course))
    }
  }

  courses
}

fn how_to_answer(code: Str, reply_by: Date, can_move: Bool) -> Text {
  var replies: List<(Text, Text)> = [("accept {code}", "to take this place")]
  if can_move {
    replies.push(("keep {code}", "to take this place, and never be moved from it"))
  }

  replies.push(
    ("decline {code}", "to turn this course down, and stay in line for your other choices")
  )
  replies.push(("withdraw", "to give up this offer and all your choices"))

  paragraph(
    "Your reply must reach us by {wording.long_date(reply_by)}, or this offer will lapse. Please"
      + " answer with one of these:"
  )
    + "\n"
    + replies.map(((reply, meaning)) => "  {reply}\n{paragraph(meaning, "      ")}").join("")
}

fn how_to_stay(code: Str, reason: Str, can_move: Bool) -> Text {
  keep = if can_move { " To stay in this course for good, reply \"keep {code}\"." } else { "" }
  paragraph(
    "{reason}, so you don't need to reply.{keep} If you no longer wish to join us, reply"
      + " \"withdraw\"."
  )
}

// Reads replies.csv. A row that looks mistyped stops the round, because skipping it could let an
// offer lapse that its holder has accepted, and that can't be undone.
import time { Date }
import ./intake { Intake }
import ./record { Record }
import ./round { Reply }
import ./sheet { BadRow, Row }
import ./standing { Answer }

// Returns the replies that no round has dealt with yet, oldest first. So the office can either
// keep adding to the file, or replace it for each round.
pub fn read_new_replies(text: Str, intake: Intake, record: Record, today: Date) -> List<Reply> {
  var ranks = Map<Text, Size>()
  for rank, applicant in intake.applicants { ranks[applicant.id] = rank }

  first_offered = first_offer_dates(record)
  var seen = replies_dealt_with(record), replies = List<Reply>()
  sheet.each_row("replies.csv", text, ["id", "date", "reply", "course"], row => {
    id = row.text("id").upper_ascii()
    answer = read_answer(row)
    received = row.date("date")
    if seen.has((id, answer, received)) { return }

    rank = ranks.get(id) else fail BadRow { message: "{id} isn't in applicants.csv" }
    if received > today {
      fail BadRow { message: "{received} is after the date of this round" }
    }

    if answer is :accept(course) | :keep(course) | :decline(course) {
      if not (first_offered.get((id, course)) is some(offered) and offered <= received) {
        fail BadRow { message: "{id} hadn't been offered {course} by {received}" }
      }
    }

    _ = seen.add((id, answer, received))
    replies.push(Reply { rank, answer, received })
  })

  replies.sorted_by(reply => reply.received)
}

fn read_answer(row: Row) -> Answer {
  match row.text("reply").lower_ascii() {
    "accept" => :accept(row.text("course").upper_ascii())
    "keep" => :keep(row.text("course").upper_ascii())
    "decline" => :decline(row.text("course").upper_ascii())
    "withdraw" => :withdraw
    other => fail BadRow { message: "reply is \"{other}\", not accept, keep, decline or withdraw" }
  }
}

fn replies_dealt_with(record: Record) -> Set<(Text, Answer, Date)> {
  var replies = Set<(Text, Answer, Date)>()
  for round in record.rounds {
    for event in round.events {
      match event.change {
        :replied(answer, received, _) => _ = replies.add((event.applicant, answer, received))

        // If a course is offered again, a row that accepts it that same day looks just like one
        // from before the offer. Skipping it would let an offer lapse that its holder has accepted.
        :offered(offer) | :moved_up(_, offer) => {
          course = offer.quota.course
          _ = replies.swap_remove((event.applicant, :accept(course), round.date))
          _ = replies.swap_remove((event.applicant, :keep(course), round.date))
        }
        :lapsed(..) | :changed_category(_) | :dropped => {}
      }
    }
  }

  replies
}

// Names each row that has been read, but would count again because the latest round offered its
// course that same day. Only the office can tell such a row from a second acceptance.
pub fn rows_to_delete(record: Record) -> Text {
  latest = record.rounds.last() else return ""
  var read_that_day = Set<(Text, Answer)>(), text = ""
  for round in record.rounds {
    for event in round.events {
      if event.change is :replied(answer, received, _) and received == latest.date {
        _ = read_that_day.add((event.applicant, answer))
      }
    }
  }

  for event in latest.events {
    :offered(offer) | :moved_up(_, offer) = event.change else continue
    course = offer.quota.course
    for (word, answer) in [("accept", Answer.accept(course)), ("keep", Answer.keep(course))] {
      if not read_that_day.has((event.applicant, answer)) { continue }
      row = "{event.applicant},{latest.date},{word},{course}"
      text.add("Check: once this round is saved, delete the row {row} from replies.csv, or it will")
      text.add(" also accept the new offer.\n")
    }
  }

  text
}

// By applicant and course.
fn first_offer_dates(record: Record) -> Map<(Text, Text), Date> {
  var dates = Map<(Text, Text), Date>()
  for round in record.rounds {
    for event in round.events {
      if event.change is :offered(offer) | :moved_up(_, offer) {
        _ = dates.get_or_insert((event.applicant, offer.quota.course), round.date)
      }
    }
  }

  dates
}

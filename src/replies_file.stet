// Reads replies.csv. A row that looks mistyped stops the round, because skipping it could let an
// offer lapse that its holder has accepted, and that can't be undone.
import time { Date }
import ./correspondence { Correspondence, SentReply }
import ./intake { Intake }
import ./record { Record }
import ./round { Reply }
import ./sheet { BadRow, Row }
import ./standing { Answer }

// Returns the replies that no round has dealt with yet, oldest first. So the office can either
// keep adding to the file, or replace it for each round.
pub fn read_new_replies(text: Str, intake: Intake, record: Record, today: Date) -> List<Reply> {
  var ranks = Map<Text, Size>()
  for rank, applicant in intake.applicants { ranks[applicant.id] = rank }

  earlier = Correspondence(record.rounds)
  var seen = Set<SentReply>(), replies = List<Reply>()
  sheet.each_row("replies.csv", text, ["id", "date", "reply", "course"], row => {
    id = row.text("id").upper_ascii()
    answer = read_answer(row)
    received = row.date("date")
    sent = SentReply { applicant: id, answer, received }
    if earlier.has_dealt_with(sent) or seen.has(sent) { return }

    rank = ranks.get(id) else fail BadRow { message: "{id} isn't in applicants.csv" }
    if received > today {
      fail BadRow { message: "{received} is after the date of this round" }
    }

    if answer is :accept(course) | :keep(course) | :decline(course) {
      if not earlier.had_offered(id, course, received) {
        fail BadRow { message: "{id} hadn't been offered {course} by {received}" }
      }
    }

    _ = seen.add(sent)
    replies.push(Reply { rank, answer, received })
  })

  replies.sorted_by(reply => reply.received)
}

fn read_answer(row: Row) -> Answer {
  match row.text("reply").lower_ascii() {
    "accept" => :accept(row.text("course").upper_ascii())
    "keep" => :keep(row.text("course").upper_ascii())
    "decline" => :decline(row.text("course").upper_ascii())
    "withdraw" => :withdraw
    other => fail BadRow { message: "reply is \"{other}\", not accept, keep, decline or withdraw" }
  }
}

// Writes a reply as the office would have.
pub fn as_row(reply: SentReply) -> Text {
  answer = match reply.answer {
    :accept(course) => "accept,{course}"
    :keep(course) => "keep,{course}"
    :decline(course) => "decline,{course}"
    :withdraw => "withdraw,"
  }

  "{reply.applicant},{reply.received},{answer}"
}

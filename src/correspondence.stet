// What the rounds so far have offered and read. That tells which rows of replies.csv are new, and
// which can't be right. Only a round needs it, so it's gathered apart from history.stet's replay.
import time { Date }
import ./record { Round }
import ./standing { Answer }

// A row of replies.csv. Rows that are alike are one reply, in whichever round.
pub data SentReply { applicant: Text, answer: Answer, received: Date }

pub type Correspondence {
  first_offered: Map<(Text, Text), Date> = Map(),  // by applicant and course
  replies_read: Map<SentReply, Reading> = Map(),
}

type Reading = dealt_with | counts_again

pub fn Correspondence.new(rounds: [Round]) -> Correspondence {
  var correspondence = Correspondence {}
  for round in rounds { _ = correspondence.add_round(round) }
  correspondence
}

// Returns the replies that have been read, but that the latest of these rounds makes count again.
// They're dated that same day, so no round of an earlier day can have read them.
pub fn replies_counting_again(rounds: [Round]) -> List<SentReply> {
  latest = rounds.last() else return []
  earlier = rounds[..rounds.size - 1]
  first_that_day = earlier.find_where(round => round.date == latest.date) else earlier.size
  var that_day = Correspondence(earlier[first_that_day..])
  that_day.add_round(latest)
}

// Returns the replies that this round makes count again.
fn Correspondence.add_round(edit self, round: Round) -> List<SentReply> {
  var counting_again = List<SentReply>()
  for event in round.events {
    match event.change {
      :replied(answer, received, _) =>
        @replies_read[SentReply { applicant: event.applicant, answer, received }] = :dealt_with
      :offered(offer) | :moved_up(_, offer) => {
        _ = @first_offered.get_or_insert((event.applicant, offer.quota.course), round.date)
        counting_again += @let_count_again(event.applicant, offer.quota.course, round.date)
      }
      :lapsed(..) | :changed_category(_) | :dropped => {}
    }
  }

  counting_again
}

// If a course is offered again, a row that accepts it that same day looks just like one from before
// the offer. Skipping it could let an offer lapse that its holder has accepted, so it counts again.
// Only the office can tell the two apart, and it's told to delete the old row.
fn Correspondence.let_count_again(
  edit self,
  applicant: Str,
  course: Str,
  offered: Date,
) -> List<SentReply> {
  var replies = List<SentReply>()
  for answer in [Answer.accept(course), :keep(course)] {
    reply = SentReply { applicant, answer, received: offered }
    edit reading = @replies_read.get(reply) else continue
    reading = :counts_again
    replies.push(reply)
  }

  replies
}

pub fn Correspondence.has_dealt_with(self, reply: SentReply) -> Bool {
  @replies_read.get(reply) == :dealt_with
}

pub fn Correspondence.had_offered(self, applicant: Str, course: Str, day: Date) -> Bool {
  @first_offered.get((applicant, course)) is some(offered) and offered <= day
}

// What the rounds so far have offered and read. That tells which rows of replies.csv are new, and
// which can't be right. Only a round needs it, so it's gathered apart from history.stet's replay.
import time { Date }
import ./record { Round }
import ./standing { Answer, Offer }

// A row of replies.csv. Rows that are alike are one reply, in whichever round.
pub data SentReply { applicant: Text, answer: Answer, received: Date }

pub type Correspondence {
  first_offered: Map<(Text, Text), Date> = Map(),  // by applicant and course
  dealt_with: Set<SentReply> = Set(),
}

pub fn Correspondence.new(rounds: [Round]) -> Correspondence {
  var found = Correspondence {}
  for round in rounds {
    for event in round.events {
      match event.change {
        :replied(answer, received, _) =>
          _ = found.dealt_with.add(SentReply { applicant: event.applicant, answer, received })
        :offered(offer) | :moved_up(_, offer) => {
          _ = found.first_offered.get_or_insert((event.applicant, offer.quota.course), round.date)
          for reply in counting_again(event.applicant, offer, round.date) {
            _ = found.dealt_with.swap_remove(reply)
          }
        }
        :lapsed(..) | :changed_category(_) | :dropped => {}
      }
    }
  }

  found
}

pub fn Correspondence.has_dealt_with(self, reply: SentReply) -> Bool { @dealt_with.has(reply) }

pub fn Correspondence.had_offered(self, applicant: Str, course: Str, day: Date) -> Bool {
  @first_offered.get((applicant, course)) is some(offered) and offered <= day
}

// The replies that count for an offer made on this day, even if they were read before it. When a
// course is offered again, a row that accepts it that same day looks just like an earlier one, and
// skipping it could let an offer lapse that its holder has accepted. Only the office can tell the
// two apart, so it's told to delete the earlier row.
fn counting_again(applicant: Str, offer: Offer, day: Date) -> [SentReply; 2] {
  [
    SentReply { applicant, answer: :accept(offer.quota.course), received: day },
    SentReply { applicant, answer: :keep(offer.quota.course), received: day },
  ]
}

// The replies that have been read, but would count again for an offer in the latest round.
pub fn replies_counting_again(rounds: [Round]) -> List<SentReply> {
  latest = rounds.last() else return []
  read_that_day = replies_received_on(rounds, latest.date)
  var replies = List<SentReply>()
  for event in latest.events {
    :offered(offer) | :moved_up(_, offer) = event.change else continue
    for reply in counting_again(event.applicant, offer, latest.date) {
      if read_that_day.has(reply) { replies.push(reply) }
    }
  }

  replies
}

fn replies_received_on(rounds: [Round], day: Date) -> Set<SentReply> {
  var replies = Set<SentReply>()
  for round in rounds {
    // No round reads a reply from a later day.
    if round.date < day { continue }
    for event in round.events {
      if event.change is :replied(answer, received, _) and received == day {
        _ = replies.add(SentReply { applicant: event.applicant, answer, received })
      }
    }
  }

  replies
}

// One round: apply the new replies, end the overdue offers, and then fill the vacancies.
import time { Date }
import ./intake { Intake, Quota }
import ./standing { Answer, Offer, Outcome, Standing }
import ./vacancies

pub data Dates { today: Date, reply_by: Date }

// A reply from the applicant of this rank.
pub data Reply { rank: Size, answer: Answer, received: Date }

pub type Change =
  | replied(answer: Answer, received: Date, outcome: Outcome)
  | lapsed(course: Text, reply_by: Date)
  | offered(offer: Offer)
  | moved_up(from: Text, offer: Offer)
  | changed_category(quota: Quota)

pub data Event { applicant: Text, change: Change }

// Plays a round on the standings, which are in order of rank, and returns what happened. The
// replies are applied in the order that they're given.
pub fn play(
  intake: Intake,
  edit standings: List<Standing>,
  replies: [Reply],
  dates: Dates,
) -> List<Event> {
  require standings.size == intake.applicants.size
  require every reply in replies { reply.rank < standings.size }

  var events = apply_replies(intake, edit standings, replies)
  events += end_overdue_offers(intake, edit standings, dates.today)
  places = vacancies.fill(intake, standings)
  events + make_offers(intake, edit standings, places, dates.reply_by)
}

fn apply_replies(intake: Intake, edit standings: List<Standing>, replies: [Reply]) -> List<Event> {
  var events = List<Event>()
  for reply in replies {
    outcome = standings[reply.rank].answer(reply.answer, reply.received)
    change = Change.replied(reply.answer, reply.received, outcome)
    events.push(Event { applicant: intake.applicants[reply.rank].id, change })
  }

  events
}

fn end_overdue_offers(intake: Intake, edit standings: List<Standing>, today: Date) -> List<Event> {
  var events = List<Event>()
  for rank in 0..standings.size {
    lapse = standings[rank].lapse_if_overdue(today) else continue
    change = Change.lapsed(lapse.course, lapse.reply_by)
    events.push(Event { applicant: intake.applicants[rank].id, change })
  }

  events
}

// Someone may move several times as the chains are followed, but only hears where they end up.
fn make_offers(
  intake: Intake,
  edit standings: List<Standing>,
  places: [Quota?],
  reply_by: Date,
) -> List<Event> {
  var events = List<Event>()
  for rank, place in places {
    quota = place else continue
    held = standings[rank].quota()
    if held == quota { continue }

    standings[rank].move_to(quota, reply_by)
    offer = standings[rank].offer else panic("a move leaves an offer")
    change: Change = match held {
      none => :offered(offer)
      some(from) if from.course == quota.course => :changed_category(quota)
      some(from) => :moved_up(from.course, offer)
    }

    events.push(Event { applicant: intake.applicants[rank].id, change })
  }

  events
}

// One round: apply the new replies, end the overdue offers, and then fill the vacancies.
import time { Date }
import ./intake { Applicant, Intake, Quota }
import ./standing { Answer, Offer, Outcome, Standing }
import ./vacancies { places_in, wants }

pub data Dates { today: Date, reply_by: Date }

// A reply from the applicant of this rank.
pub data Reply { rank: Size, answer: Answer, received: Date }

pub type Change =
  | replied(answer: Answer, received: Date, outcome: Outcome)
  | lapsed(course: Text, reply_by: Date)
  | offered(offer: Offer)
  | moved_up(from: Text, offer: Offer)
  | changed_category(quota: Quota)

pub data Event { applicant: Text, change: Change }

// Whether the applicant listed `course` above `other`.
spec fn listed_above(applicant: Applicant, course: Text, other: Text) -> Bool {
  applicant.choices.find(course) is some(at) and not applicant.choices[..at + 1].has(other)
}

// Whether the applicant holds a place on this course, or on one that they listed above it.
spec fn holds_at_least(applicant: Applicant, standing: Standing, course: Text) -> Bool {
  standing.offer is some(offer)
    and (offer.quota.course == course or listed_above(applicant, offer.quota.course, course))
}

spec fn withdraws(replies: [Reply], rank: Int) -> Bool {
  any reply in replies { reply.rank == rank and reply.answer is :withdraw }
}

spec fn declines(replies: [Reply], rank: Int, course: Text) -> Bool {
  any reply in replies {
    reply.rank == rank and reply.answer is :decline(named) and named == course
  }
}

spec fn is_overdue(offer: Offer, today: Date) -> Bool {
  offer.status is :pending(reply_by) and reply_by < today
}

// Whether these replies accept an open offer in time, and don't also turn it down.
spec fn accepts_in_time(replies: [Reply], rank: Int, was: Standing) -> Bool {
  offer = was.offer else return false
  :pending(reply_by) = offer.status else return false
  course = offer.quota.course
  if was.has_withdrawn or was.declined.has(course) { return false }
  if withdraws(replies, rank) or declines(replies, rank, course) { return false }
  any reply in replies {
    reply.rank == rank
      and reply.received <= reply_by
      and reply.answer is :accept(named) | :keep(named)
      and named == course
  }
}

// Plays a round on the standings, which are in order of rank, and returns what happened. The
// replies are applied in the order that they're given.
pub fn play(
  intake: Intake,
  edit standings: List<Standing>,
  replies: [Reply],
  dates: Dates,
) -> List<Event> {
  require standings.size == intake.applicants.size
  claim standings.size == old standings.size

  // Rule 1. An accepted place is only given up for a higher choice, or by withdrawing.
  claim every rank, was in old standings {
    if was.has_accepted() and was.offer is some(offer) and not withdraws(replies, rank) {
      standings[rank].has_accepted()
        and holds_at_least(intake.applicants[rank], standings[rank], offer.quota.course)
    }
  }

  // That includes a place that was accepted in time, however late the round that reads the reply.
  claim every rank, was in old standings {
    if was.offer is some(offer) and accepts_in_time(replies, rank, was) {
      standings[rank].has_accepted()
        and holds_at_least(intake.applicants[rank], standings[rank], offer.quota.course)
    }
  }

  // Rule 2. Standing offers never exceed the places.
  claim if succeeds {
    every quota: Quota {
      standings.count(it => it.holds(quota)) <= places_in(intake, quota)
    }
  }

  // Rule 3. Nobody is given a place that someone ranked above them still wants.
  claim if succeeds {
    every rank, now in standings {
      if now.offer is some(offer) and not (old standings)[rank].holds(offer.quota) {
        every better in 0..rank {
          not wants(intake, intake.applicants[better], standings[better], offer.quota)
        }
      }
    }
  }

  // Rule 4. Every new place is one that its holder chose and is eligible for.
  claim if succeeds {
    every rank, now in standings {
      if now.offer is some(offer) and not (old standings)[rank].holds(offer.quota) {
        intake.applicants[rank].choices.has(offer.quota.course)
          and intake.is_eligible(intake.applicants[rank], offer.quota)
          and not now.has_withdrawn
          and not now.has_closed(offer.quota.course)
      }
    }
  }

  // Rule 5. No place that someone wants is left empty.
  claim if succeeds {
    every quota: Quota {
      every rank, now in standings {
        if wants(intake, intake.applicants[rank], now, quota) {
          standings.count(it => it.holds(quota)) == places_in(intake, quota)
        }
      }
    }
  }

  // Rule 6. An offer that isn't overdue is only lost by declining it or by withdrawing.
  claim every rank, was in old standings {
    if was.offer is some(offer)
        and not is_overdue(offer, dates.today)
        and not withdraws(replies, rank)
        and not declines(replies, rank, offer.quota.course) {
      holds_at_least(intake.applicants[rank], standings[rank], offer.quota.course)
    }
  }

  var events = apply_replies(intake, edit standings, replies)
  events += end_overdue_offers(intake, edit standings, dates.today)
  places = vacancies.fill(intake, standings)
  events + make_offers(intake, edit standings, places, dates.reply_by)
}

// What an applicant's replies may do to their standing.
spec fn only_replied(replies: [Reply], rank: Int, was: Standing, now: Standing) -> Bool {
  before = was.offer else return now.offer is none
  after = now.offer
    else return withdraws(replies, rank)
      or (not was.has_accepted() and declines(replies, rank, before.quota.course))
  after.quota == before.quota and (after.status == before.status or now.has_accepted())
}

fn apply_replies(intake: Intake, edit standings: List<Standing>, replies: [Reply]) -> List<Event> {
  claim standings.size == old standings.size
  claim every rank, now in standings { only_replied(replies, rank, (old standings)[rank], now) }

  claim every rank, was in old standings {
    if accepts_in_time(replies, rank, was) { standings[rank].has_accepted() }
  }

  var events = List<Event>()
  for done, reply in replies {
    invariant every rank, was in old standings {
      (was.has_withdrawn or withdraws(replies[..done], rank) or not standings[rank].has_withdrawn)
        and every course in standings[rank].declined {
          was.declined.has(course) or declines(replies[..done], rank, course)
        }
    }

    invariant every rank, now in standings {
      only_replied(replies[..done], rank, (old standings)[rank], now)
    }

    outcome = standings[reply.rank].answer(reply.answer, reply.received)
    change = Change.replied(reply.answer, reply.received, outcome)
    events.push(Event { applicant: intake.applicants[reply.rank].id, change })
  }

  events
}

fn end_overdue_offers(intake: Intake, edit standings: List<Standing>, today: Date) -> List<Event> {
  claim standings.size == old standings.size
  claim every rank, was in old standings {
    if was.offer is some(offer) and is_overdue(offer, today) {
      standings[rank].offer is none
    } else {
      standings[rank] == was
    }
  }

  var events = List<Event>()
  for rank in 0..standings.size {
    lapse = standings[rank].lapse_if_overdue(today) else continue
    change = Change.lapsed(lapse.course, lapse.reply_by)
    events.push(Event { applicant: intake.applicants[rank].id, change })
  }

  events
}

spec fn only_moved(was: Standing, now: Standing) -> Bool {
  now == Standing { ..was, offer: now.offer }
    and now.has_accepted() == was.has_accepted()
    and (now.offer?.status == :kept) == (was.offer?.status == :kept)
}

// Someone may move several times as the chains are followed, but only hears where they end up.
fn make_offers(
  intake: Intake,
  edit standings: List<Standing>,
  places: [Quota?],
  reply_by: Date,
) -> List<Event> {
  proved require places.size == standings.size
  proved require every rank, place in places { place is not none or standings[rank].offer is none }
  claim standings.size == old standings.size
  claim every rank, now in standings {
    now.quota() == places[rank] and only_moved((old standings)[rank], now)
  }

  var events = List<Event>()
  for rank, place in places {
    quota = place else continue
    held = standings[rank].quota()
    if held == quota { continue }

    standings[rank].move_to(quota, reply_by)
    offer = standings[rank].offer else panic("a move leaves an offer")
    change: Change = match held {
      none => :offered(offer)
      some(from) if from.course == quota.course => :changed_category(quota)
      some(from) => :moved_up(from.course, offer)
    }

    events.push(Event { applicant: intake.applicants[rank].id, change })
  }

  events
}

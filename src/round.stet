// One round: apply the new replies, end the overdue offers, drop the silent if the office asks, and
// then fill the vacancies. The terms that the steps' claims use are in round/steps.stet.
import time { Date }
import ./intake { Applicant, Intake, Quota }
import ./rules { Turn, answers_to, asks_to_stay, declines, is_accepted, is_kept, withdraws }
import ./standing { Answer, EndedOffer, Letter, Offer, Outcome, Standing, Status }
import ./vacancies { Overfull }

part round/steps

pub data Dates { today: Date, reply_by: Date }

// A reply from the applicant of this rank.
pub data Reply { rank: Size, answer: Answer, received: Date }

pub type Change =
  | replied(answer: Answer, received: Date, outcome: Outcome)
  | lapsed(course: Text, reply_by: Date)
  | offered(offer: Offer)
  | moved_up(from: Text, offer: Offer)
  | changed_category(quota: Quota)
  | dropped

pub data Event { applicant: Text, change: Change }

// Plays a round on the standings, which are in order of rank, and returns what happened. The
// replies are applied in the order that they're given.
pub fn play(
  intake: Intake,
  edit standings: List<Standing>,
  replies: [Reply],
  dates: Dates,
  drop_silent: Bool = false,
) -> List<Event> {
  require standings.size == intake.applicants.size
  claim standings.size == old standings.size

  claim every rank, was in old standings {
    choices = intake.applicants[rank].choices
    Turn { choices, replies, rank, dates, drop_silent, was, now: standings[rank] }.is_right()
  }

  claim if succeeds { rules.is_within_places(intake, standings) }
  claim if succeeds {
    rules.nobody_is_passed_over(intake, old standings, standings)
  }

  claim if succeeds {
    rules.new_holders_are_eligible(intake, old standings, standings)
  }

  claim if succeeds { rules.wanted_places_are_full(intake, standings, dates.today) }
  claim if succeeds {
    rules.loans_follow_their_rows(intake, old standings, standings, dates.today)
  }

  claim if succeeds { rules.members_lose_nothing(intake, old standings, standings) }
  claim if succeeds { rules.no_holder_turns_borrower(old standings, standings) }
  claim if succeeds {
    rules.offers_are_announced(intake, old standings, standings, result)
  }

  // Nothing changes without an event, so a round that has none needn't be saved.
  claim if succeeds and result.is_empty() { standings == old standings }

  // It fails just when it would otherwise have to take an offer away, and names such a row.
  claim if fails Overfull { row } {
    rules.is_cut_too_far(intake, old standings, replies, dates.today, row)
  } else {
    every row: Quota {
      not rules.is_cut_too_far(intake, old standings, replies, dates.today, row)
    }
  }

  // So it succeeds if there are still places for all the offers that it began with.
  claim if rules.is_within_places(intake, old standings) { succeeds }

  outcomes = apply_replies(edit standings, replies)
  lapses = end_overdue_offers(intake, edit standings, dates.today)
  var events = report_replies(intake, standings, replies, outcomes) + lapses
  if drop_silent { events += drop_the_silent(intake, edit standings) }
  prove every rank, was in old standings {
    standings[rank].quota()
      == if rules.still_stands(replies, rank, was, dates.today) { was.quota() } else { none }
  }

  // So filling the places fails just if they were cut too far.
  prove every row: Quota {
    rules.is_cut_too_far(intake, old standings, replies, dates.today, row)
      == (standings.count(it => it.counts_against(row)) > vacancies.places_in(intake, row))
  }

  places = vacancies.fill(intake, standings, dates.today)
  events + make_offers(intake, edit standings, places, dates)
}

fn apply_replies(edit standings: List<Standing>, replies: [Reply]) -> List<Outcome> {
  claim standings.size == old standings.size and result.size == replies.size
  claim if result.is_empty() { standings == old standings }
  claim every rank, now in standings { replies_follow(replies, rank, (old standings)[rank], now) }

  var outcomes = List<Outcome>()
  for done, reply in replies {
    invariant every rank, now in standings {
      replies_follow(replies[..done], rank, (old standings)[rank], now)
    }

    spec before = standings
    outcomes.push(apply_reply(edit standings[reply.rank], reply))
    prove every rank, now in standings {
      replies_follow(replies[..done] + [reply], rank, (old standings)[rank], now)
    } by {
      one_more_reply(replies[..done], reply, rank, (old standings)[rank], before[rank], now)
    }
  }

  outcomes
}

// This is here for its claims. They let the loop's proof take one reply as a whole, without looking
// into `Standing.answer`.
fn apply_reply(edit standing: Standing, reply: Reply) -> Outcome {
  claim replies_follow([reply], reply.rank, old standing, standing)
  claim if old standing.has_withdrawn { standing == old standing }

  standing.answer(reply.answer, reply.received)
}

// This waits for all the replies and lapses, since any of them can change what a student wants.
fn report_replies(
  intake: Intake,
  standings: [Standing],
  replies: [Reply],
  outcomes: [Outcome],
) -> List<Event> {
  claim result.size == replies.size
  claim every event in result { rules.announced(event) is none }

  var events = List<Event>()
  for at, reply in replies {
    applicant = intake.applicants[reply.rank]
    is_back = outcomes[at] is :recorded_late
      and reply.answer is :accept(course) | :keep(course)
      and is_back_in_line(intake, applicant, standings[reply.rank], course)
    outcome: Outcome = if is_back { :back_in_line } else { outcomes[at] }
    events.push(Event {
      applicant: applicant.id,
      change: :replied(reply.answer, reply.received, outcome),
    })
  }

  events
}

// Whether to tell the office that a late-recorded acceptance put its sender back in line. That's
// said of a course, whatever rows it has, so it can't go by `vacancies.wants`, which needs a quota.
fn is_back_in_line(intake: Intake, applicant: Applicant, standing: Standing, code: Str) -> Bool {
  course = intake.courses.get(code) else return false
  if standing.rules_out(code) or not applicant.choices.has(code) { return false }
  if standing.quota() is some(held) and not applicant.prefers(code, held.course) { return false }
  applicant.qualifies_for(course)
}

fn end_overdue_offers(intake: Intake, edit standings: List<Standing>, today: Date) -> List<Event> {
  claim standings.size == old standings.size
  claim if result.is_empty() { standings == old standings }
  claim every event in result { rules.announced(event) is none }
  claim every rank, was in old standings {
    if was.offer is some(offer) and offer.status is :pending(reply_by) and reply_by < today {
      lapse = EndedOffer {
        course: offer.quota.course,
        reply_by,
        replaced: offer.replaced,
        letters: offer.letters,
      }

      standings[rank] == Standing { ..was, offer: none, lapsed: standings[rank].lapsed }
        and standings[rank].lapsed == was.lapsed + [lapse]
    } else {
      standings[rank] == was
    }
  }

  var events = List<Event>()
  for rank in 0..standings.size {
    lapse = standings[rank].lapse_if_overdue(today) else continue
    change = Change.lapsed(lapse.course, lapse.reply_by)
    events.push(Event { applicant: intake.applicants[rank].id, change })
  }

  events
}

fn drop_the_silent(intake: Intake, edit standings: List<Standing>) -> List<Event> {
  claim standings.size == old standings.size
  claim if result.is_empty() { standings == old standings }
  claim every event in result { rules.announced(event) is none }
  claim every rank, was in old standings {
    if was.lapsed.is_empty() or was.offer is not none or was.has_withdrawn or was.is_excused() {
      standings[rank] == was
    } else {
      standings[rank] == Standing { ..was, silence: :dropped }
    }
  }

  var events = List<Event>()
  for rank in 0..standings.size {
    if standings[rank].drop_if_silent() {
      events.push(Event { applicant: intake.applicants[rank].id, change: :dropped })
    }
  }

  events
}

// Someone may move several times as the chains are followed, but only hears where they end up.
fn make_offers(
  intake: Intake,
  edit standings: List<Standing>,
  places: [Quota?],
  dates: Dates,
) -> List<Event> {
  proved require places.size == standings.size, standings.size == intake.applicants.size
  proved require every rank, place in places { place is not none or standings[rank].offer is none }
  claim standings.size == old standings.size
  claim if result.is_empty() { standings == old standings }
  claim rules.offers_are_announced(intake, old standings, standings, result)
  claim every rank, now in standings {
    now.quota() == places[rank]
      and only_moved(intake.applicants[rank].choices, (old standings)[rank], now, dates)
  }

  var events = List<Event>()
  for rank, place in places {
    quota = place else continue
    held = standings[rank].quota()
    if held == quota { continue }

    standings[rank].move_to(quota, dates.today, dates.reply_by)
    if held?.course != quota.course {
      standings[rank].honor_late_acceptances(intake.applicants[rank])
    }

    offer = standings[rank].offer else panic("a move leaves an offer")
    change: Change = match held {
      none => :offered(offer)
      some(from) if from.course == quota.course => :changed_category(quota)
      some(from) => :moved_up(from.course, offer)
    }

    events.push(Event { applicant: intake.applicants[rank].id, change })
  }

  events
}

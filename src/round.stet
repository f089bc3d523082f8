// One round: apply the new replies, end the overdue offers, drop the silent if the office asks, and
// then fill the vacancies.
import time { Date }
import ./intake { Applicant, Intake, Quota }
import ./rules { Turn, answers_to, asks_to_stay, declines, is_accepted, is_kept, withdraws }
import ./standing { Answer, EndedOffer, Letter, Offer, Outcome, Standing, Status }
import ./vacancies { Overfull }

pub data Dates { today: Date, reply_by: Date }

// A reply from the applicant of this rank.
pub data Reply { rank: Size, answer: Answer, received: Date }

pub type Change =
  | replied(answer: Answer, received: Date, outcome: Outcome)
  | lapsed(course: Text, reply_by: Date)
  | offered(offer: Offer)
  | moved_up(from: Text, offer: Offer)
  | changed_category(quota: Quota)
  | dropped

pub data Event { applicant: Text, change: Change }

// Plays a round on the standings, which are in order of rank, and returns what happened. The
// replies are applied in the order that they're given.
pub fn play(
  intake: Intake,
  edit standings: List<Standing>,
  replies: [Reply],
  dates: Dates,
  drop_silent: Bool = false,
) -> List<Event> {
  require standings.size == intake.applicants.size
  claim standings.size == old standings.size

  claim every rank, was in old standings {
    choices = intake.applicants[rank].choices
    Turn { choices, replies, rank, dates, drop_silent, was, now: standings[rank] }.is_right()
  }

  claim if succeeds { rules.is_within_places(intake, standings) }
  claim if succeeds {
    rules.nobody_is_passed_over(intake, old standings, standings)
  }

  claim if succeeds {
    rules.new_holders_are_eligible(intake, old standings, standings)
  }

  claim if succeeds { rules.wanted_places_are_full(intake, standings, dates.today) }
  claim if succeeds {
    rules.loans_follow_their_rows(intake, old standings, standings, dates.today)
  }

  claim if succeeds { rules.members_lose_nothing(intake, old standings, standings) }
  claim if succeeds { rules.no_holder_turns_borrower(old standings, standings) }
  claim if succeeds {
    rules.offers_are_announced(intake, old standings, standings, result)
  }

  // Nothing changes without an event, so a round that has none needn't be saved.
  claim if succeeds and result.is_empty() { standings == old standings }

  // It fails just when it would otherwise have to take an offer away, and names such a row.
  claim if fails Overfull { row } {
    rules.is_cut_too_far(intake, old standings, replies, dates.today, row)
  } else {
    every row: Quota {
      not rules.is_cut_too_far(intake, old standings, replies, dates.today, row)
    }
  }

  // So it succeeds if there are still places for all the offers that it began with.
  claim if rules.is_within_places(intake, old standings) { succeeds }

  outcomes = apply_replies(edit standings, replies)
  lapses = end_overdue_offers(intake, edit standings, dates.today)
  var events = report_replies(intake, standings, replies, outcomes) + lapses
  if drop_silent { events += drop_the_silent(intake, edit standings) }
  prove every rank, was in old standings {
    standings[rank].quota()
      == if rules.still_stands(replies, rank, was, dates.today) { was.quota() } else { none }
  }

  // So filling the places fails just if they were cut too far.
  prove every row: Quota {
    rules.is_cut_too_far(intake, old standings, replies, dates.today, row)
      == (standings.count(it => it.counts_against(row)) > vacancies.places_in(intake, row))
  }

  places = vacancies.fill(intake, standings, dates.today)
  events + make_offers(intake, edit standings, places, dates)
}

// What an applicant's replies do to their offer.
spec fn offer_follows(replies: [Reply], rank: Int, was: Standing, now: Standing) -> Bool {
  before = was.offer else return now.offer is none
  if was.has_withdrawn { return now == was }
  is_lost = withdraws(replies, rank)
    or (declines(replies, rank, before.quota.course) and not is_accepted(replies, rank, was))
  after = now.offer else return is_lost
  not is_lost
    and after.quota == before.quota
    and after.replaced == before.replaced
    and after.letters == before.letters
    and now.has_accepted() == is_accepted(replies, rank, was)
    and is_kept(now) == (is_kept(was) or asks_to_stay(replies, rank, was))
    and (after.status == before.status or now.has_accepted())
}

spec fn lapses_follow(replies: [Reply], rank: Int, was: Standing, now: Standing) -> Bool {
  (every lapse in now.lapsed { was.lapsed.has(lapse) }) and every lapse in was.lapsed {
    now.lapsed.has(lapse) or rules.reopens(replies, rank, was, lapse)
  }
}

// A reply can only excuse, and it undoes no lapse without doing so.
spec fn silence_follows(replies: [Reply], rank: Int, was: Standing, now: Standing) -> Bool {
  rules.excuses_follow(replies, rank, was, now)
    and if not now.is_excused() {
      now.silence == was.silence and every lapse in was.lapsed { now.lapsed.has(lapse) }
    }
}

spec fn only_replied(replies: [Reply], rank: Int, was: Standing, now: Standing) -> Bool {
  offer_follows(replies, rank, was, now)
    and now.has_withdrawn == (was.has_withdrawn or withdraws(replies, rank))
    and rules.declines_follow(replies, rank, was, now)
}

spec fn late_replies_follow(replies: [Reply], rank: Int, was: Standing, now: Standing) -> Bool {
  lapses_follow(replies, rank, was, now)
    and rules.no_lapse_was_accepted(replies, rank, was, now)
    and rules.late_acceptances_follow(replies, rank, was, now)
}

// All that these replies do to one applicant.
spec fn replies_follow(replies: [Reply], rank: Int, was: Standing, now: Standing) -> Bool {
  only_replied(replies, rank, was, now)
    and late_replies_follow(replies, rank, was, now)
    and rules.declined_offers_follow(replies, rank, was, now)
    and silence_follows(replies, rank, was, now)
}

fn apply_replies(edit standings: List<Standing>, replies: [Reply]) -> List<Outcome> {
  claim standings.size == old standings.size and result.size == replies.size
  claim if result.is_empty() { standings == old standings }
  claim every rank, now in standings { replies_follow(replies, rank, (old standings)[rank], now) }

  var outcomes = List<Outcome>()
  for done, reply in replies {
    invariant every rank, now in standings {
      replies_follow(replies[..done], rank, (old standings)[rank], now)
    }

    spec before = standings
    outcomes.push(apply_reply(edit standings[reply.rank], reply))
    prove every rank, now in standings {
      replies_follow(replies[..done] + [reply], rank, (old standings)[rank], now)
    } by {
      one_more_reply(replies[..done], reply, rank, (old standings)[rank], before[rank], now)
    }
  }

  outcomes
}

fn apply_reply(edit standing: Standing, reply: Reply) -> Outcome {
  claim replies_follow([reply], reply.rank, old standing, standing)
  claim if old standing.has_withdrawn { standing == old standing }

  standing.answer(reply.answer, reply.received)
}

proof fn one_more_reply(
  earlier: [Reply],
  reply: Reply,
  rank: Int,
  was: Standing,
  before: Standing,
  now: Standing,
) {
  require replies_follow(earlier, rank, was, before)
  require if rank == reply.rank {
    replies_follow([reply], rank, before, now)
  } else {
    now == before
  }

  require if before.has_withdrawn { now == before }
  claim replies_follow(earlier + [reply], rank, was, now)

  prove only_replied(earlier + [reply], rank, was, now)
  prove every lapse: EndedOffer {
    rules.has_ever_lapsed(before, lapse) == rules.has_ever_lapsed(was, lapse)
  }

  prove late_replies_follow(earlier + [reply], rank, was, now)
  prove rules.declined_offers_follow(earlier + [reply], rank, was, now)
  prove silence_follows(earlier + [reply], rank, was, now)
}

// This waits for all the replies and lapses, since any of them can change what a student wants.
fn report_replies(
  intake: Intake,
  standings: [Standing],
  replies: [Reply],
  outcomes: [Outcome],
) -> List<Event> {
  claim result.size == replies.size
  claim every event in result { rules.announced(event) is none }

  var events = List<Event>()
  for at, reply in replies {
    applicant = intake.applicants[reply.rank]
    is_back = outcomes[at] is :recorded_late
      and reply.answer is :accept(course) | :keep(course)
      and is_back_in_line(intake, applicant, standings[reply.rank], course)
    outcome: Outcome = if is_back { :back_in_line } else { outcomes[at] }
    events.push(Event {
      applicant: applicant.id,
      change: :replied(reply.answer, reply.received, outcome),
    })
  }

  events
}

// Whether to tell the office that a late-recorded acceptance put its sender back in line. That's
// said of a course, whatever rows it has, so it can't go by `vacancies.wants`, which needs a quota.
fn is_back_in_line(intake: Intake, applicant: Applicant, standing: Standing, code: Str) -> Bool {
  course = intake.courses.get(code) else return false
  if standing.rules_out(code) or not applicant.choices.has(code) { return false }
  if standing.quota() is some(held) and not applicant.prefers(code, held.course) { return false }
  applicant.qualifies_for(course)
}

fn end_overdue_offers(intake: Intake, edit standings: List<Standing>, today: Date) -> List<Event> {
  claim standings.size == old standings.size
  claim if result.is_empty() { standings == old standings }
  claim every event in result { rules.announced(event) is none }
  claim every rank, was in old standings {
    if was.offer is some(offer) and offer.status is :pending(reply_by) and reply_by < today {
      lapse = EndedOffer {
        course: offer.quota.course,
        reply_by,
        replaced: offer.replaced,
        letters: offer.letters,
      }

      standings[rank] == Standing { ..was, offer: none, lapsed: standings[rank].lapsed }
        and standings[rank].lapsed == was.lapsed + [lapse]
    } else {
      standings[rank] == was
    }
  }

  var events = List<Event>()
  for rank in 0..standings.size {
    lapse = standings[rank].lapse_if_overdue(today) else continue
    change = Change.lapsed(lapse.course, lapse.reply_by)
    events.push(Event { applicant: intake.applicants[rank].id, change })
  }

  events
}

fn drop_the_silent(intake: Intake, edit standings: List<Standing>) -> List<Event> {
  claim standings.size == old standings.size
  claim if result.is_empty() { standings == old standings }
  claim every event in result { rules.announced(event) is none }
  claim every rank, was in old standings {
    if was.lapsed.is_empty() or was.offer is not none or was.has_withdrawn or was.is_excused() {
      standings[rank] == was
    } else {
      standings[rank] == Standing { ..was, silence: :dropped }
    }
  }

  var events = List<Event>()
  for rank in 0..standings.size {
    if standings[rank].drop_if_silent() {
      events.push(Event { applicant: intake.applicants[rank].id, change: :dropped })
    }
  }

  events
}

spec fn only_moved(choices: [Text], was: Standing, now: Standing, dates: Dates) -> Bool {
  if now != (Standing { ..was, offer: now.offer }) { return false }
  after = now.offer else return was.offer is none
  if after.status != status_in(after.quota.course, choices, was, dates.reply_by) { return false }
  first_letter = Letter { course: after.quota.course, date: dates.today }
  before = was.offer else return after.replaced.is_empty() and after.letters == [first_letter]
  if not rules.letters_follow(before, after, dates.today) { return false }
  every course: Text {
    if answers_to(before, course) {
      answers_to(after, course)
    } else {
      not after.replaced.has(course)
    }
  }
}

// The status of the applicant's offer, if the round ends with them in this course.
spec fn status_in(course: Text, choices: [Text], was: Standing, reply_by: Date) -> Status {
  if was.offer is some(held) and held.quota.course == course { return held.status }
  if rules.is_kept_late(choices, was, course) { return :kept }
  if rules.is_accepted_late(choices, was, course) { return :accepted }
  before = was.offer else return :pending(reply_by)
  if rules.is_overdue(before, reply_by) { :pending(reply_by) } else { before.status }
}

// Someone may move several times as the chains are followed, but only hears where they end up.
fn make_offers(
  intake: Intake,
  edit standings: List<Standing>,
  places: [Quota?],
  dates: Dates,
) -> List<Event> {
  proved require places.size == standings.size, standings.size == intake.applicants.size
  proved require every rank, place in places { place is not none or standings[rank].offer is none }
  claim standings.size == old standings.size
  claim if result.is_empty() { standings == old standings }
  claim rules.offers_are_announced(intake, old standings, standings, result)
  claim every rank, now in standings {
    now.quota() == places[rank]
      and only_moved(intake.applicants[rank].choices, (old standings)[rank], now, dates)
  }

  var events = List<Event>()
  for rank, place in places {
    quota = place else continue
    held = standings[rank].quota()
    if held == quota { continue }

    standings[rank].move_to(quota, dates.today, dates.reply_by)
    if held?.course != quota.course {
      standings[rank].honor_late_acceptances(intake.applicants[rank])
    }

    offer = standings[rank].offer else panic("a move leaves an offer")
    change: Change = match held {
      none => :offered(offer)
      some(from) if from.course == quota.course => :changed_category(quota)
      some(from) => :moved_up(from.course, offer)
    }

    events.push(Event { applicant: intake.applicants[rank].id, change })
  }

  events
}

// The rules in NOTES.md, worded for the prover. None of this runs. `was` and `now` are standings
// before and after a round, and `rank` picks one applicant's replies out of that round's.
import time { Date }
import ./intake { Intake, Quota }
import ./round { Dates, Event, Reply }
import ./standing { EndedOffer, LateAcceptance, Letter, Offer, Standing }
import ./vacancies { places_in, wants }

// Whether `course` is listed above `other`.
pub spec fn listed_above(choices: [Text], course: Text, other: Text) -> Bool {
  choices.find(course) is some(at) and not choices[..at + 1].has(other)
}

// Whether the applicant holds a place on this course, or on one that they listed above it.
pub spec fn holds_at_least(choices: [Text], standing: Standing, course: Text) -> Bool {
  standing.offer is some(offer)
    and (offer.quota.course == course or listed_above(choices, offer.quota.course, course))
}

pub spec fn withdraws(replies: [Reply], rank: Int) -> Bool {
  any reply in replies { reply.rank == rank and reply.answer is :withdraw }
}

pub spec fn declines(replies: [Reply], rank: Int, course: Text) -> Bool {
  any reply in replies {
    reply.rank == rank and reply.answer is :decline(named) and named == course
  }
}

pub spec fn is_overdue(offer: Offer, today: Date) -> Bool {
  offer.status is :pending(reply_by) and reply_by < today
}

// Whether a reply that names this course is about this offer, which may have moved up since.
pub spec fn answers_to(offer: Offer, course: Text) -> Bool {
  offer.quota.course == course or offer.replaced.has(course)
}

// Whether a reply accepts the open offer by its deadline, and before the applicant has declined
// either the offer or the course that the reply names.
pub spec fn accepts_in_time(replies: [Reply], rank: Int, was: Standing) -> Bool {
  offer = was.offer else return false
  :pending(reply_by) = offer.status else return false
  any at, reply in replies {
    reply.rank == rank
      and reply.received <= reply_by
      and reply.answer is :accept(named) | :keep(named)
      and answers_to(offer, named)
      and not was.declined.has(named)
      and not declines(replies[..at], rank, named)
      and not declines(replies[..at], rank, offer.quota.course)
  }
}

// Whether the offer has been accepted, earlier or by these replies.
pub spec fn is_accepted(replies: [Reply], rank: Int, was: Standing) -> Bool {
  was.has_accepted() or (not was.has_withdrawn and accepts_in_time(replies, rank, was))
}

// Whether a `keep` is about this offer, and finds it accepted, if only by that very reply.
pub spec fn asks_to_stay(replies: [Reply], rank: Int, was: Standing) -> Bool {
  offer = was.offer else return false
  if was.has_withdrawn { return false }
  any at, reply in replies {
    reply.rank == rank
      and reply.answer is :keep(named)
      and answers_to(offer, named)
      and not was.declined.has(named)
      and (named == offer.quota.course or not declines(replies[..at], rank, named))
      and is_accepted(replies[..at + 1], rank, was)
  }
}

pub spec fn is_kept(standing: Standing) -> Bool {
  standing.offer is some(offer) and offer.status is :kept
}

// Whether an offer with these letters had come to this course by this day.
pub spec fn had_come_to(letters: [Letter], course: Text, day: Date) -> Bool {
  any letter in letters { letter.course == course and letter.date <= day }
}

// Whether a reply of this day, which names this course, was in time for the lapsed offer.
pub spec fn is_in_time_for(lapse: EndedOffer, named: Text, received: Date) -> Bool {
  (named == lapse.course or lapse.replaced.has(named))
    and had_come_to(lapse.letters, named, received)
    and received <= lapse.reply_by
}

pub spec fn is_in_time_for_a_lapse(was: Standing, named: Text, received: Date) -> Bool {
  any lapse: EndedOffer {
    has_ever_lapsed(was, lapse) and is_in_time_for(lapse, named, received)
  }
}

// Whether an acceptance that's only now being read came in time for an offer that has lapsed, and
// this lapse is that one or a later one of the same course.
pub spec fn reopens(replies: [Reply], rank: Int, was: Standing, lapse: EndedOffer) -> Bool {
  any reply in replies {
    reply.rank == rank
      and reply.received <= lapse.reply_by
      and reply.answer is :accept(named) | :keep(named)
      and (named == lapse.course or lapse.replaced.has(named))
      and is_in_time_for_a_lapse(was, named, reply.received)
  }
}

// Whether these replies have this acceptance, in time for an offer that lapsed in an earlier round.
pub spec fn accepts_late(
  replies: [Reply],
  rank: Int,
  was: Standing,
  acceptance: LateAcceptance,
) -> Bool {
  any reply in replies {
    reply.rank == rank
      and reply.answer is :accept(named) | :keep(named)
      and named == acceptance.course
      and (reply.answer is :keep(_)) == acceptance.wants_to_stay
      and is_in_time_for_a_lapse(was, named, reply.received)
  }
}

pub spec fn has_ever_lapsed(standing: Standing, lapse: EndedOffer) -> Bool {
  standing.lapsed.has(lapse) or standing.reopened.has(lapse)
}

// Whether a late-recorded `keep` names this course, and still counts.
pub spec fn is_kept_late(choices: [Text], standing: Standing, course: Text) -> Bool {
  standing.late_acceptances.has(LateAcceptance { course, wants_to_stay: true })
    and choices.has(course)
    and not standing.declined.has(course)
}

// Whether a late-recorded `accept` names this course or a lower choice, and still counts.
pub spec fn is_accepted_late(choices: [Text], standing: Standing, course: Text) -> Bool {
  any acceptance in standing.late_acceptances {
    not acceptance.wants_to_stay
      and choices.has(acceptance.course)
      and not standing.declined.has(acceptance.course)
      and (course == acceptance.course or listed_above(choices, course, acceptance.course))
  }
}

// Whether one of these replies accepted or declined, in time, an offer that has lapsed.
pub spec fn answers_a_lapse(replies: [Reply], rank: Int, was: Standing) -> Bool {
  any reply in replies {
    reply.rank == rank and match reply.answer {
      :accept(named) | :keep(named) => is_in_time_for_a_lapse(was, named, reply.received)
      :decline(named) => any lapse: EndedOffer {
        has_ever_lapsed(was, lapse)
          and named == lapse.course
          and is_in_time_for(lapse, named, reply.received)
      }
      :withdraw => false
    }
  }
}

pub spec fn declines_in_time(replies: [Reply], rank: Int, offer: Offer) -> Bool {
  :pending(reply_by) = offer.status else return false
  any reply in replies {
    reply.rank == rank
      and reply.answer is :decline(named)
      and named == offer.quota.course
      and had_come_to(offer.letters, named, reply.received)
      and reply.received <= reply_by
  }
}

// Whether this offer came after a lapse and was declined, earlier or by these replies.
pub spec fn is_declined_after_lapse(
  replies: [Reply],
  rank: Int,
  was: Standing,
  offer: Offer,
) -> Bool {
  was.declined_after_lapse.has(offer)
    or (was.offer == offer
      and (any lapse: EndedOffer { has_ever_lapsed(was, lapse) })
      and declines(replies, rank, offer.quota.course)
      and not is_accepted(replies, rank, was))
}

// Whether the applicant holds no place that they've given up, and none while dropped. That's so
// before the first round, and stays so. Only a record that was edited by hand could say otherwise.
pub spec fn is_consistent(standing: Standing) -> Bool {
  if standing.offer is some(offer) {
    not standing.has_withdrawn
      and not standing.is_dropped()
      and not standing.has_closed(offer.quota.course)
  }
}

// What a round does to one applicant.
pub spec data Turn {
  choices: List<Text>,
  replies: List<Reply>,
  rank: Int,
  dates: Dates,
  drop_silent: Bool,
  was: Standing,
  now: Standing,
}

// Every rule that's about one applicant.
pub spec fn Turn.is_right(self) -> Bool {
  @accepted_place_is_safe()
    and @acceptance_is_real()
    and @kept_place_stays()
    and @open_offer_is_safe()
    and @deadline_is_fair()
    and @letters_are_dated()
    and @withdrawal_is_final()
    and @refused_place_is_freed()
    and @declines_are_remembered()
    and @lapses_are_remembered()
    and @timely_acceptance_keeps_the_turn()
    and @late_acceptances_are_remembered()
    and @late_acceptance_counts()
    and @just_the_silent_are_dropped()
    and @dropped_get_no_offer()
    and @timely_reply_excuses()
    and @declined_offers_are_remembered()
    and @timely_decline_is_safe()
    and if is_consistent(@was) { is_consistent(@now) }
}

// The course that the round ends by giving the applicant, if they didn't hold it before.
pub spec fn Turn.new_course(self) -> Text? {
  course = try @now.quota()?.course
  if @was.quota()?.course == course { none } else { course }
}

pub spec fn Turn.comes_kept(self) -> Bool {
  @new_course() is some(course) and is_kept_late(@choices, @now, course)
}

pub spec fn Turn.comes_accepted(self) -> Bool {
  @comes_kept() or (@new_course() is some(course) and is_accepted_late(@choices, @now, course))
}

// Rule 1. An accepted place is only given up for a higher choice, or by withdrawing. That includes
// a place that was accepted in time, however late the round that reads the reply.
pub spec fn Turn.accepted_place_is_safe(self) -> Bool {
  offer = @was.offer else return true
  if withdraws(@replies, @rank) { return true }
  if is_accepted(@replies, @rank, @was) {
    @now.has_accepted() and holds_at_least(@choices, @now, offer.quota.course)
  }
}

// Nobody is taken to have accepted who didn't, or who did too late. An offer answers to another
// course only if it moved up from there.
pub spec fn Turn.acceptance_is_real(self) -> Bool {
  latest = @now.offer else return true
  if @now.has_accepted() and not (is_accepted(@replies, @rank, @was) or @comes_accepted()) {
    return false
  }

  offer = @was.offer else return latest.replaced.is_empty()
  if not still_stands(@replies, @rank, @was, @dates.today) { return latest.replaced.is_empty() }
  every course: Text {
    if latest.replaced.has(course) { answers_to(offer, course) }
  }
}

// Someone who has replied `keep` stays in that course unless they withdraw, and nobody else is held
// back.
pub spec fn Turn.kept_place_stays(self) -> Bool {
  if not (is_kept(@was) or asks_to_stay(@replies, @rank, @was)) {
    return is_kept(@now) == @comes_kept()
  }

  withdraws(@replies, @rank) or (is_kept(@now) and @now.quota()?.course == @was.quota()?.course)
}

// Rule 6. An offer that isn't overdue is only lost by declining it or by withdrawing. Even if it
// moves up, its deadline isn't brought forward, and a reply to an earlier letter is still about it.
pub spec fn Turn.open_offer_is_safe(self) -> Bool {
  offer = @was.offer else return true
  if withdraws(@replies, @rank) or declines(@replies, @rank, offer.quota.course) { return true }
  if is_overdue(offer, @dates.today) { return true }
  latest = @now.offer else return false
  holds_at_least(@choices, @now, offer.quota.course)
    and (every course: Text {
      if answers_to(offer, course) { answers_to(latest, course) }
    })
    and if offer.status is :pending(promised) { not is_overdue(latest, promised) }
}

// A letter gives the round's deadline, or a later one that was already promised. Without a letter,
// the deadline doesn't change.
pub spec fn Turn.deadline_is_fair(self) -> Bool {
  offer = @now.offer else return true
  :pending(reply_by) = offer.status else return true
  is_unchanged = @was.offer is some(earlier) and earlier.status == offer.status
  if @was.quota()?.course == offer.quota.course { return is_unchanged }
  reply_by == @dates.reply_by or (reply_by > @dates.reply_by and is_unchanged)
}

// What's in time goes by an offer's letters. It gets one, of the round's date, for each new course.
pub spec fn Turn.letters_are_dated(self) -> Bool {
  latest = @now.offer else return true
  if @was.offer is some(offer) and still_stands(@replies, @rank, @was, @dates.today) {
    letters_follow(offer, latest, @dates.today)
  } else {
    latest.letters == [Letter { course: latest.quota.course, date: @dates.today }]
  }
}

pub spec fn letters_follow(before: Offer, after: Offer, today: Date) -> Bool {
  course = after.quota.course
  if course == before.quota.course { return after.letters == before.letters }
  after.letters == before.letters + [Letter { course, date: today }]
}

// Rules 3 to 5 go by who has withdrawn, declined, let an offer lapse or been dropped. So the next
// rules say both that each of those takes effect, and that nobody is counted out otherwise.

pub spec fn Turn.withdrawal_is_final(self) -> Bool {
  @now.has_withdrawn == (@was.has_withdrawn or withdraws(@replies, @rank))
    and if @now.has_withdrawn and is_consistent(@was) { @now.offer is none }
}

// Declining an open offer, or missing its deadline, frees the place and closes the course.
pub spec fn Turn.refused_place_is_freed(self) -> Bool {
  offer = @was.offer else return true
  course = offer.quota.course
  if @now.has_withdrawn or is_accepted(@replies, @rank, @was) { return true }
  if declines(@replies, @rank, course) or is_overdue(offer, @dates.today) {
    @now.quota()?.course != course and @now.has_closed(course)
  }
}

pub spec fn Turn.declines_are_remembered(self) -> Bool {
  declines_follow(@replies, @rank, @was, @now)
}

// A decline counts for good, unless it's of a place that has been accepted.
pub spec fn declines_follow(replies: [Reply], rank: Int, was: Standing, now: Standing) -> Bool {
  every course: Text {
    is_refused = is_accepted(replies, rank, was) and was.quota()?.course == course
    is_new = declines(replies, rank, course) and not is_refused
    if now.declined.has(course) {
      was.declined.has(course) or is_new
    } else {
      not was.declined.has(course) and (not is_new or now.has_withdrawn)
    }
  }
}

// Rule 20. Only an overdue offer that wasn't accepted lapses, and only an acceptance that was in
// time for a lapsed offer undoes that.
pub spec fn Turn.lapses_are_remembered(self) -> Bool {
  (every lapse in @was.lapsed {
    @now.lapsed.has(lapse) or reopens(@replies, @rank, @was, lapse)
  })
    and every lapse in @now.lapsed {
      @was.lapsed.has(lapse)
        or (@was.offer is some(offer)
          and offer.quota.course == lapse.course
          and offer.status == :pending(lapse.reply_by)
          and offer.replaced == lapse.replaced
          and offer.letters == lapse.letters
          and is_overdue(offer, @dates.today)
          and not is_accepted(@replies, @rank, @was))
    }
}

// However late an acceptance is read, no offer that it came in time for is left counted as lapsed,
// and nor is a later offer of its course.
pub spec fn Turn.timely_acceptance_keeps_the_turn(self) -> Bool {
  no_lapse_was_accepted(@replies, @rank, @was, @now)
}

// An acceptance doesn't count if the applicant has withdrawn, or declined the course that it names.
pub spec fn no_lapse_was_accepted(
  replies: [Reply],
  rank: Int,
  was: Standing,
  now: Standing,
) -> Bool {
  every reply in replies {
    if reply.rank == rank and reply.answer is :accept(named) | :keep(named) {
      now.has_withdrawn or now.declined.has(named) or every lapse in now.lapsed {
        reply.received > lapse.reply_by
          or (named != lapse.course and not lapse.replaced.has(named))
          or (was.lapsed.has(lapse) and not is_in_time_for_a_lapse(was, named, reply.received))
      }
    }
  }
}

pub spec fn Turn.late_acceptances_are_remembered(self) -> Bool {
  late_acceptances_follow(@replies, @rank, @was, @now)
}

// Each acceptance that came in time for a lapsed offer is remembered for good, and no other reply
// is. So is each lapse that was undone, which a further reply may have come in time for.
pub spec fn late_acceptances_follow(
  replies: [Reply],
  rank: Int,
  was: Standing,
  now: Standing,
) -> Bool {
  (every lapse: EndedOffer {
    if has_ever_lapsed(was, lapse) { has_ever_lapsed(now, lapse) }
  })
    and (every lapse in now.reopened { has_ever_lapsed(was, lapse) })
    and every acceptance: LateAcceptance {
      is_new = accepts_late(replies, rank, was, acceptance)
      if now.late_acceptances.has(acceptance) {
        was.late_acceptances.has(acceptance) or is_new
      } else {
        not was.late_acceptances.has(acceptance)
          and (not is_new or now.has_withdrawn or now.declined.has(acceptance.course))
      }
    }
}

// Rule 12. A new course that a late-recorded acceptance covers needs no reply.
pub spec fn Turn.late_acceptance_counts(self) -> Bool {
  (if @comes_accepted() { @now.has_accepted() }) and if @comes_kept() { is_kept(@now) }
}

// Rule 16. With the option, a round drops just those who have let an offer lapse and are left with
// no other, unless they've withdrawn. That lasts until they're excused.
pub spec fn Turn.just_the_silent_are_dropped(self) -> Bool {
  is_silent = not @now.lapsed.is_empty()
    and not @now.has_withdrawn
    and not still_stands(@replies, @rank, @was, @dates.today)
  @now.is_dropped()
    == (not @now.is_excused() and (@was.is_dropped() or (@drop_silent and is_silent)))
}

// Rule 17. Whoever ends a round dropped got no new offer in it.
pub spec fn Turn.dropped_get_no_offer(self) -> Bool {
  if @now.is_dropped() { @now.offer is none or @now.quota() == @was.quota() }
}

// Rules 18 and 21. A timely reply to a lapsed offer excuses its sender for good, as does a timely
// decline of a later offer, and nothing else does.
pub spec fn Turn.timely_reply_excuses(self) -> Bool { excuses_follow(@replies, @rank, @was, @now) }

pub spec fn excuses_follow(replies: [Reply], rank: Int, was: Standing, now: Standing) -> Bool {
  is_new = answers_a_lapse(replies, rank, was) or any offer: Offer {
    is_declined_after_lapse(replies, rank, was, offer) and declines_in_time(replies, rank, offer)
  }

  if now.is_excused() {
    was.is_excused() or is_new
  } else {
    not was.is_excused() and (not is_new or now.has_withdrawn)
  }
}

pub spec fn Turn.declined_offers_are_remembered(self) -> Bool {
  declined_offers_follow(@replies, @rank, @was, @now)
}

// Each offer that's declined after a lapse is remembered for good, and no other is.
pub spec fn declined_offers_follow(
  replies: [Reply],
  rank: Int,
  was: Standing,
  now: Standing,
) -> Bool {
  every offer: Offer {
    is_declined = is_declined_after_lapse(replies, rank, was, offer)
    if now.declined_after_lapse.has(offer) {
      is_declined
    } else {
      not was.declined_after_lapse.has(offer) and (not is_declined or now.has_withdrawn)
    }
  }
}

// The harm that a letter promises won't happen. If I decline my offer in time, I'm not dropped, and
// I'm left with no lapse that a later round could drop me for.
pub spec fn Turn.timely_decline_is_safe(self) -> Bool {
  offer = @was.offer else return true
  if is_consistent(@was) and declines_in_time(@replies, @rank, offer) {
    not @now.is_dropped()
      and (@now.lapsed.is_empty() or @now.is_excused() or @now.has_accepted() or @now.has_withdrawn)
  }
}

// Rule 2. A row's own holders and its borrowers together never exceed its places.
pub spec fn is_within_places(intake: Intake, now: [Standing]) -> Bool {
  every row: Quota {
    now.count(it => it.counts_against(row)) <= places_in(intake, row)
  }
}

// Whether an offer outlasts the round's replies and its own deadline.
pub spec fn still_stands(replies: [Reply], rank: Int, was: Standing, today: Date) -> Bool {
  offer = was.offer else return false
  if was.has_withdrawn { return not is_overdue(offer, today) }
  if withdraws(replies, rank) { return false }
  is_accepted(replies, rank, was)
    or not (declines(replies, rank, offer.quota.course) or is_overdue(offer, today))
}

// Whether the office has cut a row's places below the offers that still stand.
pub spec fn is_cut_too_far(
  intake: Intake,
  was: [Standing],
  replies: [Reply],
  today: Date,
  row: Quota,
) -> Bool {
  offers = range_list(0, was.size)
    .count(rank => was[rank].counts_against(row) and still_stands(replies, rank, was[rank], today))
  offers > places_in(intake, row)
}

// Rule 3. Nobody is given a place that someone ranked above them still wants.
pub spec fn nobody_is_passed_over(intake: Intake, was: [Standing], now: [Standing]) -> Bool {
  require was.size == intake.applicants.size, now.size == was.size

  every rank, standing in now {
    if standing.offer is some(offer) and not was[rank].holds(offer.quota) {
      every better in 0..rank {
        not wants(intake, intake.applicants[better], now[better], offer.quota)
      }
    }
  }
}

// Rule 4. Every new place is one that its holder chose and is eligible for.
pub spec fn new_holders_are_eligible(intake: Intake, was: [Standing], now: [Standing]) -> Bool {
  require was.size == intake.applicants.size, now.size == was.size

  every rank, standing in now {
    if standing.offer is some(offer) and not was[rank].holds(offer.quota) {
      intake.applicants[rank].choices.has(offer.quota.course)
        and intake.is_eligible(intake.applicants[rank], offer.quota)
        and not standing.has_withdrawn
        and not standing.has_closed(offer.quota.course)
    }
  }
}

// Rule 5. No place that someone wants is left empty, if its row has it or may lend it today.
pub spec fn wanted_places_are_full(intake: Intake, now: [Standing], today: Date) -> Bool {
  require now.size == intake.applicants.size

  every quota: Quota {
    every rank, standing in now {
      if intake.is_open(quota, today) and wants(intake, intake.applicants[rank], standing, quota) {
        now.count(it => it.counts_against(quota.row())) == places_in(intake, quota.row())
      }
    }
  }
}

// Rule 14. A new loan is one that its row may make today, and nobody still wants the place in a
// category that has an earlier call on it.
pub spec fn loans_follow_their_rows(
  intake: Intake,
  was: [Standing],
  now: [Standing],
  today: Date,
) -> Bool {
  require was.size == intake.applicants.size, now.size == was.size

  every rank, standing in now {
    if standing.offer is some(offer) and not was[rank].holds(offer.quota) {
      intake.is_open(offer.quota, today) and every earlier: Quota {
        if intake.has_earlier_call(earlier, offer.quota) {
          every other in 0..now.size {
            not wants(intake, intake.applicants[other], now[other], earlier)
          }
        }
      }
    }
  }
}

// The harm that lending mustn't do. However low I rank, if the round leaves me wanting a place
// that's reserved for my category, then whoever it newly gave one of those places to is in my
// category too.
pub spec fn members_lose_nothing(intake: Intake, was: [Standing], now: [Standing]) -> Bool {
  require was.size == intake.applicants.size, now.size == was.size

  every row, _ in intake.places {
    every member, applicant in intake.applicants {
      if wants(intake, applicant, now[member], row) {
        every rank, standing in now {
          if standing.counts_against(row) and standing.quota() != was[rank].quota() {
            standing.holds(row) and intake.applicants[rank].belongs_to(row.category)
          }
        }
      }
    }
  }
}

// Nobody exchanges an ordinary place for a borrowed one in the same course.
pub spec fn no_holder_turns_borrower(was: [Standing], now: [Standing]) -> Bool {
  require now.size == was.size

  every rank, standing in now {
    if standing.quota() is some(after) and was[rank].quota() is some(before) {
      if after.course == before.course and after.is_loan() { before.is_loan() }
    }
  }
}

// The offer that an event's letter is about, if it gets one.
pub spec fn announced(event: Event) -> Offer? {
  if event.change is :offered(offer) | :moved_up(_, offer) { offer } else { none }
}

// Toward rule 7. Letters are written from the events, which announce each offer of a new course,
// and nothing else.
pub spec fn offers_are_announced(
  intake: Intake,
  was: [Standing],
  now: [Standing],
  events: [Event],
) -> Bool {
  require was.size == intake.applicants.size, now.size == was.size

  none_is_missing = every rank, standing in now {
    if standing.offer is some(offer) and was[rank].quota()?.course != offer.quota.course {
      any event in events {
        event.applicant == intake.applicants[rank].id and announced(event) == offer
      }
    }
  }

  none_is_missing and every event in events {
    if announced(event) is some(offer) {
      any rank, standing in now {
        event.applicant == intake.applicants[rank].id
          and standing.offer == offer
          and was[rank].quota()?.course != offer.quota.course
      }
    }
  }
}

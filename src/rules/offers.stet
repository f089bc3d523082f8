// How an applicant keeps, accepts and loses a standing offer.
part of rules

// Rule 1. An accepted place is only given up for a higher choice, or by withdrawing. That includes
// a place that was accepted in time, however late the round that reads the reply.
pub spec fn Turn.accepted_place_is_safe(self) -> Bool {
  offer = @was.offer else return true
  if withdraws(@replies, @rank) { return true }
  if is_accepted(@replies, @rank, @was) {
    @now.has_accepted() and holds_at_least(@choices, @now, offer.quota.course)
  }
}

// Whether the offer has been accepted, earlier or by these replies.
pub spec fn is_accepted(replies: [Reply], rank: Int, was: Standing) -> Bool {
  was.has_accepted() or (not was.has_withdrawn and accepts_in_time(replies, rank, was))
}

// Whether a reply accepts the open offer by its deadline, and before the applicant has declined
// either the offer or the course that the reply names.
pub spec fn accepts_in_time(replies: [Reply], rank: Int, was: Standing) -> Bool {
  offer = was.offer else return false
  :pending(reply_by) = offer.status else return false
  any at, reply in replies {
    reply.rank == rank
      and reply.received <= reply_by
      and reply.answer is :accept(named) | :keep(named)
      and answers_to(offer, named)
      and not was.declined.has(named)
      and not declines(replies[..at], rank, named)
      and not declines(replies[..at], rank, offer.quota.course)
  }
}

// Whether a reply that names this course is about this offer, which may have moved up since.
pub spec fn answers_to(offer: Offer, course: Text) -> Bool {
  offer.quota.course == course or offer.replaced.has(course)
}

pub spec fn withdraws(replies: [Reply], rank: Int) -> Bool {
  any reply in replies { reply.rank == rank and reply.answer is :withdraw }
}

pub spec fn declines(replies: [Reply], rank: Int, course: Text) -> Bool {
  any reply in replies {
    reply.rank == rank and reply.answer is :decline(named) and named == course
  }
}

// Whether the applicant holds a place on this course, or on one that they listed above it.
pub spec fn holds_at_least(choices: [Text], standing: Standing, course: Text) -> Bool {
  standing.offer is some(offer)
    and (offer.quota.course == course or listed_above(choices, offer.quota.course, course))
}

// Whether `course` is listed above `other`.
pub spec fn listed_above(choices: [Text], course: Text, other: Text) -> Bool {
  choices.find(course) is some(at) and not choices[..at + 1].has(other)
}

// Nobody is taken to have accepted who didn't, or who did too late. An offer answers to another
// course only if it moved up from there.
pub spec fn Turn.acceptance_is_real(self) -> Bool {
  latest = @now.offer else return true
  if @now.has_accepted() and not (is_accepted(@replies, @rank, @was) or @comes_accepted()) {
    return false
  }

  offer = @was.offer else return latest.replaced.is_empty()
  if not still_stands(@replies, @rank, @was, @dates.today) { return latest.replaced.is_empty() }
  every course: Text {
    if latest.replaced.has(course) { answers_to(offer, course) }
  }
}

// Whether an offer outlasts the round's replies and its own deadline.
pub spec fn still_stands(replies: [Reply], rank: Int, was: Standing, today: Date) -> Bool {
  offer = was.offer else return false
  if was.has_withdrawn { return not is_overdue(offer, today) }
  if withdraws(replies, rank) { return false }
  is_accepted(replies, rank, was)
    or not (declines(replies, rank, offer.quota.course) or is_overdue(offer, today))
}

pub spec fn is_overdue(offer: Offer, today: Date) -> Bool {
  offer.status is :pending(reply_by) and reply_by < today
}

// Rule 8. Someone who has replied `keep` stays in that course unless they withdraw, and nobody else
// is held back.
pub spec fn Turn.kept_place_stays(self) -> Bool {
  if not (is_kept(@was) or asks_to_stay(@replies, @rank, @was)) {
    return is_kept(@now) == @comes_kept()
  }

  withdraws(@replies, @rank) or (is_kept(@now) and @now.quota()?.course == @was.quota()?.course)
}

pub spec fn is_kept(standing: Standing) -> Bool {
  standing.offer is some(offer) and offer.status is :kept
}

// Whether a `keep` is about this offer, and finds it accepted, if only by that very reply.
pub spec fn asks_to_stay(replies: [Reply], rank: Int, was: Standing) -> Bool {
  offer = was.offer else return false
  if was.has_withdrawn { return false }
  any at, reply in replies {
    reply.rank == rank
      and reply.answer is :keep(named)
      and answers_to(offer, named)
      and not was.declined.has(named)
      and (named == offer.quota.course or not declines(replies[..at], rank, named))
      and is_accepted(replies[..at + 1], rank, was)
  }
}

// Rule 6. An offer that isn't overdue is only lost by declining it or by withdrawing. Even if it
// moves up, its deadline isn't brought forward, and a reply to an earlier letter is still about it.
pub spec fn Turn.open_offer_is_safe(self) -> Bool {
  offer = @was.offer else return true
  if withdraws(@replies, @rank) or declines(@replies, @rank, offer.quota.course) { return true }
  if is_overdue(offer, @dates.today) { return true }
  latest = @now.offer else return false
  holds_at_least(@choices, @now, offer.quota.course)
    and (every course: Text {
      if answers_to(offer, course) { answers_to(latest, course) }
    })
    and if offer.status is :pending(promised) { not is_overdue(latest, promised) }
}

// Rule 9. A letter gives the round's deadline, or a later one that was already promised. Without a
// letter, the deadline doesn't change.
pub spec fn Turn.deadline_is_fair(self) -> Bool {
  offer = @now.offer else return true
  :pending(reply_by) = offer.status else return true
  is_unchanged = @was.offer is some(earlier) and earlier.status == offer.status
  if @was.quota()?.course == offer.quota.course { return is_unchanged }
  reply_by == @dates.reply_by or (reply_by > @dates.reply_by and is_unchanged)
}

// What's in time goes by an offer's letters. It gets one, of the round's date, for each new course.
pub spec fn Turn.letters_are_dated(self) -> Bool {
  latest = @now.offer else return true
  if @was.offer is some(offer) and still_stands(@replies, @rank, @was, @dates.today) {
    letters_follow(offer, latest, @dates.today)
  } else {
    latest.letters == [Letter { course: latest.quota.course, date: @dates.today }]
  }
}

pub spec fn letters_follow(before: Offer, after: Offer, today: Date) -> Bool {
  course = after.quota.course
  if course == before.quota.course { return after.letters == before.letters }
  after.letters == before.letters + [Letter { course, date: today }]
}

// Rules 3 to 5 go by who has withdrawn, declined, let an offer lapse or been dropped. So the rules
// below, and those on lapses and drops, say both that each of those takes effect and that nobody is
// counted out otherwise.

pub spec fn Turn.withdrawal_is_final(self) -> Bool {
  @now.has_withdrawn == (@was.has_withdrawn or withdraws(@replies, @rank))
    and if @now.has_withdrawn and is_consistent(@was) { @now.offer is none }
}

// Rule 10. Declining an open offer, or missing its deadline, frees the place and closes the course.
pub spec fn Turn.refused_place_is_freed(self) -> Bool {
  offer = @was.offer else return true
  course = offer.quota.course
  if @now.has_withdrawn or is_accepted(@replies, @rank, @was) { return true }
  if declines(@replies, @rank, course) or is_overdue(offer, @dates.today) {
    @now.quota()?.course != course and @now.has_closed(course)
  }
}

pub spec fn Turn.declines_are_remembered(self) -> Bool {
  declines_follow(@replies, @rank, @was, @now)
}

// A decline counts for good, unless it's of a place that has been accepted.
pub spec fn declines_follow(replies: [Reply], rank: Int, was: Standing, now: Standing) -> Bool {
  every course: Text {
    is_refused = is_accepted(replies, rank, was) and was.quota()?.course == course
    is_new = declines(replies, rank, course) and not is_refused
    if now.declined.has(course) {
      was.declined.has(course) or is_new
    } else {
      not was.declined.has(course) and (not is_new or now.has_withdrawn)
    }
  }
}

// What the steps of a round do to one applicant, worded for the prover. None of this runs. The
// rules of a whole round follow from these, and are in rules.stet.
part of round

// All that `apply_replies` does to one applicant, with a line for each part of their standing.
spec fn replies_follow(replies: [Reply], rank: Int, was: Standing, now: Standing) -> Bool {
  offer_follows(replies, rank, was, now)
    and now.has_withdrawn == (was.has_withdrawn or withdraws(replies, rank))
    and rules.declines_follow(replies, rank, was, now)
    and lapses_follow(replies, rank, was, now)
    and rules.no_lapse_was_accepted(replies, rank, was, now)
    and rules.late_acceptances_follow(replies, rank, was, now)
    and rules.declined_offers_follow(replies, rank, was, now)
    and silence_follows(replies, rank, was, now)
}

// Replies can accept, keep or end an offer, but they never make one or move it.
spec fn offer_follows(replies: [Reply], rank: Int, was: Standing, now: Standing) -> Bool {
  before = was.offer else return now.offer is none
  if was.has_withdrawn { return now == was }
  is_lost = withdraws(replies, rank)
    or (declines(replies, rank, before.quota.course) and not is_accepted(replies, rank, was))
  after = now.offer else return is_lost
  not is_lost
    and after.quota == before.quota
    and after.replaced == before.replaced
    and after.letters == before.letters
    and now.has_accepted() == is_accepted(replies, rank, was)
    and is_kept(now) == (is_kept(was) or asks_to_stay(replies, rank, was))
    and (after.status == before.status or now.has_accepted())
}

// Replies add no lapse, and only undo those that they reopen.
spec fn lapses_follow(replies: [Reply], rank: Int, was: Standing, now: Standing) -> Bool {
  (every lapse in now.lapsed { was.lapsed.has(lapse) }) and every lapse in was.lapsed {
    now.lapsed.has(lapse) or rules.reopens(replies, rank, was, lapse)
  }
}

// A reply can only excuse, and it undoes no lapse without doing so.
spec fn silence_follows(replies: [Reply], rank: Int, was: Standing, now: Standing) -> Bool {
  rules.excuses_follow(replies, rank, was, now)
    and if not now.is_excused() {
      now.silence == was.silence and every lapse in was.lapsed { now.lapsed.has(lapse) }
    }
}

// If each reply does just that, then so do all of them in turn.
proof fn one_more_reply(
  earlier: [Reply],
  reply: Reply,
  rank: Int,
  was: Standing,
  before: Standing,
  now: Standing,
) {
  require replies_follow(earlier, rank, was, before)
  require if rank == reply.rank {
    replies_follow([reply], rank, before, now)
  } else {
    now == before
  }

  require if before.has_withdrawn { now == before }
  claim replies_follow(earlier + [reply], rank, was, now)

  prove offer_follows(earlier + [reply], rank, was, now)
  prove rules.declines_follow(earlier + [reply], rank, was, now)
  prove every lapse: EndedOffer {
    rules.has_ever_lapsed(before, lapse) == rules.has_ever_lapsed(was, lapse)
  }

  prove lapses_follow(earlier + [reply], rank, was, now)
  prove rules.no_lapse_was_accepted(earlier + [reply], rank, was, now)
  prove rules.late_acceptances_follow(earlier + [reply], rank, was, now)
  prove rules.declined_offers_follow(earlier + [reply], rank, was, now)
  prove silence_follows(earlier + [reply], rank, was, now)
}

// All that `make_offers` does to one applicant, apart from which quota they get.
spec fn only_moved(choices: [Text], was: Standing, now: Standing, dates: Dates) -> Bool {
  if now != (Standing { ..was, offer: now.offer }) { return false }
  after = now.offer else return was.offer is none
  if after.status != status_in(after.quota.course, choices, was, dates.reply_by) { return false }
  first_letter = Letter { course: after.quota.course, date: dates.today }
  before = was.offer else return after.replaced.is_empty() and after.letters == [first_letter]
  if not rules.letters_follow(before, after, dates.today) { return false }
  every course: Text {
    if answers_to(before, course) {
      answers_to(after, course)
    } else {
      not after.replaced.has(course)
    }
  }
}

// The status of the applicant's offer, if the round ends with them in this course.
spec fn status_in(course: Text, choices: [Text], was: Standing, reply_by: Date) -> Status {
  if was.offer is some(held) and held.quota.course == course { return held.status }
  if rules.is_kept_late(choices, was, course) { return :kept }
  if rules.is_accepted_late(choices, was, course) { return :accepted }
  before = was.offer else return :pending(reply_by)
  if rules.is_overdue(before, reply_by) { :pending(reply_by) } else { before.status }
}

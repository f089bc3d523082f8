// Who is dropped, and who is excused.
part of rules

// Rule 16. With the option, a round drops just those who have let an offer lapse and are left with
// no other, unless they've withdrawn. That lasts until they're excused.
pub spec fn Turn.just_the_silent_are_dropped(self) -> Bool {
  is_silent = not @now.lapsed.is_empty()
    and not @now.has_withdrawn
    and not still_stands(@replies, @rank, @was, @dates.today)
  @now.is_dropped()
    == (not @now.is_excused() and (@was.is_dropped() or (@drop_silent and is_silent)))
}

// Rule 17. Whoever ends a round dropped got no new offer in it.
pub spec fn Turn.dropped_get_no_offer(self) -> Bool {
  if @now.is_dropped() { @now.offer is none or @now.quota() == @was.quota() }
}

// Rules 18 and 21. A timely reply to a lapsed offer excuses its sender for good, as does a timely
// decline of a later offer, and nothing else does.
pub spec fn Turn.timely_reply_excuses(self) -> Bool { excuses_follow(@replies, @rank, @was, @now) }

pub spec fn excuses_follow(replies: [Reply], rank: Int, was: Standing, now: Standing) -> Bool {
  is_new = answers_a_lapse(replies, rank, was) or any offer: Offer {
    is_declined_after_lapse(replies, rank, was, offer) and declines_in_time(replies, rank, offer)
  }

  if now.is_excused() {
    was.is_excused() or is_new
  } else {
    not was.is_excused() and (not is_new or now.has_withdrawn)
  }
}

// Whether one of these replies accepted or declined, in time, an offer that has lapsed.
pub spec fn answers_a_lapse(replies: [Reply], rank: Int, was: Standing) -> Bool {
  any reply in replies {
    reply.rank == rank and match reply.answer {
      :accept(named) | :keep(named) => is_in_time_for_a_lapse(was, named, reply.received)
      :decline(named) => any lapse: EndedOffer {
        has_ever_lapsed(was, lapse)
          and named == lapse.course
          and is_in_time_for(lapse, named, reply.received)
      }
      :withdraw => false
    }
  }
}

// Whether this offer came after a lapse and was declined, earlier or by these replies.
pub spec fn is_declined_after_lapse(
  replies: [Reply],
  rank: Int,
  was: Standing,
  offer: Offer,
) -> Bool {
  was.declined_after_lapse.has(offer)
    or (was.offer == offer
      and (any lapse: EndedOffer { has_ever_lapsed(was, lapse) })
      and declines(replies, rank, offer.quota.course)
      and not is_accepted(replies, rank, was))
}

pub spec fn declines_in_time(replies: [Reply], rank: Int, offer: Offer) -> Bool {
  :pending(reply_by) = offer.status else return false
  any reply in replies {
    reply.rank == rank
      and reply.answer is :decline(named)
      and named == offer.quota.course
      and had_come_to(offer.letters, named, reply.received)
      and reply.received <= reply_by
  }
}

pub spec fn Turn.declined_offers_are_remembered(self) -> Bool {
  declined_offers_follow(@replies, @rank, @was, @now)
}

// Each offer that's declined after a lapse is remembered for good, and no other is.
pub spec fn declined_offers_follow(
  replies: [Reply],
  rank: Int,
  was: Standing,
  now: Standing,
) -> Bool {
  every offer: Offer {
    is_declined = is_declined_after_lapse(replies, rank, was, offer)
    if now.declined_after_lapse.has(offer) {
      is_declined
    } else {
      not was.declined_after_lapse.has(offer) and (not is_declined or now.has_withdrawn)
    }
  }
}

// The harm that a letter promises won't happen. If I decline my offer in time, I'm not dropped, and
// I'm left with no lapse that a later round could drop me for.
pub spec fn Turn.timely_decline_is_safe(self) -> Bool {
  offer = @was.offer else return true
  if is_consistent(@was) and declines_in_time(@replies, @rank, offer) {
    not @now.is_dropped()
      and (@now.lapsed.is_empty() or @now.is_excused() or @now.has_accepted() or @now.has_withdrawn)
  }
}

// Lapses, and the acceptances that came in time but were only recorded after one.
part of rules

// Rule 20. Only an overdue offer that wasn't accepted lapses, and only an acceptance that was in
// time for a lapsed offer undoes that.
pub spec fn Turn.lapses_are_remembered(self) -> Bool {
  (every lapse in @was.lapsed {
    @now.lapsed.has(lapse) or reopens(@replies, @rank, @was, lapse)
  })
    and every lapse in @now.lapsed {
      @was.lapsed.has(lapse)
        or (@was.offer is some(offer)
          and offer.quota.course == lapse.course
          and offer.status == :pending(lapse.reply_by)
          and offer.replaced == lapse.replaced
          and offer.letters == lapse.letters
          and is_overdue(offer, @dates.today)
          and not is_accepted(@replies, @rank, @was))
    }
}

// Whether an acceptance that's only now being read came in time for an offer that has lapsed, and
// this lapse is that one or a later one of the same course.
pub spec fn reopens(replies: [Reply], rank: Int, was: Standing, lapse: EndedOffer) -> Bool {
  any reply in replies {
    reply.rank == rank
      and reply.received <= lapse.reply_by
      and reply.answer is :accept(named) | :keep(named)
      and (named == lapse.course or lapse.replaced.has(named))
      and is_in_time_for_a_lapse(was, named, reply.received)
  }
}

pub spec fn is_in_time_for_a_lapse(was: Standing, named: Text, received: Date) -> Bool {
  any lapse: EndedOffer {
    has_ever_lapsed(was, lapse) and is_in_time_for(lapse, named, received)
  }
}

pub spec fn has_ever_lapsed(standing: Standing, lapse: EndedOffer) -> Bool {
  standing.lapsed.has(lapse) or standing.reopened.has(lapse)
}

// Whether a reply of this day, which names this course, was in time for the lapsed offer.
pub spec fn is_in_time_for(lapse: EndedOffer, named: Text, received: Date) -> Bool {
  (named == lapse.course or lapse.replaced.has(named))
    and had_come_to(lapse.letters, named, received)
    and received <= lapse.reply_by
}

// Whether an offer with these letters had come to this course by this day.
pub spec fn had_come_to(letters: [Letter], course: Text, day: Date) -> Bool {
  any letter in letters { letter.course == course and letter.date <= day }
}

// However late an acceptance is read, no offer that it came in time for is left counted as lapsed,
// and nor is a later offer of its course.
pub spec fn Turn.timely_acceptance_keeps_the_turn(self) -> Bool {
  no_lapse_was_accepted(@replies, @rank, @was, @now)
}

// An acceptance doesn't count if the applicant has withdrawn, or declined the course that it names.
pub spec fn no_lapse_was_accepted(
  replies: [Reply],
  rank: Int,
  was: Standing,
  now: Standing,
) -> Bool {
  every reply in replies {
    if reply.rank == rank and reply.answer is :accept(named) | :keep(named) {
      now.has_withdrawn or now.declined.has(named) or every lapse in now.lapsed {
        could_undo =
          reply.received <= lapse.reply_by and (named == lapse.course or lapse.replaced.has(named))

        // Meeting a deadline isn't enough for an earlier round's lapse. By rule 20, that stays if
        // the reply was in time for no lapsed offer, as when it came between two of them. A lapse
        // from this round has no such exception, since its offer stood when the reply was read.
        has_to_stay =
          was.lapsed.has(lapse) and not is_in_time_for_a_lapse(was, named, reply.received)
        if could_undo { has_to_stay }
      }
    }
  }
}

pub spec fn Turn.late_acceptances_are_remembered(self) -> Bool {
  late_acceptances_follow(@replies, @rank, @was, @now)
}

// Each acceptance that came in time for a lapsed offer is remembered for good, and no other reply
// is. So is each lapse that was undone, which a further reply may have come in time for.
pub spec fn late_acceptances_follow(
  replies: [Reply],
  rank: Int,
  was: Standing,
  now: Standing,
) -> Bool {
  (every lapse: EndedOffer {
    if has_ever_lapsed(was, lapse) { has_ever_lapsed(now, lapse) }
  })
    and (every lapse in now.reopened { has_ever_lapsed(was, lapse) })
    and every acceptance: LateAcceptance {
      is_new = accepts_late(replies, rank, was, acceptance)
      if now.late_acceptances.has(acceptance) {
        was.late_acceptances.has(acceptance) or is_new
      } else {
        not was.late_acceptances.has(acceptance)
          and (not is_new or now.has_withdrawn or now.declined.has(acceptance.course))
      }
    }
}

// Whether these replies have this acceptance, in time for an offer that lapsed in an earlier round.
pub spec fn accepts_late(
  replies: [Reply],
  rank: Int,
  was: Standing,
  acceptance: LateAcceptance,
) -> Bool {
  any reply in replies {
    reply.rank == rank
      and reply.answer is :accept(named) | :keep(named)
      and named == acceptance.course
      and (reply.answer is :keep(_)) == acceptance.wants_to_stay
      and is_in_time_for_a_lapse(was, named, reply.received)
  }
}

// Rule 12. A new course that a late-recorded acceptance covers needs no reply.
pub spec fn Turn.late_acceptance_counts(self) -> Bool {
  (if @comes_accepted() { @now.has_accepted() }) and if @comes_kept() { is_kept(@now) }
}

pub spec fn Turn.comes_accepted(self) -> Bool {
  @comes_kept() or (@new_course() is some(course) and is_accepted_late(@choices, @now, course))
}

pub spec fn Turn.comes_kept(self) -> Bool {
  @new_course() is some(course) and is_kept_late(@choices, @now, course)
}

// The course that the round ends by giving the applicant, if they didn't hold it before.
pub spec fn Turn.new_course(self) -> Text? {
  course = try @now.quota()?.course
  if @was.quota()?.course == course { none } else { course }
}

// Whether a late-recorded `accept` names this course or a lower choice, and still counts.
pub spec fn is_accepted_late(choices: [Text], standing: Standing, course: Text) -> Bool {
  any acceptance in standing.late_acceptances {
    not acceptance.wants_to_stay
      and choices.has(acceptance.course)
      and not standing.declined.has(acceptance.course)
      and (course == acceptance.course or listed_above(choices, course, acceptance.course))
  }
}

// Whether a late-recorded `keep` names this course, and still counts.
pub spec fn is_kept_late(choices: [Text], standing: Standing, course: Text) -> Bool {
  standing.late_acceptances.has(LateAcceptance { course, wants_to_stay: true })
    and choices.has(course)
    and not standing.declined.has(course)
}

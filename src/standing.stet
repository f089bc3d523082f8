// Where one applicant stands, and what their replies and their deadlines do to that.
import time { Date }
import ./intake { Applicant, Quota }

pub type Status =
  | pending(reply_by: Date)
  | accepted  // and willing to move up
  | kept      // accepted, and asked not to be moved

// An offer came to this course on this day, by being made or by moving up.
pub data Letter { course: Text, date: Date }

// `replaced` has the courses that the applicant moved up from. A reply about one of those may have
// crossed with the new letter, so accepting it accepts this offer.
pub data Offer {
  quota: Quota,
  status: Status,
  replaced: List<Text> = [],
  letters: List<Letter> = [],
}

// An offer that wasn't answered. It's remembered in case a reply turns out to have come in time.
pub data Lapse {
  course: Text,
  reply_by: Date,
  replaced: List<Text> = [],
  letters: List<Letter> = [],
}

// An `accept` or a `keep` of this course that came in time, but was recorded after the lapse.
pub data LateAcceptance { course: Text, wants_to_stay: Bool }

// What has come of letting an offer lapse, beyond closing its course.
pub type Silence =
  | dropped  // out of the season
  | excused  // never to be dropped, for answering a lapsed offer or declining a later one in time

// `reopened` has the lapses that were undone, since a second reply may have come in time too.
// Likewise an offer may be ended by a decline that wasn't in time, before one that was is recorded.
pub data Standing {
  offer: Offer? = none,
  declined: List<Text> = [],
  lapsed: List<Lapse> = [],
  has_withdrawn: Bool = false,
  reopened: List<Lapse> = [],
  late_acceptances: List<LateAcceptance> = [],
  silence: Silence? = none,
  declined_after_lapse: List<Offer> = [],
}

pub type Answer = accept(course: Text) | keep(course: Text) | decline(course: Text) | withdraw

pub type Outcome =
  | applied
  | recorded_late    // it came in time, but was only recorded after the offer had lapsed
  | back_in_line     // the same, and the round found that its sender wants the course
  | kept_after_move  // a `keep` that names a course which the offer has moved up from
  | already_kept     // an `accept` that can't undo an earlier `keep`
  | too_late
  | offer_closed
  | needs_withdrawal
  | had_withdrawn

pub fn Standing.quota(self) -> Quota? { @offer?.quota }

pub fn Standing.holds(self, quota: Quota) -> Bool { @offer is some(offer) and offer.quota == quota }

// Whether the applicant has one of this row's places, as its own holder or as a borrower.
pub fn Standing.counts_against(self, row: Quota) -> Bool {
  claim if @quota() is some(held) and held.course == row.course and row.lent_by is none {
    result == (held == row or held.lent_by == row.category)
  } else {
    not result
  }

  @offer is some(offer) and offer.quota.row() == row
}

pub fn Standing.has_accepted(self) -> Bool {
  @offer is some(offer) and offer.status is :accepted | :kept
}

pub fn Standing.is_dropped(self) -> Bool { @silence == :dropped }

pub fn Standing.is_excused(self) -> Bool { @silence == :excused }

// Whether the applicant has declined this course, or let an offer of it lapse.
pub fn Standing.has_closed(self, course: Str) -> Bool {
  @declined.has(course) or @lapsed.any(lapse => lapse.course == course)
}

// Applies a reply that was received on the given day.
pub fn Standing.answer(edit self, answer: Answer, received: Date) -> Outcome {
  // No reply gives anyone a place, or changes which place they hold.
  claim if @offer is some(offer) { (old self).holds(offer.quota) }

  // A withdrawal is the only reply that costs an accepted place.
  claim if (old self).has_accepted() and answer is not :withdraw { @has_accepted() }
  claim @has_withdrawn == (old @has_withdrawn or answer is :withdraw)

  // An offer is only lost by withdrawing, or by declining that very course.
  claim if old @offer is some(offer) and @offer is none {
    answer is :withdraw or (answer is :decline(course) and course == offer.quota.course)
  }

  // Accepting an open offer in time secures it.
  claim if old @offer is some(offer)
      and offer.status is :pending(reply_by)
      and received <= reply_by {
    if answer is :accept(course) | :keep(course) and course == offer.quota.course {
      @has_accepted() or @has_withdrawn or @declined.has(course)
    }
  }

  // The office follows up every other outcome, so this one has to be what the sender asked for.
  claim if result is :applied {
    match answer {
      :accept(_) => @offer?.status == :accepted
      :keep(course) => @offer?.status == :kept and @offer?.quota.course == course
      :decline(course) => @declined.has(course) and @offer?.quota.course != course
      :withdraw => @offer is none
    }
  }

  // An acceptance that came in time for a lapsed offer is remembered, even if it's not the first.
  claim every lapse: Lapse {
    if answer is :accept(course) | :keep(course)
        and ((old @lapsed).has(lapse) or (old @reopened).has(lapse))
        and lapse.was_open_for(course, received) {
      @has_withdrawn
        or @declined.has(course)
        or @late_acceptances.has(LateAcceptance { course, wants_to_stay: answer is :keep(_) })
    }
  }

  if @has_withdrawn { return :had_withdrawn }
  outcome: Outcome = match answer {
    :accept(course) => @accept(course, received, wants_to_stay: false)
    :keep(course) => @accept(course, received, wants_to_stay: true)
    :decline(course) => @decline(course)
    :withdraw => {
      @offer = none
      @has_withdrawn = true
      :applied
    }
  }

  if @any_lapse(lapse => lapse.was_answered_by(answer, received))
      or @declined_after_lapse.any(offer => offer.was_declined_by(answer, received)) {
    @silence = :excused
  }

  outcome
}

// Whether this is so of any offer that has lapsed, even if that has since been undone.
pub fn Standing.any_lapse(self, is_so: fn(Lapse) -> Bool) -> Bool {
  @lapsed.any(is_so) or @reopened.any(is_so)
}

fn Standing.accept(edit self, course: Str, received: Date, wants_to_stay: Bool) -> Outcome {
  was_in_time = @any_lapse(lapse => lapse.was_open_for(course, received))
  was_late = @any_lapse(lapse => lapse.answers_to(course) and received > lapse.reply_by)
  refusal: Outcome = if was_late and not was_in_time { :too_late } else { :offer_closed }
  if @declined.has(course) { return refusal }

  // A lapsed place may be someone else's by now, so we give back the turn and remember the reply.
  // Having accepted once, the applicant didn't have to answer a later offer of the course either.
  if was_in_time {
    @reopened += @lapsed.filter(lapse => lapse.is_undone_by(course, received))
    @lapsed.retain(lapse => not lapse.is_undone_by(course, received))
    @late_acceptances.push_unique(LateAcceptance { course, wants_to_stay })
  }

  if edit @offer is some(offer) and (offer.quota.course == course or offer.replaced.has(course)) {
    if offer.status is :pending(reply_by) and received > reply_by { return :too_late }
    if wants_to_stay {
      offer.status = :kept
      return if offer.quota.course == course { :applied } else { :kept_after_move }
    }

    if offer.status is :kept { return :already_kept }
    offer.status = :accepted
    return :applied
  }

  if was_in_time { :recorded_late } else { refusal }
}

fn Lapse.answers_to(self, course: Str) -> Bool { @course == course or @replaced.has(course) }

// Whether a reply that names this course was in time for the offer.
fn Lapse.was_open_for(self, course: Str, received: Date) -> Bool {
  @answers_to(course) and had_offered(@letters, course, received) and received <= @reply_by
}

fn had_offered(letters: [Letter], course: Str, day: Date) -> Bool {
  letters.any(letter => letter.course == course and letter.date <= day)
}

// Whether an acceptance undoes this lapse, given that it was in time for this offer or another.
fn Lapse.is_undone_by(self, accepted: Str, received: Date) -> Bool {
  @answers_to(accepted) and received <= @reply_by
}

// Whether this reply accepted or declined the offer in time. Declining a course that the offer had
// moved up from leaves it unanswered.
fn Lapse.was_answered_by(self, answer: Answer, received: Date) -> Bool {
  match answer {
    :accept(course) | :keep(course) => @was_open_for(course, received)
    :decline(course) => course == @course and @was_open_for(course, received)
    :withdraw => false
  }
}

// Whether this reply declined the offer in time.
fn Offer.was_declined_by(self, answer: Answer, received: Date) -> Bool {
  :decline(course) = answer else return false
  :pending(reply_by) = @status else return false
  course == @quota.course and had_offered(@letters, course, received) and received <= reply_by
}

fn Standing.decline(edit self, course: Str) -> Outcome {
  if @offer is some(offer) and offer.quota.course == course {
    if @has_accepted() { return :needs_withdrawal }
    if not (@lapsed.is_empty() and @reopened.is_empty()) { @declined_after_lapse.push(offer) }
    @offer = none
  }

  @declined.push_unique(course)
  :applied
}

// Ends an unanswered offer whose deadline has passed, and returns it.
pub fn Standing.lapse_if_overdue(edit self, today: Date) -> Lapse? {
  claim (result is not none)
    == (old @offer is some(offer) and offer.status is :pending(reply_by) and reply_by < today)
  claim if result is none { self == old self } else { @offer is none }
  claim @has_withdrawn == old @has_withdrawn

  offer = try @offer
  :pending(reply_by) = offer.status else return none
  if today <= reply_by { return none }

  lapse = Lapse {
    course: offer.quota.course,
    reply_by,
    replaced: offer.replaced,
    letters: offer.letters,
  }

  @lapsed.push(lapse)
  @offer = none
  lapse
}

// Drops an applicant who has let an offer lapse, and returns whether it did. It spares anyone who
// holds another offer, since an accepted place or an open offer can't be taken away.
pub fn Standing.drop_if_silent(edit self) -> Bool {
  if @lapsed.is_empty() or @offer is not none { return false }
  if @has_withdrawn or @is_dropped() or @is_excused() { return false }
  @silence = :dropped
  true
}

// Gives the applicant a place in this quota, instead of any that they hold.
pub fn Standing.move_to(edit self, quota: Quota, today: Date, reply_by: Date) {
  claim @holds(quota)

  // An acceptance moves with the student, so that no later deadline can cost them their place.
  claim @has_accepted() == (old self).has_accepted()

  letter = Letter { course: quota.course, date: today }
  edit offer = @offer else {
    @offer = Offer { quota, status: :pending(reply_by), letters: [letter] }
    return
  }

  if offer.quota.course != quota.course {
    offer.replaced.push(offer.quota.course)
    offer.letters.push(letter)
    if offer.status is :pending(promised) and promised < reply_by {
      offer.status = :pending(reply_by)
    }
  }

  offer.quota = quota
}

// The status in which a newly given course comes, if a late-recorded acceptance covers it.
pub fn Standing.late_status_for(self, applicant: Applicant, course: Str) -> Status? {
  counting = @late_acceptances.filter(
    it => applicant.choices.has(it.course) and not @declined.has(it.course)
  )
  if counting.any(it => it.wants_to_stay and it.course == course) { return :kept }

  preference = applicant.preference(course)
  if counting.any(it => not it.wants_to_stay and preference <= applicant.preference(it.course)) {
    return :accepted
  }

  none
}

// Call this just when a round has given the applicant a new course, since an offer that's already
// open still has to be answered.
pub fn Standing.honor_late_acceptances(edit self, applicant: Applicant) {
  course = @offer?.quota.course else return
  status = @late_status_for(applicant, course) else return
  if edit @offer is some(offer) { offer.status = status }
}

// Where one applicant stands, and what their replies and their deadlines do to that.
import time { Date }
import ./intake { Applicant, Quota }

pub type Status =
  | pending(reply_by: Date)
  | accepted  // and willing to move up
  | kept      // accepted, and asked not to be moved

// An offer came to this course on this day, by being made or by moving up.
pub data Letter { course: Text, date: Date }

// `letters` has each course that the offer has come to, and `replaced` has all of those but the
// last. The saved form needs both, since old records have no `letters` (see history.stet). So
// `replaced` says which courses a reply may name, and `letters` only says from what day.
pub data Offer {
  quota: Quota,
  status: Status,
  replaced: List<Text> = [],
  letters: List<Letter> = [],
}

// An offer that lapsed or was declined. It's remembered in case a reply turns out to have come in
// time, which is always judged on this shape.
pub data EndedOffer {
  course: Text,
  reply_by: Date,
  replaced: List<Text> = [],
  letters: List<Letter> = [],
}

pub fn Offer.ended(self, reply_by: Date) -> EndedOffer {
  EndedOffer { course: @quota.course, reply_by, replaced: @replaced, letters: @letters }
}

// Whether a reply that names a course is about an offer. It may name one that the offer has moved
// up from, since it may have crossed with the new letter.
fn is_about(named: Str, course: Str, replaced: [Text]) -> Bool {
  named == course or replaced.has(named)
}

fn Offer.answers_to(self, named: Str) -> Bool { is_about(named, @quota.course, @replaced) }

fn EndedOffer.answers_to(self, named: Str) -> Bool { is_about(named, @course, @replaced) }

// Whether a reply was in time: from the day that the offer came to the course that it names, until
// the deadline.
fn EndedOffer.was_open_for(self, named: Str, received: Date) -> Bool {
  @answers_to(named)
    and @letters.any(letter => letter.course == named and letter.date <= received)
    and received <= @reply_by
}

// Declining a course that the offer had moved up from leaves it unanswered.
fn EndedOffer.was_declined_in_time(self, named: Str, received: Date) -> Bool {
  named == @course and @was_open_for(named, received)
}

// An `accept` or a `keep` of this course that came in time, but was recorded after the lapse.
pub data LateAcceptance { course: Text, wants_to_stay: Bool }

// What has come of letting an offer lapse, beyond closing its course.
pub type Silence =
  | dropped  // out of the season
  | excused  // never to be dropped, for answering a lapsed offer or declining a later one in time

// `reopened` has the lapses that were undone, since a second reply may have come in time too.
// Likewise an offer may be ended by a decline that wasn't in time, before one that was is recorded,
// so `declined_after_lapse` keeps it. The saved form has those as whole Offers, quota and all, and
// `Offer.ended` gives them the shape of the rest.
pub data Standing {
  offer: Offer? = none,
  declined: List<Text> = [],
  lapsed: List<EndedOffer> = [],
  has_withdrawn: Bool = false,
  reopened: List<EndedOffer> = [],
  late_acceptances: List<LateAcceptance> = [],
  silence: Silence? = none,
  declined_after_lapse: List<Offer> = [],
}

pub type Answer = accept(course: Text) | keep(course: Text) | decline(course: Text) | withdraw

pub type Outcome =
  | applied
  | recorded_late    // it came in time, but was only recorded after the offer had lapsed
  | back_in_line     // the same, and the round found that its sender wants the course
  | kept_after_move  // a `keep` that names a course which the offer has moved up from
  | already_kept     // an `accept` that can't undo an earlier `keep`
  | too_late
  | offer_closed
  | needs_withdrawal
  | had_withdrawn

pub fn Standing.quota(self) -> Quota? { @offer?.quota }

pub fn Standing.holds(self, quota: Quota) -> Bool { @offer is some(offer) and offer.quota == quota }

// Whether the applicant has one of this row's places, as its own holder or as a borrower.
pub fn Standing.counts_against(self, row: Quota) -> Bool {
  claim if @quota() is some(held) and held.course == row.course and row.lent_by is none {
    result == (held == row or held.lent_by == row.category)
  } else {
    not result
  }

  @offer is some(offer) and offer.quota.row() == row
}

pub fn Standing.has_accepted(self) -> Bool {
  @offer is some(offer) and offer.status is :accepted | :kept
}

pub fn Standing.is_dropped(self) -> Bool { @silence == :dropped }

pub fn Standing.is_excused(self) -> Bool { @silence == :excused }

// Whether the applicant has declined this course, or let an offer of it lapse.
pub fn Standing.has_closed(self, course: Str) -> Bool {
  @declined.has(course) or @lapsed.any(lapse => lapse.course == course)
}

// Whether the applicant is out of the season, has closed this course, or has kept another.
pub fn Standing.rules_out(self, course: Str) -> Bool {
  if @has_withdrawn or @is_dropped() or @has_closed(course) { return true }
  @offer is some(offer) and offer.status is :kept and offer.quota.course != course
}

// Applies a reply that was received on the given day.
pub fn Standing.answer(edit self, answer: Answer, received: Date) -> Outcome {
  // No reply gives anyone a place, or changes which place they hold.
  claim if @offer is some(offer) { (old self).holds(offer.quota) }

  // A withdrawal is the only reply that costs an accepted place.
  claim if (old self).has_accepted() and answer is not :withdraw { @has_accepted() }
  claim @has_withdrawn == (old @has_withdrawn or answer is :withdraw)

  // An offer is only lost by withdrawing, or by declining that very course.
  claim if old @offer is some(offer) and @offer is none {
    answer is :withdraw or (answer is :decline(course) and course == offer.quota.course)
  }

  // Accepting an open offer in time secures it.
  claim if old @offer is some(offer)
      and offer.status is :pending(reply_by)
      and received <= reply_by {
    if answer is :accept(course) | :keep(course) and course == offer.quota.course {
      @has_accepted() or @has_withdrawn or @declined.has(course)
    }
  }

  // The office follows up every other outcome, so this one has to be what the sender asked for.
  claim if result is :applied {
    match answer {
      :accept(_) => @offer?.status == :accepted
      :keep(course) => @offer?.status == :kept and @offer?.quota.course == course
      :decline(course) => @declined.has(course) and @offer?.quota.course != course
      :withdraw => @offer is none
    }
  }

  // An acceptance that came in time for a lapsed offer is remembered, even if it's not the first.
  claim every lapse: EndedOffer {
    if answer is :accept(course) | :keep(course)
        and ((old @lapsed).has(lapse) or (old @reopened).has(lapse))
        and lapse.was_open_for(course, received) {
      @has_withdrawn
        or @declined.has(course)
        or @late_acceptances.has(LateAcceptance { course, wants_to_stay: answer is :keep(_) })
    }
  }

  if @has_withdrawn { return :had_withdrawn }
  outcome: Outcome = match answer {
    :accept(course) => @accept(course, received, wants_to_stay: false)
    :keep(course) => @accept(course, received, wants_to_stay: true)
    :decline(course) => @decline(course)
    :withdraw => {
      @offer = none
      @has_withdrawn = true
      :applied
    }
  }

  if @is_excused_by(answer, received) { @silence = :excused }
  outcome
}

// Rules 18 and 21.
fn Standing.is_excused_by(self, answer: Answer, received: Date) -> Bool {
  match answer {
    :accept(course) | :keep(course) => @is_in_time_for_a_lapse(course, received)
    :decline(course) => @any_lapse(lapse => lapse.was_declined_in_time(course, received))
      or @declined_after_lapse.any(
        offer => offer.status is :pending(reply_by)
          and offer.ended(reply_by).was_declined_in_time(course, received)
      )
    :withdraw => false
  }
}

// Whether this is so of any offer that has lapsed, even if that has since been undone.
pub fn Standing.any_lapse(self, is_so: fn(EndedOffer) -> Bool) -> Bool {
  @lapsed.any(is_so) or @reopened.any(is_so)
}

fn Standing.is_in_time_for_a_lapse(self, course: Str, received: Date) -> Bool {
  @any_lapse(lapse => lapse.was_open_for(course, received))
}

fn Standing.accept(edit self, course: Str, received: Date, wants_to_stay: Bool) -> Outcome {
  if @declined.has(course) { return @refusal(course, received) }

  // A lapsed place may be someone else's by now, so we give back the turn and remember the reply.
  was_in_time = @is_in_time_for_a_lapse(course, received)
  if was_in_time {
    @undo_lapses(course, received)
    @late_acceptances.push_unique(LateAcceptance { course, wants_to_stay })
  }

  if edit @offer is some(offer) and offer.answers_to(course) {
    return offer.accept(course, received, wants_to_stay)
  }

  if was_in_time { :recorded_late } else { @refusal(course, received) }
}

// Why an acceptance counts for nothing.
fn Standing.refusal(self, course: Str, received: Date) -> Outcome {
  was_late = @any_lapse(lapse => lapse.answers_to(course) and received > lapse.reply_by)
  if was_late and not @is_in_time_for_a_lapse(course, received) { :too_late } else { :offer_closed }
}

// Undoes the lapse that an acceptance was in time for, and any later one of its course. Having
// accepted once, the applicant didn't have to answer those offers.
fn Standing.undo_lapses(edit self, accepted: Str, received: Date) {
  @reopened += @lapsed.filter(lapse => lapse.is_undone_by(accepted, received))
  @lapsed.retain(lapse => not lapse.is_undone_by(accepted, received))
}

fn EndedOffer.is_undone_by(self, accepted: Str, received: Date) -> Bool {
  @answers_to(accepted) and received <= @reply_by
}

// Accepts an offer that still stands. Only its deadline matters, and not the day that it was made.
fn Offer.accept(edit self, named: Str, received: Date, wants_to_stay: Bool) -> Outcome {
  if @status is :pending(reply_by) and received > reply_by { return :too_late }
  if wants_to_stay {
    @status = :kept
    return if named == @quota.course { :applied } else { :kept_after_move }
  }

  if @status is :kept { return :already_kept }
  @status = :accepted
  :applied
}

fn Standing.decline(edit self, course: Str) -> Outcome {
  if @offer is some(offer) and offer.quota.course == course {
    if @has_accepted() { return :needs_withdrawal }
    if not (@lapsed.is_empty() and @reopened.is_empty()) { @declined_after_lapse.push(offer) }
    @offer = none
  }

  @declined.push_unique(course)
  :applied
}

// Ends an unanswered offer whose deadline has passed, and returns it.
pub fn Standing.lapse_if_overdue(edit self, today: Date) -> EndedOffer? {
  claim (result is not none)
    == (old @offer is some(offer) and offer.status is :pending(reply_by) and reply_by < today)
  claim if result is none { self == old self } else { @offer is none }
  claim @has_withdrawn == old @has_withdrawn

  offer = try @offer
  :pending(reply_by) = offer.status else return none
  if today <= reply_by { return none }

  lapse = offer.ended(reply_by)
  @lapsed.push(lapse)
  @offer = none
  lapse
}

// Drops an applicant who has let an offer lapse, and returns whether it did. It spares anyone who
// holds another offer, since an accepted place or an open offer can't be taken away.
pub fn Standing.drop_if_silent(edit self) -> Bool {
  if @lapsed.is_empty() or @offer is not none { return false }
  if @has_withdrawn or @is_dropped() or @is_excused() { return false }
  @silence = :dropped
  true
}

// Gives the applicant a place in this quota, instead of any that they hold.
pub fn Standing.move_to(edit self, quota: Quota, today: Date, reply_by: Date) {
  claim @holds(quota)

  // An acceptance moves with the student, so that no later deadline can cost them their place.
  claim @has_accepted() == (old self).has_accepted()

  letter = Letter { course: quota.course, date: today }
  edit offer = @offer else {
    @offer = Offer { quota, status: :pending(reply_by), letters: [letter] }
    return
  }

  if offer.quota.course != quota.course {
    offer.replaced.push(offer.quota.course)
    offer.letters.push(letter)
    if offer.status is :pending(promised) and promised < reply_by {
      offer.status = :pending(reply_by)
    }
  }

  offer.quota = quota
}

// The status in which a newly given course comes, if a late-recorded acceptance covers it.
pub fn Standing.late_status_for(self, applicant: Applicant, course: Str) -> Status? {
  counting = @late_acceptances.filter(
    it => applicant.choices.has(it.course) and not @declined.has(it.course)
  )
  if counting.any(it => it.wants_to_stay and it.course == course) { return :kept }

  preference = applicant.preference(course)
  if counting.any(it => not it.wants_to_stay and preference <= applicant.preference(it.course)) {
    return :accepted
  }

  none
}

// Call this just when a round has given the applicant a new course, since an offer that's already
// open still has to be answered.
pub fn Standing.honor_late_acceptances(edit self, applicant: Applicant) {
  course = @offer?.quota.course else return
  status = @late_status_for(applicant, course) else return
  if edit @offer is some(offer) { offer.status = status }
}

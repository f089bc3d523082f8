// Repairs the standings in an old record, from the events of its rounds. Standings have gained
// fields over time, but the events have always had enough to work those out.
//
// A record doesn't say which release saved it, and once it's read, a field that it lacked looks
// just like an empty one. So every record is replayed. Each repair below says which records need
// it, and finds nothing to add if this release has played the whole season.
import time { Date }
import ./record { Record, Round }
import ./round { Change }
import ./standing { EndedOffer, Letter, Offer, Standing }

pub fn catch_up(edit record: Record) {
  claim record.rounds == old record.rounds
  claim every id: Text {
    takes_nothing_away((old record).standing_of(id), record.standing_of(id))
  }

  for id, replayed in replay(record.rounds) {
    if edit record.standings.get(id) is some(saved) { repair(edit saved, replayed) }
  }
}

// Returns each applicant's standing, by id, as if their replies had been read by today's rules. The
// offers and lapses are those that really happened.
fn replay(rounds: [Round]) -> Map<Text, Standing> {
  var standings = Map<Text, Standing>()
  for round in rounds {
    for event in round.events {
      edit standing = standings.get_or_insert(event.applicant, Standing {})
      replay_change(edit standing, event.change, round.date)
    }
  }

  standings
}

fn replay_change(edit standing: Standing, change: Change, today: Date) {
  match change {
    // The offer in an old event has no letters, so they're dated by the rounds.
    :offered(offer) | :moved_up(_, offer) => {
      earlier = standing.offer?.letters else []
      letter = Letter { course: offer.quota.course, date: today }
      standing.offer = Offer { ..offer, letters: earlier + [letter] }
    }
    :lapsed(_, reply_by) => {
      offer = standing.offer.take() else return
      standing.lapsed.push(offer.ended(reply_by))
    }
    :replied(answer, received, outcome) => {
      _ = standing.answer(answer, received)

      // Before offers had `letters`, a reply could count for one that hadn't yet been made. A turn
      // that was given back that way stands, so it has to excuse too.
      if outcome is :back_in_line { standing.silence = :excused }
    }
    :changed_category(_) | :dropped => {}
  }
}

fn repair(edit saved: Standing, replayed: Standing) {
  claim takes_nothing_away(old saved, saved)

  lapses = replayed.lapsed + replayed.reopened
  restore_letters(edit saved, replayed.offer, lapses)
  restore_undone_lapses(edit saved, lapses)
  restore_declined_offers(edit saved, replayed)
  restore_excuse(edit saved, replayed)
}

// For a record from before offers had `letters`, without which no reply is in time for a lapse.
fn restore_letters(edit saved: Standing, replayed: Offer?, lapses: [EndedOffer]) {
  if edit saved.offer is some(offer) and offer.letters.is_empty() {
    offer.letters = replayed?.letters else []
  }

  for lapse in lapses {
    add_letters(edit saved.lapsed, lapse)
    add_letters(edit saved.reopened, lapse)
  }
}

fn add_letters(edit saved: List<EndedOffer>, replayed: EndedOffer) {
  for edit lapse in saved {
    if is_same_lapse(lapse, replayed) and lapse.letters.is_empty() {
      lapse.letters = replayed.letters
    }
  }
}

// Each offer that follows a lapse is due later, so a deadline picks out one of a student's lapses.
fn is_same_lapse(one: EndedOffer, other: EndedOffer) -> Bool { one.reply_by == other.reply_by }

// For a record in which a lapse was undone before there was `reopened`, and so was forgotten.
fn restore_undone_lapses(edit saved: Standing, lapses: [EndedOffer]) {
  for lapse in lapses {
    if not saved.any_lapse(it => is_same_lapse(it, lapse)) { saved.reopened.push(lapse) }
  }
}

// For a record from before `declined_after_lapse`.
fn restore_declined_offers(edit saved: Standing, replayed: Standing) {
  if saved.declined_after_lapse.is_empty() {
    saved.declined_after_lapse = replayed.declined_after_lapse
  }
}

// For a record from before `silence`, which excused nobody, or from before `declined_after_lapse`,
// which may have dropped someone whom rule 21 excuses. This cancels such a drop.
fn restore_excuse(edit saved: Standing, replayed: Standing) {
  if replayed.is_excused() { saved.silence = :excused }
}

// Whether the applicant still has the same offer, the same courses open and the same acceptances,
// and hasn't been dropped or lost an excuse.
spec fn takes_nothing_away(was: Standing, now: Standing) -> Bool {
  now.quota() == was.quota()
    and now.offer?.status == was.offer?.status
    and now.offer?.replaced == was.offer?.replaced
    and now.declined == was.declined
    and are_the_same_offers(was.lapsed, now.lapsed)
    and now.has_withdrawn == was.has_withdrawn
    and are_the_same_offers(was.reopened, now.reopened.first_items(was.reopened.size))
    and now.late_acceptances == was.late_acceptances
    and (now.silence == was.silence or now.is_excused())
}

spec fn are_the_same_offers(was: [EndedOffer], now: [EndedOffer]) -> Bool {
  now.size == was.size
    and every at, lapse in was { now[at] == EndedOffer { ..lapse, letters: now[at].letters } }
}

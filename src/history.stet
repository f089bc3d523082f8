// Works out from a record's rounds what earlier releases left out of its standings.
import ./record { Round }
import ./standing { EndedOffer, Letter, Offer, Standing }

// Returns each applicant's standing, by id, as if their replies had been read by today's rules. The
// offers and lapses are those that really happened.
pub fn replay(rounds: [Round]) -> Map<Text, Standing> {
  var standings = Map<Text, Standing>()
  for round in rounds {
    for event in round.events {
      edit standing = standings.get_or_insert(event.applicant, Standing {})
      match event.change {
        :offered(offer) | :moved_up(_, offer) => {
          earlier = standing.offer?.letters else []
          letter = Letter { course: offer.quota.course, date: round.date }
          standing.offer = Offer { ..offer, letters: earlier + [letter] }
        }
        :lapsed(_, reply_by) => {
          offer = standing.offer.take() else continue
          standing.lapsed.push(offer.ended(reply_by))
        }
        :replied(answer, received, outcome) => {
          _ = standing.answer(answer, received)

          // A turn that a saved round gave back stands, even if the reply wouldn't count today.
          if outcome is :back_in_line { standing.silence = :excused }
        }
        :changed_category(_) | :dropped => {}
      }
    }
  }

  standings
}

// Whether the applicant still has the same offer, the same courses open and the same acceptances,
// and hasn't been dropped or lost an excuse.
pub spec fn takes_nothing_away(was: Standing, now: Standing) -> Bool {
  now.quota() == was.quota()
    and now.offer?.status == was.offer?.status
    and now.offer?.replaced == was.offer?.replaced
    and now.declined == was.declined
    and are_the_same_offers(was.lapsed, now.lapsed)
    and now.has_withdrawn == was.has_withdrawn
    and are_the_same_offers(was.reopened, now.reopened.first_items(was.reopened.size))
    and now.late_acceptances == was.late_acceptances
    and (now.silence == was.silence or now.is_excused())
}

spec fn are_the_same_offers(was: [EndedOffer], now: [EndedOffer]) -> Bool {
  now.size == was.size
    and every at, lapse in was { now[at] == EndedOffer { ..lapse, letters: now[at].letters } }
}

// Adds to a saved standing what it lacks, from the same applicant's replayed one.
pub fn catch_up(edit saved: Standing, past: Standing) {
  claim takes_nothing_away(old saved, saved)

  if edit saved.offer is some(offer) and offer.letters.is_empty() {
    offer.letters = past.offer?.letters else []
  }

  // Each offer that follows a lapse is due later, so a deadline picks out a lapse.
  for lapse in past.lapsed + past.reopened {
    add_letters(edit saved.lapsed, lapse)
    add_letters(edit saved.reopened, lapse)

    // The first releases forgot a lapse when they undid it.
    if not saved.any_lapse(it => it.reply_by == lapse.reply_by) { saved.reopened.push(lapse) }
  }

  if saved.declined_after_lapse.is_empty() {
    saved.declined_after_lapse = past.declined_after_lapse
  }

  if past.is_excused() { saved.silence = :excused }
}

fn add_letters(edit lapses: List<EndedOffer>, past: EndedOffer) {
  for edit lapse in lapses {
    if lapse.reply_by == past.reply_by and lapse.letters.is_empty() { lapse.letters = past.letters }
  }
}

// The rules in NOTES.md, worded for the prover. None of this runs. `was` and `now` are standings
// before and after a round, and `rank` picks one applicant's replies out of that round's.
//
// `Turn.is_right` lists the rules that are about one applicant, and rules/places.stet has those
// about all of them together. In each part, a rule is followed by the terms that it brings in.
import time { Date }
import ./intake { Intake, Quota }
import ./round { Dates, Event, Reply }
import ./standing { EndedOffer, LateAcceptance, Letter, Offer, Standing }
import ./vacancies { places_in, wants }

part rules/offers, rules/late_replies, rules/drops, rules/places

// What a round does to one applicant.
pub spec data Turn {
  choices: List<Text>,
  replies: List<Reply>,
  rank: Int,
  dates: Dates,
  drop_silent: Bool,
  was: Standing,
  now: Standing,
}

// Every rule that's about one applicant.
pub spec fn Turn.is_right(self) -> Bool {
  // See rules/offers.stet.
  @accepted_place_is_safe()
    and @acceptance_is_real()
    and @kept_place_stays()
    and @open_offer_is_safe()
    and @deadline_is_fair()
    and @letters_are_dated()
    and @withdrawal_is_final()
    and @refused_place_is_freed()
    and @declines_are_remembered()
    // See rules/late_replies.stet.
    and @lapses_are_remembered()
    and @timely_acceptance_keeps_the_turn()
    and @late_acceptances_are_remembered()
    and @late_acceptance_counts()
    // See rules/drops.stet.
    and @just_the_silent_are_dropped()
    and @dropped_get_no_offer()
    and @timely_reply_excuses()
    and @declined_offers_are_remembered()
    and @timely_decline_is_safe()
    // See `is_consistent`, below.
    and if is_consistent(@was) { is_consistent(@now) }
}

// Whether the applicant holds no place that they've given up, and none while dropped. That's so
// before the first round, and stays so. Only a record that was edited by hand could say otherwise.
pub spec fn is_consistent(standing: Standing) -> Bool {
  if standing.offer is some(offer) {
    not standing.has_withdrawn
      and not standing.is_dropped()
      and not standing.has_closed(offer.quota.course)
  }
}

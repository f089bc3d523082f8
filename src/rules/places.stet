// Who gets the places. These rules are about all the standings together, in order of rank.
part of rules

// Rule 2. A row's own holders and its borrowers together never exceed its places.
pub spec fn is_within_places(intake: Intake, now: [Standing]) -> Bool {
  every row: Quota {
    now.count(it => it.counts_against(row)) <= places_in(intake, row)
  }
}

// Whether the office has cut a row's places below the offers that still stand.
pub spec fn is_cut_too_far(
  intake: Intake,
  was: [Standing],
  replies: [Reply],
  today: Date,
  row: Quota,
) -> Bool {
  offers = range_list(0, was.size)
    .count(rank => was[rank].counts_against(row) and still_stands(replies, rank, was[rank], today))
  offers > places_in(intake, row)
}

// Rule 3. Nobody is given a place that someone ranked above them still wants.
pub spec fn nobody_is_passed_over(intake: Intake, was: [Standing], now: [Standing]) -> Bool {
  require was.size == intake.applicants.size, now.size == was.size

  every rank, standing in now {
    if standing.offer is some(offer) and not was[rank].holds(offer.quota) {
      every better in 0..rank {
        not wants(intake, intake.applicants[better], now[better], offer.quota)
      }
    }
  }
}

// Rule 4. Every new place is one that its holder chose and is eligible for.
pub spec fn new_holders_are_eligible(intake: Intake, was: [Standing], now: [Standing]) -> Bool {
  require was.size == intake.applicants.size, now.size == was.size

  every rank, standing in now {
    if standing.offer is some(offer) and not was[rank].holds(offer.quota) {
      intake.applicants[rank].choices.has(offer.quota.course)
        and intake.is_eligible(intake.applicants[rank], offer.quota)
        and not standing.has_withdrawn
        and not standing.has_closed(offer.quota.course)
    }
  }
}

// Rule 5. No place that someone wants is left empty, if its row has it or may lend it today.
pub spec fn wanted_places_are_full(intake: Intake, now: [Standing], today: Date) -> Bool {
  require now.size == intake.applicants.size

  every quota: Quota {
    every rank, standing in now {
      if intake.is_open(quota, today) and wants(intake, intake.applicants[rank], standing, quota) {
        now.count(it => it.counts_against(quota.row())) == places_in(intake, quota.row())
      }
    }
  }
}

// Rule 14. A new loan is one that its row may make today, and nobody still wants the place in a
// category that has an earlier call on it.
pub spec fn loans_follow_their_rows(
  intake: Intake,
  was: [Standing],
  now: [Standing],
  today: Date,
) -> Bool {
  require was.size == intake.applicants.size, now.size == was.size

  every rank, standing in now {
    if standing.offer is some(offer) and not was[rank].holds(offer.quota) {
      intake.is_open(offer.quota, today) and every earlier: Quota {
        if intake.has_earlier_call(earlier, offer.quota) {
          every other in 0..now.size {
            not wants(intake, intake.applicants[other], now[other], earlier)
          }
        }
      }
    }
  }
}

// The harm that lending mustn't do. However low I rank, if the round leaves me wanting a place
// that's reserved for my category, then whoever it newly gave one of those places to is in my
// category too.
pub spec fn members_lose_nothing(intake: Intake, was: [Standing], now: [Standing]) -> Bool {
  require was.size == intake.applicants.size, now.size == was.size

  every row, _ in intake.places {
    every member, applicant in intake.applicants {
      if wants(intake, applicant, now[member], row) {
        every rank, standing in now {
          if standing.counts_against(row) and standing.quota() != was[rank].quota() {
            standing.holds(row) and intake.applicants[rank].belongs_to(row.category)
          }
        }
      }
    }
  }
}

// Nobody exchanges an ordinary place for a borrowed one in the same course.
pub spec fn no_holder_turns_borrower(was: [Standing], now: [Standing]) -> Bool {
  require now.size == was.size

  every rank, standing in now {
    if standing.quota() is some(after) and was[rank].quota() is some(before) {
      if after.course == before.course and after.is_loan() { before.is_loan() }
    }
  }
}

// Toward rule 7. Letters are written from the events, which announce each offer of a new course,
// and nothing else.
pub spec fn offers_are_announced(
  intake: Intake,
  was: [Standing],
  now: [Standing],
  events: [Event],
) -> Bool {
  require was.size == intake.applicants.size, now.size == was.size

  none_is_missing = every rank, standing in now {
    if standing.offer is some(offer) and was[rank].quota()?.course != offer.quota.course {
      any event in events {
        event.applicant == intake.applicants[rank].id and announced(event) == offer
      }
    }
  }

  none_is_missing and every event in events {
    if announced(event) is some(offer) {
      any rank, standing in now {
        event.applicant == intake.applicants[rank].id
          and standing.offer == offer
          and was[rank].quota()?.course != offer.quota.course
      }
    }
  }
}

// The offer that an event's letter is about, if it gets one.
pub spec fn announced(event: Event) -> Offer? {
  if event.change is :offered(offer) | :moved_up(_, offer) { offer } else { none }
}

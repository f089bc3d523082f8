// Fills vacant places, and follows the chain of vacancies that moving people up leaves behind.
// Someone is in line for a quota just if they want it, both here and in all that the office reads.
import time { Date }
import ./intake { Applicant, Intake, Quota, open_category }
import ./standing { Standing }

// Whether an applicant is eligible for a place in this quota, and still wants it. It has two halves
// because, while a round fills its places, only the second can change.
pub fn wants(intake: Intake, applicant: Applicant, standing: Standing, quota: Quota) -> Bool {
  // Someone who is eligible wants each choice that they haven't closed, unless they've withdrawn,
  // been dropped, asked to stay where they are, or hold a place that they ranked as high.
  claim every at, course in applicant.choices {
    if course == quota.course
        and intake.is_eligible(applicant, quota)
        and not standing.has_withdrawn
        and not standing.is_dropped()
        and not standing.declined.has(course)
        and standing.lapsed.all(lapse => lapse.course != course)
        and not (standing.offer is some(offer)
          and (offer.status is :kept or applicant.choices[..at + 1].has(offer.quota.course))) {
      result
    }
  }

  // Every line is of those who want its quota, so the dropped count in none.
  claim if standing.is_dropped() { not result }

  // A holder wants their own course in another category just if that one is filled earlier.
  claim if standing.offer is some(offer)
      and offer.quota.course == quota.course
      and applicant.choices.has(quota.course)
      and intake.is_eligible(applicant, quota)
      and not standing.has_withdrawn
      and not standing.is_dropped()
      and not standing.has_closed(quota.course) {
    every at, listed in intake.places.keys() {
      if listed == quota {
        result == not intake.places.keys()[..at + 1].has(offer.quota)
      }
    }
  }

  // A borrower wants a loan in their own course just if it's from an earlier row, or is listed
  // earlier by the same row. The holder of an ordinary place never does.
  claim if standing.offer is some(offer)
      and offer.quota.course == quota.course
      and quota.is_loan()
      and may_be_given(intake, applicant, standing, quota) {
    if not offer.quota.is_loan() {
      not result
    } else if offer.quota.lent_by == quota.lent_by {
      result == intake.has_earlier_call(quota, offer.quota)
    } else {
      every at, lender in intake.places.keys() {
        if lender == quota.row() {
          result == not intake.places.keys()[..at].has(offer.quota.row())
        }
      }
    }
  }

  may_be_given(intake, applicant, standing, quota)
    and would_move(intake, applicant, standing.quota(), quota)
}

// Whether they chose the course, haven't ruled it out and are eligible.
fn may_be_given(intake: Intake, applicant: Applicant, standing: Standing, quota: Quota) -> Bool {
  not standing.rules_out(quota.course)
    and applicant.choices.has(quota.course)
    and intake.is_eligible(applicant, quota)
}

// Whether the quota is better than what they hold.
fn would_move(intake: Intake, applicant: Applicant, held: Quota?, quota: Quota) -> Bool {
  from = held else return true
  intake.is_move_up(applicant, from, quota)
}

// A row has more standing offers than places, which means that the office has cut its places.
pub data Overfull { row: Quota }

pub spec fn places_in(intake: Intake, quota: Quota) -> Int { intake.places.get(quota) else 0 }

// Returns the quota in which each applicant holds a place.
pub fn held_places(standings: [Standing]) -> List<Quota?> {
  standings.map(standing => standing.quota())
}

// How many of a row's places are taken, by its own holders and its borrowers together.
spec fn taken(held: [Quota?], row: Quota) -> Int {
  held.count(it => it is some(quota) and quota.row() == row)
}

pub fn vacant_places(intake: Intake, held: [Quota?]) -> Map<Quota, Size> {
  claim if succeeds {
    every quota: Quota { result.has(quota) == intake.places.has(quota) }
  }

  claim if succeeds {
    every row: Quota {
      (result.get(row) else 0) + taken(held, row) == places_in(intake, row)
    }
  }

  claim if fails Overfull { row } { taken(held, row) > places_in(intake, row) }

  var vacant = copy intake.places
  for place in held {
    row = (place else continue).row()
    edit left = vacant.get(row) else fail Overfull { row }
    if left == 0 { fail Overfull { row } }
    left -= 1
  }

  vacant
}

// Leaves out loans, since whoever wants one also wants the row of its own category.
pub fn wanted_quotas(intake: Intake, applicant: Applicant, standing: Standing) -> List<Quota> {
  claim every quota: Quota {
    result.has(quota) == (not quota.is_loan() and wants(intake, applicant, standing, quota))
  }

  var wanted = List<Quota>()
  for at, course in applicant.choices {
    invariant every quota: Quota {
      wanted.has(quota)
        == (not quota.is_loan()
          and applicant.choices[..at].has(quota.course)
          and applicant.belongs_to(quota.category))
    }

    wanted.push(Quota { course, category: open_category })
    for category in applicant.categories { wanted.push(Quota { course, category }) }
  }

  wanted.filter(quota => wants(intake, applicant, standing, quota))
}

spec fn is_best_last(ranks: [Size]) -> Bool {
  every later in 0..ranks.size {
    every earlier in 0..later { ranks[later] <= ranks[earlier] }
  }
}

// Returns the ranks of those who want each row, with the best last.
pub fn waiting_for_rows(intake: Intake, standings: [Standing]) -> Map<Quota, List<Size>> {
  require standings.size == intake.applicants.size
  claim every quota: Quota { result.has(quota) == intake.places.has(quota) }
  claim every _, ranks in result { is_best_last(ranks) }
  claim every quota, ranks in result {
    every rank in ranks {
      rank < standings.size and wants(intake, intake.applicants[rank], standings[rank], quota)
    }
  }

  claim every quota, ranks in result {
    every rank in 0..standings.size {
      if wants(intake, intake.applicants[rank], standings[rank], quota) { ranks.has(rank) }
    }
  }

  var lists = Map<Quota, List<Size>>()
  for quota, _ in intake.places { lists[quota] = [] }
  for rank in reverse 0..standings.size {
    wanted = wanted_quotas(intake, intake.applicants[rank], standings[rank])
    for done, next in wanted {
      invariant every quota: Quota { lists.has(quota) == intake.places.has(quota) }
      invariant every _, ranks in lists { is_best_last(ranks) }
      invariant every quota, ranks in lists {
        every other in ranks {
          rank <= other < standings.size
            and wants(intake, intake.applicants[other], standings[other], quota)
        }
      }

      invariant every quota, ranks in lists {
        every other in rank + 1..standings.size {
          if wants(intake, intake.applicants[other], standings[other], quota) { ranks.has(other) }
        }
      }

      invariant every quota, ranks in lists {
        if wanted[..done].has(quota) { ranks.has(rank) }
      }

      lists[next].push(rank)
    }
  }

  lists
}

// Returns the ranks of those who want each row, and each loan that may be made today, with the best
// last.
pub fn waiting_lists(intake: Intake, standings: [Standing], today: Date) -> Map<Quota, List<Size>> {
  require standings.size == intake.applicants.size
  claim every quota: Quota { result.has(quota) == intake.is_open(quota, today) }
  claim every quota, ranks in result { is_line_for(intake, standings, quota, ranks) }

  var lists = waiting_for_rows(intake, standings)
  loans = intake.places.keys().flat_map(row => intake.loans_from(row, today))
  prove every quota: Quota {
    loans.has(quota) == (quota.is_loan() and intake.is_open(quota, today))
  }

  for done, loan in loans {
    invariant every quota: Quota {
      lists.has(quota) == (intake.places.has(quota) or loans[..done].has(quota))
    }

    invariant every quota, ranks in lists { is_line_for(intake, standings, quota, ranks) }

    lists[loan] = waiting_for_loan(intake, standings, loan, lists[loan.ordinary()])
  }

  lists
}

// Whoever wants a loan also wants the row of its own category, so only that row's list is searched.
fn waiting_for_loan(
  intake: Intake,
  standings: [Standing],
  loan: Quota,
  for_row: [Size],
) -> List<Size> {
  proved require standings.size == intake.applicants.size,
    loan.is_loan(),
    intake.places.has(loan.ordinary())
  proved require is_line_for(intake, standings, loan.ordinary(), for_row)
  claim is_line_for(intake, standings, loan, result)

  for_row.filter(rank => wants(intake, intake.applicants[rank], standings[rank], loan))
}

// Whether these are the ranks of just those who want this quota, with the best last.
spec fn is_line_for(intake: Intake, standings: [Standing], quota: Quota, ranks: [Size]) -> Bool {
  require standings.size == intake.applicants.size

  is_best_last(ranks)
    and (every rank in ranks {
      rank < standings.size and wants(intake, intake.applicants[rank], standings[rank], quota)
    })
    and every rank in 0..standings.size {
      if wants(intake, intake.applicants[rank], standings[rank], quota) { ranks.has(rank) }
    }
}

// The list that a row's next vacancy goes to: its own, or else the first of its loans' that has
// anyone left on it.
fn first_with_a_line(
  intake: Intake,
  waiting: Map<Quota, List<Size>>,
  row: Quota,
  today: Date,
) -> Quota? {
  proved require intake.places.has(row)
  proved require every quota: Quota { waiting.has(quota) == intake.is_open(quota, today) }
  claim if result is some(first) {
    first.row() == row
      and waiting.has(first)
      and not waiting[first].is_empty()
      and every quota, ranks in waiting {
        if intake.has_earlier_call(quota, first) { ranks.is_empty() }
      }
  } else {
    every quota, ranks in waiting { quota.row() != row or ranks.is_empty() }
  }

  if not waiting[row].is_empty() { return row }
  intake.loans_from(row, today).first_where(loan => not waiting[loan].is_empty())
}

// Whether the applicant of this rank wants a quota, once everyone holds what `held` says.
pub spec fn still_wants(
  intake: Intake,
  standings: [Standing],
  held: [Quota?],
  rank: Int,
  quota: Quota,
) -> Bool {
  require 0 <= rank < standings.size,
    standings.size == held.size,
    held.size == intake.applicants.size

  may_be_given(intake, intake.applicants[rank], standings[rank], quota)
    and would_move(intake, intake.applicants[rank], held[rank], quota)
}

// Returns the quota in which each applicant holds a place, once no vacancy is left that anyone
// wants. Each vacancy goes to the best applicant on its list who would still move to it. People
// only move up, so someone who is passed over never wants that quota later in the round. That's why
// a row can lend as soon as its own list has run out.
pub fn fill(intake: Intake, standings: [Standing], today: Date) -> List<Quota?> {
  require standings.size == intake.applicants.size
  claim terminates
  claim if succeeds { result.size == standings.size }

  // It fails just if a row was overfilled to begin with.
  claim if fails Overfull { row } {
    standings.count(standing => standing.counts_against(row)) > places_in(intake, row)
  }

  claim if succeeds {
    every row: Quota {
      standings.count(standing => standing.counts_against(row)) <= places_in(intake, row)
    }
  }

  // Everyone has what they had, or something that they wanted more.
  claim if succeeds {
    every rank, standing in standings {
      result[rank] == standing.quota()
        or (result[rank] is some(quota) and wants(intake, intake.applicants[rank], standing, quota))
    }
  }

  // No row is overfilled.
  claim if succeeds {
    every row: Quota { taken(result, row) <= places_in(intake, row) }
  }

  // Nobody still wants a vacancy that went to someone ranked below them.
  claim if succeeds {
    every rank, standing in standings {
      if result[rank] is some(quota) and not standing.holds(quota) {
        every better in 0..rank { not still_wants(intake, standings, result, better, quota) }
      }
    }
  }

  // A place is only lent as its row allows, and when nobody with an earlier call still wants it.
  claim if succeeds {
    every rank, standing in standings {
      if result[rank] is some(quota) and not standing.holds(quota) {
        intake.is_open(quota, today) and every earlier: Quota {
          if intake.has_earlier_call(earlier, quota) {
            every other in 0..standings.size {
              not still_wants(intake, standings, result, other, earlier)
            }
          }
        }
      }
    }
  }

  // Whatever anyone still wants is full.
  claim if succeeds {
    every quota: Quota {
      every rank in 0..standings.size {
        if intake.is_open(quota, today) and still_wants(intake, standings, result, rank, quota) {
          taken(result, quota.row()) == places_in(intake, quota.row())
        }
      }
    }
  }

  var held = held_places(standings)
  var vacant = vacant_places(intake, held), waiting = waiting_lists(intake, standings, today)
  var to_fill = vacant.keys()
  while to_fill.last() is some(row) {
    decreases (waiting.values().sum(ranks => ranks.size), to_fill.size)
    invariant every quota: Quota { waiting.has(quota) == intake.is_open(quota, today) }
    invariant every quota: Quota {
      (vacant.get(quota) else 0) + taken(held, quota) == places_in(intake, quota)
    }

    invariant every _, ranks in waiting { is_best_last(ranks) }
    invariant every quota, ranks in waiting {
      every rank in ranks {
        rank < standings.size
          and may_be_given(intake, intake.applicants[rank], standings[rank], quota)
      }
    }

    invariant every quota, ranks in waiting {
      every rank in 0..standings.size {
        if still_wants(intake, standings, held, rank, quota) { ranks.has(rank) }
      }
    }

    invariant every quota, ranks in waiting {
      to_fill.has(quota.row()) or ranks.is_empty() or vacant.get(quota.row()) == 0
    }

    invariant every rank, standing in standings {
      held[rank] == standing.quota()
        or (held[rank] is some(quota) and wants(intake, intake.applicants[rank], standing, quota))
    }

    invariant every rank, standing in standings {
      if held[rank] is some(quota) and not standing.holds(quota) {
        every better in 0..rank { not still_wants(intake, standings, held, better, quota) }
      }
    }

    invariant every rank, standing in standings {
      if held[rank] is some(quota) and not standing.holds(quota) {
        intake.is_open(quota, today) and every earlier, ranks in waiting {
          if intake.has_earlier_call(earlier, quota) { ranks.is_empty() }
        }
      }
    }

    line = if vacant[row] == 0 { none } else { first_with_a_line(intake, waiting, row, today) }
    next = line else {
      _ = to_fill.pop()
      continue
    }

    best = waiting[next].pop() else panic("the list isn't empty")
    if not would_move(intake, intake.applicants[best], held[best], next) { continue }

    vacant[row] -= 1
    if replace(edit held[best], next) is some(vacated) {
      vacant[vacated.row()] += 1
      to_fill.push(vacated.row())
    }
  }

  held
}

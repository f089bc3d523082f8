// How full each quota is, and the score that it took to get in.
import time { Date }
import ./intake { Intake, Quota, Score }
import ./standing { Standing }
import ./vacancies

pub data Tally {
  places: Size,  // for a row, those that it hasn't lent, and for a loan, those that are lent
  lent: Size = 0,
  holders: List<Size>,  // the ranks of those with a standing offer, best first
  waiting: List<Size>,  // the ranks of those who want one, best first
}

// Returns a tally for each row, and for each loan that has a holder, in the order to show them.
// `latest` is the date of the latest round, if there has been one.
pub fn tallies(intake: Intake, standings: [Standing], latest: Date?) -> Map<Quota, Tally> {
  require standings.size == intake.applicants.size

  waiting = match latest {
    some(date) => vacancies.waiting_lists(intake, standings, date)
    none => vacancies.waiting_for_rows(intake, standings)
  }

  var found = Map<Quota, Tally>(), lent = Map<Quota, Int>()
  for quota, places in intake.places { found[quota] = Tally { places, holders: [], waiting: [] } }

  // A loan has no row, and the office may have removed one since the last round.
  unlisted = Tally { places: 0, holders: [], waiting: [] }
  for rank, standing in standings {
    quota = standing.quota() else continue
    found.get_or_insert(quota, unlisted).holders.push(rank)
    if quota.is_loan() { lent.increment(quota.row()) }
  }

  for quota, edit tally in found {
    if waiting.get(quota) is some(ranks) { tally.waiting = ranks.reversed() }
    if quota.is_loan() {
      tally.places = tally.holders.size
    } else if lent.get(quota) is some(count) {
      // The office may have cut the row below what it has lent, which the next round will refuse.
      (tally.places, tally.lent) = (max(tally.places - count, 0), count)
    }
  }

  Map.of_pairs(found.into_list().sorted_by(((quota, _)) => position(intake, quota)))
}

// A course's loans follow its last row. Those that are no longer listed go by their own categories.
fn position(intake: Intake, quota: Quota) -> (Int, (Bool, Int, Int), Int) {
  var line = intake.row_number(quota)
  if quota.is_loan() {
    for row, _ in intake.places {
      if row.course == quota.course { line = intake.row_number(row) }
    }
  }

  (line, intake.filling_order(quota), intake.row_number(quota.ordinary()))
}

// The lowest score that holds a place, or none if nobody does.
pub fn Tally.cutoff(self, intake: Intake) -> Score? { intake.applicants[try @holders.last()].score }

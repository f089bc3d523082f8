// How full each quota is, and the score that it took to get in.
import ./intake { Intake, Quota, Score }
import ./standing { Standing }
import ./vacancies

pub data Tally {
  places: Size,
  holders: List<Size>,  // the ranks of those with a standing offer, best first
  waiting: List<Size>,  // the ranks of those who want one, best first
}

pub fn tallies(intake: Intake, standings: [Standing]) -> Map<Quota, Tally> {
  require standings.size == intake.applicants.size

  waiting = vacancies.waiting_for_rows(intake, standings)
  var found = Map<Quota, Tally>()
  for quota, places in intake.places {
    found[quota] = Tally { places, holders: [], waiting: waiting[quota].reversed() }
  }

  // The office may have removed a quota since the last round. Its offers still stand.
  removed = Tally { places: 0, holders: [], waiting: [] }
  for rank, standing in standings {
    found.get_or_insert(standing.quota() else continue, removed).holders.push(rank)
  }

  found
}

// The lowest score that holds a place, or none if nobody does.
pub fn Tally.cutoff(self, intake: Intake) -> Score? { intake.applicants[try @holders.last()].score }

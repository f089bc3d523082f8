// Fills vacant places, and follows the chain of vacancies that moving people up leaves behind.
import ./intake { Applicant, Intake, Quota, open_category }
import ./standing { Standing }

// Whether an applicant could be given a place in this quota, leaving aside what they hold.
pub fn is_in_line(intake: Intake, applicant: Applicant, standing: Standing, quota: Quota) -> Bool {
  if standing.has_withdrawn or standing.has_closed(quota.course) { return false }
  if standing.offer is some(offer)
      and offer.status is :kept
      and offer.quota.course != quota.course {
    return false
  }

  applicant.choices.has(quota.course) and intake.is_eligible(applicant, quota)
}

fn would_move(intake: Intake, applicant: Applicant, held: Quota?, quota: Quota) -> Bool {
  from = held else return true
  intake.is_move_up(applicant, from, quota)
}

// Whether an applicant is eligible for a place in this quota, and still wants it.
pub fn wants(intake: Intake, applicant: Applicant, standing: Standing, quota: Quota) -> Bool {
  is_in_line(intake, applicant, standing, quota)
    and would_move(intake, applicant, standing.quota(), quota)
}

pub data Queue {
  vacant: Size,
  waiting: List<Size>,  // ranks, with the best last
}

// A quota has more standing offers than places, which means that the office has cut its places.
pub data Overfull { quota: Quota }

// Returns each quota's vacancies, and who wants them. `standings` is in order of rank.
pub fn queues(intake: Intake, standings: [Standing]) -> Map<Quota, Queue> {
  require standings.size == intake.applicants.size

  var found = Map<Quota, Queue>()
  for quota, places in intake.places { found[quota] = Queue { vacant: places, waiting: [] } }

  for standing in standings {
    quota = standing.quota() else continue
    edit queue = found.get(quota) else fail Overfull { quota }
    if queue.vacant == 0 { fail Overfull { quota } }
    queue.vacant -= 1
  }

  for rank in reverse 0..standings.size {
    for quota in wanted_quotas(intake, intake.applicants[rank], standings[rank]) {
      found[quota].waiting.push(rank)
    }
  }

  found
}

fn wanted_quotas(intake: Intake, applicant: Applicant, standing: Standing) -> List<Quota> {
  var wanted = List<Quota>()
  for course in applicant.choices {
    wanted.push(Quota { course, category: open_category })
    for category in applicant.categories { wanted.push(Quota { course, category }) }
  }

  wanted.retain(quota => wants(intake, applicant, standing, quota))
  wanted
}

// Returns the quota in which each applicant holds a place, once no vacancy is left that anyone
// wants. Each vacancy goes to the best applicant in its queue who would still move to it. People
// only move up, so someone who is passed over never wants that quota later in the round.
pub fn fill(intake: Intake, standings: [Standing]) -> List<Quota?> {
  require standings.size == intake.applicants.size

  var held = standings.map(standing => standing.quota())
  var open = queues(intake, standings), to_fill = open.keys()
  while to_fill.last() is some(quota) {
    edit queue = open[quota]
    if queue.vacant == 0 or queue.waiting.is_empty() {
      _ = to_fill.pop()
      continue
    }

    rank = queue.waiting.pop() else panic("the queue isn't empty")
    if not would_move(intake, intake.applicants[rank], held[rank], quota) { continue }

    queue.vacant -= 1
    if replace(edit held[rank], quota) is some(vacated) {
      open[vacated].vacant += 1
      to_fill.push(vacated)
    }
  }

  held
}

// What's remembered from one round to the next. It names applicants by id and never by rank, since
// the office may correct scores or add applicants between rounds.
import json { Json }
import time { Date }
import ./intake { Intake }
import ./round { Dates, Event, Reply }
import ./sheet { Mistakes }
import ./standing { Standing }

pub data Round { date: Date, events: List<Event> }

pub data Record {
  rounds: List<Round> = [],
  standings: Map<Text, Standing> = Map(),  // of those to whom anything has happened
}

pub Record is Json { is_saved = true }

// Returns every applicant's standing in order of rank. It fails if the office's files have been
// edited in a way that would take someone's offer away.
pub fn Record.ranked_standings(self, intake: Intake) -> List<Standing> {
  choices = Map.of(intake.applicants, applicant => (applicant.id[..], applicant.choices[..]))
  var messages = List<Text>()
  for id, standing in @standings {
    course = (standing.quota() else continue).course
    chosen = choices.get(id) else {
      messages.push("applicants.csv has to list {id}, who holds an offer of {course}")
      continue
    }

    if not chosen.has(course) {
      messages.push(
        "applicants.csv has to list {course} among the choices of {id}, who holds an offer of it"
      )
    }
  }

  if not messages.is_empty() { fail Mistakes { messages } }

  // An applicant who isn't in the record has had no offer, and has sent no reply.
  intake.applicants.map(applicant => @standings.get(applicant.id) else Standing {})
}

// Plays the next round and adds it. If nothing would happen in it, this returns false and adds
// nothing, so it's harmless to run a round twice.
pub fn Record.add_round(edit self, intake: Intake, replies: [Reply], dates: Dates) -> Bool {
  claim if fails or not result { identical(self, old self) }

  if @rounds.last() is some(latest) and dates.today < latest.date {
    fail sheet.mistake("a round can't be dated before the latest one, which was on {latest.date}")
  }

  var standings = @ranked_standings(intake)
  events = round.play(intake, edit standings, replies, dates) catch e {
    held = standings.count(standing => standing.holds(e.quota)).with_noun("place", "places")
    name = "{e.quota.course} {e.quota.category}"
    fail sheet.mistake("places.csv has to give {name} at least {held}, for its standing offers")
  }

  if events.is_empty() { return false }

  for rank, standing in standings {
    if standing != (Standing {}) or @standings.has(intake.applicants[rank].id) {
      @standings[intake.applicants[rank].id] = standing
    }
  }

  @rounds.push(Round { date: dates.today, events })
  true
}

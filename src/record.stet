// What's remembered from one round to the next. It names applicants by id and never by rank, since
// the office may correct scores or add applicants between rounds.
import json { Json }
import time { Date }
import ./intake { Intake, Quota }
import ./round { Dates, Event, Reply }
import ./rules { Turn }
import ./sheet { Mistakes }
import ./standing { Standing }
import ./vacancies { places_in }

pub data Round { date: Date, events: List<Event> }

pub data Record {
  rounds: List<Round> = [],
  standings: Map<Text, Standing> = Map(),  // of those to whom anything has happened
}

pub Record is Json { is_saved = true }

// The next run reads just what this one saved.
pub proof fn reads_back(record: Record) {
  claim json.decode_saved<Record>(json.encode(record)) == record
}

pub fn Record.latest_date(self) -> Date? { @rounds.last()?.date }

pub spec fn Record.standing_of(self, id: Text) -> Standing { @standings.get(id) else Standing {} }

pub spec fn Record.by_rank(self, intake: Intake) -> [Standing] {
  intake.applicants.map(applicant => @standing_of(applicant.id))
}

// Counts a row's own holders and its borrowers, whoever is on the office's list now.
pub spec fn Record.offers_in(self, row: Quota) -> Int {
  @standings.keys().count(id => @standing_of(id).counts_against(row))
}

pub spec fn is_listed(intake: Intake, id: Text) -> Bool {
  any applicant in intake.applicants { applicant.id == id }
}

// Whether everyone who holds an offer is still an applicant, with that course among their choices.
pub spec fn Record.holders_are_listed(self, intake: Intake) -> Bool {
  every id, standing in @standings {
    if standing.offer is some(offer) {
      any applicant in intake.applicants {
        applicant.id == id and applicant.choices.has(offer.quota.course)
      }
    }
  }
}

// Whether a round that led from `was` to this record kept all the rules.
pub spec fn Record.follows_from(
  self,
  was: Record,
  intake: Intake,
  replies: [Reply],
  dates: Dates,
  drop_silent: Bool,
) -> Bool {
  // Each applicant's standing is carried on under their own id, whatever their rank is now.
  is_right_for_each = every rank, applicant in intake.applicants {
    (before, now) = (was.standing_of(applicant.id), @standing_of(applicant.id))
    Turn {
      choices: applicant.choices,
      replies,
      rank,
      dates,
      drop_silent,
      was: before,
      now,
    }.is_right()
  }

  // Someone who has been taken off the list holds no offer, and is remembered in case they return.
  remembers_the_rest = every id: Text {
    is_listed(intake, id)
      or (@standing_of(id) == was.standing_of(id) and @standing_of(id).offer is none)
  }

  is_right_for_each
    and remembers_the_rest
    and (every row: Quota { @offers_in(row) <= places_in(intake, row) })
    and rules.nobody_is_passed_over(intake, was.by_rank(intake), @by_rank(intake))
    and rules.new_holders_are_eligible(intake, was.by_rank(intake), @by_rank(intake))
    and rules.wanted_places_are_full(intake, @by_rank(intake), dates.today)
    and rules.loans_follow_their_rows(intake, was.by_rank(intake), @by_rank(intake), dates.today)
    and rules.members_lose_nothing(intake, was.by_rank(intake), @by_rank(intake))
    and rules.no_holder_turns_borrower(was.by_rank(intake), @by_rank(intake))
    and if @rounds.get(was.rounds.size) is some(added) {
      rules.offers_are_announced(intake, was.by_rank(intake), @by_rank(intake), added.events)
    }
}

// Returns every applicant's standing in order of rank. It fails if the office's files have been
// edited in a way that would take someone's offer away.
pub fn Record.ranked_standings(self, intake: Intake) -> List<Standing> {
  claim succeeds == @holders_are_listed(intake)
  claim if succeeds { result == @by_rank(intake) }

  choices = Map.of(intake.applicants, applicant => (applicant.id[..], applicant.choices[..]))
  var messages = List<Text>()
  for id, standing in @standings {
    course = (standing.quota() else continue).course
    chosen = choices.get(id) else {
      messages.push("applicants.csv has to list {id}, who holds an offer of {course}")
      continue
    }

    if not chosen.has(course) {
      messages.push(
        "applicants.csv has to list {course} among the choices of {id}, who holds an offer of it"
      )
    }
  }

  if not messages.is_empty() { fail Mistakes { messages } }

  // An applicant who isn't in the record has had no offer, and has sent no reply.
  intake.applicants.map(applicant => @standings.get(applicant.id) else Standing {})
}

// Plays the next round and adds it. If nothing would happen in it, this returns false and adds
// nothing, so it's harmless to run a round twice.
pub fn Record.add_round(
  edit self,
  intake: Intake,
  replies: [Reply],
  dates: Dates,
  drop_silent: Bool = false,
) -> Bool {
  claim if fails or not result { identical(self, old self) }

  claim if succeeds and result {
    @rounds.size == (old @rounds).size + 1
      and (old @rounds).is_prefix_of(@rounds)
      and @rounds.last()?.date == dates.today
  }

  claim if succeeds { @follows_from(old self, intake, replies, dates, drop_silent) } by {
    no_offer_is_missed(self, intake)
  }

  // These are the only reasons to refuse a round.
  claim fails
    == ((old @rounds).last() is some(latest) and dates.today < latest.date
      or not (old self).holders_are_listed(intake)
      or any row: Quota {
        rules.is_cut_too_far(intake, (old self).by_rank(intake), replies, dates.today, row)
      })

  if @rounds.last() is some(latest) and dates.today < latest.date {
    fail sheet.mistake("a round can't be dated before the latest one, which was on {latest.date}")
  }

  var standings = @ranked_standings(intake)
  events = round.play(intake, edit standings, replies, dates, drop_silent) catch e {
    held = standings.count(standing => standing.counts_against(e.row)).with_noun("place", "places")
    name = "{e.row.course} {e.row.category}"
    fail sheet.mistake("places.csv has to give {name} at least {held}, for its standing offers")
  }

  if events.is_empty() { return false }

  for rank, standing in standings {
    invariant every done in 0..rank { @standing_of(intake.applicants[done].id) == standings[done] }
    invariant every id: Text {
      is_listed(intake, id) or @standing_of(id) == (old self).standing_of(id)
    }

    if standing != (Standing {}) or @standings.has(intake.applicants[rank].id) {
      @standings[intake.applicants[rank].id] = standing
    }
  }

  @rounds.push(Round { date: dates.today, events })
  true
}

// If every holder is on the list, then counting by rank misses no offer.
proof fn no_offer_is_missed(record: Record, intake: Intake) {
  require every id: Text {
    is_listed(intake, id) or record.standing_of(id).offer is none
  }

  claim every row: Quota {
    record.offers_in(row) <= record.by_rank(intake).count(it => it.counts_against(row))
  } by {
    holders = record.standings.keys().filter(id => record.standing_of(id).counts_against(row))
    ids = intake.applicants.map(applicant => applicant.id)
    pigeonhole(holders, id => id, ids.filter(id => record.standing_of(id).counts_against(row)))
  }
}

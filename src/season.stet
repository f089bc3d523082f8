// What a student can rely on from any one round to any later one. The command plays a single round
// each time that it's run, so it doesn't call this module, which is here for its claims.
import time { Date }
import ./intake { Intake, Quota }
import ./record { Record }
import ./round { Dates, Reply }
import ./rules { Turn, answers_to, holds_at_least, is_consistent, is_kept, is_overdue }
import ./standing { EndedOffer, LateAcceptance, Standing }
import ./vacancies { places_in }

// One run of the round command. The office may have changed anything in the intake since the last.
pub data Run { intake: Intake, replies: List<Reply>, dates: Dates, drop_silent: Bool = false }

spec fn Run.is_from(self, reply: Reply, id: Text) -> Bool {
  @intake.applicants.get(reply.rank) is some(sender) and sender.id == id
}

spec fn withdraws(runs: [Run], id: Text) -> Bool {
  any run in runs {
    any reply in run.replies { run.is_from(reply, id) and reply.answer is :withdraw }
  }
}

spec fn declines_any(runs: [Run], id: Text) -> Bool {
  any run in runs {
    any reply in run.replies { run.is_from(reply, id) and reply.answer is :decline(_) }
  }
}

spec fn are_dated_by(runs: [Run], day: Date) -> Bool {
  every run in runs { run.dates.today <= day }
}

// Whether an acceptance of this course came by the deadline, and was read no later than the first
// round after it.
spec fn accepts_by(runs: [Run], id: Text, course: Text, deadline: Date) -> Bool {
  any at, run in runs {
    are_dated_by(runs[..at], deadline) and any reply in run.replies {
      run.is_from(reply, id)
        and reply.received <= deadline
        and reply.answer is :accept(named) | :keep(named)
        and named == course
    }
  }
}

// Whether the student holds this course or a higher choice, so long as their choices haven't been
// edited. If they have, then each move was up by the choices of its own round.
spec fn has_not_moved_down(runs: [Run], id: Text, course: Text, now: Standing) -> Bool {
  now.offer is not none and every choices: List<Text> {
    if every run in runs {
      every applicant in run.intake.applicants {
        applicant.id != id or applicant.choices == choices
      }
    } {
      holds_at_least(choices, now, course)
    }
  }
}

// Rule 1. An accepted place is only given up for a higher choice, and a kept one not even for that.
spec fn accepted_place_is_safe(runs: [Run], id: Text, was: Standing, now: Standing) -> Bool {
  offer = was.offer else return true
  if withdraws(runs, id) or not was.has_accepted() { return true }
  now.has_accepted()
    and has_not_moved_down(runs, id, offer.quota.course, now)
    and if is_kept(was) { is_kept(now) and now.quota()?.course == offer.quota.course }
}

// Rule 6. An open offer stands until its deadline, however often it moves up, and accepting it by
// then secures it for good.
spec fn open_offer_is_safe(runs: [Run], id: Text, was: Standing, now: Standing) -> Bool {
  offer = was.offer else return true
  :pending(deadline) = offer.status else return true
  if withdraws(runs, id) or declines_any(runs, id) or not is_consistent(was) { return true }
  course = offer.quota.course
  if accepts_by(runs, id, course, deadline) {
    now.has_accepted() and has_not_moved_down(runs, id, course, now)
  } else if are_dated_by(runs, deadline) {
    has_not_moved_down(runs, id, course, now)
      and now.offer is some(latest)
      and answers_to(latest, course)
      and not is_overdue(latest, deadline)
      and not now.declined.has(course)
  }
}

// Whether any of the runs read an acceptance of this course that came in time for the lapsed offer.
spec fn was_accepted_in_time(runs: [Run], id: Text, course: Text, lapse: EndedOffer) -> Bool {
  any run in runs {
    any reply in run.replies {
      run.is_from(reply, id)
        and rules.is_in_time_for(lapse, course, reply.received)
        and reply.answer is :accept(named) | :keep(named)
        and named == course
    }
  }
}

spec fn is_due_before(standing: Standing, day: Date) -> Bool {
  standing.offer is some(offer) and is_overdue(offer, day)
}

// Whether no deadline that's been set since a lapse is earlier than the one that was missed. The
// command sees to that, by refusing dates that go backward.
spec fn deadlines_follow(runs: [Run], was: Standing, lapse: EndedOffer) -> Bool {
  not is_due_before(was, lapse.reply_by)
    and every run in runs { lapse.reply_by <= run.dates.reply_by }
}

// Rule 12. Once a timely acceptance has been read, however late, its course never awaits a reply.
spec fn never_has_to_accept_again(runs: [Run], id: Text, was: Standing, now: Standing) -> Bool {
  offer = now.offer else return true
  every lapse in was.lapsed {
    if is_consistent(was)
        and deadlines_follow(runs, was, lapse)
        and was_accepted_in_time(runs, id, offer.quota.course, lapse) {
      now.has_accepted()
    }
  }
}

// What the record has to carry from round to round, for that rule to hold.
spec fn late_acceptances_last(runs: [Run], id: Text, was: Standing, now: Standing) -> Bool {
  every lapse in was.lapsed {
    rules.has_ever_lapsed(now, lapse)
      and (if deadlines_follow(runs, was, lapse) { not is_due_before(now, lapse.reply_by) })
      and every course: Text {
        if was_accepted_in_time(runs, id, course, lapse) {
          now.has_withdrawn
            or now.declined.has(course)
            or now.late_acceptances.has(LateAcceptance { course, wants_to_stay: false })
            or now.late_acceptances.has(LateAcceptance { course, wants_to_stay: true })
        }
      }
  }
}

// Nobody is ever again offered a course that they declined, or anything once they've withdrawn.
spec fn refusals_are_final(runs: [Run], id: Text, was: Standing, now: Standing) -> Bool {
  now.has_withdrawn == (was.has_withdrawn or withdraws(runs, id))
    and (every course in was.declined { now.declined.has(course) })
    and if is_consistent(was) { is_consistent(now) }
}

// Rules 16 and 18. It takes a run with the option to be dropped, and that never happens to someone
// who has been excused.
spec fn drops_have_cause(runs: [Run], was: Standing, now: Standing) -> Bool {
  (if was.is_excused() { now.is_excused() and not now.is_dropped() })
    and if now.is_dropped() and not was.is_dropped() {
      any run in runs { run.drop_silent }
    }
}

// All that a student can rely on, across these runs.
spec fn promises_are_kept(runs: [Run], id: Text, was: Standing, now: Standing) -> Bool {
  accepted_place_is_safe(runs, id, was, now)
    and open_offer_is_safe(runs, id, was, now)
    and never_has_to_accept_again(runs, id, was, now)
    and refusals_are_final(runs, id, was, now)
    and drops_have_cause(runs, was, now)
}

// Takes the record through some runs, and returns those that weren't refused.
pub fn play(edit record: Record, runs: [Run]) -> List<Run> {
  claim every id: Text {
    promises_are_kept(result, id, (old record).standing_of(id), record.standing_of(id))
  }

  // Rule 2. The standing offers never exceed the places that the latest round was given.
  claim if result.last() is some(latest) {
    every row: Quota { record.offers_in(row) <= places_in(latest.intake, row) }
  } else {
    identical(record, old record)
  }

  var played = List<Run>()
  for run in runs {
    invariant every id: Text { holds_so_far(played, id, old record, record) }

    spec before = record
    _ = record.add_round(run.intake, run.replies, run.dates, run.drop_silent) catch _ { continue }
    prove every id: Text { holds_so_far(played + [run], id, old record, record) } by {
      one_more_run(played, run, id, old record, before, record)
    }

    played.push(run)
  }

  played
}

// The claims above suppose this of the record that they start from.
pub proof fn starts_consistent(id: Text) { claim is_consistent(Record {}.standing_of(id)) }

// What each run hands on to the next: the promises, and what it takes to go on keeping them.
spec fn holds_so_far(runs: [Run], id: Text, first: Record, latest: Record) -> Bool {
  (was, now) = (first.standing_of(id), latest.standing_of(id))
  promises_are_kept(runs, id, was, now) and late_acceptances_last(runs, id, was, now)
}

// A run that keeps the rules of one round keeps every promise of the season.
proof fn one_more_run(
  runs: [Run],
  run: Run,
  id: Text,
  first: Record,
  before: Record,
  after: Record,
) {
  require after.follows_from(before, run.intake, run.replies, run.dates, run.drop_silent)
  require holds_so_far(runs, id, first, before)
  claim holds_so_far(runs + [run], id, first, after)

  so_far = runs + [run]
  (was, now) = (first.standing_of(id), after.standing_of(id))

  // This picks out the student's turn, since the proof otherwise takes a long search.
  if run.intake.applicants.find_where(applicant => applicant.id == id) is some(rank) {
    turn = Turn {
      choices: run.intake.applicants[rank].choices,
      replies: run.replies,
      rank,
      dates: run.dates,
      drop_silent: run.drop_silent,
      was: before.standing_of(id),
      now: after.standing_of(id),
    }

    prove turn.is_right()
    prove every reply in run.replies { run.is_from(reply, id) == (reply.rank == rank) }
    prove if turn.new_course() is some(course) { turn.choices.has(course) }
  }

  // Taken all at once, the promises are too much for the search.
  prove refusals_are_final(so_far, id, was, now)
  prove drops_have_cause(so_far, was, now)
  prove accepted_place_is_safe(so_far, id, was, now)
  prove open_offer_is_safe(so_far, id, was, now)
  prove late_acceptances_last(so_far, id, was, now)
  prove never_has_to_accept_again(so_far, id, was, now)
}

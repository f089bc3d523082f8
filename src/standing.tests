import ./helpers { letter, merit, september }

fn offered_law() -> Standing {
  var standing = Standing {}
  standing.move_to(merit("LAW"), september(1), september(8))
  standing
}

test "an offer can be accepted on its last day, and not after" {
  var prompt = offered_law(), late = offered_law()
  expect prompt.answer(:accept("LAW"), september(8)) == :applied and prompt.has_accepted()
  expect late.answer(:accept("LAW"), september(9)) == :too_late and late == offered_law()
}

test "an offer lapses the day after its deadline, unless it was accepted" {
  var silent = offered_law(), accepted = offered_law()
  expect silent.lapse_if_overdue(september(8)) is none
  expect silent.lapse_if_overdue(september(9)) is not none
  expect silent.offer is none and silent.has_closed("LAW") and not silent.has_closed("ECO")

  _ = accepted.answer(:accept("LAW"), september(2))
  expect accepted.lapse_if_overdue(september(30)) is none
}

test "declining closes that course for good" {
  var standing = offered_law()
  expect standing.answer(:decline("LAW"), september(2)) == :applied
  expect standing.answer(:accept("LAW"), september(3)) == :offer_closed
  expect standing == Standing { declined: ["LAW"] }
}

test "an accepted place can't be declined, only withdrawn from" {
  var standing = offered_law()
  _ = standing.answer(:accept("LAW"), september(2))
  expect standing.answer(:decline("LAW"), september(3)) == :needs_withdrawal
  expect standing.holds(merit("LAW")) and not standing.has_closed("LAW")
  expect standing.answer(:withdraw, september(4)) == :applied
  expect standing.answer(:accept("LAW"), september(5)) == :had_withdrawn
  expect standing == Standing { has_withdrawn: true }
}

test "a later acceptance doesn't undo a request to stay" {
  var standing = offered_law()
  _ = standing.answer(:keep("LAW"), september(2))
  expect standing.answer(:accept("LAW"), september(3)) == :already_kept
  expect standing.offer?.status == :kept
}

test "an acceptance that crossed with a move up accepts the new place" {
  var standing = offered_law()
  standing.move_to(merit("MED"), september(5), september(12))
  expect standing.answer(:accept("LAW"), september(7)) == :applied
  expect standing.has_accepted() and standing.holds(merit("MED"))
}

test "a decline that crossed with a move up leaves the new offer open" {
  var standing = offered_law()
  standing.move_to(merit("MED"), september(5), september(12))
  expect standing.answer(:decline("LAW"), september(7)) == :applied
  expect standing.answer(:accept("LAW"), september(8)) == :offer_closed
  expect standing.offer?.status == :pending(september(12)) and standing.has_closed("LAW")
}

test "accepting a lapsed offer doesn't accept a later one for another course" {
  var standing = offered_law()
  _ = standing.lapse_if_overdue(september(9))
  standing.move_to(merit("ECO"), september(9), september(16))
  expect standing.answer(:accept("LAW"), september(10)) == :too_late
  expect standing.has_closed("LAW") and not standing.has_accepted()
}

test "an acceptance that came in time, but was recorded late, reopens the course" {
  var standing = offered_law()
  standing.move_to(merit("MED"), september(3), september(8))
  _ = standing.lapse_if_overdue(september(9))
  course = each("LAW", "MED")
  expect standing.answer(:accept(course), september(8)) == :recorded_late
  expect standing == Standing {
    reopened: [
      EndedOffer {
        course: "MED",
        reply_by: september(8),
        replaced: ["LAW"],
        letters: [letter("LAW", 1), letter("MED", 3)],
      },
    ],
    late_acceptances: [LateAcceptance { course, wants_to_stay: false }],
    silence: :excused,
  }
}

test "a second reply to a lapsed offer counts too, but only if it came in time" {
  var standing = offered_law()
  _ = standing.lapse_if_overdue(september(9))
  _ = standing.answer(:accept("LAW"), september(5))
  before = copy standing
  expect standing.answer(:keep("LAW"), september(9)) == :too_late and standing == before
  expect standing.answer(:keep("LAW"), september(8)) == :recorded_late
  expect standing.late_acceptances.map(it => it.wants_to_stay) == [false, true]
}

test "an acceptance only reopens the lapses that it came in time for" {
  var standing = offered_law()
  standing.move_to(merit("MED"), september(3), september(8))
  _ = standing.lapse_if_overdue(september(9))
  standing.move_to(merit("LAW"), september(9), september(16))
  _ = standing.lapse_if_overdue(september(17))
  day = each(8, 9, 16, 17)
  outcome = standing.answer(:accept("LAW"), september(day))
  expect outcome == if day <= 16 { :recorded_late } else { :too_late }
  expect standing.has_closed("MED") == (day > 8) and standing.has_closed("LAW") == (day > 16)
}

// LAW was offered on 1 September, and moved up on the 3rd to MED, which lapsed after the 10th. LAW
// was offered again on the 13th, and lapsed after the 20th.
fn lapsed_twice() -> Standing {
  var standing = offered_law()
  standing.move_to(merit("MED"), september(3), september(10))
  _ = standing.lapse_if_overdue(september(13))
  standing.move_to(merit("LAW"), september(13), september(20))
  _ = standing.lapse_if_overdue(september(21))
  standing
}

test "a reply is in time from the day that the offer came to its course, until the deadline" {
  (course, day, outcome, lapses_left) = each(
    ("LAW", 1, Outcome.recorded_late, 0),
    ("LAW", 10, Outcome.recorded_late, 0),
    ("LAW", 11, Outcome.too_late, 2),
    ("LAW", 12, Outcome.too_late, 2),
    ("LAW", 13, Outcome.recorded_late, 1),
    ("LAW", 20, Outcome.recorded_late, 1),
    ("LAW", 21, Outcome.too_late, 2),
    ("MED", 2, Outcome.offer_closed, 2),
    ("MED", 3, Outcome.recorded_late, 1),
  )
  var standing = lapsed_twice()
  expect standing.answer(each(Answer.accept(course), :keep(course)), september(day)) == outcome
  expect standing.lapsed.size == lapses_left
  expect (standing == lapsed_twice()) == (lapses_left == 2)
}

test "accepting a declined course is only called late if it was in time for no lapsed offer" {
  var standing = lapsed_twice()
  _ = standing.answer(:decline("LAW"), september(22))
  (day, outcome) = each((11, Outcome.too_late), (13, Outcome.offer_closed))
  expect standing.answer(:accept("LAW"), september(day)) == outcome and standing.lapsed.size == 2
}

test "a reply that's dated before a standing offer still answers it, but undoes no lapse" {
  var standing = offered_law()
  standing.move_to(merit("MED"), september(3), september(10))
  _ = standing.lapse_if_overdue(september(13))
  standing.move_to(merit("LAW"), september(13), september(20))
  answer = each(Answer.accept("LAW"), :decline("LAW"))
  expect standing.answer(answer, september(11)) == :applied
  expect standing.has_accepted() == (answer is :accept(_)) and standing.has_closed("MED")
  expect standing.holds(merit("LAW")) == (answer is :accept(_)) and not standing.is_excused()
}

test "a move up never shortens the time to reply" {
  var standing = offered_law()
  standing.move_to(merit("MED"), september(3), september(5))
  expect standing.offer?.status == :pending(september(8))
}

test "a change of category sends no letter, so it keeps the deadline" {
  var standing = offered_law()
  standing.move_to(Quota { course: "LAW", category: "catchment" }, september(3), september(20))
  expect standing.offer?.status == :pending(september(8))
  expect standing.offer?.letters == [letter("LAW", 1)]
}

// The offer of LAW moved up to MED, which lapsed after 8 September.
fn dropped() -> Standing {
  var standing = offered_law()
  standing.move_to(merit("MED"), september(3), september(8))
  _ = standing.lapse_if_overdue(september(9))
  expect standing.drop_if_silent()
  standing
}

test "a drop is cancelled just by a reply that accepted or declined the lapsed offer in time" {
  var standing = dropped()
  course = each("MED", "LAW", "ECO")
  answer = each(Answer.accept(course), :keep(course), :decline(course))
  day = each(8, 9)
  _ = standing.answer(answer, september(day))
  expect standing.is_dropped() == (day == 9 or course == "ECO" or answer == :decline("LAW"))
  expect not standing.drop_if_silent()
}

test "a dropped applicant's reply counts, and is reported, as anyone else's" {
  var standing = dropped(), other = Standing { ..dropped(), silence: none }
  answer = each(Answer.accept("MED"), :keep("LAW"), :decline("MED"), :withdraw)
  day = september(each(8, 9))
  expect standing.answer(answer, day) == other.answer(answer, day)
  expect standing == Standing { ..other, silence: standing.silence }
}

test "a timely reply cancels a drop even if a late decline was recorded first" {
  var standing = dropped()
  expect standing.answer(:decline("MED"), september(10)) == :applied and standing.is_dropped()
  _ = standing.answer(each(Answer.accept("MED"), :decline("MED")), september(8))
  expect not standing.is_dropped()
}

test "one timely reply that was recorded late excuses every other lapse, earlier or later" {
  var standing = offered_law()
  _ = standing.lapse_if_overdue(september(9))
  standing.move_to(merit("ECO"), september(9), september(16))
  _ = standing.lapse_if_overdue(september(17))
  expect standing.drop_if_silent()
  _ = standing.answer(each(Answer.accept("ECO"), :decline("ECO")), september(16))
  expect not standing.is_dropped()

  standing.move_to(merit("ART"), september(17), september(24))
  expect standing.lapse_if_overdue(september(25)) is not none and not standing.drop_if_silent()
}

// The offer of LAW lapsed, and ECO was offered on 9 September, due by the 16th.
fn offered_after_a_lapse() -> Standing {
  var standing = offered_law()
  _ = standing.lapse_if_overdue(september(9))
  standing.move_to(merit("ECO"), september(9), september(16))
  standing
}

test "declining a later offer excuses just if it's in time, whether or not the offer still stands" {
  var standing = offered_after_a_lapse()
  match each("stands", "lapsed", "declined late") {
    "lapsed" => _ = standing.lapse_if_overdue(september(17))
    "declined late" => _ = standing.answer(:decline("ECO"), september(18))
    else => {}
  }

  _ = standing.drop_if_silent()
  day = each(8, 9, 16, 17)
  expect standing.answer(:decline("ECO"), september(day)) == :applied and standing.offer is none
  expect standing.is_excused() == (9 <= day <= 16)
}

test "declining a course that a later offer has moved up from doesn't excuse" {
  var standing = offered_after_a_lapse()
  standing.move_to(merit("MED"), september(11), september(18))
  _ = standing.answer(:decline("ECO"), september(10))
  expect standing.holds(merit("MED")) and not standing.is_excused()
}

test "declining before any lapse doesn't excuse, however late it's recorded" {
  var standing = offered_law()
  _ = standing.answer(:decline("LAW"), september(each(7, 9)))
  standing.move_to(merit("ECO"), september(9), september(16))
  _ = standing.lapse_if_overdue(september(17))
  _ = standing.answer(:decline("LAW"), september(8))
  expect standing.drop_if_silent()
}

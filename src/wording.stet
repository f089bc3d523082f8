// The phrases that letters, reports and explanations share.
import time { Date }
import unicode
import zone
import unicode/wrapping
import ./intake { Intake, Quota, Score }
import ./round { Change }
import ./standing { Answer, Outcome, Status }

pub fn long_date(date: Date) -> Text { zone.format("%-d %B %Y", date.start_of_day()) }

pub fn score(value: Score) -> Text { value.text().without_trailing_zeros() }

// Past rounds may name a course that the office has since removed, and then there's only its code.
pub fn course(intake: Intake, code: Str) -> Text {
  found = intake.courses.get(code) else return code
  "{found.name} ({code})"
}

pub fn category(quota: Quota) -> Text {
  lender = quota.lent_by else return quota.category
  "{quota.category} (from {lender})"
}

pub fn status(value: Status) -> Text {
  match value {
    :pending(reply_by) => "awaiting a reply by {long_date(reply_by)}"
    :accepted => "accepted"
    :kept => "accepted, with a request not to be moved"
  }
}

// Says what happened, without naming the applicant.
pub fn change(intake: Intake, value: Change) -> Text {
  match value {
    :replied(answer, received, outcome) =>
      "{reply(intake, answer)} on {long_date(received)}{remark(outcome)}"
    :lapsed(code, reply_by) =>
      "the offer of {course(intake, code)} lapsed, as it wasn't accepted by {long_date(reply_by)}"
    :offered(offer) =>
      "offered {course(intake, offer.quota.course)} in the {category(offer.quota)} category"
    :moved_up(from, offer) =>
      "moved up from {course(intake, from)} to {course(intake, offer.quota.course)}"
        + " in the {category(offer.quota)} category"
    :changed_category(quota) =>
      "the place in {course(intake, quota.course)} is now in the {category(quota)} category"
    :dropped => "dropped for letting an offer lapse"
  }
}

fn reply(intake: Intake, answer: Answer) -> Text {
  match answer {
    :accept(code) => "accepted {course(intake, code)}"
    :keep(code) => "accepted {course(intake, code)} and asked not to be moved"
    :decline(code) => "declined {course(intake, code)}"
    :withdraw => "withdrew"
  }
}

table remark(outcome: Outcome) -> Str {
  :applied          => ""
  :recorded_late    => ", but the offer lapsed before this was recorded"
  :back_in_line     => ", but the offer lapsed before this was recorded, so is back in line for it"
  :kept_after_move  => ", but had moved up before this was recorded, so stays in the new course"
  :already_kept     => ", but had already asked not to be moved, which is final"
  :too_late         => ", but that was after the deadline"
  :offer_closed     => ", but that offer no longer stood"
  :needs_withdrawal => ", but an accepted place is only given up by withdrawing, so it stands"
  :had_withdrawn    => ", but had already withdrawn"
}

// Wraps prose to the width of a letter, and ends it with a line break.
pub fn paragraph(text: Str, indent: Str = "") -> Text {
  rows = wrapping.at_spaces(text, F64(76 - indent.size), word => F64(unicode.display_width(word)))
  rows.map(row => "{indent}{row}\n").join("")
}

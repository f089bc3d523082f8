// What the office gets from a round: a summary, and lists for its spreadsheets.
import csv
import time { Date }
import unicode
import ./correspondence { SentReply }
import ./cutoffs
import ./intake { Intake, open_category }
import ./record { Record, Round }
import ./replies_file
import ./round { Event }
import ./standing { Standing }
import ./wording

// `standings` are those that the round left.
pub fn summary(intake: Intake, standings: [Standing], number: Int, round: Round) -> Text {
  events = round.events
  counts = [
    events.count(it => it.change is :replied(..)).with_noun("reply", "replies"),
    events.count(it => it.change is :lapsed(..)).with_noun("lapsed offer", "lapsed offers"),
    events.count(it => it.change is :offered(_)).with_noun("new offer", "new offers"),
    events.count(it => it.change is :moved_up(..)).with_noun("move up", "moves up"),
  ]
  var text = "Round {number}, {wording.long_date(round.date)}: {counts.join(", ")}.\n"
  lent = standings.count(it => it.offer is some(offer) and offer.quota.is_loan())
  if lent > 0 { text.add("On loan: {lent.with_noun("place", "places")}.\n") }
  dropped = events.count(it => it.change is :dropped)
  if dropped > 0 {
    text.add("Dropped: {dropped.with_noun("applicant", "applicants")}.\n")
  }

  // The sender of such a reply expects something that hasn't happened.
  for event in events {
    if event.change is :replied(_, _, outcome) and outcome != :applied {
      text.add("Follow up: {event.applicant} {wording.change(intake, event.change)}.\n")
    }
  }

  text
}

// Names the rows that have been read, but would count again for an offer that this round made.
pub fn rows_to_delete(replies: [SentReply]) -> Text {
  var text = ""
  for reply in replies {
    text.add("Check: once this round is saved, delete the row {replies_file.as_row(reply)} from")
    text.add(" replies.csv, or it will also accept the new offer.\n")
  }

  text
}

// Points out what may be a slip in the office's files, but could also be right.
pub fn doubts(intake: Intake, standings: [Standing]) -> Text {
  var subjects = Set<Text>(), categories = Set.of([copy open_category]), notes = List<Text>()
  for applicant in intake.applicants {
    subjects.extend(applicant.subjects)
    categories.extend(applicant.categories)
  }

  for _, course in intake.courses {
    for subject in course.requirements.flat_map(requirement => requirement.subjects) {
      if not subjects.has(subject) { notes.push_unique("no applicant has the subject {subject}") }
    }
  }

  for quota, places in intake.places {
    if places > 0 and not categories.has(quota.category) {
      notes.push_unique("no applicant is in the category {quota.category}")
    }
  }

  for rank, standing in standings {
    quota = standing.quota() else continue
    applicant = intake.applicants[rank]

    // A loan isn't open to the lender's own members, but its place is meant for them.
    if not (intake.is_eligible(applicant, quota) or intake.is_eligible(applicant, quota.row())) {
      notes.push("{applicant.id} keeps a place in {quota.course}, but is no longer eligible for it")
    }
  }

  notes.map(note => "Check: {note}.\n").join("")
}

pub fn as_of(record: Record) -> Text {
  latest = record.rounds.last() else return "No round has been run yet."
  "As of round {record.rounds.size}, {wording.long_date(latest.date)}."
}

pub fn changes(intake: Intake, events: [Event]) -> Text {
  events.map(event => "{event.applicant}: {wording.change(intake, event.change)}.\n").join("")
}

// Every standing offer, best applicant first.
pub fn offers_csv(intake: Intake, standings: [Standing]) -> Text {
  var sheet = csv.Writer.for_people(',')
  sheet.write_row(["id", "name", "score", "course", "category", "status", "reply_by"])
  for rank, standing in standings {
    offer = standing.offer else continue
    applicant = intake.applicants[rank]
    sheet.write_row([
      applicant.id,
      applicant.name,
      wording.score(applicant.score),
      offer.quota.course,
      wording.category(offer.quota),
      match offer.status {
        :pending(_) => "pending"
        :accepted => "accepted"
        :kept => "kept"
      },
      if offer.status is :pending(reply_by) { "{reply_by}" } else { "" },
    ])
  }

  for_excel(sheet.take_text())
}

fn cutoff_rows(intake: Intake, standings: [Standing], latest: Date?) -> List<List<Text>> {
  var rows: List<List<Text>> = [
    ["course", "category", "cutoff", "places", "offers", "accepted", "waiting"],
  ]
  for quota, tally in cutoffs.tallies(intake, standings, latest) {
    rows.push([
      quota.course,
      wording.category(quota),
      tally.cutoff(intake).map(score => wording.score(score)) else "none",
      "{tally.places}",
      "{tally.holders.size}",
      "{tally.holders.count(rank => standings[rank].has_accepted())}",
      "{tally.waiting.size}",
    ])
  }

  rows
}

pub fn cutoffs_table(intake: Intake, standings: [Standing], latest: Date?) -> Text {
  alignments: List<unicode.Align> = [:left, :left, :right, :right, :right, :right, :right]
  unicode.format_table(cutoff_rows(intake, standings, latest), alignments)
}

pub fn cutoffs_csv(intake: Intake, standings: [Standing], latest: Date?) -> Text {
  var sheet = csv.Writer.for_people(',')
  for row in cutoff_rows(intake, standings, latest) { sheet.write_row(row) }
  for_excel(sheet.take_text())
}

// Without a byte-order mark, Excel garbles the accents in names such as Adébáyọ̀.
fn for_excel(text: Str) -> Text { "\u{feff}{text}" }

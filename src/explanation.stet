// Tells one applicant where they stand with each of their choices, and why. It's meant to be handed
// to them, so it names nobody else.
import ./cutoffs { Tally }
import ./intake { Applicant, Course, Intake, Quota, Requirement, open_category }
import ./record { Record }
import ./reports
import ./standing { Standing }
import ./wording { paragraph }

pub fn explain(intake: Intake, record: Record, rank: Size) -> Text {
  standings = record.ranked_standings(intake)
  tallies = cutoffs.tallies(intake, standings, record.latest_date())
  applicant = intake.applicants[rank]
  var text = "{applicant.name}, applicant {applicant.id}\n{reports.as_of(record)}\n\n"
  categories = [copy open_category] + applicant.categories
  text.add(
    paragraph(
      "Your score is {wording.score(applicant.score)}, which ranks {rank + 1} of {standings.size}."
        + " You are considered under {categories.join(" and ")}."
    )
  )

  for at, code in applicant.choices {
    text.add("\nChoice {at + 1}: {wording.course(intake, code)}\n")
    reasons = reasons_for(intake, tallies, rank, standings[rank], code)
    for reason in reasons { text.add(paragraph(reason, "  ")) }
  }

  text + history(intake, record, applicant)
}

fn reasons_for(
  intake: Intake,
  tallies: Map<Quota, Tally>,
  rank: Size,
  standing: Standing,
  code: Str,
) -> List<Text> {
  applicant = intake.applicants[rank]
  if standing.offer is some(offer) and offer.quota.course == code {
    category = wording.category(offer.quota)
    return ["You hold a place in the {category} category: {wording.status(offer.status)}."]
  }

  unmet = unmet_requirements(applicant, intake.courses[code])
  if not unmet.is_empty() { return unmet }
  if reason_not_in_line(applicant, standing, code) is some(reason) { return [reason] }

  var reasons = List<Text>()
  for quota, tally in tallies {
    if quota.course != code or (tally.places == 0 and tally.lent == 0) { continue }
    if tally.waiting.find(rank) is some(ahead) {
      reasons.push("Under {wording.category(quota)}, {place_in_line(intake, tally, rank, ahead)}")
    } else if tally.places > 0 and not quota.is_loan() {
      reasons.push("The places reserved for {quota.category} aren't open to you.")
    }
  }

  if reasons.is_empty() { ["It has no places to offer."] } else { reasons }
}

fn unmet_requirements(applicant: Applicant, course: Course) -> List<Text> {
  var reasons = List<Text>()
  if course.minimum_score is some(minimum) and not applicant.reaches_minimum(course) {
    reasons.push("Not eligible: it needs a score of at least {wording.score(minimum)}.")
  }

  for requirement in course.requirements {
    if not applicant.meets(requirement) {
      reasons.push("Not eligible: it needs {shortfall(applicant, requirement)}.")
    }
  }

  reasons
}

fn shortfall(applicant: Applicant, requirement: Requirement) -> Text {
  if requirement.subjects is [only] { return "{only}, which isn't among your subjects" }
  held = requirement.subjects.count(subject => applicant.subjects.has(subject))
  "{requirement.count} of {requirement.subjects.join(", ")}, and you have {held}"
}

fn reason_not_in_line(applicant: Applicant, standing: Standing, code: Str) -> Text? {
  if standing.has_withdrawn { return "You have withdrawn." }
  if standing.is_dropped() { return "You were dropped for letting an offer lapse." }
  if standing.declined.has(code) { return "You declined this course." }
  if standing.lapsed.first_where(lapse => lapse.course == code) is some(lapse) {
    return "Your offer lapsed, as it wasn't accepted by {wording.long_date(lapse.reply_by)}."
  }

  offer = try standing.offer
  if applicant.prefers(offer.quota.course, code) {
    return "You hold a place that you ranked higher."
  }

  if offer.status is :kept {
    "You asked not to be moved from the place that you hold."
  } else {
    none
  }
}

fn place_in_line(intake: Intake, tally: Tally, rank: Size, ahead: Int) -> Text {
  position = "You are number {ahead + 1} in line."
  if tally.places == 0 {
    return "every place is on loan until its holder leaves it. {position}"
  }

  // A round leaves no such vacancy, but there is one before the first, or if places were added.
  vacant = tally.places - tally.holders.size
  if vacant > 0 {
    return "the next round has {vacant.with_noun("place", "places")} to offer. {position}"
  }

  last = tally.holders.last() else panic("the quota has places, and none is vacant")
  cutoff = intake.applicants[last].score
  full = "no place is free, and the cutoff is {wording.score(cutoff)}."
  if rank < last {
    "{full} You now rank above someone who holds a place, but you weren't ahead of them in line"
      + " when it was offered, and an offer is never taken back. {position}"
  } else if intake.applicants[rank].score == cutoff {
    "{full} Equal scores are ranked by the tie-break score, and then by applicant id. {position}"
  } else {
    "{full} {position}"
  }
}

fn history(intake: Intake, record: Record, applicant: Applicant) -> Text {
  var text = ""
  for at, round in record.rounds {
    for event in round.events {
      if event.applicant != applicant.id { continue }
      text.add(paragraph("Round {at + 1}: {wording.change(intake, event.change)}.", "  "))
    }
  }

  if text.is_empty() { "" } else { "\nWhat has happened so far\n{text}" }
}

// Helpers for the tests of several modules.
import time { Date }
import ./intake { Applicant, Course, Intake, Lending, Quota, Score }
import ./round { Dates }
import ./standing { Letter, Offer, Standing, Status }

// A day of September 2026. Those after the 30th run on into the months that follow.
pub fn september(day: Int) -> Date {
  Date.of(2026, 9, 1)?.plus_days(day - 1) else panic("a season is short")
}

// A round on this day in September, with a week to reply.
pub fn week_from(day: Int) -> Dates {
  Dates { today: september(day), reply_by: september(day + 7) }
}

pub fn letter(course: Str, day: Int) -> Letter { Letter { course, date: september(day) } }

pub fn merit(course: Str) -> Quota { Quota { course, category: "merit" } }

pub fn catchment(course: Str) -> Quota { Quota { course, category: "catchment" } }

pub fn elds(course: Str) -> Quota { Quota { course, category: "elds" } }

pub fn from_elds(quota: Quota) -> Quota { Quota { ..quota, lent_by: "elds" } }

pub fn holding(quota: Quota, status: Status = :accepted) -> Standing {
  Standing { offer: Offer { quota, status } }
}

// The choices are separated by spaces.
pub fn applicant(id: Str, score: Score, choices: Str) -> Applicant {
  Applicant { id, name: "Student {id}", score, choices: choices.words().map(word => copy word) }
}

pub fn local(id: Str, score: Score, choices: Str) -> Applicant {
  Applicant { ..applicant(id, score, choices), categories: ["catchment"] }
}

pub fn in_elds(id: Str, score: Score, choices: Str) -> Applicant {
  Applicant { ..applicant(id, score, choices), categories: ["elds"] }
}

// An intake whose courses have no requirements.
pub fn intake_of(take places: List<(Quota, Size)>, take applicants: List<Applicant>) -> Intake {
  courses = Map.of(places, ((quota, _)) => (quota.course, Course { name: quota.course }))
  Intake(courses, Map.of_pairs(places), applicants)
}

// LAW has a merit place, a catchment place and some elds places, which it lends on these terms.
pub fn lending_law(elds_places: Size, terms: Lending, take applicants: List<Applicant>) -> Intake {
  rows = intake_of([(merit("LAW"), 1), (catchment("LAW"), 1), (elds("LAW"), elds_places)], [])
  Intake(rows.courses, rows.places, applicants, Map.of_pairs([(elds("LAW"), terms)]))
}

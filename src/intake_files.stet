// Reads courses.csv, places.csv, applicants.csv and subjects.csv. Ids and course codes are kept in
// upper case, and categories and subjects in lower case, so it doesn't matter how they were typed.
import unicode
import ./intake { Applicant, Course, Intake, Lending, Quota, Requirement, Score }
import ./intake { has_only_rows, ids_differ, lends_to_rows, open_category }
import ./sheet { BadRow, Row }

// It stops at the first file that has mistakes, since they'd show up again in the next.
// `known_subjects` is none if the office keeps no list of them.
pub fn read_intake(
  courses_csv: Str,
  places_csv: Str,
  applicants_csv: Str,
  known_subjects: Set<Text>? = none,
) -> Intake {
  // Rule 11. No course or applicant has a subject that the list leaves out.
  claim if succeeds {
    (every _, course in result.courses { asks_for_known(course, known_subjects) })
      and every applicant in result.applicants { are_known(applicant.subjects, known_subjects) }
  }

  courses = read_courses(courses_csv, known_subjects)
  places = read_places(places_csv, courses)
  lending = read_lending(places_csv, courses, places)
  applicants = read_applicants(applicants_csv, courses, places, known_subjects)
  Intake(courses, places, applicants, lending)
}

pub fn read_subjects(text: Str) -> Set<Text> {
  var subjects = Set<Text>()
  sheet.each_row("subjects.csv", text, ["subject"], row => {
    _ = subjects.add(unicode.name_key(row.text("subject")))
  })

  subjects
}

spec fn are_known(subjects: [Text], known_subjects: Set<Text>?) -> Bool {
  known = known_subjects else return true
  every subject in subjects { known.has(subject) }
}

spec fn asks_for_known(course: Course, known_subjects: Set<Text>?) -> Bool {
  every requirement in course.requirements { are_known(requirement.subjects, known_subjects) }
}

// A misspelled subject is refused, since it would pass over an applicant who qualifies.
fn check_subjects(subjects: [Text], known_subjects: Set<Text>?) {
  claim succeeds == are_known(subjects, known_subjects)

  known = known_subjects else return
  for subject in subjects {
    if not known.has(subject) {
      fail BadRow { message: "{subject} isn't a subject in subjects.csv" }
    }
  }
}

fn read_courses(text: Str, known_subjects: Set<Text>?) -> Map<Text, Course> {
  claim if succeeds {
    every _, course in result { asks_for_known(course, known_subjects) }
  }

  var courses = Map<Text, Course>()
  sheet.each_row("courses.csv", text, ["code", "name", "minimum_score", "subjects"], row => {
    invariant every _, course in courses { asks_for_known(course, known_subjects) }

    code = row.text("code").upper_ascii()
    if courses.has(code) { fail BadRow { message: "{code} is listed twice" } }
    courses[code] = Course {
      name: row.text("name"),
      minimum_score: read_score(row, "minimum_score"),
      requirements: row.items("subjects").map(item => read_requirement(item, known_subjects)),
    }
  })

  courses
}

// Reads "English", "Physics|Chemistry" or "2 of History|Government|Economics".
fn read_requirement(text: Str, known_subjects: Set<Text>?) -> Requirement {
  claim if succeeds { are_known(result.subjects, known_subjects) }

  var count = 1, has_count = false, names = unicode.name_key(text)
  if names.cut_text(" of ") is (digits, some(rest)) and digits.to_int() is some(number) {
    (count, has_count, names) = (number, true, copy rest)
  }

  subjects = Set.of(sheet.items(names, '|')).keys()
  if has_count and subjects.size == 1 {
    fail BadRow {
      message: "\"{text}\" has a count but just one subject: alternatives are separated by |, and a"
        + " comma means \"and\"",
    }
  }

  if not 1 <= count <= subjects.size {
    fail BadRow { message: "\"{text}\" asks for {count} of {subjects.size} subjects" }
  }

  check_subjects(subjects, known_subjects)
  Requirement { count, subjects }
}

fn read_score(row: Row, column: Str) -> Score? {
  cell = try row.optional(column)
  if Score.read(cell) is some(score) and score >= 0 { return score }
  fail BadRow { message: "{column} is \"{cell}\", not a number from 0 up with at most 4 decimals" }
}

fn course_code(cell: Str, courses: Map<Text, Course>) -> Text {
  code = cell.upper_ascii()
  if not courses.has(code) { fail BadRow { message: "{code} isn't in courses.csv" } }
  code
}

fn read_quota(row: Row, courses: Map<Text, Course>) -> Quota {
  course = course_code(row.text("course"), courses)
  Quota { course, category: unicode.name_key(row.text("category")) }
}

fn read_places(text: Str, courses: Map<Text, Course>) -> Map<Quota, Size> {
  claim if succeeds { has_only_rows(result) }

  var places = Map<Quota, Size>()
  sheet.each_row("places.csv", text, ["course", "category", "places"], row => {
    quota = read_quota(row, courses)
    if places.has(quota) {
      fail BadRow { message: "{quota.course} {quota.category} is listed twice" }
    }

    cell = row.text("places")
    places[quota] = Size.of(cell.to_int() else -1)
      else fail BadRow { message: "places is \"{cell}\", not a whole number from 0 up" }
  })

  listed = Set.of(places.map((quota, _) => quota.course))
  for code, _ in courses {
    if not listed.has(code) { fail sheet.mistake("places.csv has no row for {code}") }
  }

  places
}

// This is a second pass over places.csv, since a row may lend to one that's further down.
fn read_lending(
  text: Str,
  courses: Map<Text, Course>,
  places: Map<Quota, Size>,
) -> Map<Quota, Lending> {
  claim if succeeds { lends_to_rows(result, places) }

  var lending = Map<Quota, Lending>()
  sheet.each_row("places.csv", text, ["course", "category"], row => {
    invariant lends_to_rows(lending, places)

    lender = read_quota(row, courses)
    to = read_lend_to(row, lender, places)
    has_date = row.has("lend_from") and row.optional("lend_from") is not none
    if not to.is_empty() {
      lending[lender] = Lending { to, from: if has_date { row.date("lend_from") } else { none } }
    } else if has_date {
      fail BadRow { message: "lend_from is given without lend_to" }
    }
  })

  lending
}

fn read_lend_to(row: Row, lender: Quota, places: Map<Quota, Size>) -> List<Text> {
  if not row.has("lend_to") { return [] }

  var to = List<Text>()
  for item in row.items("lend_to") {
    if lender.category == open_category {
      fail BadRow { message: "a merit row can't have lend_to, since its places aren't reserved" }
    }

    category = unicode.name_key(item)
    if category == lender.category {
      fail BadRow { message: "lend_to lists {category}, which is the row's own category" }
    }

    if to.has(category) { fail BadRow { message: "lend_to lists {category} twice" } }
    if not places.has(Quota { ..lender, category }) {
      fail BadRow { message: "lend_to lists {category}, which {lender.course} has no row for" }
    }

    to.push(category)
  }

  to
}

fn read_applicants(
  text: Str,
  courses: Map<Text, Course>,
  places: Map<Quota, Size>,
  known_subjects: Set<Text>?,
) -> List<Applicant> {
  claim if succeeds { ids_differ(result) }
  claim if succeeds {
    every applicant in result { are_known(applicant.subjects, known_subjects) }
  }

  known_categories = Set.of(places.map((quota, _) => quota.category))
  columns = ["id", "name", "score", "tie_break", "categories", "subjects", "choices"]
  var applicants = List<Applicant>(), ids = Set<Text>()
  sheet.each_row("applicants.csv", text, columns, row => {
    invariant ids_differ(applicants)
    invariant every applicant in applicants { ids.has(applicant.id) }
    invariant every applicant in applicants { are_known(applicant.subjects, known_subjects) }

    id = row.text("id").upper_ascii()
    if not ids.add(id) { fail BadRow { message: "{id} is listed twice" } }
    applicants.push(Applicant {
      id,
      name: row.text("name"),
      score: read_score(row, "score") else fail BadRow { message: "score is empty" },
      tie_break: read_score(row, "tie_break") else 0,
      categories: read_categories(row, known_categories),
      subjects: read_subjects_passed(row, known_subjects),
      choices: read_choices(row, courses),
    })
  })

  applicants
}

// A misspelled category is refused, since it would cost the applicant a reserved place.
fn read_categories(row: Row, known: Set<Text>) -> List<Text> {
  var categories = List<Text>()
  for item in row.items("categories") {
    category = unicode.name_key(item)
    if category == open_category { continue }
    if not known.has(category) {
      fail BadRow { message: "{category} isn't a category in places.csv" }
    }

    categories.push_unique(category)
  }

  categories
}

fn read_subjects_passed(row: Row, known_subjects: Set<Text>?) -> List<Text> {
  subjects = row.items("subjects").map(subject => unicode.name_key(subject))
  check_subjects(subjects, known_subjects)
  subjects
}

fn read_choices(row: Row, courses: Map<Text, Course>) -> List<Text> {
  var choices = List<Text>()
  for item in row.items("choices") {
    code = course_code(item, courses)
    if choices.has(code) { fail BadRow { message: "{code} is chosen twice" } }
    choices.push(code)
  }

  if choices.is_empty() { fail BadRow { message: "choices is empty" } }
  choices
}

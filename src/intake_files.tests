import ./helpers { catchment, elds, merit, september }
import ./sheet { Mistakes }

const courses_header = "code,name,minimum_score,subjects\n"
const places_header = "course,category,places\n"
const applicants_header = "id,name,score,tie_break,categories,subjects,choices\n"

const law = "LAW,Law,60.5,English; 2 of History|Government|Yoruba\n"
const law_places = "LAW,merit,2\nLAW,catchment,1\n"

fn read_rows(courses: Str, places: Str, applicants: Str) -> Intake {
  read_intake(courses_header + courses, places_header + places, applicants_header + applicants)
}

fn mistakes_in(courses: Str = law, places: Str = law_places, applicants: Str = "") -> List<Text> {
  _ = read_rows(courses, places, applicants) catch e { return e.messages }
  []
}

test "the three files make an intake" {
  intake = read_rows(law, law_places, "U1,Ada Obi,71.25,280,catchment,English;Yoruba,LAW\n")
  expect intake.courses["LAW"] == Course {
    name: "Law",
    minimum_score: 60.5,
    requirements: [
      Requirement { count: 1, subjects: ["english"] },
      Requirement { count: 2, subjects: ["history", "government", "yoruba"] },
    ],
  }

  expect intake.places.keys() == [merit("LAW"), catchment("LAW")]
  expect intake.places.values() == [2, 1]
  expect intake.applicants == [
    Applicant {
      id: "U1",
      name: "Ada Obi",
      score: 71.25,
      tie_break: 280,
      categories: ["catchment"],
      subjects: ["english", "yoruba"],
      choices: ["LAW"],
    },
  ]
}

test "a spreadsheet's habits don't matter" {
  tidy = read_rows(law, law_places, "U1,Ada,70,,catchment,English;Yoruba,LAW\n")
  untidy = "\u{feff}Phone, ID ,Name,Score,Tie_Break,Categories,Subjects,Choices\r\n"
    + "0803, u1 ,Ada,70.0,,Merit; CATCHMENT,\"ENGLISH, yoruba;\",law\r\n,,,,,,,\r\n"
  expect read_intake(courses_header + law, places_header + law_places, untidy).applicants
    == tidy.applicants
}

test "every mistake among the applicants is reported, with its line" {
  rows = """
    U1,Ada,70,,,,LAW
    u1,Ada,70,,,,LAW
    U2,,70,,,,LAW
    U3,Bola,,,,,LAW
    U4,Chidi,-1,,,,LAW
    U5,Dayo,70,1.23456,,,LAW
    U6,Efe,70,,catchmnet,,LAW
    U7,Femi,70,,,,LAW;MED
    U8,Gozie,70,,,,LAW;law
    U9,Hauwa,70,,,,;
    U10,"Ife\nOba",70,,,,LAW
    U11,Jide
    """
  expect mistakes_in(applicants: rows) == [
    "applicants.csv line 3: U1 is listed twice",
    "applicants.csv line 4: name is empty",
    "applicants.csv line 5: score is empty",
    "applicants.csv line 6: score is \"-1\", not a number from 0 up with at most 4 decimals",
    "applicants.csv line 7: tie_break is \"1.23456\", not a number from 0 up with at most 4 decimals",
    "applicants.csv line 8: catchmnet isn't a category in places.csv",
    "applicants.csv line 9: MED isn't in courses.csv",
    "applicants.csv line 10: LAW is chosen twice",
    "applicants.csv line 11: choices is empty",
    "applicants.csv line 12: a cell has a line break in it, which can hide rows, so look for a"
      + " stray quote such as a ditto mark",
    "applicants.csv line 14: a row has a different number of cells than the header",
  ]
}

test "a control character is refused in a cell that's read" {
  expect mistakes_in(applicants: "U1,Ife{each("\t", "\u{2028}")}Oba,70,,,,LAW")
    == ["applicants.csv line 2: name has a line break or another control character in it"]
}

test "mistakes in the courses and their places" {
  expect mistakes_in(courses: law + law) == ["courses.csv line 3: LAW is listed twice"]
  expect mistakes_in(courses: "LAW,Law,,3 of Art|Music|art\n")
    == ["courses.csv line 2: \"3 of Art|Music|art\" asks for 3 of 2 subjects"]
  expect mistakes_in(places: "") == ["places.csv has no row for LAW"]
  expect mistakes_in(places: "LAW,merit,1\nLAW,Merit,1\nLAW,elds,-1\nLAW,staff,1.5\nMED,merit,1")
    == [
      "places.csv line 3: LAW merit is listed twice",
      "places.csv line 4: places is \"-1\", not a whole number from 0 up",
      "places.csv line 5: places is \"1.5\", not a whole number from 0 up",
      "places.csv line 6: MED isn't in courses.csv",
    ]
}

test "a count of just one subject is refused, with advice" {
  asked = each("1 of Art", "2 OF Art", "1 of Art|", "1 of Art|art", "2 of Art|art")
  expect mistakes_in(courses: "LAW,Law,,{asked}; Music\n") == [
    "courses.csv line 2: \"{asked}\" has a count but just one subject: alternatives are separated"
      + " by |, and a comma means \"and\"",
  ]
}

test "however a count's subjects are separated, it's refused or admits just those with enough" {
  listed = ["Biology", "Agric", "Physics"][..each(2, 3)]
  count = each(1..=3)
  separator = each("|", " | ", ",", ", ", ";", "; ")
  cell = "{each("", "English; ", "English, ")}{count} of {listed.join(separator)}"
  passed = listed.filter(_ => each(false, true))
  row = "U1,Ada,70,,,English;{passed.join(";")},LAW"
  intake = read_rows("LAW,Law,,\"{cell}\"", law_places, row) catch e {
    expect count > listed.size or not separator.has('|')
    expect e.messages[0].starts_with("courses.csv line 2: ")
    return
  }

  expect intake.applicants[0].qualifies_for(intake.courses["LAW"]) == (passed.size >= count)
}

const lending_header = "course,category,places,lend_to,lend_from\n"

fn lending_in(places_csv: Str) -> Map<Quota, Lending> {
  read_intake("{courses_header}{law}ECO,Economics,,\n", places_csv, applicants_header).lending
}

test "a row may lend to rows above and below it, from a date or from the start" {
  rows = """
    LAW,merit,1,,
    law,ELDS,2," Catchment, MERIT;",2026-09-09
    ECO,merit,1,,
    LAW,catchment,1,elds,
    """
  expect lending_in(lending_header + rows) == Map.of_pairs([
    (elds("LAW"), Lending { to: ["catchment", "merit"], from: september(9) }),
    (catchment("LAW"), Lending { to: ["elds"] }),
  ])
}

test "either column on lending may be left out" {
  expect lending_in("{places_header}{law_places}ECO,merit,1\n").is_empty()
  rows = "LAW,merit,1,\nECO,merit,1,\nLAW,elds,1,"
  expect lending_in("course,category,places, Lend_To\n{rows}merit")
    == Map.of_pairs([(elds("LAW"), Lending { to: ["merit"] })])
  expect lending_in("course,category,places,lend_from\n{rows}").is_empty()
  expect lending_in("course,category,places,lend_from\n{rows}2026-09-09") fails Mistakes {
    messages: ["places.csv line 4: lend_from is given without lend_to"],
  }
}

test "every mistake in lending is reported, with its line" {
  rows = """
    LAW,merit,1,elds,
    LAW,elds,1,merit; ELDS,
    LAW,catchment,1,merit; elds; Merit,
    LAW,staff,1,catchmnt,
    ECO,elds,1,catchment,
    ECO,staff,1,elds,2026-02-30
    ECO,sport,1,;,2026-09-09
    """
  expect lending_in(lending_header + rows) fails Mistakes {
    messages: [
      "places.csv line 2: a merit row can't have lend_to, since its places aren't reserved",
      "places.csv line 3: lend_to lists elds, which is the row's own category",
      "places.csv line 4: lend_to lists merit twice",
      "places.csv line 5: lend_to lists catchmnt, which LAW has no row for",
      "places.csv line 6: lend_to lists catchment, which ECO has no row for",
      "places.csv line 7: lend_from is \"2026-02-30\", not a date such as 2026-09-21",
      "places.csv line 8: lend_from is given without lend_to",
    ],
  }
}

fn mistakes_against(subjects_csv: Str, courses: Str = law, applicants: Str = "") -> List<Text> {
  _ = read_intake(
    courses_header + courses,
    places_header + law_places,
    applicants_header + applicants,
    read_subjects(subjects_csv),
  ) catch e {
    return e.messages
  }

  []
}

const law_subjects = "subject\nEnglish\nHistory\nGovernment\nYoruba\n"

test "the list of subjects may have any case, repeats, other columns and subjects that nobody uses" {
  untidy = "\u{feff}Code, Subject \r\n1,ENGLISH\r\n2, english \r\n,\r\n3,YORÙBÁ\r\n4,Fine Art\r\n"
  courses = "LAW,Law,,English; 1 of Yorùbá | english\n"
  expect mistakes_against(untidy, courses, "U1,Ada,70,,,eNGLISH; yorùbá,LAW\n") == []
}

test "each row with a subject that isn't listed is reported, with its line" {
  rows = "U1,Ada,70,,,Englsh;Yoruba,LAW\nU2,Bola,70,,,,LAW\nU3,Efe,70,,,English;Histry,LAW\n"
  expect mistakes_against(law_subjects, applicants: rows) == [
    "applicants.csv line 2: englsh isn't a subject in subjects.csv",
    "applicants.csv line 4: histry isn't a subject in subjects.csv",
  ]
  expect mistakes_in(applicants: rows) == []

  asked = each("Histry", "English; Yoruba|Histry", "2 of Histry|Yoruba|English")
  expect mistakes_against(law_subjects, "LAW,Law,,{asked}\n")
    == ["courses.csv line 2: histry isn't a subject in subjects.csv"]
}

test "an empty or damaged list of subjects isn't taken for no list" {
  expect mistakes_against("subject\n")
    == ["courses.csv line 2: english isn't a subject in subjects.csv"]
  expect mistakes_against(each("", "subjects\nEnglish\n"))
    == ["subjects.csv has no column called subject"]
  expect mistakes_against("code,subject\n1,\n") == ["subjects.csv line 2: subject is empty"]
}

test "a misspelled heading is refused" {
  expect read_intake("code,name,minimum,subjects\n", "", "") fails Mistakes {
    messages: ["courses.csv has no column called minimum_score"],
  }
}

test "a damaged file is read or refused, and never crashes the reader" (at: u16, byte: u8?) {
  var files =
    [law, law_places, "U1,Ada,71.25,280,catchment,English;Yoruba,LAW\n"].map(it => copy it.bytes)
  edit file = files[each(0..3)]
  index = Int(at) % file.size
  if byte is some(new) { file[index] = new } else { file.truncate(index) }
  _ = mistakes_in(files[0].utf8_lossy(), files[1].utf8_lossy(), files[2].utf8_lossy())
}

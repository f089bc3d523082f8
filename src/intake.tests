fn scoring(id: Str, score: Score, tie_break: Score = 0) -> Applicant {
  Applicant { id, name: id, score, tie_break }
}

fn with_law(course: Course) -> Intake {
  places = Map.of(["merit", "catchment", "elds"], category => (law(category), Size(1)))
  Intake(Map.of_pairs([("LAW", course)]), places, [])
}

fn law(category: Str) -> Quota { Quota { course: "LAW", category } }

test "applicants are ranked by score, then by tie-break, then by id" {
  applicants = [scoring("D", 70), scoring("C", 70), scoring("E", 70, 1), scoring("F", 70.0001)]
  expect Intake(Map(), Map(), applicants).applicants.map(it => it.id) == ["F", "E", "C", "D"]
}

test "a score that equals the minimum is enough" {
  intake = with_law(Course { name: "Law", minimum_score: 60 })
  expect intake.is_eligible(scoring("A", 60), law("merit"))
  expect not intake.is_eligible(scoring("A", 59.9999), law("merit"))
}

test "every subject requirement has to be met" {
  english = Requirement { count: 1, subjects: ["english"] }
  arts = Requirement { count: 2, subjects: ["history", "government", "yoruba"] }
  course = Course { name: "Law", requirements: [english, arts] }
  ada = scoring("A", 60)
  expect Applicant { ..ada, subjects: ["yoruba", "english", "history"] }.qualifies_for(course)
  expect not Applicant { ..ada, subjects: ["yoruba", "history"] }.qualifies_for(course)
  expect not Applicant { ..ada, subjects: ["english", "yoruba", "yoruba"] }.qualifies_for(course)
}

test "a reserved place is only for its category" {
  intake = with_law(Course { name: "Law" })
  local = Applicant { ..scoring("A", 60), categories: ["catchment"] }
  expect intake.is_eligible(local, law("merit")) and intake.is_eligible(local, law("catchment"))
  expect not intake.is_eligible(local, law("elds"))
}

test "a move up is to a higher choice, or to a category that's filled earlier" {
  intake = with_law(Course { name: "Law" })
  ada = Applicant { ..scoring("A", 60), choices: ["LAW", "ECO"] }
  economics = Quota { course: "ECO", category: "merit" }
  expect intake.is_move_up(ada, economics, law("catchment"))
  expect intake.is_move_up(ada, law("catchment"), law("merit"))
  expect not intake.is_move_up(ada, law("catchment"), economics)
  expect not intake.is_move_up(ada, law("merit"), law("catchment"))
  expect not intake.is_move_up(ada, law("merit"), law("merit"))
}

fn loan(category: Str, lender: Str) -> Quota { Quota { ..law(category), lent_by: lender } }

test "a loan is for those who are eligible under its category, and aren't in the lender's" {
  intake = with_law(Course { name: "Law", minimum_score: 60 })
  local = Applicant { ..scoring("A", 60), categories: ["catchment"] }
  expect intake.is_eligible(local, each(loan("merit", "elds"), loan("catchment", "elds")))
  expect not intake.is_eligible(local, each(loan("merit", "catchment"), loan("elds", "catchment")))
  expect not intake.is_eligible(scoring("A", 60), loan("catchment", "elds"))
  expect not intake.is_eligible(scoring("A", 59), loan("merit", "elds"))
}

test "loans are filled after the rows: by the lender's row, then as listed, and then the rest" {
  rows = with_law(Course { name: "Law" })
  lending = Map.of_pairs([
    (law("elds"), Lending { to: ["catchment", "merit"] }),
    (law("catchment"), Lending { to: ["elds"] }),
  ])
  intake = Intake(rows.courses, rows.places, [], lending)
  in_order = rows.places.keys() + [
    loan("elds", "catchment"),
    loan("merit", "catchment"),
    loan("catchment", "elds"),
    loan("merit", "elds"),
  ]
  for from, held in in_order {
    for to, wanted in in_order {
      expect intake.is_move_up(scoring("A", 60), held, wanted) == (to < from)
    }
  }
}

// What the admissions office supplies: the courses, their places and the applicants. This module
// says who is eligible for what, and who ranks above whom.
import time { Date }

pub type Score = Decimal(4)

// The category that every applicant belongs to. All others are reserved.
pub const open_category: Str = "merit"

// An applicant needs at least `count` of these subjects.
pub data Requirement { count: Size, subjects: List<Text> }

pub data Course { name: Text, minimum_score: Score? = none, requirements: List<Requirement> = [] }

// The share of one course's places that's set aside for one category. That's a row of places.csv,
// or else a loan, which is the places that the row of the category `lent_by` has lent to this one.
pub data Quota { course: Text, category: Text, lent_by: Text? = none }

pub fn Quota.is_loan(self) -> Bool { @lent_by is not none }

// The row of places.csv that this quota's places count against.
pub fn Quota.row(self) -> Quota {
  Quota { course: @course, category: @lent_by else @category, lent_by: none }
}

// The row of this quota's own category, which for a loan is the one that borrows.
pub fn Quota.ordinary(self) -> Quota { Quota { ..self, lent_by: none } }

// The categories that a row lends its unwanted places to, in order, and the day that it starts to.
pub data Lending { to: List<Text>, from: Date? = none }

pub fn Lending.has_started(self, today: Date) -> Bool { (@from else today) <= today }

pub data Applicant {
  id: Text,
  name: Text,
  score: Score,
  tie_break: Score = 0,
  categories: List<Text> = [],
  subjects: List<Text> = [],
  choices: List<Text> = [],  // course codes, with the favourite first
}

pub fn Applicant.outranks(self, other: Applicant) -> Bool {
  if @score != other.score { return @score > other.score }
  if @tie_break != other.tie_break { return @tie_break > other.tie_break }
  @id < other.id
}

// Where a course is among the choices, from 0. One that wasn't chosen comes after them all.
pub fn Applicant.preference(self, course: Str) -> Int {
  @choices.find_where(choice => choice == course) else @choices.size
}

pub fn Applicant.prefers(self, course: Str, other: Str) -> Bool {
  @preference(course) < @preference(other)
}

pub fn Applicant.belongs_to(self, category: Str) -> Bool {
  category == open_category or @categories.has(category)
}

// A loan isn't open to the lender's own members, who have the first call on its places.
pub fn Applicant.is_considered_under(self, quota: Quota) -> Bool {
  @belongs_to(quota.category) and not (quota.lent_by is some(lender) and @belongs_to(lender))
}

pub fn Applicant.meets(self, requirement: Requirement) -> Bool {
  requirement.subjects.count(subject => @subjects.has(subject)) >= requirement.count
}

pub fn Applicant.reaches_minimum(self, course: Course) -> Bool {
  minimum = course.minimum_score else return true
  @score >= minimum
}

pub fn Applicant.qualifies_for(self, course: Course) -> Bool {
  @reaches_minimum(course) and course.requirements.all(requirement => @meets(requirement))
}

pub spec fn ids_differ(applicants: [Applicant]) -> Bool {
  applicants.all_distinct(applicant => applicant.id)
}

pub spec fn has_only_rows(places: Map<Quota, Size>) -> Bool {
  every quota, _ in places { not quota.is_loan() }
}

// Whether the course has a row for each category that's lent to.
pub spec fn lends_to_rows(lending: Map<Quota, Lending>, places: Map<Quota, Size>) -> Bool {
  every row, terms in lending {
    every category in terms.to { places.has(Quota { ..row, category }) }
  }
}

pub type Intake {
  pub readonly courses: Map<Text, Course>,    // by code
  pub readonly places: Map<Quota, Size>,      // a course's categories are filled in this order
  pub readonly applicants: List<Applicant>,   // best first, so an index here is called a rank
  pub readonly lending: Map<Quota, Lending>,  // by row, for the rows that lend
}
  claim every worse in 0..@applicants.size {
    every better in 0..worse { not @applicants[worse].outranks(@applicants[better]) }
  }
  // Nobody ranks above someone with a higher score.
  claim every worse in 0..@applicants.size {
    every better in 0..worse { @applicants[better].score >= @applicants[worse].score }
  }
  // Equal scores go by the tie-break score, and then by id.
  claim every worse, below in @applicants {
    every above in @applicants[..worse] {
      if above.score == below.score {
        above.tie_break > below.tie_break
          or (above.tie_break == below.tie_break and above.id < below.id)
      }
    }
  }
  // The record goes by id, so two applicants who shared one would share an offer.
  claim ids_differ(@applicants)
  claim has_only_rows(@places) and lends_to_rows(@lending, @places)

pub fn Intake.new(
  take courses: Map<Text, Course>,
  take places: Map<Quota, Size>,
  take applicants: List<Applicant>,
  take lending: Map<Quota, Lending> = Map(),
) -> Intake {
  proved require ids_differ(applicants), has_only_rows(places), lends_to_rows(lending, places)
  claim is_permutation(result.applicants, old applicants)
  claim identical(result.courses, old courses) and identical(result.places, old places)
  claim identical(result.lending, old lending)

  applicants.sort_with((a, b) => a.outranks(b))
  Intake { courses, places, applicants, lending }
}

pub fn Intake.is_eligible(self, applicant: Applicant, quota: Quota) -> Bool {
  claim result
    == (@places.has(quota.row())
      and (quota.category == "merit" or applicant.categories.has(quota.category))
      and not (quota.lent_by is some(lender)
        and (lender == "merit" or applicant.categories.has(lender)))
      and @courses.get(quota.course) is some(asked)
      and not (asked.minimum_score is some(minimum) and applicant.score < minimum)
      and every needed in asked.requirements {
        needed.subjects.count(subject => applicant.subjects.has(subject)) >= needed.count
      })

  course = @courses.get(quota.course) else return false
  applicant.is_considered_under(quota)
    and @places.has(quota.row())
    and applicant.qualifies_for(course)
}

// Whether a round on this day may give out places in this quota.
pub spec fn Intake.is_open(self, quota: Quota, today: Date) -> Bool {
  if not quota.is_loan() { return @places.has(quota) }
  @places.has(quota.row())
    and @lending.get(quota.row()) is some(terms)
    and terms.to.has(quota.category)
    and not (terms.from is some(first_day) and today < first_day)
}

// Whether `other` has an earlier call than this loan on the lender's places: it's the lender's own
// row, or a loan that the row lists before this one.
pub spec fn Intake.has_earlier_call(self, other: Quota, loan: Quota) -> Bool {
  if not loan.is_loan() or other.row() != loan.row() { return false }
  if not other.is_loan() { return true }
  @lending.get(loan.row()) is some(terms)
    and terms.to.find(other.category) is some(at)
    and not terms.to[..at + 1].has(loan.category)
}

// The loans that a row may make in a round on this day, in order.
pub fn Intake.loans_from(self, row: Quota, today: Date) -> List<Quota> {
  claim if @places.has(row) {
    every loan: Quota {
      result.has(loan) == (loan.is_loan() and loan.row() == row and @is_open(loan, today))
    }
  }

  terms = @lending.get(row) else return []
  if not terms.has_started(today) { return [] }
  terms.to.map(category => Quota { course: row.course, category, lent_by: row.category })
}

// Loans come after all the rows: by the lender's row, and then as that row lists them, with any
// that it no longer lists last.
pub fn Intake.filling_order(self, quota: Quota) -> (Bool, Int, Int) {
  if not quota.is_loan() { return (false, @row_number(quota), 0) }
  row = quota.row()
  terms = @lending.get(row) else return (true, @row_number(row), 0)
  (true, @row_number(row), terms.to.find(quota.category) else terms.to.size)
}

// From 0. A row that has been removed comes after them all.
pub fn Intake.row_number(self, row: Quota) -> Int { @places.position(row) else @places.size }

// Whether going from one quota to another is a move up. Within a course, a move to a category
// that's filled earlier counts, since it frees a reserved place for someone who needs it.
pub fn Intake.is_move_up(self, applicant: Applicant, from: Quota, to: Quota) -> Bool {
  if to.course == from.course { return @filling_order(to) < @filling_order(from) }
  applicant.prefers(to.course, from.course)
}

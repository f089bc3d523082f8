// Plays whole seasons against a slow model, which shares no code with the program and fills places
// another way: one move at a time, always by the best applicant who can.
import random
import ./helpers { september }
import ./intake { Applicant, Course, Intake, Lending, Quota, Requirement, Score }
import ./round { Dates, Event, Reply }
import ./standing { Answer, Standing }

const course_codes: List<Text> = ["MED", "LAW", "ECO"]
const category_names: List<Text> = ["merit", "catchment", "elds"]

type Seat { course: Int, category: Int, lender: Int? = none }

// An offer that ended. It began as the first of these courses and moved up to the last, and it
// came to each on the matching day.
type Missed { courses: List<Int>, days: List<Int>, deadline: Int, is_forgiven: Bool = false }

fn Missed.was_open(self, course: Int, day: Int) -> Bool {
  @courses.find(course) is some(at) and @days[at] <= day <= @deadline
}

fn Missed.was_declined(self, course: Int, day: Int) -> Bool {
  @courses.last() == course and @was_open(course, day)
}

type Student {
  score: Int,
  is_in: List<Bool>,  // by category
  has_biology: Bool,
  choices: List<Int>,
  seat: Seat? = none,
  deadline: Int? = none,  // none once the offer is accepted
  is_staying: Bool = false,
  is_gone: Bool = false,
  declined: List<Int> = [],
  courses_held: List<Int> = [],         // since the student last had no seat
  days_given: List<Int> = [],           // for each of those
  first_offers: Map<Int, Int> = Map(),  // the day, by course
  missed: List<Missed> = [],
  refused_since: List<Missed> = [],  // the offers that were declined after one was missed
  found_accepts: List<Int> = [],     // the courses named by timely replies that were recorded late
  found_keeps: List<Int> = [],
  back_in_line: List<Int> = [],  // the courses of those replies, if this round has to say so
  is_dropped: Bool = false,
  was_not_silent: Bool = false,
}

// What a row says about lending. `from` is a day in September.
type Terms { to: List<Int> = [], from: Int? = none }

// The places and the terms are by course, and then by category.
type Model { students: List<Student>, places: List<List<Int>>, terms: List<List<Terms>> }

// All the seats that a course could have, in the order that they count as filled.
fn Model.seats(self, course: Int) -> List<Seat> {
  var seats = List.filled_by(3, category => Seat { course, category })
  for lender in 1..3 {
    for category in @terms[course][lender].to + [0, 1, 2] {
      if category != lender { seats.push_unique(Seat { course, category, lender }) }
    }
  }

  seats
}

// MED needs biology, and LAW needs a score of 2.
fn Student.would_take(self, seat: Seat, in_order: [Seat]) -> Bool {
  if seat.lender is some(lender) and @is_in[lender] { return false }
  if @is_dropped { return false }
  if @is_gone or @declined.has(seat.course) or not @is_in[seat.category] { return false }
  if @missed.any(it => it.courses.last() == seat.course and not it.is_forgiven) { return false }
  if (seat.course == 0 and not @has_biology) or (seat.course == 1 and @score < 2) { return false }
  new = @choices.find(seat.course) else return false
  held = @seat else return true
  if held.course == seat.course {
    return in_order.first_where(it => it == seat or it == held) != held
  }

  not @is_staying and @choices[..new].all(course => course != held.course)
}

// The seat that a row's vacancy would be given as, if it has one that anybody would take.
fn Model.on_offer(self, course: Int, row: Int, day: Int) -> Seat? {
  taken = @students.count(
    it => it.seat is some(seat)
      and seat.course == course
      and (seat.lender else seat.category) == row
  )
  if taken >= @places[course][row] { return none }

  var seats: List<Seat> = [Seat { course, category: row }]
  terms = @terms[course][row]
  if day >= (terms.from else 0) {
    seats += terms.to.map(category => Seat { course, category, lender: row })
  }

  in_order = @seats(course)
  seats.first_where(seat => @students.any(it => it.would_take(seat, in_order)))
}

fn Model.move_someone(edit self, day: Int) -> Bool {
  in_order = List.filled_by(3, course => @seats(course))
  on_offer = List.filled_by(9, at => @on_offer(at / 3, at % 3, day))
  for edit student in @students {
    for course in copy student.choices {
      for seat in in_order[course] {
        if on_offer.has(seat) and student.would_take(seat, in_order[course]) {
          student.seat = seat
          return true
        }
      }
    }
  }

  false
}

fn Model.play(edit self, day: Int, drops: Bool) {
  for edit student in @students {
    if student.seat is some(seat) and student.deadline is some(deadline) and deadline < day {
      student.missed.push(Missed {
        courses: student.courses_held,
        days: student.days_given,
        deadline,
      })

      student.seat = none
    }

    is_spared = student.is_gone or student.was_not_silent or student.seat is not none
    if drops and student.missed.size > 0 and not is_spared { student.is_dropped = true }

    student.back_in_line =
      student.back_in_line.filter(course => student.would_take(Seat { course, category: 0 }, []))
  }

  before = copy @students
  while @move_someone(day) {}
  for at, was in before {
    edit student = @students[at]
    course = student.seat?.course else continue
    if course == was.seat?.course { continue }
    if was.seat is none { (student.courses_held, student.days_given) = ([], []) }
    student.courses_held.push(course)
    student.days_given.push(day)
    _ = student.first_offers.get_or_insert(course, day)
    if was.seat is none or was.deadline is not none { student.deadline = day + 3 }

    if student.found_keeps.has(course) { (student.deadline, student.is_staying) = (none, true) }
    from_here_down = student.choices[(student.choices.find(course) else panic("it was chosen"))..]
    if from_here_down.any(it => student.found_accepts.has(it) and not student.declined.has(it)) {
      student.deadline = none
    }
  }
}

fn Student.decline(edit self, course: Int, day: Int) -> Answer {
  is_held = @seat?.course == course
  if is_held and @deadline is some(deadline) and not @missed.is_empty() {
    @refused_since.push(Missed { courses: @courses_held, days: @days_given, deadline })
  }

  if not @is_gone and (@missed + @refused_since).any(it => it.was_declined(course, day)) {
    (@is_dropped, @was_not_silent) = (false, true)
  }

  if not is_held or @deadline is not none {
    @declined.push(course)
    if is_held { @seat = none }
  }

  :decline(course_codes[course])
}

fn Student.accept(edit self, course: Int, day: Int, stays: Bool) -> Answer {
  was_in_time = not @is_gone and @missed.any(it => it.was_open(course, day))
  if was_in_time { (@is_dropped, @was_not_silent) = (false, true) }

  if not @declined.has(course) {
    for edit missed in @missed {
      if not was_in_time or not missed.courses.has(course) or day > missed.deadline { continue }
      missed.is_forgiven = true
      if stays { @found_keeps.push(course) } else { @found_accepts.push(course) }
    }

    is_about_seat = @seat is not none and @courses_held.has(course)
    if was_in_time and not is_about_seat { @back_in_line.push(course) }
    if is_about_seat and day <= (@deadline else day) {
      @deadline = none
      if stays { @is_staying = true }
    }
  }

  if stays { :keep(course_codes[course]) } else { :accept(course_codes[course]) }
}

// Now and then the student answers the offer that they hold, or withdraws.
fn Student.reply(edit self, edit rng: random.Rng, day: Int) -> Answer? {
  dice = rng.below(12)
  if dice == 0 {
    @is_gone = true
    @seat = none
    return :withdraw
  }

  course = try @seat?.course
  if dice > 7 { return none }
  if dice <= 3 { @decline(course, day) } else { @accept(course, day, stays: dice == 7) }
}

// Now and then the office finds a reply to a lapsed offer, which came on its last day or the next.
fn Student.mislaid_reply(edit self, edit rng: random.Rng) -> (Answer, Int)? {
  missed = copy try rng.choice(@missed)
  course = copy try rng.choice(missed.courses)
  day = missed.deadline + if rng.below(4) == 0 { 1 } else { 0 }
  match rng.below(10) {
    0 => (@decline(course, day), day)
    1..=2 => (@accept(course, day, stays: true), day)
    3..=5 => (@accept(course, day, stays: false), day)
    else => none
  }
}

// A reply about any course that has been offered, of any date that replies.csv may give it.
fn Student.stray_reply(edit self, edit rng: random.Rng, today: Int) -> (Answer, Int)? {
  course = copy try rng.choice(@first_offers.keys())
  first = @first_offers[course]
  day = first + rng.below(today - first + 1)
  dice = rng.below(6)
  (if dice < 3 { @decline(course, day) } else { @accept(course, day, stays: dice == 5) }, day)
}

// The office reorders the choices, and may leave out any but the course that's held.
fn Student.correct_choices(edit self, edit rng: random.Rng) {
  @choices = [0, 1, 2]
  rng.shuffle(edit @choices)
  if @seat?.course != @choices[2] and rng.below(2) == 0 { @choices.truncate(2) }
}

// The office starts, changes, postpones or stops one reserved row's lending.
fn Model.change_terms(edit self, edit rng: random.Rng, day: Int) {
  row = 1 + rng.below(2)
  var to: List<Int> = [0, 3 - row]
  rng.shuffle(edit to)
  to.truncate(rng.below(4))
  from: Int? = if rng.below(3) == 0 { day + rng.below(4) } else { none }
  @terms[rng.below(3)][row] = Terms { to, from }
}

fn random_model(edit rng: random.Rng) -> Model {
  var students = List<Student>()
  for _ in 0..rng.below(20) {
    var choices: List<Int> = [0, 1, 2]
    rng.shuffle(edit choices)
    choices.truncate(1 + rng.below(3))
    is_in: List<Bool> = [true, rng.below(2) == 0, rng.below(3) == 0]
    students.push(Student { score: rng.below(8), is_in, has_biology: rng.below(4) > 0, choices })
  }

  students.sort_by(student => -student.score)
  places = List.filled_by(3, _ => List.filled_by(3, _ => Int(rng.below(3))))
  Model { students, places, terms: List.filled(3, List.filled(3, Terms {})) }
}

fn Seat.quota(self) -> Quota {
  lent_by = @lender.map(lender => copy category_names[lender])
  Quota { course: course_codes[@course], category: category_names[@category], lent_by }
}

fn Model.intake(self) -> Intake {
  biology = Requirement { count: 1, subjects: ["biology"] }
  courses = Map.of_pairs([
    (copy "MED", Course { name: "Medicine", requirements: [biology] }),
    (copy "LAW", Course { name: "Law", minimum_score: 2 }),
    (copy "ECO", Course { name: "Economics" }),
  ])
  var places = Map<Quota, Size>(), lending = Map<Quota, Lending>(), applicants = List<Applicant>()
  for course in 0..3 {
    for category in 0..3 {
      row = Seat { course, category }.quota()
      places[row] = @places[course][category]
      terms = @terms[course][category]
      if terms.to.is_empty() { continue }
      lending[row] = Lending {
        to: terms.to.map(it => category_names[it]),
        from: terms.from.map(day => september(day)),
      }
    }
  }

  for at, student in reverse @students {
    var categories = List<Text>()
    for category in 1..3 {
      if student.is_in[category] { categories.push(category_names[category]) }
    }

    applicants.push(Applicant {
      id: at.zero_pad(2),
      name: "Student",
      score: Score.units(student.score * 10_000),
      categories,
      subjects: if student.has_biology { ["biology"] } else { [] },
      choices: student.choices.map(course => course_codes[course]),
    })
  }

  Intake(courses, places, applicants, lending)
}

fn said_to_be_in_line(events: [Event], id: Str) -> List<Text> {
  var courses = List<Text>()
  for it in events {
    :replied(:accept(course) | :keep(course), _, :back_in_line) = it.change else continue
    if it.applicant == id { courses.push(course) }
  }

  courses
}

// Plays a round in the program and in the model, which has already had the replies.
fn check_round(
  edit model: Model,
  edit standings: List<Standing>,
  replies: [Reply],
  day: Int,
  drops: Bool,
) {
  model.play(day, drops)
  dates = Dates { today: september(day), reply_by: september(day + 3) }
  events = round.play(model.intake(), edit standings, replies, dates, drops)
  for rank, edit student in model.students {
    expect said_to_be_in_line(events, rank.zero_pad(2))
      == student.back_in_line.map(course => course_codes[course])
    student.back_in_line.clear()
    expect standings[rank].is_dropped() == student.is_dropped
    expect standings[rank].quota() == student.seat.map(seat => seat.quota())
    expect standings[rank].has_accepted() == (student.seat is not none and student.deadline is none)
    expect (standings[rank].offer?.status == :kept)
      == (student.seat is not none and student.is_staying)
    expect standings[rank].is_excused() == student.was_not_silent
    expect standings[rank].lapsed.map(it => it.reply_by)
      == student.missed.filter(it => not it.is_forgiven).map(it => september(it.deadline))
  }
}

test "a season matches the model after every round" (seed: u64) {
  lends = each(false, true)
  may_drop = each(false, true)
  var rng = random.new(seed)
  var model = random_model(edit rng), day = 1
  var standings = List.filled(model.students.size, Standing {})
  silent_quarters = rng.below(4)  // how many of the students send nothing before a round
  for _ in 0..6 {
    var replies = List<Reply>()
    for rank in 0..model.students.size {
      if rng.below(8) == 0 { model.students[rank].correct_choices(edit rng) }
      for _ in 0..2 {
        (answer, received) = model.students[rank].mislaid_reply(edit rng) else continue
        replies.push(Reply { rank, answer, received: september(received) })
      }

      if rng.below(4) < silent_quarters { continue }
      for received in max(1, day - 1)..=day {
        answer = model.students[rank].reply(edit rng, received) else continue
        replies.push(Reply { rank, answer, received: september(received) })
      }
    }

    if rng.below(3) == 0 { model.places[rng.below(3)][rng.below(3)] += 1 }
    if lends {
      for _ in 0..rng.below(6) { model.change_terms(edit rng, day) }
    }

    check_round(edit model, edit standings, replies, day, drops: may_drop and rng.below(2) == 0)
    day += 1 + rng.below(4)
  }
}

// It takes many rounds and few replies for a course to move up, lapse and be offered again.
test "a long, quiet season matches the model, whatever dates its replies have" (seed: u64) {
  var rng = random.new(seed), day = 1
  var model = random_model(edit rng), standings = List.filled(1, Standing {})
  is_in: List<Bool> = [true, false, false]
  model.students = [Student { score: 5, is_in, has_biology: true, choices: [0, 1, 2] }]
  first_to_reply = each(0, 4, 8, 12)
  for number in 0..20 {
    edit student = model.students[0]
    var replies = List<Reply>()
    while number >= first_to_reply and rng.below(3) == 0 {
      (answer, received) = student.stray_reply(edit rng, day) else break
      replies.push(Reply { rank: 0, answer, received: september(received) })
    }

    if rng.below(12) == 0 { student.correct_choices(edit rng) }
    for course in 0..3 {
      has_place = student.seat?.course == course or rng.below(3) == 0
      model.places[course][0] = if has_place { 1 } else { 0 }
    }

    check_round(edit model, edit standings, replies, day, drops: rng.below(12) == 0)
    day += rng.below(4)
  }
}

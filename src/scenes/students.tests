// Plays whole seasons through the files, as the students see them. They know only their own letters
// and replies, and after each round offers.csv has to agree with them.
import random
import server/scenarios { read_file }
import ../helpers { september }
import ./setup { course_names, lines_of, round_on, with_office, write_applicants, write_courses }
import ./setup { write_places, write_replies }

const course_codes: List<Text> = ["MED", "LAW", "ECO"]

type Student {
  id: Text,
  score: Int,
  choices: List<Text>,
  course: Text? = none,
  status: Text = "pending",
  deadline: Int = 0,  // a day in September, as are all the days here
  ever_offered: List<Text> = [],
  can_accept: List<Text> = [],   // the course, and those that the offer moved up from
  turned_down: List<Text> = [],  // declined, so never to be offered again
  has_withdrawn: Bool = false,
  letter_to_answer: Text? = none,
  rows: List<(Int, Text, Text)> = [],  // the day, the reply and the course
}

fn Student.send(edit self, day: Int, reply: Str, course: Str) {
  is_repeat = @rows.has((day, reply, course))
  @rows.push((day, reply, course))
  is_pending = @status == "pending"
  if reply == "withdraw" {
    (@course, @has_withdrawn) = (none, true)
  } else if reply == "decline" {
    if is_repeat or (@course == course and not is_pending) { return }
    if @course == course { @course = none }
    @turned_down.push(course)
  } else if @course is not none and @can_accept.has(course) and not @turned_down.has(course) {
    if is_pending and day > @deadline { return }
    if @status != "kept" {
      @status = if reply == "keep" { "kept" } else { "accepted" }
    }
  }
}

// A reply may be about any letter so far, and may come too late.
fn Student.maybe_reply(edit self, edit rng: random.Rng, day: Int) {
  course = copy rng.choice(@ever_offered) else return
  match rng.below(40) {
    0 => @send(day, "withdraw", course)
    1..=2 => @send(day, "keep", course)
    3..=8 => @send(day, "accept", course)
    9..=13 => @send(day, "decline", course)

    // The student turns down a move up, and asks for the first course back.
    14..=25 => if @can_accept is [first, .., latest] {
      (wanted, unwanted) = (copy first, copy latest)
      @send(day, "decline", unwanted)
      @send(day, if rng.below(2) == 0 { "accept" } else { "keep" }, wanted)
    }
    else => {}
  }
}

fn Student.read_letter(edit self, letter: Str, day: Int, reply_by: Int) {
  course = course_codes.first_where(
    code => letter.contains("OFFER OF ADMISSION: {course_names[code]}")
  ) else panic("a letter names its course")
  expect @choices.has(course) and not @turned_down.has(course)
  expect not @has_withdrawn and @status != "kept"
  expect letter.contains("so it replaces that offer") == (@course is not none)
  if @course is some(held) {
    expect (@choices.find(course) else 3) < (@choices.find(held) else 0)
    @deadline = max(@deadline, reply_by)
  } else {
    (@deadline, @can_accept) = (reply_by, [])
  }

  expect letter.contains("must reach us by {@deadline} September") == (@status == "pending")
  @course = course
  @can_accept.push(course)
  @ever_offered.push(course)
  @letter_to_answer = course
}

// Someone who tried to accept a course earlier on the day that it's offered does so again at once.
fn Student.repeat_acceptance(edit self, day: Int) {
  course = @letter_to_answer.take() else return
  for (sent, reply, named) in copy @rows {
    if sent == day and named == course and reply is "accept" | "keep" { @send(day, reply, named) }
  }
}

// The cells of offers.csv that follow the score, or none if the student shouldn't be in it.
fn Student.holding(self) -> Text? {
  deadline = if @status == "pending" { "{september(@deadline)}" } else { "" }
  "{try @course},merit,{@status},{deadline}"
}

// The office corrects scores, reorders choices, adds applicants and adds places.
fn edit_intake(edit students: List<Student>, edit seats: [Int; 3], edit rng: random.Rng) {
  if students.size < 4 or rng.below(4) == 0 {
    students.push(Student { id: "S{students.size}", score: 5, choices: course_codes })
  }

  for edit student in students {
    if rng.below(3) == 0 { student.score = rng.below(10) }
    if student.ever_offered.is_empty() or rng.below(10) == 0 { rng.shuffle(edit student.choices) }
  }

  if rng.below(2) == 0 { seats[rng.below(3)] += 1 }
  rows = students.map(it => "{it.id},{it.id},{it.score},,,,{it.choices.join(";")}\n")
  write_applicants(rows.join(""))

  var places = ""
  for at, code in course_codes { places.add("{code},merit,{seats[at]}\n") }
  write_places(places)
}

test "each student holds just what their letters and replies say, all season" (seed: u64)
    with scenarios {
  with_office(() => {
    var rng = random.new(seed), students = List<Student>(), seats = [0, 1, 1]
    var day = 1, rounds = 0, rows_read = Map<Text, Size>()
    replaces_replies = rng.below(2) == 0
    write_courses(course_codes.join(" "))
    for _ in 0..12 {
      previous = day
      day += rng.below(3)
      edit_intake(edit students, edit seats, edit rng)

      var replies = ""
      for edit student in students {
        student.repeat_acceptance(previous)
        for sent in [previous, day, day] { student.maybe_reply(edit rng, sent) }
        for (sent, reply, course) in student.rows[(rows_read.get(student.id) else 0)..] {
          replies.add("{student.id},{september(sent)},{reply},{course}\n")
        }

        if replaces_replies { rows_read[student.id] = student.rows.size }
        if student.status == "pending" and student.deadline < day { student.course = none }
      }

      write_replies(replies)
      reply_by = day + rng.below(5)
      printed = round_on(day, reply_by: reply_by)

      // No row is left to count again, other than those that the office was told to delete.
      rest = replies.lines().filter(row => not printed.contains("delete the row {row} "))
      write_replies(rest.join("\n"))
      expect round_on(day, "--dry-run", reply_by).starts_with("There are no new replies")

      if read_file("uni/round-{rounds + 1}/letters.txt") is some(letters) {
        rounds += 1
        for letter in letters.replace("\n", " ").split('\u{c}') {
          if letter.is_empty() { continue }
          edit student = students.first_where(it => letter.contains("Applicant {it.id} "))
            else panic("a letter names its student")
          student.read_letter(letter, day, reply_by)
        }
      }

      offers =
        lines_of("uni/round-{rounds}/offers.csv").map(row => row.split(',').map(it => copy it))
      for student in students {
        listed =
          offers.first_where(cells => cells[0] == student.id).map(cells => cells[3..].join(","))
        expect listed == student.holding()
      }
    }
  })
}

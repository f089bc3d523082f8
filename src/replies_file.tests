import ./helpers { applicant, intake_of, merit, september, week_from }
import ./round { Dates }

fn law() -> Intake {
  intake_of([(merit("LAW"), 1)], [applicant("BOLA", 70, "LAW"), applicant("ADA", 80, "LAW")])
}

// ADA was offered LAW on 2 September.
fn after_first_round() -> Record {
  var record = Record {}
  _ = record.add_round(law(), [], week_from(2)) catch _ { panic("the intake is valid") }

  record
}

fn read_rows(
  rows: Str,
  record: Record = after_first_round(),
  intake: Intake = law(),
) -> List<Reply> {
  read_new_replies("id,date,reply,course\n{rows}", intake, record, september(10))
}

test "replies come oldest first, and in the file's order within a day" {
  rows = """
    bola,2026-09-10,Withdraw,
    ADA,2026-09-02,KEEP,law
    ADA,2026-09-02,decline,LAW
    ADA,2026-09-02,keep,LAW
    """
  expect read_rows(rows) == [
    Reply { rank: 0, answer: :keep("LAW"), received: september(2) },
    Reply { rank: 0, answer: :decline("LAW"), received: september(2) },
    Reply { rank: 1, answer: :withdraw, received: september(10) },
  ]
}

test "a reply is only dealt with once, even if its sender has since left the list" {
  rows = "ADA,2026-09-03,withdraw,\n"
  var record = after_first_round()
  expect record.add_round(law(), read_rows(rows), Dates {
    today: september(4),
    reply_by: september(9),
  })

  expect read_rows(rows, record, each(law(), intake_of([], []))) == []
  expect read_rows("{rows}BOLA,2026-09-05,accept,LAW", record)
    == [Reply { rank: 1, answer: :accept("LAW"), received: september(5) }]
}

// ADA is the only applicant left.
fn add_round_on(edit record: Record, day: Int, rows: Str = "") {
  intake = intake_of([(merit("LAW"), 1)], [applicant("ADA", 80, "LAW")])
  expect record.add_round(intake, read_rows(rows, record, intake), week_from(day))
}

test "a reply to a course's first offer can still be read after its second" {
  var record = after_first_round()
  add_round_on(edit record, 10)
  add_round_on(edit record, 11, "ADA,2026-09-08,accept,LAW")
  expect record.standings["ADA"].offer?.status == :accepted

  // The same row isn't read again, but another that came in time is.
  expect read_rows("ADA,2026-09-08,accept,LAW", record) == []
  add_round_on(edit record, 12, "ADA,2026-09-09,keep,LAW")
  expect record.standings["ADA"].offer?.status == :kept
}

test "rows that look mistyped are all reported" {
  rows = """
    ADE,2026-09-03,accept,LAW
    ADA,03/09/2026,accept,LAW
    ADA,2026-09-11,accept,LAW
    ADA,2026-09-01,accept,LAW
    ADA,2026-09-03,yes,LAW
    ADA,2026-09-03,accept,
    BOLA,2026-09-03,decline,LAW
    """
  expect read_rows(rows) fails sheet.Mistakes {
    messages: [
      "replies.csv line 2: ADE isn't in applicants.csv",
      "replies.csv line 3: date is \"03/09/2026\", not a date such as 2026-09-21",
      "replies.csv line 4: 2026-09-11 is after the date of this round",
      "replies.csv line 5: ADA hadn't been offered LAW by 2026-09-01",
      "replies.csv line 6: reply is \"yes\", not accept, keep, decline or withdraw",
      "replies.csv line 7: course is empty",
      "replies.csv line 8: BOLA hadn't been offered LAW by 2026-09-03",
    ],
  }
}

test "a reply is written as the row that it's read from" {
  answer = each(Answer.accept("LAW"), :keep("LAW"), :decline("LAW"), :withdraw)
  row = as_row(SentReply { applicant: "ADA", answer, received: september(3) })
  expect read_rows(row) == [Reply { rank: 0, answer, received: september(3) }]
}

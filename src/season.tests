import ./helpers { applicant, intake_of, merit, september, week_from }
import ./intake { Applicant }

fn run_on(day: Int, med_places: Size, take applicants: List<Applicant>) -> Run {
  Run {
    intake: intake_of([(merit("MED"), med_places), (merit("LAW"), 1)], applicants),
    replies: [],
    dates: week_from(day),
  }
}

test "an offer outlasts a move up, a lower score, a late applicant and a refused round" {
  ada = applicant("ADA", 80, "MED LAW")
  corrected: List<Applicant> = [Applicant { ..ada, score: 40 }, applicant("LATE", 99, "MED")]
  acceptance = Reply { rank: 1, answer: :accept("LAW"), received: september(8) }
  runs = [
    run_on(1, 0, [ada]),
    run_on(2, 1, [ada]),
    run_on(3, 0, corrected),
    run_on(4, 1, corrected),
    Run { ..run_on(20, 1, corrected), replies: [acceptance] },
  ]
  var record = Record {}
  expect play(edit record, runs).map(run => Int(run.dates.today.day)) == [1, 2, 4, 20]
  expect record.standings.keys() == ["ADA"]
  expect record.standings["ADA"].holds(merit("MED")) and record.standings["ADA"].has_accepted()
}

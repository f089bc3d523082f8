# Notes

## Open questions about the spec
The spec is a short brief. These are the choices made where it's silent, for the owner to confirm.

- **Does a student have to agree to move up?** No. Accepting a place also asks for any higher choice
  that comes free. The move is automatic, the new place counts as accepted, and the old one is
  passed on in the same round. A student who doesn't want to move replies `keep`.
- **What does declining, or missing a deadline, cost?** Only that course. The applicant stays in
  line for their other choices, higher and lower, so a silent applicant may be offered each in turn.
  Only a withdrawal takes someone out altogether.
- **Can an accepted place be declined?** No, since the spec lets it go only for a higher choice or
  by withdrawal. Such a reply is reported, and the place stands.
- **What if the office records an acceptance too late?** If the place has gone to someone else,
  giving it back would break rule 1 or 2, so the applicant only gets their turn in line back.
- **And if that place is still free?** It's offered again with a new deadline, and lapses unless the
  student accepts a second time. A `keep` has to be sent again too. The alternative is to count the
  first acceptance, which is closer to rule 1, but may hold a place for someone who has moved on.
- **What if a `keep` crosses with a move up?** The student stays in the new course, not the one that
  they named, since the old place may have been passed on by then. The round lists the reply for the
  office to follow up. The alternative is to put them back in line for the course that they named.
- **Can one row of replies.csv count twice?** Only if its course is offered again on the day of an
  `accept` or `keep`. A second acceptance that day looks just like the first, and skipping it would
  let an accepted offer lapse. So the round tells the office to delete the first row. If it stays,
  it accepts the new offer, which can then neither lapse nor be declined. The alternative is a
  column that gives each reply a number of its own.
- **Do unfilled reserved places go to other applicants?** Not by themselves, since that can't be
  undone. The office moves them to another category between rounds when it's ready to.
- **Should there be a list of subjects?** There's none, so a subject that's misspelled in one
  applicant's row makes them ineligible with no warning, and only `explain` shows it.
- **Is there one ranking, or one for each course?** One, by a score that the office works out.
- **How are ties broken?** By an optional second score, and then by applicant id. A tie never adds
  a place.

## Rules that must always hold
1. I give up a place that I accepted only for a course that I ranked higher, or by withdrawing.
2. A course never has more standing offers than places, in any category.
3. A vacancy never goes to someone while I'm ranked better, am eligible in that category and still
   want it.
4. I'm only offered a course that I chose and qualify for, in a category that I belong to.
5. No round leaves a place empty while I'm eligible for it and want it.
6. An offer that I haven't answered stands until its deadline has passed, unless I move up.
7. A round happens whole or not at all: there's no letter without a record of its offer, and no
   offer without its letter.
8. Once a round has read my `keep`, I stay in my course unless I withdraw.
9. My deadline is never brought forward.
10. A place that I decline before accepting it, let lapse or withdraw from is freed. A decline and a
    withdrawal are remembered for good.

## Other rules
- A reply that arrives on the day of the deadline is in time. A move up never shortens a deadline.
- An offer that hasn't been answered moves up too. Accepting the earlier offer then accepts the new
  one, and declining the earlier one leaves the new one open.
- An acceptance that arrived in time, but is recorded after the offer has lapsed, puts the applicant
  back in line for that course, or for the one that the offer had moved up to. It displaces nobody.
  If the course that it names has been offered again meanwhile, it accepts that offer as well.
- `decline` and `keep` are final, and an `accept` after a `keep` is listed to follow up.
- Replies are applied by date, and in the file's order within a day.
- Rows of replies.csv with the same id, date, reply and course are one reply, in whichever round.
  The exception is an acceptance of a course that's offered again that day, as above.
- A reply stops the round if it names an unknown applicant, is dated after the round, or is about a
  course that hadn't been offered by its date. `withdraw` ignores the course column.
- The holder of a reserved place moves to a category that's filled earlier when their turn comes,
  even after `keep`, and gets no letter for it. Until then they count as waiting for that category.
- Each subject requirement is checked by itself, so one subject can count toward two of them.
- A score is 0 or more, with at most four decimals. Ids that break a tie are compared as text.
- A holder who is no longer eligible after a correction keeps the place, and each round says so.
- A round is refused if a holder has been removed from applicants.csv, if their course has been
  removed from their choices, or if a category has fewer places than the offers that still stand
  after the round's replies and lapses.
- A round can't be dated before the latest one, and only a dry run can be dated after today.
- A round in which nothing happens isn't saved.
- A round stays saved if its summary then can't be printed, although the exit code is 3.
- `cutoffs` and `explain` use the latest round's offers and the office's files as they are now. They
  don't read replies.csv.

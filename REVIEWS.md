# Reviews

## 9 January 2027, at acba19f

### Bug: a reply counts as a timely answer to an offer that hadn't yet been made
MED and BCH each have one merit place, and no requirements. The applicants are:

    id,name,score,tie_break,categories,subjects,choices
    U1,Ada,90,,,,MED
    U2,Bola,80,,,,MED;BCH
    U3,Chidi,70,,,,BCH
    U4,Dayo,60,,,,BCH
    U5,Efe,50,,,,BCH

Add each line's replies to replies.csv, and then run its round. All dates are in September 2026.

| Replies | Round | What happens |
|-|-|-|
| | `--date 2026-09-01 --reply-by 2026-09-08` | U2 is offered BCH. |
| `U1,2026-09-02,withdraw,` | `--date 2026-09-03 --reply-by 2026-09-10` | U2 moves up to MED. |
| `U3,2026-09-04,decline,BCH` | `--date 2026-09-13 --reply-by 2026-09-20` | MED lapses, and U2 is offered BCH again. |
| | `--date 2026-09-21 --reply-by 2026-09-28 --drop-silent` | BCH lapses, and U2 is dropped. |
| `U4,2026-09-22,decline,BCH` and `U2,2026-09-11,accept,BCH` | `--date 2026-09-23 --reply-by 2026-09-30 --drop-silent` | See below. |

**The right answer:** U2 stays dropped, the reply is listed as after the deadline, and U5 is offered
BCH. The reply of the 11th missed the first offer's deadline, the 10th, and the second offer wasn't
made until the 13th. So neither was accepted in time, which the ticket and rules 12 and 18 ask for.
If the same row is recorded for round 3, the program does call it late, and round 5 gives BCH to U5.

**What the program did:** it said "U2 accepted ... on 11 September 2026, but the offer lapsed before
this was recorded, so is back in line for it". It cancelled the drop, and gave U2 the place as
`accepted`, with a letter that says "Your earlier acceptance stands". U5 got nothing. No deadline or
drop can now free that place.

**A second input:** add `U2,2026-09-04,decline,MED` before round 3, and date U2's acceptance
`2026-09-02`. NOTES.md says that a late-recorded acceptance of a course that a declined offer had
moved up from "isn't remembered", so again U2 should stay dropped and U5 be offered BCH. The program
remembered it, cancelled the drop, and gave U2 the place as `accepted`.

### For the owner to decide
Each of these was seen, and follows from README.md or NOTES.md, but could hurt someone.
1. **A letter promises what a drop then breaks.** U1 lets A lapse and is offered B. The letter says
   that `decline B` lets them "stay in line for your other choices". They decline in time, and the
   next round with `--drop-silent` drops them, although their third choice is empty. No letter warns
   that silence can end the season.
2. **A student who answered can be dropped.** With a deadline of the 8th, one who accepts on the 9th
   is dropped on the 10th, while one who declines on the 9th gets their next choice. One whose
   timely decline crossed with a move up, and who doesn't answer the second letter, is dropped too.
3. **The order of recording can cost an accepted place.** U2 accepts BCH on the 2nd, is moved up to
   MED before that's recorded, and declines MED on the 4th. If the decline is read in an earlier
   round than the acceptance, U2 holds nothing, and the acceptance is only listed to follow up.
4. **A misspelled lending heading is ignored without a word.** With `lend from` for `lend_from`, a
   row that was to lend from the 20th lent its reserved place on the 1st, and a loan is never taken
   back. With `lend to`, nothing is lent. Likewise, a list saved as Subjects.csv checks nothing
   where file names are case-sensitive.
5. **Two slips are taken without a warning, and can't be mended once letters are out.** `withdraw`
   with a course that the student no longer holds gives up everything. `--reply-by 2072-01-16` is
   accepted, and a deadline is never brought forward.
6. **A late-recorded `keep` doesn't stop a move.** A student who asked in time to keep B, and has
   since accepted the lower C, is moved to A as `accepted` if A and B come free in the same round.
7. **One subject can meet two requirements.** `Bio; Bio|Chem` admits someone who has only Bio.
8. **A file or a round that's a link to somewhere outside the folder is refused,** with exit code 3
   and advice on editing package.stet, which the office can't act on. README.md doesn't say so.

### What else was tried, with no bug found
- The 24 given cases, through the built program.
- 1,000 random seasons with loans, drops, late-recorded replies and edits between rounds, about half
  of them begun by the release from before drops. Each round's offers, letters, cutoffs, dry run and
  explanations were checked against each other, and against rules 1, 2, 7, 16 and 17.
- replies.csv with odd line ends, quotes, headings, dates and encodings, empty, doubled and cut
  short. Extreme scores, places and dates, and names with accents, quotes and formulas.
- A record cut short, an undone round, a copy of the folder inside itself, the folder reached through
  a link, and six rounds at once.
- 100,000 applicants, at under a second a round. With 300,000, and 400 courses that each have 37
  lending rows, a round took up to 25 s and `explain` 9 s.

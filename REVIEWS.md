# Reviews

## 9 January 2027, at acba19f

### Bug: a reply counts as a timely answer to an offer that hadn't yet been made
MED and BCH each have one merit place, and no requirements. The applicants are:

    id,name,score,tie_break,categories,subjects,choices
    U1,Ada,90,,,,MED
    U2,Bola,80,,,,MED;BCH
    U3,Chidi,70,,,,BCH
    U4,Dayo,60,,,,BCH
    U5,Efe,50,,,,BCH

Add each line's replies to replies.csv, and then run its round. All dates are in September 2026.

| Replies | Round | What happens |
|-|-|-|
| | `--date 2026-09-01 --reply-by 2026-09-08` | U2 is offered BCH. |
| `U1,2026-09-02,withdraw,` | `--date 2026-09-03 --reply-by 2026-09-10` | U2 moves up to MED. |
| `U3,2026-09-04,decline,BCH` | `--date 2026-09-13 --reply-by 2026-09-20` | MED lapses, and U2 is offered BCH again. |
| | `--date 2026-09-21 --reply-by 2026-09-28 --drop-silent` | BCH lapses, and U2 is dropped. |
| `U4,2026-09-22,decline,BCH` and `U2,2026-09-11,accept,BCH` | `--date 2026-09-23 --reply-by 2026-09-30 --drop-silent` | See below. |

**The right answer:** U2 stays dropped, the reply is listed as after the deadline, and U5 is offered
BCH. The reply of the 11th missed the first offer's deadline, the 10th, and the second offer wasn't
made until the 13th. So neither was accepted in time, which the ticket and rules 12 and 18 ask for.
If the same row is recorded for round 3, the program does call it late, and round 5 gives BCH to U5.

**What the program did:** it said "U2 accepted ... on 11 September 2026, but the offer lapsed before
this was recorded, so is back in line for it". It cancelled the drop, and gave U2 the place as
`accepted`, with a letter that says "Your earlier acceptance stands". U5 got nothing. No deadline or
drop can now free that place.

**A second input:** add `U2,2026-09-04,decline,MED` before round 3, and date U2's acceptance
`2026-09-02`. NOTES.md says that a late-recorded acceptance of a course that a declined offer had
moved up from "isn't remembered", so again U2 should stay dropped and U5 be offered BCH. The program
remembered it, cancelled the drop, and gave U2 the place as `accepted`.

### For the owner to decide
Each of these was seen, and follows from README.md or NOTES.md, but could hurt someone.
1. **A letter promises what a drop then breaks.** U1 lets A lapse and is offered B. The letter says
   that `decline B` lets them "stay in line for your other choices". They decline in time, and the
   next round with `--drop-silent` drops them, although their third choice is empty. No letter warns
   that silence can end the season.
2. **A student who answered can be dropped.** With a deadline of the 8th, one who accepts on the 9th
   is dropped on the 10th, while one who declines on the 9th gets their next choice. One whose
   timely decline crossed with a move up, and who doesn't answer the second letter, is dropped too.
3. **The order of recording can cost an accepted place.** U2 accepts BCH on the 2nd, is moved up to
   MED before that's recorded, and declines MED on the 4th. If the decline is read in an earlier
   round than the acceptance, U2 holds nothing, and the acceptance is only listed to follow up.
4. **A misspelled lending heading is ignored without a word.** With `lend from` for `lend_from`, a
   row that was to lend from the 20th lent its reserved place on the 1st, and a loan is never taken
   back. With `lend to`, nothing is lent. Likewise, a list saved as Subjects.csv checks nothing
   where file names are case-sensitive.
5. **Two slips are taken without a warning, and can't be mended once letters are out.** `withdraw`
   with a course that the student no longer holds gives up everything. `--reply-by 2072-01-16` is
   accepted, and a deadline is never brought forward.
6. **A late-recorded `keep` doesn't stop a move.** A student who asked in time to keep B, and has
   since accepted the lower C, is moved to A as `accepted` if A and B come free in the same round.
7. **One subject can meet two requirements.** `Bio; Bio|Chem` admits someone who has only Bio.
8. **A file or a round that's a link to somewhere outside the folder is refused,** with exit code 3
   and advice on editing package.stet, which the office can't act on. README.md doesn't say so.

### What else was tried, with no bug found
- The 24 given cases, through the built program.
- 1,000 random seasons with loans, drops, late-recorded replies and edits between rounds, about half
  of them begun by the release from before drops. Each round's offers, letters, cutoffs, dry run and
  explanations were checked against each other, and against rules 1, 2, 7, 16 and 17.
- replies.csv with odd line ends, quotes, headings, dates and encodings, empty, doubled and cut
  short. Extreme scores, places and dates, and names with accents, quotes and formulas.
- A record cut short, an undone round, a copy of the folder inside itself, the folder reached through
  a link, and six rounds at once.
- 100,000 applicants, at under a second a round. With 300,000, and 400 courses that each have 37
  lending rows, a round took up to 25 s and `explain` 9 s.

## 9 January 2027, second review, at 5863361
The code is as it was for the first review, so all that it found is still open. Its bug also happens
with a decline: `U2,2026-09-11,decline,BCH` in the last line of its table cancels the drop too.

### Bug: a student is said to be back in line when they aren't
The places go to the right people here, but the office and the student are told something false.
MED, PHM and BCH each have one merit place, and no requirements. The applicants are:

    id,name,score,tie_break,categories,subjects,choices
    U1,Ada,90,,,,MED
    U2,Bola,80,,,,MED;PHM;BCH
    U3,Chidi,70,,,,PHM
    U4,Dayo,60,,,,PHM

Add each line's replies to replies.csv, and then run its round.

| Replies | Round | What happens |
|-|-|-|
| | `--date 2026-09-01 --reply-by 2026-09-08` | U2 is offered PHM. |
| `U1,2026-09-02,accept,MED` | `--date 2026-09-09 --reply-by 2026-09-16` | PHM lapses and goes to U3. U2 is offered BCH. |
| `U2,2026-09-10,keep,BCH` | `--date 2026-09-11 --reply-by 2026-09-18` | U2 keeps BCH. |
| `U2,2026-09-03,accept,PHM` and `U3,2026-09-12,decline,PHM` | `--date 2026-09-13 --reply-by 2026-09-20` | See below. |

**The right answer:** U4 is offered PHM, and U2's reply is listed to follow up without saying that
U2 is in line for it. A `keep` is final (rule 8), so U2 can never be given PHM.

**What the program did:** it printed "Follow up: U2 accepted Pharmacy (PHM) on 3 September 2026, but
the offer lapsed before this was recorded, so is back in line for it", and in that same round offered
PHM to U4, who ranks lower. An office that follows this up promises U2 a turn that will never come.
U2's `explain` has that sentence in its history, while under PHM it says "You asked not to be moved".

### For the owner to decide
Each of these was seen. They're numbered on from the first review's.

9. **Ditto marks in an extra column hide a row.** Give a hand-typed replies.csv a column `how`, with
   `phone` in one row and `"` in the next two. The last row is read as part of a quoted cell, with no
   warning. Its timely acceptance was lost, the student was dropped, and the place went to another.
   In applicants.csv, the same thing hid the best applicant. That's valid CSV, but README.md says
   that other columns are ignored.
10. **Undoing a round forgets the replies that it read.** README.md lets the office replace
    replies.csv for each round, and doesn't say to put the rows back after an undo. When round 2 was
    undone and run again with just a mislaid reply, an acceptance that it had read was gone, and that
    offer lapsed.
11. **A comma in a requirement means "and".** `1 of Biology, Agric` asks for both subjects, and passed
    over the best applicant, who had only Biology. There's no warning, even with subjects.csv.
12. **Nothing says that a drop was cancelled.** After a timely decline is recorded late, the summary
    has no line about it, and the history in `explain` reads "dropped", then "declined". Yet the
    student is back in line for their other choices.
13. **A deadline that has already passed gets no warning.** On 9 January 2027, a first round with
    last year's `--date 2026-01-09 --reply-by 2026-01-16` was saved. A second, run that same day with
    no `--date` and with `--drop-silent`, lapsed every offer and dropped its holder.
14. **A broken link counts as no subjects.csv.** If it's a link to a file in the folder that's then
    renamed, the check stops without a word, and `englsh` cost the best applicant the place.
15. **Long lists of choices are slow.** A first round of 100,000 applicants took 2 s with 4 choices
    each, 13 s with 30, and 88 s with all 150 courses, when `explain` took 38 s.

README.md also says that a release from before lending "would take each borrower for an ordinary
holder". The one at 9d1d837, built with today's toolchain, refuses the folder instead, which is safer.

### What else was tried, with no bug found
- 1,500 random seasons of ten rounds, over half of them begun by one of four releases from before
  lending. Each was played twice: once with a growing replies.csv, and once with it replaced and
  doubled, the applicants shuffled and the case changed. The two gave the same papers. Repeating a
  round changed nothing, and whoever `explain` called number 1 in line for a row was given a place
  or a move when one was added to it.
- 40 rounds of 100,000 applicants, at about 2 s a round. Each round keeps the whole history, so the
  folder grew to 3.4 GB. Also 2,000,000 applicants (36 s a round), a chain of 19,999 moves up, one
  course with 200,000 offers, and 200,000 bad rows.
- Misworded requirements, extra cells, blank headings, tied scores of 100, misused options, another
  time zone, and a letterhead that isn't UTF-8, which only the real round notices.
- A write that fails partway through a save, an older round's folder removed, and the modes of the
  saved files.

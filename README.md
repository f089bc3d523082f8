# offers
`offers` is a command for a university's admissions office. It fills the courses over several
rounds, as applicants accept, decline or miss their deadlines. A student who has accepted a place
only gives it up for a course that they ranked higher, or by withdrawing.

The office keeps its courses, places, applicants and replies as CSV files in one folder. Each round
reads the latest replies, ends the offers whose deadlines have passed, and gives each vacancy to the
best-ranked applicant in line for it. If that applicant moves up from another place, that place is
passed on too. The round then writes the offer letters and the cutoff scores.

## A first example
Build the command with `stet build -o offers`. Each example on this page runs from this folder, and
starts from its own copy of [example/](example), which has three courses and eight applicants.

Run the first round:

    cp -r example /tmp/demo
    ./offers round /tmp/demo --date 2026-09-01 --reply-by 2026-09-08

It prints this, and the letters to send are in /tmp/demo/round-1/letters.txt:

    Round 1, 1 September 2026: 0 replies, 0 lapsed offers, 6 new offers, 0 moves up.
    Saved in round-1.

A week later, record the replies, and see what the second round would do:

    cat >> /tmp/demo/replies.csv <<END
    U01,2026-09-03,withdraw,
    U02,2026-09-02,accept,PHM
    U03,2026-09-02,accept,BCH
    U04,2026-09-04,keep,MED
    U05,2026-09-08,accept,BCH
    END
    ./offers round /tmp/demo --date 2026-09-09 --reply-by 2026-09-16 --dry-run

U01's withdrawal moves U02 up to Medicine and U03 up to Pharmacy, and U08 is offered U03's old
place. U06 didn't answer, so that offer lapses and goes to U07:

    Round 2, 9 September 2026: 5 replies, 1 lapsed offer, 2 new offers, 2 moves up.

    U02: accepted Pharmacy (PHM) on 2 September 2026.
    U03: accepted Biochemistry (BCH) on 2 September 2026.
    U01: withdrew on 3 September 2026.
    U04: accepted Medicine and Surgery (MED) and asked not to be moved on 4 September 2026.
    U05: accepted Biochemistry (BCH) on 8 September 2026.
    U06: the offer of Pharmacy (PHM) lapsed, as it wasn't accepted by 8 September 2026.
    U02: moved up from Pharmacy (PHM) to Medicine and Surgery (MED) in the merit category.
    U03: moved up from Biochemistry (BCH) to Pharmacy (PHM) in the merit category.
    U07: offered Pharmacy (PHM) in the elds category.
    U08: offered Biochemistry (BCH) in the merit category.

    That was a dry run, so nothing was saved.

Run that round for real, and ask for the cutoffs:

    ./offers round /tmp/demo --date 2026-09-09 --reply-by 2026-09-16
    ./offers cutoffs /tmp/demo

They print:

    Round 2, 9 September 2026: 5 replies, 1 lapsed offer, 2 new offers, 2 moves up.
    Saved in round-2.
    As of round 2, 9 September 2026.

    course  category   cutoff  places  offers  accepted  waiting
    MED     merit       84.25       1       1         1        1
    MED     catchment    76.5       1       1         1        0
    PHM     merit          79       1       1         1        1
    PHM     elds           64       1       1         0        0
    BCH     merit          64       2       2         1        0

If an applicant asks where they stand, print an explanation for them:

    ./offers explain /tmp/demo U07

It goes through each of their choices, and includes:

    Choice 1: Medicine and Surgery (MED)
      Not eligible: it needs a score of at least 70.
      Not eligible: it needs physics, which isn't among your subjects.

    Choice 2: Pharmacy (PHM)
      You hold a place in the elds category: awaiting a reply by 16 September
      2026.

## Running a season
1. Put [the office's files](#the-offices-files) in a folder. At first, replies.csv has only its
   heading.
2. **Record every reply before a round,** since an offer that has lapsed goes to someone else.
3. Run `offers round FOLDER --reply-by DATE --dry-run`, and read what it would do. Without `--date`,
   a round is dated today in Nigeria.
4. Run it again without `--dry-run`. Send its letters, and deal with each line that begins with
   `Follow up:` or `Check:`.
5. Go back to step 2 as the replies come in, until the courses are full or nobody is waiting.

The files may be edited between rounds, but no edit takes a standing offer away. The exit code is 1
if a file or a date has to be put right, 2 for a wrong command line, and 3 if a file couldn't be
read or written. Read [the limits](#limits) before a real season.

### Who gets a place
Applicants are ranked by score, then by tie-break score, and then by id. A course's places are
shared among categories, of which `merit` is open to all and the others are reserved. An applicant
is *eligible* for a place if they're in its category and *qualify* for its course, by having its
minimum score and its subjects.

A student *wants* a course that they chose, unless they've declined it, let it lapse, withdrawn or
been [dropped](#dropping-applicants-who-dont-answer), or they hold a higher choice or a place that
they asked to keep. Someone who holds the course itself only wants it in a category that's filled
earlier. Those who are eligible for a place and want it are *in line* for it, and each vacancy goes
to the best-ranked of them.

### Replies
| Reply | What it does |
|-|-|
| `accept` | It takes the place. If a higher choice comes free, the student moves up to it, and needn't reply again. |
| `keep` | It takes the place, and the student is never moved to another course. |
| `decline` | It turns down that course for good. The student stays in line for their other choices, higher and lower. |
| `withdraw` | It gives up any place, and all choices, for good. |

An offer that isn't answered by its deadline *lapses*. That closes its course too, and leaves the
student in line for their other choices.

### The office's files
The folder holds four CSV files in UTF-8, and optionally a fifth. Every column in this table has to
be there. Apart from the two for [lending](#lending-reserved-places), others are ignored, but no two
may have the same heading. Lists are separated by `;` or `,`. Case doesn't matter in categories or
subjects, or for the letters A to Z in ids and codes.

| File | Columns | Notes |
|-|-|-|
| courses.csv | `code,name,minimum_score,subjects` | The last two may be empty. `subjects` is a list of requirements, such as `English; Biology\|Agric; 2 of Physics\|Chemistry\|Maths`. |
| places.csv | `course,category,places` | A course's rows are filled from the top, so put `merit` first. |
| applicants.csv | `id,name,score,tie_break,categories,subjects,choices` | `subjects` are those passed, and `choices` are course codes, favourite first. `tie_break` is an optional second score. |
| replies.csv | `id,date,reply,course` | `date` is when the reply arrived. Keep adding rows, or replace them for each round. If a round says to delete a row, do so before the next. |
| subjects.csv | `subject` | This file is optional, and has one subject in each row. A subject in courses.csv or applicants.csv that it doesn't list stops every command. Repeats and unused subjects are harmless. |

**Between requirements, a comma means "and",** just as `;` does. Alternatives are separated by `|`.
So `Biology, Agric` asks for both subjects, and `Biology|Agric` for either. A requirement with a
count and just one subject is refused, as the first one in `1 of Biology, Agric` would be.

**No cell may run over more than one line,** even in a heading or an ignored column. Such a file is
refused, with the line where the row begins. The usual cause is a stray `"`, such as a ditto mark.

If the folder has a letterhead.txt, it goes at the top of each letter.

### What a round writes
Each round adds a folder such as round-2, which has to stay where it is.
- letters.txt has a page for each new offer and each move up.
- cutoffs.csv gives the lowest score that holds a place in each course and category, and how many
  wait. Each loan that has a holder gets a row, and its places come off the lender's.
- offers.csv lists every standing offer.
- changes.txt says all that happened, and lists the replies to follow up.
- record.json is what the next round starts from.

To undo the latest round before its letters go out, delete its folder and latest-round.txt. **The
replies that it read then have to be in replies.csv again,** so put back any that you've removed.

## Replies that are recorded late
A reply is *in time* for an offer from the day when that offer came to the course that the reply
names, until its deadline, both days included.

An acceptance that arrived in time still counts if it's recorded after the offer has lapsed. It
displaces nobody, but gives back the student's turn in line, and undoes any later lapse of that
course too. After `accept`, that course or a higher choice then comes already accepted, and after
`keep`, that course comes already kept. The letter says that there's no need to reply. The round
only calls the student "back in line" if, after all its replies and lapses, they qualify for the
course that they named and want it.

## Lending reserved places
A reserved place that nobody in its category wants stays empty, unless its row in places.csv lends
it. That takes one or both of these optional columns, which can be added at any round:

| Column | What it does |
|-|-|
| `lend_to` | It lists other categories of the same course, in order, such as `catchment; merit`. Each needs a row of its own, if only with 0 places. A `merit` row can't lend. |
| `lend_from` | The row lends in rounds dated on or after this day, or in every round if it's empty. |

Here both applicants in elds get Pharmacy, so the elds place in Biochemistry is lent to U08:

    cp -r example /tmp/lending
    cat > /tmp/lending/places.csv <<END
    course,category,places,lend_to,lend_from
    MED,merit,1,,
    MED,catchment,1,,
    PHM,merit,1,,
    PHM,elds,2,,
    BCH,merit,2,,
    BCH,elds,1,merit,2026-09-01
    END
    ./offers round /tmp/lending --date 2026-09-01 --reply-by 2026-09-08
    ./offers cutoffs /tmp/lending

The round's summary says `On loan: 1 place.`, and the cutoffs end with:

    BCH     merit                  72       2       2         0        1
    BCH     elds                 none       0       0         0        0
    BCH     merit (from elds)      64       1       1         0        0

- A vacancy goes to its own category first. If nobody there is eligible and wants it, it goes to the
  best-ranked in the first category of `lend_to` where someone does.
- A loan is a category of its own, with its own cutoff. `merit (from elds)` is open to those who are
  eligible under merit, except members of elds.
- A borrowed place is like any other, and is never taken back. When its holder leaves it, if only
  for an ordinary place in the same course, it's the lender's vacancy again in that same round.
- Clearing `lend_to` or postponing `lend_from` stops new loans, and those made stand. They still
  count against the lender's row, which can't be cut below its own holders and borrowers together.

## Dropping applicants who don't answer
Someone who ignores an offer stays in line for their other choices, and can tie up each in turn.
`--drop-silent` stops that. Here U06 never answers, and is dropped as the offer lapses:

    cp -r example /tmp/silent
    ./offers round /tmp/silent --date 2026-09-01 --reply-by 2026-09-08
    cat >> /tmp/silent/replies.csv <<END
    U01,2026-09-02,accept,MED
    U02,2026-09-02,accept,PHM
    U03,2026-09-02,accept,BCH
    U04,2026-09-04,accept,MED
    U05,2026-09-08,accept,BCH
    END
    ./offers round /tmp/silent --date 2026-09-09 --reply-by 2026-09-16 --drop-silent
    ./offers explain /tmp/silent U06

The round's summary says `Dropped: 1 applicant.`, and changes.txt says who.

- After its replies and lapses, and before it fills any vacancy, the round drops those who have let
  an offer lapse, then or earlier, and haven't withdrawn. Declining isn't letting an offer lapse.
- **Nobody is dropped while they hold another offer,** accepted or still open. If they let it lapse
  or decline it too late, a round with the option then drops them.
- A dropped applicant is out of the season as if they had withdrawn, in later rounds too, with or
  without the option. They get no letter, and their replies are still read and reported.
- If a lapsed offer turns out to have been accepted or declined in time, record the reply with the
  date that it arrived. It counts as usual, and *excuses* them: any drop is cancelled, and they're
  never dropped afterwards, even for another offer that they really did ignore.
- Once someone has let an offer lapse, declining a later one in time excuses them too. Declining
  after the deadline, or before any lapse, doesn't.

## Folders from an earlier release
A folder that an earlier release began can be carried on, and what its rounds granted stands. It can
start using `--drop-silent` in mid-season, and the replies that it already has still excuse their
senders. But once this release has saved a round, **don't go back to an earlier one,** which may
refuse the folder.

## Limits
- **A misspelled `lend_to` or `lend_from` heading is ignored,** like any other extra column. So a
  place may be lent early, or not at all, and a loan is never taken back.
- **Without subjects.csv, misspelled subjects go unnoticed,** and can cost an applicant their place.
  A subjects.csv that's misnamed, or is a broken link, counts as absent.
- A file or a round that's a link to outside the folder is refused, with exit code 3.
- **A wrong year gets no warning** in `--reply-by`, and nor does a past one in a first round's
  `--date`. A deadline is never brought forward, and one that has passed lets every offer lapse.
- Letters don't warn that silence can get someone dropped, and nothing announces that a drop was
  cancelled.
- Long lists of choices are slow. With 100,000 applicants, a first round took about 2 seconds with 4
  choices each, 13 with 30, and 88 with 150.

[NOTES.md](NOTES.md) has the rules that must always hold, and the finer ones.

## What's proved, and what's only tested
What's proved has been checked by Stet's prover for every possible input. What's only tested has
been tried on chosen and random ones.

### Proved of each round
These hold for any record, applicants, places and replies (src/rules.stet and src/rules/).

**Who gets a place**
- No row of places.csv ends with more standing offers than places, counting its borrowers.
- Nobody is given a place that a better-ranked, eligible applicant still wants in that category.
  Ranks go by score, then tie-break, then id, and no two applicants share an id.
- Every new place is in a course that its holder chose and qualifies for, and in their category.
- No place is left empty while an eligible applicant wants it, in its own category or in one that
  its row lends to on that day.

**Keeping a place,** whatever is lent or stops being lent, and with or without `--drop-silent`
- A student who has accepted a place and doesn't withdraw keeps that course, or gets one that they
  ranked higher. After a `keep` of a standing offer, they stay in the course that they held when the
  reply was read.
- Until its deadline has passed, an offer is only lost by declining it, withdrawing or moving up.
- A deadline is never brought forward. A newly offered course can be answered at least until the
  round's `--reply-by`.

**Replies**
- Accepting a standing offer by its deadline secures it, unless the student declined first or
  withdraws. The reply may name the course from before a move up.
- An offer remembers the date of the round that brought it to each course, and so does its lapse.
  What's *in time* goes by those dates.
- If an offer was accepted in time but has lapsed, the round that reads the reply undoes that lapse
  and any later one of the course that it names, and remembers the acceptance, unless the student
  has withdrawn or declined that course. No other reply undoes a lapse.
- After such an `accept`, that course or a higher choice comes already accepted whenever it's newly
  given. After such a `keep`, that course comes already kept. Both last while the course is among
  the student's choices and they haven't declined it.
- An offer is never accepted in any other way.
- A withdrawal frees the student's place, as does declining an open offer or missing its deadline.
  Each is remembered, and nobody is marked as withdrawn, declined, lapsed or staying without cause.

**Lending**
- A place is only lent to a category that its row lists, and not before `lend_from`. The new
  borrower is in that category, and isn't in the lender's.
- A place isn't lent, or lent again, while an eligible applicant wants it in its own category or in
  one that's listed earlier.
- The holder of an ordinary place never becomes a borrower in the same course.

**Dropping**
- Only a round with `--drop-silent` drops anyone. It drops just those in applicants.csv who have let
  an offer lapse, hold no other after its replies and lapses, and haven't withdrawn or been excused.
- Until they're excused, a dropped student gets no new offer and wants no place.
- A round excuses a student just when it reads that they accepted or declined a lapsed offer in
  time, or declined in time an offer that followed a lapse, unless they've withdrawn. That cancels
  any drop.
- A student who declines their open offer in time isn't dropped by the round that reads the reply,
  and is left with no lapse that a later round could drop them for.

**The round itself**
- Its record lists each newly offered course, and no other, as an offer or a move up.
- Once its files and dates have been read, it's refused for just three reasons: it's dated before
  the latest round, a holder or their course is gone from applicants.csv, or a row has fewer places
  than the offers that still stand after the replies and lapses.

### Proved across any number of rounds
These hold whatever the office edits between rounds (src/season.stet).
- A student who has accepted a place and never withdraws always holds one. It's never a lower
  choice, so long as their choices aren't edited, and once it's kept it's always the same course.
- For a student who doesn't decline anything or withdraw, an open offer stands until its deadline,
  however often it moves up. Accepting in time secures it, if the reply is recorded before the first
  round that's dated after the deadline.
- Once a round has read that a lapsed offer was accepted in time, the student never has to accept
  the course that they named again. This relies on the checks on dates, which keep later deadlines
  from falling before the one that was missed.
- Nobody is offered anything after withdrawing, or a course again after declining it. Declining a
  place that has been accepted doesn't count.
- Nobody is dropped unless one of the rounds had `--drop-silent`, or ever after being excused.
  Nobody holds an offer while they're dropped.
- A row's holders and borrowers together never exceed the places that the latest round gave it.

### Proved of the command
- It only saves a record that follows by the rules above from the record, applicants and replies
  that it has just read, and from whether `--drop-silent` was given.
- A record's JSON reads back as the same record.
- A dry run saves nothing.
- Given a list of subjects, it refuses any course or applicant with a subject that isn't on it
  (src/intake_files.stet).

The proofs start from what has been read, and stop at the record. They suppose that nobody edits a
record.json by hand, and say nothing of a run that crashes or runs out of memory.

### Only tested
- **Reading the files** is only tested, including the requirements, the columns on lending, and that
  no row is hidden in another. So are finding subjects.csv and the latest round's folder, picking
  out the new replies and matching them to applicants, and checking dates.
- **Repairing an old record** is proved to take away no offer, acceptance or excuse, and to drop
  nobody. It adds the dates of offers, the lapses that were undone, the offers that were declined
  after a lapse, and who is excused. That it finds just the right ones is only tested.
- **Saving** is only tested: that a round is saved whole or not at all, and that its history shows
  each drop and what came of each reply.
- **All that's printed** is only tested. That covers the letters, reports, cutoffs and explanations,
  including who is called back in line.

The tests compare random seasons with a slow model, and play others through the files with students
who know only their letters. They kill the program and cut its power while it saves, and run two
commands at once. They also check the rules against the files from a season of 100,000 applicants,
where a round takes a second or two.

## Working on the program
Before a change lands, `stet prove --thorough` and `stet test --thorough --scripts` have to pass.

| In src/ | What's there |
|-|-|
| main, office | They run the commands, and read and save the folder. |
| sheet, intake_files, intake | They read the courses, places and applicants, and say who is eligible. |
| replies_file, correspondence | They pick out the new replies. |
| standing | It says what replies and deadlines do to one applicant. |
| round, vacancies | They play a round, and fill the places. |
| record, history | They hold what's remembered between rounds, and repair an old record. |
| letters, reports, cutoffs, explanation, wording | They write what people read. |
| rules, season | They word the rules for the prover, for one round and for many. |

A module's tests are in the .tests file beside it. src/scenes/ has those that run the whole command,
src/slow_model.tests has the model, and the scripts in test/ run the built program.

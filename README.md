# offers
Runs a university's rounds of admission offers. Each round reads the latest replies, ends the offers
whose deadlines have passed, and passes each vacancy to the best-ranked eligible applicant who wants
it. If that applicant moves up from another place, that place is passed on too.

Build it with `stet build -o offers`, and try it on a copy of the example:

    cp -r example /tmp/demo
    ./offers round /tmp/demo --date 2026-09-01 --reply-by 2026-09-08

    cat >> /tmp/demo/replies.csv <<END
    U01,2026-09-03,withdraw,
    U02,2026-09-02,accept,PHM
    U03,2026-09-02,accept,BCH
    U04,2026-09-04,keep,MED
    U05,2026-09-08,accept,BCH
    END
    ./offers round /tmp/demo --date 2026-09-09 --reply-by 2026-09-16 --dry-run
    ./offers round /tmp/demo --date 2026-09-09 --reply-by 2026-09-16
    ./offers cutoffs /tmp/demo
    ./offers explain /tmp/demo U07

U01's withdrawal moves U02 up to Medicine and U03 up to Pharmacy, and U08 is offered U03's old place.

Without `--date`, a round is dated today in Nigeria. **Record every reply before a round, and look
at its `--dry-run` first,** since an offer that has lapsed goes to someone else. The exit code is 1
if a file or a date has to be put right, 2 for a wrong command line, and 3 if a file couldn't be
read or written.

## What the office supplies
Four CSV files in UTF-8, in one folder. Every column below has to be there, and others are ignored.
Lists are separated by `;` or `,`. Case doesn't matter in ids, codes, categories or subjects.

| File | Columns | |
|-|-|-|
| courses.csv | `code,name,minimum_score,subjects` | The last two may be empty. `subjects` is a list of requirements, such as `English; Biology\|Agric; 2 of Physics\|Chemistry\|Maths`. |
| places.csv | `course,category,places` | `merit` is open to all, and any other category is reserved. A course's rows are filled from the top, so put `merit` first. |
| applicants.csv | `id,name,score,tie_break,categories,subjects,choices` | `subjects` are those passed, and `choices` are course codes, favourite first. `tie_break` is an optional second score. |
| replies.csv | `id,date,reply,course` | `date` is when the reply arrived. Keep adding rows, or replace them for each round. |

| Reply | What it does |
|-|-|
| `accept` | Takes the place, and moves up automatically if a higher choice comes free. |
| `keep` | Takes the place, and is never moved to another course. |
| `decline` | Turns down that course, and stays in line for the other choices. Missing the deadline does the same. |
| `withdraw` | Gives up any place, and all choices, for good. |

If the folder has a letterhead.txt, it goes at the top of each letter. The files may be edited
between rounds, but no edit takes a standing offer away. NOTES.md has the finer rules.

## What a round writes
A folder such as round-2, which has to stay where it is, with:
- letters.txt: a page for each new offer and each move up.
- cutoffs.csv: for each course and category, the lowest score that holds a place, and how many wait.
- offers.csv: every standing offer.
- changes.txt: all that happened, and the replies to follow up.
- record.json: what the next round starts from.

To undo the latest round before its letters go out, delete its folder and latest-round.txt.

## What's proved, and what's tested
These are proved of a round, for any applicants, places, standing offers and replies:
- A student who begins it with an accepted place and doesn't withdraw ends it with an accepted place,
  in that course or one that they ranked higher. So does one whose reply accepts their open offer in
  time, unless they also decline it or withdraw.
- No category of any course ends with more standing offers than places.
- Nobody gets a place that a better-ranked, eligible applicant still wants, and nobody ranks above
  someone with a higher score.
- Every new place is in a course that its holder chose and qualifies for, and in their category.
- No place is left empty while an eligible applicant wants it.
- An offer whose deadline hasn't passed is only lost by declining it, withdrawing or moving up.

It's also proved that a dry run saves nothing.

The rest is only tested: reading the files, picking out the new replies, carrying offers from one
round to the next, breaking ties, moves between a course's categories, and the letters, cutoffs and
explanations. The tests compare random seasons with a slow model, kill the program and cut its power
while it saves, run two commands at once, and check the rules against the files from a season of
100,000 applicants, where a round takes about half a second.

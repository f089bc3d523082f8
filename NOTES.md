# Notes

README.md says what *wants*, *in time*, *dropped* and *excused* mean.

## Rules that must always hold
Comments in src/ cite these by number.

1. I give up a place that I accepted only for a course that I ranked higher, or by withdrawing.
2. A row of places.csv never has more standing offers than places, counting its own holders and its
   borrowers together.
3. A vacancy never goes to someone while I'm ranked better, am eligible in that category and still
   want it.
4. I'm only offered a course that I chose and qualify for, in a category that I belong to. A loan
   such as `merit (from elds)` is a category of its own, for those in merit who aren't in elds.
5. No round leaves a place empty while I'm eligible for it and want it, in its own category or in
   one that its row lends to on that round's date.
6. An offer that I haven't answered stands until its deadline has passed, unless I move up.
7. A round happens whole or not at all: there's no letter without a record of its offer, and no
   offer without its letter.
8. Once a round has read my `keep` of an offer that stands, or given me a place already kept, I stay
   in my course unless I withdraw.
9. My deadline is never brought forward, even by a move up.
10. A place that I decline before accepting it, let lapse or withdraw from is freed. A decline and a
    withdrawal are remembered for good.
11. With subjects.csv, no round runs while a course or an applicant has a subject that it doesn't
    list.
12. If I accepted in time and didn't decline or withdraw, then once my reply has been read I never
    have to accept that course again.
13. A reply that's recorded late never takes a place from anyone else.
14. A reserved place is never lent, or lent again, while I'm eligible in its category and want it.
    It's only lent as its row says, and to the first category in `lend_to` where someone wants it.
15. Lending never takes away a standing offer, and nor does stopping it.
16. I'm only dropped by a round with `--drop-silent`, and only if I let an offer lapse.
17. While I'm dropped, I get no new offer and count in no line.
18. Once a round has read that I accepted or declined a lapsed offer in time, any drop is cancelled,
    and I'm never dropped afterwards. A withdrawal still stands.
19. No row of the office's files is hidden inside another.
20. No reply undoes a lapse unless it was in time for an offer that lapsed.
21. If I let an offer lapse, and then decline a later offer in time, no lapse gets me dropped. That
    means the later offer as it last stood, and not a course that it has moved up from.

## Other rules

### Ranks and eligibility
- There's one ranking for all courses, by a score that the office works out, which is 0 or more with
  at most four decimals. Ids that break a tie are compared as text, and a tie never adds a place.
- Each subject requirement is checked by itself, so one subject can count toward two of them.
- Every subject that a requirement names has to be in subjects.csv, if there is one, even if it's
  only one of several alternatives. A subjects.csv with a heading and no rows allows no subject.
- A holder who is no longer eligible after a correction keeps the place, and each round says so. It
  only says so of a borrower who is eligible neither for the loan nor under the lender's own
  category, whether or not the row still lends.

### Reading replies.csv
- Replies are applied by date, and in the file's order within a day.
- A reply stops the round if it names an unknown applicant, is dated after the round, or is about a
  course that hadn't been offered by its date. `withdraw` ignores the course column.
- Rows with the same id, date, reply and course are one reply, in whichever round. The exception is
  an `accept` or `keep` of a course that's offered again that day, since a second acceptance would
  look just like it. The round tells the office to delete that row. If it stays, it accepts the new
  offer.

### Replies to a standing offer
- A reply accepts or declines a standing offer even if it's dated before that offer was made.
- An accepted place can't be declined, and a `keep` can't be undone by an `accept`. Either attempt
  is listed to follow up, and changes nothing.
- An offer moves up whether or not it has been answered, so a reply may name the earlier course. An
  `accept` then accepts the new one, and a `decline` leaves it open. A `keep` holds the student in
  the new course, and is listed to follow up.

### Replies that are recorded late
- An acceptance that was in time for a lapsed offer gives back the turn for its course, and for the
  one that the offer had moved up to. It accepts a standing offer of the course that it names, or
  one that has moved up from there. Otherwise it's listed to follow up, and an offer that's already
  open still has to be answered.
- Each such acceptance counts, so after both an `accept` and a `keep`, that course comes kept and a
  higher one accepted. That goes by the course that's held when a round ends, and by the student's
  choices in that round. A change of category isn't a new course.
- An offer that was declined didn't lapse, so a late-recorded acceptance of it, or of a course that
  it had moved up from, isn't remembered.
- An acceptance that was in time for no lapsed offer, and accepts no standing one, is listed to
  follow up. It's called "after the deadline" if it missed that of any offer of its course that
  lapsed, even if the lapse has been undone or the course declined. Otherwise "that offer no longer
  stood". A decline gets neither remark, since it closes its course whenever it comes.

### Drops and excuses
- A timely acceptance of a lapsed offer excuses its sender even if it names a course that the offer
  had moved up from, or one that they've declined. A timely decline only excuses if it names the
  offer's last course, but then does so even if a late decline had already ended that offer.
- A decline that was in time for no offer cancels no drop. But if it's read before a round has ended
  the offer, that offer never lapses, so it's no reason for a drop.
- Someone who isn't in applicants.csv isn't dropped by that round. Taking a dropped applicant off
  the list and putting them back doesn't cancel the drop.
- Whoever a saved round called back in line is excused, even if their reply wouldn't count today.

### Categories and loans
- The holder of a reserved or borrowed place moves to a category that's filled earlier when their
  turn comes, even after `keep`, and gets no letter for it. Until then they count as waiting for it.
- Loans count as filled after all of a course's own rows: by the lender's row, then in `lend_to`
  order, with any that the row no longer lists last among that row's. The cutoffs show several such
  loans in the order of their own categories' rows.
- Nobody waits for a loan that its row wouldn't make on the latest round's date. `explain` only
  mentions a loan that has a holder, and only to those who hold it or wait for it.
- If a row has been cut below what it has lent, the cutoffs show it with 0 places until that's put
  right.
- Mistakes in `lend_to` and `lend_from` are reported once the rest of places.csv is right.

### The commands
- Only a dry run can be dated after today, and `--reply-by` can't be before the round's date.
- A round in which nothing happens isn't saved.
- A round stays saved if its summary then can't be printed, although the exit code is 3.
- `cutoffs` and `explain` use the latest round's offers and the office's files as they are now. They
  don't read replies.csv.

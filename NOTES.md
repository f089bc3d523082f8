# Notes

## Open questions about the spec
- Should a *decline* that was in time for no lapsed offer be listed to follow up, with "but that was
  after the deadline" or "but that offer no longer stood"? We say those only of an `accept` or a
  `keep`, since the decline still does what it asks and closes its course. It cancels no drop.
- After a lapse, does a timely decline excuse if it names a course that the later offer has since
  moved up from? It leaves the new offer open, and doesn't excuse when it's recorded late. So we say
  no: that student has to answer the second letter in time, or can be dropped.

## Rules that must always hold
1. I give up a place that I accepted only for a course that I ranked higher, or by withdrawing.
2. A row of places.csv never has more standing offers than places, counting its own holders and its
   borrowers together.
3. A vacancy never goes to someone while I'm ranked better, am eligible in that category and still
   want it.
4. I'm only offered a course that I chose and qualify for, in a category that I belong to. A loan
   such as `merit (from elds)` is a category of its own, for those in merit who aren't in elds.
5. No round leaves a place empty while I'm eligible for it and want it, in its own category or in
   one that its row lends to on that round's date.
6. An offer that I haven't answered stands until its deadline has passed, unless I move up.
7. A round happens whole or not at all: there's no letter without a record of its offer, and no
   offer without its letter.
8. Once a round has read my `keep` of an offer that stands, or given me a place already kept, I stay
   in my course unless I withdraw.
9. My deadline is never brought forward.
10. A place that I decline before accepting it, let lapse or withdraw from is freed. A decline and a
    withdrawal are remembered for good.
11. With subjects.csv, no round runs while a course or an applicant has a subject that it doesn't
    list.
12. If I accepted in time and didn't decline or withdraw, then once my reply has been read I never
    have to accept that course again.
13. A reply that's recorded late never takes a place from anyone else.
14. A reserved place is never lent, or lent again, while I'm eligible in its category and want it.
    It's only lent as its row says, and to the first category in `lend_to` where someone wants it.
15. Lending never takes away a standing offer, and nor does stopping it.
16. I'm only dropped by a round with `--drop-silent`, and only if I let an offer lapse.
17. While I'm dropped, I get no new offer and count in no line. So in rules 3, 5 and 14, I don't
    want any place.
18. Once a round has read that I accepted or declined a lapsed offer in time, any drop is cancelled,
    and I'm never dropped afterwards. A withdrawal still stands.
19. No row of the office's files is hidden inside another.
20. No reply undoes a lapse unless it was in time for an offer that lapsed.
21. If I decline an offer in time, no earlier lapse gets me dropped.

## Other rules
- There's one ranking for all courses, by a score that the office works out. A tie never adds a
  place.
- Unfilled reserved places stay empty unless their row lends them, or the office moves them to
  another category.
- Loans count as filled after all of a course's own rows: by the lender's row, then in `lend_to`
  order, with any that the row no longer lists last among that row's. The cutoffs show several such
  loans in the order of their own categories' rows.
- A borrower is only reported as no longer eligible if they're eligible neither for the loan nor
  under the lender's own category. It makes no difference that the row has stopped lending.
- Nobody waits for a loan that its row wouldn't make on the latest round's date. `explain` only
  mentions a loan that has a holder, and only to those who hold it or wait for it.
- If a row has been cut below what it has lent, the cutoffs show it with 0 places until that's put
  right.
- Mistakes in `lend_to` and `lend_from` are reported once the rest of places.csv is right.
- A move up from an accepted place needs no reply, and the new place counts as accepted.
- Declining a course, or missing its deadline, closes only that course. The applicant stays in line
  for higher and lower choices alike, so until they're dropped, a silent one may be offered each in
  turn.
- Someone who is excused is safe even if they really did ignore another offer, before or after.
- A decline that's dated after the deadline cancels no drop. But if it's read before a round has
  ended the offer, that offer never lapses, so it's no reason for a drop.
- A timely decline of an offer that followed a lapse excuses even if a late decline had already
  ended that offer. So it cancels a drop, by rule 21, although that offer never lapsed.
- If an offer moved up and then lapsed, a timely acceptance of the earlier course cancels a drop,
  but a decline of that course doesn't. A timely acceptance cancels one even if its course has been
  declined too.
- Someone who isn't in applicants.csv isn't dropped by that round. Taking a dropped applicant off
  the list and putting them back doesn't cancel the drop.
- An accepted place can't be declined. Such a reply is listed to follow up, and the place stands.
- A move up never shortens a deadline.
- A reply accepts or declines a standing offer even if it's dated before that offer was made, so
  long as its course had been offered before.
- An offer that hasn't been answered moves up too. Accepting the earlier offer then accepts the new
  one, and declining the earlier one leaves the new one open.
- An acceptance that arrived in time, but is recorded after the offer has lapsed, puts the applicant
  back in line for that course, or for the one that the offer had moved up to. If the course that it
  names has been offered again and that offer still stands, it accepts that offer. Otherwise it's
  listed to follow up, and any other offer that's already open still has to be answered.
- Whether a place comes already accepted or kept goes by the course that's held when the round ends,
  and by the student's choices in that round. A change of category isn't a new course.
- A late-recorded acceptance stops counting if the course that it names is declined, and counts for
  nothing while that course isn't among the student's choices.
- If several replies came in time for one lapsed offer, each counts. With both an `accept` and a
  `keep`, that course comes kept, and a higher one accepted.
- An offer that was declined didn't lapse, so a late-recorded acceptance of it, or of a course that
  it had moved up from, isn't remembered. It's listed to follow up.
- An acceptance that was in time for no lapsed offer, and accepts no standing one, is called "after
  the deadline" if it missed that of any offer of its course that lapsed. That's so even if the
  lapse has been undone, or the course declined. Otherwise "that offer no longer stood".
- A turn, an acceptance or an excuse that a saved round gave stands, even if its reply wouldn't
  count today. Whoever such a round called back in line is never dropped.
- `decline` and `keep` are final, and an `accept` after a `keep` is listed to follow up.
- A `keep` that crosses with a move up holds the student in the new course, not the one that it
  names, and is listed to follow up.
- Replies are applied by date, and in the file's order within a day.
- Rows of replies.csv with the same id, date, reply and course are one reply, in whichever round.
  The exception is an `accept` or `keep` of a course that's offered again that day, since a second
  acceptance would look just like it. The round tells the office to delete that row. If it stays, it
  accepts the new offer.
- A reply stops the round if it names an unknown applicant, is dated after the round, or is about a
  course that hadn't been offered by its date. `withdraw` ignores the course column.
- The holder of a reserved or borrowed place moves to a category that's filled earlier when their
  turn comes, even after `keep`, and gets no letter for it. Until then they count as waiting for
  that category. So the holder of an ordinary place never takes a loan in the same course.
- Each subject requirement is checked by itself, so one subject can count toward two of them.
- Every subject that a requirement names has to be in subjects.csv, if there is one, even if it's
  only one of several alternatives. A subjects.csv with a heading and no rows allows no subject.
- A score is 0 or more, with at most four decimals. Ids that break a tie are compared as text.
- A holder who is no longer eligible after a correction keeps the place, and each round says so.
- A round is refused if a holder has been removed from applicants.csv, if their course has been
  removed from their choices, or if a row has fewer places than the offers that still stand after
  the round's replies and lapses, including those that it has lent.
- A round can't be dated before the latest one, and only a dry run can be dated after today.
- A round in which nothing happens isn't saved.
- A round stays saved if its summary then can't be printed, although the exit code is 3.
- `cutoffs` and `explain` use the latest round's offers and the office's files as they are now. They
  don't read replies.csv.

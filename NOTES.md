# Notes

## Open questions about the spec
The spec is a short brief. These are the choices made where it's silent, for the owner to confirm.

- **Does a student have to agree to move up?** No. Accepting a place also asks for any higher choice
  that comes free. The move is automatic, the new place counts as accepted, and the old one is
  passed on in the same round. A student who doesn't want to move replies `keep`.
- **What does declining, or missing a deadline, cost?** Only that course. The applicant stays in
  line for their other choices, higher and lower, so a silent applicant may be offered each in turn.
  Only a withdrawal takes someone out altogether.
- **Can an accepted place be declined?** No, since the spec lets it go only for a higher choice or
  by withdrawal. Such a reply is reported, and the place stands.
- **Do unfilled reserved places go to other applicants?** Not by themselves, since that can't be
  undone. The office moves them to another category between rounds when it's ready to.
- **Is there one ranking, or one for each course?** One, by a score that the office works out.
- **How are ties broken?** By an optional second score, and then by applicant id. A tie never adds
  a place.

## Rules that must always hold
1. I give up a place that I accepted only for a course that I ranked higher, or by withdrawing.
2. A course never has more standing offers than places, in any category.
3. A vacancy never goes to someone while I'm ranked better, am eligible in that category and still
   want it.
4. I'm only offered a course that I chose and qualify for, in a category that I belong to.
5. No round leaves a place empty while I'm eligible for it and want it.
6. An offer that I haven't answered stands until its deadline has passed, unless I move up.
7. A round happens whole or not at all: there's no letter without a record of its offer, and no
   offer without its letter.

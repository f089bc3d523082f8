#!/usr/bin/env python3
"""Plays a season of a large university's size through the built program.

After each round it checks the rules against the files that the office gets, so it also covers the
reading, the record and the reports, which the proofs leave out.
"""
import collections
import csv
import datetime
import os
import random
import subprocess
import time

APPLICANTS = 100_000
COURSES = 150
ROUNDS = 5
# The share of the applicants in each reserved category. The last two can't fill their places.
SHARES = {"catchment": 0.25, "elds": 0.25, "staff": 0.02, "sport": 0.02}
CATEGORIES = ["merit", *SHARES]
LEND_TO = {"elds": ["merit"], "staff": ["sport", "catchment"], "sport": ["merit"]}
FIRST_ROUND_TO_LEND = 3
ROUNDS_THAT_DROP = [3, 5]
SUBJECTS = ["biology", "chemistry", "physics", "economics", "government"]

Applicant = collections.namedtuple("Applicant", "id score categories subjects choices")
Course = collections.namedtuple("Course", "minimum subject")

rng = random.Random(2026)
courses = {f"C{n}": Course(rng.randrange(40, 60), rng.choice(SUBJECTS)) for n in range(COURSES)}
places = {(code, category): rng.randrange(10, 60) for code in courses for category in CATEGORIES}
applicants = [
    Applicant(
        id=f"2026/{n:06}",
        score=rng.randrange(300, 950) / 10,
        categories=[category for category in SHARES if rng.random() < SHARES[category]],
        subjects=rng.sample(SUBJECTS, 3),
        choices=rng.sample(list(courses), 4),
    )
    for n in range(APPLICANTS)
]
ranked = sorted(applicants, key=lambda applicant: (-applicant.score, applicant.id))


def write(name, header, rows):
    with open(f"uni/{name}", "w", newline="") as file:
        csv.writer(file).writerows([header.split(), *rows])


def read(path):
    with open(path, encoding="utf-8-sig", newline="") as file:
        return list(csv.DictReader(file))


def run(*arguments):
    start = time.monotonic()
    output = subprocess.check_output([os.environ["PROGRAM"], *arguments], text=True)
    print(f"{time.monotonic() - start:.1f} s: {output.splitlines()[0]}")
    return output


def quota_of(offer):
    return offer and (offer["course"], offer["category"])


def loan_name(category, lender):
    return f"{category} (from {lender})"


def calls_on(row, lends):
    """The categories that a row's places can be given in, from the one with the first call."""
    return [row, *(loan_name(category, row) for category in LEND_TO.get(row, []) if lends)]


ROW_OF = {category: row for row in CATEGORIES for category in calls_on(row, True)}


def open_quotas(applicant, closed, lends):
    """The quotas that the applicant could be given, from the one they'd like most."""
    own = ["merit", *applicant.categories]
    loans = [
        loan_name(category, lender)
        for lender in LEND_TO
        if lends and lender not in own
        for category in LEND_TO[lender]
        if category in own
    ]
    return [
        (code, category)
        for code in applicant.choices
        if code not in closed
        and applicant.score >= courses[code].minimum
        and courses[code].subject in applicant.subjects
        for category in own + loans
    ]


def check_round(folder, before, after, closed, staying, lends):
    taken = collections.Counter((it["course"], ROW_OF[it["category"]]) for it in after.values())
    assert all(taken[quota] <= places[quota] for quota in taken), "too many offers"

    wanted_above, lowest, owed_letters = set(), {}, []
    for applicant in ranked:
        was, now = before.get(applicant.id), after.get(applicant.id)
        quotas = open_quotas(applicant, closed[applicant.id], lends)
        if was:
            assert now and quotas.index(quota_of(now)) <= quotas.index(quota_of(was)), applicant
            assert now["status"] == was["status"], applicant
        if now:
            assert quota_of(now) == quota_of(was) or quota_of(now) not in wanted_above, applicant
            lowest[quota_of(now)] = applicant.score
            quotas = quotas[: quotas.index(quota_of(now))]
            if not was or was["course"] != now["course"]:
                assert applicant.id not in staying, applicant
                owed_letters.append(f"Applicant {applicant.id}")
        if applicant.id in staying:
            quotas = [quota for quota in quotas if now and quota[0] == now["course"]]
        wanted_above.update(quotas)

    for code, category in wanted_above:
        row = (code, ROW_OF[category])
        assert taken[row] == places[row], "a wanted place is empty"

    for id, offer in after.items():
        if quota_of(offer) != quota_of(before.get(id)):
            calls = calls_on(ROW_OF[offer["category"]], lends)
            for earlier in calls[: calls.index(offer["category"])]:
                assert (offer["course"], earlier) not in wanted_above, "a wanted place was lent"

    cutoffs = [row for row in read(f"{folder}/cutoffs.csv") if row["cutoff"] != "none"]
    assert {quota_of(row): float(row["cutoff"]) for row in cutoffs} == lowest
    with open(f"{folder}/letters.txt") as file:
        assert [line.strip() for line in file if line.startswith("Applicant ")] == owed_letters


def check_drops(folder, summary, dropped):
    lines = [line for line in summary.splitlines() if line.startswith("Dropped")]
    assert lines == ([f"Dropped: {len(dropped):,} applicants."] if dropped else []), summary
    with open(f"{folder}/changes.txt") as file:
        listed = [line.split(":")[0] for line in file if ": dropped for" in line]
    assert listed == [applicant.id for applicant in ranked if applicant.id in dropped]


def reply_to(offers, day, closed, staying, silent, excused):
    """Returns a week's replies, and leaves in `offers` those that should outlast the week."""
    replies = []
    for id, offer in list(offers.items()):
        if offer["status"] == "pending":
            [reply] = rng.choices(["accept", "keep", "decline", "withdraw", None], [6, 1, 1, 1, 1])
        elif rng.random() < 0.03:
            reply = "withdraw"
        else:
            continue

        if reply:
            replies.append([id, day, reply, offer["course"]])
        else:
            silent.add(id)
        if reply == "decline" and id in silent:
            excused.add(id)
        if reply == "withdraw":
            silent.discard(id)
        if reply in ("accept", "keep"):
            offer["status"] = "accepted" if reply == "accept" else "kept"
            if reply == "keep":
                staying.add(id)
        else:
            del offers[id]
            closed[id].update(courses if reply == "withdraw" else [offer["course"]])
    return replies


os.mkdir("uni")
write("courses.csv", "code name minimum_score subjects",
      [[code, f"Course {code}", *course] for code, course in courses.items()])
write("subjects.csv", "subject", [[subject] for subject in SUBJECTS])
write("places.csv", "course category places", [[*quota, count] for quota, count in places.items()])
write("applicants.csv", "id name score tie_break categories subjects choices",
      [[a.id, "Adébáyọ̀ Òjó", a.score, "", *map(";".join, a[2:])] for a in applicants])

offers, replies, closed, staying = {}, [], collections.defaultdict(set), set()
silent = set()  # those who have let an offer lapse, and haven't withdrawn or been dropped
excused = set()  # those of them who then declined an offer in time
for number in range(1, ROUNDS + 1):
    day = datetime.date(2025, 9, 1) + datetime.timedelta(weeks=number)
    deadline = day + datetime.timedelta(days=6)
    if number == FIRST_ROUND_TO_LEND:
        write("places.csv", "course category places lend_to",
              [[*row, count, ";".join(LEND_TO.get(row[1], []))] for row, count in places.items()])
    lends = number >= FIRST_ROUND_TO_LEND
    write("replies.csv", "id date reply course", replies)
    options = ["--drop-silent"] if number in ROUNDS_THAT_DROP else []
    summary = run("round", "uni", "--date", str(day), "--reply-by", str(deadline), *options)
    dropped = silent - excused - offers.keys() if options else set()
    check_drops(f"uni/round-{number}", summary, dropped)
    silent -= dropped
    for id in dropped:
        closed[id].update(courses)
    after = {row["id"]: row for row in read(f"uni/round-{number}/offers.csv")}
    check_round(f"uni/round-{number}", offers, after, closed, staying, lends)
    loans = [quota_of(offer) for offer in after.values() if offer["category"] not in CATEGORIES]
    assert (f"On loan: {len(loans):,} places." == summary.splitlines()[1]) == lends, summary
    offers = after
    replies += reply_to(offers, deadline, closed, staying, silent, excused)

assert len(run("cutoffs", "uni").splitlines()) == 3 + len(places) + len(set(loans))
assert f"ranks 50000 of {APPLICANTS}" in run("explain", "uni", ranked[49_999].id)

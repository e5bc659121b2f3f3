#!/usr/bin/env python3
# Runs the built server with hundreds of applicants at once, and compares its lists with plain models.
# Then it tries the limit on sign-ups, and the largest work history and criteria that it allows.
import random
from concurrent.futures import ThreadPoolExecutor
from fractions import Fraction
from math import floor

from harness import (
    LETTERS, LONGEST_LABEL, Refused, add_account, call, go, job, largest_criteria, largest_history, month_text,
    serving, timed, whole_list,
)


def hundreds_of_applicants(manager):
    opening = call(manager, "POST", "/openings", {"title": "Go", "criteria": go(40)})["id"]

    def apply(seed):
        rng, account, worked = random.Random(seed), add_account("applicant", f"n{seed}"), set()
        for _ in range(3):
            first = rng.randrange(2015 * 12, 2022 * 12)
            last = first + rng.randrange(30)
            call(account["token"], "POST", "/jobs", job(month_text(first), month_text(last), ["Go"]))
            worked |= set(range(first, last + 1))
        call(account["token"], "PUT", f"/openings/{opening}/application")
        return account["id"], len(worked)

    with ThreadPoolExecutor(16) as pool:
        months = dict(pool.map(apply, range(500)))

    qualified = whole_list(manager, f"/openings/{opening}/qualified")
    ranked = sorted(((m, id) for id, m in months.items() if m >= 40), reverse=True)
    assert [(row["required_months"], row["applicant_id"]) for row in qualified] == ranked
    for row in qualified:
        assert row["rank"] == 1 + sum(m > row["required_months"] for m in months.values())

    for name, span in [("near-misses", range(30, 40)), ("unqualified", range(30))]:
        rows = whole_list(manager, f"/openings/{opening}/{name}")
        short = sorted((40 - m, id) for id, m in months.items() if m in span)
        assert [(row["lacks"][0]["months_short"], row["applicant_id"]) for row in rows] == short


# Two required and two preferred skills. The jobs have few lengths, so many applicants tie.
MIXED = {
    "required": [
        {"skill": "go", "months": 24, "within_months": 36, "related": [{"skill": "rust", "percent": 35}]},
        {"skill": "sql", "months": 12},
    ],
    "preferred": [
        {"skill": "docker", "months": 7, "weight": 10},
        {"skill": "aws", "months": 9, "within_months": 12, "weight": 3},
    ],
    "near_miss_percent": 60,
}
LENGTHS = {"go": [12, 24, 48], "rust": [0, 36], "sql": [8, 12, 12, 100], "docker": [0, 2, 9], "aws": [0, 4, 30]}


# `held` has the number of months for which each skill has been used, up to the opening's month.
def credit(held, need):
    rates = {need["skill"]: 100, **{r["skill"]: r["percent"] for r in need.get("related", [])}}
    best = [max(rates[s] * (ago < held[s]) for s in rates) for ago in range(need.get("within_months", 100))]
    return Fraction(sum(best), 100)


def expected_lists(histories):
    passed, near, far = [], [], []
    for id, held in histories.items():
        found = [(need, credit(held, need)) for need in MIXED["required"]]
        lacks = [(need["skill"], need["months"] - has) for need, has in found if has < need["months"]]
        if lacks:
            is_near = all(100 * has >= MIXED["near_miss_percent"] * need["months"] for need, has in found)
            (near if is_near else far).append((sum(short for _, short in lacks), id, lacks))
        else:
            shares = [p["weight"] * min(credit(held, p) / p["months"], 1) for p in MIXED["preferred"]]
            score = Fraction(floor(100 * sum(shares)), 100)
            passed.append((score, sum(has for _, has in found), id))

    ranked = [(1 + sum(other[:2] > row[:2] for other in passed), *row) for row in sorted(passed, reverse=True)]
    return ranked, sorted(near), sorted(far)


def compare_lists(manager, path, histories):
    def exact(number):
        return Fraction(str(number))

    ranked, near, far = expected_lists(histories)
    assert min(map(len, (ranked, near, far))) > 20, "a list is too short to show much"
    assert any(ranked[at - 1][0] == ranked[at][0] for at in range(7, len(ranked), 7)), "no page ends in a tie"

    for limit in (7, 100):
        assert ranked == [
            (row["rank"], exact(row["preferred_score"]), exact(row["required_months"]), row["applicant_id"])
            for row in whole_list(manager, f"{path}/qualified", limit)
        ]
        for name, expected in [("near-misses", near), ("unqualified", far)]:
            assert expected == [
                (
                    exact(row["months_short"]),
                    row["applicant_id"],
                    [(lack["skill"], exact(lack["months_short"])) for lack in row["lacks"]],
                )
                for row in whole_list(manager, f"{path}/{name}", limit)
            ]


def ranking_by_preferred_skills(manager):
    opening = call(manager, "POST", "/openings", {"title": "Mixed", "criteria": MIXED})
    path = f"/openings/{opening['id']}"
    year, month = map(int, opening["as_of"].split("-"))

    def apply(account, seed):
        rng, token = random.Random(seed), account["token"]
        held = {skill: rng.choice(lengths) for skill, lengths in LENGTHS.items()}
        for old in call(token, "GET", "/jobs")["items"]:
            call(token, "DELETE", f"/jobs/{old['id']}")
        for skill in filter(held.get, held):
            call(token, "POST", "/jobs", job(month_text(year * 12 + month - held[skill]), None, [skill]))
        call(token, "PUT", f"{path}/application")
        return account["id"], held

    accounts = [add_account("applicant", f"n{n}") for n in range(500)]
    with ThreadPoolExecutor(16) as pool:
        histories = dict(pool.map(apply, accounts, range(500)))
        compare_lists(manager, path, histories)

        # A fifth of them withdraw, while another fifth apply again with other jobs.
        withdrawals = []
        reapplications = []
        for n in range(0, 500, 5):
            withdrawals.append(pool.submit(call, accounts[n]["token"], "DELETE", f"{path}/application"))
            reapplications.append(pool.submit(apply, accounts[n + 1], 500 + n))
            del histories[accounts[n]["id"]]
        assert all(done.result() is None for done in withdrawals)
        histories.update(done.result() for done in reapplications)
        compare_lists(manager, path, histories)


# The server's cores have to share one count.
def sign_up_limit():
    def sign_up(_):
        try:
            return call("", "POST", "/applicants", {"name": "ann"})["role"]
        except Refused as e:
            assert e.status == 429, e

    with ThreadPoolExecutor(16) as pool:
        assert list(pool.map(sign_up, range(320))).count("applicant") == 300


def failing_reads(token, paths):
    failing = []
    for path in paths:
        try:
            call(token, "GET", path)
        except Refused as e:
            failing.append(str(e))
    return failing


def largest_inputs(manager, letter):
    opening = timed(manager, "POST", "/openings", {"title": LONGEST_LABEL, "criteria": largest_criteria(letter)})
    path = f"/openings/{opening['id']}"

    account = add_account("applicant", LONGEST_LABEL)
    for held in largest_history(letter):
        call(account["token"], "POST", "/jobs", held)

    application = timed(account["token"], "PUT", f"{path}/application")
    others = [add_account("applicant", LONGEST_LABEL)["token"] for _ in range(99)]
    with ThreadPoolExecutor(4) as pool:
        list(pool.map(lambda token: call(token, "PUT", f"{path}/application"), others))

    # Whatever was accepted can be read back, by each route that shows it.
    own = ["/me", "/jobs", "/experience", "/applications", f"{path}/application"]
    staff = ["/openings", path, f"{path}/unqualified", f"{path}/applications/{account['id']}"]
    unreadable = failing_reads(account["token"], own) + failing_reads(manager, staff)
    assert not unreadable, unreadable

    assert len(timed(account["token"], "GET", "/jobs")["items"]) == 100
    assert len(timed(account["token"], "GET", "/experience")["skills"]) == 4960
    year, month = map(int, opening["as_of"].split("-"))
    worked = (year - 1940) * 12 + month
    lacks = application["assessment"]["lacks"]
    assert [round(lack["months_credited"] * 100) for lack in lacks] == [80 * worked] * 30
    assert timed(manager, "GET", f"{path}/applications/{account['id']}") == application
    assert len(timed(manager, "GET", f"{path}/unqualified")["items"]) == 100


with serving():
    manager = add_account("manager")["token"]
    hundreds_of_applicants(manager)
    ranking_by_preferred_skills(manager)
    sign_up_limit()
    for letter in LETTERS:
        largest_inputs(manager, letter)

#!/usr/bin/env python3
# Revises an opening that has 30 of the largest histories on the built server, while 100 of its
# applicants apply again, and times other people's requests meanwhile. It takes over a minute, and
# needs an idle machine. After `stet build`, run it from the project's top:
#
#     PROGRAM=tmp/main DATA=$(mktemp -d) kit/bin/with-database slow/waiting.py
import os, sys, time
from concurrent.futures import ThreadPoolExecutor

sys.path.insert(0, os.path.join(os.path.dirname(__file__), "..", "test"))
from harness import Refused, add_account, call, go, job, largest_criteria, largest_history, serving, sql

THREE_YEARS_OF_GO = job("2020-01", "2022-12", ["go"])


def apply(account):
    return call(account["token"], "PUT", "/openings/1/application")


def revise(revision, criteria):
    correction = {"criteria": criteria, "reason": "It's a senior post", "revision": revision}
    return call(manager, "POST", "/openings/1/revisions", correction, seconds=300)


def with_three_years_of_go():
    account = add_account("applicant")
    call(account["token"], "POST", "/jobs", THREE_YEARS_OF_GO)
    return account


# One applies, and the rest are copies.
def with_the_largest_histories(count):
    first, *others = accounts = [add_account("applicant") for _ in range(count)]
    for held in largest_history():
        call(first["token"], "POST", "/jobs", held)
    apply(first)
    copies = f"unnest(array{[account['id'] for account in others]}) as copy where applicant_id = {first['id']}"
    sql(f"""
        insert into job (applicant_id, employer, title, start_month, end_month, skills)
        select copy, employer, title, start_month, end_month, skills from job, {copies};
        insert into application (applicant_id, opening_id, history, assessment)
        select copy, opening_id, history, assessment from application, {copies}
        """)
    return accounts


# Returns how long the slowest of Di's requests, and a recruiter's, took at another opening.
def go_elsewhere():
    took = []

    def timed(*request):
        began = time.monotonic()
        reply = call(*request)
        took.append(time.monotonic() - began)
        return reply

    di = timed("", "POST", "/applicants", {"name": "di"})["token"]
    timed(di, "POST", "/jobs", THREE_YEARS_OF_GO)
    timed(di, "PUT", "/openings/2/application")
    timed(recruiter, "GET", "/openings/2/qualified")
    return max(took)


def expect_no_wait_elsewhere_during(requests):
    assert not requests[0].done(), "the revision has to be a long one"
    slowest = 0
    while not all(request.done() for request in requests):
        slowest = max(slowest, go_elsewhere())
        time.sleep(0.5)
    print(f"the slowest request elsewhere took {slowest:.2f} s")
    assert slowest < 1


def apply_or_time_out(account):
    try:
        return apply(account)["submitted_at"]
    except Refused as e:
        assert e.status == 503, e


def submitted_at(account):
    return call(account["token"], "GET", "/applications")["items"][0]["submitted_at"]


def a_crowd_waits(crowd):
    before = [submitted_at(account) for account in crowd]
    with ThreadPoolExecutor(len(crowd) + 1) as pool:
        revision = pool.submit(revise, 1, go(30))
        time.sleep(1)
        answers = [pool.submit(apply_or_time_out, account) for account in crowd]
        expect_no_wait_elsewhere_during([revision, *answers])

    answers = [answer.result() for answer in answers]
    assert revision.result()["revision"] == 2
    assert [submitted_at(account) for account in crowd] == [new or old for new, old in zip(answers, before)]
    for account in crowd:
        assert call(account["token"], "GET", "/openings/1/application")["revision"] == 2


def with_the_largest_criteria():
    with ThreadPoolExecutor(1) as pool:
        revision = pool.submit(revise, 2, largest_criteria())
        expect_no_wait_elsewhere_during([revision])
    assert revision.result()["revision"] == 3


# With several cores, a new connection would go to an idle one. One that's kept open, as a proxy's is,
# may be on the revision's.
with serving(STET_CORES="1"):
    manager, recruiter = add_account("manager")["token"], add_account("recruiter")["token"]
    for _ in range(2):
        call(manager, "POST", "/openings", {"title": "Go", "criteria": go(24)})
    ordinary = [with_three_years_of_go() for _ in range(70)]
    for account in ordinary:
        apply(account)
    a_crowd_waits(with_the_largest_histories(30) + ordinary)
    with_the_largest_criteria()

#!/usr/bin/env python3
# Revises an opening that has 30 of the largest histories on the built server, while 100 of its
# applicants apply again, and times other people's requests meanwhile. It takes over a minute, and
# needs an idle machine. After `stet build`, run it from the project's top:
#
#     PROGRAM=tmp/main DATA=$(mktemp -d) kit/bin/with-database slow/waiting.py
import json, os, subprocess, time, urllib.error, urllib.request
from concurrent.futures import ThreadPoolExecutor

ADMIN = "the-admin-token-for-this-script"
PORT = os.environ.get("PORT", "8080")


def sql(statement):
    subprocess.run(["psql", "-XAtq", "-v", "ON_ERROR_STOP=1", os.environ["DATABASE_URL"], "-c", statement], check=True)


def call(token, method, path, body=None):
    request = urllib.request.Request(
        f"http://127.0.0.1:{PORT}{path}",
        method=method,
        data=None if body is None else json.dumps(body).encode(),
        headers={"authorization": f"Bearer {token}", "content-type": "application/json"},
    )
    with urllib.request.urlopen(request, timeout=300) as reply:
        return json.loads(reply.read() or "null")


def wait_until_up():
    for _ in range(300):
        try:
            return call(ADMIN, "GET", "/me")
        except OSError:
            time.sleep(0.1)
    raise AssertionError("the server didn't start")


def add_account(role):
    return call(ADMIN, "POST", "/accounts", {"name": "sam", "role": role})


def job(skills):
    return {"employer": "Acme", "title": "Dev", "start": "2020-01", "end": "2022-12", "skills": skills}


def go(months):
    return {"required": [{"skill": "go", "months": months}]}


def apply(account):
    return call(account["token"], "PUT", "/openings/1/application")


def revise(revision, criteria):
    correction = {"criteria": criteria, "reason": "It's a senior post", "revision": revision}
    return call(manager, "POST", "/openings/1/revisions", correction)


def with_three_years_of_go():
    account = add_account("applicant")
    call(account["token"], "POST", "/jobs", job(["go"]))
    return account


# The slowest kind of name in full-size.py.
def long_skill(n):
    return "\U00016d6a" * 58 + "\u200b" + chr(0x20000 + n)


# One applies, and the rest are copies.
def with_the_largest_histories(count):
    first, *others = accounts = [add_account("applicant") for _ in range(count)]
    for n in range(100):
        call(first["token"], "POST", "/jobs", job([long_skill(50 * n + i) for i in range(50)]))
    apply(first)
    copies = f"unnest(array{[account['id'] for account in others]}) as copy where applicant_id = {first['id']}"
    sql(f"""
        insert into job (applicant_id, employer, title, start_month, end_month, skills)
        select copy, employer, title, start_month, end_month, skills from job, {copies};
        insert into application (applicant_id, opening_id, history, assessment)
        select copy, opening_id, history, assessment from application, {copies}
        """)
    return accounts


# Returns how long the slowest of Di's requests, and a recruiter's, took at another opening.
def go_elsewhere():
    took = []

    def timed(*request):
        began = time.monotonic()
        reply = call(*request)
        took.append(time.monotonic() - began)
        return reply

    di = timed("", "POST", "/applicants", {"name": "di"})["token"]
    timed(di, "POST", "/jobs", job(["go"]))
    timed(di, "PUT", "/openings/2/application")
    timed(recruiter, "GET", "/openings/2/qualified")
    return max(took)


def expect_no_wait_elsewhere_during(requests):
    assert not requests[0].done(), "the revision has to be a long one"
    slowest = 0
    while not all(request.done() for request in requests):
        slowest = max(slowest, go_elsewhere())
        time.sleep(0.5)
    print(f"the slowest request elsewhere took {slowest:.2f} s")
    assert slowest < 1


def apply_or_time_out(account):
    try:
        return apply(account)["submitted_at"]
    except urllib.error.HTTPError as e:
        assert e.code == 503, e.code


def submitted_at(account):
    return call(account["token"], "GET", "/applications")["items"][0]["submitted_at"]


def a_crowd_waits(crowd):
    before = [submitted_at(account) for account in crowd]
    with ThreadPoolExecutor(len(crowd) + 1) as pool:
        revision = pool.submit(revise, 1, go(30))
        time.sleep(1)
        answers = [pool.submit(apply_or_time_out, account) for account in crowd]
        expect_no_wait_elsewhere_during([revision, *answers])

    answers = [answer.result() for answer in answers]
    assert revision.result()["revision"] == 2
    assert [submitted_at(account) for account in crowd] == [new or old for new, old in zip(answers, before)]
    for account in crowd:
        assert call(account["token"], "GET", "/openings/1/application")["revision"] == 2


def with_the_largest_criteria():
    def need(n):
        related = [{"skill": long_skill(8000 + 20 * n + i), "percent": 50} for i in range(20)]
        also = [long_skill(6000 + 20 * n + i) for i in range(20)]
        return {"skill": long_skill(5000 + n), "months": 24, "also": also, "related": related}

    largest = {"required": [need(n) for n in range(30)], "preferred": [need(n) for n in range(30, 60)]}
    with ThreadPoolExecutor(1) as pool:
        revision = pool.submit(revise, 2, largest)
        expect_no_wait_elsewhere_during([revision])
    assert revision.result()["revision"] == 3


# With several cores, a new connection would go to an idle one. One that's kept open, as a proxy's is,
# may be on the revision's.
server = subprocess.Popen([os.environ["PROGRAM"]], env={**os.environ, "ADMIN_TOKEN": ADMIN, "STET_CORES": "1"})
try:
    wait_until_up()
    manager, recruiter = add_account("manager")["token"], add_account("recruiter")["token"]
    for _ in range(2):
        call(manager, "POST", "/openings", {"title": "Go", "criteria": go(24)})
    ordinary = [with_three_years_of_go() for _ in range(70)]
    for account in ordinary:
        apply(account)
    a_crowd_waits(with_the_largest_histories(30) + ordinary)
    with_the_largest_criteria()
finally:
    server.terminate()
    server.wait()

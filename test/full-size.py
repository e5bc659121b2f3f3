#!/usr/bin/env python3
# Runs the built server with hundreds of applicants at once, and then with the largest work history
# and criteria that it allows.
import json, os, random, subprocess, time, urllib.error, urllib.request
from concurrent.futures import ThreadPoolExecutor

ADMIN = "the-admin-token-for-this-script"


def call(token, method, path, body=None):
    request = urllib.request.Request(
        os.environ["URL"] + path,
        method=method,
        data=None if body is None else json.dumps(body).encode(),
        headers={"authorization": f"Bearer {token}", "content-type": "application/json"},
    )
    try:
        with urllib.request.urlopen(request, timeout=60) as reply:
            return json.loads(reply.read() or "null")
    except urllib.error.HTTPError as e:
        raise AssertionError(f"{method} {path}: {e.code} {e.read()[:300]}") from None


def timed(token, method, path, body=None):
    began = time.monotonic()
    reply = call(token, method, path, body)
    print(f"{method} {path}: {time.monotonic() - began:.3f} s")
    return reply


def wait_until_up():
    for _ in range(300):
        try:
            return call(ADMIN, "GET", "/me")
        except (OSError, AssertionError):
            time.sleep(0.1)
    raise AssertionError("the server didn't start")


def add_account(name, role):
    return call(ADMIN, "POST", "/accounts", {"name": name, "role": role})


def whole_list(token, path):
    items, after = [], ""
    while after is not None:
        page = call(token, "GET", f"{path}?after={after}")
        items += page["items"]
        after = page.get("next")
    return items


def hundreds_of_applicants(manager):
    criteria = {"required": [{"skill": "go", "months": 40}]}
    opening = call(manager, "POST", "/openings", {"title": "Go", "criteria": criteria})["id"]

    def apply(seed):
        rng, account, worked = random.Random(seed), add_account(f"n{seed}", "applicant"), set()
        for _ in range(3):
            first = rng.randrange(2015 * 12, 2022 * 12)
            last = first + rng.randrange(30)
            start, end = (f"{m // 12}-{m % 12 + 1:02}" for m in (first, last))
            job = {"employer": "Acme", "title": "Dev", "start": start, "end": end, "skills": ["Go"]}
            call(account["token"], "POST", "/jobs", job)
            worked |= set(range(first, last + 1))
        call(account["token"], "PUT", f"/openings/{opening}/application")
        return account["id"], len(worked)

    with ThreadPoolExecutor(16) as pool:
        months = dict(pool.map(apply, range(500)))

    qualified = whole_list(manager, f"/openings/{opening}/qualified")
    ranked = sorted(((m, id) for id, m in months.items() if m >= 40), reverse=True)
    assert [(row["required_months"], row["applicant_id"]) for row in qualified] == ranked
    for row in qualified:
        assert row["rank"] == 1 + sum(m > row["required_months"] for m in months.values())

    for name, span in [("near-misses", range(30, 40)), ("unqualified", range(30))]:
        rows = whole_list(manager, f"/openings/{opening}/{name}")
        short = sorted((40 - m, id) for id, m in months.items() if m in span)
        assert [(row["lacks"][0]["months_short"], row["applicant_id"]) for row in rows] == short


def largest_inputs(manager):
    # The names are as long as they can be, and only differ at their ends.
    def skill(n):
        return "\U00020000" * 59 + chr(0x20000 + n)

    def need(n):
        related = [{"skill": skill(6000 + 20 * n + i), "percent": 80 + i} for i in range(20)]
        return {"skill": skill(n), "months": 1200, "within_months": 1200, "related": related}

    label = "\U00020000" * 200
    criteria = {"required": [need(n) for n in range(30)], "preferred": [need(n) for n in range(30, 60)]}
    opening = timed(manager, "POST", "/openings", {"title": label, "criteria": criteria})
    path = f"/openings/{opening['id']}"

    account = add_account(label, "applicant")
    for n in range(100):
        skills = [skill(100 + 50 * n + i) for i in range(49)] + [skill(6000 + 20 * (n % 60))]
        job = {"employer": label, "title": label, "start": "1940-01", "skills": skills}
        call(account["token"], "POST", "/jobs", job)

    assert len(timed(account["token"], "GET", "/jobs")["items"]) == 100
    assert len(timed(account["token"], "GET", "/experience")["skills"]) == 4960
    application = timed(account["token"], "PUT", f"{path}/application")
    year, month = map(int, opening["as_of"].split("-"))
    worked = (year - 1940) * 12 + month
    lacks = application["assessment"]["lacks"]
    assert [round(lack["months_credited"] * 100) for lack in lacks] == [80 * worked] * 30
    assert timed(manager, "GET", f"{path}/applications/{account['id']}") == application

    for n in range(99):
        call(add_account(label, "applicant")["token"], "PUT", f"{path}/application")
    assert len(timed(manager, "GET", f"{path}/unqualified")["items"]) == 100


env = {**os.environ, "ADMIN_TOKEN": ADMIN}
server = subprocess.Popen([os.environ["PROGRAM"]], env=env)
try:
    wait_until_up()
    manager = add_account("max", "manager")["token"]
    hundreds_of_applicants(manager)
    largest_inputs(manager)
finally:
    server.terminate()
    server.wait()

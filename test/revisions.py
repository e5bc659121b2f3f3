#!/usr/bin/env python3
# Tries and revises an opening of 3,000 applications on the built server: by itself, while people
# apply and withdraw, with a kill partway, and with ten of the largest histories among them.
import random, threading, time
from collections import Counter
from concurrent.futures import ThreadPoolExecutor
from datetime import datetime

from harness import (
    Refused, add_account, call, go, job, kill_all, largest_criteria, largest_history, month_text, serving, start,
    timed, whole_list,
)

VERDICTS = {"qualified": "qualified", "near_miss": "near-misses", "unqualified": "unqualified"}
OTHER_SKILLS = [f"tool {n}" for n in range(200)]


def try_out(criteria, seconds):
    return timed(manager, "POST", "/openings/1/trial", {"criteria": criteria}, seconds)


def revise(revision, criteria, seconds=60):
    correction = {"criteria": criteria, "reason": "They wrote golang", "revision": revision}
    return timed(manager, "POST", "/openings/1/revisions", correction, seconds)


# ## A plain model

# Each applicant's jobs as they last sent them, as (the months, the skills).
histories = {}


def credit(id, criteria):
    names = {"go", *criteria["required"][0]["also"]}
    return len({month for months, skills in histories[id] if names & set(skills) for month in months})


def verdict(id, criteria):
    has, needs = credit(id, criteria), criteria["required"][0]["months"]
    return "qualified" if has >= needs else "near_miss" if 4 * has >= 3 * needs else "unqualified"


def outcome(revision, old, new):
    changes = [(id, verdict(id, old), verdict(id, new)) for id in sorted(histories)]
    return {
        "revision": revision,
        "before": {name: sum(was == name for _, was, _ in changes) for name in VERDICTS},
        "after": {name: sum(now == name for _, _, now in changes) for name in VERDICTS},
        "moves": [{"applicant_id": id, "name": "ann", "from": was, "to": now} for id, was, now in changes if was != now],
    }


def expect_all_at(revision, criteria):
    opening, record = call(manager, "GET", "/openings/1"), whole_list(manager, "/openings/1/revisions")
    assert opening["revision"] == len(record) == revision
    assert opening["criteria"] == record[-1]["criteria"]
    for item in record[1:]:
        revised_at = moment(item["revised_at"])
        assert all(at <= revised_at if under < item["revision"] else at >= revised_at for under, at in answered)

    needs = criteria["required"][0]["months"]
    assert opening["criteria"]["required"][0]["months"] == needs

    listed = [
        (row["applicant_id"], name, row["required_months"] if name == "qualified" else needs - row["months_short"])
        for name, path in VERDICTS.items()
        for row in whole_list(manager, f"/openings/1/{path}")
    ]
    assert sorted(listed) == [(id, verdict(id, criteria), credit(id, criteria)) for id in sorted(histories)]
    assert opening["counts"] == {name: sum(on == name for _, on, _ in listed) for name in VERDICTS}


# ## Applicants


def add_ordinary_job(account, rng):
    skills = [rng.choice(["go", "golang", "rust"]), *rng.sample(OTHER_SKILLS, 7)]
    first = rng.randrange(2010 * 12, 2022 * 12)
    months = range(first, first + rng.randint(1, 24))
    call(account["token"], "POST", "/jobs", job(month_text(months[0]), month_text(months[-1]), skills))
    account["jobs"].append((months, skills))


def new_applicant():
    return {**add_account("applicant", "ann"), "jobs": []}


def moment(text):
    return datetime.fromisoformat(text.replace("Z", "+00:00"))


# The revision and the time in each reply to an application.
answered = []


def apply(account):
    reply = call(account["token"], "PUT", "/openings/1/application")
    answered.append((reply["revision"], moment(reply["submitted_at"])))
    histories[account["id"]] = list(account["jobs"])
    return account


def apply_with_five_jobs(seed):
    account, rng = new_applicant(), random.Random(seed)
    for _ in range(5):
        add_ordinary_job(account, rng)
    return apply(account)


# It lasts for 1,000 months.
def apply_with_the_largest_history(_):
    account, months = new_applicant(), range(1940 * 12, 1940 * 12 + 1000)
    for held in largest_history(end=month_text(months[-1])):
        call(account["token"], "POST", "/jobs", held)
        account["jobs"].append((months, held["skills"]))
    return apply(account)


# ## The checks


def ordinary_size():
    counts = Counter(skill for jobs in histories.values() for skill in {s for _, skills in jobs for s in skills})
    del counts["go"]
    timed(manager, "GET", "/openings/1/unmatched-skills", seconds=10)
    assert [(row["skill"], row["applicants"]) for row in whole_list(manager, "/openings/1/unmatched-skills")] == sorted(
        counts.items(), key=lambda each: (-each[1], each[0])
    )

    old, new = go(24), go(24, ["golang"])
    assert try_out(new, seconds=10) == outcome(1, old, new)
    assert revise(1, new, seconds=10) == outcome(2, old, new)
    expect_all_at(2, new)


# Twenty people apply again or withdraw at once, as the revision is sent and then as it runs.
def with_a_crowd(revision, criteria, accounts):
    def act(n, account):
        time.sleep(0.1 * (n // 20))
        if n % 2:
            apply(account)
        else:
            call(account["token"], "DELETE", "/openings/1/application")
            del histories[account["id"]]

    with ThreadPoolExecutor(41) as pool:
        revised = pool.submit(revise, revision, criteria)
        list(pool.map(act, range(40), [accounts.pop() for _ in range(40)]))
    assert revised.result()["revision"] == revision + 1
    expect_all_at(revision + 1, criteria)


# The applicants don't pause until both revisions have been answered. Returns the winner's criteria.
def race(revision, rivals, accounts):
    done = threading.Event()

    def keep_busy(worker):
        rng, own = random.Random(worker), accounts[worker::6]
        while not done.is_set():
            if worker < 4:
                apply(new_applicant_with_a_job(rng))
            elif worker == 4:
                account = rng.choice(own)
                add_ordinary_job(account, rng)
                apply(account)
            else:
                account = own.pop()
                call(account["token"], "DELETE", "/openings/1/application")
                del histories[account["id"]]
                accounts.remove(account)
            done.wait(0.01)

    def new_applicant_with_a_job(rng):
        account = new_applicant()
        add_ordinary_job(account, rng)
        return account

    def revision_or_status(criteria):
        try:
            return revise(revision, criteria)["revision"]
        except Refused as e:
            return e.status

    with ThreadPoolExecutor(8) as pool:
        workers = [pool.submit(keep_busy, worker) for worker in range(6)]
        try:
            answers = list(pool.map(revision_or_status, rivals))
        finally:
            done.set()
        for worker in workers:
            worker.result()

    assert sorted(answers) == [revision + 1, 409], answers
    winner = rivals[answers.index(revision + 1)]
    expect_all_at(revision + 1, winner)
    return winner


def with_the_largest_criteria(revision):
    largest = largest_criteria(months=1000, in_full=True)
    tried = try_out(largest, seconds=300)
    assert tried["after"] == {"qualified": 10, "near_miss": 0, "unqualified": len(histories) - 10}
    assert revise(revision, largest, seconds=300) == {**tried, "revision": revision + 1}
    assert len(timed(manager, "GET", "/openings/1/unmatched-skills", seconds=300)["items"]) == 100
    assert len(timed(manager, "GET", "/openings/1/revisions", seconds=300)["items"]) == revision + 1


with serving():
    manager = add_account("manager")["token"]
    call(manager, "POST", "/openings", {"title": "Go", "criteria": go(24)})
    with ThreadPoolExecutor(8) as pool:
        accounts = list(pool.map(apply_with_five_jobs, range(3000)))
    ordinary_size()
    with_a_crowd(2, go(26), accounts)
    standing = race(3, [go(30, ["golang"]), go(36, ["rust"])], accounts)

    with ThreadPoolExecutor(2) as pool:
        list(pool.map(apply_with_the_largest_history, range(10)))

        # The largest histories make it last for seconds, so this is partway.
        cut_short = pool.submit(revise, 4, go(12))
        time.sleep(0.5)
        kill_all()
        assert cut_short.exception()

    start()
    expect_all_at(4, standing)
    race(4, [go(18, ["golang"]), go(20, ["rust"])], accounts)
    with_the_largest_criteria(5)

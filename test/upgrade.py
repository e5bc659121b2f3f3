#!/usr/bin/env python3
# Upgrades thousands of applications, and the largest, with real copies of the built server. One is
# killed partway, and then two start together. Last, it reads the counts of 100 saved openings.
import json, os, shutil, subprocess, sys, time, urllib.request

ADMIN = "the-admin-token-for-this-script"
PORT = int(os.environ["PORT"])
ORDINARY = 3000

if not shutil.which("psql"):
    with open(os.environ["SKIP_FILE"], "w") as skip:
        skip.write("it needs psql")
    sys.exit()


def sql(statement):
    command = ["psql", "-XAtq", "-v", "ON_ERROR_STOP=1", os.environ["DATABASE_URL"]]
    env = {**os.environ, "PGCLIENTENCODING": "UTF8"}
    done = subprocess.run(command, input=statement, env=env, stdout=subprocess.PIPE, encoding="utf-8", check=True)
    return done.stdout.strip()


def jsonb(value):
    return f"$${json.dumps(value)}$$::jsonb"


servers = []


def start(port):
    env = {**os.environ, "ADMIN_TOKEN": ADMIN, "PORT": str(port)}
    servers.append(subprocess.Popen([os.environ["PROGRAM"]], env=env))
    return servers[-1]


def answers(port):
    try:
        return urllib.request.urlopen(f"http://127.0.0.1:{port}/healthz", timeout=60).status == 200
    except OSError:
        return False


def wait_until(condition):
    deadline = time.monotonic() + 120
    while not condition():
        assert time.monotonic() < deadline, "it took too long"
        assert all(server.poll() is None for server in servers), "a server ended"
        time.sleep(0.02)


def stop_all():
    while servers:
        server = servers.pop()
        server.kill()
        server.wait()


# As an earlier build might have left them. Every assessment is wrong, and has a score of 0.07.
def add_old_applications():
    def skill(n):
        return "\U00016d6a" * 58 + "\u200b" + chr(0x20000 + n)  # the slowest kind in full-size.py

    def need(n):
        related = [{"skill": skill(6000 + 20 * n + i), "percent": 80 + i} for i in range(20)]
        return {"skill": skill(n), "months": 1200, "within_months": 1200, "related": related}

    def job(start, skills):
        return {"employer": "Acme", "title": "Dev", "start": start, "skills": skills}

    ordinary = {
        "required": [{"skill": "c++", "months": 24}],
        "preferred": [{"skill": "sql", "months": 36}, {"skill": "docker", "months": 72}],
    }
    largest = {"required": [need(n) for n in range(30)], "preferred": [need(n) for n in range(30, 60)]}
    short_history = [job("2025-01", ["ｃ＋＋", "sql", "docker"])]
    long_history = [
        job("1940-01", [skill(100 + 50 * n + i) for i in range(49)] + [skill(6000 + 20 * (n % 60))])
        for n in range(100)
    ]
    wrong = jsonb({"verdict": "near_miss", "preferred_score": 0.07, "required_months": 7, "months_short": 7})

    sql(f"""
        insert into account (name, role) values ('max', 'manager');
        insert into account (name, role) select 'ann', 'applicant' from generate_series(1, {ORDINARY});
        insert into opening (manager_id, title, is_open, as_of, criteria)
        values (2, 'Ordinary', false, '2026-12', {jsonb(ordinary)}), (2, 'Largest', true, '2026-12', {jsonb(largest)});
        insert into application (applicant_id, opening_id, history, assessment)
        select id, 1, {jsonb({"jobs": short_history})}, {wrong} from account where role = 'applicant';
        insert into application (applicant_id, opening_id, history, assessment)
        values (3, 2, {jsonb({"jobs": long_history})}, {wrong});
        """)


def still_wrong():
    return int(sql("select count(*) from application where preferred_score = 0.07"))


def rows(columns):
    return sql(f"select {columns} from application order by applicant_id, opening_id")


def call(token, method, path, body=None):
    request = urllib.request.Request(
        os.environ["URL"] + path,
        method=method,
        data=None if body is None else json.dumps(body).encode(),
        headers={"authorization": f"Bearer {token}", "content-type": "application/json"},
    )
    with urllib.request.urlopen(request, timeout=60) as reply:
        return json.load(reply)


def add_account(role):
    return call(ADMIN, "POST", "/accounts", {"name": "sam", "role": role})


# Nothing is saved for counts, so these are the rows that a build from before them would have left.
# One applicant on each list applies to every opening, and the rest are copies.
def add_a_page_of_openings(counts):
    manager = add_account("manager")["token"]
    opening = {"title": "Go", "criteria": {"required": [{"skill": "go", "months": 24}]}}
    ids = [call(manager, "POST", "/openings", opening)["id"] for _ in range(100)]
    for verdict, end in [("qualified", "2021-12"), ("near_miss", "2021-06"), ("unqualified", "2021-05")]:
        first = add_account("applicant")
        job = {"employer": "Acme", "title": "Dev", "start": "2020-01", "end": end, "skills": ["go"]}
        call(first["token"], "POST", "/jobs", job)
        for id in ids:
            call(first["token"], "PUT", f"/openings/{id}/application")
        sql(f"""
            with others as (
              insert into account (name, role)
              select 'sam', 'applicant' from generate_series(2, {counts[verdict]}) returning id)
            insert into application (applicant_id, opening_id, history, assessment)
            select others.id, opening_id, history, assessment
            from others, application where applicant_id = {first["id"]}
            """)
    return ids


def count_saved_openings():
    counts = {"qualified": 150, "near_miss": 50, "unqualified": 100}
    ids, recruiter = add_a_page_of_openings(counts), add_account("recruiter")["token"]
    stop_all()
    start(PORT)
    wait_until(lambda: answers(PORT))

    began = time.monotonic()
    page = call(recruiter, "GET", "/openings?limit=100")
    took = time.monotonic() - began
    print(f"100 openings were counted in {took:.2f} s")
    assert [(item["id"], item["counts"]) for item in page["items"]] == [(id, counts) for id in reversed(ids)]
    assert took < 1


try:
    start(PORT)  # This creates the tables.
    wait_until(lambda: answers(PORT))
    stop_all()
    add_old_applications()
    sent = rows("applicant_id, opening_id, submitted_at, history")

    start(PORT)
    wait_until(lambda: still_wrong() <= ORDINARY)
    stop_all()
    print(f"{still_wrong()} were left after the kill")

    began = time.monotonic()
    start(PORT)
    start(PORT + 1)
    wait_until(lambda: answers(PORT) or answers(PORT + 1))
    assert still_wrong() == 0
    wait_until(lambda: answers(PORT) and answers(PORT + 1))
    print(f"two copies finished in {time.monotonic() - began:.1f} s")
    stop_all()

    # The largest has 80% of the 1,044 months since 1940 in each of its 60 skills.
    results = "opening_id, verdict, preferred_score, required_months"
    assert sql(f"select {results}, count(*) from application group by {results} order by 1").split() == [
        f"1|qualified|1.00|24.00|{ORDINARY}",
        "2|unqualified|20.88|25056.00|1",
    ]
    assert rows("applicant_id, opening_id, submitted_at, history") == sent

    versions = rows("xmin")
    start(PORT)
    wait_until(lambda: answers(PORT))
    assert rows("xmin") == versions

    count_saved_openings()
finally:
    stop_all()

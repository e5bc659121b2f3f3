#!/usr/bin/env python3
# Upgrades thousands of applications, and the largest, with real copies of the built server. One is
# killed partway, and then two start together.
import json, time

from harness import (
    PORT, answers, job, kill_all, largest_criteria, largest_history, launch, serving, skip_without_psql, sql, start,
    wait_until,
)

ORDINARY = 3000


def jsonb(value):
    return f"$${json.dumps(value)}$$::jsonb"


# As an earlier build might have left them. Every assessment is wrong, and has a score of 0.07.
def add_old_applications():
    ordinary = {
        "required": [{"skill": "c++", "months": 24}],
        "preferred": [{"skill": "sql", "months": 36}, {"skill": "docker", "months": 72}],
    }
    short_history = [job("2025-01", None, ["ｃ＋＋", "sql", "docker"])]
    wrong = jsonb({"verdict": "near_miss", "preferred_score": 0.07, "required_months": 7, "months_short": 7})

    sql(f"""
        insert into account (name, role) values ('max', 'manager');
        insert into account (name, role) select 'ann', 'applicant' from generate_series(1, {ORDINARY});
        insert into opening (manager_id, title, is_open, as_of, criteria)
        values (2, 'Ordinary', false, '2026-12', {jsonb(ordinary)}),
          (2, 'Largest', true, '2026-12', {jsonb(largest_criteria())});
        insert into application (applicant_id, opening_id, history, assessment)
        select id, 1, {jsonb({"jobs": short_history})}, {wrong} from account where role = 'applicant';
        insert into application (applicant_id, opening_id, history, assessment)
        values (3, 2, {jsonb({"jobs": largest_history()})}, {wrong});
        """)


def still_wrong():
    return int(sql("select count(*) from application where preferred_score = 0.07"))


def rows(columns):
    return sql(f"select {columns} from application order by applicant_id, opening_id")


skip_without_psql()
with serving():
    kill_all()  # That start was only to create the tables.
    add_old_applications()
    sent = rows("applicant_id, opening_id, submitted_at, history")

    launch()
    wait_until(lambda: still_wrong() <= ORDINARY)
    kill_all()
    print(f"{still_wrong()} were left after the kill")

    began = time.monotonic()
    launch(PORT)
    launch(PORT + 1)
    wait_until(lambda: answers(PORT) or answers(PORT + 1))
    assert still_wrong() == 0
    wait_until(lambda: answers(PORT) and answers(PORT + 1))
    print(f"two copies finished in {time.monotonic() - began:.1f} s")
    kill_all()

    # The largest has 80% of the 1,044 months since 1940 in each of its 60 skills.
    results = "opening_id, verdict, preferred_score, required_months"
    assert sql(f"select {results}, count(*) from application group by {results} order by 1").split() == [
        f"1|qualified|1.00|24.00|{ORDINARY}",
        "2|unqualified|20.88|25056.00|1",
    ]
    assert rows("applicant_id, opening_id, submitted_at, history") == sent

    versions = rows("xmin")
    start()
    assert rows("xmin") == versions

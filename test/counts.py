#!/usr/bin/env python3
# Reads the counts of 100 openings, with 300 applications each, from a server that has just started.
from harness import add_account, call, go, job, kill_all, serving, skip_without_psql, sql, start, timed

COUNTS = {"qualified": 150, "near_miss": 50, "unqualified": 100}


# Nothing is saved for counts, so these are the rows that a build from before them would have left.
# One applicant on each list applies to every opening, and the rest are copies.
def add_a_page_of_openings():
    manager = add_account("manager")["token"]
    ids = [call(manager, "POST", "/openings", {"title": "Go", "criteria": go(24)})["id"] for _ in range(100)]
    for verdict, end in [("qualified", "2021-12"), ("near_miss", "2021-06"), ("unqualified", "2021-05")]:
        first = add_account("applicant")
        call(first["token"], "POST", "/jobs", job("2020-01", end, ["go"]))
        for id in ids:
            call(first["token"], "PUT", f"/openings/{id}/application")
        sql(f"""
            with others as (
              insert into account (name, role)
              select 'sam', 'applicant' from generate_series(2, {COUNTS[verdict]}) returning id)
            insert into application (applicant_id, opening_id, history, assessment)
            select others.id, opening_id, history, assessment
            from others, application where applicant_id = {first["id"]}
            """)
    return ids


skip_without_psql()
with serving():
    ids, recruiter = add_a_page_of_openings(), add_account("recruiter")["token"]
    kill_all()
    start()

    page = timed(recruiter, "GET", "/openings?limit=100", seconds=1)
    assert [(item["id"], item["counts"]) for item in page["items"]] == [(id, COUNTS) for id in reversed(ids)]

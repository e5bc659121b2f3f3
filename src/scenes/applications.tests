// Applying, applying again and withdrawing.
import server/scenarios { day, kill, start, wait }
import ./clients {
  add_account, add_job, applied, apply_to, column, id_of, new_opening, post_opening, sign_up,
  two_years_required,
}
import ./server { with_server }

with scenarios

test "an applicant sees their own assessment, and no one else's" {
  with_server(() => {
    opening = new_opening()
    ann = applied(opening, "ann", [
      ("2021-04", "2023-12", "go sql"),
      ("2023-10", "2024-03", "rust"),
    ])
    seen = ann.get("/openings/{opening}/application")
    expect seen.text_at("assessment.verdict") == "near_miss"
    expect seen.json_at("assessment.lacks")
      == `[{"skill":"go","months_needed":24,"within_months":60,"months_credited":22.50,`
        + `"months_from_related":1.50,"months_too_old":12.00,"months_short":1.50}]`
    expect ann.get("/applications").text_at("items.0.verdict") == "near_miss"

    bo = sign_up("bo")
    expect bo.get("/openings/{opening}/application").status() == 404
    expect bo.delete("/openings/{opening}/application").status() == 404
    expect bo.get("/applications").int_at("items.size") == 0
    expect apply_to(bo, opening).text_at("assessment.verdict") == "unqualified"
    expect ann.get("/openings/{opening}/application").body == seen.body
  })
}

test "an application keeps its work history until the applicant applies again" {
  with_server(() => {
    opening = new_opening()
    ann = applied(opening, "ann", [("2020-01", "", "go")])
    _ = add_job(ann, "2020-01", "", "sql")
    kept = ann.get("/openings/{opening}/application")
    expect kept.text_at("assessment.verdict") == "unqualified"
    expect kept.int_at("history.jobs.size") == 1

    replaced = apply_to(ann, opening)
    expect replaced.text_at("assessment.verdict") == "qualified"
    expect replaced.int_at("history.jobs.size") == 2
    expect ann.get("/applications").int_at("items.size") == 1
  })
}

test "the same history gets the same assessment, however late it's sent" {
  with_server(() => {
    opening = new_opening()
    held = [("2022-04", "2022-12", "go"), ("2026-03", "", "go sql")]
    path = "/openings/{opening}/application"
    ann = applied(opening, "ann", held)
    early = ann.get(path).json_at("assessment")

    kill()
    wait(day * 100)
    start([])
    expect applied(opening, "bo", held).get(path).json_at("assessment") == early
    expect ann.get(path).json_at("assessment") == early
  })
}

test "a closed opening takes no application, but one can still be withdrawn" {
  with_server(() => {
    max = add_account("max", "manager")
    opening = post_opening(max).int_at("id")
    ann = applied(opening, "ann", [])
    expect apply_to(max, opening).status() == 403
    expect apply_to(ann, opening + 1).status() == 404

    _ = max.post("/openings/{opening}/close", "")
    expect apply_to(ann, opening).status() == 409
    expect apply_to(sign_up("bo"), opening).status() == 409
    expect ann.delete("/openings/{opening}/application").status() == 204
    expect ann.get("/applications").int_at("items.size") == 0
  })
}

test "an idempotency key applies once, and only to one opening" {
  with_server(() => {
    (max, ann) = (add_account("max", "manager"), sign_up("ann"))
    for _ in 0..2 { _ = post_opening(max, two_years_required("go")) }
    _ = add_job(ann, "2020-01", "2021-06", "Go")
    keyed = ann.with_header("idempotency-key", "k")
    first = apply_to(keyed, 1)
    expect first.text_at("assessment.verdict") == "near_miss"
    expect first.json_at("assessment.months_short") == "6.00"
    expect ann.get("/openings/1/application").body == first.body
    expect add_account("rita", "recruiter").get("/openings/1/applications/{id_of(ann)}").body
      == first.body

    _ = add_job(ann, "2021-07", "2021-12", "Go Docker")
    repeat = apply_to(keyed, 1)
    expect repeat.status() == 200 and repeat.header("x-already-done") == "1"
    expect repeat.body == first.body

    elsewhere = apply_to(keyed, 2)
    expect elsewhere.status() == 409 and elsewhere.text_at("code") == "key_reused"

    again = apply_to(ann.with_header("idempotency-key", "new"), 1)
    expect again.text_at("assessment.verdict") == "qualified"
    expect again.json_at("assessment.required_months") == "24.00"
  })
}

test "an applicant's verdicts are listed by opening, the newest first" {
  with_server(() => {
    ann = sign_up("ann")
    for _ in 0..3 { _ = new_opening() }
    for opening in [2, 3, 1] { expect apply_to(ann, opening).status() == 200 }
    expect column(ann, "/applications", "opening_id") == "3 2 1"
  })
}

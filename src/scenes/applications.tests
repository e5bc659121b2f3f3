// Applying, applying again and withdrawing.
import server/scenarios { day, kill, start, wait }
import ./clients { add_account, add_job, applied, apply_to, new_opening, post_opening, sign_up }
import ./server { with_server }

with scenarios

test "an applicant sees their own assessment, and no one else's" {
  with_server(() => {
    opening = new_opening()
    ann = applied(opening, "ann", [
      ("2021-04", "2023-12", "go sql"),
      ("2023-10", "2024-03", "rust"),
    ])
    seen = ann.get("/openings/{opening}/application")
    expect seen.text_at("assessment.verdict") == "near_miss"
    expect seen.json_at("assessment.lacks")
      == `[{"skill":"go","months_needed":24,"within_months":60,"months_credited":22.50,`
        + `"months_from_related":1.50,"months_too_old":12.00,"months_short":1.50}]`
    expect ann.get("/applications").text_at("items.0.verdict") == "near_miss"

    bo = sign_up("bo")
    expect bo.get("/openings/{opening}/application").status() == 404
    expect bo.delete("/openings/{opening}/application").status() == 404
    expect bo.get("/applications").int_at("items.size") == 0
    expect apply_to(bo, opening).text_at("assessment.verdict") == "unqualified"
    expect ann.get("/openings/{opening}/application").body == seen.body
  })
}

test "an application keeps its work history until the applicant applies again" {
  with_server(() => {
    opening = new_opening()
    ann = applied(opening, "ann", [("2020-01", "", "go")])
    _ = add_job(ann, "2020-01", "", "sql")
    kept = ann.get("/openings/{opening}/application")
    expect kept.text_at("assessment.verdict") == "unqualified"
    expect kept.int_at("history.jobs.size") == 1

    replaced = apply_to(ann, opening)
    expect replaced.text_at("assessment.verdict") == "qualified"
    expect replaced.int_at("history.jobs.size") == 2
    expect ann.get("/applications").int_at("items.size") == 1
  })
}

test "the same history gets the same assessment, however late it's sent" {
  with_server(() => {
    opening = new_opening()
    held = [("2022-04", "2022-12", "go"), ("2026-03", "", "go sql")]
    path = "/openings/{opening}/application"
    ann = applied(opening, "ann", held)
    early = ann.get(path).json_at("assessment")

    kill()
    wait(day * 100)
    start([])
    expect applied(opening, "bo", held).get(path).json_at("assessment") == early
    expect ann.get(path).json_at("assessment") == early
  })
}

test "a closed opening takes no application, but one can still be withdrawn" {
  with_server(() => {
    max = add_account("max", "manager")
    opening = post_opening(max).int_at("id")
    ann = applied(opening, "ann", [])
    expect apply_to(max, opening).status() == 403
    expect apply_to(ann, opening + 1).status() == 404

    _ = max.post("/openings/{opening}/close", "")
    expect apply_to(ann, opening).status() == 409
    expect apply_to(sign_up("bo"), opening).status() == 409
    expect ann.delete("/openings/{opening}/application").status() == 204
    expect ann.get("/applications").int_at("items.size") == 0
  })
}

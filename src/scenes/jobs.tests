// Keeping a work history, and its totals.
import sql
import tasks
import server/scenarios
import ./clients { add_account, add_job, apply_to, job_json, new_opening, sign_up }
import ./old_rows { old_accounts, old_client, old_job }
import ./server { with_rows_from, with_server }

with scenarios

test "an applicant's months are totaled for each skill, as their jobs change" {
  with_server(() => {
    ann = sign_up("ann")
    expect ann.get("/experience").body == `{"as_of":"2027-03","skills":[]}`

    first = add_job(ann, "2025-01", "2025-12", "Go SQL")
    second = add_job(ann, "2025-07", "", "sql")
    expect ann.get("/experience").json_at("skills")
      == `[{"skill":"sql","months":27.00},{"skill":"go","months":12.00}]`

    expect ann.put("/jobs/{first}", job_json("2025-01", "2025-03", ["sql"])).status() == 200
    expect ann.get("/experience").json_at("skills") == `[{"skill":"sql","months":24.00}]`

    expect ann.delete("/jobs/{second}").status() == 204
    expect ann.get("/jobs").json_at("items")
      == `[{"id":`
        + "{first}"
        + `,"employer":"Acme","title":"Engineer","start":"2025-01","end":"2025-03","skills":["sql"]}]`
  })
}

test "jobs are listed by start and then as entered, even those from before ids were random" {
  rows: [Sql] = [old_accounts, old_job("2025-01", none, ["b"]), old_job("2025-01", none, ["c"])]

  with_rows_from(:before_random_job_ids, rows, () => {
    ann = old_client("ann")
    for skill in ["d", "e", "f", "g"] { _ = add_job(ann, "2025-01", "", skill) }
    _ = add_job(ann, "2024-12", "", "a")
    expect ann.put("/jobs/1", job_json("2025-01", "2025-02", ["b"])).status() == 200

    (listed, application) = (ann.get("/jobs"), apply_to(ann, new_opening()))
    for at, skill in ["a", "b", "c", "d", "e", "f", "g"] {
      expect listed.text_at("items.{at}.skills.0") == skill
      expect application.text_at("history.jobs.{at}.skills.0") == skill
    }
  })
}

test "an edit replaces every field of one job, and leaves the others alone" {
  with_server(() => {
    ann = sign_up("ann")
    ids = ["2020-01", "2021-01", "2022-01"].map(start => add_job(ann, start, "2023-01", "go"))
    before = ann.get("/jobs")
    fields = `"employer":"Initech","title":"Lead","start":"2021-02","skills":["c","sql"]`
    expect ann.put("/jobs/{ids[1]}", "\{{fields}}").status() == 200

    after = ann.get("/jobs")
    expect after.json_at("items.1") == "\{\"id\":{ids[1]},{fields}}"
    for other in ["items.0", "items.2"] { expect after.json_at(other) == before.json_at(other) }

    expect ann.delete("/jobs/{ids[1]}").status() == 204
    expect ann.get("/jobs").json_at("items")
      == "[{before.json_at("items.0")},{before.json_at("items.2")}]"
  })
}

test "a job with impossible dates or no skills is refused" {
  with_server(() => {
    ann = sign_up("ann")
    id = add_job(ann, "2027-03", "2027-03", "go")
    for fields in [
      `"start":"2025-02","end":"2025-01","skills":["go"]`,
      `"start":"2027-04","skills":["go"]`,
      `"start":"2025-01","end":"2027-04","skills":["go"]`,
      `"start":"1939-12","skills":["go"]`,
      `"start":"2025-13","skills":["go"]`,
      `"start":"2025-01","skills":[]`,
      `"start":"2025-01","skills":[" "]`,
    ] {
      body = `{"employer":"Acme","title":"Engineer",` + fields + "}"
      expect ann.post("/jobs", body).status() == 400
      expect ann.put("/jobs/{id}", body).status() == 400
    }
  })
}

test "nobody else reaches an applicant's jobs" {
  with_server(() => {
    (ann, bo) = (sign_up("ann"), sign_up("bo"))
    id = add_job(ann, "2025-01", "", "go")
    expect bo.get("/jobs").int_at("items.size") == 0
    expect bo.get("/experience").int_at("skills.size") == 0
    expect bo.put("/jobs/{id}", job_json("2025-01", "", ["c"])).status() == 404
    expect bo.delete("/jobs/{id}").status() == 404
    expect add_account("rita", "recruiter").get("/jobs").status() == 403
  })
}

test "a full history can still be edited, and has room again once a job is deleted" {
  with_server(() => {
    (ann, job) = (sign_up("ann"), job_json("2025-01", "", ["c"]))
    ids = List.filled_by(100, _ => add_job(ann, "2025-01", "", "go"))
    refused = ann.post("/jobs", job)
    expect refused.status() == 409 and refused.text_at("code") == "too_many_jobs"
    expect ann.put("/jobs/{ids[0]}", job).status() == 200
    expect ann.delete("/jobs/{ids[1]}").status() == 204
    expect ann.post("/jobs", job).status() == 201
  })
}

test "jobs that are added at once can't overfill a history" {
  with_server(() => {
    ann = sign_up("ann")
    for _ in 0..99 { _ = add_job(ann, "2025-01", "", "go") }
    statuses = tasks.map_index(3, _ => ann.post("/jobs", job_json("2025-01", "", ["c"])).status())
    expect statuses.sorted() == [201, 409, 409]
  })
}

test "a retry doesn't add a job twice, even if a reply is lost" {
  with_server(() => {
    ann = sign_up("ann").with_header("idempotency-key", "k")
    _ = simulate(only: [:lost_reply], () => ann.post("/jobs", job_json("2025-01", "", ["go"])))
    expect ann.post("/jobs", job_json("2025-01", "", ["go"])).status() == 201
    expect ann.get("/jobs").int_at("items.size") == 1
  })
}

// These tests run the real server beside an empty database, on a simulated network and clock. That
// clock starts on 2027-03-01.
import tasks
import server/scenarios {
  Reply, TestClient, anonymous, as_user, becomes_true, checkpoint, day, kill, move_clock, start,
  wait,
}
import server/test_db
import ./scenes/clients {
  add_account, add_job, admin, applied, apply_to, backend_criteria, column, counts_at,
  counts_seen_by, delete_jobs, fields_of, go_or_golang, go_sql_and_docker, golang_outcome, id_of,
  job_json, new_opening, numbered, post_opening, ranking, revise, rows_of, set_up_go_opening,
  sign_up, try_out, two_years_required, unmatched_in, with_token,
}
import ./scenes/server { admin_token, start_and_wait, with_rows_from, with_server }

with scenarios

// ## Counts

fn counts_json(qualified: Int, near_miss: Int, unqualified: Int) -> Text {
  "\{\"qualified\":{qualified},\"near_miss\":{near_miss},\"unqualified\":{unqualified}}"
}

test "counts follow applications, withdrawals and a revision, and are on every page of openings" {
  with_server(() => {
    (max, rita) = (add_account("max", "manager"), add_account("rita", "recruiter"))
    expect post_opening(max, two_years_required("go")).int_at("id") == 1
    expect counts_seen_by(max) == [0, 0, 0]

    ann = applied(1, "ann", [("2020-01", "2022-06", "go")])
    _ = applied(1, "bo", [("2020-01", "2021-12", "go")])
    cy = applied(1, "cy", [("2020-01", "2021-06", "go")])
    di = applied(1, "di", [("2020-01", "2021-05", "go")])
    ed = applied(1, "ed", [])
    expect counts_seen_by(max) == [2, 1, 2] and counts_seen_by(rita) == [2, 1, 2]

    _ = add_job(cy, "2021-07", "2021-12", "go")
    expect counts_seen_by(max) == [2, 1, 2]
    for _ in 0..2 { expect apply_to(cy, 1).status() == 200 }
    expect counts_seen_by(max) == [3, 0, 2]
    expect ed.delete("/openings/1/application").status() == 204
    expect counts_seen_by(max) == [3, 0, 1]

    stricter = `{"required":[{"skill":"go","months":30}]}`
    expect max.post("/openings/1/close", "").status() == 204
    expect try_out(max, 1, stricter).json_at("before") == max.get("/openings/1").json_at("counts")
    expect counts_seen_by(max) == [3, 0, 1] and max.get("/openings/1").int_at("revision") == 1
    expect revise(max, 1, 1, stricter).status() == 200
    expect counts_seen_by(max) == [1, 2, 1] and max.get("/openings/1").int_at("revision") == 2
    expect di.delete("/openings/1/application").status() == 204
    expect counts_seen_by(max) == [1, 2, 0]
    kill()
    start_and_wait()
    expect counts_seen_by(max) == [1, 2, 0]

    mia = add_account("mia", "manager")
    expect post_opening(mia, `{"required":[{"skill":"sql","months":12}]}`).int_at("id") == 2
    expect apply_to(ann, 2).status() == 200
    for client in [mia, rita] {
      first = client.get("/openings?limit=1")
      second = client.get("/openings?limit=1&after={first.text_at("next")}")
      for (page, id, counts) in [
        (first, 2, counts_json(0, 0, 1)),
        (second, 1, counts_json(1, 2, 0)),
        (client.get("/openings?is_open=true"), 2, counts_json(0, 0, 1)),
      ] {
        expect page.int_at("items.size") == 1 and page.int_at("items.0.id") == id
        expect page.json_at("items.0.counts") == counts
      }
    }
  })
}

test "an opening is read with counts by everyone but an applicant, and is posted without them" {
  with_server(() => {
    posted = post_opening(add_account("max", "manager"))
    expect not posted.contains("counts")

    ann = applied(1, "ann", [])
    listed = `{"items":[{"id":1,"manager_id":2,"title":"Backend engineer","is_open":true,`
      + `"as_of":"2027-03","revision":1$}]}`
    for applicant in [ann, sign_up("bo")] {
      expect applicant.get("/openings/1").body == posted.body
      expect applicant.get("/openings").body == listed.replace("$", "")
    }

    counts = ",\"counts\":{counts_json(0, 0, 1)}"
    for role in ["manager", "recruiter", "admin"] {
      client = add_account("sam", role)
      expect client.get("/openings/1").body == "{posted.body.trim_suffix("}")}{counts}}"
      expect client.get("/openings").body == listed.replace("$", counts)
      expect client.get("/openings/2").status() == 404
    }
  })
}

// ## Limits
// Each is tried at its edge, and one past it.

fn row_counts() -> List<List<Text?>> {
  test_db.rows(
    "select (select count(*) from account), (select count(*) from job), count(*) from opening"
  )
}

// Sends the body with each value in place of its $. Those that fit are saved, and no others.
fn expect_limit(client: TestClient, path: Str, body: Str, fits: [Text], too_far: [Text]) {
  for value in fits {
    expect client.post(path, body.replace("$", value)).status() == 201
  }

  saved = row_counts()
  for value in too_far {
    expect client.post(path, body.replace("$", value)).status() == 400
  }

  expect saved == row_counts()
}

// The letter takes two bytes, and the limits count characters.
fn expect_text_limit(client: TestClient, path: Str, body: Str, most: Int) {
  expect_limit(client, path, body, ["é", "é".repeat(most)], ["", "é".repeat(most + 1)])
}

fn expect_range(client: TestClient, path: Str, body: Str, least: Int, most: Int) {
  expect_limit(client, path, body, ["{least}", "{most}"], ["{least - 1}", "{most + 1}"])
}

test "names and jobs have their limits" {
  with_server(() => {
    expect_text_limit(anonymous(), "/applicants", `{"name":"$"}`, 200)
    expect_text_limit(admin(), "/accounts", `{"name":"$","role":"manager"}`, 200)

    ann = sign_up("ann")
    job = `{"employer":"Acme","title":"Engineer","start":"2025-01","skills":["go"]}`
    expect_text_limit(ann, "/jobs", job.replace("Acme", "$"), 200)
    expect_text_limit(ann, "/jobs", job.replace("Engineer", "$"), 200)
    expect_text_limit(ann, "/jobs", job.replace("go", "$"), 60)
    expect_limit(
      ann,
      "/jobs",
      job.replace("2025-01", "$"),
      ["1940-01", "2027-03"],
      ["1939-12", "2027-04"],
    )
    expect_limit(
      ann,
      "/jobs",
      job.replace(`["go"]`, "$"),
      [numbered(`"s#"`, 50)],
      [numbered(`"s#"`, 51)],
    )
  })
}

test "a skill's characters are counted in its name as it's shown" {
  with_server(() => {
    ann = sign_up("ann")
    expect_limit(
      ann,
      "/jobs",
      job_json("2020-01", "2022-12", ["$"]),
      ["ß".repeat(30)],
      ["ß".repeat(31)],
    )
    expect ann.get("/jobs").text_at("items.0.skills.0") == "s".repeat(60)
  })
}

fn opening_with(criteria: Str) -> Text { `{"title":"Engineer","criteria":{` + criteria + "}}" }

test "an opening has its limits" {
  with_server(() => {
    (max, go) = (add_account("max", "manager"), `"required":[{"skill":"go","months":1}]`)
    expect_text_limit(max, "/openings", opening_with(go).replace("Engineer", "$"), 200)
    expect_range(max, "/openings", opening_with(go + `,"near_miss_percent":$`), 1, 99)

    weighted = go + `,"preferred":[{"skill":"c","months":1,"weight":$}]`
    expect_range(max, "/openings", opening_with(weighted), 1, 100)

    need = `{"skill":"s#","months":1}`
    for lists in [`"required":$`, go + `,"preferred":$`] {
      expect_limit(
        max,
        "/openings",
        opening_with(lists),
        [numbered(need, 30)],
        [numbered(need, 31)],
      )
    }
  })
}

test "a need has the same limits, whether it's required or preferred" {
  lists = each(`"required":[NEED]`, `"required":[{"skill":"go","months":1}],"preferred":[NEED]`)
  with_server(() => {
    (max, body) = (add_account("max", "manager"), opening_with(lists))
    expect_text_limit(max, "/openings", body.replace("NEED", `{"skill":"$","months":1}`), 60)

    of_c = body.replace("NEED", `{"skill":"c",FIELDS}`)
    for (fields, least, most) in [
      (`"months":$`, 1, 1200),
      (`"months":1,"within_months":$`, 1, 1200),
      (`"months":$,"within_months":12`, 1, 12),
      (`"months":1,"related":[{"skill":"d","percent":$}]`, 1, 99),
    ] {
      expect_range(max, "/openings", of_c.replace("FIELDS", fields), least, most)
    }

    expect_limit(
      max,
      "/openings",
      of_c.replace("FIELDS", `"months":1,"also":$`),
      ["[]", numbered(`"s#"`, 20)],
      [numbered(`"s#"`, 21), numbered(`"d"`, 2), `["C"]`],
    )

    (with_related, other) =
      (of_c.replace("FIELDS", `"months":1,"related":$`), `{"skill":"s#","percent":5}`)
    expect_limit(
      max,
      "/openings",
      with_related,
      [numbered(other, 20)],
      [
        numbered(other, 21),
        numbered(`{"skill":"d","percent":5}`, 2),
        numbered(`{"skill":"C","percent":5}`, 1),
      ],
    )
  })
}

test "wherever a skill is sent, one with nothing visible gets the same refusal as an empty one" {
  unseen =
    each("\u{200b}", "\u{feff} \u{ad}\u{a0}\u{2060}", "\u{3164}", "\u{e0041}", "\u{7f} \u{2800}")
  with_server(() => {
    (max, ann) = (add_account("max", "manager"), sign_up("ann"))
    edited = "/jobs/{add_job(ann, "2025-01", "", "go")}"
    before = (row_counts(), ann.get("/jobs").body)

    job = `{"employer":"Acme","title":"Engineer","start":"2025-01","skills":["go","$"]}`
    var requests: List<(TestClient, Text, Text, Text)> = [
      (ann, "POST", "/jobs", job),
      (ann, "PUT", edited, job),
    ]
    go = `{"skill":"go","months":1}`
    for need in [
      `{"skill":"$","months":1}`,
      `{"skill":"c","months":1,"also":["d","$"]}`,
      `{"skill":"c","months":1,"related":[{"skill":"d","percent":5},{"skill":"$","percent":5}]}`,
    ] {
      for lists in ["\"required\":[{go},{need}]", "\"required\":[{go}],\"preferred\":[{need}]"] {
        requests.push((max, "POST", "/openings", opening_with(lists)))
      }
    }

    for (client, method, path, body) in requests {
      refused = client.new_request(method, path, body.replace("$", unseen)).send()
      expect refused.status() == 400
      expect refused.body == client.new_request(method, path, body.replace("$", "")).send().body
    }

    expect before == (row_counts(), ann.get("/jobs").body)
  })
}

test "a page has up to 100 items" {
  with_server(() => {
    (max, ann) = (add_account("max", "manager"), sign_up("ann"))
    opening = post_opening(max).int_at("id")
    for (client, path) in [
      (admin(), "/accounts"),
      (ann, "/openings"),
      (ann, "/applications"),
      (max, "/openings/{opening}/qualified"),
      (max, "/openings/{opening}/near-misses"),
      (max, "/openings/{opening}/unqualified"),
      (max, "/openings/{opening}/unmatched-skills"),
      (max, "/openings/{opening}/revisions"),
    ] {
      expect [1, 100, 0, 101].map(limit => client.get("{path}?limit={limit}").status())
        == [200, 200, 400, 400]
    }
  })
}

test "one address signs up 300 applicants in an hour, even if the last few come at once" {
  set_time_limit(2m)
  with_server(() => {
    new = anonymous().new_request("POST", "/applicants", `{"name":"ann"}`)
    for _ in 0..298 { expect new.send().status() == 201 }
    expect tasks.map_index(4, _ => new.send().status()).sorted() == [201, 201, 429, 429]
    expect test_db.rows("select count(*) from account where role = 'applicant'") == [["300"]]

    // An admin can still add one.
    expect add_account("bo", "applicant").get("/me").status() == 200

    wait(59m)
    expect new.send().status() == 429
    wait(2m)
    expect new.send().status() == 201
  })
}

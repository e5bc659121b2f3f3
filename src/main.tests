// These tests run the real server beside an empty database, on a simulated network and clock. That
// clock starts on 2027-03-01.
import sql
import tasks
import server/db { Schema }
import server/scenarios {
  Reply, TestClient, anonymous, as_user, becomes_true, checkpoint, day, kill, move_clock, start,
  wait,
}
import server/test_db
import ./scenes/clients {
  add_account, add_job, admin, applied, apply_to, backend_criteria, column, counts_at,
  counts_seen_by, delete_jobs, fields_of, go_or_golang, go_sql_and_docker, golang_outcome, id_of,
  job_json, new_opening, numbered, post_opening, ranking, revise, rows_of, set_up_go_opening,
  sign_up, try_out, two_years_required, unmatched_in, with_token,
}
import ./scenes/old_rows {
  assess_as_an_earlier_build, old_accounts, old_application, old_client, old_job, old_opening,
}
import ./scenes/saved_rows {
  expect_saved_assessments_are_earned, revised_rows, row_versions, submissions,
}
import ./scenes/server { admin_token, start_and_wait, with_rows_from, with_server }

with scenarios

// ## What's being missed

test "unmatched skills are counted once for each of the opening's saved histories" {
  with_server(() => {
    (max, ann) = set_up_go_opening()
    _ = add_job(ann, "2020-01", "", "perl")
    other = post_opening(max).int_at("id")
    expect max.get("/openings/{other}/unmatched-skills").body == `{"items":[]}`

    expect apply_to(ann, other).status() == 200
    expect max.get("/openings/1/unmatched-skills").body
      == `{"items":[{"skill":"golang","applicants":2},{"skill":"docker","applicants":1}]}`
  })
}

test "a skill that the criteria name anywhere isn't unmatched, however it's spelled" {
  with_server(() => {
    max = add_account("max", "manager")
    need = `{"skill":"#1","months":1,"also":["#２"],"related":[{"skill":"#3","percent":5}]}`
    criteria = "\{\"required\":[{need.replace("#", "r")}],\"preferred\":[{need.replace("#", "p")}]}"
    opening = post_opening(max, criteria).int_at("id")
    _ = applied(opening, "ann", [("2020-01", "", "Ｒ1 r2 r3 r4 p1 p2 p\u{200b}3")])
    expect unmatched_in(max, opening) == ["r4 1"]
  })
}

test "unmatched skills have their plain names, and are paged by count and then by name" {
  with_server(() => {
    (opening, rita) = (new_opening(), add_account("rita", "recruiter"))
    _ = applied(opening, "ann", [("2020-01", "", "zig Ｃ＋＋ é null ab"), ("2021-01", "", "c++")])
    _ = applied(opening, "bo", [("2020-01", "", "z\u{200b}ig ｃ＋＋ a,c f")])
    _ = applied(opening, "cy", [("2020-01", "", "zig")])
    expect unmatched_in(rita, opening)
      == ["zig 3", "c++ 2", "a,c 1", "ab 1", "f 1", "null 1", "é 1"]
    expect rita.get("/openings/{opening}/unmatched-skills?after=zig").status() == 400
  })
}

test "a saved skill that can't be seen isn't listed as unmatched" {
  rows: [Sql] = [old_accounts, old_job("2020-01", none, ["c", "\u{200b}", "\u{2800}"])]

  with_rows_from(:before_revisions, rows, () => {
    max = old_client("max")
    opening = post_opening(max).int_at("id")
    expect apply_to(old_client("ann"), opening).int_at("history.jobs.0.skills.size") == 3
    expect unmatched_in(max, opening) == ["c 1"]
  })
}

// ## Trials

test "a trial shows who would move, lowest id first, and saves nothing" {
  with_server(() => {
    (max, ann) = set_up_go_opening()
    expect apply_to(ann, 1).status() == 200  // Her row is now the last.
    expect apply_to(ann, post_opening(max).int_at("id")).status() == 200

    saved = revised_rows()
    tried = try_out(add_account("rita", "recruiter"), 1, go_or_golang)
    expect tried.status() == 200 and tried.body == golang_outcome(1)
    expect saved == revised_rows()
  })
}

test "a trial of an opening that nobody has applied to is empty" {
  with_server(() => {
    max = add_account("max", "manager")
    nobody = `{"qualified":0,"near_miss":0,"unqualified":0}`
    expect try_out(max, post_opening(max).int_at("id"), go_or_golang).body
      == "\{\"revision\":1,\"before\":{nobody},\"after\":{nobody},\"moves\":[]}"
  })
}

test "only those who read an opening's lists try criteria on it" {
  with_server(() => {
    (max, ann) = set_up_go_opening()
    (rita, mia) = (add_account("rita", "recruiter"), add_account("mia", "manager"))
    clients = [rita, max, mia, ann, admin(), anonymous()]
    expect clients.map(client => try_out(client, 1, go_or_golang).status())
      == [200, 200, 404, 403, 403, 401]
    expect try_out(rita, 99, go_or_golang).status() == 404
  })
}

test "tried and revised criteria get the same refusals as a new opening's" {
  with_server(() => {
    max = add_account("max", "manager")
    opening = post_opening(max).int_at("id")
    for fields in [
      `"also":["GO"]`,
      `"also":` + numbered(`"s#"`, 21),
      "\"also\":[\"\u{200b}\"]",
      `"also":["golang"],"related":[{"skill":"golang","percent":50}]`,
      `"within_months":23`,
      `"also":[]},{"skill":"Ｇｏ","months":1`,
    ] {
      criteria = `{"required":[{"skill":"go","months":24,` + fields + "}]}"
      refused = post_opening(max, criteria)
      expect refused.status() == 400
      expect try_out(max, opening, criteria).body == refused.body
      expect revise(max, opening, 1, criteria).body == refused.body
    }
  })
}

// ## Revisions

test "a new opening is at revision 1, with its criteria as the whole of its record" {
  with_server(() => {
    max = add_account("max", "manager")
    _ = post_opening(max, go_or_golang)
    posted = post_opening(max)
    id = posted.int_at("id")
    expect posted.int_at("revision") == 1 and column(max, "/openings", "revision") == "1 1"
    expect apply_to(sign_up("ann"), id).int_at("revision") == 1
    expect max.get("/openings/{id}/revisions").body
      == `{"items":[{"revision":1,"criteria":` + posted.json_at("criteria") + "}]}"
  })
}

test "the database refuses to change the record, or to part an application from its revision" {
  with_server(() => {
    _ = applied(new_opening(), "ann", [])
    with db.Pool = db.new_pool(), db.Db = test_db.of_scene() {
      expect db.execute("update opening_revision set criteria = criteria - 'preferred'") fails _
      expect db.execute("delete from opening_revision") fails _
      expect db.execute("update application set revision = 1") succeeds
      expect db.execute("update application set revision = 2") fails _
      expect db.execute("update opening set revision = 2") fails _
    }
  })
}

test "the database only lets criteria change to those recorded for the next revision" {
  with_server(() => {
    _ = new_opening()
    with db.Pool = db.new_pool(), db.Db = test_db.of_scene() {
      expect db.execute("update opening set revision = 2") fails _
      _ = db.execute("""
        insert into opening_revision select id, number, criteria - 'preferred', 'why', now()
        from opening, generate_series(2, 3) as number
        """)

      expect db.execute("update opening set revision = 2") fails _
      expect db.execute(
        "update opening set revision = 3, criteria = criteria - 'preferred'"
      ) fails _
      expect db.execute(
        "update opening set revision = 2, criteria = criteria - 'preferred', as_of = '2027-04'"
      ) fails _
      expect db.execute(
        "update opening set revision = 2, criteria = criteria - 'preferred'"
      ) succeeds
    }
  })
}

test "a revision assesses a closed opening's saved histories again, and goes on its record" {
  with_server(() => {
    (max, ann) = set_up_go_opening()
    (posted, sent) = (max.get("/openings/1"), submissions())
    delete_jobs(ann)
    expect max.post("/openings/1/close", "").status() == 204

    revised = revise(max, 1, 1, go_or_golang)
    expect revised.status() == 200 and revised.body == golang_outcome(2)
    expect ranking(max, 1) == ["1 ann 0.00 36.00", "2 cy 0.00 30.00", "3 bo 0.00 24.00"]
    expect unmatched_in(max, 1) == ["docker 1"]

    (own, second) = (ann.get("/openings/1/application"), ann.get("/openings/1"))
    expect own.int_at("revision") == 2 and own.text_at("assessment.verdict") == "qualified"
    expect second.int_at("revision") == 2
      and second.text_at("criteria.required.0.also.0") == "golang"
    expect apply_to(ann, 1).status() == 409

    saved = revised_rows()
    expect [1, 3, 0].map(stale => revise(max, 1, stale, go_or_golang).status()) == [409, 409, 409]
    expect saved == revised_rows()

    move_clock(day * 31)
    stricter = revise(max, 1, 2, go_or_golang.replace("24", "36"), "It's a senior post")
    expect stricter.json_at("moves")
      == `[{"applicant_id":4,"name":"bo","from":"qualified","to":"unqualified"},`
        + `{"applicant_id":5,"name":"cy","from":"qualified","to":"near_miss"}]`
    expect rows_of(max, "/openings/1/unqualified", ["name", "months_short"]) == ["bo 12.00"]
    expect rows_of(max, "/openings/1/near-misses", ["name", "months_short"]) == ["cy 6.00"]
    expect sent == submissions()

    (record, third) = (max.get("/openings/1/revisions"), max.get("/openings/1"))
    expect third.text_at("as_of") == "2027-03"
    expect column(max, "/openings/1/revisions", "revision") == "1 2 3"
    for at, opening in [posted, second, third] {
      expect record.json_at("items.{at}.criteria") == opening.json_at("criteria")
    }

    expect record.text_at("items.1.reason") == "Ann wrote golang"
    expect record.text_at("items.1.revised_at").starts_with("2027-03-01T")
    expect record.text_at("items.2.reason") == "It's a senior post"
    expect record.text_at("items.2.revised_at").starts_with("2027-04-01T")

    last = (revised_rows(), row_versions())
    start_and_wait()
    expect last == (revised_rows(), row_versions())
    expect max.get("/openings/1/revisions").body == record.body
  })
}

test "only its own manager revises an opening, and gives a reason of 1 to 200 characters" {
  with_server(() => {
    (max, ann) = set_up_go_opening()
    (rita, mia) = (add_account("rita", "recruiter"), add_account("mia", "manager"))
    saved = revised_rows()
    for revision in [1, 2] {
      clients = [rita, mia, ann, admin(), anonymous()]
      expect clients.map(client => revise(client, 1, revision, go_or_golang).status())
        == [403, 404, 403, 403, 401]
    }

    expect revise(max, 99, 1, go_or_golang).status() == 404
    for reason in ["", "é".repeat(201), "a\u{0}"] {
      expect revise(max, 1, 1, go_or_golang, reason).status() == 400
    }

    expect saved == revised_rows()
    for at, reason in ["é", "é".repeat(200), "two\nlines"] {
      expect revise(max, 1, at + 1, go_or_golang, reason).status() == 200
      expect rita.get("/openings/1/revisions").text_at("items.{at + 1}.reason") == reason
    }
  })
}

test "a reason with nothing visible gets the same refusal as an empty one" {
  with_server(() => {
    (max, _) = set_up_go_opening()
    (saved, empty) = (revised_rows(), revise(max, 1, 1, go_or_golang, ""))
    expect empty.status() == 400 and empty.contains("reason")
    for blank in [" ", "\n", "\u{200b}", "\u{2800}"] {
      expect revise(max, 1, 1, go_or_golang, blank).body == empty.body
    }

    expect saved == revised_rows()
    expect revise(max, 1, 1, go_or_golang, " x ").status() == 200
    expect max.get("/openings/1/revisions").text_at("items.1.reason") == " x "
  })
}

test "a blank reason that's already on the record is still listed, with its time" {
  with_server(() => {
    max = add_account("max", "manager")
    _ = post_opening(max)
    with db.Pool = db.new_pool(), db.Db = test_db.of_scene() {
      _ = db.execute(
        "insert into opening_revision select id, 2, criteria, ' ', '2027-01-05 04:37:42Z' from opening"
      )
      _ = db.execute("update opening set revision = 2")
    }

    start_and_wait()
    record = max.get("/openings/1/revisions")
    expect record.text_at("items.1.reason") == " "
    expect record.text_at("items.1.revised_at") == "2027-01-05T04:37:42.000Z"
  })
}

// ## Counts

fn counts_json(qualified: Int, near_miss: Int, unqualified: Int) -> Text {
  "\{\"qualified\":{qualified},\"near_miss\":{near_miss},\"unqualified\":{unqualified}}"
}

test "counts follow applications, withdrawals and a revision, and are on every page of openings" {
  with_server(() => {
    (max, rita) = (add_account("max", "manager"), add_account("rita", "recruiter"))
    expect post_opening(max, two_years_required("go")).int_at("id") == 1
    expect counts_seen_by(max) == [0, 0, 0]

    ann = applied(1, "ann", [("2020-01", "2022-06", "go")])
    _ = applied(1, "bo", [("2020-01", "2021-12", "go")])
    cy = applied(1, "cy", [("2020-01", "2021-06", "go")])
    di = applied(1, "di", [("2020-01", "2021-05", "go")])
    ed = applied(1, "ed", [])
    expect counts_seen_by(max) == [2, 1, 2] and counts_seen_by(rita) == [2, 1, 2]

    _ = add_job(cy, "2021-07", "2021-12", "go")
    expect counts_seen_by(max) == [2, 1, 2]
    for _ in 0..2 { expect apply_to(cy, 1).status() == 200 }
    expect counts_seen_by(max) == [3, 0, 2]
    expect ed.delete("/openings/1/application").status() == 204
    expect counts_seen_by(max) == [3, 0, 1]

    stricter = `{"required":[{"skill":"go","months":30}]}`
    expect max.post("/openings/1/close", "").status() == 204
    expect try_out(max, 1, stricter).json_at("before") == max.get("/openings/1").json_at("counts")
    expect counts_seen_by(max) == [3, 0, 1] and max.get("/openings/1").int_at("revision") == 1
    expect revise(max, 1, 1, stricter).status() == 200
    expect counts_seen_by(max) == [1, 2, 1] and max.get("/openings/1").int_at("revision") == 2
    expect di.delete("/openings/1/application").status() == 204
    expect counts_seen_by(max) == [1, 2, 0]
    kill()
    start_and_wait()
    expect counts_seen_by(max) == [1, 2, 0]

    mia = add_account("mia", "manager")
    expect post_opening(mia, `{"required":[{"skill":"sql","months":12}]}`).int_at("id") == 2
    expect apply_to(ann, 2).status() == 200
    for client in [mia, rita] {
      first = client.get("/openings?limit=1")
      second = client.get("/openings?limit=1&after={first.text_at("next")}")
      for (page, id, counts) in [
        (first, 2, counts_json(0, 0, 1)),
        (second, 1, counts_json(1, 2, 0)),
        (client.get("/openings?is_open=true"), 2, counts_json(0, 0, 1)),
      ] {
        expect page.int_at("items.size") == 1 and page.int_at("items.0.id") == id
        expect page.json_at("items.0.counts") == counts
      }
    }
  })
}

test "an opening is read with counts by everyone but an applicant, and is posted without them" {
  with_server(() => {
    posted = post_opening(add_account("max", "manager"))
    expect not posted.contains("counts")

    ann = applied(1, "ann", [])
    listed = `{"items":[{"id":1,"manager_id":2,"title":"Backend engineer","is_open":true,`
      + `"as_of":"2027-03","revision":1$}]}`
    for applicant in [ann, sign_up("bo")] {
      expect applicant.get("/openings/1").body == posted.body
      expect applicant.get("/openings").body == listed.replace("$", "")
    }

    counts = ",\"counts\":{counts_json(0, 0, 1)}"
    for role in ["manager", "recruiter", "admin"] {
      client = add_account("sam", role)
      expect client.get("/openings/1").body == "{posted.body.trim_suffix("}")}{counts}}"
      expect client.get("/openings").body == listed.replace("$", counts)
      expect client.get("/openings/2").status() == 404
    }
  })
}

// ## Limits
// Each is tried at its edge, and one past it.

fn row_counts() -> List<List<Text?>> {
  test_db.rows(
    "select (select count(*) from account), (select count(*) from job), count(*) from opening"
  )
}

// Sends the body with each value in place of its $. Those that fit are saved, and no others.
fn expect_limit(client: TestClient, path: Str, body: Str, fits: [Text], too_far: [Text]) {
  for value in fits {
    expect client.post(path, body.replace("$", value)).status() == 201
  }

  saved = row_counts()
  for value in too_far {
    expect client.post(path, body.replace("$", value)).status() == 400
  }

  expect saved == row_counts()
}

// The letter takes two bytes, and the limits count characters.
fn expect_text_limit(client: TestClient, path: Str, body: Str, most: Int) {
  expect_limit(client, path, body, ["é", "é".repeat(most)], ["", "é".repeat(most + 1)])
}

fn expect_range(client: TestClient, path: Str, body: Str, least: Int, most: Int) {
  expect_limit(client, path, body, ["{least}", "{most}"], ["{least - 1}", "{most + 1}"])
}

test "names and jobs have their limits" {
  with_server(() => {
    expect_text_limit(anonymous(), "/applicants", `{"name":"$"}`, 200)
    expect_text_limit(admin(), "/accounts", `{"name":"$","role":"manager"}`, 200)

    ann = sign_up("ann")
    job = `{"employer":"Acme","title":"Engineer","start":"2025-01","skills":["go"]}`
    expect_text_limit(ann, "/jobs", job.replace("Acme", "$"), 200)
    expect_text_limit(ann, "/jobs", job.replace("Engineer", "$"), 200)
    expect_text_limit(ann, "/jobs", job.replace("go", "$"), 60)
    expect_limit(
      ann,
      "/jobs",
      job.replace("2025-01", "$"),
      ["1940-01", "2027-03"],
      ["1939-12", "2027-04"],
    )
    expect_limit(
      ann,
      "/jobs",
      job.replace(`["go"]`, "$"),
      [numbered(`"s#"`, 50)],
      [numbered(`"s#"`, 51)],
    )
  })
}

test "a skill's characters are counted in its name as it's shown" {
  with_server(() => {
    ann = sign_up("ann")
    expect_limit(
      ann,
      "/jobs",
      job_json("2020-01", "2022-12", ["$"]),
      ["ß".repeat(30)],
      ["ß".repeat(31)],
    )
    expect ann.get("/jobs").text_at("items.0.skills.0") == "s".repeat(60)
  })
}

fn opening_with(criteria: Str) -> Text { `{"title":"Engineer","criteria":{` + criteria + "}}" }

test "an opening has its limits" {
  with_server(() => {
    (max, go) = (add_account("max", "manager"), `"required":[{"skill":"go","months":1}]`)
    expect_text_limit(max, "/openings", opening_with(go).replace("Engineer", "$"), 200)
    expect_range(max, "/openings", opening_with(go + `,"near_miss_percent":$`), 1, 99)

    weighted = go + `,"preferred":[{"skill":"c","months":1,"weight":$}]`
    expect_range(max, "/openings", opening_with(weighted), 1, 100)

    need = `{"skill":"s#","months":1}`
    for lists in [`"required":$`, go + `,"preferred":$`] {
      expect_limit(
        max,
        "/openings",
        opening_with(lists),
        [numbered(need, 30)],
        [numbered(need, 31)],
      )
    }
  })
}

test "a need has the same limits, whether it's required or preferred" {
  lists = each(`"required":[NEED]`, `"required":[{"skill":"go","months":1}],"preferred":[NEED]`)
  with_server(() => {
    (max, body) = (add_account("max", "manager"), opening_with(lists))
    expect_text_limit(max, "/openings", body.replace("NEED", `{"skill":"$","months":1}`), 60)

    of_c = body.replace("NEED", `{"skill":"c",FIELDS}`)
    for (fields, least, most) in [
      (`"months":$`, 1, 1200),
      (`"months":1,"within_months":$`, 1, 1200),
      (`"months":$,"within_months":12`, 1, 12),
      (`"months":1,"related":[{"skill":"d","percent":$}]`, 1, 99),
    ] {
      expect_range(max, "/openings", of_c.replace("FIELDS", fields), least, most)
    }

    expect_limit(
      max,
      "/openings",
      of_c.replace("FIELDS", `"months":1,"also":$`),
      ["[]", numbered(`"s#"`, 20)],
      [numbered(`"s#"`, 21), numbered(`"d"`, 2), `["C"]`],
    )

    (with_related, other) =
      (of_c.replace("FIELDS", `"months":1,"related":$`), `{"skill":"s#","percent":5}`)
    expect_limit(
      max,
      "/openings",
      with_related,
      [numbered(other, 20)],
      [
        numbered(other, 21),
        numbered(`{"skill":"d","percent":5}`, 2),
        numbered(`{"skill":"C","percent":5}`, 1),
      ],
    )
  })
}

test "wherever a skill is sent, one with nothing visible gets the same refusal as an empty one" {
  unseen =
    each("\u{200b}", "\u{feff} \u{ad}\u{a0}\u{2060}", "\u{3164}", "\u{e0041}", "\u{7f} \u{2800}")
  with_server(() => {
    (max, ann) = (add_account("max", "manager"), sign_up("ann"))
    edited = "/jobs/{add_job(ann, "2025-01", "", "go")}"
    before = (row_counts(), ann.get("/jobs").body)

    job = `{"employer":"Acme","title":"Engineer","start":"2025-01","skills":["go","$"]}`
    var requests: List<(TestClient, Text, Text, Text)> = [
      (ann, "POST", "/jobs", job),
      (ann, "PUT", edited, job),
    ]
    go = `{"skill":"go","months":1}`
    for need in [
      `{"skill":"$","months":1}`,
      `{"skill":"c","months":1,"also":["d","$"]}`,
      `{"skill":"c","months":1,"related":[{"skill":"d","percent":5},{"skill":"$","percent":5}]}`,
    ] {
      for lists in ["\"required\":[{go},{need}]", "\"required\":[{go}],\"preferred\":[{need}]"] {
        requests.push((max, "POST", "/openings", opening_with(lists)))
      }
    }

    for (client, method, path, body) in requests {
      refused = client.new_request(method, path, body.replace("$", unseen)).send()
      expect refused.status() == 400
      expect refused.body == client.new_request(method, path, body.replace("$", "")).send().body
    }

    expect before == (row_counts(), ann.get("/jobs").body)
  })
}

test "a page has up to 100 items" {
  with_server(() => {
    (max, ann) = (add_account("max", "manager"), sign_up("ann"))
    opening = post_opening(max).int_at("id")
    for (client, path) in [
      (admin(), "/accounts"),
      (ann, "/openings"),
      (ann, "/applications"),
      (max, "/openings/{opening}/qualified"),
      (max, "/openings/{opening}/near-misses"),
      (max, "/openings/{opening}/unqualified"),
      (max, "/openings/{opening}/unmatched-skills"),
      (max, "/openings/{opening}/revisions"),
    ] {
      expect [1, 100, 0, 101].map(limit => client.get("{path}?limit={limit}").status())
        == [200, 200, 400, 400]
    }
  })
}

test "one address signs up 300 applicants in an hour, even if the last few come at once" {
  set_time_limit(2m)
  with_server(() => {
    new = anonymous().new_request("POST", "/applicants", `{"name":"ann"}`)
    for _ in 0..298 { expect new.send().status() == 201 }
    expect tasks.map_index(4, _ => new.send().status()).sorted() == [201, 201, 429, 429]
    expect test_db.rows("select count(*) from account where role = 'applicant'") == [["300"]]

    // An admin can still add one.
    expect add_account("bo", "applicant").get("/me").status() == 200

    wait(59m)
    expect new.send().status() == 429
    wait(2m)
    expect new.send().status() == 201
  })
}

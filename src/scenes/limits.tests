// Each size and range is tried at its edge, and one past it.
import tasks
import server/scenarios { TestClient, anonymous, wait }
import server/test_db
import ./clients {
  add_account, add_job, admin, go_or_golang, job_json, numbered, post_opening, revise, sign_up,
  try_out,
}
import ./server { with_server }

with scenarios

fn row_counts() -> List<List<Text?>> {
  test_db.rows(
    "select (select count(*) from account), (select count(*) from job), count(*) from opening"
  )
}

// Sends the body with each value in place of its $. Those that fit are saved, and no others.
fn expect_limit(client: TestClient, path: Str, body: Str, fits: [Text], too_far: [Text]) {
  for value in fits {
    expect client.post(path, body.replace("$", value)).status() == 201
  }

  saved = row_counts()
  for value in too_far {
    expect client.post(path, body.replace("$", value)).status() == 400
  }

  expect saved == row_counts()
}

// The letter takes two bytes, and the limits count characters.
fn expect_text_limit(client: TestClient, path: Str, body: Str, most: Int) {
  expect_limit(client, path, body, ["é", "é".repeat(most)], ["", "é".repeat(most + 1)])
}

fn expect_range(client: TestClient, path: Str, body: Str, least: Int, most: Int) {
  expect_limit(client, path, body, ["{least}", "{most}"], ["{least - 1}", "{most + 1}"])
}

test "names and jobs have their limits" {
  with_server(() => {
    expect_text_limit(anonymous(), "/applicants", `{"name":"$"}`, 200)
    expect_text_limit(admin(), "/accounts", `{"name":"$","role":"manager"}`, 200)

    ann = sign_up("ann")
    job = `{"employer":"Acme","title":"Engineer","start":"2025-01","skills":["go"]}`
    expect_text_limit(ann, "/jobs", job.replace("Acme", "$"), 200)
    expect_text_limit(ann, "/jobs", job.replace("Engineer", "$"), 200)
    expect_text_limit(ann, "/jobs", job.replace("go", "$"), 60)
    expect_limit(
      ann,
      "/jobs",
      job.replace("2025-01", "$"),
      ["1940-01", "2027-03"],
      ["1939-12", "2027-04"],
    )
    expect_limit(
      ann,
      "/jobs",
      job.replace(`["go"]`, "$"),
      [numbered(`"s#"`, 50)],
      [numbered(`"s#"`, 51)],
    )
  })
}

test "a skill's characters are counted in its name as it's shown" {
  with_server(() => {
    ann = sign_up("ann")
    expect_limit(
      ann,
      "/jobs",
      job_json("2020-01", "2022-12", ["$"]),
      ["ß".repeat(30)],
      ["ß".repeat(31)],
    )
    expect ann.get("/jobs").text_at("items.0.skills.0") == "s".repeat(60)
  })
}

fn opening_with(criteria: Str) -> Text { `{"title":"Engineer","criteria":{` + criteria + "}}" }

test "an opening has its limits" {
  with_server(() => {
    (max, go) = (add_account("max", "manager"), `"required":[{"skill":"go","months":1}]`)
    expect_text_limit(max, "/openings", opening_with(go).replace("Engineer", "$"), 200)
    expect_range(max, "/openings", opening_with(go + `,"near_miss_percent":$`), 1, 99)

    weighted = go + `,"preferred":[{"skill":"c","months":1,"weight":$}]`
    expect_range(max, "/openings", opening_with(weighted), 1, 100)

    need = `{"skill":"s#","months":1}`
    for lists in [`"required":$`, go + `,"preferred":$`] {
      expect_limit(
        max,
        "/openings",
        opening_with(lists),
        [numbered(need, 30)],
        [numbered(need, 31)],
      )
    }
  })
}

test "a need has the same limits, whether it's required or preferred" {
  lists = each(`"required":[NEED]`, `"required":[{"skill":"go","months":1}],"preferred":[NEED]`)
  with_server(() => {
    (max, body) = (add_account("max", "manager"), opening_with(lists))
    expect_text_limit(max, "/openings", body.replace("NEED", `{"skill":"$","months":1}`), 60)

    of_c = body.replace("NEED", `{"skill":"c",FIELDS}`)
    for (fields, least, most) in [
      (`"months":$`, 1, 1200),
      (`"months":1,"within_months":$`, 1, 1200),
      (`"months":$,"within_months":12`, 1, 12),
      (`"months":1,"related":[{"skill":"d","percent":$}]`, 1, 99),
    ] {
      expect_range(max, "/openings", of_c.replace("FIELDS", fields), least, most)
    }

    expect_limit(
      max,
      "/openings",
      of_c.replace("FIELDS", `"months":1,"also":$`),
      ["[]", numbered(`"s#"`, 20)],
      [numbered(`"s#"`, 21), numbered(`"d"`, 2), `["C"]`],
    )

    (with_related, other) =
      (of_c.replace("FIELDS", `"months":1,"related":$`), `{"skill":"s#","percent":5}`)
    expect_limit(
      max,
      "/openings",
      with_related,
      [numbered(other, 20)],
      [
        numbered(other, 21),
        numbered(`{"skill":"d","percent":5}`, 2),
        numbered(`{"skill":"C","percent":5}`, 1),
      ],
    )
  })
}

test "wherever a skill is sent, one with nothing visible gets the same refusal as an empty one" {
  unseen =
    each("\u{200b}", "\u{feff} \u{ad}\u{a0}\u{2060}", "\u{3164}", "\u{e0041}", "\u{7f} \u{2800}")
  with_server(() => {
    (max, ann) = (add_account("max", "manager"), sign_up("ann"))
    edited = "/jobs/{add_job(ann, "2025-01", "", "go")}"
    before = (row_counts(), ann.get("/jobs").body)

    job = `{"employer":"Acme","title":"Engineer","start":"2025-01","skills":["go","$"]}`
    var requests: List<(TestClient, Text, Text, Text)> = [
      (ann, "POST", "/jobs", job),
      (ann, "PUT", edited, job),
    ]
    go = `{"skill":"go","months":1}`
    for need in [
      `{"skill":"$","months":1}`,
      `{"skill":"c","months":1,"also":["d","$"]}`,
      `{"skill":"c","months":1,"related":[{"skill":"d","percent":5},{"skill":"$","percent":5}]}`,
    ] {
      for lists in ["\"required\":[{go},{need}]", "\"required\":[{go}],\"preferred\":[{need}]"] {
        requests.push((max, "POST", "/openings", opening_with(lists)))
      }
    }

    for (client, method, path, body) in requests {
      refused = client.new_request(method, path, body.replace("$", unseen)).send()
      expect refused.status() == 400
      expect refused.body == client.new_request(method, path, body.replace("$", "")).send().body
    }

    expect before == (row_counts(), ann.get("/jobs").body)
  })
}

test "a skill with nothing visible is refused after another manager, but before a stale revision" {
  with_server(() => {
    (max, mia) = (add_account("max", "manager"), add_account("mia", "manager"))
    _ = post_opening(max)
    for revision in [1, 2] {
      expect revise(max, 1, revision, go_or_golang).status() == 200
    }

    criteria = `{"required":[{"skill":"go","months":24}],"preferred":[{"skill":"c","months":1,`
      + `"related":[{"skill":"d","percent":5},{"skill":"\u200b","percent":5}]}]}`
    for refused in [
      post_opening(max, criteria),
      try_out(max, 1, criteria),
      revise(max, 1, 3, criteria),
      revise(max, 1, 1, criteria),
    ] {
      expect refused.status() == 400
      expect refused.text_at("field") == "criteria.preferred[0].related[1].skill"
    }

    expect revise(mia, 1, 3, criteria).status() == 404
  })
}

test "a job's skill with nothing visible is refused before its future date" {
  with_server(() => {
    ann = sign_up("ann")
    both = ann.post("/jobs", job_json("2020-01", "2999-01", ["go", "\u{200b}"]))
    expect both.status() == 400 and both.text_at("field") == "skills[1]"

    future = ann.post("/jobs", job_json("2020-01", "2999-01", ["go"]))
    expect future.status() == 400 and future.text_at("code") == "future_date"
  })
}

test "a page has up to 100 items" {
  with_server(() => {
    (max, ann) = (add_account("max", "manager"), sign_up("ann"))
    opening = post_opening(max).int_at("id")
    for (client, path) in [
      (admin(), "/accounts"),
      (ann, "/openings"),
      (ann, "/applications"),
      (max, "/openings/{opening}/qualified"),
      (max, "/openings/{opening}/near-misses"),
      (max, "/openings/{opening}/unqualified"),
      (max, "/openings/{opening}/unmatched-skills"),
      (max, "/openings/{opening}/revisions"),
    ] {
      expect [1, 100, 0, 101].map(limit => client.get("{path}?limit={limit}").status())
        == [200, 200, 400, 400]
    }
  })
}

test "one address signs up 300 applicants in an hour, even if the last few come at once" {
  set_time_limit(2m)
  with_server(() => {
    new = anonymous().new_request("POST", "/applicants", `{"name":"ann"}`)
    for _ in 0..298 { expect new.send().status() == 201 }
    expect tasks.map_index(4, _ => new.send().status()).sorted() == [201, 201, 429, 429]
    expect test_db.rows("select count(*) from account where role = 'applicant'") == [["300"]]

    // An admin can still add one.
    expect add_account("bo", "applicant").get("/me").status() == 200

    wait(59m)
    expect new.send().status() == 429
    wait(2m)
    expect new.send().status() == 201
  })
}

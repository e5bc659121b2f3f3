// A start on what an earlier build saved.
import sql
import tasks
import server/db
import server/scenarios { TestClient, anonymous, checkpoint, kill, start, wait }
import server/test_db
import ../assessment
import ../upgrade
import ./clients {
  add_job, applied, apply_to, column, counts_seen_by, go_sql_and_docker, job_json, new_opening,
  ranking, revise, two_years_required,
}
import ./old_rows {
  assess_as_an_earlier_build, old_accounts, old_application, old_client, old_opening,
}
import ./saved_rows { expect_saved_assessments_are_earned, row_versions, submissions }
import ./server { start_and_wait, with_rows_from, with_server }

with scenarios

// ## Assessments that other rules made

// Cy has withdrawn, Ann has deleted her jobs, and the opening has closed.
test "an upgrade ranks a closed opening again, from the histories that were sent to it" {
  rows: [Sql] = [
    old_accounts,
    old_opening("2026-12", go_sql_and_docker, is_open: false),
    old_application(
      "ann",
      1,
      [
        job_json("2017-01", "", ["go"]),
        job_json("2025-09", "", ["docker"]),
        job_json("2026-05", "", ["sql"]),
      ],
      `"verdict":"qualified","preferred_score":0.99,"required_months":120.00,"months_short":0.00`,
    ),
    old_application(
      "bo",
      1,
      [job_json("2025-01", "", ["go"]), job_json("2026-01", "", ["sql", "docker"])],
      `"verdict":"qualified","preferred_score":1.00,"required_months":24.00,"months_short":0.00`,
    ),
  ]

  with_rows_from(:before_revisions, rows, autostart: false, () => {
    (max, ann, sent) = (old_client("max"), old_client("ann"), submissions())
    start_and_wait()
    expect ranking(max, 1) == ["1 ann 1.00 120.00", "2 bo 1.00 24.00"]
    expect old_client("cy").get("/applications").int_at("items.size") == 0

    own = ann.get("/openings/1/application")
    expect own.json_at("assessment.preferred_score") == "1.00"
    expect own.text_at("submitted_at") == "2026-12-05T10:00:00.123456Z"
    expect own.int_at("history.jobs.size") == 3
    expect apply_to(ann, 1).status() == 409
    expect sent == submissions()

    upgraded = row_versions()
    start_and_wait()
    expect upgraded == row_versions()
    expect ann.get("/openings/1/application").body == own.body
  })
}

const no_credit: Str =
  `"verdict":"unqualified","preferred_score":0.00,"required_months":0.00,"months_short":24.00`

test "an upgrade puts an applicant on the same list as one who sends that history afterwards" {
  rows: [Sql] = [
    old_accounts,
    old_opening("2026-12", two_years_required("machine learning")),
    old_application("ann", 1, [job_json("2020-01", "2022-12", ["machine  learning"])], no_credit),
  ]

  with_rows_from(:before_revisions, rows, () => {
    (max, ann, bo) = (old_client("max"), old_client("ann"), old_client("bo"))
    expect ranking(max, 1) == ["1 ann 0.00 36.00"]
    expect column(max, "/openings/1/{each("near-misses", "unqualified")}", "name") == ""
    expect counts_seen_by(max) == [1, 0, 0]
    expect ann.get("/applications").text_at("items.0.verdict") == "qualified"

    expect bo.post("/jobs", job_json("2020-01", "2022-12", ["machine  learning"])).status() == 201
    expect apply_to(bo, 1).json_at("assessment")
      == ann.get("/openings/1/application").json_at("assessment")
    expect ranking(max, 1) == ["1 bo 0.00 36.00", "1 ann 0.00 36.00"]
  })
}

// The first rules gave Ann nothing for her three years of each opening's skill.
test "an upgrade restores credit that was lost to how a skill was spelled, even in a closed opening" {
  results = `"rules_version":1,` + no_credit
  rows: [Sql] = [
    old_accounts,
    old_opening("2026-12", two_years_required("i\u{307}ngilizce"), is_open: false),
    old_opening("2026-12", two_years_required("go")),
    old_application("ann", 1, [job_json("2020-01", "2022-12", ["ingilizce"])], results),
    old_application("ann", 2, [job_json("2020-01", "2022-12", ["go\u{2800}"])], results),
  ]

  with_rows_from(:before_rules_version_2, rows, autostart: false, () => {
    sent = submissions()
    start_and_wait()
    for opening in [1, 2] {
      expect ranking(old_client("max"), opening) == ["1 ann 0.00 36.00"]
      expect old_client("ann").get("/openings/{opening}/application").int_at("revision") == 1
    }

    expect sent == submissions()
  })
}

// Ann and Bo have applied to one opening, and Ann to another as well.
fn set_up_old_applications() -> (TestClient, TestClient) {
  (first, second) = (new_opening(), new_opening())
  ann = applied(first, "ann", [("2020-01", "", "go sql")])
  expect apply_to(ann, second).status() == 200
  bo = applied(first, "bo", [])
  assess_as_an_earlier_build()
  (ann, bo)
}

test "whatever cuts an upgrade short, it's finished before any request is answered" {
  set_time_limit(5m)
  with_server(() => {
    _ = set_up_old_applications()
    sent = submissions()
    kill()
    since = checkpoint()
    simulate(() => {
      start([])
      wait(1s)
    })

    // A start fails if it loses the database or is refused its port, and leaves the rest to the
    // next.
    may_fail =
      since.was_logged("postgres can't be used") or since.was_logged("can't listen on port")
    expect since.exit_codes().all(code => code == 0 or (code == 1 and may_fail))
    if anonymous().get("/healthz").end is not :status(_) { start_and_wait() }
    expect_saved_assessments_are_earned()
    expect sent == submissions()
  })
}

test "a start only assesses those whom another build assessed, be it older or newer" {
  with_server(() => {
    opening = new_opening()
    for name in ["ann", "bo", "cy"] { _ = applied(opening, name, [("2020-01", "", "go sql")]) }
    with db.Pool = db.new_pool(), db.Db = test_db.of_scene() {
      _ = db.execute("""
        update application set assessment = assessment || jsonb_build_object(
          'verdict', 'near_miss', 'rules_version', {assessment.rules_version + each(-1, 1)}::bigint)
        where applicant_id = 4
        """)
    }

    before = row_versions()
    start_and_wait()
    expect_saved_assessments_are_earned()
    after = row_versions()
    expect [0, 1, 2].map(at => before[at] == after[at]) == [true, false, true]
  })
}

test "copies that upgrade together undo no withdrawal, and no application that's sent meanwhile" {
  set_time_limit(5m)
  with_server(() => {
    (ann, bo) = set_up_old_applications()
    _ = add_job(ann, "2020-01", "", "docker")
    with db.Pool = db.new_pool(), db.Db = test_db.of_scene() {
      _ = simulate(only: [], () => tasks.map_index(4, i => match i {
        0 => expect apply_to(ann, 1).status() == 200
        1 => expect bo.delete("/openings/1/application").status() == 204
        else => upgrade.bring_up_to_date()
      }))
    }

    expect_saved_assessments_are_earned()
    expect test_db.rows("select opening_id, preferred_score from application order by 1")
      == [["1", "2.00"], ["2", "0.00"]]
  })
}

// ## Openings from before revisions

const one_skill_twice: Str =
  `{"required":[{"skill":"c++","months":24},{"skill":"ｃ＋＋","months":24}]}`

test "an opening that was saved with a full-width name and the plain one still takes applications" {
  rows: [Sql] = [old_accounts, old_opening("2027-03", one_skill_twice)]

  with_rows_from(:before_revisions, rows, () => {
    ann = applied(1, "ann", [("2020-01", "2022-12", "C++")])
    expect ann.get("/openings/1").text_at("criteria.required.1.skill") == "ｃ＋＋"
    expect ann.get("/applications").text_at("items.0.verdict") == "qualified"
  })
}

// Ann's 36 months count twice.
fn rows_with_one_skill_twice() -> List<Sql> {
  [
    old_accounts,
    old_opening("2026-12", one_skill_twice),
    old_application(
      "ann",
      1,
      [job_json("2020-01", "2022-12", ["c++"])],
      `"rules_version":1,"verdict":"qualified","preferred_score":0.00,`
        + `"required_months":72.00,"months_short":0.00`,
    ),
  ]
}

test "an opening from before revisions is at revision 1, with its verdicts as they were" {
  with_rows_from(:before_revisions, rows_with_one_skill_twice(), autostart: false, () => {
    kept: Sql = "select submitted_at, history, verdict, required_months from application"
    saved = test_db.rows(kept)
    start_and_wait()
    expect saved == test_db.rows(kept)
    expect_saved_assessments_are_earned()
    expect old_client("ann").get("/openings/1/application").int_at("revision") == 1

    max = old_client("max")
    opening = max.get("/openings/1")
    expect opening.int_at("revision") == 1
    expect counts_seen_by(max) == [1, 0, 0]
    expect max.get("/openings/1/revisions").body
      == `{"items":[{"revision":1,"criteria":` + opening.json_at("criteria") + "}]}"
  })
}

test "an old opening counts a skill twice until it's revised, which it can't be to do so again" {
  with_rows_from(:before_revisions, rows_with_one_skill_twice(), () => {
    max = old_client("max")
    expect revise(max, 1, 1, max.get("/openings/1").json_at("criteria")).status() == 400
    expect ranking(max, 1) == ["1 ann 0.00 72.00"]
    expect revise(max, 1, 1, two_years_required("c++")).json_at("moves") == "[]"
    expect ranking(max, 1) == ["1 ann 0.00 36.00"]
  })
}

// Revising an opening's criteria, and the record of that. See also races.tests, waiting.tests and
// record_dates.tests.
import server/db
import server/scenarios { anonymous, day, move_clock }
import server/test_db
import ./clients {
  add_account, admin, applied, apply_to, column, delete_jobs, go_or_golang, golang_outcome,
  new_opening, post_opening, ranking, revise, rows_of, set_up_go_opening, sign_up, try_out,
  two_years_required, unmatched_in,
}
import ./saved_rows { revised_rows, row_versions, submissions }
import ./server { start_and_wait, with_server }

with scenarios

test "a new opening is at revision 1, with its criteria as the whole of its record" {
  with_server(() => {
    max = add_account("max", "manager")
    _ = post_opening(max, go_or_golang)
    posted = post_opening(max)
    id = posted.int_at("id")
    expect posted.int_at("revision") == 1 and column(max, "/openings", "revision") == "1 1"
    expect apply_to(sign_up("ann"), id).int_at("revision") == 1
    expect max.get("/openings/{id}/revisions").body
      == `{"items":[{"revision":1,"criteria":` + posted.json_at("criteria") + "}]}"
  })
}

test "the database refuses to change the record, or to part an application from its revision" {
  with_server(() => {
    _ = applied(new_opening(), "ann", [])
    with db.Pool = db.new_pool(), db.Db = test_db.of_scene() {
      expect db.execute("update opening_revision set criteria = criteria - 'preferred'") fails _
      expect db.execute("delete from opening_revision") fails _
      expect db.execute("update application set revision = 1") succeeds
      expect db.execute("update application set revision = 2") fails _
      expect db.execute("update opening set revision = 2") fails _
    }
  })
}

test "the database only lets criteria change to those recorded for the next revision" {
  with_server(() => {
    _ = new_opening()
    with db.Pool = db.new_pool(), db.Db = test_db.of_scene() {
      expect db.execute("update opening set revision = 2") fails _
      _ = db.execute("""
        insert into opening_revision select id, number, criteria - 'preferred', 'why', now()
        from opening, generate_series(2, 3) as number
        """)

      expect db.execute("update opening set revision = 2") fails _
      expect db.execute(
        "update opening set revision = 3, criteria = criteria - 'preferred'"
      ) fails _
      expect db.execute(
        "update opening set revision = 2, criteria = criteria - 'preferred', as_of = '2027-04'"
      ) fails _
      expect db.execute(
        "update opening set revision = 2, criteria = criteria - 'preferred'"
      ) succeeds
    }
  })
}

test "a revision assesses a closed opening's saved histories again, and goes on its record" {
  with_server(() => {
    (max, ann) = set_up_go_opening()
    (posted, sent) = (max.get("/openings/1"), submissions())
    delete_jobs(ann)
    expect max.post("/openings/1/close", "").status() == 204

    revised = revise(max, 1, 1, go_or_golang)
    expect revised.status() == 200 and revised.body == golang_outcome(2)
    expect ranking(max, 1) == ["1 ann 0.00 36.00", "2 cy 0.00 30.00", "3 bo 0.00 24.00"]
    expect unmatched_in(max, 1) == ["docker 1"]

    (own, second) = (ann.get("/openings/1/application"), ann.get("/openings/1"))
    expect own.int_at("revision") == 2 and own.text_at("assessment.verdict") == "qualified"
    expect second.int_at("revision") == 2
      and second.text_at("criteria.required.0.also.0") == "golang"
    expect apply_to(ann, 1).status() == 409

    saved = revised_rows()
    expect [1, 3, 0].map(stale => revise(max, 1, stale, go_or_golang).status()) == [409, 409, 409]
    expect saved == revised_rows()

    move_clock(day * 31)
    stricter = revise(max, 1, 2, go_or_golang.replace("24", "36"), "It's a senior post")
    expect stricter.json_at("moves")
      == `[{"applicant_id":4,"name":"bo","from":"qualified","to":"unqualified"},`
        + `{"applicant_id":5,"name":"cy","from":"qualified","to":"near_miss"}]`
    expect rows_of(max, "/openings/1/unqualified", ["name", "months_short"]) == ["bo 12.00"]
    expect rows_of(max, "/openings/1/near-misses", ["name", "months_short"]) == ["cy 6.00"]
    expect sent == submissions()

    (record, third) = (max.get("/openings/1/revisions"), max.get("/openings/1"))
    expect third.text_at("as_of") == "2027-03"
    expect column(max, "/openings/1/revisions", "revision") == "1 2 3"
    for at, opening in [posted, second, third] {
      expect record.json_at("items.{at}.criteria") == opening.json_at("criteria")
    }

    expect record.text_at("items.1.reason") == "Ann wrote golang"
    expect record.text_at("items.1.revised_at").starts_with("2027-03-01T")
    expect record.text_at("items.2.reason") == "It's a senior post"
    expect record.text_at("items.2.revised_at").starts_with("2027-04-01T")

    last = (revised_rows(), row_versions())
    start_and_wait()
    expect last == (revised_rows(), row_versions())
    expect max.get("/openings/1/revisions").body == record.body
  })
}

test "a revision that moves nobody may still change ranks, and is never repeated for its key" {
  with_server(() => {
    max = add_account("max", "manager")
    _ = post_opening(max, two_years_required("go"))
    _ = applied(1, "ann", [("2020-01", "2021-06", "Go"), ("2021-07", "2021-12", "Go Docker")])
    _ = applied(1, "bo", [("2020-01", "2022-12", "Go")])
    expect ranking(max, 1) == ["1 bo 0.00 36.00", "2 ann 0.00 24.00"]

    criteria =
      `{"required":[{"skill":"go","months":24}],"preferred":[{"skill":"docker","months":12}]}`
    keyed = max.with_header("idempotency-key", "k")
    expect try_out(max, 1, criteria).json_at("moves") == "[]"
    expect revise(keyed, 1, 1, criteria).json_at("moves") == "[]"
    expect ranking(max, 1) == ["1 ann 0.50 24.00", "2 bo 0.00 36.00"]

    repeat = revise(keyed, 1, 1, criteria)
    expect repeat.status() == 409 and repeat.text_at("code") == "stale_revision"

    unchanged = revise(max, 1, 2, criteria)
    expect unchanged.int_at("revision") == 3 and unchanged.json_at("moves") == "[]"
  })
}

test "only its own manager revises an opening, and gives a reason of 1 to 200 characters" {
  with_server(() => {
    (max, ann) = set_up_go_opening()
    (rita, mia) = (add_account("rita", "recruiter"), add_account("mia", "manager"))
    saved = revised_rows()
    for revision in [1, 2] {
      clients = [rita, mia, ann, admin(), anonymous()]
      expect clients.map(client => revise(client, 1, revision, go_or_golang).status())
        == [403, 404, 403, 403, 401]
    }

    expect revise(max, 99, 1, go_or_golang).status() == 404
    for reason in ["", "é".repeat(201), "a\u{0}"] {
      expect revise(max, 1, 1, go_or_golang, reason).status() == 400
    }

    expect saved == revised_rows()
    for at, reason in ["é", "é".repeat(200), "two\nlines"] {
      expect revise(max, 1, at + 1, go_or_golang, reason).status() == 200
      expect rita.get("/openings/1/revisions").text_at("items.{at + 1}.reason") == reason
    }
  })
}

test "a reason with nothing visible gets the same refusal as an empty one" {
  with_server(() => {
    (max, _) = set_up_go_opening()
    (saved, empty) = (revised_rows(), revise(max, 1, 1, go_or_golang, ""))
    expect empty.status() == 400 and empty.contains("reason")
    for blank in [" ", "\n", "\u{200b}", "\u{2800}"] {
      expect revise(max, 1, 1, go_or_golang, blank).body == empty.body
    }

    expect saved == revised_rows()
    expect revise(max, 1, 1, go_or_golang, " x ").status() == 200
    expect max.get("/openings/1/revisions").text_at("items.1.reason") == " x "
  })
}

test "a blank reason that's already on the record is still listed, with its time" {
  with_server(() => {
    max = add_account("max", "manager")
    _ = post_opening(max)
    with db.Pool = db.new_pool(), db.Db = test_db.of_scene() {
      _ = db.execute(
        "insert into opening_revision select id, 2, criteria, ' ', '2027-01-05 04:37:42Z' from opening"
      )
      _ = db.execute("update opening set revision = 2")
    }

    start_and_wait()
    record = max.get("/openings/1/revisions")
    expect record.text_at("items.1.reason") == " "
    expect record.text_at("items.1.revised_at") == "2027-01-05T04:37:42.000Z"
  })
}

// Applications and revisions that race other requests, or meet faults.
import tasks
import server/db
import server/scenarios { TestClient }
import server/test_db
import ../upgrade
import ./clients {
  add_account, add_job, applied, apply_to, column, counts_seen_by, go_or_golang, golang_outcome,
  job_json, new_opening, post_opening, ranking, revise, set_up_go_opening, sign_up, try_out,
  two_years_required,
}
import ./old_rows { assess_as_an_earlier_build }
import ./saved_rows { expect_saved_assessments_are_earned, revised_rows, submissions }
import ./server { start_and_wait, with_server }

with scenarios

// ## Applying

test "applicants who apply at once, and twice over, are each listed once" {
  with_server(() => {
    opening = new_opening()
    applicants = ["ann", "bo", "cy"].map(name => sign_up(name))
    for applicant in applicants { _ = add_job(applicant, "2020-01", "", "go sql") }
    statuses = tasks.map_index(6, i => apply_to(applicants[i % 3], opening).status())
    expect statuses.all(status => status == 200)

    rita = add_account("rita", "recruiter")
    expect column(rita, "/openings/{opening}/qualified", "name") == "cy bo ann"
    expect counts_seen_by(rita) == [3, 0, 0]
  })
}

test "an application that races the closing is listed exactly if it was accepted" {
  with_server(() => {
    (max, ann) = (add_account("max", "manager"), sign_up("ann"))
    opening = post_opening(max).int_at("id")
    (status, closed) = tasks.all(
      () => apply_to(ann, opening).status(),
      () => max.post("/openings/{opening}/close", "").status(),
    )

    listed = column(max, "/openings/{opening}/unqualified", "name")
    expect closed == 204
    expect (status == 200 and listed == "ann") or (status == 409 and listed == "")
  })
}

test "an application that races an edit and a withdrawal is whole, and on one list at most" {
  set_time_limit(5m)
  with_server(() => {
    (opening, rita) = (new_opening(), add_account("rita", "recruiter"))
    ann = applied(opening, "ann", [])
    id = add_job(ann, "2025-07", "", "go sql")
    statuses = simulate(only: [], () => tasks.map_index(3, i => match i {
      0 => apply_to(ann, opening).status()
      1 => ann.put("/jobs/{id}", job_json("2020-01", "", ["go", "sql"])).status()
      else => ann.delete("/openings/{opening}/application").status()
    }))

    expect_saved_assessments_are_earned()
    lists = ["qualified", "near-misses", "unqualified"].map(list => {
      column(rita, "/openings/{opening}/{list}", "name")
    })

    expect counts_seen_by(rita) == lists.map(names => names.words().count())

    own = ann.get("/openings/{opening}/application")
    if own.status() == 404 {
      expect statuses == [200, 200, 204]
      expect lists == ["", "", ""]
    } else {
      is_edited = own.text_at("history.jobs.0.start") == "2020-01"
      expect statuses == [200, 200, 204]
      expect lists == if is_edited { ["ann", "", ""] } else { ["", "ann", ""] }
    }
  })
}

test "whatever fails, applying again leaves one whole application" {
  set_time_limit(5m)
  with_server(() => {
    opening = new_opening()
    ann = applied(opening, "ann", [("2020-01", "", "go")])
    _ = add_job(ann, "2020-01", "", "sql")
    reply = simulate(() => apply_to(ann, opening))

    saved = test_db.rows("select verdict, jsonb_array_length(history -> 'jobs') from application")
    expect saved == [["qualified", "2"]]
      or (saved == [["unqualified", "1"]] and reply.end is not :status(200))
    expect_saved_assessments_are_earned()
  })
}

// ## Revising

test "of two revisions at once one succeeds, and measures whoever applies meanwhile" {
  set_time_limit(10m)
  with_server(() => {
    max = add_account("max", "manager")
    _ = post_opening(max, two_years_required("go"))
    (ann, bo, cy) = (applied(1, "ann", []), applied(1, "bo", []), sign_up("cy"))
    for applicant in [ann, cy] { _ = add_job(applicant, "2020-01", "2022-12", "golang") }

    rivals = [go_or_golang, go_or_golang.replace("24", "40")]
    statuses = simulate(only: [], () => tasks.map_index(5, i => match i {
      0 | 1 => revise(max, 1, 1, rivals[i]).status()
      2 => apply_to(ann, 1).status()
      3 => apply_to(cy, 1).status()
      else => bo.delete("/openings/1/application").status()
    }))

    expect statuses == [200, 409, 200, 200, 204] or statuses == [409, 200, 200, 200, 204]
    verdict = if statuses[0] == 200 { "qualified" } else { "near_miss" }
    expect test_db.rows("select applicant_id, revision, verdict from application order by 1")
      == [["3", "2", verdict], ["5", "2", verdict]]
    expect column(max, "/openings/1/revisions", "revision") == "1 2"
    expect_saved_assessments_are_earned()
  })
}

fn look_at_go_opening(max: TestClient, ann: TestClient, way: Int) -> Text {
  reply = match way {
    0 => try_out(max, 1, go_or_golang)
    1 => max.get("/openings/1/qualified")
    2 => max.get("/openings/1/unmatched-skills")
    3 => max.get("/openings/1")
    4 => max.get("/openings")
    else => ann.get("/openings/1/application")
  }

  reply.body
}

test "a reply that races a revision is all from before it, or all from after" {
  set_time_limit(10m)
  with_server(() => {
    (max, ann) = set_up_go_opening()
    before = List.filled_by(6, i => look_at_go_opening(max, ann, i))
    during = simulate(only: [], () => tasks.map_index(7, i => match i {
      6 => copy revise(max, 1, 1, go_or_golang).body
      else => look_at_go_opening(max, ann, i)
    }))

    expect during[6] == golang_outcome(2)
    for i in 0..6 {
      expect during[i] == before[i] or during[i] == look_at_go_opening(max, ann, i)
    }
  })
}

test "whatever cuts a revision short, the criteria, assessments and record are all old or all new" {
  set_time_limit(10m)
  with_server(() => {
    (max, _) = set_up_go_opening()
    (saved, sent) = (revised_rows(), submissions())
    reply = simulate(() => revise(max, 1, 1, go_or_golang))
    start_and_wait()

    if saved == revised_rows() {
      expect reply.end is not :status(200)
      expect revise(max, 1, 1, go_or_golang).body == golang_outcome(2)
    }

    expect revise(max, 1, 1, go_or_golang).status() == 409
    expect column(max, "/openings/1/revisions", "revision") == "1 2"
    expect ranking(max, 1) == ["1 ann 0.00 36.00", "2 cy 0.00 30.00", "3 bo 0.00 24.00"]
    expect counts_seen_by(max) == [3, 0, 0]
    expect_saved_assessments_are_earned()
    expect sent == submissions()
  })
}

test "a copy that's upgrading undoes no revision" {
  set_time_limit(10m)
  with_server(() => {
    (max, _) = set_up_go_opening()
    assess_as_an_earlier_build()
    with db.Pool = db.new_pool(), db.Db = test_db.of_scene() {
      _ = simulate(only: [], () => tasks.map_index(2, i => match i {
        0 => expect revise(max, 1, 1, go_or_golang).status() == 200
        else => upgrade.bring_up_to_date()
      }))
    }

    expect_saved_assessments_are_earned()
  })
}

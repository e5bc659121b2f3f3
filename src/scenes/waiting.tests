// Who waits for a revision, for how long, and that they hold up nobody else.
import tasks
import server/db
import server/scenarios { Reply, TestClient, wait }
import server/test_db
import ./clients {
  add_account, applied, apply_to, go_or_golang, post_opening, revise, set_up_go_opening, sign_up,
  two_years_required,
}
import ./saved_rows { expect_saved_assessments_are_earned, submissions }
import ./server { with_server }

with scenarios

// A statement takes none of a scene's time. So this makes a revision of opening 1 last until the
// scene has ended, by locking the opening's last application or, to stop it just before its end,
// its key.
pub fn during_a_long_revision(max: TestClient, is_ending: Bool, scene: concurrent fn()) {
  var patient = test_db.of_scene()
  patient.idle_transaction_timeout = none
  with db.Pool = db.new_pool(), db.Db = patient {
    _ = tasks.all(
      () => db.transaction_no_retry(tx => {
        _ = if is_ending {
          tx.all<Int>("select id from opening where id = 1 for key share")
        } else {
          tx.all<Int>("select applicant_id from application order by 1 desc limit 1 for share")
        }

        wait(2s)
        scene()
      }),
      () => {
        wait(1s)
        expect revise(max, 1, 1, go_or_golang).status() == 200
      },
    )
  }
}

// Di has nothing to do with opening 1. Each of her requests has to succeed within a second.
fn expect_no_wait_at(opening: Int, recruiter: TestClient) {
  began = Clock.monotonic()
  di = applied(opening, "di", [("2020-01", "2022-12", "go")])
  expect di.delete("/openings/{opening}/application").status() == 204
  expect recruiter.get("/openings/{opening}/qualified").status() == 200
  expect Clock.monotonic() - began < 1s
}

test "a hundred people who wait for a revision hold up nobody else" {
  set_time_limit(5m)
  with_server(() => {
    (max, rita) = (add_account("max", "manager"), add_account("rita", "recruiter"))
    for _ in 0..2 { _ = post_opening(max, two_years_required("go")) }
    crowd = List.filled_by(100, _ => applied(1, "ann", []))
    (statuses, _) = tasks.all(
      () => {
        wait(2s)
        tasks.map(crowd, ann => apply_to(ann, 1).status())
      },
      () => during_a_long_revision(max, false, () => {
        wait(1s)
        expect_no_wait_at(2, rita)
      }),
    )

    expect statuses.all(status => status == 200)
    expect test_db.rows("select revision, count(*) from application group by 1") == [["2", "100"]]
  })
}

// Every write that names an opening. Ann has applied to it, and Ed hasn't.
type Write = apply_again | apply | withdraw | close | revise

fn send(write: Write, max: TestClient, ann: TestClient, ed: TestClient) -> Reply {
  match write {
    :apply_again => apply_to(ann, 1)
    :apply => apply_to(ed, 1)
    :withdraw => ann.delete("/openings/1/application")
    :close => max.post("/openings/1/close", "")
    :revise => revise(max, 1, 1, go_or_golang)
  }
}

// There are more of them than the server has connections or request slots.
test "whichever writes wait for a revision, and at whichever stage, they hold up nobody else" {
  set_time_limit(5m)
  (write, is_ending) = (each(Write.all), each(false, true))
  with_server(() => {
    (max, ann) = set_up_go_opening()
    (ed, other) = (sign_up("ed"), post_opening(max, two_years_required("go")).int_at("id"))
    (statuses, _) = tasks.all(
      () => {
        wait(2s)
        tasks.map_index(if write == :apply_again { 600 } else { 20 }, _ => {
          send(write, max, ann, ed).status()
        })
      },
      () => during_a_long_revision(max, is_ending, () => {
        wait(2s)
        expect_no_wait_at(other, max)
        expect revise(max, other, 1, go_or_golang).status() == 200
      }),
    )

    (first, repeats) = match write {
      :apply_again | :apply => (200, 200)
      :withdraw => (204, 404)
      :close => (204, 204)
      :revise => (409, 409)
    }

    expect statuses.sorted() == [first] + List.filled(statuses.size - 1, repeats)
    expect_saved_assessments_are_earned()
  })
}

test "a write that has waited for a revision for 30 seconds gets 503, and changes nothing" {
  (write, is_ending) = each(
    (Write.apply_again, false),
    (Write.withdraw, false),
    (Write.close, false),
    (Write.apply, true),
  )

  with_server(() => {
    (max, ann) = set_up_go_opening()
    (ed, sent) = (sign_up("ed"), submissions())
    during_a_long_revision(max, is_ending, () => {
      began = Clock.monotonic()
      expect tasks.map_index(3, _ => send(write, max, ann, ed).status()) == [503, 503, 503]
      expect 29s < Clock.monotonic() - began < 31s
    })

    expect sent == submissions() and max.get("/openings/1").json_at("is_open") == "true"
  })
}

test "a first application doesn't wait for a revision to end, and nor does a refusal" {
  is_closed = each(false, true)
  with_server(() => {
    (max, ann) = set_up_go_opening()
    (ed, mia) = (sign_up("ed"), add_account("mia", "manager"))
    if is_closed { expect max.post("/openings/1/close", "").status() == 204 }
    during_a_long_revision(max, false, () => {
      expect ed.delete("/openings/1/application").status() == 404
      expect mia.post("/openings/1/close", "").status() == 404
      expect apply_to(ed, 1).status() == if is_closed { 409 } else { 200 }
      if is_closed { expect apply_to(ann, 1).status() == 409 }
    })
  })
}

test "a write that waits for a revision is done once for its idempotency key" {
  with_server(() => {
    (max, ann) = set_up_go_opening()
    keyed = ann.with_header("idempotency-key", "k")
    (replies, _) = tasks.all(
      () => {
        wait(2s)
        tasks.map_index(3, _ => copy apply_to(keyed, 1).body)
      },
      () => during_a_long_revision(max, false, () => wait(2s)),
    )

    own = ann.get("/openings/1/application")
    expect own.int_at("revision") == 2 and replies.all(body => body == own.body)
    expect keyed.delete("/openings/1/application").status() == 409

    // A repeat shows the application as it is now, and doesn't bring back one that's withdrawn.
    expect revise(max, 1, 2, go_or_golang).status() == 200
    repeat = apply_to(keyed, 1)
    expect repeat.int_at("revision") == 3 and repeat.header("x-already-done") == "1"
    for _ in 0..2 {
      withdrawn = ann.with_header("idempotency-key", "w").delete("/openings/1/application")
      expect withdrawn.status() == 204
    }

    gone = apply_to(keyed, 1)
    expect gone.status() == 409 and gone.header("x-already-done") == "1"
  })
}

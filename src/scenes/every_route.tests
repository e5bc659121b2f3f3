// Searches that find the routes by themselves, and so cover any that are added later.
import json
import server/access_test { Customer }
import server/request_search
import server/scenarios { TestClient }
import server/test_db
import ../history { Job }
import ../samples
import ./clients {
  add_account, admin, apply_to, backend_criteria, id_of, post_opening, revise, sign_up, try_out,
}
import ./server { with_server }

with scenarios

// Each applicant is a customer, whom the staff serve.
fn set_up_applicant(name: Str) -> Customer {
  (manager, applicant) = (add_account("max", "manager"), sign_up(name))
  job = json.encode(Job {
    ..samples.job("2020-01", "2026-12", "go sql {name}"),
    employer: "{name} and sons",
  })

  _ = applicant.put("/jobs/{applicant.post("/jobs", job).int_at("id")}", job)

  // To send two related skills, the access test repeats the first. It only gives the copy a new
  // text if this one has the customer's name in it, and a skill that's named twice is refused.
  related = json.encode([samples.related("{name} c", 20), samples.related("{name} rust", 50)])
  criteria = `{"required":[{"skill":"go","months":1,"related":` + related + "}]}"
  _ = manager.post("/openings/{post_opening(manager, criteria).int_at("id")}/close", "")

  for _ in 0..2 {
    opening = post_opening(manager).int_at("id")
    _ = apply_to(applicant, opening)
    _ = try_out(manager, opening, backend_criteria)
    _ = revise(manager, opening, 1, criteria, "{name} wrote golang")
    _ = manager.get("/openings/{opening}/applications/{id_of(applicant)}")
  }

  _ = applicant.get("/applications?after={applicant.get("/applications?limit=1").text_at("next")}")
  rita = add_account("rita", "recruiter")
  staff: List<TestClient> = [admin(), manager, rita]
  Customer {
    people: [applicant],
    staff,
    never_changes: [
      ([admin(), rita], "select * from application order by applicant_id, opening_id"),
      (
        staff,
        "select applicant_id, opening_id, submitted_at, history from application order by 1, 2",
      ),
      (staff, "select * from job order by id"),
      ([applicant, admin(), rita], "select * from opening order by id"),
      ([applicant, admin(), rita], "select * from opening_revision order by opening_id, revision"),
    ],
    never_sees: [
      ([admin()], "select employer from job"),
      ([applicant, admin()], "select reason from opening_revision where revision > 1"),
    ],
    staff_only: [
      "/accounts/*",
      "POST /openings",
      "/openings/:id/close",
      "/openings/:id/qualified",
      "/openings/:id/near-misses",
      "/openings/:id/unqualified",
      "/openings/:id/applications/*",
      "/openings/:id/unmatched-skills",
      "/openings/:id/trial",
      "/openings/:id/revisions",
    ],
  }
}

// This finds each route by itself, including any that's added later, and fails if one applicant can
// see or change another's data. Nor may staff change what was sent, or an admin see it.
test "each route keeps applicants apart" {
  set_time_limit(5m)
  access_test.run(with_server, set_up_applicant, read_rows: test_db.rows, except: [
    :shared("GET /openings"),
    :shared("GET /openings/:id"),
    :shared_input("PUT /openings/:id/application", "id"),
  ])
}

test "no sequence of requests gets a 500" (seed: request_search.Seed) {
  set_time_limit(5m)
  request_search.run(with_server, seed, set_up_applicant, requests: 250)
}

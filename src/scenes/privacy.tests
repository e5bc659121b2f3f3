// What an applicant can tell about others. Each scene is played twice, with a difference in what
// Ann or her manager did. Then the others try every route, and have to be sent the same bytes both
// times, refusals included.
import server/scenarios { TestClient, anonymous }
import server/two_worlds
import ./clients {
  add_account, add_job, applied, apply_to, go_or_golang, job_json, new_opening, post_opening,
  revise, sign_up,
}
import ./server { with_server }

with scenarios

// Bo has qualified, and Cy hasn't applied.
fn others_at(opening: Int) -> List<TestClient> {
  [applied(opening, "bo", [("2025-04", "", "go sql")]), sign_up("cy"), anonymous()]
}

// These writes only work with real ids and bodies, so they're part of the scene.
fn carry_on(applicant: TestClient, opening: Int) {
  id = add_job(applicant, "2021-01", "2021-12", "docker")
  expect applicant.put("/jobs/{id}", job_json("2021-01", "2021-06", ["docker"])).status() == 200
  expect apply_to(applicant, opening).status() == 200
}

test "no other applicant can tell whether Ann has a history, or has applied" {
  set_time_limit(15m)
  two_worlds.run(with_server, worlds => {
    opening = new_opening()
    (ann, others) = (sign_up("ann"), others_at(opening))
    anns_job = worlds.secretly(owner: ann, outsiders: others, () => {
      added = ann.with_header("idempotency-key", "job")
        .post("/jobs", job_json("2020-01", "", ["go", "sql", "docker"]))
      expect apply_to(ann.with_header("idempotency-key", "apply"), opening).status() == 200
      added
    })

    // Bo has guessed the id of her job, and her idempotency keys.
    (bo, path) = (others[0], "/jobs/{anns_job.int_at("id")}")
    _ = bo.put(path, job_json("2020-01", "", ["c"]))
    _ = bo.delete(path)
    _ = add_job(bo.with_header("idempotency-key", "job"), "2020-01", "", "go sql docker")
    _ = apply_to(bo.with_header("idempotency-key", "apply"), opening)

    carry_on(bo, opening)
    worlds.also_get(["/applications?limit=1", "/openings?limit=1"])
  })
}

test "no applicant can tell why an opening was revised" {
  set_time_limit(15m)
  two_worlds.run(with_server, worlds => {
    max = add_account("max", "manager")
    opening = post_opening(max).int_at("id")
    ann = applied(opening, "ann", [("2020-01", "", "golang")])
    _ = worlds.secretly_either(
      owner: max,
      outsiders: [ann],
      () => revise(max, opening, 1, go_or_golang, "Ann wrote golang"),
      () => revise(max, opening, 1, go_or_golang, "A typo"),
    )

    carry_on(ann, opening)
  })
}

// In one world Ann outranks Bo, and in the other she's on another list.
test "no other applicant can tell what Ann's history and assessment are" {
  set_time_limit(15m)
  weak_start = each("2025-07", "2027-03")  // a near miss, or unqualified
  two_worlds.run(with_server, worlds => {
    opening = new_opening()
    (ann, others) = (sign_up("ann"), others_at(opening))
    _ = worlds.secretly_either(
      owner: ann,
      outsiders: others,
      () => {
        for skills in ["go sql", "docker", "rust"] { _ = add_job(ann, "2020-01", "", skills) }
        apply_to(ann, opening)
      },
      () => {
        _ = add_job(ann, weak_start, "", "go sql")
        apply_to(ann, opening)
      },
    )

    carry_on(others[0], opening)
  })
}

// A revision's date falls between the applications that were accepted before it and those after.
import json
import tasks
import server/scenarios { Reply, wait }
import ./clients {
  add_account, add_job, applied, apply_to, post_opening, revise, set_up_go_opening, sign_up,
  two_years_required,
}
import ./server { with_server }
import ./waiting { during_a_long_revision }

with scenarios

fn moment_at(reply: Reply, field: Str) -> Moment { json.decode<Moment>(reply.json_at(field)) }

test "a revision is dated after someone who applied while it ran" {
  with_server(() => {
    (max, _) = set_up_go_opening()
    ed = sign_up("ed")
    during_a_long_revision(max, false, () => expect apply_to(ed, 1).int_at("revision") == 1)
    expect moment_at(ed.get("/openings/1/application"), "submitted_at")
      <= moment_at(max.get("/openings/1/revisions"), "items.1.revised_at")
  })
}

// Ann applies again and Ed for the first time, at any moment of the revision, and any call may be
// slow.
test "by the record's dates, whoever applies is answered under the criteria that stood then" {
  set_time_limit(10m)
  with_server(() => {
    max = add_account("max", "manager")
    _ = post_opening(max, two_years_required("go"))
    people = [applied(1, "ann", []), sign_up("ed")]
    for applicant in people { _ = add_job(applicant, "2020-01", "2022-12", "go") }

    (revised, replies) = simulate(
      only: [:slow],
      () => tasks.all(
        () => revise(max, 1, 1, `{"required":[{"skill":"go","months":60}]}`),
        () => tasks.map_index(4, i => {
          wait(10ms * i)
          apply_to(people[i % 2], 1)
        }),
      ),
    )

    // A call may be so slow that a request gives up.
    if revised.end is not :status(200) { return }
    revised_at = moment_at(max.get("/openings/1/revisions"), "items.1.revised_at")
    for reply in replies.filter(reply => reply.end is :status(200)) {
      (verdict, submitted_at) =
        (reply.text_at("assessment.verdict"), moment_at(reply, "submitted_at"))
      if reply.int_at("revision") == 1 {
        expect verdict == "qualified" and submitted_at <= revised_at
      } else {
        expect verdict == "unqualified" and submitted_at >= revised_at
      }
    }
  })
}

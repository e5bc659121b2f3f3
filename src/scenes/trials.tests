// Trying other criteria on an opening.
import server/scenarios { anonymous }
import ./clients {
  add_account, admin, apply_to, go_or_golang, golang_outcome, numbered, post_opening, revise,
  set_up_go_opening, try_out,
}
import ./saved_rows { revised_rows }
import ./server { with_server }

with scenarios

test "a trial shows who would move, lowest id first, and saves nothing" {
  with_server(() => {
    (max, ann) = set_up_go_opening()
    expect apply_to(ann, 1).status() == 200  // Her row is now the last.
    expect apply_to(ann, post_opening(max).int_at("id")).status() == 200

    saved = revised_rows()
    tried = try_out(add_account("rita", "recruiter"), 1, go_or_golang)
    expect tried.status() == 200 and tried.body == golang_outcome(1)
    expect saved == revised_rows()
  })
}

test "a trial of an opening that nobody has applied to is empty" {
  with_server(() => {
    max = add_account("max", "manager")
    nobody = `{"qualified":0,"near_miss":0,"unqualified":0}`
    expect try_out(max, post_opening(max).int_at("id"), go_or_golang).body
      == "\{\"revision\":1,\"before\":{nobody},\"after\":{nobody},\"moves\":[]}"
  })
}

test "only those who read an opening's lists try criteria on it" {
  with_server(() => {
    (max, ann) = set_up_go_opening()
    (rita, mia) = (add_account("rita", "recruiter"), add_account("mia", "manager"))
    clients = [rita, max, mia, ann, admin(), anonymous()]
    expect clients.map(client => try_out(client, 1, go_or_golang).status())
      == [200, 200, 404, 403, 403, 401]
    expect try_out(rita, 99, go_or_golang).status() == 404
  })
}

test "tried and revised criteria get the same refusals as a new opening's" {
  with_server(() => {
    max = add_account("max", "manager")
    opening = post_opening(max).int_at("id")
    for fields in [
      `"also":["GO"]`,
      `"also":` + numbered(`"s#"`, 21),
      "\"also\":[\"\u{200b}\"]",
      `"also":["golang"],"related":[{"skill":"golang","percent":50}]`,
      `"within_months":23`,
      `"also":[]},{"skill":"Ｇｏ","months":1`,
    ] {
      criteria = `{"required":[{"skill":"go","months":24,` + fields + "}]}"
      refused = post_opening(max, criteria)
      expect refused.status() == 400
      expect try_out(max, opening, criteria).body == refused.body
      expect revise(max, opening, 1, criteria).body == refused.body
    }
  })
}

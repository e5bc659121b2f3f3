// Posting, listing and closing openings.
import json
import server/db
import server/scenarios { anonymous }
import server/test_db
import ./clients { add_account, column, fields_of, post_opening, sign_up }
import ./server { with_server }

with scenarios

test "a manager posts an opening, which anyone who's signed in can read" {
  with_server(() => {
    posted = post_opening(add_account("max", "manager"))
    expect posted.status() == 201 and posted.text_at("as_of") == "2027-03"
    expect posted.text_at("criteria.required.0.related.0.skill") == "rust"
    expect posted.int_at("criteria.near_miss_percent") == 75

    path = "/openings/{posted.int_at("id")}"
    expect sign_up("ann").get(path).body == posted.body
    expect anonymous().get(path).status() == 401
  })
}

test "only a manager posts an opening, and only with sound criteria" {
  with_server(() => {
    expect post_opening(sign_up("ann")).status() == 403
    expect post_opening(add_account("rita", "recruiter")).status() == 403

    impossible = `{"required":[{"skill":"go","months":13,"within_months":12}]}`
    refused = post_opening(add_account("max", "manager"), impossible)
    expect refused.status() == 400 and refused.contains("more months than within_months")
  })
}

test "only its own manager closes an opening" {
  with_server(() => {
    (max, mia) = (add_account("max", "manager"), add_account("mia", "manager"))
    id = post_opening(max).int_at("id")
    expect mia.post("/openings/{id}/close", "").status() == 404
    expect mia.get("/openings?is_open=true").int_at("items.size") == 1
    expect max.post("/openings/{id}/close", "").status() == 204
    expect mia.get("/openings?is_open=true").int_at("items.size") == 0
    expect mia.get("/openings").int_at("items.size") == 1
  })
}

test "closing an opening leaves the manager's others open" {
  with_server(() => {
    max = add_account("max", "manager")
    ids = List.filled_by(3, _ => post_opening(max).int_at("id"))
    expect max.post("/openings/{ids[1]}/close", "").status() == 204
    expect column(max, "/openings", "is_open") == "true false true"
  })
}

test "closing is refused to everyone else and may be repeated, and closed openings can be listed" {
  with_server(() => {
    max = add_account("max", "manager")
    for _ in 0..3 { _ = post_opening(max) }
    others = ["recruiter", "admin", "applicant", "manager"].map(role => add_account("sam", role))
    expect others.map(other => other.post("/openings/2/close", "").status()) == [403, 403, 403, 404]
    expect [2, 2, 99, 3].map(id => max.post("/openings/{id}/close", "").status())
      == [204, 204, 404, 204]

    closed = json.parse(max.get("/openings?is_open=false").body)
    expect fields_of(closed.at("items"), ["id"]) == ["3", "2"]

    unclear = max.get("/openings?is_open=maybe")
    expect unclear.status() == 400 and unclear.text_at("field") == "is_open"
  })
}

test "the database refuses to change an opening's terms without a revision, or to reopen it" {
  with_server(() => {
    max = add_account("max", "manager")
    path = "/openings/{post_opening(max).int_at("id")}"
    expect max.post("{path}/close", "").status() == 204
    before = max.get(path).body

    with db.Pool = db.new_pool(), db.Db = test_db.of_scene() {
      expect db.execute("update opening set title = title") succeeds
      expect db.execute("update opening set as_of = '2027-04'") fails _
      expect db.execute("update opening set criteria = criteria - 'preferred'") fails _
      expect db.execute("update opening set is_open = true") fails _
    }

    expect max.get(path).body == before
  })
}

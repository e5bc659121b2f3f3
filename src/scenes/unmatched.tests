// The skills that an opening's criteria miss.
import sql
import server/scenarios
import ./clients {
  add_account, add_job, applied, apply_to, new_opening, post_opening, set_up_go_opening,
  unmatched_in,
}
import ./old_rows { old_accounts, old_client, old_job }
import ./server { with_rows_from, with_server }

with scenarios

test "unmatched skills are counted once for each of the opening's saved histories" {
  with_server(() => {
    (max, ann) = set_up_go_opening()
    _ = add_job(ann, "2020-01", "", "perl")
    other = post_opening(max).int_at("id")
    expect max.get("/openings/{other}/unmatched-skills").body == `{"items":[]}`

    expect apply_to(ann, other).status() == 200
    expect max.get("/openings/1/unmatched-skills").body
      == `{"items":[{"skill":"golang","applicants":2},{"skill":"docker","applicants":1}]}`
  })
}

test "a skill that the criteria name anywhere isn't unmatched, however it's spelled" {
  with_server(() => {
    max = add_account("max", "manager")
    need = `{"skill":"#1","months":1,"also":["#２"],"related":[{"skill":"#3","percent":5}]}`
    criteria = "\{\"required\":[{need.replace("#", "r")}],\"preferred\":[{need.replace("#", "p")}]}"
    opening = post_opening(max, criteria).int_at("id")
    _ = applied(opening, "ann", [("2020-01", "", "Ｒ1 r2 r3 r4 p1 p2 p\u{200b}3")])
    expect unmatched_in(max, opening) == ["r4 1"]
  })
}

test "unmatched skills have their plain names, and are paged by count and then by name" {
  with_server(() => {
    (opening, rita) = (new_opening(), add_account("rita", "recruiter"))
    _ = applied(opening, "ann", [("2020-01", "", "zig Ｃ＋＋ é null ab"), ("2021-01", "", "c++")])
    _ = applied(opening, "bo", [("2020-01", "", "z\u{200b}ig ｃ＋＋ a,c f")])
    _ = applied(opening, "cy", [("2020-01", "", "zig")])
    expect unmatched_in(rita, opening)
      == ["zig 3", "c++ 2", "a,c 1", "ab 1", "f 1", "null 1", "é 1"]
    expect rita.get("/openings/{opening}/unmatched-skills?after=zig").status() == 400
  })
}

test "a saved skill that can't be seen isn't listed as unmatched" {
  rows: [Sql] = [old_accounts, old_job("2020-01", none, ["c", "\u{200b}", "\u{2800}"])]

  with_rows_from(:before_revisions, rows, () => {
    max = old_client("max")
    opening = post_opening(max).int_at("id")
    expect apply_to(old_client("ann"), opening).int_at("history.jobs.0.skills.size") == 3
    expect unmatched_in(max, opening) == ["c 1"]
  })
}

// The sizes of an opening's lists, which are shown with the opening.
import server/scenarios { kill }
import ./clients {
  add_account, add_job, applied, apply_to, counts_seen_by, post_opening, revise, sign_up, try_out,
  two_years_required,
}
import ./server { start_and_wait, with_server }

with scenarios

fn counts_json(qualified: Int, near_miss: Int, unqualified: Int) -> Text {
  "\{\"qualified\":{qualified},\"near_miss\":{near_miss},\"unqualified\":{unqualified}}"
}

test "counts follow applications, withdrawals and a revision, and are on every page of openings" {
  with_server(() => {
    (max, rita) = (add_account("max", "manager"), add_account("rita", "recruiter"))
    expect post_opening(max, two_years_required("go")).int_at("id") == 1
    expect counts_seen_by(max) == [0, 0, 0]

    ann = applied(1, "ann", [("2020-01", "2022-06", "go")])
    _ = applied(1, "bo", [("2020-01", "2021-12", "go")])
    cy = applied(1, "cy", [("2020-01", "2021-06", "go")])
    di = applied(1, "di", [("2020-01", "2021-05", "go")])
    ed = applied(1, "ed", [])
    expect counts_seen_by(max) == [2, 1, 2] and counts_seen_by(rita) == [2, 1, 2]

    _ = add_job(cy, "2021-07", "2021-12", "go")
    expect counts_seen_by(max) == [2, 1, 2]
    for _ in 0..2 { expect apply_to(cy, 1).status() == 200 }
    expect counts_seen_by(max) == [3, 0, 2]
    expect ed.delete("/openings/1/application").status() == 204
    expect counts_seen_by(max) == [3, 0, 1]

    stricter = `{"required":[{"skill":"go","months":30}]}`
    expect max.post("/openings/1/close", "").status() == 204
    expect try_out(max, 1, stricter).json_at("before") == max.get("/openings/1").json_at("counts")
    expect counts_seen_by(max) == [3, 0, 1] and max.get("/openings/1").int_at("revision") == 1
    expect revise(max, 1, 1, stricter).status() == 200
    expect counts_seen_by(max) == [1, 2, 1] and max.get("/openings/1").int_at("revision") == 2
    expect di.delete("/openings/1/application").status() == 204
    expect counts_seen_by(max) == [1, 2, 0]
    kill()
    start_and_wait()
    expect counts_seen_by(max) == [1, 2, 0]

    mia = add_account("mia", "manager")
    expect post_opening(mia, `{"required":[{"skill":"sql","months":12}]}`).int_at("id") == 2
    expect apply_to(ann, 2).status() == 200
    for client in [mia, rita] {
      first = client.get("/openings?limit=1")
      second = client.get("/openings?limit=1&after={first.text_at("next")}")
      for (page, id, counts) in [
        (first, 2, counts_json(0, 0, 1)),
        (second, 1, counts_json(1, 2, 0)),
        (client.get("/openings?is_open=true"), 2, counts_json(0, 0, 1)),
      ] {
        expect page.int_at("items.size") == 1 and page.int_at("items.0.id") == id
        expect page.json_at("items.0.counts") == counts
      }
    }
  })
}

test "an opening is read with counts by everyone but an applicant, and is posted without them" {
  with_server(() => {
    posted = post_opening(add_account("max", "manager"))
    expect not posted.contains("counts")

    ann = applied(1, "ann", [])
    listed = `{"items":[{"id":1,"manager_id":2,"title":"Backend engineer","is_open":true,`
      + `"as_of":"2027-03","revision":1$}]}`
    for applicant in [ann, sign_up("bo")] {
      expect applicant.get("/openings/1").body == posted.body
      expect applicant.get("/openings").body == listed.replace("$", "")
    }

    counts = ",\"counts\":{counts_json(0, 0, 1)}"
    for role in ["manager", "recruiter", "admin"] {
      client = add_account("sam", role)
      expect client.get("/openings/1").body == "{posted.body.trim_suffix("}")}{counts}}"
      expect client.get("/openings").body == listed.replace("$", counts)
      expect client.get("/openings/2").status() == 404
    }
  })
}

// An opening's three lists: their order, their ranks, and who may read them.
import server/scenarios { anonymous }
import ../samples
import ./clients {
  add_account, admin, applied, column, go_sql_and_docker, id_of, new_opening, post_opening, ranking,
}
import ./server { with_server }

with scenarios

test "those who qualify are ranked by preferred skills and then by months, and ties share a rank" {
  with_server(() => {
    opening = new_opening()
    _ = applied(opening, "least", [("2025-04", "", "go sql")])
    _ = applied(opening, "twin", [("2024-04", "", "go sql")])
    _ = applied(opening, "best", [("2025-04", "", "go sql docker")])
    _ = applied(opening, "veteran", [("2000-01", "", "go sql")])
    _ = applied(opening, "twin", [("2024-04", "", "go sql"), ("2024-04", "", "go sql")])
    _ = applied(opening, "second", [("2025-04", "", "go sql"), ("2027-03", "", "docker")])
    _ = applied(opening, "short", [("2025-05", "", "go"), ("1990-01", "", "sql docker")])

    (rita, path) = (add_account("rita", "recruiter"), "/openings/{opening}/qualified")
    expect column(rita, path, "name") == "best second veteran twin twin least"
    expect column(rita, path, "rank") == "1 2 3 4 4 6"
    expect column(rita, path, "preferred_score") == "2.00 0.16 0.00 0.00 0.00 0.00"
  })
}

test "required months decide between preferred skills that are worth the same in all" {
  with_server(() => {
    max = add_account("max", "manager")
    opening = post_opening(max, go_sql_and_docker).int_at("id")
    _ = applied(opening, "ann", [
      ("2017-04", "", "go"),
      ("2026-08", "", "sql"),
      ("2025-12", "", "docker"),
    ])
    _ = applied(opening, "bo", [("2025-04", "", "go"), ("2026-04", "", "sql docker")])
    expect ranking(max, opening) == ["1 ann 1.00 120.00", "2 bo 1.00 24.00"]
  })
}

test "near misses have a list of their own, closest first, with what each lacks" {
  with_server(() => {
    opening = new_opening()
    _ = applied(opening, "both", [("2025-10", "", "go"), ("2026-07", "", "sql")])
    _ = applied(opening, "far", [("2025-11", "", "go sql docker")])
    _ = applied(opening, "half", [("2023-05", "", "rust sql")])
    _ = applied(opening, "fine", [("2025-04", "", "go sql")])
    _ = applied(opening, "none", [])
    _ = applied(new_opening(), "elsewhere", [("2025-05", "", "go sql")])

    rita = add_account("rita", "recruiter")
    expect column(rita, "/openings/{opening}/qualified", "name") == "fine"
    expect column(rita, "/openings/{opening}/near-misses", "name") == "half both"
    expect column(rita, "/openings/{opening}/unqualified", "name") == "far none"

    near = rita.get("/openings/{opening}/near-misses")
    expect near.int_at("items.0.lacks.size") == 1
    expect near.json_at("items.0.lacks.0.months_short") == "0.50"
    expect near.json_at("items.1.months_short") == "9.00"
    for at, (skill, short) in [("go", "6.00"), ("sql", "3.00")] {
      expect near.text_at("items.1.lacks.{at}.skill") == skill
      expect near.json_at("items.1.lacks.{at}.months_short") == short
    }
  })
}

test "a manager's own share decides who is a near miss, to the month" {
  percent = each(1, 50, 76, 99)
  with_server(() => {
    max = add_account("max", "manager")
    criteria = `{"required":[{"skill":"go","months":100}],"near_miss_percent":` + "{percent}}"
    opening = post_opening(max, criteria).int_at("id")
    expect max.get("/openings/{opening}").int_at("criteria.near_miss_percent") == percent

    for (name, months) in [("all", 100), ("share", percent), ("under", percent - 1)] {
      start = samples.month("2027-03").plus_months(1 - months) else panic("it's in range")
      _ = applied(opening, name, if months == 0 { [] } else { [("{start}", "", "go")] })
    }

    expect column(max, "/openings/{opening}/qualified", "name") == "all"
    expect column(max, "/openings/{opening}/near-misses", "name") == "share"
    expect column(max, "/openings/{opening}/unqualified", "name") == "under"
  })
}

test "only recruiters and an opening's own manager read its applications" {
  with_server(() => {
    (max, mia) = (add_account("max", "manager"), add_account("mia", "manager"))
    (opening, mias_opening) = (post_opening(max).int_at("id"), post_opening(mia).int_at("id"))
    (ann, rita) = (applied(opening, "ann", []), add_account("rita", "recruiter"))
    detail = "applications/{id_of(ann)}"

    for route in [
      "qualified",
      "near-misses",
      "unqualified",
      "unmatched-skills",
      "revisions",
      detail,
    ] {
      path = "/openings/{opening}/{route}"
      statuses =
        [rita, max, mia, ann, admin(), anonymous()].map(client => client.get(path).status())
      expect statuses == [200, 200, 404, 403, 403, 401]
      expect rita.get("/openings/99/{route}").status() == 404
    }

    expect mia.get("/openings/{mias_opening}/{detail}").status() == 404
    expect max.get("/openings/{opening}/{detail}").body
      == ann.get("/openings/{opening}/application").body
  })
}

test "a withdrawal between two pages makes nobody else go missing" {
  with_server(() => {
    opening = new_opening()
    twins =
      ["ann", "bo", "cy", "di"].map(name => applied(opening, name, [("2020-01", "", "go sql")]))
    (rita, path) = (add_account("rita", "recruiter"), "/openings/{opening}/qualified?limit=2")
    first = rita.get(path)
    expect first.text_at("items.1.name") == "cy"

    expect twins[2].delete("/openings/{opening}/application").status() == 204
    second = rita.get("{path}&after={first.text_at("next")}")
    expect second.text_at("items.0.name") == "bo" and second.text_at("items.1.name") == "ann"
  })
}

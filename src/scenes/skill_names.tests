// How a skill's spelling affects what it earns, and how it's shown. skill.tests has which names are
// one skill, over all of Unicode.
import json
import sql
import server/scenarios
import ../history { Job }
import ../samples
import ./clients {
  add_account, add_job, applied, apply_to, go_or_golang, job_json, post_opening, sign_up,
  two_years_required, unmatched_in,
}
import ./old_rows { old_accounts, old_client, old_job, old_opening }
import ./server { with_rows_from, with_server }

with scenarios

// ## Names that are sent

test "a saved history has each skill as it was entered, whatever its characters" {
  with_server(() => {
    names = ["null", "a,b", "\{c}", `"d"`, `e\f`, "o'g", "h  i", "é", "日本語", "1"]
    (max, ann) = (add_account("max", "manager"), sign_up("ann"))
    job = Job {
      ..samples.job("2027-01", "", "go"),
      skills: names.map(name => samples.skill_named(name)),
    }

    expect ann.post("/jobs", json.encode(job)).status() == 201

    needs = names.map(name => json.object().put("skill", name).put("months", 3).finish())
    posted = post_opening(max, `{"required":[` + needs.join(",") + "]}")
    application = apply_to(ann, posted.int_at("id"))
    expect application.text_at("assessment.verdict") == "qualified"
    expect application.json_at("history.jobs.0.skills") == json.encode(names)
  })
}

test "a skill that's pasted from a document earns the same as one that's typed" {
  pasted = each("Machine\u{a0}learning", "Machine  learning", "Machine learning\u{200b}")
  with_server(() => {
    (max, ann) = (add_account("max", "manager"), sign_up("ann"))
    posted = post_opening(max, `{"required":[{"skill":"Machine learning","months":12}]}`)
    expect ann.post("/jobs", job_json("2020-01", "", [pasted])).status() == 201
    expect apply_to(ann, posted.int_at("id")).text_at("assessment.verdict") == "qualified"

    expect ann.post("/jobs", job_json("2020-01", "", ["machine learning"])).status() == 201
    expect ann.get("/experience").json_at("skills")
      == `[{"skill":"machine learning","months":87.00}]`
  })
}

// The verdict and the months that three years of one skill earn, where two of another are required.
fn earned_by(held: Str, wanted: Str) -> Text {
  (max, ann) = (add_account("max", "manager"), sign_up("ann"))
  opening = post_opening(max, two_years_required(wanted)).int_at("id")
  expect ann.post("/jobs", job_json("2020-01", "2022-12", [held])).status() == 201
  reply = apply_to(ann, opening)
  "{reply.text_at("assessment.verdict")} {reply.json_at("assessment.required_months")}"
}

test "a phone's punctuation earns the same as a keyboard's, but another alphabet doesn't" {
  with_server(() => {
    expect earned_by("Children\u{2019}s nursing", "children's nursing") == "qualified 36.00"
    expect earned_by("scikit\u{2013}learn", "scikit-learn") == "qualified 36.00"
    expect earned_by("Ｃ＋＋", "C++") == "qualified 36.00"
    expect earned_by("\u{421}++", "C++") == "unqualified 0.00"
  })
}

test "a skill spelled with any i earns the same, but other accents matter" {
  with_server(() => {
    expect earned_by("ingilizce", "İngilizce") == "qualified 36.00"
    expect earned_by("İNGİLİZCE", "İngilizce") == "qualified 36.00"
    expect earned_by("YAZILIM", "yazılım") == "qualified 36.00"
    expect earned_by("LİNUX", "Linux") == "qualified 36.00"
    expect earned_by("Cozum", "Çözüm") == "unqualified 0.00"
    expect earned_by("sí", "si") == "unqualified 0.00"
  })
}

test "totals and unmatched skills are spelled with a plain i, and other names as they were sent" {
  with_server(() => {
    max = add_account("max", "manager")
    opening = post_opening(max, two_years_required("İş")).int_at("id")
    held = [("2020-01", "2020-12", "YAZILIM"), ("2020-07", "2021-12", "yazılım")]
    ann = applied(opening, "ann", held)
    expect ann.get("/experience").json_at("skills") == `[{"skill":"yazilim","months":24.00}]`
    expect unmatched_in(max, opening) == ["yazilim 1"]

    expect ann.get("/jobs").text_at("items.1.skills.0") == "yazılım"
    expect ann.get("/openings/1").text_at("criteria.required.0.skill") == "i\u{307}ş"
    expect ann.get("/openings/1/application").text_at("assessment.lacks.0.skill") == "i\u{307}ş"
  })
}

test "a skill spelled with a control character or the Braille blank earns its credit" {
  with_server(() => {
    for held in ["Go\u{2800}", "Go\u{7f}", "Go\u{9d}", "G\u{9d}o"] {
      expect earned_by(held, "Go") == "qualified 36.00"
    }

    for held in ["SQL\u{2800}Server", "SQL\u{85}Server"] {
      expect earned_by(held, "SQL Server") == "qualified 36.00"
    }

    for refused in ["Go\u{1}", "\u{2800}"] {
      expect sign_up("bo").post("/jobs", job_json("2020-01", "2022-12", [refused])).status() == 400
    }
  })
}

test "another name is matched as any skill is, and leaves the applicant's own totals alone" {
  with_server(() => {
    opening = post_opening(add_account("max", "manager"), go_or_golang).int_at("id")
    ann = applied(opening, "ann", [("2020-01", "2022-12", "ＧｏLang")])
    expect ann.get("/openings/{opening}").json_at("criteria.required.0.also") == `["golang"]`
    expect ann.get("/applications").text_at("items.0.verdict") == "qualified"
    expect ann.get("/experience").json_at("skills") == `[{"skill":"golang","months":36.00}]`
  })
}

test "a full-width name is totaled with the plain one, and can't be required beside it" {
  with_server(() => {
    ann = sign_up("ann")
    for skill in ["ｓｑｌ", "sql"] { _ = add_job(ann, "2020-01", "2022-12", skill) }
    expect ann.get("/experience").json_at("skills") == `[{"skill":"sql","months":36.00}]`

    both = `{"required":[{"skill":"C++","months":24},{"skill":"Ｃ＋＋","months":24}]}`
    refused = post_opening(add_account("max", "manager"), both)
    expect refused.status() == 400 and refused.contains("can't require a skill twice")
  })
}

// ## Names that an earlier build saved

test "a job with a skill that can't be seen is refused, but one that's already saved still counts" {
  rows: [Sql] = [old_accounts, old_job("2020-01", "2022-12", ["go", "\u{200b}"])]

  with_rows_from(:before_revisions, rows, () => {
    ann = old_client("ann")
    expect ann.post("/jobs", job_json("2020-01", "", ["go", "\u{200b}"])).status() == 400
    expect ann.get("/jobs").json_at("items.0.skills") == json.encode(["go", "\u{200b}"])

    opening = post_opening(add_account("max", "manager"), two_years_required("go")).int_at("id")
    expect apply_to(ann, opening).json_at("assessment.required_months") == "36.00"
  })
}

test "rows from when look-alike names were different skills still load, and now match" {
  rows: [Sql] = [
    old_accounts,
    old_job("2025-01", none, ["big  data", "\u{200b}", "a\u{2028}b"]),
    old_opening(
      "2027-03",
      `{"required":[{"skill":"big\u00a0data","months":12,"related":[{"skill":"big data","percent":50}]}]}`,
    ),
  ]

  with_rows_from(:before_rules_version_2, rows, () => {
    ann = old_client("ann")
    expect ann.get("/jobs").int_at("items.0.skills.size") == 3
    expect ann.get("/openings/1").text_at("criteria.required.0.skill") == "big\u{a0}data"
    expect apply_to(ann, 1).json_at("assessment.required_months") == "27.00"
  })
}

test "saved criteria with one name spelled with two kinds of i still load, but can't be posted anew" {
  rows: [Sql] = [
    old_accounts,
    old_opening("2026-12", `{"required":[{"skill":"yazılım","months":24,"also":["yazilim"]}]}`),
  ]

  with_rows_from(:before_rules_version_2, rows, () => {
    (max, ann) = (old_client("max"), old_client("ann"))
    _ = add_job(ann, "2020-01", "2022-12", "yazılım YAZILIM")
    expect apply_to(ann, 1).json_at("assessment.required_months") == "36.00"
    expect post_opening(max, max.get("/openings/1").json_at("criteria")).status() == 400
  })
}

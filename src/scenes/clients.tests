// What people send to the server in a scene, and how they read its replies.
import json
import server/scenarios { Reply, TestClient, anonymous, as_user }
import ./server { admin_token }

// ## Accounts

pub fn with_token(name: Str, token: Str) -> TestClient {
  as_user(name).with_header("authorization", "Bearer {token}")
}

pub fn admin() -> TestClient { with_token("admin", admin_token) }

pub fn sign_up(name: Str) -> TestClient {
  reply = anonymous().post("/applicants", json.object().put("name", name).finish())
  with_token(name, reply.text_at("token"))
}

pub fn add_account(name: Str, role: Str) -> TestClient {
  reply = admin().post("/accounts", json.object().put("name", name).put("role", role).finish())
  with_token(name, reply.text_at("token"))
}

pub fn id_of(client: TestClient) -> Int { client.get("/me").int_at("id") }

// ## Jobs

// The skills are sent just as they're written. An `end` of "" means that the job is still held.
pub fn job_json(start: Str, end: Str, skills: [Text]) -> Text {
  var job = json.object().put("employer", "Acme").put("title", "Engineer").put("start", start)
  if end != "" { job = job.put("end", end) }
  job.put("skills", skills).finish()
}

// The skills are separated by spaces. Returns the job's id.
pub fn add_job(applicant: TestClient, start: Str, end: Str, skills: Str) -> Int {
  applicant.post("/jobs", job_json(start, end, skills.words().map(name => Text(name)))).int_at("id")
}

pub fn delete_jobs(applicant: TestClient) {
  listed = applicant.get("/jobs")
  for at in 0..listed.int_at("items.size") {
    expect applicant.delete("/jobs/{listed.int_at("items.{at}.id")}").status() == 204
  }
}

// ## Criteria

// 24 months of Go from 2022-04 on, with half credit for Rust, and 12 of SQL at any time.
pub const backend_criteria: Str = """
  \{"required": [
    \{"skill": "Go", "months": 24, "within_months": 60, "related": [\{"skill": "Rust", "percent": 50}]},
    \{"skill": "SQL", "months": 12}],
  "preferred": [\{"skill": "Docker", "months": 12, "weight": 2}]}
  """

pub fn two_years_required(skill: Str) -> Text {
  `{"required":[{"skill":"$","months":24}]}`.replace("$", skill)
}

pub const go_or_golang: Str = `{"required":[{"skill":"go","months":24,"also":["golang"]}]}`

pub const go_sql_and_docker: Str = `{"required":[{"skill":"go","months":24}],`
  + `"preferred":[{"skill":"sql","months":24},{"skill":"docker","months":24}]}`

// A JSON list of `count` items, in which each # is the item's number.
pub fn numbered(item: Str, count: Int) -> Text {
  "[{List.filled_by(count, n => item.replace("#", "{n}")).join(",")}]"
}

// ## Openings and applications

pub fn post_opening(manager: TestClient, criteria: Str = backend_criteria) -> Reply {
  manager.post("/openings", `{"title":"Backend engineer","criteria":` + criteria + "}")
}

pub fn new_opening() -> Int { post_opening(add_account("max", "manager")).int_at("id") }

pub fn apply_to(applicant: TestClient, opening: Int) -> Reply {
  applicant.put("/openings/{opening}/application", "")
}

// Signs someone up, enters their jobs, each as (start, end, skills), and applies.
pub fn applied(opening: Int, name: Str, held: [(Str, Str, Str)]) -> TestClient {
  applicant = sign_up(name)
  for (start, end, skills) in held { _ = add_job(applicant, start, end, skills) }
  expect apply_to(applicant, opening).status() == 200
  applicant
}

// ## Trials and revisions

pub fn try_out(reviewer: TestClient, opening: Int, criteria: Str) -> Reply {
  reviewer.post("/openings/{opening}/trial", `{"criteria":` + criteria + "}")
}

pub fn revise(
  manager: TestClient,
  opening: Int,
  revision: Int,
  criteria: Str,
  reason: Str = "Ann wrote golang",
) -> Reply {
  manager.post(
    "/openings/{opening}/revisions",
    "\{\"revision\":{revision},\"reason\":{json.quote(reason)},\"criteria\":{criteria}}",
  )
}

// Max's opening requires 24 months of Go. Ann, Bo and Cy have applied, and Di has withdrawn.
// Returns Max and Ann.
pub fn set_up_go_opening() -> (TestClient, TestClient) {
  max = add_account("max", "manager")
  expect post_opening(max, two_years_required("go")).int_at("id") == 1
  ann = applied(1, "ann", [("2020-01", "2021-12", "GoLang"), ("2022-01", "2022-12", "golang")])
  _ = applied(1, "bo", [("2020-01", "2021-06", "go"), ("2021-01", "2021-12", "golang")])
  _ = applied(1, "cy", [("2020-01", "2022-06", "go docker")])
  di = applied(1, "di", [("2020-01", "2022-12", "golang cobol")])
  expect di.delete("/openings/1/application").status() == 204
  (max, ann)
}

// What `go_or_golang` does to the opening from `set_up_go_opening`.
pub fn golang_outcome(revision: Int) -> Text {
  "\{\"revision\":{revision},"
    + `"before":{"qualified":1,"near_miss":1,"unqualified":1},`
    + `"after":{"qualified":3,"near_miss":0,"unqualified":0},"moves":[`
    + `{"applicant_id":3,"name":"ann","from":"unqualified","to":"qualified"},`
    + `{"applicant_id":4,"name":"bo","from":"near_miss","to":"qualified"}]}`
}

// ## Reading lists

pub fn fields_of(list: json.Node, fields: [Str]) -> List<Text> {
  list.items()
    .map(item => fields.map(field => "{item.at(field).json()}").join(" ").replace("\"", ""))
}

// Some fields of each item of a list, which is read two to a page.
pub fn rows_of(reviewer: TestClient, path: Str, fields: [Str]) -> List<Text> {
  var rows = List<Text>(), after = ""
  loop {
    page = json.parse(reviewer.get("{path}?limit=2&after={after}").body)
    rows.append(fields_of(page.at("items"), fields))
    after = page.at("next").opt_text() else return rows
  }
}

pub fn column(reviewer: TestClient, path: Str, field: Str) -> Text {
  rows_of(reviewer, path, [field]).join(" ")
}

pub fn ranking(reviewer: TestClient, opening: Int) -> List<Text> {
  fields = ["rank", "name", "preferred_score", "required_months"]
  rows_of(reviewer, "/openings/{opening}/qualified", fields)
}

pub fn unmatched_in(reviewer: TestClient, opening: Int) -> List<Text> {
  rows_of(reviewer, "/openings/{opening}/unmatched-skills", ["skill", "applicants"])
}

pub fn counts_at(reply: Reply, side: Str) -> List<Int> {
  ["qualified", "near_miss", "unqualified"].map(verdict => reply.int_at("{side}.{verdict}"))
}

// The counts of the only opening, which both routes have to agree on.
pub fn counts_seen_by(client: TestClient) -> List<Int> {
  counts = counts_at(client.get("/openings/1"), "counts")
  expect counts_at(client.get("/openings"), "items.0.counts") == counts
  counts
}

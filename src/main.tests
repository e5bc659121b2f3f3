// These tests run the real server beside an empty database, on a simulated network and clock. That
// clock starts on 2027-03-01.
import json
import keys { FakeKeys }
import server/db { Schema }
import server/scenarios { TestClient, anonymous, as_user }
import server/test_db

with scenarios

const admin_token: Str = "the admin's token for tests"

// The test database accepts any client, so its password is empty.
with Keys, KeyChecks =
  FakeKeys.with_keys([("DATABASE_URL", "".bytes), ("ADMIN_TOKEN", admin_token.bytes)])

fn with_server(scene: fn()) { test_db.run(main, database.Migrations.steps, scene) }

// ## Accounts

fn with_token(name: Str, token: Str) -> TestClient {
  as_user(name).with_header("authorization", "Bearer {token}")
}

fn admin() -> TestClient { with_token("admin", admin_token) }

test "only a real token signs anyone in" {
  with_server(() => {
    expect admin().get("/me").body == `{"id":1,"name":"admin","role":"admin"}`
    expect anonymous().get("/me").status() == 401
    expect with_token("eve", "a guess at the admin's token").get("/me").status() == 401
  })
}

fn sign_up(name: Str) -> TestClient {
  reply = anonymous().post("/applicants", json.object().put("name", name).finish())
  with_token(name, reply.text_at("token"))
}

fn add_account(name: Str, role: Str) -> TestClient {
  reply = admin().post("/accounts", json.object().put("name", name).put("role", role).finish())
  with_token(name, reply.text_at("token"))
}

fn id_of(client: TestClient) -> Int { client.get("/me").int_at("id") }

test "whoever signs up is an applicant, and can't ask for more" {
  with_server(() => {
    expect sign_up("ann").get("/me").body == `{"id":2,"name":"ann","role":"applicant"}`
    expect anonymous().post("/applicants", `{"name":"eve","role":"admin"}`).status() == 400
    expect anonymous().post("/applicants", `{"name":" "}`).status() == 400
  })
}

test "only an admin manages accounts" {
  with_server(() => {
    for role in ["applicant", "manager", "recruiter"] {
      eve = add_account("eve", role)
      expect eve.get("/me").text_at("role") == role
      expect eve.get("/accounts").status() == 403
      expect eve.post("/accounts", `{"name":"eve","role":"admin"}`).status() == 403
      expect eve.post("/accounts/1/token", "").status() == 403
    }

    expect admin().get("/accounts").int_at("items.size") == 4
  })
}

test "a new token ends the last one" {
  with_server(() => {
    ann = sign_up("ann")
    token = admin().post("/accounts/{id_of(ann)}/token", "").text_at("token")
    expect ann.get("/me").status() == 401
    expect with_token("ann", token).get("/me").text_at("name") == "ann"
    expect admin().post("/accounts/99/token", "").status() == 404
  })
}

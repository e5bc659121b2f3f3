// Signing up, signing in, and replacing tokens.
import json
import sql
import server/scenarios { anonymous, becomes_true, checkpoint, kill, start, wait }
import server/test_db
import ../access { Role }
import ../main
import ./clients { add_account, admin, id_of, sign_up, with_token }
import ./server { admin_token, with_rows_from, with_server }

with scenarios

test "only a real token signs anyone in" {
  with_server(() => {
    expect admin().get("/me").body == `{"id":1,"name":"admin","role":"admin"}`
    expect anonymous().get("/me").status() == 401
    expect with_token("eve", "a guess at the admin's token").get("/me").status() == 401
  })
}

test "whoever signs up is an applicant, and can't ask for more" {
  with_server(() => {
    expect sign_up("ann").get("/me").body == `{"id":2,"name":"ann","role":"applicant"}`
    expect anonymous().post("/applicants", `{"name":"eve","role":"admin"}`).status() == 400
    expect anonymous().post("/applicants", `{"name":" "}`).status() == 400
  })
}

test "only an admin manages accounts" {
  with_server(() => {
    for role in ["applicant", "manager", "recruiter"] {
      eve = add_account("eve", role)
      expect eve.get("/me").text_at("role") == role
      expect eve.get("/accounts").status() == 403
      expect eve.post("/accounts", `{"name":"eve","role":"admin"}`).status() == 403
      expect eve.post("/accounts/1/token", "").status() == 403
    }

    expect admin().get("/accounts").int_at("items.size") == 4
  })
}

test "a new token ends the last one" {
  with_server(() => {
    ann = sign_up("ann")
    token = admin().post("/accounts/{id_of(ann)}/token", "").text_at("token")
    expect ann.get("/me").status() == 401
    expect with_token("ann", token).get("/me").text_at("name") == "ann"
    expect admin().post("/accounts/99/token", "").status() == 404
  })
}

test "any account's token can be replaced, and no other account's ends with it" {
  role = each("applicant", "manager", "recruiter", "admin")
  with_server(() => {
    clients = ["ann", "bo", "cy"].map(name => add_account(name, role))
    token = admin().post("/accounts/{id_of(clients[1])}/token", "").text_at("token")
    expect clients.map(client => client.get("/me").status()) == [200, 401, 200]
    expect with_token("bo", token).get("/me").text_at("role") == role
  })
}

test "the first admin isn't told that their token was replaced while it still works" {
  with_server(() => {
    reply = admin().post("/accounts/1/token", "")
    expect admin().get("/me").status() == 200
    expect reply.status() == 409 and reply.contains("ADMIN_TOKEN")
  })
}

test "a token that an earlier build issued for the first admin stops working, and no other does" {
  rows: [Sql] = [
    "update account set token_hash = sha256('the token for account 1')",
    """
      insert into account (name, role, token_hash)
      values ('ada', 'admin', sha256('the token for account 2'))
      """,
  ]

  with_rows_from(:with_a_stored_admin_token, rows, () => {
    expect signed_in_as(["the token for account 1", "the token for account 2"]) == [2]
  })
}

// The accounts that these tokens sign in as, once for each token that works.
fn signed_in_as(tokens: [Text]) -> List<Int> {
  replies = tokens.map(token => with_token("someone", token).get("/me"))
  replies.filter(reply => reply.status() == 200).map(reply => reply.int_at("id")).sorted()
}

test "every account has just one token that works, however tokens are replaced" {
  with_server(() => {
    var tokens: List<Text> = [admin_token]
    for role in Role.all {
      body = json.object().put("name", "ann").put("role", role.name).finish()
      tokens.push(admin().post("/accounts", body).text_at("token"))
    }

    listed = admin().get("/accounts")
    ids = List.filled_by(listed.int_at("items.size"), at => listed.int_at("items.{at}.id"))
    for id in ids + ids {
      reply = admin().post("/accounts/{id}/token", "")
      if reply.status() == 201 { tokens.push(reply.text_at("token")) }
      expect signed_in_as(tokens) == ids
    }

    kill()
    tokens.push("another token for the admin")
    start(["ADMIN_TOKEN=another token for the admin"])
    expect signed_in_as(tokens) == ids
    expect admin().get("/me").status() == 401
  })
}

test "the server only starts with an ADMIN_TOKEN of at least 16 bytes" {
  too_short: List<Text> = each([], ["ADMIN_TOKEN="], ["ADMIN_TOKEN=just 15 bytes.."])
  test_db.run(main.main, [], autostart: false, () => {
    since = checkpoint()
    start(too_short)
    wait(1s)
    expect since.exit_codes() == [2] and since.was_logged("ADMIN_TOKEN")

    start(["ADMIN_TOKEN=exactly 16 bytes"])
    expect becomes_true(1m, () => anonymous().get("/healthz").end is :status(_))
    expect signed_in_as(["exactly 16 bytes"]) == [1]
  })
}

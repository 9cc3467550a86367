// Adding accounts, and replacing and revoking their tokens.
import json
import sql
import server/scenarios { anonymous }
import server/test_db
import /src/access { Role }
import /src/main { admin_token, with_older_database, with_server }
import ./helpers { admin, database_refuses, hire, ids, with_token }

with main

test "only an admin adds accounts" {
  with_server(() => {
    body = `{"name": "eve", "role": "supervisor"}`
    expect anonymous().post("/accounts", body).status() == 401
    for role in [Role.agent, Role.handler, Role.supervisor] {
      expect hire("ann", role).post("/accounts", body).status() == 403
    }

    expect hire("bo", :admin).post("/accounts", body).status() == 201
  })
}

test "a repeated request adds one account, and only the first reply has its token" {
  with_server(() => {
    retrying = admin().with_header("idempotency-key", "k")
    body = `{"name": "ali", "role": "agent"}`
    (first, second) = (retrying.post("/accounts", body), retrying.post("/accounts", body))
    token = first.text_at("token")
    expect first.status() == 201 and second.status() == 409
    expect not second.contains(token) and not second.body.contains(`"token":`)

    listed = admin().get("/accounts")
    expect ids(listed) == [1, first.int_at("id")] and listed.text_at("items.1.name") == "ali"
    expect with_token("ali", token).get("/reports").status() == 200
  })
}

test "a token stops working once it's replaced or revoked" {
  with_server(() => {
    agent = hire("ali", :agent)
    expect agent.post("/accounts/2/token", "").status() == 403
    renewed = with_token("ali", admin().post("/accounts/2/token", "").text_at("token"))
    expect agent.get("/reports").status() == 401 and renewed.get("/reports").status() == 200

    expect admin().delete("/accounts/2/token").status() == 204
    expect renewed.get("/reports").status() == 401
    expect admin().get("/accounts").json_at("items.1")
      == `{"id":2,"name":"ali","role":"agent","has_token":false}`
    expect admin().delete("/accounts/99/token").status() == 404
  })
}

test "the first admin's token can't be revoked or replaced by a route, since it's a setting" {
  with_server(() => {
    for client in [admin(), hire("bo", :admin)] {
      for reply in [client.delete("/accounts/1/token"), client.post("/accounts/1/token", "")] {
        expect reply.status() == 409 and reply.contains("ADMIN_TOKEN")
      }
    }

    expect admin().get("/accounts").json_at("items.0.has_token") == "true"
  })
}

test "a token that an older build stored for the first admin is removed, and can't come back" {
  stored: Sql = "update account set token_hash = sha256('leaked') where id = 1"
  with_older_database(before: "first_admin_has_no_stored_token", inserts: [stored], () => {
    expect test_db.rows("select count(token_hash) from account") == [[some("0")]]
    expect database_refuses(stored)
  })
}

// Account 1 is the first admin's, and the rest are one of each role.
type AccountId = Int where 1 <= it <= 5
type TokenStep = replace(AccountId) | revoke(AccountId)
type TokenSteps = List<TokenStep> where it.size <= 4

test "a token works just until a reply says that it was replaced or revoked" (steps: TokenSteps) {
  with_server(() => {
    var issued: List<(Int, Text)> = [(1, admin_token)]
    for role in Role.all {
      added = admin().post("/accounts", json.object().put("name", "ann").put("role", role).finish())
      issued.push((added.int_at("id"), added.text_at("token")))
    }

    var current = Map.of_pairs(issued)
    operator = hire("bo", :admin)
    for step in steps {
      match step {
        :replace(id) => {
          reply = operator.post("/accounts/{id}/token", "")
          if reply.status() == 201 {
            issued.push((id, reply.text_at("token")))
            current[id] = reply.text_at("token")
          }
        }
        :revoke(id) => if operator.delete("/accounts/{id}/token").status() == 204 {
          _ = current.swap_remove(id)
        }
      }
    }

    listed = operator.get("/accounts")
    for (id, token) in issued {
      works = with_token("ann", token).get("/accounts").status() != 401
      expect (id, works) == (id, current.get(id) == token)
      expect listed.json_at("items.{id - 1}.has_token") == "{current.has(id)}"
    }
  })
}

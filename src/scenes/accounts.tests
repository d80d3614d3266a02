// Accounts and their tokens.
import server/db { Schema }
import server/scenarios { TestClient, anonymous }
import server/test_db
import /src/access { Role }
import /src/database
import /src/main { with_server }
import ./calls { Account, add_account, planner, with_token }

with main

test "a planner adds an account, which needs a name and a role" {
  with_server(() => {
    barn = `{"name":"The Barn","role":"vendor"}`
    expect anonymous().post("/accounts", barn).status() == 401
    expect with_token("stranger", "a guess").post("/accounts", barn).status() == 401
    expect planner().post("/accounts", barn).int_at("id") == 2
    expect planner().post("/accounts", `{"name":" ","role":"vendor"}`).status() == 400
    expect planner().post("/accounts", `{"name":"Ann","role":"guest"}`).status() == 400
  })
}

test "only a planner hands out tokens, and a new token ends the last one" {
  with_server(() => {
    ann = add_account("Ann", each("couple", "vendor"))
    expect ann.client.get("/vendors").status() == 200
    expect ann.client.post("/accounts", `{"name":"Me","role":"planner"}`).status() == 403
    expect ann.client.post("/accounts/{ann.id}/token", "").status() == 403
    expect planner().post("/accounts/99/token", "").status() == 404
    expect add_account("Pat", "planner").client.post("/accounts/{ann.id}/token", "").status() == 201
    expect ann.client.get("/vendors").status() == 401
  })
}

test "the first planner isn't told that their token was replaced, since it's a setting" {
  with_server(() => {
    refusal = planner().post("/accounts/1/token", "")
    expect refusal.status() == 409 and refusal.text_at("code") == "token_is_a_setting"
  })
}

test "each account has one token that works, which is the last that it was given" {
  with_server(() => {
    accounts = [Account { id: 1, client: planner() }][..]
      + Role.all.map(role => add_account(role.name, role.name))
    for account in accounts {
      var tokens: List<TestClient> = [account.client]
      for _ in 0..2 {
        reply = planner().post("/accounts/{account.id}/token", "")
        if reply.status() == 201 { tokens.push(with_token("new", reply.text_at("token"))) }
      }

      expect tokens.map(client => client.get("/needs").status())
        == List.filled(tokens.size - 1, 401) + [200]
    }
  })
}

test "a token that an older build stored for the first planner stops working" {
  test_db.run(
    main.main,
    database.Migrations.steps[..7],
    inserts: ["update account set token_hash = sha256('a stored token') where id = 1"],
    () => {
      expect with_token("old", "a stored token").get("/needs").status() == 401
      expect test_db.rows("select id from account where token_hash is not null").is_empty()
      expect planner().get("/needs").status() == 200
    },
  )
}

test "every account may list the vendors, and only a planner the rest" {
  with_server(() => {
    (barn, _) = (add_account("The Barn", "vendor"), add_account("Ann", "couple"))
    expect barn.client.get("/vendors").json_at("items") == `[{"id":2,"name":"The Barn"}]`
    expect barn.client.get("/accounts").status() == 403
    expect planner().get("/accounts").json_at("items.2") == `{"id":3,"name":"Ann","role":"couple"}`
  })
}

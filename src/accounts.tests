// Who may manage accounts, and when a token works.
import server/scenarios { TestClient, anonymous }
import ./access { Job }
import ./staging { admin, hire, with_server, with_token }

with staging

test "only the admin manages accounts" {
  with_server(() => {
    ann = hire(each(Job.buyer, Job.wardrobe))
    expect admin().get("/accounts").text_at("items.1.name") == "ann"
    expect anonymous().get("/accounts").status() == 401
    expect ann.get("/accounts").status() == 403
    expect ann.post("/accounts", `{"name":"bo","job":"admin"}`).status() == 403
    expect ann.post("/accounts/1/token", "").status() == 403
    expect ann.delete("/accounts/1/token").status() == 403
  })
}

test "a token stops working once it's replaced or revoked" {
  with_server(() => {
    (ann, bo) = (hire(:admin, "ann"), hire(:admin, "bo"))
    expect ann.get("/accounts").status() == 200 and bo.get("/accounts").status() == 200
    expect admin().post("/accounts/2/token", "").status() == 201
    expect admin().delete("/accounts/3/token").status() == 204
    expect ann.get("/accounts").status() == 401 and bo.get("/accounts").status() == 401
  })
}

test "the token that's a setting can't be replaced or revoked by a request" {
  with_server(() => {
    expect admin().delete("/accounts/1/token").status() == 409
    expect admin().post("/accounts/1/token", "").status() == 409
    expect admin().get("/accounts").status() == 200
  })
}

type AccountId = Int where 1 <= it <= 3
data TokenChange { account: AccountId, is_revoked: Bool }
data Token { account: AccountId, client: TestClient, has_ended: Bool = false }

test "a token works until a change to it is acknowledged, and never after" (
  changes: [TokenChange; 4],
) {
  with_server(() => {
    first = [admin(), hire(:wardrobe), hire(:buyer, "bo")]
    var tokens = List.filled_by(3, at => Token { account: at + 1, client: first[at] })
    boss = hire(:admin, "cy")
    for TokenChange { account, is_revoked } in changes {
      path = "/accounts/{account}/token"
      reply = if is_revoked { boss.delete(path) } else { boss.post(path, "") }
      for edit token in tokens {
        if token.account == account and reply.status() < 300 { token.has_ended = true }
      }

      if reply.status() == 201 {
        tokens.push(Token { account, client: with_token("new", reply.text_at("token")) })
      }

      for token in tokens {
        expect token.client.get("/productions").status() == if token.has_ended { 401 } else { 200 }
      }
    }
  })
}

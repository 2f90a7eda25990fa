import keys
import tasks
import server/scenarios { Reply, TestClient, anonymous, wait }
import ./scenes { add_admin, add_analyst, add_manager, admin, with_server }

with scenarios
with Keys, keys.KeyChecks = scenes.fake_keys()

test "only an admin hands out tokens, and a new token ends the last one" {
  with_server(() => {
    ann = add_analyst("ann")
    expect ann.get("/regions").int_at("items.size") == 0
    expect anonymous().get("/regions").status() == 401
    expect ann.post("/accounts/2/token", "").status() == 403
    expect admin().post("/accounts/2/token", "").status() == 201
    expect ann.get("/regions").status() == 401
  })
}

test "a manager needs a region that exists, and nobody else has one" {
  with_server(() => {
    _ = admin().post("/regions", `[{"code":"n","name":"North"}]`)
    expect admin().post("/accounts", `{"name":"mo","role":"manager"}`).status() == 400
    expect admin().post("/accounts", `{"name":"mo","role":"manager","region":"s"}`).status() == 400
    expect admin().post("/accounts", `{"name":"al","role":"analyst","region":"n"}`).status() == 400
    _ = add_manager("mo", "n")
    expect admin().get("/accounts").json_at("items.1")
      == `{"id":2,"name":"mo","role":"manager","region":"n"}`
    expect admin().delete("/regions/n").status() == 409
  })
}

test "a deleted account can't sign in, and the first admin stays" {
  with_server(() => {
    ann = add_analyst("ann")
    expect admin().delete("/accounts/2").status() == 204
    expect ann.get("/regions").status() == 401
    expect admin().delete("/accounts/1").status() == 409
  })
}

// The client signs in, `meanwhile` runs, and only then does the rest of the body arrive. If that
// took over 3 s, the library would sign them in again.
fn send_slowly(client: TestClient, method: Str, path: Str, body: Str, meanwhile: fn()) -> Reply {
  replies = tasks.map_index(2, at => {
    if at == 0 {
      return some(client.with_slow_body(2s).call(method, path, body))
    }

    wait(1s)
    meanwhile()
    none
  })

  replies[0] else panic("the first task sends the request")
}

test "a file that's still arriving when its analyst is deleted isn't saved" {
  with_server(() => {
    reply = send_slowly(add_analyst("ann"), "POST", "/regions", `[{"code":"n","name":"N"}]`, () => {
      expect admin().delete("/accounts/2").status() == 204
    })

    expect reply.status() == 401
    expect admin().get("/regions").int_at("items.size") == 0
  })
}

test "a stolen token that has been replaced can't fetch the next one" {
  with_server(() => {
    reply = send_slowly(add_admin("al"), "POST", "/accounts/2/token", `{          }`, () => {
      expect admin().post("/accounts/2/token", "").status() == 201
    })

    expect reply.status() == 401
  })
}

// This finds each route by itself, including any that are added later.
test "no route answers a caller who lost access while their body was arriving" {
  is_deleted = each(true, false)
  with_server(() => {
    routes = scenarios.served_routes().filter(((_, pattern)) => pattern != "/healthz")
    expect routes.size > 20
    var answered = List<Text>()
    for at, (method, pattern) in routes {
      (al, account) = (add_admin("al"), "/accounts/{at + 2}")
      path = scenarios.fill_in_path(pattern, ["1"])[0]
      reply = send_slowly(al, method, path, "[          ]", () => {
        ended = if is_deleted {
          admin().delete(account)
        } else {
          admin().post("{account}/token", "")
        }

        expect ended.status() is 201 | 204
      })

      if reply.status() != 401 { answered.push("{method} {pattern} {reply.status()}") }
    }

    expect answered == []
  })
}

test "an admin can't get a token for the first admin's account, which would outlast their own" {
  with_server(() => {
    expect add_admin("al").post("/accounts/1/token", "").status() == 409
  })
}

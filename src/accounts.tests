import keys { KeyChecks }
import tasks
import server/scenarios
import server/test_db
import ./scene { add_person, refusal, warden, with_depot, with_server, with_token }

with scenarios
with Keys, KeyChecks = scene.test_keys()

test "a new account has no token until one is asked for, and a list shows none" {
  with_server(() => {
    added = warden().post("/accounts", `{"name":"Pat","role":"packer"}`)
    expect added.status() == 201 and added.body == `{"id":2}`
    expect warden().get("/accounts").json_at("items")
      == `[{"id":1,"name":"admin","role":"warden"},{"id":2,"name":"Pat","role":"packer"}]`

    pat = with_token("Pat", scene.act("/accounts/2/token").text_at("token"))
    expect pat.get("/rooms").status() == 200 and pat.get("/accounts").status() == 403
    expect warden().post("/accounts/9/token", "").status() == 404
  })
}

test "the admin's token is a setting, so a warden is told that it can't be replaced" {
  with_server(() => { expect refusal("/accounts/1/token") == "token_is_a_setting" })
}

test "whoever's token is replaced, the old one stops working and the others don't" {
  with_server(() => {
    people = [warden()] + ["packer", "inspector", "warden"].map(role => add_person(role, role))
    chosen = each(0..4)
    reply = people[3].post("/accounts/{chosen + 1}/token", "")
    expect reply.status() == if chosen == 0 { 409 } else { 201 }
    for i, person in people {
      is_ended = i == chosen and reply.status() == 201
      expect person.get("/rooms").status() == if is_ended { 401 } else { 200 }
    }
  })
}

test "an upgrade ends any token that was stored for the admin, and no other" {
  stored: List<Sql> = [
    "update account set token_hash = sha256('a second token for the admin')",
    "insert into account (name, role, token_hash) values ('ann', 'packer', sha256('the token for ann'))",
  ]

  scene.with_upgrade_from(:before_admin_token_rule, stored, () => {
    expect with_token("admin", "a second token for the admin").get("/rooms").status() == 401
    expect with_token("ann", "the token for ann").get("/rooms").status() == 200
    expect warden().get("/rooms").status() == 200
  })
}

// Sends `request` while the admin replaces account 2's token. Returns the token that the admin got.
fn replace_token_during(request: fn()) -> Text {
  replacer = each(0, 1)
  tokens = tasks.map_index(2, i => {
    if i == replacer { return scene.act("/accounts/2/token").text_at("token") }
    request()
    ""
  })

  tokens[replacer]
}

test "a stolen token can't take the account back while it's being replaced" {
  with_server(() => {
    thief = add_person("wendy", "warden")
    token = replace_token_during(() => {
      expect thief.post("/accounts/2/token", "").status() is 201 | 401
    })

    expect with_token("wendy", token).get("/rooms").status() == 200
  })
}

test "no role saves a change with a token after it has been replaced" {
  with_depot(depot => {
    lot = depot.receive(5, depot.lab)
    changes: List<(Text, Text, Text)> = [
      ("packer", "{lot.path}/move", scene.just("room_id", depot.shed)),
      ("inspector", "{lot.path}/checks", scene.clear),
      ("warden", "/accounts", `{"name":"A friend","role":"warden"}`),
    ]

    (role, path, body) = changes[each(0..3)]
    leaver = add_person("lee", role)
    _ = replace_token_during(() => {
      status = leaver.post(path, body).status()
      expect status is 200 | 201 | 401
      saved = test_db.rows("select id from event where done_by = 2")
      expect saved.is_empty() == (status == 401)
    })

    expect test_db.rows("select done_by from event order by id desc limit 1")[0][0] == "1"
  })
}

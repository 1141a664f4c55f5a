import tasks
import server/scenarios { anonymous }
import ./helpers { accept, hire, logged_in, with_server }
import ./main

with scenarios

test "an officer can invite another, and neither can shut themselves out" {
  with_server(() => {
    carol = logged_in("carol")
    invitation = carol.post("/officers", `{"login":"dev"}`)
    expect accept("dev", invitation).status() == 204
    expect accept("dev", invitation).status() == 403

    dev = logged_in("dev")
    carol_id = dev.get("/accounts").text_at("items.0.id")
    expect carol.post("/accounts/{carol_id}/disable", "").text_at("error") == "own_account"
    expect dev.post("/accounts/{carol_id}/disable", "").status() == 204
    expect carol.get("/accounts").status() == 401
  })
}

test "a reset ends her sessions, and gives the same account a new code" {
  with_server(() => {
    carol = logged_in("carol")
    ann = hire(carol, "ann")
    invitation = carol.post("/accounts/{ann.id}/reset", "")
    expect ann.client.post("/logout", "").status() == 401
    expect accept("ann", invitation).status() == 204
    expect logged_in("ann").post("/logout", "").status() == 204
    expect carol.get("/accounts").int_at("items.size") == 2
  })
}

test "a disabled analyst is inactive until she's enabled" {
  with_server(() => {
    carol = logged_in("carol")
    ann = hire(carol, "ann")
    expect carol.post("/accounts/{ann.id}/disable", "").status() == 204
    expect carol.get("/analysts").json_at("items.0.is_active") == "false"
    expect carol.put("/analysts/{ann.id}", `{"name":"Ann Lee","team":"energy"}`).status() == 200
    expect carol.get("/analysts").json_at("items.0.is_active") == "false"
    expect carol.post("/accounts/{ann.id}/enable", "").status() == 204
    expect carol.get("/analysts").json_at("items.0.is_active") == "true"
  })
}

test "a disabled officer can't get back in with a code that he kept" {
  with_server(() => {
    carol = logged_in("carol")
    invitation = carol.post("/officers", `{"login":"dev"}`)
    _ = accept("dev", invitation)
    dev = logged_in("dev")
    (ann, bo) = (hire(carol, "ann"), hire(dev, "bo"))
    spare = dev.post("/officers", `{"login":"spare"}`)
    reset = dev.post("/accounts/{ann.id}/reset", "")

    expect carol.post("/accounts/{invitation.text_at("id")}/disable", "").status() == 204
    expect accept("spare", spare).status() == 403
    expect accept("ann", reset).status() == 403
    expect anonymous().post("/login", "name=spare&password=spare+password", :form).status() == 401

    // Bo had used his code, and Ann can be given another.
    expect bo.client.get("/me/restrictions").status() == 200
    expect accept("ann", carol.post("/accounts/{ann.id}/reset", "")).status() == 204

    // Enabling Dev doesn't bring his code back, and enabling him twice doesn't end a new one.
    enable = "/accounts/{invitation.text_at("id")}/enable"
    expect carol.post(enable, "").status() == 204 and accept("spare", spare).status() == 403
    later = logged_in("dev").post("/officers", `{"login":"eve"}`)
    expect carol.post(enable, "").status() == 204 and accept("eve", later).status() == 204
  })
}

test "if an officer invites someone as he's disabled, he's refused or the code is ended" {
  with_server(() => {
    carol = logged_in("carol")
    invitation = carol.post("/officers", `{"login":"dev"}`)
    _ = accept("dev", invitation)
    (dev, disable) = (logged_in("dev"), "/accounts/{invitation.text_at("id")}/disable")
    replies = simulate(only: [], () => tasks.map_index(2, i => {
      if i == 0 { dev.post("/officers", `{"login":"spare"}`) } else { carol.post(disable, "") }
    }))

    expect replies[1].status() == 204
    if replies[0].status() == 201 {
      expect accept("spare", replies[0]).status() == 403
    } else {
      expect carol.get("/accounts").int_at("items.size") == 2
    }
  })
}

const readme: [u8] = embed "../README.md"

test "run as README.md says behind a proxy, a stranger's guesses don't hold up her login" {
  text = readme.utf8() else panic("it's text")
  commands = text.lines().filter(line => line.starts_with("    ") and line.contains("tmp/main"))
  named = commands.join(" ").words().filter(word => word.starts_with("STET_"))
  settings = ["ADMIN_NAME=carol", "ADMIN_PASSWORD=carol password"] + named
  scenarios.run(main.main, settings: settings, () => {
    _ = hire(logged_in("carol"), "ann")
    stranger = anonymous().with_header("x-forwarded-for", "203.0.113.9")
    for _ in 0..32 {
      expect stranger.post("/login", "name=ann&password=a+wrong+password", :form).status() >= 400
    }

    ann = anonymous().with_header("x-forwarded-for", "198.51.100.7")
    began = Clock.monotonic()
    expect ann.post("/login", "name=ann&password=ann+password", :form).status() == 200
    expect Clock.monotonic() - began < 1s
  })
}

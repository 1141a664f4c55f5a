import server/scenarios { anonymous, kill, start }
import ./helpers { logged_in, with_server }

with scenarios

test "a company's code is registered once, and stays taken after a crash" {
  with_server(() => {
    carol = logged_in("carol")
    acme = `{"code":"ACME","name":"Acme plc"}`
    expect anonymous().post("/companies", acme).status() == 401
    expect carol.post("/companies", acme).status() == 201

    kill()
    start([])
    expect carol.post("/companies", acme).text_at("error") == "taken"
  })
}

test "a company's code has one spelling" {
  with_server(() => {
    carol = logged_in("carol")
    for code in ["", "Acme", "ACME ", "A/B"] {
      expect carol.post("/companies", `{"name":"Acme","code":"` + code + `"}`).status() == 400
    }
  })
}

test "companies are listed a page at a time" {
  with_server(() => {
    carol = logged_in("carol")
    _ = carol.post("/companies", `{"code":"BOLT","name":"Bolt"}`)
    _ = carol.post("/companies", `{"code":"ACME","name":"Acme"}`)
    first = carol.get("/companies?limit=1")
    second = carol.get("/companies?limit=1&from={first.text_at("next")}")
    expect first.text_at("items.0.code") == "ACME" and second.text_at("items.0.code") == "BOLT"
    expect second.json_at("next") == "null"
  })
}

import server/scenarios { anonymous, kill, start }
import ./helpers { log_in, with_server }

with scenarios

test "a company's code is registered once, and stays taken after a crash" {
  with_server(() => {
    carol = log_in("carol")
    acme = `{"code":"ACME","name":"Acme plc"}`
    expect anonymous().post("/companies", acme).status() == 401
    expect carol.post("/companies", acme).status() == 201

    kill()
    start([])
    expect carol.post("/companies", acme).text_at("error") == "taken"
  })
}

test "a company's code has one spelling" {
  with_server(() => {
    carol = log_in("carol")
    for code in ["", "Acme", "ACME ", "A/B"] {
      expect carol.post("/companies", `{"name":"Acme","code":"` + code + `"}`).status() == 400
    }
  })
}

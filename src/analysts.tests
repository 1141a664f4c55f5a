import server/scenarios
import ./helpers { hire, logged_in, with_server }

with scenarios

test "only compliance staff see and change the analysts" {
  with_server(() => {
    carol = logged_in("carol")
    ann = hire(carol, "ann")
    move = `{"name":"Ann Lee","team":"energy"}`
    expect ann.client.get("/analysts").status() == 403
    expect ann.client.put("/analysts/{ann.id}", move).status() == 403

    expect carol.put("/analysts/{ann.id}", move).status() == 200
    expect carol.put("/analysts/nobody", move).status() == 404
    expect carol.get("/analysts").text_at("items.0.team") == "energy"
  })
}

test "a login that's invited but not yet used can't go to a second person" {
  with_server(() => {
    carol = logged_in("carol")
    ann = `{"login":"ann","name":"Ann","team":"tech"}`
    expect carol.post("/analysts", ann).status() == 201
    expect carol.post("/analysts", ann).text_at("error") == "taken"
    expect carol.post("/officers", `{"login":"Ann"}`).text_at("error") == "taken"
  })
}

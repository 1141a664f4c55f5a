import server/scenarios
import ./helpers { Desk, hire, logged_in, with_server }

with scenarios

test "only compliance staff see and change the analysts" {
  with_server(() => {
    carol = logged_in("carol")
    ann = hire(carol, "ann")
    move = `{"name":"Ann Lee","team":"energy"}`
    expect ann.client.get("/analysts").status() == 403
    expect ann.client.put("/analysts/{ann.id}", move).status() == 403

    expect carol.put("/analysts/{ann.id}", move).status() == 200
    expect carol.put("/analysts/nobody", move).status() == 404
    expect carol.get("/analysts").text_at("items.0.team") == "energy"
  })
}

test "a login that's invited but not yet used can't go to a second person" {
  with_server(() => {
    carol = logged_in("carol")
    ann = `{"login":"ann","name":"Ann","team":"tech"}`
    expect carol.post("/analysts", ann).status() == 201
    expect carol.post("/analysts", ann).text_at("error") == "taken"
    expect carol.post("/officers", `{"login":"Ann"}`).text_at("error") == "taken"
  })
}

test "a team that nobody is in is refused, after every other refusal" {
  with_server(() => {
    desk = Desk()
    _ = hire(desk.client, "ann", "industrials")
    cy = hire(desk.client, "cy", "industrials")
    (deal, dropped) = (desk.open_deal(), desk.open_deal())
    _ = desk.add_fact(deal, ["ACME"], "2030-03-01")
    desk.abandon(dropped)
    (availability, suggestions) = ("/availability?company=ACME", "/deals/{deal}/suggestions?")
    for (path, status, code) in [
      (availability, 400, "unknown_team"),
      (suggestions, 400, "unknown_team"),
      ("/availability?company=ACMEE", 400, "unknown_company"),
      ("{suggestions}fact=nothing", 400, "unknown_fact"),
      ("/deals/{dropped}/suggestions?", 409, "abandoned"),
      ("/deals/nothing/suggestions?", 404, "not_found"),
    ] {
      refused = desk.client.get("{path}&team=industrial")
      expect refused.status() == status and refused.text_at("error") == code
    }

    expect desk.client.put("/analysts/{cy.id}", `{"name":"Cy","team":"tech"}`).status() == 200
    expect desk.client.post("/accounts/{cy.id}/disable", "").status() == 204
    for (path, list) in [(availability, "items"), (suggestions, "suggestions")] {
      shown = desk.client.get("{path}&team=tech")
      expect shown.status() == 200 and shown.json_at(list) == "[]"
      expect desk.client.get("{path}&team=").int_at("{list}.size") == 1
    }

    expect desk.client.put("/analysts/{cy.id}", `{"name":"Cy","team":"energy"}`).status() == 200
    expect desk.client.get("{availability}&team=tech").text_at("error") == "unknown_team"
  })
}

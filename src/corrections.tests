import server/scenarios
import ./helpers { Desk, hire, with_server }

with scenarios

test "a correction releases one analyst from one briefing, and leaves the briefing as it was" {
  with_server(() => {
    desk = Desk()
    (ann, bo) = (hire(desk.client, "ann"), hire(desk.client, "bo"))
    deal = desk.open_deal()
    (bid, loan) = (desk.add_fact(deal, ["ACME"]), desk.add_fact(deal, ["BOLT"]))
    first = desk.brief(deal, [ann.id, bo.id], [bid, loan])
    second = desk.brief(deal, [ann.id], [loan])

    expect desk.strike(first, ann.id, [bid, loan]).status() == 204
    expect ann.restricted_on() == ["BOLT"] and bo.restricted_on() == ["ACME", "BOLT"]

    briefings = desk.client.get("/deals/{deal}/briefings")
    expect briefings.int_at("items.0.analysts.size") == 2
    expect briefings.int_at("items.0.corrections") == 2
    expect desk.client.get("/briefings/{first}/corrections").text_at("items.1.analyst") == ann.id

    expect desk.strike(first, ann.id, [bid]).text_at("error") == "already_corrected"
    expect desk.strike(second, bo.id, [loan]).text_at("error") == "not_in_record"
    expect desk.strike(second, ann.id, [loan, bid]).text_at("error") == "not_in_record"
    expect ann.restricted_on() == ["BOLT"]
  })
}

test "a fact that was announced by mistake restricts her again" {
  with_server(() => {
    desk = Desk()
    ann = hire(desk.client, "ann")
    deal = desk.open_deal()
    (bid, loan) = (desk.add_fact(deal, ["ACME"]), desk.add_fact(deal, ["BOLT"]))
    _ = desk.brief(deal, [ann.id], [bid, loan])
    (partial, mistaken) = (desk.announce([bid]), desk.announce([bid, loan]))

    expect desk.withdraw(mistaken, [bid, loan]).status() == 204
    expect ann.restricted_on() == ["BOLT"]
    expect desk.client.get("/facts/{loan}/clearances").int_at("items.0.corrections") == 2
    expect desk.client.get("/clearances/{mistaken}/corrections").text_at("items.1.fact") == loan

    expect desk.withdraw(mistaken, [loan]).text_at("error") == "already_corrected"
    expect desk.withdraw(partial, [loan]).text_at("error") == "not_in_record"
  })
}

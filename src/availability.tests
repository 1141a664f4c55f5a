import server/scenarios
import ./helpers { column, dated_block, Desk, Heron, hire, with_server }

with scenarios

// Each analyst's name, and the JSON of her block.
fn Desk.available(self, query: Str) -> List<(Text, Text)> {
  page = @client.get("/availability?{query}")
  names = column(page, "items", "name")
  List.filled_by(names.size, i => (names[i], page.json_at("items.{i}.block")))
}

test "each active analyst is listed with the block that an assignment would have" {
  with_server(() => {
    Heron { desk, ann, bob, cy, deal, f1, f2 } = Heron()
    _ = (desk.brief(deal, [ann.id], [f1]), desk.brief(deal, [bob.id], [f2]))
    expect desk.available("company=ACME")
      == [("ann", dated_block(["ACME"], "2030-03-01")), ("bob", "null"), ("cy", "null")]
    expect desk.available("company=BOLT&company=ACME&free=false") == [
      ("ann", dated_block(["ACME", "BOLT"], "2030-03-01")),
      ("bob", dated_block(["BOLT"], "2030-06-01")),
    ]

    expect desk.available("company=BOLT&company=ACME&free=true") == [("cy", "null")]
    _ = desk.client.post("/accounts/{cy.id}/disable", "")
    expect desk.available("company=BOLT&company=ACME&free=true") == []

    _ = hire(desk.client, "di", "energy")
    expect desk.available("company=ACME&team=energy") == [("di", "null")]
    expect ann.client.get("/availability?company=ACME").status() == 403
  })
}

test "availability is for 1 to 20 companies, which are all registered" {
  with_server(() => {
    desk = Desk()
    unknown = desk.client.get("/availability?company=ACME&company=ACMEE")
    expect unknown.status() == 400 and unknown.text_at("error") == "unknown_company"
    most = "company=ACME&".repeat(20)
    expect desk.client.get("/availability?{most}free=").status() == 200
    for query in ["", "company=", "company=acme", "{most}company=BOLT", "company=ACME&free=maybe"] {
      expect desk.client.get("/availability?{query}").status() == 400
    }
  })
}

// Each scene runs twice, with one secret and without it. Everything that Bo or a stranger is sent
// has to be the same in both, byte for byte.
import json
import server/scenarios { anonymous, Reply }
import server/two_worlds
import ./helpers { briefing_json, Desk, hire, Person, with_server }

with scenarios

// Bo and Ann are both on Heron, and know `shared`. Only Ann knows Heron's `price`, which is still
// confidential, and its `loan`, which is public. Bo has nothing to do with Otter, though its `bid`
// is about a company that he's restricted on. One of his two assignments is suspended.
data Scene {
  desk: Desk,
  ann: Person,
  bo: Person,
  cy: Person,
  heron: Text,
  otter: Text,
  shared: Text,
  price: Text,
  loan: Text,
  bid: Text,
  joint_briefing: Text,
  announcement: Text,
  price_memo: Text,
  anns_work: Text,
}

fn set_up() -> Scene {
  desk = Desk()
  (ann, bo, cy) = (hire(desk.client, "ann"), hire(desk.client, "bo"), hire(desk.client, "cy"))
  (heron, otter) = (desk.open_deal(), desk.open_deal())
  shared = desk.add_fact(heron, ["ACME"], "2027-04-01")
  (price, loan) = (desk.add_fact(heron, ["ACME", "BOLT"]), desk.add_fact(heron, ["ACME"]))
  bid = desk.add_fact(otter, ["ACME", "CORE"], "2027-06-01")
  _ = (desk.assign(bo.id, ["ACME", "BOLT"]), desk.assign(bo.id, ["BOLT", "CORE"]))
  anns_work = desk.assign(ann.id, ["ACME", "CORE"])
  joint_briefing = desk.brief(heron, [ann.id, bo.id], [shared])
  _ = desk.brief(heron, [ann.id], [price, loan])
  for person in [ann, bo] { expect desk.join(heron, person.id).status() == 204 }
  announcement = desk.announce([loan])
  price_memo = desk.add_document(heron, [shared, price])
  _ = desk.add_document(heron, [shared])
  Scene {
    desk,
    ann,
    bo,
    cy,
    heron,
    otter,
    shared,
    price,
    loan,
    bid,
    joint_briefing,
    announcement,
    price_memo,
    anns_work,
  }
}

// A scene takes a long time, so each has several steps, none of which undoes another.
type Secret = deals | facts | clearances | corrections | documents | recalls | assignments

fn Scene.make(self, secret: Secret) -> Reply {
  match secret {
    :deals => {
      _ = @desk.open_deal()
      _ = @desk.brief(@otter, [@ann.id], [@bid])
      expect @desk.join(@otter, @ann.id).status() == 204
      expect @desk.leave(@heron, @ann.id).status() == 204
      @desk.abandon(@otter, "2027-09-01")
      @desk.issue(@heron, "2027-03-01")
    }
    :facts => {
      _ = @desk.client.put("/facts/{@price}/forecast", `{"expected_on":"2027-09-01"}`)
      @desk.client.post("/deals/{@heron}/facts", `{"summary":"A sale","companies":["ACME"]}`)
    }
    :clearances => {
      _ = @desk.declare_stale([@bid])
      body = json.object().put("source", "RNS").put("facts", [@price])
      @desk.client.post("/announcements", body.finish())
    }
    :corrections => {
      expect @desk.withdraw(@announcement, [@loan]).status() == 204
      @desk.strike(@joint_briefing, @ann.id, [@shared])
    }
    :documents => {
      expect @ann.open(@price_memo).status() == 200
      _ = @desk.add_document(@otter, [@bid])
      body = json.object().put("title", "Price").put("facts", [@price]).put("contents", "430p")
      @desk.client.post("/deals/{@heron}/documents", body.finish())
    }
    // Bo could have opened this one, but now it has to be as if it had never been filed.
    :recalls => @desk.recall(@desk.add_document(@heron, [@shared]))
    :assignments => {
      expect @desk.end(@desk.assign(@ann.id, ["CORE"])).status() == 200
      _ = @desk.hand_over(@desk.assign(@ann.id, ["CORE"]), @cy.id)
      @desk.try_assign(@ann.id, ["CORE"])
    }
  }
}

test "an analyst can't tell what was recorded about others" {
  set_time_limit(5m)
  secret = each(Secret.all)
  two_worlds.run(with_server, worlds => {
    scene = set_up()
    Scene { desk, ann, bo, .. } = scene
    outsiders = [bo.client, anonymous()]
    made = worlds.secretly(owner: desk.client, outsiders, () => scene.make(secret))
    expect made.status() < 300

    // The ids that he's shown of later records mustn't count the hidden ones.
    later_deal = desk.open_deal()
    later_fact = desk.add_fact(later_deal, ["BOLT"])
    _ = desk.brief(later_deal, [bo.id], [later_fact])
    _ = desk.join(later_deal, bo.id)
    expect bo.open(desk.add_document(later_deal, [later_fact])).status() == 200

    _ = desk.assign(bo.id, ["CORE"])
    first_work = bo.client.get("/me/assignments?limit=2")
    _ = bo.client.get("/me/assignments?limit=2&from={first_work.text_at("next")}")

    first_page = bo.client.get("/me/documents?limit=1")
    _ = bo.client.get("/me/documents?limit=1&from={first_page.text_at("next")}")
    _ = bo.open(if secret is :documents | :recalls { made.text_at("id") } else { scene.price_memo })
    for outsider in outsiders {
      _ = Desk { client: outsider }.strike(scene.joint_briefing, ann.id, [scene.shared])
      _ = Desk { client: outsider }.try_hand_over(scene.anns_work, bo.id)
    }
  })
}

test "he can't tell work that was handed over from work that he was given afresh" {
  set_time_limit(5m)
  two_worlds.run(with_server, worlds => {
    desk = Desk()
    (ann, bo) = (hire(desk.client, "ann"), hire(desk.client, "bo"))
    deal = desk.open_deal()
    bid = desk.add_fact(deal, ["ACME"])
    work = desk.assign(ann.id, ["ACME"])
    briefing = desk.brief(deal, [ann.id], [bid])
    outsiders = [bo.client, anonymous()]
    made = worlds.secretly_either(
      owner: desk.client,
      outsiders,
      first: () => desk.try_hand_over(work, bo.id, "Briefed on Heron"),
      second: () => desk.try_assign(bo.id, ["ACME"]),
    )

    expect made.status() == 201
    for outsider in outsiders {
      _ = Desk { client: outsider }.strike(briefing, ann.id, [bid])
      _ = Desk { client: outsider }.try_hand_over(work, bo.id)
      _ = Desk { client: outsider }.end(work)
    }
  })
}

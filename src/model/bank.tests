// The model's small bank, set up on the server.
import /src/helpers { Desk, hire, Person }
import ./plain { Paper, Project, Secret, Who }

// The server's ids, in the order of the model's cases.
pub data Bank {
  desk: Desk,
  people: List<Person>,
  deals: List<Text>,
  facts: List<Text>,
  documents: List<Text>,
}

pub fn open_bank() -> Bank {
  desk = Desk()
  people = Who.all.map(who => hire(desk.client, who.name, who.team.name))
  deals = Project.all.map(_ => desk.open_deal())
  facts = Secret.all.map(it => desk.add_fact(deals[Int(it.project)], [it.first, it.second]))
  documents = Paper.all.map(paper => {
    desk.add_document(deals[Int(paper.first.project)], paper.secrets().map(it => facts[Int(it)]))
  })

  Bank { desk, people, deals, facts, documents }
}

pub fn Bank.ids(self, secrets: [Secret]) -> List<Text> { secrets.map(it => @facts[Int(it)]) }

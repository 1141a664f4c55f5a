// Runs generated histories of accounts on the server, and checks each code from an invitation or a
// reset against a plain model of when it should work.
import json
import server/scenarios { day, kill, Reply, start, wait }
import ./helpers { accept, logged_in, with_server }

with scenarios

// Each number picks one of the officers who can sign in, one of the other accounts, or a code.
type Action =
  | invite(by: u8, is_officer: Bool)
  | reset(by: u8, whom: u8)
  | disable_or_enable(by: u8, whom: u8)
  | use(u8)
  | four_days
  | crash

type Actions = List<Action> where it.size <= 16

data Account { id: Text, login: Text, is_officer: Bool, has_password: Bool, is_disabled: Bool }

// `by` and `owner` are positions among the accounts.
data Code { reply: Reply, by: Int, owner: Int, days_old: Int = 0, is_ended: Bool = false }

type Model { accounts: List<Account>, codes: List<Code> = [] }

fn Model.new() -> Model {
  id = logged_in("carol").get("/accounts").text_at("items.0.id")
  carol = Account { id, login: "carol", is_officer: true, has_password: true, is_disabled: false }
  Model { accounts: [carol] }
}

fn Model.pick(self, number: u8, fits: fn(Int, Account) -> Bool) -> Int? {
  found = List.filled_by(@accounts.size, i => i).filter(i => fits(i, @accounts[i]))
  found.get(Int(number) % max(found.size, 1))
}

fn Model.officer(self, number: u8) -> Int {
  @pick(number, (_, it) => it.is_officer and it.has_password and not it.is_disabled)
    else panic("an officer can always get in")
}

fn Model.post(self, by: Int, path: Str, body: Str = "") -> Reply {
  logged_in(@accounts[by].login).post(path, body)
}

fn Model.end_codes(edit self, is_over: fn(Code) -> Bool) {
  for edit code in @codes {
    if is_over(code) { code.is_ended = true }
  }
}

fn Model.use(edit self, which: Int) {
  Code { reply, owner, days_old, is_ended, .. } = @codes[which]
  works = not is_ended and days_old < 7
  expect accept(@accounts[owner].login, reply).status() == if works { 204 } else { 403 }
  if works { @accounts[owner].has_password = true }
  @codes[which].is_ended = true
}

fn Model.apply(edit self, action: Action) {
  match action {
    :invite(number, is_officer) => {
      (by, login) = (@officer(number), "person{@accounts.size}")
      body = json.object().put("login", login)
      reply = if is_officer {
        @post(by, "/officers", body.finish())
      } else {
        @post(by, "/analysts", body.put("name", login).put("team", "tech").finish())
      }

      id = reply.text_at("id")
      @codes.push(Code { reply, by, owner: @accounts.size })
      @accounts.push(Account { id, login, is_officer, has_password: false, is_disabled: false })
    }
    :reset(number, whom) => {
      by = @officer(number)
      owner = @pick(whom, (i, it) => i != by and not it.is_disabled) else return
      reply = @post(by, "/accounts/{@accounts[owner].id}/reset")
      @end_codes(code => code.owner == owner)
      @codes.push(Code { reply, by, owner })
      @accounts[owner].has_password = false
    }
    :disable_or_enable(number, whom) => {
      by = @officer(number)
      other = @pick(whom, (i, _) => i != by) else return
      Account { id, is_disabled, .. } = @accounts[other]
      verb = if is_disabled { "enable" } else { "disable" }
      expect @post(by, "/accounts/{id}/{verb}").status() == 204
      @accounts[other].is_disabled = not is_disabled

      // Whoever is shut out may still know each code that they were given, or made.
      if not is_disabled { @end_codes(code => code.owner == other or code.by == other) }
    }
    :use(number) => if not @codes.is_empty() { @use(Int(number) % @codes.size) }
    :four_days => {
      wait(day * 4)
      for edit code in @codes { code.days_old += 4 }
    }
    :crash => {
      kill()
      start([])
    }
  }
}

test "a code works once, within a week, unless it's replaced or either party is disabled" (
  actions: Actions,
) {
  set_time_limit(5m)
  with_server(() => {
    var model = Model()
    for which in 0..2 {
      model.apply(:invite(0, true))
      model.use(which)
    }

    for action in actions { model.apply(action) }
    for which in 0..model.codes.size { model.use(which) }
  })
}

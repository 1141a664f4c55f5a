// Runs README.md's example in a shell, on a new server. Only its port is changed.
import exec
import json
import settings
import ./support/bank { start, stop }

const readme: [u8] = embed "../README.md"

data Restriction is json.Json { company: Text, expected_release: Text }
data Standing is json.Json { restrictions: List<Restriction> }
data Insider is json.Json { name: Text, is_inside: Bool }
data InsiderList is json.Json { insiders: List<Insider> }

fn example() -> Str {
  text = readme.utf8() else panic("it's text")
  rest = text.cut_text("```sh\n").1 else panic("README.md has no example")
  rest.cut_text("```").0
}

fn main() {
  port = settings.port("PORT") else panic("PORT isn't set")
  server = start()
  script = example().replace(":8080", ":{port}")
  printed = exec.output(exec.any_shell("sh", script), timeout: 60s)
  stop(server)

  if printed.contains(`"error"`) { panic("a request was refused: {printed}") }
  [.., standing, list] = printed.lines() else panic("too few replies: {printed}")
  bolt = Restriction { company: "BOLT", expected_release: "2030-06-01" }
  if json.decode<Standing>(standing).restrictions != [bolt] { panic("wrong answer: {standing}") }

  ann = Insider { name: "Ann Lee", is_inside: true }
  if json.decode<InsiderList>(list).insiders != [ann] { panic("wrong answer: {list}") }
}

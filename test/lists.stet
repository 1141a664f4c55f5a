// However a deal's records are divided up, it can use all of both allowances, and its insider list
// can then be issued and read again.
// slow/readers.stet has the shape that takes longest to set up.
import ./support/bank {
  add_analyst, analyst_count, announce, brief_all, fact_count, fill_deal, is_too_full, issue,
  log_in, read_list, register, repeat_day, Shape, start, stop,
}
import ./support/timer { Timer }

const shapes: List<Shape> = [
  Shape { analysts: 100, facts: 1 },
  Shape { analysts: 25, facts: 2 },
  Shape { analysts: 10, facts: 10 },
  Shape { analysts: 1, facts: fact_count },
]

// Nothing limits these.
const announcement_count = 1000

fn main() {
  server = start()
  api = log_in("carol")
  var timer = Timer {}
  register(api, ["ACME"])
  var analysts = List<Text>()
  for number in 0..analyst_count { analysts.push(add_analyst(api, number).id) }
  newcomer = add_analyst(api, analyst_count).id
  for shape in shapes {
    deal = fill_deal(api, analysts, shape)
    timer.time("refusing a newcomer", () => is_too_full(api, deal.id, newcomer, deal.facts[0]))
    timer.time("repeating every briefing", () => {
      brief_all(api, deal, analysts, shape, repeat_day)
      is_too_full(api, deal.id, analysts[0], deal.facts[0])
    })

    timer.time("the first announcement", () => {
      announce(api, deal.facts)
      true
    })

    for _ in 0..announcement_count { announce(api, deal.facts) }
    timer.time("issuing, after briefings of {shape.analysts} by {shape.facts}", () => {
      issue(api, deal.id, `{"date":"2020-01-02"}`).insiders.size == analyst_count
    })

    timer.time("reading it", () => read_list(api, deal.id, "2020-01-02").matches_records)
  }

  stop(server)
}

// These use a small allowance, so that generated briefings can reach both limits.
import ./records { BriefingId, Stamp }
import ./state { empty_state }

type Pick = Int where 0 <= it <= 2
type Picks = List<Pick> where 1 <= it.size <= 3
type Allowance = Int where 0 <= it <= 9

// A briefing that isn't counted stands for one that an earlier release saved.
data Step { is_other_deal: Bool, analysts: Picks, facts: Picks, is_counted: Bool }
type Steps = List<Step> where it.size <= 16

fn briefing_for(step: Step) -> Briefing {
  Briefing {
    deal: if step.is_other_deal { "otter" } else { "heron" },
    analysts: step.analysts.map(it => AnalystId("a{it}")),
    facts: step.facts.map(it => FactId("f{it}-{step.is_other_deal}")),
    at: Moment.epoch(),
    recorded: Stamp { by: "carol", at: Moment.epoch() },
  }
}

test "a briefing is refused exactly when it would exceed an allowance, and is told which" (
  allowance: Allowance,
  steps: Steps,
) {
  var state = empty_state(), saved = List<Step>()
  for number, step in steps {
    named = (saved + [step])
      .filter(it => it.is_other_deal == step.is_other_deal)
      .flat_map(it => it.analysts.flat_map(analyst => it.facts.map(fact => (analyst, fact))))
    different = Set.of(named).size
    briefing = briefing_for(step)
    if different > allowance or named.size - different > allowance {
      expect spend(edit state, briefing, allowance) fails e
        and e.reason.contains("can still be sent alone") == (different <= allowance)
      continue
    }

    if step.is_counted { spend(edit state, briefing, allowance) }
    state.briefings.insert(BriefingId("b{number}"), briefing)
    saved.push(step)
  }
}

// How much a deal's briefings may name. A pair of an analyst and a fact is different the first time
// that a briefing names it, even if that's later corrected, and a repeat each time after that.
import error
import ./records { AnalystId, Briefing, DealId, FactId, Tally }
import ./state { State }

// An insider list has to be worked out from all of a deal's briefings in one change, so a deal is
// limited to this many different pairs, and as many repeats.
const usual_allowance = 200_000

// Counts a briefing that's about to be saved, or fails if it would exceed either allowance.
pub fn spend(edit state: State, briefing: Briefing, allowance: Size = usual_allowance) {
  // Few deals ever get far enough to need the two told apart.
  if tellings_in(state, briefing.deal) + briefing.tellings() <= allowance { return }

  spent = tally_of(state, briefing.deal)
  new_pairs = count_new_pairs(state, briefing)
  (pairs, repeats) = (spent.pairs + new_pairs, spent.repeats + briefing.tellings() - new_pairs)
  if pairs > allowance {
    fail error.conflict(
      "The deal has too many different pairs of an analyst and a fact.",
      code: "deal_full",
    )
  }

  if repeats > allowance {
    fail error.conflict(
      "The deal has too many repeats. The new pairs can still be sent alone.",
      code: "deal_full",
    )
  }

  state.tallies.put(briefing.deal, Tally { pairs, repeats })
}

fn tellings_in(state: State, deal: DealId) -> Size { state.briefings.sum_by(it => it.deal, deal) }

// A saved tally is only used if it covers all of the deal's briefings.
fn tally_of(state: State, deal: DealId) -> Tally {
  tellings = tellings_in(state, deal)
  if state.tallies.get(deal) is some(saved) and saved.pairs + saved.repeats == tellings {
    return saved
  }

  var named = Map<AnalystId, Set<FactId>>()
  for row in state.briefings.all_with_key(it => it.deal, deal) {
    briefing = row.value()
    if briefing.document is not none { continue }
    for analyst in briefing.analysts { named.get_or_insert(analyst, Set()).extend(briefing.facts) }
  }

  pairs = named.map((_, facts) => facts.size).sum()
  Tally { pairs, repeats: tellings - pairs }
}

fn count_new_pairs(state: State, briefing: Briefing) -> Int {
  Set.of(briefing.analysts)
    .map(analyst => never_named(state, briefing.deal, analyst, briefing.facts).size)
    .sum()
}

// Those of the facts that no briefing of hers has named. She can only have read one that some
// briefing had named, so readings make no difference.
fn never_named(state: State, deal: DealId, analyst: AnalystId, facts: [FactId]) -> Set<FactId> {
  var left = Set.of(facts)
  for row in state.briefings.all_with_key(it => it.deal_and_analyst, (deal, analyst)) {
    row.read(briefing => for fact in briefing.facts { _ = left.swap_remove(fact) })
    if left.is_empty() { break }
  }

  left
}

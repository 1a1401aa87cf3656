// Shares out a dish's allowance of swaps among its option groups. Taking each group's cheapest
// choice wouldn't do, since a swap that saves a little in one may be needed in another.
part proofs/swaps

import json { Json }
import ./options { can_match, Choice, Pick, price_of, swaps_in }

// No order has more swaps than this, whatever its dish.
pub const max_swaps = 16

pub type SwapLimit = Int where 0 <= it <= max_swaps

// Whether a diner puts the lowest price first, or the fewest swaps.
pub type Preference = cheapest | usual

pub Preference is Json

// A choice from each of the first few groups.
type Plan { choices: List<read Choice>, price: Int }

// Takes one choice from each list, for the lowest price within the limit. Returns none if no
// combination is within the limit.
pub fn cheapest_mix(groups: [[Choice]], limit: SwapLimit) -> List<read Choice>? {
  claim if result is some(choices) { is_mix(choices, groups) and swap_total(choices) <= limit }
  claim every rival: Rival {
    if is_matched(rival, groups) and rival_swaps(rival) <= limit {
      result is some(choices) and price_total(choices) <= rival_price(rival)
    }
  }

  cheapest_plans(groups, limit).filter_map(plan => plan).min_by(plan => plan.price)?.choices
}

// The same, but for the combination that's preferred among those that cost `max_price` at most.
pub fn best_mix(
  groups: [[Choice]],
  limit: SwapLimit,
  max_price: Int,
  prefer: Preference,
) -> List<read Choice>? {
  claim if result is some(choices) {
    is_mix(choices, groups) and swap_total(choices) <= limit and price_total(choices) <= max_price
  }

  claim every rival: Rival {
    if is_matched(rival, groups)
        and rival_swaps(rival) <= limit
        and rival_price(rival) <= max_price {
      result is some(choices)
        and is_no_worse(
          prefer,
          price_total(choices),
          swap_total(choices),
          rival_price(rival),
          rival_swaps(rival),
        )
    }
  }

  plans = cheapest_plans(groups, limit).filter_map(plan => plan)
  best = try match prefer {
    :cheapest => plans.min_by(plan => plan.price)
    :usual => plans.first_where(plan => plan.price <= max_price)
  }

  if best.price > max_price { return none }
  best.choices
}

// Item n is the cheapest plan that has exactly n swaps.
fn cheapest_plans(groups: [[Choice]], limit: SwapLimit) -> List<Plan?> {
  claim result.size == limit + 1 and are_plans(result, groups) and are_cheapest(result, groups)

  var plans = List<Plan?>.filled(limit + 1, none)
  plans[0] = Plan { choices: [], price: 0 }
  for done, group in groups {
    invariant plans.size == limit + 1 and are_plans(plans, groups[..done])

    // No way of choosing from the groups so far beats the plan that has as many swaps.
    invariant are_cheapest(plans, groups[..done])

    var longer = List<Plan?>.filled(limit + 1, none)
    for used, entry in plans {
      plan = entry else continue
      for tried, choice in group {
        invariant longer.size == limit + 1 and are_plans(longer, groups[..done + 1])
        invariant every earlier in 0..used { extends(longer, earlier, plans[earlier], group) }
        invariant extends(longer, used, entry, group[..tried])

        (swaps, price) = (used + choice.swaps, plan.price + choice.price)
        if swaps > limit or (longer[swaps] is some(best) and best.price <= price) { continue }
        longer[swaps] = Plan { choices: plan.choices + [choice], price }
      }
    }

    proof longer_are_cheapest(plans, longer, groups[..done + 1])
    plans = longer
  }

  plans
}

pub spec fn is_mix(choices: [read Choice], groups: [[Choice]]) -> Bool {
  choices.size == groups.size and every at, choice in choices { groups[at].has(choice) }
}

pub spec fn swap_total(choices: [read Choice]) -> Int { choices.sum(choice => choice.swaps) }

pub spec fn price_total(choices: [read Choice]) -> Int { choices.sum(choice => choice.price) }

// Any other way to order, as the picks that it takes from each group.
pub type Rival = List<List<Pick>>

pub spec fn rival_price(rival: [List<Pick>]) -> Int { rival.sum(picks => price_of(picks)) }
pub spec fn rival_swaps(rival: [List<Pick>]) -> Int { rival.sum(picks => swaps_in(picks)) }

pub spec fn is_matched(rival: [List<Pick>], groups: [[Choice]]) -> Bool {
  rival.size == groups.size and every at, picks in rival { can_match(groups[at], picks) }
}

pub spec fn is_no_worse(
  prefer: Preference,
  price: Int,
  swaps: Int,
  other_price: Int,
  other_swaps: Int,
) -> Bool {
  match prefer {
    :cheapest => price < other_price or (price == other_price and swaps <= other_swaps)
    :usual => swaps < other_swaps or (swaps == other_swaps and price <= other_price)
  }
}

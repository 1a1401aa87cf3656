// Shares out a dish's allowance of swaps among its option groups. Taking each group's cheapest
// choice wouldn't do, since a swap that saves a little in one may be needed in another.
import ./options { Choice }

// No order has more swaps than this, whatever its dish.
pub const max_swaps = 16

pub type SwapLimit = Int where 0 <= it <= max_swaps

// A choice from each of the first few groups.
type Plan { choices: List<read Choice>, price: Int }

// Takes one choice from each list, for the lowest price within the limit, and then the fewest
// swaps. Returns none if no combination is within the limit.
pub fn cheapest_mix(groups: [[Choice]], limit: SwapLimit) -> List<read Choice>? {
  claim if result is some(choices) { is_mix(choices, groups) and swap_total(choices) <= limit }

  // plans[n] is the cheapest plan that has exactly n swaps.
  var plans = List<Plan?>.filled(limit + 1, none)
  plans[0] = Plan { choices: [], price: 0 }
  for done, group in groups {
    invariant plans.size == limit + 1 and are_plans(plans, groups[..done])

    var longer = List<Plan?>.filled(limit + 1, none)
    for used, entry in plans {
      invariant longer.size == limit + 1 and are_plans(longer, groups[..done + 1])

      plan = entry else continue
      for choice in group {
        (swaps, price) = (used + choice.swaps, plan.price + choice.price)
        if swaps > limit or (longer[swaps] is some(best) and best.price <= price) { continue }
        longer[swaps] = Plan { choices: plan.choices + [choice], price }
      }
    }

    plans = longer
  }

  plans.filter_map(plan => plan).min_by(plan => plan.price)?.choices
}

pub spec fn is_mix(choices: [read Choice], groups: [[Choice]]) -> Bool {
  choices.size == groups.size and every at, choice in choices { groups[at].has(choice) }
}

pub spec fn swap_total(choices: [read Choice]) -> Int { choices.sum(choice => choice.swaps) }

spec fn are_plans(plans: [Plan?], groups: [[Choice]]) -> Bool {
  every swaps, entry in plans {
    if entry is some(plan) {
      is_mix(plan.choices, groups) and swap_total(plan.choices) == swaps
    }
  }
}

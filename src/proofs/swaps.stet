// What `cheapest_plans` knows of its plans, as it goes from one group to the next.
part of swaps

spec fn are_plans(plans: [Plan?], groups: [[Choice]]) -> Bool {
  every swaps, entry in plans {
    if entry is some(plan) {
      is_mix(plan.choices, groups)
        and swap_total(plan.choices) == swaps
        and price_total(plan.choices) == plan.price
    }
  }
}

// Whether there's a plan with this many swaps that costs no more, unless that's over the limit.
spec fn has_plan(plans: [Plan?], swaps: Int, price: Int) -> Bool {
  swaps >= plans.size or (swaps >= 0 and plans[swaps] is some(plan) and plan.price <= price)
}

spec fn are_cheapest(plans: [Plan?], groups: [[Choice]]) -> Bool {
  every rival: Rival {
    if is_matched(rival, groups) { has_plan(plans, rival_swaps(rival), rival_price(rival)) }
  }
}

// Whether each of these choices has been tried after a plan that has `used` swaps.
spec fn extends(longer: [Plan?], used: Int, entry: Plan?, choices: [Choice]) -> Bool {
  if entry is some(plan) {
    every choice in choices {
      has_plan(longer, used + choice.swaps, plan.price + choice.price)
    }
  }
}

// Some plan matches a rival's earlier groups, and some choice its last. That pair was tried.
proof fn longer_are_cheapest(plans: [Plan?], longer: [Plan?], groups: [[Choice]]) {
  require groups.size > 0, longer.size == plans.size, are_cheapest(plans, groups[..groups.size - 1])
  require every used, entry in plans { extends(longer, used, entry, groups[groups.size - 1]) }
  claim are_cheapest(longer, groups)
}

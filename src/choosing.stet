// Finds the best order of a dish that has the options that a diner chose, or why there's none, and
// what each of its options would come to. The rules that it's proved to obey are at the end.
part proofs/choosing

import json { Json }
import ./menu { Dish, Menu }
import ./names { Name }
import ./options { Choice, Demand, Group, OptionCount, Pick, Pool, Surcharge }
import ./rejection { Reason, Rejection }
import ./search { Order, Search, Wishes }
import ./swaps { Rival }

// The options that are wanted from some of a dish's groups, by group.
pub type Choices = Map<Name, List<Name>>

// Why no order works. The first that applies is given.
pub table Obstacle | reason: Reason | message: Str {
  limits           | :limits        | "these choices don't fit the limits on options and swaps"
  unsuitable       | :unsuitable    | "the order would have something that's excluded or unknown"
  budget           | :budget        | "the order would be over the budget"
}

pub Obstacle is Json

// An option has either the `total` of the best order that takes it, or `why` none works.
pub data PricedOption { option: Name, price: Surcharge, swap: Bool, total: Int?, why: Obstacle? }

pub data PricedGroup {
  group: Name,
  min: OptionCount,
  max: OptionCount,
  options: List<PricedOption>,
}

pub PricedGroup is Json

type Attempt = works(Order) | blocked(Obstacle)

// The cheapest ways to meet a demand on one group: from all its options, and from the suitable
// ones.
type Shortlist { allowed: List<Choice>, suitable: List<Choice>, demand: ProofOnly<Demand> }

fn Shortlist.new(whole: Pool, suitable: Pool, demand: Demand) -> Shortlist {
  Shortlist {
    allowed: whole.cheapest_meeting(demand),
    suitable: suitable.cheapest_meeting(demand),
    demand: proof_only(demand),
  }
}

pub fn best_order(current: Search, name: Name, choices: Choices) -> Order {
  claim if succeeds {
    is_chosen(result, name, choices, current.menu, current.wishes)
  }

  claim if fails refusal {
    is_refused(refusal.reason, name, choices, current.menu, current.wishes)
  }

  // The kitchen never adds to a group that I named, or leaves out what I asked for.
  claim if succeeds {
    every group, _ in choices {
      any taken in result.choices { taken.group == group }
    }
      and every taken in result.choices {
        if choices.get(taken.group) is some(names) {
          every option: Name {
            names.has(option) == any pick in taken.picks { pick.option == option }
          }
        }
      }
  }

  claim if succeeds { search.names_ingredient(result, current.menu) }

  dish = current.menu.dishes.get(name) else fail Rejection(:missing, "there's no dish {name}")
  check_names(choices, dish, current.menu)
  if not current.can_offer(dish) {
    fail Rejection(:unavailable, "{name} is blank, or isn't served at this mealtime")
  }

  kept = shortlists_for(choices, dish, current)
  shortlists = List<read Shortlist>.filled_by(kept.size, at => kept[at])
  prove demands_in(shortlists) == demands_of(choices, dish)
  match take attempt_order(current, name, shortlists) {
    :works(order) => order
    :blocked(obstacle) => fail Rejection(obstacle.reason, obstacle.message)
  }
}

fn check_names(choices: Choices, dish: Dish, menu: Menu) {
  claim succeeds == has_names(choices, dish, menu)
  claim if fails { fails Rejection { reason: :missing, .. } }

  for group, names in choices {
    if not dish.groups.has(group) { fail Rejection(:missing, "the dish has no group {group}") }
    for name in names {
      if not menu.groups[group].options.any(option => option.name == name) {
        fail Rejection(:missing, "{group} has no option {name}")
      }
    }
  }
}

// Tries each of the dish's options, with the diner's choices in the other groups.
pub fn priced_groups(current: Search, name: Name, choices: Choices) -> List<PricedGroup> {
  require current.menu.dishes.get(name) is some(listed) and current.can_offer(listed)
  claim are_priced(result, name, choices, current.menu, current.wishes)

  dish = current.menu.dishes[name]
  kept = shortlists_for(choices, dish, current)
  shortlists = List<read Shortlist>.filled_by(kept.size, at => kept[at])
  prove demands_in(shortlists) == demands_of(choices, dish)
  List.filled_by(kept.size, at => priced_group(current, name, shortlists, at))
}

fn priced_group(current: Search, name: Name, kept: [read Shortlist], at: Size) -> PricedGroup {
  require current.menu.dishes.get(name) is some(listed)
    and current.can_offer(listed)
    and at < listed.groups.size
  proved require are_for(kept, current.menu.dishes[name], current)
  claim is_priced(result, name, at, demands_in(kept), current.menu, current.wishes)

  group_name = current.menu.dishes[name].groups[at]
  group = current.menu.groups[group_name]
  (whole, suitable) = (group.whole_pool(), group.suitable_pool(current.suitable))
  priced = group.options.map(option => {
    tried = Shortlist(whole, suitable, Demand { options: [option.name], is_exact: false })
    shortlists = List<read Shortlist>.filled_by(kept.size, other => if other == at {
      tried
    } else {
      kept[other]
    })

    prove demands_in(shortlists) == trying(option.name, at, demands_in(kept))
    PricedOption(option, attempt_order(current, name, shortlists))
  })

  PricedGroup { group: group_name, min: group.min, max: group.max, options: priced }
}

fn PricedOption.new(option: options.Option, found: Attempt) -> PricedOption {
  PricedOption {
    option: option.name,
    price: option.price,
    swap: option.swap,
    total: if found is :works(order) { order.price } else { none },
    why: if found is :blocked(obstacle) { obstacle } else { none },
  }
}

fn shortlists_for(choices: Choices, dish: Dish, current: Search) -> List<Shortlist> {
  claim result.size == dish.groups.size and every at, shortlist in result {
    current.menu.groups.get(dish.groups[at]) is some(group)
      and shortlist.is_for(group, current.suitable)
      and shortlist.demand == demands_of(choices, dish)[at]
  }

  dish.groups.map(name => {
    group = current.menu.groups[name]
    demand = Demand { options: choices.get(name) else [], is_exact: choices.has(name) }
    Shortlist(group.whole_pool(), group.suitable_pool(current.suitable), demand)
  })
}

// Takes one choice from the shortlist of each of the dish's groups.
fn attempt_order(current: Search, name: Name, shortlists: [read Shortlist]) -> Attempt {
  require current.menu.dishes.has(name)
  proved require current.can_offer(current.menu.dishes[name])
  proved require are_for(shortlists, current.menu.dishes[name], current)

  spec demands = demands_in(shortlists)
  claim if result is :works(order) { is_best(order, name, demands, current.menu, current.wishes) }
  claim if result is :works(order) { search.names_ingredient(order, current.menu) }
  claim if result is :blocked(obstacle) {
    is_blocked(obstacle, name, demands, current.menu, current.wishes)
  }

  dish = current.menu.dishes[name]
  suitable = shortlists.map(shortlist => shortlist.suitable[..])
  proof suitable_match_all(shortlists, suitable, name, current)
  if current.best_among(name, suitable) is some(order) { return :works(order) }
  prove every order: Order {
    not works(order, name, demands, current.menu, current.wishes)
  }

  if current.suits(dish) and swaps.cheapest_mix(suitable, dish.max_swaps) is some(mix) {
    proof suitable_mix_is_safe(shortlists, mix, dish, current)
    return :blocked(:budget)
  }

  allowed = shortlists.map(shortlist => shortlist.allowed[..])
  prove every way: Rival {
    if is_allowed(way, dish, demands, current.menu) { swaps.is_matched(way, allowed) }
  }

  mix = swaps.cheapest_mix(allowed, dish.max_swaps) else return :blocked(:limits)
  proof allowed_mix_is_allowed(shortlists, mix, dish, current)
  :blocked(:unsuitable)
}

// ## What's proved of a chosen order

pub spec fn is_chosen(
  order: Order,
  name: Name,
  choices: Choices,
  menu: Menu,
  wishes: Wishes,
) -> Bool {
  dish = menu.dishes.get(name) else return false
  has_names(choices, dish, menu) and is_best(order, name, demands_of(choices, dish), menu, wishes)
}

// Whether this is the first reason that applies.
pub spec fn is_refused(
  reason: Reason,
  name: Name,
  choices: Choices,
  menu: Menu,
  wishes: Wishes,
) -> Bool {
  dish = menu.dishes.get(name) else return reason is :missing
  if not has_names(choices, dish, menu) { return reason is :missing }
  if menu.is_blank(dish) or not dish.mealtimes.has(wishes.mealtime) {
    return reason is :unavailable
  }

  demands = demands_of(choices, dish)
  match reason {
    :limits => is_blocked(:limits, name, demands, menu, wishes)
    :unsuitable => is_blocked(:unsuitable, name, demands, menu, wishes)
    :budget => is_blocked(:budget, name, demands, menu, wishes)
    else => false
  }
}

spec fn has_names(choices: Choices, dish: Dish, menu: Menu) -> Bool {
  every group, names in choices {
    dish.groups.has(group) and every name in names {
      menu.groups.get(group) is some(listed)
        and any option in listed.options { option.name == name }
    }
  }
}

// A group that's named gets exactly its options, and any other is free.
spec fn demands_of(choices: Choices, dish: Dish) -> List<Demand> {
  dish.groups.map(group => match choices.get(group) {
    some(names) => Demand { options: names, is_exact: true }
    none => Demand { options: [], is_exact: false }
  })
}

spec fn meets(way: [List<Pick>], demands: [Demand]) -> Bool {
  way.size == demands.size and every at, demand in demands { demand.is_met_by(way[at]) }
}

spec fn works(order: Order, name: Name, demands: [Demand], menu: Menu, wishes: Wishes) -> Bool {
  order.dish == name
    and search.is_right(order, menu, wishes)
    and meets(search.picks_of(order), demands)
}

spec fn is_best(order: Order, name: Name, demands: [Demand], menu: Menu, wishes: Wishes) -> Bool {
  works(order, name, demands, menu, wishes) and every rival: Order {
    if works(rival, name, demands, menu, wishes) {
      swaps.is_no_worse(
        wishes.prefer,
        order.price,
        search.swap_count(order),
        rival.price,
        search.swap_count(rival),
      )
    }
  }
}

// Whether no order works, and this is the first obstacle that rules them all out.
spec fn is_blocked(
  obstacle: Obstacle,
  name: Name,
  demands: [Demand],
  menu: Menu,
  wishes: Wishes,
) -> Bool {
  dish = menu.dishes.get(name) else return false
  can_make = any way: Rival { is_allowed(way, dish, demands, menu) }
  can_eat = any way: Rival {
    is_allowed(way, dish, demands, menu) and is_safe(way, dish, menu, wishes)
  }

  (every order: Order { not works(order, name, demands, menu, wishes) }) and match obstacle {
    :limits => not can_make
    :unsuitable => can_make and not can_eat
    :budget => can_eat and every way: Rival {
      if is_allowed(way, dish, demands, menu) and is_safe(way, dish, menu, wishes) {
        dish.price + swaps.rival_price(way) > wishes.budget
      }
    }
  }
}

spec fn is_allowed(way: [List<Pick>], dish: Dish, demands: [Demand], source: Menu) -> Bool {
  menu.is_way_to_order(way, dish, source.groups) and meets(way, demands)
}

spec fn is_safe(way: [List<Pick>], dish: Dish, menu: Menu, wishes: Wishes) -> Bool {
  (every name in dish.contains { menu.pantry.is_safe(name, wishes.exclude) })
    and way.size == dish.groups.size
    and every at, name in dish.groups {
      menu.groups.get(name) is some(group) and search.are_safe(way[at], group, menu, wishes.exclude)
    }
}

// ## What's proved of the options

pub spec fn are_priced(
  groups: [PricedGroup],
  name: Name,
  choices: Choices,
  menu: Menu,
  wishes: Wishes,
) -> Bool {
  dish = menu.dishes.get(name) else return false
  groups.size == dish.groups.size and every at, group in groups {
    is_priced(group, name, at, demands_of(choices, dish), menu, wishes)
  }
}

// Whether this shows the dish's group number `at`, with all its options as they're listed.
spec fn is_priced(
  shown: PricedGroup,
  name: Name,
  at: Int,
  demands: [Demand],
  menu: Menu,
  wishes: Wishes,
) -> Bool {
  dish = menu.dishes.get(name) else return false
  group = menu.groups.get(shown.group) else return false
  dish.groups.get(at) == some(shown.group)
    and shown.min == group.min
    and shown.max == group.max
    and shown.options.size == group.options.size
    and every index, priced in shown.options {
      priced.option == group.options[index].name
        and priced.price == group.options[index].price
        and priced.swap == group.options[index].swap
        and is_total(priced, name, trying(priced.option, at, demands), menu, wishes)
    }
}

// Group number `at` has to have this option, whatever was chosen there. The others are as they
// were.
spec fn trying(option: Name, at: Int, demands: [Demand]) -> List<Demand> {
  range_list(0, demands.size).map(other => if other == at {
    Demand { options: [option], is_exact: false }
  } else {
    demands[other]
  })
}

spec fn is_total(
  priced: PricedOption,
  name: Name,
  demands: [Demand],
  menu: Menu,
  wishes: Wishes,
) -> Bool {
  match (priced.total, priced.why) {
    (some(total), none) => any order: Order {
      is_best(order, name, demands, menu, wishes) and order.price == total
    }
    (none, some(why)) => is_blocked(why, name, demands, menu, wishes)
    else => false
  }
}

// Finds the best order of a dish that has the options that a diner chose, or why there's none, and
// what each of its options would come to. The rules that it's proved to obey are at the end.
import json { Json }
import ./menu { Dish, Menu }
import ./names { Name }
import ./options { Choice, Demand, Group, OptionCount, Pick, Pool, Surcharge }
import ./rejection { Reason, Rejection }
import ./search { Order, Search, Wishes }
import ./swaps { Rival }

// The options that are wanted from some of a dish's groups, by group.
pub type Choices = Map<Name, List<Name>>
  where every _, names in it { Set.of(names).size == names.size }, "can't have an option twice"

// Why no order works. The first that applies is given.
pub table Obstacle | reason: Reason | message: Str {
  limits           | :limits        | "these choices don't fit the limits on options and swaps"
  unsuitable       | :unsuitable    | "the order would have something that's excluded or unknown"
  budget           | :budget        | "the order would be over the budget"
}

pub Obstacle is Json

// An option has either the `total` of the best order that takes it, or `why` none works.
pub data PricedOption { option: Name, price: Surcharge, swap: Bool, total: Int?, why: Obstacle? }

pub data PricedGroup {
  group: Name,
  min: OptionCount,
  max: OptionCount,
  options: List<PricedOption>,
}

pub PricedGroup is Json

type Outcome = works(Order) | blocked(Obstacle)

// The cheapest ways to meet a demand on one group: from all its options, and from the suitable
// ones.
type Shortlist { allowed: List<Choice>, suitable: List<Choice> }

fn Shortlist.new(whole: Pool, suitable: Pool, demand: Demand) -> Shortlist {
  Shortlist { allowed: whole.cheapest_meeting(demand), suitable: suitable.cheapest_meeting(demand) }
}

pub fn best_order(current: Search, name: Name, choices: Choices) -> Order {
  dish = current.menu.dishes.get(name) else fail Rejection(:missing, "there's no dish {name}")
  check_names(choices, dish, current.menu)
  if not current.can_offer(dish) {
    fail Rejection(:unavailable, "{name} is blank, or isn't served at this mealtime")
  }

  kept = shortlists_for(choices, dish, current)
  match take outcome(current, name, List<read Shortlist>.filled_by(kept.size, at => kept[at])) {
    :works(order) => order
    :blocked(obstacle) => fail Rejection(obstacle.reason, obstacle.message)
  }
}

fn check_names(choices: Choices, dish: Dish, menu: Menu) {
  for group, names in choices {
    if not dish.groups.has(group) { fail Rejection(:missing, "the dish has no group {group}") }
    for name in names {
      if not menu.groups[group].options.any(option => option.name == name) {
        fail Rejection(:missing, "{group} has no option {name}")
      }
    }
  }
}

// Tries each of the dish's options, with the diner's choices in the other groups.
pub fn priced_groups(current: Search, name: Name, choices: Choices) -> List<PricedGroup> {
  dish = current.menu.dishes[name]
  kept = shortlists_for(choices, dish, current)
  List.filled_by(kept.size, at => priced_group(current, name, kept, at))
}

fn priced_group(current: Search, name: Name, kept: [Shortlist], at: Size) -> PricedGroup {
  group_name = current.menu.dishes[name].groups[at]
  group = current.menu.groups[group_name]
  (whole, suitable) = (group.whole_pool(), group.suitable_pool(current.suitable))
  priced = group.options.map(option => {
    tried = Shortlist(whole, suitable, Demand { options: [option.name], is_exact: false })
    shortlists = List<read Shortlist>.filled_by(kept.size, other => if other == at {
      tried
    } else {
      kept[other]
    })

    PricedOption(option, outcome(current, name, shortlists))
  })

  PricedGroup { group: group_name, min: group.min, max: group.max, options: priced }
}

fn PricedOption.new(option: options.Option, found: Outcome) -> PricedOption {
  PricedOption {
    option: option.name,
    price: option.price,
    swap: option.swap,
    total: if found is :works(order) { order.price } else { none },
    why: if found is :blocked(obstacle) { obstacle } else { none },
  }
}

fn shortlists_for(choices: Choices, dish: Dish, current: Search) -> List<Shortlist> {
  dish.groups.map(name => {
    group = current.menu.groups[name]
    demand = Demand { options: choices.get(name) else [], is_exact: choices.has(name) }
    Shortlist(group.whole_pool(), group.suitable_pool(current.suitable), demand)
  })
}

// Takes one choice from the shortlist of each of the dish's groups.
fn outcome(current: Search, name: Name, shortlists: [read Shortlist]) -> Outcome {
  dish = current.menu.dishes[name]
  suitable = shortlists.map(shortlist => shortlist.suitable[..])
  if current.best_among(name, suitable) is some(order) { return :works(order) }
  if current.suits(dish) and swaps.cheapest_mix(suitable, dish.max_swaps) is not none {
    return :blocked(:budget)
  }

  allowed = shortlists.map(shortlist => shortlist.allowed[..])
  :blocked(if swaps.cheapest_mix(allowed, dish.max_swaps) is none { :limits } else { :unsuitable })
}

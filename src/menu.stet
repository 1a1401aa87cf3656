// Dishes, and a whole menu whose parts have been checked against each other.
import json { Json }
import server/store
import ./names { Name }
import ./options { Group }
import ./pantry { Ingredient, Pantry }
import ./rejection { Rejection }
import ./swaps { SwapLimit }

const max_groups_per_dish = 16

pub type Price = Int where 0 <= it <= options.max_cents
pub type Title = Text where it.size <= 200
pub type Mealtime = breakfast | lunch | dinner

pub Mealtime is Json

pub data Dish {
  title: Title? = none,
  price: Price,
  mealtimes: List<Mealtime>,
  contains: List<Name>,  // What every order has, whatever its options.
  groups: List<Name> = [],
  max_swaps: SwapLimit = swaps.max_swaps,
}
  where groups.size <= max_groups_per_dish, "can have 16 groups at most",
    every group in groups { groups.count(other => other == group) == 1 },
    "can't have the same group twice"

pub Dish is Json

pub type Menu {
  pub readonly pantry: Pantry,
  pub readonly groups: Map<Name, Group>,
  pub readonly dishes: Map<Name, Dish>,
}
  where every _, dish in dishes {
    every group in dish.groups { groups.has(group) }
  }

pub Menu is store.Row

// Fails if the parts don't fit together. A missing ingredient is allowed, and counts as unknown.
pub fn Menu.new(
  ingredients: Map<Name, Ingredient>,
  take groups: Map<Name, Group>,
  take dishes: Map<Name, Dish>,
) -> Menu {
  claim if succeeds {
    (every name: Name { result.pantry.ingredients.get(name) == ingredients.get(name) })
      and identical(result.groups, groups)
      and identical(result.dishes, dishes)
  }

  pantry = Pantry(ingredients) catch circle {
    fail Rejection(:invalid, "these recipes contain themselves: {circle.names.join(", ")}")
  }

  check_dishes(dishes, groups)
  Menu { pantry, groups, dishes }
}

// Checks each dish for a diner who could have any option, since no other diner's order is cheaper.
fn check_dishes(dishes: Map<Name, Dish>, groups: Map<Name, Group>) {
  everything = Set.of(option_contents(groups))
  choices = Map.of_pairs(groups.map((name, group) => (name, group.cheapest_choices(everything))))
  for name, dish in dishes {
    if dish.groups.first_where(group => not groups.has(group)) is some(group) {
      fail Rejection(:invalid, "dish {name} needs the group {group}")
    }

    mix = swaps.cheapest_mix(dish.groups.map(group => choices[group][..]), dish.max_swaps)
      else fail Rejection(:invalid, "dish {name} needs more swaps than it allows")
    if dish.price + mix.sum(choice => choice.price) < 0 {
      fail Rejection(:invalid, "dish {name} has discounts that are more than its price")
    }
  }
}

fn option_contents(groups: Map<Name, Group>) -> List<Name> {
  var names = List<Name>()
  for _, group in groups {
    for option in group.options { names.extend(option.contains) }
  }

  names
}

// The ingredients that the menu mentions without saying what's in them, in order of name.
pub fn Menu.unknown_ingredients(self) -> List<Name> {
  var mentioned = Set.of(@pantry.ingredients.keys())
  for _, ingredient in @pantry.ingredients { mentioned.extend(ingredient.parts()) }
  for _, dish in @dishes { mentioned.extend(dish.contains) }
  mentioned.extend(option_contents(@groups))
  mentioned.keys().filter(name => not @pantry.is_known(name)).sorted()
}

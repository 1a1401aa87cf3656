// Dishes, and a whole menu whose parts have been checked against each other.
import json { Json }
import server/store
import ./names { Name }
import ./options { Group, Pick }
import ./pantry { Ingredient, Pantry }
import ./rejection { Rejection }
import ./swaps { Rival, SwapLimit }

const max_groups_per_dish = 16

pub type Price = Int where 0 <= it <= options.max_cents
pub type Title = Text where it.size <= 200
pub type Mealtime = breakfast | lunch | dinner

pub Mealtime is Json

pub data Dish {
  title: Title? = none,
  price: Price,
  mealtimes: List<Mealtime>,
  contains: List<Name>,  // What every order has, whatever its options.
  groups: List<Name> = [],
  max_swaps: SwapLimit = swaps.max_swaps,
}
  where groups.size <= max_groups_per_dish, "can have 16 groups at most",
    every group in groups { groups.count(other => other == group) == 1 },
    "can't have the same group twice"

pub Dish is Json

pub type Menu {
  pub readonly pantry: Pantry,
  pub readonly groups: Map<Name, Group>,
  pub readonly dishes: Map<Name, Dish>,
}
  where every _, dish in dishes {
    every group in dish.groups { groups.has(group) }
  }

pub Menu is store.Row

// Fails if the parts don't fit together. A missing ingredient is allowed, and counts as unknown.
pub fn Menu.new(
  ingredients: Map<Name, Ingredient>,
  take groups: Map<Name, Group>,
  take dishes: Map<Name, Dish>,
) -> Menu {
  claim if succeeds {
    (every name: Name { result.pantry.ingredients.get(name) == ingredients.get(name) })
      and identical(result.groups, groups)
      and identical(result.dishes, dishes)
  }

  claim if succeeds { result.never_pays() }

  pantry = checked_pantry(ingredients)
  check_dishes(dishes, groups)
  Menu { pantry, groups, dishes }
}

// Adds or replaces one ingredient. The dishes were checked whatever is in them, so they still fit.
pub fn Menu.with_ingredient(self, name: Name, ingredient: Ingredient) -> Menu {
  claim if succeeds {
    result.pantry.ingredients.get(name) == some(ingredient)
      and (every other: Name {
        other == name or result.pantry.ingredients.get(other) == @pantry.ingredients.get(other)
      })
      and identical(result.groups, @groups)
      and identical(result.dishes, @dishes)
  }

  var ingredients = copy @pantry.ingredients
  ingredients[name] = ingredient
  Menu { ..self, pantry: checked_pantry(ingredients) }
}

fn checked_pantry(ingredients: Map<Name, Ingredient>) -> Pantry {
  Pantry(ingredients) catch circle {
    fail Rejection(:invalid, "these recipes contain themselves: {circle.names.join(", ")}")
  }
}

// Checks each dish for a diner who could have any option, since no other diner's order is cheaper.
fn check_dishes(dishes: Map<Name, Dish>, groups: Map<Name, Group>) {
  claim if succeeds {
    every _, dish in dishes { never_costs_less_than_zero(dish, groups) }
  }

  everything = Set.of(option_contents(groups))
  choices = Map.of_pairs(groups.map((name, group) => (name, group.cheapest_choices(everything))))

  for name, dish in dishes {
    if dish.groups.first_where(group => not groups.has(group)) is some(group) {
      fail Rejection(:invalid, "dish {name} needs the group {group}")
    }

    offered = dish.groups.map(group => choices[group][..])
    mix = swaps.cheapest_mix(offered, dish.max_swaps)
      else fail Rejection(:invalid, "dish {name} needs more swaps than it allows")
    if dish.price + mix.sum(choice => choice.price) < 0 {
      fail Rejection(:invalid, "dish {name} has discounts that are more than its price")
    }

    prove every rival: Rival {
      if is_way_to_order(rival, dish, groups) { swaps.is_matched(rival, offered) }
    } by {
      prove every at, picks in rival { groups[dish.groups[at]].permits(picks, everything) }
    }
  }
}

fn option_contents(groups: Map<Name, Group>) -> List<Name> {
  claim every _, group in groups {
    every option in group.options {
      every name in option.contains { result.has(name) }
    }
  }

  var names = List<Name>()
  for _, group in groups {
    for option in group.options { names.extend(option.contains) }
  }

  names
}

pub fn Menu.lists(self, ingredient: Name) -> Bool { @pantry.ingredients.has(ingredient) }

// Whether a recipe, an option or a dish names the ingredient, even one that no order could have.
pub fn Menu.uses(self, name: Name) -> Bool {
  @pantry.ingredients.any((_, ingredient) => ingredient.parts().has(name))
    or @groups.any((_, group) => group.options.any(option => option.contains.has(name)))
    or @dishes.any((_, dish) => dish.contains.has(name))
}

// The ingredients that the menu mentions without saying what's in them, in order of name.
pub fn Menu.unknown_ingredients(self) -> List<Name> {
  var mentioned = Set.of(@pantry.ingredients.keys())
  for _, ingredient in @pantry.ingredients { mentioned.extend(ingredient.parts()) }
  for _, dish in @dishes { mentioned.extend(dish.contains) }
  mentioned.extend(option_contents(@groups))
  mentioned.keys().filter(name => not @pantry.is_known(name)).sorted()
}

// Whether the dish says so little of what's in it that its list may have been forgotten.
pub fn Menu.is_blank(self, dish: Dish) -> Bool {
  claim result
    == (dish.contains.size == 0 and every name in dish.groups {
      if @groups.get(name) is some(group) {
        group.min == 0 or any option in group.options { option.contains.size == 0 }
      }
    })

  dish.contains.is_empty()
    and not dish.groups.any(name => @groups.get(name) is some(group) and group.adds_ingredient())
}

pub fn Menu.blank_dishes(self) -> List<Name> {
  @dishes.keys().filter(name => @is_blank(@dishes[name])).sorted()
}

// ## Terms for claims

// Whether the restaurant never has to pay a diner, whatever they order.
pub spec fn Menu.never_pays(self) -> Bool {
  every _, dish in @dishes { never_costs_less_than_zero(dish, @groups) }
}

spec fn never_costs_less_than_zero(dish: Dish, groups: Map<Name, Group>) -> Bool {
  every rival: Rival {
    if is_way_to_order(rival, dish, groups) { dish.price + swaps.rival_price(rival) >= 0 }
  }
}

// Whether these picks are within the dish's limits, whatever is in them.
pub spec fn is_way_to_order(picks: [List<Pick>], dish: Dish, groups: Map<Name, Group>) -> Bool {
  picks.size == dish.groups.size
    and swaps.rival_swaps(picks) <= dish.max_swaps
    and every at, name in dish.groups {
      groups.get(name) is some(group) and group.allows(picks[at])
    }
}

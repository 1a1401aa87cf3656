// Finds the best order of a dish that suits a diner. The rules that it's proved to obey are
// at the end.
part proofs/search

import json { Json }
import ./menu { Dish, Mealtime, Menu, Price, Title }
import ./names { Name }
import ./options { Choice, Group, Pick }
import ./rejection { Rejection }
import ./swaps { Preference, Rival }

pub type Budget = Int where it >= 0

// `exclude` has no default, so that a website can't lose a diner's exclusions by leaving it out.
pub data Wishes {
  exclude: List<Name>,
  budget: Budget,
  mealtime: Mealtime,
  allow_unlisted: Bool = false,  // Whether `exclude` may have names that the menu doesn't list.
  prefer: Preference = :cheapest,
}

pub Wishes is Json

pub data GroupPicks { group: Name, picks: List<Pick> }

pub data Order {
  dish: Name,
  title: Title?,
  price: Int,
  base_price: Price,
  choices: List<GroupPicks>,
}

pub Order is Json

// One diner's view of one menu, with the work that all its dishes share already done.
pub type Search {
  pub readonly menu: Frozen<Menu>,
  pub readonly wishes: Wishes,
  pub readonly suitable: Set<Name>,
  choices: Map<Name, List<Choice>>,  // by group
}
  claim every name: Name {
    @suitable.has(name) == @menu.pantry.is_safe(name, @wishes.exclude)
  }
  claim are_permitted(@choices, @menu.groups, @suitable)
  claim are_cheapest(@choices, @menu.groups, @suitable)

// An unlisted exclusion may be a misspelling, which would exclude nothing.
pub fn check_exclusions(menu: Menu, wishes: Wishes) {
  if not wishes.allow_unlisted { check_listed(menu, wishes.exclude) }
}

pub fn check_listed(menu: Menu, names: [Name]) {
  unlisted = names.filter(name => not menu.lists(name))
  if not unlisted.is_empty() {
    fail Rejection(:unlisted, "the menu doesn't list these ingredients: {unlisted.join(", ")}")
  }
}

pub fn Search.new(take menu: Frozen<Menu>, take wishes: Wishes) -> Search {
  claim succeeds == (wishes.allow_unlisted or every name in wishes.exclude { menu.lists(name) })
  claim if succeeds { identical(result.menu, menu) and result.wishes == wishes }

  check_exclusions(menu, wishes)
  suitable = menu.pantry.suitable(wishes.exclude)
  Search { choices: choices_by_group(menu.groups, suitable), suitable, menu, wishes }
}

fn choices_by_group(groups: Map<Name, Group>, suitable: Set<Name>) -> Map<Name, List<Choice>> {
  claim are_permitted(result, groups, suitable) and are_cheapest(result, groups, suitable)

  var choices = Map<Name, List<Choice>>()
  for name, group in groups { choices[name] = group.cheapest_choices(suitable) }
  choices
}

// Returns none if the menu has no such dish, or no order of it suits the diner.
pub fn Search.best_order(self, name: Name) -> Order? {
  claim if result is some(order) { order.dish == name and is_right(order, @menu, @wishes) }
  claim is_unbeaten(result, name, @menu, @wishes)
  claim if result is some(order) { names_ingredient(order, @menu) }

  dish = try @menu.dishes.get(name)
  groups = dish.groups.map(group => @choices[group][..])
  prove every rival: Order {
    if rival.dish == name and is_right(rival, @menu, @wishes) {
      swaps.is_matched(picks_of(rival), groups)
        and swaps.rival_swaps(picks_of(rival)) == swap_count(rival)
        and dish.price + swaps.rival_price(picks_of(rival)) == rival.price
    }
  } by {
    prove every choice in rival.choices {
      options.can_match(@choices[choice.group], choice.picks)
    } by {
      safe_picks_are_permitted(
        choice.picks,
        @menu.groups[choice.group],
        @menu,
        @wishes.exclude,
        @suitable,
      )
    }
  }

  @best_among(name, groups)
}

pub fn Search.can_offer(self, dish: Dish) -> Bool {
  not @menu.is_blank(dish) and dish.mealtimes.has(@wishes.mealtime)
}

// Whether the diner can eat what's in every order of the dish.
pub fn Search.suits(self, dish: Dish) -> Bool { dish.contains.all(name => @suitable.has(name)) }

// The best order that takes one of these suitable choices from each of the dish's groups.
pub fn Search.best_among(self, name: Name, groups: [[Choice]]) -> Order? {
  require @menu.dishes.has(name)
  proved require groups.size == @menu.dishes[name].groups.size and every at, list in groups {
    every choice in list {
      @menu.groups[@menu.dishes[name].groups[at]].permits(choice.picks, @suitable)
    }
  }

  claim if result is some(order) { order.dish == name and is_right(order, @menu, @wishes) }
  claim if result is some(order) { names_ingredient(order, @menu) }
  claim if result is some(order) {
    every at, taken in order.choices {
      any choice in groups[at] { choice.picks == taken.picks }
    }
  }

  spec listed = @menu.dishes[name]
  claim every rival: Rival {
    if @can_offer(listed)
        and @suits(listed)
        and swaps.is_matched(rival, groups)
        and swaps.rival_swaps(rival) <= listed.max_swaps
        and listed.price + swaps.rival_price(rival) <= @wishes.budget {
      result is some(order)
        and swaps.is_no_worse(
          @wishes.prefer,
          order.price,
          swap_count(order),
          listed.price + swaps.rival_price(rival),
          swaps.rival_swaps(rival),
        )
    }
  }

  dish = @menu.dishes[name]
  if not (@can_offer(dish) and @suits(dish)) { return none }

  mix = try swaps.best_mix(groups, dish.max_swaps, @wishes.budget - dish.price, @wishes.prefer)
  price = dish.price + mix.sum(choice => choice.price)
  choices =
    List.filled_by(mix.size, at => GroupPicks { group: dish.groups[at], picks: mix[at].picks })
  order = Order { dish: name, title: dish.title, price, base_price: dish.price, choices }

  spec excluded = @wishes.exclude
  prove every at, choice in order.choices {
    @menu.groups.has(choice.group) and groups[at].has(mix[at])
  }

  prove every choice in order.choices {
    @menu.groups.get(choice.group) is some(group) and group.permits(choice.picks, @suitable)
  }

  // Names are unique in a group, so a suitable pick can't share one with an unsafe option.
  prove every choice in order.choices {
    are_safe(choice.picks, @menu.groups[choice.group], @menu, excluded)
  }

  prove obeys_limits(order, dish, @menu)
  prove adds_up(order, dish)
  prove swap_count(order) == swaps.swap_total(mix)
  order
}

// ## What's proved of every order

pub spec fn is_right(order: Order, menu: Menu, wishes: Wishes) -> Bool {
  dish = menu.dishes.get(order.dish) else return false
  is_safe(order, dish, menu, wishes.exclude)
    and not menu.is_blank(dish)
    and obeys_limits(order, dish, menu)
    and adds_up(order, dish)
    and order.title == dish.title
    and order.price <= wishes.budget
    and dish.mealtimes.has(wishes.mealtime)
}

// If any order of the dish is right, one is offered. No right order is better, by the diner's
// preference.
pub spec fn is_unbeaten(offered: Order?, dish: Name, menu: Menu, wishes: Wishes) -> Bool {
  every rival: Order {
    if rival.dish == dish and is_right(rival, menu, wishes) {
      offered is some(order)
        and swaps.is_no_worse(
          wishes.prefer,
          order.price,
          swap_count(order),
          rival.price,
          swap_count(rival),
        )
    }
  }
}

// Nothing that the kitchen would put on the plate is excluded or unknown, at any depth.
spec fn is_safe(order: Order, dish: Dish, menu: Menu, excluded: [Name]) -> Bool {
  (every name in dish.contains { menu.pantry.is_safe(name, excluded) })
    and every choice in order.choices {
      menu.groups.get(choice.group) is some(group) and are_safe(choice.picks, group, menu, excluded)
    }
}

// The kitchen goes by the options' names alone.
pub spec fn are_safe(picks: [Pick], group: Group, menu: Menu, excluded: [Name]) -> Bool {
  every option in group.options {
    if picks.any(pick => pick.option == option.name) {
      every name in option.contains { menu.pantry.is_safe(name, excluded) }
    }
  }
}

// The dish, or one of the options that the order takes, says something of what's on the plate.
pub spec fn names_ingredient(order: Order, menu: Menu) -> Bool {
  dish = menu.dishes.get(order.dish) else return false
  dish.contains.size > 0 or any choice in order.choices {
    menu.groups.get(choice.group) is some(group) and any option in group.options {
      option.contains.size > 0 and choice.picks.any(pick => pick.option == option.name)
    }
  }
}

// The order answers each of the dish's groups, with the right number of that group's own options,
// and has no more swaps than the dish allows.
spec fn obeys_limits(order: Order, dish: Dish, menu: Menu) -> Bool {
  order.choices.size == dish.groups.size
    and (every at, choice in order.choices {
      choice.group == dish.groups[at]
        and menu.groups.get(choice.group) is some(group)
        and group.allows(choice.picks)
    })
    and swap_count(order) <= dish.max_swaps
}

pub spec fn picks_of(order: Order) -> List<List<Pick>> { order.choices.map(choice => choice.picks) }

pub spec fn swap_count(order: Order) -> Int {
  order.choices.sum(choice => choice.picks.count(pick => pick.swap))
}

spec fn adds_up(order: Order, dish: Dish) -> Bool {
  order.base_price == dish.price
    and order.price
      == dish.price + order.choices.sum(choice => choice.picks.sum(pick => pick.price))
}

// However the discounts add up, a diner is never offered money to take a dish.
pub proof fn price_is_never_negative(order: Order, source: Menu, wishes: Wishes) {
  require source.never_pays(), is_right(order, source, wishes)
  claim order.price >= 0

  prove menu.is_way_to_order(picks_of(order), source.dishes[order.dish], source.groups)
}

// Option groups, such as a burger's buns, and the cheapest ways to choose from one.
part proofs/options

import json { Json }
import ./names { Name }

// These sizes are generous for a "small set" of swaps.
pub const max_options = 32
pub const max_cents = 1_000_000_000

// What an option adds to a dish's price. It's negative for a discount.
pub type Surcharge = Int where -max_cents <= it <= max_cents
pub type OptionCount = Int where 0 <= it <= max_options

// A swap departs from the dish as it's usually made, and a dish can limit how many it allows.
pub data Option { name: Name, contains: List<Name>, price: Surcharge = 0, swap: Bool = false }

// An order takes from `min` to `max` of the options, each at most once.
pub data Group { min: OptionCount, max: OptionCount, options: List<Option> }
  where options.size <= max_options, "can have 32 options at most",
    min <= max and min <= options.size, "min can't be over max or the number of options",
    every option in options { options.count(other => other.name == option.name) == 1 },
    "can't have two options with the same name"

pub Group is Json

// Whether an order has to take an option, and each of them names an ingredient.
pub fn Group.adds_ingredient(self) -> Bool {
  @min >= 1 and @options.all(option => not option.contains.is_empty())
}

// An option as an order shows it.
pub data Pick { option: Name, price: Surcharge, swap: Bool }

pub Pick is Json

// What an order takes from one group. The totals are kept because a search reads them often.
pub type Choice {
  pub readonly picks: List<Pick>,
  pub readonly price: Int,
  pub readonly swaps: Size,
}
  claim @price == @picks.sum(pick => pick.price)
  claim @swaps == @picks.count(pick => pick.swap)

fn Choice.new(take picks: List<Pick>) -> Choice {
  Choice { price: picks.sum(pick => pick.price), swaps: picks.count(pick => pick.swap), picks }
}

// Whether the pick is one of the group's options, as it's listed, and all that's in it is suitable.
pub spec fn Group.offers(self, pick: Pick, suitable: Set<Name>) -> Bool {
  any option in @options {
    option.name == pick.option
      and option.price == pick.price
      and option.swap == pick.swap
      and every name in option.contains { suitable.has(name) }
  }
}

pub spec fn Group.permits(self, picks: [Pick], suitable: Set<Name>) -> Bool {
  @min <= picks.size <= @max
    and every pick in picks { @offers(pick, suitable) and picks.count_of(pick) == 1 }
}

// The same, whatever is in them.
pub spec fn Group.allows(self, picks: [Pick]) -> Bool {
  @min <= picks.size <= @max and every pick in picks {
    picks.count_of(pick) == 1 and any option in @options {
      option.name == pick.option and option.price == pick.price and option.swap == pick.swap
    }
  }
}

pub spec fn price_of(picks: [Pick]) -> Int { picks.sum(pick => pick.price) }
pub spec fn swaps_in(picks: [Pick]) -> Int { picks.count(pick => pick.swap) }

// Whether one of the choices has as many swaps as these picks, and costs no more.
pub spec fn can_match(choices: [Choice], picks: [Pick]) -> Bool {
  any choice in choices {
    choice.swaps == swaps_in(picks) and choice.price <= price_of(picks)
  }
}

// Whether no way of choosing from the group beats all of these choices.
pub spec fn Group.is_covered_by(self, choices: [Choice], suitable: Set<Name>) -> Bool {
  every rival: List<Pick> {
    if @permits(rival, suitable) { can_match(choices, rival) }
  }
}

// Returns the cheapest suitable choice for each number of swaps that has one, fewest swaps first.
pub fn Group.cheapest_choices(self, suitable: Set<Name>) -> List<Choice> {
  claim every choice in result { @permits(choice.picks, suitable) }
  claim @is_covered_by(result, suitable)

  @suitable_pool(suitable).cheapest_choices()
}

// ## Pools

// Some of a group's options, of which from `min` to `max` are to be taken.
pub type Pool { picks: List<Pick>, min: OptionCount, max: OptionCount }
  claim @min <= @max
  claim every pick in @picks { @picks.count(other => other.option == pick.option) == 1 }

pub spec fn Pool.admits(self, picks: [Pick]) -> Bool {
  @min <= picks.size <= @max
    and every pick in picks { @picks.has(pick) and picks.count_of(pick) == 1 }
}

fn Option.pick(self) -> Pick { Pick { option: @name, price: @price, swap: @swap } }

pub fn Group.suitable_pool(self, suitable: Set<Name>) -> Pool {
  claim every picks: List<Pick> { result.admits(picks) == @permits(picks, suitable) }

  picks = @options
    .filter(option => option.contains.all(name => suitable.has(name)))
    .map(option => option.pick())
  Pool { picks, min: @min, max: @max }
}

pub fn Group.whole_pool(self) -> Pool {
  claim every picks: List<Pick> { result.admits(picks) == @allows(picks) }

  Pool { picks: @options.map(option => option.pick()), min: @min, max: @max }
}

fn Pool.cheapest_choices(self) -> List<Choice> {
  claim every choice in result { @admits(choice.picks) }
  claim every rival: List<Pick> {
    if @admits(rival) { can_match(result, rival) }
  }

  regular = @picks.filter(pick => not pick.swap).sorted_by(pick => pick.price)
  swaps = @picks.filter(pick => pick.swap).sorted_by(pick => pick.price)
  discount_count = regular.count(pick => pick.price < 0)

  // No pick is in both lists, so no choice has one twice.
  prove every pick: Pick {
    regular.count_of(pick) + swaps.count_of(pick) <= @picks.count_of(pick)
  }

  prove is_by_price(regular) and is_by_price(swaps)
  prove discount_count == discounts_in(regular)
  prove every pick in regular { not pick.swap }
  prove every pick in swaps { pick.swap }
  prove every pick in @picks {
    if pick.swap { swaps.has(pick) } else { regular.has(pick) }
  }

  prove every rival: List<Pick> {
    if @admits(rival) { is_drawn_from(rival, regular, swaps) }
  }

  var choices = List<Choice>()
  for swap_count in 0..=min(swaps.size, @max) {
    invariant every choice in choices { @admits(choice.picks) }
    invariant every rival: List<Pick> {
      if @admits(rival) and swaps_in(rival) < swap_count { can_match(choices, rival) }
    }

    // Take every discount that there's room for, and then only as many options as are required.
    regular_count = discount_count.clamp(@min - swap_count, @max - swap_count)
    prove every rival: List<Pick> {
      if @admits(rival) and swaps_in(rival) == swap_count {
        regular_count <= regular.size
          and price_of(regular[..regular_count]) + price_of(swaps[..swap_count]) <= price_of(rival)
      }
    } by {
      rival_is_dearer(rival, regular, swaps)
      discounts_are_cheapest(regular, @min - swap_count, @max - swap_count, rival.size - swap_count)
    }

    if regular_count > regular.size { continue }
    chosen = regular[..regular_count] + swaps[..swap_count]
    prove every pick: Pick { chosen.count_of(pick) <= @picks.count_of(pick) }
    prove every pick in chosen { @picks.has(pick) and chosen.count_of(pick) == 1 }
    prove swaps_in(swaps[..swap_count]) == swap_count
    prove swaps_in(chosen) == swap_count
    prove price_of(chosen) == price_of(regular[..regular_count]) + price_of(swaps[..swap_count])
    choices.push(Choice(chosen))
  }

  prove every rival: List<Pick> {
    if @admits(rival) { swaps_in(rival) <= min(swaps.size, @max) }
  }

  choices
}

// Options that have to be taken from a group. If it's exact, no others may be.
pub data Demand { options: List<Name>, is_exact: Bool }

pub spec fn Demand.is_met_by(self, picks: [Pick]) -> Bool {
  (every name in @options {
    any pick in picks { pick.option == name }
  }) and (not @is_exact or every pick in picks { @options.has(pick.option) })
}

// Returns the cheapest choice that meets the demand, for each number of swaps that has one. An
// exact demand's picks are in the order that `cheapest_choices` would give them.
pub fn Pool.cheapest_meeting(self, demand: Demand) -> List<Choice> {
  claim every choice in result { @admits(choice.picks) and demand.is_met_by(choice.picks) }
  claim every rival: List<Pick> {
    if @admits(rival) and demand.is_met_by(rival) { can_match(result, rival) }
  }

  fixed = @picks
    .filter(pick => demand.options.has(pick.option))
    .sorted_by(pick => (pick.swap, pick.price))
  prove every pick: Pick { fixed.count_of(pick) <= @picks.count_of(pick) }
  prove every pick: Pick {
    fixed.has(pick) == (@picks.has(pick) and demand.options.has(pick.option))
  }

  prove every pick in fixed { fixed.count_of(pick) == 1 }
  prove every rival: List<Pick> {
    if @admits(rival) and demand.is_met_by(rival) { is_split(rival, fixed, demand) }
  } by {
    rival_has_fixed(self, demand, fixed, rival)
  }

  if fixed.size > @max or not demand.options.all(name => fixed.any(pick => pick.option == name)) {
    return []
  }

  rest = Pool {
    picks: @picks.filter(pick => not demand.is_exact and not demand.options.has(pick.option)),
    min: max(@min - fixed.size, 0),
    max: @max - fixed.size,
  }

  fillings = rest.cheapest_choices()
  prove every filling in fillings {
    @admits(fixed + filling.picks) and demand.is_met_by(fixed + filling.picks)
  } by {
    filling_fits(self, demand, fixed, rest, filling.picks)
  }

  choices = fillings.map(filling => Choice(fixed + filling.picks))
  prove every rival: List<Pick> {
    if @admits(rival) and demand.is_met_by(rival) { can_match(choices, rival) }
  } by {
    rest_admits(self, demand, fixed, rest, rival)
    prove can_match(fillings, undemanded(rival, demand))
    prove every at, filling in fillings {
      choices[at].price == price_of(fixed) + filling.price
        and choices[at].swaps == swaps_in(fixed) + filling.swaps
    }
  }

  choices
}

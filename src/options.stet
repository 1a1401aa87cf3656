// Option groups, such as a burger's buns, and the cheapest ways to choose from one.
import json { Json }
import ./names { Name }

// These sizes are generous for a "small set" of swaps.
pub const max_options = 32
pub const max_cents = 1_000_000_000

// What an option adds to a dish's price. It's negative for a discount.
pub type Surcharge = Int where -max_cents <= it <= max_cents
pub type OptionCount = Int where 0 <= it <= max_options

// A swap departs from the dish as it's usually made, and a dish can limit how many it allows.
pub data Option { name: Name, contains: List<Name>, price: Surcharge = 0, swap: Bool = false }

// An order takes from `min` to `max` of the options, each at most once.
pub data Group { min: OptionCount, max: OptionCount, options: List<Option> }
  where options.size <= max_options, "can have 32 options at most",
    min <= max and min <= options.size, "min can't be over max or the number of options",
    every option in options { options.count(other => other.name == option.name) == 1 },
    "can't have two options with the same name"

pub Group is Json

// An option as an order shows it.
pub data Pick { option: Name, price: Surcharge, swap: Bool }

pub Pick is Json

// What an order takes from one group. The totals are kept because a search reads them often.
pub type Choice {
  pub readonly picks: List<Pick>,
  pub readonly price: Int,
  pub readonly swaps: Size,
}
  claim @price == @picks.sum(pick => pick.price)
  claim @swaps == @picks.count(pick => pick.swap)

fn Choice.new(take picks: List<Pick>) -> Choice {
  Choice { price: picks.sum(pick => pick.price), swaps: picks.count(pick => pick.swap), picks }
}

// Whether the pick is one of the group's options, as it's listed, and all that's in it is suitable.
pub spec fn Group.offers(self, pick: Pick, suitable: Set<Name>) -> Bool {
  any option in @options {
    option.name == pick.option
      and option.price == pick.price
      and option.swap == pick.swap
      and every name in option.contains { suitable.has(name) }
  }
}

pub spec fn Group.permits(self, picks: [Pick], suitable: Set<Name>) -> Bool {
  @min <= picks.size <= @max
    and every pick in picks { @offers(pick, suitable) and picks.count_of(pick) == 1 }
}

// Returns the cheapest suitable choice for each number of swaps that has one, fewest swaps first.
pub fn Group.cheapest_choices(self, suitable: Set<Name>) -> List<Choice> {
  claim every choice in result { @permits(choice.picks, suitable) }

  picks = @suitable_picks(suitable)
  regular = picks.filter(pick => not pick.swap).sorted_by(pick => pick.price)
  swaps = picks.filter(pick => pick.swap).sorted_by(pick => pick.price)
  discount_count = regular.count(pick => pick.price < 0)

  // No pick is in both lists, so no choice has one twice.
  prove every pick: Pick {
    regular.count_of(pick) + swaps.count_of(pick) <= picks.count_of(pick)
  }

  var choices = List<Choice>()
  for swap_count in 0..=min(swaps.size, @max) {
    invariant every choice in choices { @permits(choice.picks, suitable) }

    // Take every discount that there's room for, and then only as many options as are required.
    regular_count = discount_count.clamp(@min - swap_count, @max - swap_count)
    if regular_count > regular.size { continue }
    chosen = regular[..regular_count] + swaps[..swap_count]
    prove @min <= chosen.size <= @max
    prove every pick: Pick { chosen.count_of(pick) <= picks.count_of(pick) }
    prove every pick in chosen { picks.has(pick) and chosen.count_of(pick) == 1 }
    prove @permits(chosen, suitable)
    choices.push(Choice(chosen))
  }

  choices
}

fn Group.suitable_picks(self, suitable: Set<Name>) -> List<Pick> {
  claim every pick in result { @offers(pick, suitable) and result.count_of(pick) == 1 }

  @options
    .filter(option => option.contains.all(name => suitable.has(name)))
    .map(option => Pick { option: option.name, price: option.price, swap: option.swap })
}

// How the rules about a chosen order follow from those about each group's shortlist.
part of choosing

spec fn Shortlist.is_for(self, group: Group, suitable: Set<Name>) -> Bool {
  (every choice in @allowed {
    group.allows(choice.picks) and @demand.is_met_by(choice.picks)
  })
    and (every choice in @suitable {
      group.permits(choice.picks, suitable) and @demand.is_met_by(choice.picks)
    })
    and (every picks: List<Pick> {
      if group.allows(picks) and @demand.is_met_by(picks) { options.can_match(@allowed, picks) }
    })
    and every picks: List<Pick> {
      if group.permits(picks, suitable) and @demand.is_met_by(picks) {
        options.can_match(@suitable, picks)
      }
    }
}

spec fn are_for(shortlists: [read Shortlist], dish: Dish, current: Search) -> Bool {
  shortlists.size == dish.groups.size and every at, shortlist in shortlists {
    current.menu.groups.get(dish.groups[at]) is some(group)
      and shortlist.is_for(group, current.suitable)
  }
}

spec fn demands_in(shortlists: [read Shortlist]) -> List<Demand> {
  shortlists.map(shortlist => shortlist.demand)
}

// The suitable shortlists match any way to order that the diner could eat, and so any that works.
proof fn suitable_match_all(
  shortlists: [read Shortlist],
  suitable: [[Choice]],
  name: Name,
  current: Search,
) {
  require current.menu.dishes.has(name), are_for(shortlists, current.menu.dishes[name], current)
  require suitable.size == shortlists.size,
    every at, list in suitable { list == shortlists[at].suitable }

  spec dish = current.menu.dishes[name]
  spec demands = demands_in(shortlists)
  claim every way: Rival {
    if is_allowed(way, dish, demands, current.menu)
        and is_safe(way, dish, current.menu, current.wishes) {
      swaps.is_matched(way, suitable)
    }
  } by {
    prove every at, picks in way { options.can_match(suitable[at], picks) } by {
      search.safe_picks_are_permitted(
        picks,
        current.menu.groups[dish.groups[at]],
        current.menu,
        current.wishes.exclude,
        current.suitable,
      )
    }
  }

  claim every order: Order {
    if works(order, name, demands, current.menu, current.wishes) {
      swaps.is_matched(search.picks_of(order), suitable)
        and swaps.rival_swaps(search.picks_of(order)) == search.swap_count(order)
        and dish.price + swaps.rival_price(search.picks_of(order)) == order.price
    }
  } by {
    prove every at, choice in order.choices { options.can_match(suitable[at], choice.picks) } by {
      search.safe_picks_are_permitted(
        choice.picks,
        current.menu.groups[dish.groups[at]],
        current.menu,
        current.wishes.exclude,
        current.suitable,
      )
    }
  }
}

proof fn allowed_mix_is_allowed(
  shortlists: [read Shortlist],
  mix: [read Choice],
  dish: Dish,
  current: Search,
) {
  require are_for(shortlists, dish, current), swaps.swap_total(mix) <= dish.max_swaps
  require mix.size == shortlists.size,
    every at, choice in mix { shortlists[at].allowed.has(choice) }
  claim any way: Rival { is_allowed(way, dish, demands_in(shortlists), current.menu) }

  taken = mix.map(choice => choice.picks)

  // The mix itself is such a way.
  prove is_allowed(taken, dish, demands_in(shortlists), current.menu)
}

proof fn suitable_mix_is_safe(
  shortlists: [read Shortlist],
  mix: [read Choice],
  dish: Dish,
  current: Search,
) {
  require are_for(shortlists, dish, current),
    swaps.swap_total(mix) <= dish.max_swaps,
    current.suits(dish)
  require mix.size == shortlists.size,
    every at, choice in mix { shortlists[at].suitable.has(choice) }
  claim any way: Rival {
    is_allowed(way, dish, demands_in(shortlists), current.menu)
      and is_safe(way, dish, current.menu, current.wishes)
  }

  taken = mix.map(choice => choice.picks)
  prove swaps.rival_swaps(taken) == swaps.swap_total(mix)
  prove every at, picks in taken {
    current.menu.groups[dish.groups[at]].permits(picks, current.suitable)
  }

  prove is_allowed(taken, dish, demands_in(shortlists), current.menu)
  prove every at, picks in taken {
    search.are_safe(
      picks,
      current.menu.groups[dish.groups[at]],
      current.menu,
      current.wishes.exclude,
    )
  }
}

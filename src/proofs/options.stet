// Why the first few picks in order of price are the cheapest way to choose from a group.
part of options

spec fn is_by_price(picks: [Pick]) -> Bool {
  every later in 0..picks.size {
    every earlier in 0..later { picks[earlier].price <= picks[later].price }
  }
}

spec fn discounts_in(picks: [Pick]) -> Int { picks.count(pick => pick.price < 0) }

spec fn is_drawn_from(rival: [Pick], regular: [Pick], swaps: [Pick]) -> Bool {
  every pick in rival {
    rival.count_of(pick) == 1 and if pick.swap { swaps.has(pick) } else { regular.has(pick) }
  }
}

// No picks from a sorted list cost less than the same number from its start.
proof fn first_are_cheapest(sorted: [Pick], rival: [Pick]) {
  require is_by_price(sorted)
  require every pick in rival { sorted.has(pick) and rival.count_of(pick) == 1 }
  claim rival.size <= sorted.size and price_of(sorted[..rival.size]) <= price_of(rival)
  decreases sorted.size

  if sorted.last() is some(dearest) {
    // If the rival has the dearest pick, leave it out of both, and compare what remains.
    cheaper = sorted[..sorted.size - 1]
    if rival.find(dearest) is some(at) {
      rest = rival.without(at)
      prove every pick: Pick {
        rest.count_of(pick) == rival.count_of(pick) - Int(pick == dearest)
      }

      first_are_cheapest(cheaper, rest)
    } else {
      first_are_cheapest(cheaper, rival)
    }
  }
}

// That holds of a rival's regular picks, and of its swaps.
proof fn rival_is_dearer(rival: [Pick], regular: [Pick], swaps: [Pick]) {
  require is_by_price(regular), is_by_price(swaps), is_drawn_from(rival, regular, swaps)
  claim swaps_in(rival) <= swaps.size
    and rival.size - swaps_in(rival) <= regular.size
    and price_of(regular[..rival.size - swaps_in(rival)]) + price_of(swaps[..swaps_in(rival)])
      <= price_of(rival)

  kept = rival.filter(pick => not pick.swap)
  swapped = rival.filter(pick => pick.swap)
  first_are_cheapest(regular, kept)
  first_are_cheapest(swaps, swapped)
  prove swapped.size == swaps_in(rival) and kept.size == rival.size - swaps_in(rival)
}

// Of the counts from `low` to `high`, the one that's nearest the number of discounts costs least.
proof fn discounts_are_cheapest(sorted: [Pick], low: Int, high: Int, count: Int) {
  require is_by_price(sorted), low <= count <= high, 0 <= count <= sorted.size

  spec best = max(low, min(discounts_in(sorted), high))
  claim 0 <= best <= sorted.size and price_of(sorted[..best]) <= price_of(sorted[..count])
}

// ## Demands

// Picks that meet a demand are the fixed ones, which it names, and some from the rest of the pool.
spec fn are_fixed(fixed: [Pick], pool: Pool, demand: Demand) -> Bool {
  (every pick: Pick {
    fixed.has(pick) == (pool.picks.has(pick) and demand.options.has(pick.option))
  }) and every pick in fixed { fixed.count_of(pick) == 1 }
}

spec fn is_rest(rest: Pool, pool: Pool, demand: Demand, fixed: [Pick]) -> Bool {
  rest.min == max(pool.min - fixed.size, 0)
    and rest.max == pool.max - fixed.size
    and every pick: Pick {
      rest.picks.has(pick)
        == (pool.picks.has(pick) and not demand.is_exact and not demand.options.has(pick.option))
    }
}

spec fn undemanded(picks: [Pick], demand: Demand) -> List<Pick> {
  picks.filter(pick => not demand.options.has(pick.option))
}

spec fn is_split(rival: [Pick], fixed: [Pick], demand: Demand) -> Bool {
  rival.size == fixed.size + undemanded(rival, demand).size
    and price_of(rival) == price_of(fixed) + price_of(undemanded(rival, demand))
    and swaps_in(rival) == swaps_in(fixed) + swaps_in(undemanded(rival, demand))
}

proof fn rival_has_fixed(pool: Pool, demand: Demand, fixed: [Pick], rival: [Pick]) {
  require are_fixed(fixed, pool, demand), pool.admits(rival), demand.is_met_by(rival)
  claim is_split(rival, fixed, demand)

  demanded = rival.filter(pick => demand.options.has(pick.option))
  prove every one in pool.picks {
    every other in pool.picks { one.option != other.option or one == other }
  }

  prove every pick in fixed { rival.has(pick) }
  prove every pick in demanded { fixed.has(pick) and demanded.count_of(pick) == 1 }
  prove every pick in fixed { demanded.has(pick) }
  prove is_permutation(demanded, fixed)
  prove price_of(demanded) == price_of(fixed)
  prove swaps_in(demanded) == swaps_in(fixed)
}

proof fn rest_admits(pool: Pool, demand: Demand, fixed: [Pick], rest: Pool, rival: [Pick]) {
  require is_rest(rest, pool, demand, fixed), is_split(rival, fixed, demand)
  require pool.admits(rival), demand.is_met_by(rival)
  claim rest.admits(undemanded(rival, demand))
}

proof fn filling_fits(pool: Pool, demand: Demand, fixed: [Pick], rest: Pool, filling: [Pick]) {
  require are_fixed(fixed, pool, demand), is_rest(rest, pool, demand, fixed), rest.admits(filling)
  require every name in demand.options {
    any pick in fixed { pick.option == name }
  }

  claim pool.admits(fixed + filling) and demand.is_met_by(fixed + filling)
}

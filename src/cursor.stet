// A diner's place in a search's answer, which is in order of the dishes' names, and the choices
// that they have made. A cursor keeps no orders and no menu, so it takes little memory, and each
// reply is worked out from the latest menu.
import json { Json }
import ./choosing { Choices, PricedGroup }
import ./menu { Menu }
import ./names { Name }
import ./rejection { Reason, Rejection }
import ./search { Order, Search, Wishes }
import ./state { Published }
import ./swaps { SwapLimit }

pub const max_page_size = 100

// A page stays in memory until the diner has read it, so one with large orders ends early.
const picks_per_page = 2_000

const max_remembered = 10

pub type PageSize = Int where 1 <= it <= max_page_size

// `unlisted` has the exclusions that the menu doesn't list, if the search allows those.
pub data Page { revision: Size, orders: List<Order>, more: Bool, unlisted: List<Name>? }

pub Page is Json

// The reply to CHOOSE.
pub data Quote {
  revision: Size,
  order: Order,
  max_swaps: SwapLimit,
  groups: List<PricedGroup>,
  unlisted: List<Name>?,
}

pub Quote is Json

pub type Cursor {
  pub readonly wishes: Wishes,
  pub readonly revision: Size,  // Every page so far is true of the menu with this revision.
  last_dish: Text = "",  // The last that was sent. Every name sorts after "".
  pub readonly remembered: Map<Name, Frozen<Choices>> = Map(),  // each dish's last accepted CHOOSE
}
  claim @remembered.size <= max_remembered

pub fn Cursor.new(published: Published, take wishes: Wishes) -> Cursor {
  claim if succeeds {
    result.wishes == wishes and result.revision == published.revision and result.last_dish == ""
  }

  claim if succeeds { result.remembered.is_empty() }

  search.check_exclusions(published.menu, wishes)
  Cursor { wishes, revision: published.revision }
}

// Returns the next page, and the cursor for the one after it. Fails with :restart if the latest
// menu gives this diner a different answer, whether in the pages so far or in those to come, or for
// choices that it remembers, or if it no longer lists an exclusion. `seen` is the menu that this
// cursor was made from.
pub fn Cursor.next_page(
  self,
  seen: Published,
  latest: Published,
  size: PageSize,
) -> (Page, Cursor) {
  require seen.revision == @revision
  require @wishes.allow_unlisted or every name in @wishes.exclude { seen.menu.lists(name) }
  claim if succeeds {
    result.0.revision == latest.revision
      and is_page(result.0, size, @last_dish, result.1.last_dish, latest.menu, @wishes)
  }

  claim if succeeds { are_unlisted(result.0.unlisted, latest.menu, @wishes) }
  claim if succeeds {
    result.1.wishes == @wishes and result.1.revision == latest.revision
  }

  claim if succeeds { identical(result.1.remembered, @remembered) }

  // A search goes on into a new menu only if that offers exactly the same orders.
  claim if succeeds and latest.revision != seen.revision {
    every name: Name {
      Search(seen.menu, @wishes).best_order(name) == Search(latest.menu, @wishes).best_order(name)
    }
  }

  // Each CHOOSE that it remembers has to be accepted too, and get the same order.
  claim if succeeds and latest.revision != seen.revision {
    @keeps_orders(Search(seen.menu, @wishes), Search(latest.menu, @wishes))
  }

  // And it's only stopped by a new answer, or by an exclusion that's no longer listed.
  claim if fails { fails Rejection { reason: :restart, .. } }
  claim if fails and stay_listed(@wishes.exclude, seen.menu, latest.menu) {
    latest.revision != seen.revision
      and (not @keeps_orders(Search(seen.menu, @wishes), Search(latest.menu, @wishes))
        or any name: Name {
          Search(seen.menu, @wishes).best_order(name)
            != Search(latest.menu, @wishes).best_order(name)
        })
  }

  claim if succeeds { stay_listed(@wishes.exclude, seen.menu, latest.menu) }

  current = @resume(seen, latest)
  page = page_after(@last_dish, current, latest.revision, size)
  next = Cursor {
    ..self,
    revision: latest.revision,
    last_dish: page.orders.last()?.dish else @last_dish,
  }

  (page, next)
}

// Answers a CHOOSE, and returns the cursor to go on with, which is at the same place in the pages.
// Fails with :restart just when `next_page` would.
pub fn Cursor.choose(
  self,
  seen: Published,
  latest: Published,
  name: Name,
  choices: Choices,
) -> (Quote, Cursor) {
  require seen.revision == @revision
  require @wishes.allow_unlisted or every excluded in @wishes.exclude { seen.menu.lists(excluded) }
  claim if succeeds {
    result.0.revision == latest.revision
      and latest.menu.dishes.get(name)?.max_swaps == some(result.0.max_swaps)
      and choosing.is_chosen(result.0.order, name, choices, latest.menu, @wishes)
      and choosing.are_priced(result.0.groups, name, choices, latest.menu, @wishes)
      and are_unlisted(result.0.unlisted, latest.menu, @wishes)
  }

  claim if succeeds {
    result.1.wishes == @wishes
      and result.1.revision == latest.revision
      and result.1.last_dish == @last_dish
  }

  // It remembers these choices, which lead to the order that was sent, and forgets no other dish.
  claim if succeeds {
    chosen_order(Search(latest.menu, @wishes), name, choices) == some(result.0.order)
      and if choices.is_empty() {
        not result.1.remembered.has(name)
      } else {
        result.1.remembered.get(name) is some(kept) and identical(kept, Frozen.of(choices))
      }
  }

  claim if succeeds {
    every other: Name {
      other == name or identical(result.1.remembered.get(other), @remembered.get(other))
    }
  }

  claim (fails Rejection { reason: :restart, .. }) == (@next_page(seen, latest, 1) fails _)
  claim if fails Rejection { reason: :quota, .. } {
    @remembered.size == 10
      and not @remembered.has(name)
      and not choices.is_empty()
      and chosen_order(Search(latest.menu, @wishes), name, choices) is not none
  }

  claim if fails refusal and refusal.reason is not :restart | :quota {
    choosing.is_refused(refusal.reason, name, choices, latest.menu, @wishes)
  }

  current = @resume(seen, latest)
  order = choosing.best_order(current, name, choices)

  // With no choices the order is the page's, which is watched anyway.
  var remembered = @remembered
  if choices.is_empty() {
    remembered.swap_remove(name)
  } else {
    remembered[name] = Frozen.of(choices)
  }

  if remembered.size > max_remembered {
    fail Rejection(:quota, "a search remembers choices for {max_remembered} dishes at most")
  }

  quote = Quote {
    revision: latest.revision,
    order,
    max_swaps: latest.menu.dishes[name].max_swaps,
    groups: choosing.priced_groups(current, name, choices),
    unlisted: unlisted_exclusions(current.menu, current.wishes),
  }

  (quote, Cursor { ..self, revision: latest.revision, remembered })
}

// Returns the search of the latest menu, unless the diner has to start again.
fn Cursor.resume(self, seen: Published, latest: Published) -> Search {
  require seen.revision == @revision
  require @wishes.allow_unlisted or every name in @wishes.exclude { seen.menu.lists(name) }

  // An ingredient that has gone may have been renamed, and then it's no longer excluded.
  were_listed = @wishes.exclude.filter(name => seen.menu.lists(name))
  search.check_listed(latest.menu, were_listed) catch unlisted {
    fail Rejection(:restart, unlisted.message)
  }

  current = Search(latest.menu, @wishes)
  if latest.revision == seen.revision { return current }
  earlier = Search(seen.menu, @wishes)
  if not (have_same_pages(earlier, current) and @remembered_orders_stand(earlier, current)) {
    fail Rejection(:restart, "the menu has changed, so drop these results and search again")
  }

  current
}

fn page_after(last_dish: Text, current: Search, revision: Size, size: PageSize) -> Page {
  claim result.revision == revision
  claim are_unlisted(result.unlisted, current.menu, current.wishes)
  claim is_page(
    result,
    size,
    last_dish,
    result.orders.last()?.dish else last_dish,
    current.menu,
    current.wishes,
  )

  unlisted = unlisted_exclusions(current.menu, current.wishes)
  names = current.menu.dishes.keys().filter(name => name > last_dish).sorted()
  prove every later in 0..names.size {
    every earlier in 0..later { names[earlier] < names[later] }
  }

  prove every name in names { name > last_dish }
  prove every name, _ in current.menu.dishes { name <= last_dish or names.has(name) }
  var orders = List<Order>(), pick_count = 0
  for done, name in names {
    invariant orders.size <= size and are_offers(orders, last_dish, current.menu, current.wishes)
    invariant pick_count == picks_in(orders)
    invariant every order in orders {
      every at in done..names.size { order.dish < names[at] }
    }

    invariant every rival: Order {
      if search.is_right(rival, current.menu, current.wishes) and names[..done].has(rival.dish) {
        any order in orders { order.dish == rival.dish }
      }
    }

    order = current.best_order(name) else continue
    if orders.size == size or pick_count >= picks_per_page {
      return Page { revision, orders, more: true, unlisted }
    }

    pick_count += order.choices.sum(choice => choice.picks.size)
    orders.push(order)
  }

  Page { revision, orders, more: false, unlisted }
}

fn unlisted_exclusions(menu: Menu, wishes: Wishes) -> List<Name>? {
  claim are_unlisted(result, menu, wishes)

  if not wishes.allow_unlisted { return none }
  Set.of(wishes.exclude).keys().filter(name => not menu.lists(name)).sorted()
}

// Whether both offer the same dishes, each with the same best order.
fn have_same_pages(earlier: Search, later: Search) -> Bool {
  claim result == every name: Name { earlier.best_order(name) == later.best_order(name) }

  earlier.menu.dishes.all((name, _) => earlier.best_order(name) == later.best_order(name))
    and later.menu.dishes.all(
      (name, _) => earlier.menu.dishes.has(name) or later.best_order(name) is none
    )
}

// Whether each CHOOSE that the cursor remembers still gets the same order.
fn Cursor.remembered_orders_stand(self, earlier: Search, later: Search) -> Bool {
  claim result == @keeps_orders(earlier, later)

  @remembered.all(
    (name, choices) => chosen_order(later, name, choices) is some(order)
      and chosen_order(earlier, name, choices) == order
  )
}

// Returns none if the choices are refused.
fn chosen_order(current: Search, name: Name, choices: Choices) -> Order? {
  claim if result is some(order) {
    choosing.is_chosen(order, name, choices, current.menu, current.wishes)
  }

  claim if result is none {
    any reason: Reason {
      choosing.is_refused(reason, name, choices, current.menu, current.wishes)
    }
  }

  choosing.best_order(current, name, choices) catch _ { return none }
}

// ## What's proved of every page

// Whether the page has all that can be offered after the dish `from`, up to the dish `to`. The next
// page goes on from there, so the pages leave no dish out and have none twice.
spec fn is_page(page: Page, size: Int, from: Text, to: Text, menu: Menu, wishes: Wishes) -> Bool {
  are_offers(page.orders, from, menu, wishes)
    and to == (page.orders.last()?.dish else from)
    and (every rival: Order {
      if search.is_right(rival, menu, wishes) and from < rival.dish <= to {
        any order in page.orders { order.dish == rival.dish }
      }
    })
    and page.more == (any rival: Order { search.is_right(rival, menu, wishes) and rival.dish > to })
    and page.orders.size <= size
    and if page.more {
      page.orders.size == size or picks_in(page.orders) >= picks_per_page
    }
}

// A search that allows unlisted exclusions is told of exactly those, in order and once each.
spec fn are_unlisted(reported: List<Name>?, menu: Menu, wishes: Wishes) -> Bool {
  names = reported else return not wishes.allow_unlisted
  wishes.allow_unlisted
    and (every name: Name {
      names.has(name) == (wishes.exclude.has(name) and not menu.pantry.ingredients.has(name))
    })
    and every at in 1..names.size { names[at - 1] < names[at] }
}

// Whether each CHOOSE that's remembered is still accepted, and gets the same order.
spec fn Cursor.keeps_orders(self, earlier: Search, later: Search) -> Bool {
  every name, choices in @remembered {
    chosen_order(later, name, choices) is some(order)
      and chosen_order(earlier, name, choices) == order
  }
}

spec fn stay_listed(names: [Name], earlier: Menu, later: Menu) -> Bool {
  every name in names {
    if earlier.pantry.ingredients.has(name) { later.pantry.ingredients.has(name) }
  }
}

spec fn picks_in(orders: [Order]) -> Int {
  orders.sum(order => order.choices.sum(choice => choice.picks.size))
}

// Whether each is the best right order of its dish, and their names rise from after `from`.
spec fn are_offers(orders: [Order], from: Text, menu: Menu, wishes: Wishes) -> Bool {
  every at, order in orders {
    search.is_right(order, menu, wishes)
      and search.is_unbeaten(order, order.dish, menu, wishes)
      and from < order.dish
      and every earlier in 0..at { orders[earlier].dish < order.dish }
  }
}

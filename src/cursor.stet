// A diner's place in a search's answer, which is in order of the dishes' names. A cursor keeps no
// orders, so it takes little memory, and each page is worked out from the latest menu.
import json { Json }
import ./names { Name }
import ./rejection { Rejection }
import ./search { Order, Search, Wishes }
import ./state { Published }

pub const max_page_size = 100

pub type PageSize = Int where 1 <= it <= max_page_size

pub data Page { revision: Size, orders: List<Order>, more: Bool }

pub Page is Json

pub type Cursor {
  pub readonly wishes: Wishes,
  pub readonly seen: Published,  // Every page so far is true of this menu.
  last_dish: Text = "",          // The last that was sent. Every name sorts after "".
}

pub fn Cursor.new(published: Published, take wishes: Wishes) -> Cursor {
  claim if succeeds {
    result.wishes == wishes and identical(result.seen, published)
  }

  search.check_exclusions(published.menu, wishes)
  Cursor { wishes, seen: published }
}

// Returns the next page, and the cursor for the one after it. Fails with :restart if the latest
// menu gives this diner a different answer, whether in the pages so far or in those to come.
pub fn Cursor.next_page(self, latest: Published, size: PageSize) -> (Page, Cursor) {
  claim if succeeds {
    every order in result.0.orders { search.is_right(order, latest.menu, @wishes) }
  }

  claim if succeeds {
    result.1.wishes == @wishes and identical(result.1.seen, latest)
  }

  // A search goes on into a new menu only if that offers exactly the same orders.
  claim if succeeds and latest.revision != @seen.revision {
    every name: Name {
      Search(@seen.menu, @wishes).cheapest_order(name)
        == Search(latest.menu, @wishes).cheapest_order(name)
    }
  }

  current = Search(latest.menu, @wishes) catch unlisted {
    fail Rejection(:restart, unlisted.message)
  }

  if latest.revision != @seen.revision
      and not have_same_answer(Search(@seen.menu, @wishes), current) {
    fail Rejection(:restart, "the menu has changed, so drop these results and search again")
  }

  var page = Page { revision: latest.revision, orders: [], more: false }
  for name in latest.menu.dishes.keys().filter(name => name > @last_dish).sorted() {
    order = current.cheapest_order(name) else continue
    if page.orders.size == size {
      page.more = true
      break
    }

    page.orders.push(order)
  }

  next = Cursor {
    wishes: @wishes,
    seen: latest,
    last_dish: page.orders.last()?.dish else @last_dish,
  }

  (page, next)
}

fn have_same_answer(earlier: Search, later: Search) -> Bool {
  claim if result {
    every name: Name { earlier.cheapest_order(name) == later.cheapest_order(name) }
  }

  earlier.menu.dishes.all((name, _) => earlier.cheapest_order(name) == later.cheapest_order(name))
    and later.menu.dishes.all(
      (name, _) => earlier.menu.dishes.has(name) or later.cheapest_order(name) is none
    )
}

// A diner's place in a search's answer, which is in order of the dishes' names. A cursor keeps no
// orders, so it takes little memory, and each page is worked out from the latest menu.
import json { Json }
import ./search { Order, Search, Wishes }
import ./state { Published }

pub const max_page_size = 100

pub type PageSize = Int where 1 <= it <= max_page_size

pub data Page { revision: Size, orders: List<Order>, more: Bool }

pub Page is Json

pub type Cursor {
  pub readonly wishes: Wishes,
  last_dish: Text = "",  // The last that was sent. Every name sorts after "".
}

pub fn Cursor.new(published: Published, take wishes: Wishes) -> Cursor {
  search.check_exclusions(published.menu, wishes)
  Cursor { wishes }
}

// Returns the next page, and the cursor for the one after it.
pub fn Cursor.next_page(self, latest: Published, size: PageSize) -> (Page, Cursor) {
  claim if succeeds {
    every order in result.0.orders { search.is_right(order, latest.menu, @wishes) }
  }

  claim if succeeds { result.1.wishes == @wishes }

  current = Search(latest.menu, @wishes)
  var page = Page { revision: latest.revision, orders: [], more: false }
  for name in latest.menu.dishes.keys().filter(name => name > @last_dish).sorted() {
    order = current.cheapest_order(name) else continue
    if page.orders.size == size {
      page.more = true
      break
    }

    page.orders.push(order)
  }

  next = Cursor { wishes: @wishes, last_dish: page.orders.last()?.dish else @last_dish }
  (page, next)
}

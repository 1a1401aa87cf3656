// A connection's search between its requests: a cursor, and a hold on the menu that it last saw.
import cores
import server/config
import ./choosing { Choices }
import ./cursor { Cursor, Page, PageSize, Quote }
import ./held { HeldMenus, Hold }
import ./names { Name }
import ./rejection { Rejection }
import ./search { Wishes }
import ./state { Published }
import ./storage { latest_menu }

pub type OpenSearch {
  pub readonly restaurant: Name,
  pub readonly cursor: Cursor,
  pub readonly used_at: MonotonicTime,
  hold: Hold,
}
  claim @hold.restaurant == @restaurant

pub fn OpenSearch.new(restaurant: Name, wishes: Wishes, tokens: config.Tokens) -> OpenSearch {
  claim if succeeds {
    any latest_menu(name, _) returned found {
      name == result.restaurant and found.revision == result.cursor.revision
    }
  }

  published = latest_menu(restaurant, tokens)
  OpenSearch {
    restaurant,
    cursor: Cursor(published, wishes),
    hold: Hold(restaurant, published),
    used_at: Clock.monotonic(),
  }
}

pub fn OpenSearch.next_page(edit self, size: PageSize, tokens: config.Tokens) -> Page {
  // Each page is made from a menu that was read after it was asked for.
  claim before Cursor.next_page(_, _, given, _) {
    any latest_menu(restaurant, _) returned found {
      restaurant == old @restaurant and identical(found, given)
    }
  }

  // It's compared with the menu that's kept for this restaurant, at the revision that it last saw.
  claim before Cursor.next_page(_, given, _, _) {
    any HeldMenus.find(restaurant, revision) returned found {
      restaurant == old @restaurant
        and revision == old @cursor.revision
        and identical(found, some(given))
    }
  }

  claim before Cursor.next_page(from, _, _, count) {
    identical(from, old @cursor) and count == size
  }

  claim @restaurant == old @restaurant and @cursor.wishes == old @cursor.wishes

  claim if fails {
    identical(@cursor, old @cursor) and @used_at == old @used_at and HeldMenus.add never called
  }

  claim if succeeds {
    any Cursor.next_page(_, _, _, _) returned turned {
      result == turned.0 and identical(@cursor, turned.1)
    }
  }

  @advance(tokens, (from, seen, latest) => from.next_page(seen, latest, size))
}

pub fn OpenSearch.choose(edit self, dish: Name, choices: Choices, tokens: config.Tokens) -> Quote {
  // It's answered from the same menus as a page would be.
  claim before Cursor.choose(_, _, given, _, _) {
    any latest_menu(restaurant, _) returned found {
      restaurant == old @restaurant and identical(found, given)
    }
  }

  claim before Cursor.choose(_, given, _, _, _) {
    any HeldMenus.find(restaurant, revision) returned found {
      restaurant == old @restaurant
        and revision == old @cursor.revision
        and identical(found, some(given))
    }
  }

  claim before Cursor.choose(from, _, _, name, wanted) {
    identical(from, old @cursor) and name == dish and identical(wanted, choices)
  }

  claim @restaurant == old @restaurant and @cursor.wishes == old @cursor.wishes
  claim if succeeds {
    any Cursor.choose(_, _, _, _, _) returned answered {
      result == answered.0 and identical(@cursor, answered.1)
    }
  }

  // A refusal leaves the search as it was.
  claim if fails {
    identical(@cursor, old @cursor) and @used_at == old @used_at and HeldMenus.add never called
  }

  @advance(tokens, (from, seen, latest) => from.choose(seen, latest, dish, choices))
}

// Works out a reply and the next cursor with `answer`, and then moves on to the latest menu.
inline fn OpenSearch.advance<R: Copy + Owned>(
  edit self,
  tokens: config.Tokens,
  answer: pure fn(Cursor, Published, Published) -> (R, Cursor) fails Rejection,
) -> R {
  seen = HeldMenus.find(@restaurant, @cursor.revision)
    else fail Rejection(:restart, "these results are from a menu that's too old, so search again")
  latest = latest_menu(@restaurant, tokens)

  // A large menu takes a while, and other connections shouldn't wait for it.
  (reply, next) = cores.compute(() => answer(@cursor, seen, latest))
    else fail Rejection(:try_later, "the server is busy")

  // A new hold can push this search's menu or another's off the shelf, so it's only taken once the
  // request can't be refused.
  @hold.move_to(latest)
  @cursor = next
  @used_at = Clock.monotonic()
  reply
}

// Handles one connection. A write gets its reply only once it's on disk.
import cores
import json { Json }
import net
import tasks
import server/config
import server/listener
import server/rules
import server/saved_state
import ./choosing { Choices }
import ./cursor { Cursor, Page, PageSize, Quote }
import ./held { HeldMenus, Hold }
import ./login { Owner }
import ./names { Name }
import ./protocol { Change, Query }
import ./rejection { Rejection }
import ./replies
import ./search { Wishes }
import ./state { database, Published }
import ./turns

const max_line_size = 64 << 10
const idle_timeout = 10m

pub const options: listener.Options = listener.Options {
  idle_timeout,
  evict_when_full: :any_idle,  // Diners who have walked away mustn't lock out an owner.
  queues_new_callers: false,   // That's one line for all restaurants, and each has its own turns.
  request_read_timeout: 30s,
  shutdown_timeout: 4s,
  files_per_connection: 0,
  memory_per_connection: 16 * max_line_size,  // A line of short names grows when it's parsed.
  limits: tasks.Limits { cpu: :per_slice(10s), memory: 256 << 20 },
}

data IngredientsReply is Json { revision: Size, ingredients: List<Name> }

// What the server remembers about a connection.
type Session { owner: Owner? = none, search: OpenSearch? = none }

type OpenSearch { restaurant: Name, cursor: Cursor, hold: Hold, used_at: MonotonicTime }
  claim @hold.restaurant == @restaurant

pub fn handle_connection(edit connection: listener.Connection, tokens: config.Tokens) {
  var session = Session {}
  loop {
    connection.flush()      // The last reply mustn't wait for a request that has already arrived.
    connection.mark_idle()  // A shutdown doesn't wait for a connection that is between requests.
    line = connection.read_line(max_line_size)
    reply = session.respond(line, connection.socket, tokens) catch rejection {
      connection.send("{rejection.line()}\n")
      if rejection.ends_connection() { return }
      continue
    }

    connection.send(reply + "\n")
  }
}

pub fn send_goodbye(socket: net.Conn, reason: listener.EndReason) {
  rejection = match reason {
    :full => Rejection(:try_later, "the server is full")
    :too_long => Rejection(:bad, "a line may have {max_line_size} bytes")
    :draining | :idle | :stopped(_) | :closed | :aborted => return
  }

  _ = Net.write(socket, "{rejection.line()}\n")
}

fn Session.respond(edit self, line: [u8], socket: net.Conn, tokens: config.Tokens) -> Text {
  claim never uses saved_state.Store except [latest_menu, run_query, run_change]

  // The only change that's made is the one that was sent, for the owner who had logged in.
  claim before replies.to_change(_, owner, change) {
    (old @owner)?.restaurant == some(owner.restaurant)
      and protocol.parse(line) returned :change(change)
  }

  claim before replies.to_query(_, owner, _) { (old @owner)?.restaurant == some(owner.restaurant) }

  // No menu is served that nobody could correct.
  claim before state.State.published(_, restaurant) { tokens.has(restaurant) }

  // A menu is only kept under the name of the restaurant that published it.
  claim before HeldMenus.add(restaurant, kept) {
    any latest_menu(name, _) returned found { name == restaurant and identical(found, kept) }
  }

  // A search has just what its SEARCH asked for, whatever requests have come since.
  claim if @search is some(open) {
    (protocol.parse(line) returned :search(open.restaurant, open.cursor.wishes))
      or (not protocol.is_search(line)
        and (old @search) is some(earlier)
        and open.restaurant == earlier.restaurant
        and open.cursor.wishes == earlier.cursor.wishes)
  }

  // A CHOOSE is answered for the dish and the choices that were sent.
  claim before OpenSearch.choose(_, dish, choices, _) {
    any protocol.parse(sent) returned request {
      sent == line
        and request is :choose(name, wanted)
        and name == dish
        and identical(wanted, choices)
    }
  }

  // A search holds on to its menu, so one that's left unused would keep an old menu in memory.
  now = Clock.monotonic()
  if @search is some(open) and now - open.used_at > idle_timeout { @search = none }

  // If a new search is rejected, the old one mustn't answer for it, with the old exclusions.
  if protocol.is_search(line) { @search = none }

  match protocol.parse(line) {
    :login(token) => {
      @owner = none  // A failed login mustn't leave the client editing the previous restaurant.
      owner = login.log_in(socket, token, tokens)
      @owner = owner
      "OK {owner.restaurant}"
    }
    :query(query) => run_query(@logged_in(), query)
    :change(change) => run_change(@logged_in(), change)
    :ingredients(restaurant) =>
      turns.in_turn(restaurant, :menu_lookup, () => list_ingredients(restaurant, tokens))
    :search(restaurant, wishes) => {
      open = turns.in_turn(restaurant, :menu_lookup, () => OpenSearch(restaurant, wishes, tokens))
      reply = "OK {open.cursor.revision}"
      @search = open
      reply
    }
    :next(size) => @go_on((edit open) => open.next_page(size, tokens))
    :choose(dish, choices) => @go_on((edit open) => open.choose(dish, choices, tokens))
  }
}

// Takes a step of the connection's search, in its restaurant's turn.
fn Session.go_on<R: Json + Owned>(
  edit self,
  step: fn(edit OpenSearch) -> R fails Rejection,
) -> Text {
  edit open = @search else fail Rejection(:no_search, "send SEARCH first")
  reply = turns.in_turn(copy open.restaurant, :page, () => step(edit open)) catch rejection {
    if rejection.reason is :restart { @search = none }
    fail rejection
  }

  "OK {json.encode(reply)}"
}

fn Session.logged_in(self) -> Owner { @owner else fail Rejection(:login, "log in first") }

fn list_ingredients(restaurant: Name, tokens: config.Tokens) -> Text {
  published = latest_menu(restaurant, tokens)
  ingredients = published.menu.pantry.ingredients.keys().sorted()
  "OK {json.encode(IngredientsReply { revision: published.revision, ingredients })}"
}

fn OpenSearch.new(restaurant: Name, wishes: Wishes, tokens: config.Tokens) -> OpenSearch {
  claim if succeeds {
    any latest_menu(name, _) returned found {
      name == result.restaurant and found.revision == result.cursor.revision
    }
  }

  published = latest_menu(restaurant, tokens)
  OpenSearch {
    restaurant,
    cursor: Cursor(published, wishes),
    hold: Hold(restaurant, published),
    used_at: Clock.monotonic(),
  }
}

fn OpenSearch.next_page(edit self, size: PageSize, tokens: config.Tokens) -> Page {
  // Each page is made from a menu that was read after it was asked for.
  claim before Cursor.next_page(_, _, given, _) {
    any latest_menu(restaurant, _) returned found {
      restaurant == old @restaurant and identical(found, given)
    }
  }

  // It's compared with the menu that's kept for this restaurant, at the revision that it last saw.
  claim before Cursor.next_page(_, given, _, _) {
    any HeldMenus.find(restaurant, revision) returned found {
      restaurant == old @restaurant
        and revision == old @cursor.revision
        and identical(found, some(given))
    }
  }

  claim before Cursor.next_page(from, _, _, count) {
    identical(from, old @cursor) and count == size
  }

  claim @restaurant == old @restaurant and @cursor.wishes == old @cursor.wishes

  claim if fails {
    identical(@cursor, old @cursor) and HeldMenus.add never called
  }

  claim if succeeds {
    any Cursor.next_page(_, _, _, _) returned turned {
      result == turned.0 and identical(@cursor, turned.1)
    }
  }

  seen = @seen_menu()
  latest = latest_menu(@restaurant, tokens)

  // A large menu takes a while, and other connections shouldn't wait for it.
  (page, next) = cores.compute(() => @cursor.next_page(seen, latest, size))
    else fail Rejection(:try_later, "the server is busy")
  @cursor = next
  @hold.move_to(latest)
  @used_at = Clock.monotonic()
  page
}

fn OpenSearch.choose(edit self, dish: Name, choices: Choices, tokens: config.Tokens) -> Quote {
  // It's answered from the same menus as a page would be.
  claim before Cursor.choose(_, _, given, _, _) {
    any latest_menu(restaurant, _) returned found {
      restaurant == old @restaurant and identical(found, given)
    }
  }

  claim before Cursor.choose(_, given, _, _, _) {
    any HeldMenus.find(restaurant, revision) returned found {
      restaurant == old @restaurant
        and revision == old @cursor.revision
        and identical(found, some(given))
    }
  }

  claim before Cursor.choose(from, _, _, name, wanted) {
    identical(from, old @cursor) and name == dish and identical(wanted, choices)
  }

  claim @restaurant == old @restaurant and @cursor.wishes == old @cursor.wishes
  claim if succeeds {
    any Cursor.choose(_, _, _, _, _) returned answered {
      result == answered.0 and identical(@cursor, answered.1)
    }
  }

  // A refusal leaves the search as it was.
  claim if fails {
    identical(@cursor, old @cursor) and @used_at == old @used_at and HeldMenus.add never called
  }

  seen = @seen_menu()
  latest = latest_menu(@restaurant, tokens)
  (quote, next) = cores.compute(() => @cursor.choose(seen, latest, dish, choices))
    else fail Rejection(:try_later, "the server is busy")

  // A hold can push `seen` off the shelf, so a refused CHOOSE mustn't take one.
  @hold.move_to(latest)
  @cursor = next
  @used_at = Clock.monotonic()
  quote
}

fn OpenSearch.seen_menu(self) -> Published {
  HeldMenus.find(@restaurant, @cursor.revision)
    else fail Rejection(:restart, "these results are from a menu that's too old, so search again")
}

// ## The only ways to the stored data

fn latest_menu(restaurant: Name, tokens: config.Tokens) -> Published {
  claim if succeeds {
    any state.State.published(_, name) returned found {
      name == restaurant and identical(found, result)
    }
  }

  if not tokens.has(restaurant) { fail state.no_menu(restaurant) }
  database.state().published(restaurant)
}

fn run_query(owner: Owner, query: Query) -> Text {
  turns.in_turn(owner.restaurant, :draft_lookup, () => {
    replies.to_query(database.state(), owner, query)
  })
}

fn run_change(owner: Owner, change: Change) -> Text {
  turns.in_turn(owner.restaurant, if change.is_edit() { :entry } else { :whole_menu }, () => {
    held.make_way_for(owner, change, () => save_change(owner, change))
  })
}

type Outcome = saved(reply: Text) | rejected(Rejection)

// Makes the change in one transaction, and returns its reply once its edits are on disk.
fn save_change(owner: Owner, change: Change) -> Text {
  outcome = database.change(rules.no_caller(), (state, tx) => {
    Outcome.saved(replies.to_change(edit state, owner, change) catch rejection {
      tx.rollback()
      return Outcome.rejected(rejection)
    })
  }) catch e {
    Log.line("can't save a change: {e}")
    if e.had_no_effect() { fail Rejection(:try_later, "the change wasn't saved") }
    fail Rejection(:unsure, "the change may or may not have been saved")
  }

  match outcome {
    :saved(reply) => reply
    :rejected(rejection) => fail rejection
  }
}

// Handles one connection, and remembers who has logged in on it and what it's searching for.
import json { Json }
import net
import tasks
import server/config
import server/listener
import server/saved_state
import ./held { HeldMenus }
import ./login { Owner }
import ./names { Name }
import ./open_search { OpenSearch }
import ./protocol
import ./rejection { Rejection }
import ./replies
import ./state
import ./storage { latest_menu, run_change, run_query }
import ./turns

const max_line_size = 64 << 10
const idle_timeout = 10m

pub const options: listener.Options = listener.Options {
  idle_timeout,
  evict_when_full: :any_idle,  // Diners who have walked away mustn't lock out an owner.
  queues_new_callers: false,   // That's one line for all restaurants, and each has its own turns.
  request_read_timeout: 30s,
  shutdown_timeout: 4s,
  files_per_connection: 0,
  memory_per_connection: 16 * max_line_size,  // A line of short names grows when it's parsed.
  limits: tasks.Limits { cpu: :per_slice(10s), memory: 256 << 20 },
}

data IngredientsReply is Json { revision: Size, ingredients: List<Name> }

// What the server remembers about a connection.
type Session { owner: Owner? = none, search: OpenSearch? = none }

pub fn handle_connection(edit connection: listener.Connection, tokens: config.Tokens) {
  var session = Session {}
  loop {
    connection.flush()      // The last reply mustn't wait for a request that has already arrived.
    connection.mark_idle()  // A shutdown doesn't wait for a connection that is between requests.
    line = connection.read_line(max_line_size)
    reply = session.respond(line, connection.socket, tokens) catch rejection {
      connection.send("{rejection.line()}\n")
      if rejection.ends_connection() { return }
      continue
    }

    connection.send(reply + "\n")
  }
}

pub fn send_goodbye(socket: net.Conn, reason: listener.EndReason) {
  rejection = match reason {
    :full => Rejection(:try_later, "the server is full")
    :too_long => Rejection(:bad, "a line may have {max_line_size} bytes")
    :draining | :idle | :stopped(_) | :closed | :aborted => return
  }

  _ = Net.write(socket, "{rejection.line()}\n")
}

fn Session.respond(edit self, line: [u8], socket: net.Conn, tokens: config.Tokens) -> Text {
  claim never uses saved_state.Store except [latest_menu, run_query, run_change]

  // The only change that's made is the one that was sent, for the owner who had logged in.
  claim before replies.to_change(_, owner, change) {
    (old @owner)?.restaurant == some(owner.restaurant)
      and protocol.parse(line) returned :change(change)
  }

  claim before replies.to_query(_, owner, _) { (old @owner)?.restaurant == some(owner.restaurant) }

  // No menu is served that nobody could correct.
  claim before state.State.published(_, restaurant) { tokens.has(restaurant) }

  // A menu is only kept under the name of the restaurant that published it.
  claim before HeldMenus.add(restaurant, kept) {
    any latest_menu(name, _) returned found { name == restaurant and identical(found, kept) }
  }

  // A search has just what its SEARCH asked for, whatever requests have come since.
  claim if @search is some(open) {
    (protocol.parse(line) returned :search(open.restaurant, open.cursor.wishes))
      or (not protocol.is_search(line)
        and (old @search) is some(earlier)
        and open.restaurant == earlier.restaurant
        and open.cursor.wishes == earlier.cursor.wishes)
  }

  // A CHOOSE is answered for the dish and the choices that were sent.
  claim before OpenSearch.choose(_, dish, choices, _) {
    any protocol.parse(sent) returned request {
      sent == line
        and request is :choose(name, wanted)
        and name == dish
        and identical(wanted, choices)
    }
  }

  // A search holds on to its menu, so one that's left unused would keep an old menu in memory.
  now = Clock.monotonic()
  if @search is some(open) and now - open.used_at > idle_timeout { @search = none }

  // If a new search is rejected, the old one mustn't answer for it, with the old exclusions.
  if protocol.is_search(line) { @search = none }

  match protocol.parse(line) {
    :login(token) => {
      @owner = none  // A failed login mustn't leave the client editing the previous restaurant.
      owner = login.log_in(socket, token, tokens)
      @owner = owner
      "OK {owner.restaurant}"
    }
    :query(query) => run_query(@logged_in(), query)
    :change(change) => run_change(@logged_in(), change)
    :ingredients(restaurant) =>
      turns.in_turn(restaurant, :menu_lookup, () => list_ingredients(restaurant, tokens))
    :search(restaurant, wishes) => {
      open = turns.in_turn(restaurant, :menu_lookup, () => OpenSearch(restaurant, wishes, tokens))
      reply = "OK {open.cursor.revision}"
      @search = open
      reply
    }
    :next(size) => @go_on((edit open) => open.next_page(size, tokens))
    :choose(dish, choices) => @go_on((edit open) => open.choose(dish, choices, tokens))
  }
}

// Takes a step of the connection's search, in its restaurant's turn.
fn Session.go_on<R: Json + Owned>(
  edit self,
  step: fn(edit OpenSearch) -> R fails Rejection,
) -> Text {
  edit open = @search else fail Rejection(:no_search, "send SEARCH first")
  reply = turns.in_turn(copy open.restaurant, :page, () => step(edit open)) catch rejection {
    if rejection.reason is :restart { @search = none }
    fail rejection
  }

  "OK {json.encode(reply)}"
}

fn Session.logged_in(self) -> Owner { @owner else fail Rejection(:login, "log in first") }

fn list_ingredients(restaurant: Name, tokens: config.Tokens) -> Text {
  published = latest_menu(restaurant, tokens)
  ingredients = published.menu.pantry.ingredients.keys().sorted()
  "OK {json.encode(IngredientsReply { revision: published.revision, ingredients })}"
}

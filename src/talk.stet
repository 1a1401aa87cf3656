// Handles one connection. A write gets its reply only once it's on disk.
import cores
import json { Json }
import net
import tasks
import server/config
import server/listener
import server/rules
import ./cursor { Cursor, Page, PageSize }
import ./login { Owner }
import ./names { Name }
import ./protocol { OwnerRequest }
import ./rejection { Rejection }
import ./state { database, State }

const max_line_size = 64 << 10
const idle_timeout = 10m

pub const options: listener.Options = listener.Options {
  idle_timeout,
  request_read_timeout: 30s,
  shutdown_timeout: 4s,
  files_per_connection: 0,
  memory_per_connection: 16 * max_line_size,  // A line of short names grows when it's parsed.
  limits: tasks.Limits { cpu: :per_slice(10s), memory: 256 << 20 },
}

data PublishReply is Json { revision: Size, unknown: List<Name> }
data IngredientsReply is Json { revision: Size, ingredients: List<Name> }

// What the server remembers about a connection.
type Session { owner: Owner? = none, search: OpenSearch? = none }
type OpenSearch { restaurant: Name, cursor: Cursor, used_at: MonotonicTime }

pub fn handle_connection(edit connection: listener.Connection, tokens: config.Tokens) {
  var session = Session {}
  loop {
    connection.mark_idle()  // A shutdown doesn't wait for a connection that is between requests.
    line = connection.read_line(max_line_size)
    reply = session.respond(line, connection.socket, tokens) catch rejection {
      connection.send("{rejection.line()}\n")
      if rejection.ends_connection() { return }
      continue
    }

    connection.send("{reply}\n")
  }
}

pub fn send_goodbye(socket: net.Conn, reason: listener.EndReason) {
  rejection = match reason {
    :full => Rejection(:try_later, "the server is full")
    :too_long => Rejection(:bad, "a line may have {max_line_size} bytes")
    :draining | :idle | :stopped(_) | :closed | :aborted => return
  }

  _ = Net.write(socket, "{rejection.line()}\n")
}

fn Session.respond(edit self, line: [u8], socket: net.Conn, tokens: config.Tokens) -> Text {
  // A cursor holds on to its menu, so one that's left unused would keep an old menu in memory.
  now = Clock.monotonic()
  if @search is some(open) and now - open.used_at > idle_timeout { @search = none }

  // If a new search is rejected, the old one mustn't answer for it, with the old exclusions.
  if protocol.is_search(line) { @search = none }

  match protocol.parse(line) {
    :login(token) => {
      @owner = none  // A failed login mustn't leave the client editing the previous restaurant.
      owner = login.log_in(socket, token, tokens)
      @owner = owner
      "OK {owner.restaurant}"
    }
    :owner(request) => respond_to_owner(@owner else fail Rejection(:login, "log in first"), request)
    :ingredients(restaurant) => {
      published = database.state().published(restaurant)
      ingredients = published.menu.pantry.ingredients.keys().sorted()
      "OK {json.encode(IngredientsReply { revision: published.revision, ingredients })}"
    }
    :search(restaurant, wishes) => {
      published = database.state().published(restaurant)
      @search = OpenSearch { restaurant, cursor: Cursor(published, wishes), used_at: now }
      "OK {published.revision}"
    }
    :next(size) => {
      edit open = @search else fail Rejection(:no_search, "send SEARCH first")
      page = open.next_page(size) catch rejection {
        if rejection.reason is :restart { @search = none }
        fail rejection
      }

      "OK {json.encode(page)}"
    }
  }
}

fn OpenSearch.next_page(edit self, size: PageSize) -> Page {
  latest = database.state().published(@restaurant)

  // A large menu takes a while, and other connections shouldn't wait for it.
  (page, next) = cores.compute(() => @cursor.next_page(latest, size))
    else fail Rejection(:try_later, "the server is busy")
  @cursor = next
  @used_at = Clock.monotonic()
  page
}

fn respond_to_owner(owner: Owner, request: OwnerRequest) -> Text {
  match request {
    :get(kind, name) => "OK {database.state().get(owner, kind, name).to_json()}"
    :outline => "OK {json.encode(database.state().outline(owner))}"
    :put(name, entry) => change(state => "OK {state.put(owner, name, entry)}")
    :delete(kind, name) => change(state => "OK {state.delete(owner, kind, name)}")
    :discard(revision) => change(state => "OK {state.discard(owner, revision)}")
    :publish(revision) => change(state => {
      unknown = state.publish(owner, revision).menu.unknown_ingredients()
      "OK {json.encode(PublishReply { revision, unknown })}"
    })
  }
}

type Outcome = saved(reply: Text) | rejected(Rejection)

// Runs `apply` as one transaction, and returns its reply once its edits are on disk.
fn change(apply: pure fn(edit State) -> Text fails Rejection uses nothing) -> Text {
  outcome = database.change(rules.no_caller(), (state, tx) => {
    Outcome.saved(apply(edit state) catch rejection {
      tx.rollback()
      return Outcome.rejected(rejection)
    })
  }) catch e {
    Log.line("can't save a change: {e}")
    if e.had_no_effect() { fail Rejection(:try_later, "the change wasn't saved") }
    fail Rejection(:unsure, "the change may or may not have been saved")
  }

  match outcome {
    :saved(reply) => reply
    :rejected(rejection) => fail rejection
  }
}

// How a scene talks to the server. A connection is known by a name, and opens when it's first used.
import json
import server/scenarios { write_bytes_until }
import ../cursor { Page, Quote }
import ../menu { Dish, Mealtime, Price }
import ../names { Name }
import ../search { Order }

// Sends a request on the named connection, which stays open. The reply is empty if none came.
pub fn send(connection: Str, request: Str) -> Text {
  reply = write_bytes_until(connection, "{request}\n", 10s, it => it.bytes().ends_with("\n"))
  reply.bytes().utf8_lossy().trim_end()
}

// ## Owners

pub fn log_in(connection: Str, restaurant: Str) {
  expect send(connection, "LOGIN {restaurant}-0123456789abcdef") == "OK {restaurant}"
}

// Returns the request that puts a dinner dish.
pub fn put_dish(name: Name, price: Price, contains: List<Name>, groups: List<Name> = []) -> Text {
  "PUT dish {name} {json.encode(Dish { price, mealtimes: [:dinner], contains, groups })}"
}

const no_warnings = `"unknown":[]`

// Publishes the draft. `warnings` is all that the reply should have after its revision.
pub fn publish(connection: Str, revision: Int, warnings: Str = no_warnings) {
  expect send(connection, "PUBLISH {revision}") == `OK {"revision":` + "{revision},{warnings}}"
}

// Sends an edit, which should make this revision, and publishes it.
pub fn publish_edit(connection: Str, request: Str, revision: Int, warnings: Str = no_warnings) {
  expect send(connection, request) == "OK {revision}"
  publish(connection, revision, warnings)
}

// ## Diners

// `rest` goes after the last field of the wishes, and so begins with a comma.
pub fn start_search(
  connection: Str,
  exclude: List<Text> = [],
  budget: Int = 2000,
  mealtime: Mealtime = :dinner,
  restaurant: Str = "luigi",
  rest: Str = "",
) -> Text {
  wishes = `{"exclude":` + json.encode(exclude) + `,"mealtime":` + json.encode(mealtime)
  send(connection, "SEARCH {restaurant} {wishes}" + `,"budget":` + "{budget}{rest}}")
}

pub const prefer_usual = `,"prefer":"usual"`
pub const allow_unlisted = `,"allow_unlisted":true`

// Returns the page's revision and orders, and "…" if there are more, or the reply if it's no page.
pub fn next_page(connection: Str, size: Int? = none) -> Text {
  reply = send(connection, size.map(count => "NEXT {count}") else "NEXT")
  page = json.decode_strict<Page>(reply.strip_prefix("OK ") else return reply)
  "{page.revision}: {page.orders.map(describe).join(", ")}" + if page.more { "…" } else { "" }
}

// Starts a search and returns its `next_page`, which has to have the revision that SEARCH gave.
pub fn first_page(connection: Str, exclude: List<Text> = []) -> Text {
  reply = start_search(connection, exclude)
  page = next_page(connection)
  expect reply == "OK {page.cut(':').0}"
  page
}

pub const restart = `ERR restart "the menu has changed, so drop these results and search again"`

// Returns the order that a CHOOSE gets, or "ERR" and the reason.
pub fn choose(connection: Str, dish: Str, choices: Str) -> Text {
  reply = send(connection, "CHOOSE {dish} {choices}")
  describe(
    json.decode_strict<Quote>(reply.strip_prefix("OK ") else return reply.cut_text(` "`).0).order
  )
}

// An order is written as in "burger 1350 wrap+plain", or "fries 500" if it has no options.
fn describe(order: Order) -> Text {
  picked = order.choices.flat_map(choice => choice.picks.map(pick => pick.option))
  "{order.dish} {order.price} {picked.join("+")}".trim_end()
}

// PUBLISH and DISCARD, and what diners are served of a published menu.
import tasks
import server/scenarios { send_sigterm, set_disk_fault, start, wait, write_bytes }
import ../main { with_server }
import ./client { log_in, next_page, put_dish, restart, send, start_search }
import ./setups { publish_fries }

with scenarios

test "diners see a draft only once it's published, and all of it then" {
  with_server(() => {
    log_in("luigi", "luigi")
    expect send("luigi", `PUT ingredient pesto {"recipe":["basil","oil"]}`) == "OK 1"
    expect send("luigi", `PUT ingredient basil "basic"`) == "OK 2"
    expect send("diner", "INGREDIENTS luigi") == `ERR missing "luigi has no published menu"`
    for _ in 0..2 {
      expect send("luigi", "PUBLISH 2") == `OK {"revision":2,"unknown":["oil"]}`
    }

    expect send("luigi", `PUT ingredient oil "basic"`) == "OK 3"
    expect send("diner", "INGREDIENTS luigi") == `OK {"revision":2,"ingredients":["basil","pesto"]}`
    expect send("diner", "INGREDIENTS mei").starts_with("ERR missing ")
  })
}

test "a draft that doesn't fit together leaves the menu as it was, and can be discarded" {
  with_server(() => {
    log_in("luigi", "luigi")
    expect send("luigi", `PUT ingredient stock "basic"`) == "OK 1"
    expect send("luigi", "PUBLISH 1").starts_with("OK ")
    expect send("luigi", `PUT ingredient salt "basic"`) == "OK 2"
    expect send("luigi", `PUT ingredient stock {"recipe":["salt","stock"]}`) == "OK 3"
    expect send("luigi", "PUBLISH 3") == `ERR invalid "these recipes contain themselves: stock"`
    expect send("diner", "INGREDIENTS luigi") == `OK {"revision":1,"ingredients":["stock"]}`

    expect send("luigi", "DISCARD 2") == `ERR conflict "the draft is at revision 3"`
    expect send("luigi", "DISCARD 3") == "OK 4"
    expect send("luigi", "GET ingredient stock") == `OK "basic"`
    expect send("luigi", "GET ingredient salt").starts_with("ERR missing ")
  })
}

test "an owner never publishes an edit that someone else makes at the same time" {
  with_server(() => {
    for connection in ["ann", "bo"] { log_in(connection, "luigi") }
    expect send("ann", `PUT ingredient salt "basic"`) == "OK 1"
    (publishing, editing) = simulate(
      only: [],
      () => tasks.all(
        () => send("ann", "PUBLISH 1"),
        () => send("bo", `PUT ingredient oil "basic"`),
      ),
    )

    expect editing == "OK 2"
    expect (publishing, send("diner", "INGREDIENTS luigi")) is (
      `OK {"revision":1,"unknown":[]}`,
      `OK {"revision":1,"ingredients":["salt"]}`,
    ) | (`ERR conflict "the draft is at revision 2"`, `ERR missing "luigi has no published menu"`)
  })
}

test "a publication that can't get its turn is refused, and isn't made later" {
  with_server(() => {
    for connection in ["ann", "bo"] { log_in(connection, "luigi") }
    expect send("ann", `PUT ingredient salt "basic"`) == "OK 1"
    set_disk_fault(:slow(40s))
    _ = write_bytes("ann", "DISCARD 1\n", 1s)
    expect write_bytes("bo", "PUBLISH 2\n", 31s).bytes() == `ERR try_later "luigi is busy"` + "\n"
    set_disk_fault(:ok)
    wait(2m)
    expect send("bo", "INGREDIENTS luigi").starts_with("ERR missing ")
    expect send("bo", "PUBLISH 2").starts_with("OK ")
  })
}

// This runs many times, with a crash, a power loss or a bad disk at each step in turn.
test "whatever fails, a publication happens whole or not at all, and the reply is truthful" {
  with_server(() => {
    log_in("luigi", "luigi")
    expect send("luigi", `PUT ingredient butter "basic"`) == "OK 1"
    expect send("luigi", "PUBLISH 1").starts_with("OK ")
    expect send("luigi", "DELETE ingredient butter") == "OK 2"
    expect send("luigi", `PUT ingredient oil "basic"`) == "OK 3"
    reply = simulate(() => send("luigi", "PUBLISH 3"))

    listing = send("diner", "INGREDIENTS luigi")
    was_saved = listing == `OK {"revision":3,"ingredients":["oil"]}`
    was_dropped = listing == `OK {"revision":1,"ingredients":["butter"]}`
    expect was_saved or was_dropped
    if reply.starts_with("OK ") { expect was_saved }
    if reply.starts_with("ERR try_later ") { expect was_dropped }
  })
}

// ## Blank dishes

fn put_side(least: Int) -> Text {
  `PUT group side {"options":[{"name":"chips","contains":["potato"]}],"max":1,"min":` + "{least}}"
}

// Brings luigi's draft to revision 12, with three dishes whose own lists are empty.
fn draft_empty_dishes() {
  publish_fries()
  for request in [
    `PUT ingredient peanut "basic"`,
    `PUT ingredient oil {"recipe":["peanut"]}`,
    `PUT ingredient sesame "basic"`,
    "DELETE ingredient sesame",
    put_side(1),
    `PUT group topping {"min":1,"max":1,"options":[{"name":"plain","contains":[]},`
      + `{"name":"crisps","contains":["potato"]}]}`,
    put_dish("tart", 600, []),
    put_dish("sundae", 600, [], groups: ["topping"]),
    put_dish("plate", 600, [], groups: ["side", "topping"]),
  ] {
    expect send("luigi", request).starts_with("OK ")
  }
}

test "a blank dish is published and reported, but never offered" {
  with_server(() => {
    draft_empty_dishes()
    for _ in 0..2 {
      expect send("luigi", "PUBLISH 12")
        == `OK {"revision":12,"unknown":[],"blank":["sundae","tart"]}`
    }

    expect start_search("diner") == "OK 12"
    expect send("diner", "NEXT")
      == `OK {"revision":12,"orders":[{"dish":"fries","price":500,"base_price":500,"choices":[]},`
        + `{"dish":"plate","price":600,"base_price":600,"choices":[`
        + `{"group":"side","picks":[{"option":"chips","price":0,"swap":false}]},`
        + `{"group":"topping","picks":[{"option":"plain","price":0,"swap":false}]}]}],"more":false}`

    expect send("luigi", put_side(0)) == "OK 13"
    expect send("luigi", "PUBLISH 13")
      == `OK {"revision":13,"unknown":[],"blank":["plate","sundae","tart"]}`
    expect send("diner", "NEXT") == restart
    expect start_search("diner") == "OK 13"
    expect next_page("diner", 5) == "13: fries 500"
  })
}

// ## Restaurants without a token

fn restart_with(tokens: Str) {
  send_sigterm()
  start(["OWNER_TOKENS={tokens}"])
}

test "a menu is served only while its restaurant has a token, and nothing is lost meanwhile" {
  missing = `ERR missing "luigi has no published menu"`
  with_server(() => {
    draft_empty_dishes()
    expect send("luigi", put_side(0)) == "OK 13"
    expect send("luigi", "PUBLISH 13").starts_with("OK ")
    expect send("luigi", `PUT ingredient salt "basic"`) == "OK 14"

    restart_with(each("mei", "luigi-2") + ":other-0123456789abcdef")
    expect send("ann", "INGREDIENTS luigi") == missing
    expect start_search("ann") == missing
    expect start_search("ann", ["sesame", "peanut"]) == missing

    restart_with("luigi:new-0123456789abcdef")
    expect start_search("bo") == "OK 13"
    expect next_page("bo", 5) == "13: fries 500"
    expect send("chef", "LOGIN new-0123456789abcdef") == "OK luigi"
    expect send("chef", "DRAFT")
      == `OK {"revision":14,"ingredients":["oil","peanut","potato","salt"],`
        + `"groups":["side","topping"],"dishes":["fries","plate","sundae","tart"]}`
  })
}

// CORRECT.
import json
import tasks
import server/scenarios { power_loss, start }
import ../main { with_server }
import ../state
import ./client {
  choose, first_page, log_in, next_page, publish_edit, put_dish, restart, send, start_search,
}
import ./setups { publish_burger, publish_grill, publish_kiosk, seeded_bun, with_bacon }

with scenarios

// Publishes luigi's revision 7, and leaves the draft at 9, where it can't be published.
fn leave_draft_unfinished() {
  log_in("luigi", "luigi")
  for name in ["beef", "gluten", "potato", "sesame"] {
    expect send("luigi", "PUT ingredient {name} \"basic\"").starts_with("OK ")
  }

  expect send("luigi", `PUT ingredient bun {"recipe":["gluten"]}`) == "OK 5"
  expect send("luigi", put_dish("burger", 1500, ["beef", "bun"])) == "OK 6"
  publish_edit("luigi", put_dish("fries", 500, ["potato"]), 7)
  expect send("luigi", put_dish("fries", 600, ["potato"])) == "OK 8"
  expect send("luigi", put_dish("stew", 1800, ["beef"], groups: ["sides"])) == "OK 9"
  expect send("luigi", "PUBLISH 9").starts_with("ERR invalid ")
}

// Returns the owner's DRAFT, and then each of the draft's entries.
fn whole_draft(connection: Str) -> List<Text> {
  outline = json.decode_strict<state.Outline>(send(connection, "DRAFT").trim_prefix("OK "))
  requests = outline.ingredients.map(name => "GET ingredient {name}")
    + outline.groups.map(name => "GET group {name}")
    + outline.dishes.map(name => "GET dish {name}")
  [json.encode(outline)] + requests.map(request => send(connection, request))
}

test "CORRECT reaches diners at once, and the rest of the draft is neither published nor lost" {
  with_server(() => {
    leave_draft_unfinished()
    expect send("luigi", "CORRECT bun {seeded_bun}") == `OK {"revision":8,"unknown":[]}`
    expect first_page("diner", ["sesame"]) == "8: fries 500"
    expect first_page("diner") == "8: burger 1500, fries 500"
    expect send("luigi", "GET ingredient bun") == "OK {seeded_bun}"
    expect send("luigi", "GET dish fries").contains(`"price":600,`)
    expect send("luigi", "DRAFT").ends_with(`"dishes":["burger","fries","stew"]}`)

    expect send("luigi", `CORRECT bun {"recipe":["gluten","sesame","lupin"]}`)
      == `OK {"revision":9,"unknown":["lupin"]}`
    expect first_page("diner") == "9: fries 500"
    expect send("luigi", `CORRECT lupin "basic"`) == `OK {"revision":10,"unknown":[]}`
    expect send("diner", "INGREDIENTS luigi")
      == `OK {"revision":10,"ingredients":["beef","bun","gluten","lupin","potato","sesame"]}`
    expect first_page("diner") == "10: burger 1500, fries 500"
    expect first_page("diner", ["lupin"]) == "10: fries 500"

    expect send("luigi", `CORRECT potato "unknown"`) == `OK {"revision":11,"unknown":["potato"]}`
    power_loss()
    start([])
    log_in("chef", "luigi")
    expect first_page("ann") == "11: burger 1500"
    expect send("chef", "GET ingredient potato") == `OK "unknown"`
    expect send("chef", `CORRECT potato "basic"`) == `OK {"revision":12,"unknown":[]}`
    expect first_page("ann") == "12: burger 1500, fries 500"

    // Neither PUBLISH nor DISCARD takes a correction back.
    publish_edit("chef", "DELETE dish stew", 15)
    expect first_page("ann", ["sesame"]) == "15: fries 600"
    expect send("chef", put_dish("fries", 700, ["potato"])) == "OK 16"
    expect send("chef", `CORRECT beef "unknown"`) == `OK {"revision":16,"unknown":["beef"]}`
    expect send("chef", "DRAFT").starts_with(`OK {"revision":17,`)
    expect send("chef", "DISCARD 17") == "OK 18"
    expect send("chef", "GET dish fries").contains(`"price":600,`)
    expect send("chef", "GET ingredient beef") == `OK "unknown"`
    expect first_page("ann") == "16: fries 600"
  })
}

test "a refused CORRECT says why, and changes no entry and no revision" {
  with_server(() => {
    leave_draft_unfinished()
    log_in("mei", "mei")
    expect send("luigi", "CORRECT bun {seeded_bun}").starts_with("OK ")
    drafts = (whole_draft("luigi"), whole_draft("mei"))
    for (connection, arguments, reason) in [
      ("luigi", `gluten {"recipe":["bun"]}`, "invalid"),
      ("luigi", "bun", "bad"),
      ("luigi", `bun {"recipe":[]}`, "bad"),
      ("luigi", `dish burger {}`, "bad"),
      ("stranger", "bun", "bad"),
      ("stranger", `bun "basic"`, "login"),
      ("mei", `bun "basic"`, "missing"),
      ("mei", `bun {"recipe":["bun"]}`, "missing"),
    ] {
      expect send(connection, "CORRECT {arguments}").starts_with("ERR {reason} ")
      expect (whole_draft("luigi"), whole_draft("mei")) == drafts
      expect first_page("diner", ["sesame"]) == "8: fries 500"
        and first_page("diner") == "8: burger 1500, fries 500"
      expect send("diner", "INGREDIENTS mei").starts_with("ERR missing ")
    }
  })
}

test "CORRECT describes the menu and not the draft, and restarts just the searches it affects" {
  with_server(() => {
    publish_grill()
    for diner in ["ann", "bo"] { expect start_search(diner, ["soy"]) == "OK 17" }
    expect choose("ann", "burger", with_bacon) == "burger 1500 wrap+plain+bacon"
    expect send("luigi", "DELETE dish tart") == "OK 18"
    expect send("luigi", `PUT ingredient relish "basic"`) == "OK 19"
    expect send("luigi", `CORRECT bacon {"recipe":["pork","soy"]}`)
      == `OK {"revision":18,"unknown":["relish"],"blank":["tart"]}`
    expect next_page("ann") == restart
    expect next_page("bo", 1) == "18: burger 1350 wrap+plain…"
    expect send("luigi", `CORRECT beef {"recipe":["soy"]}`).starts_with("OK ")
    expect next_page("bo") == restart
  })
}

test "only a dish's last CHOOSE is watched, so an earlier one has to be sent again" {
  wrap = `{"bread":["wrap"]}`
  with_server(() => {
    publish_kiosk()
    expect start_search("diner", ["sesame"], budget: 5000) == "OK 10"
    expect choose("diner", "burger", wrap) == "burger 1010 wrap"
    expect choose("diner", "burger", `{"bread":["roll"]}`) == "burger 1020 roll"
    expect send("luigi", `CORRECT wrap {"recipe":["sesame"]}`) == `OK {"revision":11,"unknown":[]}`
    expect next_page("diner") == "11: burger 1000 brioche"
    expect choose("diner", "burger", wrap) == "ERR unsuitable"
  })
}

// This runs many times, with a crash, a power loss or a bad disk at each step in turn.
test "whatever fails, a CORRECT is in both the menu and the draft or neither, as its reply says" {
  with_server(() => {
    leave_draft_unfinished()
    reply = simulate(() => send("luigi", "CORRECT bun {seeded_bun}"))

    log_in("chef", "luigi")
    found = (first_page("diner", ["sesame"]), send("chef", "GET ingredient bun"))
    was_saved = found == ("8: fries 500", "OK {seeded_bun}")
    was_dropped = found == ("7: burger 1500, fries 500", `OK {"recipe":["gluten"]}`)
    expect was_saved or was_dropped
    if reply.starts_with("OK ") { expect was_saved }
    if reply.starts_with("ERR try_later ") { expect was_dropped }
    expect send("chef", "GET dish fries").contains(`"price":600,`)
  })
}

test "corrections that are made during a PUBLISH or a DISCARD are never undone" {
  verb = each("PUBLISH", "DISCARD")
  with_server(() => {
    leave_draft_unfinished()
    for connection in ["ann", "bo"] { log_in(connection, "luigi") }
    expect send("luigi", "DELETE dish stew") == "OK 10"
    (whole, bun, beef) = simulate(
      only: [],
      () => tasks.all(
        () => send("luigi", "{verb} 10"),
        () => send("ann", "CORRECT bun {seeded_bun}"),
        () => send("bo", `CORRECT beef {"recipe":["potato"]}`),
      ),
    )

    expect bun.starts_with("OK ") and beef.starts_with("OK ")
    expect whole.starts_with("OK ") or whole.starts_with("ERR conflict ")
    (revision, price) = if verb == "PUBLISH" and whole.starts_with("OK ") {
      (12, 600)
    } else {
      (9, 500)
    }

    expect first_page("diner", ["sesame"]) == "{revision}: fries {price}"
    expect first_page("diner", ["potato"]) == "{revision}: "
    expect send("luigi", "GET ingredient bun") == "OK {seeded_bun}"
    expect send("luigi", "GET ingredient beef") == `OK {"recipe":["potato"]}`
  })
}

// ## What the reply warns of

test "CORRECT says when nothing on the menu uses the name" {
  with_server(() => {
    publish_burger()
    for (arguments, reply) in [
      ("buns {seeded_bun}", `OK {"revision":7,"unknown":[],"unused":true}`),
      ("buns {seeded_bun}", `OK {"revision":8,"unknown":[],"unused":true}`),
      ("bun {seeded_bun}", `OK {"revision":9,"unknown":[]}`),
      ("gluten \"basic\"", `OK {"revision":10,"unknown":[]}`),
    ] {
      expect send("luigi", "CORRECT {arguments}") == reply
    }
  })
}

test "CORRECT hands back the unpublished work that it replaces" {
  almond_bun = `{"recipe":["gluten","almond"]}`
  with_server(() => {
    publish_burger()
    expect send("luigi", "PUT ingredient bun {seeded_bun}") == "OK 7"
    expect send("luigi", "CORRECT bun {almond_bun}")
      == `OK {"revision":7,"unknown":[],"replaced":{"recipe":["gluten","sesame"]}}`
    expect send("luigi", "GET ingredient bun") == "OK {almond_bun}"
    expect send("luigi", "CORRECT bun {almond_bun}") == `OK {"revision":8,"unknown":[]}`
  })
}

test "CORRECT hands back an entry that the menu never had, but not the one sent or a deleted one" {
  with_server(() => {
    publish_burger()
    for (request, reply) in [
      (`PUT ingredient lupin "unknown"`, "OK 7"),
      (`PUT dish flan {"price":500,"mealtimes":["dinner"],"contains":["lupin"]}`, "OK 8"),
      (
        `CORRECT lupin "basic"`,
        `OK {"revision":7,"unknown":[],"unused":true,"replaced":"unknown"}`,
      ),
      (`PUT ingredient bun {"recipe":["milk"]}`, "OK 10"),
      (`CORRECT bun {"recipe":["milk"]}`, `OK {"revision":8,"unknown":[]}`),
      ("DELETE ingredient bun", "OK 12"),
      (`CORRECT bun "basic"`, `OK {"revision":9,"unknown":[]}`),
    ] {
      expect send("luigi", request) == reply
    }
  })
}

// PUT, DELETE, GET and DRAFT.
import tasks
import server/scenarios { power_loss, start }
import ../main { with_server }
import ./client { first_page, log_in, publish_edit, send }
import ./setups { plain_bun, publish_burger, publish_kiosk, seeded_bun }

with scenarios

test "a draft is private to its restaurant" {
  with_server(() => {
    log_in("luigi", "luigi")
    log_in("mei", "mei")
    expect send("luigi", `PUT ingredient pesto {"recipe":["basil"]}`) == "OK 1"
    expect send("mei", "GET ingredient pesto") == `ERR missing "the draft has no ingredient pesto"`
    expect send("mei", `PUT ingredient pesto "unknown"`) == "OK 1"
    for request in [
      "GET ingredient pesto",
      `PUT ingredient pesto "basic"`,
      "DELETE ingredient pesto",
      "DRAFT",
      "PUBLISH 1",
      "DISCARD 1",
      `CORRECT pesto "basic"`,
    ] {
      expect send("diner", request) == `ERR login "log in first"`
    }

    expect send("luigi", "GET ingredient pesto") == `OK {"recipe":["basil"]}`
  })
}

test "each edit of an ingredient, a group or a dish makes a new revision" {
  group = `{"min":0,"max":1,"options":[{"name":"egg","contains":["egg"],"price":50,"swap":false}]}`
  dish = `{"price":700,"mealtimes":["lunch"],"contains":["rice"],"groups":["egg"],"max_swaps":2}`
  with_server(() => {
    log_in("mei", "mei")
    expect send("mei", `PUT ingredient rice "basic"`) == "OK 1"
    expect send("mei", `PUT ingredient egg "basic"`) == "OK 2"
    expect send("mei", "PUT group egg {group}") == "OK 3"
    expect send("mei", "PUT dish rice {dish}") == "OK 4"
    expect send("mei", "DELETE ingredient rice") == "OK 5"
    expect send("mei", "DELETE ingredient rice").starts_with("ERR missing ")
    expect send("mei", "GET group egg") == "OK {group}"
    expect send("mei", "GET dish rice") == "OK {dish}"
    expect send("mei", "DRAFT")
      == `OK {"revision":5,"ingredients":["egg"],"groups":["egg"],"dishes":["rice"]}`
  })
}

test "GET adds the defaults" {
  with_server(() => {
    publish_kiosk()
    expect send(
      "luigi",
      `PUT group salt {"min":0,"max":1,"options":[{"name":"none","contains":[]}]}`,
    ) == "OK 11"
    expect send("luigi", "GET group salt")
      == `OK {"min":0,"max":1,"options":[{"name":"none","contains":[],"price":0,"swap":false}]}`
    expect send("luigi", `PUT dish toast {"price":1,"mealtimes":[],"contains":["roll"]}`) == "OK 12"
    expect send("luigi", "GET dish toast")
      == `OK {"price":1,"mealtimes":[],"contains":["roll"],"groups":[],"max_swaps":16}`
  })
}

test "a title's limit is in bytes, and a name that's a number isn't taken for a revision" {
  request = `PUT dish toast {"price":1,"mealtimes":[],"contains":[],"title":"` + "é".repeat(100)
  with_server(() => {
    publish_kiosk()
    expect send("luigi", request + `"}`) == "OK 11"
    expect send("luigi", request + `a"}`).starts_with("ERR bad ")
    expect send("luigi", `PUT ingredient 11 "basic"`) == "OK 12"
    expect send("luigi", "DELETE 11 ingredient 11") == `ERR conflict "the draft is at revision 12"`
    expect send("luigi", "DELETE ingredient 11") == "OK 13"
  })
}

test "a malformed edit is rejected, and the connection goes on" {
  with_server(() => {
    log_in("luigi", "luigi")
    for request in [
      `PUT ingredient Pesto "basic"`,
      `PUT sauce pesto "basic"`,
      `PUT ingredient pesto`,
      `PUT dish pasta {"price":1,"mealtimes":[],"contains":[],"contain":["egg"]}`,
      "DELETE ingredient pesto basil",
      "DRAFT mei",
      "PUBLISH",
      "DISCARD -1",
      `PUT ingredient pesto {"recipe":[]}`,
      `PUT ingredient pesto {"recipe":["Pine Nut"]}`,
      `PUT ingredient pesto {"recipe":["basil"],"recipe":["oil"]}`,
    ] {
      expect send("luigi", request).starts_with("ERR bad ")
    }

    expect send("luigi", "GET ingredient pesto").starts_with("ERR missing ")
  })
}

test "a confirmed edit survives a power failure" {
  with_server(() => {
    log_in("before", "luigi")
    expect send("before", `PUT ingredient basil "basic"`) == "OK 1"
    power_loss()
    start([])
    log_in("after", "luigi")
    expect send("after", "GET ingredient basil") == `OK "basic"`
  })
}

// ## Edits that name a revision

test "an edit of a copy from before a correction is refused" {
  conflict = `ERR conflict "the draft is at revision 7"`
  with_server(() => {
    publish_burger()
    log_in("ann", "luigi")
    expect send("ann", "DRAFT").starts_with(`OK {"revision":6,`)
    expect send("luigi", "CORRECT bun {seeded_bun}") == `OK {"revision":7,"unknown":[]}`
    expect send("ann", `PUT 6 ingredient bun {"recipe":["gluten","milk"]}`) == conflict
    expect send("ann", "DELETE 6 ingredient bun") == conflict
    expect send("ann", "DRAFT").starts_with(`OK {"revision":7,`)
    expect send("ann", "GET ingredient bun") == "OK {seeded_bun}"
    publish_edit("ann", `PUT 7 ingredient bun {"recipe":["gluten","sesame","milk"]}`, 8)
    expect first_page("diner", ["sesame"]) == "8: "
  })
}

test "conflict comes after bad and login, and before missing" {
  with_server(() => {
    publish_burger()
    for (connection, request, reason) in [
      ("luigi", "DELETE 5 ingredient lupin", "conflict"),
      ("luigi", "DELETE 7 ingredient lupin", "conflict"),
      ("luigi", "DELETE 6 ingredient lupin", "missing"),
      ("luigi", `PUT -1 ingredient lupin "basic"`, "bad"),
      ("luigi", `PUT 5 ingredient lupin "plain"`, "bad"),
      ("luigi", `PUT 6 6 ingredient lupin "basic"`, "bad"),
      ("luigi", "DELETE 5 ingredient", "bad"),
      ("stranger", `PUT 5 ingredient lupin "basic"`, "login"),
    ] {
      expect send(connection, request).starts_with("ERR {reason} ")
    }

    expect send("luigi", "DELETE 6 ingredient milk") == "OK 7"
    expect send("luigi", `PUT ingredient milk "basic"`) == "OK 8"
    log_in("mei", "mei")
    expect send("mei", `PUT 0 ingredient rice "basic"`) == "OK 1"
  })
}

test "of the edits that are sent at once for one revision, only the first is made" {
  milky_bun = `{"recipe":["gluten","milk"]}`
  (rival, outcome) = each(
    (`PUT 6 ingredient bun "unknown"`, `OK "unknown"`),
    ("DELETE 6 ingredient bun", `ERR missing "the draft has no ingredient bun"`),
    ("DISCARD 6", "OK {plain_bun}"),
  )
  with_server(() => {
    publish_burger()
    log_in("ann", "luigi")
    replies = simulate(
      only: [],
      () => tasks.all(
        () => send("ann", "PUT 6 ingredient bun {milky_bun}"),
        () => send("luigi", rival),
      ),
    )

    conflict = `ERR conflict "the draft is at revision 7"`
    found = (replies, send("ann", "GET ingredient bun"))
    expect found == (("OK 7", conflict), "OK {milky_bun}") or found == ((conflict, "OK 7"), outcome)
  })
}

test "an edit that names a revision never undoes a correction that's sent at the same time" {
  request = each(`PUT 6 ingredient bun {"recipe":["gluten","milk"]}`, "DELETE 6 ingredient bun")
  with_server(() => {
    publish_burger()
    log_in("ann", "luigi")
    (editing, correcting) = simulate(
      only: [],
      () => tasks.all(() => send("ann", request), () => send("luigi", "CORRECT bun {seeded_bun}")),
    )

    expect editing is "OK 7" | `ERR conflict "the draft is at revision 7"`
    expect correcting.starts_with("OK ") and send("ann", "GET ingredient bun") == "OK {seeded_bun}"
  })
}

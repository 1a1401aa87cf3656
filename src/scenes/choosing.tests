// CHOOSE.
import json
import server/scenarios { wait }
import ../cursor { Quote }
import ../main { with_server }
import ../samples
import ./client { choose, next_page, prefer_usual, publish_edit, send, start_search }
import ./setups {
  grill_warnings, publish_grill, publish_kiosk, publish_revised_grill, reprice, with_bacon,
}

with scenarios

// Returns the total, or the reason, that an accepted CHOOSE gives each option.
fn totals(connection: Str, dish: Str, choices: Str) -> Text {
  quote = json.decode_strict<Quote>(send(connection, "CHOOSE {dish} {choices}").trim_prefix("OK "))
  quote.groups
    .flat_map(group => group.options)
    .map(it => "{it.option}={it.total.map(total => "{total}") else ""}{it.why?.name else ""}")
    .join(" ")
}

test "CHOOSE gives the order, and what each option would come to" {
  with_server(() => {
    publish_grill()
    expect start_search("diner", ["egg"], budget: 1600, rest: prefer_usual) == "OK 17"
    expect send("diner", "CHOOSE burger {with_bacon}")
      == `OK {"revision":17,"order":{"dish":"burger","price":1550,"base_price":1500,"choices":[`
        + `{"group":"bread","picks":[{"option":"brioche","price":0,"swap":false}]},`
        + `{"group":"cheese","picks":[{"option":"plain","price":-100,"swap":true}]},`
        + `{"group":"extras","picks":[{"option":"bacon","price":150,"swap":false}]}]},`
        + `"max_swaps":2,"groups":[{"group":"bread","min":1,"max":1,"options":[`
        + `{"option":"brioche","price":0,"swap":false,"total":1550},`
        + `{"option":"wrap","price":-50,"swap":true,"total":1600}]},`
        + `{"group":"cheese","min":1,"max":1,"options":[`
        + `{"option":"cheddar","price":0,"swap":false,"total":1600},`
        + `{"option":"plain","price":-100,"swap":true,"total":1550}]},`
        + `{"group":"extras","min":0,"max":2,"options":[`
        + `{"option":"bacon","price":150,"swap":false,"total":1550},`
        + `{"option":"egg","price":100,"swap":false,"why":"unsuitable"},`
        + `{"option":"relish","price":50,"swap":false,"why":"unsuitable"}]}]}`
  })
}

test "an option's total keeps the choices in the other groups, and the pages keep none" {
  (classic, wrap) = (`{"bread":["brioche"],"cheese":["cheddar"]`, `{"bread":["wrap"]}`)
  with_server(() => {
    publish_grill()
    expect start_search("diner", ["egg"], budget: 1600, rest: prefer_usual) == "OK 17"
    expect choose("diner", "burger", classic + "}") == "burger 1500 brioche+cheddar"
    expect totals("diner", "burger", classic + "}")
      == "brioche=1500 wrap=1450 cheddar=1500 plain=1400 bacon=budget egg=unsuitable relish=unsuitable"
    expect choose("diner", "burger", classic + `,"extras":["bacon"]}`) == "ERR budget"
    expect choose("diner", "slider", wrap) == "slider 850 wrap+cheddar"
    expect totals("diner", "slider", wrap)
      == "brioche=900 wrap=850 cheddar=850 plain=limits bacon=1000 egg=unsuitable relish=unsuitable"
    expect next_page("diner") == "17: burger 1500 brioche+cheddar, slider 900 brioche+cheddar"
  })
}

test "an option's total is in place of the choices in its own group" {
  with_server(() => {
    publish_kiosk()
    expect start_search("diner", budget: 1200) == "OK 10"
    expect choose("diner", "burger", with_bacon) == "burger 1200 brioche+bacon"
    expect totals("diner", "burger", with_bacon)
      == "brioche=1200 wrap=budget roll=budget bacon=1200 egg=1100"
    expect choose("diner", "burger", `{"extras":["bacon","egg"]}`) == "ERR budget"
  })
}

test "a refused CHOOSE says why, and the search goes on" {
  with_server(() => {
    publish_grill()
    expect start_search("diner", ["egg"], budget: 1600, rest: prefer_usual) == "OK 17"
    expect next_page("diner", 1) == "17: burger 1500 brioche+cheddar…"
    for (dish, choices, reason) in [
      ("burger", "", "bad"),
      ("burger", `{"extras":["bacon","bacon"]}`, "bad"),
      ("burger", `{"extras":[],"extras":["bacon"]}`, "bad"),
      ("pizza", `{}`, "missing"),
      ("burger", `{"sauce":[]}`, "missing"),
      ("burger", `{"bread":["rye"]}`, "missing"),
      ("omelette", `{}`, "unavailable"),
      ("tart", `{}`, "unavailable"),
      ("burger", `{"bread":[]}`, "limits"),
      ("burger", `{"extras":["bacon","egg","relish"]}`, "limits"),
      ("slider", `{"bread":["wrap"],"cheese":["plain"]}`, "limits"),
      ("burger", `{"extras":["relish"]}`, "unsuitable"),
      ("burger", `{"extras":["bacon","egg"]}`, "unsuitable"),
    ] {
      expect choose("diner", dish, choices) == "ERR {reason}"
    }

    expect next_page("diner") == "17: slider 900 brioche+cheddar"
    expect choose("other", "burger", "") == "ERR bad"
    expect choose("other", "burger", `{}`) == "ERR no_search"
    expect start_search("other", ["milk"]) == "OK 17"
    expect choose("other", "slider", `{}`) == "ERR unsuitable"
  })
}

test "only an accepted CHOOSE counts as a page for a search's ten minutes" {
  with_server(() => {
    publish_grill()
    for diner in ["ann", "bo"] { expect start_search(diner) == "OK 17" }
    wait(6m)
    expect choose("ann", "slider", `{}`) == "slider 800 brioche+plain"
    expect choose("bo", "slider", `{"bread":[]}`) == "ERR limits"
    wait(6m)
    expect next_page("ann", 1) == "17: burger 1350 wrap+plain…"
    expect choose("bo", "slider", `{}`) == "ERR no_search"
  })
}

test "a search remembers ten dishes at most" {
  (burger, no_extras) = (json.encode(samples.grill().dishes["burger"]), `{"extras":[]}`)
  dishes = List.filled_by(11, number => "d{(number + 1).zero_pad(2)}")
  with_server(() => {
    publish_revised_grill()
    publish_edit("luigi", reprice("cheese", 1, -120), 20, grill_warnings)
    for dish in dishes {
      expect send("luigi", "PUT dish {dish} {burger}").starts_with("OK ")
    }

    expect send("luigi", "PUBLISH 31").starts_with("OK ")
    expect start_search("diner") == "OK 31"
    for dish in dishes[..10] {
      expect choose("diner", dish, no_extras) == "{dish} 1330 wrap+plain"
    }

    expect choose("diner", "d11", no_extras) == "ERR quota"
    expect choose("diner", "d11", `{}`) == "d11 1330 wrap+plain"
    expect choose("diner", "d11", `{"bread":[]}`) == "ERR limits"
    expect choose("diner", "d01", with_bacon) == "d01 1480 wrap+plain+bacon"
    expect choose("diner", "d02", `{}`) == "d02 1330 wrap+plain"
    expect choose("diner", "d11", no_extras) == "d11 1330 wrap+plain"
  })
}

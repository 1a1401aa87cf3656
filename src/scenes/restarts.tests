// Which searches are restarted when an edit is published. correcting.tests has those for CORRECT.
import tasks
import server/scenarios
import ../main { with_server }
import ./client {
  allow_unlisted, choose, next_page, prefer_usual, publish_edit, put_dish, restart, send,
  start_search,
}
import ./setups {
  grill_warnings, publish_bistro, publish_fries, publish_grill, publish_revised_grill, reprice,
  soy_in_bacon, with_bacon,
}

with scenarios

// ## Pages

test "a published edit restarts the searches that it affects, even a finished one" {
  with_server(() => {
    publish_bistro()
    for diner in ["ann", "bo"] {
      expect start_search(diner, ["sesame"], mealtime: :lunch) == "OK 19"
    }

    expect start_search("cy", ["milk"], mealtime: :lunch) == "OK 19"
    expect next_page("bo", 5) == "19: burger 920 brioche+aioli, fries 420 aioli, omelet 600"
    expect next_page("cy", 1) == "19: burger 1020 wrap+aioli…"

    expect send("luigi", `PUT ingredient oil {"recipe":["sesame"]}`) == "OK 20"
    expect next_page("ann", 1) == "19: burger 920 brioche+aioli…"
    expect send("luigi", "PUBLISH 20").starts_with("OK ")
    for diner in ["ann", "bo"] {
      expect next_page(diner, 1) == restart
      expect next_page(diner, 1).starts_with("ERR no_search ")
    }

    expect next_page("cy", 5) == "20: fries 420 aioli, omelet 600"
    expect start_search("ann", ["sesame"], mealtime: :lunch) == "OK 20"
    expect next_page("ann", 5) == "20: burger 950 brioche+salsa, omelet 600"
  })
}

test "a search is compared with its own restaurant's old menu, though another's has that revision" {
  with_server(() => {
    publish_fries("luigi", 500)
    publish_fries("mei", 600)
    for (diner, restaurant, price) in [("ann", "luigi", 500), ("bo", "mei", 600)] {
      expect start_search(diner, restaurant: restaurant) == "OK 3"
      expect next_page(diner, 5) == "3: fries {price}"
    }

    publish_edit("luigi", put_dish("fries", 600, ["potato", "oil"]), 4)
    publish_edit("mei", `PUT ingredient salt "basic"`, 4)
    expect send("ann", "NEXT") == restart
    expect send("bo", "NEXT") == `OK {"revision":4,"orders":[],"more":false}`
  })
}

test "diners who turn a page during a publication get the old answer or a restart, then restart" {
  with_server(() => {
    publish_bistro()
    diners = ["ann", "bo", "cy"]
    for diner in diners {
      expect start_search(diner, ["sesame"], mealtime: :lunch) == "OK 19"
    }

    expect send("luigi", `PUT ingredient oil {"recipe":["sesame"]}`) == "OK 20"
    (publishing, pages) = simulate(
      only: [],
      () => tasks.all(
        () => send("luigi", "PUBLISH 20"),
        () => tasks.map(diners, diner => next_page(diner, 2)),
      ),
    )

    expect publishing.starts_with("OK ")
    for at, page in pages {
      if page != restart {
        expect page == "19: burger 920 brioche+aioli, fries 420 aioli…"
          and next_page(diners[at], 2) == restart
      }
    }
  })
}

// ## Chosen orders

test "a published edit restarts just the searches that remember an order that it changes" {
  with_server(() => {
    publish_grill()
    for diner in ["ann", "bo", "cy", "di"] {
      expect start_search(diner, ["soy"]) == "OK 17"
      expect choose(diner, "burger", with_bacon) == "burger 1500 wrap+plain+bacon"
    }

    expect choose("ann", "burger", `{"extras":["relish"]}`) == "ERR unsuitable"
    expect choose("cy", "burger", `{}`) == "burger 1350 wrap+plain"
    expect choose("cy", "slider", `{"extras":["egg"]}`) == "slider 900 brioche+plain+egg"
    expect start_search("di", ["soy"]) == "OK 17"

    publish_edit("luigi", soy_in_bacon, 18, grill_warnings)
    expect next_page("ann") == restart
    expect choose("bo", "slider", `{}`) == "ERR restart"
    expect choose("bo", "slider", `{}`) == "ERR no_search"
    for diner in ["cy", "di"] {
      expect next_page(diner) == "18: burger 1350 wrap+plain, slider 800 brioche+plain"
    }

    expect choose("cy", "burger", with_bacon) == "ERR unsuitable"
    publish_edit("luigi", reprice("extras", 1, 120), 19, grill_warnings)
    expect next_page("cy") == restart
  })
}

test "restarts go by the best orders, and CHOOSE keeps the diner's place in the pages" {
  with_server(() => {
    publish_revised_grill()
    expect start_search("ann", ["peanut"], rest: prefer_usual + allow_unlisted) == "OK 19"
    expect next_page("ann", 1) == "19: burger 1500 brioche+cheddar…"
    expect choose("ann", "slider", `{"bread":["wrap"]}`) == "slider 850 wrap+cheddar"
    expect send("ann", `CHOOSE slider {"bread":["wrap"]}`).ends_with(`]}],"unlisted":["peanut"]}`)
    expect start_search("bo") == "OK 19"

    publish_edit("luigi", reprice("cheese", 1, -120), 20, grill_warnings)
    expect choose("bo", "burger", `{}`) == "ERR restart"
    expect next_page("ann") == "20: slider 900 brioche+cheddar"
  })
}

test "diners who choose during a publication are refused, or else are told to start again" {
  with_server(() => {
    publish_grill()
    diners = ["ann", "bo", "cy"]
    for diner in diners { expect start_search(diner, ["soy"]) == "OK 17" }
    expect send("luigi", soy_in_bacon) == "OK 18"
    (publishing, orders) = simulate(
      only: [],
      () => tasks.all(
        () => send("luigi", "PUBLISH 18"),
        () => tasks.map(diners, diner => choose(diner, "burger", with_bacon)),
      ),
    )

    expect publishing.starts_with("OK ")
    for at, order in orders {
      expect (order, next_page(diners[at], 5)) is (
        "ERR unsuitable",
        "18: burger 1350 wrap+plain, slider 800 brioche+plain",
      ) | ("burger 1500 wrap+plain+bacon", client.restart)
    }
  })
}

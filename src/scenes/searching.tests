// SEARCH and NEXT.
import server/scenarios { power_loss, start, wait }
import ../main { with_server }
import ../names { Name }
import ./client {
  allow_unlisted, next_page, prefer_usual, publish, publish_edit, put_dish, restart, send,
  start_search,
}
import ./setups { publish_bistro, publish_fries, publish_grill, publish_kiosk }

with scenarios

test "a page shows each order's choices and prices, even after a power failure" {
  with_server(() => {
    publish_bistro()
    power_loss()
    start([])
    expect start_search("diner", ["egg"], mealtime: :lunch) == "OK 19"
    expect send("diner", "NEXT 1")
      == `OK {"revision":19,"orders":[{"dish":"burger","title":"House burger","price":950,`
        + `"base_price":900,"choices":[`
        + `{"group":"bun","picks":[{"option":"brioche","price":0,"swap":false}]},`
        + `{"group":"sauce","picks":[{"option":"salsa","price":50,"swap":true}]}]}],"more":true}`
    expect next_page("diner", 100) == "19: fries 450 salsa"
    expect send("diner", "NEXT") == `OK {"revision":19,"orders":[],"more":false}`
  })
}

test "excluding a recipe doesn't exclude its parts, and a required group hides an empty list" {
  with_server(() => {
    publish_kiosk()
    expect send("luigi", `PUT ingredient meat {"recipe":["beef","bacon"]}`) == "OK 11"
    publish_edit("luigi", put_dish("satay", 1000, [], groups: ["bread"]), 12)
    expect start_search("diner", ["meat"], budget: 5000) == "OK 12"
    expect next_page("diner") == "12: burger 1000 brioche, satay 1000 brioche"
    expect start_search("diner", ["beef"], budget: 5000) == "OK 12"
    expect next_page("diner") == "12: satay 1000 brioche"
  })
}

test "a page has twenty dishes unless NEXT gives a count" {
  dishes = List<Name>.filled_by(20, number => "d{(number + 1).zero_pad(2)}")
  with_server(() => {
    publish_kiosk()
    for dish in dishes {
      expect send("luigi", put_dish(dish, 1000, ["egg"])).starts_with("OK ")
    }

    publish("luigi", 30)
    expect start_search("diner", budget: 5000) == "OK 30"
    expect next_page("diner")
      == "30: burger 1000 brioche, {dishes[..19].map(dish => "{dish} 1000").join(", ")}…"
    expect next_page("diner") == "30: d20 1000"
  })
}

test "each connection has its own search, and none sees the draft" {
  with_server(() => {
    publish_bistro()
    expect send("luigi", "DELETE dish omelet") == "OK 20"
    expect start_search("ann", ["beef"], mealtime: :lunch) == "OK 19"
    expect start_search("bo", ["potato"], mealtime: :lunch) == "OK 19"
    expect next_page("ann", 1) == "19: fries 420 aioli…"
    expect next_page("bo", 5) == "19: burger 920 brioche+aioli, omelet 600"
    expect send("ann", "NEXT {each("0", "101", "-1", "x")}").starts_with("ERR bad ")
    expect next_page("ann", 5) == "19: omelet 600"
    expect next_page("cy", 5) == `ERR no_search "send SEARCH first"`
  })
}

test "a search that's rejected doesn't leave the previous one to answer for it" {
  (arguments, reason) = each(
    (`luigi {"exclude":["eggs"],"budget":2000,"mealtime":"lunch"}`, "unlisted"),
    (`luigi {"exclude":["Egg"],"budget":2000,"mealtime":"lunch"}`, "bad"),
    (`luigi {"exclude":[],"excludes":["egg"],"budget":2000,"mealtime":"lunch"}`, "bad"),
    (`luigi {"exclude":["egg"],"exclude":[],"budget":2000,"mealtime":"lunch"}`, "bad"),
    (`luigi {"exclude":null,"budget":2000,"mealtime":"lunch"}`, "bad"),
    (`luigi {"budget":2000,"mealtime":"lunch"}`, "bad"),
    (`luigi {"exclude":["egg"],"budget":-1,"mealtime":"lunch"}`, "bad"),
    (`mei {"exclude":["egg"],"budget":2000,"mealtime":"lunch"}`, "missing"),
  )
  with_server(() => {
    publish_bistro()
    expect start_search("diner", ["milk"], mealtime: :lunch) == "OK 19"
    expect send("diner", "SEARCH {arguments}").starts_with("ERR {reason} ")
    expect next_page("diner", 5) == `ERR no_search "send SEARCH first"`
  })
}

test "a search ends after ten minutes without a page, even if its connection is in use" {
  with_server(() => {
    publish_bistro()
    for diner in ["ann", "bo"] {
      expect start_search(diner, ["milk"], mealtime: :lunch) == "OK 19"
    }

    wait(6m)
    expect next_page("ann", 1) == "19: burger 1020 wrap+aioli…"
    expect send("bo", "INGREDIENTS luigi").starts_with("OK ")
    wait(6m)
    expect next_page("ann", 1) == "19: fries 420 aioli…"
    expect next_page("bo", 1).starts_with("ERR no_search ")
  })
}

// ## Unlisted exclusions

const allergies: List<Text> = ["sesame", "peanut", "peanut"]

test "an unlisted exclusion is refused unless the search allows it" {
  (setting, reason) = each(
    ("", "unlisted"),
    (`,"allow_unlisted":false`, "unlisted"),
    (`,"allow_unlisted":"yes"`, "bad"),
    (`,"allow_unlisted":null`, "bad"),
  )
  with_server(() => {
    publish_fries()
    expect start_search("diner", allergies, rest: setting).starts_with("ERR {reason} ")
  })
}

test "an unlisted exclusion is reported on each page, and applies to later menus" {
  with_server(() => {
    publish_fries()
    expect start_search("diner", allergies, rest: allow_unlisted) == "OK 3"
    expect send("diner", "NEXT")
      == `OK {"revision":3,"orders":[{"dish":"fries","price":500,"base_price":500,"choices":[]}],`
        + `"more":false,"unlisted":["peanut","sesame"]}`

    publish_edit("luigi", `PUT ingredient peanut "basic"`, 4)
    expect send("diner", "NEXT")
      == `OK {"revision":4,"orders":[],"more":false,"unlisted":["sesame"]}`
    publish_edit("luigi", `PUT ingredient oil {"recipe":["peanut"]}`, 5)
    expect send("diner", "NEXT") == restart
    expect start_search("diner", allergies, rest: allow_unlisted) == "OK 5"
    expect send("diner", "NEXT")
      == `OK {"revision":5,"orders":[],"more":false,"unlisted":["sesame"]}`

    publish_edit("luigi", `PUT ingredient sesame "basic"`, 6)
    expect send("diner", "NEXT") == `OK {"revision":6,"orders":[],"more":false,"unlisted":[]}`
    publish_edit("luigi", "DELETE ingredient sesame", 7)
    expect send("diner", "NEXT") == `ERR restart "the menu doesn't list these ingredients: sesame"`
  })
}

test "an exclusion that's listed and dropped again between two pages doesn't restart a search" {
  with_server(() => {
    publish_fries()
    expect start_search("diner", allergies, rest: allow_unlisted) == "OK 3"
    publish_edit("luigi", `PUT ingredient sesame "basic"`, 4)
    publish_edit("luigi", "DELETE ingredient sesame", 5)
    expect next_page("diner", 5) == "5: fries 500"
  })
}

// ## Preferences

test "a diner who prefers the usual gets the fewest swaps that work" {
  cases: List<(List<Text>, Int, Text, Text)> = [
    ([], 2000, "", "burger 1350 wrap+plain, slider 800 brioche+plain"),
    ([], 2000, `,"prefer":"cheapest"`, "burger 1350 wrap+plain, slider 800 brioche+plain"),
    ([], 2000, prefer_usual, "burger 1500 brioche+cheddar, slider 900 brioche+cheddar"),
    ([], 1450, prefer_usual, "burger 1400 brioche+plain, slider 900 brioche+cheddar"),
    ([], 1399, prefer_usual, "burger 1350 wrap+plain, slider 900 brioche+cheddar"),
    (["gluten"], 2000, prefer_usual, "burger 1450 wrap+cheddar, slider 850 wrap+cheddar"),
  ]
  with_server(() => {
    publish_grill()
    for (exclude, budget, rest, orders) in cases {
      expect start_search("diner", exclude, budget, rest: rest) == "OK 17"
      expect next_page("diner") == "17: {orders}"
    }

    for prefer in [`"best"`, "null"] {
      expect start_search("diner", rest: `,"prefer":` + prefer).starts_with("ERR bad ")
    }
  })
}

import json
import ./samples { grill }

fn grill_search(exclude: List<Name> = [], budget: search.Budget = 2000) -> Search {
  Search(Frozen.of(grill().menu()), Wishes { exclude, budget, mealtime: :dinner })
}

fn summary(current: Search, dish: Name, text: Str) -> Text {
  choices = json.decode_strict<Choices>(text)
  order = best_order(current, dish, choices) catch rejection { return rejection.reason.name }

  picked = order.choices.flat_map(choice => choice.picks.map(pick => pick.option))
  "{picked.join("+")}={order.price}"
}

test "a named group gets just its options, however they're ordered, and the others are filled in" {
  current = grill_search()
  expect summary(current, "slider", `{"bread":["wrap"]}`) == "wrap+cheddar=850"
  expect summary(current, "burger", `{"bread":["brioche"],"extras":[]}`) == "brioche+plain=1400"
  expect summary(
    current,
    "burger",
    each(`{"extras":["bacon","egg"]}`, `{"extras":["egg","bacon"]}`),
  ) == "wrap+plain+egg+bacon=1600"
}

test "of several reasons to refuse, the first is given" {
  current = grill_search(["beef"], 0)
  expect summary(current, "tart", `{"bread":[]}`) == "missing"
  expect summary(current, "burger", `{"bread":[],"extras":["ham"]}`) == "missing"
  expect summary(current, "omelette", `{}`) == "unavailable"
  expect summary(current, "burger", `{"bread":[]}`) == "limits"
  expect summary(current, "burger", `{}`) == "unsuitable"
  expect summary(grill_search([], 0), "burger", `{}`) == "budget"
}

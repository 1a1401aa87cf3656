import ./samples { bistro, Sample }

fn problem_with(change: fn(edit Sample)) -> Text {
  var sample = bistro()
  change(edit sample)
  _ = sample.menu() catch rejection { return rejection.message }
  "none"
}

test "a menu's parts have to fit together" {
  expect problem_with(_ => {}) == "none"
  expect problem_with(sample => { sample.groups.swap_remove("bun") })
    == "dish burger needs the group bun"
  expect problem_with(sample => { sample.ingredients["oil"] = :recipe(["oil"]) })
    == "these recipes contain themselves: oil"
  expect problem_with(sample => {
    sample.groups["bun"].options.remove(0)
    sample.dishes["burger"].max_swaps = 0
  }) == "dish burger needs more swaps than it allows"
}

test "discounts may make a dish free, but the restaurant never pays the diner" {
  // This option is unknown, so it can't be offered yet. It still counts.
  expect problem_with(sample => { sample.groups["sauce"].options[1].price = -400 }) == "none"
  expect problem_with(sample => { sample.groups["sauce"].options[1].price = -401 })
    == "dish fries has discounts that are more than its price"
}

test "unknown ingredients are listed, wherever they're mentioned" {
  var sample = bistro()
  for name in ["wheat", "tomato", "beef", "sesame"] { sample.ingredients.swap_remove(name) }
  expect sample.menu().unknown_ingredients() == ["beef", "spice-mix", "tomato", "wheat"]
}

test "a dish that makes no sense can't be read" {
  fields = each(
    `"price":-1,"mealtimes":[],"contains":[]`,
    `"price":1,"mealtimes":[]`,
    `"price":1,"mealtimes":["tea"],"contains":[]`,
    `"price":1,"mealtimes":[],"contains":[],"groups":["bun","bun"]`,
    `"price":1,"mealtimes":[],"contains":[],"max_swaps":17`,
  )
  expect json.decode_strict<Dish>("\{{fields}}") fails json.Error { .. }
}

import ./options { Group, Option, Surcharge }

// The choices from a group that has a swap, and a regular option unless that's none.
fn either(regular: Surcharge?, swap: Surcharge) -> List<Choice> {
  var listed: List<Option> = [Option { name: "swap", contains: [], price: swap, swap: true }]
  if regular is some(price) { listed.push(Option { name: "regular", contains: [], price }) }
  Group { min: 1, max: 1, options: listed }.cheapest_choices(Set())
}

fn mix(
  groups: [List<Choice>],
  limit: SwapLimit,
  max_price: Int = 1_000,
  prefer: Preference = :cheapest,
) -> Text {
  choices = best_mix(groups.map(group => group[..]), limit, max_price, prefer) else return "none"
  choices.map(choice => choice.picks[0].option).join(" ")
}

test "swaps go where they save the most" {
  groups = [either(0, -10), either(0, -30), either(0, -20)]
  expect mix(groups, 0) == "regular regular regular"
  expect mix(groups, 1) == "regular swap regular"
  expect mix(groups, 2) == "regular swap swap"
  expect mix(groups, 16) == "swap swap swap"
}

test "a swap that's needed comes before one that saves money" {
  groups = [either(0, -500), either(none, 100)]
  expect mix(groups, 0) == "none"
  expect mix(groups, 1) == "regular swap"
  expect mix(groups, 2) == "swap swap"
}

test "the usual order has only the swaps that its price calls for" {
  groups = [either(0, -10), either(0, -30), either(0, -20)]
  expect mix(groups, 2, 0, :usual) == "regular regular regular"
  expect mix(groups, 2, -1, :usual) == "regular swap regular"
  expect mix(groups, 2, -50, :usual) == "regular swap swap"
  expect mix(groups, 2, -51, :usual) == "none"
}

test "a swap that saves nothing isn't made" { expect mix([either(5, 5)], 1) == "regular" }

test "no groups need no choices, but a group without a choice can't be met" {
  expect mix([], 0) == ""
  expect mix([either(0, 0), []], 16) == "none"
}

import ./samples { bistro }

fn search_of(exclude: [Name], budget: Budget, mealtime: Mealtime) -> Search {
  Search(Frozen.of(bistro().menu()), Wishes { exclude: copy exclude, budget, mealtime })
}

fn Search.summary(self, dish: Name) -> Text {
  order = @best_order(dish) else return "none"
  picked = order.choices.flat_map(choice => choice.picks.map(pick => pick.option))
  "{picked.join("+")}={order.price}"
}

test "a dish is offered with the swaps that make it work, if it allows that many" {
  expect search_of([], 2000, :lunch).summary("burger") == "brioche+aioli=920"
  expect search_of(["egg"], 2000, :lunch).summary("burger") == "brioche+salsa=950"
  expect search_of(["milk"], 2000, :lunch).summary("burger") == "wrap+aioli=1020"
  expect search_of(["egg", "milk"], 2000, :lunch).summary("burger") == "none"
  expect search_of(["beef"], 2000, :lunch).summary("burger") == "none"
}

test "an unknown ingredient is never offered, even where it's the cheapest or the only way" {
  expect search_of([], 2000, :dinner).summary("curry") == "none"
  expect search_of([], 2000, :dinner).summary("fries") == "aioli=420"
  expect search_of(["egg", "tomato"], 2000, :dinner).summary("fries") == "none"
}

test "the budget has to cover the options, and the dish has to be served at that mealtime" {
  expect search_of(["egg"], 950, :dinner).summary("burger") == "brioche+salsa=950"
  expect search_of(["egg"], 949, :dinner).summary("burger") == "none"
  expect search_of([], Int.max_value(), :breakfast).summary("burger") == "none"
  expect search_of([], Int.max_value(), :breakfast).summary("omelet") == "=600"
}

test "a misspelled exclusion is refused" {
  expect search_of(["eggs", "milk", "nut"], 2000, :lunch) fails Rejection {
    reason: :unlisted,
    message: "the menu doesn't list these ingredients: eggs, nut",
  }
}

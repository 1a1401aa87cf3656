import ./login { owner_of }
import ./menu { Dish }

const toast = Dish { price: 1, mealtimes: [], contains: [] }

test "a draft that has its quota of dishes can still change them" {
  var state = State {}
  luigi = owner_of("luigi")
  for number in 0..1_000 { _ = state.put(luigi, "d{number}", :dish(toast)) }
  expect state.put(luigi, "extra", :dish(toast)) fails Rejection { reason: :quota, .. }
  expect state.put(luigi, "d0", :dish(toast)) == 1_001
  expect state.put(luigi, "salt", :ingredient(:basic)) == 1_002
  expect state.put(owner_of("luigi-2"), "extra", :dish(toast)) == 1
}

test "replacing or deleting an entry gives back its bytes" {
  var state = State {}
  luigi = owner_of("luigi")
  long_name: Name = "x".repeat(64)
  large = Entry.ingredient(:recipe(List.filled(15_000, long_name)))  // just under 1 MiB
  for name in ["a", "b", "c", "d", "a"] { _ = state.put(luigi, name, large) }
  expect state.put(luigi, "e", large) fails Rejection { reason: :quota, .. }
  _ = state.delete(luigi, :ingredient, "a")
  expect state.put(luigi, "e", large) == 7
}

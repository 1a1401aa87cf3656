import ./login { owner_of }
import ./menu { Dish }
import ./samples { bistro }

// Lets other modules' tests start from nothing.
pub fn empty() -> State { State {} }

const toast = Dish { price: 1, mealtimes: [], contains: [] }

test "a draft that has its quota of dishes can still change them" {
  var state = State {}
  luigi = owner_of("luigi")
  for number in 0..1_000 { _ = state.put(luigi, "d{number}", :dish(toast)) }
  expect state.put(luigi, "extra", :dish(toast)) fails Rejection { reason: :quota, .. }
  expect state.put(luigi, "d0", :dish(toast)) == 1_001
  expect state.put(luigi, "salt", :ingredient(:basic)) == 1_002
  expect state.put(owner_of("luigi-2"), "extra", :dish(toast)) == 1
}

test "replacing or deleting an entry gives back its bytes" {
  var state = State {}
  luigi = owner_of("luigi")
  long_name: Name = "x".repeat(64)
  large = Entry.ingredient(:recipe(List.filled(15_000, long_name)))  // just under 1 MiB
  for name in ["a", "b", "c", "d", "a"] { _ = state.put(luigi, name, large) }
  expect state.put(luigi, "e", large) fails Rejection { reason: :quota, .. }
  _ = state.delete(luigi, :ingredient, "a")
  expect state.put(luigi, "e", large) == 7
}

test "discarding restores every kind of entry, and leaves other drafts alone" {
  var state = State {}, revision = 0
  (luigi, neighbor) = (owner_of("luigi"), owner_of("luigi-2"))
  for (name, entry) in entries.of_menu(bistro().menu()) { revision = state.put(luigi, name, entry) }
  expect state.publish(luigi, revision).menu == Frozen.of(bistro().menu())
  _ = state.put(neighbor, "toast", :dish(toast))
  before = copy state

  _ = state.put(luigi, "toast", :dish(toast))
  _ = state.put(luigi, "burger", :dish(toast))
  _ = state.discard(luigi, state.delete(luigi, :group, "bun"))
  expect state.entries.all().to_list() == before.entries.all().to_list()
  expect state.draft(luigi).bytes == before.draft(luigi).bytes

  _ = state.discard(neighbor, 1)
  expect state.outline(neighbor) == Outline { revision: 2, ingredients: [], groups: [], dishes: [] }
}

test "a menu can't be replaced without a later revision" {
  var before = State {}
  before.menus.put("luigi", Published { revision: 5, menu: Frozen.of(bistro().menu()) })
  var after = copy before, tx = saved_state.fake_tx("", Moment.epoch())
  revision = each(4, 5, 6)
  after.menus.put("luigi", Published { revision, menu: Frozen.of(entries.to_menu([])) })
  saved_state.run_rules(before, after, edit tx)
  expect (tx.broken_rule is none) == (revision == 6)
}

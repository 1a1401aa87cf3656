import ./login { owner_of }
import ./menu { Dish }
import ./samples { bistro }

// Lets other modules' tests start from nothing.
pub fn empty() -> State { State {} }

const toast = Dish { price: 1, mealtimes: [], contains: [] }

test "a draft that has its quota of dishes can still change them" {
  var state = State {}
  luigi = owner_of("luigi")
  for number in 0..1_000 { _ = state.put(luigi, "d{number}", :dish(toast)) }
  expect state.put(luigi, "extra", :dish(toast)) fails Rejection {
    reason: :quota,
    message: "a draft may have 1000 of the kind dish",
  }

  expect state.put(luigi, "extra", :dish(toast), 1_000) fails Rejection { reason: :quota, .. }
  expect state.put(luigi, "extra", :dish(toast), 999) fails Rejection { reason: :conflict, .. }
  expect state.put(luigi, "d0", :dish(toast)) == 1_001
  expect state.put(luigi, "salt", :ingredient(:basic)) == 1_002
  expect state.put(owner_of("luigi-2"), "extra", :dish(toast)) == 1
}

test "replacing or deleting an entry gives back its bytes" {
  var state = State {}
  luigi = owner_of("luigi")
  long_name: Name = "x".repeat(64)
  large = Entry.ingredient(:recipe(List.filled(15_000, long_name)))  // just under 1 MiB
  for name in ["a", "b", "c", "d", "a"] { _ = state.put(luigi, name, large) }
  expect state.put(luigi, "e", large) fails Rejection { reason: :quota, .. }
  _ = state.delete(luigi, :ingredient, "a")
  expect state.put(luigi, "e", large) == 7
}

test "discarding restores every kind of entry, and leaves other drafts alone" {
  var state = State {}, revision = 0
  (luigi, neighbor) = (owner_of("luigi"), owner_of("luigi-2"))
  for (name, entry) in entries.of_menu(bistro().menu()) { revision = state.put(luigi, name, entry) }
  expect state.publish(luigi, revision).menu == Frozen.of(bistro().menu())
  _ = state.put(neighbor, "toast", :dish(toast))
  before = copy state

  _ = state.put(luigi, "toast", :dish(toast))
  _ = state.put(luigi, "burger", :dish(toast))
  _ = state.discard(luigi, state.delete(luigi, :group, "bun"))
  expect state.entries.all().to_list() == before.entries.all().to_list()
  expect state.draft(luigi).bytes == before.draft(luigi).bytes

  _ = state.discard(neighbor, 1)
  expect state.outline(neighbor) == Outline { revision: 2, ingredients: [], groups: [], dishes: [] }
}

test "a menu can't be replaced without a later revision" {
  var before = State {}
  before.menus.put("luigi", Published { revision: 5, menu: Frozen.of(bistro().menu()) })
  var after = copy before, tx = saved_state.fake_tx("", Moment.epoch())
  revision = each(4, 5, 6)
  after.menus.put("luigi", Published { revision, menu: Frozen.of(entries.to_menu([])) })
  saved_state.run_rules(before, after, edit tx)
  expect (tx.broken_rule is none) == (revision == 6)
}

// ## Corrections

// Publishes the sample menu as revision 19.
fn with_bistro(owner: Owner) -> State {
  var state = State {}
  for (name, entry) in entries.of_menu(bistro().menu()) { _ = state.put(owner, name, entry) }
  _ = state.publish(owner, 19)
  state
}

test "a correction of a menu that matches its draft is like an edit that's published" {
  luigi = owner_of("luigi")
  (name, ingredient) = (each("oil", "lupin"), Ingredient.recipe(["sesame", "wheat"]))
  var corrected = with_bistro(luigi), edited = with_bistro(luigi)
  expect corrected.correct(luigi, name, ingredient)
    == edited.publish(luigi, edited.put(luigi, name, :ingredient(ingredient)))
  expect corrected.entries.all().to_list() == edited.entries.all().to_list()
  expect corrected.draft(luigi) == edited.draft(luigi)
}

test "a correction's revision never stands for a draft that has other edits" {
  luigi = owner_of("luigi")
  var state = with_bistro(luigi)
  expect state.put(luigi, "toast", :dish(toast)) == 20
  corrected = state.correct(luigi, "oil", :unknown)
  expect corrected.revision == 20 and not corrected.menu.dishes.has("toast")
  expect state.publish(luigi, 20) fails Rejection { reason: :conflict, .. }
  expect state.discard(luigi, 20) fails Rejection { reason: :conflict, .. }
  expect state.publish(luigi, 21).menu.dishes.has("toast")
}

test "a correction is only invalid if a recipe in the menu would contain itself" {
  luigi = owner_of("luigi")
  var state = with_bistro(luigi)
  _ = state.delete(luigi, :ingredient, "mayonnaise")
  _ = state.put(luigi, "milk", :ingredient(:recipe(["oil"])))
  expect state.correct(luigi, "oil", :recipe(["aioli"])) fails Rejection { reason: :invalid, .. }
  expect state.correct(luigi, "oil", :recipe(["milk"])).revision == 20
  expect state.publish(luigi, 22) fails Rejection { reason: :invalid, .. }
}

// Returns a recipe whose JSON has exactly this size.
fn recipe_of_size(bytes: Size) -> Ingredient {
  last: Name = "x".repeat(1 + (bytes - 16) % 35)
  Ingredient.recipe(List<Name>.filled((bytes - 16) / 35, "x".repeat(32)) + [last])
}

test "a correction may fill the menu's bytes or the draft's, and no more" {
  luigi = owner_of("luigi")
  var state = with_bistro(luigi)
  large = recipe_of_size((4 << 20) - state.draft(luigi).bytes - 100)
  revision = state.put(luigi, "large", :ingredient(large))
  full = each("draft", "menu")
  if full == "menu" {
    _ = state.publish(luigi, revision)
    _ = state.delete(luigi, :ingredient, "large")
  }

  // There's room for 100 bytes, and oil gives back the 7 of "basic".
  (name, room) = each(("lupin", 100), ("oil", 107))
  expect state.correct(luigi, name, recipe_of_size(room + 1)) fails Rejection(
    :quota,
    "a {full} may have 4194304 bytes",
  )
  _ = state.correct(luigi, name, recipe_of_size(room))
  expect state.correct(luigi, "egg", :recipe(["egg"])) fails Rejection { reason: :quota, .. }
}

test "a draft that has its quota of ingredients takes only corrections of those that it has" {
  luigi = owner_of("luigi")
  var state = with_bistro(luigi)
  _ = state.delete(luigi, :ingredient, "oil")
  for number in 12..10_000 { _ = state.put(luigi, "i{number}", :ingredient(:basic)) }
  ingredient = each(Ingredient.basic, Ingredient.recipe(["oil"]))
  expect state.correct(luigi, "oil", ingredient) fails Rejection { reason: :quota, .. }
  expect state.correct(luigi, "i12", ingredient).menu.lists("i12")
}

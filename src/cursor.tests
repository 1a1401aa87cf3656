import ./menu { Dish }
import ./options { Group, Option }
import ./samples { bistro, grill, Sample }
import ./talk

fn published_as(revision: Size, sample: Sample) -> Published {
  Published { revision, menu: Frozen.of(sample.menu()) }
}

const no_milk = Wishes { exclude: ["milk"], budget: 2000, mealtime: :lunch }

// Moves on by a page, and returns its dishes, followed by "…" if there are more.
fn Cursor.turn(edit self, seen: Published, latest: Published, size: PageSize) -> Text {
  (page, next) = @next_page(seen, latest, size)
  self = next
  page.orders.map(order => order.dish).join(" ") + if page.more { "…" } else { "" }
}

test "pages hold each suitable dish once, and say whether there are more" {
  (size, pages) = each(
    (1, "burger…|fries…|omelet|"),
    (2, "burger fries…|omelet||"),
    (3, "burger fries omelet|||"),
  )
  published = published_as(1, bistro())
  var cursor = Cursor(published, no_milk)
  expect List.filled_by(4, _ => cursor.turn(published, published, size)).join("|") == pages
}

test "a page isn't followed by more if the remaining dishes are unsuitable" {
  published = published_as(1, bistro())
  var cursor = Cursor(published, Wishes { ..no_milk, mealtime: :dinner })
  expect cursor.turn(published, published, 2) == "burger fries"
}

fn long_name(number: Int) -> Name { number.zero_pad(64) }

test "whatever its orders, a page fits in the memory that a connection is thought to take" {
  (group_count, option_count) = (each(1, 5, 16), each(0, 1, 2, 7, 32))
  listed = List.filled_by(option_count, number => Option {
    name: long_name(number),
    contains: [],
    price: options.max_cents,
  })

  group = Group { min: option_count, max: option_count, options: listed }
  dish = Dish {
    title: "\u{1}".repeat(200),  // JSON needs six bytes for each of these.
    price: options.max_cents,
    mealtimes: [:lunch],
    contains: ["rice"],
    groups: List.filled_by(group_count, long_name),
  }

  sample = Sample {
    ingredients: Map.of_pairs([("rice", :basic)]),
    groups: Map.of(dish.groups, name => (name, group)),
    dishes: Map.of(List.filled_by(max_page_size, long_name), name => (name, dish)),
  }

  published = published_as(1, sample)
  exclude = List.filled_by(1_000, long_name)  // more than fit in a line
  wishes = Wishes { exclude, budget: Int.max_value(), mealtime: :lunch, allow_unlisted: true }
  (page, _) = Cursor(published, wishes).next_page(published, published, max_page_size)
  expect json.encode(page).size < talk.options.memory_per_connection
  if group_count * option_count <= 20 { expect page.orders.size == max_page_size }
}

// Reads the first page, publishes a change, and returns the rest.
fn rest_after(change: fn(edit Sample)) -> Text {
  var sample = bistro()
  first = published_as(1, sample)
  var cursor = Cursor(first, no_milk)
  expect cursor.turn(first, first, 1) == "burger…"
  change(edit sample)
  cursor.turn(first, published_as(2, sample), 100) catch rejection { rejection.reason.name }
}

test "a correction restarts a search whose answer it changes" {
  // The burger was sent already, and the omelet wasn't.
  expect rest_after(it => { it.ingredients["beef"] = :recipe(["milk"]) }) == "restart"
  expect rest_after(it => it.dishes["omelet"].contains.push("milk")) == "restart"

  // These are under two recipes, and only change which sauce is chosen.
  expect rest_after(it => { it.ingredients["mayonnaise"] = :recipe(["egg", "milk"]) }) == "restart"
  expect rest_after(it => { it.ingredients["mayonnaise"] = :unknown }) == "restart"

  // This makes a cheaper bun suitable.
  expect rest_after(it => { it.ingredients["brioche"] = :recipe(["wheat"]) }) == "restart"
}

test "so does a change of price, or a dish that comes or goes" {
  expect rest_after(it => { it.dishes["burger"].price += 1 }) == "restart"
  expect rest_after(it => { it.dishes["another"] = it.dishes["omelet"] }) == "restart"
  expect rest_after(it => { it.dishes.swap_remove("burger") }) == "restart"
}

test "renaming an excluded ingredient restarts a search, even if the answer is the same" {
  expect rest_after(it => {
    it.ingredients.swap_remove("milk")
    it.ingredients["dairy"] = :basic
  }) == "restart"
}

test "a search that isn't affected goes on from where it was" {
  expect rest_after(_ => {}) == "fries omelet"
  expect rest_after(it => { it.ingredients["beef"] = :recipe(["sesame"]) }) == "fries omelet"
  expect rest_after(it => { it.ingredients["wheat"] = :unknown }) == "fries omelet"
  expect rest_after(it => { it.dishes["another"] = it.dishes["curry"] }) == "fries omelet"
}

// Adds bacon to the burger, publishes a change, and says whether the search goes on.
fn goes_on_after(change: fn(edit Sample)) -> Bool {
  var sample = grill()
  first = published_as(1, sample)
  wishes = Wishes { exclude: ["soy"], budget: 1600, mealtime: :dinner, prefer: :usual }
  (_, cursor) =
    Cursor(first, wishes).choose(first, first, "burger", Map.of_pairs([("extras", ["bacon"])]))
  change(edit sample)
  _ = cursor.next_page(
    first,
    published_as(2, sample),
    100,
  ) catch Rejection { reason: :restart, .. } {
    return false
  }

  true
}

test "a change that no page shows restarts a search if it changes or rules out a chosen order" {
  expect not goes_on_after(it => { it.ingredients["pork"] = :unknown })
  expect not goes_on_after(it => { it.groups["extras"].options.remove(0) })
  expect not goes_on_after(it => { it.groups["extras"].max = 0 })
  expect not goes_on_after(it => { it.groups["extras"].options[0].price = each(149, 251) })

  // The diner didn't choose plain, but it's what pays for the bacon.
  expect not goes_on_after(it => { it.groups["cheese"].options[1].price = -120 })
}

test "a change to the totals and reasons alone doesn't" {
  expect goes_on_after(it => { it.groups["extras"].options[1].price = 120 })
  expect goes_on_after(it => { it.ingredients["relish"] = :basic })
  expect goes_on_after(it => { it.groups["extras"].options.reverse() })
  expect goes_on_after(it => { it.dishes["burger"].max_swaps = 1 })
}

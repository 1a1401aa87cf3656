import ./samples { bistro, Sample }

fn published_as(revision: Size, sample: Sample) -> Published {
  Published { revision, menu: Frozen.of(sample.menu()) }
}

const no_milk = Wishes { exclude: ["milk"], budget: 2000, mealtime: :lunch }

// Moves on by a page, and returns its dishes, followed by "…" if there are more.
fn Cursor.turn(edit self, latest: Published, size: PageSize) -> Text {
  (page, next) = @next_page(latest, size)
  self = next
  page.orders.map(order => order.dish).join(" ") + if page.more { "…" } else { "" }
}

test "pages hold each suitable dish once, and say whether there are more" {
  (size, pages) = each(
    (1, "burger…|fries…|omelet|"),
    (2, "burger fries…|omelet||"),
    (3, "burger fries omelet|||"),
  )
  published = published_as(1, bistro())
  var cursor = Cursor(published, no_milk)
  expect List.filled_by(4, _ => cursor.turn(published, size)).join("|") == pages
}

test "a page isn't followed by more if the remaining dishes are unsuitable" {
  published = published_as(1, bistro())
  var cursor = Cursor(published, Wishes { ..no_milk, mealtime: :dinner })
  expect cursor.turn(published, 2) == "burger fries"
}

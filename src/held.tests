import ./entries

with HeldMenus = Shelf.new()

fn hold(restaurant: Name, revision: Size) -> Hold {
  Hold(restaurant, Published { revision, menu: Frozen.of(entries.to_menu([])) })
}

test "a menu is let go when its last hold is" {
  (first, second) = (hold("luigi", 1), hold("luigi", 1))
  _ = take first
  expect HeldMenus.find("luigi", 1) is not none
  expect HeldMenus.find("mei", 1) is none
  _ = take second
  expect HeldMenus.find("luigi", 1) is none
}

test "one restaurant's menus don't push out another's" {
  holds =
    List.filled_by(10, revision => hold(if revision == 0 { "mei" } else { "luigi" }, revision))
  expect HeldMenus.find("mei", 0) is not none
  for revision in 1..10 {
    expect (HeldMenus.find("luigi", revision) is not none) == (revision > 5)
  }

  _ = take holds
}

test "the oldest menu is pushed out, even if it wasn't the first to be held" {
  holds = [2, 1, 3, 4, 5].map(revision => hold("luigi", Size(revision)))
  for revision in 1..=5 {
    expect (HeldMenus.find("luigi", revision) is none) == (revision == 1)
  }

  _ = take holds
}

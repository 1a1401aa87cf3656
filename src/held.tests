import ./entries
import ./samples

with HeldMenus = Shelf(max_old_bytes()), ReservedMemory = Reservations()

fn small(revision: Size) -> Published {
  Published { revision, menu: Frozen.of(entries.to_menu([])) }
}

fn hold(restaurant: Name, revision: Size) -> Hold { Hold(restaurant, small(revision)) }

test "a menu is let go when its last hold is" {
  (first, second) = (hold("luigi", 1), hold("luigi", 1))
  _ = take first
  expect HeldMenus.find("luigi", 1) is not none
  expect HeldMenus.find("mei", 1) is none
  _ = take second
  expect HeldMenus.find("luigi", 1) is none
}

test "one restaurant's menus don't push out another's" {
  holds =
    List.filled_by(10, revision => hold(if revision == 0 { "mei" } else { "luigi" }, revision))
  expect HeldMenus.find("mei", 0) is not none
  for revision in 1..10 {
    expect (HeldMenus.find("luigi", revision) is not none) == (revision > 5)
  }

  _ = take holds
}

test "the oldest menu is pushed out, even if it wasn't the first to be held" {
  holds = [2, 1, 3, 4, 5].map(revision => hold("luigi", Size(revision)))
  for revision in 1..=5 {
    expect (HeldMenus.find("luigi", revision) is none) == (revision == 1)
  }

  _ = take holds
}

test "a hold that's taken late doesn't push out a later menu" {
  holds = [2, 3, 4, 5, 1].map(revision => hold("luigi", Size(revision)))
  expect kept("luigi") == [2, 3, 4, 5]
  _ = take holds
}

// ## Old menus

fn large(revision: Size) -> Published {
  Published { revision, menu: Frozen.of(samples.bistro().menu()) }
}

// The revisions of the restaurant's menus that are kept.
fn kept(restaurant: Name) -> List<Size> {
  List
    .filled_by(20, revision => HeldMenus.find(restaurant, revision))
    .filter_map(it => it?.revision)
}

test "over the limit, the restaurant whose old menus take the most loses its oldest" {
  with HeldMenus = Shelf(2 * large(0).memory_size() + small(0).memory_size()) {
    var holds: List<Hold> = [hold("mei", 1), hold("mei", 2)]
    for revision in 1..=3 { holds.push(Hold("luigi", large(revision))) }
    expect (kept("mei"), kept("luigi")) == ([1, 2], [1, 2, 3])
    Reservation("luigi", 0).finish(4)
    expect (kept("mei"), kept("luigi")) == ([1, 2], [2, 3])
    _ = take holds
  }
}

test "a menu only counts toward the limit once it's replaced, even if it's held later" {
  with HeldMenus = Shelf(0) {
    first = hold("luigi", 1)
    Reservation("luigi", 0).finish(1)
    expect kept("luigi") == [1]
    Reservation("luigi", 0).finish(2)
    expect kept("luigi") == []
    holds = [first, hold("luigi", 1), hold("luigi", 2)]
    expect kept("luigi") == [2]
    _ = take holds
  }
}

test "when memory is short, every old menu is dropped and every current one is kept" {
  holds = [hold("luigi", 1), hold("luigi", 2), hold("mei", 1), hold("mei", 2), hold("bo", 1)]
  give_way()
  expect (kept("luigi"), kept("mei"), kept("bo")) == ([1, 2], [1, 2], [1])
  runtime.simulate_memory_shortage(true)
  give_way()
  expect (kept("luigi"), kept("mei"), kept("bo")) == ([2], [2], [1])
  _ = take holds
}

test "memory is reserved for the largest change that's under way" {
  (first, second) = (Reservation("luigi", 500), Reservation("mei", 300))
  expect ReservedMemory.largest() == 500
  _ = take first
  expect ReservedMemory.largest() == 300
  second.finish(1)
  expect ReservedMemory.largest() == 0
}

// The menus that open searches last saw, which tell whether a publication has changed an answer.
// If each search kept its own, one restaurant's old menus could fill the memory.
must only panic explicitly

import ./names { Name }
import ./state { Published }

// For each restaurant. One more pushes out the oldest, even though it's held.
const max_menus = 4

pub shared port HeldMenus = Shelf { add, find, release }

// Keeps a menu on the shelf until it's dropped, if there's room.
pub unique type Hold { restaurant: Name, id: u64 } cleanup HeldMenus.release(restaurant, id)

pub fn Hold.new(restaurant: Name, published: Published) -> Hold {
  Hold { restaurant, id: HeldMenus.add(restaurant, published) }
}

type HeldMenu { published: Published, holds: Set<u64> }

pub type Shelf { menus: Map<Name, List<HeldMenu>>, last_id: u64 }
  claim every _, menus in @menus { menus.size <= max_menus }

pub fn Shelf.new() -> Shelf { Shelf { menus: Map(), last_id: 0 } }

// Returns the new hold's id.
fn Shelf.add(edit self, restaurant: Name, published: Published) -> u64 {
  claim @find(restaurant, published.revision) is not none
  claim every name: Name {
    every other: Published {
      if @has(name, other) and not (old self).has(name, other) {
        name == restaurant and identical(other, published)
      }
    }
  }

  @last_id = @last_id +% 1
  edit menus = @menus.get_or_insert(restaurant, [])
  if edit menus.first_where(held => held.published.revision == published.revision) is some(held) {
    held.holds.add(@last_id)
  } else {
    if menus.size == max_menus { menus.remove(0) }

    // CHOOSE takes its hold after its work, by when a later menu may be here.
    at = menus.count(held => held.published.revision < published.revision)
    menus.insert(at, HeldMenu { published, holds: Set.of([@last_id]) })
  }

  @last_id
}

fn Shelf.find(self, restaurant: Name, revision: Size) -> Published? {
  // Restaurants number their revisions separately, so the revision alone doesn't name a menu.
  claim if result is some(found) { @has(restaurant, found) and found.revision == revision }
  claim if result is none {
    every other: Published { not (@has(restaurant, other) and other.revision == revision) }
  }

  menus = try @menus.get(restaurant)
  menus.first_where(held => held.published.revision == revision)?.published
}

fn Shelf.release(edit self, restaurant: Name, id: u64) {
  claim every name: Name {
    every other: Published {
      if @has(name, other) { (old self).has(name, other) }
    }
  }

  edit menus = @menus.get(restaurant) else return
  for edit held in menus { held.holds.swap_remove(id) }
  menus.retain(held => not held.holds.is_empty())
}

// Whether this very menu is kept under the restaurant's name.
spec fn Shelf.has(self, restaurant: Name, published: Published) -> Bool {
  @menus.get(restaurant) is some(menus)
    and any held in menus { identical(held.published, published) }
}

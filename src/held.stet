// The menus that open searches last saw, which tell whether a later menu has changed an answer.
// A menu is *old* once it has been replaced. Until then it shares the store's memory, and
// afterwards it only spares a diner a restart. These are all the times that one is dropped:
// - No search holds it any more (`Shelf.release`).
// - Searches hold four later menus of its restaurant (`shelve`).
// - It's old, and all the old menus take more than an eighth of the memory limit (`trim`).
// - It's old, and memory is short for an owner's change (`make_way_for`).
must only panic explicitly

import runtime
import server/config
import ./login { Owner }
import ./names { Name }
import ./protocol { Change }
import ./rejection { Rejection }
import ./state { database, Published, State }

// For each restaurant. One more pushes out the oldest, even though it's held.
const max_menus = 4

pub shared port HeldMenus = Shelf { add, find, release, note_revision, drop_old }

// Keeps a menu on the shelf until the hold is dropped, unless the menu has to give way first.
pub unique type Hold { pub readonly restaurant: Name, id: u64 }
  cleanup HeldMenus.release(restaurant, id)

pub fn Hold.new(restaurant: Name, published: Published) -> Hold {
  Hold { restaurant, id: HeldMenus.add(restaurant, published) }
}

// The earlier menu is let go first, so that one search never counts as being on two.
pub fn Hold.move_to(edit self, published: Published) {
  claim @restaurant == old @restaurant

  HeldMenus.release(@restaurant, @id)
  self = Hold(@restaurant, published)
}

// ## Giving way to owners' changes

// Saves a change by calling `save`, with old menus out of its way. An edit needs little memory, and
// replaces no menu, so nothing is reserved for it.
pub fn make_way_for(owner: Owner, change: Change, save: fn() -> Text fails Rejection) -> Text {
  if change.is_edit() {
    give_way()
    return save()
  }

  reservation = Reservation(owner.restaurant, memory_to_change_menu(database.state(), owner))
  reply = save()
  reservation.finish(database.state().own_menu(owner)?.revision else 0)
  reply
}

// A generous estimate of the memory that PUBLISH, DISCARD or CORRECT takes while it works. They
// were measured to take under five times the size of a menu. A draft's menu takes up to ten times
// the size of its JSON, and 200 bytes more for each entry.
fn memory_to_change_menu(stored: State, owner: Owner) -> Int {
  draft = stored.draft_size(owner)
  drafted = 10 * i128(draft.json_bytes) + 200 * i128(draft.entry_count)
  published = i128(stored.own_menu(owner)?.memory_size() else 0)
  Int.of(6 * max(drafted, published)) else panic("drafts and menus have quotas")
}

// Keeps old menus out of the memory that a restaurant's change needs, until it's dropped. A
// restaurant may have one at a time.
unique type Reservation { restaurant: Name } cleanup ReservedMemory.release(restaurant)

fn Reservation.new(restaurant: Name, bytes: Int) -> Reservation {
  ReservedMemory.reserve(restaurant, bytes)
  reservation = Reservation { restaurant }
  give_way()
  reservation
}

// Ends the change, which has left the restaurant's menu at this revision.
fn Reservation.finish(take self, revision: Size) {
  HeldMenus.note_revision(@restaurant, revision)
  _ = take self
  give_way()
}

// Drops every old menu if a change might take the server past 70% of its memory limit. The store
// makes one change at a time, so there only has to be enough for the largest that's under way.
fn give_way() {
  if not config.has_memory_for_growth(ReservedMemory.largest()) { HeldMenus.drop_old() }
}

pub shared port ReservedMemory = Reservations { reserve, release, largest }

// The bytes that each restaurant's change needs, while it's under way.
pub type Reservations { bytes: Map<Name, Int> }

pub fn Reservations.new() -> Reservations { Reservations { bytes: Map() } }

fn Reservations.reserve(edit self, restaurant: Name, bytes: Int) { @bytes[restaurant] = bytes }

fn Reservations.release(edit self, restaurant: Name) { @bytes.swap_remove(restaurant) }

fn Reservations.largest(self) -> Int { @bytes.values().max() else 0 }

// ## The shelf

// What the old menus of all restaurants may take together.
pub fn max_old_bytes() -> Size {
  // Where memory has no limit, as in a simulation, old menus have none either.
  limit = runtime.read(:memory_limit) else return Size.largest()
  Size.of(limit / 8) else panic("a limit is a size")
}

// A menu is measured when it's replaced, since its memory is the store's until then.
type Standing = current | replaced(bytes: Size)

type HeldMenu { published: Published, holds: Set<u64>, standing: Standing = :current }

pub type Shelf {
  max_old_bytes: Size,
  menus: Map<Name, List<HeldMenu>> = Map(),  // the oldest first
  revisions: Map<Name, Size> = Map(),        // of each restaurant's current menu
  last_id: u64 = 0,
}
  claim every _, menus in @menus { menus.size <= max_menus }
  claim @menus.values().sum(menus => old_bytes_in(menus)) <= @max_old_bytes
  claim every name, menus in @menus {
    every held in menus {
      held.standing is :current or held.published.revision < (@revisions.get(name) else 0)
    }
  }

pub fn Shelf.new(max_old_bytes: Size) -> Shelf { Shelf { max_old_bytes } }

// Returns the new hold's id.
fn Shelf.add(edit self, restaurant: Name, published: Published) -> u64 {
  claim @find(restaurant, published.revision) is not none
    or @is_old(restaurant, published)
    or (old @menus).get(restaurant) is some(earlier)
      and any held in earlier { held.published.revision > published.revision }
  claim every name: Name {
    every other: Published {
      if @has(name, other) and not (old self).has(name, other) {
        name == restaurant and identical(other, published)
      }
    }
  }

  @last_id = @last_id +% 1
  edit menus = @menus.get_or_insert(restaurant, [])
  if edit menus.first_where(held => held.published.revision == published.revision) is some(held) {
    held.holds.add(@last_id)
  } else {
    shelve(edit menus, HeldMenu { published, holds: Set.of([@last_id]) })
    @note_revision(restaurant, published.revision)
  }

  @last_id
}

// Adds a menu in its place among a restaurant's, and keeps the latest four.
fn shelve(edit menus: List<HeldMenu>, take added: HeldMenu) {
  claim old_bytes_in(menus) <= old_bytes_in(old menus) + old_bytes_of(old added)

  // A search moves its hold after its work, by when later menus may be here.
  at = menus.count(held => held.published.revision < added.published.revision)
  menus.insert(at, added)
  if menus.size > max_menus { menus.remove(0) }
}

fn Shelf.find(self, restaurant: Name, revision: Size) -> Published? {
  // Restaurants number their revisions separately, so the revision alone doesn't name a menu.
  claim if result is some(found) { @has(restaurant, found) and found.revision == revision }
  claim if result is none {
    every other: Published { not (@has(restaurant, other) and other.revision == revision) }
  }

  menus = try @menus.get(restaurant)
  menus.first_where(held => held.published.revision == revision)?.published
}

fn Shelf.release(edit self, restaurant: Name, id: u64) {
  claim @has_only_menus_of(old self)

  edit menus = @menus.get(restaurant) else return
  for edit held in menus { held.holds.swap_remove(id) }
  menus.retain(held => not held.holds.is_empty())
}

// The restaurant's menus from before this revision are old from now on.
fn Shelf.note_revision(edit self, restaurant: Name, revision: Size) {
  claim @has_only_menus_of(old self) and @has_current_menus_of(old self)

  current = max(revision, @revisions.get(restaurant) else 0)
  @revisions[restaurant] = current
  edit menus = @menus.get(restaurant) else return
  for edit held in menus {
    if held.published.revision < current and held.standing is :current {
      held.standing = :replaced(held.published.memory_size())
    }
  }

  trim(edit @menus, @max_old_bytes)
}

// Drops old menus until the rest fit. One restaurant's large menus mustn't push out another's small
// ones, so the restaurant whose old menus take the most loses its oldest.
fn trim(edit shelved: Map<Name, List<HeldMenu>>, limit: Size) {
  claim is_trimmed(shelved, old shelved)
  claim shelved.values().sum(menus => old_bytes_in(menus)) <= limit

  loop {
    invariant is_trimmed(shelved, old shelved)

    sizes = shelved.map((_, menus) => total_old_bytes(menus))
    if sizes.sum(size => i128(size)) <= limit { return }
    edit largest = shelved.value_at(sizes.find_max_by(size => size) else panic("one has old menus"))
    largest.remove(
      largest.find_where(held => held.standing is :replaced(_)) else panic("it has one")
    )
  }
}

fn total_old_bytes(menus: [HeldMenu]) -> Size {
  claim result == old_bytes_in(menus)

  total = menus.sum(held => if held.standing is :replaced(bytes) { i128(bytes) } else { 0 })
  Size.of(total) else panic("they're all in memory")
}

fn Shelf.drop_old(edit self) {
  claim @has_only_menus_of(old self) and @has_current_menus_of(old self)

  for _, edit menus in @menus { menus.retain(held => held.standing is :current) }
}

// ## Terms for claims

spec fn old_bytes_of(held: HeldMenu) -> Int {
  if held.standing is :replaced(bytes) { bytes } else { 0 }
}

spec fn old_bytes_in(menus: [HeldMenu]) -> Int { menus.sum(held => old_bytes_of(held)) }

spec fn Shelf.has_only_menus_of(self, before: Shelf) -> Bool {
  every name: Name {
    every other: Published {
      if @has(name, other) { before.has(name, other) }
    }
  }
}

// Whether each restaurant has the same menus as before, apart from some old ones that are gone.
spec fn is_trimmed(after: Map<Name, List<HeldMenu>>, before: Map<Name, List<HeldMenu>>) -> Bool {
  every name: Name {
    after.has(name) == before.has(name)
      and if after.get(name) is some(kept) and before.get(name) is some(menus) {
        kept.size <= menus.size
          and (every held in kept {
            any other in menus { identical(held, other) }
          })
          and every held in menus {
            held.standing is :replaced(_) or any other in kept { identical(held, other) }
          }
      }
  }
}

// Whether only old menus have been dropped.
spec fn Shelf.has_current_menus_of(self, before: Shelf) -> Bool {
  every name: Name {
    every other: Published {
      if before.has(name, other) { @has(name, other) or @is_old(name, other) }
    }
  }
}

spec fn Shelf.is_old(self, restaurant: Name, published: Published) -> Bool {
  published.revision < (@revisions.get(restaurant) else 0)
}

// Whether this very menu is kept under the restaurant's name.
spec fn Shelf.has(self, restaurant: Name, published: Published) -> Bool {
  @menus.get(restaurant) is some(menus)
    and any held in menus { identical(held.published, published) }
}

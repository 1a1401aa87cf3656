// The stored data, which is each restaurant's private draft and its published menu.
part state/quotas, state/terms, proofs/state

import bytes
import json { Json }
import server/saved_state
import server/store
import ./entries { Entry, Kind }
import ./login { Owner }
import ./menu { Menu }
import ./names { Name }
import ./pantry { Ingredient }
import ./rejection { Rejection }

// Each edit makes a new revision. `bytes` is the size of all the entries' JSON.
data Draft { revision: Size = 0, bytes: Size = 0 }

data SizedEntry { entry: Entry, bytes: Size }

fn SizedEntry.new(take entry: Entry) -> SizedEntry { SizedEntry { bytes: json_size(entry), entry } }

fn json_size(entry: Entry) -> Int { entry.to_json().size }

// The restaurant, the kind's name and the entry's name.
type EntryKey = (Name, Text, Name)

// A menu is one row, so no reader can see half of a publication. `revision` is that of the draft
// that was published, plus one for each correction since.
pub data Published { revision: Size, menu: Frozen<Menu> }

pub fn Published.memory_size(self) -> Size {
  bytes.memory_size(@menu) else panic("a menu is plain data")
}

// The tables are private, and every method that reaches a draft takes its Owner.
pub type State {
  drafts: store.Table<Name, Draft> = store.Table(),
  entries: store.Table<EntryKey, SizedEntry> = store.Table(),
  menus: store.Table<Name, Published> = store.Table(),
}

pub State is store.Tables

pub State is saved_state.Stored {
  fn rules(before: State, after: State, edit tx: saved_state.Tx) {
    // Readers go by the revision to tell whether a menu has changed.
    is_newer = after.menus.all_changes(before.menus, (_, earlier, later) => {
      (earlier?.revision else -1) < (later?.revision else -1)
    })

    tx.guard_rule("a menu is only replaced by a later revision", is_newer)

    if not tx.skips_proof {
      proved require if before.is_valid() { after.is_valid() }
      proved require if before.is_valid() { is_newer }
      proved require if before.is_valid() { only_publishes_or_corrects(before, after) }
      proved require if before.never_pays() { after.never_pays() }
      proved require revises_edited_drafts(before, after)
    }
  }
}

pub const database = saved_state.Database<State>.new()

// ## Reading a draft

fn State.draft(self, owner: Owner) -> Draft { @drafts.get(owner.restaurant) else Draft {} }

pub fn State.get(self, owner: Owner, kind: Kind, name: Name) -> Entry {
  @sized_entry(owner, kind, name).entry
}

fn State.sized_entry(self, owner: Owner, kind: Kind, name: Name) -> SizedEntry {
  @entries.get((owner.restaurant, kind.name, name))
    else fail Rejection(:missing, "the draft has no {kind.name} {name}")
}

pub data Outline { revision: Size, ingredients: List<Name>, groups: List<Name>, dishes: List<Name> }

pub Outline is Json

pub fn State.outline(self, owner: Owner) -> Outline {
  Outline {
    revision: @draft(owner).revision,
    ingredients: @names(owner, :ingredient),
    groups: @names(owner, :group),
    dishes: @names(owner, :dish),
  }
}

fn State.names(self, owner: Owner, kind: Kind) -> List<Name> {
  @entries.keys_in(:under((owner.restaurant, kind.name))).map(key => key.2)
}

// The keys of the draft's entries, in order.
fn State.keys(self, owner: Owner) -> List<EntryKey> {
  claim every key: EntryKey {
    result.has(key) == (key.0 == owner.restaurant and @entries.row(key) is not none)
  }

  claim every at in 1..result.size { result[at - 1] < result[at] }

  @entries.keys_in(:under(owner.restaurant))
}

fn State.draft_entries(self, owner: Owner) -> List<(Name, Entry)> {
  claim if @has_true_keys() {
    every kind: Kind {
      every name: Name {
        entries.last_entry(result, kind, name) == @drafted(owner.restaurant, kind, name)
      }
    }
  }

  @keys(owner).map(key => (key.2, (@entries.get(key) else panic("it was just listed")).entry))
}

// ## Editing a draft
// Each of these returns the draft's new revision. One that's given a revision only edits the draft
// at that revision.

pub fn State.put(edit self, owner: Owner, name: Name, entry: Entry, revision: Int? = none) -> Size {
  claim @differs_only_in_draft(old self, owner.restaurant)
  claim if succeeds {
    @revision(owner.restaurant) > (old self).revision(owner.restaurant)
  }

  claim (fails Rejection { reason: :conflict, .. })
    == (old self).is_stale(owner.restaurant, revision)
  claim if succeeds {
    @drafted(owner.restaurant, entry.kind(), name) == some(entry)
      and @entries.differs_only_at(old @entries, (owner.restaurant, entry.kind().name, name))
  }

  if revision is some(named) { @check_revision(owner, named) }
  sized = SizedEntry(entry)
  bytes = @check_draft_quotas(owner, name, sized)
  @entries.put((owner.restaurant, entry.kind().name, name), sized)
  @revise(owner, bytes)
}

pub fn State.delete(
  edit self,
  owner: Owner,
  kind: Kind,
  name: Name,
  revision: Int? = none,
) -> Size {
  claim @differs_only_in_draft(old self, owner.restaurant)
  claim if succeeds {
    @revision(owner.restaurant) > (old self).revision(owner.restaurant)
  }

  claim (fails Rejection { reason: :conflict, .. })
    == (old self).is_stale(owner.restaurant, revision)
  claim if succeeds {
    @drafted(owner.restaurant, kind, name) is none
      and @entries.differs_only_at(old @entries, (owner.restaurant, kind.name, name))
  }

  if revision is some(named) { @check_revision(owner, named) }
  bytes = @draft(owner).bytes - @sized_entry(owner, kind, name).bytes
  @entries.remove((owner.restaurant, kind.name, name))
  @revise(owner, bytes)
}

// Puts the draft back to the published menu, or empties it if there's none.
pub fn State.discard(edit self, owner: Owner, revision: Int) -> Size {
  claim @differs_only_in_draft(old self, owner.restaurant)
  claim succeeds == (revision == (old self).revision(owner.restaurant))
  claim if succeeds {
    if @menus.row(owner.restaurant) is some(published) {
      @is_draft(published.menu, owner.restaurant)
    } else {
      every key: EntryKey {
        if key.0 == owner.restaurant { @entries.row(key) is none }
      }
    }
  }

  @check_revision(owner, revision)
  @clear_entries(owner)
  published = @menus.get(owner.restaurant) else return @revise(owner, 0)
  bytes = @add_entries(owner, entries.of_menu(published.menu))
  @revise(owner, bytes)
}

fn State.clear_entries(edit self, owner: Owner) {
  claim every key: EntryKey {
    identical(
      @entries.row(key),
      if key.0 == owner.restaurant { none } else { (old @entries).row(key) },
    )
  }

  keys = @keys(owner)
  for done, key in keys {
    invariant every other: EntryKey {
      identical(
        @entries.row(other),
        if keys[..done].has(other) { none } else { (old @entries).row(other) },
      )
    }

    @entries.remove(key)
  }
}

// Returns their size in bytes.
fn State.add_entries(edit self, owner: Owner, added: [(Name, Entry)]) -> Size {
  claim @has_added(old self, owner.restaurant, added)
  claim result == added.sum(item => json_size(item.1))

  var bytes: Size = 0
  for done, (name, entry) in added {
    invariant @has_added(old self, owner.restaurant, added[..done])
    invariant bytes == added[..done].sum(item => json_size(item.1))

    sized = SizedEntry(entry)
    bytes += sized.bytes
    @entries.insert((owner.restaurant, entry.kind().name, name), sized)
  }

  bytes
}

// Two people may share a draft, so each names the revision that they've looked at.
fn State.check_revision(self, owner: Owner, revision: Int) {
  current = @draft(owner).revision
  if revision != current {
    fail Rejection(:conflict, "the draft is at revision {current}")
  }
}

fn State.revise(edit self, owner: Owner, bytes: Size) -> Size {
  revision = @draft(owner).revision + 1
  @drafts.put(owner.restaurant, Draft { revision, bytes })
  revision
}

// ## Publishing

// Makes the whole draft the restaurant's menu. It's safe to repeat.
pub fn State.publish(edit self, owner: Owner, revision: Int) -> Published {
  claim if succeeds and (old self).is_valid() { @is_draft(result.menu, owner.restaurant) }
  claim if succeeds { revision == @revision(owner.restaurant) }
  claim identical(@entries, old @entries) and identical(@drafts, old @drafts)
  claim if succeeds {
    result.revision == revision and identical(@menus.row(owner.restaurant), some(result))
  }

  @check_revision(owner, revision)
  if @menus.get(owner.restaurant) is some(published) and published.revision == revision {
    return published
  }

  published = Published { revision, menu: Frozen.of(entries.to_menu(@draft_entries(owner))) }
  @menus.put(owner.restaurant, published)
  published
}

// Sets one ingredient in both the menu and the draft, and publishes nothing else of the draft.
pub fn State.correct(edit self, owner: Owner, name: Name, ingredient: Ingredient) -> Published {
  claim if succeeds { @is_corrected(old self, owner.restaurant, name) }
  claim if succeeds {
    @drafted(owner.restaurant, :ingredient, name) == some(:ingredient(ingredient))
      and result.menu.pantry.ingredients.get(name) == some(ingredient)
      and identical(@menus.row(owner.restaurant), some(result))
  }

  // Nobody can publish or discard the draft by a revision from before the correction.
  claim if succeeds {
    @revision(owner.restaurant) > (old self).revision(owner.restaurant)
  }

  claim if fails { identical(self, old self) }
  claim (fails Rejection { reason: :missing, .. }) == ((old @menus).row(owner.restaurant) is none)

  earlier = @menus.get(owner.restaurant) else fail no_menu(owner.restaurant)
  sized = SizedEntry(:ingredient(ingredient))
  check_menu_quotas(earlier.menu, name, sized)
  bytes = @check_draft_quotas(owner, name, sized)
  menu = Frozen.of(earlier.menu.with_ingredient(name, ingredient))

  // Both revisions go up by one, so they're only equal if the menu and the draft were the same.
  published = Published { revision: earlier.revision + 1, menu }
  @menus.put(owner.restaurant, published)
  @entries.put((owner.restaurant, Kind.ingredient.name, name), sized)
  _ = @revise(owner, bytes)
  published
}

// The unpublished work that this correction would overwrite: the draft's ingredient of that name,
// unless it's the same as the correction or the menu's.
pub fn State.work_replaced_by(
  self,
  owner: Owner,
  name: Name,
  correction: Ingredient,
) -> Ingredient? {
  row = try @entries.get((owner.restaurant, Kind.ingredient.name, name))
  :ingredient(drafted) = row.entry else panic("an entry is saved under its own kind")
  is_published = @menus.get(owner.restaurant) is some(published)
    and published.menu.pantry.ingredients.get(name) == drafted
  if is_published or drafted == correction { none } else { drafted }
}

// The revision of the owner's menu, or 0 if there's none.
pub fn State.menu_revision(self, owner: Owner) -> Size {
  @menus.get(owner.restaurant)?.revision else 0
}

// A generous estimate of the memory that PUBLISH, DISCARD or CORRECT takes while it works. They
// were measured to take under five times the size of a menu. A draft's menu takes up to ten times
// the size of its JSON, and 200 bytes more for each entry.
pub fn State.memory_to_change_menu(self, owner: Owner) -> Int {
  drafted = 10 * @draft(owner).bytes + 200 * @entries.count_under(owner.restaurant)
  6 * max(drafted, @menus.get(owner.restaurant)?.memory_size() else 0)
}

// This is all that a diner can reach.
pub fn State.published(self, restaurant: Name) -> Published {
  claim identical(@menus.row(restaurant), if succeeds { some(result) } else { none })

  @menus.get(restaurant) else fail no_menu(restaurant)
}

pub fn no_menu(restaurant: Name) -> Rejection {
  Rejection(:missing, "{restaurant} has no published menu")
}

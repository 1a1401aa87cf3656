// The stored data, which is each restaurant's private draft and its published menu.
import json { Json }
import server/saved_state
import server/store
import ./entries { Entry, Kind }
import ./login { Owner }
import ./menu { Menu }
import ./names { Name }
import ./rejection { Rejection }

// This bounds the work of a search, and the share of memory that one restaurant can take.
const max_draft_bytes = 4 << 20

// Each edit makes a new revision. `bytes` is the size of all the entries' JSON.
data Draft { revision: Size = 0, bytes: Size = 0 }

data SizedEntry { entry: Entry, bytes: Size }

fn SizedEntry.new(take entry: Entry) -> SizedEntry {
  SizedEntry { bytes: entry.to_json().size, entry }
}

// The restaurant, the kind's name and the entry's name.
type EntryKey = (Name, Text, Name)

// A menu is one row, so no reader can see half of a publication. `revision` is the draft's.
pub data Published { revision: Size, menu: Frozen<Menu> }

// The tables are private, and every method that reaches a draft takes its Owner.
pub type State {
  drafts: store.Table<Name, Draft> = store.Table(),
  entries: store.Table<EntryKey, SizedEntry> = store.Table(),
  menus: store.Table<Name, Published> = store.Table(),
}

pub State is store.Tables

pub State is saved_state.Stored {
  fn rules(before: State, after: State, edit tx: saved_state.Tx) {
    // Readers go by the revision to tell whether a menu has changed.
    is_newer = after.menus.all_changes(before.menus, (_, earlier, later) => {
      (earlier?.revision else -1) < (later?.revision else -1)
    })

    tx.guard_rule("a menu is only replaced by a later revision", is_newer)
  }
}

pub const database = saved_state.Database<State>.new()

// ## Reading a draft

fn State.draft(self, owner: Owner) -> Draft { @drafts.get(owner.restaurant) else Draft {} }

pub fn State.get(self, owner: Owner, kind: Kind, name: Name) -> Entry {
  @sized_entry(owner, kind, name).entry
}

fn State.sized_entry(self, owner: Owner, kind: Kind, name: Name) -> SizedEntry {
  @entries.get((owner.restaurant, kind.name, name))
    else fail Rejection(:missing, "the draft has no {kind.name} {name}")
}

pub data Outline { revision: Size, ingredients: List<Name>, groups: List<Name>, dishes: List<Name> }

pub Outline is Json

pub fn State.outline(self, owner: Owner) -> Outline {
  Outline {
    revision: @draft(owner).revision,
    ingredients: @names(owner, :ingredient),
    groups: @names(owner, :group),
    dishes: @names(owner, :dish),
  }
}

fn State.names(self, owner: Owner, kind: Kind) -> List<Name> {
  @entries.all().under((owner.restaurant, kind.name)).keys().map(key => key.2)
}

// ## Editing a draft
// Each of these returns the draft's new revision.

pub fn State.put(edit self, owner: Owner, name: Name, entry: Entry) -> Size {
  kind = entry.kind()
  key: EntryKey = (owner.restaurant, kind.name, name)
  if not @entries.has(key) and @entries.count_under((owner.restaurant, kind.name)) >= kind.quota {
    fail Rejection(:quota, "a draft may have {kind.quota} of the kind {kind.name}")
  }

  sized = SizedEntry(entry)
  bytes = @draft(owner).bytes - (@entries.get(key)?.bytes else 0) + sized.bytes
  if bytes > max_draft_bytes {
    fail Rejection(:quota, "a draft may have {max_draft_bytes} bytes")
  }

  @entries.put(key, sized)
  @revise(owner, bytes)
}

pub fn State.delete(edit self, owner: Owner, kind: Kind, name: Name) -> Size {
  bytes = @draft(owner).bytes - @sized_entry(owner, kind, name).bytes
  @entries.remove((owner.restaurant, kind.name, name))
  @revise(owner, bytes)
}

// Puts the draft back to the published menu, or empties it if there's none.
pub fn State.discard(edit self, owner: Owner, revision: Int) -> Size {
  @check_revision(owner, revision)
  for key in @entries.all().under(owner.restaurant).keys() { @entries.remove(key) }

  var bytes: Size = 0
  if @menus.get(owner.restaurant) is some(published) {
    for (name, entry) in entries.of_menu(published.menu) {
      sized = SizedEntry(entry)
      bytes += sized.bytes
      @entries.insert((owner.restaurant, sized.entry.kind().name, name), sized)
    }
  }

  @revise(owner, bytes)
}

// Two people may share a draft, so each has to name the revision that they've looked at.
fn State.check_revision(self, owner: Owner, revision: Int) {
  current = @draft(owner).revision
  if revision != current {
    fail Rejection(:conflict, "the draft is at revision {current}")
  }
}

fn State.revise(edit self, owner: Owner, bytes: Size) -> Size {
  revision = @draft(owner).revision + 1
  @drafts.put(owner.restaurant, Draft { revision, bytes })
  revision
}

// ## Publishing

// Makes the whole draft the restaurant's menu. It's safe to repeat.
pub fn State.publish(edit self, owner: Owner, revision: Int) -> Published {
  @check_revision(owner, revision)
  if @menus.get(owner.restaurant) is some(published) and published.revision == revision {
    return published
  }

  drafted = @entries.all().under(owner.restaurant).map(row => (row.key().2, row.value().entry))
  published = Published { revision, menu: Frozen.of(entries.to_menu(drafted)) }
  @menus.put(owner.restaurant, published)
  published
}

// This is all that a diner can reach.
pub fn State.published(self, restaurant: Name) -> Published {
  @menus.get(restaurant) else fail Rejection(:missing, "{restaurant} has no published menu")
}

// The stored data, which is each restaurant's private draft.
import json { Json }
import server/saved_state
import server/store
import ./entries { Entry, Kind }
import ./login { Owner }
import ./names { Name }
import ./rejection { Rejection }

// This bounds the work of a search, and the share of memory that one restaurant can take.
const max_draft_bytes = 4 << 20

// Each edit makes a new revision. `bytes` is the size of all the entries' JSON.
data Draft { revision: Size = 0, bytes: Size = 0 }

data SizedEntry { entry: Entry, bytes: Size }

// The restaurant, the kind's name and the entry's name.
type EntryKey = (Name, Text, Name)

// The tables are private, and every method that reaches a draft takes its Owner.
pub type State {
  drafts: store.Table<Name, Draft> = store.Table(),
  entries: store.Table<EntryKey, SizedEntry> = store.Table(),
}

pub State is store.Tables

pub State is saved_state.Stored {
  fn rules(_before: State, _after: State, edit _tx: saved_state.Tx) {}
}

pub const database = saved_state.Database<State>.new()

// ## Reading a draft

fn State.draft(self, owner: Owner) -> Draft { @drafts.get(owner.restaurant) else Draft {} }

pub fn State.get(self, owner: Owner, kind: Kind, name: Name) -> Entry {
  @sized_entry(owner, kind, name).entry
}

fn State.sized_entry(self, owner: Owner, kind: Kind, name: Name) -> SizedEntry {
  @entries.get((owner.restaurant, kind.name, name))
    else fail Rejection(:missing, "the draft has no {kind.name} {name}")
}

pub data Outline { revision: Size, ingredients: List<Name>, groups: List<Name>, dishes: List<Name> }

pub Outline is Json

pub fn State.outline(self, owner: Owner) -> Outline {
  Outline {
    revision: @draft(owner).revision,
    ingredients: @names(owner, :ingredient),
    groups: @names(owner, :group),
    dishes: @names(owner, :dish),
  }
}

fn State.names(self, owner: Owner, kind: Kind) -> List<Name> {
  @entries.all().under((owner.restaurant, kind.name)).keys().map(key => key.2)
}

// ## Editing a draft
// Each of these returns the draft's new revision.

pub fn State.put(edit self, owner: Owner, name: Name, entry: Entry) -> Size {
  kind = entry.kind()
  key: EntryKey = (owner.restaurant, kind.name, name)
  if not @entries.has(key) and @entries.count_under((owner.restaurant, kind.name)) >= kind.quota {
    fail Rejection(:quota, "a draft may have {kind.quota} of the kind {kind.name}")
  }

  sized = SizedEntry { entry, bytes: entry.to_json().size }
  bytes = @draft(owner).bytes - (@entries.get(key)?.bytes else 0) + sized.bytes
  if bytes > max_draft_bytes {
    fail Rejection(:quota, "a draft may have {max_draft_bytes} bytes")
  }

  @entries.put(key, sized)
  @revise(owner, bytes)
}

pub fn State.delete(edit self, owner: Owner, kind: Kind, name: Name) -> Size {
  bytes = @draft(owner).bytes - @sized_entry(owner, kind, name).bytes
  @entries.remove((owner.restaurant, kind.name, name))
  @revise(owner, bytes)
}

fn State.revise(edit self, owner: Owner, bytes: Size) -> Size {
  revision = @draft(owner).revision + 1
  @drafts.put(owner.restaurant, Draft { revision, bytes })
  revision
}

// The stored data, which is each restaurant's private draft and its published menu. This file has
// the tables, the rules that every save obeys, and what a diner can read. The rest is in its parts.
part state/drafts, state/publishing, state/quotas, state/terms, proofs/state

import bytes
import json { Json }
import server/saved_state
import server/store
import ./entries { Entry, Kind }
import ./login { Owner }
import ./menu { Menu }
import ./names { Name }
import ./pantry { Ingredient }
import ./rejection { Rejection }

// Each edit makes a new revision. `bytes` is the size of all the entries' JSON.
data Draft { revision: Size = 0, bytes: Size = 0 }

data SizedEntry { entry: Entry, bytes: Size }

fn SizedEntry.new(take entry: Entry) -> SizedEntry { SizedEntry { bytes: json_size(entry), entry } }

fn json_size(entry: Entry) -> Int { entry.to_json().size }

// The restaurant, the kind's name and the entry's name.
type EntryKey = (Name, Text, Name)

// A menu is one row, so no reader can see half of a publication. `revision` is that of the draft
// that was published, plus one for each correction since.
pub data Published { revision: Size, menu: Frozen<Menu> }

pub fn Published.memory_size(self) -> Size {
  bytes.memory_size(@menu) else panic("a menu is plain data")
}

// The tables are private, and every method that reaches a draft takes its Owner.
pub type State {
  drafts: store.Table<Name, Draft> = store.Table(),
  entries: store.Table<EntryKey, SizedEntry> = store.Table(),
  menus: store.Table<Name, Published> = store.Table(),
}

pub State is store.Tables

pub State is saved_state.Stored {
  fn rules(before: State, after: State, edit tx: saved_state.Tx) {
    // Readers go by the revision to tell whether a menu has changed.
    is_newer = after.menus.all_changes(before.menus, (_, earlier, later) => {
      (earlier?.revision else -1) < (later?.revision else -1)
    })

    tx.guard_rule("a menu is only replaced by a later revision", is_newer)

    if not tx.skips_proof {
      proved require if before.is_valid() { after.is_valid() }
      proved require if before.is_valid() { is_newer }
      proved require if before.is_valid() { only_publishes_or_corrects(before, after) }
      proved require if before.never_pays() { after.never_pays() }
      proved require revises_edited_drafts(before, after)
    }
  }
}

pub const database = saved_state.Database<State>.new()

// This is all that a diner can reach.
pub fn State.published(self, restaurant: Name) -> Published {
  claim identical(@menus.row(restaurant), if succeeds { some(result) } else { none })

  @menus.get(restaurant) else fail no_menu(restaurant)
}

pub fn no_menu(restaurant: Name) -> Rejection {
  Rejection(:missing, "{restaurant} has no published menu")
}

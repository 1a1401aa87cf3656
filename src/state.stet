// The stored data, which is each restaurant's private draft.
import json
import server/saved_state
import server/store
import ./login { Owner }
import ./names { Name }
import ./pantry { Ingredient }
import ./rejection { Rejection }

pub type Kind = ingredient

// One thing in a draft.
pub type Entry = ingredient(Ingredient)

fn Entry.kind(self) -> Kind {
  match self {
    :ingredient(_) => :ingredient
  }
}

pub fn Entry.to_json(self) -> Text {
  match self {
    :ingredient(ingredient) => json.encode(ingredient)
  }
}

// The restaurant, the kind's name and the entry's name.
type EntryKey = (Name, Text, Name)

// The tables are private, and every method that reaches a draft takes its Owner.
pub type State { entries: store.Table<EntryKey, Entry> = store.Table() }

pub State is store.Tables

pub State is saved_state.Stored {
  fn rules(_before: State, _after: State, edit _tx: saved_state.Tx) {}
}

pub const database = saved_state.Database<State>.new()

pub fn State.get(self, owner: Owner, kind: Kind, name: Name) -> Entry {
  @entries.get((owner.restaurant, kind.name, name))
    else fail Rejection(:missing, "the draft has no {kind.name} {name}")
}

pub fn State.put(edit self, owner: Owner, name: Name, entry: Entry) {
  @entries.put((owner.restaurant, entry.kind().name, name), entry)
}

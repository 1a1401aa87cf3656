// The terms for the claims about the stored data. None of this runs.
part of state

// What the restaurant's draft has under this kind and name.
pub spec fn State.drafted(self, restaurant: Name, kind: Kind, name: Name) -> Entry? {
  @entries.row((restaurant, kind.name, name))?.entry
}

// What the restaurant's menu has under this kind and name.
pub spec fn State.on_menu(self, restaurant: Name, kind: Kind, name: Name) -> Entry? {
  entries.entry_on((try @menus.row(restaurant)).menu, kind, name)
}

spec fn State.revision(self, restaurant: Name) -> Int { @drafts.row(restaurant)?.revision else 0 }

// Whether an edit names a revision that the draft isn't at.
spec fn State.is_stale(self, restaurant: Name, revision: Int?) -> Bool {
  revision is some(named) and named != @revision(restaurant)
}

pub spec fn State.has_same_draft(self, other: State, restaurant: Name) -> Bool {
  identical(@drafts.row(restaurant), other.drafts.row(restaurant)) and every key: EntryKey {
    if key.0 == restaurant { identical(@entries.row(key), other.entries.row(key)) }
  }
}

pub spec fn State.has_same_menu(self, other: State, restaurant: Name) -> Bool {
  identical(@menus.row(restaurant), other.menus.row(restaurant))
}

spec fn State.differs_only_in_draft(self, other: State, restaurant: Name) -> Bool {
  identical(@menus, other.menus)
    and (every name: Name {
      name == restaurant or identical(@drafts.row(name), other.drafts.row(name))
    })
    and every key: EntryKey {
      key.0 == restaurant or identical(@entries.row(key), other.entries.row(key))
    }
}

// Whether the menu has exactly the ingredients, groups and dishes of the restaurant's draft.
spec fn State.is_draft(self, menu: Menu, restaurant: Name) -> Bool {
  every kind: Kind {
    every name: Name {
      entries.entry_on(menu, kind, name) == @drafted(restaurant, kind, name)
    }
  }
}

// Whether each entry is saved under its own kind.
spec fn State.has_true_keys(self) -> Bool {
  every key: EntryKey {
    if @entries.row(key) is some(row) { key.1 == row.entry.kind().name }
  }
}

// A repeated PUBLISH goes by the revision alone, so a menu at its draft's revision has to match it.
spec fn State.is_valid(self) -> Bool {
  @has_true_keys() and every restaurant: Name {
    if @menus.row(restaurant) is some(published) {
      published.revision < @revision(restaurant)
        or (published.revision == @revision(restaurant) and @is_draft(published.menu, restaurant))
    }
  }
}

spec fn State.never_pays(self) -> Bool {
  every restaurant: Name {
    if @menus.row(restaurant) is some(published) { published.menu.never_pays() }
  }
}

pub proof fn new_state_is_valid() { claim State {}.is_valid() and State {}.never_pays() }

// Whether the menu and the draft now agree on this ingredient, and every other entry of both is as
// it was.
spec fn State.is_corrected(self, before: State, restaurant: Name, name: Name) -> Bool {
  before.menus.row(restaurant) is some(earlier)
    and @menus.row(restaurant) is some(later)
    and @entries.differs_only_at(before.entries, (restaurant, Kind.ingredient.name, name))
    and every kind: Kind {
      every other: Name {
        entries.entry_on(later.menu, kind, other)
          == if kind is :ingredient and other == name {
            @drafted(restaurant, kind, name)
          } else {
            entries.entry_on(earlier.menu, kind, other)
          }
      }
    }
}

// A menu stays as it is, unless its restaurant's whole draft replaces it, or one ingredient is
// corrected in both.
spec fn only_publishes_or_corrects(before: State, after: State) -> Bool {
  every restaurant: Name {
    identical(after.menus.row(restaurant), before.menus.row(restaurant))
      or (after.menus.row(restaurant) is some(published)
        and after.is_draft(published.menu, restaurant))
      or any name: Name { after.is_corrected(before, restaurant, name) }
  }
}

// A revision stands for one set of entries, so an owner who names it publishes what they saw.
spec fn revises_edited_drafts(before: State, after: State) -> Bool {
  (every restaurant: Name { before.revision(restaurant) <= after.revision(restaurant) })
    and every key: EntryKey {
      identical(after.entries.row(key), before.entries.row(key))
        or before.revision(key.0) < after.revision(key.0)
    }
}

// Reading and editing a restaurant's draft.
part of state

// ## Reading

fn State.draft(self, owner: Owner) -> Draft { @drafts.get(owner.restaurant) else Draft {} }

pub fn State.get(self, owner: Owner, kind: Kind, name: Name) -> Entry {
  @sized_entry(owner, kind, name).entry
}

fn State.sized_entry(self, owner: Owner, kind: Kind, name: Name) -> SizedEntry {
  @entries.get((owner.restaurant, kind.name, name))
    else fail Rejection(:missing, "the draft has no {kind.name} {name}")
}

pub data DraftSize { entry_count: Size, json_bytes: Size }

pub fn State.draft_size(self, owner: Owner) -> DraftSize {
  DraftSize { entry_count: @entries.count_under(owner.restaurant), json_bytes: @draft(owner).bytes }
}

pub data Outline { revision: Size, ingredients: List<Name>, groups: List<Name>, dishes: List<Name> }

pub Outline is Json

pub fn State.outline(self, owner: Owner) -> Outline {
  Outline {
    revision: @draft(owner).revision,
    ingredients: @names(owner, :ingredient),
    groups: @names(owner, :group),
    dishes: @names(owner, :dish),
  }
}

fn State.names(self, owner: Owner, kind: Kind) -> List<Name> {
  @entries.keys_in(:under((owner.restaurant, kind.name))).map(key => key.2)
}

// The keys of the draft's entries, in order.
fn State.keys(self, owner: Owner) -> List<EntryKey> {
  claim every key: EntryKey {
    result.has(key) == (key.0 == owner.restaurant and @entries.row(key) is not none)
  }

  claim every at in 1..result.size { result[at - 1] < result[at] }

  @entries.keys_in(:under(owner.restaurant))
}

fn State.draft_entries(self, owner: Owner) -> List<(Name, Entry)> {
  claim if @has_true_keys() {
    every kind: Kind {
      every name: Name {
        entries.last_entry(result, kind, name) == @drafted(owner.restaurant, kind, name)
      }
    }
  }

  @keys(owner).map(key => (key.2, (@entries.get(key) else panic("it was just listed")).entry))
}

// ## Editing
// Each of these returns the draft's new revision. One that's given a revision only edits the draft
// at that revision.

pub fn State.put(edit self, owner: Owner, name: Name, entry: Entry, revision: Int? = none) -> Size {
  claim @differs_only_in_draft(old self, owner.restaurant)
  claim if succeeds {
    @revision(owner.restaurant) > (old self).revision(owner.restaurant)
  }

  claim (fails Rejection { reason: :conflict, .. })
    == (old self).is_stale(owner.restaurant, revision)
  claim if succeeds {
    @drafted(owner.restaurant, entry.kind(), name) == some(entry)
      and @entries.differs_only_at(old @entries, (owner.restaurant, entry.kind().name, name))
  }

  if revision is some(named) { @check_revision(owner, named) }
  sized = SizedEntry(entry)
  bytes = @check_draft_quotas(owner, name, sized)
  @entries.put((owner.restaurant, entry.kind().name, name), sized)
  @revise(owner, bytes)
}

pub fn State.delete(
  edit self,
  owner: Owner,
  kind: Kind,
  name: Name,
  revision: Int? = none,
) -> Size {
  claim @differs_only_in_draft(old self, owner.restaurant)
  claim if succeeds {
    @revision(owner.restaurant) > (old self).revision(owner.restaurant)
  }

  claim (fails Rejection { reason: :conflict, .. })
    == (old self).is_stale(owner.restaurant, revision)
  claim if succeeds {
    @drafted(owner.restaurant, kind, name) is none
      and @entries.differs_only_at(old @entries, (owner.restaurant, kind.name, name))
  }

  if revision is some(named) { @check_revision(owner, named) }
  bytes = @draft(owner).bytes - @sized_entry(owner, kind, name).bytes
  @entries.remove((owner.restaurant, kind.name, name))
  @revise(owner, bytes)
}

// Puts the draft back to the published menu, or empties it if there's none.
pub fn State.discard(edit self, owner: Owner, revision: Int) -> Size {
  claim @differs_only_in_draft(old self, owner.restaurant)
  claim succeeds == (revision == (old self).revision(owner.restaurant))
  claim if succeeds {
    if @menus.row(owner.restaurant) is some(published) {
      @is_draft(published.menu, owner.restaurant)
    } else {
      every key: EntryKey {
        if key.0 == owner.restaurant { @entries.row(key) is none }
      }
    }
  }

  @check_revision(owner, revision)
  @clear_entries(owner)
  published = @menus.get(owner.restaurant) else return @revise(owner, 0)
  bytes = @add_entries(owner, entries.of_menu(published.menu))
  @revise(owner, bytes)
}

fn State.clear_entries(edit self, owner: Owner) {
  claim every key: EntryKey {
    identical(
      @entries.row(key),
      if key.0 == owner.restaurant { none } else { (old @entries).row(key) },
    )
  }

  keys = @keys(owner)
  for done, key in keys {
    invariant every other: EntryKey {
      identical(
        @entries.row(other),
        if keys[..done].has(other) { none } else { (old @entries).row(other) },
      )
    }

    @entries.remove(key)
  }
}

// Returns their size in bytes.
fn State.add_entries(edit self, owner: Owner, added: [(Name, Entry)]) -> Size {
  claim @has_added(old self, owner.restaurant, added)
  claim result == added.sum(item => json_size(item.1))

  var bytes: Size = 0
  for done, (name, entry) in added {
    invariant @has_added(old self, owner.restaurant, added[..done])
    invariant bytes == added[..done].sum(item => json_size(item.1))

    sized = SizedEntry(entry)
    bytes += sized.bytes
    @entries.insert((owner.restaurant, entry.kind().name, name), sized)
  }

  bytes
}

// Two people may share a draft, so each names the revision that they've looked at.
fn State.check_revision(self, owner: Owner, revision: Int) {
  current = @draft(owner).revision
  if revision != current {
    fail Rejection(:conflict, "the draft is at revision {current}")
  }
}

fn State.revise(edit self, owner: Owner, bytes: Size) -> Size {
  revision = @draft(owner).revision + 1
  @drafts.put(owner.restaurant, Draft { revision, bytes })
  revision
}

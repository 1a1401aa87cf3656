// Lemmas about the table that holds every draft's entries.
part of state

// A draft's lists don't depend on the other drafts in the table.
pub proof fn same_draft_same_lists(one: State, other: State, owner: Owner) {
  claim if one.has_same_draft(other, owner.restaurant) {
    identical(one.draft_entries(owner), other.draft_entries(owner))
  }

  claim if one.has_same_draft(other, owner.restaurant) {
    every kind: Kind { identical(one.names(owner, kind), other.names(owner, kind)) }
  }

  if one.has_same_draft(other, owner.restaurant) {
    same_keys(one.keys(owner), other.keys(owner))

    // The same goes for each kind.
    same_keys_of_kind(one, other, owner.restaurant, :ingredient)
    same_keys_of_kind(one, other, owner.restaurant, :group)
    same_keys_of_kind(one, other, owner.restaurant, :dish)
  }
}

proof fn same_keys_of_kind(one: State, other: State, restaurant: Name, kind: Kind) {
  require one.has_same_draft(other, restaurant)

  spec range = store.Range<EntryKey>.under((restaurant, kind.name))
  claim identical(one.entries.keys_in(range), other.entries.keys_in(range))

  same_keys(one.entries.keys_in(range), other.entries.keys_in(range))
}

proof fn same_keys(one: [EntryKey], other: [EntryKey]) {
  require every at in 1..one.size { one[at - 1] < one[at] }
  require every at in 1..other.size { other[at - 1] < other[at] }
  require every key: EntryKey { one.has(key) == other.has(key) }
  claim identical(one, other)

  same_members_sorted(one, other, (earlier, later) => earlier < later)
}

// Whether the entries are those of `before`, with these put in the restaurant's draft.
spec fn State.has_added(self, before: State, restaurant: Name, added: [(Name, Entry)]) -> Bool {
  every key: EntryKey {
    if key.0 == restaurant
        and Kind.from_name(key.1) is some(kind)
        and entries.last_entry(added, kind, key.2) is some(entry) {
      @entries.row(key) is some(row) and row.entry == entry and row.bytes == json_size(entry)
    } else {
      identical(@entries.row(key), before.entries.row(key))
    }
  }
}

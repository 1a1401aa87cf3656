// The limits on a draft's entries and bytes. DISCARD makes the menu the draft, so a menu has the
// same limits.
part of state

// This bounds the work of a search, and the memory that a draft or a menu can take.
const max_bytes = 4 << 20

// Fails unless the draft can take this entry. Returns the bytes that it would have then.
fn State.check_draft_quotas(self, owner: Owner, name: Name, added: SizedEntry) -> Size {
  kind = added.entry.kind()
  check_quotas(
    "draft",
    added,
    replaced_bytes: @entries.get((owner.restaurant, kind.name, name))?.bytes,
    count_of_kind: () => @entries.count_under((owner.restaurant, kind.name)),
    total_bytes: () => @draft(owner).bytes,
  )
}

// Fails unless the menu can take this ingredient.
fn check_menu_quotas(menu: Menu, name: Name, ingredient: SizedEntry) {
  _ = check_quotas(
    "menu",
    ingredient,
    replaced_bytes: menu.pantry.ingredients.get(name).map(it => json_size(:ingredient(it))),
    count_of_kind: () => menu.pantry.ingredients.size,
    total_bytes: () => entries.of_menu(menu).sum(item => json_size(item.1)),
  )
}

// `replaced_bytes` is none if the entry is new. Counting a draft and measuring a menu take time, so
// each is only done if it's needed. Returns the total bytes with the entry in place.
fn check_quotas(
  holder: Str,
  added: SizedEntry,
  replaced_bytes: Int?,
  count_of_kind: pure fn() -> Int,
  total_bytes: pure fn() -> Int,
) -> Size {
  kind = added.entry.kind()
  if replaced_bytes is none and count_of_kind() >= kind.quota {
    fail Rejection(:quota, "a {holder} may have {kind.quota} of the kind {kind.name}")
  }

  bytes = total_bytes() - (replaced_bytes else 0) + added.bytes
  if bytes > max_bytes {
    fail Rejection(:quota, "a {holder} may have {max_bytes} bytes")
  }

  bytes
}

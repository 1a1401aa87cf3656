// The two ways to change a restaurant's menu, which are PUBLISH and CORRECT.
part of state

// Makes the whole draft the restaurant's menu. It's safe to repeat.
pub fn State.publish(edit self, owner: Owner, revision: Int) -> Published {
  claim if succeeds and (old self).is_valid() { @is_draft(result.menu, owner.restaurant) }
  claim if succeeds { revision == @revision(owner.restaurant) }
  claim identical(@entries, old @entries) and identical(@drafts, old @drafts)
  claim if succeeds {
    result.revision == revision and identical(@menus.row(owner.restaurant), some(result))
  }

  @check_revision(owner, revision)
  if @menus.get(owner.restaurant) is some(published) and published.revision == revision {
    return published
  }

  published = Published { revision, menu: Frozen.of(entries.to_menu(@draft_entries(owner))) }
  @menus.put(owner.restaurant, published)
  published
}

// Sets one ingredient in both the menu and the draft, and publishes nothing else of the draft.
pub fn State.correct(edit self, owner: Owner, name: Name, ingredient: Ingredient) -> Published {
  claim if succeeds { @is_corrected(old self, owner.restaurant, name) }
  claim if succeeds {
    @drafted(owner.restaurant, :ingredient, name) == some(:ingredient(ingredient))
      and result.menu.pantry.ingredients.get(name) == some(ingredient)
      and identical(@menus.row(owner.restaurant), some(result))
  }

  // Nobody can publish or discard the draft by a revision from before the correction.
  claim if succeeds {
    @revision(owner.restaurant) > (old self).revision(owner.restaurant)
  }

  claim if fails { identical(self, old self) }
  claim (fails Rejection { reason: :missing, .. }) == ((old @menus).row(owner.restaurant) is none)

  earlier = @menus.get(owner.restaurant) else fail no_menu(owner.restaurant)
  sized = SizedEntry(:ingredient(ingredient))
  check_menu_quotas(earlier.menu, name, sized)
  bytes = @check_draft_quotas(owner, name, sized)
  menu = Frozen.of(earlier.menu.with_ingredient(name, ingredient))

  // Both revisions go up by one, so they're only equal if the menu and the draft were the same.
  published = Published { revision: earlier.revision + 1, menu }
  @menus.put(owner.restaurant, published)
  @entries.put((owner.restaurant, Kind.ingredient.name, name), sized)
  _ = @revise(owner, bytes)
  published
}

// The unpublished work that this correction would overwrite: the draft's ingredient of that name,
// unless it's the same as the correction or the menu's.
pub fn State.work_replaced_by(
  self,
  owner: Owner,
  name: Name,
  correction: Ingredient,
) -> Ingredient? {
  row = try @entries.get((owner.restaurant, Kind.ingredient.name, name))
  :ingredient(drafted) = row.entry else panic("an entry is saved under its own kind")
  is_published = @menus.get(owner.restaurant) is some(published)
    and published.menu.pantry.ingredients.get(name) == drafted
  if is_published or drafted == correction { none } else { drafted }
}

pub fn State.own_menu(self, owner: Owner) -> Published? { @menus.get(owner.restaurant) }

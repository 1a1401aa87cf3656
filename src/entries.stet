// The things that a draft is made of.
import json
import ./menu { Dish, Menu }
import ./names { Name }
import ./options { Group }
import ./pantry { Ingredient }

// `quota` is how many of them one draft or menu may have.
pub table Kind | quota: Int {
  ingredient   | 10_000
  group        | 1_000
  dish         | 1_000
}

pub type Entry = ingredient(Ingredient) | group(Group) | dish(Dish)

pub fn Entry.kind(self) -> Kind {
  match self {
    :ingredient(_) => :ingredient
    :group(_) => :group
    :dish(_) => :dish
  }
}

pub fn Entry.to_json(self) -> Text {
  match self {
    :ingredient(ingredient) => json.encode(ingredient)
    :group(group) => json.encode(group)
    :dish(dish) => json.encode(dish)
  }
}

pub fn to_menu(take entries: List<(Name, Entry)>) -> Menu {
  claim if succeeds {
    every kind: Kind {
      every name: Name {
        entry_on(result, kind, name) == last_entry(old entries, kind, name)
      }
    }
  }

  claim if succeeds { result.never_pays() }

  var ingredients = Map<Name, Ingredient>(), groups = Map<Name, Group>(), dishes = Map<Name, Dish>()
  for at, (name, entry) in take entries {
    invariant every kind: Kind {
      every other: Name {
        entry_in(ingredients, groups, dishes, kind, other)
          == last_entry((old entries)[..at], kind, other)
      }
    }

    match take entry {
      :ingredient(ingredient) => ingredients[name] = ingredient
      :group(group) => groups[name] = group
      :dish(dish) => dishes[name] = dish
    }
  }

  Menu(ingredients, groups, dishes)
}

pub fn of_menu(source: Menu) -> List<(Name, Entry)> {
  claim every kind: Kind {
    every name: Name {
      last_entry(result, kind, name) == entry_on(source, kind, name)
    }
  }

  source.pantry.ingredients.map((name, ingredient) => (name, Entry.ingredient(ingredient)))
    + source.groups.map((name, group) => (name, Entry.group(group)))
    + source.dishes.map((name, dish) => (name, Entry.dish(dish)))
}

// ## Terms for claims

// What the menu has under this kind and name.
pub spec fn entry_on(menu: Menu, kind: Kind, name: Name) -> Entry? {
  entry_in(menu.pantry.ingredients, menu.groups, menu.dishes, kind, name)
}

spec fn entry_in(
  ingredients: Map<Name, Ingredient>,
  groups: Map<Name, Group>,
  dishes: Map<Name, Dish>,
  kind: Kind,
  name: Name,
) -> Entry? {
  match kind {
    :ingredient => :ingredient(try ingredients.get(name))
    :group => :group(try groups.get(name))
    :dish => :dish(try dishes.get(name))
  }
}

// What a list has under this kind and name. A later entry replaces an earlier one.
pub spec fn last_entry(entries: [(Name, Entry)], kind: Kind, name: Name) -> Entry? {
  claim if result is some(entry) { entry.kind() == kind and entries.has((name, entry)) }
  claim if result is none {
    every item in entries { item.0 != name or item.1.kind() != kind }
  }

  last = try entries.last()
  if last.0 == name and last.1.kind() == kind { return last.1 }
  last_entry(entries[..entries.size - 1], kind, name)
}

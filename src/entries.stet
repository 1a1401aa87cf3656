// The things that a draft is made of.
import json
import ./menu { Dish, Menu }
import ./names { Name }
import ./options { Group }
import ./pantry { Ingredient }

// `quota` is how many of them one draft may have.
pub table Kind | quota: Int {
  ingredient   | 10_000
  group        | 1_000
  dish         | 1_000
}

pub type Entry = ingredient(Ingredient) | group(Group) | dish(Dish)

pub fn Entry.kind(self) -> Kind {
  match self {
    :ingredient(_) => :ingredient
    :group(_) => :group
    :dish(_) => :dish
  }
}

pub fn Entry.to_json(self) -> Text {
  match self {
    :ingredient(ingredient) => json.encode(ingredient)
    :group(group) => json.encode(group)
    :dish(dish) => json.encode(dish)
  }
}

pub fn to_menu(take entries: List<(Name, Entry)>) -> Menu {
  var ingredients = Map<Name, Ingredient>(), groups = Map<Name, Group>(), dishes = Map<Name, Dish>()
  for (name, entry) in take entries {
    match take entry {
      :ingredient(ingredient) => ingredients[name] = ingredient
      :group(group) => groups[name] = group
      :dish(dish) => dishes[name] = dish
    }
  }

  Menu(ingredients, groups, dishes)
}

pub fn of_menu(source: Menu) -> List<(Name, Entry)> {
  var entries = List<(Name, Entry)>()
  for name, ingredient in source.pantry.ingredients {
    entries.push((name, :ingredient(ingredient)))
  }

  for name, group in source.groups { entries.push((name, :group(group))) }
  for name, dish in source.dishes { entries.push((name, :dish(dish))) }
  entries
}

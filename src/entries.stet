// The things that a draft is made of.
import json
import ./menu { Dish }
import ./options { Group }
import ./pantry { Ingredient }

// `quota` is how many of them one draft may have.
pub table Kind | quota: Int {
  ingredient   | 10_000
  group        | 1_000
  dish         | 1_000
}

pub type Entry = ingredient(Ingredient) | group(Group) | dish(Dish)

pub fn Entry.kind(self) -> Kind {
  match self {
    :ingredient(_) => :ingredient
    :group(_) => :group
    :dish(_) => :dish
  }
}

pub fn Entry.to_json(self) -> Text {
  match self {
    :ingredient(ingredient) => json.encode(ingredient)
    :group(group) => json.encode(group)
    :dish(dish) => json.encode(dish)
  }
}

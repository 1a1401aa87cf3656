// A restaurant's ingredients, and the tracing of what each one contains.
import graph
import json { Json }
import server/store
import ./names { Name }

// An empty recipe would pass every exclusion without saying what's in it.
pub type Parts = List<Name> where not it.is_empty(), "can't be empty"

pub type Ingredient =
  | basic          // It contains nothing but itself.
  | recipe(Parts)  // It's made of other ingredients, as a sauce is.
  | unknown        // Nobody has confirmed what's in it.

pub Ingredient is Json

pub fn Ingredient.parts(self) -> [Name] {
  if self is :recipe(parts) { parts } else { [] }
}

// A recipe may name a part that isn't listed, which then counts as unknown.
pub type Pantry { pub readonly ingredients: Map<Name, Ingredient> }
  // Each recipe comes after its listed parts, so one pass can trace them all.
  where every at in 0..ingredients.size {
    every part in ingredients.value_at(at).parts() { (ingredients.position(part) else -1) < at }
  }

pub Pantry is store.Row

// Each of these recipes contains the next, and the last contains the first.
pub data CircularRecipe { names: List<Name> }

pub fn Pantry.new(ingredients: Map<Name, Ingredient>) -> Pantry {
  claim if succeeds {
    every name: Name { result.ingredients.get(name) == ingredients.get(name) }
  }

  var edges = List<(Name, Name)>()
  for name, ingredient in ingredients {
    for part in ingredient.parts() {
      if ingredients.has(part) { edges.push((name, part)) }
    }
  }

  order = match graph.dependency_order(ingredients.keys(), edges) {
    :sorted(names) => Set.of(names)
    :cycle(names) => fail CircularRecipe { names }
  }

  // The library only ranks the names, so nothing that it leaves out could be lost.
  names = ingredients.keys().sorted_by(name => order.position(name) else order.size)
  Pantry { ingredients: Map.of(names, name => (name, ingredients[name])) }
}

pub fn Pantry.is_known(self, name: Name) -> Bool {
  @ingredients.get(name) is some(:basic | :recipe(_))
}

// Whether nothing is unknown or excluded, from this ingredient down through `depth` recipes.
pub spec fn Pantry.is_safe_to_depth(self, name: Name, excluded: [Name], depth: Int) -> Bool {
  decreases depth

  if excluded.has(name) { return false }
  match @ingredients.get(name) {
    none | some(:unknown) => false
    some(:basic) => true
    some(:recipe(parts)) => depth <= 0
      or every part in parts { @is_safe_to_depth(part, excluded, depth - 1) }
  }
}

pub spec data Depth { levels: Int }  // Unlike an Int in code, this has no limit.

pub spec fn Pantry.is_safe(self, name: Name, excluded: [Name]) -> Bool {
  every depth: Depth { @is_safe_to_depth(name, excluded, depth.levels) }
}

// Returns the ingredients that a diner with these exclusions may be served.
pub fn Pantry.suitable(self, excluded: [Name]) -> Set<Name> {
  claim every name: Name { result.has(name) == @is_safe(name, excluded) }

  exclusions = Set.of(excluded)
  var suitable = Set<Name>()
  for at in 0..@ingredients.size {
    invariant every name: Name {
      suitable.has(name)
        == (@is_safe(name, excluded) and (@ingredients.position(name) else at) < at)
    }

    name = @ingredients.key_at(at)
    ingredient = @ingredients.value_at(at)
    proof safe_by_parts(self, name, excluded)
    if ingredient is :unknown or exclusions.has(name) { continue }
    if ingredient.parts().all(part => suitable.has(part)) { suitable.add(name) }
  }

  suitable
}

// ## Lemmas

proof fn safe_is_listed(pantry: Pantry, name: Name, excluded: [Name]) {
  about pantry.is_safe(name, excluded)
  claim if pantry.is_safe(name, excluded) { pantry.is_known(name) and not excluded.has(name) }
}

proof fn safe_by_parts(pantry: Pantry, name: Name, excluded: [Name]) {
  require pantry.ingredients.has(name)
  claim pantry.is_safe(name, excluded)
    == (pantry.is_known(name)
      and not excluded.has(name)
      and every part in pantry.ingredients[name].parts() { pantry.is_safe(part, excluded) })

  if pantry.is_safe(name, excluded) {
    prove every depth: Depth {
      every part in pantry.ingredients[name].parts() {
        pantry.is_safe_to_depth(part, excluded, depth.levels)
      }
    } by {
      prove pantry.is_safe_to_depth(
        name,
        excluded,
        Depth { levels: max(depth.levels, 0) + 1 }.levels,
      )
    }
  }
}

// A restaurant's ingredients, and what each is made of.
import json { Json }
import ./names { Name }

// An empty recipe would pass every exclusion without saying what's in it.
pub type Parts = List<Name> where not it.is_empty(), "can't be empty"

pub type Ingredient =
  | basic          // It contains nothing but itself.
  | recipe(Parts)  // It's made of other ingredients, as a sauce is.
  | unknown        // Nobody has confirmed what's in it.

pub Ingredient is Json

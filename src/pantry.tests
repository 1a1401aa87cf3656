fn pantry_of(text: Str) -> Pantry { Pantry(json.decode_strict<Map<Name, Ingredient>>(text)) }

fn Pantry.suitable_names(self, excluded: [Name]) -> List<Name> {
  @suitable(excluded).keys().sorted()
}

const satay = `
  {
    "satay": {"recipe": ["sauce", "tofu"]},
    "sauce": {"recipe": ["peanut", "soy"]},
    "tofu": {"recipe": ["soy"]},
    "peanut": "basic",
    "soy": "basic"
  }
  `

test "an exclusion rules out what contains it, but not what it contains" {
  pantry = pantry_of(satay)
  expect pantry.suitable_names([]) == ["peanut", "satay", "sauce", "soy", "tofu"]
  expect pantry.suitable_names(["peanut"]) == ["soy", "tofu"]
  expect pantry.suitable_names(["soy"]) == ["peanut"]
  expect pantry.suitable_names(["sauce"]) == ["peanut", "soy", "tofu"]
}

test "what's unknown or unlisted is unsuitable, even with no exclusions" {
  pantry = pantry_of(
    `{"rub":"unknown","ribs":{"recipe":["salt","rub"]},"soup":{"recipe":["stock"]},"salt":"basic"}`
  )
  expect pantry.suitable_names([]) == ["salt"]
}

test "a recipe can't contain itself" {
  expect pantry_of(`{"stock":{"recipe":["stock"]}}`) fails CircularRecipe { names: ["stock"] }
  expect pantry_of(
    `{"a":{"recipe":["b"]},"b":{"recipe":["c"]},"c":{"recipe":["a"]}}`
  ) fails CircularRecipe { .. }
}

test "an exclusion is found under 2,000 recipes, each of which has two ways down" {
  var ingredients = Map<Name, Ingredient>()
  for level in 0..2_000 {
    ingredients["r{level}"] = :recipe(["r{level + 1}", "r{min(level + 2, 2_000)}"])
  }

  ingredients["r2000"] = :basic
  pantry = Pantry(ingredients)
  expect pantry.suitable_names([]).size == 2_001
  expect pantry.suitable_names(["r2000"]) == []
}

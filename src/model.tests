// Compares the search with a model that tries every combination of options, on random menus. The
// model is written from SPEC.md, and calls none of the search's code.
import random { Rng }
import ./menu { Dish, Mealtime }
import ./names { Name }
import ./options { Group, Option }
import ./pantry { Ingredient }
import ./samples { Sample }
import ./search { Search, Wishes }

fn is_edible(sample: Sample, wishes: Wishes, name: Name) -> Bool {
  if wishes.exclude.has(name) { return false }
  match sample.ingredients.get(name) {
    none | some(:unknown) => false
    some(:basic) => true
    some(:recipe(parts)) => parts.all(part => is_edible(sample, wishes, part))
  }
}

// Every set of options that the dish's groups permit, however many swaps it has.
fn combinations(sample: Sample, groups: [Name]) -> List<List<Option>> {
  if groups.is_empty() { return [[]] }
  group = sample.groups[groups[0]]
  var subsets: List<List<Option>> = [[]]
  for option in group.options { subsets = subsets + subsets.map(subset => subset + [option]) }

  rests = combinations(sample, groups[1..])
  subsets
    .filter(subset => group.min <= subset.size <= group.max)
    .flat_map(subset => rests.map(rest => subset + rest))
}

// The lowest price that works, and the fewest swaps at that price.
fn best_by_model(sample: Sample, wishes: Wishes, dish: Dish) -> (Int, Int)? {
  var working = List<(Int, Int)>()
  for chosen in combinations(sample, dish.groups) {
    price = dish.price + chosen.sum(option => option.price)
    swaps = chosen.count(option => option.swap)
    plate = dish.contains + chosen.flat_map(option => option.contains)
    works = plate.all(name => is_edible(sample, wishes, name))
      and swaps <= dish.max_swaps
      and price <= wishes.budget
      and dish.mealtimes.has(wishes.mealtime)
    if works { working.push((price, swaps)) }
  }

  working.min()
}

const ingredient_count = 12

// These may include the name that's one past the last ingredient, and so isn't listed.
fn random_names(edit rng: Rng, count: Size, first: Int = 0) -> List<Name> {
  List<Name>.filled_by(count, _ => "i{first + rng.below(ingredient_count + 1 - first)}")
}

fn random_ingredient(edit rng: Rng, number: Int) -> Ingredient {
  match rng.below(20) {
    0 => :unknown
    1..=7 => :recipe(random_names(edit rng, 1 + rng.below(2), first: number + 1))
    else => :basic
  }
}

// There are few prices, so that ties are common.
fn random_group(edit rng: Rng) -> Group {
  listed = List.filled_by(rng.below(6), number => Option {
    name: "o{number}",
    contains: random_names(edit rng, rng.below(2)),
    price: rng.below(7) - 3,
    swap: rng.below(2) == 0,
  })

  least = min(rng.below(3), listed.size)
  Group { min: least, max: least + rng.below(3), options: listed }
}

fn random_sample(edit rng: Rng) -> Sample {
  var sample = Sample { ingredients: Map(), groups: Map(), dishes: Map() }
  for number in 0..ingredient_count {
    sample.ingredients["i{number}"] = random_ingredient(edit rng, number)
  }

  for number in 0..rng.below(4) { sample.groups["g{number}"] = random_group(edit rng) }
  sample.dishes["dish"] = Dish {
    price: 50,
    mealtimes: Mealtime.all.filter(_ => rng.below(10) > 0),
    contains: random_names(edit rng, rng.below(2)),
    groups: sample.groups.keys(),
    max_swaps: rng.below(5),
  }

  sample
}

test "a dish is offered whenever some order of it works, at the lowest price that does" {
  set_time_limit(120s)
  var rng = random.new(1), offered = 0, withheld = 0
  for _ in 0..5_000 {
    sample = random_sample(edit rng)
    dish = sample.dishes["dish"]
    exclude = sample.ingredients.keys().filter(_ => rng.below(10) == 0)
    wishes = Wishes { exclude, budget: 46 + rng.below(16), mealtime: :lunch }
    checked = sample.menu() catch rejection {
      expect rejection.message == "dish dish needs more swaps than it allows"
      expect combinations(sample, dish.groups)
        .all(chosen => chosen.count(option => option.swap) > dish.max_swaps)
      continue
    }

    found = Search(Frozen.of(checked), wishes)
      .cheapest_order("dish")
      .map(order => (order.price, order.choices.sum(it => it.picks.count(pick => pick.swap))))
    expect found == best_by_model(sample, wishes, dish)
    if found is none { withheld += 1 } else { offered += 1 }
  }

  expect offered > 1_000 and withheld > 1_000
}

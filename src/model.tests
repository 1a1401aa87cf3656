// Compares the search, and the checks on a menu, with a model that tries every combination of
// options, on random menus. The model is written from SPEC.md, and calls none of the search's code.
import random { Rng }
import ./choosing { Choices, PricedGroup, PricedOption }
import ./menu { Dish, Mealtime }
import ./names { Name }
import ./options { Group, Option }
import ./pantry { Ingredient }
import ./samples { Sample }
import ./search { Order, Search, Wishes }
import ./swaps { Preference }

fn is_edible(sample: Sample, wishes: Wishes, name: Name) -> Bool {
  if wishes.exclude.has(name) { return false }
  match sample.ingredients.get(name) {
    none | some(:unknown) => false
    some(:basic) => true
    some(:recipe(parts)) => parts.all(part => is_edible(sample, wishes, part))
  }
}

pub fn is_blank(sample: Sample, dish: Dish) -> Bool {
  for name in dish.groups {
    group = sample.groups[name]
    if group.min > 0 and not group.options.any(option => option.contains == []) { return false }
  }

  dish.contains == []
}

// Every set of options that the dish's groups permit, however many swaps it has.
fn combinations(sample: Sample, groups: [Name]) -> List<List<Option>> {
  joined(groups.map(name => subsets(sample.groups[name])))
}

fn subsets(group: Group) -> List<List<Option>> {
  var all: List<List<Option>> = [[]]
  for option in group.options { all = all + all.map(subset => subset + [option]) }
  all.filter(subset => group.min <= subset.size <= group.max)
}

// Every way to take one set of options from each list.
fn joined(lists: [List<List<Option>>]) -> List<List<Option>> {
  if lists.is_empty() { return [[]] }
  rests = joined(lists[1..])
  lists[0].flat_map(subset => rests.map(rest => subset + rest))
}

// Each item is the price and the number of swaps of an order that works.
fn best_of(working: [(Int, Int)], prefer: Preference) -> (Int, Int)? {
  match prefer {
    :cheapest => working.min()
    :usual =>
      working.map(((price, swaps)) => (swaps, price)).min().map(((swaps, price)) => (price, swaps))
  }
}

pub fn best_by_model(sample: Sample, wishes: Wishes, dish: Dish) -> (Int, Int)? {
  var working = List<(Int, Int)>()
  for chosen in combinations(sample, dish.groups) {
    price = dish.price + chosen.sum(option => option.price)
    swaps = chosen.count(option => option.swap)
    plate = dish.contains + chosen.flat_map(option => option.contains)
    works = plate.all(name => is_edible(sample, wishes, name))
      and not is_blank(sample, dish)
      and swaps <= dish.max_swaps
      and price <= wishes.budget
      and dish.mealtimes.has(wishes.mealtime)
    if works { working.push((price, swaps)) }
  }

  best_of(working, wishes.prefer)
}

pub fn price_and_swaps(order: Order) -> (Int, Int) {
  (order.price, order.choices.sum(choice => choice.picks.count(pick => pick.swap)))
}

// Whether `name` is among the parts of `recipe`, within `depth` levels.
fn is_inside(sample: Sample, name: Name, recipe: Name, depth: Int) -> Bool {
  if depth == 0 { return false }
  some(:recipe(parts)) = sample.ingredients.get(recipe) else return false
  parts.any(part => part == name or is_inside(sample, name, part, depth - 1))
}

pub type Problem = circular | missing_group | too_few_swaps | negative_price

// All that's wrong with a draft. It can be published only if there's nothing.
pub fn problems_by_model(sample: Sample) -> List<Problem> {
  var problems = List<Problem>()
  if sample.ingredients.any((name, _) => is_inside(sample, name, name, sample.ingredients.size)) {
    problems.push(:circular)
  }

  for _, dish in sample.dishes {
    if dish.groups.any(group => not sample.groups.has(group)) {
      problems.push(:missing_group)
      continue
    }

    prices = combinations(sample, dish.groups)
      .filter(chosen => chosen.count(option => option.swap) <= dish.max_swaps)
      .map(chosen => dish.price + chosen.sum(option => option.price))
    if prices.is_empty() { problems.push(:too_few_swaps) }
    if prices.any(price => price < 0) { problems.push(:negative_price) }
  }

  problems
}

pub fn problem_named_in(message: Str) -> Problem? {
  if message.contains("contain themselves") { return :circular }
  if message.contains("needs the group") { return :missing_group }
  if message.contains("needs more swaps") { return :too_few_swaps }
  if message.contains("discounts that are more than its price") { return :negative_price }
  none
}

// ## Small menus

pub const ingredient_count = 12

// These may include the name that's one past the last ingredient, and so isn't listed.
pub fn random_names(edit rng: Rng, count: Size, first: Int = 0) -> List<Name> {
  List<Name>.filled_by(count, _ => "i{first + rng.below(ingredient_count + 1 - first)}")
}

// What a dish always contains. One in four lists nothing, and so may be blank.
pub fn random_base(edit rng: Rng) -> List<Name> { random_names(edit rng, Int(rng.below(4) > 0)) }

pub fn random_ingredient(edit rng: Rng, number: Int) -> Ingredient {
  match rng.below(20) {
    0 => :unknown
    1..=7 => :recipe(random_names(edit rng, 1 + rng.below(2), first: number + 1))
    else => :basic
  }
}

// There are few prices, so that ties are common.
pub fn random_group(edit rng: Rng) -> Group {
  listed = List.filled_by(rng.below(6), number => Option {
    name: "o{number}",
    contains: random_names(edit rng, rng.below(2)),
    price: rng.below(7) - 3,
    swap: rng.below(2) == 0,
  })

  least = min(rng.below(3), listed.size)
  Group { min: least, max: least + rng.below(3), options: listed }
}

fn random_sample(edit rng: Rng) -> Sample {
  var sample = Sample { ingredients: Map(), groups: Map(), dishes: Map() }
  for number in 0..ingredient_count {
    sample.ingredients["i{number}"] = random_ingredient(edit rng, number)
  }

  for number in 0..rng.below(4) { sample.groups["g{number}"] = random_group(edit rng) }
  sample.dishes["dish"] = Dish {
    price: 50,
    mealtimes: Mealtime.all.filter(_ => rng.below(10) > 0),
    contains: random_base(edit rng),
    groups: sample.groups.keys(),
    max_swaps: rng.below(5),
  }

  sample
}

test "a dish is offered whenever some order of it works, in the best order that does" {
  set_time_limit(120s)
  prefer = each(Preference.all)
  var rng = random.new(1), offered = 0, withheld = 0
  for _ in 0..5_000 {
    sample = random_sample(edit rng)
    dish = sample.dishes["dish"]
    exclude = sample.ingredients.keys().filter(_ => rng.below(10) == 0)
    wishes = Wishes { exclude, budget: 46 + rng.below(16), mealtime: :lunch, prefer }
    checked = sample.menu() catch rejection {
      expect rejection.message == "dish dish needs more swaps than it allows"
      expect combinations(sample, dish.groups)
        .all(chosen => chosen.count(option => option.swap) > dish.max_swaps)
      continue
    }

    found = Search(Frozen.of(checked), wishes).best_order("dish").map(price_and_swaps)
    expect found == best_by_model(sample, wishes, dish)
    if found is none { withheld += 1 } else { offered += 1 }
  }

  expect offered > 1_000 and withheld > 1_000
}

// Its dishes share groups in any order, and are so cheap that discounts can outweigh them. Now and
// then a dish names a missing group, or a recipe contains itself.
fn random_draft(edit rng: Rng) -> Sample {
  var sample = random_sample(edit rng)
  sample.dishes.clear()
  if rng.below(4) == 0 {
    sample.ingredients["i6"] = :recipe(random_names(edit rng, 2))
  }

  for number in 0..4 { sample.groups["g{number}"] = random_group(edit rng) }
  for number in 0..1 + rng.below(3) {
    var groups = sample.groups.keys()
    if rng.below(10) == 0 { groups.push("missing") }
    rng.shuffle(edit groups)
    groups.truncate(rng.below(4))
    sample.dishes["d{number}"] = Dish {
      price: rng.below(12),
      mealtimes: Mealtime.all.filter(_ => rng.below(10) > 0),
      contains: random_base(edit rng),
      groups,
      max_swaps: rng.below(6),
    }
  }

  sample
}

test "a draft is refused only for a problem that it has, or else each of its dishes is searched" {
  set_time_limit(120s)
  var rng = random.new(2), refusals = List<Problem>(), prices = List<Int>()
  for _ in 0..2_000 {
    sample = random_draft(edit rng)
    problems = problems_by_model(sample)
    checked = sample.menu() catch rejection {
      problem = problem_named_in(rejection.message) else panic("{rejection.message}")
      expect problems.has(problem)
      refusals.push(problem)
      continue
    }

    expect problems == []
    exclude = sample.ingredients.keys().filter(_ => rng.below(10) == 0)
    wishes = Wishes { exclude, budget: rng.below(14), mealtime: Mealtime.all[rng.below(3)] }
    search = Search(Frozen.of(checked), wishes)
    for name, dish in sample.dishes {
      found = search.best_order(name)
      expect found.map(price_and_swaps) == best_by_model(sample, wishes, dish)
      if found is some(order) { prices.push(order.price) }
    }
  }

  expect Problem.all.all(problem => refusals.count(other => other == problem) >= 50)
  expect prices.size >= 500 and prices.count(price => price == 0) >= 30
}

// ## A diner's choices

// The best order's price and number of swaps, or the name of the reason why there's none.
type Verdict = best((Int, Int)) | refused(Text)

fn verdict_on(sample: Sample, wishes: Wishes, dish: Dish, orders: List<List<Option>>) -> Verdict {
  allowed = orders.filter(chosen => chosen.count(option => option.swap) <= dish.max_swaps)
  if allowed.is_empty() { return :refused("limits") }
  edible = allowed.filter(chosen => {
    (dish.contains + chosen.flat_map(option => option.contains)).all(
      name => is_edible(sample, wishes, name)
    )
  })

  if edible.is_empty() { return :refused("unsuitable") }
  working = edible
    .map(
      chosen => (
        dish.price + chosen.sum(option => option.price),
        chosen.count(option => option.swap),
      )
    )
    .filter(((price, _)) => price <= wishes.budget)
  :best(best_of(working, wishes.prefer) else return :refused("budget"))
}

// For each of the dish's groups, the sets of its options that keep the diner's choices.
fn kept_subsets(sample: Sample, dish: Dish, choices: Choices) -> List<List<List<Option>>> {
  dish.groups.map(name => subsets(sample.groups[name]).filter(subset => {
    wanted = choices.get(name) else return true
    Set.of(subset.map(option => option.name)) == Set.of(wanted)
  }))
}

fn choose_by_model(sample: Sample, wishes: Wishes, name: Name, choices: Choices) -> Verdict {
  dish = sample.dishes.get(name) else return :refused("missing")
  for group, wanted in choices {
    if not dish.groups.has(group) { return :refused("missing") }
    listed = sample.groups[group].options.map(option => option.name)
    if wanted.any(option => not listed.has(option)) { return :refused("missing") }
  }

  if is_blank(sample, dish) or not dish.mealtimes.has(wishes.mealtime) {
    return :refused("unavailable")
  }

  verdict_on(sample, wishes, dish, joined(kept_subsets(sample, dish, choices)))
}

pub fn groups_by_model(
  sample: Sample,
  wishes: Wishes,
  dish: Dish,
  choices: Choices,
) -> List<PricedGroup> {
  List.filled_by(dish.groups.size, at => {
    group = sample.groups[dish.groups[at]]
    priced = group.options.map(option => {
      var lists = kept_subsets(sample, dish, choices)
      lists[at] = subsets(group).filter(subset => subset.has(option))
      verdict = verdict_on(sample, wishes, dish, joined(lists))
      PricedOption {
        option: option.name,
        price: option.price,
        swap: option.swap,
        total: if verdict is :best((price, _)) { price } else { none },
        why: if verdict is :refused(reason) { choosing.Obstacle.from_name(reason) } else { none },
      }
    })

    PricedGroup { group: dish.groups[at], min: group.min, max: group.max, options: priced }
  })
}

// Most of these name the dish's own groups and options, in a number that the group allows.
pub fn random_choices(edit rng: Rng, sample: Sample, dish: Name) -> Choices {
  var choices = Map<Name, List<Name>>()
  for name in sample.dishes.get(dish)?.groups else [] {
    if rng.below(2) == 0 { continue }
    group = sample.groups[name]
    var names = group.options.map(option => option.name)
    rng.shuffle(edit names)
    names.truncate(
      if rng.below(10) == 0 {
        rng.below(5)
      } else {
        group.min + rng.below(group.max - group.min + 1)
      }
    )
    choices[name] = names
  }

  if rng.below(20) == 0 { choices["g{rng.below(4)}"] = ["o{rng.below(6)}"] }
  choices
}

fn names_in(picks: [options.Pick]) -> List<Name> { picks.map(pick => pick.option) }

test "a diner gets just what they chose, in the best order that works, or the first reason why not" {
  set_time_limit(120s)
  prefer = each(Preference.all)
  var rng = random.new(4), seen = Map<Text, Int>()
  for _ in 0..4_000 {
    sample = random_sample(edit rng)
    if problems_by_model(sample) != [] { continue }
    exclude = sample.ingredients.keys().filter(_ => rng.below(10) == 0)
    wishes = Wishes { exclude, budget: 46 + rng.below(12), mealtime: :lunch, prefer }
    current = Search(Frozen.of(sample.menu()), wishes)
    choices = random_choices(edit rng, sample, "dish")
    expected = choose_by_model(sample, wishes, "dish", choices)
    order = choosing.best_order(current, "dish", choices) catch rejection {
      expect expected == :refused(rejection.reason.name)
      seen.increment(rejection.reason.name)
      continue
    }

    expect expected == :best(price_and_swaps(order))
    for choice in order.choices {
      wanted = choices.get(choice.group) else continue
      expect names_in(choice.picks).sorted() == wanted.sorted()
      seen.increment("kept")
    }
  }

  expect seen.size == 6 and seen.all((_, count) => count >= 100)
}

test "each option has the total of its best order, with the other groups as chosen, or why not" {
  set_time_limit(120s)
  prefer = each(Preference.all)
  var rng = random.new(6), seen = Map<Text, Int>()
  for _ in 0..4_000 {
    sample = random_sample(edit rng)
    if problems_by_model(sample) != [] { continue }
    exclude = sample.ingredients.keys().filter(_ => rng.below(10) == 0)
    wishes = Wishes { exclude, budget: 46 + rng.below(8), mealtime: :lunch, prefer }
    choices = random_choices(edit rng, sample, "dish")
    if choose_by_model(sample, wishes, "dish", choices) is :refused(_) { continue }
    groups = choosing.priced_groups(Search(Frozen.of(sample.menu()), wishes), "dish", choices)
    expect groups == groups_by_model(sample, wishes, sample.dishes["dish"], choices)
    for group in groups {
      for option in group.options { seen.increment(option.why?.name else "total") }
    }
  }

  expect seen.size == 4 and seen.all((_, count) => count >= 50)
}

test "choosing any part of a page's order gives that very order, even where others tie with it" {
  set_time_limit(120s)
  prefer = each(Preference.all)
  var rng = random.new(5), compared = 0
  for _ in 0..4_000 {
    sample = random_sample(edit rng)
    if problems_by_model(sample) != [] { continue }
    wishes = Wishes { exclude: [], budget: 46 + rng.below(12), mealtime: :lunch, prefer }
    current = Search(Frozen.of(sample.menu()), wishes)
    offered = current.best_order("dish") else continue
    named = offered.choices.filter(_ => rng.below(2) == 0)
    choices = Map.of(named, choice => (choice.group, names_in(choice.picks).reversed()))
    expect choosing.best_order(current, "dish", choices) == offered
    compared += 1
  }

  expect compared >= 1_000
}

// ## Large dishes

// There are too many combinations to try, so this takes or leaves one option at a time. It keeps
// the lowest price for each count of swaps in the dish, and of picks from the current group.
fn best_by_table(sample: Sample, wishes: Wishes, dish: Dish) -> (Int, Int)? {
  var lowest = Map<(Int, Int), Int>.of_pairs([((0, 0), dish.price)])
  for name in dish.groups {
    group = sample.groups[name]
    for option in group.options {
      if not option.contains.all(part => is_edible(sample, wishes, part)) { continue }
      for (swaps, picks), price in copy lowest {
        key = (swaps + Int(option.swap), picks + 1)
        if key.0 <= dish.max_swaps and key.1 <= group.max {
          keep_lowest(edit lowest, key, price + option.price)
        }
      }
    }

    for (swaps, picks), price in replace(edit lowest, Map()) {
      if picks >= group.min { keep_lowest(edit lowest, (swaps, 0), price) }
    }
  }

  prices = lowest.map((key, price) => (price, key.0))
  best_of(prices.filter(((price, _)) => price <= wishes.budget), wishes.prefer)
}

fn keep_lowest(edit lowest: Map<(Int, Int), Int>, key: (Int, Int), price: Int) {
  lowest[key] = min(price, lowest.get(key) else price)
}

// Each group has enough regular options for its minimum, until some are excluded.
fn random_large_group(edit rng: Rng, scale: Int) -> Group {
  listed = List.filled_by(random_size(edit rng, 32), number => Option {
    name: "o{number}",
    contains: random_names(edit rng, rng.below(2)),
    price: (rng.below(41) - 20) * scale,
    swap: rng.below(3) == 0,
  })

  least = rng.below(listed.count(option => not option.swap) / 2 + 1)
  Group { min: least, max: least + rng.below(33 - least), options: listed }
}

// Half of the time, it's the limit itself.
fn random_size(edit rng: Rng, limit: Size) -> Size { min(rng.below(2 * limit), limit) }

test "the best order is found among up to 16 groups of 32 options, with up to 16 swaps" {
  set_time_limit(120s)
  var rng = random.new(3), offered = 0, at_swap_limit = 0
  for _ in 0..100 {
    var sample = random_sample(edit rng)
    scale = if rng.below(2) == 0 { 1 } else { 90_000 }
    groups = List<Name>.filled_by(random_size(edit rng, 16), number => "g{number}")
    for name in groups { sample.groups[name] = random_large_group(edit rng, scale) }
    dish = Dish {
      price: 1_000_000_000,
      mealtimes: [:lunch],
      contains: ["rice"],
      groups,
      max_swaps: random_size(edit rng, 16),
    }

    sample.ingredients["rice"] = :basic
    sample.dishes["dish"] = dish
    wishes = Wishes { exclude: ["i{rng.below(12)}"], budget: Int.max_value(), mealtime: :lunch }
    checked = Frozen.of(sample.menu())
    found = Search(checked, wishes).best_order("dish").map(price_and_swaps)
    expect found == best_by_table(sample, wishes, dish)
    if found is some((price, swaps)) {
      // This budget takes some of the swaps, but not all.
      usual = Wishes { ..wishes, budget: price + 40 * scale, prefer: :usual }
      expect Search(checked, usual).best_order("dish").map(price_and_swaps)
        == best_by_table(sample, usual, dish)
      offered += 1
      if swaps == 16 { at_swap_limit += 1 }
    }
  }

  expect offered >= 50 and at_swap_limit >= 20
}

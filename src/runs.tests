// Draws runs of edits, publications, corrections, searches, pages and choices, with the reply that
// each should get. scenes/drawn_runs.tests plays them to the server. The model here keeps a
// search's whole answer from the start, and hands it out in pieces. It also keeps each order that a
// CHOOSE got. It takes the orders themselves from search and choosing, which model.tests checks.
import json
import random { Rng }
import ./choosing { Choices }
import ./cursor { Page, Quote }
import ./entries { Entry, Kind }
import ./menu { Dish, Mealtime }
import ./model
import ./names { Name }
import ./pantry { Ingredient }
import ./samples { Sample }
import ./search { Order, Search, Wishes }
import ./swaps { Preference }

// One name starts with the other, as their keys in the store then do.
pub const restaurants: List<Name> = ["luigi", "luigi-2"]
const diners: List<Text> = ["ann", "bo", "cy"]

// An owner's connection has the name of their restaurant. A refusal is given without its message.
pub data Exchange { connection: Text, request: Text, reply: Text }
pub type Step = exchange(Exchange) | power_loss

data Publication { revision: Size, sample: Sample }
data Restaurant { draft: Sample = empty, revision: Size = 0, published: Publication? = none }

data OpenSearch {
  restaurant: Name,
  wishes: Wishes,
  answer: List<Order>,
  unlisted: List<Name>,  // by the menu that it last saw
  sent: Size = 0,
  chosen: Map<Name, (Choices, Order)> = Map(),
}

type World {
  rng: Rng,
  restaurants: Map<Name, Restaurant> = Map.of(restaurants, name => (name, Restaurant {})),
  searches: Map<Text, OpenSearch> = Map(),
  steps: List<Step> = [],
}

const empty = Sample { ingredients: Map(), groups: Map(), dishes: Map() }

pub fn draw(seed: u64, length: Size) -> List<Step> {
  var world = World { rng: random.new(seed) }
  for restaurant in restaurants {
    for kind in Kind.all {
      for name in names_of(kind) {
        // Some names are left out, for a later draft to have before its menu does.
        if kind is :group or world.rng.below(8) > 0 { world.put(restaurant, kind, name, none) }
      }
    }
  }

  for _ in 0..length { world.take_step() }
  world.steps
}

pub fn exchanges(steps: [Step]) -> List<Exchange> {
  steps.filter_map(step => if step is :exchange(exchange) { exchange } else { none })
}

fn World.take_step(edit self) {
  restaurant = restaurants[Int(@rng.below(4) == 0)]
  diner = diners[@rng.below(diners.size)]
  kind = Kind.all[@rng.below(3)]
  name = names_of(kind)[@rng.below(names_of(kind).size)]
  revision = @restaurants[restaurant].revision - Int(@rng.below(10) == 0)
  match @rng.below(150) {
    0..=17 => @put(restaurant, kind, name, @revision_to_edit(restaurant))
    18..=20 => @delete(restaurant, kind, name, @revision_to_edit(restaurant))
    21..=22 => @get(restaurant, kind, name)
    23 => @outline(restaurant)
    24..=37 => @publish(restaurant, revision)
    38..=40 => @discard(restaurant, revision)
    41..=42 => @list_ingredients(diner, restaurant)
    43..=46 => @search(diner, restaurant)
    47 => {
      @steps.push(:power_loss)
      @searches.clear()
    }
    48..=55 => @reprice(restaurant)
    56..=65 => @correct(restaurant)
    else => {
      if not @searches.has(diner) and @rng.below(10) > 0 { @search(diner, restaurant) }
      if @rng.below(5) < 2 { @choose(diner) } else { @next(diner, 1 + @rng.below(3)) }
    }
  }
}

fn World.record(edit self, connection: Str, request: Str, reply: Str) {
  @steps.push(:exchange(Exchange { connection, request, reply }))
}

// ## Entries

// The dishes aren't in order, and some of their names start with others.
fn names_of(kind: Kind) -> List<Name> {
  match kind {
    :ingredient => List<Name>.filled_by(model.ingredient_count, number => "i{number}")
    :group => ["g0", "g1", "i0"]
    :dish => ["b", "a-1", "a", "10", "9", "a0", "-", "i0"]
  }
}

fn random_entry(edit rng: Rng, kind: Kind, name: Name) -> Entry {
  match kind {
    :ingredient => :ingredient(model.random_ingredient(edit rng, names_of(kind).find(name) else 0))
    :group => :group(model.random_group(edit rng))
    :dish => :dish(Dish {
      price: 8 + rng.below(10),
      mealtimes: Mealtime.all.filter(_ => rng.below(10) > 0),
      contains: model.random_base(edit rng),
      groups: names_of(:group).filter(_ => rng.below(4) == 0),
      max_swaps: 2 + rng.below(4),
    })
  }
}

fn json_of(sample: Sample, kind: Kind, name: Name) -> Text? {
  match kind {
    :ingredient => json.encode(try sample.ingredients.get(name))
    :group => json.encode(try sample.groups.get(name))
    :dish => json.encode(try sample.dishes.get(name))
  }
}

fn sorted_json(names: [Name]) -> Text { json.encode(names.sorted()) }

// ## Owners

fn World.revise(edit self, restaurant: Name, request: Str) {
  @restaurants[restaurant].revision += 1
  @record(restaurant, request, "OK {@restaurants[restaurant].revision}")
}

// An edit names no revision, the draft's, one that's next to that, or the menu's.
fn World.revision_to_edit(edit self, name: Name) -> Int? {
  match @rng.below(10) {
    0..=3 => none
    4..=7 => @restaurants[name].revision
    8 => @restaurants[name].revision + @rng.below(2) * 2 - 1
    else => @restaurants[name].published?.revision else 0
  }
}

fn World.is_conflict(self, restaurant: Name, revision: Int?) -> Bool {
  revision is some(named) and named != @restaurants[restaurant].revision
}

fn edit_request(verb: Str, revision: Int?, kind: Kind, name: Name) -> Text {
  "{verb} {revision.map(named => "{named} ") else ""}{kind.name} {name}"
}

fn World.put(edit self, restaurant: Name, kind: Kind, name: Name, revision: Int?) {
  @put_entry(restaurant, name, random_entry(edit @rng, kind, name), revision)
}

// Publishes a new price for one option, which often changes a chosen order and no page.
fn World.reprice(edit self, restaurant: Name) {
  name = names_of(:group)[@rng.below(names_of(:group).size)]
  var group = copy @restaurants[restaurant].draft.groups.get(name) else return
  if group.options.is_empty() { return }
  at = @rng.below(group.options.size)
  group.options[at].price = @rng.below(4)
  @put_entry(restaurant, name, :group(group), none)
  @publish(restaurant, @restaurants[restaurant].revision)
}

fn World.put_entry(edit self, restaurant: Name, name: Name, entry: Entry, revision: Int?) {
  request = "{edit_request("PUT", revision, entry.kind(), name)} {entry.to_json()}"
  if @is_conflict(restaurant, revision) { return @record(restaurant, request, "ERR conflict") }
  edit draft = @restaurants[restaurant].draft
  match entry {
    :ingredient(ingredient) => draft.ingredients[name] = ingredient
    :group(group) => draft.groups[name] = group
    :dish(dish) => draft.dishes[name] = dish
  }

  @revise(restaurant, request)
}

fn World.delete(edit self, restaurant: Name, kind: Kind, name: Name, revision: Int?) {
  request = edit_request("DELETE", revision, kind, name)
  if @is_conflict(restaurant, revision) { return @record(restaurant, request, "ERR conflict") }
  edit draft = @restaurants[restaurant].draft
  was_there = match kind {
    :ingredient => draft.ingredients.swap_remove(name) is not none
    :group => draft.groups.swap_remove(name) is not none
    :dish => draft.dishes.swap_remove(name) is not none
  }

  if was_there { @revise(restaurant, request) } else { @record(restaurant, request, "ERR missing") }
}

fn World.get(edit self, restaurant: Name, kind: Kind, name: Name) {
  found = json_of(@restaurants[restaurant].draft, kind, name)
  @record(restaurant, "GET {kind.name} {name}", found.map(text => "OK {text}") else "ERR missing")
}

fn World.outline(edit self, restaurant: Name) {
  Restaurant { draft, revision, .. } = @restaurants[restaurant]
  reply = `OK {"revision":`
    + "{revision}"
    + `,"ingredients":`
    + sorted_json(draft.ingredients.keys())
    + `,"groups":`
    + sorted_json(draft.groups.keys())
    + `,"dishes":`
    + sorted_json(draft.dishes.keys())
    + "}"
  @record(restaurant, "DRAFT", reply)
}

fn World.publish(edit self, name: Name, revision: Int) {
  edit restaurant = @restaurants[name]
  reply: Text = if revision != restaurant.revision {
    "ERR conflict"
  } else if not model.problems_by_model(restaurant.draft).is_empty() {
    "ERR invalid"
  } else {
    restaurant.published = Publication { revision, sample: restaurant.draft }
    publication_reply(revision, restaurant.draft)
  }

  @record(name, "PUBLISH {revision}", reply)
}

// A run has too few entries to reach the quotas. Some of its recipes may have any part, and so
// contain themselves.
fn World.correct(edit self, name: Name) {
  number = @rng.below(model.ingredient_count)
  corrected: Name = if @rng.below(8) == 0 { "typo" } else { names_of(:ingredient)[number] }
  ingredient: Ingredient = if @rng.below(3) == 0 {
    :recipe(model.random_names(edit @rng, 2))
  } else {
    model.random_ingredient(edit @rng, number)
  }

  request = "CORRECT {corrected} {json.encode(ingredient)}"
  edit restaurant = @restaurants[name]
  var menu = copy restaurant.published else return @record(name, request, "ERR missing")
  was_published = json_of(menu.sample, :ingredient, corrected)
  was_drafted = json_of(restaurant.draft, :ingredient, corrected)
  menu.sample.ingredients[corrected] = ingredient
  if model.problems_by_model(menu.sample).has(:circular) {
    return @record(name, request, "ERR invalid")
  }

  menu.revision += 1
  restaurant.published = menu
  restaurant.draft.ingredients[corrected] = ingredient
  restaurant.revision += 1
  var warnings: Text = if used_in(menu.sample).has(corrected) { "" } else { `,"unused":true` }
  if was_drafted is some(lost)
      and lost != json.encode(ingredient)
      and was_drafted != was_published {
    warnings += `,"replaced":` + lost
  }

  @record(name, request, publication_reply(menu.revision, menu.sample, warnings))
}

fn publication_reply(revision: Int, sample: Sample, warnings: Str = "") -> Text {
  `OK {"revision":`
    + "{revision}"
    + `,"unknown":`
    + sorted_json(unknown_in(sample))
    + blank_field(sample)
    + warnings
    + "}"
}

fn blank_field(sample: Sample) -> Text {
  names = sample.dishes.keys().filter(name => model.is_blank(sample, sample.dishes[name]))
  if names.is_empty() { "" } else { `,"blank":` + sorted_json(names) }
}

fn used_in(sample: Sample) -> List<Name> {
  sample.ingredients.values().flat_map(ingredient => copy ingredient.parts())
    + sample.groups.values().flat_map(group => group.options.flat_map(option => option.contains))
    + sample.dishes.values().flat_map(dish => dish.contains)
}

fn unknown_in(sample: Sample) -> List<Name> {
  mentioned = sample.ingredients.keys() + used_in(sample)
  Set.of(mentioned).keys().filter(name => sample.ingredients.get(name) is none | some(:unknown))
}

fn World.discard(edit self, name: Name, revision: Int) {
  request = "DISCARD {revision}"
  edit restaurant = @restaurants[name]
  if revision != restaurant.revision { return @record(name, request, "ERR conflict") }
  restaurant.draft = restaurant.published?.sample else empty
  @revise(name, request)
}

// ## Diners

fn World.list_ingredients(edit self, diner: Str, restaurant: Name) {
  request = "INGREDIENTS {restaurant}"
  Publication { revision, sample } =
    @restaurants[restaurant].published else return @record(diner, request, "ERR missing")
  listed = sorted_json(sample.ingredients.keys())
  @record(diner, request, `OK {"revision":` + "{revision}" + `,"ingredients":` + listed + "}")
}

fn unlisted_in(sample: Sample, wishes: Wishes) -> List<Name> {
  var names = wishes.exclude.filter(name => not sample.ingredients.has(name)).sorted()
  names.dedup()
  names
}

fn whole_answer(sample: Sample, wishes: Wishes) -> List<Order> {
  current = Search(Frozen.of(sample.menu()), wishes)
  sample.dishes.keys().sorted().filter_map(name => current.best_order(name))
}

fn World.search(edit self, diner: Str, restaurant: Name) {
  wishes = Wishes {
    exclude: model.random_names(edit @rng, @rng.below(3)),
    budget: 10 + @rng.below(12),
    mealtime: Mealtime.all[@rng.below(3)],
    allow_unlisted: @rng.below(2) == 0,
    prefer: Preference.all[@rng.below(2)],
  }

  request = "SEARCH {restaurant} {json.encode(wishes)}"
  @searches.swap_remove(diner)
  latest = @restaurants[restaurant].published else return @record(diner, request, "ERR missing")
  unlisted = unlisted_in(latest.sample, wishes)
  if not (unlisted.is_empty() or wishes.allow_unlisted) {
    return @record(diner, request, "ERR unlisted")
  }

  answer = whole_answer(latest.sample, wishes)
  @searches[diner] = OpenSearch { restaurant, wishes, answer, unlisted }
  @record(diner, request, "OK {latest.revision}")
}

fn OpenSearch.must_restart(self, latest: Sample) -> Bool {
  if unlisted_in(latest, @wishes).any(name => not @unlisted.has(name)) { return true }
  current = Search(Frozen.of(latest.menu()), @wishes)
  for dish, (choices, order) in @chosen {
    if (choosing.best_order(current, dish, choices) catch _ { return true }) != order {
      return true
    }
  }

  whole_answer(latest, @wishes) != @answer
}

fn World.next(edit self, diner: Str, size: Size) {
  request = "NEXT {size}"
  open = @searches.get(diner) else return @record(diner, request, "ERR no_search")
  latest = @restaurants[open.restaurant].published else panic("a menu is never taken down")
  unlisted = unlisted_in(latest.sample, open.wishes)
  if open.must_restart(latest.sample) {
    @searches.swap_remove(diner)
    return @record(diner, request, "ERR restart")
  }

  rest = open.answer[open.sent..]
  page = Page {
    revision: latest.revision,
    orders: copy rest.first_items(size),
    more: rest.size > size,
    unlisted: if open.wishes.allow_unlisted { unlisted } else { none },
  }

  @searches[diner].unlisted = unlisted
  @searches[diner].sent += page.orders.size
  @record(diner, request, "OK {json.encode(page)}")
}

// A run has too few dishes to reach the quota.
fn World.choose(edit self, diner: Str) {
  offered = (@searches.get(diner)?.answer else []).filter(order => not order.choices.is_empty())
  dishes = if offered.is_empty() or @rng.below(4) == 0 {
    names_of(:dish)
  } else {
    offered.map(order => order.dish)
  }

  dish = dishes[@rng.below(dishes.size)]
  open = @searches.get(diner) else return @record(diner, "CHOOSE {dish} \{}", "ERR no_search")
  latest = @restaurants[open.restaurant].published else panic("a menu is never taken down")
  choices = model.random_choices(edit @rng, latest.sample, dish)
  request = "CHOOSE {dish} {json.encode(choices)}"
  if open.must_restart(latest.sample) {
    @searches.swap_remove(diner)
    return @record(diner, request, "ERR restart")
  }

  current = Search(Frozen.of(latest.sample.menu()), open.wishes)
  order = choosing.best_order(current, dish, choices) catch rejection {
    return @record(diner, request, "ERR {rejection.reason.name}")
  }

  unlisted = unlisted_in(latest.sample, open.wishes)
  quote = Quote {
    revision: latest.revision,
    order,
    max_swaps: latest.sample.dishes[dish].max_swaps,
    groups: model.groups_by_model(latest.sample, open.wishes, latest.sample.dishes[dish], choices),
    unlisted: if open.wishes.allow_unlisted { unlisted } else { none },
  }

  @searches[diner].unlisted = unlisted
  @searches[diner].chosen[dish] = (choices, order)
  if choices.is_empty() { @searches[diner].chosen.swap_remove(dish) }
  @record(diner, request, "OK {json.encode(quote)}")
}

// ## What the runs reach

// The seeds and the length of the runs that are always played.
pub const seeds = List<u64>.filled_by(16, number => u64(number))
pub const run_length = 600

test "the runs have every kind of reply, and searches that go on into a new menu" {
  var seen = Map<Text, Int>()
  for seed in seeds {
    var revisions = Map<Text, Int>()  // of the last page of each diner's search
    for Exchange { connection, request, reply } in exchanges(draw(seed, run_length)) {
      if reply.starts_with("ERR ") { seen.increment(reply) }
      if reply.contains(`"blank":`) { seen.increment("blank dishes") }
      for field in ["unused", "replaced"] {
        if reply.contains("\"{field}\":") { seen.increment(field) }
      }

      if request.starts_with("CORRECT ") { seen.increment("CORRECT " + reply.cut('{').0) }
      if request.words().list() is ["PUT" | "DELETE", word, ..] and word.to_int() is not none {
        seen.increment(
          request.cut(' ').0 + if reply == "ERR conflict" { " too late" } else { " in time" }
        )
      }

      if request.starts_with("SEARCH ") { revisions.swap_remove(connection) }
      if reply.contains(`"total":`) { seen.increment("totals") }
      if not request.starts_with("NEXT ") { continue }
      page = json.decode_strict<Page>(reply.strip_prefix("OK ") else continue)
      if page.orders.is_empty() { continue }
      if page.unlisted is some([_, ..]) { seen.increment("unlisted names") }
      seen.increment(if page.more { "more" } else { "last page" })
      if (revisions.get(connection) else page.revision) != page.revision {
        seen.increment("new menu")
      }

      revisions[connection] = page.revision
    }
  }

  expect seen.size == 25 and seen.all((_, count) => count >= 10)
}

// Draws runs in which many diners wait on different menus, with the start of the reply that each
// request should get. scenes/old_menus.tests plays them to the server, from the burger menu at
// revision 6. runs.tests has too few diners to reach the limit on later menus.
import random { Rng }
import ./runs { Exchange }

// The diners with odd numbers exclude sesame.
const diner_count = 8
pub const connections: List<Text> = List.filled_by(diner_count, number => "diner-{number}")

// During a pause every connection stays in use, though no search does.
pub type Step = exchange(Exchange) | pause(minutes: Int)

data OpenSearch { revision: Int, has_burger: Bool, idle_minutes: Int = 0, is_too_old: Bool = false }

type World {
  rng: Rng,
  revision: Int = 6,
  has_sesame: Bool = false,
  searches: Map<Size, OpenSearch> = Map(),
  steps: List<Step> = [],
}

pub fn draw(seed: u64) -> List<Step> {
  var world = World { rng: random.new(seed) }
  for _ in 0..150 {
    world.take_step()

    // The rule in NOTES.md, which goes by the searches that are open between requests.
    revisions = Set.of(world.searches.values().map(search => search.revision))
    for _, edit search in world.searches {
      if revisions.count(revision => revision > search.revision) >= 4 { search.is_too_old = true }
    }
  }

  world.steps
}

fn World.take_step(edit self) {
  diner = @rng.below(diner_count)
  match @rng.below(40) {
    0..=13 => @correct()
    14..=16 => @pause(4)
    17 => {
      @searches.swap_remove(diner)
      @record(connections[diner], "SEARCH luigi", "ERR bad ")
    }
    18..=20 => @search(diner)
    else => if @searches.has(diner) or @rng.below(4) == 0 { @go_on(diner) } else { @search(diner) }
  }
}

fn World.record(edit self, connection: Str, request: Str, reply: Str) {
  @steps.push(:exchange(Exchange { connection, request, reply }))
}

fn World.correct(edit self) {
  if @rng.below(5) == 0 { @has_sesame = not @has_sesame }
  @revision += 1
  recipe = if @has_sesame { `{"recipe":["sesame"]}` } else { `{"recipe":["gluten"]}` }
  @record("luigi", "CORRECT bun {recipe}", "OK ")
}

fn World.pause(edit self, minutes: Int) {
  for _, edit search in @searches { search.idle_minutes += minutes }
  @searches.retain((_, search) => search.idle_minutes < 10)
  @steps.push(:pause(minutes))
}

fn World.latest(self, diner: Size) -> OpenSearch {
  OpenSearch { revision: @revision, has_burger: diner % 2 == 0 or not @has_sesame }
}

fn World.search(edit self, diner: Size) {
  exclude = if diner % 2 == 0 { "[]" } else { `["sesame"]` }
  request = `SEARCH luigi {"budget":5000,"mealtime":"dinner","exclude":` + exclude + "}"
  @searches[diner] = @latest(diner)
  @record(connections[diner], request, "OK {@revision}")
}

fn World.go_on(edit self, diner: Size) {
  request = ["NEXT", "NEXT", `CHOOSE burger {}`, `CHOOSE pizza {}`][@rng.below(4)]
  search = @searches.get(diner) else return @record(connections[diner], request, "ERR no_search ")
  latest = @latest(diner)
  reply: Text = if search.is_too_old or search.has_burger != latest.has_burger {
    reason = if search.is_too_old { "these results are from" } else { "the menu has changed" }
    @searches.swap_remove(diner)
    "ERR restart \"{reason}"
  } else if request.contains("pizza") {
    "ERR missing "
  } else if request.contains("burger") and not latest.has_burger {
    "ERR unsuitable "
  } else {
    @searches[diner] = latest
    `OK {"revision":` + "{@revision},"
  }

  @record(connections[diner], request, reply)
}

pub const seeds = List<u64>.filled_by(40, number => u64(number))

test "the runs have every kind of refusal" {
  var seen = Map<Text, Int>()
  for seed in seeds {
    for step in draw(seed) {
      if step is :exchange(it) and it.reply.starts_with("ERR ") { seen.increment(it.reply) }
    }
  }

  expect seen.size == 6 and seen.all((_, count) => count >= 20)
}

// Plays the runs that runs.tests draws, which mix every command.
import server/scenarios { power_loss, start }
import ../main { with_server }
import ../runs { Step }
import ./client { log_in, send }

with scenarios

// Plays the steps to a new server, and returns the reply to each exchange.
fn play(steps: [Step]) -> List<Text> {
  var replies = List<Text>(), boot = 0  // A power loss ends every connection.
  with_server(() => {
    log_in_owners(boot)
    for step in steps {
      match step {
        :exchange(exchange) => replies.push(send("{exchange.connection}.{boot}", exchange.request))
        :power_loss => {
          power_loss()
          start([])
          boot += 1
          log_in_owners(boot)
        }
      }
    }
  })

  replies
}

fn log_in_owners(boot: Int) {
  for restaurant in runs.restaurants { log_in("{restaurant}.{boot}", restaurant) }
}

fn expect_model_replies(steps: [Step]) {
  replies = play(steps)
  for at, expected in runs.exchanges(steps) {
    reply = if replies[at].starts_with("ERR ") { replies[at].cut_text(` "`).0 } else { replies[at] }
    expect (at, expected.request, reply) == (at, expected.request, expected.reply)
  }
}

test "pages add up to the whole answer, and a search restarts exactly when that changes" {
  set_time_limit(120s)
  expect_model_replies(runs.draw(each(runs.seeds), runs.run_length))
}

test "the same holds of any shorter run" (seed: u64) {
  set_time_limit(120s)
  expect_model_replies(runs.draw(seed, 90))
}

// ## Privacy

fn is_from(step: Step, connection: Str, verb: Str = "") -> Bool {
  step is :exchange(it) and it.connection == connection and it.request.starts_with(verb)
}

// Returns each exchange in full, apart from those of this restaurant's owner.
fn replies_to_others(steps: [Step], restaurant: Str) -> List<(Text, Text)> {
  replies = play(steps)
  var seen = List<(Text, Text)>()
  for at, exchange in runs.exchanges(steps) {
    if exchange.connection != restaurant { seen.push((exchange.request, replies[at])) }
  }

  seen
}

// From some point in a run, one owner either works on their draft without publishing it, or does
// nothing but correct ingredients, which they do either way. At 0, they have no menu, and nobody
// should learn that they have a draft.
test "no reply to a diner or to another owner depends on a draft" {
  set_time_limit(120s)
  steps = runs.draw(each(runs.seeds[..4]), runs.run_length)
  (restaurant, from) = (each(runs.restaurants), each(0, 150))
  (earlier, later) = (steps[..from], steps[from..])
  idle =
    later.filter(step => not is_from(step, restaurant) or is_from(step, restaurant, "CORRECT "))
  drafting = later.filter(step => not is_from(step, restaurant, "PUBLISH "))

  expect drafting.size > idle.size + 10
  expect replies_to_others(earlier + drafting, restaurant)
    == replies_to_others(earlier + idle, restaurant)
}

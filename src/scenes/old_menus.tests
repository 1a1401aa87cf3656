// The four-menu rule: a search is too old once searches have been open on four later menus at once.
// Memory has no limit in a scene, so held.tests and test/old_menus.py cover the other limits.
import server/scenarios { wait }
import ../main { with_server }
import ../waiting
import ./client { choose, first_page, next_page, publish_edit, restart, send, start_search }
import ./setups { bistro_warnings, grill_warnings, publish_bistro, publish_burger, publish_grill }

with scenarios

// Leaves a diner on each revision from 6 on, and the menu one further. Each is named for theirs.
fn leave_diners_behind(count: Int) {
  publish_burger()
  for revision in 6..6 + count {
    expect first_page("diner-{revision}") == "{revision}: burger 1000"
    expect send("luigi", `CORRECT salt "basic"`).starts_with("OK ")
  }
}

test "a search that moves to the latest menu isn't counted on two" {
  request = each("NEXT", `CHOOSE burger {}`)
  with_server(() => {
    leave_diners_behind(4)
    expect send("diner-9", request).starts_with("OK ")
    expect send("diner-6", "NEXT") == `OK {"revision":10,"orders":[],"more":false}`
  })
}

test "a search restarts once idle diners are on four later menus" {
  with_server(() => {
    leave_diners_behind(5)
    expect send("diner-6", "NEXT").starts_with("ERR restart ")
  })
}

// An edit of the bistro or the grill that changes no answer.
const same_beef = `PUT ingredient beef "basic"`

test "an unaffected search restarts only once searches are open on four later menus" {
  (later_searches, reply) = each(
    (3, "28: burger 1020 wrap+aioli…"),
    (4, `ERR restart "these results are from a menu that's too old, so search again"`),
  )
  with_server(() => {
    publish_bistro()
    for diner in ["ann", "bo"] {
      expect start_search(diner, ["milk"], mealtime: :lunch) == "OK 19"
    }

    // These menus don't count, since each search moves on from them or ends.
    for revision in 20..=25 {
      publish_edit("luigi", same_beef, revision, bistro_warnings)
      expect send("bo", "NEXT").starts_with("OK ")
      expect start_search("cy", ["milk"], mealtime: :lunch).starts_with("OK ")
    }

    for diner in ["bo", "cy"] { scenarios.close(diner) }
    for number in 0..later_searches {
      publish_edit("luigi", same_beef, 26 + number, bistro_warnings)
      expect start_search("diner-{number}", ["milk"], mealtime: :lunch).starts_with("OK ")
    }

    expect next_page("ann", 1) == reply
    for number in 0..later_searches {
      expect next_page("diner-{number}", 1) == "{25 + later_searches}: burger 1020 wrap+aioli…"
    }
  })
}

test "only an accepted CHOOSE moves a search on to the latest menu" {
  with_server(() => {
    publish_grill()
    for diner in ["ann", "bo", "cy"] { expect start_search(diner) == "OK 17" }
    for number in 0..3 {
      publish_edit("luigi", same_beef, 18 + number, grill_warnings)
      expect start_search("diner-{number}").starts_with("OK ")
    }

    // No search is open on this fourth later menu until ann's CHOOSE is accepted.
    publish_edit("luigi", same_beef, 21, grill_warnings)
    for _ in 0..2 {
      expect choose("bo", "slider", `{"bread":[]}`) == "ERR limits"
    }

    expect choose("ann", "slider", `{}`) == "slider 800 brioche+plain"
    expect next_page("ann", 1) == "21: burger 1350 wrap+plain…"
    expect choose("bo", "slider", `{}`) == "ERR restart"
    expect next_page("cy", 1).starts_with("ERR restart ")
  })
}

test "a search is too old exactly when searches have been open on four later menus at once" {
  set_time_limit(120s)
  steps = waiting.draw(each(waiting.seeds))
  with_server(() => {
    publish_burger()
    for at, step in steps {
      match step {
        :exchange(it) => {
          reply = send(it.connection, it.request)
          expect (at, it.request, reply.first_bytes(it.reply.size)) == (at, it.request, it.reply)
        }
        :pause(minutes) => {
          wait(1m * minutes)
          for connection in waiting.connections + ["luigi"] {
            expect send(connection, "INGREDIENTS luigi").starts_with("OK ")
          }
        }
      }
    }
  })
}

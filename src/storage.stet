// A connection's only ways to the stored data. A change gets its reply only once it's on disk.
import server/config
import server/rules
import ./held
import ./login { Owner }
import ./names { Name }
import ./protocol { Change, Query }
import ./rejection { Rejection }
import ./replies
import ./state { database, Published }
import ./turns

pub fn latest_menu(restaurant: Name, tokens: config.Tokens) -> Published {
  claim if succeeds {
    any state.State.published(_, name) returned found {
      name == restaurant and identical(found, result)
    }
  }

  if not tokens.has(restaurant) { fail state.no_menu(restaurant) }
  database.state().published(restaurant)
}

pub fn run_query(owner: Owner, query: Query) -> Text {
  turns.in_turn(owner.restaurant, :draft_lookup, () => {
    replies.to_query(database.state(), owner, query)
  })
}

pub fn run_change(owner: Owner, change: Change) -> Text {
  turns.in_turn(owner.restaurant, if change.is_edit() { :entry } else { :whole_menu }, () => {
    held.make_way_for(owner, change, () => save_change(owner, change))
  })
}

type SaveResult = saved(reply: Text) | rejected(Rejection)

// Makes the change in one transaction, and returns its reply once its edits are on disk.
fn save_change(owner: Owner, change: Change) -> Text {
  save_result = database.change(rules.no_caller(), (state, tx) => {
    SaveResult.saved(replies.to_change(edit state, owner, change) catch rejection {
      tx.rollback()
      return SaveResult.rejected(rejection)
    })
  }) catch e {
    Log.line("can't save a change: {e}")
    if e.had_no_effect() { fail Rejection(:try_later, "the change wasn't saved") }
    fail Rejection(:unsure, "the change may or may not have been saved")
  }

  match save_result {
    :saved(reply) => reply
    :rejected(rejection) => fail rejection
  }
}

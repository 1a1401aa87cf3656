// The reply to each of an owner's requests, as a function of the stored data.
import json { Json }
import ./entries { Entry }
import ./login { Owner }
import ./menu { Menu }
import ./names { Name }
import ./pantry { Ingredient }
import ./protocol { Change, Query }
import ./state { Published, State }

// A reply stays in memory until it's read, and a draft can mention far more names than it lists.
const max_unknown_listed = 10_000

// The reply to PUBLISH or CORRECT. A field that's none is left out.
data MenuReply is Json {
  revision: Size,
  unknown: List<Name>,
  blank: List<Name>?,
  unused: Bool? = none,  // This and `replaced` are only for CORRECT.
  replaced: Ingredient? = none,
}

pub fn to_query(state: State, owner: Owner, query: Query) -> Text {
  match query {
    :get(kind, name) => "OK {state.get(owner, kind, name).to_json()}"
    :outline => "OK {json.encode(state.outline(owner))}"
  }
}

pub fn to_change(edit state: State, owner: Owner, change: Change) -> Text {
  // An owner gets OK only if what they asked for was done.
  claim if succeeds and change is :put(name, entry, revision) {
    State.put(_, _, name, entry, revision) returned _
  }

  claim if succeeds and change is :delete(kind, name, revision) {
    State.delete(_, _, kind, name, revision) returned _
  }

  claim if succeeds and change is :discard(revision) { State.discard(_, _, revision) returned _ }
  claim if succeeds and change is :publish(revision) { State.publish(_, _, revision) returned _ }
  claim if succeeds and change is :correct(name, ingredient) {
    State.correct(_, _, name, ingredient) returned _
  }

  // Nothing else is done, and nothing at all if it's refused.
  claim State.put.calls.size
      + State.delete.calls.size
      + State.discard.calls.size
      + State.publish.calls.size
      + State.correct.calls.size
    <= 1
  claim if fails { identical(state, old state) }

  match change {
    :put(name, entry, revision) => "OK {state.put(owner, name, entry, revision)}"
    :delete(kind, name, revision) => "OK {state.delete(owner, kind, name, revision)}"
    :discard(revision) => "OK {state.discard(owner, revision)}"
    :publish(revision) => "OK {json.encode(describe(state.publish(owner, revision)))}"
    :correct(name, ingredient) => "OK {json.encode(correct(edit state, owner, name, ingredient))}"
  }
}

fn correct(edit state: State, owner: Owner, name: Name, ingredient: Ingredient) -> MenuReply {
  // The owner is warned exactly when the corrected menu has no use for the name.
  claim if succeeds {
    any State.correct(_, _, _, _) returned published {
      result.unused == if is_named_on(published.menu, name) { none } else { some(true) }
    }
  }

  // What the draft had is handed back, exactly when it's neither what was sent nor what the menu
  // had.
  spec drafted = (old state).drafted(owner.restaurant, :ingredient, name)
  spec is_lost = drafted != some(:ingredient(ingredient))
    and drafted != (old state).on_menu(owner.restaurant, :ingredient, name)
  claim if succeeds {
    result.replaced.map(it => Entry.ingredient(it)) == if is_lost { drafted } else { none }
  }

  replaced = state.work_replaced_by(owner, name, ingredient)
  published = state.correct(owner, name, ingredient)
  MenuReply {
    ..describe(published),
    unused: if published.menu.uses(name) { none } else { true },
    replaced,
  }
}

fn describe(published: Published) -> MenuReply {
  var unknown = published.menu.unknown_ingredients()
  unknown.truncate(max_unknown_listed)
  dishes = published.menu.blank_dishes()
  blank = if dishes.is_empty() { none } else { some(dishes) }
  MenuReply { revision: published.revision, unknown, blank }
}

spec fn is_named_on(menu: Menu, name: Name) -> Bool {
  (any _, ingredient in menu.pantry.ingredients {
    ingredient is :recipe(parts) and parts.has(name)
  })
    or (any _, group in menu.groups {
      any option in group.options { option.contains.has(name) }
    })
    or any _, dish in menu.dishes { dish.contains.has(name) }
}

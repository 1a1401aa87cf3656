// The reply to each of an owner's requests, as a function of the stored data.
import json { Json }
import ./login { Owner }
import ./names { Name }
import ./protocol { Change, Query }
import ./state { Published, State }

// A reply stays in memory until it's read, and a draft can mention far more names than it lists.
const max_unknown_listed = 10_000

data PublishReply is Json { revision: Size, unknown: List<Name>, blank: List<Name>? }

pub fn to_query(state: State, owner: Owner, query: Query) -> Text {
  match query {
    :get(kind, name) => "OK {state.get(owner, kind, name).to_json()}"
    :outline => "OK {json.encode(state.outline(owner))}"
  }
}

pub fn to_change(edit state: State, owner: Owner, change: Change) -> Text {
  // An owner gets OK only if what they asked for was done.
  claim if succeeds and change is :put(name, entry, revision) {
    State.put(_, _, name, entry, revision) returned _
  }

  claim if succeeds and change is :delete(kind, name, revision) {
    State.delete(_, _, kind, name, revision) returned _
  }

  claim if succeeds and change is :discard(revision) { State.discard(_, _, revision) returned _ }
  claim if succeeds and change is :publish(revision) { State.publish(_, _, revision) returned _ }
  claim if succeeds and change is :correct(name, ingredient) {
    State.correct(_, _, name, ingredient) returned _
  }

  // Nothing else is done, and nothing at all if it's refused.
  claim State.put.calls.size
      + State.delete.calls.size
      + State.discard.calls.size
      + State.publish.calls.size
      + State.correct.calls.size
    <= 1
  claim if fails { identical(state, old state) }

  match change {
    :put(name, entry, revision) => "OK {state.put(owner, name, entry, revision)}"
    :delete(kind, name, revision) => "OK {state.delete(owner, kind, name, revision)}"
    :discard(revision) => "OK {state.discard(owner, revision)}"
    :publish(revision) => describe(state.publish(owner, revision))
    :correct(name, ingredient) => describe(state.correct(owner, name, ingredient))
  }
}

fn describe(published: Published) -> Text {
  var unknown = published.menu.unknown_ingredients()
  unknown.truncate(max_unknown_listed)
  dishes = published.menu.blank_dishes()
  blank = if dishes.is_empty() { none } else { some(dishes) }
  "OK {json.encode(PublishReply { revision: published.revision, unknown, blank })}"
}

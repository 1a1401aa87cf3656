// The reply to each of an owner's requests, as a function of the stored data.
import json { Json }
import ./login { Owner }
import ./names { Name }
import ./protocol { Change, Query }
import ./state { State }

data PublishReply is Json { revision: Size, unknown: List<Name> }

pub fn to_query(state: State, owner: Owner, query: Query) -> Text {
  match query {
    :get(kind, name) => "OK {state.get(owner, kind, name).to_json()}"
    :outline => "OK {json.encode(state.outline(owner))}"
  }
}

pub fn to_change(edit state: State, owner: Owner, change: Change) -> Text {
  match change {
    :put(name, entry) => "OK {state.put(owner, name, entry)}"
    :delete(kind, name) => "OK {state.delete(owner, kind, name)}"
    :discard(revision) => "OK {state.discard(owner, revision)}"
    :publish(revision) => {
      unknown = state.publish(owner, revision).menu.unknown_ingredients()
      "OK {json.encode(PublishReply { revision, unknown })}"
    }
  }
}

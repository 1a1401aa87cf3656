// Proves that no reply to a diner, or to another restaurant's owner, depends on a draft. Nothing
// calls this code.
//
// Take two servers that differ only in what someone may not see. These functions show that no
// change makes them differ in anything else, and that they give that person the same reply to any
// request. So that holds after any number of requests.
import ./login { Owner }
import ./names { Name }
import ./pantry { Ingredient }
import ./protocol { Change, Query }
import ./rejection { Rejection }
import ./replies
import ./state { State }

// A refusal could give a draft away too, so those are compared as well.
type Observation<T> = replied(T) | refused(Rejection)

fn observe<T>(reply: fn() -> T fails Rejection) -> Observation<T> {
  :replied(reply() catch rejection { return :refused(rejection) })
}

fn observe_change(edit state: State, owner: Owner, change: Change) -> Observation<Text> {
  :replied(replies.to_change(edit state, owner, change) catch rejection {
    return :refused(rejection)
  })
}

// An owner never changes another restaurant's draft or menu, and only PUBLISH and CORRECT change
// their own menu.
pub fn change_stays_private(
  edit state: State,
  owner: Owner,
  change: Change,
  restaurant: Name,
) -> ProofOnly<Bool> fails nothing {
  claim result

  spec before = state
  reply = observe_change(edit state, owner, change)
  proof_only(
    if restaurant != owner.restaurant {
      state.has_same_draft(before, restaurant) and state.has_same_menu(before, restaurant)
    } else {
      (change is :publish(_) | :correct(_, _) and reply is :replied(_))
        or state.has_same_menu(before, restaurant)
    }
  )
}

// What a change does, and its reply, depend only on that owner's own draft and menu. One proof of
// this for every change takes too long, so the next four functions share them out.
inline fn has_same_effect(
  edit one: State,
  edit other: State,
  owner: Owner,
  change: Change,
) -> ProofOnly<Bool> {
  spec were_alike = look_alike(one, other, owner)

  // A proof only learns how many entries a draft has, for the quotas, from a call that lists them.
  _ = (one.outline(owner), other.outline(owner))
  proof state.same_draft_same_lists(one, other, owner)
  first = observe_change(edit one, owner, change)
  second = observe_change(edit other, owner, change)
  proof_only(if were_alike { identical(first, second) and look_alike(one, other, owner) })
}

pub fn put_ignores_other_drafts(
  edit one: State,
  edit other: State,
  owner: Owner,
  change: Change,
) -> ProofOnly<Bool> fails nothing {
  claim result

  if change is :put(_, _, _) {
    has_same_effect(edit one, edit other, owner, change)
  } else {
    proof_only(true)
  }
}

pub fn discard_ignores_other_drafts(
  edit one: State,
  edit other: State,
  owner: Owner,
  change: Change,
) -> ProofOnly<Bool> fails nothing {
  claim result

  if change is :discard(_) {
    has_same_effect(edit one, edit other, owner, change)
  } else {
    proof_only(true)
  }
}

pub fn correction_ignores_other_drafts(
  edit one: State,
  edit other: State,
  owner: Owner,
  change: Change,
) -> ProofOnly<Bool> fails nothing {
  claim result

  if change is :correct(_, _) {
    has_same_effect(edit one, edit other, owner, change)
  } else {
    proof_only(true)
  }
}

pub fn other_change_ignores_other_drafts(
  edit one: State,
  edit other: State,
  owner: Owner,
  change: Change,
) -> ProofOnly<Bool> fails nothing {
  claim result

  if change is not :put(_, _, _) | :discard(_) | :correct(_, _) {
    has_same_effect(edit one, edit other, owner, change)
  } else {
    proof_only(true)
  }
}

pub fn query_ignores_other_drafts(
  one: State,
  other: State,
  owner: Owner,
  query: Query,
) -> ProofOnly<Bool> fails nothing {
  claim result

  proof state.same_draft_same_lists(one, other, owner)
  first = observe(() => replies.to_query(one, owner, query))
  second = observe(() => replies.to_query(other, owner, query))
  proof_only(if look_alike(one, other, owner) { identical(first, second) })
}

// A draft that's full can refuse a correction. But nothing of the draft, not even how often it has
// been edited, gets into the corrected menu.
pub fn correction_shows_no_draft(
  edit one: State,
  edit other: State,
  owner: Owner,
  name: Name,
  ingredient: Ingredient,
) -> ProofOnly<Bool> fails nothing {
  claim result

  spec were_alike = one.has_same_menu(other, owner.restaurant)
  first = observe_change(edit one, owner, :correct(name, ingredient))
  second = observe_change(edit other, owner, :correct(name, ingredient))
  proof_only(
    if were_alike and first is :replied(_) and second is :replied(_) {
      one.has_same_menu(other, owner.restaurant)
    }
  )
}

// Every reply to a diner is made from what `published` returns, as the claim in talk.stet ensures.
pub fn diner_sees_no_draft(one: State, other: State, restaurant: Name) -> ProofOnly<Bool>
    fails nothing {
  claim result

  first = observe(() => one.published(restaurant))
  second = observe(() => other.published(restaurant))
  proof_only(if one.has_same_menu(other, restaurant) { identical(first, second) })
}

spec fn look_alike(one: State, other: State, owner: Owner) -> Bool {
  one.has_same_draft(other, owner.restaurant) and one.has_same_menu(other, owner.restaurant)
}

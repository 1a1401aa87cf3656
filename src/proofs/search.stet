// How the rules about an order follow from those about a group's choices.
part of search

spec fn are_permitted(
  choices: Map<Name, List<Choice>>,
  groups: Map<Name, Group>,
  suitable: Set<Name>,
) -> Bool {
  every name, group in groups {
    choices.get(name) is some(list)
      and every choice in list { group.permits(choice.picks, suitable) }
  }
}

spec fn are_cheapest(
  choices: Map<Name, List<Choice>>,
  groups: Map<Name, Group>,
  suitable: Set<Name>,
) -> Bool {
  every name, group in groups {
    choices.get(name) is some(list) and group.is_covered_by(list, suitable)
  }
}

pub proof fn safe_picks_are_permitted(
  picks: [Pick],
  group: Group,
  menu: Menu,
  excluded: [Name],
  suitable: Set<Name>,
) {
  require are_safe(picks, group, menu, excluded), group.allows(picks)
  require every name: Name { suitable.has(name) == menu.pantry.is_safe(name, excluded) }
  claim group.permits(picks, suitable)
}

// Each option contains the ingredient of the same name.
fn group_of(min: OptionCount, max: OptionCount, options: [(Name, Surcharge, Bool)]) -> Group {
  Group {
    min,
    max,
    options: options.map(((name, price, swap)) => Option { name, contains: [name], price, swap }),
  }
}

fn Group.summary(self, suitable: [Name]) -> List<Text> {
  summaries(@cheapest_choices(Set.of(suitable)))
}

fn summaries(choices: [Choice]) -> List<Text> {
  choices.map(choice => "{choice.picks.map(pick => pick.option).join("+")}={choice.price}")
}

test "there's a cheapest choice for each number of swaps" {
  sides = group_of(2, 2, [
    ("fries", 50, false),
    ("slaw", 0, false),
    ("salad", 90, true),
    ("rice", 20, true),
  ])
  expect sides.summary(["fries", "slaw", "salad", "rice"])
    == ["slaw+fries=50", "slaw+rice=20", "rice+salad=110"]
  expect sides.summary(["fries", "salad"]) == ["fries+salad=140"]
  expect sides.summary(["fries"]) == []
}

test "discounts are taken up to the limit, and an extra that saves nothing is left out" {
  extras =
    group_of(0, 2, [("a", -10, false), ("b", 0, false), ("c", -30, false), ("d", -20, false)])
  expect extras.summary(["a", "b", "c", "d"]) == ["c+d=-50"]
  expect extras.summary(["a", "b"]) == ["a=-10"]
  expect extras.summary([]) == ["=0"]
}

test "of two options at one price, the first that's listed is chosen" {
  expect group_of(1, 1, [("b", 5, false), ("a", 5, false)]).summary(["a", "b"]) == ["b=5"]
}

fn Pool.meeting(self, options: List<Name>, is_exact: Bool) -> List<Text> {
  summaries(@cheapest_meeting(Demand { options, is_exact }))
}

fn toppings() -> Group {
  group_of(1, 3, [
    ("tofu", -40, true),
    ("ham", 90, false),
    ("corn", 20, false),
    ("leek", 20, false),
    ("kale", -10, false),
  ])
}

test "an exact demand gets just its options, in one order, if the group allows that many" {
  pool = toppings().whole_pool()
  expect pool.meeting(["tofu", "ham", "leek"], true) == ["leek+ham+tofu=70"]
  expect pool.meeting(["leek", "corn"], true) == ["corn+leek=40"]
  expect pool.meeting([], true) == []
  expect pool.meeting(["tofu", "ham", "leek", "corn"], true) == []
}

test "any other demand is filled out with discounts, for each number of swaps" {
  pool = toppings().whole_pool()
  expect pool.meeting(["ham"], false) == ["ham+kale=80", "ham+kale+tofu=40"]
  expect pool.meeting(["tofu"], false) == ["tofu+kale=-50"]
  expect pool.meeting([], false) == summaries(pool.cheapest_choices())
}

test "a demand for an unsuitable option can't be met" {
  expect toppings().suitable_pool(Set.of(["corn"])).meeting(["corn", "ham"], each(true, false))
    == []
}

test "a group that makes no sense can't be read" {
  bun = `{"name":"bun","contains":[]}`
  _ = json.decode_strict<Group>(`{"min":1,"max":1,"options":[` + bun + "]}")
  for (limits, options) in [
    (`"min":1,"max":0`, bun),
    (`"min":2,"max":2`, bun),
    (`"min":-1,"max":1`, bun),
    (`"min":1,"max":1`, "{bun},{bun}"),
    (`"min":1,"max":1`, `{"name":"bun"}`),
    (`"min":1,"max":1`, `{"name":"bun","contains":[],"price":1000000001}`),
  ] {
    expect json.decode_strict<Group>("\{{limits},\"options\":[{options}]}") fails json.Error { .. }
  }
}

import ./login { owner_of }
import ./menu { Dish }
import ./options { Group, Option }
import ./pantry { Ingredient }
import ./talk

test "the unknown ingredients and blank dishes that PUBLISH lists fit in a connection's memory" {
  names = List<Name>.filled_by(each(10_000, 20_000), number => number.zero_pad(64))
  var stored = state.empty()
  luigi = owner_of("luigi")
  _ = stored.put(luigi, "stew", :ingredient(:recipe(names)))
  blank = Dish { price: 1, mealtimes: [], contains: [] }
  for name in names[..1_000] { _ = stored.put(luigi, name, :dish(blank)) }
  reply = to_change(edit stored, luigi, :publish(1_001))
  expect reply.size < talk.options.memory_per_connection
  lists = json.decode_strict<MenuReply>(reply.trim_prefix("OK "))
  expect lists.unknown == names[..10_000] and lists.blank == some(copy names[..1_000])

  // CORRECT's reply fits too, with an entry that's longer than any line could put.
  long = Ingredient.recipe(copy names[..1_000])
  _ = stored.put(luigi, "soup", :ingredient(long))
  correction = to_change(edit stored, luigi, :correct("soup", :basic))
  expect correction.size < talk.options.memory_per_connection
  expect correction
    == reply.replace(":1001,", ":1002,").trim_suffix("}")
      + `,"unused":true,"replaced":`
      + json.encode(long)
      + "}"
}

// Every way for an entry to name an ingredient. No dish has the recipe or the group.
fn users_of(name: Name) -> List<Entry> {
  options: List<Option> = [
    Option { name: "one", contains: [] },
    Option { name: "two", contains: ["salt", name] },
  ]
  [
    :ingredient(:recipe(["salt", name])),
    :group(Group { min: 0, max: 1, options }),
    :dish(Dish { price: 1, mealtimes: [], contains: ["salt", name] }),
  ]
}

test "a corrected name is unused unless an entry of the menu names it, whatever the draft has" {
  var stored = state.empty()
  luigi = owner_of("luigi")
  (on_menu, in_draft) = (each("bun", "buns"), each("bun", "buns"))
  if each(true, false) { _ = stored.put(luigi, "bun", :ingredient(:basic)) }

  // An entry that's merely called bun doesn't use it.
  kind = each(0..3)
  name: Name = if kind == 0 { "roll" } else { "bun" }
  _ = stored.publish(luigi, stored.put(luigi, name, users_of(on_menu)[kind]))
  _ = stored.put(luigi, name, users_of(in_draft)[kind])
  reply = to_change(edit stored, luigi, :correct("bun", :unknown))
  expect reply.ends_with(if on_menu == "bun" { "]}" } else { `],"unused":true}` })
}

const versions: List<Ingredient> = [
  :basic,
  :unknown,
  :recipe(["egg", "oil"]),
  :recipe(["oil", "egg"]),
]

test "whatever the draft had is still on the old menu, or was sent again, or is handed back" {
  var stored = state.empty()
  luigi = owner_of("luigi")
  (on_menu, in_draft) = (versions.get(each(-1..4)), versions.get(each(-1..4)))
  sent = each(versions)
  _ = stored.publish(luigi, stored.put(luigi, "bun", :ingredient(on_menu else :basic)))
  revision = stored.delete(luigi, :ingredient, "bun")
  if on_menu is none { _ = stored.publish(luigi, revision) }
  if in_draft is some(drafted) { _ = stored.put(luigi, "bun", :ingredient(drafted)) }

  got = to_query(stored, luigi, :get(:ingredient, "bun")) catch _ { "" }
  reply = to_change(edit stored, luigi, :correct("bun", sent))
  if in_draft is none or in_draft == on_menu or in_draft == sent {
    expect reply.ends_with(`,"unused":true}`)
  } else {
    expect reply.ends_with(`,"unused":true,"replaced":` + got.trim_prefix("OK ") + "}")
  }
}

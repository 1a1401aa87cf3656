import ./login { owner_of }
import ./menu { Dish }
import ./talk

test "the unknown ingredients and blank dishes that PUBLISH lists fit in a connection's memory" {
  names = List<Name>.filled_by(each(10_000, 20_000), number => number.zero_pad(64))
  var stored = state.empty()
  luigi = owner_of("luigi")
  _ = stored.put(luigi, "stew", :ingredient(:recipe(names)))
  blank = Dish { price: 1, mealtimes: [], contains: [] }
  for name in names[..1_000] { _ = stored.put(luigi, name, :dish(blank)) }
  reply = to_change(edit stored, luigi, :publish(1_001))
  expect reply.size < talk.options.memory_per_connection
  lists = json.decode_strict<PublishReply>(reply.trim_prefix("OK "))
  expect lists.unknown == names[..10_000] and lists.blank == some(copy names[..1_000])
}

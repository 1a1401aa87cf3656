import ./login { owner_of }
import ./talk

test "the unknown ingredients that PUBLISH lists fit in a connection's memory" {
  names = List<Name>.filled_by(each(10_000, 20_000), number => number.zero_pad(64))
  var stored = state.empty()
  luigi = owner_of("luigi")
  _ = stored.put(luigi, "stew", :ingredient(:recipe(names)))
  reply = to_change(edit stored, luigi, :publish(1))
  expect reply.size < talk.options.memory_per_connection
  expect json.decode_strict<PublishReply>(reply.trim_prefix("OK ")).unknown == names[..10_000]
}

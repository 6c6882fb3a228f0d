fn Shard.ids_of(edit self, batch: [Text]) -> List<u32> {
  var text = "", mentions = List<Mention>(), ids = List.filled(batch.size, u32(0))
  for ordinal, name in batch {
    mentions.push(Mention {
      hash: hash(name),
      start: text.size,
      end: text.size + name.size,
      ordinal,
    })

    text.add(name)
  }

  @add_all(text, mentions, edit ids)
  ids
}

test "ids count up in the order that names first appear" (batches: List<List<u8>>) {
  var shard = Shard(), model = List<Text>()
  for batch in batches {
    texts = batch.map(n => "{"host".repeat(n % 10)}{n}")
    for text in texts { model.push_unique(text) }
    expect shard.ids_of(texts).map(id => model[id]) == texts
  }

  var stored = List<Text>()
  shard.each((_, name) => stored.push(name.utf8_lossy()))
  expect stored == model
}

test "different names with the same hash stay apart" {
  var shard = Shard()
  shard.grow()
  expect ["a", "b", "c", "b"].map(name => shard.add(name, u64.max_value())) == [0, 1, 2, 1]
  shard.grow()
  expect ["c", "a", "d"].map(name => shard.add(name, u64.max_value())) == [2, 0, 3]
}

test "every byte of a name counts, and so does its size" {
  name = List.filled(each(1..40), u8('a'))
  expect begins_with_line(concat([name, "\n"]), name)
  expect not begins_with_line(concat([name, "a\n"]), name)
  expect hash(concat([name, "a"])) != hash(name)
  for at in 0..name.size {
    var other = copy name
    other[at] = 'b'
    expect not begins_with_line(concat([other, "\n"]), name) and hash(other) != hash(name)
  }
}

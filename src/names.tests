test "ids count up in the order that names first appear" (batches: List<List<u8>>) {
  var names = Names(), model = List<Text>()
  for batch in batches {
    texts = batch.map(n => "host{n}")
    for text in texts { model.push_unique(text) }
    expect names.add_all(texts.map(text => text.bytes)).map(id => model[id]) == texts
  }

  expect List.filled_by(names.count(), id => names.name(id).utf8_lossy()) == model
}

test "different names with the same hash stay apart" {
  var names = Names()
  names.double()
  expect ["a", "b", "c", "b"].map(name => names.add(name, 15)) == [0, 1, 2, 1]
  names.double()
  expect ["c", "a", "d"].map(name => names.add(name, 15)) == [2, 0, 3]
}

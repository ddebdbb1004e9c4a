test "an offer isn't mistaken for another that has the same fingerprint" {
  var first = List.filled(100, 1), catalog = Catalog.new()
  other = List.filled(100, 2)
  weights = catalog.weights_of(first) else panic("they're valid")
  catalog.recent[fingerprint_of(other)] = weights
  expect catalog.weights_of(other)?.values == other

  first[99] = -1
  catalog.recent[fingerprint_of(first)] = weights
  expect catalog.weights_of(first) is none
}

test "however many runs add offers, they're all found, on few shelves" {
  var catalog = Catalog { room: Int.max_value() }
  for weight in 1..=1000 {
    _ = catalog.weights_of(List.filled(100, weight))
    catalog = catalog.shelved(:unexplored)
    expect catalog.shelves.size <= 10
  }

  for weight in 1..=1000 { _ = catalog.weights_of(List.filled(100, weight)) }
  expect catalog.recent.is_empty()
}

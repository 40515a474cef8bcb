fn ring_of(pairs: [(Text, Text)]) -> List<Text> {
  find_ring(Map.of(pairs, ((key, obstacle)) => (copy key, List.filled(1, copy obstacle))))
}

expect ring_of([]).is_empty()
expect ring_of([("a", "a")]) == ["a"]
expect ring_of([("a", "b"), ("b", "c"), ("c", "a")]) == ["a", "b", "c"]

// One that only waits for a ring is no part of it.
expect ring_of([("a", "b"), ("b", "c"), ("c", "d"), ("d", "c")]) == ["c", "d"]
expect ring_of([("a", "b"), ("b", "finished")]).is_empty()

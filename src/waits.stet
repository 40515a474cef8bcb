// Which of a folder's items wait for which, as when one needs a name that another still has.

// For each unfinished item, the items that have to make way for it.
pub type Waits = Map<Text, List<Text>>

pub fn waiters(waits: Waits, is_gone: fn(Text) -> Bool) -> List<Text> {
  waits.filter_map((key, obstacles) => if obstacles.any(is_gone) { key } else { none })
}

// Follows each item to its first obstacle, and returns the ring that this leads to. It's empty if
// it leads to an item that isn't waiting.
pub fn find_ring(waits: Waits) -> List<Text> {
  claim terminates

  var trail = List<Text>(), at = copy waits.keys().first() else return []
  for _ in 0..waits.size {
    trail.push(at)
    at = copy waits.get(at)?.first() else return []
    if trail.find(at) is some(start) { return trail[start..] }
  }

  []
}

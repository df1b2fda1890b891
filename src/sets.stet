// Helps to compare lists in which order and duplicates mean nothing.

// Gives the same list for the same items, in whatever order and however often they're named.
pub fn as_set<T: Ordered + Copy>(items: [T]) -> List<T> {
  claim result.strictly_sorted((a, b) => a < b)
  claim every item: T { result.has(item) == items.has(item) }

  // No other list meets those two claims.
  claim every other: List<T> {
    if other.strictly_sorted((a, b) => a < b)
        and every item: T { other.has(item) == items.has(item) } {
      identical(other, result)
    }
  } by {
    same_members_sorted(other, result, (a, b) => a < b)
  }

  var sorted = items.sorted()
  sorted.dedup()
  sorted
}

// Returns the position of the first key that's the same as an earlier one.
pub fn find_duplicate<K: Key + Copy>(keys: [K]) -> Int? {
  claim if result is none { keys.all_distinct(key => key) }

  var seen = Set<K>()
  for at, key in keys {
    if not seen.add(key) { return at }
  }

  none
}

expect as_set([3, 1, 3, 2]) == [1, 2, 3]
expect find_duplicate([3, 1, 1, 3]) == 2
expect find_duplicate([3, 1, 2]) is none

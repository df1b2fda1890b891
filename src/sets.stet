// Helps to compare lists in which order and duplicates mean nothing.

// Gives the same list for the same items, in whatever order and however often they're named.
pub fn as_set<T: Ordered + Copy>(items: [T]) -> List<T> {
  claim result.strictly_sorted((a, b) => a < b)
  claim every item: T { result.has(item) == items.has(item) }

  var sorted = items.sorted()
  sorted.dedup()
  sorted
}

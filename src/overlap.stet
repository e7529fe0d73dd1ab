// Finds how one list runs on from another. This is Knuth, Morris and Pratt's search, since a plain
// one would take minutes over a long file whose rows repeat.

// Returns how many items of `pattern` match after one more item, if `matched` did before it.
fn advance(pattern: [u64], fallbacks: [Size], matched: Size, item: u64) -> Size {
  var count = matched
  while count > 0 and pattern.get(count) != item { count = fallbacks[count - 1] }
  if pattern.get(count) == item { count + 1 } else { 0 }
}

// Returns the most items that `earlier` ends with and `later` begins with, and whether all of
// `later` also comes somewhere before the end of `earlier`.
pub fn find(earlier: [u64], later: [u64]) -> (Size, Bool) {
  // For each start of `later`, the longest shorter one that it ends with.
  var fallbacks = List.filled(later.size, Size(0))
  for at in 1..later.size {
    fallbacks[at] = advance(later, fallbacks, fallbacks[at - 1], later[at])
  }

  var matched: Size = 0, is_inside = false
  for item in earlier {
    if matched == later.size { is_inside = true }
    matched = advance(later, fallbacks, matched, item)
  }

  (matched, is_inside)
}

test "it agrees with trying every place" (first: List<Bool>, second: List<Bool>) {
  earlier = first.map(bit => u64(if bit { 1 } else { 0 }))
  later = second.map(bit => u64(if bit { 1 } else { 0 }))
  var shared = min(earlier.size, later.size)
  while earlier.last_items(shared) != later[..shared] { shared -= 1 }
  is_inside = any at in 0..earlier.size - later.size { earlier[at..at + later.size] == later[..] }
  expect find(earlier, later) == (shared, is_inside)
}

// Word-level edit distance.

// The fewest words to add, remove or replace to turn the first `i` words of `a` into the first `j`
// of `b`.
pub spec fn fewest_edits(a: [Text], b: [Text], i: Int, j: Int) -> Int {
  require 0 <= i <= a.size, 0 <= j <= b.size
  decreases i + j
  claim i - j <= result and j - i <= result and result <= max(i, j)

  if i == 0 or j == 0 { return i + j }
  removed = fewest_edits(a, b, i - 1, j) + 1
  added = fewest_edits(a, b, i, j - 1) + 1
  replaced = fewest_edits(a, b, i - 1, j - 1) + if a[i - 1] == b[j - 1] { 0 } else { 1 }
  min(replaced, min(removed, added))
}

pub fn between(a: [Text], b: [Text]) -> Int {
  claim result == fewest_edits(a, b, a.size, b.size)

  // One row of the usual table, which is overwritten from left to right.
  var row = List.filled_by(b.size + 1, j => Int(j))
  for i, word in a {
    // The row has the distances from the first `i` words of `a`.
    invariant every k in 0..b.size + 1 { row[k] == fewest_edits(a, b, i, k) }

    var diagonal = row[0]
    row[0] = i + 1
    for j, other in b {
      invariant row.size == b.size + 1 and diagonal == fewest_edits(a, b, i, j)
      invariant every k in 0..j + 1 { row[k] == fewest_edits(a, b, i + 1, k) }

      // The cells to the right still hold the previous row.
      invariant every k in j + 1..b.size + 1 { row[k] == fewest_edits(a, b, i, k) }

      replaced = diagonal + if word == other { 0 } else { 1 }
      diagonal = row[j + 1]
      row[j + 1] = min(replaced, min(diagonal, row[j]) + 1)
    }
  }

  row[b.size]
}

expect between(["open", "the", "app"], ["open", "the", "app"]) == 0
expect between(["open", "the", "app"], ["open", "the", "new", "app"]) == 1
expect between(["open", "the", "app"], ["the", "apps"]) == 2
expect between(["open", "it"], ["it", "open"]) == 2
expect between([], ["open", "it"]) == 2

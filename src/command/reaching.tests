// Follows chains for the tests' models, the slow way. It uses none of the program's code.

// Returns all that a chain of pairs leads to from `start`, including itself.
pub fn reach<T: Equal + Copy>(pairs: [(T, T)], start: T) -> List<T> {
  var reached: List<T> = [start]
  for _ in pairs {
    for (a, b) in pairs {
      if reached.has(a) { reached.push_unique(b) }
      if reached.has(b) { reached.push_unique(a) }
    }
  }

  reached
}

expect reach([(3, 4), (5, 6), (3, 2), (1, 2)], 1).sorted() == [1, 2, 3, 4]

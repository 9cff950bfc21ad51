// For the checks that compare every two panels, or every two holes.
import ../design { Name }

// Lists each pair once, with its names in alphabetical order.
pub fn pairs_where<T>(parts: Map<Name, T>, matches: pure fn(T, T) -> Bool) -> List<(Name, Name)> {
  claim every first, a in parts {
    every second, b in parts {
      if first < second and matches(a, b) { result.has((first, second)) }
    }
  }

  claim every pair in result {
    pair.0 < pair.1
      and parts.get(pair.0) is some(a)
      and parts.get(pair.1) is some(b)
      and matches(a, b)
  }

  var pairs = List<(Name, Name)>()
  for first, a in parts {
    for second, b in parts {
      if first < second and matches(a, b) { pairs.push((first, second)) }
    }
  }

  pairs
}

// A helper for the tests and scripts that try every layout.
import /src/grid { Edge }

// Returns every choice of at most this many of the slots.
pub fn layouts(slots: [Edge], allowance: Int) -> List<List<Edge>> {
  var found: List<List<Edge>> = [[]]
  if allowance == 0 { return found }
  for at, edge in slots {
    for rest in layouts(slots[at + 1..], allowance - 1) { found.push(rest + [edge]) }
  }

  found
}

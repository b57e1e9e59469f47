// A course and an order to fill. Nobody writes an order: it's whatever some layout serves.
import random
import ./course { Course }
import ./grid { Edge }

pub type Puzzle {
  pub readonly course: Course,
  // One layout that fills the order. The player gets as many dividers as it has.
  pub readonly solution: List<Edge>,
  // How many units each cup has to end with.
  pub readonly order: List<Size>,
}
  // Every order comes from a layout that really produces it, and that the player may build.
  claim @order == @course.served(@solution)
  claim every edge in @solution { @course.is_slot(edge) }
  claim grid.has_no_repeats(@solution)

pub fn Puzzle.new(take course: Course, take solution: List<Edge>) -> Puzzle {
  require solution.all(edge => course.is_slot(edge) and solution.count(other => other == edge) == 1)

  Puzzle { order: course.served(solution), course, solution }
}

pub fn Puzzle.allowance(self) -> Size { @solution.size }

// Some layouts lead nowhere, so the search for an order starts again, up to this many times.
const max_searches = 50

// Returns a different order for the same course and number of dividers, or none if none turns up.
pub fn Puzzle.with_new_order(self, edit rng: random.Rng) -> Puzzle? {
  claim if result is some(fresh) {
    identical(fresh.course, @course)
      and fresh.allowance() == @allowance()
      and fresh.order != @order
      and fresh.order.sum() > 0
  }

  // It can't be filled with no dividers.
  claim if result is some(fresh) { fresh.order != @course.served([]) }

  for _ in 0..max_searches {
    layout = random_layout(@course, @allowance(), edit rng) else continue
    fresh = Puzzle.new(@course, layout)
    if fresh.order != @order and fresh.order.any(amount => amount > 0) { return fresh }
  }

  none
}

// Most dividers do nothing, so this only adds one that serves something which the earlier ones
// didn't.
fn random_layout(track: Course, size: Size, edit rng: random.Rng) -> List<Edge>? {
  claim if result is some(layout) {
    layout.size == size and (size == 0 or track.served(layout) != track.served([]))
  }

  var slots = track.slots(), layout = List<Edge>(), seen = Set.of([track.served([])])
  for placed in 0..size {
    invariant layout.size == placed and seen.has(track.served([]))
    invariant placed == 0 or track.served(layout) != track.served([])

    rng.shuffle(edit slots)
    useful = try slots.first_where(edge => not seen.has(track.served(copy layout + [edge])))
    layout.push(useful)
    seen.add(track.served(layout))
  }

  layout
}

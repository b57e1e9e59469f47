// A course and an order to fill. Nobody writes an order: it's whatever some layout serves.
import random
import ./course { Course }
import ./grid { Edge }

pub type Puzzle {
  pub readonly course: Course,
  // One layout that fills the order. The player gets as many dividers as it has.
  pub readonly solution: List<Edge>,
  // How many units each cup has to end with.
  pub readonly order: List<Size>,
}
  // Every order comes from a layout that really produces it, and that the player may build.
  claim @order == @course.served(@solution)
  claim every edge in @solution { @course.is_slot(edge) }
  claim grid.has_no_repeats(@solution)

pub fn Puzzle.new(take course: Course, take solution: List<Edge>) -> Puzzle {
  require solution.all(edge => course.is_slot(edge) and solution.count(other => other == edge) == 1)

  Puzzle { order: course.served(solution), course, solution }
}

pub fn Puzzle.allowance(self) -> Size { @solution.size }

// Returns a different order for the same course and number of dividers, from one of these layouts
// at random. It's none if they have no such order.
pub fn Puzzle.with_new_order(
  self,
  house_order: [Size],
  take layouts: List<List<Edge>>,
  edit rng: random.Rng,
) -> Puzzle? {
  claim if result is some(fresh) {
    identical(fresh.course, @course)
      and fresh.allowance() == @allowance()
      and fresh.order != @order
      and fresh.order != house_order
      and fresh.order.sum() > 0
  }

  // It can't be filled with no dividers.
  claim if result is some(fresh) { fresh.order != @course.served([]) }

  rng.shuffle(edit layouts)
  for layout in layouts {
    fresh = Puzzle.new(@course, layout)
    is_new = fresh.order != @order and fresh.order != house_order
    takes_dividers = layout.size == @allowance() and fresh.order != @course.served([])
    if is_new and takes_dividers and fresh.order.any(amount => amount > 0) { return fresh }
  }

  none
}

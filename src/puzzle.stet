// A course and an order to fill. Nobody writes an order: it's whatever some layout serves.
import ./course { Course }
import ./grid { Edge }

pub type Puzzle {
  pub readonly course: Course,
  // One layout that fills the order. The player gets as many dividers as it has.
  pub readonly solution: List<Edge>,
  // How many units each cup has to end with.
  pub readonly order: List<Size>,
}
  // Every order comes from a layout that really produces it, and that the player may build.
  claim @order == @course.served(@solution)
  claim every edge in @solution { @course.is_slot(edge) }
  claim grid.has_no_repeats(@solution)

pub fn Puzzle.new(take course: Course, take solution: List<Edge>) -> Puzzle {
  require solution.all(edge => course.is_slot(edge) and solution.count(other => other == edge) == 1)

  Puzzle { order: course.served(solution), course, solution }
}

pub fn Puzzle.allowance(self) -> Size { @solution.size }

// Returns whether it comes with this many dividers, needs at least one and asks for some lemonade.
pub fn Puzzle.is_worth_dealing(self, allowance: Size) -> Bool {
  @allowance() == allowance and @order != @course.served([]) and @order.any(amount => amount > 0)
}

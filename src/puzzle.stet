// A course and an order to fill. Nobody writes an order: it's whatever some layout serves.
import ./course { Course }
import ./grid { Edge }

pub type Puzzle {
  pub readonly course: Course,
  // One layout that fills the order. The player gets as many dividers as it has.
  pub readonly solution: List<Edge>,
  // How many units each cup has to end with.
  pub readonly order: List<Size>,
}
  // Every order comes from a layout that really produces it, and that the player may build.
  claim @order == @course.served(@solution)
  claim every edge in @solution { @course.is_slot(edge) }

pub fn Puzzle.new(take course: Course, take solution: List<Edge>) -> Puzzle {
  require solution.all(edge => course.is_slot(edge))

  Puzzle { order: course.served(solution), course, solution }
}

pub fn Puzzle.allowance(self) -> Size { @solution.size }

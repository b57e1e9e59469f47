import random
import ./rides { each_ride }
import ./specials

fn first_game() -> Game { Game.new(rides.all()[0].puzzle) }

const open_edge = Edge { x: 4, y: 3 }

test "each ride's own layout wins, in any order, and only at the last turn" {
  var game = Game.new(each_ride().puzzle)
  for edge in each(game.puzzle.solution, game.puzzle.solution.reversed()) {
    game.toggle_divider(edge)
  }

  for turn in 0..=game.last_turn() {
    game.go_to(turn)
    expect game.is_won() == (turn == game.last_turn())
  }
}

test "one wrong cup loses, and so does too much in a cup" {
  var game = Game.new(rides.all()[2].puzzle)
  game.toggle_divider(Edge { x: 7, y: 4 })
  game.go_to(4)
  expect game.puzzle.course.served(game.dividers) == [0, 12, 0] and not game.is_won()

  game = first_game()
  game.go_to(4)
  expect game.puzzle.course.served([]) == [16, 0] and not game.is_won()
}

test "a divider is refused on a wall, in the outer wall and beyond the allowance" {
  var game = first_game()
  expect game.toggle_divider(Edge { x: 11, y: 12 }) fails :not_a_slot
  expect game.toggle_divider(Edge { x: 1, y: 2 }) fails :not_a_slot
  game.toggle_divider(open_edge)
  expect game.toggle_divider(Edge { x: 6, y: 3 }) fails :out_of_dividers
  game.toggle_divider(open_edge)
  expect game.spare_dividers() == 1
}

test "rewinding remembers how far the ride went, until a divider is moved" {
  var game = first_game()
  game.go_to(3)
  game.go_to(1)
  expect game.turn == 1 and game.furthest_turn == 3
  game.toggle_divider(open_edge)
  expect game.turn == 0 and game.furthest_turn == 0
}

test "a new order is won by its layout" {
  var rng = random.new(3)
  ride = each_ride()
  fresh = specials.deal(ride, ride.puzzle.order, Set(), edit rng) else panic("no new order")
  expect can_be_won(fresh)
}

test "a tip picks up the earliest divider that isn't the order's own, and only if none is left" {
  var game = Game.new(rides.all()[5].puzzle)
  own = copy game.puzzle.solution
  (first, second) = each((open_edge, Edge { x: 10, y: 3 }), (Edge { x: 10, y: 3 }, open_edge))
  game.toggle_divider(own[0])
  game.toggle_divider(first)
  expect game.tip() == :place(own[1])
  game.toggle_divider(second)
  expect game.tip() == :pick_up(first)
}

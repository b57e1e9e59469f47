// A plain account of what the keys do, which shares no code with the keyboard, App or Game. It's
// told where the cursor is and what o deals. random_play.tests checks the game against it.
import /src/grid { Edge }
import /src/rides { Ride }
import /src/specials

// What the keys should have done to one ride.
pub data Progress {
  order: List<Size>,
  dividers: Set<Edge> = Set(),
  turn: Int = 0,
  furthest_turn: Int = 0,
  has_star: Bool = false,
  filled_specials: Set<List<Size>> = Set(),
}

pub data Account {
  all_rides: List<Ride>,
  progress: List<Progress>,
  // For each ride, its progress just before each step.
  steps: List<List<Progress>>,
  current: Int,
  line: Text? = none,
}

// What a key has done to the ride's undo steps.
pub type Effect = took_step | undid_step | had_nothing_to_undo | left_steps_alone

pub fn Account.new(current: Int) -> Account {
  all_rides = rides.all()
  progress = all_rides.map(ride => Progress { order: ride.puzzle.order })
  Account { all_rides, progress, steps: List.filled(9, List<Progress>()), current }
}

// `dealt` is the order that this key deals, if it's an o on the board.
pub fn Account.follow(edit self, key: Char, cursor: Edge, dealt: [Size]) -> Effect {
  if @line is not none { return @follow_on_line(key) }
  now = copy @progress[@current]
  match key {
    ' ' => return @toggle(cursor)
    'c' => return @restart(now.order, Set())
    'o' => return @restart(dealt, Set())
    'O' => return @change_order(copy @all_rides[@current].puzzle.order)
    'u' => return @undo()
    'e' => @line = ""
    '.' => @go_to(now.turn + 1)
    ',' => @go_to(now.turn - 1)
    'n' => @current = (@current + 1) % 9
    'p' => @current = (@current + 8) % 9
    else => if key.to_digit(10) is some(turn) { @go_to(turn) }
  }

  :left_steps_alone
}

fn Account.follow_on_line(edit self, key: Char) -> Effect {
  edit text = @line else panic("the line is open")
  if key is '0'..='9' | ' ' and text.size < 20 { text.push_char(key) }
  if key is ',' | '\t' and text.size < 20 { text.push(' ') }
  if key == '\x7f' { _ = text.pop() }
  amounts = text.split(' ').filter_map(word => Size.of(try word.to_int()))
  if key is '\r' | '\x1b' { @line = none }

  listed = specials.listed_for(@all_rides[@current].name)
  if key == '\r' and listed.any(entry => entry.order == amounts) { return @change_order(amounts) }
  :left_steps_alone
}

fn Account.change_order(edit self, order: [Size]) -> Effect {
  if order == @progress[@current].order { :left_steps_alone } else { @restart(order, Set()) }
}

fn Account.toggle(edit self, cursor: Edge) -> Effect {
  (now, house) = (copy @progress[@current], copy @all_rides[@current].puzzle)
  if now.dividers.has(cursor) {
    @restart(now.order, now.dividers.difference(Set.of([cursor])))
  } else if not house.course.walls.has(cursor) and now.dividers.size < house.solution.size {
    @restart(now.order, now.dividers.union(Set.of([cursor])))
  } else {
    :left_steps_alone
  }
}

// Goes back to the station. It's a step if the order or the dividers differ.
fn Account.restart(edit self, order: [Size], take dividers: Set<Edge>) -> Effect {
  before = copy @progress[@current]
  is_step = order != before.order or dividers != before.dividers
  @progress[@current] = Progress { ..before, order, dividers, turn: 0, furthest_turn: 0 }
  if not is_step { return :left_steps_alone }
  @steps[@current].push(before)
  :took_step
}

fn Account.undo(edit self) -> Effect {
  earlier = @steps[@current].pop() else return :had_nothing_to_undo
  edit now = @progress[@current]
  now = Progress { ..earlier, has_star: now.has_star, filled_specials: now.filled_specials }
  :undid_step
}

fn Account.go_to(edit self, turn: Int) {
  house = @all_rides[@current].puzzle
  if not 0 <= turn <= house.course.turns.size { return }
  edit now = @progress[@current]
  now.turn = turn
  now.furthest_turn = max(now.furthest_turn, turn)
  if turn == house.course.turns.size and house.course.served(now.dividers.keys()) == now.order {
    if now.order == house.order { now.has_star = true } else { now.filled_specials.add(now.order) }
  }
}

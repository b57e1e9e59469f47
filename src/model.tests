// A slow, plain version of the lemonade's rules, which shares no code with the real one. It counts
// units instead of tracking them, and really turns the whole picture, so down is always down.

// A column and a row on the screen. 0 and 7 are outside the tank.
pub type Spot = (Int, Int)

pub data Model {
  // Each wall is listed as the two spots that it separates, in both orders.
  walls: Set<(Spot, Spot)>,
  moving: List<Spot>,
  resting: List<Spot> = [],
  spilled: Int = 0,
}

fn is_outside(spot: Spot) -> Bool { spot.0 is 0 | 7 or spot.1 is 0 | 7 }

fn quarter_clockwise(spot: Spot) -> Spot { (7 - spot.1, spot.0) }

pub fn Model.turn_clockwise(edit self) {
  @walls = Set.of(@walls.map(((a, b)) => (quarter_clockwise(a), quarter_clockwise(b))))
  @moving = (@moving + @resting).map(spot => quarter_clockwise(spot))
  @resting = []
}

pub fn Model.amount_at(self, spot: Spot) -> Int { @resting.count(other => other == spot) }

fn Model.neighbors(self, spot: Spot) -> List<Spot> {
  (x, y) = spot
  [(x - 1, y), (x + 1, y), (x, y - 1), (x, y + 1)].filter(next => not @walls.has((spot, next)))
}

// A spot bears weight if all that can be reached from it without going higher is full.
fn Model.is_brimming(self, spot: Spot) -> Bool {
  var reached: List<Spot> = [spot], done = 0
  while reached.get(done) is some(here) {
    done += 1
    if is_outside(here) or @amount_at(here) < 4 { return false }
    for next in @neighbors(here) {
      if next.1 >= spot.1 { reached.push_unique(next) }
    }
  }

  true
}

fn Model.can_fall(self, spot: Spot) -> Bool {
  below = (spot.0, spot.1 + 1)
  not @walls.has((spot, below)) and not @is_brimming(below)
}

// Returns the spots that a unit can run to from here, from left to right.
fn Model.surface(self, start: Spot) -> List<Spot> {
  var level = start.1
  loop {
    var reached: List<Spot> = [start], done = 0
    while reached.get(done) is some(here) {
      done += 1
      if is_outside(here) or @can_fall(here) { continue }
      for next in @neighbors(here) {
        if next.1 >= level { reached.push_unique(next) }
      }
    }

    with_room = reached.filter(spot => not @is_brimming(spot))
    if not with_room.is_empty() { return with_room.sorted() }
    level -= 1
  }
}

pub fn Model.settle(edit self) {
  var dealt = List<List<Spot>>()
  while not @moving.is_empty() {
    for spot in replace(edit @moving, []).sorted_by(((x, y)) => (-y, x)) {
      var next = (spot.0, spot.1 + 1)
      if not @can_fall(spot) {
        surface = @surface(spot)
        exits = surface.filter(other => is_outside(other) or @can_fall(other))
        if exits.is_empty() {
          @resting.push(surface.min_by(other => @amount_at(other)) else panic("no surface"))
          continue
        }

        next = exits[dealt.count(earlier => earlier == exits) % exits.size]
        dealt.push(exits)
      }

      if is_outside(next) { @spilled += 1 } else { @moving.push(next) }
    }
  }
}

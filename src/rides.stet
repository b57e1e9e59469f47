// The rides, from the gentlest to the wildest. `Course.new` explains the drawings, in which
// the stars give away a solution.
import ./course { Course }
import ./grid { Turn }
import ./puzzle { Puzzle }

pub data Ride { name: Text, advice: Text, puzzle: Puzzle }

// `turns` has an R for each clockwise turn, and an L for each counterclockwise one.
fn ride(name: Str, advice: Str, turns: Str, drawing: Str) -> Ride {
  track =
    turns.bytes.map(letter => if letter == 'R' { Turn.clockwise } else { Turn.counterclockwise })
  Ride { name, advice, puzzle: Puzzle.new(Course.new(drawing, track), course.dividers_in(drawing)) }
}

pub fn all() -> List<Ride> {
  [
    ride(
      "Put a Lid on It",
      "The cups turn over too. A square holds 4 units.",
      "RRRR",
      """
        +-+-+-+-+-+-+
        |           |
        + + + + + + +
        |           |
        + + + + + + +
        |         |b|
        + + + + + + +
        |         |b|
        + + + + + +*+
        |A A A|   |b|
        + + + + + + +
        |A A A|   |b|
        +-+-+-+-+-+-+
        """,
    ),
    ride(
      "Mind the Gap",
      "Ride it once, and see where it leaks. Then catch some.",
      "RRRR",
      """
        +-+-+ +-+-+-+
        |     *     |
        + + + + + + +
        |           |
        + + + + + + +
        |           |
        + + + + + + +
        |           |
        + + + + + + +
        |A A|~ ~ ~ ~|
        + + + + + + +
        |A A|~ ~ ~ ~|
        +-+-+-+-+-+-+
        """,
    ),
    ride(
      "Half and Half",
      "A ledge with two open ends sends half each way.",
      "RRRR",
      """
        +-+-+-+-+-+-+
        |           |
        + + + + + + +
        |           |
        +-+-+-+ + + +
        |           |
        + + + +*+ + +
        |           |
        + + + + + + +
        |a a|B B|C C|
        + + + + + + +
        |a a|b b|C C|
        +-+-+-+-+-+-+
        """,
    ),
    ride(
      "Fair Shares",
      "Steer it first, and then split it.",
      "LLLL",
      """
        +-+-+-+-+-+-+
        |           |
        + + + + + + +
        |           |
        + + + +*+-+-+
        |           |
        + + +*+ + + +
        |           |
        + + + + + + +
        |a a a|B B B|
        + + + + + + +
        |a a a|B B B|
        +-+-+-+-+-+-+
        """,
    ),
    ride(
      "Side Door",
      "Spilling is allowed. Only the cups count.",
      "LLLL",
      """
        +-+-+-+-+-+-+
        |       *   |
        + + +-+-+ + +
            |       |
        + + + + + + +
        |   |~ ~|   |
        +*+ +-+-+ + +
        |           |
        + + + + + + +
        |           |
        + + + + + + +
        |a a|b b|C C|
        +-+-+-+-+-+-+
        """,
    ),
    ride(
      "Table for Two",
      "There's only just enough, so don't lose a drop.",
      "RRRR",
      """
        +-+-+ +-+-+-+
        |     *     |
        + + + + + + +
        |     *     |
        + + + +*+ + +
        |           |
        + + + + + + +
        |           |
        + + + + + + +
        |A A|~ ~|B B|
        + + + + + + +
        |A A|~ ~|B B|
        +-+-+-+-+-+-+
        """,
    ),
    ride(
      "Cold Feet",
      "This one goes upside down, and then backs out.",
      "RRLL",
      """
        +-+-+-+-+-+-+
        |           |
        + + + + + + +
        | |~ ~|     |
        + +-+-+ + +*+
        |         *
        + + + +-+-+*+
        |           |
        + + + + + + +
        |A A|B B|C C|
        + + + + + + +
        |A A|b b|c c|
        +-+-+-+-+-+-+
        """,
    ),
    ride(
      "Boomerang",
      "It passes that gap twice, and needs every unit.",
      "RRRLLL",
      """
        +-+-+-+-+ +-+
        |     *     |
        +-+-+ + + + +
        |     |     |
        + + +*+*+-+-+
        |           |
        + +-+ + + + +
        |           |
        + + + + + + +
        |a a|B B|c c|
        + + + + + + +
        |a a|B B|c c|
        +-+-+-+-+-+-+
        """,
    ),
    ride(
      "Double Corkscrew",
      "Twice around. An odd unit always goes left.",
      "RRRRRRRR",
      """
        +-+-+-+-+-+-+
        |         * |
        + +-+-+-+-+ +
        | |       | |
        + + +-+-+ + +
        | |~ ~ ~|   |
        + +-+-+-+ + +
        |           |
        + + + +*+*+ +
        |A A|B B|C C|
        + + + + + + +
        |a a|b b|C C|
        +-+-+-+-+-+-+
        """,
    ),
  ]
}

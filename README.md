# Lemonade Through the Corkscrew

A puzzle for the terminal. A tank of lemonade is about to ride a roller coaster, cups and all. Place
a few dividers in it, step through the ride's quarter turns, and finish with exactly the ordered
amount in each cup. There are nine rides, and each can deal you new orders.

    stet build
    tmp/main

It needs a terminal of at least 80 by 24, and looks best with 256 colors.

## Playing

| Key | What it does |
|-|-|
| arrows, or `h` `j` `k` `l` | Move the cursor |
| `r` | Rotate the cursor |
| Space | Place a divider, or pick one up |
| `c` | Clear the dividers |
| Enter, or `.` | Take a turn |
| Backspace, or `,` | Rewind a turn |
| `0` to `9` | Go straight to that turn |
| `t` | Get a tip |
| `n`, `p` | Next or previous ride |
| `o`, `O` | Take a new order, or go back to the house order |
| `?`, `q` | Show the rules, or quit |

To win the first ride, press Right three times, Down, Space, and then Enter four times.

- A square holds 4 units. After each turn the lemonade falls, and levels out in the pockets that it
  finds, even under a wall and up the other side. What runs out of a gap in the outer wall is spilled.
- **Overflow is dealt to its ways down a unit at a time, from the left.** So the two ends of a ledge
  get half each, wherever the lemonade landed on it, and an odd unit goes left.
- The log beside the tank shows, for each turn, what was in each cup, what was in the rest of the
  tank, and what escaped. Rewind to a turn to see which gap it left by.

## What's proved

- At every turn, the units in the tank plus those spilled equal the starting amount.
- A unit only ever moves from a square to one that touches it, with no wall or divider between them.
- A deal gives out each unit once, its shares differ by one at most, and the odd units go to its first
  places. Finding an overflow's ways down, and listing them from the left, is only tested.
- Every order is what some layout of dividers serves, and those all stand where you may put one.
- The game counts as won exactly when it's at the last turn and your dividers serve the order. Counting
  what's in each cup is only tested.
- Every turn that you go back or forward to belongs to the dividers that are in the tank now.
- A divider can be placed exactly when its edge is free, it's inside the tank and you have one left.

## What's only tested

- That the lemonade always comes to rest, lies level, and neither hangs in the air nor overfills a
  square. This is tried on random tanks, which are also compared with a plain model of the rules.
- That each ride can be won from the keyboard, and that its house order takes all of its dividers.
- That a new order turns up when you ask for one.
- The picture, the animation, the log and the keys. test/run.stet wins a ride on the built program.

Indexes, arithmetic and the functions' requirements that aren't proved are checked at run time.

## The code

| In src/ | What it has |
|-|-|
| grid, deal, flow, tank | The geometry, the rule for splitting, where a unit goes, and the lemonade itself |
| course, puzzle, rides | A tank and its turns, its order, and the drawings of the nine rides |
| game, motion, app | The player's dividers and rewinding, a turn in progress, and the interface's state |
| bitmap, picture, panel, view, main | The screen and the keys |

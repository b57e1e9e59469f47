# Lemonade Through the Corkscrew

This is a puzzle for the terminal. A tank of lemonade is about to ride a roller coaster, cups and all. You
place a few dividers in it, step through the ride's quarter turns, and try to finish with exactly the ordered
amount in each cup. There are nine rides, and each can deal you new orders.

## Win your first ride

Build the game and start it, in a terminal of at least 80 by 24:

    stet build
    tmp/main

The first ride starts with 16 units in cup B, and its order is for 8 in each cup. In a fresh game:

1. Press Right three times and Down once. The cursor is now halfway down cup B.
2. Press Space to place your divider there.
3. Press Enter four times, and watch the tank go all the way around.

The game says "Order filled!", you earn the ride's star, and the log beside the tank ends like this:

      turn     A   B  rest spill
      0 ·      0  16     0
      1 ↻      0  12     4
      2 ↻      0   8     8
      3 ↻      2   8     6
    ▸ 4 ↻      8   8     0
      order    8   8

Each row shows what was in each cup after that turn, what was in the rest of the tank, and what escaped.

Press `n` for the next ride, `t` if you'd like a tip, or `q` to quit. **Your progress is saved as you play,**
and the game opens where you left it.

## Playing

| Key | What it does |
|-|-|
| arrows, or `h` `j` `k` `l` | Move the cursor |
| `r` | Rotate the cursor |
| Space | Place a divider, or pick one up |
| `c` | Clear the dividers |
| `u` | Undo this ride's latest Space, `c`, `o`, `O` or typed order, as far back as you like |
| Enter, or `.` | Take a turn |
| Backspace, or `,` | Rewind a turn |
| `0` to `9` | Go straight to that turn |
| `t` | Get a tip |
| `n`, `p` | Go to the next or previous ride |
| `o`, `O` | Take a new order, or go back to the house order |
| `e` | Type in an order |
| `?`, `q` | Show the rules, or quit |

A square holds 4 units. After each turn the lemonade falls, and levels out in the pockets that it finds, even
under a wall and up the other side. What runs out of a gap in the outer wall is spilled, and you can rewind to
see which gap it left by. You can change your dividers at any turn, which takes the ride back to the station.

**Overflow is dealt to its ways down a unit at a time, from the left.** So the two ends of a ledge get half
each, wherever the lemonade landed on it, and an odd unit goes left.

### More orders

The order that a ride starts with is its house order, and filling it earns the ride's star. Its other orders
are specials, and the panel counts those that you've filled. `o` deals one that you haven't, if there's any
besides the present order. One that you have filled has "done" beside it.

To try the same order as a friend, press `e`, type an amount for each cup, A first, with spaces between them,
and press Enter. Backspace rubs out, and Esc cancels. You can type the house order or any of the ride's
specials. An order that can't be filled, or doesn't need all of your dividers, is refused. A comma or Tab
counts as a space, and in a paste so does anything but a digit.

### Your progress

The game saves in `~/.local/share/lemonade/save`, undo steps and all. To start over, quit and delete that file.

| Option | What it does |
|-|-|
| `--save FILE` | Use this file instead, so that each player can have their own. Missing folders are made |
| `--no-save` | Play a fresh game, and read and write nothing |

## Limits, and what can go wrong

**The game looks best with 256 colors.** With none, as under NO_COLOR, walls are `█` and `▄`, dividers are `═`
and `║`, lemonade is `▒` and `░`, and the cursor is between `►` and `◄`.

**An overflow's shares are even only while its ways down stay the same.** When a side fills up, a new deal
begins, so the totals that leave a ledge's two ends can differ by more than one.

**The game won't start** if its file can't be read, is damaged, or is in use by another game, or if its folder
can't be made or is a link to a drive that's away. It says why, leaves the file as it is and exits with 1.

**If saving fails,** the panel shows "Not saved", and you can play on. It's tried again at each change and when
you quit. If that last try fails, the game says so and exits with 1. Whatever has taken the file's place is
left alone, and saving works again once that has gone, or the file is back as the game last read or wrote it.
The file is looked at just before it's replaced, so something that arrives in the instant between could be lost.

**Games tell that a save is in use** by an empty file beside it, whose name ends in `.lock`. It's harmless once
they've ended. A game that can't have that lock, as in a read-only folder, plays on without it. A second game
can then start, and whichever saves second shows "Not saved".

**A disk gets 10 seconds** for each step. If it doesn't answer by then, the game doesn't start, or the save
counts as failed. Quitting can then take about 20 seconds.

**A save can have up to 16,000,000 bytes,** which is about a million undo steps. A larger file is refused as
damaged. A park that outgrows the limit shows "Not saved", and keeps its last good save.

**Esc cancels the order line however soon the next key follows,** and that key then does its usual job. On the
line, Alt and a key do the same. There's one exception, because terminals begin their other keys and their
replies with Esc and `[`, `O`, `P`, `]` or `_`. If Esc, one of those and a third key all arrive within 50 ms,
they may be read as such a sequence, and the line then stays open.

## What's proved

`stet prove` proves everything in this section, for any walls, dividers and turns. The proofs are about what
the game's rules and actions do when they finish. They don't cover the screen, or any key off the order line.

A *stop* is the tank at rest, in the station or after a turn. A *layout* is a set of dividers, and it *serves*
the amounts that it leaves in the cups at the end.

**The lemonade**
- At every turn, the units in the tank plus those spilled equal the starting amount.
- A unit only ever moves from a square to one that touches it, with no wall or divider between them.
  So at each stop, it's on the same side of them as at the stop before, and as where it was poured.
- A spilled unit stays where it fell, and the leaks of the turns so far add up to the amount spilled.
- The ride starts upright, and each stop is the one before it, turned the course's way and settled.
- At a stop, no square holds more than 4 units, and lemonade has a wall, a divider or a full square under it.
- At a stop, each pool is level. No arm of it stands above a square of it that has room, and squares at
  one height differ by one unit at most, with the odd units on the left.
- The move that's chosen for a unit is straight down if it can fall. If not, it's dealt to one of the ways down
  that it can reach, which take turns from the left. If there are none, it's dealt to a square of its pocket.
- A deal gives out each unit once, its shares differ by one at most, and the odd units go to the left.
  Every turn starts its deals afresh.

**The game**
- Every order is what some layout serves. Placing that layout is never refused, and riding it wins.
- The game counts as won exactly when it's at the last turn and your dividers serve the order.
- A cup's amount is the units in its own squares. None is counted in two cups, or once it has spilled.
- Every turn that you go back or forward to belongs to the dividers that are in the tank now.
- A divider can be placed exactly when its edge is free, it's inside the tank and you have one left.
  Placing or removing one takes the ride back to the station.
- Each entry of the log has its own turn's direction and amounts. Its cups, its rest and the leaks so far
  add up to the starting amount.
- A star is earned only at a ride's last turn with its house order filled, and a special counts only at
  the last turn with that order filled. No action takes either away, not even an undo.
- Going straight to the last turn with the order filled always earns the star or counts the special.
- Every change to a ride's dividers or order, apart from an undo, leaves one step to undo, and nothing else
  does. Undoing it brings back the order, dividers, turn and log exactly as they were, and leaves the cursor
  and the other rides alone.
- A tip is to ride exactly when your dividers fill the order. Any other tip can be followed. So long as tips
  are given, following them from any layout wins within two tips for each divider.

**New orders**
- An order that's dealt is never the house order, and differs from the one that it replaces.
- A typed order that's taken has exactly the numbers on the line, cup for cup. It clears that ride's
  dividers, goes back to the station, and leaves the cursor and the other rides alone.
- While the order line is open, no paste, and no key that comes without Esc or Alt, changes any ride or the
  cursor, except an Enter that takes an order. Esc throws the line away.

**The save**
- A save has the ride that's showing and the cursor, and each ride's star, filled specials, order, dividers,
  turn shown, turns reached and undo steps. Its bytes read back as that save.
- A game that's rebuilt from a save has just those, so it neither gains nor loses a star or a special.
- In that game, even in its undo steps, no divider is on a wall or on another, there aren't more than its
  order comes with, and no turn is past the end.
- Opening a file only reads, makes folders and takes the lock. No save is written unless opening succeeded.
- No save of more than 16,000,000 bytes is written.

## What's checked as the game runs

The game checks these each time, and the proofs above rely on those checks.

- Whenever a puzzle is made, its layout is checked to use each edge once, and only where you may put a divider.
- Whenever a special is looked up, its layout is checked to serve that order.
- Whenever an order is dealt, it's checked to ask for some lemonade, to need at least one divider, and to come
  with as many as the house order does.
- Before a tip says to pick up a divider, it checks that one of yours isn't in the order's own layout.
- Indexes, arithmetic and the functions' other requirements are checked wherever they aren't proved.

## What's only tested

Nothing in this section is proved. `stet test --scripts` runs its tests.

**The lemonade**
- The lemonade always comes to rest, with no panic. test/every_layout.stet rides all 87,449 layouts that the
  nine rides allow, and checks that each turn's animation ends within three seconds, in the stop that's scored.
- The units make the moves that are chosen for them, lowest first. Random tanks end each turn as they do in a
  plain model of the rules.
- A ride's walls, cups and lemonade are read rightly from its drawing.
- The order in which you place the dividers makes no difference. Each order's own layout is tried in every
  sequence, since there might otherwise be no tip to give.

**The keys and the screen**
- Each key runs the right action, and none crashes or hangs the game. Random keys are played against a plain
  account of the rules, and test/run.stet wins a ride on the built program.
- The screen shows each action's result. That covers the picture, with color and without, the animation and
  the log's rows.
- Each ride can be won from the keyboard. Riding to the end with Enter earns the star or counts the special.
- A tip picks the right divider or edge when it has a choice, and shows it in words and with the cursor.
- Keys stay quick with as many undo steps as a save can hold. test/long_park.stet and test/full_park.stet time
  them on the built program.

**New orders**
- Every order, including the house order, takes all of its ride's dividers. New ones come from
  src/specials.txt, and test/specials.stet rides every layout to check that it lists exactly those orders.
- `o` always finds an order, and deals the unfilled specials first. Each ride shows the right total.
- Every special can be typed, and comes with all of the ride's dividers. An order that can't be filled, or
  needs fewer dividers, is refused with a message.
- Keys and pastes put the right text on the line, and a paste keeps its numbers apart, whatever is between them.
- On the line, a key that arrives with Esc or Alt does just what it would after Esc and a pause.

**The save**
- Your latest play reaches the file, and the next game reads that file and accepts it. On random keys, a park
  then plays on as if you'd never left, tips included.
- A damaged file is refused with no crash, including one with an order that the ride doesn't have, or with undo
  steps that no keys could have left.
- A file over the size limit is refused, and a save within it is written and opens.
- The file is written where and when it should be, the lock keeps a second game out, and a kill, a signal or a
  failing disk leaves a whole save. Those tests run on a simulated machine, and test/long_park.stet also starts
  a second game and kills the first on a real one.
- Whatever takes the file's place is left alone, and saving works again after it has gone or a drive has come
  back. src/save_file.tests draws those mishaps at random.
- No file, and no disk that has stopped answering, crashes or hangs the game. test/odd_files.stet,
  test/full_park.stet and test/forged.stet give the built program a pipe, 64 GB and saves at the size limit.

## The code

NOTES.md has the rules that must always hold. If you change a ride, test/specials.stet says how to write the
list of orders again.

| In src/ | What it has |
|-|-|
| grid, deal, flow, tank | The geometry, the rule for splitting, where a unit goes, and the lemonade itself |
| proofs/ | The lemmas, for flow, on why the lemonade lies level |
| course, puzzle, rides | A tank and its turns, its order, and the drawings of the nine rides |
| specials | The list of orders, and how one is looked up or dealt |
| game, motion | The player's dividers, rewinding and tips, and a turn in progress |
| attempt, stack | One ride's game, star, specials and undo steps, and the stack that keeps those steps |
| app, order_line | The park and the player's actions, and the line that an order is typed into |
| save, restore | What's kept and its bytes, and the checks that turn a save back into a park |
| save_file, autosave | The file and its lock, and the task that saves during play |
| keyboard | What each key does |
| bitmap, picture, panel, view, main | The screen, and the program that runs it |

A module's own tests are beside it, in a .tests file of the same name. Those that span several modules are in
src/tests/, by subject, and the scripts in test/ check the built program and every layout.

| In src/tests/ | What it has |
|-|-|
| player | Helpers that play the game with no terminal or disk |
| tips, undo, dealt_orders, typed_orders, pastes | Tests of each of those, played by its keys |
| account, random_play | A plain account of the rules, and the tests on random keys |
| machine | Helpers that run the whole program on a simulated machine |
| options, control_keys, restarts, refused_files, failing_saves | Tests of the whole program |

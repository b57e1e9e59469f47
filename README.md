# Lemonade Through the Corkscrew

A puzzle for the terminal. A tank of lemonade is about to ride a roller coaster, cups and all. Place
a few dividers in it, step through the ride's quarter turns, and finish with exactly the ordered
amount in each cup. There are nine rides, and each can deal you new orders.

    stet build
    tmp/main

It needs a terminal of at least 80 by 24, and looks best with 256 colors. With none, as under
NO_COLOR, walls are `█` and `▄`, dividers are `═` and `║`, lemonade is `▒` and `░`, and the cursor is
between `►` and `◄`.

## Playing

| Key | What it does |
|-|-|
| arrows, or `h` `j` `k` `l` | Move the cursor |
| `r` | Rotate the cursor |
| Space | Place a divider, or pick one up |
| `c` | Clear the dividers |
| `u` | Undo this ride's latest Space, `c`, `o`, `O` or typed order, as far back as you like |
| Enter, or `.` | Take a turn |
| Backspace, or `,` | Rewind a turn |
| `0` to `9` | Go straight to that turn |
| `t` | Get a tip |
| `n`, `p` | Next or previous ride |
| `o`, `O` | Take a new order, or go back to the house order |
| `e` | Type in an order |
| `?`, `q` | Show the rules, or quit |

To win the first ride, press Right three times, Down, Space, and then Enter four times.

- A square holds 4 units. After each turn the lemonade falls, and levels out in the pockets that it
  finds, even under a wall and up the other side. What runs out of a gap in the outer wall is spilled.
- **Overflow is dealt to its ways down a unit at a time, from the left.** So the two ends of a ledge
  get half each, wherever the lemonade landed on it, and an odd unit goes left.
- The log beside the tank shows, for each turn, what was in each cup, what was in the rest of the
  tank, and what escaped. Rewind to a turn to see which gap it left by.

A ride's house order earns its star. Its other orders are specials, and the panel counts those that
you've filled. `o` deals one that you haven't, if there's any besides the present order. One that you
have filled has "done" beside it.

To try the same order as a friend, press `e`, type an amount for each cup, A first, with spaces between them,
and press Enter. Backspace rubs out, and Esc cancels. You can type the house order or any of the ride's
specials. An order that can't be filled, or doesn't need all of your dividers, is refused. A comma or Tab
counts as a space, and in a paste so does anything but a digit.

Esc cancels however soon the next key follows, and that key then does its usual job. On the line, Alt and a
key do the same. There's one limit: terminals begin their other keys and their replies with Esc and `[`, `O`,
`P`, `]` or `_`. If Esc, one of those and a third key all arrive within 50 ms, they may be read as such a
sequence, and the line then stays open.

## Your progress

The game saves by itself in `~/.local/share/lemonade/save`, and opens where you left it, undo steps and
all. **To start over,** quit and delete that file.

| Option | What it does |
|-|-|
| `--save FILE` | Use this file instead, so that each player can have their own. Missing folders are made |
| `--no-save` | Play a fresh game, and read and write nothing |

The game won't start if the file can't be read, is damaged, or is in use by another game, or if its folder
can't be made or is a link to a drive that's away. It says why, leaves the file as it is and exits with 1.

An empty file beside the save, whose name ends in `.lock`, is how games tell that it's in use. It's harmless
once they've ended. A game that can't have that lock, as in a read-only folder, plays on without it. A second
game can then start, and whichever saves second shows "Not saved".

If saving fails, the panel shows "Not saved", and you can play on. It's tried again at each change and when
you quit. If that last try fails, the game says so and exits with 1. Whatever has taken the file's place is
left alone, and saving works again once that has gone, or the file is back as the game left it.

If the disk doesn't answer for 10 seconds, the game doesn't start, or the save counts as failed. Quitting can
then take about 20 seconds.

A save can have up to 16,000,000 bytes, which is about a million undo steps. A larger file is refused as
damaged. A park that outgrows the limit shows "Not saved", and keeps its last good save.

## What's proved

These hold for any walls, dividers and turns. They're about the game's rules and actions. Except where a
rule says otherwise, it's only tested that each key runs the right action, that the screen shows its result,
and that the game doesn't crash or hang.

A *stop* is the tank at rest, in the station or after a turn. A *layout* is a set of dividers, and it
*serves* the amounts that it leaves in the cups at the end.

**The lemonade**
- At every turn, the units in the tank plus those spilled equal the starting amount.
- A unit only ever moves from a square to one that touches it, with no wall or divider between them.
  So at each stop, it's on the same side of them as at the stop before, and as where it was poured.
- A spilled unit stays where it fell, and the leaks of the turns so far add up to the amount spilled.
- The ride starts upright, and each stop is the one before it, turned the course's way and settled.
- At a stop, no square holds more than 4 units, and lemonade has a wall, a divider or a full square under it.
- At a stop, each pool is level. No arm of it stands above a square of it that has room, and squares at
  one height differ by one unit at most, with the odd units on the left.

**Overflow**
- A unit is sent straight down if it can fall. If not, it's dealt to one of the ways down that it can
  reach, which take turns from the left. If there are none, it's dealt to a square of its pocket. That the
  units then go where they're sent, lowest first, is only tested.
- A deal gives out each unit once, its shares differ by one at most, and the odd units go to the left.
  Every turn starts its deals afresh.
- Those shares are even only while the ways down stay the same. When a side fills up, a new deal begins,
  so the totals that leave a ledge's two ends can differ by more than one.

**The game**
- Every order is what some layout serves. Placing that layout is never refused, and riding it wins.
- An order that `o` deals is never the house order. It differs from the last, asks for some lemonade, and
  needs at least one divider. This is checked each time one is dealt. That it needs all of your dividers
  is only tested.
- A typed order that's taken has exactly the numbers on the line, cup for cup. It clears that ride's
  dividers, goes back to the station, and leaves the cursor and the other rides alone. Which orders are
  taken, how many dividers they come with, and how keys become the line's text, are only tested.
- While the order line is open, no key or paste changes any ride or the cursor, except an Enter that takes
  an order, and Esc throws the line away. This is proved of the keys themselves. A key that arrives with Esc
  or Alt is left out: it's only tested that it does just what it would after Esc and a pause.
- The game counts as won exactly when it's at the last turn and your dividers serve the order.
- A cup's amount is the units in its own squares. None is counted in two cups, or once it has spilled.
- Every turn that you go back or forward to belongs to the dividers that are in the tank now.
- A divider can be placed exactly when its edge is free, it's inside the tank and you have one left.
  Placing or removing one takes the ride back to the station.
- Each entry of the log has its own turn's direction and amounts. Its cups, its rest and the leaks so far
  add up to the starting amount. Printing it as a row is only tested.
- A star is earned only at a ride's last turn with its house order filled, and a special counts only at
  the last turn with that order filled. No action takes either away, not even an undo.
- Going straight to the last turn with the order filled always earns the star or counts the special. That
  riding there with Enter does too is only tested.
- Every change to a ride's dividers or order, apart from an undo, leaves one step to undo, and nothing else
  does. Undoing it brings back the order, dividers, turn and log exactly as they were, and leaves the cursor
  and the other rides alone.
- A tip is to ride exactly when your dividers fill the order. Any other tip can be followed, and from any
  layout, following them wins within two tips for each divider. This rests on a check at run time, below.

**The save**
- A save has the ride that's showing and the cursor, and each ride's star, filled specials, order, dividers,
  turn shown, turns reached and undo steps. Its bytes read back as that save.
- A game that's rebuilt from a save has just those, so it neither gains nor loses a star or a special.
- In that game, even in its undo steps, no divider is on a wall or on another, there aren't more than its
  order comes with, and no turn is past the end.
- Opening a file only reads, makes folders and takes the lock. No save is written unless opening succeeded.
- No save of more than 16,000,000 bytes is written. That a larger file is refused, and that a save within the
  limit is written and opens, is only tested.
- The rest of a restart is only tested: that your latest play reaches the file, and that the next game reads
  that file and accepts it.

## What's only tested

- That the lemonade comes to rest at all, and with no panic. test/every_layout.stet rides all 87,449
  layouts that the nine rides allow, and checks that each turn's animation ends, within three seconds,
  in the stop that's scored.
- That random tanks end each turn as they do in a plain model of the rules.
- That a ride's walls, cups and lemonade are read rightly from its drawing.
- That the order in which you place the dividers makes no difference.
- That each ride can be won from the keyboard, and that its house order takes all of its dividers.
- That a new order always turns up, and can't be filled with a divider to spare. They come from
  src/specials.txt, and test/specials.stet rides every layout to check that it lists exactly the orders
  that take all of a ride's dividers. If you change a ride, that script says how to write the list again.
- That every special can be typed, and that an order which can't be filled, or needs fewer dividers, is
  refused with a message. Typed orders are looked up in that same list.
- That a paste keeps its numbers apart, whatever is between them.
- That `o` deals the unfilled specials first, and each ride's total.
- That a park plays on after a restart as if you'd never left, tips included, on random keys.
- That a damaged file is refused with no crash, including an order that the ride doesn't have, and undo steps
  that no keys could have left.
- When and where the file is written, the lock, and what a kill, a signal or a failing disk leaves. These run
  on a simulated machine. test/long_park.stet also times the built program's keys with 10,000 undo steps,
  starts a second game, and kills the first.
- That whatever takes the file's place is left alone, and that saving works again after it has gone or a drive
  has come back. src/save_file.tests draws those at random. The file is looked at just before it's replaced, so
  only something that arrives in the instant between could be lost.
- That no file, or disk that has stopped answering, crashes or hangs the game. test/odd_files.stet,
  test/full_park.stet and test/forged.stet give the built program a pipe, 64 GB and saves at the size limit.
- That keys stay quick with as many undo steps as a save can hold. test/full_park.stet times them.
- Which divider or edge a tip picks when it has a choice, and its words and cursor on the screen.
- The picture, with color and without, the animation and the log's rows.
- The keys, which are played at random against a plain account of the game. test/run.stet wins a ride on
  the built program.

## What's checked at run time

- That an order's layout uses each edge once, and only where you may put a divider. This is checked
  whenever a puzzle is made, and the proof that every order can be won starts from there.
- That an order's own layout fills it however its dividers were placed. A tip to pick one up checks this,
  and the tests try each order's layout in every sequence.
- Indexes, arithmetic and the functions' other requirements, where they aren't proved.

## The code

| In src/ | What it has |
|-|-|
| grid, deal, flow, tank | The geometry, the rule for splitting, where a unit goes, and the lemonade itself |
| course, puzzle, rides | A tank and its turns, its order, and the drawings of the nine rides |
| specials | The layouts that new orders come from |
| order_line | The line that an order is typed into |
| stack | A stack that's cheap to copy, for the undo steps |
| game, motion, app | The player's dividers, rewinding and tips, a turn in progress, and the interface's state with its undo |
| save, save_file, autosave | What's kept and its bytes, the file and its lock, and the task that saves during play |
| bitmap, picture, panel, view, main | The screen and the keys |
| proofs/ | The lemmas, for flow, on why the lemonade lies level |

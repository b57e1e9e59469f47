# Notes

## Rules that must always hold
1. No lemonade appears or vanishes, and what has spilled stays spilled. What's in the tank plus what has
   spilled is what I started with, and so is each row of the log with the spills above it.
2. Lemonade never passes through a divider or a wall.
3. Overflow always splits the same way: evenly, with the odd unit going left.
4. After a turn, the lemonade lies level in pockets. None hangs in the air, and no square is overfull.
5. Every order can be filled with the dividers that I'm given. A new order, dealt or typed, can't be filled
   with fewer, so 16 0 is refused on ride 1. `o` never deals the house order.
6. I win exactly when the ride is over and every cup holds what was ordered.
7. Rewinding shows a turn just as it was, with the dividers that are in the tank now.
8. A star or a filled special is only ever earned by filling that order. It's never taken away, and once
   saved is never lost, whether I undo, quit, get killed or start a second game.
9. Undoing a step puts the ride back exactly as it was, but for its star and filled specials.
10. If I keep doing what the tips say, from any layout, I win.
11. With no color, at every stop, I can tell an open edge, a wall and a divider apart, find the cursor on
    any of them, and see lemonade wherever there is some.
12. Typing changes nothing in my park until an order is taken, and a canceled line is never taken. An order
    that's taken is exactly the one that I typed, cup for cup, and no two numbers in a paste are joined. It
    then plays as any other order does, with tips, undo, stars, filled specials and saving.
13. My play is either saved or I'm told that it isn't. After quitting and starting again, my park is as I
    left it, and every rule holds as if I'd played straight on. If the game is killed at any moment, the save
    stays whole, and lacks at most the last second of play. Ctrl-Z needn't save first, and time spent
    suspended doesn't count.
14. The game never changes a file that it refuses, never writes over something that it didn't read or write,
    and never writes a save that it would refuse. No file, and nothing that happens to the save's file or
    folder, makes it crash or hang.

## Other rules

### The tank
- A divider is one square long and takes up no room. It may stand in the lemonade or in a cup, but it can't
  plug a gap in the outer wall.
- Only the cups count. Spilling, leaving lemonade elsewhere and having dividers to spare are all allowed.
- A side is dealt its share of an overflow until it has filled to its brim, even if enough to fill it is
  already on its way. The deal then starts again from the left, so an overflow may split 5 and 7.
- A pocket's surface is drawn flat, all the way across, even if it has odd units.
- The log shows only the turns that have been reached with the present dividers.

### The keys
- Every ride is open from the start.
- A key that's pressed during a turn's animation finishes that turn first, and then acts.
- While the rules are showing, a key only closes them, even q. While the terminal is too small, q quits
  and the game's other keys do nothing, even if the order line is open.
- Off the order line, a key does nothing if it comes with Alt, or within 50 ms of Esc.
- A step is a Space, `c`, `o`, `O` or typed order that changed the dividers or the order. So `c` with no
  dividers is no step, though it takes the ride back to the station. Each ride keeps its own steps, and
  there's no redo. With no step left, `u` says "Nothing to undo."
- A tip is the first of these that applies. If my dividers fill the order, by whatever layout, it says to
  ride. If I have none left, it points at the earliest placed of mine that isn't in the order's own
  layout. Otherwise it points at the first edge of that layout that has no divider.

### Orders
- Changing the order clears the dividers. `o` always finds a new one, with no wait.
- A special counts as filled once, whether or not I took tips.
- The order line holds up to 20 digits and spaces, and extra spaces and leading zeros don't matter. A pasted
  digit goes on from a digit that's already on the line, so 1 and then a pasted 2 make 12. If a paste is too
  long, each run of spaces takes one place, and what still doesn't fit is left out. Ctrl-C, Ctrl-Z and Ctrl-L
  work as ever, even just after Esc, and keys that have no job on the line do nothing, even q.
- Enter always closes the line. Typing the house order is the same as `O`, and a special is taken whether or
  not I've filled it. A blank line or the present order changes nothing, and shows no message. Anything else
  changes nothing and says why: "This ride has 2 cups." for the wrong number of amounts, and otherwise "That
  order can't be filled on this ride, or doesn't need all of its dividers."

### Saving
- The save doesn't have the last key's message, a half-typed order, or whether the rules were showing. A turn
  that's being animated is saved as finished, with whatever it earns.
- A save is damaged if it's empty, cut short, altered or not a save, or if it holds what the rules forbid,
  even in an undo step. That includes steps that no keys could have left. Its stars and filled specials are
  taken at its word, since undo can remove every trace of how they were earned.
- When the game won't start, it says why in one line that names the file. A file that's too large is refused
  at once, and where a folder's link leads nowhere, no file or folder is made. But a folder that's there and
  empty, even a drive's mount point, opens a fresh park.
- If the file is removed during play, the next save writes it again. Anything else in its place makes saving
  fail: other contents, a file that's too large, or something that isn't a file. That includes a link that
  leads nowhere, unless it's the one that the game was started through. "Not saved" shows until a save works.

### Exit codes
- Quitting with q exits with 0, Ctrl-C with 130, and a usage error with 2. Having no terminal exits with 1,
  and so does having no HOME and neither option. After a signal such as SIGTERM, the game saves, says so if
  it can't, and ends by that signal.

# Notes

## Open questions
- Should a paste that starts with a digit be kept apart from a digit that's already on the line? Today it
  goes on from it, as typing would, so 1 and then a pasted 2 make 12. Rule 19 is taken to be about the
  numbers in one paste.
- How long should the game wait for a disk that has stopped answering? It must never hang, and no time is
  given, so today it's 10 seconds for each step. A disk that's slower than that can't be saved to.

## Rules that must always hold
1. No lemonade appears or vanishes: what's in the tank plus what has spilled is what I started with.
2. Lemonade never passes through a divider or a wall.
3. Overflow always splits the same way: evenly, with the odd unit going left.
4. After a turn, the lemonade lies level in pockets. None hangs in the air, and no square is overfull.
5. Every order can be filled with the dividers that I'm given.
6. I win exactly when the ride is over and every cup holds what was ordered.
7. Rewinding shows a turn just as it was, with the dividers that are in the tank now.
8. What has spilled stays spilled, and each row of the log, with the spills above it, adds up to what I
   started with.
9. A star or a filled special is only ever earned by filling that order. It's never taken away, and once
   saved is never lost, whether I undo, quit, get killed or start a second game.
10. Undoing a step puts the ride back exactly as it was, but for its star and filled specials.
11. A new order, dealt or typed, can be filled with my dividers, and can't be filled with fewer, so 16 0 is
    refused on ride 1. `o` never deals the house order.
12. If I keep doing what the tips say, from any layout, I win.
13. With no color, at every stop, I can tell an open edge, a wall and a divider apart, find the cursor on
    any of them, and see lemonade wherever there is some.
14. Quitting and starting again changes nothing: my park is as I left it, and every rule holds as if I'd
    played straight on.
15. If the game is killed at any moment, the save stays whole, and lacks at most the last second of play.
    Ctrl-Z needn't save first, and time spent suspended doesn't count.
16. A file that's refused is never changed, and no file crashes the game.
17. A typed order that's taken is exactly the one that I typed, cup for cup. It plays as any other order
    does, with tips, undo, stars, filled specials and saving.
18. Until an order is taken, typing changes nothing in my park.
19. A paste never joins two numbers into one, and a canceled line is never taken.
20. Whatever happens to my save's file or folder, the game never crashes or hangs, and my play is either saved
    or I'm told that it isn't.
21. The game never writes over something that it didn't read or write, and never writes a save that it would
    refuse.

## Other rules
- Dividers can be changed at any turn, and that takes the ride back to the station.
- A divider is one square long and takes up no room. It may stand in the lemonade or in a cup.
- A divider can't plug a gap in the outer wall.
- Only the cups count. Spilling, leaving lemonade elsewhere and having dividers to spare are all allowed.
- A side that has filled to its brim is no longer a way down, and the deal starts again from the left.
  Until then it's dealt its share, even if enough to fill it is already on its way. So an overflow may
  split 5 and 7.
- A pocket's odd units rest in its leftmost squares, though its surface is drawn flat, all the way across.
- The log shows only the turns that have been reached with the present dividers.
- A key that's pressed during a turn's animation finishes that turn first, and then acts.
- While the rules are showing, a key only closes them, even q. While the terminal is too small, q quits
  and the game's other keys do nothing, even if the order line is open.
- Only a ride's house order earns its star. Changing the order clears the dividers.
- A dealt order differs from the one that it replaces, and asks for some lemonade. `o` always finds one,
  with no wait. It's one that I haven't filled, if there's any besides the present order.
- `e` opens the order line, which holds up to 20 digits and spaces, typed or pasted. Extra spaces and
  leading zeros don't matter. Backspace rubs out the last character, and Enter takes the order. Esc, or
  Enter on a blank line, closes it with no message. Ctrl-C, Ctrl-Z and Ctrl-L work as ever, and other keys
  do nothing, even q.
- On the line, a typed comma or Tab counts as a space, and so does anything but a digit in a paste. If a paste
  is too long for the line, each run of spaces takes one place, and what still doesn't fit is left out.
- A terminal sends Alt and a key just as it does Esc and then that key, so the two within 50 ms count as
  Alt, and do nothing. But on the order line, either one cancels the line, and the key then does its usual
  job, even Ctrl-C, Ctrl-Z or Ctrl-L. README.md gives the exception, where the two spell another key.
- A typed order is taken if it's the house order, which is the same as `O`, or one of the ride's specials,
  filled or not. Typing the present order changes nothing, and shows no message.
- Anything else closes the line, changes nothing and says why: "This ride has 2 cups." for the wrong number
  of amounts, and otherwise "That order can't be filled on this ride, or doesn't need all of its dividers."
- A special order counts as filled, once, when I reach the last turn with it filled, tips or not. The
  panel always shows the ride's count, and "done" beside a special order that I've filled.
- A step is a Space, `c`, `o`, `O` or typed order that changed the dividers or the order. So `c` with no
  dividers is no step, though it takes the ride back to the station.
- `u` brings back the order, the dividers, the turn shown and the log from just before this ride's latest
  step, and leaves the cursor where it is. Each ride keeps all of its own steps. There's no redo. With no
  step left, it says "Nothing to undo."
- A tip is the first of these that applies. If my dividers fill the order, by whatever layout, it says to
  ride. If I have none left, it points at the earliest placed of mine that isn't in the order's own
  layout. Otherwise it points at the first edge of that layout that has no divider.
- Every ride is open from the start.
- The save has the ride and the cursor, and each ride's order, dividers, turn shown, log, star, filled
  specials and undo steps. It doesn't have the last key's message, a half-typed order, or whether the rules
  were showing.
- A turn that's being animated is saved as finished, with whatever it earns.
- Saving never makes a key lag, even with as many undo steps as a save can hold.
- The game doesn't start if its file can't be read, its folder can't be made, it's damaged or it's in use.
  It says why in one line that names the file. Nor does it start with no HOME and neither option.
- A folder can't be made where a link leads nowhere, as to a drive that's unplugged. The game then makes no
  file or folder. But a folder that's there and empty, even a drive's mount point, opens a fresh park.
- A save is damaged if it's empty, cut short, altered or not a save, or if it holds what the rules forbid,
  even in an undo step. That includes steps that no keys could have left. Its stars and filled specials are
  taken at its word, since undo can remove every trace of how they were earned.
- A file of more than 16,000,000 bytes is damaged too, and is refused at once. During play it's left alone,
  and saving fails. A park that's too large for that limit isn't saved either, and keeps its last good save.
- If saving fails, I can play on, even in a folder that was read-only from the start. "Not saved" shows
  until a save works, which is tried again at each change and on quitting.
- If something else puts other contents in the file while I play, they're left alone, and saving fails. If
  it removes the file, the next save writes it again. Once the file is back as this game last read or wrote
  it, as when its drive is plugged in again, the next save works.
- Whatever takes the file's place that isn't a file is left alone too, and saving fails. That includes a
  link that leads nowhere, unless it's the one that the game was started through.
- Quitting with q exits with 0, Ctrl-C with 130, and a usage error with 2. A refused file or having no
  terminal exits with 1, and so do q and Ctrl-C if the last save fails. After a signal such as SIGTERM,
  the game saves, says so if it can't, and ends by that signal.

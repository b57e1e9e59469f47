# Notes

## Open questions
SPEC.md is a short brief, so these were decided here. Each is the owner's to overrule.

- **Which rule splits overflow?** It's dealt out a unit at a time to the ways down, from the left of
  the screen. So two ends get half each, and an odd unit goes left.
- **Does a side stop being a way down when it's full, or when enough is on its way to fill it?** When
  it's full. So 16 units that land together on a ledge, with a 4-unit pocket at its right end, are dealt
  8 and 8, and the pocket's extra 4 are dealt again: 10 end on the left, 4 in the pocket and 2 beyond it.
  Following each unit to its end before dealing the next would give 8, 4 and 4. To see it, press
  `nnnnnlll`, Space, `k`, Space, `hjjr`, Space and `1`. The two differ on about a dozen of the 87,449
  layouts, and on no ride's own.
- **Do the cups ride too?** Yes. They're fixed inside the tank, and empty out as it turns over.
- **How does lemonade escape?** Through gaps in the tank's outer wall, which a divider can't plug.
- **Is progress saved?** No, since the brief doesn't ask for it. Every ride is open from the start.
- **Should `o`, `O`, `c` and `q` ask first?** They don't, and can't be undone. `O` discards a special
  order for good, and is easily taken for the `0` of "Press 0 to go back".
- **May a new order be the house order, or need fewer dividers than you get?** Yes, both. On the first
  three rides, about three new orders in ten are the house order. On the last five, half or more can be
  filled with a divider to spare.
- **Does it have to be playable with no color?** Only roughly. Under NO_COLOR a flat divider looks like a
  wall, the cursor can't be seen on either, and the thinnest layer on a floor shows only as its number.

## Rules that must always hold
1. No lemonade appears or vanishes: what's in the tank plus what has spilled is what I started with.
2. Lemonade never passes through a divider or a wall.
3. Overflow always splits the same way: evenly, with the odd unit going left.
4. After a turn, the lemonade lies level in pockets. None hangs in the air, and no square is overfull.
5. Every order can be filled with the dividers that I'm given.
6. I win exactly when the ride is over and every cup holds what was ordered.
7. Rewinding shows a turn just as it was, with the dividers that are in the tank now.
8. What has spilled stays spilled, and each row of the log, with the spills above it, adds up to what I
   started with.
9. A star that I've earned is never taken away while the game is running.

## Other rules
- Dividers can be changed at any turn, and that takes the ride back to the station.
- A divider is one square long and takes up no room. It may stand in the lemonade or in a cup.
- Only the cups count. Spilling, leaving lemonade elsewhere and having dividers to spare are all allowed.
- A side that has filled to its brim is no longer a way down, and the deal starts again from the left.
- A pocket's odd units rest in its leftmost squares, though its surface is drawn flat, all the way across.
- The log shows only the turns that have been reached with the present dividers.
- A key that's pressed during a turn's animation finishes that turn first, and then acts.
- While the rules are showing, a key only closes them, even q. While the terminal is too small, q quits
  and the game's other keys do nothing.
- Only a ride's house order earns its star. Changing the order clears the dividers.
- A new order that happens to ask for the same amounts as the house order counts as the house order.
- A new order differs from the last, asks for some lemonade, and can't be filled with no dividers. It
  may not need all of them.
- A tip points at the layout that the order came from, even if the player is close to another.
- Quitting with q exits with 0, Ctrl-C with 130, and having no terminal with 1.

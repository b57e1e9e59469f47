# Notes

## Open questions
SPEC.md is a short brief, so these were decided here. Each is the owner's to overrule.

- **Which rule splits overflow?** It's dealt out a unit at a time to the ways down, from the left of
  the screen. So two ends get half each, and an odd unit goes left.
- **Do the cups ride too?** Yes. They're fixed inside the tank, and empty out as it turns over.
- **How does lemonade escape?** Through gaps in the tank's outer wall, which a divider can't plug.
- **Is progress saved?** No, since the brief doesn't ask for it. Every ride is open from the start.

## Rules that must always hold
1. No lemonade appears or vanishes: what's in the tank plus what has spilled is what I started with.
2. Lemonade never passes through a divider or a wall.
3. Overflow always splits the same way: evenly, with the odd unit going left.
4. After a turn, the lemonade lies level in pockets. None hangs in the air, and no square is overfull.
5. Every order can be filled with the dividers that I'm given.
6. I win exactly when the ride is over and every cup holds what was ordered.
7. Rewinding shows a turn just as it was, with the dividers that are in the tank now.

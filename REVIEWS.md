# Reviews

## 2027-01-07, at b0eb0e8

This looked where the review below didn't. The code is the same, so that review's findings still stand. I
found one small bug, which takes a forged file, and none in the lemonade, the orders or the picture.

### Bugs

**1. A damaged save that's larger than memory crashes the game, if its header gives its size.** A player
won't meet this by accident.

    python3 -c 'open("big", "wb").write(b"Lemonade Through the Corkscrew save\n" + (64 << 30).to_bytes(8, "big"))'
    truncate -s 64G big            # this takes no room on the disk
    tmp/main --save big

- Right answer: one line that names the file and says that it's damaged, and exit 1. Rule 16 of NOTES.md
  says that no file crashes the game.
- What it did: it printed "The program ran out of memory." and a stack trace, and exited with 102. At 1 GB
  it refuses rightly, after using 1 GB of memory.

### For the owner to decide

- **An overflow can split 5 to the left and 7 to the right, with room to spare on both sides.** Press
  `nnnnnlll`, Space, `j`, Space, `j`, Space and Enter. Ride 6's 16 units fall into a one-square pocket, and
  the floor ends up holding 1, 4, 4 and 7. The rules page leads a player to expect 2, 4, 4 and 6. NOTES.md
  and README.md allow it, since the pocket on the left fills and a new deal begins. It happens on 11 turns
  out of 444,700, and never changes what's in the cups at the end.
- **After a save has worked, the game can still say that it was denied.** Make the save's folder read-only,
  start, and earn a star. Make it writable, and press `n`, so that "Not saved" goes. `q` exits with 0 and
  the star is saved, but the last thing printed is "A save was denied, because the file's folder isn't
  writable…". That line comes from Stet's library.
- **Ctrl-Z doesn't save first.** Press `lllj`, Space, `4` and Ctrl-Z, all within 200 ms. The star stays
  unsaved for as long as the game is suspended, and `kill -9` then loses it. `fg`, a plain `kill` and
  leaving the shell all keep it. Rule 15 allows the loss if "the last second" means the last second of play.
- **A read-only `.lock` file is one more way to have no lock,** as in the review below. Two games started,
  and the one that saved second showed "Not saved" and lost its new star.

### What I tried

- The lemonade: I wrote a second model, which takes each unit all the way to rest before the next, and
  compared it with the game's own code on every turn of all 87,449 layouts, with the units in eight
  sequences. Only those 11 turns differ. It gives the same cups at the end of every layout, and the same
  198 orders. The lemonade never ends a turn higher than it began. I had read the code first, so the model
  isn't wholly independent.
- The picture: I read back 19,680 of the built program's screens, half in color and half without, and
  checked each wall, divider, pool, leak, cup letter and log row against where the units were.
- Play: all nine stars and a special by riding with Enter, 900 keys at once, eight values of TERM, sizes
  from 1 by 1 to 2000 by 1000, job control, signals while the terminal's output is stopped, redirected
  input and output, and 13 odd command lines.
- The file: read-only and unreadable saves, folders and locks, with root's override of permissions dropped.
  Also hard links, a link that's repointed in play, a backup swapped in and out, and a save from the build
  before typed orders. Of 20,000 altered saves with the right checksum, 221 opened and played, and the rest
  were refused and left as they were.
- Not tried: a second user, or a real terminal's fonts and colors. I didn't check README.md's "What's
  proved" again, as the issue said to skip that.

## 2027-01-07, at d993e9e

I found two small bugs, both in the handling of the save's path. Neither loses anything that was already
saved. I found none in the lemonade, the rides, undo, tips or typed orders.

### Bugs

**1. If the save's folder is a broken link, the game starts a blank park that it can't save.** This is what
a player sees who keeps that folder on a drive that's unplugged.

    mkdir drive; ln -s drive link
    tmp/main --save link/save      # press lllj, Space, 4 and q, which earns ride 1's star
    mv drive away
    tmp/main --save link/save      # press n, t, Space and 4, which earns ride 2's

- Right answer: the second game doesn't start, says why and exits with 1. README.md and NOTES.md both say so
  of a folder that can't be made.
- What it did: it opened a fresh park, with no star and no message. "Not saved" showed only after a key.
  Moving the folder back before `q` didn't help: it exited with 1, saying "it has changed since it was
  read", and ride 2's star was lost. The earlier save was intact.
- It also starts if `~/.local/share/lemonade` is a broken link. It rightly refuses if the broken link is
  `~/.local`, or if the save itself is a link into a missing folder.

**2. If a named pipe takes the save's place during play, saving stops with no warning, and quitting hangs.**
A player is unlikely to meet this.

- Input: start with `--save f`, and press `lllj`, Space and `4`. In another terminal, run `rm f; mkfifo f`.
  Press `n`, `t`, Space and `4`, wait ten seconds, and press `q`.
- Right answer: "Not saved" shows, and `q` says so and exits with 1, as NOTES.md has it for a save that
  fails. That's what happens if a folder takes the save's place, and a pipe is refused at the start.
- What it did: "Not saved" never showed. 30 seconds after `q` it was still running, and Ctrl-C did nothing.
  SIGTERM ended it, without saying that ride 2's star wasn't saved.

### For the owner to decide

- **A key within 50 ms of Esc loses both,** as NOTES.md says, so the line stays open. A slow connection can
  bunch keys like that. Press `e`, type "12 ", send Esc and `n` together, type "4" and press Enter: ride 1
  takes the order 12 4, from a line that was canceled. `u` takes it back. Ctrl-C just after Esc is lost too.
- **A pasted tab, line break or no-break space is dropped, which joins the amounts.** On ride 1, pasting 4
  and 12 with one of those between them says "This ride has 2 cups." On ride 2, pasting 1 and 2 on separate
  lines takes the order 12. Should they count as spaces?
- **A game that has no lock lets a second one start.** Remove the `.lock` file during play, or give the save
  a name of 251 bytes or more. With the lock removed, the game that saved first kept its play. The other
  showed "Not saved", and its new star was lost.
- **16 0 on ride 1 is refused,** which is the open question in NOTES.md. It does no harm, but the one message
  doesn't tell an order that's too easy from one that's impossible.

### What I tried

All of it was on the built program, in a terminal.

- Typing: the ticket's cases or close variants, and all 198 orders, each typed and then won by its tips.
  Also 20 nines, 2^64 + 4, a 21st character, wide digits, bad UTF-8, a 5 MB paste, `e` during a turn, and
  resizing or Ctrl-Z with the line open.
- Restarts: 12 games of 320 random moves, each restarted eight times beside a twin that played straight on.
  Their screens always matched. Also SIGHUP, SIGINT, SIGQUIT, SIGTERM and SIGKILL in a turn, and closing
  the terminal.
- The file: about 50 odd paths, links and values of HOME, and a second game on each that started. During
  play, I cut it short, removed it, replaced it, grew it to 1 GB and made its writes fail.
- Size: with 20,000 undo steps, the save opens in 13 ms and `u` takes 4 ms.
- Not tried: a read-only folder or a second user, and a model of the lemonade apart from the project's own.

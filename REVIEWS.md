# Reviews

## 2027-01-08, at 94e70b0
**No bug was found.** All of this was tried on the built server:
- 14,400 random joins, quits and commands, over 748 rounds of both kinds, against a separate model
  of refusals, grids, scores, writers, redeals and who sees the errand. They always agreed.
- Forbidden words split by spaces, punctuation, digits and rows. Blank, full and overfull notes.
- Odd names, control characters, lines around 512 and 1,024 bytes, and a last line cut short.
- Empty, malformed and 1 MiB lists, 200-character errands, and options at and past their limits.
- 100 players who start at once and guess at once, a 101st, floods, 94 players who never read,
  silent connections, timeouts, a late redeal, reconnecting, and a shutdown.

### For the owner to decide
Each of these was seen. README.md or NOTES.md allows it, but it could hurt a player.
1. **A snail can take a second seat and guess.** bob also joined as bob2, read the errand as a
   snail, and guessed it from a blank note, for 3 points.
2. **One stranger can shut others out.** With 49 seats each saying 512 bytes five times a second, a
   player who read at most 20 KB a second was disconnected within 8 seconds. Connections with no
   name hold seats too: after 100 local ones each sent `!`, the next got `! The server is full.`
3. **A dropped connection costs the round.** A team's only guesser lost the connection and came back
   a tenth of a second later, to `Nobody guessed.` The round counted, with 0 points.
4. **A team can wipe a game that it's losing.** With four players, di quit between rounds, and her
   teammate's `start wild` dropped the team game at once.
5. **A late redeal can leave nothing to post.** The writer drafted DOG for "feed the cat", and
   redealt to "walk the dog" with a second left. The draft was dropped, and the snails got 3 points.
   The ticket says that any draft stays. This is the open question in NOTES.md.
6. **A right guess can lose points to a hyphen.** On a host's own list, `guess send an email` for
   "send an e-mail" earned 1 point, as did `guess buy icecream` for "buy ice-cream". For "fix the
   T.V.", the note TV was accepted, and `guess fix the tv` was refused as too many words.
7. **Going by endings gets some singulars wrong.** On a host's own list, `guess explore the cafe`
   earned 3 points for "explore the caves". For "sharpen the axes", the note AX was accepted, and
   `guess sharpen ax` earned 1 point. Irregular plurals pass too: SNOWMEN for "build a snowman".
8. **A player who pastes many lines and disconnects keeps the turn** until they've all been read.
   After 100 blank lines, the others waited 20 seconds for a writer who had gone.

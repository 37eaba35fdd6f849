# Reviews

## 2027-01-08, at 94e70b0
**No bug was found.** All of this was tried on the built server:
- 14,400 random joins, quits and commands, over 748 rounds of both kinds, against a separate model
  of refusals, grids, scores, writers, redeals and who sees the errand. They always agreed.
- Forbidden words split by spaces, punctuation, digits and rows. Blank, full and overfull notes.
- Odd names, control characters, lines around 512 and 1,024 bytes, and a last line cut short.
- Empty, malformed and 1 MiB lists, 200-character errands, and options at and past their limits.
- 100 players who start at once and guess at once, a 101st, floods, 94 players who never read,
  silent connections, timeouts, a late redeal, reconnecting, and a shutdown.

### For the owner to decide
Each of these was seen. README.md or NOTES.md allows it, but it could hurt a player.
1. **A snail can take a second seat and guess.** bob also joined as bob2, read the errand as a
   snail, and guessed it from a blank note, for 3 points.
2. **One stranger can shut others out.** With 49 seats each saying 512 bytes five times a second, a
   player who read at most 20 KB a second was disconnected within 8 seconds. Connections with no
   name hold seats too: after 100 local ones each sent `!`, the next got `! The server is full.`
3. **A dropped connection costs the round.** A team's only guesser lost the connection and came back
   a tenth of a second later, to `Nobody guessed.` The round counted, with 0 points.
4. **A team can wipe a game that it's losing.** With four players, di quit between rounds, and her
   teammate's `start wild` dropped the team game at once.
5. **A late redeal can leave nothing to post.** The writer drafted DOG for "feed the cat", and
   redealt to "walk the dog" with a second left. The draft was dropped, and the snails got 3 points.
   The ticket says that any draft stays. This is the open question in NOTES.md.
6. **A right guess can lose points to a hyphen.** On a host's own list, `guess send an email` for
   "send an e-mail" earned 1 point, as did `guess buy icecream` for "buy ice-cream". For "fix the
   T.V.", the note TV was accepted, and `guess fix the tv` was refused as too many words.
7. **Going by endings gets some singulars wrong.** On a host's own list, `guess explore the cafe`
   earned 3 points for "explore the caves". For "sharpen the axes", the note AX was accepted, and
   `guess sharpen ax` earned 1 point. Irregular plurals pass too: SNOWMEN for "build a snowman".
8. **A player who pastes many lines and disconnects keeps the turn** until they've all been read.
   After 100 blank lines, the others waited 20 seconds for a writer who had gone.

## 2027-01-08, at c77f91a
**One small bug was found.** This looked where the review above didn't, on the built server:
- All 76 built-in errands, through two passes of the list: each word refused, and each guess right.
- Contractions, possessives and quotes in errands, notes and guesses. Emoji, telnet's opening bytes,
  and names such as POST.
- A list through a link, a named pipe and standard input, and one overwritten while in use.
- IPv6, a port in use, a restart after a kill, a paused server, and times in fractions of a second.
- Lines left half typed for 150 seconds, and a client that closes only its sending side.
- Saved-up bursts from 6 to 48 seats at once. No prompt reader was dropped.
- 15,180 connections that came and went beside 40 players, half by a reset. No seat was left behind,
  and memory stayed near 7 MB.
- The first wild snail's start on 280 fresh servers, which was even.

### Bugs
1. **A note is refused for a little word that's only part of a contraction.** With "iron a T-shirt"
   on the list, `write don't crease top` got `! The letters from e1 to e1 spell T, which is
   forbidden.` For the built-in "feed the cat", `write isn't he hungry` got `! The letters from e1
   to h1 spell THE, which is forbidden.` Both should be accepted, as they are without the
   apostrophe. README.md allows a little word inside a longer one, NOTES.md forbids it "only whole",
   and the server itself takes "don't" as one word in an errand or a guess. The second case is less
   sure, since SPEC.md also refuses a split word. The writer can try again, and loses only time.

### For the owner to decide
Each of these was seen too, and README.md or NOTES.md allows it.
1. **A writer can spell the errand out.** For "feed the cat", `f3ed c4t` was accepted, as was
   `f c/e a/e t/d`, which has FEED and CAT down two columns. So was `deef tac` on all four rows, and
   in 143 of 280 wild rounds each of its letters survived in some row.
2. **A fifth player can throw the other team's turns.** Once Lettuce led, eve switched to Radish.
   She spent its one try on `guess zzz`, and next round typed `done` before a snail had eaten.
3. **A short list gives its last errand away.** With six errands and the default six rounds,
   anyone who knows the list can work out the last, and with no redeal it falls to Radish. They won
   on a blank note.
4. **Reconnecting can change a player's team, or lose the game.** With five playing, bob dropped out
   of Radish and came back on Lettuce. When both players of a wild game dropped for a tenth of a
   second, as two on one network could, its points were gone.
5. **The opposite of an errand can earn 3 points.** On a host's own list, `guess turn off the light`
   did for "turn on the light". Yet `guess feeding the cat` earned just 1 for "feed the cat".
6. **A comment after an errand becomes part of it.** For the line `feed the cat # easy`, EASY was a
   key word, and `guess feed the cat` earned 1 point. The host got no warning.

# Snails Ate the Mail

A word game where one team writes a message to survive nibbling, and the other chooses which
letters to eat. It's a TCP server for 2 to 100 players, who need only a line-by-line client. Teams
take four, but two can play together against wild snails.

```
The guess was:  feed my cat
The errand was: feed the cat
Errand done! 3 points.
    As written                    As delivered
    a b c d e f g h i j           a b c d e f g h i j
  +---------------------+       +---------------------+
1 | P U S S   W A N T S |     1 | P ~ S S   W A N T ~ |
2 | F I S H             |     2 | F ~ ~ H             |
3 |                     |     3 |                     |
4 |                     |     4 |                     |
  +---------------------+       +---------------------+
```

## Hosting

    stet build
    tmp/main --listen 127.0.0.1:7000

For players on other machines, listen on an address that they can reach. There are no passwords,
and nothing is encrypted or saved.

| Option | Default | Meaning |
|-|-|-|
| `--errands FILE` | errands.txt, built in | Your list, with one errand on each line. A `#` at a line's start, or after a space or a tab, begins a comment |
| `--turns N` | 3 | How many times each team plays the villagers. A game of either kind has twice as many rounds |
| `--snails N` | 3 | How many trails cross each note |
| `--appetite N` | 4 | The most squares in one trail |
| `--time TIME` | `2m` | How long players have to write, to crawl and to guess |

## Playing

Connect with any line client, such as nc or telnet, and give a name. You join team Lettuce or team
Radish. When each has two players, anyone can type `start teams` to begin a round.

1. One villager gets a secret errand, and drafts a note without the errand's own words, across or
   down: `write puss wants fish`. A `/` starts a row and `_` leaves a square blank. `done` posts it.
2. The other team are the snails, and know the errand too. Any of them can send a snail up, down
   and sideways across the note: `crawl b1 b2 c2`. The mail goes when every snail has eaten, or at
   `done`.
3. The writer's teammates get the remains, and one try: `guess feed my cat`. They score 3 points
   for all of the errand's key words, or 1 for some. Little words such as "the" don't count.
4. Everyone sees the original, and the teams swap places.

A writer who's stuck can type `redeal` for the list's next errand, once in a round of either kind,
until the note is posted. It costs no points, but the clock runs on. Everyone is told, and the old
errand then counts for nothing. Any draft stays, unless it has one of the new errand's words.

The other commands are `say TEXT`, `look`, `who`, `switch`, `help` and `quit`.

## The wild game

`start wild` needs just two players, on any teams. Everyone is a villager, and the server crawls the
snails.

1. Whoever has waited longest, since joining or last writing, writes the note.
2. As soon as it's posted, the snails eat, one after another. Food is any uneaten square that isn't
   blank. A snail starts on food, and each step takes it along a shortest way to the nearest food.
   Its start and its ties are drawn at random. Blank and slimed squares count against its appetite,
   and it stops only when that's used up or no food is left.
3. Everyone else gets the remains, and one try between them. The villagers earn 3, 1 or 0 points,
   and the snails get the rest of the 3. With no note or no guess, they get all 3.
4. The reveal lists each trail, as in `Snail 1: b1 b2 c2`.

Plain `start` means the kind last played, or a team game in a room that's new or has emptied.
Starting the other kind drops an unfinished game and its points. But `start wild` is refused while a
team game is unfinished and four or more are in the room. In a wild game, `who` lists the teams
below the score, so that you can arrange a team game.

## Limits

- A note may misspell a word, write it backward or bend it around a corner.
- Only key words are judged, so "turn off the light" counts for "turn on the light".
- A player who reconnects is a newcomer. They watch until the next round, and may be on the other
  team.

## What's proved, and what's tested

Proved, for every input, of each call that doesn't panic:
- **Forbidden words.** A note that fits the grid is refused exactly when it spells one of the
  errand's words, or a key word's regular plural or singular. Splitting the word with spaces,
  punctuation, digits or a row's end makes no difference. A key word counts in reading order or down
  one column, and a little word only in reading order. A little word is allowed inside a longer one,
  as THE is in OTHER, and T in DON'T.
- **Trails.** A round has the game's number of snails and their appetite. In the snails' turn, a
  trail is accepted exactly when a snail is still hungry, the trail has at least one square and fits
  its appetite, and each square shares a side with the one before.
- **Wild snails.** However a wild round's note is posted, its snails have eaten before anyone can
  move again. Their trails keep to the rule above. Each starts on food, takes every step toward the
  nearest food, and stops short of its appetite only if no food is left. None stays home while there
  is food.
- **Positions.** Each character of a note lands on the square that wrapping gives it, and a posted
  note never changes. Only a crawl, or posting a wild round's note, changes the trails. In the
  remains, each square on a trail is slime, and every other holds just what was written there.
- **Screens.** A grid is drawn with each mark under its column's letter, and the reveal has the
  original beside the remains. A player's screen is queued whole, for that player alone, unless
  they've quit or are too far behind.
- **Secrets.** During a round, guessers and onlookers learn nothing of the errand, the note or the
  trails from their screens, from `who` or from a refused move, apart from the remains and the
  number of key words once the mail arrives. Talk in a round is addressed just to those with the
  speaker's role, and the writer can't talk.
- **Starting.** A start is accepted exactly when no round is under way, there are enough players for
  its kind, and it wouldn't drop a team game with four or more in the room. A refused start leaves
  the game as it was. A change of kind begins at round 1, with no points.
- **Turns.** Only the writer can write, a snail crawl and a guesser guess, each in their turn, and a
  guess ends the round. Nobody gets a part in a round that's under way, and a player who leaves
  doesn't end the turn of those who stay. In a team game, the writer and the guessers are on one
  team, and the snails on the other. The teams alternate, and the game is over just when each has
  finished the game's number of turns. A wild game has twice that many rounds. In each, the first in
  line writes and goes to the back, and everyone else guesses.
- **Redeals.** Nothing but a redeal changes a round's errand. One is accepted exactly when it's the
  writer's first of the round and the note hasn't been posted. It leaves the turn, the time left and
  the scores as they were, and keeps a draft exactly when the new errand allows it. A refused one
  leaves the game as it was, along with the errands to come.
- **Points.** Hyphens aside, an accepted guess earns its side 3 points if it has all of the errand's
  key words, 1 if it has some, and otherwise none. A regular plural or singular counts as the word,
  and "T.V." is the word TV. A guess with more key words than the errand is refused, even if it has
  them all, as "feed the big cat" is for "feed the cat". Nothing else changes the players' points,
  until a new game or an empty room clears them. In a wild game, neither score is negative, and the
  two add up to 3 for each finished round.
- **Hyphens.** An accepted guess is judged a second time, with every hyphen between two letters left
  out of both errand and guess. It earns the better verdict, unless that reading would refuse it. If
  only such hyphens set it apart from the errand, it always earns 3 points.

Plurals and singulars go by their endings alone, and need three letters. So CAFE counts for CAVES,
but AX doesn't for AXES. The proofs trust two lists: the little words in src/word.stet, and
the false singulars in src/plural.stet, such as ROS for ROSES.

The proofs start at a move that has been handed to the game, and stop at a player's queue of output.
Only tested:
- Reading a line into a command, and handing it to the game under the right name.
- That the game accepts every well-formed guess in the guessers' turn.
- That each player gets the right screen for the turn, and that the writer and the snails are shown
  the round's errand.
- That the line of writers stays in order of who has waited longest, in either kind of game.
- Which kind a plain `start` means, the advice in a refused one, and telling everyone that a game
  was dropped.
- That wild snails draw their starts and ties evenly, and afresh in each round.
- Writing out a wild round's trails and scores, and naming the winner.
- Reading the host's options and list, leaving out its comments, and dealing the errands, at a start
  or a redeal.
- Offering a redeal, announcing it, and telling the writer that a draft was dropped.
- That a screen is shown whenever it changes, that talk goes to its audience, and that each queue
  reaches its connection.
- That no other line gives a secret away. Random play in two rooms with different secrets compares
  all that guessers and onlookers are sent. Guessers' lines are also compared with and without a
  newcomer.
- The one-line helpers that the claims share with the code, such as `Game.turn` and `Game.score`.
- The words around the grids, the clock, picking a newcomer's team, moving on at `done` or when
  players leave, players who act at once, and the limits.

Overflow and indexes are checked at run time. A panic in a command ends only that player's
connection.

## The code

In src/, `grid`, `errand`, `deck`, `note`, `snails` and `wild` each hold one part of the rules.
`round` and `game` put them in order. `command` reads what players type, `screen` words what they
see, `room` decides who is told what, `talk` handles one connection, and `pace` limits its speed.
`secrecy` proves that secrets are kept, and src/proofs/ has the other modules' lemmas. test/run.stet
plays on the built server.

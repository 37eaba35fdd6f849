# Snails Ate the Mail

A word game where one team writes a message to survive nibbling, and the other chooses which
letters to eat. It's a TCP server for 4 to 100 players, who need only a line-by-line client.

```
The guess was:  feed my cat
The errand was: feed the cat
Errand done! 3 points.
    As written                    As delivered
    a b c d e f g h i j           a b c d e f g h i j
  +---------------------+       +---------------------+
1 | P U S S   W A N T S |     1 | P ~ S S   W A N T ~ |
2 | F I S H             |     2 | F ~ ~ H             |
3 |                     |     3 |                     |
4 |                     |     4 |                     |
  +---------------------+       +---------------------+
```

## Hosting

    stet build
    tmp/main --listen 127.0.0.1:7000

For players on other machines, listen on an address that they can reach. There are no passwords,
and nothing is encrypted or saved.

| Option | Default | Meaning |
|-|-|-|
| `--errands FILE` | errands.txt, built in | Your list, with one errand on each line. A line that starts with `#` is skipped |
| `--turns N` | 3 | How many times each team plays the villagers |
| `--snails N` | 3 | How many trails cross each note |
| `--appetite N` | 4 | The most squares in one trail |
| `--time TIME` | `2m` | How long players have to write, to crawl and to guess |

## Playing

Connect with any line client, such as nc or telnet, and give a name. You join team Lettuce or team
Radish. When each has two players, anyone can type `start` to begin a round.

1. One villager gets a secret errand, and drafts a note without the errand's own words:
   `write puss wants fish`. A `/` starts a row and `_` leaves a square blank. `done` posts it.
2. The other team are the snails, and know the errand too. Any of them can send a snail up, down
   and sideways across the note: `crawl b1 b2 c2`. The mail goes when every snail has eaten, or at
   `done`.
3. The writer's teammates get the remains, and one try: `guess feed my cat`. They score 3 points
   for all of the errand's key words, or 1 for some. Little words such as "the" don't count.
4. Everyone sees the original, and the teams swap places.

The other commands are `say TEXT`, `look`, `who`, `switch`, `help` and `quit`.

## What's proved, and what's tested

Proved, for every input, of each call that doesn't panic:
- **Forbidden words.** An errand's list has each word of its text, and no other. A laid-out note is
  refused exactly when some run of its squares, with all but the letters left out, spells one of
  those words, or a key word's regular plural or singular. The exception is a little word inside a
  longer one. So the letters of an accepted note, run together as they were typed, hold no key word.
  The lists of little words and of false singulars, such as ROS for ROSES, are taken as given.
- **Trails.** A round has the game's number of snails and their appetite. In the snails' turn, a
  trail is accepted exactly when a snail is still hungry, the trail has at least one square and fits
  its appetite, and each square shares a side with the one before.
- **Positions.** Each character of a note lands on the square that wrapping gives it, and a posted
  note never changes. Only a crawl changes the trails. In the delivery and the reveal, each square
  on a trail is slime, and every other holds just what was written there. A player's screen has
  those grids as whole lines, with each mark under its column's letter, and the reveal has the
  original beside the remains. A screen that's shown is queued whole for that player alone, unless
  they've quit or are too far behind.
- **Secrets.** While a round lasts, a guesser's or an onlooker's screen, the list of teams and the
  refusal of any of their moves are the same whatever the errand and the note are, apart from the
  remains and the number of key words once the mail arrives. Talk has an audience of just the
  speaker's role, and the writer's is refused.
- **Turns.** Only the writer can write, a snail crawl and a guesser guess, each in their turn, and a
  guess ends the round. The writer and the guessers are on one team, and the snails on the other.
  Nobody gets a part in a round that's under way, and a player who leaves doesn't end the turn of
  those who stay. The teams alternate, and a game is over just when each has finished the game's
  number of turns.
- **Points.** A guess earns its team 3 points if it has all of the errand's key words, 1 if it has
  some, and otherwise none. Nothing else changes the score, until a new game or an empty room
  clears it.

The proofs start at a move that has been handed to the game, and stop at a player's queue of output.
Only tested:
- Reading a line into a command, and handing it to the game under the right name.
- Reading the host's options and list, and dealing the errands.
- That a screen is shown whenever it changes, that talk goes to its audience, and that each queue
  reaches its connection.
- That no other line gives a secret away. Random play in two rooms with different secrets compares
  all that guessers and onlookers are sent. Guessers' lines are also compared with and without a
  newcomer.
- The one-line helpers that the claims share with the code, such as `Game.turn` and `Game.score`.
- The words around the grids, the writers' order, the clock, picking a newcomer's team, moving on
  at `done` or when players leave, players who act at once, and the limits.

Overflow and indexes are checked at run time. A panic in a command ends only that player's
connection.

## The code

In src/, `grid`, `errand`, `deck`, `note` and `snails` each hold one part of the rules. `round` and
`game` put them in order. `command` reads what players type, `screen` words what they see, `room`
decides who is told what, `talk` handles one connection, and `pace` limits its speed. `secrecy`
proves that secrets are kept, and src/proofs/ has the other modules' lemmas. test/run.stet plays on
the built server.

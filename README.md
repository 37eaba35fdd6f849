# Snails Ate the Mail

A word game where one team writes a message to survive nibbling, and the other chooses which
letters to eat. It's a TCP server for 4 to 100 players, who need only a line-by-line client.

```
The guess was:  feed my cat
The errand was: feed the cat
Errand done! 3 points.
    As written                    As delivered
    a b c d e f g h i j           a b c d e f g h i j
  +---------------------+       +---------------------+
1 | P U S S   W A N T S |     1 | P ~ S S   W A N T ~ |
2 | F I S H             |     2 | F ~ ~ H             |
3 |                     |     3 |                     |
4 |                     |     4 |                     |
  +---------------------+       +---------------------+
```

## Hosting

    stet build
    tmp/main --listen 127.0.0.1:7000

For players on other machines, listen on an address that they can reach. There are no passwords,
and nothing is encrypted or saved.

| Option | Default | Meaning |
|-|-|-|
| `--errands FILE` | errands.txt, built in | Your list, with one errand on each line and `#` before comments |
| `--turns N` | 3 | How many times each team plays the villagers |
| `--snails N` | 3 | How many trails cross each note |
| `--appetite N` | 4 | The most squares in one trail |
| `--time TIME` | `2m` | How long players have to write, to crawl and to guess |

## Playing

Connect with any line client, such as nc or telnet, and give a name. You join team Lettuce or team
Radish. When each has two players, anyone can type `start` to begin a round.

1. One villager gets a secret errand, and drafts a note without the errand's own words:
   `write puss wants fish`. A `/` starts a row and `_` leaves a square blank. `done` posts it.
2. The other team are the snails, and know the errand too. Any of them can send a snail up, down
   and sideways across the note: `crawl b1 b2 c2`. The mail goes when every snail has eaten, or at
   `done`.
3. The writer's teammates get the remains, and one try: `guess feed my cat`. They score 3 points
   for all of the errand's key words, or 1 for some. Little words such as "the" don't count.
4. Everyone sees the original, and the teams swap places.

The other commands are `say TEXT`, `look`, `who`, `switch`, `help` and `quit`.

## What's proved, and what's tested

Proved, for every input:
- A laid-out note is refused exactly when some run of its squares, with all but the letters left
  out, spells one of the errand's words or its plural or singular. The exception is a little word
  inside a longer one. Laying the text out, and finding those words and plurals, are only tested.
- A trail is accepted exactly when a snail is still hungry, the trail has at least one square and
  fits its appetite, and each square shares a side with the one before.
- In the delivered grid, each square on a trail is slime, and every other holds just what was
  written there. A drawn row has each letter in its own column. Joining the rows is only tested.
- Until a round is over, a guesser's view of it holds only the remains and a count. During a round,
  only a guesser's talk has guessers in its audience. Wording these and sending them to the right
  connections are only tested.
- Only the writer's role can write, a snail's crawl and a guesser's guess, each in its turn, and a
  guess ends the round. The teams alternate. No move but a guess scores, and never for the snails.

Only tested: judging a guess and its points, the length of a game, reading commands and the list,
the clock, joining and leaving, players who act at once, and the limits. A panic in a command ends
only that player's connection.

## The code

In src/, `grid`, `errand`, `deck`, `note` and `snails` each hold one part of the rules. `round` and
`game` put them in order. `command` reads what players type, `screen` words what they see, `room`
decides who is told what, and `talk` handles one connection. test/run.stet plays on the built server.

# Snails Ate the Mail

Snails Ate the Mail is a word game for 2 to 100 players. A villager gets a secret errand, such as
"feed the cat", and writes a short note about it without using the errand's own words. The other
team are snails, who eat trails through the note. The writer's teammates then try to guess the
errand from what's left.

One person hosts the server, and everyone connects with a line-by-line client, such as nc or telnet.
A team game takes four players, but two can play together against wild snails.

## A first round

In this folder, build the server and start it. This example gives it a list of just one errand, and
plenty of time.

    stet build
    echo "feed the cat" > tmp/list.txt
    tmp/main --listen 127.0.0.1:7000 --errands tmp/list.txt --snails 2 --time 10m

Open four more terminals, and run `nc 127.0.0.1 7000` in each. Give the names `ann`, `bob`, `cy` and
`di`, in that order. That puts ann and cy on team Lettuce, and bob and di on team Radish. Then type
these lines, each in its player's terminal.

| Player | Types | What happens |
|-|-|-|
| ann | `start` | She is the writer. She and the snails, bob and di, see the errand. |
| ann | `write puss wants fish` | She sees her draft on a grid. |
| ann | `done` | The note is posted, and the snails see it. |
| bob | `crawl b1 b2 c2` | The first snail eats three letters. |
| di | `crawl j1` | The second snail eats one, and the remains go to cy. |
| cy | `guess feed my cat` | The round ends. |

Everyone then sees the reveal, where `~` is a snail's slime.

```
--- Round 1 of 6: mail for Lettuce ---
The guess was:  feed my cat
The errand was: feed the cat
Errand done! 3 points.
    As written                    As delivered
    a b c d e f g h i j           a b c d e f g h i j
  +---------------------+       +---------------------+
1 | P U S S   W A N T S |     1 | P ~ S S   W A N T ~ |
2 | F I S H             |     2 | F ~ ~ H             |
3 |                     |     3 |                     |
4 |                     |     4 |                     |
  +---------------------+       +---------------------+
Lettuce (3 points): ann, cy
Radish (0 points): bob, di
Radish writes next. Type: start
```

## Hosting

The server needs only `--listen`. For players on other machines, give an address that they can
reach. There are no passwords, and nothing is encrypted or saved. Ctrl-C stops the server.

| Option | Default | Meaning |
|-|-|-|
| `--errands FILE` | errands.txt, built in | Your list, with one errand on each line. A `#` at a line's start, or after a space or a tab, begins a comment |
| `--turns N` | 3 | How many times each team plays the villagers. A game of either kind has twice as many rounds |
| `--snails N` | 3 | How many trails cross each note |
| `--appetite N` | 4 | The most squares in one trail |
| `--time TIME` | `2m` | How long players have to write, to crawl and to guess |

## Playing

Connect and give a name, and you join Lettuce or Radish. At any time you can type `help` for the
commands, `look` to see the round again, `who` for the teams and the score, or `quit` to leave. You
talk with `say TEXT`, and between rounds you can change teams with `switch`. NOTES.md has the finer
points of the rules.

### A team game

When each team has two players, anyone can type `start teams` to begin a round.

1. One villager gets a secret errand, and drafts a note with `write`. The note can't have the
   errand's own words, across or down. A `/` starts a row, and `_` leaves a square blank. `done`
   posts the note.
2. The other team are the snails, and know the errand too. Any of them can use `crawl` to send a
   snail up, down and sideways across the note. The mail goes when every snail has eaten, or when
   one of them types `done`.
3. The writer's teammates get the remains, and one `guess` between them. They score 3 points for all
   of the errand's key words, or 1 for some. Little words such as "the" don't count.
4. Everyone sees the original, and the teams swap places. After the last round, the team with more
   points wins.

### A wild game

`start wild` needs just two players, on any teams. Everyone is a villager, and the server crawls the
snails.

1. Whoever has waited longest, since joining or last writing, writes the note.
2. As soon as it's posted, the snails eat, one after another. Food is any uneaten square that isn't
   blank. A snail starts on food, and each step takes it along a shortest way to the nearest food.
   Its start and its ties are drawn at random. It stops only when its appetite is used up or no food
   is left.
3. Everyone else gets the remains, and one guess between them. The villagers earn 3, 1 or 0 points,
   and the snails get the rest of the 3. With no note or no guess, the snails get all 3.
4. The reveal lists each trail, as in `Snail 1: b1 b2 c2`.

### In either kind of game

A writer who's stuck can type `redeal` for the list's next errand, once in a round, until the note
is posted. It costs no points, but the clock runs on. Everyone is told, and the old errand then
counts for nothing. Any draft stays, unless it has one of the new errand's words.

Plain `start` means the kind last played, or a team game in a room that's new or has emptied.
Starting the other kind drops an unfinished game and its points. But `start wild` is refused while a
team game is unfinished and four or more are in the room. In a wild game, `who` lists the teams
below the score, so that you can arrange a team game.

## Limits

- A note may misspell a word, write it backward or bend it around a corner.
- Only key words are judged, so "turn off the light" counts for "turn on the light".
- Plurals and singulars go by their endings alone, and need three letters. So CAFE counts for CAVES,
  but AX doesn't for AXES.
- A player who reconnects is a newcomer. They watch until the next round, and may be on the other
  team.

## What's proved, and what's tested

The compiler proves these rules for every input, from the point where a move is handed to the game
to the point where a screen is queued for a player.

- **Notes.** In the writer's turn, a note that fits is refused exactly when it has a forbidden word.
- **Trails.** In the snails' turn, a trail is accepted exactly when it's connected and a hungry
  snail has room for it. Wild snails eat as described above.
- **Delivery.** Each square on a trail arrives as slime, and every other letter is shown just where
  it was written.
- **Secrets.** During a round, the screens, `who` and refused moves tell guessers and onlookers
  nothing of the errand or the note, but for the remains and the number of key words.
- **Turns.** Players move only in their own role and turn, and a team game ends only when both teams
  have had all of their turns. A start or a redeal is accepted exactly when its rules allow it.
- **Points.** An accepted guess earns its side the 3, 1 or 0 points that its words deserve. In a
  wild game, the two scores add up to 3 for each finished round.

The proofs trust the lists of little words and of false singulars, such as ROS for ROSES, and a few
one-line helpers, such as `Game.turn`. They don't cover a call that panics, as one would on an
overflow or a bad index. A panic in a command ends only that player's connection.
`stet prove --list-claims` gives every claim in full.

The rest is only tested. Tests check how commands, options and the list are read, how errands are
dealt, and how the clock runs. They check that every well-formed guess is accepted, that writers
keep their order, and that wild snails draw fairly. They also check that each player is sent the
right screens and talk, in the right words, and that no other line gives a secret away. Connections,
their limits and players who act at once are only tested too.

## The code

The modules are in src/, with their tests beside them.

- `word`, `plural`, `errand` and `deck` read the errands, and `verdict` judges a guess.
- `grid`, `note`, `snails` and `wild` have the rules of writing and eating.
- `round` and `game` put those rules in order.
- `command` reads what players type, `screen` words what they see, and `room` decides who is told
  what. `talk` handles one connection, and `pace` limits its speed.
- `secrecy` proves that secrets are kept, and src/proofs/ has the other modules' lemmas.

The tests in src/main.tests and src/scenes/ play on a simulated network, and test/run.stet plays on
the built server. To check everything, run `stet prove` and then `stet test --scripts`.

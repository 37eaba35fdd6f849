// Playing a team game.
import tasks
import server/scenarios { close }
import ../main {
  forbidden, four, join, receive, send, short_game, skip_output, start_team_round,
  too_few_for_teams, with_server,
}

test "a whole game is played, scored and won" with scenarios {
  with_server(four, options: short_game, () => {
    expect send("ann", "start").contains("errand: feed the cat\nForbidden words: FEED, THE, CAT\n")
    expect receive("bob").contains("You're a snail. The secret errand: feed the cat")
    expect send("ann", "write my c.a t") == forbidden("CAT", "d1", "h1")
    _ = send("ann", "write puss wants fish\ndone")
    expect receive("bob").contains("1 | P U S S   W A N T S |")
    expect send("bob", "crawl a1 c1").starts_with("! A snail can't get from a1 to c1.")
    expect send("bob", "crawl a1 b1 c1 d1 e1") == "! A snail only has room for 4 squares.\n"
    expect send("bob", "crawl b1 b2 c2").contains("Still hungry: 1 snail with")
    _ = send("di", "crawl j1")

    // This is all that the guesser has been sent since the round began.
    expect receive("cy") == """

      --- Round 1 of 2: mail for Lettuce, 120s left ---
      You're a guesser. Wait while ann writes.

      --- Round 1 of 2: mail for Lettuce, 120s left ---
      You're a guesser. There's a faint munching in the mailbox...

      --- Round 1 of 2: mail for Lettuce, 120s left ---
      The mail has arrived! The errand has 2 key words.
          a b c d e f g h i j
        +---------------------+
      1 | P ~ S S   W A N T ~ |
      2 | F ~ ~ H             |
      3 |                     |
      4 |                     |
        +---------------------+
      Your team has one try. Type: guess THE ERRAND

      """

    expect send("cy", "guess feed my cat") == """

      --- Round 1 of 2: mail for Lettuce ---
      The guess was:  feed my cat
      The errand was: feed the cat
      Errand done! 3 points.
          As written                    As delivered
          a b c d e f g h i j           a b c d e f g h i j
        +---------------------+       +---------------------+
      1 | P U S S   W A N T S |     1 | P ~ S S   W A N T ~ |
      2 | F I S H             |     2 | F ~ ~ H             |
      3 |                     |     3 |                     |
      4 |                     |     4 |                     |
        +---------------------+       +---------------------+
      Lettuce (3 points): ann, cy
      Radish (0 points): bob, di
      Radish writes next. Type: start

      """

    _ = send("bob", "start\nwrite meow\ndone")
    _ = send("ann", "done")
    expect send("di", "guess pet cat").contains("Radish (1 point): bob, di\nLettuce wins!")
  })
}

test "in each turn, every role is told what to do, and why a move is refused" with scenarios {
  with_server(four + ["ed"], options: "--turns 1", () => {
    _ = start_team_round()
    expect receive("bob").ends_with("You lurk in the mailbox while ann writes.\n")
    join(["flo"])
    skip_output(four + ["ed"])
    expect send("flo", "say hi") == "<flo to the onlookers> hi\n"
    for player in four + ["ed"] { expect receive(player) == "" }
    expect send("ann", "write a~b")
      == "! A note may have A to Z, digits and plain punctuation, but not ~.\n"
    expect send("ann", "write a/b/c/d/e") == "! That takes 5 rows, and a note has 4 rows of 10.\n"

    hungry = "\n_@/ _@/ _@/  Still hungry: 3 snails with an appetite of 4 squares.\n"
    expect send("ann", "write puss\ndone").ends_with("{hungry}You can only watch.\n")
    expect receive("bob").ends_with("{hungry}Type a trail, such as: crawl a1 b1 b2   (or: done)\n")
    expect send("bob", "crawl") == "! A trail needs squares, as in: crawl a1 b1 b2\n"
    for shown in [send("bob", "done"), receive("ann"), receive("di"), receive("flo")] {
      expect shown.ends_with("\nWaiting for a guess from cy or ed.\n")
    }

    skip_output(["cy"])
    expect send("cy", "done") == "! Make a guess first.\n"
    expect send("cy", "guess “cat”")
      == "! A guess may have A to Z, digits and plain punctuation, such as ' and \".\n"
    expect send("ed", "guess wash cat").contains("\nPartly right. 1 point.\n")

    _ = send("bob", "start\nwrite meow\ndone")
    _ = send("ann", "done")
    expect send("di", "guess feed the cat").ends_with("""
      Lettuce (1 point): ann, cy, ed
      Radish (3 points): bob, di, flo
      Radish wins! For a new game, type: start

      """)
  })
}

test "players who crawl at once share the same two snails" with scenarios {
  with_server(four, options: short_game, () => {
    _ = start_team_round().play_until(:nibbling, "puss wants fish")
    simulate(only: [], () => {
      _ = tasks.map(
        [("bob", "crawl a1\ncrawl b1"), ("di", "crawl a2\ncrawl b2")],
        ((player, lines)) => send(player, lines),
      )
    })

    expect receive("cy").count("~") == 2
  })
}

test "of two guesses at once, only one is scored" with scenarios {
  with_server(four + ["eve"], () => {
    _ = start_team_round().play_until(:guessing)
    replies =
      simulate(only: [], () => tasks.map(["cy", "eve"], player => send(player, "guess feed cat")))
    expect replies.count(reply => reply.contains("! No round is under way.")) == 1
    expect send("cy", "who").starts_with("Lettuce (3 points)")
  })
}

test "the game goes on when the writer's connection drops" with scenarios {
  with_server(four, options: short_game, () => {
    _ = send("cy", "start")
    close("ann")
    expect receive("cy").contains("No note was written.")
    expect send("cy", "start") == too_few_for_teams
    join(["ann"])
    expect send("ann", "start").contains("Round 2 of 2: mail for Radish")
    close("bob")
    expect receive("ann").contains("It's a draw!")
  })
}

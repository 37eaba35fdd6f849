// Playing against wild snails.
import server/scenarios { close, wait }
import ../main {
  join, out_of_turn, receive, send, short_game, skip_output, start_wild_round, too_few_for_teams,
  two, wild_scores, with_server,
}

fn listed_trails(shown: Str) -> Text {
  shown.lines().filter(line => line.starts_with("Snail")).join("\n")
}

test "two players play a whole wild game, and start another" with scenarios {
  with_server(["ann"], options: "--turns 1 --snails 1", () => {
    expect send("ann", "start wild") == "! A wild game needs 2 players.\n"
    join(["bob"])
    expect send("bob", "start") == too_few_for_teams
    expect send("bob", "start wild").starts_with("\n--- Round 1 of 2: mail for the village, 120s")
    _ = send("ann", "write p__s\ndone")
    expect receive("bob") == """

      --- Round 1 of 2: mail for the village, 120s left ---
      The mail has arrived! The errand has 2 key words.
          a b c d e f g h i j
        +---------------------+
      1 | ~ ~ ~ ~             |
      2 |                     |
      3 |                     |
      4 |                     |
        +---------------------+
      The village has one try. Type: guess THE ERRAND

      """

    expect send("bob", "crawl a2") == out_of_turn
    shown = send("bob", "guess feed cat")
    expect shown.ends_with(wild_scores(3, "ann, bob", 0) + "For the next round, type: start\n")
    expect listed_trails(shown) is "Snail 1: a1 b1 c1 d1" | "Snail 1: d1 c1 b1 a1"

    expect send("bob", "start").contains("You're the writer.")
    _ = send("bob", "write meow\ndone")
    ending = "The villagers win! For a new game, type: start wild   (or: start teams)\n"
    expect send("ann", "guess feed dog").ends_with(wild_scores(4, "ann, bob", 2) + ending)

    expect send("ann", "start").starts_with("\n--- Round 1 of 2: mail for the village")
    expect send("ann", "who")
      == "Villagers (0 points): ann, bob\nWild snails (0 points)\nLettuce: ann\nRadish: bob\n"
  })
}

test "the reveal lists just the snails that ate, in order" with scenarios {
  with_server(two, () => {
    expect listed_trails(start_wild_round().play_until(:over)) == "Snail 1: a1"

    blank = start_wild_round("bob", "ann")
    expect blank.play_until(:guessing, "_").count(" |                     |") == 4
    expect listed_trails(blank.guess("feed cat")) == ""

    expect listed_trails(
      start_wild_round().play_until(:over, "p___s")
    ) is "Snail 1: a1 b1 c1 d1\nSnail 2: e1" | "Snail 1: e1 d1 c1 b1\nSnail 2: a1"
  })
}

test "wild snails vary from round to round, and from one start of the server to the next"
    with scenarios {
  with_server([], options: "--snails 1", () => {
    var histories = Set<List<Bool>>()
    for _ in 0..2 {
      join(two)
      var history = List<Bool>()
      for number in 0..24 {
        round = start_wild_round(two[number % 2], two[1 - number % 2])
        delivery = round.play_until(:guessing, "p___s")
        has_kept_s = delivery.contains("1 | ~ ~ ~ ~ S   ")
        expect has_kept_s or delivery.contains("1 | P ~ ~ ~ ~   ")
        expect listed_trails(round.guess("feed cat"))
          == if has_kept_s { "Snail 1: a1 b1 c1 d1" } else { "Snail 1: e1 d1 c1 b1" }
        history.push(has_kept_s)
      }

      expect history.has(true) and history.has(false)
      histories.add(history)
      scenarios.kill()
      for player in two { close(player) }
      scenarios.start([])
    }

    expect histories.size == 2
  })
}

test "a wild round goes on without its writer, and a newcomer waits for the next" with scenarios {
  with_server(["ann", "bob", "cy"], () => {
    _ = start_wild_round()
    skip_output(["bob", "cy"])
    expect send("ann", "say cat") == "! The writer has to keep quiet until the round is over.\n"
    _ = send("bob", "say ready?")
    expect receive("cy") == "<bob to the guessers> ready?\n"
    expect receive("ann") == ""

    _ = send("ann", "write x")
    close("ann")
    for guesser in ["bob", "cy"] { expect receive(guesser).contains("1 | ~  ") }

    join(["di"])
    for guesser in ["bob", "cy"] {
      expect send(guesser, "who")
        == "Villagers (0 points): bob, cy\nWild snails (0 points)\nLettuce: cy\nRadish: bob\n"
    }

    expect send("di", "guess feed cat") == out_of_turn
    expect send("cy", "guess walk dog").contains(wild_scores(0, "bob, cy, di", 3))
    for writer in ["bob", "cy", "di"] {
      expect send(writer, "start").ends_with("Type: write YOUR NOTE\n")
      wait(122s)
    }
  })
}

test "a wild game that loses its only guesser waits for another, and keeps its score"
    with scenarios {
  with_server(two, options: short_game, () => {
    _ = start_wild_round().play_until(:guessing)
    close("bob")
    expect receive("ann").contains(wild_scores(0, "ann", 3))
    expect send("ann", "start") == "! A wild game needs 2 players.\n"

    join(["bob"])
    expect send("ann", "start").contains("Round 2 of 2: mail for the village")
    expect "\n{send("ann", "who")}".starts_with(wild_scores(0, "ann, bob", 3))
    _ = send("ann", "write x\ndone")
    expect send("bob", "guess feed cat").contains(wild_scores(3, "ann, bob", 3) + "It's a draw!")

    // A game that's over isn't said to be dropped.
    join(["cy", "di"])
    expect send("di", "start teams").starts_with("\n--- Round 1 of 2: mail for Lettuce")
  })
}

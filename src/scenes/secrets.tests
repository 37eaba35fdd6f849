// Attempts to get the errand to a guesser.
import server/scenarios { close }
import ../main {
  connect, four, join, out_of_turn, receive, send, skip_output, start_team_round, with_server,
}

test "during a round, nobody can tell a guesser the errand" with scenarios {
  with_server(four + ["eve"], () => {
    _ = start_team_round().play_until(:nibbling, "puss wants fish")
    connect(["flo"])
    expect send("flo", "flo").contains("You'll play from the next round.")
    skip_output(four + ["eve"])

    expect send("ann", "say cat") == "! The writer has to keep quiet until the round is over.\n"
    _ = send("bob", "say cat")
    _ = send("flo", "say cat")
    _ = send("eve", "say any ideas?")
    expect receive("di") == "<bob to the snails> cat\n"
    expect receive("cy") == "<eve to the guessers> any ideas?\n"
    expect receive("ann") == ""
  })
}

test "a guesser or an onlooker can't fish for the errand by writing" with scenarios {
  with_server(four, () => {
    _ = start_team_round()
    join(["eve"])
    for (player, move) in [("ann", "write puss\ndone"), ("bob", "done"), ("cy", "guess pet")] {
      skip_output(["cy", "eve"])
      for fisher in ["cy", "eve"] { expect send(fisher, "write dog cat pig") == out_of_turn }

      _ = send(player, move)
    }
  })
}

test "a writer can't tell the guessers the errand by coming back under a new name" with scenarios {
  with_server(four, () => {
    _ = start_team_round().play_until(:nibbling, "puss wants fish")
    close("ann")
    join(["feedthecat"])
    _ = send("feedthecat", "quit")
    join(["feedcat"])
    expect not (receive("cy") + send("cy", "who")).contains("feed")

    // The others are told at once, and the guessers find out with the reveal.
    expect receive("bob").ends_with("* feedthecat left.\n* feedcat joined Lettuce.\n")
    expect send("bob", "who").contains("cy, feedcat\n")
    _ = send("bob", "done")
    expect send("cy", "guess pet").contains("Lettuce (0 points): cy, feedcat\n")
  })
}

// What happens as a turn's time runs out.
import server/scenarios { checkpoint, close, wait }
import ../main {
  four, join, receive, send, short_game, skip_output, start_team_round, start_wild_round, two,
  wait_for_text, wild_scores, with_server,
}

test "when time is up, a round moves on with what has been done" with scenarios {
  with_server(four, options: short_game, () => {
    _ = start_team_round()
    skip_output(four)
    wait(115s)

    // A draft doesn't buy more time.
    expect send("ann", "write puss").starts_with("* Only 20s to go.\n")
    expect receive("bob") == "* Only 20s to go.\n"
    wait(6s)
    expect receive("bob").contains("1 | P U S S ")

    _ = send("bob", "crawl a1")
    wait(121s)
    expect receive("cy").contains("1 | ~ U S S ")
    wait(121s)
    expect receive("cy").contains("Nobody guessed.\nThe errand was: feed the cat")

    wait(5m)
    expect send("cy", "who") == "Lettuce (0 points): ann, cy\nRadish (0 points): bob, di\n"
  })
}

test "the clock posts a wild note, and the guessers then get a full turn" with scenarios {
  with_server(two, options: "--turns 1 --time 2s", () => {
    _ = start_wild_round()
    wait(3s)
    expect receive("ann").contains(wild_scores(0, "ann, bob", 3))

    _ = send("bob", "start\nwrite x")
    delivery = wait_for_text("ann", "Type: guess")
    expect delivery.contains(", 2s left ---\nThe mail has arrived!")
      and delivery.contains("1 | ~  ")

    since = checkpoint()
    shown = wait_for_text("ann", "Nobody guessed.")
    expect 2000 <= checkpoint().at - since.at <= 3000
    expect shown.contains("Snail 1: a1" + wild_scores(0, "ann, bob", 6) + "The wild snails win!")
  })
}

test "coming and going doesn't buy more time" with scenarios {
  with_server(four, () => {
    _ = start_team_round()
    wait(60s)
    join(["eve"])
    close("eve")
    wait(62s)
    expect receive("cy").contains("* Time's up.")
  })
}

test "a player called 20s doesn't set off the clock's warning by leaving" with scenarios {
  with_server(four, () => {
    _ = start_team_round()
    join(["20s"])
    _ = receive("ann")
    wait(101s)
    warning = receive("ann")
    close("20s")
    expect receive("ann") != warning
  })
}

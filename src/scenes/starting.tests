// Arranging teams, starting a round and changing the kind of game.
import tasks
import server/scenarios
import ../main {
  connect, four, join, receive, send, short_game, skip_output, start_team_round, start_wild_round,
  too_few_for_teams, wild_scores, with_server,
}

fn must_switch_from(team: Str) -> Text {
  "! Each team needs 2 players. Someone on {team} has to type: switch\n"
}

test "newcomers join the smaller team, and may switch" with scenarios {
  with_server(four, () => {
    expect send("di", "switch") == "* di switched to Lettuce.\n"
    expect send("di", "who") == "Lettuce (0 points): ann, cy, di\nRadish (0 points): bob\n"
    connect(["eve"])
    expect send("eve", "eve").contains("* eve joined Radish.")
  })
}

test "the lobby, help and the refusal for short teams offer a wild game" with scenarios {
  with_server([], () => {
    connect(["ann"])
    for line in ["ann", "help", "start", "start teams"] {
      expect send("ann", line).contains("start wild")
    }
  })
}

test "in a new room, four players are told to switch, but three are offered a wild game"
    with scenarios {
  with_server(["ann", "bob", "cy"], () => {
    expect send("ann", "start") == too_few_for_teams
    join(["di"])
    _ = send("ann", "switch")
    expect send("ann", "start") == must_switch_from("Radish")
  })
}

test "four players in a lopsided team game are told to switch, and can then go on" with scenarios {
  with_server(four, options: short_game, () => {
    _ = start_team_round().play_until(:over)
    _ = send("di", "switch")
    for line in ["start", "start teams"] { expect send("di", line) == must_switch_from("Lettuce") }

    _ = send("cy", "switch")
    expect send("cy", "start").contains("Round 2 of 2: mail for Radish")
    expect send("cy", "who") == "Lettuce (3 points): ann, di\nRadish (0 points): bob, cy\n"
  })
}

test "three players may drop a team game for a wild one, but four may not" with scenarios {
  with_server(four, () => {
    _ = start_team_round().play_until(:over)
    skip_output(four)
    expect send("ann", "start wild")
      == "! There are enough players to finish the team game first. Type: who\n"
    expect send("bob", "who") == "Lettuce (3 points): ann, cy\nRadish (0 points): bob, di\n"

    _ = send("di", "quit")
    screens = [send("ann", "start wild"), receive("bob"), receive("cy")]
    for shown in screens {
      expect shown.contains("* The team game is dropped.\n\n--- Round 1 of 6: mail for the village")
    }

    expect screens[1].contains("You're the writer.")
    expect "\n{send("cy", "who")}".starts_with(wild_scores(0, "ann, bob, cy", 0))
  })
}

test "a wild game is dropped for a team game only once there are teams" with scenarios {
  with_server(["ann", "bob", "cy"], () => {
    _ = start_wild_round().play_until(:over)
    expect send("bob", "start teams").starts_with("! Each team needs 2 players.")
    expect send("bob", "start tame") == "! Type it like this: start wild   (or: start teams)\n"
    expect send("bob", "look").contains(wild_scores(3, "ann, bob, cy", 0))

    join(["di"])
    screens = [send("ann", "start teams"), receive("bob"), receive("cy"), receive("di")]
    for shown in screens {
      expect shown.contains("* The wild game is dropped.\n\n--- Round 1 of 6: mail for Lettuce")
      expect shown.count("dropped") == 1
    }

    expect screens.map(shown => shown.contains("You're a snail.")) == [false, true, false, true]
    expect send("cy", "who") == "Lettuce (0 points): ann, cy\nRadish (0 points): bob, di\n"
    _ = send("cy", "write puss\ndone")
    expect send("bob", "done").contains("Still hungry: 3 snails")
    delivery = receive("ann")
    expect delivery.contains("1 | P U S S ") and not delivery.contains("~")
  })
}

test "of those who start different kinds at once, one gets their game" with scenarios {
  with_server(four, options: short_game, () => {
    _ = start_wild_round().play_until(:over)
    skip_output(four)
    starts = [("ann", "start wild"), ("bob", "start teams"), ("cy", "start")]
    replies = simulate(only: [], () => tasks.map(starts, ((player, line)) => send(player, line)))
    expect replies.count(reply => reply.contains("! Wait until this round is over.")) == 2

    shown = receive("di")
    expect shown.count("--- Round") == 1
    expect shown.contains("* The wild game is dropped.") == shown.contains("mail for Lettuce")
  })
}

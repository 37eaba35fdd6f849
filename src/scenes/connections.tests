// Arriving, typing lines and leaving.
import tasks
import server/scenarios { checkpoint, close, send_sigterm, wait, write_bytes }
import ../main { connect, four, receive, send, two, with_server }

test "a newcomer is greeted, and told how to start either kind of game" with scenarios {
  with_server([], () => {
    expect receive("ann") == "_@/  SNAILS ATE THE MAIL  \\@_\nWhat's your name?\n"
    expect send("ann", "ann") == """
      * ann joined Lettuce.
      When each team has 2 players, type: start   (or: help, who, switch)
      Any 2 or more can play against wild snails. Type: start wild

      """

    expect send("ann", "who") == "Lettuce (0 points): ann\nRadish (0 points): (nobody)\n"
    expect send("ann", "say \u{1b}[2J") == "! That line has a character that can't be shown.\n"
  })
}

test "players join, talk and leave" with scenarios {
  with_server(two, () => {
    expect send("ann", "say hello\r") == "<ann> hello\n"
    expect receive("bob") == "<ann> hello\n"

    reply = write_bytes("ann", "quit\nsay too late\n", 1s)
    expect reply.bytes() == "Goodbye.\n"
    expect reply.is_closed()
    expect receive("bob") == "* ann left.\n"
  })
}

test "a name has to be plain and free, and a dropped connection frees it" with scenarios {
  with_server(["ann"], () => {
    connect(["other"])
    expect send("other", "<ann> hi").contains("! A name is 1 to 16")
    expect send("other", "ANN") == "! That name is taken.\nWhat's your name?\n"
    close("ann")
    expect receive("other") == ""
    expect send("other", "ann").contains("* ann joined")
  })
}

test "of those who ask for a name at once, one gets it" with scenarios {
  with_server([], () => {
    connect(["client-0", "client-1", "client-2"])
    replies = simulate(only: [], () => tasks.map_index(3, i => send("client-{i}", "ann")))
    expect replies.count(reply => reply.contains("* ann joined")) == 1
    expect replies.count(reply => reply.contains("! That name is taken.")) == 2
  })
}

test "a name has 1 to 16 characters, and a line at most 512 bytes" with scenarios {
  with_server([], () => {
    connect(["ann"])
    for name in ["", "x".repeat(17)] { expect send("ann", name).contains("! A name is 1 to 16") }
    expect send("ann", "x".repeat(16)).contains("* {"x".repeat(16)} joined")
    expect send("ann", "say {"a".repeat(508)}").ends_with("> {"a".repeat(508)}\n")
    expect send("ann", "say {"a".repeat(509)}") == "! That line is too long.\n"
  })
}

test "a typo or a long line doesn't cost a player their seat" with scenarios {
  with_server(["ann"], () => {
    expect send("ann", "sya hi") == "! That isn't a command. Type: help\n"
    expect send("ann", "say {"a".repeat(5000)}") == "! That line is too long.\n"
    expect send("ann", "\nsay hi") == "<ann> hi\n"
  })
}

test "every line gets an answer, even if it changes nothing" with scenarios {
  with_server(four, () => {
    _ = send("ann", "start\nwrite puss")
    expect send("ann", "write PUSS").contains("1 | P U S S ")
    expect send("ann", "look").contains("1 | P U S S ")
    expect send("ann", "crawl z9") == "! There's no square z9. They run from a1 to j4.\n"
  })
}

test "a minute's silence closes a connection only if it has no name" with scenarios {
  with_server(["ann"], () => {
    _ = receive("mute")
    wait(58s)
    expect receive("mute") == ""
    wait(3s)
    expect receive("mute") == "! You took too long to give a name.\n"
    wait(1h)
    expect send("ann", "say hi") == "<ann> hi\n"
  })
}

test "a shutdown says goodbye, and doesn't wait for idle players" with scenarios {
  with_server(["ann"], () => {
    since = checkpoint()
    send_sigterm()
    expect since.exit_codes() == [0]
    expect checkpoint().at - since.at < 4000
    expect receive("ann") == "The post office is closing. Goodbye.\n"
  })
}

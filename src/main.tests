// These tests run the real main on a simulated network and clock.
import tasks
import server/scenarios { checkpoint, close, send_sigterm, write_bytes }

// Ann and cy join Lettuce, and bob and di join Radish.
const four: [Str] = ["ann", "bob", "cy", "di"]

fn with_server(scene: fn()) {
  scenarios.run(
    main,
    settings: ["--listen", "127.0.0.1:8090", "--errands", "list", "--turns", "1", "--snails", "2"],
    files: [("list", "feed the cat\n")],
    scene,
  )
}

// Types a line on the named connection, and returns all that it hasn't read yet.
fn send(player: Str, line: Str) -> Text {
  write_bytes(player, "{line}\n", 500ms).bytes().utf8_lossy()
}

fn receive(player: Str) -> Text { write_bytes(player, "", 200ms).bytes().utf8_lossy() }

fn skip_output(players: [Str]) {
  for player in players { _ = receive(player) }
}

fn join(players: [Str]) {
  for player in players { _ = send(player, player) }
  skip_output(players)
}

test "players join, talk and leave" with scenarios {
  with_server(() => {
    join(["ann", "bob"])
    expect send("ann", "say hello\r") == "<ann> hello\n"
    expect receive("bob") == "<ann> hello\n"

    reply = write_bytes("ann", "quit\nsay too late\n", 1s)
    expect reply.bytes() == "Goodbye.\n"
    expect reply.is_closed()
    expect receive("bob") == "* ann left.\n"
  })
}

test "a name has to be plain and free, and a dropped connection frees it" with scenarios {
  with_server(() => {
    join(["ann"])
    expect send("other", "<ann> hi").contains("! A name is 1 to 16")
    expect send("other", "ANN") == "! That name is taken.\nWhat's your name?\n"
    close("ann")
    expect receive("other") == ""
    expect send("other", "ann").contains("* ann joined")
  })
}

test "of those who ask for a name at once, one gets it" with scenarios {
  with_server(() => {
    replies = simulate(only: [], () => tasks.map_index(3, i => send("client-{i}", "ann")))
    expect replies.count(reply => reply.contains("* ann joined")) == 1
    expect replies.count(reply => reply.contains("! That name is taken.")) == 2
  })
}

test "a typo or a long line doesn't cost a player their seat" with scenarios {
  with_server(() => {
    join(["ann"])
    expect send("ann", "sya hi") == "! That isn't a command. Type: help\n"
    expect send("ann", "say {"a".repeat(5000)}") == "! That line is too long.\n"
    expect send("ann", "\nsay hi") == "<ann> hi\n"
  })
}

test "a shutdown says goodbye, and doesn't wait for idle players" with scenarios {
  with_server(() => {
    join(["ann"])
    since = checkpoint()
    send_sigterm()
    expect since.exit_codes() == [0]
    expect checkpoint().at - since.at < 4000
    expect receive("ann") == "The post office is closing. Goodbye.\n"
  })
}

test "newcomers join the smaller team, and may switch" with scenarios {
  with_server(() => {
    join(four)
    expect send("di", "switch") == "* di switched to Lettuce.\n"
    expect send("di", "who") == "Lettuce (0 points): ann, cy, di\nRadish (0 points): bob\n"
    expect send("eve", "eve").contains("* eve joined Radish.")
  })
}

test "the server doesn't start with a bad list or a bad option" with scenarios {
  scenarios.run(main, autostart: false, files: [("list", "bake\nto the\n")], () => {
    bad_list = scenarios.run_command("--listen 127.0.0.1:8090 --errands list")
    expect bad_list.exit_code == 1
    expect bad_list.stderr.contains("line 2 of the list of errands: an errand needs a word")
    expect scenarios.run_command("--listen 127.0.0.1:8090 --errands missing").exit_code == 1
    expect scenarios.run_command("--listen 127.0.0.1:8090 --appetite 0").exit_code == 2
  })
}

// How fast lines are read, and what becomes of floods and slow readers.
import tasks
import server/scenarios { checkpoint, wait, write_bytes, write_bytes_until }
import ../main { receive, send, two, with_server }

table Input   | typed: Text {
  line        | "who\n"
  many_lines  | "who\n".repeat(30)
  blank_lines | "\n".repeat(30)
  part_line   | "wh"
  long_line   | "x".repeat(600) + "\n"
  long_part   | "x".repeat(600)
}

// Types the lines on a new connection, quits, and returns all that the server sent there.
fn visit(client: Str, lines: Str) -> Text {
  write_bytes_until(client, "{lines}quit\n", 1m, reply => reply.is_closed()).bytes().utf8_lossy()
}

test "after a burst of 20, lines are handled at 5 a second" with scenarios {
  with_server(["ann"], () => {
    since = checkpoint()
    var heard = send("ann", "say hi\n".repeat(70))
    expect heard.count("<ann>") == 20
    while heard.count("<ann>") < 70 { heard.add(receive("ann")) }
    expect 10_000 <= checkpoint().at - since.at <= 10_300
  })
}

test "a connection gets 5 lines for each second of its life, whatever they are" with scenarios {
  bad_names = "{each("", "ann", "?")}\n".repeat(each(0, 10))
  lines = "{each("", "who", "?", "x".repeat(513))}\n".repeat(each(0, 10))
  with_server(["ann"], () => {
    typed = "{bad_names}pest\n{lines}"
    since = checkpoint()
    expect visit("pest", typed).ends_with("Goodbye.\n")
    expect checkpoint().at - since.at >= 200 * typed.count("\n")
  })
}

test "reconnecting doesn't get a flooder a new burst" with scenarios {
  with_server(["ann"], () => {
    since = checkpoint()
    for number in 0..10 {
      _ = visit("pest{number}", "pest{number}\n{"say hi\n".repeat(19)}")
    }

    said = receive("ann").count("> hi")
    expect said == 190 and said <= 20 + (checkpoint().at - since.at) / 200
  })
}

test "a flood is slowed down, and a player who stops reading is dropped" with scenarios {
  with_server(["ann", "deaf"], () => {
    flood = "say {"x".repeat(500)}\n".repeat(100)
    var heard = send("ann", flood)
    expect heard.count("<ann>") < 30

    for _ in 0..4 {
      wait(20s)
      heard.add(send("ann", flood))
    }

    wait(20s)
    heard.add(receive("ann"))
    expect heard.count("<ann>") == 500
    expect heard.contains("* deaf left.")
  })
}

test "a player who is being slowed down isn't dropped for what others say meanwhile"
    with scenarios {
  talkers = List.filled_by(7, number => "talker{number}")
  with_server(["ann"] + talkers.map(name => name[..]), () => {
    _ = send("ann", "who\n".repeat(21))

    var heard = ""
    burst = "say {"x".repeat(500)}\n".repeat(20)
    _ = tasks.map(talkers, name => send(name, burst))
    for _ in 0..3 { heard.add(receive("ann")) }
    expect heard.count("<talker") == 140 and not heard.contains("too far behind")
  })
}

test "whatever a player has sent, what's said to them goes out at once" with scenarios {
  inputs = [each(Input.all), each(Input.all)]
  with_server(two, () => {
    for input in inputs { _ = write_bytes("ann", input.typed, 10ms) }
    (_, heard) = tasks.all(() => send("bob", "say hi"), () => write_bytes("ann", "", 10ms))
    expect heard.bytes().contains("<bob> hi\n")
  })
}

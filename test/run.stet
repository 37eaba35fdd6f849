// Plays each kind of round on the built server, with the largest list, room, lines and snails that
// it allows. Its path is in PROGRAM, and a free port is in PORT.
import exec
import io
import net
import settings
import tasks
import unix

// Reads until `wanted` has arrived that many times, and returns all that was read.
fn read_until(player: net.Conn, wanted: Str, times: Int = 1) -> Text {
  var text = ""
  while text.count(wanted) < times {
    text.add((player.next() else panic("never got {wanted}, but: {text}")).utf8_lossy())
  }

  text
}

fn play_wild_round(players: [net.Conn]) {
  players[0].add("start wild\nwrite {"z".repeat(40)}\nredeal\ndone\n".bytes)
  delivery = read_until(players[1], "Type: guess")
  if not delivery.contains("* p0 took a new errand.") { panic("no redeal: {delivery}") }
  if delivery.count("~") != 40 { panic("wrong remains: {delivery}") }

  players[1].add("guess cow\n".bytes)
  for player in players { _ = read_until(player, "Wild snails (3 points)") }
  for player in players { player.add("who\n".bytes) }
  for player in players { _ = read_until(player, "Radish: p1, ") }
}

fn play_team_round(writer: net.Conn, snail: net.Conn, guesser: net.Conn) {
  writer.add("start teams\nwrite {"z".repeat(40)}\nredeal\ndone\n".bytes)
  briefing = read_until(snail, "Still hungry: 40 snails")
  if briefing.count("You're a snail.") != 2 { panic("no redeal: {briefing}") }
  snail.add("crawl {"a1 b1 ".repeat(20)}\n".repeat(40).bytes)
  delivery = read_until(guesser, "Type: guess")
  if not delivery.contains("1 | ~ ~ Z Z") or delivery.count("Z") != 38 {
    panic("wrong remains: {delivery}")
  }

  guesser.add("guess ox\n".bytes)
  _ = read_until(writer, "Lettuce (3 points)")
}

fn main() {
  program = Env.get("PROGRAM") else panic("PROGRAM isn't set")
  port = settings.port("PORT") else panic("PORT isn't set")
  largest_list = "ox\n".repeat((1 << 20) / 3) + "\n"
  io.save("too-long", largest_list + "\n")
  refused = exec.any_program(program, ["--listen", "127.0.0.1:{port}", "--errands", "too-long"])
  :started(doomed) = exec.start(refused, exec.Start {}) else panic("the server didn't start")
  if tasks.limit_waits(20s, () => Exec.wait(doomed)) is not :exited(1) {
    panic("a list of over 1 MiB wasn't refused")
  }

  io.save("list", largest_list)
  command = exec.any_program(program, [
    "--listen",
    "127.0.0.1:{port}",
    "--errands",
    "list",
    "--snails",
    "40",
    "--appetite",
    "40",
  ])
  :started(server) = exec.start(command, exec.Start { output: :pipe, error: :inherit })
    else panic("the server didn't start")
  if Exec.stream(server, :output)?.next() is none { panic("the server didn't start") }

  var players = List<net.Conn>()
  for _ in 0..100 { players.push(net.connect("127.0.0.1", port)) }
  for number, player in players {
    player.add("p{number}\n".bytes)
    _ = read_until(player, "* p{number} joined")
  }

  _ = read_until(net.connect("127.0.0.1", port), "! The server is full.")

  for player in players { player.add("say {"x".repeat(508)}\n".bytes) }
  for player in players { _ = read_until(player, "x\n", times: 100) }
  play_wild_round(players)
  play_team_round(players[2], players[1], players[0])

  // On Windows, :term is a kill.
  stopped = exec.stop(server, :term, 10s)
  if stopped is not :exited(0) and Process.system() is not :windows {
    panic("the server didn't stop cleanly")
  }
}

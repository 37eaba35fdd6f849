import cli
import io
import net
import tasks
import server/listener
import ./deck
import ./game { Game, Rules }
import ./room { Shared }
import ./secrecy
import ./snails
import ./talk

const max_list_size = 1 << 20

// Hosts Snails Ate the Mail, a word game for two or more. Players connect with nc or telnet.
data Options is cli.Cli {
  listen: net.Address,  // where players connect
  errands: cli.File?,  // your list of errands, one on each line, in place of the standard one
  turns: game.Turns = 3,  // how many times each team writes; a wild game has twice as many rounds
  snails: snails.Count = 3,  // how many trails cross each note
  appetite: snails.Count = 4,  // the most squares in one trail
  time: game.TurnTime = 2m,  // how long players have to write, to crawl and to guess
}

fn main() {
  options = cli.read<Options>("snails")
  list = if options.errands is some(file) {
    // A comment may be in any encoding. An errand is still refused unless it's ASCII.
    io.read(file.path(), max_list_size).utf8_lossy()
  } else {
    deck.standard_list
  }

  errands = deck.parse(list, fresh_seed())
  rules = Rules {
    turns: options.turns,
    snail_count: options.snails,
    appetite: options.appetite,
    turn_time: options.time,
  }

  with Shared = room.new(Game(rules, errands, fresh_seed())) {
    has_listened = listener.serve(
      options.listen.host,
      options.listen.port,
      talk.options,
      port => Console.line("listening on {options.listen.line_with_port(port)}"),
      connection => talk.handle_connection(edit connection),
      talk.send_goodbye,
      background: room.run_clock,
    )
    if not has_listened { tasks.quit(1) }
  }
}

fn fresh_seed() -> u64 { Random.bytes(8).load_le64(0) }

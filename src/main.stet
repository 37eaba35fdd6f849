import cli
import net
import tasks
import server/listener
import ./room { Shared }
import ./talk

// Hosts Snails Ate the Mail, a word game for two teams. Players connect with nc or telnet.
data Options is cli.Cli {
  listen: net.Address,  // where players connect
}

fn main() {
  options = cli.read<Options>("snails")
  with Shared = room.new() {
    has_listened = listener.serve(
      options.listen.host,
      options.listen.port,
      talk.options,
      port => Console.line("listening on {options.listen.line_with_port(port)}"),
      connection => talk.handle_connection(edit connection),
      talk.send_goodbye,
    )
    if not has_listened { tasks.quit(1) }
  }
}

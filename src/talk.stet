// Handles one connection: asks for a name, and then passes lines to and from the room.
import net
import shared_state
import tasks
import server/listener
import ./command
import ./pace { Pace }
import ./room { Shared }

const max_line_size = 512
const max_name_size = 16

pub const options: listener.Options = listener.Options {
  max_connections: 100,
  shutdown_timeout: 4s,
  files_per_connection: 0,
  memory_per_connection: 160 << 10,  // One outbox can fill while another is being sent.
  limits: tasks.Limits { cpu: :per_slice(10s), memory: 16 << 20 },
}

// However the connection ends, the player leaves the room.
unique type Seat { name: Text } cleanup leave(name)

fn leave(name: Str) {
  shared_state.change(Shared, (state, tx) => state.leave(edit tx, name))
}

pub fn handle_connection(edit connection: listener.Connection) {
  connection.send("_@/  SNAILS ATE THE MAIL  \\@_\n")
  var pace = Pace(), is_too_long = false
  seat = take_seat(edit connection, edit pace)
  connection.idle_timeout = forever  // A player may only watch. TCP keepalive drops a dead one.
  output = room.output_for(seat.name)
  loop {
    outbox = shared_state.change(Shared, (state, _) => state.take_outbox(seat.name))
    connection.send(outbox.text)
    if outbox.is_last { return }

    // Each wait has to end when there's output, or a player who reads it all could fall behind.
    connection.mark_idle()
    if pace.delay() is some(delay) {
      connection.flush()  // Output is held back while more lines are waiting to be read.
      _ = connection.wait_for(output, delay, () => has_output(seat.name))
      continue
    }

    line = connection.read_line_or(
      max_line_size,
      output,
      () => has_output(seat.name),
    ) catch :too_long {
      pace.count_line()
      connection.skip(max_line_size)
      is_too_long = true
      continue
    }

    typed = line else continue
    pace.count_line()
    if replace(edit is_too_long, false) {
      refuse(seat.name, "That line is too long.")
    } else if not typed.trim().is_empty() {
      run_line(seat.name, typed)
    }
  }
}

fn has_output(name: Str) -> Bool { shared_state.read(Shared, state => state.has_output(name)) }

fn take_seat(edit connection: listener.Connection, edit pace: Pace) -> Seat {
  loop {
    connection.send("What's your name?\n")
    connection.mark_idle()
    while pace.delay() is some(delay) {
      connection.flush()
      if tasks.sleep(delay) is not :woke { fail listener.EndReason.draining }
    }

    name = connection.read_line(max_line_size).utf8_lossy().trim().lower_ascii()
    pace.count_line()
    if not is_name(name) {
      connection.send("! A name is 1 to {max_name_size} letters (a to z) or digits.\n")
      continue
    }

    if shared_state.change(Shared, (state, tx) => state.join(edit tx, name)) {
      return Seat { name }
    }

    connection.send("! That name is taken.\n")
  }
}

// Everyone sees the name, so it mustn't be able to pass for a message.
fn is_name(text: Str) -> Bool {
  1 <= text.size <= max_name_size and text.bytes.all(byte => byte.is_letter() or byte.is_digit())
}

fn run_line(name: Str, line: [u8]) {
  typed = command.parse(line) catch why { return refuse(name, "{why}") }
  shared_state.change(Shared, (state, tx) => state.run(edit tx, name, typed)) catch why {
    refuse(name, "{why}")
  }
}

fn refuse(name: Str, why: Str) {
  shared_state.change(Shared, (state, tx) => state.tell(edit tx, name, "! {why}"))
}

pub fn send_goodbye(socket: net.Conn, reason: listener.EndReason) {
  match reason {
    :full => _ = Net.write(socket, "! The server is full.\n")
    :draining => _ = Net.write(socket, "The post office is closing. Goodbye.\n")
    :idle => _ = Net.write(socket, "! You took too long to give a name.\n")
    :too_long => _ = Net.write(socket, "! That line is too long.\n")
    :stopped(_) | :closed | :aborted => {}
  }
}

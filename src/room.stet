// The state that all connections share, and who is told what when it changes.
import shared_state { SharedState, Table, Tx, Visitor }
import tasks
import ./command { Command }
import ./game { Game, Kind }
import ./screen

const max_outbox_size = 64 << 10  // A player who falls further behind than this is disconnected.
const warning_time = 20s
const output_added = tasks.Notify.new()

// What a player has yet to be sent. If `is_last` is set, the connection ends after that.
pub data Outbox { text: Text = "", is_last: Bool = false }

pub shared port Shared = SharedState<Room>
pub type Room { game: Game, time_left: Duration = 0s, outboxes: Table<Text, Outbox> = Table() }

fn Room.visit_tables(edit self, edit visitor: Visitor) { @outboxes.visit(edit visitor) }

pub fn new(take game: Game) -> SharedState<Room> {
  shared_state.new(Room { game }, Room.visit_tables)
}

// Returns false if the name is taken.
pub fn Room.join(edit self, edit tx: Tx, name: Str) -> Bool {
  if @outboxes.has(name) { return false }
  @outboxes.put(name, Outbox {})
  @game.join(name)
  @announce(edit tx, name, "joined {@game.player(name).team.title}")
  @show(edit tx, name)
  true
}

pub fn Room.leave(edit self, edit tx: Tx, name: Str) {
  @announce(edit tx, name, "left")
  @outboxes.remove(name)
  @change_game(edit tx, game => game.leave(name))
}

// A command that's refused fails with the reason, and so changes nothing.
pub fn Room.run(edit self, edit tx: Tx, name: Str, typed: Command) {
  match typed {
    :start(kind) => @start(edit tx, kind else @game.kind)
    :move(:redeal) => @redeal(edit tx, name)
    :move(move) => {
      before = @game.view(name)
      @change_game(edit tx, game => game.play(name, move))

      // A repeated draft gets an answer too.
      if @game.view(name) == before { @show(edit tx, name) }
    }
    :look => @show(edit tx, name)
    :who => @tell(edit tx, name, screen.who(@game, @game.player(name).role))
    :switch => {
      @game.switch_team(name)
      @announce(edit tx, name, "switched to {@game.player(name).team.title}")
    }
    :say(text) => @say(edit tx, name, text)
    :help => @tell(edit tx, name, screen.help)
    :quit => {
      @tell(edit tx, name, "Goodbye.")
      @outboxes.at_to_edit(name).is_last = true
    }
  }
}

fn Room.start(edit self, edit tx: Tx, kind: Kind) {
  // If the start is refused, this is undone with the rest of the command, and is never sent.
  if kind != @game.kind and @game.is_unfinished() {
    @tell_everyone(edit tx, "* The {@game.kind.title} is dropped.")
  }

  @change_game(edit tx, game => game.start_round(kind))
}

// This goes around `change_game`, which would send the new screens at once, and only to those whose
// view has changed. Here they follow the news, and the news depends on what became of the draft.
// The turn stays the same, so there's no clock to restart.
fn Room.redeal(edit self, edit tx: Tx, name: Str) {
  claim @time_left == old @time_left

  had_draft = @has_draft(name)
  @game.play(name, :redeal)
  @tell_everyone(edit tx, "* {name} took a new errand.")
  if had_draft and not @has_draft(name) {
    @tell(edit tx, name, "* Your draft had one of the new errand's words, so it's dropped.")
  }

  // They're shown it even if the same errand has come up again.
  for player in @game.players.filter(other => other.role is :writer | :snail) {
    @show(edit tx, player.name)
  }
}

fn Room.has_draft(self, name: Str) -> Bool { @game.view(name) is some(:composing(_, some(_), _)) }

fn Room.say(edit self, edit tx: Tx, name: Str, text: Str) {
  to = if @game.turn() is none { "" } else { " to the {@game.player(name).role.name}s" }
  for listener in @game.audience(name) { @tell(edit tx, listener.name, "<{name}{to}> {text}") }
}

fn Room.announce(edit self, edit tx: Tx, name: Str, deed: Str) {
  player = @game.player(name)
  for listener in @game.players.filter(other => not player.is_hidden(other.role, @game.turn())) {
    @tell(edit tx, listener.name, "* {name} {deed}.")
  }
}

// Counts down each turn, so that an absent player can't hold up the game.
pub fn run_clock() {
  while tasks.sleep(1s) is :woke {
    tasks.isolated(() => shared_state.change(Shared, (room, tx) => room.tick(edit tx))) catch why {
      Log.line("the clock missed a tick: {why}")
    }
  }
}

fn Room.tick(edit self, edit tx: Tx) {
  if @game.turn() is none { return }

  // A turn starts between ticks, so it ends on the tick after its last whole second.
  if @time_left == 0s {
    @tell_everyone(edit tx, "* Time's up.")
    @change_game(edit tx, game => game.time_out())
  } else {
    had_plenty = @time_left > warning_time
    @time_left -= min(@time_left, 1s)
    if had_plenty and @time_left <= warning_time {
      @tell_everyone(edit tx, "* Only {@time_left} to go.")
    }
  }
}

// Changes the game, and shows it again to each player whose view of it has changed.
fn Room.change_game<E>(edit self, edit tx: Tx, change: fn(edit Game) fails E) fails E {
  before = @game
  change(edit @game)
  if @game.turn() != before.turn() { @time_left = @game.rules.turn_time }
  for name in @outboxes.keys() {
    if @game.view(name) != before.view(name) { @show(edit tx, name) }
  }
}

fn Room.show(edit self, edit tx: Tx, name: Str) {
  claim (old self).is_told(self, name, screen.look(@game, name, @time_left))

  @tell(edit tx, name, screen.look(@game, name, @time_left))
}

pub fn Room.tell(edit self, edit tx: Tx, name: Str, text: Str) {
  claim (old self).is_told(self, name, text)

  edit outbox = @outboxes.at_to_edit(name)
  if outbox.is_last { return }
  outbox.is_last = outbox.text.size + text.size > max_outbox_size
  outbox.text.add(if outbox.is_last { "! You fell too far behind." } else { text })
  outbox.text.push('\n')
  tx.wake_all(output_for(name))
}

// In `later`, the text has been added whole to this player's outbox and to nobody else's, unless
// they had quit or are too far behind.
spec fn Room.is_told(self, later: Room, name: Str, text: Str) -> Bool {
  @outboxes.get(name) is some(before)
    and later.outboxes.get(name) is some(after)
    and (if not before.is_last and before.text.size + text.size <= 65_536 {
      not after.is_last and after.text.bytes == before.text.bytes + text.bytes + "\n"
    })
    and every other: Text {
      other == name or later.outboxes.get(other) == @outboxes.get(other)
    }
}

fn Room.tell_everyone(edit self, edit tx: Tx, text: Str) {
  for name in @outboxes.keys() { @tell(edit tx, name, text) }
}

// What a player's task waits on until `has_output` is true.
pub fn output_for(name: Str) -> tasks.Notify { output_added.derive_from_text(name) }

pub fn Room.has_output(self, name: Str) -> Bool { @outboxes.at(name).text != "" }

pub fn Room.take_outbox(edit self, name: Str) -> Outbox {
  replace(edit @outboxes.at_to_edit(name), Outbox {})
}

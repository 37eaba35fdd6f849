import sim
import ./deck
import ./errand { Errand }
import ./game { Rules }
import ./grid { Square }
import ./note { ForbiddenWord }
import ./round { Mail }
import ./screen { points_of }

type Person = ann | bob | cy | di | eve

type Action =
  | come_or_go
  | start
  | start_teams
  | start_wild
  | write
  | redeal
  | crawl
  | guess
  | bad_guess
  | done
  | look
  | who
  | switch
  | blab
  | tick
  | take_turn

// A room whose two errands are to feed `animal`, and whose writers always write `note`. When they
// take turns, they play this `kind` of game.
type World { room: Room, animal: Text, note: Text, kind: Kind }

fn World.new(animal: Str, note: Str, kind: Kind = :teams, seed: u64 = 0) -> World {
  rules = Rules { turns: 1, snail_count: 2, appetite: 2, turn_time: 1s }
  room = Room { game: Game(rules, deck.parse("feed the {animal}\nfeed my {animal}", 0), seed) }
  var world = World { room, animal, note, kind }
  for person in Person.all { world.act(person.name, :come_or_go) }
  world
}

// Does something as `name`. As on the server, a refusal drops the draft and is sent to the player.
fn World.act(edit self, name: Str, action: Action) {
  var draft = @room, tx = Tx.for_test()
  if not @room.outboxes.has(name) {
    _ = @room.join(edit tx, name)
    return
  }

  knows_errand = @room.game.player(name).role is :writer | :snail
  typed: Command = match action {
    :come_or_go => return @room.leave(edit tx, name)
    :tick => return @room.tick(edit tx)
    :take_turn => return @take_turn()
    :start => :start(none)
    :start_teams => :start(:teams)
    :start_wild => :start(:wild)
    :write => :move(:write(if knows_errand { @note } else { "dog okapi pig" }))
    :redeal => :move(:redeal)
    :crawl => :move(:crawl([Square.numbered(0)]))
    :guess => :move(:guess("feed"))
    :bad_guess => :move(:guess("dog okapi pig"))
    :done => :move(:done)
    :look => :look
    :who => :who
    :switch => :switch
    :blab => :say(if knows_errand and @room.game.turn() is not none { @animal } else { "no idea" })
  }

  draft.run(edit tx, name, typed) catch why { return @room.tell(edit tx, name, "! {why}") }
  @room = draft
}

// Random actions seldom get far by themselves.
fn World.take_turn(edit self) {
  turn = @room.game.turn()
  player = @room.game.players.first_where(player => turn is none or turn == player.role)
    else panic("the game is waiting for nobody")
  name = copy player.name
  if turn is none {
    return @act(name, if @kind is :wild { :start_wild } else { :start_teams })
  }

  for action in [Action.write, :crawl, :guess, :done] { @act(name, action) }
}

// Plays some turns, perhaps has eve come back as an onlooker, and then takes the steps.
fn with_warm_up(steps: [(Person, Action)]) -> List<(Person, Action)> {
  turns = List.filled(Sim.below(9), (Person.ann, Action.take_turn))
  turns + List.filled(2 * Sim.below(2), (Person.eve, Action.come_or_go)) + steps
}

test "whatever players do, the game never sticks, screens keep up and guessers learn no secret" (
  steps: List<(Person, Action)>,
) {
  var world = World("okapi", "zebra", each(Kind.all))
  for (person, action) in with_warm_up(steps) {
    before = copy world.room.game
    world.act(person.name, action)
    game = copy world.room.game
    turn = game.turn()
    expect turn is none or game.players.any(player => turn == player.role)
    expect game.round_number <= 2

    for player in game.players {
      text = world.room.take_outbox(player.name).text
      is_new = not before.players.any(earlier => earlier.name == player.name)
      if is_new or game.view(player.name) != before.view(player.name) {
        expect text.contains(screen.look(game, player.name, world.room.time_left))
      }

      if player.role is :writer | :snail or turn is none { continue }
      expect not text.lower_ascii().contains("okapi")
      expect turn == :guesser or not text.contains("E B R A")
      expect not text.contains("Snail 1")
    }
  }
}

// The notes differ only in a1, which players' snails always eat, and wild ones sometimes do.
fn expect_same_lines_in_two_worlds(steps: [(Person, Action)], seed: u64 = 0) {
  kind = each(Kind.all)
  var one = World("okapi", "zebra", kind, seed)
  var other = World("hippopotamuses", "debra", kind, seed)
  for (person, action) in steps {
    one.act(person.name, action)
    other.act(person.name, action)
    game = copy one.room.game
    expect game.players == other.room.game.players and game.turn() == other.room.game.turn()

    for player in game.players {
      sent = (one.room.take_outbox(player.name), other.room.take_outbox(player.name))
      if player.role is :writer | :snail or game.turn() is none { continue }
      if game.view(player.name) is some(:delivered(remains, _)) and remains.marks[0] == 'Z' {
        expect sent.0.text.replace("1 | Z ", "1 | D ") == sent.1.text
      } else {
        expect sent.0 == sent.1
      }
    }
  }
}

test "guessers and onlookers are sent the same lines, whatever the errand and the note" (
  steps: List<(Person, Action)>,
  seed: u64,
) {
  expect_same_lines_in_two_worlds(with_warm_up(steps), seed)
}

test "no one action, by any role in any turn, tells a guesser or an onlooker a secret" {
  turns = List.filled(each(1..=3), (Person.ann, Action.take_turn))
  eve_comes_back = List.filled(2, (Person.eve, Action.come_or_go))
  expect_same_lines_in_two_worlds(turns + eve_comes_back + [(each(Person.all), each(Action.all))])
}

// Whoever arrives during a round may have just left it, knowing the errand.
test "guessers are sent the same lines, whatever a newcomer to the round is called or does" (
  steps: List<(Person?, Action)>,
) {
  kind = each(Kind.all)
  var visited = World("okapi", "zebra", kind), quiet = World("okapi", "zebra", kind)
  for _ in 0..=Sim.below(3) {
    visited.take_turn()
    quiet.take_turn()
  }

  for (person, action) in [(none, Action.look)] + steps + [(some(Person.cy), Action.who)] {
    if person is some(player) {
      visited.act(player.name, action)
      quiet.act(player.name, action)
    } else if action is not :tick | :take_turn {
      visited.act("feedokapi", action)
    }

    if quiet.room.game.turn() is none { return }
    for player in copy quiet.room.game.players {
      if player.role is not :guesser { continue }
      expect visited.room.take_outbox(player.name) == quiet.room.take_outbox(player.name)
    }
  }
}

test "whatever players do, a wild game's scores add up to 3 for each round that has ended" (
  steps: List<(Person, Action)>,
) {
  var world = World("okapi", "zebra", :wild), ended = 0
  for (person, action) in with_warm_up(steps) {
    was_playing = world.room.game.turn() is not none
    world.act(person.name, action)
    game = copy world.room.game
    if was_playing and game.turn() is none { ended += 1 }
    if game.turn() is not none and game.round_number == 1 { ended = 0 }
    if game.kind is :teams { continue }

    shown = screen.who(game, :guesser)
    expect points_of("Villagers", shown) + points_of("Wild snails", shown) == 3 * ended
  }
}

// What the reveal would have if everyone now let the clock run out.
fn ending_of(take game: Game) -> (Errand, Mail?)? {
  while game.turn() is not none { game.time_out() }
  some(:revealed(chore, mail, _)) = game.view((try game.players.first()).name) else return none
  (chore, mail)
}

// A step with no action is a redeal, so that there are many. The note suits just one of the
// errands.
test "only the writer's first redeal changes the errand, and it gains no time, points or words" (
  steps: List<(Person, Action?)>,
) {
  var world = World("okapi", "my zebra", each(Kind.all)), is_used = false
  for (person, action) in with_warm_up(steps.map(step => (step.0, step.1 else :redeal))) {
    (before, time_left) = (copy world.room.game, world.room.time_left)
    is_present = world.room.outboxes.has(person.name)
    world.act(person.name, action)
    game = copy world.room.game
    (chore, mail) = ending_of(game) else continue
    expect mail is none or not chore.text.contains("my")
    if before.turn() is none {
      is_used = false
    } else if action is not :redeal or not is_present {
      expect chore == ending_of(before)?.0
    } else if before.turn() == :writer
        and before.player(person.name).role is :writer
        and not is_used {
      is_used = true
      expect game.turn() == :writer and world.room.time_left == time_left
      expect screen.who(game, :writer) == screen.who(before, :writer)
    } else {
      expect (chore, mail) == ending_of(before) and world.room.time_left == time_left
      expect game.players.all(player => game.view(player.name) == before.view(player.name))
    }
  }
}

// Types a line as a player would.
fn Room.type_line(edit self, name: Str, line: Str) {
  var tx = Tx.for_test()
  @run(edit tx, name, command.parse(line))
}

// Reads a grid off the screen as a player would: by the row numbers that stand at `indent`.
fn read_grid(shown: Str, indent: Int) -> Text {
  rows =
    shown.lines().filter(line => line.size > indent + 2 and line[indent + 1..].starts_with(" | "))
  expect rows.map(row => row[indent]) == "1234".bytes
  var marks = ""
  for index in 0..40 { marks.push(rows[index / 10][indent + 4 + 2 * (index % 10)]) }
  marks
}

type Typeable = u8 where ' ' <= it < '~'

// Each square is typed by itself, with `_` for a blank, so where it belongs is plain.
test "every surviving letter goes from the typed line to the same square of each screen" (
  squares: [Typeable; 40],
  bites: [Square; 2],
) {
  var typed = "", written = ""
  for byte in squares {
    is_blank = byte is ' ' | '/' | '_'
    typed.push(if is_blank { '_' } else { byte })
    written.push(if is_blank { ' ' } else { byte.upper_ascii() })
  }

  var world = World("okapi", "")
  world.room.type_line("ann", "start")
  world.room.type_line("ann", "write {typed}") catch ForbiddenWord(why) {
    columns = List.filled_by(10, column => written.bytes.chunks(10).map(row => row[column]))
    expect (columns + [copy written.bytes]).any(
      line => line.filter(byte => byte.is_letter()).contains(why.spelling)
    )
    return
  }

  world.room.type_line("ann", "done")
  var remains = copy written.bytes
  for bite in bites {
    for person in Person.all { _ = world.room.take_outbox(person.name) }
    world.room.type_line("bob", "crawl {bite}")
    remains[10 * bite.row + bite.column] = '~'
  }

  for person in Person.all {
    expect read_grid(world.room.take_outbox(person.name).text, 0).bytes == remains
  }

  world.room.type_line("cy", "guess feed")
  for person in Person.all {
    shown = world.room.take_outbox(person.name).text
    expect read_grid(shown, 0) == written and read_grid(shown, 30).bytes == remains
  }
}

test "wild snails eat just the squares that the reveal lists" (written: List<Square>, seed: u64) {
  var typed = List.filled(40, u8('_'))
  for square in written { typed[square.index()] = 'X' }
  var world = World("okapi", typed.utf8_lossy(), :wild, seed)
  for _ in 0..2 { world.take_turn() }
  delivery = world.room.take_outbox("bob").text
  world.take_turn()
  shown = world.room.take_outbox("bob").text

  var remains = typed.replace("_", " ")
  for index, line in shown.lines().filter(each => each.starts_with("Snail")) {
    names = line.strip_prefix("Snail {index + 1}: ") else panic("out of order: {line}")
    for name in names.words() { remains[10 * (name[1] - '1') + (name[0] - 'a')] = '~' }
  }

  expect read_grid(delivery, 0).bytes == remains and read_grid(shown, 30).bytes == remains
}

test "talk reaches all who may hear it" {
  var world = World("okapi", "")
  world.room.type_line("ann", "say hi")
  for person in Person.all {
    expect world.room.take_outbox(person.name).text.ends_with("<ann> hi\n")
  }
}

test "a player may have 64 KiB waiting, and no more" {
  var world = World("okapi", ""), tx = Tx.for_test()
  size = each(65_536, 65_537)
  _ = world.room.take_outbox("ann")
  world.room.tell(edit tx, "ann", "x".repeat(size))
  expect world.room.take_outbox("ann").is_last == (size > 65_536)
}

const not_in_names = ascii_set_where(c => not c.is_letter() and not c.is_digit())

// What ann is sent as a round runs out of time and the others leave.
fn lines_about_no_stranger() -> Text {
  var world = World("okapi", ""), tx = Tx.for_test()
  world.room.type_line("ann", "start")
  world.room.time_left = 1m
  while world.room.game.turn() is not none { world.room.tick(edit tx) }
  for name in ["bob", "cy", "di", "eve"] { world.room.leave(edit tx, name) }
  world.room.type_line("ann", "who")
  world.room.take_outbox("ann").text
}

// What ann is sent about a stranger who joins the empty team, switches and leaves.
fn lines_about(stranger: Str) -> Text {
  var world = World("okapi", ""), tx = Tx.for_test()
  for name in ["bob", "di"] { world.room.leave(edit tx, name) }
  _ = world.room.take_outbox("ann")
  _ = world.room.join(edit tx, stranger)
  world.room.type_line("ann", "who")
  world.room.type_line(stranger, "switch")
  world.room.leave(edit tx, stranger)
  world.room.take_outbox("ann").text
}

test "no word that the server uses makes a name that can pass for one of its messages" {
  (ordinary, about_zed) = (lines_about_no_stranger(), lines_about("zed"))
  var forged = Set<Text>()
  for name in ordinary.lower_ascii().split_in(not_in_names) {
    if name.is_empty() or Person.from_name(name) is not none { continue }
    for line in lines_about(name).lines() {
      if ordinary.lines().has(line) and not about_zed.lines().has(line) { forged.add(line) }
    }
  }

  expect forged.keys() == []
}

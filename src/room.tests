import sim
import ./deck
import ./game { Rules }
import ./grid { Square }

type Person = ann | bob | cy | di | eve

type Action =
  | come_or_go
  | start
  | write
  | crawl
  | guess
  | done
  | look
  | switch
  | blab
  | tick
  | take_turn

// Does something as `name`, on a draft that's dropped if it's refused, as on the server.
fn Room.try_action(edit self, name: Str, action: Action) {
  var draft = self, tx = Tx.for_test()
  if not @outboxes.has(name) {
    _ = @join(edit tx, name)
    return
  }

  typed: Command = match action {
    :come_or_go => return @leave(edit tx, name)
    :tick => return @tick(edit tx)
    :take_turn => return @take_turn()
    :start => :start
    :write => :move(:write("zebra"))
    :crawl => :move(:crawl([Square.numbered(0)]))
    :guess => :move(:guess("feed"))
    :done => :move(:done)
    :look => :look
    :switch => :switch
    :blab => :say(if @game.player(name).role is :guesser { "no idea" } else { "okapi" })
  }

  draft.run(edit tx, name, typed) catch _ { return }
  self = draft
}

// Random actions seldom get far by themselves.
fn Room.take_turn(edit self) {
  player = @game.players.first_where(player => @game.turn() is none or @game.turn() == player.role)
    else panic("the game is waiting for nobody")
  name = copy player.name
  if @game.turn() is none { return @try_action(name, :start) }
  for action in [Action.write, :crawl, :guess, :done] { @try_action(name, action) }
}

test "whatever players do, the game never sticks and guessers learn no secret" (
  steps: List<(Person, Action)>,
) {
  rules = Rules { turns: 1, snail_count: 2, appetite: 2, turn_time: 1s }
  var room = Room { game: Game(rules, deck.parse("feed the okapi", 0)) }
  for person in Person.all { room.try_action(person.name, :come_or_go) }
  for _ in 0..Sim.below(9) {
    room.take_turn()
    for person in Person.all { _ = room.take_outbox(person.name) }
  }

  for (person, action) in steps {
    room.try_action(person.name, action)
    turn = room.game.turn()
    expect turn is none or room.game.players.any(player => turn == player.role)
    expect room.game.round_number <= 2

    for player in copy room.game.players {
      text = room.take_outbox(player.name).text
      if player.role is not :guesser or turn is none { continue }
      expect not text.lower_ascii().contains("okapi")
      expect turn == :guesser or not text.contains("E B R A")
    }
  }
}

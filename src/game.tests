const names: List<Text> = ["ann", "bob", "cy", "di"]
const no_points: Scores = Scores { teams: [0, 0], village: 0 }

// Ann and cy are Lettuce, and bob and di are Radish.
fn game_of_four(turns: Turns = 2) -> Game {
  var game = Game(
    Rules { turns, snail_count: 2, appetite: 3, turn_time: 1m },
    deck.parse("feed the cat", 0),
    0,
  )
  for name in names { game.join(name) }
  game
}

fn Game.named(self, role: Role) -> Text {
  @players.first_where(player => player.role == role)?.name else panic("nobody has that role")
}

fn Game.post_note(edit self, kind: Kind = :teams) {
  @start_round(kind)
  @play(@named(:writer), :write("puss"))
  @play(@named(:writer), :done)
}

fn Game.play_round(edit self, guess: Str, kind: Kind = :teams) {
  @post_note(kind)
  if kind is :teams { @play(@named(:snail), :done) }
  @play(@named(:guesser), :guess(guess))
}

test "teams and writers take turns, and a new game starts from nothing" {
  var game = game_of_four(), writers = List<Text>()
  for guess in ["feed cat", "walk dog", "cat", "feed"] {
    expect not game.is_over()
    game.play_round(guess)
    writers.push(game.named(:writer))
  }

  expect writers == names
  expect game.is_over()
  expect (game.score(:lettuce), game.score(:radish)) == (4, 1)

  game.start_round(:teams)
  expect (game.round_number, game.scores) == (1, no_points)
}

test "a round needs two on each team, and teams are fixed while it lasts" {
  var game = game_of_four()
  expect game.play("ann", :done) fails Refusal.no_round
  game.switch_team("ann")
  expect game.start_round(:teams) fails :lopsided(:radish)
  game.switch_team("bob")
  game.start_round(:teams)
  expect game.switch_team("ann") fails :round_under_way
  expect game.start_round(:teams) fails :round_under_way
}

test "a snail who comes back as a villager can't guess" {
  var game = game_of_four()
  game.post_note()
  game.play("bob", :done)
  game.leave("ann")
  game.leave("bob")
  game.join("bob")
  expect game.player("bob").team == game.village_team()
  expect game.play("bob", :guess("feed cat")) fails round.Refusal.not_your_turn
}

test "a turn is skipped if all of its players have left" {
  var game = game_of_four()
  game.post_note()
  game.leave("bob")
  expect game.turn() == :snail
  game.leave("di")
  expect game.turn() == :guesser
  game.leave("cy")
  expect game.turn() is none
}

test "the game is forgotten when the last player leaves" {
  var game = game_of_four()
  game.play_round("feed cat")
  for name in names { game.leave(name) }
  game.join("eve")
  expect game.view("eve") is none
  expect game.scores == no_points
}

test "a game lasts until both teams have had their turns, however its rounds end" {
  turns: Turns = each(1..=3)
  var game = game_of_four(turns), writers_teams = List<Team>()
  while not game.is_over() {
    game.start_round(:teams)
    writers_teams.push(game.player(game.named(:writer)).team)
    if game.round_number % 3 == 0 { game.play(game.named(:writer), :write("puss")) }
    while game.turn() is not none { game.time_out() }
  }

  expect Team.all.all(team => writers_teams.count(each => each == team) == turns)
  expect game.leader() is none
}

test "each of a team's players writes before any writes again" {
  var game = game_of_four(6), writers = List<Text>()
  for name in ["eve", "flo"] { game.join(name) }
  while not game.is_over() {
    game.start_round(:teams)
    writers.push(game.named(:writer))
    game.time_out()
  }

  expect writers.join(" ") == "ann bob cy di eve flo ann bob cy di eve flo"
}

test "a name that begins another is a different player" {
  var game = game_of_four()
  game.start_round(:teams)
  game.join("an")
  expect game.play("an", :write("puss")) fails round.Refusal.not_your_turn
  game.leave("an")
  expect game.turn() == :writer
}

test "a wild game needs two players, on any teams" {
  var game = game_of_four()
  for name in ["bob", "cy", "di"] { game.leave(name) }
  expect game.start_round(:wild) fails :alone
  game.join("bob")
  if each(true, false) { game.switch_team("bob") }
  game.start_round(:wild)
  expect game.start_round(each(Kind.all)) fails :round_under_way
}

test "in a wild game, whoever has waited longest writes, and everyone else guesses" {
  var game = game_of_four(3), writers = List<Text>()
  game.switch_team("bob")
  while not game.is_over() {
    game.start_round(:wild)
    expect game.players.count(player => player.role is :guesser) == game.players.size - 1
    writers.push(game.named(:writer))
    if game.round_number == 1 { game.join("eve") }
    game.time_out()
  }

  expect writers.join(" ") == "ann bob cy di ann eve"
}

test "four players have to finish their team game, but three may drop it" {
  var game = game_of_four()
  game.play_round("feed cat")
  if each(true, false) { game.switch_team("di") }
  expect game.start_round(:wild) fails :team_game_unfinished
  game.leave("di")
  game.start_round(:wild)
  expect (game.round_number, game.score(:lettuce)) == (1, 0)
}

test "a finished game of either kind may be followed by either" {
  (first, second) = (each(Kind.all), each(Kind.all))
  var game = game_of_four(1)
  while not game.is_over() { game.play_round("feed cat", first) }
  game.post_note(second)
  expect (game.kind, game.round_number, game.scores) == (second, 1, no_points)
  expect game.turn() == if second is :wild { Role.guesser } else { Role.snail }
}

test "a room that empties goes back to team games" {
  var game = game_of_four()
  game.start_round(:wild)
  for name in names { game.leave(name) }
  expect game.kind == :teams
}

fn Game.wild_scores(self) -> (Int, Int) { (@village_score(), @wild_snails_score()) }

test "the wild snails get the rest of a round's 3 points, once it's over" {
  var game = game_of_four()
  for (guess, scores) in [("feed cat", (3, 0)), ("feed dog", (4, 2)), ("walk dog", (4, 5))] {
    game.play_round(guess, :wild)
    expect game.wild_scores() == scores
  }

  game.post_note(:wild)
  expect game.wild_scores() == (4, 5)
  game.time_out()
  expect game.wild_scores() == (4, 8)
  game.start_round(:wild)
  expect game.wild_scores() == (0, 0)
}

test "the wild snails get all 3 points if the writer or the guessers are late or leave" {
  var game = game_of_four()
  absent = each(Role.writer, Role.guesser)
  if absent is :writer { game.start_round(:wild) } else { game.post_note(:wild) }
  if each(true, false) {
    game.time_out()
  } else {
    for player in game.players.filter(other => other.role == absent) { game.leave(player.name) }
  }

  expect game.wild_scores() == (0, 3)
}

fn Game.errand_shown(self) -> Text {
  some(:composing(errand, _, _)) = @view(@named(:writer)) else panic("nobody is writing")
  errand.text
}

test "each round's writer may redeal, and takes just what the next round would have had" (
  seed: u64,
) {
  var game = game_of_four(), list = deck.parse("bake\nmow\nsweep", seed)
  game.deck = list
  kind = each(Kind.all)
  while not game.is_over() {
    game.start_round(kind)
    expect game.errand_shown() == list.deal().text
    expect game.play(game.named(:guesser), :redeal) fails round.Refusal.not_your_turn
    game.play(game.named(:writer), :redeal)
    expect game.play(game.named(:writer), :redeal) fails round.Refusal.already_redealt
    expect game.errand_shown() == list.deal().text
    game.time_out()
  }
}

// Returns the refusal as players read it, or none if the round began.
fn Game.try_start(edit self, kind: Kind) -> Text? {
  @start_round(kind) catch why { return "{why}" }
  none
}

test "however two or more are split, doing what a refused start says gets a round going" {
  size = each(2..=7)
  on_lettuce = each(0..=size)
  var game = game_of_four()
  if each(true, false) { game.play_round("feed cat", each(Kind.all)) }
  for name in names[min(size, 4)..] { game.leave(name) }
  while game.players.size < size { game.join("p{game.players.size}") }
  for at, player in copy game.players {
    if (player.team is :lettuce) != (at < on_lettuce) { game.switch_team(player.name) }
  }

  // An empty team needs two switches.
  for _ in 0..2 {
    advice = game.try_start(:teams) else return
    if advice.ends_with("(or: start wild)") {
      expect game.try_start(:wild) == none
      return
    }

    mover = game.players.first_where(
      player => advice.ends_with("on {player.team.title} has to type: switch")
    ) else panic("nobody is told what to do: {advice}")
    game.switch_team(copy mover.name)
  }

  expect game.try_start(:teams) == none
}

// The players, their teams and the score, from one round to the next.
import ./deck { Deck }
import ./errand { Verdict }
import ./grid { Square }
import ./round { Role, Round, View, are_remains }
import ./snails { Snails }

pub const min_team_size = 2  // A writer and a guesser.

pub table Team | title: Str {
  lettuce      | "Lettuce"
  radish       | "Radish"
}

pub fn Team.other(self) -> Team {
  if self is :lettuce { :radish } else { :lettuce }
}

pub type Turns = Int where it >= 1
pub type TurnTime = Duration where it >= 1s

// `turns` is how many times each team plays the villagers.
pub data Rules {
  turns: Turns,
  snail_count: snails.Count,
  appetite: snails.Count,
  turn_time: TurnTime,
}

pub data Player { name: Text, team: Team, role: Role }

pub type Game {
  pub readonly rules: Rules,
  deck: Deck,
  pub readonly players: List<Player> = [],  // Whoever has waited longest to write comes first.
  pub readonly round_number: Size = 0,
  round: Round? = none,
  scores: [Int; 2] = [0, 0],
  writers_teams: ProofOnly<List<Team>> = proof_only([]),  // One for each round of this game so far.
}
  claim @round_number <= 2 * @rules.turns and (@round is none) == (@round_number == 0)
  claim @writers_teams.count_of(:lettuce) == (@round_number + 1) / 2
  claim @writers_teams.count_of(:radish) == @round_number / 2
  claim if @round is some(current) { current.has_snails(@rules.snail_count, @rules.appetite) }

  // While a round lasts, it has one writer at most, and nobody plays for the other side.
  claim if @round?.turn() is not none {
    @players.count(player => player.role is :writer) <= 1
      and every player in @players { is_on_own_side(player, villagers_in(@round_number)) }
  }

  claim every method { @rules == old @rules }

  // The exceptions say for themselves what they may change.
  claim every method except [play, start_round, leave, reset] { @scores == old @scores }
  claim every method except [start_round, leave, reset] { @round_number == old @round_number }
  claim every method except [play, start_round, leave, reset] { has_same_mail(@round, old @round) }

  // Nobody gets a part in a round that's under way, since they might know its errand.
  claim every method {
    if (old self).turn() is not none {
      every player in @players { player.role is :onlooker or (old @players).has(player) }
    }
  }

spec fn has_same_mail(later: Round?, earlier: Round?) -> Bool {
  if earlier is some(before) {
    later is some(after) and after.has_only_moved_on(before)
  } else {
    later is none
  }
}

spec fn is_on_own_side(player: Player, villagers: Team) -> Bool {
  match player.role {
    :writer | :guesser => player.team == villagers
    :snail => player.team != villagers
    :onlooker => true
  }
}

pub type Move = write(Text) | crawl(List<Square>) | guess(Text) | done

pub type Refusal = round_under_way | no_round | too_few_players | writer_talking

pub Refusal is Shown {
  fn text(self) -> Text {
    match self {
      :round_under_way => "Wait until this round is over."
      :no_round => "No round is under way. Type: start"
      :too_few_players => "Each team needs {min_team_size} players. Type: who"
      :writer_talking => "The writer has to keep quiet until the round is over."
    }
  }
}

pub fn Game.new(rules: Rules, take deck: Deck) -> Game { Game { rules, deck } }

pub fn Game.player(self, name: Str) -> Player {
  claim result.name == name and @players.has(result)

  @players[@position_of(name)]
}

fn Game.position_of(self, name: Str) -> Int {
  @players.find_where(player => player.name == name) else panic("only those who joined can play")
}

pub fn Game.score(self, team: Team) -> Int { @scores[Int(team)] }

pub fn Game.leader(self) -> Team? {
  claim (result is none) == (@score(:lettuce) == @score(:radish))
  claim if result is some(team) { @score(team) > @score(team.other()) }

  Team.all.first_where(team => @score(team) > @score(team.other()))
}

pub fn Game.villagers(self) -> Team { villagers_in(@round_number) }

fn villagers_in(round_number: Size) -> Team {
  if round_number % 2 == 1 { :lettuce } else { :radish }
}

// Whose turn it is, or none between rounds.
pub fn Game.turn(self) -> Role? { @round?.turn() }

pub fn Game.is_over(self) -> Bool {
  // A game ends just when both teams have had the host's number of turns.
  claim result
    == (@turn() is none and every team: Team { @writers_teams.count_of(team) == @rules.turns })

  @round_number / 2 == @rules.turns and @turn() is none
}

pub fn Game.view(self, name: Str) -> View? {
  // The screen's claims start from this view, so its grids have to be this round's.
  claim if result is some(:delivered(remains, _) | :nibbling(_, remains, _)) {
    @round is some(current)
      and current.page() is some(page)
      and are_remains(remains, page, current.trails())
  }

  claim if result is some(:revealed(_, some(mail), _)) {
    @round is some(current)
      and current.page() == mail.original
      and are_remains(mail.remains, mail.original, current.trails())
  }

  @round?.view(@player(name).role)
}

// The secrets are the round's, and the errands that are still to be dealt.
pub spec fn Game.differs_only_in_secrets(self, other: Game) -> Bool {
  @round is some(mine)
    and other.round is some(theirs)
    and mine.differs_only_in_secrets(theirs)
    and @rules == other.rules
    and @players == other.players
    and @round_number == other.round_number
    and @scores == other.scores
}

// Returns those who hear this player talk. During a round, that's only those with the same role.
pub fn Game.audience(self, name: Str) -> List<Player> {
  claim if succeeds and @turn() is not none and @player(name).role is not :guesser {
    every listener in result { listener.role is not :guesser }
  }

  claim if succeeds and @turn() is not none {
    @player(name).role is not :writer
      and every listener in result { listener.role == @player(name).role }
  }

  claim fails == (@turn() is not none and @player(name).role is :writer)
  claim if succeeds {
    every player in @players {
      if @turn() is none or player.role == @player(name).role { result.has(player) }
    }
  }

  if @turn() is none { return @players }
  role = @player(name).role
  if role is :writer { fail Refusal.writer_talking }
  @players.filter(player => player.role == role)
}

// A newcomer to a round may have just left it, and could tell the errand by their choice of name.
pub fn Player.is_hidden(self, from: Role, turn: Role?) -> Bool {
  turn is not none and @role is :onlooker and from is :guesser
}

// A newcomer only watches the round that's under way, since they may have just left it as a snail.
pub fn Game.join(edit self, name: Str) {
  claim @players.last() is some(player) and player.name == name and player.role is :onlooker

  team: Team = if @team_size(:radish) < @team_size(:lettuce) { :radish } else { :lettuce }
  @players.push(Player { name, team, role: :onlooker })
}

fn Game.team_size(self, team: Team) -> Int { @players.count(player => player.team == team) }

pub fn Game.leave(edit self, name: Str) {
  claim @players == (old @players).filter(player => player.name != name)
  claim @players.is_empty() or (@scores == old @scores and @round_number == old @round_number)
  claim @players.is_empty() or has_same_mail(@round, old @round)

  // A turn isn't taken from those who stay.
  claim if @players.any(player => (old self).turn() == player.role) { @turn() == (old self).turn() }

  @players.retain(player => player.name != name)
  if @players.is_empty() { @reset() } else { @skip_empty_turns() }
}

pub fn Game.switch_team(edit self, name: Str) {
  if @turn() is not none { fail Refusal.round_under_way }
  edit player = @players[@position_of(name)]
  player.team = player.team.other()
}

// After the last round, this begins a new game.
pub fn Game.start_round(edit self) {
  claim succeeds
    == ((old self).turn() is none
      and every team: Team { (old @players).count(player => player.team == team) >= 2 })
  claim if fails { identical(self, old self) }
  claim if succeeds {
    @round is some(current) and current.page() is none and current.trails().is_empty()
  }

  claim if succeeds and (old self).is_over() { @round_number == 1 and @scores == [0, 0] }

  // Within a game, the teams take turns and keep their points.
  claim if succeeds and not (old self).is_over() {
    @villagers() != (old self).villagers()
      and @scores == old @scores
      and @round_number == old @round_number + 1
  }

  claim if succeeds {
    every player in @players { (player.role is :snail) == (player.team != @villagers()) }
  }

  if @turn() is not none { fail Refusal.round_under_way }
  if Team.all.any(team => @team_size(team) < min_team_size) { fail Refusal.too_few_players }
  if @is_over() { @reset() }
  @round_number += 1
  @round = Round(@deck.deal(), Snails(@rules.snail_count, @rules.appetite))

  villagers = villagers_in(@round_number)
  for edit player in @players {
    player.role = if player.team == villagers { :guesser } else { :snail }
  }

  position = @players.find_where(player => player.team == villagers) else panic("no team is empty")
  writer = @players.remove(position)
  @writers_teams = proof_only(@writers_teams + [writer.team])
  @players.push(Player { ..writer, role: :writer })
}

pub fn Game.play(edit self, name: Str, move: Move) {
  // Only a guess scores, and only for the villagers.
  claim @score(@villagers().other()) == (old self).score(@villagers().other())
  claim if fails or move is not :guess(_) { @scores == old @scores }
  claim if succeeds { (old self).turn() == @player(name).role }

  // In a player's own turn, a note or a trail is refused only for breaking its rule.
  claim if old @round is some(earlier) and earlier.turn() == (old self).player(name).role {
    if move is :write(text) and earlier.turn() == :writer and grid.lay_out(text) returns page {
      succeeds == earlier.allows_page(page)
    }
  }

  claim if old @round is some(earlier) and earlier.turn() == (old self).player(name).role {
    if move is :crawl(trail) and earlier.turn() == :snail {
      succeeds == earlier.allows_trail(trail)
    }
  }

  // No other move touches the note or the trails.
  claim move is :write(_) or @round?.page() == (old @round)?.page()
  claim move is :crawl(_) or @round?.trails() == (old @round)?.trails()

  // The round gets the note and the trail just as they were given.
  claim if succeeds and move is :write(text) {
    @round is some(current) and current.page() is some(page) and grid.is_layout_of(text, page)
  }

  claim if succeeds and move is :crawl(trail) {
    @round is some(current)
      and old @round is some(earlier)
      and current.trails() == earlier.trails() + [trail]
  }

  // A guess earns the guesser's team just the points of the verdict that everyone is then shown.
  claim if succeeds and move is :guess(text) {
    team = @player(name).team
    @view(name) is some(:revealed(errand, _, some(guess)))
      and guess.text == text
      and errand.deserves(text, guess.verdict)
      and @score(team) == (old self).score(team) + points_for(guess.verdict)
  }

  role = @player(name).role
  villagers = @villagers()
  if @turn() is none { fail Refusal.no_round }
  edit current = @round else panic("a turn belongs to a round")
  match move {
    :write(text) => current.write(role, text)
    :crawl(trail) => current.crawl(role, trail)
    :done => current.finish(role)
    :guess(text) => {
      verdict = current.make_guess(role, text)
      @scores[Int(villagers)] += verdict.points
    }
  }

  spec played = self
  @skip_empty_turns()

  // A guess leaves no turn to skip. Saying so keeps the proof of its points quick.
  prove if move is :guess(_) { identical(self, played) }
}

spec fn points_for(verdict: Verdict) -> Int {
  match verdict {
    :right => 3
    :partly_right => 1
    :wrong => 0
  }
}

// Ends the current turn with whatever has been done so far.
pub fn Game.time_out(edit self) {
  if edit @round is some(current) { current.end_turn() }
  @skip_empty_turns()
}

// The game doesn't wait for a role whose players have all left.
fn Game.skip_empty_turns(edit self) {
  edit current = @round else return
  while current.turn() is some(role) and not @players.any(player => player.role == role) {
    current.end_turn()
  }
}

fn Game.reset(edit self) {
  @round_number = 0
  @round = none
  @scores = [0, 0]
  @writers_teams = proof_only([])
}

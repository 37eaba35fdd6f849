// The players, their teams and the score, from one round to the next.
part game/starting, game/moves

import random { Rng }
import ./deck { Deck }
import ./grid { Square }
import ./round { Role, Round, View, are_remains }
import ./snails { Snails }
import ./verdict { Verdict, is_deserved }

pub const min_team_size = 2     // A writer and a guesser, on each team.
pub const min_wild_players = 2  // A writer and a guesser, in all.

// In a wild game, everyone is a villager, and the server crawls the snails.
pub table Kind | title: Str {
  teams        | "team game"
  wild         | "wild game"
}

pub table Team | title: Str {
  lettuce      | "Lettuce"
  radish       | "Radish"
}

pub fn Team.other(self) -> Team {
  if self is :lettuce { :radish } else { :lettuce }
}

// Those who share a score.
pub type Side = team(Team) | villagers | wild_snails

pub type Turns = Int where it >= 1
pub type TurnTime = Duration where it >= 1s

// `turns` is how many times each team plays the villagers.
pub data Rules {
  turns: Turns,
  snail_count: snails.Count,
  appetite: snails.Count,
  turn_time: TurnTime,
}

// The length of a game of either kind. The host may give any Int, so twice that may not fit in one.
pub fn Rules.rounds(self) -> i128 { 2 * i128(@turns) }

pub data Player { name: Text, team: Team, role: Role }

// A team game uses `teams`, and a wild one `village`.
type Scores { teams: [Int; 2] = [0, 0], village: Int = 0 }

pub type Game {
  pub readonly rules: Rules,
  deck: Deck,
  wild_rng: Rng,  // This isn't the deck's, or trails could give away the errands to come.
  pub readonly kind: Kind = :teams,
  pub readonly players: List<Player> = [],  // Whoever has waited longest to write comes first.
  pub readonly round_number: Size = 0,
  round: Round? = none,
  scores: Scores = Scores {},
  writers_teams: ProofOnly<List<Team>> = proof_only([]),  // One for each round of this game so far.
}
  claim @round_number <= 2 * @rules.turns and (@round is none) == (@round_number == 0)
  claim if @kind is :teams { @writers_teams.count_of(:lettuce) == (@round_number + 1) / 2 }
  claim if @kind is :teams { @writers_teams.count_of(:radish) == @round_number / 2 }
  claim if @round is some(current) { current.has_snails(@rules.snail_count, @rules.appetite) }
  claim if @round is some(current) { current.is_wild() == (@kind is :wild) }
  claim if @kind is :wild {
    0 <= @scores.village <= 3 * rounds_ended(@round_number, @round)
  }

  // While a round lasts, it has one writer at most, and nobody plays for the other side.
  claim if @round?.turn() is not none {
    @players.count(player => player.role is :writer) <= 1 and every player in @players {
      is_on_own_side(player, village_team_in(@kind, @round_number))
    }
  }

  claim every method { @rules == old @rules }

  // The exceptions say for themselves what they may change.
  claim every method except [play, start_round, leave, reset] { @scores == old @scores }
  claim every method except [start_round, leave, reset] { @round_number == old @round_number }
  claim every method except [start_round, leave, reset] { @kind == old @kind }
  claim every method except [play, start_round, leave, reset] { has_same_mail(@round, old @round) }

  // Nobody gets a part in a round that's under way, since they might know its errand.
  claim every method {
    if (old self).turn() is not none {
      every player in @players { player.role is :onlooker or (old @players).has(player) }
    }
  }

spec fn rounds_ended(started: Int, latest: Round?) -> Int {
  if latest is some(current) and current.turn() is not none { started - 1 } else { started }
}

spec fn has_same_mail(later: Round?, earlier: Round?) -> Bool {
  if earlier is some(before) {
    later is some(after) and after.has_only_moved_on(before)
  } else {
    later is none
  }
}

spec fn is_on_own_side(player: Player, village_team: Team?) -> Bool {
  villagers = village_team else return player.role is not :snail
  match player.role {
    :writer | :guesser => player.team == villagers
    :snail => player.team != villagers
    :onlooker => true
  }
}

pub type Refusal =
  | round_under_way
  | no_round
  | too_few_players
  | lopsided(larger: Team)
  | alone
  | team_game_unfinished
  | writer_talking

pub Refusal is Shown {
  fn text(self) -> Text {
    match self {
      :round_under_way => "Wait until this round is over."
      :no_round => "No round is under way. Type: start"
      :too_few_players => "Each team needs {min_team_size} players. Type: who   (or: start wild)"
      :lopsided(larger) =>
        "Each team needs {min_team_size} players. Someone on {larger.title} has to type: switch"
      :alone => "A wild game needs {min_wild_players} players."
      :team_game_unfinished => "There are enough players to finish the team game first. Type: who"
      :writer_talking => "The writer has to keep quiet until the round is over."
    }
  }
}

pub fn Game.new(rules: Rules, take deck: Deck, wild_seed: u64) -> Game {
  Game { rules, deck, wild_rng: random.new(wild_seed) }
}

pub fn Game.player(self, name: Str) -> Player {
  claim result.name == name and @players.has(result)

  @players[@position_of(name)]
}

fn Game.position_of(self, name: Str) -> Int {
  @players.find_where(player => player.name == name) else panic("only those who joined can play")
}

pub fn Game.score(self, team: Team) -> Int { @scores.teams[Int(team)] }

pub fn Game.village_score(self) -> Int { @scores.village }

// The snails get the rest of each round's points, however it ended, so theirs needn't be stored.
pub fn Game.wild_snails_score(self) -> Int {
  claim if @kind is :wild {
    result >= 0 and result + @village_score() == 3 * rounds_ended(@round_number, @round)
  }

  finished_rounds = if @turn() is none { @round_number } else { @round_number - 1 }
  finished_rounds * Verdict.right.points - @village_score()
}

// The side with more points, or none if they're level.
pub fn Game.leader(self) -> Side? {
  claim (result is none) == match @kind {
    :teams => @score(:lettuce) == @score(:radish)
    :wild => @village_score() == @wild_snails_score()
  }

  claim if result is some(side) {
    match side {
      :team(team) => @kind is :teams and @score(team) > @score(team.other())
      :villagers => @kind is :wild and @village_score() > @wild_snails_score()
      :wild_snails => @kind is :wild and @wild_snails_score() > @village_score()
    }
  }

  match @kind {
    :teams => ahead(:team(:lettuce), @score(:lettuce), :team(:radish), @score(:radish))
    :wild => ahead(:villagers, @village_score(), :wild_snails, @wild_snails_score())
  }
}

fn ahead(one: Side, its_points: Int, other: Side, others_points: Int) -> Side? {
  if its_points > others_points { one } else if others_points > its_points { other } else { none }
}

// The team that plays the villagers, or none if everyone does.
pub fn Game.village_team(self) -> Team? { village_team_in(@kind, @round_number) }

fn village_team_in(kind: Kind, round_number: Size) -> Team? {
  if kind is :wild { return none }
  if round_number % 2 == 1 { :lettuce } else { :radish }
}

// Whose turn it is, or none between rounds.
pub fn Game.turn(self) -> Role? { @round?.turn() }

pub fn Game.is_over(self) -> Bool {
  // A team game ends just when both teams have had the host's number of turns.
  claim if @kind is :teams {
    result
      == (@turn() is none and every team: Team { @writers_teams.count_of(team) == @rules.turns })
  }

  claim result == (@turn() is none and @round_number == 2 * @rules.turns)

  @round_number == @rules.rounds() and @turn() is none
}

pub fn Game.is_unfinished(self) -> Bool { @round_number > 0 and not @is_over() }

pub fn Game.view(self, name: Str) -> View? {
  // The screen's claims start from this view, so its grids have to be this round's.
  claim if result is some(:delivered(remains, _) | :nibbling(_, remains, _)) {
    @round is some(current)
      and current.page() is some(page)
      and are_remains(remains, page, current.trails())
  }

  claim if result is some(:revealed(_, some(mail), _)) {
    @round is some(current)
      and current.page() == mail.original
      and current.trails() == mail.trails
      and are_remains(mail.remains, mail.original, current.trails())
  }

  @round?.view(@player(name).role)
}

// The secrets are the round's, and the errands that are still to be dealt.
pub spec fn Game.differs_only_in_secrets(self, other: Game) -> Bool {
  @round is some(mine)
    and other.round is some(theirs)
    and mine.differs_only_in_secrets(theirs)
    and @rules == other.rules
    and @kind == other.kind
    and @players == other.players
    and @round_number == other.round_number
    and @scores == other.scores
}

// Returns those who hear this player talk. During a round, that's only those with the same role.
pub fn Game.audience(self, name: Str) -> List<Player> {
  claim if succeeds and @turn() is not none and @player(name).role is not :guesser {
    every listener in result { listener.role is not :guesser }
  }

  claim if succeeds and @turn() is not none {
    @player(name).role is not :writer
      and every listener in result { listener.role == @player(name).role }
  }

  claim fails == (@turn() is not none and @player(name).role is :writer)
  claim if succeeds {
    every player in @players {
      if @turn() is none or player.role == @player(name).role { result.has(player) }
    }
  }

  if @turn() is none { return @players }
  role = @player(name).role
  if role is :writer { fail Refusal.writer_talking }
  @players.filter(player => player.role == role)
}

// A newcomer to a round may have just left it, and could tell the errand by their choice of name.
pub fn Player.is_hidden(self, from: Role, turn: Role?) -> Bool {
  turn is not none and @role is :onlooker and from is :guesser
}

// A newcomer only watches the round that's under way, since they may have just left it as a snail.
pub fn Game.join(edit self, name: Str) {
  claim @players.last() is some(player) and player.name == name and player.role is :onlooker

  team: Team = if @team_size(:radish) < @team_size(:lettuce) { :radish } else { :lettuce }
  @players.push(Player { name, team, role: :onlooker })
}

fn Game.team_size(self, team: Team) -> Int { @players.count(player => player.team == team) }

pub fn Game.leave(edit self, name: Str) {
  claim @players == (old @players).filter(player => player.name != name)
  claim @players.is_empty() or (@scores == old @scores and @round_number == old @round_number)
  claim @players.is_empty() or has_same_mail(@round, old @round)
  claim @kind == if @players.is_empty() { Kind.teams } else { old @kind }

  // A turn isn't taken from those who stay.
  claim if @players.any(player => (old self).turn() == player.role) { @turn() == (old self).turn() }

  @players.retain(player => player.name != name)
  if @players.is_empty() { @reset(:teams) } else { @skip_empty_turns() }
}

pub fn Game.switch_team(edit self, name: Str) {
  if @turn() is not none { fail Refusal.round_under_way }
  edit player = @players[@position_of(name)]
  player.team = player.team.other()
}

// Ends the current turn with whatever has been done so far.
pub fn Game.time_out(edit self) {
  if edit @round is some(current) { current.end_turn() }
  @skip_empty_turns()
}

// The game doesn't wait for a role whose players have all left.
fn Game.skip_empty_turns(edit self) {
  claim if @players.any(player => (old self).turn() == player.role) { identical(self, old self) }

  edit current = @round else return
  while current.turn() is some(role) and not @players.any(player => player.role == role) {
    current.end_turn()
  }
}

fn Game.reset(edit self, kind: Kind) {
  @kind = kind
  @round_number = 0
  @round = none
  @scores = Scores {}
  @writers_teams = proof_only([])
}

// The players, their teams and the score, from one round to the next.
import random { Rng }
import ./deck { Deck }
import ./grid { Square }
import ./round { Role, Round, View, are_remains }
import ./snails { Snails }
import ./verdict { Verdict, is_deserved }

pub const min_team_size = 2     // A writer and a guesser, on each team.
pub const min_wild_players = 2  // A writer and a guesser, in all.

// In a wild game, everyone is a villager, and the server crawls the snails.
pub table Kind | title: Str {
  teams        | "team game"
  wild         | "wild game"
}

pub table Team | title: Str {
  lettuce      | "Lettuce"
  radish       | "Radish"
}

pub fn Team.other(self) -> Team {
  if self is :lettuce { :radish } else { :lettuce }
}

pub type Turns = Int where it >= 1
pub type TurnTime = Duration where it >= 1s

// `turns` is how many times each team plays the villagers.
pub data Rules {
  turns: Turns,
  snail_count: snails.Count,
  appetite: snails.Count,
  turn_time: TurnTime,
}

// The length of a game of either kind. The host may give any Int, so twice that may not fit in one.
pub fn Rules.rounds(self) -> i128 { 2 * i128(@turns) }

pub data Player { name: Text, team: Team, role: Role }

// A team game uses `teams`, and a wild one `village`.
type Scores { teams: [Int; 2] = [0, 0], village: Int = 0 }

pub type Game {
  pub readonly rules: Rules,
  deck: Deck,
  wild_rng: Rng,  // This isn't the deck's, or trails could give away the errands to come.
  pub readonly kind: Kind = :teams,
  pub readonly players: List<Player> = [],  // Whoever has waited longest to write comes first.
  pub readonly round_number: Size = 0,
  round: Round? = none,
  scores: Scores = Scores {},
  writers_teams: ProofOnly<List<Team>> = proof_only([]),  // One for each round of this game so far.
}
  claim @round_number <= 2 * @rules.turns and (@round is none) == (@round_number == 0)
  claim if @kind is :teams { @writers_teams.count_of(:lettuce) == (@round_number + 1) / 2 }
  claim if @kind is :teams { @writers_teams.count_of(:radish) == @round_number / 2 }
  claim if @round is some(current) { current.has_snails(@rules.snail_count, @rules.appetite) }
  claim if @round is some(current) { current.is_wild() == (@kind is :wild) }
  claim if @kind is :wild {
    0 <= @scores.village <= 3 * rounds_ended(@round_number, @round)
  }

  // While a round lasts, it has one writer at most, and nobody plays for the other side.
  claim if @round?.turn() is not none {
    @players.count(player => player.role is :writer) <= 1 and every player in @players {
      is_on_own_side(player, village_team_in(@kind, @round_number))
    }
  }

  claim every method { @rules == old @rules }

  // The exceptions say for themselves what they may change.
  claim every method except [play, start_round, leave, reset] { @scores == old @scores }
  claim every method except [start_round, leave, reset] { @round_number == old @round_number }
  claim every method except [start_round, leave, reset] { @kind == old @kind }
  claim every method except [play, start_round, leave, reset] { has_same_mail(@round, old @round) }

  // Nobody gets a part in a round that's under way, since they might know its errand.
  claim every method {
    if (old self).turn() is not none {
      every player in @players { player.role is :onlooker or (old @players).has(player) }
    }
  }

spec fn rounds_ended(started: Int, latest: Round?) -> Int {
  if latest is some(current) and current.turn() is not none { started - 1 } else { started }
}

spec fn has_same_mail(later: Round?, earlier: Round?) -> Bool {
  if earlier is some(before) {
    later is some(after) and after.has_only_moved_on(before)
  } else {
    later is none
  }
}

spec fn is_on_own_side(player: Player, village_team: Team?) -> Bool {
  villagers = village_team else return player.role is not :snail
  match player.role {
    :writer | :guesser => player.team == villagers
    :snail => player.team != villagers
    :onlooker => true
  }
}

pub type Move = write(Text) | redeal | crawl(List<Square>) | guess(Text) | done

pub type Refusal =
  | round_under_way
  | no_round
  | too_few_players
  | lopsided(larger: Team)
  | alone
  | team_game_unfinished
  | writer_talking

pub Refusal is Shown {
  fn text(self) -> Text {
    match self {
      :round_under_way => "Wait until this round is over."
      :no_round => "No round is under way. Type: start"
      :too_few_players => "Each team needs {min_team_size} players. Type: who   (or: start wild)"
      :lopsided(larger) =>
        "Each team needs {min_team_size} players. Someone on {larger.title} has to type: switch"
      :alone => "A wild game needs {min_wild_players} players."
      :team_game_unfinished => "There are enough players to finish the team game first. Type: who"
      :writer_talking => "The writer has to keep quiet until the round is over."
    }
  }
}

pub fn Game.new(rules: Rules, take deck: Deck, wild_seed: u64) -> Game {
  Game { rules, deck, wild_rng: random.new(wild_seed) }
}

pub fn Game.player(self, name: Str) -> Player {
  claim result.name == name and @players.has(result)

  @players[@position_of(name)]
}

fn Game.position_of(self, name: Str) -> Int {
  @players.find_where(player => player.name == name) else panic("only those who joined can play")
}

pub fn Game.score(self, team: Team) -> Int { @scores.teams[Int(team)] }

pub fn Game.village_score(self) -> Int { @scores.village }

// The snails get the rest of each round's points, however it ended, so theirs needn't be stored.
pub fn Game.wild_snails_score(self) -> Int {
  claim if @kind is :wild {
    result >= 0 and result + @village_score() == 3 * rounds_ended(@round_number, @round)
  }

  finished_rounds = if @turn() is none { @round_number } else { @round_number - 1 }
  finished_rounds * Verdict.right.points - @village_score()
}

pub fn Game.leader(self) -> Team? {
  claim (result is none) == (@score(:lettuce) == @score(:radish))
  claim if result is some(team) { @score(team) > @score(team.other()) }

  Team.all.first_where(team => @score(team) > @score(team.other()))
}

// The team that plays the villagers, or none if everyone does.
pub fn Game.village_team(self) -> Team? { village_team_in(@kind, @round_number) }

fn village_team_in(kind: Kind, round_number: Size) -> Team? {
  if kind is :wild { return none }
  if round_number % 2 == 1 { :lettuce } else { :radish }
}

// Whose turn it is, or none between rounds.
pub fn Game.turn(self) -> Role? { @round?.turn() }

pub fn Game.is_over(self) -> Bool {
  // A team game ends just when both teams have had the host's number of turns.
  claim if @kind is :teams {
    result
      == (@turn() is none and every team: Team { @writers_teams.count_of(team) == @rules.turns })
  }

  claim result == (@turn() is none and @round_number == 2 * @rules.turns)

  @round_number == @rules.rounds() and @turn() is none
}

pub fn Game.is_unfinished(self) -> Bool { @round_number > 0 and not @is_over() }

pub fn Game.view(self, name: Str) -> View? {
  // The screen's claims start from this view, so its grids have to be this round's.
  claim if result is some(:delivered(remains, _) | :nibbling(_, remains, _)) {
    @round is some(current)
      and current.page() is some(page)
      and are_remains(remains, page, current.trails())
  }

  claim if result is some(:revealed(_, some(mail), _)) {
    @round is some(current)
      and current.page() == mail.original
      and current.trails() == mail.trails
      and are_remains(mail.remains, mail.original, current.trails())
  }

  @round?.view(@player(name).role)
}

// The secrets are the round's, and the errands that are still to be dealt.
pub spec fn Game.differs_only_in_secrets(self, other: Game) -> Bool {
  @round is some(mine)
    and other.round is some(theirs)
    and mine.differs_only_in_secrets(theirs)
    and @rules == other.rules
    and @kind == other.kind
    and @players == other.players
    and @round_number == other.round_number
    and @scores == other.scores
}

// Returns those who hear this player talk. During a round, that's only those with the same role.
pub fn Game.audience(self, name: Str) -> List<Player> {
  claim if succeeds and @turn() is not none and @player(name).role is not :guesser {
    every listener in result { listener.role is not :guesser }
  }

  claim if succeeds and @turn() is not none {
    @player(name).role is not :writer
      and every listener in result { listener.role == @player(name).role }
  }

  claim fails == (@turn() is not none and @player(name).role is :writer)
  claim if succeeds {
    every player in @players {
      if @turn() is none or player.role == @player(name).role { result.has(player) }
    }
  }

  if @turn() is none { return @players }
  role = @player(name).role
  if role is :writer { fail Refusal.writer_talking }
  @players.filter(player => player.role == role)
}

// A newcomer to a round may have just left it, and could tell the errand by their choice of name.
pub fn Player.is_hidden(self, from: Role, turn: Role?) -> Bool {
  turn is not none and @role is :onlooker and from is :guesser
}

// A newcomer only watches the round that's under way, since they may have just left it as a snail.
pub fn Game.join(edit self, name: Str) {
  claim @players.last() is some(player) and player.name == name and player.role is :onlooker

  team: Team = if @team_size(:radish) < @team_size(:lettuce) { :radish } else { :lettuce }
  @players.push(Player { name, team, role: :onlooker })
}

fn Game.team_size(self, team: Team) -> Int { @players.count(player => player.team == team) }

pub fn Game.leave(edit self, name: Str) {
  claim @players == (old @players).filter(player => player.name != name)
  claim @players.is_empty() or (@scores == old @scores and @round_number == old @round_number)
  claim @players.is_empty() or has_same_mail(@round, old @round)
  claim @kind == if @players.is_empty() { Kind.teams } else { old @kind }

  // A turn isn't taken from those who stay.
  claim if @players.any(player => (old self).turn() == player.role) { @turn() == (old self).turn() }

  @players.retain(player => player.name != name)
  if @players.is_empty() { @reset(:teams) } else { @skip_empty_turns() }
}

pub fn Game.switch_team(edit self, name: Str) {
  if @turn() is not none { fail Refusal.round_under_way }
  edit player = @players[@position_of(name)]
  player.team = player.team.other()
}

// Starts the game's next round, or the first of a new game.
pub fn Game.start_round(edit self, kind: Kind) {
  spec is_new_game = kind != (old @kind) or (old self).is_over()
  claim succeeds == (old self).may_start(kind)
  claim if fails { identical(self, old self) }
  claim if succeeds { @kind == kind and @turn() == :writer }
  claim if succeeds {
    @round is some(current)
      and current.page() is none
      and current.trails().is_empty()
      and not current.is_redealt()
  }

  claim if succeeds and is_new_game {
    @round_number == 1 and @scores == Scores { teams: [0, 0], village: 0 }
  }

  // Within a game, the teams take turns and keep their points.
  claim if succeeds and not is_new_game {
    (kind is :wild or @village_team() != (old self).village_team())
      and @scores == old @scores
      and @round_number == old @round_number + 1
  }

  claim if succeeds and kind is :teams {
    every player in @players { (player.role is :snail) == (player.team != @village_team()) }
  }

  // In a wild game, whoever has waited longest writes and goes to the back. Everyone else guesses.
  claim if succeeds and kind is :wild {
    @players.size == (old @players).size
      and @players.last() == Player { ..(old @players)[0], role: :writer }
      and every at in 1..@players.size {
        @players[at - 1] == Player { ..(old @players)[at], role: :guesser }
      }
  }

  @check_start(kind)
  if @needs_new_game(kind) { @reset(kind) }
  @round_number += 1
  @round = deal_round(kind, @rules, edit @deck, edit @wild_rng)
  assign_sides(edit @players, village_team_in(kind, @round_number))
  writers_team = pick_writer(edit @players)
  @writers_teams = proof_only(@writers_teams + [writers_team])
}

fn Game.check_start(self, kind: Kind) {
  if @turn() is not none { fail Refusal.round_under_way }
  has_enough_for_teams = @players.size >= 2 * min_team_size
  match kind {
    :teams => if Team.all.first_where(team => @team_size(team) < min_team_size) is some(short) {
      if has_enough_for_teams { fail Refusal.lopsided(short.other()) }
      fail Refusal.too_few_players
    }
    :wild => {
      if @players.size < min_wild_players { fail Refusal.alone }
      if @kind is :teams and @is_unfinished() and has_enough_for_teams {
        fail Refusal.team_game_unfinished
      }
    }
  }
}

fn Game.needs_new_game(self, kind: Kind) -> Bool { kind != @kind or @is_over() }

// These three take just the fields that they need, since the game's claims don't hold between them.
fn deal_round(kind: Kind, rules: Rules, edit deck: Deck, edit wild_rng: Rng) -> Round {
  rng = if kind is :wild { some(random.new(wild_rng.next())) } else { none }
  Round(deck.deal(), Snails(rules.snail_count, rules.appetite), rng)
}

// Makes each villager a guesser, and everyone else a snail.
fn assign_sides(edit players: List<Player>, village_team: Team?) {
  for edit player in players {
    player.role = if village_team is none or player.team == village_team {
      :guesser
    } else {
      :snail
    }
  }
}

// The first guesser in line becomes the writer, and goes to the back. Returns the writer's team.
fn pick_writer(edit players: List<Player>) -> Team {
  position = players.find_where(player => player.role is :guesser) else panic("there are villagers")
  writer = players.remove(position)
  team = writer.team
  players.push(Player { ..writer, role: :writer })
  team
}

spec fn Game.may_start(self, kind: Kind) -> Bool {
  has_team_rounds_left = @kind is :teams and 0 < @round_number < 2 * @rules.turns
  @turn() is none and match kind {
    :teams => every team: Team { @players.count(player => player.team == team) >= 2 }
    :wild => @players.size >= 2 and not (has_team_rounds_left and @players.size >= 4)
  }
}

pub fn Game.play(edit self, name: Str, move: Move) {
  claim if succeeds { (old self).turn() == @player(name).role }
  claim leaves_the_rest_alone(old self, self, move, succeeds)
  claim if move is :write(text) { follows_write_rules(old self, self, name, text, succeeds) }
  claim if move is :redeal { follows_redeal_rules(old self, self, name, succeeds) }
  claim if move is :crawl(trail) { follows_crawl_rules(old self, self, name, trail, succeeds) }
  claim if move is :guess(text) and succeeds { follows_guess_rules(old self, self, name, text) }

  role = @player(name).role
  village_team = @village_team()
  if @turn() is none { fail Refusal.no_round }
  edit current = @round else panic("a turn belongs to a round")
  match move {
    :write(text) => current.write(role, text)
    :redeal => current.redeal(role, edit @deck)
    :crawl(trail) => current.crawl(role, trail)
    :done => current.finish(role)
    :guess(text) => {
      verdict = current.make_guess(role, text)
      edit score = if village_team is some(team) {
        @scores.teams[Int(team)]
      } else {
        @scores.village
      }

      score += verdict.points
    }
  }

  spec played = self
  @skip_empty_turns()

  // A guess leaves no turn to skip. Saying so keeps the proof of its points quick.
  prove if move is :guess(_) { identical(self, played) }
}

// Only a guess scores, and only for the villagers. Only a redeal changes the errand. No other move
// touches the note or the trails, but for posting a note to wild snails.
spec fn leaves_the_rest_alone(before: Game, after: Game, move: Move, is_accepted: Bool) -> Bool {
  scores_only_for_villagers = every team: Team {
    team == after.village_team() or after.score(team) == before.score(team)
  }

  has_same_deal = if before.round is some(earlier) {
    after.round is some(current) and current.has_same_deal(earlier)
  } else {
    true
  }

  feeds_wild_snails = is_accepted and move is :done and after.kind is :wild
  scores_only_for_villagers
    and (after.scores == before.scores or (is_accepted and move is :guess(_)))
    and (has_same_deal or (is_accepted and move is :redeal))
    and (after.round?.page() == before.round?.page() or move is :write(_) | :redeal)
    and (after.round?.trails() == before.round?.trails() or move is :crawl(_) or feeds_wild_snails)
}

// In the writer's turn, a note that fits is refused only for a forbidden word. The round gets it
// just as it was typed.
spec fn follows_write_rules(
  before: Game,
  after: Game,
  name: Str,
  text: Str,
  is_accepted: Bool,
) -> Bool {
  is_on_page = after.round?.page() is some(page) and grid.is_layout_of(text, page)
  (is_on_page or not is_accepted)
    and if before.round_awaiting(name, :writer) is some(earlier)
        and grid.lay_out(text) returns page {
          is_accepted == earlier.allows_page(page)
        }
}

// Only the writer can change the errand, just once, and only before the note is posted. That
// doesn't end the turn, and keeps the draft just when the new errand allows it. A refused redeal
// changes nothing.
spec fn follows_redeal_rules(before: Game, after: Game, name: Str, is_accepted: Bool) -> Bool {
  is_allowed = before.round_awaiting(name, :writer) is some(earlier) and not earlier.is_redealt()
  is_used_up = after.round is some(current) and current.is_redealt()
  is_accepted == is_allowed
    and (if is_accepted { is_used_up } else { identical(after, before) })
    and after.turn() == before.turn()
    and if after.round is some(current) {
      may_stay = before.round?.page() is some(draft) and current.allows_page(draft)
      current.page() == if may_stay { before.round?.page() } else { none }
    }
}

// In the snails' turn, a trail is refused only for breaking its rule. The round gets it just as it
// was given.
spec fn follows_crawl_rules(
  before: Game,
  after: Game,
  name: Str,
  trail: [Square],
  is_accepted: Bool,
) -> Bool {
  is_added = before.round is some(earlier)
    and after.round is some(current)
    and current.trails() == earlier.trails() + [trail]
  (is_added or not is_accepted)
    and if before.round_awaiting(name, :snail) is some(earlier) {
      is_accepted == earlier.allows_trail(trail)
    }
}

// A guess earns the guesser's side just the points of the verdict that everyone is then shown.
spec fn follows_guess_rules(before: Game, after: Game, name: Str, text: Str) -> Bool {
  team = after.player(name).team
  after.view(name) is some(:revealed(errand, _, some(guess)))
    and guess.text == text
    and is_deserved(errand, text, guess.verdict)
    and match after.kind {
      :teams => after.score(team) == before.score(team) + points_for(guess.verdict)
      :wild => after.village_score() == before.village_score() + points_for(guess.verdict)
    }
}

// The round, if the player has this role and it's that role's turn.
spec fn Game.round_awaiting(self, name: Str, role: Role) -> Round? {
  if @turn() == role and @player(name).role == role { @round } else { none }
}

spec fn points_for(verdict: Verdict) -> Int {
  match verdict {
    :right => 3
    :partly_right => 1
    :wrong => 0
  }
}

// Ends the current turn with whatever has been done so far.
pub fn Game.time_out(edit self) {
  if edit @round is some(current) { current.end_turn() }
  @skip_empty_turns()
}

// The game doesn't wait for a role whose players have all left.
fn Game.skip_empty_turns(edit self) {
  claim if @players.any(player => (old self).turn() == player.role) { identical(self, old self) }

  edit current = @round else return
  while current.turn() is some(role) and not @players.any(player => player.role == role) {
    current.end_turn()
  }
}

fn Game.reset(edit self, kind: Kind) {
  @kind = kind
  @round_number = 0
  @round = none
  @scores = Scores {}
  @writers_teams = proof_only([])
}

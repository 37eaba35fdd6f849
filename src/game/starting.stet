// When a round may start, and who gets which role.
part of game

// Starts the game's next round, or the first of a new game.
pub fn Game.start_round(edit self, kind: Kind) {
  spec is_new_game = kind != (old @kind) or (old self).is_over()
  claim succeeds == (old self).may_start(kind)
  claim if fails { identical(self, old self) }
  claim if succeeds { @kind == kind and @turn() == :writer }
  claim if succeeds {
    @round is some(current)
      and current.page() is none
      and current.trails().is_empty()
      and not current.is_redealt()
  }

  claim if succeeds and is_new_game {
    @round_number == 1 and @scores == Scores { teams: [0, 0], village: 0 }
  }

  // Within a game, the teams take turns and keep their points.
  claim if succeeds and not is_new_game {
    (kind is :wild or @village_team() != (old self).village_team())
      and @scores == old @scores
      and @round_number == old @round_number + 1
  }

  claim if succeeds and kind is :teams {
    every player in @players { (player.role is :snail) == (player.team != @village_team()) }
  }

  // In a wild game, whoever has waited longest writes and goes to the back. Everyone else guesses.
  claim if succeeds and kind is :wild {
    @players.size == (old @players).size
      and @players.last() == Player { ..(old @players)[0], role: :writer }
      and every at in 1..@players.size {
        @players[at - 1] == Player { ..(old @players)[at], role: :guesser }
      }
  }

  @check_start(kind)
  if @needs_new_game(kind) { @reset(kind) }
  @round_number += 1
  @round = deal_round(kind, @rules, edit @deck, edit @wild_rng)
  assign_sides(edit @players, village_team_in(kind, @round_number))
  writers_team = pick_writer(edit @players)
  @writers_teams = proof_only(@writers_teams + [writers_team])
}

fn Game.check_start(self, kind: Kind) {
  if @turn() is not none { fail Refusal.round_under_way }
  has_enough_for_teams = @players.size >= 2 * min_team_size
  match kind {
    :teams => if Team.all.first_where(team => @team_size(team) < min_team_size) is some(short) {
      if has_enough_for_teams { fail Refusal.lopsided(short.other()) }
      fail Refusal.too_few_players
    }
    :wild => {
      if @players.size < min_wild_players { fail Refusal.alone }
      if @kind is :teams and @is_unfinished() and has_enough_for_teams {
        fail Refusal.team_game_unfinished
      }
    }
  }
}

fn Game.needs_new_game(self, kind: Kind) -> Bool { kind != @kind or @is_over() }

// These three take just the fields that they need, since the game's claims don't hold between them.
fn deal_round(kind: Kind, rules: Rules, edit deck: Deck, edit wild_rng: Rng) -> Round {
  rng = if kind is :wild { some(random.new(wild_rng.next())) } else { none }
  Round(deck.deal(), Snails(rules.snail_count, rules.appetite), rng)
}

// Makes each villager a guesser, and everyone else a snail.
fn assign_sides(edit players: List<Player>, village_team: Team?) {
  for edit player in players {
    player.role = if village_team is none or player.team == village_team {
      :guesser
    } else {
      :snail
    }
  }
}

// The first guesser in line becomes the writer, and goes to the back. Returns the writer's team.
fn pick_writer(edit players: List<Player>) -> Team {
  position = players.find_where(player => player.role is :guesser) else panic("there are villagers")
  writer = players.remove(position)
  team = writer.team
  players.push(Player { ..writer, role: :writer })
  team
}

spec fn Game.may_start(self, kind: Kind) -> Bool {
  has_team_rounds_left = @kind is :teams and 0 < @round_number < 2 * @rules.turns
  @turn() is none and match kind {
    :teams => every team: Team { @players.count(player => player.team == team) >= 2 }
    :wild => @players.size >= 2 and not (has_team_rounds_left and @players.size >= 4)
  }
}

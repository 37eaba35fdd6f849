// What a player's move does to the game.
part of game

pub type Move = write(Text) | redeal | crawl(List<Square>) | guess(Text) | done

pub fn Game.play(edit self, name: Str, move: Move) {
  claim if succeeds { (old self).turn() == @player(name).role }
  claim leaves_the_rest_alone(old self, self, move, succeeds)
  claim if move is :write(text) { follows_write_rules(old self, self, name, text, succeeds) }
  claim if move is :redeal { follows_redeal_rules(old self, self, name, succeeds) }
  claim if move is :crawl(trail) { follows_crawl_rules(old self, self, name, trail, succeeds) }
  claim if move is :guess(text) and succeeds { follows_guess_rules(old self, self, name, text) }

  role = @player(name).role
  village_team = @village_team()
  if @turn() is none { fail Refusal.no_round }
  edit current = @round else panic("a turn belongs to a round")
  match move {
    :write(text) => current.write(role, text)
    :redeal => current.redeal(role, edit @deck)
    :crawl(trail) => current.crawl(role, trail)
    :done => current.finish(role)
    :guess(text) => {
      verdict = current.make_guess(role, text)
      edit score = if village_team is some(team) {
        @scores.teams[Int(team)]
      } else {
        @scores.village
      }

      score += verdict.points
    }
  }

  spec played = self
  @skip_empty_turns()

  // A guess leaves no turn to skip. Saying so keeps the proof of its points quick.
  prove if move is :guess(_) { identical(self, played) }
}

// The rest says what each move may do, for the claims.

// Only a guess scores, and only for the villagers. Only a redeal changes the errand. No other move
// touches the note or the trails, but for posting a note to wild snails.
spec fn leaves_the_rest_alone(before: Game, after: Game, move: Move, is_accepted: Bool) -> Bool {
  scores_only_for_villagers = every team: Team {
    team == after.village_team() or after.score(team) == before.score(team)
  }

  has_same_deal = if before.round is some(earlier) {
    after.round is some(current) and current.has_same_deal(earlier)
  } else {
    true
  }

  feeds_wild_snails = is_accepted and move is :done and after.kind is :wild
  scores_only_for_villagers
    and (after.scores == before.scores or (is_accepted and move is :guess(_)))
    and (has_same_deal or (is_accepted and move is :redeal))
    and (after.round?.page() == before.round?.page() or move is :write(_) | :redeal)
    and (after.round?.trails() == before.round?.trails() or move is :crawl(_) or feeds_wild_snails)
}

// In the writer's turn, a note that fits is refused only for a forbidden word. The round gets it
// just as it was typed.
spec fn follows_write_rules(
  before: Game,
  after: Game,
  name: Str,
  text: Str,
  is_accepted: Bool,
) -> Bool {
  is_on_page = after.round?.page() is some(page) and grid.is_layout_of(text, page)
  (is_on_page or not is_accepted)
    and if before.round_awaiting(name, :writer) is some(earlier)
        and grid.lay_out(text) returns page {
          is_accepted == earlier.allows_page(page)
        }
}

// Only the writer can change the errand, just once, and only before the note is posted. That
// doesn't end the turn, and keeps the draft just when the new errand allows it. A refused redeal
// changes nothing.
spec fn follows_redeal_rules(before: Game, after: Game, name: Str, is_accepted: Bool) -> Bool {
  is_allowed = before.round_awaiting(name, :writer) is some(earlier) and not earlier.is_redealt()
  is_used_up = after.round is some(current) and current.is_redealt()
  is_accepted == is_allowed
    and (if is_accepted { is_used_up } else { identical(after, before) })
    and after.turn() == before.turn()
    and if after.round is some(current) {
      may_stay = before.round?.page() is some(draft) and current.allows_page(draft)
      current.page() == if may_stay { before.round?.page() } else { none }
    }
}

// In the snails' turn, a trail is refused only for breaking its rule. The round gets it just as it
// was given.
spec fn follows_crawl_rules(
  before: Game,
  after: Game,
  name: Str,
  trail: [Square],
  is_accepted: Bool,
) -> Bool {
  is_added = before.round is some(earlier)
    and after.round is some(current)
    and current.trails() == earlier.trails() + [trail]
  (is_added or not is_accepted)
    and if before.round_awaiting(name, :snail) is some(earlier) {
      is_accepted == earlier.allows_trail(trail)
    }
}

// A guess earns the guesser's side just the points of the verdict that everyone is then shown.
spec fn follows_guess_rules(before: Game, after: Game, name: Str, text: Str) -> Bool {
  team = after.player(name).team
  after.view(name) is some(:revealed(errand, _, some(guess)))
    and guess.text == text
    and is_deserved(errand, text, guess.verdict)
    and match after.kind {
      :teams => after.score(team) == before.score(team) + points_for(guess.verdict)
      :wild => after.village_score() == before.village_score() + points_for(guess.verdict)
    }
}

// The round, if the player has this role and it's that role's turn.
spec fn Game.round_awaiting(self, name: Str, role: Role) -> Round? {
  if @turn() == role and @player(name).role == role { @round } else { none }
}

spec fn points_for(verdict: Verdict) -> Int {
  match verdict {
    :right => 3
    :partly_right => 1
    :wrong => 0
  }
}

// Proves that while a round lasts, nothing that a guesser or an onlooker is shown depends on the
// errand or on the note's eaten letters. Nothing calls this code.
import ./game { Game, Move }
import ./grid { LayoutError }
import ./note { ForbiddenWord }
import ./round
import ./screen
import ./snails { BadTrail }

pub proof fn screens_keep_secrets(one: Game, other: Game, name: Str, time_left: Duration) {
  require one.differs_only_in_secrets(other), one.players.any(player => player.name == name)

  claim if one.player(name).role is :guesser | :onlooker {
    screen.look(one, name, time_left) == screen.look(other, name, time_left)
  }

  claim screen.who(one, one.player(name).role) == screen.who(other, other.player(name).role)
}

// A move is accepted in both games, or refused for just the same reason.
pub fn refusals_keep_secrets(edit one: Game, edit other: Game, name: Str, move: Move) -> Bool
    fails nothing {
  proved require one.differs_only_in_secrets(other)
  claim result

  if one.player(name).role is :writer | :snail { return true }
  reply_to(edit one, name, move) == reply_to(edit other, name, move)
}

type Reply =
  | accepted
  | by_game(game.Refusal)
  | by_round(round.Refusal)
  | bad_layout(LayoutError)
  | forbidden(ForbiddenWord)
  | bad_trail(BadTrail)

fn reply_to(edit state: Game, name: Str, move: Move) -> Reply {
  state.play(name, move) catch why {
    return match why {
      game.Refusal(refusal) => :by_game(refusal)
      round.Refusal(refusal) => :by_round(refusal)
      LayoutError(refusal) => :bad_layout(refusal)
      ForbiddenWord(refusal) => :forbidden(refusal)
      BadTrail(refusal) => :bad_trail(refusal)
    }
  }

  :accepted
}

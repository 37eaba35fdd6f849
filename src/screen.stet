// The words that players read.
import ./errand { Errand, Verdict }
import ./game { Game, Team, min_team_size }
import ./grid
import ./round { Guess, Mail, Role, View }

pub const help = """
  A villager writes a note about a secret errand, without using the errand's own words. The other
  team are snails, and eat trails through it. The writer's teammates guess the errand from the
  remains, for {Verdict.right.points} points if they get all its key words, or {Verdict.partly_right.points} if they get some.

  start           begin the next round
  write TEXT      draft your note, where / starts a row and _ leaves a square blank
  crawl a1 b1 b2  send a snail along these squares
  done            post your note, or leave the rest of it uneaten
  guess TEXT      make your team's one guess
  look            see the round again
  who             list the teams and the score
  switch          change teams, between rounds
  say TEXT        talk (during a round, only to those with your role)
  quit            leave
  """

const lobby = "When each team has {min_team_size} players, type: start   (or: help, who, switch)"

pub fn teams(game: Game) -> Text {
  Team.all
    .map(team => {
      names = game.players.filter(player => player.team == team).map(player => player.name)
      members = if names.is_empty() { "nobody" } else { names.sorted().join(", ") }
      "{team.title} ({game.score(team).with_noun("point", "points")}): {members}"
    })
    .join("\n")
}

// How the game looks to one player.
pub fn look(game: Game, name: Str, time_left: Duration) -> Text {
  view = game.view(name) else return lobby
  clock = if game.turn() is none { "" } else { ", {time_left.seconds()}s left" }
  rounds = 2 * i128(game.rules.turns)
  title = "--- Round {game.round_number} of {rounds}: mail for {game.villagers().title}{clock} ---"
  "\n{title}\n{describe(view, game, game.player(name).role).join("\n")}"
}

fn describe(view: View, game: Game, role: Role) -> List<Text> {
  match view {
    :composing(errand, none) => [
      "You're the writer. Your secret errand: {errand.text}",
      "Forbidden words: {errand.words.map(word => word.text).join(", ")}",
      "You have {grid.height} rows of {grid.width} squares. Beware of {snail_supply(game.rules.snail_count, game)}.",
      "Type: write YOUR NOTE",
    ]
    :composing(errand, some(draft)) => [
      "Your secret errand: {errand.text}",
      draft.draw(),
      "Write it again, or to post it, type: done",
    ]
    :lurking(errand) => [
      "You're a snail. The secret errand: {errand.text}",
      "You lurk in the mailbox while {names_of(:writer, game)} writes.",
    ]
    :awaiting_note => ["{bystander_role(role)} Wait while {names_of(:writer, game)} writes."]
    :nibbling(errand, remains, hungry) => [
      "The note is in the mailbox. The secret errand: {errand.text}",
      remains.draw(),
      "{"_@/ ".repeat(hungry)} Still hungry: {snail_supply(hungry, game)}.",
      if role is :snail {
        "Type a trail, such as: crawl a1 b1 b2   (or: done)"
      } else {
        "You can only watch."
      },
    ]
    :awaiting_delivery => ["{bystander_role(role)} There's a faint munching in the mailbox..."]
    :delivered(remains, key_words) => [
      "The mail has arrived! The errand has {key_words.with_noun("key word", "key words")}.",
      remains.draw(),
      if role is :guesser {
        "Your team has one try. Type: guess THE ERRAND"
      } else {
        "Waiting for a guess from {names_of(:guesser, game)}."
      },
    ]
    :revealed(errand, mail, guess) => outcome(errand, mail, guess) + [teams(game), what_next(game)]
  }
}

fn names_of(role: Role, game: Game) -> Text {
  game.players.filter(player => player.role == role).map(player => player.name).join(" or ")
}

fn bystander_role(role: Role) -> Str {
  if role is :guesser { "You're a guesser." } else { "You'll play from the next round." }
}

fn snail_supply(count: Int, game: Game) -> Text {
  "{count.with_noun("snail", "snails")} with an appetite of {game.rules.appetite.with_noun("square", "squares")}"
}

fn outcome(errand: Errand, mail: Mail?, guess: Guess?) -> List<Text> {
  answer = "The errand was: {errand.text}"
  Mail { original, remains } = mail else return ["No note was written.", answer]
  comparison =
    side_by_side("    As written\n{original.draw()}", "    As delivered\n{remains.draw()}")
  Guess { text, verdict } = guess else return ["Nobody guessed.", answer, comparison]
  [
    "The guess was:  {text}",
    answer,
    "{remark(verdict)} {verdict.points.with_noun("point", "points")}.",
    comparison,
  ]
}

table remark(verdict: Verdict) -> Str {
  :right        => "Errand done!"
  :partly_right => "Partly right."
  :wrong        => "The snails had the best of that."
}

// Both texts have the same number of lines.
fn side_by_side(left: Str, right: Str) -> Text {
  (lefts, rights) = (left.lines(), right.lines())
  List.filled_by(lefts.size, index => lefts[index].pad_end(30) + rights[index]).join("\n")
}

fn what_next(game: Game) -> Text {
  if not game.is_over() {
    return "{game.villagers().other().title} writes next. Type: start"
  }

  ending = if game.leader() is some(team) { "{team.title} wins!" } else { "It's a draw!" }
  "{ending} For a new game, type: start"
}

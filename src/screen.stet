// The words that players read.
part proofs/screen

import ./errand { Errand }
import ./game { Game, Player, Side, Team, min_team_size, min_wild_players }
import ./grid { Grid, Square, picture }
import ./round { Guess, Mail, Role, View }
import ./verdict { Verdict }

pub const help = """
  A villager writes a note about a secret errand, without using the errand's own words. The other
  team are snails, and eat trails through it. The writer's teammates guess the errand from the
  remains, for {Verdict.right.points} points if they get all its key words, or {Verdict.partly_right.points} if they get some.
  In a wild game, everyone is a villager, and the server's snails get the points that you miss.

  start           begin the next round, of the kind last played
  start teams     play team against team, with {min_team_size} or more on each
  start wild      play together against wild snails, with {min_wild_players} or more in all
  write TEXT      draft your note, where / starts a row and _ leaves a square blank
  redeal          take a new errand, once a round, before you post your note
  crawl a1 b1 b2  send a snail along these squares
  done            post your note, or leave the rest of it uneaten
  guess TEXT      make your team's one guess
  look            see the round again
  who             list the teams and the score
  switch          change teams, between rounds
  say TEXT        talk (during a round, only to those with your role)
  quit            leave
  """

const lobby = """
  When each team has {min_team_size} players, type: start   (or: help, who, switch)
  Any {min_wild_players} or more can play against wild snails. Type: start wild
  """

// A wild game's players see the teams too, so that they can arrange a team game.
pub fn who(game: Game, role: Role) -> Text {
  known = players_known_to(role, game)
  teams = team_lines(game, known)
  if game.kind is :wild { "{wild_lines(game, known)}\n{teams}" } else { teams }
}

fn scoreboard(game: Game, role: Role) -> Text {
  known = players_known_to(role, game)
  if game.kind is :wild { wild_lines(game, known) } else { team_lines(game, known) }
}

fn team_lines(game: Game, players: [Player]) -> Text {
  Team.all.map(team => team_line(team, game, players)).join("\n")
}

// The teams have no points in a wild game.
fn team_line(team: Team, game: Game, players: [Player]) -> Text {
  members = roster(players.filter(player => player.team == team))
  match game.kind {
    :teams => "{team.title} ({points(game.score(team))}): {members}"
    :wild => "{team.title}: {members}"
  }
}

fn wild_lines(game: Game, players: [Player]) -> Text {
  """
    Villagers ({points(game.village_score())}): {roster(players)}
    Wild snails ({points(game.wild_snails_score())})
    """
}

fn players_known_to(role: Role, game: Game) -> List<Player> {
  turn = game.turn()
  game.players.filter(player => not player.is_hidden(role, turn))
}

fn roster(players: [Player]) -> Text {
  if players.is_empty() {
    "(nobody)"
  } else {
    players.map(player => player.name).sorted().join(", ")
  }
}

fn points(count: Int) -> Text { count.with_noun("point", "points") }

// How the game looks to one player.
pub fn look(game: Game, name: Str, time_left: Duration) -> Text {
  claim if game.view(name) is some(view) and mail_in(view) is some(lines) {
    result.bytes.contains("\n" + lines.join("\n") + "\n")
  }

  view = game.view(name) else return lobby
  clock = if game.turn() is none { "" } else { ", {time_left.seconds()}s left" }
  rounds = game.rules.rounds()
  addressee = game.village_team()?.title else "the village"
  title = "--- Round {game.round_number} of {rounds}: mail for {addressee}{clock} ---"
  paragraphs = describe(view, game, game.player(name).role)
  shown = "\n{title}\n{paragraphs.join("\n")}"
  spec parts = paragraphs.map(paragraph => paragraph.bytes)
  prove if mail_in(view) is some(lines) {
    shown.bytes.contains("\n" + lines.join("\n") + "\n")
  } by {
    if mail_in(view) is some(lines) {
      joined_has_part("\n" + title.bytes + "\n", parts, lines.join("\n"))
    }
  }

  shown
}

// The grids that a view should show, as whole lines of the screen.
spec fn mail_in(view: View) -> List<List<u8>>? {
  match view {
    :composing(_, some(page), _) | :nibbling(_, page, _) | :delivered(page, _) => picture(page)
    :revealed(_, some(mail), _) => comparison_of(mail)
    :composing(_, none, _)
      | :lurking(_)
      | :awaiting_note
      | :awaiting_delivery
      | :revealed(_, none, _) => none
  }
}

spec fn comparison_of(mail: Mail) -> List<List<u8>> {
  (left, right) = (picture(mail.original), picture(mail.remains))
  ["    As written                    As delivered"]
    + range_list(0, grid.height + 3).map(at => left[at].pad_end(30, ' ') + right[at])
}

// A claim here would hide the body from the proof in secrecy.stet, which has to look inside.
fn describe(view: View, game: Game, role: Role) -> List<Text> {
  match view {
    :composing(errand, none, may_redeal) => [
      "You're the writer. Your secret errand: {errand.text}",
      "Forbidden words: {errand.words.map(word => word.text).join(", ")}",
      "You have {grid.height} rows of {grid.width} squares. Beware of {snail_supply(game.rules.snail_count, game)}.",
      "{redeal_offer(may_redeal)}Type: write YOUR NOTE",
    ]
    :composing(errand, some(draft), may_redeal) => [
      "Your secret errand: {errand.text}",
      draft.draw(),
      "{redeal_offer(may_redeal)}Write it again, or to post it, type: done",
    ]
    :lurking(errand) => [
      "You're a snail. The secret errand: {errand.text}",
      "You lurk in the mailbox while {names_of(:writer, game)} writes.",
    ]
    :awaiting_note => ["{bystander_role(role)} Wait while {names_of(:writer, game)} writes."]
    :nibbling(errand, remains, hungry) => [
      "The note is in the mailbox. The secret errand: {errand.text}",
      remains.draw(),
      "{"_@/ ".repeat(hungry)} Still hungry: {snail_supply(hungry, game)}.",
      if role is :snail {
        "Type a trail, such as: crawl a1 b1 b2   (or: done)"
      } else {
        "You can only watch."
      },
    ]
    :awaiting_delivery => ["{bystander_role(role)} There's a faint munching in the mailbox..."]
    :delivered(remains, key_words) => [
      "The mail has arrived! The errand has {key_words.with_noun("key word", "key words")}.",
      remains.draw(),
      if role is :guesser {
        side = if game.kind is :wild { "The village" } else { "Your team" }
        "{side} has one try. Type: guess THE ERRAND"
      } else {
        "Waiting for a guess from {names_of(:guesser, game)}."
      },
    ]
    :revealed(errand, mail, guess) => {
      trails = if game.kind is :wild and mail is some(eaten) {
        trail_lines(eaten.trails)
      } else {
        []
      }

      outcome(errand, mail, guess) + trails + [scoreboard(game, role), what_next(game)]
    }
  }
}

fn redeal_offer(may_redeal: Bool) -> Str {
  if may_redeal { "Stuck? For one new errand, type: redeal\n" } else { "" }
}

fn names_of(role: Role, game: Game) -> Text {
  game.players.filter(player => player.role == role).map(player => player.name).join(" or ")
}

fn bystander_role(role: Role) -> Str {
  if role is :guesser { "You're a guesser." } else { "You'll play from the next round." }
}

fn snail_supply(count: Int, game: Game) -> Text {
  "{count.with_noun("snail", "snails")} with an appetite of {game.rules.appetite.with_noun("square", "squares")}"
}

fn outcome(errand: Errand, mail: Mail?, guess: Guess?) -> List<Text> {
  claim if mail is some(both) {
    result.size > 1 and result[result.size - 1].bytes == comparison_of(both).join("\n")
  }

  answer = "The errand was: {errand.text}"
  comparison = side_by_side(mail else return ["No note was written.", answer])
  Guess { text, verdict } = guess else return ["Nobody guessed.", answer, comparison]
  ["The guess was:  {text}", answer, "{remark(verdict)} {points(verdict.points)}.", comparison]
}

table remark(verdict: Verdict) -> Str {
  :right        => "Errand done!"
  :partly_right => "Partly right."
  :wrong        => "The snails had the best of that."
}

fn side_by_side(mail: Mail) -> Text {
  claim result.bytes == comparison_of(mail).join("\n")

  (left, right) = (mail.original.draw_lines(), mail.remains.draw_lines())
  heading: List<Text> = [beside("    As written", "    As delivered")]
  lines = heading + List.filled_by(left.size, index => beside(left[index], right[index]))
  prove lines.map(line => line.bytes) == comparison_of(mail)
  lines.join("\n")
}

fn beside(left: Str, right: Str) -> Text { left.pad_end(30) + right }

fn trail_lines(trails: [List<Square>]) -> List<Text> {
  List.filled_by(trails.size, index => trail_line(index + 1, trails[index]))
}

fn trail_line(number: Int, trail: [Square]) -> Text {
  "Snail {number}: {trail.map(square => "{square}").join(" ")}"
}

fn what_next(game: Game) -> Text {
  if game.is_over() {
    starts = if game.kind is :wild { "start wild   (or: start teams)" } else { "start" }
    return "{ending(game.leader())} For a new game, type: {starts}"
  }

  villagers = game.village_team() else return "For the next round, type: start"
  "{villagers.other().title} writes next. Type: start"
}

fn ending(winner: Side?) -> Text {
  match winner {
    some(:team(team)) => "{team.title} wins!"
    some(:villagers) => "The villagers win!"
    some(:wild_snails) => "The wild snails win!"
    none => "It's a draw!"
  }
}

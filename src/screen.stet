// The words that players read.
import ./game { Game, Team, min_team_size }

pub const help = """
  who             list the teams and the score
  switch          change teams, between rounds
  say TEXT        talk
  quit            leave
  """

pub const lobby =
  "When each team has {min_team_size} players, type: start   (or: help, who, switch)"

pub fn teams(game: Game) -> Text {
  Team.all
    .map(team => {
      names = game.players.filter(player => player.team == team).map(player => player.name)
      members = if names.is_empty() { "nobody" } else { names.sorted().join(", ") }
      "{team.title} ({game.score(team).with_noun("point", "points")}): {members}"
    })
    .join("\n")
}

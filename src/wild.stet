// How the server crawls the snails of a wild game. Food is any uneaten square that isn't blank.
import random { Rng }
import ./grid { Grid, Square }
import ./snails { Snails }

// Sends out the hungry snails, one after another, until no food is left.
pub fn forage(edit brood: Snails, page: Grid, edit rng: Rng) {
  while brood.hungry() > 0 {
    food = food_left(page, brood.trails)
    if food.is_empty() { return }
    brood.crawl(draw_trail(food, brood.appetite, edit rng)) catch _ {
      panic("a wild trail keeps to the rules")
    }
  }
}

fn food_left(page: Grid, trails: [List<Square>]) -> List<Square> {
  List
    .filled_by(grid.area, index => Square.numbered(index))
    .filter(square => page.at(square) != ' ' and not trails.any(trail => trail.has(square)))
}

fn draw_trail(food: [Square], appetite: snails.Count, edit rng: Rng) -> List<Square> {
  var trail: List<Square> = [draw(food, edit rng)]
  while trail.size < appetite {
    uneaten = food.filter(square => not trail.has(square))
    if uneaten.is_empty() { break }
    here = trail[trail.size - 1]
    target = draw(nearest(here, uneaten), edit rng)
    trail.push(draw(steps_toward(here, target), edit rng))
  }

  trail
}

fn nearest(from: Square, food: [Square]) -> List<Square> {
  least = food.map(square => from.distance_to(square)).min()
  food.filter(square => from.distance_to(square) == least)
}

// The first square of each shortest way.
fn steps_toward(from: Square, target: Square) -> List<Square> {
  var steps = List<Square>()
  if target.column < from.column { steps.push(Square { ..from, column: from.column - 1 }) }
  if target.column > from.column { steps.push(Square { ..from, column: from.column + 1 }) }
  if target.row < from.row { steps.push(Square { ..from, row: from.row - 1 }) }
  if target.row > from.row { steps.push(Square { ..from, row: from.row + 1 }) }
  steps
}

fn draw(squares: [Square], edit rng: Rng) -> Square {
  rng.choice(squares) else panic("a snail that has food has somewhere to go")
}

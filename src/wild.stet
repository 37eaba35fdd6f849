// How the server crawls the snails of a wild game. Food is any uneaten square that isn't blank.
import random { Rng }
import ./grid { Grid, Square }
import ./snails { Snails, is_crossed }

// Sends out the hungry snails, one after another, until no food is left.
pub fn forage(edit brood: Snails, page: Grid, edit rng: Rng) {
  proved require brood.trails.is_empty()
  claim has_foraged(brood, page)
  claim brood.count == old brood.count and brood.appetite == old brood.appetite
  claim never panics

  while brood.hungry() > 0 {
    food = food_left(page, brood.trails)
    if food.is_empty() { return }
    brood.crawl(draw_trail(food, brood.appetite, edit rng)) catch _ {
      panic("a wild trail keeps to the rules")
    }
  }
}

fn food_left(page: Grid, trails: [List<Square>]) -> List<Square> {
  claim result == food_on(page, trails)

  squares = List.filled_by(grid.area, index => Square.numbered(index))
  prove squares == range_list(0, grid.area).map(index => Square.numbered(index))
  squares.filter(square => page.at(square) != ' ' and not trails.any(trail => trail.has(square)))
}

fn draw_trail(food: [Square], appetite: snails.Count, edit rng: Rng) -> List<Square> {
  proved require not food.is_empty()
  claim is_wild_trail(result, food, appetite)
  claim 1 <= result.size <= appetite and snails.is_connected(result)

  var trail: List<Square> = [draw(food, edit rng)]
  while trail.size < appetite {
    uneaten = food.filter(square => not trail.has(square))
    if uneaten.is_empty() { break }
    trail.push(draw_step(trail[trail.size - 1], uneaten, edit rng))
  }

  trail
}

fn draw_step(from: Square, food: [Square], edit rng: Rng) -> Square {
  proved require not food.is_empty(), not food.has(from)
  claim heads_for_nearest(from, result, food) and snails.share_a_side(from, result)

  target = draw(nearest(from, food), edit rng)
  draw(steps_toward(from, target), edit rng)
}

fn nearest(from: Square, food: [Square]) -> List<Square> {
  least = food.map(square => from.distance_to(square)).min()
  food.filter(square => from.distance_to(square) == least)
}

// The first square of each shortest way.
fn steps_toward(from: Square, target: Square) -> List<Square> {
  var steps = List<Square>()
  if target.column < from.column { steps.push(Square { ..from, column: from.column - 1 }) }
  if target.column > from.column { steps.push(Square { ..from, column: from.column + 1 }) }
  if target.row < from.row { steps.push(Square { ..from, row: from.row - 1 }) }
  if target.row > from.row { steps.push(Square { ..from, row: from.row + 1 }) }
  steps
}

fn draw(squares: [Square], edit rng: Rng) -> Square {
  rng.choice(squares) else panic("a snail that has food has somewhere to go")
}

// Each snail kept to the rules, and none stayed home while there was food.
pub spec fn has_foraged(brood: Snails, page: Grid) -> Bool {
  opaque

  are_wild_trails(brood.trails, page, brood.appetite)
    and (brood.trails.size == brood.count or food_on(page, brood.trails).is_empty())
}

spec fn are_wild_trails(trails: [List<Square>], page: Grid, appetite: Int) -> Bool {
  every index in 0..trails.size {
    is_wild_trail(trails[index], food_on(page, trails[..index]), appetite)
  }
}

// It starts on food, always heads for the nearest, and doesn't stop hungry while any is left.
spec fn is_wild_trail(trail: [Square], food: [Square], appetite: Int) -> Bool {
  opaque

  trail.size >= 1
    and food.has(trail[0])
    and (trail.size == appetite or uneaten_in(food, trail).is_empty())
    and every step in 1..trail.size {
      heads_for_nearest(trail[step - 1], trail[step], uneaten_in(food, trail[..step]))
    }
}

spec fn heads_for_nearest(from: Square, to: Square, food: [Square]) -> Bool {
  opaque

  any target in food {
    steps_apart(to, target) == steps_apart(from, target) - 1
      and every other in food { steps_apart(from, other) >= steps_apart(from, target) }
  }
}

spec fn steps_apart(a: Square, b: Square) -> Int {
  max(a.row - b.row, b.row - a.row) + max(a.column - b.column, b.column - a.column)
}

spec fn food_on(page: Grid, trails: [List<Square>]) -> List<Square> {
  claim every square: Square {
    result.has(square) == (page.at(square) != ' ' and not is_crossed(trails, square))
  }

  range_list(0, grid.area)
    .map(index => Square.numbered(index))
    .filter(square => page.at(square) != ' ' and not is_crossed(trails, square))
}

spec fn uneaten_in(food: [Square], trail: [Square]) -> List<Square> {
  food.filter(square => not trail.has(square))
}

fn trail(names: Str) -> List<Square> {
  names.words().map(name => Square.parse(name) else panic("no such square"))
}

test "snails slime the squares that they pass, blank or not, and nothing moves" {
  var snails = Snails(2, 4)
  snails.crawl(trail("e1 f1 g1 g2"))
  snails.crawl(trail("g2 f2 e2"))
  expect snails.remains(grid.lay_out("fresh loaf baker shop")).draw() == """
        a b c d e f g h i j
      +---------------------+
    1 | F R E S ~ ~ ~ O A F |
    2 | B A K E ~ ~ ~ H O P |
    3 |                     |
    4 |                     |
      +---------------------+
    """
}

test "a snail can't jump, cut a corner, stand still or wrap around an edge" {
  var snails = Snails(1, 4)
  expect snails.crawl(
    trail(each("a1 b1 d1", "a1 b2", "a1 a1", "j1 a2", "j1 a1", "a4 a1"))
  ) fails :gap(_, _)
  expect snails.hungry() == 1
}

test "a snail eats once, and no more than its appetite" {
  var snails = Snails(1, 2)
  expect snails.crawl([]) fails :empty
  expect snails.crawl(trail(each("a1 a2 a3", "a1 a2 a1"))) fails :too_long(2)
  snails.crawl(trail("a1 a2"))
  expect snails.crawl(trail("a3")) fails :all_fed
}

test "whatever is tried, a note loses no more than the snails have room for" (
  tries: List<List<Square>>,
) {
  var snails = Snails(2, 2)
  for squares in tries {
    snails.crawl(squares) catch _ {}
  }

  expect snails.remains(grid.lay_out("x".repeat(40))).marks.count(mark => mark != 'X') <= 4
}

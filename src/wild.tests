fn fed(page: Grid, count: snails.Count, appetite: snails.Count, seed: u64) -> Snails {
  var brood = Snails(count, appetite), rng = random.new(seed)
  forage(edit brood, page, edit rng)
  brood
}

// Every way that the note was eaten in many tries, with a comma between one snail and the next.
fn meals(note: Str, count: snails.Count = 3, appetite: snails.Count = 4) -> List<Text> {
  page = grid.lay_out(note)
  var seen = Set<Text>()
  for seed in 0..200 {
    trails = fed(page, count, appetite, u64(seed)).trails
    seen.add(trails.map(trail => trail.map(square => "{square}").join(" ")).join(", "))
  }

  seen.keys().sorted()
}

test "snails stay home once no food is left" {
  expect meals(each("x", "7", "?")) == ["a1"]
  expect meals("_") == [""]
}

test "a snail crosses blank squares, even toward food that it can't reach" {
  expect meals("p__s", count: 1) == ["a1 b1 c1 d1", "d1 c1 b1 a1"]
  expect meals("p___s", count: 1) == ["a1 b1 c1 d1", "e1 d1 c1 b1"]
}

test "slimed squares count against appetite, and the next snail gets what's left" {
  expect meals("puss") == [
    "a1 b1 c1 d1",
    "b1 a1 b1 c1, d1",
    "b1 c1 d1 c1, a1",
    "c1 b1 a1 b1, d1",
    "c1 d1 c1 b1, a1",
    "d1 c1 b1 a1",
  ]
}

test "a snail may take any of the shortest ways" {
  expect meals("x/_x") == ["a1 a2 b2", "a1 b1 b2", "b2 a2 a1", "b2 b1 a1"]
}

test "a row's end isn't near the start of the next" {
  expect meals("_______x_x/x", count: 1, appetite: 2) == ["a2 a1", "a2 b2", "h1 i1", "j1 i1"]
}

test "the most snails with the most appetite leave only slime" (seed: u64) {
  page = grid.lay_out("x".repeat(40))
  expect fed(page, 40, 40, seed).remains(page).marks.all(mark => mark == '~')
}

test "no start, no tied food and no tied way is favored" {
  page = grid.lay_out(each("xx/xx", "x/_x"))
  var counts = Map<Text, Int>()
  for seed in 0..2000 { counts.increment("{fed(page, 1, 2, u64(seed)).trails}") }
  fair_share = 2000 / counts.size
  expect counts.all((_, count) => (count - fair_share).abs() < fair_share / 5)
}

fn steps_between(one: Square, other: Square) -> Int {
  max(one.row, other.row)
    - min(one.row, other.row)
    + max(one.column, other.column)
    - min(one.column, other.column)
}

// Replays the trails on a plain list of food.
test "on any note, each snail starts on food and heads for the nearest until it's full" (
  written: List<Square>,
  count: snails.Count,
  appetite: snails.Count,
  seed: u64,
) {
  var page = Grid { marks: [' '; grid.area] }, food = copy written
  for square in written { page.marks[square.index()] = 'X' }
  trails = fed(page, count, appetite, seed).trails
  for trail in trails {
    expect food.has(trail[0])
    for step, square in trail {
      if step > 0 {
        from = trail[step - 1]
        expect steps_between(from, square) == 1 and not food.is_empty()
        expect food.map(bite => steps_between(square, bite) + 1).min()
          == food.map(bite => steps_between(from, bite)).min()
      }

      food.retain(bite => bite != square)
    }

    expect trail.size == appetite or (trail.size < appetite and food.is_empty())
  }

  expect trails.size == count or (trails.size < count and food.is_empty())
}

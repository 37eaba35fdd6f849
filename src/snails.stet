// Where snails may crawl, and what they leave of a note.
import ./grid { Grid, Square, slime }

pub type Count = Int where 1 <= it <= grid.area

// One round's snails. Each crawls one trail, of at most `appetite` squares.
pub type Snails {
  pub readonly count: Count,
  pub readonly appetite: Count,
  pub readonly trails: List<List<Square>> = [],
}
  claim @trails.size <= @count
  claim every trail in @trails { 1 <= trail.size <= @appetite and is_connected(trail) }

pub type BadTrail = all_fed | empty | too_long(appetite: Int) | gap(Square, Square)

pub BadTrail is Shown {
  fn text(self) -> Text {
    match self {
      :all_fed => "Every snail has eaten."
      :empty => "A trail needs squares, as in: crawl a1 b1 b2"
      :too_long(appetite) => "A snail only has room for {appetite.with_noun("square", "squares")}."
      :gap(from, to) =>
        "A snail can't get from {from} to {to}. It goes one square up, down or sideways."
    }
  }
}

pub fn Snails.new(count: Count, appetite: Count) -> Snails { Snails { count, appetite } }

pub fn Snails.hungry(self) -> Int { @count - @trails.size }

pub fn Snails.crawl(edit self, trail: [Square]) fails BadTrail {
  claim succeeds == (old self).may_crawl(trail)
  claim @trails == if succeeds { old @trails + [trail] } else { old @trails }
  claim @count == old @count and @appetite == old @appetite

  if @hungry() == 0 { fail BadTrail.all_fed }
  if trail.is_empty() { fail BadTrail.empty }
  if trail.size > @appetite { fail BadTrail.too_long(@appetite) }
  for step in 1..trail.size {
    (from, to) = (trail[step - 1], trail[step])
    if from.distance_to(to) != 1 { fail BadTrail.gap(from, to) }
  }

  @trails.push(trail)
}

pub fn Snails.remains(self, page: Grid) -> Grid {
  claim every square: Square {
    result.at(square) == if is_crossed(@trails, square) { slime } else { page.at(square) }
  }

  var remains = page
  for index in 0..grid.area {
    if @trails.any(trail => trail.has(Square.numbered(index))) { remains.marks[index] = slime }
  }

  remains
}

pub spec fn Snails.may_crawl(self, trail: [Square]) -> Bool {
  @trails.size < @count and 1 <= trail.size <= @appetite and is_connected(trail)
}

pub spec fn is_crossed(trails: [List<Square>], square: Square) -> Bool {
  any trail in trails { trail.has(square) }
}

pub spec fn is_connected(trail: [Square]) -> Bool {
  every step in 1..trail.size { share_a_side(trail[step - 1], trail[step]) }
}

pub spec fn share_a_side(a: Square, b: Square) -> Bool {
  (a.row == b.row and (a.column == b.column + 1 or b.column == a.column + 1))
    or (a.column == b.column and (a.row == b.row + 1 or b.row == a.row + 1))
}

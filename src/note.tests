fn write(chore: Str, text: Str) -> Note { Note(errand.parse(chore), grid.lay_out(text)) }

test "a key word is refused however it's split or hidden" {
  text = each(
    "cat",
    "CaT",
    "c a t",
    "c.a-t!",
    "c_a_t",
    "c1a2t",
    "ca/t",
    "c//a/t",
    "scatter",
    "magic atom",
  )
  expect write("feed the cat", text) fails ForbiddenWord { spelling: "CAT", .. }
}

test "a word is refused in the first and last squares of the grid" {
  text = each("c{".".repeat(37)}at", "{"x".repeat(37)}cat")
  expect write("feed the cat", text) fails ForbiddenWord { spelling: "CAT", .. }
}

test "a little word is refused when it stands by itself, split or not" {
  text = each("the pet", "t h e pet", "pet,t-he", "th/e", "kittycorns/the", "kitten the/pet")
  expect write("feed the cat", text) fails ForbiddenWord { spelling: "THE", .. }
}

test "an apostrophe is inside a word only between two letters of its row" {
  text = each(
    "x''the",
    "the''x",
    "1'the",
    "x '/the",
    "xxxxxxxxx'/the",
    "xxxxxxxxxx/'the",
    "______the'/x",
    "_______the/'x",
  )
  expect write("feed the cat", text) fails ForbiddenWord { spelling: "THE", .. }
}

test "a little word can't begin or end at an apostrophe inside a word" {
  text = each("o'the", "the'd", "______x'th/e", "t/he'd", "_____the'd")
  expect write("feed the cat", text).page == grid.lay_out(text)
}

test "other words are allowed, even with a little word inside" {
  text = each("other pet", "them", "get help", "cart", "tac", "fed")
  expect write("feed the cat", text).page == grid.lay_out(text)
}

expect write("iron a T-shirt", "flat top").page == grid.lay_out("flat top")
expect write("buy eggs", "an egg") fails ForbiddenWord { spelling: "EGG", .. }
expect write("stack the boxes", "a box") fails ForbiddenWord { spelling: "BOX", .. }
expect write("count the buses", "a bus") fails ForbiddenWord { spelling: "BUS", .. }
expect write("water the roses", "across").page == grid.lay_out("across")
expect write("buy shoes", "shop").page == grid.lay_out("shop")
expect write("pick a berry", "berries") fails ForbiddenWord { spelling: "BERRIES", .. }

test "a refusal says where the word is" {
  _ = write("feed the cat", "my magic... atom") catch ForbiddenWord(why) {
    expect "{why}" == "The letters from e2 to b3 spell CAT, which is forbidden."
    return
  }

  expect false
}

// With so few letters, a word often turns up by chance.
table Key | typed: Str {
  o       | "o"
  x       | "X"
  dot     | "."
  blank   | "_"
}

fn has_oxo(squares: [u8]) -> Bool {
  squares.upper_ascii().replace(".", "").replace("_", "").contains("OXO")
}

test "a note is refused just when its letters, or one column's, have the key word" (
  keys: List<Key>,
) {
  text = keys.first_items(area).map(key => key.typed).join("")
  columns = List.filled_by(10, column => text.bytes.chunks(10).filter_map(row => row.get(column)))
  if has_oxo(text) or columns.any(column => has_oxo(column)) {
    expect write("oxo", text) fails ForbiddenWord { .. }
  } else {
    expect write("oxo", text).page == grid.lay_out(text)
  }
}

test "a refusal names a word's first and last squares, in any column and across any gap" {
  (column, gap) = (each(0..width), each("_", "7", ".", "'"))
  (rows, top, bottom) =
    each(("{gap}cat", 2, 4), ("c{gap}at", 1, 4), ("cat{gap}", 1, 3), ("scat", 2, 4))
  text = rows.char_list().map(c => "x".repeat(column) + "{c}" + "x".repeat(9 - column)).join("/")
  _ = write("feed the cat", text) catch ForbiddenWord(why) {
    name = Char(u8('a' + column))
    expect "{why}"
      == "The letters from {name}{top} to {name}{bottom} spell CAT, which is forbidden."
    return
  }

  expect false
}

expect write("feed the cat", "cx/ax/tx/the") fails ForbiddenWord { spelling: "THE", .. }

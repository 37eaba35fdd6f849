fn rows_of(text: Str) -> List<Text> {
  page = lay_out(text)
  List.filled_by(height, row => page.draw_row(row).replace("  ", ".").replace(" ", ""))
}

test "a note is drawn in capitals, with its rows and columns labeled" {
  expect lay_out("Fresh loaf from the baker!").draw() == """
        a b c d e f g h i j
      +---------------------+
    1 | F R E S H   L O A F |
    2 | F R O M   T H E     |
    3 | B A K E R !         |
    4 |                     |
      +---------------------+
    """
}

test "a slash starts a row, and an underscore leaves a square blank" {
  expect rows_of("a   b // __c")
    == ["1|A.B.......|", "2|..........|", "3|..C.......|", "4|..........|"]
}

test "only a word that's wider than the grid is broken" {
  expect rows_of("a hippopotamus is")[..3] == ["1|A.........|", "2|HIPPOPOTAM|", "3|US.IS.....|"]
}

test "a word wraps just when it doesn't fit" {
  expect rows_of("abcd efghi j")[..2] == ["1|ABCD.EFGHI|", "2|J.........|"]
  expect rows_of("abcd efghij")[..2] == ["1|ABCD......|", "2|EFGHIJ....|"]
  expect rows_of("abcdefghij/k")[..2] == ["1|ABCDEFGHIJ|", "2|K.........|"]
}

expect lay_out("x".repeat(40)).marks.all(mark => mark == 'X')
expect lay_out("x".repeat(41)) fails :too_many_rows(5)
expect lay_out("a/b/c/d/e") fails :too_many_rows(5)
expect lay_out("c~t") fails :bad_character
expect lay_out("c\u{430}t") fails :bad_character  // That's a Cyrillic a.

type Printable = u8 where ' ' <= it <= '~'

test "any printable text is laid out whole and in order, or refused" (typed: List<Printable>) {
  var text = ""
  for byte in typed { text.push(byte) }
  page = lay_out(text) catch _ { return }

  var written = ""
  for mark in page.marks {
    if mark != ' ' { written.push(mark) }
  }

  expect written == text.upper_ascii().replace(" ", "").replace("_", "").replace("/", "")
}

expect Square.parse("J4") == Square { column: 9, row: 3 }

test "a square off the grid has no name" {
  expect Square.parse(each("", "a", "a0", "a5", "k1", "a10", "1a", "é")) is none
}

test "a square's name and number read back" (square: Square) {
  expect Square.parse("{square}") == square
  expect Square.numbered(square.index()) == square
}

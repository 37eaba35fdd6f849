// The small grid that a note is written on: its squares, and how text is laid out and drawn there.
part proofs/grid

pub const width = 10
pub const height = 4
pub const area = width * height
pub const slime: Mark = '~'  // What a snail leaves on a square. A writer can't use it.

const column_labels = "    a b c d e f g h i j"
const border = "  +---------------------+"

// What one square holds. ASCII keeps the columns lined up, and with only capitals there's one way
// to spell a word.
pub type Mark = u8 where ' ' <= it <= '~' and it is not 'a'..='z'
pub type Column = Int where 0 <= it < width
pub type Row = Int where 0 <= it < height

pub data Square { column: Column, row: Row }

// Reads a name such as "c2".
pub fn Square.parse(text: Str) -> Square? {
  claim every square: Square {
    (result == square)
      == (text.size == 2
        and (text[0] == 'a' + square.column or text[0] == 'A' + square.column)
        and text[1] == '1' + square.row)
  }

  [letter, digit] = text.bytes else return none
  Square {
    column: try Column.of(Int(letter.lower_ascii()) - 'a'),
    row: try Row.of(Int(digit) - '1'),
  }
}

pub Square is Shown {
  fn text(self) -> Text { "{Char(u8(@column + 'a'))}{@row + 1}" }
}

// Squares are numbered in reading order, from 0.
pub fn Square.numbered(index: Int) -> Square {
  require 0 <= index < area

  Square { column: index % width, row: index / width }
}

pub fn Square.index(self) -> Int { @row * width + @column }

// The fewest steps up, down or sideways.
pub fn Square.distance_to(self, other: Square) -> Int {
  (@column - other.column).abs() + (@row - other.row).abs()
}

pub data Grid { marks: [Mark; area] }

pub fn Grid.at(self, square: Square) -> Mark { @marks[square.index()] }

pub type LayoutError = bad_character | too_many_rows(Int)

pub LayoutError is Shown {
  fn text(self) -> Text {
    match self {
      :bad_character => "A note may have A to Z, digits and plain punctuation, but not ~."
      :too_many_rows(rows) => "That takes {rows} rows, and a note has {height} rows of {width}."
    }
  }
}

// Writes text in capitals, wrapping it at its spaces. `/` starts a row, and `_` is a blank square.
pub fn lay_out(text: Str) -> Grid {
  claim succeeds == fits_grid(text)
  claim if succeeds { is_layout_of(text, result) }

  if not text.bytes.all(byte => ' ' <= byte < slime) { fail LayoutError.bad_character }
  capitals = text.upper_ascii()
  lines = capitals.bytes.split('/').list()
  rows = lines.flat_map(line => wrap(line))
  prove capitals.bytes == text.bytes.map(byte => byte.upper_ascii())
  prove rows == typed_rows(text)
  if rows.size > height { fail LayoutError.too_many_rows(rows.size) }

  var page = Grid { marks: [' '; area] }
  for row, line in rows {
    invariant every index in 0..area {
      page.marks[index] == if index < row * width { mark_at(rows, index) } else { ' ' }
    }

    for column, byte in line {
      if byte != '_' { page.marks[Square { column, row }.index()] = byte }
    }
  }

  page
}

// Returns at least one row. A word is only broken if it's wider than the grid.
fn wrap(line: [u8]) -> List<List<u8>> {
  claim result == wrapped(line.word_list())

  var rows = List<List<u8>>(), row = List<u8>()
  words = line.words().list()
  for number, word in words {
    invariant rows + [row] == wrapped(words[..number])

    if not row.is_empty() {
      if row.size + 1 + word.size <= width {
        row.push(' ')
      } else {
        rows.push(replace(edit row, []))
      }
    }

    spec full_rows = rows
    spec start = row
    for at, byte in word {
      invariant rows + [row] == full_rows + broken(start + word[..at])

      proof broken_grows(start + word[..at], byte)
      if row.size == width { rows.push(replace(edit row, [])) }
      row.push(byte)
    }
  }

  rows + [row]
}

pub spec fn fits_grid(text: [u8]) -> Bool {
  opaque

  (every byte in text { ' ' <= byte < '~' }) and typed_rows(text).size <= height
}

// Each square has the character that was typed for it, or else is blank.
pub spec fn is_layout_of(text: [u8], page: Grid) -> Bool {
  opaque

  fits_grid(text)
    and every index in 0..area { page.marks[index] == mark_at(typed_rows(text), index) }
}

// No letter is lost, added or put out of order on its way to the grid.
pub proof fn layout_keeps_letters(text: [u8], page: Grid) {
  require is_layout_of(text, page)
  claim letters_in(page.marks) == letters_in(text.map(byte => byte.upper_ascii()))

  capitals = text.map(byte => byte.upper_ascii())
  parts_keep_letters(capitals)
  lines_keep_letters(capitals.parts('/'))
  squares_keep_letters(typed_rows(text), page.marks, height)
}

pub spec fn letters_in(text: [u8]) -> List<u8> { text.filter(byte => byte.is_letter()) }

spec fn mark_at(rows: [List<u8>], index: Int) -> u8 {
  row = rows.get(index / width) else return ' '
  byte = row.get(index % width) else return ' '
  if byte == '_' { ' ' } else { byte }
}

spec fn typed_rows(text: [u8]) -> List<List<u8>> {
  claim every row in result { row.size <= width }

  text.map(byte => byte.upper_ascii()).parts('/').flat_map(line => wrapped(line.word_list()))
}

// Each word follows the one before, after one space, or starts a row if it doesn't fit there.
spec fn wrapped(words: [List<u8>]) -> List<List<u8>> {
  claim result.size >= 1 and every row in result { row.size <= width }

  word = words.last() else return [[]]
  rows = wrapped(words[..words.size - 1])
  (full_rows, row) = (rows[..rows.size - 1], rows[rows.size - 1])
  if row.is_empty() {
    full_rows + broken(word)
  } else if row.size + 1 + word.size <= width {
    full_rows + [row + [' '] + word]
  } else {
    rows + broken(word)
  }
}

spec fn broken(word: [u8]) -> List<List<u8>> {
  decreases word.size
  claim result.size >= 1 and every row in result { row.size <= width }

  if word.size <= width { [word] } else { [word[..width]] + broken(word[width..]) }
}

pub fn Grid.draw(self) -> Text {
  claim result.bytes == picture(self).join("\n")

  @draw_lines().join("\n")
}

pub fn Grid.draw_lines(self) -> List<Text> {
  claim result.map(line => line.bytes) == picture(self)

  heading: List<Text> = [column_labels, border]
  heading + List.filled_by(height, row => @draw_row(row)) + [border]
}

// The lines that players should see. It shares no text with the code that draws them.
pub spec fn picture(page: Grid) -> List<List<u8>> {
  claim result.size == height + 3

  // A square's mark is under its column's letter, on the line that starts with its row's number.
  claim every square: Square {
    (line, at) = (result[2 + square.row], 4 + 2 * square.column)
    line[at] == page.at(square)
      and line[0] == '1' + square.row
      and result[0][at] == 'a' + square.column
  }

  [
    "    a b c d e f g h i j",
    "  +---------------------+",
    "1 | " + spaced(page.marks[0..10]) + "|",
    "2 | " + spaced(page.marks[10..20]) + "|",
    "3 | " + spaced(page.marks[20..30]) + "|",
    "4 | " + spaced(page.marks[30..40]) + "|",
    "  +---------------------+",
  ]
}

spec fn spaced(marks: [u8]) -> List<u8> {
  claim result.size == 2 * marks.size
  claim every at in 0..marks.size { result[2 * at] == marks[at] }

  last = marks.last() else return []
  spaced(marks[..marks.size - 1]) + [last, ' ']
}

fn Grid.draw_row(self, row: Row) -> Text {
  // Each mark stands under its own column's label.
  claim every column in 0..width { result[4 + 2 * column] == @marks[row * width + column] }
  claim result.bytes
    == [u8(row + '1')] + " | " + spaced(@marks[row * width..(row + 1) * width]) + "|"

  var line = ""
  line.push(u8(row + '1'))
  line.add(" | ")
  for column in 0..width {
    line.push(@at(Square { column, row }))
    line.push(' ')
  }

  line + "|"
}

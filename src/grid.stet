// The small grid that a note is written on: its squares, and how text is laid out and drawn there.

pub const width = 10
pub const height = 4
pub const area = width * height
pub const slime: Mark = '~'  // What a snail leaves on a square. A writer can't use it.

const column_labels = "    a b c d e f g h i j"
const border = "  +---------------------+"

// What one square holds. ASCII keeps the columns lined up, and with only capitals there's one way
// to spell a word.
pub type Mark = u8 where ' ' <= it <= '~' and it is not 'a'..='z'
pub type Column = Int where 0 <= it < width
pub type Row = Int where 0 <= it < height

pub data Square { column: Column, row: Row }

// Reads a name such as "c2".
pub fn Square.parse(text: Str) -> Square? {
  [letter, digit] = text.bytes else return none
  Square {
    column: try Column.of(Int(letter.lower_ascii()) - 'a'),
    row: try Row.of(Int(digit) - '1'),
  }
}

pub Square is Shown {
  fn text(self) -> Text { "{Char(u8(@column + 'a'))}{@row + 1}" }
}

// Squares are numbered in reading order, from 0.
pub fn Square.numbered(index: Int) -> Square {
  require 0 <= index < area

  Square { column: index % width, row: index / width }
}

pub fn Square.index(self) -> Int { @row * width + @column }

pub data Grid { marks: [Mark; area] }

pub fn Grid.at(self, square: Square) -> Mark { @marks[square.index()] }

pub type LayoutError = bad_character | too_many_rows(Int)

pub LayoutError is Shown {
  fn text(self) -> Text {
    match self {
      :bad_character => "A note may have A to Z, digits and plain punctuation, but not ~."
      :too_many_rows(rows) => "That takes {rows} rows, and a note has {height} rows of {width}."
    }
  }
}

// Writes text in capitals, wrapping it at its spaces. `/` starts a row, and `_` is a blank square.
pub fn lay_out(text: Str) -> Grid {
  if not text.bytes.all(byte => ' ' <= byte < slime) { fail LayoutError.bad_character }
  rows = text.upper_ascii().split('/').list().flat_map(line => wrap(line))
  if rows.size > height { fail LayoutError.too_many_rows(rows.size) }

  var page = Grid { marks: [' '; area] }
  for row, line in rows {
    for column, byte in line.bytes {
      if byte != '_' { page.marks[Square { column, row }.index()] = byte }
    }
  }

  page
}

// Returns at least one row. A word is only broken if it's wider than the grid.
fn wrap(line: Str) -> List<Text> {
  var rows = List<Text>(), row = ""
  for word in line.words() {
    if not row.is_empty() {
      if row.size + 1 + word.size <= width {
        row.push(' ')
      } else {
        rows.push(replace(edit row, ""))
      }
    }

    for c in word.chars {
      if row.size == width { rows.push(replace(edit row, "")) }
      row.push_char(c)
    }
  }

  rows + [row]
}

pub fn Grid.draw(self) -> Text {
  rows = List.filled_by(height, row => @draw_row(row))
  "{column_labels}\n{border}\n{rows.join("\n")}\n{border}"
}

fn Grid.draw_row(self, row: Row) -> Text {
  // Each mark stands under its own column's label.
  claim every column in 0..width { result[4 + 2 * column] == @marks[row * width + column] }

  var line = ""
  line.push(u8(row + '1'))
  line.add(" | ")
  for column in 0..width {
    line.push(@at(Square { column, row }))
    line.push(' ')
  }

  line + "|"
}

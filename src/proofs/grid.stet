// Lemmas for grid.stet's claims.
part of grid

proof fn broken_grows(word: [u8], byte: u8) {
  decreases word.size

  spec rows = broken(word)
  spec last = rows[rows.size - 1]
  claim broken(word + [byte])
    == if last.size == width { rows + [[byte]] } else { rows[..rows.size - 1] + [last + [byte]] }

  if word.size > width { broken_grows(word[width..], byte) }
}

spec fn letters_in_all(rows: [List<u8>]) -> List<u8> { rows.flat_map(row => letters_in(row)) }

proof fn letters_join(left: [u8], right: [u8]) {
  claim letters_in(left + right) == letters_in(left) + letters_in(right)
}

proof fn all_letters_join(left: [List<u8>], right: [List<u8>]) {
  claim letters_in_all(left + right) == letters_in_all(left) + letters_in_all(right)
}

proof fn parts_keep_letters(text: [u8]) {
  decreases text.size
  claim letters_in_all(text.parts('/')) == letters_in(text)

  end = text.find_or_end('/')
  if end < text.size { parts_keep_letters(text[end + 1..]) }
}

proof fn words_keep_letters(line: [u8]) {
  decreases line.size
  claim letters_in_all(line.word_list()) == letters_in(line)

  start = line.word_start(0)
  if start < line.size {
    end = line.word_end(start + 1)
    words_keep_letters(line[end..])
    letters_join(line[..start], line[start..end])
  }
}

proof fn breaking_keeps_letters(word: [u8]) {
  decreases word.size
  claim letters_in_all(broken(word)) == letters_in(word)

  if word.size > width { breaking_keeps_letters(word[width..]) }
}

proof fn wrapping_keeps_letters(words: [List<u8>]) {
  decreases words.size
  claim letters_in_all(wrapped(words)) == letters_in_all(words)

  if words.last() is some(word) {
    wrapping_keeps_letters(words[..words.size - 1])
    breaking_keeps_letters(word)
    rows = wrapped(words[..words.size - 1])
    (full_rows, row) = (rows[..rows.size - 1], rows[rows.size - 1])
    all_letters_join(full_rows, broken(word))
    prove letters_in(row + [' '] + word) == letters_in(row) + letters_in(word)
  }
}

proof fn lines_keep_letters(lines: [List<u8>]) {
  decreases lines.size
  claim letters_in_all(lines.flat_map(line => wrapped(line.word_list()))) == letters_in_all(lines)

  if lines.last() is some(last) {
    earlier = lines[..lines.size - 1]
    lines_keep_letters(earlier)
    words_keep_letters(last)
    wrapping_keeps_letters(last.word_list())
  }
}

proof fn row_keeps_letters(row: [u8], squares: [u8]) {
  require row.size <= squares.size
  require every at in 0..squares.size {
    squares[at] == if at < row.size and row[at] != '_' { row[at] } else { ' ' }
  }

  decreases squares.size
  claim letters_in(squares) == letters_in(row)

  if squares.size > 0 {
    last = squares.size - 1
    row_keeps_letters(row[..min(row.size, last)], squares[..last])
  }
}

proof fn squares_keep_letters(rows: [List<u8>], marks: [u8], count: Int) {
  require 0 <= count <= height, marks.size == area, every row in rows { row.size <= width }
  require every index in 0..area { marks[index] == mark_at(rows, index) }
  decreases count
  claim letters_in(marks[..count * width]) == letters_in_all(rows[..min(count, rows.size)])

  if count > 0 {
    (start, end) = ((count - 1) * width, count * width)
    squares_keep_letters(rows, marks, count - 1)
    row_keeps_letters(if count <= rows.size { rows[count - 1] } else { [] }, marks[start..end])
  }
}

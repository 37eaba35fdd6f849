// Lemmas for grid.stet's claims.
part of grid

proof fn broken_grows(word: [u8], byte: u8) {
  decreases word.size

  spec rows = broken(word)
  spec last = rows[rows.size - 1]
  claim broken(word + [byte])
    == if last.size == width { rows + [[byte]] } else { rows[..rows.size - 1] + [last + [byte]] }

  if word.size > width {
    broken_grows(word[width..], byte)
    prove (word + [byte])[width..] == word[width..] + [byte]
    prove (word + [byte])[..width] == word[..width]
  } else if word.size == width {
    prove (word + [byte])[width..] == [byte]
    prove (word + [byte])[..width] == word
    prove broken([byte]) == [[byte]]
  }
}

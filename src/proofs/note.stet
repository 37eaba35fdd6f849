// Lemmas for note.stet's claims.
part of note

proof fn avoided_word_is_absent(page: Grid, spelling: Str) {
  require not spelling.is_empty(), avoids_in_reading_order(page, spelling, true)
  claim not letters_in(page.marks).contains(spelling)

  prove every at in 0..letters_in(page.marks).size + 1 {
    not appears_at(letters_in(page.marks), spelling, at)
  } by {
    if appears_at(letters_in(page.marks), spelling, at) {
      start = squares_for(page.marks, at)
      end = start + squares_for(page.marks[start..], spelling.size)
      prove page.marks[start..end].filter(mark => mark.is_letter()) == spelling.bytes
    }
  }
}

// How many squares it takes to hold the first `count` letters.
spec fn squares_for(marks: [u8], count: Int) -> Int {
  require 0 <= count <= letters_in(marks).size
  decreases marks.size
  claim 0 <= result <= marks.size
  claim letters_in(marks[..result]) == letters_in(marks)[..count]
  claim letters_in(marks[result..]) == letters_in(marks)[count..]

  if count == letters_in(marks).size {
    marks.size
  } else {
    squares_for(marks[..marks.size - 1], count)
  }
}

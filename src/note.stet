// The rule that a note can't use its errand's own words.
part proofs/note

import ./errand { Errand }
import ./grid { Column, Grid, Square, area, height, letters_in, width }
import ./word { Word, is_key_word, runs_in, spelling_of }

// A page that has been checked against its errand.
pub type Note { pub readonly errand: Errand, pub readonly page: Grid }
  claim avoids_errand(@page, @errand)

pub type ForbiddenWord { pub readonly spelling: Text, first: Square, last: Square }

pub ForbiddenWord is Shown {
  fn text(self) -> Text {
    "The letters from {@first} to {@last} spell {@spelling}, which is forbidden."
  }
}

pub fn Note.new(take errand: Errand, page: Grid) -> Note fails ForbiddenWord {
  claim succeeds == avoids_errand(page, errand)
  claim if succeeds { result.page == page and result.errand == errand }

  // The writer is told of just the first word that's found. With a pass for each direction, any
  // word in reading order comes before any in a column, and the errand's order decides the rest.
  for word in errand.words { check_word(page, word, :reading_order) }
  for word in errand.words {
    if word.is_key { check_word(page, word, :down_columns) }
  }

  Note { errand, page }
}

type Direction = reading_order | down_columns

// Looks for the word itself, and then for its plural or singular.
fn check_word(page: Grid, word: Word, direction: Direction) fails ForbiddenWord {
  claim succeeds == avoids_word(page, word, direction)

  check_spelling(page, word.text, word.is_key, direction)
  for variant in word.variants { check_spelling(page, variant, word.is_key, direction) }
}

// Without `inline`, checking a note takes about 4% more instructions.
inline fn check_spelling(page: Grid, spelling: Str, is_key: Bool, direction: Direction)
    fails ForbiddenWord {
  claim succeeds == avoids_spelling(page, spelling, is_key, direction)

  match direction {
    :reading_order => check_reading_order(page, spelling, is_key)
    :down_columns => check_columns(page, spelling)
  }
}

// Tries every span of the grid, shortest first for each end, so that the one reported is tight.
fn check_reading_order(page: Grid, spelling: Str, is_key: Bool) fails ForbiddenWord {
  claim succeeds == avoids_in_reading_order(page, spelling, is_key)

  for end in 1..area + 1 {
    for start in reverse 0..end {
      if not is_key and not (is_word_edge(page, start) and is_word_edge(page, end)) { continue }
      if page.marks[start..end].filter(mark => mark.is_letter()) == spelling.bytes {
        fail ForbiddenWord {
          spelling,
          first: Square.numbered(start),
          last: Square.numbered(end - 1),
        }
      }
    }
  }
}

// Whether a word can begin or end just before this square.
fn is_word_edge(page: Grid, index: Int) -> Bool {
  claim result == not cuts_a_word(page, index)

  index % width == 0
    or not has_letter_or_inner_apostrophe(page, index - 1)
    or not has_letter_or_inner_apostrophe(page, index)
}

fn has_letter_or_inner_apostrophe(page: Grid, index: Int) -> Bool {
  if page.marks[index] != '\'' { return page.marks[index].is_letter() }
  0 < index % width < width - 1
    and page.marks[index - 1].is_letter()
    and page.marks[index + 1].is_letter()
}

fn check_columns(page: Grid, spelling: Str) fails ForbiddenWord {
  claim fails == is_in_a_column(page, spelling)

  for column in 0..width {
    squares = List.filled_by(height, row => Square { column, row })
    lettered = squares.filter(square => page.at(square).is_letter())
    letters = lettered.map(square => u8(page.at(square)))
    prove letters == letters_down(page, column)
    at = letters.find_bytes(spelling) else continue
    fail ForbiddenWord { spelling, first: lettered[at], last: lettered[at + spelling.size - 1] }
  }
}

// The rest says which notes are allowed, for the claims.

pub spec fn avoids_errand(page: Grid, errand: Errand) -> Bool {
  (every word in errand.words { avoids_word(page, word, :reading_order) })
    and every word in errand.words { not word.is_key or avoids_word(page, word, :down_columns) }
}

spec fn avoids_word(page: Grid, word: Word, direction: Direction) -> Bool {
  avoids_spelling(page, word.text, word.is_key, direction)
    and every variant in word.variants { avoids_spelling(page, variant, word.is_key, direction) }
}

spec fn avoids_spelling(page: Grid, spelling: Str, is_key: Bool, direction: Direction) -> Bool {
  match direction {
    :reading_order => avoids_in_reading_order(page, spelling, is_key)
    :down_columns => not is_in_a_column(page, spelling)
  }
}

// No run of squares spells the word, once all but its letters are left out. The exception is a
// little word that's part of a longer one, as THE is of OTHER, or T of DON'T.
spec fn avoids_in_reading_order(page: Grid, spelling: Str, is_key: Bool) -> Bool {
  every end in 1..area + 1 {
    every start in 0..end {
      if page.marks[start..end].filter(mark => mark.is_letter()) == spelling.bytes {
        not is_key and (cuts_a_word(page, start) or cuts_a_word(page, end))
      }
    }
  }
}

// A cut just before this square would leave parts of one word on both sides. Rows aren't joined.
spec fn cuts_a_word(page: Grid, index: Int) -> Bool {
  0 < index < area
    and (index - 1) / width == index / width
    and belongs_to_a_word(page, index - 1)
    and belongs_to_a_word(page, index)
}

// The square has a letter, or an apostrophe between two letters of its row.
spec fn belongs_to_a_word(page: Grid, index: Int) -> Bool {
  page.marks.get(index) is some('A'..='Z')
    or (page.marks.get(index) is some('\'')
      and page.marks.get(index - 1) is some('A'..='Z')
      and page.marks.get(index + 1) is some('A'..='Z')
      and (index - 1) / width == (index + 1) / width)
}

// One column has the word from top to bottom, once all but its letters are left out.
pub spec fn is_in_a_column(page: Grid, spelling: [u8]) -> Bool {
  any column in 0..10 { letters_down(page, column).contains(spelling) }
}

spec fn letters_down(page: Grid, column: Column) -> List<u8> {
  letters_in([0, 10, 20, 30].map(row_start => page.marks[row_start + column]))
}

// The rule from end to end, with no grid or list of words in between: the letters that the writer
// typed, run together, have no key word of the errand as the host typed it, and nor has a column.
pub proof fn typed_note_has_no_key_word(typed: [u8], note: Note, run: [u8]) {
  require grid.is_layout_of(typed, note.page)
  require runs_in(note.errand.text).has(run), is_key_word(spelling_of(run))
  claim not letters_in(typed.map(byte => byte.upper_ascii())).contains(spelling_of(run))
  claim not is_in_a_column(note.page, spelling_of(run))

  grid.layout_keeps_letters(typed, note.page)
  prove any word in note.errand.words { word.is_key and word.text.bytes == spelling_of(run) }
  prove every word in note.errand.words {
    if word.is_key and not word.text.is_empty() {
      not letters_in(note.page.marks).contains(word.text)
    }
  } by {
    avoided_word_is_absent(note.page, word.text)
  }
}

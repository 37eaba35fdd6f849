import ./verdict { judge }

test "an errand's words are found once each, without their punctuation" {
  words = parse("Re-pot the vicar's fern, the FERN!").words
  expect words.map(word => word.text) == ["RE", "POT", "THE", "VICAR", "FERN"]
  expect words.map(word => word.is_key) == [true, true, false, true, true]
}

test "the longest errand keeps all of its words" {
  words = List.filled_by(67, n => "{Char(u8('x' + n / 26))}{Char(u8('a' + n % 26))}")
  chore = parse(words.join(" "))
  expect chore.text.size == 200 and chore.key_word_count() == 67
  expect judge(chore, chore.text) == :right
  expect judge(chore, words[..66].join(" ")) == :partly_right
}

expect parse("visit the café") fails :bad_character
expect parse("buy 12 eggs") fails :bad_character
expect parse("to the ...") fails :no_key_word

expect parse("T.V.").key_word_count() == 1

test "an errand's words are found once each, without their punctuation" {
  words = parse("Re-pot the vicar's fern, the FERN!").words
  expect words.map(word => word.text) == ["RE", "POT", "THE", "VICAR", "FERN"]
  expect words.map(word => word.is_key) == [true, true, false, true, true]
}

test "the longest errand keeps all of its words" {
  words = List.filled_by(67, n => "{Char(u8('x' + n / 26))}{Char(u8('a' + n % 26))}")
  chore = parse(words.join(" "))
  expect chore.text.size == 200 and chore.key_word_count() == 67
  expect chore.judge(chore.text) == :right
  expect chore.judge(words[..66].join(" ")) == :partly_right
}

expect parse("visit the café") fails :bad_character
expect parse("buy 12 eggs") fails :bad_character
expect parse("to the ...") fails :no_key_word

test "a guess is judged by its key words, in any order or case" {
  chore = parse("feed the cat")
  expect chore.judge(each("feed the cat", "CAT, feed!", "feed my cats")) == :right
  expect chore.judge(each("wash the cat", "feed", "cat cat", "cat cats")) == :partly_right
  expect chore.judge(each("walk the dog", "feedcat", "cattle feeder")) == :wrong
}

test "a guess can't be empty, or a list of tries" {
  expect parse("feed the cat").judge(each("", "?", "the", "feed cat dog", "feed cat/dog")) is none
}

test "a singular and its plural count as the same word" {
  (one, many) = each(
    ("egg", "eggs"),
    ("berry", "berries"),
    ("dish", "dishes"),
    ("leaf", "leaves"),
    ("knife", "knives"),
    ("potato", "potatoes"),
    ("glass", "glasses"),
    ("box", "boxes"),
    ("witch", "witches"),
    ("bus", "buses"),
    ("gas", "gases"),
    ("waltz", "waltzes"),
    ("quiz", "quizzes"),
    ("hero", "heroes"),
    ("rose", "roses"),
    ("shoe", "shoes"),
  )
  expect parse(one).judge(many) == :right
  expect parse(many).judge(one) == :right
}

test "the better of a guess's two readings counts, even if it's only partly right" {
  expect parse("buy ice-cream").judge("sell icecream") == :partly_right
  expect parse("buy icecream cones").judge("sell ice-cream") == :partly_right
  expect parse("buy ice-cream").judge("cream-ice") == :partly_right
}

test "only a hyphen between two letters is left out" {
  expect parse("buy ice{each("--", " -", "- ", "'-")}cream").judge("buy icecream") == :partly_right
  expect parse("-play tic-tac-toe-").judge("-play tictactoe-") == :right
}

expect parse("buy icecream").judge("buy ice-cream") is none
expect parse("so-me").judge("S-ome") == :right
expect parse("so-me").judge("th-e") == :wrong

expect parse("T.V.").key_word_count() == 1

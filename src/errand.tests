test "an errand's words are found once each, without their punctuation" {
  words = parse("Re-pot the vicar's fern, the FERN!").words
  expect words.map(word => word.text) == ["RE", "POT", "THE", "VICAR", "FERN"]
  expect words.map(word => word.is_key) == [true, true, false, true, true]
}

test "the longest errand keeps all of its words" {
  words = List.filled_by(67, n => "{Char(u8('x' + n / 26))}{Char(u8('a' + n % 26))}")
  chore = parse(words.join(" "))
  expect chore.text.size == 200 and chore.key_word_count() == 67
  expect chore.judge(chore.text) == :right
  expect chore.judge(words[..66].join(" ")) == :partly_right
}

// The claims take the list of little words as given.
test "these are the little words" {
  little = """
    a an and at by for from her his in into is it my of off on or our out some the their to up with
    your
    """
  expect little_words.join(" ") == little.upper_ascii().replace("\n", " ")
}

expect parse("visit the café") fails :bad_character
expect parse("buy 12 eggs") fails :bad_character
expect parse("to the ...") fails :no_key_word

test "a guess is judged by its key words, in any order or case" {
  chore = parse("feed the cat")
  expect chore.judge(each("feed the cat", "CAT, feed!", "feed my cats")) == :right
  expect chore.judge(each("wash the cat", "feed", "cat cat", "cat cats")) == :partly_right
  expect chore.judge(each("walk the dog", "feedcat", "cattle feeder")) == :wrong
}

test "a guess can't be empty, or a list of tries" {
  expect parse("feed the cat").judge(each("", "?", "the", "feed cat dog", "feed cat/dog")) is none
}

test "a singular and its plural count as the same word" {
  (one, many) = each(
    ("egg", "eggs"),
    ("berry", "berries"),
    ("dish", "dishes"),
    ("leaf", "leaves"),
    ("knife", "knives"),
    ("potato", "potatoes"),
    ("glass", "glasses"),
    ("box", "boxes"),
    ("witch", "witches"),
    ("bus", "buses"),
    ("gas", "gases"),
    ("waltz", "waltzes"),
    ("quiz", "quizzes"),
    ("hero", "heroes"),
    ("rose", "roses"),
    ("shoe", "shoes"),
  )
  expect parse(one).judge(many) == :right
  expect parse(many).judge(one) == :right
}

test "the better of a guess's two readings counts, even if it's only partly right" {
  expect parse("buy ice-cream").judge("sell icecream") == :partly_right
  expect parse("buy icecream cones").judge("sell ice-cream") == :partly_right
  expect parse("buy ice-cream").judge("cream-ice") == :partly_right
}

test "only a hyphen between two letters is left out" {
  expect parse("buy ice{each("--", " -", "- ", "'-")}cream").judge("buy icecream") == :partly_right
  expect parse("-play tic-tac-toe-").judge("-play tictactoe-") == :right
}

expect parse("buy icecream").judge("buy ice-cream") is none
expect parse("so-me").judge("S-ome") == :right
expect parse("so-me").judge("th-e") == :wrong

// What a sentence may have between two gaps, and the word that it counts as.
table Piece     | typed: Str | word: Str {
  t             | "t"        | "T"
  s             | "S"        | "S"
  ox            | "ox"       | "OX"
  opening_quote | "'u"       | "U"
  closing_quote | "v'"       | "V"
  possessive    | "v's"      | "V"
  contraction   | "i'd"      | "ID"
}

// No gap stands for a lone full stop, so that there are many.
table Gap        | typed: Str {
  space          | " "
  hyphen         | "-"
  two_stops      | ".."
  stop_and_space | ". "
}

test "only single letters with just a full stop between them are joined" (
  steps: List<(Piece, Gap?)>,
) {
  var text = "", words: List<Text> = [""]
  for at, (piece, gap) in steps {
    text.add(piece.typed + (gap?.typed else "."))
    next = steps.get(at + 1)?.0
    is_joined = gap is none
      and piece is :t | :s | :opening_quote
      and next is some(:t | :s | :closing_quote | :possessive)
    words[words.size - 1].add(piece.word)
    if not is_joined { words.push("") }
  }

  expect words_in(text).map(word => word.text) == Set.of(words.filter(word => word != "")).keys()
}

expect words_in("'S.O.S.' the U.S.A.'s Ph.D. at 9 a.m.").map(word => word.text)
  == ["SOS", "THE", "USA", "PH", "D", "AT", "AM"]

expect parse("T.V.").key_word_count() == 1

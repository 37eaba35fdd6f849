// The claims take the list of little words as given.
test "these are the little words" {
  little = """
    a an and at by for from her his in into is it my of off on or our out some the their to up with
    your
    """
  expect little_words.join(" ") == little.upper_ascii().replace("\n", " ")
}

// What a sentence may have between two gaps, and the word that it counts as.
table Piece     | typed: Str | word: Str {
  t             | "t"        | "T"
  s             | "S"        | "S"
  ox            | "ox"       | "OX"
  opening_quote | "'u"       | "U"
  closing_quote | "v'"       | "V"
  possessive    | "v's"      | "V"
  contraction   | "i'd"      | "ID"
}

// No gap stands for a lone full stop, so that there are many.
table Gap        | typed: Str {
  space          | " "
  hyphen         | "-"
  two_stops      | ".."
  stop_and_space | ". "
}

test "only single letters with just a full stop between them are joined" (
  steps: List<(Piece, Gap?)>,
) {
  var text = "", words: List<Text> = [""]
  for at, (piece, gap) in steps {
    text.add(piece.typed + (gap?.typed else "."))
    next = steps.get(at + 1)?.0
    is_joined = gap is none
      and piece is :t | :s | :opening_quote
      and next is some(:t | :s | :closing_quote | :possessive)
    words[words.size - 1].add(piece.word)
    if not is_joined { words.push("") }
  }

  expect words_in(text).map(word => word.text) == Set.of(words.filter(word => word != "")).keys()
}

expect words_in("'S.O.S.' the U.S.A.'s Ph.D. at 9 a.m.").map(word => word.text)
  == ["SOS", "THE", "USA", "PH", "D", "AT", "AM"]

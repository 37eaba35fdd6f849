fn verdict_of(chore: Str, guess: Str) -> Verdict? { judge(errand.parse(chore), guess) }

test "a guess is judged by its key words, in any order or case" {
  chore = "feed the cat"
  expect verdict_of(chore, each("feed the cat", "CAT, feed!", "feed my cats")) == :right
  expect verdict_of(chore, each("wash the cat", "feed", "cat cat", "cat cats")) == :partly_right
  expect verdict_of(chore, each("walk the dog", "feedcat", "cattle feeder")) == :wrong
}

test "a guess can't be empty, or a list of tries" {
  expect verdict_of("feed the cat", each("", "?", "the", "feed cat dog", "feed cat/dog")) is none
}

test "a singular and its plural count as the same word" {
  (one, many) = each(
    ("egg", "eggs"),
    ("berry", "berries"),
    ("dish", "dishes"),
    ("leaf", "leaves"),
    ("knife", "knives"),
    ("potato", "potatoes"),
    ("glass", "glasses"),
    ("box", "boxes"),
    ("witch", "witches"),
    ("bus", "buses"),
    ("gas", "gases"),
    ("waltz", "waltzes"),
    ("quiz", "quizzes"),
    ("hero", "heroes"),
    ("rose", "roses"),
    ("shoe", "shoes"),
  )
  expect verdict_of(one, many) == :right
  expect verdict_of(many, one) == :right
}

test "the better of a guess's two readings counts, even if it's only partly right" {
  expect verdict_of("buy ice-cream", "sell icecream") == :partly_right
  expect verdict_of("buy icecream cones", "sell ice-cream") == :partly_right
  expect verdict_of("buy ice-cream", "cream-ice") == :partly_right
}

test "only a hyphen between two letters is left out" {
  expect verdict_of("buy ice{each("--", " -", "- ", "'-")}cream", "buy icecream") == :partly_right
  expect verdict_of("-play tic-tac-toe-", "-play tictactoe-") == :right
}

expect verdict_of("buy icecream", "buy ice-cream") is none
expect verdict_of("so-me", "S-ome") == :right
expect verdict_of("so-me", "th-e") == :wrong

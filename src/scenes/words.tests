// Which notes are refused, and what a guess earns.
import server/scenarios
import ../main { forbidden, is_accepted, send, start_wild_round, two, with_server }
import ../screen { points_of }

test "a key word can't be written down a column" with scenarios {
  with_server(two, () => {
    _ = start_wild_round()
    expect send("ann", "write f c/e a/e t/d") == forbidden("FEED", "a1", "a4")
    expect send("ann", "write cx/ax/_/tx") == forbidden("CAT", "a1", "a4")
    for note in ["tx/hx/ex", "tx/ax/cx", "xt/x/cx/ax"] { expect is_accepted(note) }
  })
}

test "a key word's singular can't be written down a column" with scenarios {
  with_server(two, list: "count the hens", () => {
    _ = start_wild_round()
    expect send("ann", "write hx/ex/nx") == forbidden("HEN", "a1", "a3")
  })
}

test "of several forbidden words, a refusal names the errand's first, where it first appears"
    with scenarios {
  with_server(two, () => {
    _ = start_wild_round()
    expect send("ann", "write cat the feed") == forbidden("FEED", "a2", "d2")
    expect send("ann", "write the cat") == forbidden("THE", "a1", "c1")
    expect send("ann", "write feeds") == forbidden("FEED", "a1", "d1")
    for note in ["cx/ax/tx/sx", "c c/a a/t t"] {
      expect send("ann", "write {note}") == forbidden("CAT", "a1", "a3")
    }

    // Any word in reading order comes before any word down a column.
    expect send("ann", "write fx/ex/ex/d cat") == forbidden("CAT", "c4", "e4")
  })
}

test "the end of a contraction isn't a single letter" with scenarios {
  with_server(two, list: "iron a T-shirt", () => {
    _ = start_wild_round()
    expect is_accepted("don't crease top")
    expect send("ann", "write t top") == forbidden("T", "a1", "a1")
  })
}

test "a little word can't begin in a contraction, but can't hide behind an apostrophe"
    with scenarios {
  with_server(two, () => {
    _ = start_wild_round()
    expect is_accepted("isn't he hungry")
    for (note, word) in [("t'he", "THE"), ("'the' puss", "THE"), ("cat's dish", "CAT")] {
      expect send("ann", "write {note}").ends_with("spell {word}, which is forbidden.\n")
    }
  })
}

test "single letters with full stops between them are one forbidden word" with scenarios {
  with_server(two, list: "fix the T.V.", () => {
    round = start_wild_round()
    expect round.briefing.contains("Forbidden words: FIX, THE, TV\n")
    expect send("ann", "write tv") == forbidden("TV", "a1", "b1")
    expect is_accepted("telly")
  })
}

test "single letters with full stops between them are one word to guess" with scenarios {
  (chore, guess, points) = each(
    ("fix the T.V.", "fix the tv", 3),
    ("fix the T.V.", "fix the t.v.", 3),
    ("fix the T.V.", "fix", 1),
    ("fix the TV", "fix the t.v.", 3),
  )
  with_server(two, list: chore, () => {
    round = start_wild_round()
    expect round.play_until(:guessing).contains("The errand has 2 key words.")
    expect points_of("Villagers", round.guess(guess)) == points
  })
}

test "a hyphen doesn't cost a guess its points" with scenarios {
  (chore, key_words, guess, points) = each(
    ("send an e-mail", 2, "send an email", 3),
    ("send an e-mail", 2, "send e-mail", 3),
    ("send an e-mail", 2, "send mail", 3),
    ("send an e-mail", 2, "send a letter", 1),
    ("send an email", 2, "send an e-mail", 3),
    ("buy ice-cream", 3, "buy icecream", 3),
    ("buy ice-cream", 3, "buy ice cream", 3),
    ("buy ice-cream", 3, "buy ice", 1),
    ("buy ice-cream", 3, "buy sell icecream", 1),
    ("buy ice cream", 3, "buy ice-cream", 3),
  )
  with_server(two, list: chore, () => {
    round = start_wild_round()
    expect round.play_until(:guessing).contains("The errand has {key_words} key words.")
    expect points_of("Villagers", round.guess(guess)) == points
  })
}

test "a hyphen changes neither the forbidden words nor which guesses are refused" with scenarios {
  with_server(two, list: "buy ice-cream", () => {
    round = start_wild_round()
    expect round.briefing.contains("Forbidden words: BUY, ICE, CREAM\n")
    expect send("ann", "write ice").contains("spell ICE, which is forbidden")
    _ = round.play_until(:guessing)
    for guess in ["buy sell ice cream", "buy sell ice-cream"] {
      expect round.guess(guess).starts_with("! Guess at least one word and at most 3,")
    }

    expect points_of("Villagers", round.guess("buy icecream")) == 3
  })
}

test "one errand may have a hyphen, a possessive, initials and a comment" with scenarios {
  with_server(two, list: "re-tune the vicar's T.V.\t# 2 stars", () => {
    round = start_wild_round()
    expect round.briefing.contains("\nForbidden words: RE, TUNE, THE, VICAR, TV\n")
    expect send("ann", "write _t/_./_v") == forbidden("TV", "b1", "b3")
    expect send("ann", "write retune") == forbidden("RE", "a1", "b1")
    expect round.play_until(:guessing).contains("The errand has 4 key words.")
    expect points_of("Villagers", round.guess("retune vicars t.v.")) == 3
  })
}

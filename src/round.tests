const corner: List<Square> = [Square { column: 0, row: 0 }, Square { column: 1, row: 0 }]

fn chore() -> Errand { errand.parse("feed the cat") }

// Plays a round as far as `stage`.
fn round_at(stage: Stage) -> Round {
  var round = Round(chore(), Snails(2, 3))
  if stage is :writing { return round }
  round.write(:writer, "puss wants fish")
  round.finish(:writer)
  if stage is :nibbling { return round }
  round.crawl(:snail, corner)
  round.finish(:snail)
  if stage is :guessing { return round }
  _ = round.make_guess(:guesser, "feed fish")
  round
}

test "the remains are delivered, and after the guess the original is shown" {
  original = grid.lay_out("puss wants fish")
  var remains = original
  remains.marks[0] = '~'
  remains.marks[1] = '~'
  expect round_at(:guessing).view(:guesser) == :delivered(remains, 2)

  guess = Guess { text: "feed fish", verdict: :partly_right }
  expect round_at(:over).view(each(Role.all))
    == :revealed(chore(), Mail { original, remains, trails: [corner] }, guess)
}

test "a refused note leaves the earlier draft, which only the writer sees" {
  var round = round_at(:writing)
  expect round.finish(:writer) fails :no_note
  round.write(:writer, "first")
  round.write(:writer, "second")
  expect round.write(:writer, "c.a.t") fails note.ForbiddenWord { .. }
  expect round.view(:writer) == :composing(chore(), grid.lay_out("second"), true)
  expect round.view(:snail) == :lurking(chore())
}

test "the mail is delivered when the last snail has eaten" {
  var round = round_at(:nibbling)
  round.crawl(:snail, corner)
  expect round.turn() == :snail
  round.crawl(:snail, corner)
  expect round.turn() == :guesser
}

test "a refused guess isn't used up" {
  var round = round_at(:guessing)
  expect round.finish(:guesser) fails :no_guess
  expect round.make_guess(:guesser, "feed cat dog") fails :guess_size(2)
  expect round.make_guess(:guesser, "feed cat") == :right
  expect round.guess?.verdict == :right
}

test "a round with no note ends with the writer's turn" {
  var round = round_at(:writing)
  round.end_turn()
  expect round.view(:guesser) == :revealed(chore(), none, none)
}

test "nobody acts out of turn" {
  (stage, role) = (each(Stage.all), each(Role.all))
  var round = round_at(stage), spares = deck.parse("walk the dog", 0)
  if (stage, role) is not (:writing, :writer) {
    expect round.redeal(role, edit spares) fails Refusal.not_your_turn
    expect round.write(role, each("hi", "cat", "~")) fails Refusal.not_your_turn
  }

  if (stage, role) is not (:nibbling, :snail) {
    expect round.crawl(role, corner) fails Refusal.not_your_turn
  }

  if (stage, role) is not (:guessing, :guesser) {
    expect round.make_guess(role, "cat") fails :not_your_turn
  }
}

test "a guess with a phone's punctuation doesn't use up the team's try on fewer points" {
  var round = round_at(:guessing)
  text = each("“feed the cat”", "feed the cat’s", "feed the cat…", "feed\u{a0}cat")
  expect round.make_guess(:guesser, text) fails :guess_character
  expect round.make_guess(:guesser, "feed the cat") == :right
}

test "wild snails eat as soon as the note is posted, and the guessers still get their turn" {
  var round = Round(chore(), Snails(2, 3), random.new(0))
  round.write(:writer, "first draft")
  round.write(:writer, "ox")
  expect round.view(:writer) == :composing(chore(), grid.lay_out("ox"), true)
  if each(true, false) { round.finish(:writer) } else { round.end_turn() }

  var remains = grid.lay_out("_")
  remains.marks[0] = '~'
  remains.marks[1] = '~'
  expect round.view(:guesser) == :delivered(remains, 2)
  expect round.crawl(each(Role.all), corner) fails Refusal.not_your_turn
}

test "wild snails have nothing to eat if no note was written" {
  var round = Round(chore(), Snails(2, 3), random.new(0))
  round.end_turn()
  expect round.view(:guesser) == :revealed(chore(), none, none)
}

fn Round.redeal_to(edit self, text: Str) {
  var spares = deck.parse(text, 0)
  @redeal(:writer, edit spares)
}

test "after a redeal, only the new errand's words are forbidden" {
  var round = round_at(:writing)
  round.redeal_to("walk the dog")
  expect round.view(:snail) == :lurking(errand.parse("walk the dog"))
  expect round.write(:writer, "dog") fails note.ForbiddenWord { .. }
  round.write(:writer, "feed cat")
}

test "a redeal is used up even by the same errand, and is out of turn once the note is posted" {
  var round = round_at(:writing)
  round.redeal_to(each("walk the dog", "feed the cat"))
  round.write(:writer, "x")
  expect round.redeal_to("ring the bell") fails :already_redealt
  round.finish(:writer)
  expect round.redeal_to("ring the bell") fails :not_your_turn
}

test "a redeal keeps a draft that the new errand allows" {
  var round = round_at(:writing)
  draft = each("hurry", "_", "banana / __god")
  round.write(:writer, draft)
  round.redeal_to("walk a dog")
  round.finish(:writer)
  expect round.view(:snail) == :nibbling(errand.parse("walk a dog"), grid.lay_out(draft), 2)
}

test "a draft with one of the new errand's words can't be posted after a redeal" {
  var round = round_at(:writing)
  round.write(:writer, each("dog", "hotdogs", "d.o / g", "a pup", "dx/ox/gx"))
  round.redeal_to("walk a dog")
  expect round.finish(:writer) fails :no_note
  round.end_turn()
  expect round.view(:guesser) == :revealed(errand.parse("walk a dog"), none, none)
}

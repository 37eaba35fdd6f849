// One note's journey: it's written, nibbled, guessed at and revealed. The round's secrets are
// private to this module, and only leave it through `view`.
import random { Rng }
import ./deck { Deck }
import ./errand { Errand }
import ./grid { Grid, Square, slime }
import ./note { Note }
import ./snails { Snails, is_crossed }
import ./verdict { Verdict, judge }
import ./wild

pub type Role = writer | snail | guesser | onlooker

pub data Guess { text: Text, verdict: Verdict }

// A round goes through these in order of their steps, though it may skip some. The claims compare
// steps to say that it never goes back, and that no side loses its turn.
table Stage | step: Int {
  writing   | 1
  nibbling  | 2
  guessing  | 3
  over      | 4
}

// While the stage is `writing`, the note is the writer's draft.
pub type Round {
  errand: Errand,
  snails: Snails,
  wild_rng: Rng?,  // Wild snails draw their trails from this. It's none if players crawl them.
  stage: Stage = :writing,
  has_redealt: Bool = false,
  note: Note? = none,
  guess: Guess? = none,
}
  claim if @note is some(written) { written.errand == @errand }
  claim if @stage is :nibbling | :guessing { @note is not none }
  claim if @guess is not none { @stage is :over }
  claim if @stage is :writing { @snails.trails.is_empty() }

  // However a wild round's note was posted, its snails have eaten.
  claim if @is_wild() and @stage is not :writing and @note is some(posted) {
    @stage is not :nibbling and wild.has_foraged(@snails, posted.page)
  }

  // A round only goes forward, and what was done in a turn stays as it is once that turn is over.
  claim every method {
    @is_wild() == (old self).is_wild()
      and @stage.step >= old @stage.step
      and (old @stage is :writing or @note == old @note)
      and (old @stage == @mealtime() or @snails == old @snails)
      and (old @stage is :guessing or @guess == old @guess)
  }

  claim every method except [redeal] { @has_same_deal(old self) }

  // What has been eaten stays eaten, and once there's a note, no side loses its turn.
  claim every method except [crawl] { @snails == old @snails or @has_met_wild_snails(old self) }
  claim every method {
    @note is none or @stage.step <= old @stage.step + 1 or (@is_wild() and @stage is :guessing)
  }

pub type Refusal =
  | not_your_turn
  | already_redealt
  | no_note
  | no_guess
  | guess_character
  | guess_size(key_words: Int)

pub Refusal is Shown {
  fn text(self) -> Text {
    match self {
      :not_your_turn => "It isn't your turn to do that. Type: look"
      :already_redealt => "You've already had a new errand this round."
      :no_note => "Write something first."
      :no_guess => "Make a guess first."
      :guess_character => "A guess may have A to Z, digits and plain punctuation, such as ' and \"."
      :guess_size(key_words) =>
        "Guess at least one word and at most {key_words}, not counting little ones such as \"the\"."
    }
  }
}

pub fn Round.new(take errand: Errand, take snails: Snails, wild_rng: Rng? = none) -> Round {
  proved require snails.trails.is_empty()

  Round { errand, snails, wild_rng }
}

// Whose turn it is, or none once the round is over.
pub fn Round.turn(self) -> Role? {
  match @stage {
    :writing => :writer
    :nibbling => :snail
    :guessing => :guesser
    :over => none
  }
}

// These let other modules' claims speak of the secrets, which their code can't read.
pub spec fn Round.page(self) -> Grid? { @note?.page }
pub spec fn Round.trails(self) -> List<List<Square>> { @snails.trails }
pub spec fn Round.is_wild(self) -> Bool { @wild_rng is not none }
pub spec fn Round.is_redealt(self) -> Bool { @has_redealt }

// The errand is the same, and a redeal has been neither used nor given back.
pub spec fn Round.has_same_deal(self, earlier: Round) -> Bool {
  @errand == earlier.errand and @has_redealt == earlier.has_redealt
}

// Wild snails eat as the writer's turn ends, and so have no turn of their own.
spec fn Round.mealtime(self) -> Stage {
  if @is_wild() { :writing } else { :nibbling }
}

// Since `earlier`, a note has been posted in a wild round.
pub spec fn Round.has_met_wild_snails(self, earlier: Round) -> Bool {
  @is_wild() and @note is not none and earlier.stage is :writing and @stage is not :writing
}

pub spec fn Round.has_snails(self, count: Int, appetite: Int) -> Bool {
  @snails.count == count and @snails.appetite == appetite
}

pub spec fn Round.allows_page(self, page: Grid) -> Bool { note.avoids_errand(page, @errand) }
pub spec fn Round.allows_trail(self, trail: [Square]) -> Bool { @snails.may_crawl(trail) }

// Nothing has changed but whose turn it is, and what wild snails ate if the note was posted.
pub spec fn Round.has_only_moved_on(self, earlier: Round) -> Bool {
  @has_same_deal(earlier)
    and @note == earlier.note
    and @stage.step >= earlier.stage.step
    and (@snails == earlier.snails or @has_met_wild_snails(earlier))
}

// Replaces the draft.
pub fn Round.write(edit self, role: Role, text: Str) {
  claim if succeeds { role is :writer and old @stage is :writing } else { self == old self }

  // Any other refusal could name one of the errand's words.
  claim if role is not :writer or old @stage is not :writing { fails Refusal.not_your_turn }

  claim if succeeds { @page() is some(page) and grid.is_layout_of(text, page) }
  claim if role is :writer and old @stage is :writing and grid.lay_out(text) returns page {
    succeeds == note.avoids_errand(page, @errand)
  }

  if role is not :writer or @stage is not :writing { fail Refusal.not_your_turn }
  @note = Note(@errand, grid.lay_out(text))
}

// Replaces the errand with the deck's next. The draft stays, unless the new errand forbids it.
pub fn Round.redeal(edit self, role: Role, edit deck: Deck) {
  claim succeeds == (role is :writer and old @stage is :writing and not old @has_redealt)
  claim if role is not :writer or old @stage is not :writing { fails Refusal.not_your_turn }
  claim if fails { identical(self, old self) and identical(deck, old deck) }
  claim if succeeds { @has_redealt and @stage is :writing }
  claim @page()
    == if (old self).page() is some(draft) and @allows_page(draft) { draft } else { none }

  if role is not :writer or @stage is not :writing { fail Refusal.not_your_turn }
  if @has_redealt { fail Refusal.already_redealt }
  @has_redealt = true
  @errand = deck.deal()
  page = @note?.page else return
  @note = some(Note(@errand, page)) catch _ { none }
}

pub fn Round.crawl(edit self, role: Role, trail: [Square]) {
  claim if succeeds { role is :snail and old @stage is :nibbling } else { self == old self }
  claim if role is not :snail or old @stage is not :nibbling { fails Refusal.not_your_turn }
  claim if succeeds { @snails.trails == old @snails.trails + [trail] }
  claim @note == old @note
  claim if role is :snail and old @stage is :nibbling { succeeds == (old @snails).may_crawl(trail) }

  if role is not :snail or @stage is not :nibbling { fail Refusal.not_your_turn }
  @snails.crawl(trail)
  if @snails.hungry() == 0 { @end_turn() }
}

pub fn Round.make_guess(edit self, role: Role, text: Str) -> Verdict {
  claim if succeeds {
    role is :guesser and old @stage is :guessing and @stage is :over
  } else {
    self == old self
  }

  claim if role is not :guesser or old @stage is not :guessing { fails Refusal.not_your_turn }
  claim @note == old @note
  claim if role is :guesser and old @stage is :guessing {
    succeeds == (text.is_ascii() and judge(@errand, text) is not none)
  }

  if role is not :guesser or @stage is not :guessing { fail Refusal.not_your_turn }
  if not text.is_ascii() { fail Refusal.guess_character }
  verdict = judge(@errand, text) else fail Refusal.guess_size(@errand.key_word_count())
  @end_turn()
  @guess = Guess { text, verdict }
  verdict
}

// The writer posts the draft, or the snails leave the rest uneaten.
pub fn Round.finish(edit self, role: Role) {
  claim if succeeds { (old self).turn() == role } else { self == old self }
  claim if (old self).turn() != role { fails Refusal.not_your_turn }
  claim @note == old @note

  if @turn() != role { fail Refusal.not_your_turn }
  if @note is none { fail Refusal.no_note }
  if role is :guesser { fail Refusal.no_guess }
  @end_turn()
}

// Moves on with whatever has been done so far.
pub fn Round.end_turn(edit self) {
  claim @stage is :over or @stage.step > old @stage.step
  claim @note == old @note

  match @stage {
    :writing => @end_writing()
    :nibbling => @stage = :guessing
    :guessing | :over => @stage = :over
  }
}

// Posts the draft, if there is one. Wild snails eat it at once, and a team's snails get a turn.
fn Round.end_writing(edit self) {
  proved require @stage is :writing

  posted = @note else {
    @stage = :over
    return
  }

  if edit @wild_rng is some(rng) {
    wild.forage(edit @snails, posted.page, edit rng)
    @stage = :guessing
  } else {
    @stage = :nibbling
  }
}

pub data Mail { original: Grid, remains: Grid, trails: List<List<Square>> }

// All that one role may see of a round.
pub type View =
  | composing(errand: Errand, draft: Grid?, may_redeal: Bool)
  | lurking(errand: Errand)
  | awaiting_note
  | nibbling(errand: Errand, remains: Grid, hungry: Int)
  | awaiting_delivery
  | delivered(remains: Grid, key_words: Int)
  | revealed(errand: Errand, mail: Mail?, guess: Guess?)

pub fn Round.view(self, role: Role) -> View {
  // Those who don't know the errand see only the delivery, until it's too late to guess.
  claim if role is :guesser | :onlooker and @stage is not :over {
    result is :awaiting_note | :awaiting_delivery | :delivered(_, _)
  }

  // The delivery is the note itself, square for square, apart from what the snails crossed.
  claim (result is :delivered(_, _)) == (@stage is :guessing)
  claim if result is :delivered(_, key_words) {
    key_words == @errand.words.count(word => word.is_key)
  }

  claim if result is :delivered(remains, _) {
    @page() is some(page) and are_remains(remains, page, @trails())
  }

  // The reveal has the note as it was written, beside the same remains and the trails that left
  // them.
  claim (result is :revealed(_, _, _)) == (@stage is :over)
  claim if result is :revealed(errand, mail, guess) {
    errand == @errand and guess == @guess and mail?.original == @page()
  }

  claim if result is :revealed(_, some(mail), _) {
    mail.trails == @trails() and are_remains(mail.remains, mail.original, @trails())
  }

  // The writer and the snails work on that same note.
  claim if result is :composing(_, draft, _) { draft == @page() }
  claim if result is :nibbling(_, remains, _) {
    @page() is some(page) and are_remains(remains, page, @trails())
  }

  match (@stage, role) {
    (:writing, :writer) => :composing(@errand, @note?.page, not @has_redealt)
    (:writing, :snail) => :lurking(@errand)
    (:writing, :guesser | :onlooker) => :awaiting_note
    (:nibbling, :writer | :snail) => :nibbling(@errand, @remains(), @snails.hungry())
    (:nibbling, :guesser | :onlooker) => :awaiting_delivery
    (:guessing, _) => :delivered(@remains(), @errand.key_word_count())
    (:over, _) => {
      mail = @note.map(written => Mail {
        original: written.page,
        remains: @remains(),
        trails: @snails.trails,
      })

      :revealed(@errand, mail, @guess)
    }
  }
}

pub spec fn are_remains(remains: Grid, page: Grid, trails: [List<Square>]) -> Bool {
  every square: Square {
    remains.at(square) == if is_crossed(trails, square) { slime } else { page.at(square) }
  }
}

// Whether two rounds agree in all that a guesser is meant to know: whose turn it is, and once the
// mail has arrived, the remains and the number of key words. It doesn't call `view`, or a mistake
// there would change the rule along with the code.
pub spec fn Round.differs_only_in_secrets(self, other: Round) -> Bool {
  @stage == other.stage
    and @stage is not :over
    and if @stage is :guessing {
      @errand.key_word_count() == other.errand.key_word_count()
        and @note is some(mine)
        and other.note is some(theirs)
        and @snails.remains(mine.page) == other.snails.remains(theirs.page)
    }
}

fn Round.remains(self) -> Grid {
  @snails.remains(@note?.page else panic("only a written note has remains"))
}

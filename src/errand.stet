// An errand's words, and how close a guess comes to them.
part proofs/errand

import ./plural { is_variant, variants_of }

const max_size = 200  // The right guess has to fit on a player's line.

// These words and single letters don't have to be guessed. Any other word is a key word.
const little_words: List<Text> = [
  "A", "AN", "AND", "AT", "BY", "FOR", "FROM", "HER", "HIS", "IN", "INTO", "IS", "IT", "MY", "OF",
  "OFF", "ON", "OR", "OUR", "OUT", "SOME", "THE", "THEIR", "TO", "UP", "WITH", "YOUR",
]

const between_words = ascii_set_where(c => not c.is_letter() and c != '\'')

// A word in capitals. Its variants are both forbidden in the note and accepted in the guess.
pub data Word { text: Text, is_key: Bool, variants: List<Text> }

pub type Errand { pub readonly text: Text, pub readonly words: List<Word> }
  claim @text.is_ascii() and are_words_of(@text, @words)
  claim @words.any(word => word.is_key)

pub type BadErrand = too_long | bad_character | no_key_word

pub BadErrand is Shown {
  fn text(self) -> LogLine {
    match self {
      :too_long => "an errand may have at most {max_size} characters"
      :bad_character => "an errand may only have the letters A to Z, spaces and punctuation"
      :no_key_word => "an errand needs a word to guess, besides little ones such as \"the\""
    }
  }
}

pub fn parse(text: Str) -> Errand {
  claim if succeeds { result.text == text }
  claim succeeds
    == (text.size <= 200
      and (every byte in text.bytes { ' ' <= byte <= '~' and byte is not '0'..='9' })
      and any run in runs_in(text) { is_key_word(spelling_of(run)) })

  if text.size > max_size { fail BadErrand.too_long }
  if text.bytes.any(byte => byte is not ' '..='~' or byte.is_digit()) {
    fail BadErrand.bad_character
  }

  words = words_in(text)
  if not words.any(word => word.is_key) { fail BadErrand.no_key_word }
  Errand { text, words }
}

// Returns each word once. "Vicar's" counts as VICAR, and "T.V." as TV.
fn words_in(sentence: [u8]) -> List<Word> {
  proved require sentence.is_ascii()
  claim are_words_of(sentence, result)

  var words = List<Word>()
  capitals = sentence.upper_ascii()
  runs = join_initials(capitals).split_where(byte => between_words.has(byte))
  prove capitals == sentence.map(byte => byte.upper_ascii())
  prove runs == runs_in(sentence)
  for at, run in runs {
    invariant words.all_distinct(word => word.text)
    invariant every word in words { is_well_formed(word) }
    invariant every word in words {
      any index in 0..at { word.text.bytes == spelling_of(runs[index]) }
    }

    invariant every index in 0..at {
      spelling_of(runs[index]).is_empty()
        or any word in words { word.text.bytes == spelling_of(runs[index]) }
    }

    text = spell(run).into_text() else panic("only ASCII was taken out")
    if text.is_empty() or words.any(word => word.text == text) { continue }
    is_key = text.size > 1 and not little_words.has(text)
    words.push(Word { text, is_key, variants: if is_key { variants_of(text) } else { [] } })
  }

  words
}

fn spell(run: [u8]) -> List<u8> {
  claim result == spelling_of(run)

  (run.strip_suffix("'S") else run).filter(byte => byte != '\'')
}

// Leaves out each full stop that has a single letter on either side.
fn join_initials(capitals: [u8]) -> List<u8> {
  proved require every byte in capitals { byte < 128 and byte is not 'a'..='z' }
  claim result == with_initials_joined(capitals) and result.is_ascii()

  var kept = List<u8>()
  for at, byte in capitals {
    invariant kept == range_list(0, at).filter_map(index => joined_at(capitals, index))

    is_joint =
      byte == '.' and ends_in_initial(capitals[..at]) and starts_with_initial(capitals[at + 1..])
    if not is_joint { kept.push(byte) }
  }

  kept
}

fn ends_in_initial(text: [u8]) -> Bool {
  claim result == is_lone_last(text)

  last = text.last() else return false
  before = text[..text.size - 1].last_where(byte => byte != '\'')
  last.is_letter() and not (before is some(byte) and byte.is_letter())
}

fn starts_with_initial(text: [u8]) -> Bool {
  proved require every byte in text { byte < 128 and byte is not 'a'..='z' }
  claim result == is_lone_first(text)

  first = text.first() else return false
  first.is_letter() and spell(text[..text.find_in_or_end(between_words)]).size == 1
}

// No word of the sentence is left out, and none is repeated or made up.
pub spec fn are_words_of(sentence: [u8], words: [Word]) -> Bool {
  opaque

  (every run in runs_in(sentence) {
    spelling_of(run).is_empty() or any word in words { word.text.bytes == spelling_of(run) }
  })
    and words.all_distinct(word => word.text)
    and every word in words {
      is_well_formed(word) and any run in runs_in(sentence) { word.text.bytes == spelling_of(run) }
    }
}

// The runs of letters and apostrophes, in capitals, once initials such as T.V. have been joined.
pub spec fn runs_in(sentence: [u8]) -> List<List<u8>> {
  with_initials_joined(sentence.map(byte => byte.upper_ascii()))
    .split_where(byte => byte is not 'A'..='Z' | '\'')
}

spec fn with_initials_joined(capitals: [u8]) -> List<u8> {
  opaque

  range_list(0, capitals.size).filter_map(at => joined_at(capitals, at))
}

spec fn joined_at(capitals: [u8], at: Int) -> u8? {
  byte = try capitals.get(at)
  if byte == '.' and is_lone_last(capitals[..at]) and is_lone_first(capitals[at + 1..]) {
    none
  } else {
    byte
  }
}

// The text ends in a letter, and no earlier one is in the same run.
spec fn is_lone_last(text: [u8]) -> Bool {
  is_letter_at(text, text.size - 1) and every at in 0..text.size - 1 {
    if is_letter_at(text, at) {
      any gap in at + 1..text.size { not is_letter_at(text, gap) and text[gap] != '\'' }
    }
  }
}

// The text starts with a letter, and its first run spells nothing more.
spec fn is_lone_first(text: [u8]) -> Bool {
  end = text.find_where(byte => byte is not 'A'..='Z' | '\'') else text.size
  is_letter_at(text, 0) and spelling_of(text[..end]).size == 1
}

pub spec fn spelling_of(run: [u8]) -> List<u8> {
  (if run.ends_with("'S") { run[..run.size - 2] } else { run }).filter(byte => byte != '\'')
}

pub spec fn is_key_word(spelling: [u8]) -> Bool {
  spelling.size > 1 and not little_words.any(text => text.bytes == spelling)
}

spec fn is_well_formed(word: Word) -> Bool {
  not word.text.is_empty() and word.is_key == is_key_word(word.text) and every other: Text {
    word.variants.has(other) == (word.is_key and is_variant(word.text, other))
  }
}

pub fn Errand.key_word_count(self) -> Int { @words.count(word => word.is_key) }

// How many of the errand's key words a guess has: all, some or none.
pub table Verdict | points: Int {
  right           | 3
  partly_right    | 1
  wrong           | 0
}

// Returns none if the guess has no key word, or more than the errand has, since a long list of
// words would be sure to hit some. That goes by the words as typed, or a refusal could give away a
// hyphen in the errand.
pub fn Errand.judge(self, guess: Str) -> Verdict? {
  proved require guess.is_ascii()
  claim (result is none) == not 1 <= key_words_of(guess).size() <= @words.count(word => word.is_key)
  claim if result is some(verdict) { @deserves(guess, verdict) }

  // However the errand and the guess are hyphenated, a right guess loses no points by it.
  claim if result is some(verdict) and unhyphenated(guess) == unhyphenated(@text) {
    verdict is :right
  }

  proof key_words_are_counted(@text, @words)
  as_typed = try compare(@text, guess)
  (joined_errand, joined_guess) = (without_hyphens(@text), without_hyphens(guess))

  // Comparing words would miss this for "so-me", which has no key word left once it's joined.
  if joined_guess == joined_errand { return :right }
  as_joined = compare(joined_errand, joined_guess) else return as_typed
  if as_joined.points > as_typed.points { as_joined } else { as_typed }
}

fn compare(errand: [u8], guess: [u8]) -> Verdict? {
  proved require errand.is_ascii(), guess.is_ascii()
  claim (result is none) == not 1 <= key_words_of(guess).size() <= key_words_of(errand).size()
  claim if result is some(verdict) { verdict == verdict_on(errand, guess) }

  (words, guess_words) = (words_in(errand), words_in(guess))
  proof key_words_are_counted(errand, words)
  proof key_words_are_counted(guess, guess_words)
  wanted = words.count(word => word.is_key)
  guessed = guess_words.filter(word => word.is_key).map(word => word.text)
  if not 1 <= guessed.size <= wanted { return none }

  prove every word in words {
    if word.is_key {
      guessed.any(text => word.is_spelled(text)) == mentions(guess, word.text)
    }
  }

  found = words.count(word => word.is_key and guessed.any(text => word.is_spelled(text)))
  prove (found == wanted) == every word in words {
    if word.is_key { mentions(guess, word.text) }
  }

  prove (found > 0) == any word in words { word.is_key and mentions(guess, word.text) }
  proof verdict_goes_by_words(errand, words, guess)
  if found == wanted { :right } else if found > 0 { :partly_right } else { :wrong }
}

// Returns the sentence in capitals. Only a hyphen between two letters is left out.
fn without_hyphens(sentence: [u8]) -> List<u8> {
  proved require sentence.is_ascii()
  claim result == unhyphenated(sentence) and result.is_ascii()

  var kept = List<u8>()
  for at, byte in sentence {
    invariant kept == range_list(0, at).filter_map(index => unhyphenated_at(sentence, index))

    is_inside =
      0 < at < sentence.size - 1 and sentence[at - 1].is_letter() and sentence[at + 1].is_letter()
    if byte != '-' or not is_inside { kept.push(byte.upper_ascii()) }
  }

  kept
}

// The better of two verdicts: on the words as typed, and on the words without their hyphens, unless
// the guess would then be refused.
pub spec fn Errand.deserves(self, guess: [u8], verdict: Verdict) -> Bool {
  opaque

  (joined_errand, joined_guess) = (unhyphenated(@text), unhyphenated(guess))
  is_joined_accepted = 1 <= key_words_of(joined_guess).size() <= key_words_of(joined_errand).size()
  as_typed = verdict_on(@text, guess)
  as_joined = if is_joined_accepted { verdict_on(joined_errand, joined_guess) } else { as_typed }
  verdict
    == if as_typed is :right or as_joined is :right or joined_guess == joined_errand {
      Verdict.right
    } else if as_typed is :partly_right or as_joined is :partly_right {
      Verdict.partly_right
    } else {
      Verdict.wrong
    }
}

spec fn verdict_on(errand: [u8], guess: [u8]) -> Verdict {
  opaque

  has_all = every run in runs_in(errand) {
    if is_key_word(spelling_of(run)) { mentions(guess, spelling_of(run)) }
  }

  has_some = any run in runs_in(errand) {
    is_key_word(spelling_of(run)) and mentions(guess, spelling_of(run))
  }

  if has_all { :right } else if has_some { :partly_right } else { :wrong }
}

spec fn key_words_of(sentence: [u8]) -> SpecSet<List<u8>> {
  opaque

  SpecSet.of(runs_in(sentence).map(run => spelling_of(run))).filter(word => is_key_word(word))
}

// The sentence in capitals, with every hyphen between two letters left out.
spec fn unhyphenated(sentence: [u8]) -> List<u8> {
  range_list(0, sentence.size).filter_map(at => unhyphenated_at(sentence, at))
}

spec fn unhyphenated_at(sentence: [u8], at: Int) -> u8? {
  byte = try sentence.get(at)
  if byte == '-' and is_letter_at(sentence, at - 1) and is_letter_at(sentence, at + 1) {
    return none
  }

  byte.upper_ascii()
}

spec fn is_letter_at(sentence: [u8], at: Int) -> Bool {
  sentence.get(at) is some('A'..='Z' | 'a'..='z')
}

spec fn mentions(guess: [u8], word: [u8]) -> Bool {
  any run in runs_in(guess) {
    is_key_word(spelling_of(run))
      and (spelling_of(run) == word or is_variant(word, spelling_of(run)))
  }
}

fn Word.is_spelled(self, text: Str) -> Bool { @text == text or @variants.has(text) }

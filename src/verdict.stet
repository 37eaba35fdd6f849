// How close a guess comes to its errand.
part proofs/verdict

import ./errand { Errand }
import ./plural { is_variant }
import ./word {
  Word, are_words_of, count_key_words, is_key_word, is_letter_at, is_well_formed,
  key_words_are_counted, key_words_of, runs_in, spelling_of, words_in,
}

// How many of the errand's key words a guess has: all, some or none.
pub table Verdict | points: Int {
  right           | 3
  partly_right    | 1
  wrong           | 0
}

// Returns none if the guess has no key word, or more than the errand has, since a long list of
// words would be sure to hit some. That goes by the words as typed, or a refusal could give away a
// hyphen in the errand.
pub fn judge(errand: Errand, guess: Str) -> Verdict? {
  proved require guess.is_ascii()
  claim (result is none)
    == not 1 <= key_words_of(guess).size() <= errand.words.count(word => word.is_key)
  claim if result is some(verdict) { is_deserved(errand, guess, verdict) }

  // However the errand and the guess are hyphenated, a right guess loses no points by it.
  claim if result is some(verdict) and unhyphenated(guess) == unhyphenated(errand.text) {
    verdict is :right
  }

  proof key_words_are_counted(errand.text, errand.words)
  proof verdict_goes_by_words(errand.text, errand.words, guess)
  as_typed = try compare(errand.words, guess)
  as_unhyphenated = compare_unhyphenated(errand.text, guess) else as_typed
  if as_unhyphenated.points > as_typed.points { as_unhyphenated } else { as_typed }
}

// The second reading, with the hyphens left out of both. A guess is right if it's the same text,
// even if that has no key word, as with "so-me". Any other guess goes by its words.
fn compare_unhyphenated(errand: [u8], guess: [u8]) -> Verdict? {
  proved require errand.is_ascii(), guess.is_ascii()
  claim result == unhyphenated_verdict(errand, guess)

  (bare_errand, bare_guess) = (without_hyphens(errand), without_hyphens(guess))
  if bare_guess == bare_errand {
    :right
  } else {
    words = words_in(bare_errand)
    proof key_words_are_counted(bare_errand, words)
    proof verdict_goes_by_words(bare_errand, words, bare_guess)
    compare(words, bare_guess)
  }
}

// Looks for each of the errand's key words in one reading of the guess.
fn compare(words: [Word], guess: [u8]) -> Verdict? {
  proved require guess.is_ascii(), every word in words { is_well_formed(word) }
  claim (result is none) == not 1 <= key_words_of(guess).size() <= words.count(word => word.is_key)
  claim if result is some(verdict) { verdict == verdict_by_words(words, guess) }

  guess_words = words_in(guess)
  proof key_words_are_counted(guess, guess_words)
  wanted = count_key_words(words)
  guessed = guess_words.filter(word => word.is_key).map(word => word.text)
  if not 1 <= guessed.size <= wanted { return none }

  prove every word in words {
    if word.is_key {
      guessed.any(text => word.is_spelled(text)) == mentions(guess, word.text)
    }
  }

  found = words.count(word => word.is_key and guessed.any(text => word.is_spelled(text)))
  prove (found == wanted) == every word in words {
    if word.is_key { mentions(guess, word.text) }
  }

  prove (found > 0) == any word in words { word.is_key and mentions(guess, word.text) }
  if found == wanted { :right } else if found > 0 { :partly_right } else { :wrong }
}

// Returns the sentence in capitals. Only a hyphen between two letters is left out.
fn without_hyphens(sentence: [u8]) -> List<u8> {
  proved require sentence.is_ascii()
  claim result == unhyphenated(sentence) and result.is_ascii()

  var kept = List<u8>()
  for at, byte in sentence {
    invariant kept == range_list(0, at).filter_map(index => unhyphenated_at(sentence, index))

    is_inside =
      0 < at < sentence.size - 1 and sentence[at - 1].is_letter() and sentence[at + 1].is_letter()
    if byte != '-' or not is_inside { kept.push(byte.upper_ascii()) }
  }

  kept
}

// The rest says what a guess deserves, for the claims.

// The better of two verdicts: on the words as typed, and on the words without their hyphens, unless
// the guess would then be refused.
pub spec fn is_deserved(errand: Errand, guess: [u8], verdict: Verdict) -> Bool {
  opaque

  (bare_errand, bare_guess) = (unhyphenated(errand.text), unhyphenated(guess))
  is_bare_accepted = 1 <= key_words_of(bare_guess).size() <= key_words_of(bare_errand).size()
  as_typed = verdict_on(errand.text, guess)
  as_unhyphenated = if is_bare_accepted { verdict_on(bare_errand, bare_guess) } else { as_typed }
  verdict
    == if as_typed is :right or as_unhyphenated is :right or bare_guess == bare_errand {
      Verdict.right
    } else if as_typed is :partly_right or as_unhyphenated is :partly_right {
      Verdict.partly_right
    } else {
      Verdict.wrong
    }
}

spec fn verdict_on(errand: [u8], guess: [u8]) -> Verdict {
  opaque

  has_all = every run in runs_in(errand) {
    if is_key_word(spelling_of(run)) { mentions(guess, spelling_of(run)) }
  }

  has_some = any run in runs_in(errand) {
    is_key_word(spelling_of(run)) and mentions(guess, spelling_of(run))
  }

  if has_all { :right } else if has_some { :partly_right } else { :wrong }
}

// The sentence in capitals, with every hyphen between two letters left out.
spec fn unhyphenated(sentence: [u8]) -> List<u8> {
  range_list(0, sentence.size).filter_map(at => unhyphenated_at(sentence, at))
}

spec fn unhyphenated_at(sentence: [u8], at: Int) -> u8? {
  byte = try sentence.get(at)
  if byte == '-' and is_letter_at(sentence, at - 1) and is_letter_at(sentence, at + 1) {
    return none
  }

  byte.upper_ascii()
}

spec fn mentions(guess: [u8], word: [u8]) -> Bool {
  any run in runs_in(guess) {
    is_key_word(spelling_of(run))
      and (spelling_of(run) == word or is_variant(word, spelling_of(run)))
  }
}

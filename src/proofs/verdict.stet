// Lemmas for verdict.stet's claims.
part of verdict

// The part of `is_deserved` that comes from the second reading.
spec fn unhyphenated_verdict(errand: [u8], guess: [u8]) -> Verdict? {
  (bare_errand, bare_guess) = (unhyphenated(errand), unhyphenated(guess))
  is_accepted = 1 <= key_words_of(bare_guess).size() <= key_words_of(bare_errand).size()
  if bare_guess == bare_errand {
    Verdict.right
  } else if is_accepted {
    verdict_on(bare_errand, bare_guess)
  } else {
    none
  }
}

// What `verdict_on` comes to, given the errand's list of words in place of its text.
spec fn verdict_by_words(words: [Word], guess: [u8]) -> Verdict {
  has_all = every word in words {
    if word.is_key { mentions(guess, word.text) }
  }

  has_some = any word in words { word.is_key and mentions(guess, word.text) }
  if has_all { :right } else if has_some { :partly_right } else { :wrong }
}

proof fn verdict_goes_by_words(errand: [u8], words: [Word], guess: [u8]) {
  require are_words_of(errand, words)
  claim verdict_on(errand, guess) == verdict_by_words(words, guess)
}

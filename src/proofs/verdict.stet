// Lemmas for verdict.stet's claims.
part of verdict

proof fn verdict_goes_by_words(errand: [u8], words: [Word], guess: [u8]) {
  require are_words_of(errand, words)

  spec has_all = every word in words {
    if word.is_key { mentions(guess, word.text) }
  }

  spec has_some = any word in words { word.is_key and mentions(guess, word.text) }
  claim verdict_on(errand, guess)
    == if has_all { Verdict.right } else if has_some { Verdict.partly_right } else { Verdict.wrong }
}

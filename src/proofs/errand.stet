// Lemmas for errand.stet's claims.
part of errand

proof fn key_words_are_counted(sentence: [u8], words: [Word]) {
  require are_words_of(sentence, words)
  claim words.count(word => word.is_key) == key_words_of(sentence).size()

  spelled = key_words_of(sentence).keys()
  listed = words.filter(word => word.is_key)
  prove listed.all_distinct(word => word.text)
  prove every word in listed { key_words_of(sentence).has(word.text.bytes) }
  prove every spelling in spelled {
    any word in words { word.is_key and word.text.bytes == spelling }
  }

  pigeonhole(listed, word => word.text.bytes, spelled)
  pigeonhole(spelled, spelling => spelling, listed.map(word => word.text.bytes))
}

proof fn verdict_goes_by_words(errand: [u8], words: [Word], guess: [u8]) {
  require are_words_of(errand, words)

  spec has_all = every word in words {
    if word.is_key { mentions(guess, word.text) }
  }

  spec has_some = any word in words { word.is_key and mentions(guess, word.text) }
  claim verdict_on(errand, guess)
    == if has_all { Verdict.right } else if has_some { Verdict.partly_right } else { Verdict.wrong }
}

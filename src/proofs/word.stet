// Lemmas about word.stet's spec functions.
part of word

pub proof fn key_words_are_counted(sentence: [u8], words: [Word]) {
  require are_words_of(sentence, words)
  claim words.count(word => word.is_key) == key_words_of(sentence).size()

  spelled = key_words_of(sentence).keys()
  listed = words.filter(word => word.is_key)
  prove listed.all_distinct(word => word.text)
  prove every word in listed { key_words_of(sentence).has(word.text.bytes) }
  prove every spelling in spelled {
    any word in words { word.is_key and word.text.bytes == spelling }
  }

  pigeonhole(listed, word => word.text.bytes, spelled)
  pigeonhole(spelled, spelling => spelling, listed.map(word => word.text.bytes))
}

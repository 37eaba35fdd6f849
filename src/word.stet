// The words of a sentence, whether it's an errand or a guess.
part proofs/word

import ./plural { is_variant, variants_of }

// These words and single letters don't have to be guessed. Any other word is a key word.
const little_words: List<Text> = [
  "A", "AN", "AND", "AT", "BY", "FOR", "FROM", "HER", "HIS", "IN", "INTO", "IS", "IT", "MY", "OF",
  "OFF", "ON", "OR", "OUR", "OUT", "SOME", "THE", "THEIR", "TO", "UP", "WITH", "YOUR",
]

const between_words = ascii_set_where(c => not c.is_letter() and c != '\'')

// A word in capitals. Its variants are both forbidden in the note and accepted in the guess.
pub data Word { text: Text, is_key: Bool, variants: List<Text> }

pub fn Word.is_spelled(self, text: Str) -> Bool { @text == text or @variants.has(text) }

pub fn count_key_words(words: [Word]) -> Int { words.count(word => word.is_key) }

// Returns each word once. "Vicar's" counts as VICAR, and "T.V." as TV.
pub fn words_in(sentence: [u8]) -> List<Word> {
  proved require sentence.is_ascii()
  claim are_words_of(sentence, result)

  var words = List<Word>()
  capitals = sentence.upper_ascii()
  runs = join_initials(capitals).split_where(byte => between_words.has(byte))
  prove capitals == sentence.map(byte => byte.upper_ascii())
  prove runs == runs_in(sentence)
  for at, run in runs {
    invariant words.all_distinct(word => word.text)
    invariant every word in words { is_well_formed(word) }
    invariant every word in words {
      any index in 0..at { word.text.bytes == spelling_of(runs[index]) }
    }

    invariant every index in 0..at {
      spelling_of(runs[index]).is_empty()
        or any word in words { word.text.bytes == spelling_of(runs[index]) }
    }

    text = spell(run).into_text() else panic("only ASCII was taken out")
    if text.is_empty() or words.any(word => word.text == text) { continue }
    is_key = text.size > 1 and not little_words.has(text)
    words.push(Word { text, is_key, variants: if is_key { variants_of(text) } else { [] } })
  }

  words
}

fn spell(run: [u8]) -> List<u8> {
  claim result == spelling_of(run)

  (run.strip_suffix("'S") else run).filter(byte => byte != '\'')
}

// Leaves out each full stop that has a single letter on either side.
fn join_initials(capitals: [u8]) -> List<u8> {
  proved require every byte in capitals { byte < 128 and byte is not 'a'..='z' }
  claim result == with_initials_joined(capitals) and result.is_ascii()

  var kept = List<u8>()
  for at, byte in capitals {
    invariant kept == range_list(0, at).filter_map(index => joined_at(capitals, index))

    is_joint =
      byte == '.' and ends_in_initial(capitals[..at]) and starts_with_initial(capitals[at + 1..])
    if not is_joint { kept.push(byte) }
  }

  kept
}

fn ends_in_initial(text: [u8]) -> Bool {
  claim result == is_lone_last(text)

  last = text.last() else return false
  before = text[..text.size - 1].last_where(byte => byte != '\'')
  last.is_letter() and not (before is some(byte) and byte.is_letter())
}

fn starts_with_initial(text: [u8]) -> Bool {
  proved require every byte in text { byte < 128 and byte is not 'a'..='z' }
  claim result == is_lone_first(text)

  first = text.first() else return false
  first.is_letter() and spell(text[..text.find_in_or_end(between_words)]).size == 1
}

// The rest says what a sentence's words are, for the claims.

// No word of the sentence is left out, and none is repeated or made up.
pub spec fn are_words_of(sentence: [u8], words: [Word]) -> Bool {
  opaque

  (every run in runs_in(sentence) {
    spelling_of(run).is_empty() or any word in words { word.text.bytes == spelling_of(run) }
  })
    and words.all_distinct(word => word.text)
    and every word in words {
      is_well_formed(word) and any run in runs_in(sentence) { word.text.bytes == spelling_of(run) }
    }
}

// The runs of letters and apostrophes, in capitals, once initials such as T.V. have been joined.
pub spec fn runs_in(sentence: [u8]) -> List<List<u8>> {
  with_initials_joined(sentence.map(byte => byte.upper_ascii()))
    .split_where(byte => byte is not 'A'..='Z' | '\'')
}

spec fn with_initials_joined(capitals: [u8]) -> List<u8> {
  opaque

  range_list(0, capitals.size).filter_map(at => joined_at(capitals, at))
}

spec fn joined_at(capitals: [u8], at: Int) -> u8? {
  byte = try capitals.get(at)
  if byte == '.' and is_lone_last(capitals[..at]) and is_lone_first(capitals[at + 1..]) {
    none
  } else {
    byte
  }
}

// The text ends in a letter, and no earlier one is in the same run.
spec fn is_lone_last(text: [u8]) -> Bool {
  is_letter_at(text, text.size - 1) and every at in 0..text.size - 1 {
    if is_letter_at(text, at) {
      any gap in at + 1..text.size { not is_letter_at(text, gap) and text[gap] != '\'' }
    }
  }
}

// The text starts with a letter, and its first run spells nothing more.
spec fn is_lone_first(text: [u8]) -> Bool {
  end = text.find_where(byte => byte is not 'A'..='Z' | '\'') else text.size
  is_letter_at(text, 0) and spelling_of(text[..end]).size == 1
}

pub spec fn spelling_of(run: [u8]) -> List<u8> {
  (if run.ends_with("'S") { run[..run.size - 2] } else { run }).filter(byte => byte != '\'')
}

pub spec fn is_key_word(spelling: [u8]) -> Bool {
  spelling.size > 1 and not little_words.any(text => text.bytes == spelling)
}

pub spec fn is_well_formed(word: Word) -> Bool {
  not word.text.is_empty() and word.is_key == is_key_word(word.text) and every other: Text {
    word.variants.has(other) == (word.is_key and is_variant(word.text, other))
  }
}

pub spec fn key_words_of(sentence: [u8]) -> SpecSet<List<u8>> {
  opaque

  SpecSet.of(runs_in(sentence).map(run => spelling_of(run))).filter(word => is_key_word(word))
}

pub spec fn is_letter_at(sentence: [u8], at: Int) -> Bool {
  sentence.get(at) is some('A'..='Z' | 'a'..='z')
}

// What may be an errand.
import ./word { Word, are_words_of, count_key_words, is_key_word, runs_in, spelling_of, words_in }

const max_size = 200  // The right guess has to fit on a player's line.

pub type Errand { pub readonly text: Text, pub readonly words: List<Word> }
  claim @text.is_ascii() and are_words_of(@text, @words)
  claim @words.any(word => word.is_key)

pub type BadErrand = too_long | bad_character | no_key_word

pub BadErrand is Shown {
  fn text(self) -> LogLine {
    match self {
      :too_long => "an errand may have at most {max_size} characters"
      :bad_character => "an errand may only have the letters A to Z, spaces and punctuation"
      :no_key_word => "an errand needs a word to guess, besides little ones such as \"the\""
    }
  }
}

pub fn parse(text: Str) -> Errand {
  claim if succeeds { result.text == text }
  claim succeeds
    == (text.size <= 200
      and (every byte in text.bytes { ' ' <= byte <= '~' and byte is not '0'..='9' })
      and any run in runs_in(text) { is_key_word(spelling_of(run)) })

  if text.size > max_size { fail BadErrand.too_long }
  if text.bytes.any(byte => byte is not ' '..='~' or byte.is_digit()) {
    fail BadErrand.bad_character
  }

  words = words_in(text)
  if not words.any(word => word.is_key) { fail BadErrand.no_key_word }
  Errand { text, words }
}

pub fn Errand.key_word_count(self) -> Int { count_key_words(@words) }

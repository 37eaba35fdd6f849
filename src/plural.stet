// The regular plural or singular of a word, which counts as the word itself.
part proofs/plural

// How a singular's ending changes in the plural. Going by endings alone also makes non-words, such
// as BOXS. Most of them would never be written, but see `false_singulars`.
const endings: List<(Text, Text)> = [
  ("", "S"),
  ("Y", "IES"),
  ("F", "VES"),
  ("FE", "VES"),
  ("S", "SES"),
  ("X", "XES"),
  ("Z", "ZES"),
  ("Z", "ZZES"),
  ("CH", "CHES"),
  ("SH", "SHES"),
  ("O", "OES"),
]

// By its ending, ROSES could be the plural of ROS, as BUSES is of BUS. These non-words are left
// out, since they would forbid everyday words such as ACROSS.
const false_singulars: List<Text> = [
  "BAS", "CAS", "DOS", "FLO", "FUS", "HOS", "MUS", "NOS", "OBO", "POS", "RIS", "ROS", "SHO", "SLO",
  "VAS",
]

// Returns the word's plural if it's singular, and its singular if it's plural.
pub fn variants_of(word: Str) -> List<Text> {
  claim every variant: Text { result.has(variant) == is_variant(word, variant) }

  var variants = List<Text>()
  for at, (singular, plural) in endings {
    invariant every variant: Text {
      variants.has(variant) == any index in 0..at { is_variant_by(index, word, variant) }
    }

    if word.strip_suffix(singular) is some(stem) { variants.push(stem + plural) }
    if word.strip_suffix(plural) is some(stem) and not word.ends_with("SS") {
      variants.push(stem + singular)
    }
  }

  // The table gives just the regular plurals, read in either direction.
  prove every variant: Text { variants.has(variant) == is_inflection(word, variant) } by {
    endings_are_regular(word, variant)  // The word is the singular.
    endings_are_regular(variant, word)  // The word is the plural.
  }

  // Without a least size, "bus" would forbid BU.
  variants.filter(variant => variant.size >= 3 and not false_singulars.has(variant))
}

pub spec fn is_variant(word: [u8], other: [u8]) -> Bool {
  is_inflection(word, other)
    and other.size >= 3
    and not false_singulars.any(text => text.bytes == other)
}

spec fn is_inflection(word: [u8], other: [u8]) -> Bool {
  is_plural(word, other) or (is_plural(other, word) and not word.ends_with("SS"))
}

// The regular plurals of English. This doesn't read `endings`, so that a slip there is noticed.
spec fn is_plural(one: [u8], many: [u8]) -> Bool {
  many == one + "S"
    or (many == one + "ES" and takes_es(one))
    or (one.ends_with("Z") and many == one + "ZES")
    or (one.ends_with("Y") and many == one[..one.size - 1] + "IES")
    or (one.ends_with("F") and many == one[..one.size - 1] + "VES")
    or (one.ends_with("FE") and many == one[..one.size - 2] + "VES")
}

spec fn takes_es(word: [u8]) -> Bool {
  word.last() is some('S' | 'X' | 'Z' | 'O') or word.ends_with("CH") or word.ends_with("SH")
}

// Lemmas for plural.stet's claims.
part of plural

spec fn is_variant_by(index: Int, word: [u8], other: [u8]) -> Bool {
  is_plural_by(index, word, other)
    or (is_plural_by(index, other, word) and not word.ends_with("SS"))
}

spec fn is_plural_by(index: Int, one: [u8], many: [u8]) -> Bool {
  (singular, plural) = endings.get(index) else return false
  one.ends_with(singular) and many == one[..one.size - singular.size] + plural
}

proof fn endings_are_regular(one: [u8], many: [u8]) {
  claim is_plural(one, many) == any index in 0..endings.size { is_plural_by(index, one, many) }
}

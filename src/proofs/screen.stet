// Lemmas for screen.stet's claims.
part of screen

// A part that's neither first nor last has a line break on each side.
proof fn joined_has_part(before: [u8], parts: [List<u8>], part: [u8]) {
  require any at in 1..parts.size - 1 { parts[at] == part }
  decreases parts.size
  claim (before + parts.join("\n")).contains("\n" + part + "\n")

  if parts[parts.size - 2] != part { joined_has_part(before, parts[..parts.size - 1], part) }
}

// Lemmas for screen.stet's claims.
part of screen

// A part that's neither first nor last has a line break on each side.
proof fn joined_has_part(before: [u8], parts: [List<u8>], part: [u8]) {
  require any at in 1..parts.size - 1 { parts[at] == part }
  decreases parts.size
  claim (before + parts.join("\n")).contains("\n" + part + "\n")

  earlier = parts[..parts.size - 1]
  wanted = "\n" + part + "\n"
  if parts[parts.size - 2] == part {
    head = before + parts[..parts.size - 2].join("\n")
    prove earlier[..earlier.size - 1] == parts[..parts.size - 2]
    prove before + parts.join("\n") == head + wanted + parts[parts.size - 1]
    prove appears_at(before + parts.join("\n"), wanted, head.size)
  } else {
    joined_has_part(before, earlier, part)
    prove every at in 0..(before + earlier.join("\n")).size + 1 {
      if appears_at(before + earlier.join("\n"), wanted, at) {
        appears_at(before + parts.join("\n"), wanted, at)
      }
    }
  }
}

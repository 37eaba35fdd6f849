test "every errand is dealt before any comes up again" (seed: u64) {
  var deck = parse("\u{feff}# chores\r\nbake\r\n\r\n  mow  \nsweep", seed)
  for _ in 0..3 {
    expect List.filled_by(3, _ => deck.deal().text).sorted() == ["bake", "mow", "sweep"]
  }
}

test "the order depends on the seed" {
  var one = parse(standard_list, 1), other = parse(standard_list, 2)
  expect one.deal() != other.deal()
}

test "an errand with no comment is its whole line" {
  line = each("feed the cat, then the dog; don't dawdle!# really", "ox ".repeat(66) + "go")
  var deck = parse("{line}\n", 0)
  expect deck.deal().text == line
}

expect parse("# nothing\n\n", 0) fails :empty
expect parse("\u{c}# after a form feed\n\r# after a return", 0) fails :empty
expect parse("bake\n\nto the\n", 0) fails :bad_line(3, :no_key_word)
expect parse("x".repeat(201), 0) fails :bad_line(1, :too_long)
expect parse(standard_list, 0).errands.all(chore => chore.key_word_count() == 2)

test "whatever a comment says, the list is dealt just as it is without it" (
  remark: Text,
  seed: u64,
) {
  line = each("feed the cat", "learn C# today", "ox ".repeat(66) + "go", "")
  comment = "{each(" ", "\t", " \t ")}#{remark.replace("\n", "")}"
  ending = each("\nbake", "\r\nbake")
  var commented = parse("{line}{comment}{ending}{comment}", seed)
  var plain = parse("{line}{ending}", seed)
  for _ in 0..2 { expect commented.deal() == plain.deal() }
}

expect parse("  SAY \t olá, all ") == :say("olá, all")
expect parse("say") fails :usage(_)
expect parse("quit stalling") fails :unknown
expect parse("say hi\rann left.") fails :unprintable
expect parse("say \u{1b}[2J") fails :unprintable
expect parse([0xff]) fails :unprintable

test "any line is either a command or refused" (line: List<u8>) {
  _ = parse(line) catch _ { return }
}

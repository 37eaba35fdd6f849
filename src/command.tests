expect parse("  SAY \t olá, all ") == :say("olá, all")
expect parse("say") fails :usage(_)
expect parse("quit stalling") fails :unknown
expect parse("say hi\rann left.") fails :unprintable
expect parse("say \u{1b}[2J") fails :unprintable
expect parse([0xff]) fails :unprintable
expect parse("write  Fresh / loaf") == :move(:write("Fresh / loaf"))
expect parse("write") fails :usage(_)
expect parse("crawl a1 z9") fails :bad_square("z9")
expect parse("crawl A1,b1") == :move(:crawl([Square.numbered(0), Square.numbered(1)]))

test "any line is either a command or refused" (line: List<u8>) {
  _ = parse(line) catch _ { return }
}

expect parse("  SAY \t olá, all ") == :say("olá, all")
expect parse("say") fails :usage(_)
expect parse("start") == :start(none)
expect parse("Start  WILD") == :start(:wild)
expect parse("start teams") == :start(:teams)
expect parse("start team") fails :usage(_)
expect parse("start wild now") fails :usage(_)
expect parse("quit stalling") fails :unknown
expect parse("say hi\rann left.") fails :unprintable
expect parse("say \u{1b}[2J") fails :unprintable
expect parse([0xff]) fails :unprintable
expect parse("write  Fresh / loaf") == :move(:write("Fresh / loaf"))
expect parse("write") fails :usage(_)
expect parse(" Redeal ") == :move(:redeal)
expect parse("redeal now") fails :unknown
expect parse("crawl a1 z9") fails :bad_square("z9")
expect parse("crawl A1,b1") == :move(:crawl([Square.numbered(0), Square.numbered(1)]))

type Visible = u8 where '!' <= it <= '~'

test "a note, a guess and talk are passed on whole, up to the longest line" (ends: [Visible; 2]) {
  text = "{Char(ends[0])}{each("", " ", ", a  b/_".repeat(63))}{Char(ends[1])}"
  expect parse("write {text}") == :move(:write(text))
  expect parse("guess {text}") == :move(:guess(text))
  expect parse("say {text}") == :say(text)
}

test "a trail is passed on whole and in order" (squares: List<Square>) {
  trail = squares + List.filled_by(each(0, 40), index => Square.numbered(index))
  names = trail.map(square => "{square}").join(each(" ", ",", ", "))
  expect parse("crawl {names}") == :move(:crawl(trail))
}

test "any line is either a command or refused" (line: List<u8>) {
  _ = parse(line) catch _ { return }
}

// What a player can type.
import ./game { Kind, Move }
import ./grid { Square }

pub type Command = start(Kind?) | move(Move) | look | who | switch | say(Text) | help | quit

pub type BadCommand = unprintable | unknown | usage(Text) | bad_square(Text)

pub BadCommand is Shown {
  fn text(self) -> Text {
    match self {
      :unprintable => "That line has a character that can't be shown."
      :unknown => "That isn't a command. Type: help"
      :usage(example) => "Type it like this: {example}"
      :bad_square(name) => "There's no square {name}. They run from a1 to j4."
    }
  }
}

pub fn parse(line: [u8]) -> Command {
  text = (line.utf8() else fail BadCommand.unprintable).replace("\t", " ")

  // With a control character, such as CR, one player's words could pass for the server's.
  for c in text.chars {
    if c.is_unsafe_to_print() { fail BadCommand.unprintable }
  }

  (verb, after_verb) = text.trim().cut(' ')
  rest = (after_verb else "").trim()
  match verb.lower_ascii() {
    "say" if rest.is_empty() => fail BadCommand.usage("say hello")
    "say" => :say(rest)
    "start" if rest.is_empty() => :start(none)
    "start" => :start(parse_kind(rest))
    "write" if rest.is_empty() => fail BadCommand.usage("write your note")
    "write" => :move(:write(rest))
    "redeal" if rest.is_empty() => :move(:redeal)
    "crawl" => :move(:crawl(parse_trail(rest)))
    "guess" => :move(:guess(rest))
    "done" if rest.is_empty() => :move(:done)
    "look" => :look
    "who" => :who
    "switch" if rest.is_empty() => :switch
    "help" => :help
    "quit" if rest.is_empty() => :quit
    else => fail BadCommand.unknown
  }
}

fn parse_kind(text: Str) -> Kind {
  Kind.from_name(text.lower_ascii()) else fail BadCommand.usage("start wild   (or: start teams)")
}

fn parse_trail(text: Str) -> List<Square> {
  text.replace(",", " ")
    .words()
    .map(name => Square.parse(name) else fail BadCommand.bad_square(name))
}

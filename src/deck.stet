// The host's list of errands, dealt in a random order.
import random
import ./errand { BadErrand, Errand }

pub const standard_list: Str = embed "../errands.txt"

// The lists are frozen because every change to the room copies the deck.
pub type Deck {
  errands: Frozen<List<Errand>>,
  rng: random.Rng,
  order: Frozen<List<Int>> = Frozen.of([]),
  dealt: Size = 0,
}

pub type BadList = empty | bad_line(number: Int, why: BadErrand)

pub BadList is Shown {
  fn text(self) -> LogLine {
    match self {
      :empty => "the list of errands is empty"
      :bad_line(number, why) => "line {number} of the list of errands: {why}"
    }
  }
}

// Reads one errand from each line that isn't blank or a comment.
pub fn parse(list: Str, seed: u64) -> Deck {
  var errands = List<Errand>()
  for index, line in list.trim_prefix("\u{feff}").lines() {
    text = without_comment(line)
    if text.is_empty() { continue }
    errands.push(errand.parse(text) catch why { fail BadList.bad_line(index + 1, why) })
  }

  if errands.is_empty() { fail BadList.empty }
  Deck { errands: Frozen.of(errands), rng: random.new(seed) }
}

// Returns the rest of the line, trimmed. A # starts a comment after a space or a tab, or with
// nothing but blanks before it, and so not in "learn C# today".
fn without_comment(line: Str) -> Str {
  text = line.trim()
  for at in text.find_or_end('#')..text.size {
    if text[at] == '#' and (at == 0 or text[at - 1] is ' ' | '\t') { return text[..at].trim() }
  }

  text
}

// No errand comes up again until the whole list has been dealt.
pub fn Deck.deal(edit self) -> Errand {
  if @dealt == @order.size {
    var order = List.filled_by(@errands.size, index => index)
    @rng.shuffle(edit order)
    @order = Frozen.of(order)
    @dealt = 0
  }

  @dealt += 1
  @errands[@order[@dealt - 1]]
}

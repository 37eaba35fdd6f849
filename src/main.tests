// Scenes run the real main on a simulated network and clock. This file has the helpers that they
// share, and the scenes about the host's options and list. The rest are in scenes/, by topic.
import server/scenarios { close, wait, write_bytes, write_bytes_until }

pub const two: [Str] = ["ann", "bob"]

// Ann and cy join Lettuce, and bob and di join Radish.
pub const four: [Str] = ["ann", "bob", "cy", "di"]

pub const short_game = "--turns 1 --snails 2"

pub const out_of_turn = "! It isn't your turn to do that. Type: look\n"
pub const too_few_for_teams = "! Each team needs 2 players. Type: who   (or: start wild)\n"

pub fn forbidden(word: Str, first: Str, last: Str) -> Text {
  "! The letters from {first} to {last} spell {word}, which is forbidden.\n"
}

pub fn wild_scores(villagers: Int, names: Str, snail_points: Int) -> Text {
  "\nVillagers ({villagers} points): {names}\nWild snails ({snail_points} points)\n"
}

// Runs the scene on a new server, once the players have joined in this order.
pub fn with_server(players: [Str], options: Str = "", list: Str = "feed the cat\n", scene: fn()) {
  settings = "--listen 127.0.0.1:8090 --errands list {options}".words().list()
  scenarios.run(main, settings: settings, files: [("list", list)], () => {
    join(players)
    scene()
  })
}

// Types a line on the named connection, and returns all that it hasn't read yet.
pub fn send(player: Str, line: Str) -> Text {
  write_bytes(player, "{line}\n", 500ms).bytes().utf8_lossy()
}

pub fn receive(player: Str) -> Text { write_bytes(player, "", 200ms).bytes().utf8_lossy() }

pub fn wait_for_text(player: Str, text: Str) -> Text {
  write_bytes_until(player, "", 1m, reply => reply.bytes().contains(text)).bytes().utf8_lossy()
}

pub fn skip_output(players: [Str]) {
  for player in players { _ = receive(player) }
}

// Opens the connections, and waits until each has saved up a whole burst of lines.
pub fn connect(clients: [Str]) {
  skip_output(clients)
  wait(4s)
}

pub fn join(players: [Str]) {
  connect(players)
  for player in players { _ = send(player, player) }
  skip_output(players)
}

// A round that has just begun, with one player for each part. The briefing is the writer's screen.
pub data Round { writer: Text, snail: Text?, guesser: Text, briefing: Text }

// Starts a team game's first round.
pub fn start_team_round() -> Round {
  Round { writer: "ann", snail: "bob", guesser: "cy", briefing: send("ann", "start") }
}

pub fn start_wild_round(writer: Str = "ann", guesser: Str = "bob") -> Round {
  skip_output([guesser])
  Round { writer, snail: none, guesser, briefing: send(writer, "start wild") }
}

pub type Stage = nibbling | guessing | over

// Plays on from the writer's turn. A team's snails eat nothing, and the guess is "feed cat".
// Returns the writer's screen at :nibbling, and after that the guesser's.
pub fn Round.play_until(self, stage: Stage, note: Str = "x") -> Text {
  posted = send(@writer, "write {note}\ndone")
  if stage is :nibbling { return posted }
  if @snail is some(snail) { _ = send(snail, "done") }
  delivery = receive(@guesser)
  if stage is :guessing { delivery } else { @guess("feed cat") }
}

// Returns the answer, which is the reveal unless the guess is refused.
pub fn Round.guess(self, text: Str) -> Text { send(@guesser, "guess {text}") }

// Whether ann, who is the writer, may draft this note.
pub fn is_accepted(note: Str) -> Bool { send("ann", "write {note}").ends_with("type: done\n") }

fn expect_bad_list(list: [u8], complaint: Str) {
  scenarios.run(main, autostart: false, files: [("list", list)], () => {
    bad_list = scenarios.run_command("--listen 127.0.0.1:8090 --errands list")
    expect bad_list.exit_code == 1 and bad_list.stderr.contains(complaint)
  })
}

test "the host's options and errand are the ones that are played" with scenarios {
  chore = "Take the vicar's three geese to market, and bring back a box"
  with_server(four, options: "--turns 4 --snails 2 --appetite 1 --time 45s", list: chore, () => {
    briefing = send("ann", "start")
    expect briefing.contains("Round 1 of 8: mail for Lettuce, 45s left")
    expect briefing.contains("errand: {chore}\n")
    expect briefing.contains(
      "TAKE, THE, VICAR, THREE, GEESE, TO, MARKET, AND, BRING, BACK, A, BOX\n"
    )
    expect receive("bob").contains("errand: {chore}\n")
    expect send("ann", "write boxes").contains("spell BOX, which is forbidden")

    _ = send("ann", "write honk\ndone")
    expect send("bob", "crawl a1 b1").ends_with("! A snail only has room for 1 square.\n")
    _ = send("bob", "crawl a1\ncrawl b1")
    expect receive("cy").contains("The errand has 8 key words.")
    expect send("cy", "guess {chore}").contains("The errand was: {chore}\nErrand done! 3 points.")
  })
}

test "the most turns that a host can ask for are counted right" with scenarios {
  with_server(two, options: "--turns {Int.max_value()}", () => {
    round = start_wild_round()
    expect round.briefing.contains("Round 1 of 18446744073709551614:")
    expect round.play_until(:over).ends_with("For the next round, type: start\n")
  })
}

test "with no options, each start of the server deals the standard list afresh" with scenarios {
  scenarios.run(main, settings: ["--listen", "127.0.0.1:8090"], () => {
    var briefings = Set<Text>()
    for _ in 0..5 {
      join(four)
      briefing = send("ann", "start")
      expect briefing.contains("Round 1 of 6: mail for Lettuce, 120s left")
      expect briefing.contains("Beware of 3 snails with an appetite of 4 squares.")
      briefings.add(briefing)
      scenarios.kill()
      for player in four { close(player) }
      scenarios.start([])
    }

    expect briefings.size > 1
  })
}

test "a comment is no part of its errand, and is never shown" with scenarios {
  with_server(two, list: "feed the cat # easy, 1 star, from Zoë", () => {
    round = start_wild_round()
    expect round.briefing.contains("errand: feed the cat\nForbidden words: FEED, THE, CAT\n")
    expect is_accepted("easy")
    _ = round.play_until(:guessing)
    expect round.guess("feed the cat")
      .contains("The errand was: feed the cat\nErrand done! 3 points.")
  })
}

test "a # inside a word starts no comment" with scenarios {
  with_server(two, list: "learn C# today", () => {
    round = start_wild_round()
    expect round.briefing.contains("errand: learn C# today\n")
  })
}

test "the server doesn't start with a bad list" with scenarios {
  expect_bad_list("bake\nto the\n", "line 2 of the list of errands: an errand needs a word")
}

test "the server doesn't start with a missing list or a bad option" with scenarios {
  scenarios.run(main, autostart: false, () => {
    expect scenarios.run_command("--listen 127.0.0.1:8090 --errands missing").exit_code == 1
    expect scenarios.run_command("--listen 127.0.0.1:8090 --appetite 0").exit_code == 2
  })
}

test "a comment needn't be UTF-8, but can't stand in for a bad errand" with scenarios {
  latin_zoe = concat(["Zo", [0xeb]])
  (list, complaint) = each(
    (concat(["the # cat"]), "line 1 of the list of errands: an errand needs a word"),
    (
      concat(["bake # from ", latin_zoe, "\nvisit ", latin_zoe]),
      "line 2 of the list of errands: an errand may only",
    ),
  )
  expect_bad_list(list, complaint)
}

test "a comment's line is no errand, but counts toward a bad line's number" with scenarios {
  (list, complaint) = each(
    ("\n# one\n  # two\n\t# three\n \t\n", "the list of errands is empty"),
    (
      "bake\n# next\n{"x".repeat(201)}\n",
      "line 3 of the list of errands: an errand may have at most 200 characters",
    ),
  )
  expect_bad_list(list, complaint)
}

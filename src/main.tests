// Scenes run the real main on a simulated network and clock. This file has the helpers that they
// share, and the scenes about the host's options and list. The rest are in scenes/, by topic.
import tasks
import server/scenarios { checkpoint, close, wait, write_bytes, write_bytes_until }
import ./game { Kind }
import ./screen { points_of }

pub const two: [Str] = ["ann", "bob"]

// Ann and cy join Lettuce, and bob and di join Radish.
pub const four: [Str] = ["ann", "bob", "cy", "di"]

pub const short_game = "--turns 1 --snails 2"

pub const out_of_turn = "! It isn't your turn to do that. Type: look\n"
pub const too_few_for_teams = "! Each team needs 2 players. Type: who   (or: start wild)\n"

pub fn forbidden(word: Str, first: Str, last: Str) -> Text {
  "! The letters from {first} to {last} spell {word}, which is forbidden.\n"
}

// Runs the scene on a new server, once the players have joined in this order.
pub fn with_server(players: [Str], options: Str = "", list: Str = "feed the cat\n", scene: fn()) {
  settings = "--listen 127.0.0.1:8090 --errands list {options}".words().list()
  scenarios.run(main, settings: settings, files: [("list", list)], () => {
    join(players)
    scene()
  })
}

// Types a line on the named connection, and returns all that it hasn't read yet.
pub fn send(player: Str, line: Str) -> Text {
  write_bytes(player, "{line}\n", 500ms).bytes().utf8_lossy()
}

pub fn receive(player: Str) -> Text { write_bytes(player, "", 200ms).bytes().utf8_lossy() }

pub fn wait_for_text(player: Str, text: Str) -> Text {
  write_bytes_until(player, "", 1m, reply => reply.bytes().contains(text)).bytes().utf8_lossy()
}

pub fn skip_output(players: [Str]) {
  for player in players { _ = receive(player) }
}

// Opens the connections, and waits until each has saved up a whole burst of lines.
pub fn connect(clients: [Str]) {
  skip_output(clients)
  wait(4s)
}

pub fn join(players: [Str]) {
  connect(players)
  for player in players { _ = send(player, player) }
  skip_output(players)
}

// A round that has just begun, with one player for each part. The briefing is the writer's screen.
pub data Round { writer: Text, snail: Text?, guesser: Text, briefing: Text }

// Starts a team game's first round.
pub fn start_team_round() -> Round {
  Round { writer: "ann", snail: "bob", guesser: "cy", briefing: send("ann", "start") }
}

pub fn start_wild_round(writer: Str = "ann", guesser: Str = "bob") -> Round {
  skip_output([guesser])
  Round { writer, snail: none, guesser, briefing: send(writer, "start wild") }
}

pub type Stage = nibbling | guessing | over

// Plays on from the writer's turn. A team's snails eat nothing, and the guess is "feed cat".
// Returns the writer's screen at :nibbling, and after that the guesser's.
pub fn Round.play_until(self, stage: Stage, note: Str = "x") -> Text {
  posted = send(@writer, "write {note}\ndone")
  if stage is :nibbling { return posted }
  if @snail is some(snail) { _ = send(snail, "done") }
  delivery = receive(@guesser)
  if stage is :guessing { delivery } else { @guess("feed cat") }
}

// Returns the answer, which is the reveal unless the guess is refused.
pub fn Round.guess(self, text: Str) -> Text { send(@guesser, "guess {text}") }

fn expect_bad_list(list: [u8], complaint: Str) {
  scenarios.run(main, autostart: false, files: [("list", list)], () => {
    bad_list = scenarios.run_command("--listen 127.0.0.1:8090 --errands list")
    expect bad_list.exit_code == 1 and bad_list.stderr.contains(complaint)
  })
}

test "the server doesn't start with a bad list" with scenarios {
  expect_bad_list("bake\nto the\n", "line 2 of the list of errands: an errand needs a word")
}

test "the server doesn't start with a missing list or a bad option" with scenarios {
  scenarios.run(main, autostart: false, () => {
    expect scenarios.run_command("--listen 127.0.0.1:8090 --errands missing").exit_code == 1
    expect scenarios.run_command("--listen 127.0.0.1:8090 --appetite 0").exit_code == 2
  })
}

test "the host's options and errand are the ones that are played" with scenarios {
  chore = "Take the vicar's three geese to market, and bring back a box"
  with_server(four, options: "--turns 4 --snails 2 --appetite 1 --time 45s", list: chore, () => {
    briefing = send("ann", "start")
    expect briefing.contains("Round 1 of 8: mail for Lettuce, 45s left")
    expect briefing.contains("errand: {chore}\n")
    expect briefing.contains(
      "TAKE, THE, VICAR, THREE, GEESE, TO, MARKET, AND, BRING, BACK, A, BOX\n"
    )
    expect receive("bob").contains("errand: {chore}\n")
    expect send("ann", "write boxes").contains("spell BOX, which is forbidden")

    _ = send("ann", "write honk\ndone")
    expect send("bob", "crawl a1 b1").ends_with("! A snail only has room for 1 square.\n")
    _ = send("bob", "crawl a1\ncrawl b1")
    expect receive("cy").contains("The errand has 8 key words.")
    expect send("cy", "guess {chore}").contains("The errand was: {chore}\nErrand done! 3 points.")
  })
}

test "with no options, each start of the server deals the standard list afresh" with scenarios {
  scenarios.run(main, settings: ["--listen", "127.0.0.1:8090"], () => {
    var briefings = Set<Text>()
    for _ in 0..5 {
      join(four)
      briefing = send("ann", "start")
      expect briefing.contains("Round 1 of 6: mail for Lettuce, 120s left")
      expect briefing.contains("Beware of 3 snails with an appetite of 4 squares.")
      briefings.add(briefing)
      scenarios.kill()
      for player in four { close(player) }
      scenarios.start([])
    }

    expect briefings.size > 1
  })
}

pub fn wild_scores(villagers: Int, names: Str, snail_points: Int) -> Text {
  "\nVillagers ({villagers} points): {names}\nWild snails ({snail_points} points)\n"
}

const two_errands = "feed the cat\nwalk the dog"
const took_errand = "* ann took a new errand.\n"
const second_try = "! You've already had a new errand this round.\n"

// Starts a round on `two_errands`, and returns it with the errand that's dealt and then the other.
fn start_with_spare(players: [Str], kind: Kind) -> (Round, Text, Text) {
  round = if kind is :wild { start_wild_round() } else { start_team_round() }
  skip_output(players)
  (cat, dog) = ("feed the cat", "walk the dog")
  if round.briefing.contains(cat) { (round, cat, dog) } else { (round, dog, cat) }
}

fn animal_in(chore: Str) -> Str { chore.trim_prefix("feed the ").trim_prefix("walk the ") }

test "all are told of a redeal, but only the writer and the snails see the new errand"
    with scenarios {
  with_server(four, list: two_errands, () => {
    (round, first, spare) = start_with_spare(four, :teams)
    join(["eve"])
    skip_output(four)
    for shown in [send("ann", "redeal"), receive("bob"), receive("di")] {
      expect shown.starts_with("{took_errand}\n--- Round 1") and shown.count("--- Round") == 1
      expect shown.contains("errand: {spare}\n") and not shown.contains(first)
    }

    for player in ["cy", "eve"] { expect receive(player) == took_errand }

    _ = round.play_until(:guessing)
    shown = round.guess(spare.replace("the ", ""))
    expect shown.contains("The errand was: {spare}\n") and shown.contains("Lettuce (3 points)")
  })
}

test "after a redeal, the old errand may be written and earns nothing" with scenarios {
  with_server(four, list: two_errands, () => {
    (_, first, _) = start_with_spare(four, :teams)
    _ = send("ann", "redeal")
    expect send("ann", "write {animal_in(first)}\ndone").contains("The note is in the mailbox.")
    _ = send("bob", "done")
    shown = send("cy", "guess {first.replace("the ", "")}")
    expect shown.contains("best of that. 0 points.") and shown.contains("Lettuce (0 points)")
  })
}

test "a draft outlasts a redeal, and can be posted" with scenarios {
  with_server(two, list: two_errands, () => {
    (_, _, spare) = start_with_spare(two, :wild)
    _ = send("ann", "write hurry")
    shown = send("ann", "redeal")
    expect shown.starts_with("{took_errand}\n--- Round 1") and shown.contains("errand: {spare}\n")
    expect shown.contains("1 | H U R R Y           |") and not shown.contains("redeal")

    _ = send("ann", "done")
    ending = send("bob", "guess {spare.replace("the ", "")}")
    expect ending.contains("1 | H U R R Y ") and ending.contains(wild_scores(3, "ann, bob", 0))
  })
}

test "a draft that the new errand forbids is dropped, and only the writer is told" with scenarios {
  with_server(four, list: two_errands, () => {
    (_, _, spare) = start_with_spare(four, each(Kind.all))
    _ = send("ann", "write {animal_in(spare)}")
    shown = send("ann", "redeal")
    expect shown.starts_with(
      "{took_errand}* Your draft had one of the new errand's words, so it's dropped.\n"
    )
    expect shown.ends_with("Type: write YOUR NOTE\n")
    expect receive("cy") == took_errand and not receive("bob").contains("draft")
    expect send("ann", "done") == "! Write something first.\n"

    if each(true, false) { close("ann") } else { wait(121s) }
    expect receive("cy").contains("No note was written.\nThe errand was: {spare}\n")
  })
}

test "a writer has one redeal, and the next round's writer has another" with scenarios {
  with_server(two, list: two_errands, () => {
    (round, _, spare) = start_with_spare(two, :wild)
    expect send("ann", "redeal").starts_with(took_errand)
    expect receive("bob") == took_errand
    expect send("ann", "redeal") == second_try
    expect receive("bob") == ""
    expect send("ann", "look").contains("errand: {spare}\n")

    _ = round.play_until(:over)
    _ = send("bob", "start")
    expect send("bob", "redeal").starts_with("* bob took a new errand.\n\n--- Round 2")
  })
}

test "a redeal is refused between rounds, from others and once the note is posted" with scenarios {
  with_server(four, list: two_errands, () => {
    no_round = "! No round is under way. Type: start\n"
    expect send("ann", "redeal") == no_round
    (round, first, _) = start_with_spare(four, :teams)
    for player in ["bob", "cy"] { expect send(player, "redeal") == out_of_turn }
    expect send("ann", "redeal now") == "! That isn't a command. Type: help\n"

    _ = round.play_until(:nibbling)
    expect send("ann", "redeal") == out_of_turn
    _ = send("bob", "done")
    expect send("cy", "guess pet").contains("The errand was: {first}\n")
    expect send("cy", "redeal") == no_round
  })
}

test "time is up just when it would have been without a redeal" with scenarios {
  line = each("redeal", "look")
  with_server(two, options: "--time 6s", list: two_errands, () => {
    since = checkpoint()
    _ = send("ann", "start wild\nwrite x")
    wait(Duration.from_ms(since.at + 3000 - checkpoint().at))
    expect send("ann", line).contains(", 3s left ---")

    // The clock ticks once a second.
    delivery = wait_for_text("bob", "Type: guess")
    expect (checkpoint().at - since.at) / 1000 == 6
    expect delivery.contains("* Time's up.") and delivery.contains("1 | ~  ")
    expect delivery.contains(took_errand) == (line == "redeal")
  })
}

test "an errand that was given up still counts as dealt" with scenarios {
  list = "{two_errands}\nring the bell"
  with_server(two, list: list, () => {
    seen = send("ann", "start wild\nredeal\nwrite x\ndone")
    [unseen] = list.lines().filter(chore => not seen.contains(chore)) else panic("ann saw: {seen}")
    expect send("bob", "guess pet\nstart").contains("Your secret errand: {unseen}\n")
  })
}

test "on a list of one, a redeal shows the same errand again and is used up" with scenarios {
  with_server(four, () => {
    _ = start_team_round()
    skip_output(four)
    for shown in [send("ann", "redeal"), receive("bob"), receive("di")] {
      expect shown.starts_with(took_errand) and shown.count("errand: feed the cat\n") == 1
    }

    expect send("ann", "redeal") == second_try
  })
}

test "of many redeals at once, only the writer's first is taken" with scenarios {
  with_server(four, list: two_errands, () => {
    (_, _, spare) = start_with_spare(four, :teams)
    replies = simulate(only: [], () => tasks.map(four, player => send(player, "redeal\nredeal")))
    expect replies.map(reply => reply.count(took_errand)) == [1, 1, 1, 1]
    expect replies.map(reply => reply.count(second_try)) == [1, 0, 0, 0]
    expect replies.map(reply => reply.count(out_of_turn)) == [0, 2, 2, 2]
    expect send("bob", "look").contains("errand: {spare}\n")
  })
}

test "help explains a redeal, and only the writer's screen offers it, until it's used"
    with scenarios {
  with_server(four, () => {
    offer = "\nStuck? For one new errand, type: redeal\n"
    expect send("cy", "help").contains("\nredeal          take a new errand")
    expect send("ann", "start {each("teams", "wild")}").contains(offer)
    if each(true, false) { expect send("ann", "write x").contains(offer) }
    for player in ["bob", "cy"] { expect not receive(player).contains("redeal") }

    for line in ["redeal", "look", "write y"] { expect not send("ann", line).contains("redeal") }
  })
}

pub fn is_accepted(note: Str) -> Bool { send("ann", "write {note}").ends_with("type: done\n") }

test "a key word can't be written down a column" with scenarios {
  with_server(two, () => {
    _ = start_wild_round()
    expect send("ann", "write f c/e a/e t/d") == forbidden("FEED", "a1", "a4")
    expect send("ann", "write cx/ax/_/tx") == forbidden("CAT", "a1", "a4")
    for note in ["tx/hx/ex", "tx/ax/cx", "xt/x/cx/ax"] { expect is_accepted(note) }
  })
}

test "a key word's singular can't be written down a column" with scenarios {
  with_server(two, list: "count the hens", () => {
    _ = start_wild_round()
    expect send("ann", "write hx/ex/nx") == forbidden("HEN", "a1", "a3")
  })
}

test "a hyphen doesn't cost a guess its points" with scenarios {
  (chore, key_words, guess, points) = each(
    ("send an e-mail", 2, "send an email", 3),
    ("send an e-mail", 2, "send e-mail", 3),
    ("send an e-mail", 2, "send mail", 3),
    ("send an e-mail", 2, "send a letter", 1),
    ("send an email", 2, "send an e-mail", 3),
    ("buy ice-cream", 3, "buy icecream", 3),
    ("buy ice-cream", 3, "buy ice cream", 3),
    ("buy ice-cream", 3, "buy ice", 1),
    ("buy ice-cream", 3, "buy sell icecream", 1),
    ("buy ice cream", 3, "buy ice-cream", 3),
  )
  with_server(two, list: chore, () => {
    round = start_wild_round()
    expect round.play_until(:guessing).contains("The errand has {key_words} key words.")
    expect points_of("Villagers", round.guess(guess)) == points
  })
}

test "a hyphen changes neither the forbidden words nor which guesses are refused" with scenarios {
  with_server(two, list: "buy ice-cream", () => {
    round = start_wild_round()
    expect round.briefing.contains("Forbidden words: BUY, ICE, CREAM\n")
    expect send("ann", "write ice").contains("spell ICE, which is forbidden")
    _ = round.play_until(:guessing)
    for guess in ["buy sell ice cream", "buy sell ice-cream"] {
      expect round.guess(guess).starts_with("! Guess at least one word and at most 3,")
    }

    expect points_of("Villagers", round.guess("buy icecream")) == 3
  })
}

test "single letters with full stops between them are one forbidden word" with scenarios {
  with_server(two, list: "fix the T.V.", () => {
    round = start_wild_round()
    expect round.briefing.contains("Forbidden words: FIX, THE, TV\n")
    expect send("ann", "write tv") == forbidden("TV", "a1", "b1")
    expect is_accepted("telly")
  })
}

test "single letters with full stops between them are one word to guess" with scenarios {
  (chore, guess, points) = each(
    ("fix the T.V.", "fix the tv", 3),
    ("fix the T.V.", "fix the t.v.", 3),
    ("fix the T.V.", "fix", 1),
    ("fix the TV", "fix the t.v.", 3),
  )
  with_server(two, list: chore, () => {
    round = start_wild_round()
    expect round.play_until(:guessing).contains("The errand has 2 key words.")
    expect points_of("Villagers", round.guess(guess)) == points
  })
}

test "a comment is no part of its errand, and is never shown" with scenarios {
  with_server(two, list: "feed the cat # easy, 1 star, from Zoë", () => {
    round = start_wild_round()
    expect round.briefing.contains("errand: feed the cat\nForbidden words: FEED, THE, CAT\n")
    expect is_accepted("easy")
    _ = round.play_until(:guessing)
    expect round.guess("feed the cat")
      .contains("The errand was: feed the cat\nErrand done! 3 points.")
  })
}

test "a # inside a word starts no comment" with scenarios {
  with_server(two, list: "learn C# today", () => {
    round = start_wild_round()
    expect round.briefing.contains("errand: learn C# today\n")
  })
}

test "a comment needn't be UTF-8, but can't stand in for a bad errand" with scenarios {
  latin_zoe = concat(["Zo", [0xeb]])
  (list, complaint) = each(
    (concat(["the # cat"]), "line 1 of the list of errands: an errand needs a word"),
    (
      concat(["bake # from ", latin_zoe, "\nvisit ", latin_zoe]),
      "line 2 of the list of errands: an errand may only",
    ),
  )
  expect_bad_list(list, complaint)
}

test "the end of a contraction isn't a single letter" with scenarios {
  with_server(two, list: "iron a T-shirt", () => {
    _ = start_wild_round()
    expect is_accepted("don't crease top")
    expect send("ann", "write t top") == forbidden("T", "a1", "a1")
  })
}

test "a little word can't begin in a contraction, but can't hide behind an apostrophe"
    with scenarios {
  with_server(two, () => {
    _ = start_wild_round()
    expect is_accepted("isn't he hungry")
    for (note, word) in [("t'he", "THE"), ("'the' puss", "THE"), ("cat's dish", "CAT")] {
      expect send("ann", "write {note}").ends_with("spell {word}, which is forbidden.\n")
    }
  })
}

test "of several forbidden words, a refusal names the errand's first, where it first appears"
    with scenarios {
  with_server(two, () => {
    _ = start_wild_round()
    expect send("ann", "write cat the feed") == forbidden("FEED", "a2", "d2")
    expect send("ann", "write the cat") == forbidden("THE", "a1", "c1")
    expect send("ann", "write feeds") == forbidden("FEED", "a1", "d1")
    for note in ["cx/ax/tx/sx", "c c/a a/t t"] {
      expect send("ann", "write {note}") == forbidden("CAT", "a1", "a3")
    }

    // Any word in reading order comes before any word down a column.
    expect send("ann", "write fx/ex/ex/d cat") == forbidden("CAT", "c4", "e4")
  })
}

test "one errand may have a hyphen, a possessive, initials and a comment" with scenarios {
  with_server(two, list: "re-tune the vicar's T.V.\t# 2 stars", () => {
    round = start_wild_round()
    expect round.briefing.contains("\nForbidden words: RE, TUNE, THE, VICAR, TV\n")
    expect send("ann", "write _t/_./_v") == forbidden("TV", "b1", "b3")
    expect send("ann", "write retune") == forbidden("RE", "a1", "b1")
    expect round.play_until(:guessing).contains("The errand has 4 key words.")
    expect points_of("Villagers", round.guess("retune vicars t.v.")) == 3
  })
}

test "a comment's line is no errand, but counts toward a bad line's number" with scenarios {
  (list, complaint) = each(
    ("\n# one\n  # two\n\t# three\n \t\n", "the list of errands is empty"),
    (
      "bake\n# next\n{"x".repeat(201)}\n",
      "line 3 of the list of errands: an errand may have at most 200 characters",
    ),
  )
  expect_bad_list(list, complaint)
}

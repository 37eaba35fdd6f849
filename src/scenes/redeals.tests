// A writer's one new errand.
import tasks
import server/scenarios { checkpoint, close, wait }
import ../game { Kind }
import ../main {
  Round, four, join, out_of_turn, receive, send, skip_output, start_team_round, start_wild_round,
  two, wait_for_text, wild_scores, with_server,
}

const two_errands = "feed the cat\nwalk the dog"
const took_errand = "* ann took a new errand.\n"
const second_try = "! You've already had a new errand this round.\n"

// Starts a round on `two_errands`, and returns it with the errand that's dealt and then the other.
fn start_with_spare(players: [Str], kind: Kind) -> (Round, Text, Text) {
  round = if kind is :wild { start_wild_round() } else { start_team_round() }
  skip_output(players)
  (cat, dog) = ("feed the cat", "walk the dog")
  if round.briefing.contains(cat) { (round, cat, dog) } else { (round, dog, cat) }
}

fn animal_in(chore: Str) -> Str { chore.trim_prefix("feed the ").trim_prefix("walk the ") }

test "help explains a redeal, and only the writer's screen offers it, until it's used"
    with scenarios {
  with_server(four, () => {
    offer = "\nStuck? For one new errand, type: redeal\n"
    expect send("cy", "help").contains("\nredeal          take a new errand")
    expect send("ann", "start {each("teams", "wild")}").contains(offer)
    if each(true, false) { expect send("ann", "write x").contains(offer) }
    for player in ["bob", "cy"] { expect not receive(player).contains("redeal") }

    for line in ["redeal", "look", "write y"] { expect not send("ann", line).contains("redeal") }
  })
}

test "all are told of a redeal, but only the writer and the snails see the new errand"
    with scenarios {
  with_server(four, list: two_errands, () => {
    (round, first, spare) = start_with_spare(four, :teams)
    join(["eve"])
    skip_output(four)
    for shown in [send("ann", "redeal"), receive("bob"), receive("di")] {
      expect shown.starts_with("{took_errand}\n--- Round 1") and shown.count("--- Round") == 1
      expect shown.contains("errand: {spare}\n") and not shown.contains(first)
    }

    for player in ["cy", "eve"] { expect receive(player) == took_errand }

    _ = round.play_until(:guessing)
    shown = round.guess(spare.replace("the ", ""))
    expect shown.contains("The errand was: {spare}\n") and shown.contains("Lettuce (3 points)")
  })
}

test "after a redeal, the old errand may be written and earns nothing" with scenarios {
  with_server(four, list: two_errands, () => {
    (_, first, _) = start_with_spare(four, :teams)
    _ = send("ann", "redeal")
    expect send("ann", "write {animal_in(first)}\ndone").contains("The note is in the mailbox.")
    _ = send("bob", "done")
    shown = send("cy", "guess {first.replace("the ", "")}")
    expect shown.contains("best of that. 0 points.") and shown.contains("Lettuce (0 points)")
  })
}

test "a draft outlasts a redeal, and can be posted" with scenarios {
  with_server(two, list: two_errands, () => {
    (_, _, spare) = start_with_spare(two, :wild)
    _ = send("ann", "write hurry")
    shown = send("ann", "redeal")
    expect shown.starts_with("{took_errand}\n--- Round 1") and shown.contains("errand: {spare}\n")
    expect shown.contains("1 | H U R R Y           |") and not shown.contains("redeal")

    _ = send("ann", "done")
    ending = send("bob", "guess {spare.replace("the ", "")}")
    expect ending.contains("1 | H U R R Y ") and ending.contains(wild_scores(3, "ann, bob", 0))
  })
}

test "a draft that the new errand forbids is dropped, and only the writer is told" with scenarios {
  with_server(four, list: two_errands, () => {
    (_, _, spare) = start_with_spare(four, each(Kind.all))
    _ = send("ann", "write {animal_in(spare)}")
    shown = send("ann", "redeal")
    expect shown.starts_with(
      "{took_errand}* Your draft had one of the new errand's words, so it's dropped.\n"
    )
    expect shown.ends_with("Type: write YOUR NOTE\n")
    expect receive("cy") == took_errand and not receive("bob").contains("draft")
    expect send("ann", "done") == "! Write something first.\n"

    if each(true, false) { close("ann") } else { wait(121s) }
    expect receive("cy").contains("No note was written.\nThe errand was: {spare}\n")
  })
}

test "a writer has one redeal, and the next round's writer has another" with scenarios {
  with_server(two, list: two_errands, () => {
    (round, _, spare) = start_with_spare(two, :wild)
    expect send("ann", "redeal").starts_with(took_errand)
    expect receive("bob") == took_errand
    expect send("ann", "redeal") == second_try
    expect receive("bob") == ""
    expect send("ann", "look").contains("errand: {spare}\n")

    _ = round.play_until(:over)
    _ = send("bob", "start")
    expect send("bob", "redeal").starts_with("* bob took a new errand.\n\n--- Round 2")
  })
}

test "on a list of one, a redeal shows the same errand again and is used up" with scenarios {
  with_server(four, () => {
    _ = start_team_round()
    skip_output(four)
    for shown in [send("ann", "redeal"), receive("bob"), receive("di")] {
      expect shown.starts_with(took_errand) and shown.count("errand: feed the cat\n") == 1
    }

    expect send("ann", "redeal") == second_try
  })
}

test "a redeal is refused between rounds, from others and once the note is posted" with scenarios {
  with_server(four, list: two_errands, () => {
    no_round = "! No round is under way. Type: start\n"
    expect send("ann", "redeal") == no_round
    (round, first, _) = start_with_spare(four, :teams)
    for player in ["bob", "cy"] { expect send(player, "redeal") == out_of_turn }
    expect send("ann", "redeal now") == "! That isn't a command. Type: help\n"

    _ = round.play_until(:nibbling)
    expect send("ann", "redeal") == out_of_turn
    _ = send("bob", "done")
    expect send("cy", "guess pet").contains("The errand was: {first}\n")
    expect send("cy", "redeal") == no_round
  })
}

test "of many redeals at once, only the writer's first is taken" with scenarios {
  with_server(four, list: two_errands, () => {
    (_, _, spare) = start_with_spare(four, :teams)
    replies = simulate(only: [], () => tasks.map(four, player => send(player, "redeal\nredeal")))
    expect replies.map(reply => reply.count(took_errand)) == [1, 1, 1, 1]
    expect replies.map(reply => reply.count(second_try)) == [1, 0, 0, 0]
    expect replies.map(reply => reply.count(out_of_turn)) == [0, 2, 2, 2]
    expect send("bob", "look").contains("errand: {spare}\n")
  })
}

test "time is up just when it would have been without a redeal" with scenarios {
  line = each("redeal", "look")
  with_server(two, options: "--time 6s", list: two_errands, () => {
    since = checkpoint()
    _ = send("ann", "start wild\nwrite x")
    wait(Duration.from_ms(since.at + 3000 - checkpoint().at))
    expect send("ann", line).contains(", 3s left ---")

    // The clock ticks once a second.
    delivery = wait_for_text("bob", "Type: guess")
    expect (checkpoint().at - since.at) / 1000 == 6
    expect delivery.contains("* Time's up.") and delivery.contains("1 | ~  ")
    expect delivery.contains(took_errand) == (line == "redeal")
  })
}

test "an errand that was given up still counts as dealt" with scenarios {
  list = "{two_errands}\nring the bell"
  with_server(two, list: list, () => {
    seen = send("ann", "start wild\nredeal\nwrite x\ndone")
    [unseen] = list.lines().filter(chore => not seen.contains(chore)) else panic("ann saw: {seen}")
    expect send("bob", "guess pet\nstart").contains("Your secret errand: {unseen}\n")
  })
}

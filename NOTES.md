# Notes

## Rules that must always hold
1. A note that contains one of the errand's words is refused, even if the word is split by spaces,
   punctuation or the end of a row. No note is posted that has one of its errand's key words in
   reading order or down a column.
2. Snails eat only along connected trails, and never more than their appetite.
3. Every surviving letter is delivered in exactly its original position, and no eaten one is.
4. Guessers and onlookers see neither the errand nor the original note until the round is over, and
   no refusal gives them a hint. Nothing that a newcomer to the round types reaches a guesser.
   They learn no more in a wild game than in a team game, so no trail is listed before the reveal.
5. Only the writer writes, only snails crawl, and only the other villagers guess, once. In a wild
   game, every player is a villager.
6. A guess earns just its verdict's points, for the side that guessed. In a team game that's played
   to its end, both teams get the same number of turns.
7. Wild snails never stop hungry while food is left, and eat just the squares that the reveal lists.
8. In a wild game, the two scores add up to 3 for each finished round, however it ended.
9. Only the writer can change a round's errand, once at most, and never after the note is posted.
   Such a redeal gives nobody more time or points, and a refused one changes nothing.
10. A guess that differs from the errand only by hyphens between letters earns 3 points if it's
    accepted. That includes `s-ome` for "so-me", which has no key word without its hyphen.
11. A comment on the list never changes an errand or reaches a player.

## Other rules

### Words, notes and guesses
- Little words are single letters and those listed in src/word.stet. The rest are key words.
- In an errand or a guess, single letters with only a full stop between them are one word. So "T.V."
  and "T.V's" are TV, but "T. V." and "Ph.D." are two words each.
- A key word's regular plural or singular is both forbidden in the note and accepted in the guess.
  A few non-words count too, though not the false singulars listed in src/plural.stet.
- A hyphen splits words, both for what's forbidden and for counting key words. So "buy ice-cream" is
  refused as a guess for "buy icecream", which has only two. An accepted guess is judged a second
  time, with every hyphen between two letters left out of both errand and guess. It earns the better
  verdict, unless that reading would refuse it.
- A note is checked for forbidden words in reading order, and then down each column by itself.
  Digits split a word as punctuation does. A key word is forbidden even inside a longer word. A
  little word is forbidden only whole, split or not, and only in reading order. It can begin or end
  at a row's end, so "bake a cake" forbids ABRACADABR/A, but not at an apostrophe between two
  letters of a row.
- A note is 4 rows of 10 squares, in ASCII capitals, wrapped at spaces. It can't contain `~`.
- A guess is refused, and isn't used up, if it has no key word, more than the errand has, or a
  character outside ASCII, such as a curly quote.

### Snails
- Appetite counts squares, even blank or slimed ones, so spacing is a defense. Snails eat
  punctuation too, and slime blank squares. Trails may cross or double back.
- A team's snails belong to the whole team, whatever its size.
- At each step, a wild snail draws one of the nearest squares of food, and then one of the steps
  toward it. The draws tell nothing about the order of the errands. Guessers may work out what they
  can from the shape of the slime, such as that a lone slimed square wasn't blank.

### Rounds and games
- A start is refused during a round, and a refused one changes nothing. The word after `start` is
  `wild` or `teams`, in capitals or not, and any other is refused. A game is unfinished from its
  first round's start to its last round's end, and everyone is told if a start drops it. If a team
  is short and four or more are in the room, the refusal names the larger team, one of whom has to
  `switch`. With fewer, it offers `start wild`.
- Newcomers join the smaller team, and a team's writers take turns. A player's wait to write counts
  from when they joined or from the start of the last round that they wrote, in either kind of game.
- During a round, talk reaches only those with the same role, the writer can't talk, and nobody can
  switch teams. Someone who joins only watches until the next round, and the guessers aren't told of
  them until the reveal.
- When time runs out, or all who could act have left, the round moves on: a draft is posted, and the
  remains are delivered. A round with no note or no guess earns the villagers nothing, and still
  counts. However a wild round's note is posted, the guessers then have a full turn.
- After a redeal, the old errand still counts as dealt, and the writer and the snails get their
  screens again. It's used up even if the same errand comes up. Only the writer is told if it drops
  a draft.
- A game can end in a draw, and it's forgotten when the last player leaves.

### The list
- No errand repeats until the whole list has been dealt. The list is at most 1 MiB. An errand is at
  most 200 ASCII characters, with a key word and no digits. A bad list stops the server at its
  start.
- A comment runs to its line's end, and may hold any text, even if it isn't UTF-8. It counts toward
  the list's size, but not the errand's.

### Connections
- The host is whoever starts the server. One server holds one game at a time.
- One person may hold several seats, since there are no passwords and friends may share an address.
  So a snail can also sit as a guesser, and a flood from dozens of seats can disconnect others.
- A name is 1 to 16 letters or digits, shown in lower case. A minute's silence before giving one
  closes the connection.
- Once 75 seats are taken, an Internet address that holds 50 of them gets no more.
- A line is at most 512 bytes. A connection earns 5 lines a second from when it opens, and can save
  up 20. Any more wait their turn. Names and blank lines count, as does each 512 bytes of a long
  one.
- A player with over 64 KiB of output waiting is disconnected.

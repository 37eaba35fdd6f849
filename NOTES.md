# Notes

## Open questions
- **Are an errand's little words, such as "a" and "the", forbidden?** Yes, but only as whole words,
  split or not. Otherwise "bake a cake" would ban the letter A. Every other word is refused even
  inside a longer one.
- **Does appetite count letters or squares?** Squares, blank ones too, so spacing is a defense.
- **Who is the host?** Whoever starts the server. One server holds one game at a time.

## Rules that must always hold
1. A note that contains one of the errand's words is refused, even if the word is split by spaces,
   punctuation or the end of a row.
2. Snails eat only along connected trails, and never more than their appetite.
3. Every surviving letter is delivered in exactly its original position, and no eaten one is.
4. Guessers see neither the errand nor the original note until the round is over.
5. Only the writer writes, only snails crawl, and only the writer's teammates guess, once.
6. Points go to the team that guessed, and both teams get the same number of turns.

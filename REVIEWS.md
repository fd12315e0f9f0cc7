# Reviews

## 2027-01-07: after the `level` command (951d81c)
No bug found. Two things that NOTES.md describes could hurt a player, and both come from its open
question: may `level` spoil the draw that rule 9 promises?

### For the owner to decide
1. **A match often refuses `level`, even before the player has moved.** The ticket says that
   `level hard` sets the level, and has no refusal.
   - Run `--match 1 --seed 1`, and type `level hard` first. The ticket's answer is
     `Echo now plays at hard.` The program's is `Echo stays at normal, to keep the match fair. Try again
     after a move that isn't the hint.`, to a player who has made no move and asked for no hint. That
     happened on 58 of seeds 1 to 100. `level easy` was never refused there.
   - With the same options, play the hints `D 4 3`, `A 4 1`, `A 4 2`, `C 5 3`, `D 3 3` and `G 5 5`.
     Between the songs, both `level easy` and `level hard` are refused, and no move can be made there.
     After a first song of hints, easy was refused on 98 of those seeds, and hard on 88.
2. **Despite the refusal, playing only what `hint` printed can win or lose a match.** Rule 9 says that
   it always draws. But a hint from before a change of level no longer counts, and the game doesn't say so.
   - Run `--match 1 --seed 1 --lead`. Type `hint`, which names `A 5 2`, then `level hard`, then
     `A 5 2`, and follow every later hint. Echo wins the match, 33 to 32.
   - With the same options, on every turn type `level hard`, `hint`, `level easy` and the hinted move.
     You win, 45 to 26. On seeds 1 to 40, that won 25 matches, drew 14 and lost 1.

If rule 9 only has to hold while the level is left alone, the refusal can go, and the second is no fault.

### What was tried
- 300 games and matches (922 songs), with hints, random moves and about 2,000 requests for a level, in
  both seats and with seeds near both limits. A separate model agreed with every announced beat, hand,
  hint's points, sheet total, song result and match result. Echo's moves and the hints were best by its
  minimax, at the level in force. A song's first five notes at hard were left out of that comparison.
- In those games, no `level` line changed the board, the standings or the prompt, and every match played
  wholly by fresh hints was drawn.
- 120 matches with `--lead`, whose level was set at the first prompt, printed the same as matches begun
  at that level, apart from the title.
- The 6 cases in ticket.jsonl and the 12 in turns.jsonl, byte for byte.
- Upper case, tabs, CR LF, NUL, invalid UTF-8, extra words, no last newline, wrong options, input that
  can't be read, a full disk for output, and the game piped into itself.
- A 100 MB `level` line took 2 s and 1.2 GB. A change of level late in an 18-song hard match took 1.3 s,
  and the slowest move or hint in those 120 matches took 0.11 s.

### What's called proved
README.md didn't say that the pause after every song but the last is only tested. In a scratch copy whose
`Match.is_between_songs` was true only after the first song, so that a longer match could never go past
its second, every claim was still proved. The tests do catch that slip.

## 2027-01-08: a second look at the same code (f06508c)
No bug found. This review looked where the one above didn't.

### For the owner to decide
Both points above are still open, and their inputs with `level hard` first and with `A 5 2` gave the same
answers. The first has one more case, which NOTES.md names: **a player who never asks for a hint can be
refused for a move of their own.** Run `--match 1 --seed 11`, and type `G 5 5` and `level hard`. The answer
is `Echo stays at normal, to keep the match fair. Try again after a move that isn't the hint.`, since that
move happens to be the hint. After `G 5 4`, the same change works.

### What was tried
- **What's drawn.** In 600 games and matches, at every level and in both seats, a separate model agreed
  with each cell of the loops and the coming beats on 11,891 boards, and with their points to come. It also
  agreed with 22,058 `try` tables, the staff, chords, parts and points of 975 sheets, 4,430 standings in
  mid-song, and 108 quits in mid-match. No line of a board, a turn or a sheet was over 80 columns.
- **A song's first five notes at hard,** which the last review left out. All 1,688 of Echo's moves and the
  hints there were best by plain minimax, and none as good scored more itself.
- **Whether harder is stronger.** Over 200 songs for each pair of levels, Echo at hard beat normal play by
  9 points a song, and at normal beat easy play by 10. Leading cost 5 to 10 points, so it's harder, as
  README.md says.
- **The deal.** On 10,000 seeds, each note came to each singer about equally often, and neighboring seeds
  were no more alike than distant ones. 200 runs with no `--seed` were repeated exactly by the title's seed.
- **A real terminal.** Ctrl-D at both prompts and in mid-line, Ctrl-C, erasing, an arrow key, a pasted song,
  stopping and resuming, a resize signal, a hang-up, a minute's idling, non-blocking mode and `| tee`.
- **Odd input and output.** A byte at a time, a slow reader, closed input or output, a file that's partly
  read, output appended to the input file, a byte order mark, Unicode spaces and digits, and 30 spellings of
  the options.
- The 14 cases in examples.jsonl, which differ only by the line for `level` that the ticket added.

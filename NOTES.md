# Notes

## Rules that must always hold
1. Once I record a note, it sounds every time its loop comes round to it, and on no other beat. It can first sound in the bar that follows its own turn, and never counts for earlier beats.
2. Nobody can erase or replace a recorded note.
3. A beat scores for at most one singer: the owner of the newest of three sounding notes that form a listed chord.
4. Points that I've won are never taken away.
5. We take turns, and each plays only cards from their own hand. A refused move costs nothing.
6. The computer values a note over the whole combined cycle, and not just the next few beats.
7. The sheet gives each singer two totals, even when they're 0, which add up to their points in the verdict. The one directly under the legend is what was announced during play, on beats 1 to 60, including the bar after the last turn. The one between the music and the verdict is the sum of their row under the music, which is the finale, beats 61 to 120.
8. A match is fair. Each singer gets each hand once, in the same seat, so following every hint always draws the match. That holds whatever else I type, if each of my moves is one that `hint` named at any time during that turn, or would have named just then.
9. A singer's total in a match is the sum of their songs, and never falls. A finished song's row is its verdict, and never changes.
10. A line typed between songs never records a note of mine or skips a song.
11. The level is what `level` says it is, and asking costs nothing.
    - Echo's moves and my hints always go by the level that `level` would show as in force at that moment, just as in a game begun at that level. In a match, that's one level for both songs of a deal.
    - When I'm told that Echo plays at a level from a certain song, it does, unless I ask for another.
    - A `level` line never changes a note, a hand, the turn or anyone's points, and never starts a song.

## Other rules
- Hands are dealt from a deck with three cards of each of the seven notes. Nobody draws again.
- Among equally good moves, Echo prefers the one that scores most itself, and then goes by the seed.
- Wherever both singers' points are given, You come first.
- The title gives the seed, the level at the start and, in a match, the number of songs. The rules follow it once, and `help` repeats them. They list the commands, with `level` under `hint`, and `score` only in a match, outside which it isn't a command.
- A typed line has no limit on its length.
- Commands ignore case and extra spaces, and a line of only spaces or tabs is an empty one. During a song, that shows the board. `?` is `help` and `q` is `quit`.
- `quit`, or the end of the input, leaves the song or the match with no winner and no more sheet music, and exits with 0. Input that can't be read exits with 1, and a wrong option with 2.
- Output that can't be written is reported when the game ends, which then exits with 101. A closed pipe ends it quietly with 141.

## Other rules of a match
- The first deal has the game's seed, and each later one the next number. A number of deals outside 1 to 9, or a last seed too large for `--seed`, is a wrong option, whose error names `--match`.
- A deal's first song is the single game for its seed and `--lead`. Every song starts with empty loops and no points, and the deal's seed settles ties in both.
- Each song has a heading with its number and seed, which says if the hands are swapped.
- The standings have a row for each song begun, and the totals. A song in progress is marked "so far", and counts the points won, and not those to come.
- Between songs, `score`, `level`, `help` and `quit` work. Any other line that isn't empty, even a move, `hint` or `board`, only gets a reminder.
- Leaving a match prints the standings, and then its own farewell in place of the song's.

# Notes

## Open questions about the spec
None.

## Rules that must always hold
1. Once I record a note, it sounds every time its loop comes round to it, and on no other beat.
2. Nobody can erase or replace a recorded note.
3. A beat scores for at most one singer: the owner of the newest of three sounding notes that form a listed chord.
4. Points that I've won are never taken away.
5. We take turns, and each plays only cards from their own hand. A refused move costs nothing.
6. The computer values a note over the whole combined cycle, and not just the next few beats.
7. On the printed score, each singer's points brought forward are those announced during play, and their points for the finale are the sum of their row under the music.
8. Those two numbers add up to the singer's points in the verdict.
9. A match is fair. Each singer gets each hand once, in the same seat, so following every hint always draws the match. That holds whatever else I type, if each of my moves is one that `hint` named at any time during that turn, or would have named just then.
10. A singer's total in a match is the sum of their songs, and never falls. A finished song's row is its verdict, and never changes.
11. A line typed between songs never records a note of mine or skips a song.
12. A `level` line costs nothing. It never changes a note, a hand, the turn or anyone's points, and never starts a song.
13. Echo's moves and my hints always go by the level that `level` would show as in force at that moment. In a match, that's one level for both songs of a deal.
14. When I'm told that Echo plays at a level from a certain song, it does, unless I ask for another.

## Other rules
- The rivals are one person and the computer.
- Beats score during play, five after each turn, and then in a finale of 60.
- Hands are dealt from a deck with three cards of each of the seven notes. Nobody draws again.
- A note can first sound in the bar that follows its own turn, and never counts for earlier beats.
- Equal points are a draw.
- Among equally good moves, Echo prefers the one that scores most itself, and then goes by the seed.
- A hint looks as far ahead as Echo does at the level in force. Hints and tries are free and unlimited.
- `level easy`, `level normal` or `level hard` sets the level until it's changed again, and answers `Echo now plays at hard.`, even if that was the level already. `level` alone answers `Echo plays at normal.` Anything else after `level` changes nothing, and is told what to type. The rules and `help` list it under `hint`. In a match, a change may have to wait, as below.
- `--level` gives the level at the start, which is the one in the title. After a change, the seed settles ties as in a game begun at the new level.
- The printed score is both music and points. The music shows just the finale, beats 61 to 120.
- Directly under its legend, the score gives the points brought forward from beats 1 to 60, which include the bar after the last turn. Between the music and the verdict, with a blank line on each side, it gives those won in the finale. Both lines name You first, and appear even when a number is 0.
- A typed line has no limit on its length.
- Commands ignore case and extra spaces. During a song, an empty line shows the board. `?` is `help` and `q` is `quit`.
- `quit`, or the end of the input, leaves the song or the match with no winner and no more sheet music, and exits with 0. Input that can't be read exits with 1, and a wrong option with 2.
- Output that can't be written is reported when the game ends, which then exits with 101. A closed pipe ends it quietly with 141.

## Other rules of a match
- `--match N` plays 1 to 9 deals. The first has the game's seed, and each later one the next number. Any other N, or a last seed too large for `--seed`, is a wrong option, whose error names `--match`.
- A deal's first song is the single game for its seed and `--lead`, at the level in force. Its second swaps the hands and the seats. Every song starts with empty loops and no points, and the deal's seed settles ties in both.
- The title gives the number of songs. The rules are printed once, and they and `help` list `score`. Outside a match, `score` isn't a command.
- Each song has a heading with its number and seed, which says if the hands are swapped.
- The standings follow each verdict, and `score` shows them at any prompt, for free. They have a row for each song begun, and the totals. A song in progress is marked "so far", and counts the points won, and not those to come.
- Total points decide the match, however many songs each singer won. Equal totals are a draw.
- After every song but the last, the game waits. An empty line, or one of only spaces or tabs, starts the next song. `score`, `level`, `help` and `quit` work, and any other line, even a move or `board`, only gets a reminder.
- Leaving a match prints the standings, and then its own farewell in place of the song's.
- Only a deal's first note or hint fixes its level. `try`, `board`, a refused move and a `hint` in a pause don't, and it makes no difference whether my moves were the hints.
- While the level is fixed, a request for another waits, and answers `Echo stays at normal for this deal, and plays at hard from song 3.` `level` alone then repeats that, and a wrong `level` line leaves the change waiting. A request for the level in force cancels it, and answers `Echo now plays at normal.`
- A waiting change takes effect, with nothing printed, as soon as the deal's second song is over, so `level` shows it in the pause. It lasts through the later deals.
- Once the last deal's level is fixed, a request for another changes nothing, and nothing waits. It answers `Echo stays at normal, since this is the last deal. Next time, use --level hard.`

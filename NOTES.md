# Notes

## Rules that must always hold
1. Once I record a note, it sounds every time its loop comes round to it, and on no other beat.
2. Nobody can erase or replace a recorded note.
3. A beat scores for at most one singer: the owner of the newest of three sounding notes that form a listed chord.
4. Points that I've won are never taken away.
5. We take turns, and each plays only cards from their own hand. A refused move costs nothing.
6. The computer values a note over the whole combined cycle, and not just the next few beats.
7. On the printed score, each singer's points brought forward are those announced during play, and their points for the finale are the sum of their row under the music.
8. Those two numbers add up to the singer's points in the verdict.

## Other rules
- The rivals are one person and the computer.
- Beats score during play, five after each turn, and then in a finale of 60.
- Hands are dealt from a deck with three cards of each of the seven notes. Nobody draws again.
- A note can first sound in the bar that follows its own turn, and never counts for earlier beats.
- Equal points are a draw.
- Among equally good moves, Echo prefers the one that scores most itself, and then goes by the seed.
- A hint looks as far ahead as Echo does at the chosen level. Hints and tries are free and unlimited.
- The printed score is both music and points. The music shows just the finale, beats 61 to 120.
- Directly under its legend, the score gives the points brought forward from beats 1 to 60, which include the bar after the last turn. Between the music and the verdict, with a blank line on each side, it gives those won in the finale. Both lines name You first, and appear even when a number is 0.
- A typed line has no limit on its length.
- Commands ignore case and extra spaces. An empty line shows the board, `?` is `help` and `q` is `quit`.
- `quit`, or the end of the input, leaves the song with no winner and no sheet music, and exits with 0. Input that can't be read exits with 1, and a wrong option with 2.
- Output that can't be written is reported when the game ends, which then exits with 101. A closed pipe ends it quietly with 141.

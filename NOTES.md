# Notes

## Open questions about the spec
- **When do beats score?** The spec doesn't say. In one 60-beat cycle every three steps from different loops meet exactly once, so if only the finished choir scored, it wouldn't matter which step a note took. So the pedal runs during play, five beats after each turn, and the finished choir then sings one whole cycle. All 120 beats score.
- **Who are the two rivals?** Taken to be one person and the computer.
- **Is the "printed score" music or points?** Taken to be both: sheet music on standard output, with each beat's points under it.
- **Should the printed score add up to the result?** It shows only the finale, so its points leave out those won during play, and it doesn't say so. It could start with the points brought forward, or show all 120 beats.
- **May a very long line be refused?** The spec sets no limit, so there's none. A line takes up to about 12 times its size in memory, and an endless one uses it all. A limit of a few kilobytes would prevent that.
- **Should the game stop as soon as its output is lost?** On a full disk it goes on taking moves, and reports the loss at the end. It could stop at the first prompt that can't be written.

## Rules that must always hold
1. Once I record a note, it sounds every time its loop comes round to it, and on no other beat.
2. Nobody can erase or replace a recorded note.
3. A beat scores for at most one singer: the owner of the newest of three sounding notes that form a listed chord.
4. Points that I've won are never taken away.
5. We take turns, and each plays only cards from their own hand. A refused move costs nothing.
6. The computer values a note over the whole combined cycle, and not just the next few beats.

## Other rules
- Hands are dealt from a deck with three cards of each of the seven notes. Nobody draws again.
- A note can first sound in the bar that follows its own turn, and never counts for earlier beats.
- Equal points are a draw.
- Among equally good moves, Echo prefers the one that scores most itself, and then goes by the seed.
- A hint looks as far ahead as Echo does at the chosen level. Hints and tries are free and unlimited.
- Commands ignore case and extra spaces. An empty line shows the board, `?` is `help` and `q` is `quit`.
- `quit`, or the end of the input, leaves the song with no winner and no sheet music, and exits with 0. Input that can't be read exits with 1, and a wrong option with 2.
- Output that can't be written is reported when the game ends, which then exits with 101. A closed pipe ends it quietly with 141.

# Duel on a Loop Pedal

This is a musical placement game for the terminal. You and the computer, Echo, take turns recording
note cards into loops of three, four and five beats. Every note returns forever, and helps whoever
later completes a chord around it. You try to win more points from chords than Echo does, and at the
end you get the finished choir as sheet music.

These commands build the game and start a song:

    stet build
    tmp/main

| Option | What it does |
|-|-|
| `--level hard` | Echo looks 1 turn ahead at `easy`, 2 at `normal`, which is the default, and 4 at `hard`. |
| `--seed 7` | The same seed repeats a deal, and with the same options and moves, a whole game. |
| `--lead` | You go first in place of Echo. That's harder, since it gives Echo the last note. |
| `--match 3` | You play a match of that many deals, and not a single song. |

## Playing a song
Each singer has seven cards, face up, and plays six. Type `E 4 2` to record your E in the four-beat
loop, on step 2. The pedal plays five beats after each turn. When all twelve steps are filled, the
choir sings a finale of one whole 60-beat cycle, which is printed as sheet music. The singer with more
points wins, and equal points are a draw.

Whenever the three notes on a beat make one of these chords, the owner of the newest note scores.

| Points | Chords, with their notes in any order |
|-|-|
| 3 | C major (C E G), F major (F A C), G major (G B D) |
| 2 | D minor (D F A), E minor (E G B), A minor (A C E) |
| 1 | B diminished (B D F) |

Any three steps from different loops meet once in 60 beats. So each chord scores in the finale, and
one that you time to sound before then scores twice. Beware of leaving two notes of a chord when Echo
holds the third.

`try E` shows what your E would win on each free step, and `hint` says what Echo would do in your
place. Both are free, and you can ask as often as you like. `board` shows the loops again, `help`
shows the rules, and `quit` leaves the game with no winner.

### An example
Run `tmp/main --seed 7`. The game prints its rules, Echo's first note and the board, and then goes on
as below. The lines that you type are marked here with `>`.

```text
Your move (note, loop, step)?
> C 3 1
You recorded [C] on step 1 of the 3-loop.
  Beats 6 to 10 pass with no chord.

Echo recorded (G) on step 5 of the 5-loop.
  Beats 11 to 15 pass with no chord.

=== Turn 4 of 12 ===
step     1   2   3   4   5          Chords, in any order
3-loop  [C]  .   .                  3 points  C=CEG   F=FAC   G=GBD
4-loop   .   .   .  (E)             2 points Dm=DFA  Em=EGB  Am=ACE
5-loop   .   .   .   .  (G)         1 point  B°=BDF

Coming up (a number is a free step):
beat    16  17  18  19  20  21  22  23  24  25  26  27  28  29  30
3-loop  [C]  2   3  [C]  2   3  [C]  2   3  [C]  2   3  [C]  2   3
4-loop  (E)  1   2   3  (E)  1   2   3  (E)  1   2   3  (E)  1   2
5-loop   1   2   3   4  (G)  1   2   3   4  (G)  1   2   3   4  (G)
chord    .   .   .   .   .   .   .   .   .   .   .   .   .   .   .

You     [D D E F F B]     0 points, 0 more to come
Echo    (C E F B B)       0 points, 6 more to come

Your move (note, loop, step)?
> try E
By the end of the song, your E would win:
step     1   2   3   4   5
3-loop  [C]  0   0
4-loop   6   3   6  (E)
5-loop   0   0   0   0  (G)

Your move (note, loop, step)?
> hint
Echo would play E 4 3, for 6 points.

Your move (note, loop, step)?
> quit
You leave the song unfinished.
```

Your cards are in square brackets, and Echo's are in round ones. Echo's G made C major out of your C and
its own E, so Echo has 6 points to come. An E of yours in the four-beat loop would make that chord
too. It wins 6 points on a step where the three notes meet both before the finale and in it, and 3
where they only meet in the finale.

## Playing a match
In one song, the deal and the seat count for a lot. `--match N` plays 1 to 9 deals, and sings each
twice. The second time, you get the cards and the seat that Echo had, and Echo gets yours. Total
points decide the match, however many songs each singer won, and equal totals are a draw. Following
every hint only draws it, so to win you have to outplay Echo.

The standings follow each song, and `score` shows them at any time, for free. Between songs the game
waits for Enter, so that you can read the sheet.

## Changing the level
Type `level easy`, `level normal` or `level hard` to change the level from then on, for Echo and for
your hints. The game answers `Echo now plays at hard.`, even if that was the level already. `level`
alone answers `Echo plays at hard.` Anything else after `level` changes nothing, and you're told what
to type.

A match is only fair if both of a deal's songs are sung against the same Echo. So a deal's level is
fixed from its first note, whoever records it, or your first hint in it, until its second song is
over. Nothing else fixes it.
- Between deals, a change works at once. It also does when you lead a deal's first song, and have
  neither moved nor had a hint.
- While the level is fixed, a change waits, and takes effect silently as soon as the deal is over. The
  game answers `Echo stays at normal for this deal, and plays at hard from song 3.`, and `level` alone
  repeats that. A later request replaces the change, and asking for the level in force cancels it.
- Once the last deal's level is fixed, it can't be changed, and nothing waits. The game answers
  `Echo stays at normal, since this is the last deal. Next time, use --level hard.` In `--match 1`
  without `--lead`, that's so from the very start, so choose the level with `--level`.

## What's proved
The compiler proves these rules for every game. They're about the game's state, and take each line as
the game has read it. `stet prove --list-claims` gives them in full.

- **Notes stay.** Once it's recorded, a note sounds on exactly the beats that its step and loop dictate,
  and is never erased or replaced.
- **A beat scores for at most one singer.** It scores exactly when its three notes form a listed chord,
  and the points go to the owner of the newest. Points are never taken away, and those won before the
  finale and in it add up to the result.
- **Turns are kept.** A move is accepted exactly when the song isn't over, the card is in your hand and
  the step is free. Echo answers with one move, unless the song is over. No other line costs a turn.
- **Echo plays its best.** It values a move by all that it wins in the rest of the song, which always
  includes a whole cycle. Its move, like a hint's, is the best by minimax for the level in force.
- **A deal has one level.** In a match, it's fixed from the deal's first note or hint until its second
  song is over. A change that has to wait is in force after that. A request is turned away only once
  the last deal's level is fixed.
- **A match is fair.** Each singer gets each hand once, in the same seat. If you play to the end, and
  each of your moves is that turn's hint, the match is a draw, whatever else you type.
- **A match keeps its songs.** A finished song never changes, and the higher total leads. A line typed
  between songs never records a note of yours or skips a song. A line only ends the game if it's `quit`,
  or leads to the very last note.
- **No option or line crashes the game,** as long as memory and stack don't run out, and Stet's
  libraries do what they claim. Working out the answer to a line always comes to an end.

## What's only tested
- Tests check how your lines are read, that they and the options reach the game, and the exit codes.
- They check what's printed, including the board, the hints, the sheet music and the standings, and
  that the printed points add up.
- They check the list of chords and their points, how far each level looks ahead, and that the seed
  shuffles the deck and settles Echo's ties.
- They check that a match pauses after every song but the last.
- They check that Echo is quick enough to get through a whole song in 30 seconds.

## Working on the code
NOTES.md has the rules that a change has to keep. Check one with `stet prove --thorough`, and then
`stet test --thorough --scripts`.

The code is in src/. Start at duel.stet for the game's rules, rival.stet for Echo, session.stet for a
song and matchplay.stet for a match. fairness.stet begins with a guide to the proof that hints draw.

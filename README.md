# Duel on a Loop Pedal

A musical placement game for the terminal. You and the computer, Echo, record note cards into loops
of three, four and five beats. Every note returns forever, and helps whoever later completes a chord
around it. At the end you get the finished choir as sheet music, with the points that make up the
result.

    stet build
    tmp/main
    tmp/main --level hard --seed 7 --lead
    tmp/main --match 3

`--level` is `easy`, `normal` or `hard`, at which Echo looks 1, 2 or 4 turns ahead. `--seed` repeats
a deal, and with the same options and moves, a whole game. Echo goes first unless you `--lead`, which
is harder, since the last note is the newest.

## How to play
Each singer has seven cards, face up, and plays six. Type `E 4 2` to record your E in the four-beat
loop, on step 2. The pedal plays five beats after each turn. When all twelve steps are filled, the
choir sings a finale of one whole 60-beat cycle, and the singer with more points wins. Equal points are
a draw. The sheet music shows the finale, with the points brought forward from play above it, and those won in it below.

Whenever the three notes on a beat make one of these chords, the owner of the newest note scores.

| Points | Chords, with their notes in any order |
|-|-|
| 3 | C major (C E G), F major (F A C), G major (G B D) |
| 2 | D minor (D F A), E minor (E G B), A minor (A C E) |
| 1 | B diminished (B D F) |

Any three steps from different loops meet once in 60 beats. So each chord scores in the finale, and
one that you time to sound before then scores twice. Beware of leaving two notes of a chord when Echo
holds the third.

`try E` shows what your E would win on each free step, and `hint` says what Echo would do in your
place. Both are free, and you can ask as often as you like. `board` shows the loops again, `help`
shows the rules, and `quit` leaves the game with no winner.

## Playing a match
In one song, the deal and the seat count for a lot. `--match N` plays 1 to 9 deals, and sings each
twice. The second time, you get the cards and the seat that Echo had, and Echo gets yours. Total
points decide the match, however many songs each singer won, and equal totals are a draw. Following
every hint only draws it, so to win you have to outplay Echo.

The standings follow each song, and `score` shows them at any time, for free. Between songs the game
waits for Enter, so that you can read the sheet.

## Changing the level
Type `level easy`, `level normal` or `level hard` to change the level from then on, for Echo and for
your hints. The game answers `Echo now plays at hard.`, even if that was the level already. `level`
alone answers `Echo plays at hard.` Anything else after `level` changes nothing, and you're told what
to type.

A match is only fair if both of a deal's songs are sung against the same Echo. So a deal's level is
fixed from its first note, whoever records it, or your first hint in it, until its second song is
over. Nothing else fixes it.
- Between deals, a change works at once. It also does when you lead a deal's first song, and have
  neither moved nor had a hint.
- While the level is fixed, a change waits, and takes effect silently as soon as the deal is over. The
  game answers `Echo stays at normal for this deal, and plays at hard from song 3.`, and `level` alone
  repeats that. A later request replaces the change, and asking for the level in force cancels it.
- Once the last deal's level is fixed, it can't be changed, and nothing waits. The game answers
  `Echo stays at normal, since this is the last deal. Next time, use --level hard.` In `--match 1`
  without `--lead`, that's so from the very start, so choose the level with `--level`.

## What's proved
The rules below are proved of the game's state. Reading what you type, and turning that state into
text, are only tested, unless a rule says otherwise.

The notes and the points:
- From when it's recorded, a note sounds on exactly the beats that its step and loop dictate.
- No note is ever erased or replaced, whatever you type.
- A beat has a winner exactly when its three notes form a listed chord. That's the owner of the newest
  one, who gets the chord's points. No beat scores for both singers.
- A move never changes the outcome of a beat that has been played, or of a chord that's still to come.
- A singer's points are those of the beats played so far, five for each turn, and at the end those of
  all 120. Any chord that the pedal would ever sound is heard in the finale.
- A singer's points never fall, and nor does their sum with the points to come, whatever you type.
  The points to come are never negative, and none are left at the end.
- A singer's points brought forward are those of beats 1 to 60, each bar counting what it won when it
  was played. Their points for the finale are those of beats 61 to 120. The two add up to their result.
- A move adds nothing to what the opponent will have at the end.

The turns:
- Each singer is dealt seven cards, and no more than three of any note are dealt in all.
- A move is accepted exactly when the song isn't over, the card is in the mover's hand and the step
  is free. It records that note, spends only that card and passes the turn. A refused move changes
  nothing.
- The song is over exactly when all twelve steps are filled. Until then the mover has a legal move.
- During a song, your lines are only taken on your own turn. One that's read as a legal move plays that move, and
  Echo answers with exactly one move of its own, unless the song is over. Any other line leaves the
  notes, the hands and the turn as they were.
- A line ends a single game exactly when it's read as `quit` or leads to the last note.

Echo:
- The value that Echo gives a legal move is exactly what it adds to the mover's points over the whole
  song, of which at least one full cycle is always left. No chord that it completes is too far off
  to count.
- Echo's move is always legal, and is the best by plain minimax over those values, looking as far
  ahead as the level in force says. Among equally good moves, none scores more itself.
- The search picks the same move for either singer, given the same notes, cards, level and seed.

The level:
- A `level` line, even a wrong one, changes no note, hand, turn or points, and starts no song.
- Only `level easy`, `level normal` or `level hard` leads to a change of level, so it lasts from song to
  song. In a single game, the change is made at once.
- In a match, a deal's level is fixed from its first note or hint until its second song is over, and by
  nothing else. Every move of Echo's and every hint in those two songs goes by that level.
- At any other time, the level in force is the one that you last asked for, or else the one that the
  match began with. So a change that waits is in force as soon as the deal is over, and the next deal
  starts at it, unless you ask for another. A request is dropped only once the last deal's level is fixed.
- With no change waiting, the text that answers `level` alone names the level in force. With one, that
  answer and the request's are made from the level in force, the waiting one and the next deal's first
  song. Their wording is only tested.
- Echo's moves and your hints are chosen by the same search, at the level in force and with the song's
  seed.

A match:
- It has two songs for each deal. The first is the single game's deal for its seed, and the seeds count
  up by one. Of matches of 1 to 9 deals, just those whose last seed would be too large are refused.
- In a deal's two songs, each singer gets each hand once, in the same seat. Every song starts with empty
  loops, and is played at the level in force and with its deal's seed.
- If each of your moves is one that `hint` named during that turn, or would have named just then, the
  match is a draw, whatever else you type.
- A finished song never changes, and a singer's total never falls, whatever you type.
- A singer leads exactly when the sum of their points over the songs is higher than the other's.
- In the pause between songs, a blank line begins the very next song, with just Echo's first note if
  Echo leads. Any other line leaves every song as it was. So no line there records a note of yours or
  skips a song. That this pause follows every song but the last is only tested.
- A line ends the match exactly when it's read as `quit` or leads to the last song's last note.

The whole program, with its reading and its text included:
- No option or line makes it crash, as long as memory and stack don't run out, and Stet's libraries do
  what they claim. A line is held in memory whole, so an endless one does use it up.
- Working out the answer to a line always comes to an end, Echo's search included.

## What's only tested
- The list of chords and their points, and that the seed shuffles the whole deck.
- That the program plays one game or match from start to finish, and hands it each line that you type.
- How long Echo thinks. The test allows a whole game 30 seconds, though no move takes much over 0.1.
- That `--level`, `--seed`, `--lead` and `--match` reach the game, that `--match` takes just 1 to 9, and
  that the levels look 1, 2 and 4 turns ahead.
- That the seed settles Echo's remaining ties.
- That a hint spells out its move as you'd type it, and that a hint and `try` show what the move really
  wins.
- The answers to a change of level that works at once, to one that comes too late and to a wrong one.
- Reading commands, quitting and the exit codes.
- All that's printed, including the board, the verdict and the sheet music. That covers the sheet's two
  lines of totals, and that they match the announcements, the rows under the music and the verdict.
- All that a match prints, too. That covers its headings, prompts and last line, that a finished song's
  row is its verdict, and that the printed totals are the sums of the rows.

// The rules, as they're printed at the start and by `help`.

pub const song_rules: Text = rules(more_commands: "")
pub const match_rules: Text = rules(more_commands: "  score       show the match so far\n")

fn rules(more_commands: Str) -> Text {
  """
    You and Echo take turns recording note cards into loops of 3, 4 and 5 beats.
    A note returns each time its loop comes round, forever, so the loops slide
    against one another. Whenever the three notes on a beat make a listed chord,
    whoever recorded the newest of them scores, no matter who owns the other two.

    The pedal plays 5 beats after each turn. When all 12 steps are filled, the
    choir sings a finale of 60 beats, in which every alignment is heard once.
    So a chord that you time to sound before the finale scores twice.

      E 4 2       record your E in the 4-loop, on step 2
      try E       see what your E would win on each free step
      hint        ask what Echo would do in your place
      level hard  change the level to easy, normal or hard
      board       show the loops again: [E] is yours, and (E) is Echo's
    {more_commands}  help, quit
    """
}

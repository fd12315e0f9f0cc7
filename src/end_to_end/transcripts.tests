// Helpers for the tests in this folder, which go only by what the whole program prints.
import server/scenarios { run_command }

// Runs the program to a clean exit, and returns what it printed. The typed lines are separated by
// ", ", so "A 4 3, , hint" is a move, an empty line and `hint`.
pub fn transcript(options: Str, typed: Str) -> Text {
  game = run_command(options, typed.replace(", ", "\n") + "\n")
  expect game.exit_code == 0
  game.stdout
}

// The title, the verdicts, the prompts between songs and any other line that `is_wanted`.
pub fn outline(printed: Str, is_wanted: fn(Str) -> Bool) -> Text {
  printed.lines()
    .filter(line => {
      is_verdict = line.starts_with("You ") and line.contains(", Echo ")
      line.starts_with("DUEL") or is_verdict or line.starts_with("Next") or is_wanted(line)
    })
    .join("\n")
}

// What follows each prompt, which is the reply to one line, or to the end of the input.
pub fn replies(printed: Str) -> List<Text> {
  prompt = "\n\nYour move (note, loop, step)?\n"
  uniform = printed.trim_suffix("\n").replace("\n\nNext song (Enter, or quit)?\n", prompt)
  uniform.split_text(prompt)[1..].map(reply => copy reply)
}

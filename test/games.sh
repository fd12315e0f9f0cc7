#!/usr/bin/env bash
set -e
set -o pipefail

# Answers each prompt as it arrives, by asking for a hint and then playing it. If it's given levels,
# it asks for the next of them after each move.
follow_hints() {
  local answer=hint line levels=("$@") moves=0
  while IFS= read -r line; do
    printf '%s\n' "$line" >&3
    if [[ $line =~ ^Echo\ would\ play\ ([^,]*), ]]; then
      answer=${BASH_REMATCH[1]}
    elif [[ $line == "You recorded"* && $# != 0 ]]; then
      answer="level ${levels[moves++ % $#]}"
    elif [[ $line == "Your move"* || ($line == "Next song"* && $answer != hint) ]]; then
      echo "$answer"
      answer=hint
    elif [[ $line == "Next song"* ]]; then
      echo
    fi
  done
}

# Adds up the points that were announced for a singer, beat by beat.
announced() {
  awk -v singer="$1" '$1 == "Beat" && $(NF - 1) == singer { sum += $NF } END { print sum + 0 }' game
}

mkfifo answers
for level in easy normal hard; do
  for lead in "" --lead; do
    echo "a whole game: $level $lead"
    timeout 30 "$PROGRAM" --seed 7 --level $level $lead <answers | follow_hints >answers 3>game
    test "$(grep -c '^You recorded' game)" = 6
    test "$(grep -c '^Echo recorded' game)" = 6
    test -z "$(awk '$1 == "Beat" { print $2 }' game | sort | uniq -d)"
    grep -q '^=== The finished choir' game
    [[ $(tail -n 1 game) == "You $(announced You), Echo $(announced Echo). "* ]]
  done
done

for options in "--level easy --lead" "--level hard"; do
  echo "following every hint draws the longest match: $options"
  timeout 120 "$PROGRAM" --match 9 --seed 9223372036854775799 $options <answers |
    follow_hints >answers 3>game
  test "$(grep -c '^You recorded' game)" = 108
  test "$(grep -c '^=== The finished choir' game)" = 18
  grep -q '^=== Song 18 of 18: seed 9223372036854775807, hands swapped ===$' game
  test "$(tail -n 3 game)" = "Total: You $(announced You), Echo $(announced Echo).

The match is a draw."
done

echo "and it does so whatever levels are asked for on the way"
timeout 120 "$PROGRAM" --match 9 --seed 11 <answers |
  follow_hints hard easy normal hard easy >answers 3>game
test "$(grep -c '^You recorded' game)" = 108
test "$(grep -c -e '^Echo now plays at' -e '^Echo stays at' game)" = 107
for level in easy normal hard; do grep -q "^Echo now plays at $level" game; done
grep -q '^Echo stays at .* from song 17' game
grep -q '^Echo stays at .* the last deal' game
test "$(tail -n 1 game)" = "The match is a draw."

echo "a 10 MB line and 100,000 mistakes don't cost the turn"
awk 'BEGIN {
  for (i = 0; i < 5000000; i++) printf "x "
  for (i = 0; i <= 100000; i++) print "la"
  print "E 4 1"
}' >noise
timeout 30 "$PROGRAM" --seed 7 <noise >game
test "$(grep -c 'or type help' game)" = 100001
grep -q '^You recorded \[E\] on step 1 of the 4-loop' game

echo "between songs, they record nothing and start nothing"
printf '%s\n' "G 5 5" "F 3 2" "E 4 2" "F 3 1" "D 4 4" "A 4 3" | cat - noise >paused
timeout 30 "$PROGRAM" --match 9 --seed 11 <paused >game
test "$(grep -c '^Press Enter for the next song' game)" = 100002
test "$(grep -c '^You recorded' game)" = 6
test "$(grep -c '^=== Song' game)" = 1

awk 'BEGIN {
  printf "A 3 1\nlevel "
  for (i = 0; i < 2000000; i++) printf "hard "
  for (i = 0; i < 50000; i++) printf "\nlevel easy\nlevel hard"
  print "\nlevel"
}' >levels
for options in "" "--match 9"; do
  echo "a 10 MB level line and 100,000 changes don't cost the turn: $options"
  timeout 30 "$PROGRAM" --seed 11 $options <levels >game
  test "$(grep -c '^Type level and' game)" = 1
  if [[ -z $options ]]; then
    test "$(grep -c '^Echo now plays at' game)" = 100000
    grep -q '^Echo plays at hard' game
  else
    test "$(grep -c '^Echo stays at normal .* easy from song 3' game)" = 50000
    test "$(grep -c '^Echo stays at normal .* hard from song 3' game)" = 50001
  fi
  test "$(grep -c ' recorded .* on step' game)" = 3
done

for options in "" "--match 1"; do
  echo "input that can't be read exits with 1: $options"
  status=0
  timeout 30 "$PROGRAM" --seed 7 $options <. >game 2>complaint || status=$?
  test $status = 1
  grep -q '^loop-duel: ' complaint
done

if [[ -w /dev/full ]]; then
  echo "output that's lost is reported, and exits with 101"
  status=0
  timeout 30 "$PROGRAM" --seed 7 </dev/null >/dev/full 2>complaint || status=$?
  test $status = 101
  grep -q 'standard output' complaint
fi

echo "a closed pipe ends the game quietly with 141"
status=0
timeout 30 "$PROGRAM" --seed 7 <noise 2>complaint | head -n 1 >game || status=$?
test $status = 141
test ! -s complaint

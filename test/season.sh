#!/bin/sh
# Plays the built game, $PROGRAM, through pipes. It runs in an empty folder.
set -eu

# Wins a season by typing each hint back, which only works if replies come without delay.
mkfifo commands replies
timeout 60 "$PROGRAM" --seed 7 < commands > replies &
game=$!
exec 3> commands
echo hint >&3
while IFS= read -r line; do
  printf '%s\n' "$line" >> transcript
  case $line in
    *"suggests: "*) printf '%s\nhint\n' "${line#*suggests: }" >&3 ;;
  esac
done < replies
exec 3>&-
wait "$game"
grep -q '^THE FAIRGROUND IS OPEN!$' transcript

# The largest seed, a line of 20 MB and a long run of commands.
{
  head -c 20000000 /dev/zero | tr '\0' x
  echo
  yes 'trace lake' | head -n 5000
  echo quit
} > input
"$PROGRAM" --seed 18446744073709551615 < input > output
[ "$(grep -c "^That's not a command" output)" = 1 ]
[ "$(grep -c '^If the crew spends 2 days cutting lake:$' output)" = 5000 ]
grep -q '^You lock the gates' output

# A plan of two million steps on one line, and then a full week's plan shown again and again.
{
  printf 'plan '
  yes 'prop R17,' | head -n 2000000 | tr '\n' ' '
  echo 'prop S1'
  echo 'plan cut well, cut lake, cut railway'
  yes plan | head -n 5000
  echo go
} > input
"$PROGRAM" --seed 7 < input > output
[ "$(grep -c "^Can't plan prop R17:$" output)" = 1 ]
[ "$(grep -c '^You would have \$200 and 0 days of work left.$' output)" = 5001 ]
[ "$(grep -c '^The crew saws through' output)" = 3 ]

# Each way to ask for the takings, with two million words after it, and then again and again.
{
  printf 'inspect S\nplan prop S2, cut C6\n'
  for command in takings 'plan takings'; do
    printf '%s ' "$command"
    yes Carousel | head -n 2000000 | tr '\n' ' '
    echo
    yes "$command" | head -n 5000
  done
} > input
"$PROGRAM" --seed 7 < input > output
[ "$(grep -c '^That command is just' output)" = 2 ]
[ "$(grep -c 'which brings you to \$205.$' output)" = 5000 ]
[ "$(grep -c 'which brings you to \$213.$' output)" = 5000 ]

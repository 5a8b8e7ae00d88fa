#!/bin/sh
# Tests the output and exit codes of the built program, $PROGRAM. It runs in an empty folder.
set -eu

# Runs a command, saves what it prints in the files out and err, and checks its exit code.
expect_exit() {
  expected_code=$1
  shift
  code=0
  "$@" > out 2> err || code=$?
  if [ "$code" != "$expected_code" ]; then
    echo "$*: expected exit code $expected_code, but got $code: $(cat err)"
    exit 1
  fi
}

expect_text() {
  grep -qF -- "$2" "$1" || { echo "expected '$2' in $1, but got: $(cat "$1")"; exit 1; }
}

aviary=$(dirname "$0")/../examples/aviary.txt

expect_exit 0 "$PROGRAM" "$aviary" --speed 4000
expect_text out 'In the opening pose: 40 of 40'
expect_text err 'to make room'

# A silent arm is given up on by the real clock.
cat "$aviary" - > troubled <<END
simulate heron stalling after 120
simulate owl silent after 300
END
expect_exit 1 "$PROGRAM" troubled --speed 4000
expect_text out 'Stalled: 1 of 40'
expect_text out 'stopped answering'

# The largest numbers.
echo 'arm a travel 4294967295 near 0..4294967295 pose 4294967295' > long
expect_exit 0 "$PROGRAM" long --stride 4294967295 --speed 9223372036854775807
expect_text out 'a  at 4294967295'

printf 'arm a travel 4294967295 near 0..4294967295 pose 0\novershoot a 4294967295\n' > long
expect_exit 0 "$PROGRAM" long --stride 4294967295 --speed 9223372036854775807
expect_text err 'a overshot to 4294967295'

# A row of a thousand, in which each arm has to step aside before the one before it can.
awk 'BEGIN {
  print "arm a0 travel 99 near 0..4 pose 50"
  for (i = 1; i < 1000; i++) {
    print "arm a" i " travel 99 near 0..4 pose 0"
    print "collide a" i - 1 " 5..9 with a" i " 0..20"
  }
}' > row
expect_exit 0 "$PROGRAM" row --speed 1000000 --quiet
expect_text out 'In the opening pose: 1000 of 1000'

# The same row, where each arm's overshoot also needs the next to step aside.
awk 'BEGIN { for (i = 0; i < 1000; i++) print "overshoot a" i " 7" }' | cat row - > worn
expect_exit 0 "$PROGRAM" worn --speed 1000000 --quiet
expect_text out 'In the opening pose: 1000 of 1000'

# Each of forty arms has sixty lines with a stalled one, and only one of them is in its way. That
# line has a different place for each arm, and names the stalled arm first or second.
awk 'BEGIN {
  print "arm wall travel 99 near 10 pose 0"
  print "simulate wall stalling after 0"
  for (i = 0; i < 40; i++) {
    print "arm a" i " travel 99 near 0 pose 30"
    for (line = 0; line < 60; line++) {
      zone = line == 59 - i ? 20 : 40 + line
      if (i % 2) print "collide a" i " " zone " with wall 10"
      else print "collide wall 10 with a" i " " zone
    }
  }
}' > walled
expect_exit 1 "$PROGRAM" walled --speed 4000 --quiet
expect_text out 'Need a helping hand: 40 of 41'

# With --hands, it reads no further than the go that poses the last arm.
quartet=$(dirname "$0")/../examples/quartet.txt
printf 'fix kite\ngo\nleft over\n' > typed
help_and_read_on() { cat typed | { "$PROGRAM" "$quartet" --hands --speed 40000 && cat; }; }
expect_exit 0 help_and_read_on
expect_text out 'In the opening pose: 4 of 4'
expect_text out 'left over'

# Input that can't be read ends a pause.
expect_exit 1 "$PROGRAM" "$quartet" --hands --speed 40000 --quiet < .
expect_text err 'standard input'

# A thousand arms might be touching in pairs, until each has been put.
awk 'BEGIN {
  for (i = 0; i < 1000; i++) {
    print "arm a" i " travel 4294967295 near 0..4294967295 pose 0"
    if (i % 2) print "collide a" i - 1 " 4294967295 with a" i " 4294967295"
    print "put a" i " 0..4294967294" > "typed"
  }
  print "go" > "typed"
}' > heap
expect_exit 0 "$PROGRAM" heap --hands --stride 4294967295 --speed 9223372036854775807 -q < typed
expect_text out 'Help a999: holds up 1'
expect_text out 'In the opening pose: 1000 of 1000'

# Forty arms have to stay close, and the middle one stalls at once. So none of them has a way, and
# the deep search uses all of its work. It's given several times as long as that should take.
awk 'BEGIN {
  for (i = 0; i < 40; i++) print "arm a" i " travel 999 near 900 pose 500"
  for (i = 1; i < 40; i++) for (low = 0; low < 970; low += 10) {
    print "collide a" i - 1 " " low ".." low + 9 " with a" i " " low + 30 "..999"
    print "collide a" i " " low ".." low + 9 " with a" i - 1 " " low + 30 "..999"
  }
  print "simulate a20 stalling after 0"
}' > linked
started=$(date +%s)
expect_exit 1 "$PROGRAM" linked --speed 1000000 --quiet
expect_text out 'Need a helping hand: 39 of 40'
[ $(($(date +%s) - started)) -lt 60 ] || { echo 'the search went on for too long'; exit 1; }

# The next three stop the program with SIGTERM, since a job in the background ignores Ctrl-C.

# Forty arms with 38,000 collide lines take several seconds to plan. The free one would move first.
awk 'BEGIN {
  print "arm free travel 99 near 50 pose 0"
  for (i = 0; i < 40; i++) print "arm a" i " travel 1000 near 0 pose " (i < 39 ? 1000 : 0)
  for (i = 1; i < 40; i++) for (at = 1; at <= 970; at++) {
    print "collide a" i - 1 " " at + 30 "..1000 with a" i " " at
  }
  for (i = 1; i < 39; i++) print "collide a" i - 1 " 30..1000 with a" i " 0"
  print "collide a38 5 with a39 0..1000"
}' > tangle
stop_while_planning() {
  "$PROGRAM" tangle --quiet &
  sleep 1
  kill $!
  wait $!
}
expect_exit 143 stop_while_planning
expect_text out 'free  at 50  was interrupted'

# An arm's name is so long that the news of it fills a pipe. Nobody reads the rest until the signal
# has come, and by then both arms have a move that's ready to start.
awk 'BEGIN {
  for (name = "a"; length(name) < 1000000; ) name = name name
  print "arm " name " travel 99 near 10 pose 4"
  print "arm b travel 99 near 50 pose 0"
  print "collide " name " 5..10 with b 0..40"
}' > wordy
mkfifo news
stop_while_printing() {
  "$PROGRAM" wordy 2> news &
  { head -c 1; kill $!; sleep 1; cat; } < news > /dev/null
  wait $!
}
expect_exit 143 stop_while_printing
tr -s 'a ' < out > squeezed
expect_text squeezed ' a at 0 was interrupted'
expect_text squeezed ' b at 50 was interrupted'

# The message about a long bad line fills a pipe in the same way. The lines after it are ready to be
# read, but the signal came before them.
awk 'BEGIN {
  for (name = "a"; length(name) < 100000; ) name = name name
  print "fix " name "\nfix kite\ngo\ngo"
}' > typed
stop_while_refusing() {
  "$PROGRAM" "$quartet" --hands --speed 40000 --quiet < typed 2> news &
  { head -c 1; kill $!; sleep 1; cat; } < news > /dev/null
  wait $!
}
expect_exit 143 stop_while_refusing
tail -n 1 out > last
expect_text last "can't get past kite to its pose"

expect_exit 2 "$PROGRAM" missing
expect_text err 'no such file or folder'

printf 'arm \377 travel 9 near 0 pose 0\n' > binary
expect_exit 2 "$PROGRAM" binary
expect_text err "isn't UTF-8"

# Every arm is posed, but nobody is told.
if [ -w /dev/full ]; then
  expect_exit 3 sh -c '"$0" "$1" --speed 40000 --quiet > /dev/full' "$PROGRAM" "$aviary"
  expect_text err 'the report was lost'
fi

expect_exit 0 "$PROGRAM" --help
expect_text out usage

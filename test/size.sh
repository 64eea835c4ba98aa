#!/bin/sh
# Runs each command of the built program on a million events, in the shapes that cost the most.
set -eu

printf 'program,length\nnews,3600\nmarathon,1000000\n' > programs.csv

# Prints the events of $1 viewings of the program $2, which each have $3 events, 10 seconds apart.
# Each viewing plays 10 seconds and then rewinds $4 of them, over and over.
events() {
  awk -v viewings="$1" -v program="$2" -v count="$3" -v rewind="$4" 'BEGIN {
    for (n = 0; n < count; n++) {
      t = n * 10
      time = sprintf("2027-01-%02dT%02d:%02d:%02dZ", 1 + t / 86400, t / 3600 % 24, t / 60 % 60, t % 60)
      to = n * (10 - rewind)
      for (v = 0; v < viewings; v++)
        printf "{\"viewing\":\"v%d\",\"program\":\"%s\",\"time\":\"%s\",\"event\":\"seek\",\"position\":%d,\"to\":%d}\n",
          v, program, time, n ? to + rewind : 0, to
    }
  }'
}

# Runs a command on the file log, and checks how many lines it prints.
expect_lines() {
  expected=$1
  shift
  start=$(date +%s)
  "$PROGRAM" "$@" -c programs.csv log > out
  echo "$* took $(( $(date +%s) - start )) s"
  [ "$(wc -l < out)" -eq "$expected" ] || { echo "$*: expected $expected lines"; exit 1; }
}

# Prints a list of $2 scenes of the program $1, last first. Each lasts a second, and every other one is
# story.
scenes() {
  awk -v program="$1" -v count="$2" 'BEGIN {
    print "program,from,name,kind"
    for (n = count - 1; n >= 0; n--) printf "%s,%d,s%d,%s\n", program, n, n, n % 2 ? "titles" : "story"
  }'
}

# Many short viewings, mixed together.
events 100000 news 10 4 > log
expect_lines 100001 viewings --csv
[ "$(grep -c ',3600,58,1.6,no,90,' out)" -eq 100000 ]
expect_lines 900001 timeline --csv
expect_lines 3601 curve --scene 1 --csv
grep -qx 'news,57,58,100000,100.0,0.0,100000,0,100000' out
scenes news 3600 > scenes.csv
expect_lines 100001 viewings --scene-list scenes.csv --csv
[ "$(grep -c ',3600,58,1.6,1.6,no,90,' out)" -eq 100000 ]
expect_lines 3601 curve --scene-list scenes.csv --csv
grep -qx 'news,s57,titles,57,58,100000,100.0,0.0,0.0,100000,0,100000' out

# One enormous viewing, of the longest program.
events 1 marathon 200000 6 > log
expect_lines 2 viewings --csv
grep -q ',1000000,800002,80.0,no,1999990,' out
expect_lines 200000 timeline
expect_lines 1000001 curve --scene 1

# One that skips 10 seconds and plays 10, over and over, through a million scenes.
events 1 marathon 50000 -10 > log
scenes marathon 1000000 > scenes.csv
expect_lines 2 viewings --scene-list scenes.csv --csv
grep -q ',1000000,499990,49.9,49.9,no,499990,' out
expect_lines 1000001 curve --scene-list scenes.csv --csv
[ "$(grep -c ',1,0.0,0.0,100.0,' out)" -eq 499990 ]

# One that reports whole seconds four times a second, and loses the play after a fast-forward.
awk 'BEGIN {
  for (n = 0; n <= 1000000; n++) {
    t = int(n / 4)
    time = sprintf("2027-01-%02dT%02d:%02d:%02d.%02dZ", 1 + t / 86400, t / 3600 % 24, t / 60 % 60, t % 60, n % 4 * 25)
    printf "{\"viewing\":\"v\",\"program\":\"marathon\",\"time\":\"%s\",\"event\":%s,\"position\":%d}\n",
      time, n ? "\"heartbeat\"" : "\"speed\",\"speed\":8", t
  }
}' > log
expect_lines 2 viewings --csv
grep -q ',1000000,249996,24.9,no,249995.25,0,0,0,0,0,0,4.75,0,' out
expect_lines 3 timeline
expect_lines 1001 curve --scene 1000

# Many short viewings again, with each line under another of 99,991 versions. They're longer than
# their program, and everyone plays on past its end.
awk 'BEGIN {
  print "program,length,version_of"
  for (n = 0; n < 99991; n++) printf "news-%d,3600,news\n", n
  print "news,50,"
}' > programs.csv
events 100000 news 10 4 | awk -F news '{ print $1 "news-" NR % 99991 $2 }' > log
expect_lines 100001 viewings --csv
[ "$(grep -c ',news,.*,50,50,100.0,yes,90,' out)" -eq 100000 ]
expect_lines 900001 timeline --program news-7 --csv
expect_lines 51 curve --scene 1 --csv
grep -qx 'news,49,50,100000,100.0,100.0,0,0,0' out

# A report that can't be written is a failure.
if [ -c /dev/full ]; then
  code=0
  "$PROGRAM" viewings -c programs.csv log > /dev/full 2> err || code=$?
  [ "$code" -eq 3 ]
fi

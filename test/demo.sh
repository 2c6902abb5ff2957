#!/bin/sh
# Runs the built demo on real folders. Each scenario is a function that starts in an empty folder of
# its own and makes the files that it needs. The list at the bottom runs them.
set -e
project=$PWD
work=$(mktemp -d)
trap 'rm -rf "$work"' EXIT
stet build demo/main.stet -o "$work/demo"

# These have what the latest run printed on standard output and on standard error.
out=$work/out
log=$work/log

# run_demo STATUS ARGUMENT... runs the demo, and expects it to exit with that status.
run_demo() {
  expected_status=$1
  shift
  status=0
  "$work/demo" "$@" < /dev/null > "$out" 2> "$log" || status=$?
  if [ "$status" != "$expected_status" ]; then
    echo "demo $*: it exited with $status, not $expected_status" >&2
    cat "$log" >&2
    exit 1
  fi
}

# expect_output STATUS ARGUMENT... also expects the demo to print what's on standard input.
expect_output() {
  run_demo "$@"
  diff - "$out"
}

# expect_error MESSAGE ARGUMENT... expects this error, no other output and a status of 1.
expect_error() {
  message=$1
  shift
  expect_output 1 "$@" < /dev/null
  printf '%s\n' "$message" | diff - "$log"
}

# failed_sends COUNT prints that many whole lines. It takes 32 to put brake off the bus.
failed_send='frame brake 120#0A errors brake'
failed_sends() { yes "$failed_send" | head -n "$1"; }

help_and_wrong_arguments() {
  run_demo 0 --help
  test "$(head -n 1 "$out")" = 'usage: demo [options] FOLDER'
  expect_output 2 < /dev/null
  expect_output 2 --outage "$project/demo/traces" < /dev/null
}

samples() {
  expect_output 0 "$project/demo/traces" < "$project/test/samples.expected"
  expect_output 0 --outages "$project/demo/traces" < "$project/test/outages.expected"
}

# Names go by their bytes, so capitals come first and 10 comes before 2.
order_of_names() {
  for name in run2 run10 a B; do echo 'recessive 0' > "$name"; done
  expect_output 0 . <<'END'
== B
== a
== run10
== run2
END
}

# A link to a trace is replayed, and one to a subfolder is left out as the subfolder is.
links_within_the_folder() {
  mkdir day1
  failed_sends 1 > day1/a
  ln -s day1/a latest
  ln -s day1 today
  expect_output 0 . <<'END'
== latest
at the end: brake is error-active (tx 8, rx 0)
END
}

# A pipe mustn't stall the replay, and a link mustn't lead out of the folder.
odd_files() {
  mkdir -p runs/folder
  echo 'frame secret 1' > outside
  echo 'frame brake 1' > runs/trace
  ln -s ../outside runs/escape
  ln -s nowhere runs/missing
  mkfifo runs/pipe
  expect_output 1 runs <<'END'
== escape
not replayed: "escape": access is denied
== missing
not replayed: "missing": no such file or folder
== pipe
not replayed: "pipe": it's a pipe, a socket or a device that can't be used here
== trace
at the end: brake is error-active (tx 0, rx 0)
END
}

# A recording that was cut off, and one that never began, are refused beside a whole one.
cut_off_and_empty_files() {
  { failed_sends 16; printf 'frame brake 120#0A'; } > a
  : > b
  failed_sends 32 > c
  expect_output 1 . <<'END'
== a
not replayed: line 17: it has no line ending, so the trace may have been cut off
before line 17:
line 16: brake error-active -> error-passive (tx 128, rx 0) on frame 120#0A from brake, with errors at brake
at the end: brake is error-passive (tx 128, rx 0)
== b
not replayed: it has no events
== c
line 16: brake error-active -> error-passive (tx 128, rx 0) on frame 120#0A from brake, with errors at brake
line 32: brake error-passive -> bus-off (tx 256, rx 0) on frame 120#0A from brake, with errors at brake
at the end: brake is bus-off (tx 256, rx 0), and has seen 0 of 128 recessive runs
END
}

# With --outages, a trace that has none says so, and so do the lines before a refused one.
no_outages() {
  failed_sends 31 > a
  { failed_sends 31; printf '%s' "$failed_send"; } > b
  expect_output 1 --outages . <<'END'
== a
no node went bus-off
== b
not replayed: line 32: it has no line ending, so the trace may have been cut off
before line 32:
no node went bus-off
END
}

# An outage ends with the lines before a bad one. If those have no event, there's only the refusal.
outage_before_a_bad_line() {
  { failed_sends 34; printf 'fame brake 1\nrecessive 1408\n'; } > a
  printf '# bench run 4\nframe brake 120#0A' > b
  expect_output 1 --outages . <<'END'
== a
not replayed: line 35: expected frame, recessive or dominant, not fame
before line 35:
line 32: brake went bus-off
  climb: from line 1, 32 of 32 sends failed, 32 with no witness
  identifiers: 120 (32 of 32)
  witnesses: none
  away: to the end (frames 2, conflicts 2)
== b
not replayed: line 2: it has no line ending, so the trace may have been cut off
END
}

# A recorder lost power before a line ending, and then carried on in the same file.
lines_that_ran_together() {
  { failed_sends 31; printf '%s' "$failed_send"; echo 'recessive 11'; } > a
  expect_output 1 . <<'END'
== a
not replayed: line 32: brakerecessive isn't a node's name, so two lines may have run together
before line 32:
line 16: brake error-active -> error-passive (tx 128, rx 0) on frame 120#0A from brake, with errors at brake
at the end: brake is error-passive (tx 248, rx 0)
END
}

# A trace is refused if it's overwritten in place, which goes on here for as long as the demo runs.
overwritten_file() {
  mkdir runs
  { yes 'frame brake 120#0A # no errors.' | head -n 3000000; failed_sends 32; } > runs/a
  failed_sends 32 > runs/b
  : > recording
  while test -e recording; do cat runs/b 1<> runs/a; done &
  expect_output 1 --outages runs <<'END'
== a
not replayed: it changed while it was being read
== b
line 32: brake went bus-off
  climb: from line 1, 32 of 32 sends failed, 32 with no witness
  identifiers: 120 (32 of 32)
  witnesses: none
  away: to the end (frames 0, conflicts 0)
END
  rm recording
  wait
}

# A folder is refused if it's empty, or all that it has is hidden or in subfolders.
folder_with_no_traces() {
  mkdir runs
  expect_error 'error: "runs": it has no traces directly in it' runs
  expect_error 'error: "runs": it has no traces directly in it' --outages runs
  mkdir runs/day1
  failed_sends 32 > runs/day1/a
  failed_sends 32 > runs/.a
  expect_error 'error: "runs": it has no traces directly in it' runs
  expect_error 'error: "runs": it has no traces directly in it' --outages runs
}

# It's named as it was typed, however it's spelled and whatever is wrong with it.
folder_that_cannot_be_listed() {
  mkdir runs
  failed_sends 32 > runs/a
  ln -s nowhere runs/missing
  mkfifo runs/pipe
  ln -s loop loop
  expect_error 'error: "nope": no such file or folder' nope
  expect_error "error: \"runs/a\": it isn't a folder" runs/a
  for start in '' ./ runs/../ "$PWD/"; do
    for end in '' / '/day 2'; do
      while IFS=: read -r name reason; do
        expect_error "error: \"$start$name$end\": $reason" --outages "$start$name$end"
      done <<'END'
größe:no such file or folder
runs/missing:no such file or folder
runs/a:it isn't a folder
runs/pipe:it isn't a folder
loop:the path or the operation is invalid
END
    done
  done
}

# In these frames, 31,250 times one of 32 nodes goes bus-off and recovers.
a_million_frames() {
  mkdir runs
  awk 'BEGIN {
    for (cycle = 0; cycle < 31250; cycle++) {
      for (i = 0; i < 32; i++) print "frame ecu" cycle % 32, i, "errors ecu" cycle % 32
      print "recessive 1408"
    }
  }' > runs/trace
  run_demo 0 runs
  test "$(grep -c -e '-> bus-off (tx 256, rx 0)' "$out")" = 31250
  test "$(grep -c 'bus-off -> error-active .* bit 1408$' "$out")" = 31250
  test "$(grep -c '^at the end: .* error-active (tx 0, rx 0)$' "$out")" = 32
  run_demo 0 --outages runs
  test "$(grep -c 'went bus-off$' "$out")" = 31250
  test "$(grep -c '^  away: until line .* (frames 0, conflicts 0)$' "$out")" = 31250

  # One more line that's cut off loses none of those outages.
  {
    echo '== trace'
    echo 'not replayed: line 1031251: it has no line ending, so the trace may have been cut off'
    echo 'before line 1031251:'
    tail -n +2 "$out"
  } > expected
  printf 'frame ecu0 0 err' >> runs/trace
  expect_output 1 --outages runs < expected
}

for scenario in \
  help_and_wrong_arguments \
  samples \
  order_of_names \
  links_within_the_folder \
  odd_files \
  cut_off_and_empty_files \
  no_outages \
  outage_before_a_bad_line \
  lines_that_ran_together \
  overwritten_file \
  folder_with_no_traces \
  folder_that_cannot_be_listed \
  a_million_frames
do
  echo "scenario: $scenario"
  mkdir "$work/$scenario"
  cd "$work/$scenario"
  "$scenario"
done

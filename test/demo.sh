#!/bin/sh
# Runs the built demo on real folders: its samples, odd files, and a long trace.
set -e
work=$(mktemp -d)
trap 'rm -rf "$work"' EXIT
stet build demo/main.stet -o "$work/demo"

"$work/demo" demo/traces > "$work/out"
diff test/samples.expected "$work/out"
"$work/demo" --outages demo/traces > "$work/out"
diff test/outages.expected "$work/out"

# A pipe mustn't stall the replay, and a link mustn't lead out of the folder.
mkdir -p "$work/odd/folder"
echo 'frame secret 1' > "$work/outside"
echo 'frame brake 1' > "$work/odd/trace"
ln -s ../outside "$work/odd/escape"
ln -s nowhere "$work/odd/missing"
mkfifo "$work/odd/pipe"
status=0
"$work/demo" "$work/odd" > "$work/out" 2> "$work/log" || status=$?
test "$status" = 1
diff - "$work/out" <<'END'
== escape
not replayed: "escape": access is denied
== missing
not replayed: "missing": no such file or folder
== pipe
not replayed: "pipe": it's a pipe, a socket or a device that can't be used here
== trace
at the end: brake is error-active (tx 0, rx 0)
END

# A recording that was cut off, and one that never began, are refused beside a whole one.
mkdir "$work/cut"
awk 'BEGIN { for (i = 0; i < 32; i++) print "frame brake 120#0A errors brake" }' > "$work/cut/c"
{ head -n 16 "$work/cut/c"; printf 'frame brake 120#0A'; } > "$work/cut/a"
: > "$work/cut/b"
status=0
"$work/demo" "$work/cut" > "$work/out" || status=$?
test "$status" = 1
diff - "$work/out" <<'END'
== a
not replayed: line 17: it has no line ending, so the trace may have been cut off
before line 17:
line 16: brake error-active -> error-passive (tx 128, rx 0) on frame 120#0A from brake, with errors at brake
at the end: brake is error-passive (tx 128, rx 0)
== b
not replayed: it has no events
== c
line 16: brake error-active -> error-passive (tx 128, rx 0) on frame 120#0A from brake, with errors at brake
line 32: brake error-passive -> bus-off (tx 256, rx 0) on frame 120#0A from brake, with errors at brake
at the end: brake is bus-off (tx 256, rx 0), and has seen 0 of 128 recessive runs
END

# With --outages, a trace that has none says so, and so do the lines before a refused one.
mkdir "$work/quiet"
head -n 31 "$work/cut/c" > "$work/quiet/a"
{ cat "$work/quiet/a"; printf 'frame brake 120#0A errors brake'; } > "$work/quiet/b"
status=0
"$work/demo" --outages "$work/quiet" > "$work/out" || status=$?
test "$status" = 1
diff - "$work/out" <<'END'
== a
no node went bus-off
== b
not replayed: line 32: it has no line ending, so the trace may have been cut off
before line 32:
no node went bus-off
END

# An outage ends with the lines before a bad one. If those have no event, there's only the refusal.
mkdir "$work/bad"
{ cat "$work/cut/c"; head -n 2 "$work/cut/c"; printf 'fame brake 1\nrecessive 1408\n'; } > "$work/bad/a"
printf '# bench run 4\nframe brake 120#0A' > "$work/bad/b"
status=0
"$work/demo" --outages "$work/bad" > "$work/out" || status=$?
test "$status" = 1
diff - "$work/out" <<'END'
== a
not replayed: line 35: expected frame, recessive or dominant, not fame
before line 35:
line 32: brake went bus-off
  climb: from line 1, 32 of 32 sends failed, 32 with no witness
  identifiers: 120 (32 of 32)
  witnesses: none
  away: to the end (frames 2, conflicts 2)
== b
not replayed: line 2: it has no line ending, so the trace may have been cut off
END

# Runs the demo in the work folder, and expects this error, no other output and an exit code of 1.
expect_error() {
  message=$1
  shift
  status=0
  (cd "$work" && ./demo "$@" > out 2> log) || status=$?
  printf '%s\n' "$message" | diff - "$work/log"
  test ! -s "$work/out"
  test "$status" = 1
}

# A folder is refused if it's empty, or all that it has is hidden or in subfolders.
mkdir "$work/runs"
expect_error 'error: "runs": it has no traces directly in it' runs
expect_error 'error: "runs": it has no traces directly in it' --outages runs
mkdir "$work/runs/day1"
cp "$work/cut/c" "$work/runs/day1/a"
cp "$work/cut/c" "$work/runs/.a"
expect_error 'error: "runs": it has no traces directly in it' runs
expect_error 'error: "runs": it has no traces directly in it' --outages runs

# A folder that can't be listed is named as it was typed.
cp "$work/cut/c" "$work/runs/a"
expect_error 'error: "nope": no such file or folder' nope
expect_error "error: \"runs/a\": it isn't a folder" runs/a

# That's so however it's spelled, and whatever is wrong with it.
ln -s loop "$work/loop"
for start in '' ./ runs/../ "$work/"; do
  for end in '' / '/day 2'; do
    while IFS=: read -r name reason; do
      expect_error "error: \"$start$name$end\": $reason" --outages "$start$name$end"
    done <<'END'
größe:no such file or folder
odd/missing:no such file or folder
runs/a:it isn't a folder
odd/pipe:it isn't a folder
loop:the path or the operation is invalid
END
  done
done

# A recorder lost power before a line ending, and then carried on in the same file.
mkdir "$work/joined"
{ cat "$work/quiet/b"; echo 'recessive 11'; } > "$work/joined/a"
status=0
"$work/demo" "$work/joined" > "$work/out" || status=$?
test "$status" = 1
diff - "$work/out" <<'END'
== a
not replayed: line 32: brakerecessive isn't a node's name, so two lines may have run together
before line 32:
line 16: brake error-active -> error-passive (tx 128, rx 0) on frame 120#0A from brake, with errors at brake
at the end: brake is error-passive (tx 248, rx 0)
END

# A trace is refused if it's overwritten in place, which goes on here for as long as the demo runs.
mkdir "$work/live"
{ yes 'frame brake 120#0A # no errors.' | head -n 3000000; cat "$work/cut/c"; } > "$work/live/a"
cp "$work/cut/c" "$work/live/b"
{
  status=0
  "$work/demo" --outages "$work/live" > "$work/out" || status=$?
  echo "$status" > "$work/status"
} &
until test -s "$work/status"; do cat "$work/cut/c" 1<> "$work/live/a"; done
wait
diff - "$work/out" <<'END'
== a
not replayed: it changed while it was being read
== b
line 32: brake went bus-off
  climb: from line 1, 32 of 32 sends failed, 32 with no witness
  identifiers: 120 (32 of 32)
  witnesses: none
  away: to the end (frames 0, conflicts 0)
END
test "$(cat "$work/status")" = 1

# A million frames, in which 31,250 times one of 32 nodes goes bus-off and recovers.
mkdir "$work/long"
awk 'BEGIN {
  for (cycle = 0; cycle < 31250; cycle++) {
    for (i = 0; i < 32; i++) print "frame ecu" cycle % 32, i, "errors ecu" cycle % 32
    print "recessive 1408"
  }
}' > "$work/long/trace"
"$work/demo" "$work/long" > "$work/out"
test "$(grep -c -e '-> bus-off (tx 256, rx 0)' "$work/out")" = 31250
test "$(grep -c 'bus-off -> error-active .* bit 1408$' "$work/out")" = 31250
test "$(grep -c '^at the end: .* error-active (tx 0, rx 0)$' "$work/out")" = 32
"$work/demo" --outages "$work/long" > "$work/out"
test "$(grep -c 'went bus-off$' "$work/out")" = 31250
test "$(grep -c '^  away: until line .* (frames 0, conflicts 0)$' "$work/out")" = 31250

# One more line that's cut off loses none of those outages.
{
  echo '== trace'
  echo 'not replayed: line 1031251: it has no line ending, so the trace may have been cut off'
  echo 'before line 1031251:'
  tail -n +2 "$work/out"
} > "$work/expected"
printf 'frame ecu0 0 err' >> "$work/long/trace"
status=0
"$work/demo" --outages "$work/long" > "$work/out" || status=$?
test "$status" = 1
cmp "$work/expected" "$work/out"

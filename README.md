# confinement

This Stet package shows why a node on a shared two-wire bus went quiet. You give it traces, which record who sent what and who saw errors. It replays each one and gives you a timeline of every node's changes of state, with what caused each change. It also explains each outage, from the first failed send to the recovery.

## The three states
Every node has a transmit error counter (tx) and a receive error counter (rx), which start each trace at zero. An error in a frame adds 8 to tx if the node sent that frame, and otherwise adds 1 to rx. A success takes 1 off tx for the sender and 1 off rx for everyone else, but never goes below zero. The counters alone decide the node's state:

- It's **error-active**, the healthy state, while both counters are 127 or less.
- It's **error-passive** while either counter is above 127. It's in trouble, but still on the bus.
- It's **bus-off** once tx is above 255. It should then keep quiet, and frames no longer move its counters.

A bus-off node comes back when it has seen 128 runs of 11 recessive bits, which are what the bus carries when it's idle. It's then error-active, with both counters at zero. Its time off the bus is called an outage.

## A first replay
The demo is a small program that replays every trace in a folder. Run this from the top of the project, to build it and give it a trace in which brake fails 32 sends in a row:

```sh
stet build demo/main.stet -o tmp/demo
mkdir -p tmp/traces
{
  echo 'frame engine 0C0#1A2B'
  yes 'frame brake 120#0A errors brake dash' | head -n 32
  echo 'frame engine 0C0#1A2C'
  echo 'recessive 1408'
} > tmp/traces/bench.trace
tmp/demo tmp/traces
```

After the build's own messages, it prints the timeline:

```text
== bench.trace
line 17: brake error-active -> error-passive (tx 128, rx 0) on frame 120#0A from brake, with errors at brake, dash
line 33: brake error-passive -> bus-off (tx 256, rx 0) on frame 120#0A from brake, with errors at brake, dash
line 35: brake bus-off -> error-active (tx 0, rx 0) on recessive run 128, which ends at this line's bit 1408
at the end: engine is error-active (tx 0, rx 0)
at the end: brake is error-active (tx 0, rx 0)
at the end: dash is error-active (tx 0, rx 31)
```

`tmp/demo --outages tmp/traces` prints the outages instead:

```text
== bench.trace
line 33: brake went bus-off
  climb: from line 2, 32 of 32 sends failed, 0 with no witness
  identifiers: 120 (32 of 32)
  witnesses: dash (32)
  away: until line 35 (frames 1, conflicts 0)
```

So brake's trouble began at line 2. It sent only message 120, which failed every time, and dash saw every error. It missed one frame, kept quiet meanwhile, and came back at line 35. There are two more traces to try in demo/traces.

The demo exits with 0 if it replayed at least one trace and refused none, or was just asked for `--help`. It exits with 2 if its arguments are wrong, and otherwise with 1. If it can't list the folder, or finds no traces directly in it, it says so on standard error and names the folder as you typed it, as in `error: "runs": it has no traces directly in it`.

## Writing a trace
A trace is UTF-8 text with one event on each line, in the order they happened. There are three kinds of event:

```text
frame engine 0C0#1A2B                 # engine sent this, and nobody saw an error
recessive 11                          # 11 recessive bits in a row
frame brake 120#0A errors brake dash  # a transmit error at brake, and a receive error at dash
dominant 6                            # 6 dominant bits outside any frame
```

- A `frame` line has the sender, any one word but `errors` for what was sent, and the nodes that had an error, if any. The frame is a success for every other node, even if its sender had an error.
- A `recessive` or `dominant` line has a count of bits from 0 to 2^56, written in digits with no sign.
- Nodes aren't declared. Their names are made of ASCII letters, digits, `_`, `-` and `.`, and can't be or end with `recessive` or `dominant`. Capitals matter, so `Dominant` is a good name, as are `dominant-2` and `subframe`.
- A word that begins with `#` starts a comment. Tab is the only control character that a line may have.

Only `recessive` lines count toward recovery, and a frame's own tail doesn't, so record the gaps between frames. Neighboring `recessive` lines join up, and 22 bits in a row are two runs. A frame or a dominant bit loses the unfinished run, but not the complete ones.

NOTES.md has the finer rules.

## Calling it from your program
Add the package with `stet add PATH/TO/THIS/FOLDER bus/confinement`. In your package.stet, put `may use files.read` below the package's entry, and `may read traces` in your program's `limits` block. The package only takes a read-only handle on the folder.

```stet
import bus/confinement
import grants

fn main() {
  for report in confinement.replay_folder(grants.readable("traces")) {
    match report.verdict {
      :replayed(timeline) => for change in timeline.changes {
        Console.line("{report.name}:{change.line}: {change.node} is {change.to.title}")
      }
      :failed(problem) => Console.line("{report.name}: {problem}")
    }
  }
}
```

There are three calls:
- `replay_folder(folder)` gives a report for each file that's directly in the folder and whose name doesn't begin with a dot. They're in the order of their names' bytes, so `B` comes before `a`, and `run10` before `run2`. A file that's [refused](#when-a-trace-is-refused) gets a report that says why.
- `replay_file(folder, name)` gives the timeline of one file in the folder or below it.
- `replay_text(text)` gives the timeline of a trace that's already in memory.

### A timeline
A `Timeline` prints itself as `"{timeline}"`, and has four fields:
- `changes` lists the changes of state, oldest first. Each has its `line`, `node`, `from`, `to`, the counters that it left, and a `cause`. That's `:frame(frame)`, or `:recovery(bit)` with the bit of that line that completed the 128th run. The changes that one frame caused share it, as a `Frozen<Frame>`.
- `conflicts` lists the lines at which a bus-off node sends or sees an error. Its counters don't move there, the other nodes count the frame as usual, and the trace isn't refused.
- `nodes` has each node by name as the trace left it, with its `state()`, its counters and `bits_to_recover()`.
- `outages` has an outage for each change to bus-off, in the same order. They aren't printed with the timeline.

### An outage
An `Outage` prints itself as `"{outage}"`, in the five lines that the first replay showed.

| Line | How to read it | Fields |
|-|-|-|
| First | This names the node, and the line at which it went bus-off. | `node`, `line` |
| `climb` | The climb is the node's sends, from the failed one that last took its transmit counter up from zero to the bus-off, both included. A send failed if its sender had an error. | `climb.first_line`, `climb.failed_sends`, `climb.sends`, `climb.unwitnessed_sends` |
| `identifiers` | This says how many of the climb's sends had each identifier, and how many of those failed. An identifier is a frame's content before its first `#`, or all of it if there's none. The most failures come first, and ties go by which was sent first in the climb. Ten are printed, and then the number of the rest, but the caller gets them all. | `climb.identifiers`, each with `name`, `failed_sends` and `sends` |
| `witnesses` | A witness is another node that had an error in a failed send, and wasn't bus-off. All are printed, with how many each saw, or else `none` is. The most come first, and ties go in the order that the trace first named the nodes. | `climb.witnesses`, each with `node` and `failed_sends` |
| `away` | This gives the line of the recovery, or `to the end` if the trace ended first. It then counts everyone's frames, and this node's conflicts, after the bus-off and before then. | `away.recovery_line`, which is none if there wasn't one, `away.frames`, `away.conflicts` |

## When a trace is refused
A file is refused for one of these problems. `replay_text` only refuses a bad line, and has no limit on a line's length.

- `:unreadable(error)` means that it couldn't be opened, or that its disk failed.
- `:changed` means that its size or modification time changed while it was being read, even if it was only added to. This comes before any problem with a line. A file that's replaced or removed meanwhile may be refused too.
- `:malformed(bad)` gives the first bad line, and the mistake in it. Two mistakes need a word more:
  - `:too_long(limit)` is for a line of over 1 MiB, counting its line ending, so that a large file that isn't a trace can't use up the memory. To change the limit, pass `max_line_bytes` to `replay_folder` or `replay_file`.
  - `:run_together(name)` is for a name such as `brakerecessive`. A recorder that loses power, and then carries on in the same file, can run two lines together like that.
- `:cut_off(line)` means that its last line doesn't end with a line feed, whatever that line has in it. A bad line before it is reported instead, and an unfinished line that's over the limit is reported as too long.
- `:no_events` means that it has no event, and no other problem. Any `frame`, `recessive` or `dominant` line is an event, even with a count of 0.

### What came before a refused line
If a file in a folder was cut off, or has a line that's bad or too long, its verdict is `:failed`, but its report also has a `partial`. That has the `refused_line`'s number, and the `timeline` of the lines before that one:

```stet
for report in confinement.replay_folder(grants.readable("traces")) {
  if report.partial is some(partial) {
    Console.line("{report.name}, before line {partial.refused_line}:")
    for change in partial.timeline.changes {
      Console.line("line {change.line}: {change.node} is {change.to.title}")
    }
  }
}
```

It's a `Timeline` like any other. The reading stops at the refused line, so `at the end` and `to the end` mean the end of the lines before it. The demo prints it, or its outages, after the refusal, and still exits with 1:

```text
== a
not replayed: line 17: it has no line ending, so the trace may have been cut off
before line 17:
line 16: brake error-active -> error-passive (tx 128, rx 0) on frame 120#0A from brake, with errors at brake
at the end: brake is error-passive (tx 128, rx 0)
```

There's no `partial` if the file was replayed, was unreadable or changed, or had no event before the refused line. `replay_file` and `replay_text` fail with the problem alone.

## What it can't notice
Each of these can give you a wrong answer with no warning.

- **A file is cut exactly at the end of a line.** The lines before the cut pass for the whole trace. `replay_text` doesn't notice a cut within a line either, if what's left is a good line, and it accepts a text with no events.
- **Two lines run together into a good one.** That's so of `frame brake 1 errors brakeframe dash 2`, or of a line that runs on from a comment.
- **A slip spells a good line.** A misspelled node is a new node, so `frame brake 1 errors Brake` is a success for brake. So is `frame brake 120 #0A errors brake`, where the space makes a comment of the errors.
- **A file changes while it's being read, but keeps its size and time.** Those are only compared before the read and after it, so you can get the answer for a mixture of two recordings. The time stays as it was after a write within the same tick of the disk's clock as the one before it (a few milliseconds, or 2 seconds on FAT), one that was already under way, one that puts the old time back, and often one through a memory mapping or from another machine.
- **A file changes behind a symbolic link,** such as `latest`. A link is replayed, but the handle only gives the link's own size and time, so this can give a mixture too. Replay such a file by its real name.
- **A trace is added or renamed during the replay.** A folder is listed once, at the start, so that trace is left out. A folder that's still being recorded to is best copied first.

## Time and memory
Files are read a line at a time. The work grows with lines times nodes, and the memory with changes, conflicts and outages. A counter that keeps crossing 127 adds a change each time. Ten million good frames among 32 nodes (400 MB) took 7 seconds and under 15 MB of memory, and 440,000 changes among 110 nodes took 56 MB. Printing those took 740 MB, since each change is printed with all of its frame's errors.

The memory for outages grows with their number, and with the different identifiers and witnesses in a climb. It doesn't grow with the number of sends in a climb, or with climbs that fell back to zero. So put what keeps changing after a `#`. A climb of nine million sends took 13 MB with one identifier, and 165 MB with a million.

## What's proved and what's only tested
The counters, the states and the recovery are proved, and so is part of each outage. Getting from a trace's text to its events, and handing the timeline back to you, are partly proved and partly only tested. Printing is only tested.

The proofs are about calls that return, so they don't rule out a panic, a hang or running out of memory. Checks at run time panic if a count would overflow 64 bits, or if the package's own records disagree.

### Counters and states
These rules are proved for each event that's replayed, with any number of nodes and stretches of any length. rules.stet spells them out bit by bit.

- A transmit error adds 8, a receive error adds 1, and a success takes 1 off its own counter, but never below zero. Frames don't move a bus-off node's counters. A node that's first named late in a trace counts just as if it had been known from the start.
- A node is bus-off exactly when its transmit counter is above 255, and otherwise passive exactly when either counter is above 127.
- Only a frame that it sent, with an error of its own, takes a node off the bus.
- A bus-off node comes back on its 128th complete run of 11 recessive bits and not before, active and with both counters at zero. Its change names that very bit. It doesn't matter how a stretch is split among `recessive` lines, and 1,408 bits in a row leave no node bus-off.
- Each event yields one change for each node whose state it changed, with the right line, states, counters and cause, and yields no others. They're in the order that they happened, and ties are in the order that the trace first named their nodes. Earlier changes stay as they were, and every node is in the state that its latest change gave it, or active if it has none.
- A node gets a conflict exactly when a frame names it while it's bus-off.

### Outages
These are proved of each finished timeline, whether it's of a text, a file or the lines before a refused one:

- Every change to bus-off has exactly one outage, in the same order, and there are no other outages. It has that change's node and line, and the line of the node's next recovery, or none if there isn't one.
- Eight times an outage's failed sends, less its good ones, is exactly the transmit counter at the bus-off. Its identifiers' counts sum to its failed sends and its sends.

The rest of an outage is only tested. That's where its climb begins, and so how many sends it has, which identifier each send is counted under, the witnesses, the order of both lists, and the frames and conflicts of the time away. The limit on memory is only tested too.

### Reading traces and returning the answers
**A line.** It's proved that if a line's words are accepted, its event has just the sender, content, set of errors or count that they spell. No node that it names ends with `recessive` or `dominant`, and its content isn't `errors`. Finding the words, dropping comments and the order of a frame's errors are only tested, and so is which other lines are accepted or refused, and why.

**A text.** It's proved that `replay_text` replays each line once, in order and under its own number, and fails exactly when a line is refused. The nodes that it returns are as the rules say after all of the events. Which bad line its failure names is only tested, and so are the changes and conflicts that it returns.

**A file.** It's proved that `replay_file` reads only the file that was asked for, and at most once. It succeeds exactly when the read finished, no line was refused, an event was replayed, and the file could be looked at and wasn't seen to change. A line is only replayed after a check that it ends with a line feed. It's only tested that every line is looked at under its own number, that a cut-off file or too long a line is noticed, and that the nodes, changes and conflicts are what `replay_text` would give. Which problem it reports is only tested too.

**A file that changes.** It's proved that a file only gets a timeline, whole or partial, if the handle gave the same size and modification time before the read and after it. It's refused as changed exactly when two such looks differed, and then has no `partial`. It's only tested that a write changes what the handle gives, and that a file which gets no timeline anyway is looked at again.

**The lines before a refused one.** It's proved that neither a refused line nor any later one is replayed. A refused file has a `partial` exactly when its problem names a line and an event was replayed, and its `refused_line` is the line that the problem names. It's only tested that its timeline is what `replay_text` would give for the earlier lines, and that a disk's failure is reported as one.

**A folder.** It's proved that `replay_folder` fails only if the folder can't be listed, and that every name in the listing gets a report, unless it's hidden or a folder. It reads files with the same function as `replay_file`. It's only tested that the list has each file's own verdict and `partial`, in order of name, and nothing else.

**The demo.** It's proved that, given a folder, it exits with 0 exactly when `replay_folder` gave at least one report, and every one was replayed. It's only tested that this is the folder that you typed, and that the code is otherwise 1.

The compiler checks that the package uses nothing outside itself but reading files, and that it only does so by listing and reading through a handle. The handle checks at run time that a name or a link can't lead out of the folder.

### The tests
The tests compare the package with a separate model, which goes bit by bit and counts back through the trace for each outage. They compare every short file with its text, cut traces at every byte, and put each kind of refused line where a long file's pieces meet. They also limit the memory, fail the disk at each point of a long file, overwrite files as they're read, and replay a million frames in a real folder.

## Working on it
Start at confinement.stet, which has the three calls. trace_file.stet reads a file and decides whether to refuse it, trace.stet reads a line, and replay.stet passes each event on to the timeline and the outages. A module's own tests are beside it. The files in tests/ are each named for a rule and share tests/helpers.tests, and test/demo.sh runs the built demo.

A change has to pass `stet prove --thorough` and `stet test --thorough --scripts`.

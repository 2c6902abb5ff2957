# confinement

A Stet package that replays traces of a shared two-wire bus, to show why a node went quiet. It tracks each node's transmit and receive error counters, moves it between error-active, error-passive and bus-off, and gives a timeline of those changes with the frame that caused each one. It also explains each outage, from the first failed send to the recovery.

## Using it
Add the package with `stet add PATH/TO/THIS/FOLDER bus/confinement`. In your package.stet, put `may use files.read` below the package's entry, and `may read traces` in your program's `limits` block. The package only takes a read-only handle on the folder.

```stet
import bus/confinement
import grants

fn main() {
  for report in confinement.replay_folder(grants.readable("traces")) {
    match report.verdict {
      :replayed(timeline) => for change in timeline.changes {
        Console.line("{report.name}:{change.line}: {change.node} is {change.to.title}")
      }
      :failed(problem) => Console.line("{report.name}: {problem}")
    }
  }
}
```

| Call | What it replays |
|-|-|
| `replay_folder(folder)` | Each file directly in the folder whose name doesn't begin with a dot, in order of name. A file that can't be read, [changes meanwhile](#files-that-change), has a bad line, was cut off or has no events gets a report that says so. One that's refused at a line also gets [what came before it](#before-a-refused-line). |
| `replay_file(folder, name)` | One file in the folder or below it. |
| `replay_text(text)` | A trace that's already in memory. |

A file's line is refused if it's over 1 MiB, so that a large file that isn't a trace can't use up the memory. To change that, pass `max_line_bytes` to either of the first two.

A `Timeline` prints itself as `"{timeline}"`, and has:
- `changes`, oldest first. Each has its `line`, `node`, `from`, `to`, the counters that it left, and a `cause`, which is `:frame(frame)`, or `:recovery(bit)` with the bit of that line that completed the 128th run. The changes that one frame caused share it, as a `Frozen<Frame>`.
- `conflicts`, the lines at which a bus-off node sends or sees an error. Its counters don't move there.
- `nodes`, each node by name as the trace left it, with its `state()`, its counters and `bits_to_recover()`.
- `outages`, one for each change to bus-off, in the same order. They aren't printed with the timeline.

To try the demo, which prints the timelines or the outages of any folder:

    stet build demo/main.stet -o tmp/demo
    tmp/demo demo/traces
    tmp/demo --outages demo/traces

It exits with 0 only if it replayed at least one trace and refused none, or was just asked for `--help`. If `replay_folder` gives an empty list, as when all of the traces are in subfolders, the demo prints `error: "runs": it has no traces directly in it` on standard error, and exits with 1. It also exits with 1 for a folder that it can't list, and names it as you typed it, as in `error: "nope": no such file or folder`.

## Before a refused line
If a file in a folder was cut off, or has a line that's bad or too long, its verdict is `:failed`, and its report's `partial` has the `refused_line`'s number and the `timeline` of the lines before that one:

```stet
for report in confinement.replay_folder(grants.readable("traces")) {
  if report.partial is some(partial) {
    Console.line("{report.name}, before line {partial.refused_line}:")
    for change in partial.timeline.changes {
      Console.line("line {change.line}: {change.node} is {change.to.title}")
    }
  }
}
```

It's a `Timeline` like any other, with its changes, conflicts, nodes and outages. The replay stops at the refused line, so `at the end` and `to the end` mean the end of the lines before it. The demo prints it, or its outages, after the refusal, and still exits with 1:

```text
== a
not replayed: line 17: it has no line ending, so the trace may have been cut off
before line 17:
line 16: brake error-active -> error-passive (tx 128, rx 0) on frame 120#0A from brake, with errors at brake
at the end: brake is error-passive (tx 128, rx 0)
```

`partial` is none if the file was replayed, if it couldn't be opened or its disk failed partway, if it changed while it was being read, or if no event came before the refused line. `replay_file` and `replay_text` fail with the problem alone.

## Files that change
A file whose size or modification time changes while it's being read is refused as `:changed`, even if it was only added to. That prints as `it changed while it was being read`. It comes before any problem with a line, and brings no `partial`. A file that's replaced or removed meanwhile may be refused too.

The size and time are compared before the read and after it, so these changes can't be seen, and can give the answer for a mixture of two recordings:
- One that keeps the size and leaves the time as it was. That's so of a write within the same tick of the disk's clock as the one before it (a few milliseconds, or 2 seconds on FAT), one that was already under way, one that puts the old time back, and often one through a memory mapping or from another machine.
- One to a file whose name in the folder is a symbolic link, such as `latest`. The handle only gives the link's own size and time, so replay such a file by its real name.

A folder is listed once, at the start, so a trace that's added or renamed after that is left out. A folder that's still being recorded to is best copied first.

## Outages
An `Outage` prints itself as `"{outage}"`, in five lines:

```text
line 37: brake went bus-off
  climb: from line 6, 32 of 32 sends failed, 0 with no witness
  identifiers: 120 (32 of 32)
  witnesses: engine (32), dash (32)
  away: until line 44 (frames 2, conflicts 0)
```

Here brake's trouble began at line 6. It sent only message 120, which failed every time, and both engine and dash saw every error. It missed two frames, kept quiet meanwhile, and came back at line 44.

| Line | How to read it | Fields |
|-|-|-|
| First | The node, and the line at which it went bus-off. | `node`, `line` |
| `climb` | The node's sends, from the failed one that last took its transmit counter up from zero to the bus-off, both included. A send failed if its sender had an error. | `climb.first_line`, `climb.failed_sends`, `climb.sends`, `climb.unwitnessed_sends` |
| `identifiers` | How many sends failed, and how many there were, for each identifier in the climb. That's a frame's content before its first `#`, or all of it if there's none. The most failures come first, and ties go by which was sent first. Ten are printed, and then the number of the rest, but the caller gets them all. | `climb.identifiers`, each with `name`, `failed_sends` and `sends` |
| `witnesses` | The other nodes that had an error in a failed send and weren't bus-off, with how many each saw, or `none`. The most come first, and ties go in the order that the trace first named the nodes. | `climb.witnesses`, each with `node` and `failed_sends` |
| `away` | The line of the recovery, or `to the end` if the trace ended first. Then everyone's frames, and this node's conflicts, after the bus-off and before then. | `away.recovery_line`, which is none if there wasn't one, `away.frames`, `away.conflicts` |

The memory for outages grows with their number, and with the different identifiers and witnesses in a climb. It doesn't grow with the number of sends in a climb, or with climbs that fell back to zero. So put what keeps changing after a `#`: a climb of nine million sends took 13 MB with one identifier, and 165 MB with a million. A counter that keeps crossing 127 still adds a change to the timeline each time.

## Traces
A trace is UTF-8 text with one event on each line, in the order they happened. Tab is the only control character that a line may have, and a word that begins with `#` starts a comment.

```text
frame engine 0C0#1A2B                 # engine sent this, and nobody saw an error
recessive 11                          # 11 recessive bits in a row
frame brake 120#0A errors brake dash  # a transmit error at brake, and a receive error at dash
dominant 6                            # 6 dominant bits outside any frame
```

A frame has its sender, any one word but `errors` for what was sent, and the nodes that had an error, if any. It's a success for every other node. Nodes needn't be declared, and their names are made of ASCII letters, digits, `_`, `-` and `.`. A count of bits can be 0 to 2^56.

Only `recessive` lines count toward recovery, so record the gaps between frames. Neighboring ones join up, 22 bits in a row are two runs, and a frame or a dominant bit loses the unfinished run. NOTES.md lists the other rules that the spec doesn't give.

Two rules catch a recording that was cut off, or never began. They're for files, so `replay_text` has neither.
- A file that isn't empty must end with a line feed. Otherwise it's refused as `:cut_off(line)`, with the number of its last line, whatever that line has in it. A bad line before it is reported instead, and an unfinished line that's over the limit is reported as too long.
- A file that has no event, and no other problem, is refused as `:no_events`. Any `frame`, `recessive` or `dominant` line is an event, even with a count of 0.

A cut that falls exactly at the end of a line can't be seen, so the lines before it pass for the whole trace.

A recorder that loses power and then carries on in the same file can run two lines together. So in a file or a text, a line is bad if a node's name in it is, or ends with, `recessive` or `dominant`. Its mistake is `:run_together(name)`, which prints as `line 32: brakerecessive isn't a node's name, so two lines may have run together`. Capitals matter, and names such as `subframe`, `Dominant` and `dominant-2` are good. Other joins can still pass, such as `frame brake 1 errors brakeframe dash 2`, or a line that runs on from a comment.

Files are read a line at a time. The work grows with lines times nodes, and the memory with changes, conflicts and outages. Ten million good frames among 32 nodes (400 MB) took 7 seconds and under 15 MB of memory, and 440,000 changes among 110 nodes took 56 MB. Printing those took 740 MB, since each change is printed with all of its frame's errors.

## What's proved
These rules are proved for each event that's replayed, with any number of nodes and stretches of any length. rules.stet spells them out bit by bit. Getting from a trace's text to its events, and handing the timeline back to you, are partly proved and partly only tested. The table below says which is which.

- A transmit error adds 8, a receive error adds 1, and a success takes 1 off its own counter, but never below zero. Frames don't move a bus-off node's counters. A node that's first named late in a trace counts just as if it had been known from the start.
- A node is bus-off exactly when its transmit counter is above 255, and otherwise passive exactly when either counter is above 127.
- Only a frame that it sent, with an error of its own, takes a node off the bus.
- A bus-off node comes back on its 128th complete run of 11 recessive bits and not before, active and with both counters at zero. Its change names that very bit. It doesn't matter how a stretch is split among `recessive` lines, and 1,408 bits in a row leave no node bus-off.
- Each event yields one change for each node whose state it changed, with the right line, states, counters and cause, and yields no others. They're in the order that they happened, and ties are in the order that the trace first named their nodes. Earlier changes stay as they were, and every node is in the state that its latest change gave it, or active if it has none.
- A node gets a conflict exactly when a frame names it while it's bus-off.

These are proved of each finished timeline, whether it's of a text, a file or the lines before a refused one:

- Every change to bus-off has exactly one outage, in the same order, and there are no other outages. It has that change's node and line, and the line of the node's next recovery, or none if there isn't one.
- Eight times an outage's failed sends, less its good ones, is exactly the transmit counter at the bus-off. Its identifiers' counts sum to its failed sends and its sends.

The rest of an outage is only tested: where its climb begins, and so how many sends it has, which identifier each send is counted under, the witnesses, the order of both lists, and the frames and conflicts of the time away. So is the limit on memory.

For reading traces and returning the answers, the proofs go this far:

| Part | Proved | Only tested |
|-|-|-|
| Reading a line | If a line's words are accepted, its event has just the sender, content, set of errors or count that they spell. No node that it names ends with `recessive` or `dominant`, and its content isn't `errors`. | Finding the words, dropping comments, the order of a frame's errors, and which other lines are accepted or refused, and why |
| `replay_text` | Each line is replayed once, in order and under its own number. It fails exactly when a line is refused. The nodes that it returns are as the rules say after all of the events. | Which bad line its failure names, and the changes and conflicts that it returns |
| `replay_file` | It reads only the file that was asked for, and at most once. It succeeds exactly when the read finished, no line was refused, an event was replayed, and the file could be looked at and wasn't seen to change. A line is only replayed after a check that it ends with a line feed. | That every line is looked at, under its own number. That a cut-off file or too long a line is noticed. That the nodes, changes and conflicts are what `replay_text` would give, and which problem it reports |
| A file that changes | A file only gets a timeline, whole or partial, if the handle gave the same size and modification time before the read and after it. It's refused as changed exactly when two such looks differed, and then has no `partial`. | That a write changes what the handle gives, and that a file which gets no timeline anyway is looked at again |
| Before a refused line | Neither a refused line nor any later one is replayed. A refused file has a `partial` exactly when its problem names a line and an event was replayed. Its `refused_line` is the line that the problem names. | That its timeline is what `replay_text` would give for the earlier lines, and that a disk's failure is reported as one |
| `replay_folder` | It fails only if the folder can't be listed. Every name in the listing gets a report, unless it's hidden or a folder. It reads files with the same function as `replay_file`. | That the list has each file's own verdict and `partial`, in order of name, and nothing else |
| The demo | Given a folder, it exits with 0 exactly when `replay_folder` gave at least one report, and every one was replayed. | That it's the folder that you typed, and that the code is otherwise 1 |
| Printing | Nothing | All of it |

The tests include a comparison with a separate model that goes bit by bit and counts back through the trace for each outage, every short file against its text, traces that are cut at every byte, each kind of refused line where a long file's pieces meet, limits on memory, a disk that fails at each point of a long file, files that are overwritten as they're read, and a million frames in a real folder.

The compiler checks that the package uses nothing outside itself but reading files, and that it only does so by listing and reading through a handle. That a name or a link can't lead out of the folder is checked at run time, by the handle.

The proofs are about calls that return, so they don't rule out a panic, a hang or running out of memory. Checks at run time panic if a count would overflow 64 bits, or if the package's own records disagree.

# Notes

## Open questions
- Should a trace that's a symbolic link be refused, or read twice? A read-only handle gives a link's own size and time, and not those of the file that it leads to. So if that file is overwritten during the replay, it isn't seen, and can pass for a healthy bus. Refusing links would change the answer for unchanged files, and a second read to compare is against the rule that a file is read once. So links are replayed, and README.md warns of it.

## Rules that must always hold
1. My node's counters are exact: 8 more for a transmit error, 1 more for a receive error, 1 less for a success, and never below zero.
2. Its state follows from its counters alone: bus-off if transmit is above 255, or else passive if either is above 127, or else active.
3. A bus-off node comes back on its 128th complete run of 11 recessive bits, no sooner and no later, and it's then active with both counters at zero.
4. Only its own transmit error takes a node off the bus.
5. The timeline has every change of state, in order, with what caused it, and has no others.
6. A trace that can't be read is reported. It never passes for a healthy bus, and never hides the other traces.
7. My traces are only read, and nothing outside the folder is.
8. If a good trace file is cut at any byte, I get a refusal, the timeline of the whole lines before the cut, or both. Part of a line never counts as an event.
9. A file with no events never gets a timeline.
10. Every bus-off has exactly one outage, with its node, its line and its recovery's line as in the timeline, and there are no other outages.
11. An outage adds up. Eight times its failed sends, less its good ones, is exactly the transmit counter at the bus-off, and its identifiers' counts sum to its failed sends and its sends.
12. Nothing on a refused line, or after it, changes the timeline that I'm given for the lines before it.
13. Giving those timelines changes no verdict. A file that replays gets just the same answer, and one that's refused is still refused, for the same problem.
14. A file that's seen to change while it's being read never gets a timeline, whole or partial. One that stays unchanged is never refused as changed.
15. Given a folder, the demo exits with 0 only if it replayed at least one trace and refused none.

## Other rules
- A trace is in the package's own format, which README.md gives.
- Only the recessive bits that the trace records count toward recovery. A frame's own tail doesn't.
- A long recessive stretch is several runs, which don't overlap: 22 bits are two runs, and 1,408 are all 128.
- The trace alone says who saw an error. A frame is a success for every node at which it records none, even if the sender had one.
- A success comes off the counter for the node's part in the frame: transmit for the sender, and receive for the others.
- If the trace has a bus-off node sending or seeing an error, its counters stay as they are, the other nodes count the frame as usual, and the timeline lists a conflict. The trace isn't refused.
- No frame causes a recovery, so the timeline gives the line and the bit that completed the 128th run.
- A trace doesn't declare its nodes, and capitals matter. So `frame brake 1 errors Brake` is a success for brake and a receive error at a new node.
- A name with a character that isn't allowed is reported for that, even if it also ends with `recessive` or `dominant`.
- Each printed change lists all of its frame's errors, so that each line can be read alone.
- A file's line is refused if it's over 1 MiB, counting its line ending, unless the caller sets another limit.
- Every node starts each trace error-active, with both counters at zero. Traces don't affect each other.
- The receive counter has no ceiling, and a success only ever takes 1 off it.
- A dominant bit or a frame loses the unfinished run, but not the runs that were complete.
- Changes that happen at the same moment are listed in the order that the trace first named their nodes.
- The conflicts of one frame are listed in the order that its line names them, so the sender's comes first.
- A printed timeline has a line's conflicts before its changes.
- Any Unicode space parts two words, even a no-break space.
- Line and paragraph separators, and marks that change the direction of text, are refused as control characters, even in a comment.
- Byte order marks at the very start of a trace are ignored.
- Outages are in the order that their nodes went bus-off.
- A climb runs from the failed send that last took the node's transmit counter up from zero to the bus-off, and includes both. What a node sends while bus-off is in no climb.
- A send failed exactly when its sender had an error. Its witnesses are the other nodes that had an error in that frame and weren't bus-off, so a good send has none.
- A frame's identifier is its content before the first `#`, or all of it if there's none. Capitals matter.
- A climb lists every identifier that the node sent in it. The most failures come first, and ties go by which was sent first in the climb.
- A climb's witnesses go by how many failed sends each saw, the most first, and ties are in the order that the trace first named the nodes.
- The time away counts every frame after the bus-off and before the recovery or the trace's end, whoever sent it, and only the node's own conflicts.
- A printed outage has its first ten identifiers and the number of the rest, and every witness.
- Finding outages may take memory for each outage, and for each different identifier and witness in a climb. It takes none for each send, and keeps none for a climb that fell back to zero.
- Two timelines are equal if their changes, conflicts, nodes and outages are. A climb that never reached bus-off is no part of one.
- A folder's file that's cut off, or has a bad or too long line, also gets the timeline of the lines before that one, if they have an event. `at the end` and `to the end` then mean the end of those lines.
- A file that can't be opened, or whose disk fails partway, gets its refusal alone. So does a text, or a file that's replayed by name.
- What can't be opened, because it's a folder, a pipe or denied, isn't being read, so it's never refused as changed.
- A file whose size and time can't be looked at, before the read or after it, is refused as unreadable.
- A file is read once, and the reading stops at its refused line.
- The demo prints such a timeline, or its outages, after the refusal and a line such as `before line 17:`. It still exits with 1.

# Notes

## Open questions
There are none.

## Rules that must always hold
1. My node's counters are exact: 8 more for a transmit error, 1 more for a receive error, 1 less for a success, and never below zero.
2. Its state follows from its counters alone: bus-off if transmit is above 255, or else passive if either is above 127, or else active.
3. A bus-off node comes back on its 128th complete run of 11 recessive bits, no sooner and no later, and it's then active with both counters at zero.
4. Only its own transmit error takes a node off the bus.
5. The timeline has every change of state, in order, with what caused it, and has no others.
6. A trace that can't be read is reported. It never passes for a healthy bus, and never hides the other traces.
7. My traces are only read, and nothing outside the folder is.
8. If a good trace file is cut at any byte, I get either a refusal or the timeline of the whole lines before the cut. Part of a line never counts as an event.
9. A file with no events never gets a timeline.

## Other rules
- A trace is in the package's own format, which README.md gives.
- Only the recessive bits that the trace records count toward recovery. A frame's own tail doesn't.
- A long recessive stretch is several runs, which don't overlap: 22 bits are two runs, and 1,408 are all 128.
- The trace alone says who saw an error. A frame is a success for every node at which it records none, even if the sender had one.
- A success comes off the counter for the node's part in the frame: transmit for the sender, and receive for the others.
- If the trace has a bus-off node sending or seeing an error, its counters stay as they are, the other nodes count the frame as usual, and the timeline lists a conflict. The trace isn't refused.
- No frame causes a recovery, so the timeline gives the line and the bit that completed the 128th run.
- A trace doesn't declare its nodes, and capitals matter. So `frame brake 1 errors Brake` is a success for brake and a receive error at a new node.
- Each printed change lists all of its frame's errors, so that each line can be read alone.
- A file's line is refused if it's over 1 MiB, counting its line ending, unless the caller sets another limit.
- Every node starts each trace error-active, with both counters at zero. Traces don't affect each other.
- The receive counter has no ceiling, and a success only ever takes 1 off it.
- A dominant bit or a frame loses the unfinished run, but not the runs that were complete.
- Changes that happen at the same moment are listed in the order that the trace first named their nodes.
- The conflicts of one frame are listed in the order that its line names them, so the sender's comes first.
- A printed timeline has a line's conflicts before its changes.
- Any Unicode space parts two words, even a no-break space.
- Line and paragraph separators, and marks that change the direction of text, are refused as control characters, even in a comment.
- Byte order marks at the very start of a trace are ignored.

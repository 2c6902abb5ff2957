# Notes

## Rules that must always hold
1. My node's counters are exact: 8 more for a transmit error, 1 more for a receive error, 1 less for a success, and never below zero.
2. Its state follows from its counters alone: bus-off if transmit is above 255, or else passive if either is above 127, or else active. So only its own transmit error takes it off the bus.
3. A bus-off node comes back on its 128th complete run of 11 recessive bits, no sooner and no later, and it's then active with both counters at zero.
4. The timeline has every change of state, in order, with what caused it, and has no others.
5. Every bus-off has exactly one outage, with its node, its line and its recovery's line as in the timeline, and there are no other outages.
6. An outage adds up. Eight times its failed sends, less its good ones, is exactly the transmit counter at the bus-off, and its identifiers' counts sum to its failed sends and its sends.
7. My traces are only read, and nothing outside the folder is.
8. A trace that can't be read is reported. It never passes for a healthy bus, and never hides the other traces.
9. Nothing on a refused line, or after it, changes the timeline that I'm given for the lines before it, and part of a file's line never counts as an event. So if a good trace file is cut at any byte, I get a refusal, the timeline of the whole lines before the cut, or both.
10. A file with no events never gets a timeline.
11. A file that's seen to change while it's being read never gets a timeline, whole or partial. One that stays unchanged is never refused as changed.
12. Given a folder, the demo exits with 0 only if it replayed at least one trace and refused none.

## Other rules
- The receive counter has no ceiling.
- The conflicts of one frame are listed in the order that its line names them, so the sender's comes first. A printed timeline has them before that line's changes.
- Two timelines are equal if their changes, conflicts, nodes and outages are. A climb that never reached bus-off is no part of one.
- Capitals matter in an identifier, as they do in a node's name.
- A name with a character that isn't allowed is reported for that, even if it also ends with `recessive` or `dominant`.
- Any Unicode space parts two words, even a no-break space. A zero-width space isn't one, so `errors` between two of those is part of a frame's content.
- Line and paragraph separators, and marks that change the direction of text, are refused as control characters, even in a comment.
- Byte order marks at the very start of a trace are ignored.
- What can't be opened, because it's a folder, a pipe or denied, isn't being read, so it's never refused as changed.
- A file whose size and time can't be looked at, before the read or after it, is refused as unreadable.
- A symbolic link to a subfolder gets no report, just as the subfolder doesn't.

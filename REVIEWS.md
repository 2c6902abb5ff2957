# Reviews

## 2027-01-07, at 77812af: no bug found

### What I tried
- 1,500 random traces against a bit-by-bit model, written for this review. They had up to 40 nodes, many ties, 3,702 outages, and 507 timelines before a cut, bad or too long line. Every printed line agreed, with and without `--outages`.
- Odd text: CR LF, lone CRs, UTF-16, byte order marks, a tail of zero bytes, nodes named `frame` or `errors`, and counts at and past 2^56.
- Odd folders: names that aren't UTF-8 or have control characters, 50,000 files, links that lead in, out and in a loop, and the demo's output sent into the folder that it reads.
- A file that's replaced, truncated, rewritten, added to or removed during its replay. Each got the whole answer for the file as it was opened, or a refusal.
- Sizes: ten million frames took 7 s and 13 MB. Two million conflicts, two million changes, 100,000 outages and a million identifiers each took under 3 s.
- README.md's two examples in a new project, names that lead out of the folder, and line limits from 0 to 2^56.

### For the owner to decide
None of these breaks a written rule, but the first four can give a wrong answer with no warning. F is the line `frame brake 120#0A errors brake`.

1. **A recorder that loses power, and then carries on in the same file, can hide an outage.** Take 31 F, one more F with no line ending, and then `recessive 11` and a line ending. The last two join into `frame brake 120#0A errors brakerecessive 11`, which is a good line. So brake's 32nd failure counts as a success, `brakerecessive` and `11` become nodes, and the demo says `no node went bus-off` and exits with 0. Of the 31 places where that F can be cut, 12 pass like this, and the rest are refused. README.md doesn't mention it. Does your recorder ever add to an old file?
2. **Two kinds of cut aren't noticed,** as README.md says. A file that's cut exactly at the end of a line passes for a whole one. And `replay_text` of 31 F and then `frame brake 120#0A` counts that cut line as a success, leaving brake at tx 247.
3. **A space before a frame's `#` turns its errors into a comment.** 32 lines of `frame brake 120 #0A errors brake` leave brake error-active, with tx 0.
4. **A misspelled node is a new node,** as NOTES.md says, so `frame brake 1 errors Brake` is a success for brake. Should a trace be able to declare its nodes?
5. **The demo's error for a mistyped folder doesn't name it.** `demo nope` says `error: ".": no such file or folder`.
6. **A counter that keeps crossing 127 takes memory,** as README.md says. A 27 MB trace with two million such changes took 530 MB with `--outages`, which prints none of them, and 980 MB without.

## 2027-01-07, at df09236: one bug

### Bug: a trace that's overwritten during its replay can pass for a healthy bus
**Input.** Two recordings, whose lines are all 32 bytes long. Brake goes bus-off at the end of one, and at the start of the other. The second is written over the first, in place, while the demo is reading it:

```sh
f() { yes 'frame brake 120#0A errors brake' | head -n 32; }
g() { yes 'frame brake 120#0A # no errors.' | head -n 10000000; }
mkdir t; { g; f; } > t/a; { f; g; } > new
tmp/demo --outages t &  # This takes 2 s.
sleep 0.3; dd if=new of=t/a bs=1M conv=notrunc; wait $!
```

**The right answer** is the old recording's `line 10000032: brake went bus-off`, the new one's `line 32: brake went bus-off`, or a refusal. The file had an outage in it at every moment. By rule 6 in NOTES.md, a trace that can't be read is reported, and never passes for a healthy bus.

**What it did.** It printed `no node went bus-off` and exited with 0, in 5 runs of 5. That's the answer for the old recording's start joined to the new one's end.
- A plain `cp new t/a` can do it too. With 110 nodes and 50,000 such lines, and the copy started at different moments of the replay, 14 runs of 20 gave that answer, and 6 were refused as `it's busy`. With 400,000 lines, 1 run of 20 gave it.
- If the two recordings' lines don't line up, it may blame a line that neither has, as in `line 1941936: expected frame, recessive or dominant, not frake`.

So the review above was too hopeful in saying that a rewritten file gets its whole answer or a refusal.

### What else I tried
- Every Unicode space, control and format character, between words, in a name, in a frame's content and in a comment.
- 30 odd file names, links to subfolders and hidden files, absolute links, a folder that's reached through a link, and a full disk for the output.
- A caller in a new project, with a handle on one file, a handle with a size limit, odd names for `replay_file`, four tasks at once, and deadlines. A deadline gave refusals, with no partial. `stet prove deps` and `stet release` passed there.
- An outage and a cut after line 2^32, a line that names one node 500,000 times, 400,000 tied identifiers, and 2,048 nodes that are all bus-off at once.
- Times from 32 to 32,000 nodes. They grow with lines times nodes, as README.md says.

Not tried: real file permissions, or a real failing disk.

### For the owner to decide
None of these breaks a written rule, but each can hide an outage with no warning.

1. **A folder that changes during its replay can lose a trace.** While a long `a` was being read, I renamed `b`, which had an outage, to `b.1`, and began a healthy new `b`, as a recorder that rotates its files would. The demo reported `a` and the new `b`, never named `b.1`, and exited with 0. Replacing the whole folder, or repointing a link to it, gave the old folder's `a` and the new one's `b`, and left out the new one's `c`. Do you replay a folder while it's being recorded to?
2. **A folder with no traces directly in it looks like a success.** If it's empty, or its traces are all in subfolders such as `day1/`, the demo prints nothing and exits with 0. README.md says that only files directly in the folder are replayed. But an empty file is refused, so should an empty folder be?
3. **Zero-width characters don't part words.** With U+200B, the zero-width space, on both sides of `errors` in `frame brake 1 errors brake`, the errors become part of the content, and the frame is a success. NOTES.md says that any Unicode space parts two words, though Unicode doesn't count this one as a space. With it on just one side, the line is refused.

# Reviews

## 2027-01-07, at 77812af: no bug found

### What I tried
- 1,500 random traces against a bit-by-bit model, written for this review. They had up to 40 nodes, many ties, 3,702 outages, and 507 timelines before a cut, bad or too long line. Every printed line agreed, with and without `--outages`.
- Odd text: CR LF, lone CRs, UTF-16, byte order marks, a tail of zero bytes, nodes named `frame` or `errors`, and counts at and past 2^56.
- Odd folders: names that aren't UTF-8 or have control characters, 50,000 files, links that lead in, out and in a loop, and the demo's output sent into the folder that it reads.
- A file that's replaced, truncated, rewritten, added to or removed during its replay. Each got the whole answer for the file as it was opened, or a refusal.
- Sizes: ten million frames took 7 s and 13 MB. Two million conflicts, two million changes, 100,000 outages and a million identifiers each took under 3 s.
- README.md's two examples in a new project, names that lead out of the folder, and line limits from 0 to 2^56.

### For the owner to decide
None of these breaks a written rule, but the first four can give a wrong answer with no warning. F is the line `frame brake 120#0A errors brake`.

1. **A recorder that loses power, and then carries on in the same file, can hide an outage.** Take 31 F, one more F with no line ending, and then `recessive 11` and a line ending. The last two join into `frame brake 120#0A errors brakerecessive 11`, which is a good line. So brake's 32nd failure counts as a success, `brakerecessive` and `11` become nodes, and the demo says `no node went bus-off` and exits with 0. Of the 31 places where that F can be cut, 12 pass like this, and the rest are refused. README.md doesn't mention it. Does your recorder ever add to an old file?
2. **Two kinds of cut aren't noticed,** as README.md says. A file that's cut exactly at the end of a line passes for a whole one. And `replay_text` of 31 F and then `frame brake 120#0A` counts that cut line as a success, leaving brake at tx 247.
3. **A space before a frame's `#` turns its errors into a comment.** 32 lines of `frame brake 120 #0A errors brake` leave brake error-active, with tx 0.
4. **A misspelled node is a new node,** as NOTES.md says, so `frame brake 1 errors Brake` is a success for brake. Should a trace be able to declare its nodes?
5. **The demo's error for a mistyped folder doesn't name it.** `demo nope` says `error: ".": no such file or folder`.
6. **A counter that keeps crossing 127 takes memory,** as README.md says. A 27 MB trace with two million such changes took 530 MB with `--outages`, which prints none of them, and 980 MB without.

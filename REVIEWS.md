# Reviews

## 2027-01-07, at b3d9cd6
**No bug found.**

### What was tried
Everything was run from C, against the library from `stet release`. A take is written as `start`/`punch_start`/`punch_end`/`end`.
- **A million random sessions against a new model** that works a sample at a time. Every instruction, position and take list matched, and nothing was allocated within the reserve. They had all 17 kinds of event, many on one sample, with random bytes in the unused fields. They ran in blocks of 0 to 64, at the song's start, across 2^31 and 2^32, and at its end. Each of the nine flaws was mixed in, gave the right flaw and index, and lost nothing.
- **The ticket's cases 1 to 7** in blocks of 1, 7 and 4,096, and case 8's refusals. Also a loop that equals the punch or ends at its start, a count-in straight into the punch, a stop at the punch's end, and a locate or a stop and record in mid-punch.
- **README.md's example and the demo,** which print what it says.
- **Large inputs.** Eight hours of a half-second loop on 128 tracks took under 3 seconds, with no reserve, a full one, or one topped up on every block. A block with events on 4,096 samples and 65,535 tracks took 2.4 seconds. A count-in of 65,535 beats in 2^32 - 1 samples had every click in its place. A block on 128 tracks took 0.6 to 1.1 microseconds.
- **Threads:** four controllers at once, and one handed to a thread with a 16 KB stack.

### For the owner to decide
The program does what README.md and NOTES.md say in each of these, but each could hurt a user.
1. **A hold on playback doesn't stop a howl during the punch.** This is the open question in NOTES.md. Arm track 0, set the punch points 100 to 200, `hold_playback` and record: the track is live from 100 to 200. With no punch points it's live for the whole recording, and pressing `hold_playback` during the howl gives no instruction. The ticket would keep it on playback whenever the song rolls, and SPEC.md would have it live throughout the punch. Which should win?
2. **A wrong count for `reserve` aborts the workstation in mid-take.** With a take open, `punch_Controller_reserve(&controller, -1, 256)` asks for 256 GiB, and the process aborted. README.md says that running out of memory aborts. But a block size of -32 is refused, and a caller that tops up by "wanted minus used" could make the same slip here. Should `reserve` be able to fail?
3. **Leaving out a refused event can record over the wrong part of the song.** With no punch points, one block gives `set_punch` 200 to 100 and `record`, and `stop` comes at 300. Given again without the bad event, as README.md advises, it punches 0/0/300/300. README.md warns of that one, but a refused `locate` does the same. Should the advice be to leave out the `record` too?
4. **Looping exactly the phrase loses its handles.** With the loop and the punch points both 100 to 200, a lead of 20 and a tail of 30, every take from the second is 100/100/200/200. README.md says to leave room inside the loop, but nothing tells the engineer at the time. Should it?

Two other gaps that README.md names were tried, and the owner has already settled both. A take counts a block whose audio never came, and takes are never freed, which came to 472 MB in the eight hours above.

# Reviews
Each describes the program as it was at its commit. The owner has since decided all seven cases below, and README.md and NOTES.md say what holds today.

## 2027-01-07, at b3d9cd6
**No bug found.**

### What was tried
Everything was run from C, against the library from `stet release`. A take is written as `start`/`punch_start`/`punch_end`/`end`.
- **A million random sessions against a new model** that works a sample at a time. Every instruction, position and take list matched, and nothing was allocated within the reserve. They had all 17 kinds of event, many on one sample, with random bytes in the unused fields. They ran in blocks of 0 to 64, at the song's start, across 2^31 and 2^32, and at its end. Each of the nine flaws was mixed in, gave the right flaw and index, and lost nothing.
- **The ticket's cases 1 to 7** in blocks of 1, 7 and 4,096, and case 8's refusals. Also a loop that equals the punch or ends at its start, a count-in straight into the punch, a stop at the punch's end, and a locate or a stop and record in mid-punch.
- **README.md's example and the demo,** which print what it says.
- **Large inputs.** Eight hours of a half-second loop on 128 tracks took under 3 seconds, with no reserve, a full one, or one topped up on every block. A block with events on 4,096 samples and 65,535 tracks took 2.4 seconds. A count-in of 65,535 beats in 2^32 - 1 samples had every click in its place. A block on 128 tracks took 0.6 to 1.1 microseconds.
- **Threads:** four controllers at once, and one handed to a thread with a 16 KB stack.

### For the owner to decide
The program does what README.md and NOTES.md say in each of these, but each could hurt a user.
1. **A hold on playback doesn't stop a howl during the punch.** This is the open question in NOTES.md. Arm track 0, set the punch points 100 to 200, `hold_playback` and record: the track is live from 100 to 200. With no punch points it's live for the whole recording, and pressing `hold_playback` during the howl gives no instruction. The ticket would keep it on playback whenever the song rolls, and SPEC.md would have it live throughout the punch. Which should win?
2. **A wrong count for `reserve` aborts the workstation in mid-take.** With a take open, `punch_Controller_reserve(&controller, -1, 256)` asks for 256 GiB, and the process aborted. README.md says that running out of memory aborts. But a block size of -32 is refused, and a caller that tops up by "wanted minus used" could make the same slip here. Should `reserve` be able to fail?
3. **Leaving out a refused event can record over the wrong part of the song.** With no punch points, one block gives `set_punch` 200 to 100 and `record`, and `stop` comes at 300. Given again without the bad event, as README.md advises, it punches 0/0/300/300. README.md warns of that one, but a refused `locate` does the same. Should the advice be to leave out the `record` too?
4. **Looping exactly the phrase loses its handles.** With the loop and the punch points both 100 to 200, a lead of 20 and a tail of 30, every take from the second is 100/100/200/200. README.md says to leave room inside the loop, but nothing tells the engineer at the time. Should it?

Two other gaps that README.md names were tried, and the owner has already settled both. A take counts a block whose audio never came, and takes are never freed, which came to 472 MB in the eight hours above.

## 2027-01-07, a second review, at b33b296
**No bug found.** The four cases above are still open.

### What was tried
This looked where the first review didn't, again from C.
- **Other ways to build and load it.** 100,000 random sessions, on 0 to 65 tracks, gave the same answers from `stet release`, `stet build`, `--dev`, `--min --no-try` and `--shared`. So did callers built as C99, as C++, at `-O0`, with LTO, statically and without punch_rt.c, and a plugin that was loaded, unloaded and loaded again. The header from before holds is refused by the linker.
- **Memory.** In those sessions the controller was moved after every block, and the events were freed at once and had their unused bytes uninitialized. The address and undefined-behavior sanitizers found nothing, and nor did valgrind in 3,000 sessions.
- **The ticket's "with no hold, every answer is as today".** 300,000 sessions gave the same instructions, refusals, positions and takes as the library at 7e93602, before holds.
- **The audio thread.** An hour of a half-second loop on 128 tracks, in blocks of 64, made no system call within the reserve, and kept the caller's flush-to-zero mode. The slowest block took under 0.5 ms of the 1.3 that it has, with or without enough reserve.
- **Twenty sessions read by hand,** in blocks of 1, 7 and 4,096. They had loops that miss, cut or begin inside the phrase, a punch extended one sample late, presses during a count-in, holds at the song's end, and -1 for the handles and the count-in's length.
- **The demo** at every block size from 2 to 600, at its own boundaries, and with bad arguments.

### For the owner to decide
The program does what README.md and NOTES.md say in each of these, but each could hurt a user.

5. **Record stays on after the phrase, so listening back records again.** Arm track 0, set the punch points 100 to 200, and record. At 300, locate to 0 and press `play`. The singer hears her microphone in place of the phrase, and pass 2 has a new take punched from 100 to 200. The good take is kept, but a workstation that uses the latest would replace it with silence. `clear_punch` at 300 instead punches from 300 until the stop. Only NOTES.md says this, and no instruction or export tells the workstation that record is still on. Should record go off after the punch when there's no loop, or should README.md warn of it?
6. **A `stop` that's stamped one sample early can be held for a day.** An offset of -1 arrives as 4,294,967,295, and is refused as `outside_block`. README.md and punch.h advise holding a press that doesn't fit for the next block. A caller that did so, taking the block's 512 off the offset each time, recorded for 24.9 hours at 48 kHz before the stop came. README.md does say elsewhere to give offset 0 to a press that came between blocks. Should the advice be to give a held press offset 0 too?
7. **Outgrowing the reserve can drop audio where `realloc` copies.** README.md says that `process` then "allocates, and loses nothing". With its example's reserve of 4,096 takes and an allocator that copies, the hour above had 4 or 5 late blocks, each time with the worst at a loop's jump, in mid-recording, taking 17 ms. With glibc's own allocator none was late. The reserve's pages also aren't touched beforehand, so that hour had 14,400 page faults within a full one. Should README.md say to reserve for the whole session, and to lock the memory?

A caller can catch the abort in case 2 with `punch_TRY`, but the controller and its list of takes are then lost.

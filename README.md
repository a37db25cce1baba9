# punch
This library tells a recording program when to play, what to record and what the musician should hear, to the exact sample. It's written in Stet, and called from C.

When a singer wants to replace one phrase of a song, the engineer plays the song from a little earlier, records over just that phrase, and lets the song run on. That's called **punching in.** The singer hears the old recording up to the phrase, and her own microphone during it. The engineer may count her in first, loop the phrase so that she can try it several times, or press record at the last second.

The recording program, which is called the **workstation** here, keeps all the audio, the disk writing and the device timing. It handles audio in **blocks** of samples. Before each block, it reports the engineer's presses to the library's controller as **events,** and gets back **instructions** to carry out.

These are the other words that you'll need:
- A **position** counts samples from the start of the song, and an **offset** counts them from the start of a block. A span of positions includes its start but not its end.
- The song **rolls** while it's playing. A **count-in** is a few clicks that come before it starts to roll.
- A track is **armed** when the engineer has chosen it for recording. Only an armed track ever **captures,** which means that its input is written to disk.
- The **punch** is the part that replaces the phrase. It's where the song rolls and record is on. If the engineer has set **punch points,** it's limited to the span between them.
- A **pass** is one unbroken run of the song. Every start and every jump begins one, whether the jump is a loop's or a move to another position, and even if nothing is captured.
- A **take** is what one track captured without a break, within one pass. It's **open** until the library closes it. So each pass of a loop makes its own take, and a track that's punched in twice in a pass has two.
- A track is **live** when the musician hears its microphone, and on **playback** when she hears what's already recorded on it.

## Try it
[This example](hosts/c/example.c) arms track 3, sets the punch points to 100 and 400, and presses record 10 samples into a block of 512.
```c
#include <inttypes.h>
#include <stdio.h>
#include "punch.h"

int main(void) {
  // Tracks 0 to 7, blocks of up to 4,096 samples, and loops of at least half a second at 48 kHz.
  punch_Controller controller;
  punch_Controller_new(8, 4096, 24000, &controller);

  // Reserve for the whole session before rolling. Here that's up to 8,000 passes on all 8 tracks, which is over
  // an hour of the shortest loop, with changes on up to 16 samples of a block.
  punch_NothingOrBadReservation room = punch_Controller_reserve(&controller, 8000 * 8, 16 * (3 * 8 + 2));
  if (room.kind == punch_NothingOrBadReservation_failed) return 1;

  // Each event begins with its offset in the block.
  punch_Event events[] = {
    {0, {.kind = punch_command_arm, .arm = 3}},
    {0, {.kind = punch_command_set_punch, .set_punch = {.start = 100, .end = 400}}},
    {10, {.kind = punch_command_record}},
  };
  punch_NothingOrBadEvent result = punch_Controller_process(&controller, 512, (punch_EventSlice){events, 3});
  if (result.kind == punch_NothingOrBadEvent_failed) puts("refused");  // README.md's "Limits and refusals" has advice.

  punch_InstructionSlice instructions = punch_Controller_instructions(&controller);
  for (size_t i = 0; i < instructions.size; i++) {
    const punch_Action *action = &instructions.data[i].action;
    printf("at %3" PRIu32 ": ", instructions.data[i].offset);
    switch (action->kind) {
      case punch_Action_play: printf("play from %" PRId64 "\n", action->play.start); break;
      case punch_Action_stop: puts("stop"); break;
      case punch_Action_click: puts("click"); break;
      case punch_Action_monitor:
        puts(action->monitor.source == punch_Source_live ? "hear live" : "hear playback");
        break;
      case punch_Action_capture: printf("capture track %" PRId64 "\n", action->capture.track); break;
      case punch_Action_close_take:
        printf("close the take from %" PRId64 " to %" PRId64 "\n", action->close_take.start, action->close_take.end);
        break;
    }
  }

  punch_drop_Controller(&controller);
}
```
With `stet` and a C compiler installed, run these commands in this folder. The first builds the library and its header into out/.
```sh
stet release punch.stet --lib c -o out
cc -O2 -iquote out hosts/c/example.c out/punch_rt.c out/libpunch.a -pthread -o out/example
out/example
```
The example prints:
```text
at   0: hear live
at  10: play from 0
at  10: hear playback
at 110: hear live
at 110: capture track 3
at 410: close the take from 100 to 400
at 410: hear playback
```
The song starts at offset 10, so it reaches position 100 at offset 110. The armed track is live while the song is stopped, and again for the punch.

[The demo](hosts/c/demo.c) is a small workstation to start your own from. It counts a singer in, loops one phrase, records it with a little extra on each side, and stops partway through the third take. It prints [the same session](hosts/c/demo.expected) whatever block size it's given. It reserves memory for that session before rolling, and follows the [advice on refused events](#limits-and-refusals) by [refusals.h](hosts/c/refusals.h), so copy the two files together.
```sh
cc -O2 -iquote out hosts/c/demo.c out/punch_rt.c out/libpunch.a -pthread -o out/demo
out/demo 256
```

## Calling it
For each block, give its events to `punch_Controller_process` in order of offset, and then carry out the instructions. Both take effect just before the block's sample at their `offset`. Give offset 0 to a press that came between blocks. Events on one sample apply in order, and only their combined effect is carried out.

| Event | What it does |
|-|-|
| `play` | Rolls from the current position, and [leaves record on](#record-stays-on) if it's on |
| `record` | Turns record on. From a stop it counts in and rolls, and while rolling it punches in at once |
| `punch_out`, `stop` | Turn record off. `punch_out` lets a tail run, and `stop` also stops the song |
| `locate` | Moves to a position |
| `arm`, `disarm` | Choose the tracks that capture, even in the middle of a punch |
| `set_punch`, `clear_punch` | Limit the punch to a span |
| `set_loop`, `clear_loop` | Repeat a span |
| `set_count_in`, `clear_count_in` | Give the count-in's beats, and its whole length in samples |
| `set_handles` | Gives the [`lead` and the `tail`](#handles) to capture on each side of the punch |
| `hold_live`, `hold_playback`, `clear_hold` | Choose [what one track hears](#holds) outside the punch, or give that choice back to the song |

| Instruction, in the order that they come on one sample | What the workstation does |
|-|-|
| `close_take` | Stops writing to a take, and keeps it |
| `play`, `stop` | Plays from a position, which begins a numbered pass, or stops playing |
| `click` | Sounds a beat of the count-in |
| `monitor` | Switches a track to `live` or `playback`. Every track begins on `playback` |
| `capture` | Begins writing a track's input to a new take |

`punch_Controller_takes_of_pass` lists one pass's takes, and `punch_Controller_takes` lists them all. out/punch.h documents every function and type.

### Record stays on
**`play` and `locate` leave record on,** and so does the punch's end. So locating back to listen records the phrase again, and the singer hears her microphone in its place. **`clear_punch` then punches in at once. To listen back, press `punch_out` or `stop` first.**

`punch_Controller_is_record_on` says whether record is on, so light the record lamp by it. The answer is as of the last accepted block's end. It's on from `record`, count-in included, until `punch_out`, `stop` or the song's end. While it's off no take begins, though an open one may still be capturing its tail.

### Handles
**Handles** are audio that's captured on each side of the punch, for crossfades and for an early breath or a held note. The **lead** is the handle just before the punch points' start, and the **tail** is the one after the punch. The singer hears playback during both unless her track is [held live](#holds), and the live microphone throughout the punch.

`set_handles` gives a `lead` and a `tail` for all tracks. Each is in samples, from 0 to 4,294,967,295, and begins at 0. It applies from its own sample, to open takes too, but never reopens a closed one. With a lead of 20, a tail of 30 and the punch points 100 to 200:

| Position | Instruction | The take's field |
|-|-|-|
| 80 | `capture` | `start` |
| 100 | `monitor`, to `live` | `punch_start` |
| 200 | `monitor`, to `playback` | `punch_end` |
| 230 | `close_take` | `end` |

**Write all of a take, whatever is being heard, and replace the phrase with just `punch_start` to `punch_end`.** Until a take has a sample of a punch, both of those equal its `end`, and during its punch `punch_end` does. With no handles, they equal `start` and `end`.
- **The lead** needs punch points, and the song rolling with record on. It never reaches back, so a late start, record or arm gives a shorter one, and there's none during a count-in.
- **A lead may come to nothing,** as after an early `punch_out`. Its take is kept, has no tail and replaces nothing.
- **The tail** follows a punch that ends at the punch points or by `punch_out`. Record needn't be on.
- **A take has at most one punch.** Another punch cuts a tail short, and begins a new take on the same sample. A lead waits for the tail to end.
- **A stop, a disarm or a new pass closes a take at once.** So leave room for the handles inside a loop. One that equals the punch has none.

### Holds
A **hold** keeps an armed track on one source in place of the song's choice. Hold it live so that a singer can hear herself before the punch and in the tail, or on playback so that a stop doesn't open her microphone over the speakers. Each of the three events gives its track in the field of the same name, and is refused as `unknown_track` just as `arm` is:
```c
punch_Event hold = {0, {.kind = punch_command_hold_live, .hold_live = 3}};
```

| The track is | Stopped or counting in | Rolling outside the punch, handles included | In the punch |
|-|-|-|-|
| Armed, with no hold | `live` | `playback` | `live` |
| Armed, and held live | `live` | `live` | `live` |
| Armed, and held on playback | `playback` | `playback` | `live` |
| Unarmed, with any hold or none | `playback` | `playback` | `playback` |

- **A track that's held on playback is still live in the punch,** since the singer always hears her microphone there. So turn the speakers down before you record.
- **Every track begins with no hold.** A new hold replaces the old one, and `clear_hold` removes it. Each applies from its own sample.
- **A hold lasts through stops, locates, loops and disarming.** An unarmed track can be given one, which applies whenever it's armed.
- **`monitor` comes only when a track's source changes,** and events on one sample have only their combined effect. So a hold may give no instruction, and `monitor` needn't mark where a punch begins or ends. Read that from the take.

### Limits and refusals
- **The limits are fixed for the controller's life.** `new` takes the largest block and the shortest loop after the track count. Both are in samples, from 0 to 4,294,967,295. Give the largest block that your device can deliver. **Half a second is a good shortest loop,** which is 24,000 at 48 kHz. It limits only what `set_loop` accepts, so a punch, a take or a pass may still be one sample long.
- **A block above the largest is refused** with `block_too_large`, before its events are looked at. The index is -1, so look up no event by it. Nothing has changed, so **keep the presses,** and give them again with a true size. If there really are that many samples, give them in smaller blocks, with each offset counted from its own block's start.
- **A bad event fails the whole block,** and the failure has its index and flaw. Nothing has changed, so give the block again as follows, until it's accepted. That goes for any bytes in an event, even an unknown `kind`. [refusals.h](hosts/c/refusals.h) does all of this.
  - For `outside_block`, **hold that press and those that follow it in its block,** since it may be a good `stop` or `record`. Give them in the same order, at offset 0 of the next block that isn't empty, ahead of that block's own presses. Don't work out a new offset from the old one, since -1 arrives as 4,294,967,295. A block may be empty, but then no press fits in it.
  - For `out_of_order`, **keep the press,** and move it back to its place by offset, after any that have the same one. Don't sort the whole block, which would put a `record` at offset -1 behind the `stop` that followed it.
  - For any other flaw, even `loop_too_short` for a loop below the shortest, **leave out the event and every `record` in that block, and tell the engineer.** Keep the other presses. The old position, punch points or loop stay, so a `record` there could replace the wrong part of the song. **This doesn't guard a record that's already on, or that's pressed in a later block.** After a refused `set_punch`, that one punches between the old punch points, or everywhere if there were none.
- **The library can't check a pointer, a slice's size, or a wrong block size that's within the largest,** and running out of memory aborts the process.
- **Use a controller on one thread at a time.** The slices that it returns last until the next `process` or `reserve`.
- **If the audio device dies,** process a block of one sample with a `stop` in it to close the open takes. A take's `end` counts every block that was processed, even one whose audio never came, so trim the take and its punch to what you wrote.

### Memory and late blocks
**`process` doesn't allocate within what was reserved. Past that it allocates, which can make a block late and drop audio,** though the list loses no take. With only 4,096 takes reserved and an allocator that copies, an hour of a half-second loop on 128 tracks had five late blocks of 64 samples. The worst took 29 ms of its 1.3.

**So reserve for the whole session before rolling.** `reserve` may allocate and copy too, so keep it off the audio thread. It takes two counts:

| Count | What to allow | That hour, at 48 kHz |
|-|-|-|
| Takes, on top of those that there are | One for each armed track on each pass, and another whenever a track begins capturing again in a pass. Every start, locate and loop jump begins a pass | 7,200 passes of 128 tracks are 921,600 |
| Instructions in one block | 3 for each track, and 2 more, for each sample of the block on which something changes | With one such sample to a block, 386 |

That's just enough for that hour. Allow more for restarts, and for a press, a handle or a punch point that shares a block with a jump.
- **Locking the memory is the workstation's job.** `reserve` neither locks its pages nor touches them, so a block can still wait on a page fault within the reserve. On Linux, call `mlockall(MCL_CURRENT | MCL_FUTURE)` before rolling.
- **A reservation is refused if either count is above 16,777,216,** which is `punch_largest_reservation`. So a count of -1 is refused. The failure is `too_many_takes` or `too_many_instructions`, and nothing is allocated or changed. The lists may still grow past that size. **Memory can still run out below it,** which aborts the process: that many takes need 1 GiB, and that many instructions 1.25 GiB.
- **Takes are never freed** until the controller is dropped. Each costs 64 bytes, and a loop adds one for each armed track on each pass, even if it only reaches the lead. So recording a half-second loop on 128 tracks takes about 59 MB an hour. A list that outgrows its reserve may set aside as much again.
- **The time that `process` takes grows with the number of tracks.** For 128, it was measured at about 0.55 microseconds a block in the punch, and 1.1 during a handle.

## What's proved
These promises are proved for any events, any block sizes and anywhere in the song. The first rests on [rules/](rules), which says what a session has to do, one sample at a time: what each button does, when the count-in clicks, when the loop jumps, who captures, where the handles fall, what's heard with each hold or none, and which instructions are due. Those rules could be wrong themselves, so the other promises are stated and proved as well.

**Everything happens on the right sample, whatever the block size.**
- `process` follows the rules. It runs each sample of a block exactly once, and each event takes effect on its own sample. The position, the pass count, the takes and whether record is on are as the rules say.
- The instructions are exactly those that are due, each once and at its own sample's offset, inside the block. They come by offset, then in the order of the table above, and then by track.
- Joining two blocks into one, up to the largest, gives the same instructions on the same samples, and leaves the same session.
- Rolling to the loop's end starts a new pass at its start.

**Only what the engineer asked for is recorded.**
- On each sample, a track captures exactly when it's armed, and the sample is in the lead, the punch or the tail of its open take.
- No take begins unless its track was armed and record was pressed.
- While record is reported off, it stays off and no take begins until it's pressed again.
- After a `stop`, nothing is captured until record is pressed again. After a `punch_out`, no take begins until then, and an open one gains only its tail. If the tail's setting changes meanwhile, the longest setting is the limit.

**The singer hears her microphone throughout the punch.**
- A track that's capturing is live in the punch, whatever its hold. In a handle it's on playback, unless it's held live.
- An unarmed track is never live. One that's held on playback is live only while it captures a punch.

**Nothing that was captured is lost or misreported.**
- No take is ever dropped or shortened, nor is its punch, and a closed one never changes. A take's punch lies within it.
- A take grows only in its own pass, and a pass's list has all its takes and no others.
- A `close_take` has the very take that the list of takes has. A `capture` has that take's id, track, pass and start.
- When a block changes a track's source or its open take, the last instruction about that says what it now is.

**Handles and holds change nothing else.**
- With any handles, the song, the clicks, what's heard, and the tracks, passes and spans that are punched are just as with none. Takes may get other ids, since a lead can change the order in which they begin.
- With a track's holds left out, the song, the takes and every instruction other than that track's `monitor` are the same.

**A bad report is refused, and spoils nothing.**
- A block is refused exactly when it's above the largest or has a bad event. One that's too large gives `block_too_large` and the index -1, and any other gives its first bad event's index. A refusal empties the instructions, and changes nothing else.
- The limits never change. No block above the largest is run, and the song never has a loop below the shortest. A loop of exactly the shortest is accepted.
- A reservation is refused exactly when a count is above 16,777,216. Refused or not, it changes nothing in the session, its takes or its instructions.

**The library doesn't crash, hang or run away.**
- `process` always returns and never crashes, unless memory runs out or there have been 2^63 - 1 passes. `reserve` never crashes unless memory runs out.
- Whatever size is reported, no take gains more than the largest block in one call.
- With no events, the song can't flood the list with passes. In the time that N of the shortest loops would take, it begins at most N + 2.

**The proofs cover the Stet source, from a command to its instructions and takes.** They don't cover the compiler or the C interface. They also take as given which command an event's `kind` and fields stand for, so only a test would notice if two commands were swapped.

The header from `stet release` lists the claims on each function as proved. One from `stet build` lists them as not proved, since that command doesn't prove them. Those that compare calls, such as the one on block sizes, are in [proved.stet](proved.stet) and not in the header. [terms.stet](terms.stet) defines the terms that they use, beside those of rules/.

## What's only tested
- A workstation that does just what it's told plays, hears and writes the right thing on every sample, and is never given an empty take. [tests/sessions.tests](tests/sessions.tests) runs one against a separate model, at the song's start, at its end and in between, with and without handles and holds, and with blocks and loops refused along the way.
- An event's `kind` and fields stand for the right command, and an unknown `kind` counts as bad. A bad event gives the right `flaw`, and a refused reservation blames the right count.
- One sample gives at most 3 instructions for each track, and 2 more. If handles are never set, it's 2 for each track.
- If handles are never set, `punch_start` and `punch_end` equal `start` and `end`.
- The advice on refusals works. [hosts/c/refusal_tests.c](hosts/c/refusal_tests.c) follows it through 20,000 random sessions with slips, wrong offsets and empty blocks. No block that has an event left out turns record on, and no press waits past the next block that isn't empty.
- The C interface works, a refused reservation allocates nothing, and `process` doesn't allocate within the reserve. [hosts/c/tests.c](hosts/c/tests.c) records an hour of a half-second loop on 128 tracks, 65,535 tracks at once with and without handles, and a million passes in one block. It also gives each hold to 65,535 tracks, and reports every unknown `kind` in the middle of a take.

To check all of this yourself, run `stet prove --thorough` and then `stet test --thorough --scripts`.

# Notes

## Open questions
SPEC.md is a short brief. These are the readings that were chosen, and the owner may want others.

- **What is a "last-second punch"?** It's read as record pressed, or the punch points moved, while the song is already rolling. That takes effect on the very sample that it's reported for. It never reaches back to samples that have gone by, since the library holds no audio.
- **Does record override the punch points?** No. While there are punch points, nothing outside them is captured. To go in earlier, move or clear them.
- **What does the singer hear outside the punch?** An armed track plays back while the song rolls, so that the singer hears the lead-in, and is live while stopped or counting in.
- **Should a press with a bad offset be accepted?** Today it's refused, even a `stop` at offset 0 of an empty block, and the workstation has to give it again. The library could instead hold a press at the block's very end for the next sample.
- **Should the workstation be able to report lost audio?** It can't. If the device dies during a block, that block still counts in the open takes, so they end later than their audio does.
- **Should record turn off at the punch's end when there's no loop?** It stays on. So clearing the punch points later in that pass starts capturing at once, and locating back records the phrase again, with no new press of record.
- **Should a change of loop exactly at its end count?** It doesn't. `clear_loop` on the sample of the jump is too late, so the song plays on from the loop's start. And a loop that's set to end just where the song is never repeats.

## Rules that must always hold
1. Only armed tracks ever capture.
2. An armed track captures every sample of the punch, and nothing outside it.
3. Within the limits, punches, loops and count-ins fall on the same samples whatever the block size.
4. Each loop pass makes its own take.
5. Stopping early keeps everything captured so far, and a finished take never changes.
6. The singer hears the live microphone throughout the punch.
7. A bad report from the workstation is refused, and neither crashes it nor spoils the recording. That goes for any bytes in its events, even an unknown `kind`. The pointers and the count of events that it passes have to be true, since no library can check those, and so does a block size that's within the largest.
8. No block above the largest is ever run, and the song never has a loop below the shortest.
9. A refusal loses nothing: open takes go on unbroken in the next good block.

## Other rules that a user would notice
- Events on one sample apply in order, and only their combined effect is carried out. So no take or pass is empty, and a punch out and in on one sample doesn't break a take.
- Record stays on after the punch's end, so that the next loop pass captures too. Play doesn't turn it off.
- Every start or jump begins a pass, even one that captures nothing. Locating while recording goes on in a new take.
- A track can have several takes in one pass, if it's punched in more than once.
- The jump back happens as the loop's last sample is played. Changing the loop on the next sample is too late for that jump, and stopping there leaves the song at the loop's start.
- A loop that ends at or before the song's position is ignored.
- A loop that's empty, backward or starts before 0 is refused as `bad_span`, even if it's also too short.
- Only record from a stop counts in. Play followed by record doesn't, even on one sample.
- Only stop cuts a count-in short. A new count-in setting applies from the next one, and a punch out during it lets the song roll without recording.
- A click that falls between two samples sounds on the earlier.
- An unarmed track is always on playback.
- A block may be empty, but then it can't have events.
- The song begins at position 0, and stops by itself at 2^63 - 1.

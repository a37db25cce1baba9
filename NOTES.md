# Notes

## Open questions
None.

## Rules that must always hold
1. Only armed tracks ever capture.
2. An armed track captures every sample of the punch and of its handles, and nothing else.
3. Within the limits, punches, handles, loops and count-ins fall on the same samples whatever the block size.
4. Each loop pass makes its own take.
5. Stopping early keeps everything captured so far, and a finished take never changes.
6. The singer hears the live microphone throughout the punch, whatever her track's hold.
7. A bad report from the workstation is refused, and neither crashes it nor spoils the recording. That goes for any bytes in its events, even an unknown `kind`. The pointers and the count of events that it passes have to be true, since no library can check those, and so does a block size that's within the largest.
8. No block above the largest is ever run, and the song never has a loop below the shortest.
9. A refusal loses nothing: open takes go on unbroken in the next good block.
10. Handles never change the punch. With any handles, the song, the clicks, what's heard, and the tracks, passes and spans that are punched are just as with none.
11. A hold never changes the song, the clicks, the takes, or what any other track hears.
12. A refused reservation neither crashes the workstation nor changes the recording.
13. While record is reported off, no take begins until it's pressed again.

## Other rules that a user would notice
- Events on one sample apply in order, and only their combined effect is carried out. So no take or pass is empty, and a punch out and in on one sample doesn't break a take.
- A last-second punch, which is record pressed or the punch points moved while the song rolls, takes effect on its own sample. It never reaches back to samples that have gone by.
- Record doesn't override the punch points. To go in earlier, move or clear them.
- The lead is the samples just before the punch points' start, while the song rolls with record on. It never reaches back, and there's none without punch points or during a count-in.
- A take that hasn't reached a punch closes on the first sample that's neither lead nor punch. It's kept, and has no tail. So a loop that ends inside the lead leaves such a take on every pass.
- The tail runs on from a take's punch, even after `punch_out`. No new take begins until record is pressed again.
- A take has at most one punch. Another punch cuts its tail short and begins a new take, but a lead waits for the tail to end.
- Punch points that are moved with no sample left outside them make one punch, and so one take.
- A stop, a disarm or a new pass closes a take at once, so handles never cross a jump. A loop that equals the punch leaves no room for them.
- `set_handles` applies from its own sample, to open takes too, and never reopens a closed one.
- An armed track with no hold plays back while the song rolls outside the punch, even as it captures a handle, and is live while stopped or counting in.
- Outside the punch, an armed track that's held is on that source, whether the song is stopped, counting in or rolling, and in its handles too. So one that's held on playback is live for just the punch.
- Every track begins with no hold. A new hold replaces the old one, and `clear_hold` gives the choice back to the song. Each applies from its own sample.
- A hold lasts through stops, locates, loops, punches and disarming.
- Every start or jump begins a pass, even one that captures nothing. Locating while recording goes on in a new take.
- A track can have several takes in one pass, if it's punched in more than once.
- The jump back happens as the loop's last sample is played. Setting or clearing a loop exactly at its end is too late for that jump, and stopping there leaves the song at the loop's start.
- A loop that ends at or before the song's position is ignored.
- A loop that's empty, backward or starts before 0 is refused as `bad_span`, even if it's also too short.
- Only record from a stop counts in. Play followed by record doesn't, even on one sample.
- Only stop cuts a count-in short. A new count-in setting applies from the next one, and a punch out during it lets the song roll without recording.
- A click that falls between two samples sounds on the earlier.
- An unarmed track is always on playback. It can be given a hold, which applies whenever it's armed.
- A block may be empty, but then it can't have events.
- In the advice on refusals, a press that's been held counts as part of the block that it's given in. So a bad event there takes a held `record` with it, and a held event that proves bad takes that block's own.
- When an event is left out, a `record` in that block goes too even if its offset doesn't fit. It isn't held.
- The song begins at position 0, and stops by itself at 2^63 - 1. Play and record do nothing there.

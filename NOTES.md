# Notes

## Rules that must always hold
- An armed track captures every sample of the punch and of its handles, and nothing else. No other track ever captures.
- Within the limits, punches, handles, loops and count-ins fall on the same samples whatever the block size.
- Each loop pass makes its own take.
- Stopping early keeps everything captured so far, and a finished take never changes.
- The singer hears the live microphone throughout the punch, whatever her track's hold.
- While record is reported off, no take begins until it's pressed again.
- Handles never change the punch. With any handles, the song, the clicks, what's heard, and the tracks, passes and spans that are punched are just as with none.
- A hold never changes the song, the clicks, the takes, or what any other track hears.
- No block above the largest is ever run, and the song never has a loop below the shortest.
- A bad block or reservation is refused, and neither crashes the workstation nor changes the recording, so open takes go on unbroken in the next good block. That goes for any bytes in the events, even an unknown `kind`. The pointers and the count of events have to be true, since no library can check those, and so does a block size that's within the largest.

## Other rules that a user would notice
- The song begins at position 0, and stops by itself at 2^63 - 1. Play and record do nothing there.
- No take or pass is ever empty, and a punch out and in on one sample doesn't break a take.
- A last-second punch, which is record pressed or the punch points moved while the song rolls, never reaches back to samples that have gone by.
- Record doesn't override the punch points. To go in earlier, move or clear them.
- Punch points that are moved with no sample left outside them make one punch, and so one take.
- A take that hasn't reached a punch closes on the first sample that's neither lead nor punch. So a loop that ends inside the lead leaves such a take on every pass.
- The jump back happens as the loop's last sample is played. Setting or clearing a loop exactly at its end is too late for that jump, and stopping there leaves the song at the loop's start.
- A loop that ends at or before the song's position is ignored.
- A loop that's empty, backward or starts before 0 is refused as `bad_span`, even if it's also too short.
- Play followed by record doesn't count in, even on one sample.
- Only stop cuts a count-in short. A new count-in setting applies from the next one, and a punch out during it lets the song roll without recording.
- A click that falls between two samples sounds on the earlier.
- In the advice on refusals, a press that's been held counts as part of the block that it's given in. So a bad event there takes a held `record` with it, and a held event that proves bad takes that block's own.
- When an event is left out, a `record` in that block goes too even if its offset doesn't fit. It isn't held.

# Notes

## Open questions
SPEC.md is a short brief. These are the readings that were chosen, and the owner may want others.

- **What is a "last-second punch"?** It's read as record pressed, or the punch points moved, while the song is already rolling. That takes effect on the very sample that it's reported for. It never reaches back to samples that have gone by, since the library holds no audio.
- **Does record override the punch points?** No. While there are punch points, nothing outside them is captured. To go in earlier, move or clear them.
- **What does the singer hear outside the punch?** An armed track plays back while the song rolls, so that the singer hears the lead-in, and is live while stopped or counting in.

## Rules that must always hold
1. Only armed tracks ever capture.
2. An armed track captures every sample of the punch, and nothing outside it.
3. Punches, loops and count-ins fall on the same samples whatever the block size.
4. Each loop pass makes its own take.
5. Stopping early keeps everything captured so far, and a finished take never changes.
6. The singer hears the live microphone throughout the punch.
7. A bad report from the workstation is refused, and neither crashes it nor spoils the recording.

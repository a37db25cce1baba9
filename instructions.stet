// What the workstation is told to do.

// A pass is one unbroken run of playback. Passes are numbered from 1.
pub data Pass { number: Int, start: Int }

// What one track captured without a break, from the position `start` up to but not including `end`.
// Ids count from 0. While a take is open, `end` is as far as it has got.
pub data Take {
  id: Int,
  track: Int,
  pass: Int,
  start: Int,
  end: Int,
  is_open: Bool,
  // The part that replaces the phrase, without its handles. Until the take has a sample of a punch,
  // both equal `end`. During its punch, `punch_end` equals `end`.
  punch_start: Int,
  punch_end: Int,
}

pub fn Take.has_punch(self) -> Bool { @punch_start < @punch_end }

pub type Source =
  // What's already recorded on the track. Every track begins with this.
  | playback
  // The track's microphone.
  | live

pub data Monitor { track: Int, source: Source }

pub type Action =
  // Play the song from the pass's start. If it's already playing, jump there.
  | play(Pass)
  // Stop playing.
  | stop
  // Sound the click for this beat of the count-in. The first is 1.
  | click(Int)
  // Let the musician hear this source on this track.
  | monitor(Monitor)
  // Begin writing the track's input to this new take.
  | capture(Take)
  // Stop writing to this take, and keep it. It holds at least one sample.
  | close_take(Take)

// An action that takes effect just before the block's sample at `offset`.
pub data Instruction { offset: u32, action: Action }

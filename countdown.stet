// A count-in that's under way.

import ./events { CountIn }

pub type ValidCountIn = CountIn where it.is_valid()

pub type Countdown {
  pub readonly count_in: ValidCountIn,
  // The beat that the next sample is in, counting from 0.
  pub readonly beat: u16 = 0,
  pub readonly elapsed: u32 = 0,
}
  claim @beat < @count_in.beats and @elapsed < @count_in.samples
  claim beat_start(@count_in, @beat) <= @elapsed < beat_start(@count_in, @beat + 1)

pub fn Countdown.new(count_in: ValidCountIn) -> Countdown { Countdown { count_in } }

// Returns the beat, counting from 1, if one begins on the next sample.
pub fn Countdown.click(self) -> Int? {
  if @elapsed == beat_start(@count_in, @beat) { @beat + 1 } else { none }
}

pub fn Countdown.samples_left_in_beat(self) -> Int { beat_start(@count_in, @beat + 1) - @elapsed }

// Returns the countdown after that many samples, or none if it's then over.
pub fn Countdown.after(self, samples: Int) -> Countdown? {
  require 0 < samples <= @samples_left_in_beat()

  elapsed = u32(Int(@elapsed) + samples)
  if elapsed == @count_in.samples { return none }
  beat = if samples == @samples_left_in_beat() { @beat + 1 } else { @beat }
  Countdown { ..self, beat, elapsed }
}

// A beat is seldom a whole number of samples. Each is placed from the count-in's start, so that the
// rounding doesn't add up.
fn beat_start(count_in: ValidCountIn, beat: u16) -> Int {
  Int(beat) * count_in.samples / count_in.beats
}

// No other beat begins within the one that the countdown is in.
pub proof fn beats_are_apart(countdown: Countdown) {
  spec count_in = countdown.count_in

  claim every beat in 0..Int(count_in.beats) {
    start = beat * count_in.samples / count_in.beats
    (beat >= countdown.beat or start < beat_start(count_in, countdown.beat))
      and (beat <= countdown.beat or start >= beat_start(count_in, countdown.beat + 1))
  }
}

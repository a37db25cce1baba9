// Where the song is and how it's moving. The transport knows nothing of blocks or tracks.

import ./events { end_of_timeline }

pub type Position = Int where 0 <= it <= end_of_timeline

pub type Motion =
  | stopped
  // Rolling, and the next sample is the first of a pass.
  | starting_pass
  | rolling

// Its fields describe the next sample.
pub type Transport {
  pub readonly motion: Motion = :stopped,
  pub readonly position: Position = 0,
  pub readonly is_record_on: Bool = false,
}

pub fn Transport.new() -> Transport { Transport {} }

pub fn Transport.is_rolling(self) -> Bool { @motion is :starting_pass | :rolling }

// Returns whether armed tracks capture the next sample.
pub fn Transport.is_punched_in(self) -> Bool { @is_rolling() and @is_record_on }

pub fn Transport.play(edit self) {
  if @motion is :stopped and @position < end_of_timeline { @motion = :starting_pass }
}

pub fn Transport.record(edit self) {
  @play()
  @is_record_on = @motion is not :stopped
}

pub fn Transport.punch_out(edit self) { @is_record_on = false }

pub fn Transport.stop(edit self) {
  @motion = :stopped
  @is_record_on = false
}

pub fn Transport.locate(edit self, position: Position) {
  require position < end_of_timeline

  @position = position
  if @is_rolling() { @motion = :starting_pass }
}

// Returns how many samples can go by before the workstation may need another instruction.
pub fn Transport.steady_samples(self) -> Int {
  if @is_rolling() { end_of_timeline - @position } else { Int.max_value() }
}

pub fn Transport.advance(edit self, samples: Int) {
  require 0 < samples <= @steady_samples()

  if not @is_rolling() { return }
  @position += samples
  if @position == end_of_timeline { @stop() } else { @motion = :rolling }
}

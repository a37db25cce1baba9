// What the workstation is told to do.

// A pass is one unbroken run of playback. Passes are numbered from 1.
pub data Pass { number: Int, start: Int }

pub type Action =
  // Play the song from the pass's start. If it's already playing, jump there.
  | play(Pass)
  // Stop playing.
  | stop

// An action that takes effect just before the block's sample at `offset`.
pub data Instruction { offset: u32, action: Action }

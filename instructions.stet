// What the workstation is told to do.

// A pass is one unbroken run of playback. Passes are numbered from 1.
pub data Pass { number: Int, start: Int }

// What one track captured without a break, from the position `start` up to but not including `end`.
// Ids count from 0. While a take is open, `end` is as far as it has got.
pub data Take {
  id: Int,
  track: Int,
  pass: Int,
  start: Int,
  end: Int,
  is_open: Bool,
  // The part that replaces the phrase, without its handles. Until the take has a sample of a punch,
  // both equal `end`. During its punch, `punch_end` equals `end`.
  punch_start: Int,
  punch_end: Int,
}

pub fn Take.has_punch(self) -> Bool { @punch_start < @punch_end }

pub type Source =
  // What's already recorded on the track. Every track begins with this.
  | playback
  // The track's microphone.
  | live

pub data Monitor { track: Int, source: Source }

pub type Action =
  // Play the song from the pass's start. If it's already playing, jump there.
  | play(Pass)
  // Stop playing.
  | stop
  // Sound the click for this beat of the count-in. The first is 1.
  | click(Int)
  // Let the musician hear this source on this track.
  | monitor(Monitor)
  // Begin writing the track's input to this new take.
  | capture(Take)
  // Stop writing to this take, and keep it. It holds at least one sample.
  | close_take(Take)

// An action that takes effect just before the block's sample at `offset`.
pub data Instruction { offset: u32, action: Action }

// Returns the source that the instructions leave a track on, if they switch it at all.
pub spec fn told_source(instructions: [Instruction], track: Int) -> Source? {
  last = instructions.last() else return none
  if last.action is :monitor(monitor) and monitor.track == track { return monitor.source }
  told_source(instructions[..instructions.size - 1], track)
}

// Returns the last take that the instructions open or close on a track.
pub spec fn told_take(instructions: [Instruction], track: Int) -> Take? {
  last = instructions.last() else return none
  if last.action is :capture(opened) and opened.track == track {
    return Take { ..opened, is_open: true }
  }

  if last.action is :close_take(closed) and closed.track == track {
    return Take { ..closed, is_open: false }
  }

  told_take(instructions[..instructions.size - 1], track)
}

// Where an instruction comes in its block: by its offset, then its kind, and then its track.
pub type Place = (Int, Int, Int)

pub spec fn place(instruction: Instruction) -> Place {
  offset = instruction.offset
  match instruction.action {
    :close_take(closed) => (offset, 0, closed.track)
    :play(_) | :stop => (offset, 1, 0)
    :click(_) => (offset, 2, 0)
    :monitor(monitor) => (offset, 3, monitor.track)
    :capture(opened) => (offset, 4, opened.track)
  }
}

// Returns whether the instructions are in order, with no two in one place, and all before `limit`.
pub spec fn are_in_order(instructions: [Instruction], limit: Place) -> Bool {
  every later, each in instructions {
    place(each) < limit and every earlier in 0..later { place(instructions[earlier]) < place(each) }
  }
}

// Returns whether each take in the instructions is the one that the list has under its id. A
// `close_take` has all of it, and a `capture` has it as it was before its first sample.
pub spec fn agree_with_takes(instructions: [Instruction], takes: [Take]) -> Bool {
  every each in instructions {
    match each.action {
      :close_take(closed) => takes.get(closed.id) == closed and not closed.is_open
      :capture(opened) => takes.get(opened.id) is some(listed)
        and opened == Take {
          ..listed,
          end: listed.start,
          is_open: true,
          punch_start: listed.start,
          punch_end: listed.start,
        }
      :play(_) | :stop | :click(_) | :monitor(_) => true
    }
  }
}

// What the workstation reports. These types have no ranges, because a value from C that broke one
// would abort the workstation. `check_events` checks them instead.

// Positions count samples from the start of the song. The last sample is just before this one.
pub const end_of_timeline = Int.max_value()

// The positions from `start` up to but not including `end`.
pub data Span { start: Int, end: Int }

pub fn Span.is_valid(self) -> Bool { 0 <= @start < @end }

// A count-in of `beats` evenly spaced clicks, which lasts for `samples` in all.
pub data CountIn { beats: u16, samples: u32 }

pub fn CountIn.is_valid(self) -> Bool { 1 <= @beats <= @samples }

pub type Command =
  // Rolls from the current position.
  | play
  // Turns record on, and rolls after any count-in. Pressed while rolling, it punches in.
  | record
  // Turns record off, and keeps rolling.
  | punch_out
  // Turns record off, and stops where the song is.
  | stop
  // Moves to a position.
  | locate(Int)
  // Lets a track capture. Tracks are numbered from 0.
  | arm(Int)
  // Stops a track from capturing.
  | disarm(Int)
  // Limits capture to these punch points.
  | set_punch(Span)
  // Lets capture happen anywhere.
  | clear_punch
  // Makes the song jump back to the span's start each time that it rolls to its end.
  | set_loop(Span)
  // Lets the song roll on.
  | clear_loop
  // Counts in whenever record is pressed while the song is stopped.
  | set_count_in(CountIn)
  // Lets record roll at once.
  | clear_count_in

// A command that takes effect just before the block's sample at `offset`.
pub data Event { offset: u32, command: Command }

pub type Flaw =
  // The offset isn't less than the block's size.
  | outside_block
  // The offset is less than that of the event before.
  | out_of_order
  // The position is negative, or at the end of the timeline.
  | bad_position
  // The controller has no track with that number.
  | unknown_track
  // The span's start is negative, or isn't before its end.
  | bad_span
  // The count-in has no beats, or more beats than samples.
  | bad_count_in

// Says which event a block was refused for, and why.
pub data BadEvent { index: Int, flaw: Flaw }

pub spec fn are_valid(events: [Event], block_size: u32, track_count: Int) -> Bool {
  every index, event in events {
    event.offset < block_size
      and (index == 0 or events[index - 1].offset <= event.offset)
      and is_valid_command(event.command, track_count)
  }
}

pub spec fn is_valid_command(command: Command, track_count: Int) -> Bool {
  match command {
    :locate(position) => 0 <= position < end_of_timeline
    :arm(track) | :disarm(track) => 0 <= track < track_count
    :set_punch(span) | :set_loop(span) => 0 <= span.start < span.end
    :set_count_in(count_in) => 1 <= count_in.beats <= count_in.samples
    :play | :record | :punch_out | :stop | :clear_punch | :clear_loop | :clear_count_in => true
  }
}

// Fails on the first event that can't be carried out.
pub fn check_events(events: [Event], block_size: u32, track_count: Int) fails BadEvent {
  claim succeeds == are_valid(events, block_size, track_count)

  for index, event in events {
    if event.offset >= block_size { fail BadEvent { index, flaw: :outside_block } }

    if index > 0 and event.offset < events[index - 1].offset {
      fail BadEvent { index, flaw: :out_of_order }
    }

    if event.command.flaw(track_count) is some(flaw) { fail BadEvent { index, flaw } }
  }
}

fn Command.flaw(self, track_count: Int) -> Flaw? {
  match self {
    :locate(position) => if 0 <= position < end_of_timeline { none } else { :bad_position }
    :arm(track) | :disarm(track) => if 0 <= track < track_count { none } else { :unknown_track }
    :set_punch(span) | :set_loop(span) => if span.is_valid() { none } else { :bad_span }
    :set_count_in(count_in) => if count_in.is_valid() { none } else { :bad_count_in }
    :play | :record | :punch_out | :stop | :clear_punch | :clear_loop | :clear_count_in => none
  }
}

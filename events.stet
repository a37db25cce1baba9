// What the workstation reports. What C passes has no ranges or cases, because a value that broke
// one would abort the workstation. `check_events` checks them instead.

import ./terms { are_valid, is_first_bad }

// Positions count samples from the start of the song. The last sample is just before this one.
pub const end_of_timeline = Int.max_value()

// The positions from `start` up to but not including `end`.
pub data Span { start: Int, end: Int }

pub fn Span.is_valid(self) -> Bool { 0 <= @start < @end }

// A count-in of `beats` evenly spaced clicks, which lasts for `samples` in all.
pub data CountIn { beats: u16, samples: u32 }

pub fn CountIn.is_valid(self) -> Bool { 1 <= @beats <= @samples }

// How many samples to capture before the punch points and after a punch, for editing later. A track
// is on playback in them, unless it's held live.
pub data Handles { lead: u32, tail: u32 }

// The kinds of command.

// Rolls from the current position. If record is on, it stays on.
export const command_play: u8 = 0

// Turns record on, and rolls after any count-in. Pressed while rolling, it punches in.
export const command_record: u8 = 1

// Turns record off, and keeps rolling. A take that was in its punch still captures its tail.
export const command_punch_out: u8 = 2

// Turns record off, and stops where the song is.
export const command_stop: u8 = 3

// Moves to a position. If record is on, it stays on.
export const command_locate: u8 = 4

// Lets a track capture. Tracks are numbered from 0.
export const command_arm: u8 = 5

// Stops a track from capturing.
export const command_disarm: u8 = 6

// Limits the punch to these punch points.
export const command_set_punch: u8 = 7

// Lets the punch happen anywhere. If the song is rolling with record on, it punches in at once.
export const command_clear_punch: u8 = 8

// Makes the song jump back to the span's start each time that it rolls to its end. The span has to
// be at least as long as the controller's shortest loop.
export const command_set_loop: u8 = 9

// Lets the song roll on.
export const command_clear_loop: u8 = 10

// Counts in whenever record is pressed while the song is stopped.
export const command_set_count_in: u8 = 11

// Lets record roll at once.
export const command_clear_count_in: u8 = 12

// Sets the handles for all tracks, and for open takes too. Both begin at 0.
export const command_set_handles: u8 = 13

// Keeps a track live whenever it's armed, in place of any other hold.
export const command_hold_live: u8 = 14

// Keeps a track on playback, in place of any other hold. An armed one is still live in the punch.
export const command_hold_playback: u8 = 15

// Lets the song choose what's heard on a track. Every track begins like this.
export const command_clear_hold: u8 = 16

// `kind` is one of the `command_` constants. Only the field of the same name is read, if there is
// one.
pub data Command {
  kind: u8,
  locate: Int = 0,
  arm: Int = 0,
  disarm: Int = 0,
  set_punch: Span = Span { start: 0, end: 0 },
  set_loop: Span = Span { start: 0, end: 0 },
  set_count_in: CountIn = CountIn { beats: 0, samples: 0 },
  set_handles: Handles = Handles { lead: 0, tail: 0 },
  hold_live: Int = 0,
  hold_playback: Int = 0,
  clear_hold: Int = 0,
}

// What a command asks for. C can't pass this itself, since a case that didn't exist would abort the
// workstation before any code here could refuse it.
pub type Request =
  | play
  | record
  | punch_out
  | stop
  | locate(Int)
  | arm(Int)
  | disarm(Int)
  | set_punch(Span)
  | clear_punch
  | set_loop(Span)
  | clear_loop
  | set_count_in(CountIn)
  | clear_count_in
  | set_handles(Handles)
  | hold_live(Int)
  | hold_playback(Int)
  | clear_hold(Int)

// Returns none if the kind is unknown.
pub fn Command.request(self) -> Request? {
  match @kind {
    events.command_play => :play
    events.command_record => :record
    events.command_punch_out => :punch_out
    events.command_stop => :stop
    events.command_locate => :locate(@locate)
    events.command_arm => :arm(@arm)
    events.command_disarm => :disarm(@disarm)
    events.command_set_punch => :set_punch(@set_punch)
    events.command_clear_punch => :clear_punch
    events.command_set_loop => :set_loop(@set_loop)
    events.command_clear_loop => :clear_loop
    events.command_set_count_in => :set_count_in(@set_count_in)
    events.command_clear_count_in => :clear_count_in
    events.command_set_handles => :set_handles(@set_handles)
    events.command_hold_live => :hold_live(@hold_live)
    events.command_hold_playback => :hold_playback(@hold_playback)
    events.command_clear_hold => :clear_hold(@clear_hold)
    else => none
  }
}

// A command that takes effect just before the block's sample at `offset`.
pub data Event { offset: u32, command: Command }

pub type Flaw =
  // The offset isn't less than the block's size.
  | outside_block
  // The offset is less than that of the event before.
  | out_of_order
  // The position is negative, or at the end of the timeline.
  | bad_position
  // The controller has no track with that number.
  | unknown_track
  // The span's start is negative, or isn't before its end.
  | bad_span
  // The count-in has no beats, or more beats than samples.
  | bad_count_in
  // The command's kind isn't one of the `command_` constants.
  | unknown_kind
  // The block's size is above the controller's largest block.
  | block_too_large
  // The loop's end minus its start is below the controller's shortest loop.
  | loop_too_short

// Says which event a block was refused for, and why. For `block_too_large` no event is to blame, so
// the index is -1.
pub data BadEvent { index: Int, flaw: Flaw }

// Fails on the first event that can't be carried out.
pub fn check_events(events: [Event], block_size: u32, track_count: Int, shortest_loop: u32)
    fails BadEvent {
  claim succeeds == are_valid(events, block_size, track_count, shortest_loop)
  claim if fails bad {
    is_first_bad(bad.index, events, block_size, track_count, shortest_loop)
  }

  for index, event in events {
    if event.offset >= block_size { fail BadEvent { index, flaw: :outside_block } }

    if index > 0 and event.offset < events[index - 1].offset {
      fail BadEvent { index, flaw: :out_of_order }
    }

    request = event.command.request() else fail BadEvent { index, flaw: :unknown_kind }
    if request.flaw(track_count, shortest_loop) is some(flaw) { fail BadEvent { index, flaw } }
  }
}

fn Request.flaw(self, track_count: Int, shortest_loop: u32) -> Flaw? {
  match self {
    :locate(position) => if 0 <= position < end_of_timeline { none } else { :bad_position }
    :arm(track)
      | :disarm(track)
      | :hold_live(track)
      | :hold_playback(track)
      | :clear_hold(track) => if 0 <= track < track_count { none } else { :unknown_track }
    :set_punch(span) | :set_loop(span) if not span.is_valid() => :bad_span
    :set_punch(_) => none
    :set_loop(span) => if span.end - span.start >= shortest_loop { none } else { :loop_too_short }
    :set_count_in(count_in) => if count_in.is_valid() { none } else { :bad_count_in }
    :play | :record | :punch_out | :stop | :clear_punch | :clear_loop | :clear_count_in => none
    :set_handles(_) => none
  }
}

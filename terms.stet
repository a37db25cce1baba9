// The terms that the promises in punch.stet and proved.stet are written in, beside those of rules/.
// Changing one changes what's promised. Only claims and laws use them, so keep them apart from the
// code that they judge.

import ./events { Command, Event, Request, end_of_timeline }
import ./instructions { Instruction, Source, Take }
import ./rules/session { Recording, Session, recording }
import ./rules/song { Song }
import ./tracks { Track, Tracks }
import ./transport { Transport }

// ---- Good and bad events ----

// Returns whether the events fit in the block, are in order, and can all be carried out.
pub spec fn are_valid(
  events: [Event],
  block_size: u32,
  track_count: Int,
  shortest_loop: u32,
) -> Bool {
  every index, event in events {
    event.offset < block_size
      and (index == 0 or events[index - 1].offset <= event.offset)
      and event.command.request() is some(request)
      and is_valid_request(request, track_count, shortest_loop)
  }
}

pub spec fn is_valid_request(request: Request, track_count: Int, shortest_loop: u32) -> Bool {
  match request {
    :locate(position) => 0 <= position < end_of_timeline
    :arm(track) | :disarm(track) | :hold_live(track) | :hold_playback(track) | :clear_hold(track) =>
      0 <= track < track_count
    :set_punch(span) => 0 <= span.start < span.end
    :set_loop(span) => 0 <= span.start < span.end and span.start + shortest_loop <= span.end
    :set_count_in(count_in) => 1 <= count_in.beats <= count_in.samples
    :play | :record | :punch_out | :stop | :clear_punch | :clear_loop | :clear_count_in => true
    :set_handles(_) => true
  }
}

pub spec fn is_first_bad(
  index: Int,
  events: [Event],
  block_size: u32,
  track_count: Int,
  shortest_loop: u32,
) -> Bool {
  0 <= index < events.size
    and are_valid(events[..index], block_size, track_count, shortest_loop)
    and not are_valid(events[..=index], block_size, track_count, shortest_loop)
}

// ---- Takes, and what's heard ----

// Returns whether every take is still there. A closed one is unchanged, and an open one can only
// have grown or been closed, with all of its punch still in it.
pub spec fn keeps_takes(before: [Take], after: [Take]) -> Bool {
  before.size <= after.size and every id, was in before {
    now = after[id]
    now.track == was.track
      and now.pass == was.pass
      and now.start == was.start
      and now.end >= was.end
      and now.punch_end >= was.punch_end
      and (was.punch_start == was.punch_end or now.punch_start == was.punch_start)
      and (was.is_open or now == was)
  }
}

// Returns whether each track with an open take is armed, and is live just if its latest sample was
// in the punch or it's held live.
pub spec fn are_heard_rightly(now: Tracks) -> Bool {
  every each in now.takes {
    track = now.tracks[each.track]
    if each.is_open {
      track.is_armed
        and (track.source == :live) == (recording(each).ends_in_punch() or track.hold == :live)
    }
  }
}

// Returns whether the track was armed before the block, or by one of its events.
pub spec fn was_armed(before: Tracks, events: [Event], track: Int) -> Bool {
  before.tracks.get(track)?.is_armed == true
    or events.any(event => event.command.request() == :arm(track))
}

// Returns whether record was on before the block, or was pressed in it.
pub spec fn was_record_pressed(before: Transport, events: [Event]) -> Bool {
  before.is_record_on or events.any(event => event.command.request() == :record)
}

// ---- Instructions ----

// Where an instruction comes in its block: by its offset, then its kind, and then its track.
pub type Place = (Int, Int, Int)

spec fn place(instruction: Instruction) -> Place {
  offset = instruction.offset
  match instruction.action {
    :close_take(closed) => (offset, 0, closed.track)
    :play(_) | :stop => (offset, 1, 0)
    :click(_) => (offset, 2, 0)
    :monitor(monitor) => (offset, 3, monitor.track)
    :capture(opened) => (offset, 4, opened.track)
  }
}

// Returns whether the instructions are in order, with no two in one place, and all before `limit`.
pub spec fn are_in_order(instructions: [Instruction], limit: Place) -> Bool {
  every later, each in instructions {
    place(each) < limit and every earlier in 0..later { place(instructions[earlier]) < place(each) }
  }
}

// Returns whether each take in the instructions is the one that the list has under its id. A
// `close_take` has all of it, and a `capture` has it as it was before its first sample.
pub spec fn agree_with_takes(instructions: [Instruction], takes: [Take]) -> Bool {
  every each in instructions {
    match each.action {
      :close_take(closed) => takes.get(closed.id) == closed and not closed.is_open
      :capture(opened) => takes.get(opened.id) is some(listed)
        and opened == Take {
          ..listed,
          end: listed.start,
          is_open: true,
          punch_start: listed.start,
          punch_end: listed.start,
        }
      :play(_) | :stop | :click(_) | :monitor(_) => true
    }
  }
}

// Returns whether the workstation is told of each change to the tracks. While the instructions went
// from `earlier` to `later`, each track's source and take either stayed as they were with nothing
// said, or became what was last said.
pub spec fn is_told(
  before: [Track],
  after: [Track],
  earlier: [Instruction],
  later: [Instruction],
) -> Bool {
  before.size == after.size and every index, now in after {
    source = told_source(later, index)
    latest = told_take(later, index)
    is_source_untouched =
      now.source == before[index].source and source == told_source(earlier, index)
    is_take_untouched =
      now.open_take == before[index].open_take and latest == told_take(earlier, index)
    is_take_told = latest is some(told)
      and if told.is_open { now.open_take == told.id } else { now.open_take is none }
    (is_source_untouched or source == now.source) and (is_take_untouched or is_take_told)
  }
}

// Returns the source that the instructions leave a track on, if they switch it at all.
spec fn told_source(instructions: [Instruction], track: Int) -> Source? {
  last = instructions.last() else return none
  if last.action is :monitor(monitor) and monitor.track == track { return monitor.source }
  told_source(instructions[..instructions.size - 1], track)
}

// Returns the last take that the instructions open or close on a track.
spec fn told_take(instructions: [Instruction], track: Int) -> Take? {
  last = instructions.last() else return none
  if last.action is :capture(opened) and opened.track == track {
    return Take { ..opened, is_open: true }
  }

  if last.action is :close_take(closed) and closed.track == track {
    return Take { ..closed, is_open: false }
  }

  told_take(instructions[..instructions.size - 1], track)
}

// ---- Handles ----

// Returns whether all is the same in two sessions, other than the handles and what they captured.
pub spec fn have_same_punches(one: Session, other: Session) -> Bool {
  Song { ..one.song, handles: other.song.handles } == other.song
    and one.lanes == other.lanes
    and one.pass_count == other.pass_count
    and one.was_playing == other.was_playing
    and has_punches_of(one.takes, other.takes)
    and has_punches_of(other.takes, one.takes)
}

// A lead can change the order in which takes begin, so their ids may differ.
pub spec fn has_punches_of(takes: [Recording], others: [Recording]) -> Bool {
  every other in others {
    not other.has_punch() or any each in takes { is_same_punch(each, other) }
  }
}

pub spec fn is_same_punch(one: Recording, other: Recording) -> Bool {
  one.track == other.track
    and one.pass == other.pass
    and one.punch_start == other.punch_start
    and one.punch_end == other.punch_end
    and is_being_punched(one) == is_being_punched(other)
}

pub spec fn is_being_punched(recording: Recording) -> Bool {
  recording.is_open and recording.ends_in_punch()
}

// Returns whether two lists of events are the same, other than in the handles that they set.
pub spec fn differ_only_in_handles(events: [Event], others: [Event]) -> Bool {
  events.size == others.size and every index, event in events {
    other = others[index]
    event.offset == other.offset
      and Command { ..event.command, set_handles: other.command.set_handles } == other.command
  }
}

// Returns whether the tail is at most that long, both at first and as the events set it.
pub spec fn tail_is_within(start: Session, events: [Event], longest: Int) -> Bool {
  start.song.handles.tail <= longest and every event in events {
    if event.command.request() is some(:set_handles(handles)) { handles.tail <= longest }
  }
}

// ---- Holds ----

// Returns whether all is the same in two sessions, other than that track's hold and its source.
pub spec fn differ_only_in_hold(one: Session, other: Session, track: Int) -> Bool {
  Session { ..one, lanes: other.lanes } == other
    and one.lanes.size == other.lanes.size
    and every index, lane in one.lanes {
      twin = other.lanes[index]
      lane.is_armed == twin.is_armed and (index == track or lane == twin)
    }
}

// Returns the events without those that give or clear a hold on that track.
pub fn without_holds(events: [Event], track: Int) -> List<Event> {
  events.filter(event => not is_hold(event, track))
}

fn is_hold(event: Event, track: Int) -> Bool {
  event.command.request() is some(:hold_live(held) | :hold_playback(held) | :clear_hold(held))
    and held == track
}

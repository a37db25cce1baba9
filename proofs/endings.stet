// Why nothing is captured after a `stop`, and only a tail after a `punch_out`.

import /events { Event }
import /rules/session { Session }
import /terms { tail_is_within }
import ./soundness { is_sound, stays_sound }

// Returns whether that event turns record off, and no later one turns it on.
pub spec fn is_ending(events: [Event], index: Int) -> Bool {
  0 <= index < events.size
    and events[index].command.request() is some(:punch_out | :stop)
    and every later in index..events.size { events[later].command.request() != :record }
    and every earlier in 0..index { events[earlier].offset <= events[index].offset }
}

proof fn events_leave_record_off(session: Session, events: [Event], index: Int, offset: Int) {
  require is_ending(events, index)
  require offset == events[index].offset
    or (offset > events[index].offset and not session.song.is_record_on)
  decreases events.size

  claim not session.given_events(events, offset).song.is_record_on

  earlier = events[..events.size - 1]
  if index < earlier.size { events_leave_record_off(session, earlier, index, offset) }
}

pub proof fn record_stays_off(start: Session, events: [Event], index: Int, offset: Int) {
  require is_ending(events, index), offset >= events[index].offset
  decreases offset

  claim not start.at(events, offset).song.is_record_on

  if offset > events[index].offset { record_stays_off(start, events, index, offset - 1) }
  reached = if offset <= 0 { start } else { start.at(events, offset - 1).next() }
  events_leave_record_off(reached, events, index, offset)
}

pub proof fn events_leave_takes(session: Session, events: [Event], offset: Int) {
  claim session.given_events(events, offset).takes == session.takes
}

proof fn events_keep_tail_within(session: Session, events: [Event], offset: Int, longest: Int) {
  require tail_is_within(session, events, longest)
  decreases events.size

  claim session.given_events(events, offset).song.handles.tail <= longest

  if events.size > 0 {
    events_keep_tail_within(session, events[..events.size - 1], offset, longest)
  }
}

proof fn tail_stays_within(start: Session, events: [Event], offset: Int, longest: Int) {
  require tail_is_within(start, events, longest), offset >= 0
  decreases offset

  claim start.at(events, offset).song.handles.tail <= longest

  if offset > 0 { tail_stays_within(start, events, offset - 1, longest) }
  reached = if offset <= 0 { start } else { start.at(events, offset - 1).next() }
  events_keep_tail_within(reached, events, offset, longest)
}

// Whatever follows a stop on its sample, the song can only begin a new pass.
proof fn stop_ends_the_pass(session: Session, events: [Event], index: Int) {
  require 0 <= index < events.size, events[index].command.request() == :stop
  decreases events.size

  claim session.given_events(events, events[index].offset).song.phase is not :rolling

  earlier = events[..events.size - 1]
  if index < earlier.size { stop_ends_the_pass(session, earlier, index) }
}

pub proof fn only_tails_go_on(
  start: Session,
  events: [Event],
  index: Int,
  offset: Int,
  longest: Int,
) {
  require is_sound(start), is_ending(events, index), tail_is_within(start, events, longest)
  require offset > events[index].offset
  decreases offset

  spec asked = events[index].offset

  claim every each in start.at(events, offset).takes {
    if each.is_open {
      events[index].command.request() == :punch_out
        and offset - asked <= each.end - each.punch_end <= longest
    }
  }

  if offset - 1 > asked {
    only_tails_go_on(start, events, index, offset - 1, longest)
  } else if events[index].command.request() == :stop {
    reached = if asked <= 0 { start } else { start.at(events, asked - 1).next() }
    stop_ends_the_pass(reached, events, index)
  }

  record_stays_off(start, events, index, offset - 1)
  tail_stays_within(start, events, offset - 1, longest)
  stays_sound(start, events, offset - 1)
  events_leave_takes(start.at(events, offset - 1).next(), events, offset)
}

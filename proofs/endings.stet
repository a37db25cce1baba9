// Why nothing is captured after a `punch_out` or a `stop`.

import /events { Event }
import /rules/session { Session }

// Returns whether that event turns record off, and no later one turns it on.
pub spec fn is_ending(events: [Event], index: Int) -> Bool {
  0 <= index < events.size
    and events[index].command.request() is some(:punch_out | :stop)
    and every later in index..events.size { events[later].command.request() != :record }
    and every earlier in 0..index { events[earlier].offset <= events[index].offset }
}

proof fn events_leave_record_off(session: Session, events: [Event], index: Int, offset: Int) {
  require is_ending(events, index)
  require offset == events[index].offset
    or (offset > events[index].offset and not session.song.is_record_on)
  decreases events.size

  claim not session.given_events(events, offset).song.is_record_on

  earlier = events[..events.size - 1]
  if index < earlier.size { events_leave_record_off(session, earlier, index, offset) }
}

pub proof fn record_stays_off(start: Session, events: [Event], index: Int, offset: Int) {
  require is_ending(events, index), offset >= events[index].offset
  decreases offset

  claim not start.at(events, offset).song.is_record_on

  if offset > events[index].offset { record_stays_off(start, events, index, offset - 1) }
  reached = if offset <= 0 { start } else { start.at(events, offset - 1).next() }
  events_leave_record_off(reached, events, index, offset)
}

pub proof fn events_leave_takes(session: Session, events: [Event], offset: Int) {
  claim session.given_events(events, offset).takes == session.takes
}

pub proof fn takes_are_closed(start: Session, events: [Event], offset: Int) {
  require offset > 0, not start.at(events, offset - 1).song.is_record_on

  claim every each in start.at(events, offset).takes { not each.is_open }

  events_leave_takes(start.at(events, offset - 1).next(), events, offset)
}

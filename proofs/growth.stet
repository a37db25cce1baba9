// Why the takes grow no faster than time goes by.

import /events { Event }
import /rules/session { Session }
import ./endings { events_leave_takes }

pub proof fn takes_grow_with_time(start: Session, events: [Event], offset: Int) {
  require offset >= 0
  decreases offset

  claim start.takes.size <= start.at(events, offset).takes.size
  claim every id, now in start.at(events, offset).takes {
    now.end - (start.takes.get(id)?.end else now.start) <= offset
  }

  if offset > 0 { takes_grow_with_time(start, events, offset - 1) }
  reached = if offset <= 0 { start } else { start.at(events, offset - 1).next() }
  events_leave_takes(reached, events, offset)
}

// What's true of a controller's takes on every sample of a block, and not just at its ends.

import /events { Event }
import /rules/session { Session }

pub spec fn is_sound(session: Session) -> Bool {
  (every each in session.takes {
    each.punch_start <= each.punch_end <= each.end
      and (each.has_punch() or each.punch_start == each.end)
      and if each.is_open and session.song.phase is :rolling {
        each.pass == session.pass_count and each.end == session.song.position
      }
  }) and has_one_open_take_a_track(session)
}

spec fn has_one_open_take_a_track(session: Session) -> Bool {
  every id, each in session.takes {
    every other_id, other in session.takes {
      if each.is_open and other.is_open and each.track == other.track { id == other_id }
    }
  }
}

pub proof fn stays_sound(start: Session, events: [Event], offset: Int) {
  require is_sound(start), offset >= 0
  decreases offset

  claim is_sound(start.at(events, offset))

  if offset > 0 {
    stays_sound(start, events, offset - 1)
    sample_leaves_it_sound(start.at(events, offset - 1))
  }

  reached = if offset <= 0 { start } else { start.at(events, offset - 1).next() }
  events_leave_it_sound(reached, events, offset)
}

proof fn sample_leaves_it_sound(session: Session) {
  require is_sound(session)

  claim is_sound(session.next())
}

proof fn events_leave_it_sound(session: Session, events: [Event], offset: Int) {
  require is_sound(session)
  decreases events.size

  claim is_sound(session.given_events(events, offset))

  if events.size > 0 {
    events_leave_it_sound(session, events[..events.size - 1], offset)
  }
}

// Why two sessions that differ only in their handles go on having the same punches.

import /events { Event }
import /rules/session { Session }
import /terms {
  differ_only_in_handles, has_punches_of, have_same_punches, is_being_punched, is_same_punch,
}
import ./soundness { is_sound, stays_sound }

pub proof fn punches_stay_the_same(
  one: Session,
  other: Session,
  events: [Event],
  others: [Event],
  offset: Int,
) {
  require is_sound(one), is_sound(other), have_same_punches(one, other)
  require differ_only_in_handles(events, others), offset >= 0
  decreases offset

  claim have_same_punches(one.at(events, offset), other.at(others, offset))

  if offset > 0 {
    punches_stay_the_same(one, other, events, others, offset - 1)
    one_before = one.at(events, offset - 1)
    other_before = other.at(others, offset - 1)
    stays_sound(one, events, offset - 1)

    // The argument is the same in both directions.
    stays_sound(other, others, offset - 1)

    // Neither session gains a punch that the other doesn't.
    sample_keeps_punches(one_before, other_before)
    sample_keeps_punches(other_before, one_before)
    events_keep_punches(one_before.next(), other_before.next(), events, others, offset)
  } else {
    events_keep_punches(one, other, events, others, offset)
  }
}

proof fn events_keep_punches(
  one: Session,
  other: Session,
  events: [Event],
  others: [Event],
  offset: Int,
) {
  require have_same_punches(one, other), differ_only_in_handles(events, others)
  decreases events.size

  claim have_same_punches(one.given_events(events, offset), other.given_events(others, offset))

  if events.size > 0 {
    events_keep_punches(one, other, events[..events.size - 1], others[..others.size - 1], offset)
  }
}

proof fn sample_keeps_punches(one: Session, other: Session) {
  require is_sound(one), is_sound(other), have_same_punches(one, other)

  claim has_punches_of(one.next().takes, other.next().takes)

  prove every id, now in other.next().takes {
    not now.has_punch() or any each in one.next().takes { is_same_punch(each, now) }
  } by {
    if id < other.takes.size and other.takes[id].has_punch() {
      // A punch that had begun goes on or ends in both sessions alike.
      prove every twin, was in one.takes {
        if is_same_punch(was, other.takes[id]) { is_same_punch(one.next().takes[twin], now) }
      }
    } else if now.has_punch() {
      // Any other punch began on this sample.
      prove now.punch_start == one.song.position
        and now.punch_end == now.punch_start + 1
        and now.pass == one.pass()
        and is_being_punched(now)

      punch_begins(one, now.track)
    }
  }
}

// A punch begins either in the take that has its lead, or in a new one.
proof fn punch_begins(session: Session, track: Int) {
  require is_sound(session), session.song.is_in_punch()
  require 0 <= track < session.lanes.size, session.lanes[track].is_armed
  require every each in session.takes {
    each.track != track or not (session.extends(each) and each.has_punch())
  }

  spec begun = session.new_take(track).with_sample(session.song)

  claim any each in session.next().takes { is_same_punch(each, begun) }
}

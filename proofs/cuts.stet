// Why the rules give the same session wherever a block is cut.

import /events { Event }
import /instructions { Instruction }
import /rules/session { Session }
import ./blocks { other_offsets_are_ignored }

// Returns whether cutting a block at that offset divides its events into `first` and `second`.
pub spec fn is_cut(events: [Event], first: [Event], second: [Event], cut: Int) -> Bool {
  events.size == first.size + second.size
    and (every index, event in first { events[index] == event and event.offset < cut })
    and every index, event in second {
      events[first.size + index].command == event.command
        and events[first.size + index].offset == cut + event.offset
    }
}

proof fn events_split(
  session: Session,
  events: [Event],
  first: [Event],
  second: [Event],
  cut: Int,
  offset: Int,
) {
  require is_cut(events, first, second, cut)
  decreases second.size

  claim session.given_events(events, offset)
    == session.given_events(first, offset).given_events(second, offset - cut)

  if second.size > 0 {
    events_split(session, events[..events.size - 1], first, second[..second.size - 1], cut, offset)
  }
}

proof fn same_before_the_cut(
  start: Session,
  events: [Event],
  first: [Event],
  second: [Event],
  cut: Int,
  offset: Int,
) {
  require is_cut(events, first, second, cut), 0 <= offset <= cut
  decreases offset

  claim start.at(events, offset) == start.at(first, offset).given_events(second, offset - cut)

  if offset > 0 {
    same_before_the_cut(start, events, first, second, cut, offset - 1)
    other_offsets_are_ignored(start.at(first, offset - 1), second, offset - 1 - cut)
    events_split(start.at(events, offset - 1).next(), events, first, second, cut, offset)
  } else {
    events_split(start, events, first, second, cut, offset)
  }
}

pub proof fn sessions_split(
  start: Session,
  events: [Event],
  first: [Event],
  second: [Event],
  cut: Int,
  elapsed: Int,
) {
  require is_cut(events, first, second, cut), cut >= 0, elapsed >= 0
  decreases elapsed

  claim start.at(events, cut + elapsed) == start.at(first, cut).at(second, elapsed)

  if elapsed > 0 {
    sessions_split(start, events, first, second, cut, elapsed - 1)
    reached = start.at(events, cut + elapsed - 1).next()
    events_split(reached, events, first, second, cut, cut + elapsed)
    other_offsets_are_ignored(reached, first, cut + elapsed)
  } else {
    same_before_the_cut(start, events, first, second, cut, cut)
  }
}

pub proof fn instructions_split(
  start: Session,
  events: [Event],
  first: [Event],
  second: [Event],
  cut: u32,
  rest: u32,
) {
  require is_cut(events, first, second, cut)

  claim every each: Instruction {
    start.is_due_in(events, cut + rest, each)
      == if each.offset < cut {
        start.is_due_in(first, cut, each)
      } else {
        start.at(first, cut)
          .is_due_in(second, rest, Instruction { ..each, offset: u32(each.offset - cut) })
      }
  } by {
    if each.offset < cut {
      same_before_the_cut(start, events, first, second, cut, each.offset)
      other_offsets_are_ignored(start.at(first, each.offset), second, each.offset - cut)
    } else {
      sessions_split(start, events, first, second, cut, each.offset - cut)
    }
  }
}

// Why a block can be run from one event to the next.

import /events { Event }
import /instructions { Instruction }
import /rules/session { Session }
import ./stretches { is_due_between }

pub proof fn waits_add_up(start: Session, first: Int, second: Int) {
  require first >= 0, second >= 0

  claim start.after(first).after(second) == start.after(first + second)

  if second > 0 { waits_add_up(start, first, second - 1) }
}

pub proof fn dues_add_up(start: Session, from: Int, middle: Int, to: Int) {
  require from <= middle <= to

  claim every each: Instruction {
    is_due_between(start, from, to, each)
      == (is_due_between(start, from, middle, each)
        or is_due_between(start.after(middle - from), middle, to, each))
  } by {
    if middle <= each.offset { waits_add_up(start, middle - from, each.offset - middle) }
  }
}

pub proof fn other_offsets_are_ignored(session: Session, events: [Event], offset: Int) {
  require every event in events { event.offset != offset }

  claim session.given_events(events, offset) == session
}

// After the last event, samples just go by.
pub proof fn coasts_after_events(start: Session, events: [Event], from: Int, to: Int) {
  require 0 <= from <= to, every event in events { event.offset <= from }
  decreases to - from

  claim start.at(events, to) == start.at(events, from).after(to - from)

  if from < to {
    coasts_after_events(start, events, from, to - 1)
    other_offsets_are_ignored(start.at(events, to - 1).next(), events, to)
  }
}

// An event doesn't reach back to an earlier sample.
pub proof fn later_event_is_ignored(start: Session, events: [Event], event: Event, offset: Int) {
  require 0 <= offset < event.offset

  claim start.at(events + [event], offset) == start.at(events, offset)

  if offset > 0 { later_event_is_ignored(start, events, event, offset - 1) }
}

pub proof fn event_takes_effect(start: Session, events: [Event], event: Event) {
  claim if event.command.request() is some(request) {
    start.at(events + [event], event.offset) == start.at(events, event.offset).given(request)
  }
}

pub proof fn dues_after_events(start: Session, events: [Event], from: Int, to: Int) {
  require 0 <= from <= to, every event in events { event.offset <= from }

  claim every each: Instruction {
    start.is_due_in(events, to, each)
      == (start.is_due_in(events, from, each)
        or is_due_between(start.at(events, from), from, to, each))
  } by {
    if from <= each.offset { coasts_after_events(start, events, from, each.offset) }
  }
}

pub proof fn event_leaves_earlier_dues(start: Session, events: [Event], event: Event) {
  claim every each: Instruction {
    start.is_due_in(events + [event], event.offset, each)
      == start.is_due_in(events, event.offset, each)
  }
}

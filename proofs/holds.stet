// Why leaving out a track's holds changes nothing but what that track hears.

import /events { Event }
import /instructions { Action }
import /rules/session { Session }
import /terms { differ_only_in_hold, without_holds }

pub proof fn only_the_hold_differs(
  one: Session,
  other: Session,
  events: [Event],
  track: Int,
  offset: Int,
) {
  require differ_only_in_hold(one, other, track), offset >= 0
  decreases offset

  spec others = without_holds(events, track)

  claim differ_only_in_hold(one.at(events, offset), other.at(others, offset), track)

  if offset > 0 {
    only_the_hold_differs(one, other, events, track, offset - 1)
    one_before = one.at(events, offset - 1)
    other_before = other.at(others, offset - 1)
    sample_ignores_the_hold(one_before, other_before, track)
    events_ignore_the_hold(one_before.next(), other_before.next(), events, track, offset)
  } else {
    events_ignore_the_hold(one, other, events, track, offset)
  }
}

pub proof fn sample_ignores_the_hold(one: Session, other: Session, track: Int) {
  require differ_only_in_hold(one, other, track)

  claim differ_only_in_hold(one.next(), other.next(), track)
  claim every action: Action {
    (action is :monitor(monitor) and monitor.track == track)
      or one.is_due(action) == other.is_due(action)
  }

  same_takes_begin(one, other, track, one.lanes.size)
}

proof fn same_takes_begin(one: Session, other: Session, track: Int, count: Int) {
  require differ_only_in_hold(one, other, track), 0 <= count <= one.lanes.size

  claim range_list(0, count).filter(each => one.begins_take(each))
    == range_list(0, count).filter(each => other.begins_take(each))

  if count > 0 { same_takes_begin(one, other, track, count - 1) }
}

proof fn events_ignore_the_hold(
  one: Session,
  other: Session,
  events: [Event],
  track: Int,
  offset: Int,
) {
  require differ_only_in_hold(one, other, track)
  decreases events.size

  claim differ_only_in_hold(
    one.given_events(events, offset),
    other.given_events(without_holds(events, track), offset),
    track,
  )

  if events.size > 0 {
    events_ignore_the_hold(one, other, events[..events.size - 1], track, offset)
  }
}

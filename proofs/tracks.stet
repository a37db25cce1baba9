// How the steps in tracks.stet describe what each loop over the tracks has done.

part of tracks

// Returns whether the action reports a take that was closed between the two lists.
pub spec fn closes(before: [Take], after: [Take], action: Action) -> Bool {
  action is :close_take(closed)
    and 0 <= closed.id < before.size == after.size
    and before[closed.id].is_open
    and not closed.is_open
    and closed == after[closed.id]
}

// Returns whether the action reports a source that changed between the two lists.
pub spec fn switches(before: [Track], after: [Track], action: Action) -> Bool {
  action is :monitor(monitor)
    and 0 <= monitor.track < before.size == after.size
    and monitor.source != before[monitor.track].source
    and monitor.source == after[monitor.track].source
}

// Returns whether the action reports a take that was added between the two lists.
pub spec fn opens(before: [Take], after: [Take], action: Action) -> Bool {
  action is :capture(opened)
    and before.size <= opened.id < after.size
    and opened == after[opened.id]
}

// Returns which of the first `count` tracks can begin a take, and have none open.
pub spec fn waiting_tracks(tracks: [Track], transport: Transport, count: Int) -> [Int] {
  require 0 <= count <= tracks.size

  if count == 0 { return [] }
  track = tracks[count - 1]
  is_waiting = track.open_take is none and track.can_begin_take(transport)
  waiting_tracks(tracks, transport, count - 1) + if is_waiting { [count - 1] } else { [] }
}

// Lemmas that relate the controller's loops to the rules.

part of punch

proof fn same_tracks(start: Session, tracks: [Track], transport: Transport, count: Int) {
  require 0 <= count <= tracks.size == start.lanes.size
  require every index, track in tracks {
    start.begins_take(index)
      == (track.open_take is none and track.is_armed and transport.is_in_lead_or_punch())
  }

  claim waiting_tracks(tracks, transport, count)
    == range_list(0, count).filter(track => start.begins_take(track))

  if count > 0 { same_tracks(start, tracks, transport, count - 1) }
}

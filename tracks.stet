// Which tracks are armed, what's heard on each, and the takes that they've captured.

import ./instructions { Instruction, Monitor, Source, Take }
import ./transport { Transport }

type Track {
  is_armed: Bool = false,
  // What the workstation was last told to let the musician hear.
  source: Source = :playback,
  // The id of the take that's being captured.
  open_take: Size? = none,
}

fn Track.should_capture(self, transport: Transport) -> Bool {
  @is_armed and transport.is_punched_in()
}

// Outside the punch, the musician needs to hear the lead-in while the song rolls, and the
// microphone while it doesn't.
fn Track.wanted_source(self, transport: Transport) -> Source {
  if @is_armed and (transport.is_punched_in() or not transport.is_rolling()) {
    :live
  } else {
    :playback
  }
}

pub type Tracks {
  tracks: List<Track>,
  // In the order that they were opened, so a take's id is its index.
  pub readonly takes: List<Take> = [],
}

pub fn Tracks.new(count: u16) -> Tracks { Tracks { tracks: List.filled(count, Track {}) } }

pub fn Tracks.count(self) -> Size { @tracks.size }

pub fn Tracks.takes_of_pass(self, pass: Int) -> [Take] {
  rest = @takes[@takes.partition_point(each => each.pass < pass)..]
  rest[..rest.partition_point(each => each.pass <= pass)]
}

pub fn Tracks.reserve_takes(edit self, count: u32) { @takes.reserve(count) }

pub fn Tracks.set_armed(edit self, track: Int, is_armed: Bool) {
  @tracks[track].is_armed = is_armed
}

// Closes each take that the next sample doesn't belong to.
pub fn Tracks.close_takes(
  edit self,
  transport: Transport,
  offset: u32,
  edit out: List<Instruction>,
) {
  for edit track in @tracks {
    id = track.open_take else continue
    if track.should_capture(transport) and transport.motion is :rolling { continue }

    track.open_take = none
    @takes[id].is_open = false
    out.push(Instruction { offset, action: :close_take(@takes[id]) })
  }
}

// Switches each track whose musician should hear something else on the next sample.
pub fn Tracks.switch_monitors(
  edit self,
  transport: Transport,
  offset: u32,
  edit out: List<Instruction>,
) {
  for index, edit track in @tracks {
    source = track.wanted_source(transport)
    if source == track.source { continue }

    track.source = source
    out.push(Instruction { offset, action: :monitor(Monitor { track: index, source }) })
  }
}

// Opens a take on each track that should capture the next sample and has none open.
pub fn Tracks.open_takes(
  edit self,
  transport: Transport,
  pass: Int,
  offset: u32,
  edit out: List<Instruction>,
) {
  for index, edit track in @tracks {
    if track.open_take is not none or not track.should_capture(transport) { continue }

    id = @takes.size
    start = transport.position
    opened = Take { id, track: index, pass, start, end: start, is_open: true }
    track.open_take = id
    @takes.push(opened)
    out.push(Instruction { offset, action: :capture(opened) })
  }
}

// Adds samples that have gone by to each open take.
pub fn Tracks.extend_takes(edit self, samples: Int) {
  for track in @tracks {
    if track.open_take is some(id) { @takes[id].end += samples }
  }
}

// Which tracks are armed, what's heard on each, and the takes that they've captured.
//
// The claims on the type Tracks are promises to the user. Those on its methods are steps toward the
// promises in punch.stet.

part proofs/tracks

import ./instructions { Action, Instruction, Monitor, Source, Take }
import ./proofs/stretches { lengthened }
import ./rules/session { Lane, recording }
import ./terms { are_in_order, is_told, keeps_takes }
import ./transport { Transport }

pub data Track {
  is_armed: Bool = false,
  // The source that the engineer has chosen in place of the song's.
  hold: Source? = none,
  // What the workstation was last told to let the musician hear.
  source: Source = :playback,
  // The id of the take that's being captured.
  open_take: Size? = none,
}

// Returns the track in the terms of the rules.
pub spec fn Track.lane(self) -> Lane { Lane { is_armed: @is_armed, hold: @hold, source: @source } }

// A track also captures in a tail, but only to the take that it already has open.
fn Track.can_begin_take(self, transport: Transport) -> Bool {
  @is_armed and transport.is_in_lead_or_punch()
}

// Returns whether the next sample belongs to an open take, if its track is still armed.
fn goes_on(open: Take, transport: Transport) -> Bool {
  proved require 0 <= open.punch_end <= open.end

  if transport.motion is not :rolling { return false }

  // A take has one punch, so another ends its tail.
  if transport.is_in_punch() { return open.punch_end == open.end }
  if open.has_punch() { tail_left(open, transport) > 0 } else { transport.is_in_lead_or_punch() }
}

// This counts back from the take's end, since `punch_end` plus the tail may not fit in an Int.
fn tail_left(open: Take, transport: Transport) -> Int {
  proved require 0 <= open.punch_end <= open.end

  transport.handles.tail - (open.end - open.punch_end)
}

// Outside the punch, the musician needs to hear the lead-in while the song rolls, and the
// microphone while it doesn't.
fn song_source(transport: Transport) -> Source {
  if transport.is_rolling() { :playback } else { :live }
}

// No hold can keep the microphone from the musician in the punch.
fn Track.wanted_source(self, is_punch: Bool, unheld: Source) -> Source {
  if not @is_armed { return :playback }
  if is_punch { :live } else { @hold else unheld }
}

pub type Tracks {
  pub readonly tracks: List<Track>,
  // In the order that they were opened, so a take's id is its index.
  pub readonly takes: List<Take> = [],
}
  // The open takes are exactly those that the tracks are capturing to.
  claim every index, track in @tracks {
    if track.open_take is some(id) {
      id < @takes.size and @takes[id].track == index and @takes[id].is_open
    }
  }
  claim every id, each in @takes {
    each.id == id
      and 0 <= each.track < @tracks.size
      and (not each.is_open or @tracks[each.track].open_take == id)
  }
  // A take's punch lies within it, and is at its end until it has a sample.
  claim every each in @takes {
    0 <= each.start <= each.punch_start <= each.punch_end <= each.end
      and (each.punch_start < each.punch_end or each.punch_start == each.end)
  }
  claim every later in 0..@takes.size {
    every earlier in 0..later { @takes[earlier].pass <= @takes[later].pass }
  }
  // This covers methods that are added later. It isn't on Controller, because punch.h lists an
  // `every method` claim as not proved even when it is.
  claim every method { keeps_takes(old @takes, @takes) }

pub fn Tracks.new(count: u16) -> Tracks { Tracks { tracks: List.filled(count, Track {}) } }

pub fn Tracks.count(self) -> Size { @tracks.size }

pub fn Tracks.takes_of_pass(self, pass: Int) -> [Take] {
  claim every each in result { each.pass == pass and @takes.has(each) }
  claim every each in @takes {
    if each.pass == pass { result.has(each) }
  }

  claim every index, each in result { each.id == result[0].id + index }

  rest = @takes[@takes.partition_point(each => each.pass < pass)..]
  rest[..rest.partition_point(each => each.pass <= pass)]
}

pub fn Tracks.reserve_takes(edit self, count: u32) { @takes.reserve(count) }

pub fn Tracks.set_armed(edit self, track: Int, is_armed: Bool) {
  proved require 0 <= track < @tracks.size

  @tracks[track].is_armed = is_armed
}

pub fn Tracks.set_hold(edit self, track: Int, hold: Source?) {
  proved require 0 <= track < @tracks.size

  @tracks[track].hold = hold
}

// Returns how many samples can go by before a tail runs out, other than one that already has.
pub fn Tracks.steady_samples(self, transport: Transport) -> Int {
  claim result > 0
  claim every each in @takes {
    left = each.punch_end + transport.handles.tail - each.end
    if each.is_open and each.has_punch() and not transport.is_in_punch() and left > 0 {
      result <= left
    }
  }

  var samples = Int.max_value()
  if transport.handles.tail == 0 or transport.is_in_punch() { return samples }

  for index, track in @tracks {
    invariant every each in @takes {
      left = each.punch_end + transport.handles.tail - each.end
      if each.is_open and each.track < index and each.has_punch() and left > 0 { samples <= left }
    }

    id = track.open_take else continue
    left = tail_left(@takes[id], transport)
    if @takes[id].has_punch() and left > 0 { samples = min(samples, left) }
  }

  samples
}

// Closes each take that the next sample doesn't belong to.
pub fn Tracks.close_takes(
  edit self,
  transport: Transport,
  offset: u32,
  edit out: List<Instruction>,
) {
  proved require are_in_order(out, (offset, 0, 0))

  claim are_in_order(out, (offset, 1, 0))
  claim is_told(old @tracks, @tracks, old out, out)
  claim @takes.size == old @takes.size
  claim every index, was in old @tracks {
    stays = was.is_armed and was.open_take is some(id) and goes_on((old @takes)[id], transport)
    @tracks[index] == Track { ..was, open_take: if stays { was.open_take } else { none } }
  }

  claim every id, was in old @takes {
    @takes[id] == Take { ..was, is_open: was.is_open and @takes[id].is_open }
  }

  claim every each: Instruction {
    out.has(each)
      == ((old out).has(each)
        or (each.offset == offset and closes(old @takes, @takes, each.action)))
  }

  for index, edit track in @tracks {
    invariant are_in_order(out, (offset, 0, index))

    id = track.open_take else continue
    if track.is_armed and goes_on(@takes[id], transport) { continue }

    track.open_take = none
    @takes[id].is_open = false
    out.push(Instruction { offset, action: :close_take(@takes[id]) })
  }
}

// Switches each track whose musician should hear something else on the next sample.
pub fn Tracks.switch_monitors(
  edit self,
  transport: Transport,
  offset: u32,
  edit out: List<Instruction>,
) {
  proved require are_in_order(out, (offset, 3, 0))

  claim are_in_order(out, (offset, 4, 0))
  claim is_told(old @tracks, @tracks, old out, out)
  claim every index, was in old @tracks {
    @tracks[index]
      == Track { ..was, source: was.wanted_source(transport.is_in_punch(), song_source(transport)) }
  }

  claim every each: Instruction {
    out.has(each)
      == ((old out).has(each)
        or (each.offset == offset and switches(old @tracks, @tracks, each.action)))
  }

  is_punch = transport.is_in_punch()
  unheld = song_source(transport)
  for index, edit track in @tracks {
    invariant are_in_order(out, (offset, 3, index))

    source = track.wanted_source(is_punch, unheld)
    if source == track.source { continue }

    track.source = source
    out.push(Instruction { offset, action: :monitor(Monitor { track: index, source }) })
  }
}

// Opens a take on each track that can begin one on the next sample, and has none open.
pub fn Tracks.open_takes(
  edit self,
  transport: Transport,
  pass: Int,
  offset: u32,
  edit out: List<Instruction>,
) {
  proved require every each in @takes { each.pass <= pass }
  proved require are_in_order(out, (offset, 4, 0))

  claim are_in_order(out, (offset, 5, 0))
  claim is_told(old @tracks, @tracks, old out, out)
  claim @takes.size >= old @takes.size
  claim every index, was in old @tracks {
    now = @tracks[index]
    now.is_armed == was.is_armed
      and now.hold == was.hold
      and now.source == was.source
      and if was.open_take is none and was.can_begin_take(transport) {
        now.open_take is not none
      } else {
        now.open_take == was.open_take
      }
  }

  claim every id, each in @takes {
    if id < old @takes.size {
      each == (old @takes)[id]
    } else {
      each.pass == pass
        and each.start == transport.position
        and each.end == each.start
        and each.is_open
    }
  }

  claim every each: Instruction {
    out.has(each)
      == ((old out).has(each) or (each.offset == offset and opens(old @takes, @takes, each.action)))
  }

  // The new takes are in order of track.
  claim @takes[old @takes.size..].map(each => each.track)
    == waiting_tracks(old @tracks, transport, @tracks.size)

  if not transport.is_in_lead_or_punch() { return }

  for index, edit track in @tracks {
    if track.open_take is not none or not track.can_begin_take(transport) { continue }

    id = @takes.size
    start = transport.position
    opened = Take {
      id,
      track: index,
      pass,
      start,
      end: start,
      is_open: true,
      punch_start: start,
      punch_end: start,
    }

    track.open_take = id
    @takes.push(opened)
    out.push(Instruction { offset, action: :capture(opened) })
  }
}

// Adds samples that have gone by to each open take.
pub fn Tracks.extend_takes(edit self, samples: u32, is_punch: Bool) {
  proved require every each in @takes { not each.is_open or each.end + samples <= Int.max_value() }

  claim @takes.size == old @takes.size
  claim every id, was in old @takes {
    recording(@takes[id]) == lengthened(recording(was), samples, is_punch)
  }

  for index, track in @tracks {
    invariant @takes.size == old @takes.size and every id, was in old @takes {
      @takes[id].id == id
        and recording(@takes[id])
          == if was.track < index {
            lengthened(recording(was), samples, is_punch)
          } else {
            recording(was)
          }
    }

    id = track.open_take else continue
    edit open = @takes[id]
    open.end += samples
    if is_punch {
      open.punch_end = open.end
    } else if not open.has_punch() {
      (open.punch_start, open.punch_end) = (open.end, open.end)
    }
  }
}

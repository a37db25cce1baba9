// What a session has to do on each sample. It knows nothing of stretches. Only claims use
// this, and it calls none of the controller's code.

import /events { Event, Handles, Request }
import /instructions { Action, Instruction, Source, Take }
import ./song { Song }

// A track. Its `source` is that of the sample before.
pub spec data Lane { is_armed: Bool, hold: Source?, source: Source }

// A take. Its id is its index.
pub spec data Recording {
  track: Int,
  pass: Int,
  start: Int,
  end: Int,
  is_open: Bool,
  punch_start: Int,
  punch_end: Int,
}

// Returns a take in the terms of the rules.
pub spec fn recording(of: Take) -> Recording {
  Recording {
    track: of.track,
    pass: of.pass,
    start: of.start,
    end: of.end,
    is_open: of.is_open,
    punch_start: of.punch_start,
    punch_end: of.punch_end,
  }
}

pub spec fn Recording.has_punch(self) -> Bool { @punch_start < @punch_end }

// Returns whether the take's latest sample was in its punch.
pub spec fn Recording.ends_in_punch(self) -> Bool { @has_punch() and @punch_end == @end }

// **Handles.** Returns whether the song's sample can follow what the take has so far.
pub spec fn Recording.accepts(self, song: Song) -> Bool {
  if not @has_punch() {
    song.is_in_lead() or song.is_in_punch()
  } else if song.is_in_punch() {
    @ends_in_punch()
  } else {
    song.position < @punch_end + song.handles.tail
  }
}

// **Spans.** Returns the take with the song's sample added to it.
pub spec fn Recording.with_sample(self, song: Song) -> Recording {
  end = @end + 1
  if song.is_in_punch() {
    Recording { ..self, end, punch_end: end }
  } else if @has_punch() {
    Recording { ..self, end }
  } else {
    Recording { ..self, end, punch_start: end, punch_end: end }
  }
}

// A session just before one of its samples.
pub spec data Session {
  song: Song,
  lanes: List<Lane>,
  takes: List<Recording>,
  pass_count: Int,
  was_playing: Bool,
}

pub spec fn Session.new(track_count: u16) -> Session {
  song = Song {
    phase: :stopped,
    position: 0,
    is_record_on: false,
    punch: none,
    loop_span: none,
    count_in: none,
    handles: Handles { lead: 0, tail: 0 },
  }

  idle = Lane { is_armed: false, hold: none, source: :playback }
  lanes = range_list(0, track_count).map(_ => idle)
  Session { song, lanes, takes: [], pass_count: 0, was_playing: false }
}

// Returns the session before the same sample, once the request has taken effect.
pub spec fn Session.given(self, request: Request) -> Session {
  lanes = match request {
    :arm(track) | :disarm(track) if 0 <= track < @lanes.size =>
      @lanes.with_item_at(track, Lane { ..@lanes[track], is_armed: request is :arm(_) })
    :hold_live(track) if 0 <= track < @lanes.size =>
      @lanes.with_item_at(track, Lane { ..@lanes[track], hold: :live })
    :hold_playback(track) if 0 <= track < @lanes.size =>
      @lanes.with_item_at(track, Lane { ..@lanes[track], hold: :playback })
    :clear_hold(track) if 0 <= track < @lanes.size =>
      @lanes.with_item_at(track, Lane { ..@lanes[track], hold: none })
    else => @lanes
  }

  Session { ..self, song: @song.given(request), lanes }
}

// **Monitoring.** Returns the track with what's heard on the song's sample. A hold takes the place
// of the song's choice, other than in the punch.
pub spec fn Lane.during(self, song: Song) -> Lane {
  is_chosen_live = @hold == :live or (@hold is none and not song.is_playing())
  is_live = @is_armed and (song.is_in_punch() or is_chosen_live)
  Lane { ..self, source: if is_live { :live } else { :playback } }
}

// **Takes.** Returns whether the sample is added to that take. A stop, a disarm or a new pass
// closes it at once.
pub spec fn Session.extends(self, recording: Recording) -> Bool {
  recording.is_open
    and 0 <= recording.track < @lanes.size
    and @lanes[recording.track].is_armed
    and @song.phase is :rolling
    and recording.accepts(@song)
}

// **Capture.** An armed track captures the lead and the punch, in a new take if none goes on.
pub spec fn Session.begins_take(self, track: Int) -> Bool {
  0 <= track < @lanes.size
    and @lanes[track].is_armed
    and (@song.is_in_lead() or @song.is_in_punch())
    and every each in @takes { each.track != track or not @extends(each) }
}

// Returns the tracks that begin a take on this sample, lowest first.
pub spec fn Session.new_take_tracks(self) -> [Int] {
  range_list(0, @lanes.size).filter(track => @begins_take(track))
}

// Returns a take that begins on this sample, as it is before the sample is added.
pub spec fn Session.new_take(self, track: Int) -> Recording {
  start = @song.position
  Recording {
    track,
    pass: @pass(),
    start,
    end: start,
    is_open: true,
    punch_start: start,
    punch_end: start,
  }
}

// Returns the number of the pass that the sample is in, or else of the latest.
pub spec fn Session.pass(self) -> Int {
  @pass_count + if @song.phase is :starting_pass { 1 } else { 0 }
}

// **Instructions.** Returns whether the workstation has to be told this just before the sample.
pub spec fn Session.is_due(self, action: Action) -> Bool {
  match action {
    :close_take(closed) => @takes.get(closed.id) is some(was)
      and was.is_open
      and not @extends(was)
      and recording(closed) == Recording { ..was, is_open: false }
    :play(pass) =>
      @song.phase is :starting_pass and pass.number == @pass() and pass.start == @song.position
    :stop => @was_playing and not @song.is_playing()
    :click(beat) => @song.has_click(beat)
    :monitor(monitor) => @lanes.get(monitor.track) is some(lane)
      and monitor.source == lane.during(@song).source
      and monitor.source != lane.source
    :capture(opened) => @new_take_tracks().get(opened.id - @takes.size) is some(track)
      and recording(opened) == @new_take(track)
  }
}

// Returns the session once the sample has gone by.
pub spec fn Session.next(self) -> Session {
  kept = @takes.map(each => if @extends(each) {
    each.with_sample(@song)
  } else {
    Recording { ..each, is_open: false }
  })

  begun = @new_take_tracks().map(track => @new_take(track).with_sample(@song))

  Session {
    song: @song.next(),
    lanes: @lanes.map(lane => lane.during(@song)),
    takes: kept + begun,
    pass_count: @pass(),
    was_playing: @song.is_playing(),
  }
}

pub spec fn Session.after(self, samples: Int) -> Session {
  if samples <= 0 { self } else { @after(samples - 1).next() }
}

// **Blocks.** Each sample goes by once, in order, and each event comes just before its own sample.
// Returns the session just before the block's sample at `offset`, once that sample's events have
// taken effect. With the block's size for `offset`, that's the session that the block leaves.
pub spec fn Session.at(self, events: [Event], offset: Int) -> Session {
  reached = if offset <= 0 { self } else { @at(events, offset - 1).next() }
  reached.given_events(events, offset)
}

// Returns the session once the events that have that offset have taken effect, in order.
pub spec fn Session.given_events(self, events: [Event], offset: Int) -> Session {
  last = events.last() else return self
  earlier = @given_events(events[..events.size - 1], offset)
  if last.offset == offset and last.command.request() is some(request) {
    earlier.given(request)
  } else {
    earlier
  }
}

// Returns whether a block of that size, with those events, has to give the instruction.
pub spec fn Session.is_due_in(self, events: [Event], size: Int, instruction: Instruction) -> Bool {
  instruction.offset < size and @at(events, instruction.offset).is_due(instruction.action)
}

// Tells a recording program when to roll, capture and switch what the musician hears.
//
// Each claim on an `export fn` or on Controller is a promise to the user. On a private function,
// only one with a **title** is. The rest are steps in the proof of `process`.

part proofs/punch

// A panic would abort the workstation in the middle of a take.
must only panic explicitly

import ./events { BadEvent, Event, Request, check_events }
import ./instructions { Instruction, Pass, Take }
import ./proofs/blocks {
  coasts_after_events, dues_add_up, dues_after_events, event_leaves_earlier_dues,
  event_takes_effect, waits_add_up,
}
import ./proofs/stretches {
  is_due_between, lengthened, only_the_first_sample_instructs, runs_in_one_step, stretched,
}
import ./rules/session { Session, recording }
import ./terms {
  agree_with_takes, are_heard_rightly, are_in_order, are_valid, is_first_bad, is_told,
  is_valid_request, keeps_takes, was_armed, was_record_pressed,
}
import ./tracks { Track, Tracks, waiting_tracks }
import ./transport { Transport, stretch_is_steady }

pub type Controller {
  // The workstation's limits, in samples.
  pub readonly largest_block: u32,
  pub readonly shortest_loop: u32,
  transport: Transport = Transport.new(),
  tracks: Tracks,
  // Whether the workstation was last told to play.
  is_playing: Bool = false,
  pass_count: Int = 0,
  // The latest block's instructions. The list is kept so that its memory is used again.
  instructions: List<Instruction> = [],
}
  // The song never has a loop below the shortest, whichever method set it.
  claim if @transport.loop_span is some(span) { span.end - span.start >= @shortest_loop }
  claim every each in @tracks.takes { each.pass <= @pass_count }
  // While a pass goes on, its open takes reach exactly as far as the song has got.
  claim if @transport.motion is :rolling {
    every each in @tracks.takes {
      if each.is_open { each.pass == @pass_count and each.end == @transport.position }
    }
  }

// Returns the controller in the terms of the rules.
pub spec fn Controller.session(self) -> Session {
  Session {
    song: @transport.song(),
    lanes: @tracks.tracks.map(track => track.lane()),
    takes: @tracks.takes.map(each => recording(each)),
    pass_count: @pass_count,
    was_playing: @is_playing,
  }
}

// Makes a controller that's stopped at position 0, with no track armed. Its limits are in samples,
// and are fixed for its life. Give the largest block that the device can deliver. Half a second is
// a good shortest loop.
export fn Controller.new(track_count: u16, largest_block: u32, shortest_loop: u32) -> Controller {
  claim result.session() == Session.new(track_count)
  claim result.largest_block == largest_block and result.shortest_loop == shortest_loop

  Controller { largest_block, shortest_loop, tracks: Tracks.new(track_count) }
}

// The most that either of `reserve`'s counts can be. The lists may still grow past it.
export const largest_reservation: u32 = 16_777_216

// Says which count was above `largest_reservation`. If both were, it's the takes.
pub type BadReservation = too_many_takes | too_many_instructions

// Sets memory aside for that many more takes, and for that many instructions in a block, so that
// `process` needn't allocate on the audio thread. These aren't limits: past them, it allocates,
// which can make a block late and drop audio. So reserve for the whole session before rolling. Each
// pass adds a take for each track that captures, and one sample gives at most 3 instructions for
// each track, and 2 more. Locking the memory is the workstation's job.
//
// If either count is above `largest_reservation`, the call fails, and allocates and changes
// nothing. Memory can still run out below that, which aborts the process.
export fn Controller.reserve(edit self, takes: u32, instructions: u32) fails BadReservation {
  claim self == old self
  claim never panics

  // **No wild count is granted,** since running out of memory would abort the workstation in the
  // middle of a take. The limit is written out, so that a slip in the constant would show.
  claim fails == (takes > 16_777_216 or instructions > 16_777_216)

  if takes > largest_reservation { fail :too_many_takes }
  if instructions > largest_reservation { fail :too_many_instructions }

  @tracks.reserve_takes(takes)
  if instructions > @instructions.size { @instructions.reserve(instructions - @instructions.size) }
}

// Call this once for each block, before working on its audio, with the block's events in order of
// offset. Then carry out `instructions`. If the block is too large or an event is bad, the call
// fails, there are no instructions and nothing else changes, so the block can be given again:
// - For `block_too_large`, keep the presses, and give them again with a true size, or in smaller
//   blocks if there really are that many samples. The index is -1, so look up no event by it.
// - For `outside_block`, hold that press and those that follow it in its block, since it may be a
//   good `stop` or `record`. Give them in the same order, at offset 0 of the next block that isn't
//   empty, ahead of that block's own presses. An empty block takes no events.
// - For `out_of_order`, move that press back to its place by offset, after any that have the same
//   one. Don't sort the whole block, since a later press may have to be held.
// - For any other flaw, `loop_too_short` included, leave out the event and every `record` in that
//   block, and tell the engineer. The old setting stays, so a `record` there could replace the
//   wrong part of the song. This doesn't guard a record that's already on, or that's pressed in a
//   later block.
export fn Controller.process(edit self, block_size: u32, events: [Event]) fails BadEvent {
  spec start = (old self).session()

  // ---- It follows the rules ----

  // **Every sample once.** The block leaves the session just as the rules do, which go one sample
  // at a time, and apply each event just before its own sample.
  claim if succeeds { @session() == start.at(events, block_size) }

  // **Instructions.** They're exactly those that the rules make due, each at its sample's offset.
  claim if succeeds {
    every each: Instruction {
      @instructions().has(each) == start.is_due_in(events, block_size, each)
    }
  }

  // **Order.** They're in the order to carry them out, and none comes twice.
  claim are_in_order(@instructions(), (block_size, 0, 0))

  // ---- It refuses a bad block safely ----

  // **Bad reports.** A block is refused just when it's too large or has a bad event.
  claim succeeds
    == (block_size <= @largest_block
      and are_valid(events, block_size, old @tracks.tracks.size, @shortest_loop))

  // **Blame.** A refusal names the block's size, or else the first bad event.
  claim if fails bad {
    if block_size > @largest_block {
      bad.index == -1 and bad.flaw == :block_too_large
    } else {
      is_first_bad(bad.index, events, block_size, old @tracks.tracks.size, @shortest_loop)
    }
  }

  // **Nothing is spoiled.** A refusal empties the instructions, and changes nothing else.
  claim if fails { self == Controller { ..old self, instructions: [] } }

  // **Limits.** They never change.
  claim @largest_block == old @largest_block and @shortest_loop == old @shortest_loop

  // ---- It does no harm, even if the rules are wrong ----

  // **Nothing is lost.** No take is dropped or shortened, and a closed one never changes.
  claim keeps_takes(old @tracks.takes, @tracks.takes)

  // **Nobody is recorded unawares.** A new take needs its track to have been armed and record to
  // have been pressed.
  claim every id in (old @tracks.takes.size)..@tracks.takes.size {
    was_armed(old @tracks, events, @tracks.takes[id].track)
      and was_record_pressed(old @transport, events)
  }

  // **Record never comes on by itself.**
  claim not @transport.is_record_on or was_record_pressed(old @transport, events)

  // **The singer hears rightly.** No block leaves her being recorded on a disarmed track, or unable
  // to hear the microphone in the punch, or the playback in a handle unless the track is held live.
  claim if succeeds and block_size > 0 { are_heard_rightly(@tracks) }

  // **Nothing changes untold.** If the block changes a track's source or its open take, the last
  // instruction about that says what it now is.
  claim is_told(old @tracks.tracks, @tracks.tracks, [], @instructions)

  // **No take is misreported.** What the workstation is told of one is what the list of takes has.
  claim agree_with_takes(@instructions(), @takes())

  // ---- It always returns ----

  // **No hang.** Every call ends.
  claim terminates

  // **No crash.** The other claims say nothing of a call that panics.
  claim never panics except [out_of_pass_numbers]

  @instructions.clear()
  if block_size > @largest_block { fail BadEvent { index: -1, flaw: :block_too_large } }
  check_events(events, block_size, @tracks.count(), @shortest_loop)

  var offset: u32 = 0
  for done, event in events {
    invariant @session() == start.at(events[..done], offset)
    invariant every each: Instruction {
      @instructions.has(each) == start.is_due_in(events[..done], offset, each)
    }

    // The block has been run up to the latest event.
    invariant offset == if done == 0 { 0 } else { events[done - 1].offset }
    invariant not @transport.is_record_on or was_record_pressed(old @transport, events)
    invariant @tracks.tracks.size == old @tracks.tracks.size
      and every index, track in @tracks.tracks {
        not track.is_armed or was_armed(old @tracks, events, index)
      }

    proof coasts_after_events(start, events[..done], offset, event.offset)
    proof dues_after_events(start, events[..done], offset, event.offset)
    proof event_leaves_earlier_dues(start, events[..done], event)
    proof event_takes_effect(start, events[..done], event)
    @run(offset, event.offset)
    @apply(event.command.request() else never)
    offset = event.offset
  }

  proof coasts_after_events(start, events, offset, block_size)
  proof dues_after_events(start, events, offset, block_size)
  @run(offset, block_size)
}

// Returns the latest block's instructions, in the order to carry them out.
export fn Controller.instructions(self) -> [Instruction] { @instructions }

// Returns the position in the song of the next block's first sample.
export fn Controller.position(self) -> Int {
  claim result == @session().song.position

  @transport.position
}

// Returns whether record is on at the end of the last accepted block, for the record lamp. It's on
// from `record`, count-in included, until `punch_out`, `stop` or the song's end. `play`, `locate`
// and the punch's end leave it on. A take may still be open in its tail while it's off.
export fn Controller.is_record_on(self) -> Bool {
  claim result == @session().song.is_record_on

  @transport.is_record_on
}

// Returns every take so far, in order of id.
export fn Controller.takes(self) -> [Take] {
  claim result.map(each => recording(each)) == @session().takes
  claim every id, each in result { each.id == id }

  @tracks.takes
}

// Returns how many passes have begun, which is also the latest one's number.
export fn Controller.pass_count(self) -> Int {
  claim result == @session().pass_count

  @pass_count
}

// Returns the takes of one pass, in order of id. There are none if it captured nothing.
export fn Controller.takes_of_pass(self, pass: Int) -> [Take] {
  claim every each: Take {
    result.has(each) == (each.pass == pass and @takes().has(each))
  }

  claim every index, each in result { each.id == result[0].id + index }

  @tracks.takes_of_pass(pass)
}

// A request gives no instructions itself. They're worked out when a sample follows, so requests on
// one sample have only their combined effect.
fn Controller.apply(edit self, request: Request) {
  proved require is_valid_request(request, @tracks.tracks.size, @shortest_loop)

  claim @session() == (old self).session().given(request)

  // A track is armed or disarmed only by a request that names it.
  claim every index, was in old @tracks.tracks {
    @tracks.tracks[index].is_armed
      == (request == :arm(index) or (was.is_armed and request != :disarm(index)))
  }

  match request {
    :play => @transport.play()
    :record => @transport.record()
    :punch_out => @transport.punch_out()
    :stop => @transport.stop()
    :locate(position) => @transport.locate(position)
    :arm(track) => @tracks.set_armed(track, true)
    :disarm(track) => @tracks.set_armed(track, false)
    :set_punch(span) => @transport.set_punch(span)
    :clear_punch => @transport.set_punch(none)
    :set_loop(span) => @transport.set_loop(span)
    :clear_loop => @transport.set_loop(none)
    :set_count_in(count_in) => @transport.set_count_in(count_in)
    :clear_count_in => @transport.set_count_in(none)
    :set_handles(handles) => @transport.set_handles(handles)
    :hold_live(track) => @tracks.set_hold(track, :live)
    :hold_playback(track) => @tracks.set_hold(track, :playback)
    :clear_hold(track) => @tracks.set_hold(track, none)
  }
}

// Runs through a part of the block that has no events, a steady stretch at a time.
fn Controller.run(edit self, from: u32, to: u32) {
  proved require from <= to <= @largest_block, are_in_order(@instructions, (from, 0, 0))
  proved require agree_with_takes(@instructions, @tracks.takes)

  spec start = (old self).session()

  // Steps toward `process` following the rules.
  claim @session() == start.after(to - from)
  claim every each: Instruction {
    @instructions.has(each)
      == ((old @instructions).has(each) or is_due_between(start, from, to, each))
  }

  claim are_in_order(@instructions, (to, 0, 0))

  // Steps toward it doing no harm.
  claim keeps_takes(old @tracks.takes, @tracks.takes)
  claim every index, was in old @tracks.tracks { @tracks.tracks[index].is_armed == was.is_armed }
  claim every id in (old @tracks.takes.size)..@tracks.takes.size {
    old @transport.is_record_on and @tracks.tracks[@tracks.takes[id].track].is_armed
  }

  claim old @transport.is_record_on or not @transport.is_record_on
  claim from == to or are_heard_rightly(@tracks)
  claim is_told(old @tracks.tracks, @tracks.tracks, old @instructions, @instructions)
  claim agree_with_takes(@instructions, @tracks.takes)

  var offset = from
  while offset < to {
    // The stretches so far have done what that many single samples would.
    invariant from <= offset <= to and @session() == start.after(offset - from)
    invariant old @transport.is_record_on or not @transport.is_record_on

    // They've given just the instructions that were due on those samples.
    invariant every each: Instruction {
      @instructions.has(each)
        == ((old @instructions).has(each) or is_due_between(start, from, offset, each))
    }

    samples = u32(min(Int(to - offset), @steady_samples()))
    proof waits_add_up(start, offset - from, samples)
    proof dues_add_up(start, from, offset, offset + samples)
    @run_stretch(offset, samples)
    offset += samples
  }
}

// Returns how many samples can go by before the workstation may need another instruction.
fn Controller.steady_samples(self) -> Int {
  min(@transport.steady_samples(), @tracks.steady_samples(@transport))
}

// Every sample of every block goes through here.
fn Controller.run_stretch(edit self, offset: u32, samples: u32) {
  proved require 0 < samples <= @steady_samples()
  proved require offset + samples <= @largest_block
  proved require are_in_order(@instructions, (offset, 0, 0))
  proved require agree_with_takes(@instructions, @tracks.takes)

  spec transport = old @transport
  spec start = (old self).session()

  // ---- Promises about every sample, which the claims on a whole block can't state ----

  // **Capture.** A track captures just when it's armed, and in the lead, the punch or its own tail.
  claim every index, was in old @tracks.tracks {
    is_in_tail = transport.motion is :rolling
      and was.open_take is some(id)
      and (old @tracks.takes)[id].has_punch()
      and transport.position + samples <= (old @tracks.takes)[id].punch_end + transport.handles.tail
    (@tracks.tracks[index].open_take is not none)
      == (was.is_armed and (start.song.is_in_lead() or start.song.is_in_punch() or is_in_tail))
  }

  // **Passes.** The count goes up just when a pass begins.
  claim @pass_count == old @pass_count + if transport.motion is :starting_pass { 1 } else { 0 }

  // **Open takes.** The samples go to the end of a take of this pass, and are part of its punch
  // just when the song is in the punch.
  claim every each in @tracks.takes {
    if each.is_open {
      each.pass == @pass_count
        and each.end == transport.position + samples
        and recording(each).ends_in_punch() == transport.is_in_punch()
    }
  }

  // **New takes.** One begins where the song is, and only on an armed track with record on.
  claim every id in (old @tracks.takes.size)..@tracks.takes.size {
    opened = @tracks.takes[id]
    opened.start == transport.position
      and opened.is_open
      and transport.is_record_on
      and @tracks.tracks[opened.track].is_armed
  }

  // **Monitoring.** A track that captures is live in the punch, whatever its hold. In a handle it's
  // on playback, unless it's held live.
  claim are_heard_rightly(@tracks)

  // **No stray microphone.** One that's disarmed or held on playback is heard only as it records a
  // punch.
  claim every track in @tracks.tracks {
    if track.source == :live and (not track.is_armed or track.hold == :playback) {
      track.open_take is not none and transport.is_in_punch()
    }
  }

  // ---- Steps toward the claims on `run` ----

  claim @session() == start.after(samples)
  claim every each: Instruction {
    @instructions.has(each)
      == ((old @instructions).has(each) or is_due_between(start, offset, offset + samples, each))
  }

  claim are_in_order(@instructions, (offset + samples, 0, 0))
  claim keeps_takes(old @tracks.takes, @tracks.takes)
  claim is_told(old @tracks.tracks, @tracks.tracks, old @instructions, @instructions)
  claim agree_with_takes(@instructions, @tracks.takes)

  proof stretch_is_steady(@transport, samples)
  proof runs_in_one_step(start, samples)
  proof only_the_first_sample_instructs(start, offset, samples)
  @instruct(offset)
  @tracks.extend_takes(samples, @transport.is_in_punch())
  @transport.advance(samples)
  prove @session().takes == stretched(start, samples).takes
}

// Tells the workstation whatever has to change before the next sample. In this order, a track is
// never capturing unless the song is playing, even between two instructions, and a take begins with
// its track on the right source.
fn Controller.instruct(edit self, offset: u32) {
  proved require are_in_order(@instructions, (offset, 0, 0))
  proved require agree_with_takes(@instructions, @tracks.takes)

  spec start = (old self).session()
  spec next = start.next()

  // Steps toward the claims on `run_stretch`. All is as the rules have it after one sample, except
  // that the song hasn't moved and the takes haven't grown.
  claim @transport == old @transport
  claim @pass_count == next.pass_count and @is_playing == next.was_playing
  claim @session().lanes == next.lanes
  claim @tracks.takes.size == next.takes.size
  claim every id, each in @tracks.takes {
    lengthened(recording(each), 1, start.song.is_in_punch()) == next.takes[id]
  }

  claim every each: Instruction {
    @instructions.has(each)
      == ((old @instructions).has(each) or (each.offset == offset and start.is_due(each.action)))
  }

  claim are_in_order(@instructions, (offset + 1, 0, 0))
  claim is_told(old @tracks.tracks, @tracks.tracks, old @instructions, @instructions)
  claim agree_with_takes(@instructions, @tracks.takes)

  @tracks.close_takes(@transport, offset, edit @instructions)
  @instruct_playback(offset)
  @tracks.switch_monitors(@transport, offset, edit @instructions)
  proof same_tracks(start, @tracks.tracks, @transport, start.lanes.size)
  @tracks.open_takes(@transport, @pass_count, offset, edit @instructions)
}

fn Controller.instruct_playback(edit self, offset: u32) {
  if @transport.motion is :starting_pass {
    @pass_count = @pass_count.checked_add(1) else out_of_pass_numbers()
    pass = Pass { number: @pass_count, start: @transport.position }
    @instructions.push(Instruction { offset, action: :play(pass) })
  } else if @is_playing and not @transport.is_rolling() {
    @instructions.push(Instruction { offset, action: :stop })
  }

  @is_playing = @transport.is_rolling()
  if @transport.click() is some(beat) {
    @instructions.push(Instruction { offset, action: :click(beat) })
  }
}

// With a new pass on every sample at 192 kHz, this is over a million years away.
fn out_of_pass_numbers() -> never { panic("there have been 2^63 - 1 passes") }

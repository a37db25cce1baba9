// A workstation that does only what it's told, and fails the test on an instruction that makes no
// sense.

import /events { Handles, Request }
import /instructions { Action, Instruction, Source, Take }
import ./model { Sample }

const no_handles = Handles { lead: 0, tail: 0 }

pub type Workstation {
  playing: (Int, Int)? = none,
  sources: List<Source>,
  capturing: List<Int?>,
  pub readonly takes: List<Take> = [],
  // Whether the session has set a handle above 0. Until then, it's held to stricter rules.
  has_handles: Bool = false,
  // The tracks that have ever been held live. No other is live in a handle.
  held_live: Set<Int> = Set(),
}

pub fn Workstation.new(track_count: Size) -> Workstation {
  Workstation {
    sources: List.filled(track_count, Source.playback),
    capturing: List.filled(track_count, none),
  }
}

// Returns what it did on each sample of a block. `pressed` and `is_punch` have an item for each.
pub fn Workstation.run_block(
  edit self,
  pressed: [List<Request>],
  instructions: [Instruction],
  is_punch: [Bool],
) -> List<Sample> {
  expect instructions.map(each => each.offset).is_sorted()
  expect instructions.all(each => each.offset < pressed.size)

  var samples = List<Sample>()
  for offset, requests in pressed {
    @note_presses(requests)
    var click: Int? = none
    due = instructions.filter(each => each.offset == offset)

    // Callers size `reserve` by this.
    expect due.size <= (if @has_handles { 3 } else { 2 }) * @sources.size + 2
    for instruction in due {
      if instruction.action is :click(beat) { click = beat }
      @carry_out(instruction.action)
    }

    samples.push(Sample { playing: @playing, click, sources: @sources, capturing: @capturing })
    if @playing is some((pass, position)) { @playing = (pass, position + 1) }
    for id in @capturing.filter_map(id => id) { @write_sample(id, is_punch[offset]) }
  }

  samples
}

// Relaxes just the checks that one sample's presses call for.
fn Workstation.note_presses(edit self, requests: [Request]) {
  var handles = no_handles
  for request in requests {
    if request is :set_handles(latest) { handles = latest }
    if request is :hold_live(track) { @held_live.add(track) }
  }

  if handles != no_handles { @has_handles = true }
}

// The workstation isn't told where a punch is until its take closes, so the model says. It's what
// was heard live, though a track that's held live may be so in its handles too.
fn Workstation.write_sample(edit self, id: Int, is_punch: Bool) {
  edit open = @takes[id]
  is_live = @sources[open.track] == :live
  expect if is_punch { is_live } else { not is_live or @held_live.has(open.track) }
  if is_punch {
    expect open.punch_end == open.end
    open.punch_end += 1
  } else if open.punch_start == open.end {
    open.punch_start += 1
    open.punch_end += 1
  }

  open.end += 1
}

fn Workstation.carry_out(edit self, action: Action) {
  match action {
    :play(pass) => {
      expect @capturing.all(id => id is none)
      @playing = (pass.number, pass.start)
    }
    :stop => {
      expect @playing is not none and @capturing.all(id => id is none)
      @playing = none
    }
    :click(_) => expect @playing is none
    :monitor(monitor) => {
      expect @sources[monitor.track] != monitor.source
      expect @has_handles or @capturing[monitor.track] is none
      @sources[monitor.track] = monitor.source
    }
    :capture(opened) => {
      expect @capturing[opened.track] is none
      expect @has_handles or @sources[opened.track] == :live
      expect opened.id == @takes.size and @playing == (opened.pass, opened.start)
      @capturing[opened.track] = opened.id
      @takes.push(opened)
    }
    :close_take(closed) => {
      expect @capturing[closed.track] == closed.id and closed.start < closed.end
      @capturing[closed.track] = none
      @takes[closed.id].is_open = false
      expect closed == @takes[closed.id]
    }
  }
}

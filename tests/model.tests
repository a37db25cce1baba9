// A slow, plain version of the controller. It decides every sample afresh, has no blocks and no
// instructions, and calls none of the library's code.

import /events { Request, CountIn, Span }
import /instructions { Source, Take }

// All that the workstation does on one sample.
pub data Sample {
  // The pass and the position, if the song is playing.
  playing: (Int, Int)?,
  click: Int?,
  sources: List<Source>,
  // For each track, the take that the sample goes to.
  capturing: List<Int?>,
}

pub data Limits { largest_block: u32 = u32.max_value(), shortest_loop: u32 = 0 }

pub fn Limits.allow_block(self, size: u32) -> Bool { size <= @largest_block }

pub fn Limits.allow(self, command: Request) -> Bool {
  not (command is :set_loop(span) and span.end - span.start < @shortest_loop)
}

pub type Model {
  track_count: Int,
  armed: Set<Int> = Set(),
  punch: Span? = none,
  loop_span: Span? = none,
  count_in: CountIn? = none,
  // For each sample that's left of the count-in, its click.
  clicks: List<Int?> = [],
  is_running: Bool = false,
  is_record_on: Bool = false,
  has_jumped: Bool = false,
  pub readonly position: Int = 0,
  pass: Int = 0,
  pub readonly takes: List<Take> = [],
}

pub fn Model.new(track_count: Int) -> Model { Model { track_count } }

pub fn Model.apply(edit self, command: Request) {
  match command {
    :play => @start(none)
    :record => {
      @is_record_on = @position < Int.max_value()
      @start(@count_in)
    }
    :punch_out => @is_record_on = false
    :stop => (@is_running, @is_record_on) = (false, false)
    :locate(position) => (@position, @has_jumped) = (position, true)
    :arm(track) => @armed.add(track)
    :disarm(track) => @armed.retain(other => other != track)
    :set_punch(span) => @punch = span
    :clear_punch => @punch = none
    :set_loop(span) => @loop_span = span
    :clear_loop => @loop_span = none
    :set_count_in(count_in) => @count_in = count_in
    :clear_count_in => @count_in = none
  }
}

fn Model.start(edit self, count_in: CountIn?) {
  if @is_running or @position == Int.max_value() { return }

  (@is_running, @has_jumped) = (true, true)
  @clicks.clear()
  CountIn { beats, samples } = count_in else return
  @clicks.grow_by(samples, none)
  for beat in 0..Int(beats) { @clicks[beat * samples / beats] = beat + 1 }
}

pub fn Model.next_sample(edit self) -> Sample {
  is_playing = @is_running and @clicks.is_empty()
  click = if @is_running and not is_playing { @clicks.remove(0) } else { none }
  if is_playing and @has_jumped { (@pass, @has_jumped) = (@pass + 1, false) }

  is_outside = @punch is some(punch) and (@position < punch.start or @position >= punch.end)
  var sample = Sample { playing: none, click, sources: [], capturing: [] }
  for track in 0..@track_count {
    is_capturing = @armed.has(track) and is_playing and @is_record_on and not is_outside
    is_live = is_capturing or (@armed.has(track) and not is_playing)
    sample.sources.push(if is_live { :live } else { :playback })
    sample.capturing.push(if is_capturing { @capture(track) } else { none })
  }

  for edit each in @takes { each.is_open = sample.capturing.has(each.id) }

  if is_playing {
    sample.playing = (@pass, @position)
    @position += 1
    if @loop_span is some(span) and @position == span.end { @apply(:locate(span.start)) }
    if @position == Int.max_value() { @apply(:stop) }
  }

  sample
}

// Adds the sample to the track's take in this pass, or to a new one if there's been a break.
fn Model.capture(edit self, track: Int) -> Int {
  id = @takes.find_where(each => each.is_open and each.track == track and each.pass == @pass)
    else @takes.size
  if id == @takes.size {
    here = @position
    @takes.push(Take {
      id,
      track,
      pass: @pass,
      start: here,
      end: here,
      is_open: true,
      punch_start: here,
      punch_end: here,
    })
  }

  @takes[id].end += 1
  @takes[id].punch_end += 1
  id
}

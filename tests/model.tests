// A slow, plain version of the controller. It decides every sample afresh, has no blocks and no
// instructions, and calls none of the library's code.

import /events { Request, CountIn, Handles, Span }
import /instructions { Source, Take }

// All that the workstation does on one sample.
pub data Sample {
  // The pass and the position, if the song is playing.
  playing: (Int, Int)?,
  click: Int?,
  sources: List<Source>,
  // For each track, the take that the sample goes to.
  capturing: List<Int?>,
}

pub data Limits { largest_block: u32 = u32.max_value(), shortest_loop: u32 = 0 }

pub fn Limits.allow_block(self, size: u32) -> Bool { size <= @largest_block }

pub fn Limits.allow(self, request: Request) -> Bool {
  not (request is :set_loop(span) and span.end - span.start < @shortest_loop)
}

// Why a sample is captured.
type Part = lead | punch | tail

pub type Model {
  track_count: Int,
  armed: Set<Int> = Set(),
  holds: Map<Int, Source> = Map(),
  punch: Span? = none,
  loop_span: Span? = none,
  count_in: CountIn? = none,
  handles: Handles = Handles { lead: 0, tail: 0 },
  // For each sample that's left of the count-in, its click.
  clicks: List<Int?> = [],
  is_running: Bool = false,
  pub readonly is_record_on: Bool = false,
  has_jumped: Bool = false,
  // Whether the latest sample was in the punch.
  pub readonly was_in_punch: Bool = false,
  pub readonly position: Int = 0,
  pass: Int = 0,
  pub readonly takes: List<Take> = [],
  // For each take, the part that each of its samples is in.
  parts: List<List<Part>> = [],
}

pub fn Model.new(track_count: Int) -> Model { Model { track_count } }

pub fn Model.apply(edit self, request: Request) {
  match request {
    :play => @start(none)
    :record => {
      @is_record_on = @position < Int.max_value()
      @start(@count_in)
    }
    :punch_out => @is_record_on = false
    :stop => (@is_running, @is_record_on) = (false, false)
    :locate(position) => (@position, @has_jumped) = (position, true)
    :arm(track) => @armed.add(track)
    :disarm(track) => @armed.retain(other => other != track)
    :set_punch(span) => @punch = span
    :clear_punch => @punch = none
    :set_loop(span) => @loop_span = span
    :clear_loop => @loop_span = none
    :set_count_in(count_in) => @count_in = count_in
    :clear_count_in => @count_in = none
    :set_handles(handles) => @handles = handles
    :hold_live(track) => @holds[track] = :live
    :hold_playback(track) => @holds[track] = :playback
    :clear_hold(track) => @holds.retain((other, _) => other != track)
  }
}

fn Model.start(edit self, count_in: CountIn?) {
  if @is_running or @position == Int.max_value() { return }

  (@is_running, @has_jumped) = (true, true)
  @clicks.clear()
  CountIn { beats, samples } = count_in else return
  @clicks.grow_by(samples, none)
  for beat in 0..Int(beats) { @clicks[beat * samples / beats] = beat + 1 }
}

pub fn Model.next_sample(edit self) -> Sample {
  is_playing = @is_running and @clicks.is_empty()
  click = if @is_running and not is_playing { @clicks.remove(0) } else { none }
  if is_playing and @has_jumped { (@pass, @has_jumped) = (@pass + 1, false) }

  part = if is_playing and @is_record_on { @lead_or_punch() } else { none }
  @was_in_punch = part == :punch
  var sample = Sample { playing: none, click, sources: [], capturing: [] }
  for track in 0..@track_count {
    is_chosen_live = if @holds.get(track) is some(held) { held == :live } else { not is_playing }
    is_live = @armed.has(track) and (part == :punch or is_chosen_live)
    sample.sources.push(if is_live { :live } else { :playback })
    sample.capturing.push(
      if @armed.has(track) and is_playing { @capture(track, part) } else { none }
    )
  }

  for edit each in @takes { each.is_open = sample.capturing.has(each.id) }

  if is_playing {
    sample.playing = (@pass, @position)
    @position += 1
    if @loop_span is some(span) and @position == span.end { @apply(:locate(span.start)) }
    if @position == Int.max_value() { @apply(:stop) }
  }

  sample
}

fn Model.lead_or_punch(self) -> Part? {
  punch = @punch else return :punch
  if punch.start <= @position < punch.end { return :punch }
  if 1 <= punch.start - @position <= @handles.lead { :lead } else { none }
}

// Returns the take that an armed track's sample goes to, while the song plays.
fn Model.capture(edit self, track: Int, part: Part?) -> Int? {
  open = @takes.find_where(each => each.is_open and each.track == track and each.pass == @pass)
  if open is some(id) {
    match (@parts[id].last() else panic("no take is empty"), part) {
      (:lead, some(next)) => return @add(id, next)
      (:punch, some(:punch)) => return @add(id, :punch)
      (:tail, some(:punch)) => {}
      (:punch | :tail, _) if i128(@position) < i128(@takes[id].punch_end) + @handles.tail =>
        return @add(id, :tail)
      else => {}
    }
  }

  first = try part
  id = @takes.size
  @takes.push(Take {
    id,
    track,
    pass: @pass,
    start: @position,
    end: 0,
    is_open: true,
    punch_start: 0,
    punch_end: 0,
  })

  @parts.push([])
  @add(id, first)
}

// Adds a sample to a take, and works its spans out again from all of its samples.
fn Model.add(edit self, id: Int, part: Part) -> Int {
  @parts[id].push(part)
  edit grown = @takes[id]
  grown.end = grown.start + @parts[id].size
  grown.punch_start = grown.start + @parts[id].count(each => each == :lead)
  grown.punch_end = grown.punch_start + @parts[id].count(each => each == :punch)
  id
}

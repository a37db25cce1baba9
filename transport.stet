// Where the song is and how it's moving. The transport knows nothing of blocks or tracks.
//
// A claim with a **title** is a promise to the user. The rest are steps toward those in punch.stet.

part proofs/transport

import ./countdown { Countdown, ValidCountIn, beats_are_apart }
import ./events { Handles, Span, end_of_timeline }
import ./rules/song { Phase, Song }

pub type Position = Int where 0 <= it <= end_of_timeline

pub type ValidSpan = Span where it.is_valid()

pub type Motion =
  | stopped
  | counting_in(Countdown)
  // Rolling, and the next sample is the first of a pass.
  | starting_pass
  | rolling

// Its fields describe the next sample.
pub type Transport {
  pub readonly motion: Motion = :stopped,
  pub readonly position: Position = 0,
  pub readonly is_record_on: Bool = false,
  pub readonly punch: ValidSpan? = none,
  pub readonly loop_span: ValidSpan? = none,
  pub readonly count_in: ValidCountIn? = none,
  pub readonly handles: Handles = Handles { lead: 0, tail: 0 },
}
  claim @motion is :stopped or @position < end_of_timeline

// Returns the transport in the terms of the rules.
pub spec fn Transport.song(self) -> Song {
  phase: Phase = match @motion {
    :stopped => :stopped
    :counting_in(countdown) => :counting_in(countdown.count_in, countdown.elapsed)
    :starting_pass => :starting_pass
    :rolling => :rolling
  }

  Song {
    phase,
    position: @position,
    is_record_on: @is_record_on,
    punch: @punch,
    loop_span: @loop_span,
    count_in: @count_in,
    handles: @handles,
  }
}

pub fn Transport.new() -> Transport { Transport {} }

pub fn Transport.is_rolling(self) -> Bool { @motion is :starting_pass | :rolling }

// Returns whether the next sample is in the punch.
pub fn Transport.is_in_punch(self) -> Bool {
  claim result
    == (@motion is :starting_pass | :rolling
      and @is_record_on
      and not (@punch is some(span) and (@position < span.start or @position >= span.end)))

  if not (@is_rolling() and @is_record_on) { return false }
  punch = @punch else return true
  punch.start <= @position < punch.end
}

// Returns whether the next sample is in the lead or the punch, which every armed track captures.
pub fn Transport.is_in_lead_or_punch(self) -> Bool {
  claim result == (@song().is_in_lead() or @song().is_in_punch())

  if not (@is_rolling() and @is_record_on) { return false }
  punch = @punch else return true
  @lead_start(punch) <= @position < punch.end
}

// This is negative if the lead is longer than the song before the punch.
fn Transport.lead_start(self, punch: ValidSpan) -> Int { punch.start - @handles.lead }

// Returns the beat of the count-in to click on the next sample, if there is one.
pub fn Transport.click(self) -> Int? {
  claim every beat: Int { (result == beat) == @song().has_click(beat) }

  if @motion is :counting_in(countdown) { countdown.click() } else { none }
}

pub fn Transport.play(edit self) {
  if @motion is :stopped and @position < end_of_timeline { @motion = :starting_pass }
}

pub fn Transport.record(edit self) {
  if @position == end_of_timeline { return }

  @is_record_on = true
  if @motion is :stopped {
    @motion = if @count_in is some(count_in) {
      :counting_in(Countdown.new(count_in))
    } else {
      :starting_pass
    }
  }
}

pub fn Transport.punch_out(edit self) { @is_record_on = false }

pub fn Transport.stop(edit self) {
  @motion = :stopped
  @is_record_on = false
}

pub fn Transport.locate(edit self, position: Position) {
  require position < end_of_timeline

  @position = position
  if @is_rolling() { @motion = :starting_pass }
}

pub fn Transport.set_punch(edit self, punch: ValidSpan?) { @punch = punch }

pub fn Transport.set_loop(edit self, loop_span: ValidSpan?) { @loop_span = loop_span }

pub fn Transport.set_count_in(edit self, count_in: ValidCountIn?) { @count_in = count_in }

pub fn Transport.set_handles(edit self, handles: Handles) { @handles = handles }

// Returns how many samples can go by before a lead, a punch, a pass or a beat may begin or end.
pub fn Transport.steady_samples(self) -> Int {
  claim result > 0

  match @motion {
    :stopped => Int.max_value()
    :counting_in(countdown) => countdown.samples_left_in_beat()
    :starting_pass | :rolling => @next_boundary() - @position
  }
}

// Nothing is due in the samples that `advance` may skip.
pub proof fn stretch_is_steady(transport: Transport, samples: Int) {
  require samples <= transport.steady_samples()

  claim transport.song().is_steady_for(samples)

  if transport.motion is :counting_in(countdown) { beats_are_apart(countdown) }
  prove every elapsed in 1..samples {
    transport.song().after(elapsed).carries_on_from(transport.song(), elapsed)
  } by {
    coasts(transport, elapsed)
  }
}

// Returns the nearest position ahead where something may change.
fn Transport.next_boundary(self) -> Position {
  var boundary: Position = end_of_timeline
  if @punch is some(punch) {
    if @position < punch.end { boundary = punch.end }
    if @position < punch.start { boundary = punch.start }
    if @position < @lead_start(punch) { boundary = @lead_start(punch) }
  }

  if @loop_span is some(span) and @position < span.end { boundary = min(boundary, span.end) }
  boundary
}

pub fn Transport.advance(edit self, samples: Int) {
  require 0 < samples <= @steady_samples()

  // Skipping ahead is the same as going a sample at a time.
  claim @song() == (old self).song().after(samples)

  // **Loops.** The song moves on by exactly that many samples, unless it has reached the loop's
  // end. Then, and only then, it starts a pass from the loop's start.
  spec reached = old @position + samples
  claim if not old @is_rolling() {
    @position == old @position and @motion is not :rolling
  } else if @loop_span is some(span) and old @position < span.end <= reached {
    reached == span.end and @position == span.start and @motion is :starting_pass
  } else {
    @position == reached and @motion == if reached == end_of_timeline { :stopped } else { :rolling }
  }

  // The edge of a block can cut a steady stretch anywhere, and the rest of it is still steady.
  claim @steady_samples() >= (old self).steady_samples() - samples
  claim never panics

  proof coasts(self, samples - 1)
  match @motion {
    :stopped => {}
    :counting_in(countdown) => {
      @motion = if countdown.after(samples) is some(rest) {
        :counting_in(rest)
      } else {
        :starting_pass
      }
    }
    :starting_pass | :rolling => @roll(samples)
  }
}

fn Transport.roll(edit self, samples: Int) {
  require 0 < samples <= end_of_timeline - @position

  reached = @position + samples
  if @loop_span is some(span) and reached == span.end {
    @locate(span.start)
  } else if reached == end_of_timeline {
    @stop()
    @position = reached
  } else {
    (@position, @motion) = (reached, :rolling)
  }
}

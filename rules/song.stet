// How the song has to move. Only claims use this, and it calls none of the transport's code.

import /events { CountIn, Handles, Request, Span, end_of_timeline }

pub spec type Phase =
  | stopped
  // The count-in, and how many of its samples have gone by.
  | counting_in(CountIn, Int)
  // Rolling, on the first sample of a pass.
  | starting_pass
  | rolling

// The song as it is on one sample.
pub spec data Song {
  phase: Phase,
  position: Int,
  is_record_on: Bool,
  punch: Span?,
  loop_span: Span?,
  count_in: CountIn?,
  handles: Handles,
}

pub spec fn Song.is_playing(self) -> Bool { @phase is :starting_pass | :rolling }

// **The punch.** Returns whether this sample replaces the phrase on armed tracks.
pub spec fn Song.is_in_punch(self) -> Bool {
  @is_playing()
    and @is_record_on
    and if @punch is some(punch) { punch.start <= @position < punch.end } else { true }
}

// **The lead.** Returns whether this sample is in the handle before the punch points.
pub spec fn Song.is_in_lead(self) -> Bool {
  @is_playing()
    and @is_record_on
    and @punch is some(punch)
    and 1 <= punch.start - @position <= @handles.lead
}

// **Count-in.** Returns whether that beat, counting from 1, sounds on this sample.
pub spec fn Song.has_click(self, beat: Int) -> Bool {
  @phase is :counting_in(count_in, elapsed)
    and 1 <= beat <= count_in.beats
    and elapsed == (beat - 1) * count_in.samples / count_in.beats
}

// **Buttons.** Returns the song on the same sample, once the request has taken effect.
pub spec fn Song.given(self, request: Request) -> Song {
  can_start = @phase is :stopped and @position < end_of_timeline
  match request {
    :play => if can_start { Song { ..self, phase: :starting_pass } } else { self }
    :record if can_start => {
      phase: Phase = if @count_in is some(count_in) {
        :counting_in(count_in, 0)
      } else {
        :starting_pass
      }

      Song { ..self, phase, is_record_on: true }
    }
    :record => if @phase is :stopped { self } else { Song { ..self, is_record_on: true } }
    :punch_out => Song { ..self, is_record_on: false }
    :stop => Song { ..self, phase: :stopped, is_record_on: false }
    :locate(position) if @is_playing() => Song { ..self, position, phase: :starting_pass }
    :locate(position) => Song { ..self, position }
    :arm(_) | :disarm(_) | :hold_live(_) | :hold_playback(_) | :clear_hold(_) => self
    :set_punch(span) => Song { ..self, punch: span }
    :clear_punch => Song { ..self, punch: none }
    :set_loop(span) => Song { ..self, loop_span: span }
    :clear_loop => Song { ..self, loop_span: none }
    :set_count_in(count_in) => Song { ..self, count_in }
    :clear_count_in => Song { ..self, count_in: none }
    :set_handles(handles) => Song { ..self, handles }
  }
}

// **Time.** Returns the song on the next sample.
pub spec fn Song.next(self) -> Song {
  match @phase {
    :stopped => self
    :counting_in(count_in, elapsed) if elapsed + 1 < count_in.samples => Song {
      ..self,
      phase: :counting_in(count_in, elapsed + 1),
    }
    :counting_in(_, _) => Song { ..self, phase: :starting_pass }
    :starting_pass | :rolling => {
      position = @position + 1
      if @loop_span is some(span) and position == span.end {
        Song { ..self, position: span.start, phase: :starting_pass }
      } else if position == end_of_timeline {
        Song { ..self, position, phase: :stopped, is_record_on: false }
      } else {
        Song { ..self, position, phase: :rolling }
      }
    }
  }
}

pub spec fn Song.after(self, samples: Int) -> Song {
  if samples <= 0 { self } else { @after(samples - 1).next() }
}

// Returns whether no lead, punch, pass, stop or click falls on any of that many samples but the
// first.
pub spec fn Song.is_steady_for(self, samples: Int) -> Bool {
  every elapsed in 1..samples { @after(elapsed).carries_on_from(self, elapsed) }
}

pub spec fn Song.carries_on_from(self, first: Song, elapsed: Int) -> Bool {
  @is_playing() == first.is_playing()
    and @is_in_punch() == first.is_in_punch()
    and @is_in_lead() == first.is_in_lead()
    and @handles == first.handles
    and (not @is_playing() or @position == first.position + elapsed)
    and @phase is not :starting_pass
    and every beat: Int { not @has_click(beat) }
}

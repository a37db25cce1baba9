// How the song has to move. Only claims use this, and it calls none of the transport's code.

import /events { CountIn, Request, Span, end_of_timeline }

pub spec type Phase =
  | stopped
  // The count-in, and how many of its samples have gone by.
  | counting_in(CountIn, Int)
  // Rolling, on the first sample of a pass.
  | starting_pass
  | rolling

// The song as it is on one sample.
pub spec data Song {
  phase: Phase,
  position: Int,
  is_record_on: Bool,
  punch: Span?,
  loop_span: Span?,
  count_in: CountIn?,
}

pub spec fn Song.is_playing(self) -> Bool { @phase is :starting_pass | :rolling }

// **Buttons.** Returns the song on the same sample, once the request has taken effect.
pub spec fn Song.given(self, request: Request) -> Song {
  can_start = @phase is :stopped and @position < end_of_timeline
  match request {
    :play => if can_start { Song { ..self, phase: :starting_pass } } else { self }
    :record if can_start => {
      phase: Phase = if @count_in is some(count_in) {
        :counting_in(count_in, 0)
      } else {
        :starting_pass
      }

      Song { ..self, phase, is_record_on: true }
    }
    :record => if @phase is :stopped { self } else { Song { ..self, is_record_on: true } }
    :punch_out => Song { ..self, is_record_on: false }
    :stop => Song { ..self, phase: :stopped, is_record_on: false }
    :locate(position) if @is_playing() => Song { ..self, position, phase: :starting_pass }
    :locate(position) => Song { ..self, position }
    :arm(_) | :disarm(_) => self
    :set_punch(span) => Song { ..self, punch: span }
    :clear_punch => Song { ..self, punch: none }
    :set_loop(span) => Song { ..self, loop_span: span }
    :clear_loop => Song { ..self, loop_span: none }
    :set_count_in(count_in) => Song { ..self, count_in }
    :clear_count_in => Song { ..self, count_in: none }
  }
}

// Why the takes and the passes grow no faster than time goes by.

import /events { Event }
import /rules/session { Session }
import ./endings { events_leave_takes }

pub proof fn takes_grow_with_time(start: Session, events: [Event], offset: Int) {
  require offset >= 0
  decreases offset

  claim start.takes.size <= start.at(events, offset).takes.size
  claim every id, now in start.at(events, offset).takes {
    now.end - (start.takes.get(id)?.end else now.start) <= offset
  }

  if offset > 0 { takes_grow_with_time(start, events, offset - 1) }
  reached = if offset <= 0 { start } else { start.at(events, offset - 1).next() }
  events_leave_takes(reached, events, offset)
}

// From the second pass on, the song is inside its loop, and each pass has run the whole of it.
pub proof fn passes_are_spaced(start: Session, shortest_loop: Int, samples: Int) {
  require samples >= 0, shortest_loop >= 0
  require if start.song.loop_span is some(span) {
    span.start < span.end and span.end - span.start >= shortest_loop
  }

  spec now = start.after(samples)
  spec coming = if now.song.phase is :counting_in(_, _) | :starting_pass { 1 } else { 0 }
  spec passes = now.pass_count + coming - start.pass_count

  claim now.song.loop_span == start.song.loop_span
  claim passes <= 1
    or (start.song.loop_span is some(span)
      and span.start <= now.song.position < span.end
      and (passes - 2) * shortest_loop + now.song.position - span.start <= samples)

  if samples > 0 { passes_are_spaced(start, shortest_loop, samples - 1) }
}

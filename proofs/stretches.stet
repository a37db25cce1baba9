// Why a steady stretch can be run in one step.

import /instructions { Action, Instruction }
import /rules/session { Recording, Session }

// Returns whether the song is steady for that many samples, and every tail lasts through them.
pub spec fn is_steady_for(start: Session, samples: Int) -> Bool {
  start.song.is_steady_for(samples) and every each in start.takes {
    if start.extends(each) and each.has_punch() and not start.song.is_in_punch() {
      start.song.position + samples <= each.punch_end + start.song.handles.tail
    }
  }
}

// Returns the session after a steady stretch. Only its first sample does more than add to the
// takes.
pub spec fn stretched(start: Session, samples: Int) -> Session {
  first = start.next()
  takes = first.takes.map(each => lengthened(each, samples - 1, start.song.is_in_punch()))
  Session { ..first, song: start.song.after(samples), takes }
}

pub spec fn lengthened(recording: Recording, samples: Int, is_punch: Bool) -> Recording {
  end = recording.end + samples
  if not recording.is_open {
    recording
  } else if is_punch {
    Recording { ..recording, end, punch_end: end }
  } else if recording.has_punch() {
    Recording { ..recording, end }
  } else {
    Recording { ..recording, end, punch_start: end, punch_end: end }
  }
}

pub proof fn runs_in_one_step(start: Session, samples: Int) {
  require samples > 0, is_steady_for(start, samples)

  claim start.after(samples) == stretched(start, samples)

  if samples > 1 {
    runs_in_one_step(start, samples - 1)
    one_more_sample(start, samples - 1)
  }
}

proof fn one_more_sample(start: Session, elapsed: Int) {
  require elapsed > 0, is_steady_for(start, elapsed + 1)

  spec now = stretched(start, elapsed)

  claim now.next() == stretched(start, elapsed + 1)

  nothing_changes(start, elapsed)
}

proof fn nothing_changes(start: Session, elapsed: Int) {
  require elapsed > 0, is_steady_for(start, elapsed + 1)

  spec now = stretched(start, elapsed)

  claim every lane in now.lanes { lane.during(now.song) == lane }
  claim now.new_take_tracks().size == 0
  claim every each in now.takes { now.extends(each) == each.is_open }
}

// Returns whether the instruction is due in a part of a block that has no events. `start` is the
// session at `from`.
pub spec fn is_due_between(start: Session, from: Int, to: Int, instruction: Instruction) -> Bool {
  from <= instruction.offset < to
    and start.after(instruction.offset - from).is_due(instruction.action)
}

pub proof fn only_the_first_sample_instructs(start: Session, offset: Int, samples: Int) {
  require samples > 0, is_steady_for(start, samples)

  claim every each: Instruction {
    is_due_between(start, offset, offset + samples, each)
      == (each.offset == offset and start.is_due(each.action))
  } by {
    if offset < each.offset < offset + samples {
      nothing_is_due(start, each.offset - offset, each.action)
    }
  }
}

proof fn nothing_is_due(start: Session, elapsed: Int, action: Action) {
  require elapsed > 0, is_steady_for(start, elapsed + 1)

  claim not start.after(elapsed).is_due(action)

  runs_in_one_step(start, elapsed)
  nothing_changes(start, elapsed)
}

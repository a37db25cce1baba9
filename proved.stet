// Laws that take several calls to state. Nothing runs these functions.

import ./events { BadEvent, Event }
import ./instructions { Instruction }
import ./proofs/cuts { instructions_split, sessions_split }
import ./punch { Controller }
import ./transport { Transport }

// **Block size.** Two blocks give the same instructions on the same samples as one that covers
// both, and leave the same session. `process` depends on nothing else, so that goes for any number
// of cuts.
pub fn cutting_a_block_changes_nothing(
  start: Controller,
  first_size: u32,
  first_events: [Event],
  second_size: u32,
  second_events: [Event],
) -> ProofOnly<Bool> fails BadEvent {
  require first_size + second_size <= u32.max_value()

  claim if succeeds { result }

  var parts = copy start
  parts.process(first_size, first_events)
  spec first_instructions = parts.instructions()
  parts.process(second_size, second_events)

  var whole = copy start
  events =
    first_events + second_events.map(event => Event { ..event, offset: first_size + event.offset })
  proof sessions_split(
    start.session(),
    events,
    first_events,
    second_events,
    first_size,
    second_size,
  )
  proof instructions_split(
    start.session(),
    events,
    first_events,
    second_events,
    first_size,
    second_size,
  )
  whole.process(first_size + second_size, events) catch _ { return proof_only(false) }

  proof_only(
    whole.session() == parts.session() and every each: Instruction {
      whole.instructions().has(each)
        == if each.offset < first_size {
          first_instructions.has(each)
        } else {
          parts.instructions().has(Instruction { ..each, offset: u32(each.offset - first_size) })
        }
    }
  )
}

// The edge of a block can cut a steady stretch anywhere. Nothing is due at the cut,
// and the two parts leave the transport just where the whole would have.
pub fn cutting_a_stretch_changes_nothing(start: Transport, first: Int, second: Int) -> Bool {
  require first > 0 and 0 < second <= start.steady_samples() - first

  claim result
  claim never panics

  var whole = copy start, parts = copy start
  whole.advance(first + second)
  parts.advance(first)

  is_nothing_due = parts.is_rolling() == start.is_rolling()
    and parts.is_punched_in() == start.is_punched_in()
    and parts.motion is not :starting_pass
    and parts.click() is none

  parts.advance(second)
  is_nothing_due and parts == whole
}

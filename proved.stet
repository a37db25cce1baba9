// Promises that take several calls to state, in the terms of terms.stet and rules/. Nothing runs
// these functions, and the `proof` and `prove` lines in them are only steps.

import ./events { BadEvent, Event }
import ./instructions { Instruction }
import ./proofs/cuts { instructions_split, sessions_split }
import ./proofs/endings { only_tails_go_on, record_stays_off }
import ./proofs/growth { passes_are_spaced, takes_grow_with_time }
import ./proofs/handles { punches_stay_the_same }
import ./proofs/holds { only_the_hold_differs, sample_ignores_the_hold }
import ./punch { Controller }
import ./terms {
  differ_only_in_handles, differ_only_in_hold, have_same_punches, tail_is_within, without_holds,
}

// **Block size.** Two blocks give the same instructions on the same samples as one that covers
// both and isn't too large, and leave the same session. `process` depends on nothing else, so that
// goes for any number of cuts.
pub fn cutting_a_block_changes_nothing(
  start: Controller,
  first_size: u32,
  first_events: [Event],
  second_size: u32,
  second_events: [Event],
) -> ProofOnly<Bool> fails BadEvent {
  require first_size + second_size <= start.largest_block

  claim if succeeds { result }

  var parts = copy start
  parts.process(first_size, first_events)
  spec first_instructions = parts.instructions()
  parts.process(second_size, second_events)

  var whole = copy start
  events =
    first_events + second_events.map(event => Event { ..event, offset: first_size + event.offset })
  proof sessions_split(
    start.session(),
    events,
    first_events,
    second_events,
    first_size,
    second_size,
  )
  proof instructions_split(
    start.session(),
    events,
    first_events,
    second_events,
    first_size,
    second_size,
  )
  whole.process(first_size + second_size, events) catch _ { return proof_only(false) }

  proof_only(
    whole.session() == parts.session() and every each: Instruction {
      whole.instructions().has(each)
        == if each.offset < first_size {
          first_instructions.has(each)
        } else {
          parts.instructions().has(Instruction { ..each, offset: u32(each.offset - first_size) })
        }
    }
  )
}

// **Handles never change the punch.** Give two controllers the same block, but with other handles,
// such as none. They go on having the same song and the same punches, and give the same
// instructions other than `capture` and `close_take`. Two new controllers have the same punches, so
// that goes for whole sessions.
pub fn handles_never_change_the_punch(
  one_start: Controller,
  other_start: Controller,
  block_size: u32,
  events: [Event],
  other_events: [Event],
) -> ProofOnly<Bool> fails BadEvent {
  proved require have_same_punches(one_start.session(), other_start.session())
  proved require differ_only_in_handles(events, other_events)
  require one_start.largest_block == other_start.largest_block
  require one_start.shortest_loop == other_start.shortest_loop

  claim if succeeds { result }

  var one = copy one_start, other = copy other_start
  one.process(block_size, events)
  other.process(block_size, other_events) catch _ { return proof_only(false) }
  prove every offset in 0..=Int(block_size) {
    have_same_punches(
      one_start.session().at(events, offset),
      other_start.session().at(other_events, offset),
    )
  } by {
    punches_stay_the_same(one_start.session(), other_start.session(), events, other_events, offset)
  }

  proof_only(
    have_same_punches(one.session(), other.session()) and every each: Instruction {
      each.action is :capture(_) | :close_take(_)
        or one.instructions().has(each) == other.instructions().has(each)
    }
  )
}

// **A hold changes nothing else.** Give two controllers the same block, but leave one track's holds
// out of the second's. They go on having the same song and the same takes, and give the same
// instructions other than that track's `monitor`. Two new controllers don't differ, so that goes
// for whole sessions, and a track at a time for all the holds.
pub fn a_hold_changes_nothing_else(
  one_start: Controller,
  other_start: Controller,
  block_size: u32,
  events: [Event],
  track: Int,
) -> ProofOnly<Bool> fails BadEvent {
  proved require differ_only_in_hold(one_start.session(), other_start.session(), track)

  claim if succeeds { result }

  other_events = without_holds(events, track)
  var one = copy one_start, other = copy other_start
  one.process(block_size, events)
  other.process(block_size, other_events)
  prove every offset in 0..=Int(block_size) {
    differ_only_in_hold(
      one_start.session().at(events, offset),
      other_start.session().at(other_events, offset),
      track,
    )
  } by {
    only_the_hold_differs(one_start.session(), other_start.session(), events, track, offset)
  }

  prove every each: Instruction {
    (each.action is :monitor(monitor) and monitor.track == track)
      or one.instructions().has(each) == other.instructions().has(each)
  } by {
    if each.offset < block_size {
      sample_ignores_the_hold(
        one_start.session().at(events, each.offset),
        other_start.session().at(other_events, each.offset),
        track,
      )
    }
  }

  proof_only(
    differ_only_in_hold(one.session(), other.session(), track) and every each: Instruction {
      (each.action is :monitor(monitor) and monitor.track == track)
        or one.instructions().has(each) == other.instructions().has(each)
    }
  )
}

// **Recording can always be ended.** Wherever the song is, and whatever else is pressed, no sample
// is captured from a `stop` on, until record is pressed again. From a `punch_out` on, no take
// begins or is punched, and those that are open close within the longest tail that's set.
pub fn recording_ends_when_asked(
  start: Controller,
  block_size: u32,
  events: [Event],
  index: Int,
  longest_tail: u32,
) -> ProofOnly<Bool> fails BadEvent {
  require 0 <= index < events.size, events[index].command.request() is some(:punch_out | :stop)
  require every later in index..events.size { events[later].command.request() != :record }
  proved require tail_is_within(start.session(), events, longest_tail)

  claim if succeeds { result }

  var controller = copy start
  controller.process(block_size, events)
  spec asked = events[index].offset
  spec tail = if events[index].command.request() == :stop { 0 } else { Int(longest_tail) }
  prove every offset in asked..=Int(block_size) {
    not start.session().at(events, offset).song.is_record_on
  } by {
    record_stays_off(start.session(), events, index, offset)
  }

  prove every offset in asked + 1..=Int(block_size) {
    every each in start.session().at(events, offset).takes {
      not each.is_open or offset - asked <= each.end - each.punch_end <= tail
    }
  } by {
    only_tails_go_on(start.session(), events, index, offset, longest_tail)
  }

  proof_only(
    not controller.is_record_on()
      and (every each in controller.takes() {
        not each.is_open or block_size - asked <= each.end - each.punch_end <= tail
      })
      and every each in controller.instructions() {
        (each.action is not :capture(_) or each.offset < asked)
          and if each.action is :close_take(closed) {
            each.offset - asked <= min(tail, closed.end - closed.punch_end)
          }
      }
  )
}

// **The record lamp can be trusted.** While record is reported off, it stays off and no take
// begins until it's pressed again, whether a block is accepted or refused.
pub fn no_take_begins_while_record_is_off(
  start: Controller,
  block_size: u32,
  events: [Event],
) -> Bool {
  require not start.is_record_on()
  require every event in events { event.command.request() != :record }

  claim result

  var controller = copy start
  controller.process(block_size, events) catch _ {}
  not controller.is_record_on() and controller.takes().size == start.takes().size
}

// **No take outruns the device.** Whatever size is reported, none gains more audio than the device
// could have delivered in one block.
pub fn no_take_outruns_the_device(
  start: Controller,
  block_size: u32,
  events: [Event],
) -> ProofOnly<Bool> {
  claim result

  var controller = copy start
  controller.process(block_size, events) catch _ {}
  proof takes_grow_with_time(start.session(), events, block_size)

  proof_only(
    every each in controller.takes() {
      end_before = start.takes().get(each.id)?.end else each.start
      each.end - end_before <= start.largest_block
    }
  )
}

// **Passes never flood the list.** However long a song is left to run, only the first two can come
// sooner than one for each shortest loop. `process` follows these rules, so that goes for any
// blocks.
pub proof fn passes_never_flood(start: Controller, samples: Int) {
  require samples >= 0

  spec begun = start.session().after(samples).pass_count - start.pass_count()

  claim (begun - 2) * start.shortest_loop <= samples

  passes_are_spaced(start.session(), start.shortest_loop, samples)
}

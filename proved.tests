// A law that no call could meet would be proved too, so each is given a real session here.

import ./events { Handles, Span }
import ./tests/commands { event_at }

test "the laws apply to an ordinary punch" {
  start = Controller.new(1, 16, 4)
  punch_in = [event_at(0, :arm(0)), event_at(3, :record)]
  punch_out = [event_at(5, :punch_out)]
  expect cutting_a_block_changes_nothing(start, 8, punch_in, 8, punch_out) succeeds
  expect recording_ends_when_asked(start, 8, punch_in[..] + punch_out, 2, 0) succeeds
  _ = no_take_outruns_the_device(start, 16, punch_in)
  expect no_take_begins_while_record_is_off(start, 8, [event_at(0, :arm(0)), event_at(3, :play)])
}

test "the laws apply to a punch with handles" {
  start = Controller.new(1, 16, 4)
  presses = [
    event_at(0, :arm(0)),
    event_at(0, :set_handles(Handles { lead: 2, tail: 3 })),
    event_at(0, :set_punch(Span { start: 4, end: 12 })),
    event_at(0, :record),
    event_at(6, :punch_out),
  ]

  expect cutting_a_block_changes_nothing(start, 8, presses, 8, []) succeeds
  expect recording_ends_when_asked(start, 16, presses, 4, 3) succeeds

  var without_handles = copy presses
  without_handles[1] = event_at(0, :set_handles(Handles { lead: 0, tail: 0 }))
  expect handles_never_change_the_punch(start, start, 16, presses, without_handles) succeeds
}

test "the laws apply to a punch with holds" {
  start = Controller.new(2, 16, 4)
  presses = [
    event_at(0, :arm(0)),
    event_at(0, :arm(1)),
    event_at(0, :hold_live(0)),
    event_at(0, :hold_playback(1)),
    event_at(0, :set_punch(Span { start: 4, end: 12 })),
    event_at(1, :record),
  ]

  cleared = [event_at(6, :clear_hold(0))]
  expect cutting_a_block_changes_nothing(start, 8, presses, 8, cleared) succeeds
  expect a_hold_changes_nothing_else(start, start, 16, presses[..] + cleared, each(0, 1)) succeeds
}

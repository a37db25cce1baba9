// Examples of blocks that are refused for a bad event.

import /events { BadEvent, Command, Event, Flaw, Request, end_of_timeline }
import ./commands { event_at }
import ./helpers { block, closed_take, count_in, looping, points, unlimited }

test "a block with a bad event is refused whole" {
  cases: List<(Int, Request, Flaw)> = [
    (64, :stop, :outside_block),
    (4, :stop, :out_of_order),
    (5, :locate(-1), :bad_position),
    (5, :locate(end_of_timeline), :bad_position),
    (5, :arm(2), :unknown_track),
    (5, :disarm(-1), :unknown_track),
    (5, points(9, 9), :bad_span),
    (5, points(-1, 9), :bad_span),
    (5, looping(9, 3), :bad_span),
    (5, count_in(0, 100), :bad_count_in),
    (5, count_in(4, 3), :bad_count_in),
  ]

  for (offset, request, flaw) in cases {
    var controller = unlimited(2)
    expect block(edit controller, 64, [(5, :play), (offset, request)]) fails BadEvent {
      index: 1,
      flaw,
    }

    expect controller == unlimited(2)
  }
}

test "a stop that doesn't fit in its block ends the take on the same sample in the next" {
  size = each(0, 1, 64)
  var controller = unlimited(1)
  _ = block(edit controller, 64, [(0, :arm(0)), (0, :record)])
  expect block(edit controller, size, [(size, :stop)]) fails BadEvent {
    index: 0,
    flaw: :outside_block,
  }

  expect block(edit controller, size) == []

  closed = closed_take((0, 0, 64 + size, 64 + size))
  expect block(edit controller, 64, [(0, :stop)]) == [(0, :close_take(closed)), (0, :stop)]
}

test "a command of an unknown kind is refused" {
  kind = u8(each(17..=255))
  var controller = unlimited(2)
  expect controller.process(64, [
    event_at(5, :play),
    Event { offset: 5, command: Command { kind } },
  ]) fails BadEvent { index: 1, flaw: :unknown_kind }
  expect controller == unlimited(2)
}

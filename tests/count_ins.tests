// Examples of count-ins.

import /events { Request }
import ./helpers {
  Press, block, capture, close, closed_take, count_in, hear, looping, open_take, play, session,
  unlimited,
}

test "a count-in doesn't drift when a beat isn't a whole number of samples" {
  // This is 128 beats a minute at 44.1 kHz, or 20,671.875 samples to the beat.
  var controller = unlimited(0)
  expect block(edit controller, 200_000, [(0, count_in(8, 165_375)), (0, :record)]) == [
    (0, :click(1)),
    (20_671, :click(2)),
    (41_343, :click(3)),
    (62_015, :click(4)),
    (82_687, :click(5)),
    (103_359, :click(6)),
    (124_031, :click(7)),
    (144_703, :click(8)),
    (165_375, play(1, 0)),
  ]
}

test "only the first pass of a loop is counted in, and nothing is captured till it's over" {
  var controller = unlimited(1)
  expect block(edit controller, 20, [
    (0, count_in(2, 20)),
    (0, looping(0, 8)),
    (0, :arm(0)),
    (0, :record),
  ]) == [(0, :click(1)), (0, hear(:live)), (10, :click(2))]

  _ = block(edit controller, 10)
  expect controller.takes() == [closed_take((0, 0, 8, 8)), open_take((0, 0, 2, 2), id: 1, pass: 2)]
}

test "play and a punch on the fly aren't counted in" {
  var controller = unlimited(1)
  _ = block(edit controller, 64, [(0, count_in(2, 20)), (0, :arm(0)), (0, :play), (5, :record)])
  expect controller.takes() == [open_take((5, 5, 64, 64))]
}

test "stopping on the count-in's last sample leaves no pass" {
  var controller = unlimited(0)
  expect block(edit controller, 64, [(0, count_in(2, 20)), (0, :record), (19, :stop)])
    == [(0, :click(1)), (10, :click(2))]
}

test "a count-in that's under way keeps its time, whatever else is pressed" {
  request: Request = each(:play, :record, :punch_out, :locate(0), :clear_count_in, count_in(3, 9))
  var controller = unlimited(0)
  expect block(edit controller, 64, [(0, count_in(2, 20)), (0, :record), (3, request)])
    == [(0, :click(1)), (10, :click(2)), (20, play(1, 0))]
}

test "the longest count-in fits in the largest block" {
  var controller = unlimited(0)
  clicks =
    block(edit controller, u32.max_value(), [(0, count_in(65_535, u32.max_value())), (0, :record)])
  expect clicks.size == 65_535 and clicks[65_534] == (Int(u32.max_value()) - 65_537, :click(65_535))
  expect block(edit controller, 1) == [(0, play(1, 0))]
}

test "play and then record on one sample aren't counted in" {
  outcome =
    session(400, [(0, :arm(0)), (0, count_in(2, 40)), (0, :play), (0, :record), (100, :stop)])
  expect outcome.instructions == [
    (0, play(1, 0)),
    (0, hear(:live)),
    (0, capture(0)),
    (100, close((0, 0, 100, 100))),
    (100, :stop),
  ]
}

test "record and then play on one sample are counted in" {
  outcome =
    session(400, [(0, :arm(0)), (0, count_in(2, 40)), (0, :record), (0, :play), (100, :stop)])
  expect outcome.instructions == [
    (0, :click(1)),
    (0, hear(:live)),
    (20, :click(2)),
    (40, play(1, 0)),
    (40, capture(0)),
    (100, close((0, 0, 60, 60))),
    (100, :stop),
  ]
}

const changed_mind: List<Press> = [
  (0, :arm(0)),
  (0, count_in(2, 40)),
  (0, :record),
  (10, :punch_out),
  (25, :locate(500)),
]

test "after a punch out and a locate in the count-in, the song rolls from there unrecorded" {
  outcome = session(400, changed_mind + [(100, :stop)])
  expect outcome.instructions == [
    (0, :click(1)),
    (0, hear(:live)),
    (20, :click(2)),
    (40, play(1, 500)),
    (40, hear(:playback)),
    (100, :stop),
    (100, hear(:live)),
  ]

  expect outcome.takes == []
}

test "record pressed again in that count-in records from there, and doesn't start it over" {
  expect session(400, changed_mind + [(30, :record), (100, :stop)]).instructions == [
    (0, :click(1)),
    (0, hear(:live)),
    (20, :click(2)),
    (40, play(1, 500)),
    (40, capture(500)),
    (100, close((500, 500, 560, 560))),
    (100, :stop),
  ]
}

// Examples of loops.

import /events { end_of_timeline }
import ./helpers {
  Press, block, capture, close, closed_take, hear, looping, play, points, session, unlimited,
}

test "each loop pass makes its own take, and stopping early keeps the last" {
  var controller = unlimited(2)
  _ = block(edit controller, 1, [(0, looping(10, 30)), (0, points(15, 25))])
  _ = block(edit controller, 100, [(0, :arm(0)), (0, :arm(1)), (0, :record), (58, :stop)])

  expect controller.pass_count() == 3
  expect controller.takes() == [
    closed_take((15, 15, 25, 25)),
    closed_take((15, 15, 25, 25), id: 1, track: 1),
    closed_take((15, 15, 25, 25), id: 2, pass: 2),
    closed_take((15, 15, 25, 25), id: 3, track: 1, pass: 2),
    closed_take((15, 15, 18, 18), id: 4, pass: 3),
    closed_take((15, 15, 18, 18), id: 5, track: 1, pass: 3),
  ]

  expect controller.takes_of_pass(2).map(each => each.id) == [2, 3]
  expect controller.takes_of_pass(each(Int.min_value(), 0, 4, Int.max_value())) == []
}

test "the microphone stays live across the loop's seam, even at the edge of a block" {
  var controller = unlimited(1)
  _ = block(edit controller, 8, [(0, :arm(0)), (0, looping(0, 8)), (0, :record)])

  expect block(edit controller, 8)
    == [(0, close((0, 0, 8, 8))), (0, play(2, 0)), (0, capture(0, id: 1, pass: 2))]
}

test "stopping on the loop's seam makes no empty pass" {
  var controller = unlimited(1)
  _ = block(edit controller, 64, [(0, :arm(0)), (0, looping(0, 8)), (0, :record), (8, :stop)])
  expect controller.pass_count() == 1 and controller.takes() == [closed_take((0, 0, 8, 8))]
}

test "a loop that's behind the song is ignored" {
  var controller = unlimited(0)
  expect block(edit controller, 64, [(0, looping(0, 8)), (0, :locate(8)), (0, :play)])
    == [(0, play(1, 8))]
}

test "a loop can end where the timeline does" {
  start = end_of_timeline - 2
  var controller = unlimited(0)
  expect block(edit controller, 4, [
    (0, looping(start, end_of_timeline)),
    (0, :locate(start)),
    (0, :play),
  ]) == [(0, play(1, start)), (2, play(2, start))]
}

const recording_a_loop: List<Press> = [(0, :arm(0)), (0, looping(0, 100)), (0, :record)]

test "a loop can be cleared on its last sample, but at its end that's too late for the jump" {
  expect session(400, recording_a_loop + [(99, :clear_loop), (250, :stop)]).spans()
    == [(0, 0, 250, 250)]

  late = session(400, recording_a_loop + [(100, :clear_loop), (250, :stop)])
  expect late.spans() == [(0, 0, 100, 100), (0, 0, 150, 150)]
  expect late.takes.map(each => each.pass) == [1, 2]
}

test "stopping at the loop's end leaves the song at its start" {
  outcome = session(400, recording_a_loop + [(100, :stop), (150, :play)])
  expect outcome.actions_at(150) == [play(2, 0), hear(:playback)]
  expect outcome.spans() == [(0, 0, 100, 100)]
}

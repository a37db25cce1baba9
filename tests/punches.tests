// Examples of punching in, with no handles.

import /events { Request }
import /instructions { Take }
import ./helpers { block, capture, close, closed_take, hear, open_take, play, points, unlimited }

test "a punch on the fly captures the armed track, with its microphone live" {
  var controller = unlimited(2)
  expect block(edit controller, 64, [(0, :arm(1))]) == [(0, hear(:live, track: 1))]
  expect block(edit controller, 64, [(0, :play)])
    == [(0, play(1, 0)), (0, hear(:playback, track: 1))]

  expect block(edit controller, 64, [(63, :record)])
    == [(63, hear(:live, track: 1)), (63, capture(127, track: 1))]
  expect controller.takes() == [open_take((127, 127, 128, 128), track: 1)]

  closed = closed_take((127, 127, 138, 138), track: 1)
  expect block(edit controller, 64, [(10, :punch_out)])
    == [(10, :close_take(closed)), (10, hear(:playback, track: 1))]
  expect controller.takes() == [closed]
}

test "stopping closes the take with all that it captured, and turns record off" {
  var controller = unlimited(1)
  _ = block(edit controller, 64, [(0, :arm(0)), (4, :record)])

  closed = closed_take((0, 0, 61, 61))
  expect block(edit controller, 64, [(1, :stop)]) == [(1, :close_take(closed)), (1, :stop)]

  _ = block(edit controller, 64, [(0, :play)])
  expect controller.takes() == [closed]
}

test "a take that's longer than the largest block ends when it's told to, with its whole span" {
  ending: Request = each(:punch_out, :stop, :disarm(0))
  var controller = unlimited(1)
  _ = block(edit controller, u32.max_value(), [(0, :arm(0)), (0, :record)])
  expect block(edit controller, u32.max_value()) == []

  end = 3 * Int(u32.max_value()) - 1
  closed = closed_take((0, 0, end, end))
  last = Int(u32.max_value()) - 1
  expect block(edit controller, u32.max_value(), [(last, ending)])[0] == (last, :close_take(closed))
  expect controller.takes() == [closed]
}

test "nothing is captured when no track is armed" {
  var controller = unlimited(2)
  expect block(edit controller, 64, [(0, :record)]) == [(0, play(1, 0))]
}

test "a track joins and leaves a punch without disturbing the others" {
  var controller = unlimited(2)
  _ = block(edit controller, 64, [(0, :arm(0)), (0, :record), (10, :arm(1)), (20, :disarm(1))])
  expect controller.takes()
    == [open_take((0, 0, 64, 64)), closed_take((10, 10, 20, 20), id: 1, track: 1)]
}

test "presses on one sample make no empty take and no break in a take" {
  var controller = unlimited(1)
  _ = block(edit controller, 64, [(0, :arm(0)), (0, :play), (5, :record), (5, :punch_out)])
  expect controller.takes() == []

  _ = block(edit controller, 64, [(0, :record), (5, :punch_out), (5, :record), (9, :record)])
  expect controller.takes() == [open_take((64, 64, 128, 128))]
}

test "locating while recording goes on in a new take" {
  var controller = unlimited(1)
  _ = block(edit controller, 64, [(0, :arm(0)), (0, :record), (10, :locate(500))])
  expect controller.takes()
    == [closed_take((0, 0, 10, 10)), open_take((500, 500, 554, 554), id: 1, pass: 2)]
}

test "punch points are kept to the sample, whatever the block size" {
  size = each(1, 7, 50, 64, 100, 150, 1000)
  var controller = unlimited(1)
  _ = block(edit controller, size, [(0, :arm(0)), (0, points(100, 150)), (0, :record)])
  while controller.position() < 200 { _ = block(edit controller, size) }
  expect controller.takes() == [closed_take((100, 100, 150, 150))]
}

test "a punch of one sample switches to the microphone and back" {
  var controller = unlimited(1)
  expect block(edit controller, 64, [(0, :arm(0)), (0, points(5, 6)), (0, :record)]) == [
    (0, play(1, 0)),
    (5, hear(:live)),
    (5, capture(5)),
    (6, close((5, 5, 6, 6))),
    (6, hear(:playback)),
  ]
}

test "record pressed at the last second captures what's left of the punch" {
  cases: List<(Int, List<Take>)> = [
    (9, [closed_take((10, 10, 20, 20))]),
    (10, [closed_take((10, 10, 20, 20))]),
    (19, [closed_take((19, 19, 20, 20))]),
    (20, []),
  ]

  for (pressed, takes) in cases {
    var controller = unlimited(1)
    _ = block(edit controller, 64, [
      (0, :arm(0)),
      (0, points(10, 20)),
      (0, :play),
      (pressed, :record),
    ])
    expect controller.takes() == takes
  }
}

test "punch points can be moved or cleared in the middle of a take" {
  var controller = unlimited(1)
  _ = block(edit controller, 15, [(0, :arm(0)), (0, points(10, 20)), (0, :record)])
  _ = block(edit controller, 25, [(5, points(10, 30))])
  expect controller.takes() == [closed_take((10, 10, 30, 30))]

  _ = block(edit controller, 20, [(0, :clear_punch), (10, points(0, 5))])
  expect controller.takes() == [closed_take((10, 10, 30, 30)), closed_take((40, 40, 50, 50), id: 1)]
}

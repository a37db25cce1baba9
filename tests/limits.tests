// Examples of the largest block and the shortest loop.

import /events { BadEvent, Command, Event, Request, end_of_timeline }
import /instructions { Take }
import /punch { Controller }
import ./helpers { Press, block, closed_take, looping, open_take, points, studio }

fn arm_all(track_count: Int) -> List<Press> {
  List.filled_by(track_count, track => (0, Request.arm(track)))
}

// Returns the first pass's takes, when every track has captured from 0 to `end`.
fn first_takes(track_count: Int, end: Int, is_open: Bool) -> List<Take> {
  List.filled_by(track_count, track => Take {
    ..open_take((0, 0, end, end), id: track, track: track),
    is_open,
  })
}

const too_large = BadEvent { index: -1, flaw: :block_too_large }

test "an error code that's passed as the block's size is refused, and the takes go on" {
  var controller = studio(8)
  _ = block(edit controller, 512, arm_all(8) + [(0, looping(0, 192_000)), (0, :record)])

  expect block(edit controller, 4_294_967_264) fails too_large
  expect controller.instructions() == [] and controller.position() == 512
  expect controller.takes() == first_takes(8, 512, is_open: true)

  _ = block(edit controller, 512, [(100, :stop)])
  expect controller.takes() == first_takes(8, 612, is_open: false)
}

test "a stop in a block that's one sample too large can be given again" {
  var controller = studio(8)
  _ = block(edit controller, 4096, [(0, :arm(0)), (0, :record)])

  expect block(edit controller, 4097, [(10, :stop)]) fails too_large
  expect controller.takes() == first_takes(1, 4096, is_open: true)

  _ = block(edit controller, 4096, [(10, :stop)])
  expect controller.takes() == first_takes(1, 4106, is_open: false)
}

test "a block's size is judged before its events" {
  var controller = studio(8)
  unknown = [Event { offset: 0, command: Command { kind: 200 } }]
  expect controller.process(4097, unknown) fails too_large
  expect controller.process(4096, unknown) fails BadEvent { index: 0, flaw: :unknown_kind }
}

test "a largest block of 0 allows only empty blocks" {
  var controller = Controller.new(8, 0, 24_000)
  expect block(edit controller, 0) == []
  expect block(edit controller, 1) fails too_large
}

const too_short = BadEvent { index: 0, flaw: :loop_too_short }

test "a loop of one sample is refused, and the block can be given again without it" {
  var controller = studio(128)
  expect block(
    edit controller,
    480,
    arm_all(128) + [(0, looping(0, 1)), (0, :record)],
  ) fails BadEvent { index: 128, flaw: :loop_too_short }
  expect controller.position() == 0 and controller.pass_count() == 0 and controller.takes() == []

  _ = block(edit controller, 480, arm_all(128) + [(0, :record)])
  for _ in 0..99 { _ = block(edit controller, 480) }
  expect controller.pass_count() == 1
  expect controller.takes() == first_takes(128, 48_000, is_open: true)
}

test "the shortest loop is accepted, and goes on when a shorter one is refused" {
  var controller = studio(8)
  _ = block(edit controller, 100, [
    (0, :arm(0)),
    (0, looping(1000, 25_000)),
    (0, :locate(24_999)),
    (0, :record),
  ])

  first = closed_take((24_999, 24_999, 25_000, 25_000))
  second = open_take((1000, 1000, 1099, 1099), id: 1, pass: 2)
  expect controller.takes() == [first, second]

  expect block(edit controller, 100, [(0, looping(1000, 24_999))]) fails too_short
  for _ in 0..6 { _ = block(edit controller, 4000) }
  expect controller.takes() == [
    first,
    closed_take((1000, 1000, 25_000, 25_000), id: 1, pass: 2),
    Take { ..second, id: 2, pass: 3 },
  ]
}

test "a bad span isn't called too short, and a punch can still be one sample" {
  var controller = studio(8)
  for bad in [looping(5, 5), looping(-1, 4), looping(Int.min_value(), Int.max_value())] {
    expect block(edit controller, 200, [(0, bad)]) fails BadEvent { index: 0, flaw: :bad_span }
  }

  last_sample = looping(end_of_timeline - 1, end_of_timeline)
  expect block(edit controller, 200, [(0, last_sample)]) fails too_short

  _ = block(edit controller, 200, [(0, :arm(0)), (0, points(100, 101)), (0, :record)])
  expect controller.takes() == [closed_take((100, 100, 101, 101))]
}

test "a shortest loop of 0 or 1 allows a loop of one sample" {
  var controller = Controller.new(8, 4096, u32(each(0, 1)))
  _ = block(edit controller, 3, [(0, :arm(0)), (0, looping(0, 1)), (0, :record)])
  expect controller.takes() == [
    closed_take((0, 0, 1, 1)),
    closed_take((0, 0, 1, 1), id: 1, pass: 2),
    open_take((0, 0, 1, 1), id: 2, pass: 3),
  ]
}

test "the shortest loop can be the largest u32, and a loop can be longer than that" {
  shortest = Int(u32.max_value())
  var controller = Controller.new(0, 4096, u32.max_value())
  expect block(edit controller, 1, [(0, looping(1, shortest))]) fails too_short
  expect block(edit controller, 1, [(0, looping(0, each(shortest, 1 << 32, end_of_timeline)))])
    == []
}

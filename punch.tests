import ./events { Command, Flaw, end_of_timeline }
import ./tests/commands { event_at }
import ./tests/helpers {
  Press, block, capture, close, closed_take, count_in, hear, looping, open_take, play, points,
  studio, unlimited,
}

fn arm_all(track_count: Int) -> List<Press> {
  List.filled_by(track_count, track => (0, Request.arm(track)))
}

// Returns the first pass's takes, when every track has captured from 0 to `end`.
fn first_takes(track_count: Int, end: Int, is_open: Bool) -> List<Take> {
  List.filled_by(track_count, track => Take {
    ..open_take((0, 0, end, end), id: track, track: track),
    is_open,
  })
}

test "play and stop fall on the samples that they were pressed on" {
  var controller = unlimited(2)
  expect block(edit controller, 64, [(0, :locate(1000)), (10, :play)]) == [(10, play(1, 1000))]
  expect block(edit controller, 64) == []
  expect block(edit controller, 64, [(2, :stop)]) == [(2, :stop)]
  expect controller.position() == 1120
  expect block(edit controller, 64, [(63, :play)]) == [(63, play(2, 1120))]
}

test "locating while rolling starts a pass, and pressing play again doesn't" {
  var controller = unlimited(2)
  expect block(edit controller, 64, [(0, :play), (5, :play), (9, :locate(500))])
    == [(0, play(1, 0)), (9, play(2, 500))]
}

test "play and stop on one sample cancel out" {
  var controller = unlimited(2)
  expect block(edit controller, 64, [(7, :play), (7, :stop)]) == []
}

test "an empty block does nothing" {
  var controller = unlimited(2)
  _ = block(edit controller, 8, [(0, :play)])
  expect block(edit controller, 0) == []
  expect controller.position() == 8
}

test "the song stops at the end of the timeline" {
  var controller = unlimited(2)
  expect block(edit controller, 64, [(0, :locate(end_of_timeline - 3)), (0, :play), (9, :play)])
    == [(0, play(1, end_of_timeline - 3)), (3, :stop)]
}

test "a block with a bad event is refused whole" {
  cases: List<(Int, Request, Flaw)> = [
    (64, :stop, :outside_block),
    (4, :stop, :out_of_order),
    (5, :locate(-1), :bad_position),
    (5, :locate(end_of_timeline), :bad_position),
    (5, :arm(2), :unknown_track),
    (5, :disarm(-1), :unknown_track),
    (5, points(9, 9), :bad_span),
    (5, points(-1, 9), :bad_span),
    (5, looping(9, 3), :bad_span),
    (5, count_in(0, 100), :bad_count_in),
    (5, count_in(4, 3), :bad_count_in),
  ]

  for (offset, request, flaw) in cases {
    var controller = unlimited(2)
    expect block(edit controller, 64, [(5, :play), (offset, request)]) fails BadEvent {
      index: 1,
      flaw,
    }

    expect controller == unlimited(2)
  }
}

test "a stop that doesn't fit in its block ends the take on the same sample in the next" {
  size = each(0, 1, 64)
  var controller = unlimited(1)
  _ = block(edit controller, 64, [(0, :arm(0)), (0, :record)])
  expect block(edit controller, size, [(size, :stop)]) fails BadEvent {
    index: 0,
    flaw: :outside_block,
  }

  expect block(edit controller, size) == []

  closed = closed_take((0, 0, 64 + size, 64 + size))
  expect block(edit controller, 64, [(0, :stop)]) == [(0, :close_take(closed)), (0, :stop)]
}

test "a command of an unknown kind is refused" {
  kind = u8(each(17..=255))
  var controller = unlimited(2)
  expect controller.process(64, [
    event_at(5, :play),
    Event { offset: 5, command: Command { kind } },
  ]) fails BadEvent { index: 1, flaw: :unknown_kind }
  expect controller == unlimited(2)
}

test "a punch on the fly captures the armed track, with its microphone live" {
  var controller = unlimited(2)
  expect block(edit controller, 64, [(0, :arm(1))]) == [(0, hear(:live, track: 1))]
  expect block(edit controller, 64, [(0, :play)])
    == [(0, play(1, 0)), (0, hear(:playback, track: 1))]

  expect block(edit controller, 64, [(63, :record)])
    == [(63, hear(:live, track: 1)), (63, capture(127, track: 1))]
  expect controller.takes() == [open_take((127, 127, 128, 128), track: 1)]

  closed = closed_take((127, 127, 138, 138), track: 1)
  expect block(edit controller, 64, [(10, :punch_out)])
    == [(10, :close_take(closed)), (10, hear(:playback, track: 1))]
  expect controller.takes() == [closed]
}

test "stopping closes the take with all that it captured, and turns record off" {
  var controller = unlimited(1)
  _ = block(edit controller, 64, [(0, :arm(0)), (4, :record)])

  closed = closed_take((0, 0, 61, 61))
  expect block(edit controller, 64, [(1, :stop)]) == [(1, :close_take(closed)), (1, :stop)]

  _ = block(edit controller, 64, [(0, :play)])
  expect controller.takes() == [closed]
}

test "a take that's longer than the largest block ends when it's told to, with its whole span" {
  ending: Request = each(:punch_out, :stop, :disarm(0))
  var controller = unlimited(1)
  _ = block(edit controller, u32.max_value(), [(0, :arm(0)), (0, :record)])
  expect block(edit controller, u32.max_value()) == []

  end = 3 * Int(u32.max_value()) - 1
  closed = closed_take((0, 0, end, end))
  last = Int(u32.max_value()) - 1
  expect block(edit controller, u32.max_value(), [(last, ending)])[0] == (last, :close_take(closed))
  expect controller.takes() == [closed]
}

test "nothing is captured when no track is armed" {
  var controller = unlimited(2)
  expect block(edit controller, 64, [(0, :record)]) == [(0, play(1, 0))]
}

test "a track joins and leaves a punch without disturbing the others" {
  var controller = unlimited(2)
  _ = block(edit controller, 64, [(0, :arm(0)), (0, :record), (10, :arm(1)), (20, :disarm(1))])
  expect controller.takes()
    == [open_take((0, 0, 64, 64)), closed_take((10, 10, 20, 20), id: 1, track: 1)]
}

test "presses on one sample make no empty take and no break in a take" {
  var controller = unlimited(1)
  _ = block(edit controller, 64, [(0, :arm(0)), (0, :play), (5, :record), (5, :punch_out)])
  expect controller.takes() == []

  _ = block(edit controller, 64, [(0, :record), (5, :punch_out), (5, :record), (9, :record)])
  expect controller.takes() == [open_take((64, 64, 128, 128))]
}

test "locating while recording goes on in a new take" {
  var controller = unlimited(1)
  _ = block(edit controller, 64, [(0, :arm(0)), (0, :record), (10, :locate(500))])
  expect controller.takes()
    == [closed_take((0, 0, 10, 10)), open_take((500, 500, 554, 554), id: 1, pass: 2)]
}

test "punch points are kept to the sample, whatever the block size" {
  size = each(1, 7, 50, 64, 100, 150, 1000)
  var controller = unlimited(1)
  _ = block(edit controller, size, [(0, :arm(0)), (0, points(100, 150)), (0, :record)])
  while controller.position() < 200 { _ = block(edit controller, size) }
  expect controller.takes() == [closed_take((100, 100, 150, 150))]
}

test "a punch of one sample switches to the microphone and back" {
  var controller = unlimited(1)
  expect block(edit controller, 64, [(0, :arm(0)), (0, points(5, 6)), (0, :record)]) == [
    (0, play(1, 0)),
    (5, hear(:live)),
    (5, capture(5)),
    (6, close((5, 5, 6, 6))),
    (6, hear(:playback)),
  ]
}

test "record pressed at the last second captures what's left of the punch" {
  cases: List<(Int, List<Take>)> = [
    (9, [closed_take((10, 10, 20, 20))]),
    (10, [closed_take((10, 10, 20, 20))]),
    (19, [closed_take((19, 19, 20, 20))]),
    (20, []),
  ]

  for (pressed, takes) in cases {
    var controller = unlimited(1)
    _ = block(edit controller, 64, [
      (0, :arm(0)),
      (0, points(10, 20)),
      (0, :play),
      (pressed, :record),
    ])
    expect controller.takes() == takes
  }
}

test "punch points can be moved or cleared in the middle of a take" {
  var controller = unlimited(1)
  _ = block(edit controller, 15, [(0, :arm(0)), (0, points(10, 20)), (0, :record)])
  _ = block(edit controller, 25, [(5, points(10, 30))])
  expect controller.takes() == [closed_take((10, 10, 30, 30))]

  _ = block(edit controller, 20, [(0, :clear_punch), (10, points(0, 5))])
  expect controller.takes() == [closed_take((10, 10, 30, 30)), closed_take((40, 40, 50, 50), id: 1)]
}

test "each loop pass makes its own take, and stopping early keeps the last" {
  var controller = unlimited(2)
  _ = block(edit controller, 1, [(0, looping(10, 30)), (0, points(15, 25))])
  _ = block(edit controller, 100, [(0, :arm(0)), (0, :arm(1)), (0, :record), (58, :stop)])

  expect controller.pass_count() == 3
  expect controller.takes() == [
    closed_take((15, 15, 25, 25)),
    closed_take((15, 15, 25, 25), id: 1, track: 1),
    closed_take((15, 15, 25, 25), id: 2, pass: 2),
    closed_take((15, 15, 25, 25), id: 3, track: 1, pass: 2),
    closed_take((15, 15, 18, 18), id: 4, pass: 3),
    closed_take((15, 15, 18, 18), id: 5, track: 1, pass: 3),
  ]

  expect controller.takes_of_pass(2).map(each => each.id) == [2, 3]
  expect controller.takes_of_pass(each(Int.min_value(), 0, 4, Int.max_value())) == []
}

test "the microphone stays live across the loop's seam, even at the edge of a block" {
  var controller = unlimited(1)
  _ = block(edit controller, 8, [(0, :arm(0)), (0, looping(0, 8)), (0, :record)])

  expect block(edit controller, 8)
    == [(0, close((0, 0, 8, 8))), (0, play(2, 0)), (0, capture(0, id: 1, pass: 2))]
}

test "stopping on the loop's seam makes no empty pass" {
  var controller = unlimited(1)
  _ = block(edit controller, 64, [(0, :arm(0)), (0, looping(0, 8)), (0, :record), (8, :stop)])
  expect controller.pass_count() == 1 and controller.takes() == [closed_take((0, 0, 8, 8))]
}

test "a loop that's behind the song is ignored" {
  var controller = unlimited(0)
  expect block(edit controller, 64, [(0, looping(0, 8)), (0, :locate(8)), (0, :play)])
    == [(0, play(1, 8))]
}

test "a loop can end where the timeline does" {
  start = end_of_timeline - 2
  var controller = unlimited(0)
  expect block(edit controller, 4, [
    (0, looping(start, end_of_timeline)),
    (0, :locate(start)),
    (0, :play),
  ]) == [(0, play(1, start)), (2, play(2, start))]
}

test "a count-in doesn't drift when a beat isn't a whole number of samples" {
  // This is 128 beats a minute at 44.1 kHz, or 20,671.875 samples to the beat.
  var controller = unlimited(0)
  expect block(edit controller, 200_000, [(0, count_in(8, 165_375)), (0, :record)]) == [
    (0, :click(1)),
    (20_671, :click(2)),
    (41_343, :click(3)),
    (62_015, :click(4)),
    (82_687, :click(5)),
    (103_359, :click(6)),
    (124_031, :click(7)),
    (144_703, :click(8)),
    (165_375, play(1, 0)),
  ]
}

test "only the first pass of a loop is counted in, and nothing is captured till it's over" {
  var controller = unlimited(1)
  expect block(edit controller, 20, [
    (0, count_in(2, 20)),
    (0, looping(0, 8)),
    (0, :arm(0)),
    (0, :record),
  ]) == [(0, :click(1)), (0, hear(:live)), (10, :click(2))]

  _ = block(edit controller, 10)
  expect controller.takes() == [closed_take((0, 0, 8, 8)), open_take((0, 0, 2, 2), id: 1, pass: 2)]
}

test "play and a punch on the fly aren't counted in" {
  var controller = unlimited(1)
  _ = block(edit controller, 64, [(0, count_in(2, 20)), (0, :arm(0)), (0, :play), (5, :record)])
  expect controller.takes() == [open_take((5, 5, 64, 64))]
}

test "stopping on the count-in's last sample leaves no pass" {
  var controller = unlimited(0)
  expect block(edit controller, 64, [(0, count_in(2, 20)), (0, :record), (19, :stop)])
    == [(0, :click(1)), (10, :click(2))]
}

test "a count-in that's under way keeps its time, whatever else is pressed" {
  request: Request = each(:play, :record, :punch_out, :locate(0), :clear_count_in, count_in(3, 9))
  var controller = unlimited(0)
  expect block(edit controller, 64, [(0, count_in(2, 20)), (0, :record), (3, request)])
    == [(0, :click(1)), (10, :click(2)), (20, play(1, 0))]
}

test "the longest count-in fits in the largest block" {
  var controller = unlimited(0)
  clicks =
    block(edit controller, u32.max_value(), [(0, count_in(65_535, u32.max_value())), (0, :record)])
  expect clicks.size == 65_535 and clicks[65_534] == (Int(u32.max_value()) - 65_537, :click(65_535))
  expect block(edit controller, 1) == [(0, play(1, 0))]
}

const too_large = BadEvent { index: -1, flaw: :block_too_large }

test "an error code that's passed as the block's size is refused, and the takes go on" {
  var controller = studio(8)
  _ = block(edit controller, 512, arm_all(8) + [(0, looping(0, 192_000)), (0, :record)])

  expect block(edit controller, 4_294_967_264) fails too_large
  expect controller.instructions() == [] and controller.position() == 512
  expect controller.takes() == first_takes(8, 512, is_open: true)

  _ = block(edit controller, 512, [(100, :stop)])
  expect controller.takes() == first_takes(8, 612, is_open: false)
}

test "a stop in a block that's one sample too large can be given again" {
  var controller = studio(8)
  _ = block(edit controller, 4096, [(0, :arm(0)), (0, :record)])

  expect block(edit controller, 4097, [(10, :stop)]) fails too_large
  expect controller.takes() == first_takes(1, 4096, is_open: true)

  _ = block(edit controller, 4096, [(10, :stop)])
  expect controller.takes() == first_takes(1, 4106, is_open: false)
}

test "a block's size is judged before its events" {
  var controller = studio(8)
  unknown = [Event { offset: 0, command: Command { kind: 200 } }]
  expect controller.process(4097, unknown) fails too_large
  expect controller.process(4096, unknown) fails BadEvent { index: 0, flaw: :unknown_kind }
}

test "a largest block of 0 allows only empty blocks" {
  var controller = Controller.new(8, 0, 24_000)
  expect block(edit controller, 0) == []
  expect block(edit controller, 1) fails too_large
}

test "a reservation above the limit is refused, and the take goes on" {
  count = u32(each(16_777_217, 4_294_967_295))
  var controller = studio(2)
  _ = block(edit controller, 512, [(0, :arm(0)), (0, :record)])

  before = copy controller
  expect controller.reserve(count, 256) fails :too_many_takes
  expect controller.reserve(256, count) fails :too_many_instructions
  expect controller == before

  _ = block(edit controller, 512, [(100, :stop)])
  expect controller.takes() == first_takes(1, 612, is_open: false)
}

const too_short = BadEvent { index: 0, flaw: :loop_too_short }

test "a loop of one sample is refused, and the block can be given again without it" {
  var controller = studio(128)
  expect block(
    edit controller,
    480,
    arm_all(128) + [(0, looping(0, 1)), (0, :record)],
  ) fails BadEvent { index: 128, flaw: :loop_too_short }
  expect controller.position() == 0 and controller.pass_count() == 0 and controller.takes() == []

  _ = block(edit controller, 480, arm_all(128) + [(0, :record)])
  for _ in 0..99 { _ = block(edit controller, 480) }
  expect controller.pass_count() == 1
  expect controller.takes() == first_takes(128, 48_000, is_open: true)
}

test "the shortest loop is accepted, and goes on when a shorter one is refused" {
  var controller = studio(8)
  _ = block(edit controller, 100, [
    (0, :arm(0)),
    (0, looping(1000, 25_000)),
    (0, :locate(24_999)),
    (0, :record),
  ])

  first = closed_take((24_999, 24_999, 25_000, 25_000))
  second = open_take((1000, 1000, 1099, 1099), id: 1, pass: 2)
  expect controller.takes() == [first, second]

  expect block(edit controller, 100, [(0, looping(1000, 24_999))]) fails too_short
  for _ in 0..6 { _ = block(edit controller, 4000) }
  expect controller.takes() == [
    first,
    closed_take((1000, 1000, 25_000, 25_000), id: 1, pass: 2),
    Take { ..second, id: 2, pass: 3 },
  ]
}

test "a bad span isn't called too short, and a punch can still be one sample" {
  var controller = studio(8)
  for bad in [looping(5, 5), looping(-1, 4), looping(Int.min_value(), Int.max_value())] {
    expect block(edit controller, 200, [(0, bad)]) fails BadEvent { index: 0, flaw: :bad_span }
  }

  last_sample = looping(end_of_timeline - 1, end_of_timeline)
  expect block(edit controller, 200, [(0, last_sample)]) fails too_short

  _ = block(edit controller, 200, [(0, :arm(0)), (0, points(100, 101)), (0, :record)])
  expect controller.takes() == [closed_take((100, 100, 101, 101))]
}

test "a shortest loop of 0 or 1 allows a loop of one sample" {
  var controller = Controller.new(8, 4096, u32(each(0, 1)))
  _ = block(edit controller, 3, [(0, :arm(0)), (0, looping(0, 1)), (0, :record)])
  expect controller.takes() == [
    closed_take((0, 0, 1, 1)),
    closed_take((0, 0, 1, 1), id: 1, pass: 2),
    open_take((0, 0, 1, 1), id: 2, pass: 3),
  ]
}

test "the shortest loop can be the largest u32, and a loop can be longer than that" {
  shortest = Int(u32.max_value())
  var controller = Controller.new(0, 4096, u32.max_value())
  expect block(edit controller, 1, [(0, looping(1, shortest))]) fails too_short
  expect block(edit controller, 1, [(0, looping(0, each(shortest, 1 << 32, end_of_timeline)))])
    == []
}

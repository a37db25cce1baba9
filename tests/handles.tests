// Examples of handles.

import /events { end_of_timeline }
import /punch { Controller }
import ./helpers {
  Outcome, Press, Spans, block, capture, close, count_in, handles, hear, looping, phrase, play,
  points, session,
}

// Presses record at the session's start, with the phrase set up, and then gives the other presses.
fn record_phrase(length: Int, presses: [Press] = []) -> Outcome {
  session(length, phrase + [(0, :record)] + presses)
}

test "a take runs from its lead to its tail, and only its punch is heard live" {
  expect record_phrase(400).instructions == [
    (0, play(1, 0)),
    (80, capture(80)),
    (100, hear(:live)),
    (200, hear(:playback)),
    (230, close((80, 100, 200, 230))),
  ]
}

test "an open take is listed as far as it has got" {
  cases: List<(Int, Spans)> = [
    (90, (80, 90, 90, 90)),
    (150, (80, 100, 150, 150)),
    (210, (80, 100, 200, 210)),
  ]
  for (length, expected) in cases {
    outcome = record_phrase(length)
    expect outcome.spans() == [expected] and outcome.takes[0].is_open
  }
}

test "until handles are set, a take is just its punch" {
  expect session(400, [(0, :arm(0)), (0, points(100, 200)), (0, :record)]).spans()
    == [(100, 100, 200, 200)]
}

test "a lead goes on into a punch that begins early" {
  expect record_phrase(400, [(90, :clear_punch), (150, :stop)]).spans() == [(80, 90, 150, 150)]
}

test "a lead that comes to nothing is kept, and is never heard" {
  expect record_phrase(400, [(90, :punch_out)]).instructions
    == [(0, play(1, 0)), (80, capture(80)), (90, close((80, 90, 90, 90)))]
}

test "a lead doesn't reach back, and there's none during a count-in" {
  counted_in = session(100, [
    (0, :arm(0)),
    (0, handles(20, 0)),
    (0, points(5, 10)),
    (0, count_in(1, 40)),
    (0, :record),
  ])
  expect counted_in.spans() == [(0, 5, 10, 10)]
  expect counted_in.actions_at(40) == [play(1, 0), hear(:playback), capture(0)]

  expect record_phrase(150, [(0, :punch_out), (95, :record)]).spans() == [(95, 100, 150, 150)]
}

test "a shorter lead closes a take that it leaves behind" {
  expect record_phrase(150, [(85, handles(5, 30))]).spans()
    == [(80, 85, 85, 85), (95, 100, 150, 150)]
}

test "a loop that ends inside the lead leaves a take on each pass" {
  expect record_phrase(350, [(0, points(110, 200)), (0, looping(0, 100))]).spans()
    == List.filled(3, (90, 100, 100, 100))
}

test "handles don't cross a loop's jump" {
  outcome = record_phrase(400, [(0, looping(90, 210)), (335, :stop)])
  expect outcome.spans() == [(80, 100, 200, 210), (90, 100, 200, 210), (90, 95, 95, 95)]
  expect outcome.takes.map(each => each.pass) == [1, 2, 3]
  expect outcome.actions_at(210)
    == [close((80, 100, 200, 210)), play(2, 90), capture(90, id: 1, pass: 2)]
  expect outcome.actions_at(330)
    == [close((90, 100, 200, 210), id: 1, pass: 2), play(3, 90), capture(90, id: 2, pass: 3)]
}

test "nor do they cross a locate, even to where the song is" {
  expect record_phrase(400, [(90, :locate(90)), (210, :locate(210))]).spans()
    == [(80, 90, 90, 90), (90, 100, 200, 210)]
}

test "a loop that equals the punch has no handles after its first lead" {
  outcome = record_phrase(400, [(0, looping(100, 200)), (350, :stop)])
  expect outcome.spans() == [(80, 100, 200, 200), (100, 100, 200, 200), (100, 100, 150, 150)]
  expect outcome.takes.map(each => each.pass) == [1, 2, 3]
  expect outcome.switches() == [(100, :live)] and outcome.switches(track: 1) == []
}

test "a punch on the fly has a tail, which the next punch cuts short" {
  outcome = session(400, [
    (0, :arm(0)),
    (0, handles(20, 30)),
    (0, :play),
    (50, :record),
    (120, :punch_out),
    (130, :record),
    (160, :punch_out),
  ])

  expect outcome.spans() == [(50, 50, 120, 130), (130, 130, 160, 190)]
  expect outcome.takes.all(each => each.pass == 1)
  expect outcome.actions_at(120) == [hear(:playback)]
  expect outcome.actions_at(130) == [close((50, 50, 120, 130)), hear(:live), capture(130, id: 1)]
}

test "when the punch points move, a tail outlasts a lead but not a punch" {
  expect record_phrase(400, [(205, points(240, 300))]).spans()
    == [(80, 100, 200, 230), (230, 240, 300, 330)]
  expect record_phrase(400, [(205, points(215, 300))]).spans()
    == [(80, 100, 200, 215), (215, 215, 300, 330)]
  expect record_phrase(400, [(90, points(240, 300))]).spans()
    == [(80, 90, 90, 90), (220, 240, 300, 330)]
}

test "punch points that move on at the punch's end make one take, and a sample later two" {
  in_time = record_phrase(400, [(200, points(200, 300))])
  expect in_time.spans() == [(80, 100, 300, 330)]
  expect in_time.switches() == [(100, :live), (300, :playback)]

  late = record_phrase(400, [(201, points(200, 300))])
  expect late.spans() == [(80, 100, 200, 201), (201, 201, 300, 330)]
  expect late.switches() == [(100, :live), (200, :playback), (201, :live), (300, :playback)]
}

test "with no tail, a lead that follows a punch at once is still a new take" {
  expect record_phrase(400, [(0, handles(20, 0)), (200, points(210, 300))]).spans()
    == [(80, 100, 200, 200), (200, 210, 300, 300)]
}

test "a punch out leaves the tail to run, and a stop doesn't" {
  expect record_phrase(400, [(150, :punch_out)]).spans() == [(80, 100, 150, 180)]
  expect record_phrase(400, [(210, :punch_out)]).spans() == [(80, 100, 200, 230)]
  expect record_phrase(400, [(210, :stop)]).spans() == [(80, 100, 200, 210)]
  expect record_phrase(400, [(210, :stop), (210, :play)]).spans() == [(80, 100, 200, 210)]
}

test "a track that's armed late has a shorter lead, and one that's disarmed loses its tail" {
  outcome = record_phrase(400, [(95, :arm(1)), (210, :disarm(0)), (215, :arm(0))])
  expect outcome.spans() == [(80, 100, 200, 210), (95, 100, 200, 230)]
  expect outcome.takes.map(each => each.track) == [0, 1]
}

test "one track can be in a tail while another is in the next lead" {
  outcome = record_phrase(400, [(205, points(240, 300)), (222, :arm(1))])
  expect outcome.spans() == [(80, 100, 200, 230), (222, 240, 300, 330), (230, 240, 300, 330)]
  expect outcome.takes.map(each => each.track) == [0, 1, 0]
}

test "a new tail applies to an open take, and never reopens a closed one" {
  expect record_phrase(400, [(210, handles(20, 5))]).actions_at(210) == [close((80, 100, 200, 210))]
  expect record_phrase(400, [(230, handles(20, 50))]).spans() == [(80, 100, 200, 250)]
  expect record_phrase(400, [(231, handles(20, 50))]).spans() == [(80, 100, 200, 230)]
}

test "presses that cancel out on one sample don't break a handle" {
  time = each(90, 150, 210)
  presses: List<Press> = [
    (time, :punch_out),
    (time, :disarm(0)),
    (time, handles(0, 0)),
    (time, handles(20, 30)),
    (time, :arm(0)),
    (time, :record),
  ]

  expect record_phrase(400, presses) == record_phrase(400)
}

test "the longest handles fit at the end of the timeline" {
  last = end_of_timeline
  outcome = session(100, [
    (0, :arm(0)),
    (0, handles(u32.max_value(), u32.max_value())),
    (0, points(last - 10, last - 5)),
    (0, :locate(last - 20)),
    (0, count_in(2, 40)),
    (0, :record),
  ])

  expect outcome.instructions == [
    (0, :click(1)),
    (0, hear(:live)),
    (20, :click(2)),
    (40, play(1, last - 20)),
    (40, hear(:playback)),
    (40, capture(last - 20)),
    (50, hear(:live)),
    (55, hear(:playback)),
    (60, close((last - 20, last - 10, last - 5, last))),
    (60, :stop),
    (60, hear(:live)),
  ]
}

test "the longest handles are captured in full" {
  longest = u32.max_value()
  start = 2 * Int(longest)
  var controller = Controller.new(1, longest, 0)
  _ = block(edit controller, longest, [
    (0, :arm(0)),
    (0, handles(longest, longest)),
    (0, points(start, start + 1)),
    (0, :record),
  ])
  for _ in 0..2 { _ = block(edit controller, longest) }

  expect block(edit controller, longest)
    == [(1, close((start - longest, start, start + 1, start + 1 + longest)))]
}

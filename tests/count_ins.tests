// Examples of count-ins.

import ./helpers { Press, capture, close, count_in, hear, play, session }

test "play and then record on one sample aren't counted in" {
  outcome =
    session(400, [(0, :arm(0)), (0, count_in(2, 40)), (0, :play), (0, :record), (100, :stop)])
  expect outcome.instructions == [
    (0, play(1, 0)),
    (0, hear(:live)),
    (0, capture(0)),
    (100, close((0, 0, 100, 100))),
    (100, :stop),
  ]
}

test "record and then play on one sample are counted in" {
  outcome =
    session(400, [(0, :arm(0)), (0, count_in(2, 40)), (0, :record), (0, :play), (100, :stop)])
  expect outcome.instructions == [
    (0, :click(1)),
    (0, hear(:live)),
    (20, :click(2)),
    (40, play(1, 0)),
    (40, capture(0)),
    (100, close((0, 0, 60, 60))),
    (100, :stop),
  ]
}

const changed_mind: List<Press> = [
  (0, :arm(0)),
  (0, count_in(2, 40)),
  (0, :record),
  (10, :punch_out),
  (25, :locate(500)),
]

test "after a punch out and a locate in the count-in, the song rolls from there unrecorded" {
  outcome = session(400, changed_mind + [(100, :stop)])
  expect outcome.instructions == [
    (0, :click(1)),
    (0, hear(:live)),
    (20, :click(2)),
    (40, play(1, 500)),
    (40, hear(:playback)),
    (100, :stop),
    (100, hear(:live)),
  ]

  expect outcome.takes == []
}

test "record pressed again in that count-in records from there, and doesn't start it over" {
  expect session(400, changed_mind + [(30, :record), (100, :stop)]).instructions == [
    (0, :click(1)),
    (0, hear(:live)),
    (20, :click(2)),
    (40, play(1, 500)),
    (40, capture(500)),
    (100, close((500, 500, 560, 560))),
    (100, :stop),
  ]
}

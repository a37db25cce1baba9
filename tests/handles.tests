// Examples of handles. Times count samples since the session began.

import /events { CountIn, Handles, Request, Span, end_of_timeline }
import /instructions { Action, Monitor, Pass, Source, Take }
import /punch { Controller }
import ./commands { event_at }

data Outcome { instructions: List<(Int, Action)>, takes: List<Take> }

// Runs a session of that many samples, which has to come out the same in blocks of any size.
fn session(length: Int, presses: [(Int, Request)]) -> Outcome {
  outcome = run_in_blocks(1, length, presses)
  for size in [7, 4096] { expect run_in_blocks(size, length, presses) == outcome }
  outcome
}

fn run_in_blocks(block_size: Int, length: Int, presses: [(Int, Request)]) -> Outcome {
  var controller = Controller.new(2, 4096, 100), instructions = List<(Int, Action)>()
  var start = 0
  while start < length {
    end = min(start + block_size, length)
    events = presses
      .filter(((time, _)) => start <= time < end)
      .map(((time, request)) => event_at(u32(time - start), request))
    controller.process(u32(end - start), events)
    for each in controller.instructions() { instructions.push((start + each.offset, each.action)) }
    start = end
  }

  Outcome { instructions, takes: controller.takes() }
}

// Records track 0 from 100 to 200, with a lead of 20 and a tail of 30, and then the other presses.
fn usual(length: Int, presses: [(Int, Request)] = []) -> Outcome {
  setup: List<(Int, Request)> = [
    (0, :arm(0)),
    (0, handles(20, 30)),
    (0, points(100, 200)),
    (0, :record),
  ]
  session(length, setup + presses)
}

fn handles(lead: u32, tail: u32) -> Request { :set_handles(Handles { lead, tail }) }

fn points(start: Int, end: Int) -> Request { :set_punch(Span { start, end }) }

fn play(number: Int, start: Int) -> Action { :play(Pass { number, start }) }

fn hear(source: Source) -> Action { :monitor(Monitor { track: 0, source }) }

// A take's `start`, `punch_start`, `punch_end` and `end`.
type Spans = (Int, Int, Int, Int)

fn Outcome.spans(self) -> List<Spans> {
  @takes.map(each => (each.start, each.punch_start, each.punch_end, each.end))
}

fn Outcome.actions_at(self, time: Int) -> List<Action> {
  @instructions.filter(((at, _)) => at == time).map(((_, action)) => action)
}

// Returns the action that begins track 0's take.
fn capture(id: Int, pass: Int, start: Int) -> Action {
  :capture(Take {
    id,
    track: 0,
    pass,
    start,
    end: start,
    is_open: true,
    punch_start: start,
    punch_end: start,
  })
}

// Returns the action that closes track 0's take.
fn close(id: Int, pass: Int, spans: Spans) -> Action {
  (start, punch_start, punch_end, end) = spans
  :close_take(Take { id, track: 0, pass, start, end, is_open: false, punch_start, punch_end })
}

test "an open take is listed as far as it has got" {
  cases: List<(Int, Spans)> = [(90, (80, 90, 90, 90)), (150, (80, 100, 150, 150))]
  for (length, spans) in cases {
    outcome = usual(length)
    expect outcome.spans() == [spans] and outcome.takes[0].is_open
  }
}

test "until handles are set, a take is just its punch" {
  expect session(400, [(0, :arm(0)), (0, points(100, 200)), (0, :record)]).spans()
    == [(100, 100, 200, 200)]
}

test "a lead goes on into a punch that begins early" {
  expect usual(400, [(90, :clear_punch), (150, :stop)]).spans() == [(80, 90, 150, 150)]
}

test "a lead that comes to nothing is kept, and is never heard" {
  expect usual(400, [(90, :punch_out)]).instructions
    == [(0, play(1, 0)), (80, capture(0, 1, 80)), (90, close(0, 1, (80, 90, 90, 90)))]
}

test "a lead doesn't reach back, and there's none during a count-in" {
  counted_in = session(100, [
    (0, :arm(0)),
    (0, handles(20, 0)),
    (0, points(5, 10)),
    (0, :set_count_in(CountIn { beats: 1, samples: 40 })),
    (0, :record),
  ])
  expect counted_in.spans() == [(0, 5, 10, 10)]
  expect counted_in.actions_at(40) == [play(1, 0), hear(:playback), capture(0, 1, 0)]

  expect usual(150, [(0, :punch_out), (95, :record)]).spans() == [(95, 100, 150, 150)]
}

test "a shorter lead closes a take that it leaves behind" {
  expect usual(150, [(85, handles(5, 30))]).spans() == [(80, 85, 85, 85), (95, 100, 150, 150)]
}

test "a loop that ends inside the lead leaves a take on each pass" {
  expect usual(350, [(0, points(110, 200)), (0, :set_loop(Span { start: 0, end: 100 }))]).spans()
    == List.filled(3, (90, 100, 100, 100))
}

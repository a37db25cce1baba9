// Helps to write examples, either a block at a time or as a whole session.

import /events { CountIn, Handles, Request, Span }
import /instructions { Action, Monitor, Pass, Source, Take }
import /punch { Controller }
import ./commands { event_at }

// ---- Controllers ----

// Returns a controller whose limits refuse nothing.
pub fn unlimited(track_count: u16) -> Controller { Controller.new(track_count, u32.max_value(), 0) }

// Returns a controller with the limits of a workstation at 48 kHz.
pub fn studio(track_count: u16) -> Controller { Controller.new(track_count, 4096, 24_000) }

// Returns the controller that `session` uses, whose loops can be short enough to follow by hand.
pub fn two_tracks() -> Controller { Controller.new(2, 4096, 100) }

// ---- Presses ----

// A request, and its time in samples since its block or its session began.
pub type Press = (Int, Request)

pub fn handles(lead: u32, tail: u32) -> Request { :set_handles(Handles { lead, tail }) }

pub fn points(start: Int, end: Int) -> Request { :set_punch(Span { start, end }) }

pub fn looping(start: Int, end: Int) -> Request { :set_loop(Span { start, end }) }

pub fn count_in(beats: u16, samples: u32) -> Request { :set_count_in(CountIn { beats, samples }) }

// Arms track 0 for a phrase from 100 to 200, with a lead of 20 and a tail of 30. It doesn't press
// record.
pub const phrase: List<Press> = [(0, :arm(0)), (0, handles(20, 30)), (0, points(100, 200))]

// ---- Running them ----

// Processes one block, and returns each instruction's offset and action.
pub fn block(edit controller: Controller, size: Int, presses: [Press] = []) -> List<(Int, Action)> {
  controller.process(u32(size), presses.map(((offset, request)) => event_at(u32(offset), request)))
  controller.instructions().map(each => (Int(each.offset), each.action))
}

pub data Outcome { instructions: List<(Int, Action)>, takes: List<Take> }

// Runs a session of that many samples, which has to come out the same in blocks of any size.
pub fn session(length: Int, presses: [Press]) -> Outcome {
  outcome = run_in_blocks(1, length, presses)
  for size in [7, 4096] { expect run_in_blocks(size, length, presses) == outcome }
  outcome
}

fn run_in_blocks(block_size: Int, length: Int, presses: [Press]) -> Outcome {
  var controller = two_tracks(), instructions = List<(Int, Action)>()
  var start = 0
  while start < length {
    end = min(start + block_size, length)
    own = presses
      .filter(((time, _)) => start <= time < end)
      .map(((time, request)) => (time - start, request))
    for (offset, action) in block(edit controller, end - start, own) {
      instructions.push((start + offset, action))
    }

    start = end
  }

  Outcome { instructions, takes: controller.takes() }
}

pub fn Outcome.spans(self) -> List<Spans> {
  @takes.map(each => (each.start, each.punch_start, each.punch_end, each.end))
}

pub fn Outcome.actions_at(self, time: Int) -> List<Action> {
  @instructions.filter(((at, _)) => at == time).map(((_, action)) => action)
}

// Returns each time that a track was switched, and to what.
pub fn Outcome.switches(self, track: Int = 0) -> List<(Int, Source)> {
  @instructions.filter_map(((time, action)) => match action {
    :monitor(monitor) if monitor.track == track => (time, monitor.source)
    else => none
  })
}

// ---- Takes and actions, which are for track 0's first take unless they say otherwise ----

// A take's `start`, `punch_start`, `punch_end` and `end`.
pub type Spans = (Int, Int, Int, Int)

pub fn open_take(spans: Spans, id: Int = 0, track: Int = 0, pass: Int = 1) -> Take {
  (start, punch_start, punch_end, end) = spans
  Take { id, track, pass, start, end, is_open: true, punch_start, punch_end }
}

pub fn closed_take(spans: Spans, id: Int = 0, track: Int = 0, pass: Int = 1) -> Take {
  Take { ..open_take(spans, id, track, pass), is_open: false }
}

pub fn capture(start: Int, id: Int = 0, track: Int = 0, pass: Int = 1) -> Action {
  :capture(open_take((start, start, start, start), id, track, pass))
}

pub fn close(spans: Spans, id: Int = 0, track: Int = 0, pass: Int = 1) -> Action {
  :close_take(closed_take(spans, id, track, pass))
}

pub fn play(number: Int, start: Int) -> Action { :play(Pass { number, start }) }

pub fn hear(source: Source, track: Int = 0) -> Action { :monitor(Monitor { track, source }) }

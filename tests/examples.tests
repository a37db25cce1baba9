// Helps to write example sessions on two tracks. Times count samples since the session began.

import /events { Handles, Request, Span }
import /instructions { Action, Monitor, Pass, Source, Take }
import /punch { Controller }
import ./commands { event_at }

pub data Outcome { instructions: List<(Int, Action)>, takes: List<Take> }

// Runs a session of that many samples, which has to come out the same in blocks of any size.
pub fn session(length: Int, presses: [(Int, Request)]) -> Outcome {
  outcome = run_in_blocks(1, length, presses)
  for size in [7, 4096] { expect run_in_blocks(size, length, presses) == outcome }
  outcome
}

fn run_in_blocks(block_size: Int, length: Int, presses: [(Int, Request)]) -> Outcome {
  var controller = Controller.new(2, 4096, 100), instructions = List<(Int, Action)>()
  var start = 0
  while start < length {
    end = min(start + block_size, length)
    events = presses
      .filter(((time, _)) => start <= time < end)
      .map(((time, request)) => event_at(u32(time - start), request))
    controller.process(u32(end - start), events)
    for each in controller.instructions() { instructions.push((start + each.offset, each.action)) }
    start = end
  }

  Outcome { instructions, takes: controller.takes() }
}

pub fn handles(lead: u32, tail: u32) -> Request { :set_handles(Handles { lead, tail }) }

pub fn points(start: Int, end: Int) -> Request { :set_punch(Span { start, end }) }

pub fn play(number: Int, start: Int) -> Action { :play(Pass { number, start }) }

pub fn hear(source: Source) -> Action { :monitor(Monitor { track: 0, source }) }

// A take's `start`, `punch_start`, `punch_end` and `end`.
pub type Spans = (Int, Int, Int, Int)

pub fn Outcome.spans(self) -> List<Spans> {
  @takes.map(each => (each.start, each.punch_start, each.punch_end, each.end))
}

pub fn Outcome.actions_at(self, time: Int) -> List<Action> {
  @instructions.filter(((at, _)) => at == time).map(((_, action)) => action)
}

// Returns each time that a track was switched, and to what.
pub fn Outcome.switches(self, track: Int = 0) -> List<(Int, Source)> {
  @instructions.filter_map(((time, action)) => match action {
    :monitor(monitor) if monitor.track == track => (time, monitor.source)
    else => none
  })
}

// Returns the action that begins track 0's take.
pub fn capture(id: Int, pass: Int, start: Int) -> Action {
  :capture(Take {
    id,
    track: 0,
    pass,
    start,
    end: start,
    is_open: true,
    punch_start: start,
    punch_end: start,
  })
}

// Returns the action that closes track 0's take.
pub fn close(id: Int, pass: Int, spans: Spans) -> Action {
  (start, punch_start, punch_end, end) = spans
  :close_take(Take { id, track: 0, pass, start, end, is_open: false, punch_start, punch_end })
}

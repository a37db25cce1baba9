// Tries two laws of proved.stet on random sessions. It compares the controller with itself, and
// uses neither the model nor the terms that those laws are written in.

import random
import /events { Event }
import /instructions { Instruction }
import /punch { Controller }
import ./commands { event_at }
import ./scripts {
  Origin, Script, edge_origins, random_script, track_count, without_any_holds, without_handles,
  without_holds_on,
}

fn script_for(seed: Int, origin: Origin) -> Script {
  var rng = random.new(seed)
  random_script(edit rng, origin)
}

fn run_in_one_block(script: Script) -> Controller {
  var events = List<Event>()
  for offset, requests in script {
    for request in requests { events.push(event_at(u32(offset), request)) }
  }

  var controller = Controller.new(track_count, u32.max_value(), 0)
  controller.process(u32(script.size), events)
  controller
}

// All that handles mustn't change.
data Performance {
  // Every instruction that isn't about a take.
  heard: List<Instruction>,
  // Each punch's track, pass, start and end.
  punches: List<(Int, Int, Int, Int)>,
}

fn performance(script: Script) -> Performance {
  controller = run_in_one_block(script)
  heard = controller.instructions().filter(each => each.action is not :capture(_) | :close_take(_))
  punches = controller.takes()
    .filter(each => each.punch_start < each.punch_end)
    .map(each => (each.track, each.pass, each.punch_start, each.punch_end))

  // A lead can change the order in which takes begin.
  Performance { heard, punches: punches.sorted() }
}

fn check_handles_never_change_the_punch(script: Script) {
  for version in [script, without_any_holds(script)] {
    expect performance(version) == performance(without_handles(version))
  }
}

test "handles never change the punch, at the song's start or at an edge" {
  check_handles_never_change_the_punch(script_for(each(0..150), each([0] + edge_origins)))
}

test "handles never change the punch, anywhere in the song" (seed: u32, origin: Origin) {
  check_handles_never_change_the_punch(script_for(seed, origin))
}

fn without_monitors(instructions: [Instruction], track: Int) -> List<Instruction> {
  instructions.filter(each => not (each.action is :monitor(monitor) and monitor.track == track))
}

// Leaving out a track's holds changes only what that track hears, whatever the others are held on.
fn check_a_hold_changes_nothing_else(script: Script) {
  held = run_in_one_block(script)
  for track in 0..track_count {
    free = run_in_one_block(without_holds_on(script, track))
    expect without_monitors(held.instructions(), track)
      == without_monitors(free.instructions(), track)
    expect held.takes() == free.takes() and held.position() == free.position()
  }
}

test "a hold changes nothing else, at the song's start or at an edge" {
  check_a_hold_changes_nothing_else(script_for(each(0..150), each([0] + edge_origins)))
}

test "a hold changes nothing else, anywhere in the song" (seed: u32, origin: Origin) {
  check_a_hold_changes_nothing_else(script_for(seed, origin))
}

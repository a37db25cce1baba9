// Runs whole sessions through the controller, in blocks of any size, and compares each sample with
// the model's.

import random
import /events { BadEvent, Request, Event, Handles, Span }
import /punch { Controller }
import ./commands { event_at }
import ./model { Limits, Model, Sample }
import ./scripts {
  Origin, Script, edge_origins, random_script, reach, track_count, without_any_holds,
  without_handles,
}
import ./workstation { Workstation }

fn expect_refusal(edit controller: Controller, size: u32, events: [Event], refusal: BadEvent) {
  expect controller.process(size, events) fails refusal
  expect controller.instructions() == []
}

// After a refusal, this gives the block again with every other press, even a `record` that
// README.md would have it leave out. The model never hears of the refusal, so it has to leave no
// trace.
fn check_session(script: Script, block_sizes: [u32], limits: Limits = Limits {}) {
  var controller = Controller.new(track_count, limits.largest_block, limits.shortest_loop)
  var model = Model.new(track_count), workstation = Workstation.new(track_count)
  var rest = script[..], block = 0
  while not rest.is_empty() {
    var size = u32(min(Int(block_sizes[block % block_sizes.size]), rest.size))
    while not limits.allow_block(size) {
      presses = rest[0].map(request => event_at(0, request))
      expect_refusal(edit controller, size, presses, BadEvent { index: -1, flaw: :block_too_large })
      size /= 2
    }

    var events = List<Event>(), expected = List<Sample>(), is_punch = List<Bool>()
    for offset in 0..size {
      for request in rest[offset] {
        event = event_at(offset, request)
        if limits.allow(request) {
          events.push(event)
          model.apply(request)
        } else {
          refusal = BadEvent { index: events.size, flaw: :loop_too_short }
          expect_refusal(edit controller, size, events + [event], refusal)
        }
      }

      expected.push(model.next_sample())
      is_punch.push(model.was_in_punch)
    }

    controller.process(size, events)
    expect workstation.run_block(rest[..size], controller.instructions(), is_punch) == expected
    expect controller.takes() == model.takes and workstation.takes == model.takes
    expect controller.position() == model.position
    expect controller.is_record_on() == model.is_record_on
    rest = rest[size..]
    block += 1
  }

  for pass in 0..=controller.pass_count() + 1 {
    expect controller.takes_of_pass(pass) == model.takes.filter(each => each.pass == pass)
  }
}

fn check_block_sizes(edit rng: random.Rng, script: Script, limits: Limits) {
  check_session(script, [1], limits)
  check_session(script, [300], limits)
  check_session(script, [u32(2 + rng.below(20))], limits)
  check_session(script, [u32(1 + rng.below(40)), 0, u32(rng.below(9)), u32(rng.below(9))], limits)
}

fn check_random_session(seed: Int, origin: Origin, limits: Limits = Limits {}) {
  var rng = random.new(seed)
  script = random_script(edit rng, origin)

  // The workstation checks more in a session without handles, or without holds.
  unheld = without_any_holds(script)
  for version in [script, without_handles(script), unheld, without_handles(unheld)] {
    check_block_sizes(edit rng, version, limits)
  }
}

test "a random session matches the model, whatever the block size" {
  check_random_session(each(0..150), 0)
}

test "so does one that crosses a round number, or runs off the end of the timeline" {
  check_random_session(each(0..20), each(edge_origins))
}

test "so does one anywhere in the song" (seed: u32, origin: Origin) {
  check_random_session(seed, origin)
}

test "so does one whose blocks are often too large" {
  check_random_session(each(0..10), 0, Limits { largest_block: u32(each(1, 2, 7, 20, 299)) })
}

test "so does one whose loops are often too short" {
  limits = Limits { largest_block: 20, shortest_loop: u32(each(1, 2, 5, 8, 9)) }
  check_random_session(each(0..10), each(0, Int.max_value() - reach), limits)
}

test "every way that a small loop and punch can overlap matches the model" {
  loop_start = each(0..4)
  punch_start = each(0..5)
  requests: List<Request> = [
    :arm(1),
    :set_loop(Span { start: loop_start, end: each(loop_start + 1..5) }),
    :set_punch(Span { start: punch_start, end: each(punch_start + 1..6) }),
    :locate(each(0..5)),
    :record,
  ]

  script = [requests] + List.filled(12, List<Request>())
  for size in 1..=13 { check_session(script, [u32(size)]) }

  var with_handles = copy script
  for handles in [Handles { lead: 1, tail: 2 }, Handles { lead: 2, tail: 1 }] {
    with_handles[0].push(:set_handles(handles))
    for size in [u32(1), 3, 13] { check_session(with_handles, [size]) }
  }
}
